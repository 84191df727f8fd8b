// An upload that's accepted has had none of its logs left out.
import multipart
import server/scenarios
import ./helpers {
  add_bottle, add_cellar, forecast_of, log_file, post_form, post_logs, red_2020, sign_up,
  with_server,
}

with scenarios

test "a log with no file name refuses the upload, and a label doesn't" {
  with_server(() => {
    ann = sign_up("ann")
    cellar = add_cellar(ann)
    red = add_bottle(ann, cellar, red_2020)
    (summer, autumn) = ("2023-07-01T06:00:00Z 182", "2023-10-01T06:00:00Z 128")
    refused = post_form(ann, cellar, [log_file(summer), :field("log", autumn)])
    expect refused.status() == 400 and refused.text_at("error") == "bad_log"
    expect refused.contains("a log needs a file name") and ann.get(cellar).int_at("readings") == 0

    labeled = post_form(ann, cellar, [log_file(summer), :field("log", "north wall")])
    expect labeled.status() == 202 and labeled.int_at("received") == 1
    expect forecast_of(ann, red).closes_on == "2038-04-18"

    both = post_logs(ann, cellar, [summer, autumn])
    expect both.status() == 202 and both.body == `{"received":2,"added":1}`
    expect forecast_of(ann, red).closes_on == "2046-01-29"
  })
}

test "a log whose lines end in CR alone isn't taken for one comment or a label" {
  with_server(() => {
    ann = sign_up("ann")
    cellar = add_cellar(ann)
    log = "# north wall\r2023-10-01T06:00:00Z 128\r"
    part: multipart.Part = each(log_file(log), :field("log", log))
    refused = post_form(ann, cellar, [log_file("2023-07-01T06:00:00Z 182"), part])
    expect refused.status() == 400 and refused.text_at("error") == "bad_log"
    expect ann.get(cellar).int_at("readings") == 0
  })
}

type Line = reading | comment | latin1_comment | blank | label | too_hot | too_late

fn Line.bytes(self, second: Int) -> List<u8> {
  at = Moment.from_seconds(second)
  match self {
    :reading => concat([" {at}\t130 "])
    :comment => concat(["# {at} 130"])
    :latin1_comment => concat(["# in ", [0xb0], "C"])
    :blank => []
    :label => concat(["north wall"])
    :too_hot => concat(["{at} 851"])
    :too_late => concat(["2099-01-01T00:00:00Z 130"])
  }
}

table Naming | header: Str {
  file       | `name="log"; filename="sensor.log"`
  field      | `name="log"`
  empty_name | `name="log"; filename=""`
}

// What comes before a part's first line, and after each.
table Layout | start: Str | line_end: Str {
  unix       | ""         | "\n"
  windows    | "\u{feff}" | "\r\n"
  cr_alone   | ""         | "\r"
}

data FormPart { naming: Naming, lines: List<Line> }

// Each line is for the next `second`.
fn form_of(parts: [FormPart], layout: Layout, edit second: Int) -> List<u8> {
  var form = List<u8>()
  for part in parts {
    form.extend("--cut\r\nContent-Disposition: form-data; {part.naming.header}\r\n\r\n")
    form.extend(layout.start)
    for line in part.lines {
      form += concat([line.bytes(second), layout.line_end])
      second += 1
    }

    form.extend("\r\n")
  }

  concat([form, "--cut--\r\n"])
}

// A CR alone doesn't end a line, so it makes one of two.
fn has_bad_line(lines: [Line], layout: Layout) -> Bool {
  match lines {
    [:comment | :latin1_comment, rest] if layout is :cr_alone => rest is :reading
    [:reading, rest] if layout is :cr_alone => rest is not :blank
    else => lines.any(it => it is :label | :too_hot | :too_late)
  }
}

// Every part of two lines is tried on each side of a good log and a label, and alone.
test "an upload saves every reading in its form, or is refused for a reason that it's given" {
  (naming, layout) = (each(Naming.all), each(Layout.all))
  others: List<FormPart> = [
    FormPart { naming: :file, lines: [:reading] },
    FormPart { naming: :field, lines: [:label] },
  ]
  with_server(() => {
    ann = sign_up("ann")
    cellar = add_cellar(ann)
    sensor = ann.with_header("content-type", "multipart/form-data; boundary=cut")
    var second = 0, accepted = 0
    for lines in Line.all.flat_map(first => Line.all.map(last => copy [first, last][..])) {
      tried: List<FormPart> = [FormPart { naming, lines }]
      for parts in [others + tried, tried + others, tried] {
        reply = sensor.call_with_bytes("POST", "{cellar}/logs", form_of(parts, layout, edit second))
        sent = parts.sum(part => part.lines.count(it => it is :reading))
        if reply.status() == 202 { accepted += sent }
        expect ann.get(cellar).int_at("readings") == accepted

        lacks_name = naming is not :file and lines.has(:reading)
        is_bad = naming is :file and has_bad_line(lines, layout)
        if lacks_name or is_bad or sent == 0 {
          expect reply.status() == 400 and reply.text_at("error") == "bad_log"
          expect reply.contains("a log needs a file name") == lacks_name
        } else {
          expect reply.status() == 202
        }
      }
    }
  })
}
