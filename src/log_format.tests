const now = Moment.from_seconds(1_800_000_000)  // 2027-01-15T08:00:00Z

test "a log may have comments, blank lines, offsets and Windows line endings" {
  log = "\u{feff}# north wall\r\n\r\n1970-01-01T00:01:00Z 128\r\n 1970-01-01T01:00:00.9+01:00\t-15"
  expect parse(log, now) == [Reading { at: 60, tenths: 128 }, Reading { at: 0, tenths: -15 }]
}

fn problem_in(line: Str) -> Problem? {
  _ = parse("# sensor 1\n{line}\n", now) catch bad {
    expect bad.number == 2
    return bad.problem
  }

  none
}

test "a bad line is reported by its number" {
  expect problem_in("2026-07-01T06:00:00Z") == :bad_shape
  expect problem_in("2026-07-01T06:00:00Z 128 C") == :bad_shape
  expect problem_in("2026-07-01T06:00:00 128") == :bad_time
  expect problem_in("2026-02-30T06:00:00Z 128") == :bad_time
  expect problem_in("1969-12-31T23:59:59.5Z 128") == :too_early
  expect problem_in("2027-01-16T08:00:01Z 128") == :in_the_future
  expect problem_in("2027-01-16T08:00:00Z 128") is none
  expect problem_in("2026-07-01T06:00:00Z {each("12.8", "-401", "851", "9".repeat(30))}")
    == :bad_temperature
  expect problem_in("2026-07-01T06:00:00Z {each(-400, 850)}") is none
}

test "what's written reads back" (readings: List<Reading>) {
  lines = readings.map(it => "{Moment.from_seconds(it.at)} {it.tenths}")
  expect parse(lines.join("\n"), Moment.from_seconds(200_000 * 86_400)) == readings
}

test "no bytes make the parser panic" (log: List<u8>) {
  _ = parse(log, now) catch bad {
    expect bad.number >= 1
    return
  }
}

type FewSeconds = Int where 0 <= it < 6

test "each second keeps its last reading" (sent: List<(FewSeconds, Tenths)>) {
  readings = sent.map(((at, tenths)) => Reading { at, tenths })
  var expected = List<Reading>()
  for second in 0..6 {
    if readings.last_where(it => it.at == second) is some(last) { expected.push(last) }
  }

  expect in_order(readings) == expected
}
