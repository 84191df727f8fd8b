// Reads the logs in an uploaded form.
import error
import multipart
import streams
import system
import ./aging { Reading }
import ./log_format

// Every file in the form is a log, whatever its field is called, and no other part may be one.
pub fn read_logs(content_type: Str?, body: [u8], now: Moment) -> List<Reading> {
  // A `multipart.Form` would refuse a part that isn't UTF-8, as a log's comments may not be.
  var form = multipart.form(content_type, max_files: system.no_limit)
  form.max_total_field_bytes = system.no_limit
  var files = List<List<u8>>(), at: Size = 0
  while form.next_file(() => streams.next_from(body, edit at)) is not none {
    files.push(form.whole_file(body, edit at))
  }

  has_unnamed_log = form.finish_as_bytes().any(((_, text)) => log_format.has_reading(text, now))
  error.check(not has_unnamed_log, "a log needs a file name", code: "bad_log")

  var readings = List<Reading>()
  for i, file in files {
    readings.append(log_format.parse(file, now) catch bad {
      fail error.bad_request(
        "file {i + 1}, line {bad.number}: {bad.problem.reason}",
        code: "bad_log",
      )
    })
  }

  error.check(not readings.is_empty(), "the form must have a file with a reading", code: "bad_log")
  log_format.in_order(readings)
}
