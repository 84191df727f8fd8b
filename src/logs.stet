// The route that receives temperature logs.
import error
import json { Json }
import multipart
import server/http { Reply, Request, Response, SignedIn }
import server/private_rows { Private }
import server/verbs { Verbs }
import ./access { Viewer }
import ./aging { Reading, seconds_per_day }
import ./forecasts
import ./log_format
import ./state { DayLog, State, database, max_readings }

const max_upload_bytes = 16 << 20

pub fn add_routes(edit router: http.Router<Text>) {
  router.with(http.Options { max_body: max_upload_bytes, cpu: 2s }, group => {
    group.write("POST /cellars/:cellar/logs", upload)
  })
}

// `received` counts the different seconds in the upload, and `added` those that were new.
data Receipt is Json { received: Int, added: Int }

fn upload(caller: SignedIn<Text>, request: Request, cellar: Str, form: multipart.Form) -> Response {
  now = Clock.now()
  readings = request.compute(() => Frozen.of(read_files(form.files, now)))
  database.write(request, caller, (state, tx) => {
    added = add_readings(edit state, access.writer_for(tx), cellar, readings)
    forecasts.request(edit state, edit tx, cellar)
    http.json_of(202, Receipt { received: readings.size, added })
  })
}

// Every file in the form is a log, whatever its field is called.
fn read_files(files: [multipart.UploadedFile], now: Moment) -> List<Reading> {
  var readings = List<Reading>()
  for i, file in files {
    readings.append(log_format.parse(file.content, now) catch bad {
      fail error.bad_request(
        "file {i + 1}, line {bad.number}: {bad.problem.reason}",
        code: "bad_log",
      )
    })
  }

  error.check(not readings.is_empty(), "the form must have a file with a reading", code: "bad_log")
  log_format.in_order(readings)
}

// Merges readings, which are in order, into a cellar's log. Returns how many were new.
fn add_readings(edit state: State, viewer: Viewer, id: Str, readings: [Reading]) -> Int {
  var cellar = error.found(viewer.cellar(state, id)), added = 0
  for sent in readings.chunks_by(reading => reading.at / seconds_per_day) {
    key = (viewer.collector(), id, sent[0].at / seconds_per_day)
    var merged = List<Reading>()
    if state.days.get(key) is some(stored) { merged.extend(viewer.open(stored).readings) }
    had = merged.size
    merged.extend(sent)
    day = DayLog { readings: log_format.in_order(merged) }
    added += day.readings.size - had
    state.days.put(key, Private(viewer.collector(), day))
  }

  cellar.reading_count += added
  state.cellars.put(viewer.key(id), Private(viewer.collector(), cellar))

  cellars = state.cellars.all().under(viewer.collector()).values()
  if cellars.sum(stored => viewer.open(stored).reading_count) > max_readings {
    fail error.conflict("You can't have more than {max_readings} readings.")
  }

  added
}
