// The routes that receive temperature logs, thin them and remove readings from them.
import error
import json { Json }
import time
import server/http { Reply, Request, Response, SignedIn }
import server/rate
import server/slots
import server/verbs { Verbs }
import ./access { Viewer }
import ./allowance { work_to_add, work_between }
import ./forecasts
import ./forms
import ./log_edits { Removal }
import ./state { State, database }

const max_upload_bytes = 16 << 20

pub fn add_routes(edit router: http.Router<Text>, allowance: rate.Rate) {
  router.with(http.Options { max_body: max_upload_bytes, cpu: 2s }, group => {
    group.write(
      "POST /cellars/:cellar/logs",
      (caller: SignedIn<Text>, request: Request, cellar: Str, form: http.Body) => {
        upload_route(caller, request, cellar, form, allowance)
      },
    )
  })

  router.with(http.Options { cpu: 2s }, group => {
    group.write(
      "POST /cellars/:cellar/logs/thin",
      (caller: SignedIn<Text>, request: Request, cellar: Str, wanted: Thinning) => {
        thin_route(caller, request, cellar, wanted.before, allowance)
      },
    )

    group.write(
      "POST /cellars/:cellar/logs/remove",
      (caller: SignedIn<Text>, request: Request, cellar: Str, wanted: Removal) => {
        removal_route(caller, request, cellar, wanted, allowance)
      },
    )
  })
}

// `received` counts the different seconds in the upload, and `added` those that were new.
data Receipt is Json { received: Int, added: Int }

fn upload_route(
  caller: SignedIn<Text>,
  request: Request,
  cellar: Str,
  form: http.Body,
  allowance: rate.Rate,
) -> Response {
  now = Clock.now()
  content_type = request.header("content-type")
  readings = request.compute(() => Frozen.of(forms.read_logs(content_type, form.bytes, now)))
  rewrite_log(
    caller,
    request,
    cellar,
    allowance,
    (state, viewer, id) => work_to_add(state, viewer, id, readings),
    (state, viewer, id) => {
      added = log_edits.add_readings(edit state, viewer, id, readings)
      Outcome {
        is_changed: true,
        reply: http.json_of(202, Receipt { received: readings.size, added }),
      }
    },
  )
}

data Thinning is Json { before: time.Date }

fn thin_route(
  caller: SignedIn<Text>,
  request: Request,
  cellar: Str,
  before: time.Date,
  allowance: rate.Rate,
) -> Response {
  error.check(before <= time.date(Clock.now()), "`before` can't be later than today, in UTC")
  rewrite_log(
    caller,
    request,
    cellar,
    allowance,
    (state, viewer, id) => work_between(state, viewer, id, none, before),
    (state, viewer, id) => freed(log_edits.thin_log(edit state, viewer, id, before)),
  )
}

fn removal_route(
  caller: SignedIn<Text>,
  request: Request,
  cellar: Str,
  wanted: Removal,
  allowance: rate.Rate,
) -> Response {
  rewrite_log(
    caller,
    request,
    cellar,
    allowance,
    (state, viewer, id) => work_between(state, viewer, id, wanted.from, wanted.before),
    (state, viewer, id) => freed(log_edits.remove_readings(edit state, viewer, id, wanted)),
  )
}

data Freed is Json { removed: Int }

fn freed(removed: Int) -> Outcome {
  Outcome { is_changed: removed > 0, reply: http.json_of(202, Freed { removed }) }
}

// What came of an edit. Unless the log `is_changed`, nothing is recomputed.
data Outcome { is_changed: Bool, reply: Response }

// Charges the caller for an edit of a cellar's log, saves it and asks for new forecasts. The edit
// is handed the cellar's id, so that a proof can see that those forecasts are for the same log.
fn rewrite_log(
  caller: SignedIn<Text>,
  request: Request,
  cellar: Str,
  allowance: rate.Rate,
  count_work: pure fn(State, Viewer, Str) -> Int,
  edit_log: pure fn(edit State, Viewer, Str) -> Outcome fails error.Error,
) -> Response {
  in_turn(caller, cellar, () => {
    work = database.read(request, state => count_work(state, access.viewer_for(caller), cellar))
    rate.enforce(allowance, caller.id, work)
    database.write(request, caller, (state, tx) => {
      outcome = edit_log(edit state, access.writer_for(tx), cellar)
      if outcome.is_changed { forecasts.request_for_log(edit state, edit tx, cellar) }
      outcome.reply
    })
  })
}

// A cellar takes one upload, thinning or removal at a time, so that its log can't grow once the
// work has been counted.
fn in_turn(
  caller: SignedIn<Text>,
  cellar: Str,
  rewrite: fn() -> Response fails error.Error,
) -> Response {
  slots.run_when_free("log of {caller.id}/{cellar}", () => 1, 20s, rewrite)
    else fail error.new(429, "the cellar has too many uploads waiting", code: "busy")
}
