// The routes that receive temperature logs, thin them and remove readings from them.
import error
import json { Json }
import time
import server/http { Reply, Request, Response, SignedIn }
import server/rate
import server/slots
import server/verbs { Verbs }
import ./access
import ./allowance { work_to_add, work_to_touch }
import ./forecasts
import ./forms
import ./log_edits { Removal }
import ./state { database }

const max_upload_bytes = 16 << 20

pub fn add_routes(edit router: http.Router<Text>, allowance: rate.Rate) {
  router.with(http.Options { max_body: max_upload_bytes, cpu: 2s }, group => {
    group.write(
      "POST /cellars/:cellar/logs",
      (caller: SignedIn<Text>, request: Request, cellar: Str, form: http.Body) => {
        upload_route(caller, request, cellar, form, allowance)
      },
    )
  })

  router.with(http.Options { cpu: 2s }, group => {
    group.write(
      "POST /cellars/:cellar/logs/thin",
      (caller: SignedIn<Text>, request: Request, cellar: Str, wanted: Thinning) => {
        thin_route(caller, request, cellar, wanted.before, allowance)
      },
    )

    group.write(
      "POST /cellars/:cellar/logs/remove",
      (caller: SignedIn<Text>, request: Request, cellar: Str, wanted: Removal) => {
        removal_route(caller, request, cellar, wanted, allowance)
      },
    )
  })
}

// A cellar takes one upload, thinning or removal at a time, so that its log can't grow once the
// work has been counted.
fn in_turn(
  caller: SignedIn<Text>,
  cellar: Str,
  rewrite: fn() -> Response fails error.Error,
) -> Response {
  slots.run_when_free("log of {caller.id}/{cellar}", () => 1, 20s, rewrite)
    else fail error.new(429, "the cellar has too many uploads waiting", code: "busy")
}

// `received` counts the different seconds in the upload, and `added` those that were new.
data Receipt is Json { received: Int, added: Int }

fn upload_route(
  caller: SignedIn<Text>,
  request: Request,
  cellar: Str,
  form: http.Body,
  allowance: rate.Rate,
) -> Response {
  now = Clock.now()
  content_type = request.header("content-type")
  readings = request.compute(() => Frozen.of(forms.read_logs(content_type, form.bytes, now)))
  in_turn(caller, cellar, () => {
    work = database.read(request, state => {
      work_to_add(state, access.viewer_for(caller), cellar, readings)
    })

    rate.enforce(allowance, caller.id, work)
    database.write(request, caller, (state, tx) => {
      added = log_edits.add_readings(edit state, access.writer_for(tx), cellar, readings)
      forecasts.request_for_log(edit state, edit tx, cellar)
      http.json_of(202, Receipt { received: readings.size, added })
    })
  })
}

data Thinning is Json { before: time.Date }
data Freed is Json { removed: Int }

fn thin_route(
  caller: SignedIn<Text>,
  request: Request,
  cellar: Str,
  before: time.Date,
  allowance: rate.Rate,
) -> Response {
  error.check(before <= time.date(Clock.now()), "`before` can't be later than today, in UTC")
  in_turn(caller, cellar, () => {
    work = database.read(request, state => {
      viewer = access.viewer_for(caller)
      log_edits.days_before(state, viewer, cellar, before)
        .sum(day => work_to_touch(state, viewer, day))
    })

    rate.enforce(allowance, caller.id, work)
    database.write(request, caller, (state, tx) => {
      removed = log_edits.thin_log(edit state, access.writer_for(tx), cellar, before)
      if removed > 0 { forecasts.request_for_log(edit state, edit tx, cellar) }
      http.json_of(202, Freed { removed })
    })
  })
}

fn removal_route(
  caller: SignedIn<Text>,
  request: Request,
  cellar: Str,
  wanted: Removal,
  allowance: rate.Rate,
) -> Response {
  in_turn(caller, cellar, () => {
    work = database.read(request, state => {
      viewer = access.viewer_for(caller)
      log_edits.days_to_remove(state, viewer, cellar, wanted)
        .sum(day => work_to_touch(state, viewer, day))
    })

    rate.enforce(allowance, caller.id, work)
    database.write(request, caller, (state, tx) => {
      removed = log_edits.remove_readings(edit state, access.writer_for(tx), cellar, wanted)
      if removed > 0 { forecasts.request_for_log(edit state, edit tx, cellar) }
      http.json_of(202, Freed { removed })
    })
  })
}
