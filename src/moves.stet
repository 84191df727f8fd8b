// The route that moves bottles from one cellar to another.
import error
import json { Json }
import time { Date }
import server/http { Request, Response, SignedIn }
import server/private_rows { Private }
import server/verbs { Verbs }
import ./access { Viewer }
import ./forecasts
import ./mail_plan
import ./state { Bottle, BottleKey, CellarKey, State, database }
import ./storage { Refusal }

const max_bottles_per_move = 1_000

pub fn add_routes(edit router: http.Router<Text>) {
  router.write("POST /cellars/:cellar/moves", create)
}

pub data Move is Json { to: Text, on: Date, bottles: List<Text> }
data Moved is Json { moved: Int }

fn Move.check(self, from: Str, now: Moment) {
  error.check(@on <= time.date(now + 24h), "`on` can't be later than tomorrow, in UTC")
  error.check(@to != from, "`to` must be another cellar")
  error.check(
    1 <= @bottles.size <= max_bottles_per_move and Set.of(@bottles).size == @bottles.size,
    "`bottles` must have 1 to 1,000 different ids",
  )
}

fn create(caller: SignedIn<Text>, request: Request, cellar: Str, wanted: Move) -> Response {
  wanted.check(cellar, Clock.now())
  database.write(request, caller, (state, tx) => {
    move_bottles(edit state, access.writer_for(tx), cellar, wanted)
    forecasts.request(edit state, edit tx, wanted.to)

    // `State.rules` checks the mail time of each row that's saved, and the clock may have gone
    // back.
    mail_plan.schedule(edit state, tx)
    http.json_of(202, Moved { moved: wanted.bottles.size })
  })
}

// If this fails partway, so does its change, and none of the bottles moves.
pub fn move_bottles(edit state: State, viewer: Viewer, from: Str, wanted: Move) {
  require from != wanted.to
  claim if succeeds {
    has_moved(wanted.bottles, old state, state, viewer.key(from), wanted)
  }

  _ = error.found(viewer.cellar(state, wanted.to))

  // Any bottle that isn't there is reported ahead of one that can't move.
  for id in wanted.bottles { _ = error.found(viewer.bottle(state, from, id)) }
  for done, id in wanted.bottles {
    invariant has_moved(wanted.bottles[..done], old state, state, viewer.key(from), wanted)

    var bottle = viewer.bottle(state, from, id) else panic("it was just found, and is listed once")
    bottle.recorded_stays = storage.moved(bottle.stays(from), wanted.to, wanted.on) catch refusal {
      // The id is one that the server made, and a path would put it in the log too.
      fail error.conflict(error.any_text("bottle {id} can't be moved: {reason(refusal)}"))
    }

    state.bottles.remove(viewer.bottle_key(from, id))
    state.bottles.insert(viewer.bottle_key(wanted.to, id), Private(viewer.collector(), bottle))
  }
}

table reason(refusal: Refusal) -> Literal {
  :before_last_stay => "its last stay began after that day"
  :too_many_stays   => "it would have over 20 stays"
}

// Whether each of these bottles has left one cellar for the other, and every other row is as it
// was.
spec fn has_moved(ids: [Text], before: State, after: State, from: CellarKey, wanted: Move) -> Bool {
  every key: BottleKey {
    if key.0 != from.0 or not ids.has(key.2) or (key.1 != from.1 and key.1 != wanted.to) {
      identical(after.bottles.row(key), before.bottles.row(key))
    } else if key.1 == from.1 {
      after.bottles.row(key) is none
    } else {
      before.bottles.row(key) is none
        and after.bottles.row(key)?.owner == from.0
        and before.bottle((from.0, from.1, key.2)) is some(was)
        and after.bottle(key) is some(bottle)
        and is_moved(was, bottle, from.1, wanted)
    }
  }
}

// It keeps its forecast, its own dates and its last mail. `State.rules` sees that saved stays are
// in order.
spec fn is_moved(was: Bottle, bottle: Bottle, from: Str, wanted: Move) -> Bool {
  bottle == Bottle { ..was, recorded_stays: bottle.recorded_stays }
    and (not storage.are_in_order(was.stays(from))
      or storage.is_move(was.stays(from), bottle.stays(wanted.to), wanted.to, wanted.on))
}
