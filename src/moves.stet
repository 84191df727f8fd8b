// The route that moves bottles from one cellar to another.
import error
import json { Json }
import time { Date }
import server/http { Request, Response, SignedIn }
import server/private_rows { Private }
import server/verbs { Verbs }
import ./access { Viewer }
import ./forecasts
import ./reminders
import ./state { State, database }
import ./storage { Refusal }

const max_bottles_per_move = 1_000

pub fn add_routes(edit router: http.Router<Text>) {
  router.write("POST /cellars/:cellar/moves", create)
}

pub data Move is Json { to: Text, on: Date, bottles: List<Text> }
data Moved is Json { moved: Int }

fn Move.check(self, from: Str, now: Moment) {
  error.check(@on <= time.date(now + 24h), "`on` can't be later than tomorrow, in UTC")
  error.check(@to != from, "`to` must be another cellar")
  error.check(
    1 <= @bottles.size <= max_bottles_per_move and Set.of(@bottles).size == @bottles.size,
    "`bottles` must have 1 to 1,000 different ids",
  )
}

fn create(caller: SignedIn<Text>, request: Request, cellar: Str, wanted: Move) -> Response {
  wanted.check(cellar, Clock.now())
  database.write(request, caller, (state, tx) => {
    move_bottles(edit state, access.writer_for(tx), cellar, wanted)
    forecasts.request(edit state, edit tx, wanted.to)

    // `State.rules` checks the mail time of each row that's saved, and the clock may have gone
    // back.
    reminders.schedule(edit state, tx)
    http.json_of(202, Moved { moved: wanted.bottles.size })
  })
}

// If this fails partway, so does its change, and none of the bottles moves.
pub fn move_bottles(edit state: State, viewer: Viewer, from: Str, wanted: Move) {
  _ = error.found(viewer.cellar(state, wanted.to))

  // Any bottle that isn't there is reported ahead of one that can't move.
  for id in wanted.bottles { _ = error.found(viewer.bottle(state, from, id)) }
  for id in wanted.bottles {
    var bottle = viewer.bottle(state, from, id) else panic("it was just found, and is listed once")
    bottle.recorded_stays = storage.moved(bottle.stays(from), wanted.to, wanted.on) catch refusal {
      // The id is one that the server made, and a path would put it in the log too.
      fail error.conflict(error.any_text("bottle {id} can't be moved: {reason(refusal)}"))
    }

    state.bottles.remove(viewer.bottle_key(from, id))
    state.bottles.insert(viewer.bottle_key(wanted.to, id), Private(viewer.collector(), bottle))
  }
}

table reason(refusal: Refusal) -> Literal {
  :before_last_stay => "its last stay began after that day"
  :too_many_stays   => "it would have over 20 stays"
}
