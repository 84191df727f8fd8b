// The most that one collector may have.
import error
import server/saved_state { Tx }
import ./access { Viewer }
import ./state { State }

// The store takes only a literal as a rule's message. So these limits are read from their messages
// as the program is built, and the two can't disagree.
const too_many_cellars: Literal = "You can't have more than 100 cellars."
const too_many_bottles: Literal = "You can't have more than 50,000 bottles."
const too_many_days: Literal = "Your cellars' logs can't cover more than 200,000 days between them."

pub const max_cellars = number_in(too_many_cellars)
const max_bottles = number_in(too_many_bottles)
const max_logged_days = number_in(too_many_days)

const max_readings = 5_000_000
pub const max_waiting_jobs = 200  // A removed cellar's job may still be among them.

fn number_in(message: Str) -> Int {
  [number] = message.words().filter_map(word => word.replace(",", "").to_int())
    else panic("a quota's message has one number")
  number
}

// These are part of `State.rules`. They can't be proved, since an honest request may break one. It
// then gets 409 with the message.
pub fn guard(state: State, edit tx: Tx) {
  cellars = state.cellars.count_under(tx.user_id)
  bottles = state.bottles.count_under(tx.user_id)
  days = state.days.count_under(tx.user_id)
  tx.guard_rule("the quota on cellars", cellars <= max_cellars, message: too_many_cellars)
  tx.guard_rule("the quota on bottles", bottles <= max_bottles, message: too_many_bottles)
  tx.guard_rule("the quota on logged days", days <= max_logged_days, message: too_many_days)
}

// This isn't a rule, since only an upload adds readings. Failing there spares other writers the
// wait while the rules go through a log that won't be saved, and spares every other change this
// sum.
pub fn check_readings(state: State, viewer: Viewer) {
  cellars = state.cellars.all().under(viewer.collector()).values()
  if cellars.sum(stored => viewer.open(stored).reading_count) > max_readings {
    fail error.conflict(
      "You can't have more than {max_readings} readings. To make room, thin old ones with POST /cellars/:cellar/logs/thin."
    )
  }
}
