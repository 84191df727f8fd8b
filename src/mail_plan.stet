// When to look for mail to send to each collector, which `State.mail_times` keeps.
import server/saved_state { Tx }
import ./access { Viewer }
import ./state { Bottle, State }

// A mail waits this long, so that it covers a whole recomputation or a batch of new bottles.
const gathering_time = 5m

// Sets the time of the next mail. Call it in each change that may make a bottle due sooner.
pub fn schedule(edit state: State, tx: Tx) {
  viewer = access.writer_for(tx)
  rows = state.bottles.all_by(it => it.mail_due).under(tx.user_id).limit(1).values()
  first = viewer.open(rows.first() else return)
  due = first.mail_due() else panic("only a bottle with mail to come is in the index")
  at = max(due.start_of_day(), tx.now + gathering_time)
  state.mail_times.put(tx.user_id, min(at, state.mail_times.get(tx.user_id) else at))
}

// Whether a collector's next mail will be looked for when it's due, or within a day. `State.rules`
// checks `schedule` by this, so they share no code.
pub fn is_in_time(state: State, viewer: Viewer, now: Moment) -> Bool {
  rows = state.bottles.all_by(it => it.mail_due).under(viewer.collector()).limit(1).values()
  first = viewer.open(rows.first() else return true)
  is_in_time_for(first, state.mail_times.get(viewer.collector()), now)
}

// The same, for one bottle's mail.
pub fn is_in_time_for(bottle: Bottle, mail_time: Moment?, now: Moment) -> Bool {
  due = bottle.mail_due() else return true
  mail_time is some(at) and at <= max(due.start_of_day(), now + 24h)
}
