// Who may do what: a collector may do anything with their own rows, and nothing with anyone else's.
// Other modules look inside a row only through a Viewer.

import server/http
import server/private_rows { Private, Reader }
import server/saved_state { Operator, Tx }
import ./state { Bottle, BottleKey, Cellar, CellarKey, State }

// Who is asking. The field is private, so that handlers can't read a row themselves.
pub check Viewer { reader: Reader }

pub fn viewer_for(caller: http.SignedIn<Text>) -> Viewer {
  claim result.reader.owner == caller.id

  Viewer { reader: private_rows.read_as(caller.id) }
}

// Who a change is for, which a handler can't set.
pub fn writer_for(tx: Tx) -> Viewer {
  claim result.reader.owner == tx.user_id

  Viewer { reader: private_rows.read_as(tx.user_id) }
}

// Who a job is for. Only background work has an Operator, so no route can call this.
pub fn viewer_for_job(_operator: Operator, collector: Str) -> Viewer {
  claim result.reader.owner == collector

  Viewer { reader: private_rows.read_as(collector) }
}

pub fn Viewer.collector(self) -> Str { @reader.owner }

pub fn Viewer.key(self, cellar: Str) -> CellarKey { (@collector(), cellar) }

pub fn Viewer.bottle_key(self, cellar: Str, id: Str) -> BottleKey { (@collector(), cellar, id) }

// Looks inside a row that was found under the viewer's own key.
pub fn Viewer.open<T>(self, stored: Private<T>) -> read T {
  claim stored.owner == @reader.owner

  stored.read(@reader) else panic("a row under a collector's key is theirs")
}

// Someone else's cellar or bottle is none, as if it didn't exist.
pub fn Viewer.cellar(self, state: State, id: Str) -> Cellar? {
  @open(try state.cellars.get(@key(id)))
}

pub fn Viewer.bottle(self, state: State, cellar: Str, id: Str) -> Bottle? {
  @open(try state.bottles.get(@bottle_key(cellar, id)))
}

// The id of the cellar that a bottle is in.
pub fn Viewer.cellar_of(self, state: State, bottle: Str) -> Text? {
  (key, _) = try state.bottles.find(it => it.id, (@collector(), bottle))
  key.1
}
