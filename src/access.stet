// Who may do what: a collector may do anything with their own rows, and nothing with anyone else's.
// Other modules look inside a row only through a Viewer.

import server/http
import server/private_rows { Private, Reader }
import server/saved_state { Tx }

// Who is asking. The field is private, so that handlers can't read a row themselves.
pub check Viewer { reader: Reader }

pub fn viewer_for(caller: http.SignedIn<Text>) -> Viewer {
  claim result.reader.owner == caller.id

  Viewer { reader: private_rows.read_as(caller.id) }
}

// Who a change is for, which a handler can't set.
pub fn writer_for(tx: Tx) -> Viewer {
  claim result.reader.owner == tx.user_id

  Viewer { reader: private_rows.read_as(tx.user_id) }
}

pub fn Viewer.collector(self) -> Str { @reader.owner }

pub fn Viewer.key(self, id: Str) -> (Text, Text) { (@collector(), id) }

// Looks inside a row that was found under the viewer's own key.
pub fn Viewer.open<T>(self, stored: Private<T>) -> read T {
  claim stored.owner == @reader.owner

  stored.read(@reader) else panic("a row under a collector's key is theirs")
}
