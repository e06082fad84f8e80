// Who may see what. Handlers look inside rows only through these functions.
import server/private_rows { Reader }
import server/saved_state { Tx }

// Who is asking. The field is private, so that handlers can't read a row themselves.
pub check Viewer { reader: Reader }

// Who a change is for, which a handler can't set.
pub fn writer_for(tx: Tx) -> Viewer {
  claim result.reader.owner == tx.user_id

  Viewer { reader: private_rows.read_as(tx.user_id) }
}

pub fn Viewer.member(self) -> Str { @reader.owner }

// The key of one of the viewer's rows.
pub fn Viewer.key(self, id: Str) -> (Text, Text) { (@member(), id) }
