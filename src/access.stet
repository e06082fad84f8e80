// Who may see what. Handlers look inside rows only through these functions.
import error
import server/http
import server/private_rows { Private, Reader }
import server/saved_state { Tx }
import ./state { State }
import ./survey { Survey }

// Who is asking. The field is private, so that handlers can't read a row themselves.
pub check Viewer { reader: Reader }

pub fn viewer_for(caller: http.SignedIn<Text>) -> Viewer {
  claim result.reader.owner == caller.id

  Viewer { reader: private_rows.read_as(caller.id) }
}

// Who a change is for, which a handler can't set.
pub fn writer_for(tx: Tx) -> Viewer {
  claim result.reader.owner == tx.user_id

  Viewer { reader: private_rows.read_as(tx.user_id) }
}

pub fn Viewer.member(self) -> Str { @reader.owner }

// The key of one of the viewer's rows.
pub fn Viewer.key(self, id: Str) -> (Text, Text) { (@member(), id) }

// Returns none if the survey isn't the viewer's.
pub fn read_survey(viewer: Viewer, stored: Private<Survey>) -> Survey? {
  claim if result is not none { stored.owner == viewer.reader.owner }

  stored.read(viewer.reader)
}

// Someone else's survey gets 404, as if it didn't exist.
pub fn survey(state: State, viewer: Viewer, id: Str) -> Survey {
  stored = error.found(state.surveys.get(viewer.key(id)))
  error.found(read_survey(viewer, stored))
}
