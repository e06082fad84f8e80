// Who may see what. Handlers look inside rows only through these functions.
import error
import server/http
import server/private_rows { Private, Reader }
import server/saved_state { Tx }
import ./order { Order }
import ./state { Delivery, State }
import ./survey { Survey }

// Who is asking. The field is private, so that handlers can't read a row themselves.
pub check Viewer { reader: Reader }

pub fn viewer_for(caller: http.SignedIn<Text>) -> Viewer {
  claim result.reader.owner == caller.id

  Viewer { reader: private_rows.read_as(caller.id) }
}

// Who a change is for, which a handler can't set.
pub fn writer_for(tx: Tx) -> Viewer {
  claim result.reader.owner == tx.user_id

  Viewer { reader: private_rows.read_as(tx.user_id) }
}

pub fn Viewer.member(self) -> Str { @reader.owner }

// The key of one of the viewer's rows.
pub fn Viewer.key(self, id: Str) -> (Text, Text) { (@member(), id) }

// Returns none if the survey isn't the viewer's.
pub fn read_survey(viewer: Viewer, stored: Private<Survey>) -> Survey? {
  claim if result is not none { stored.owner == viewer.reader.owner }

  stored.read(viewer.reader)
}

// Someone else's survey gets 404, as if it didn't exist.
pub fn survey(state: State, viewer: Viewer, id: Str) -> Survey {
  stored = error.found(state.surveys.get(viewer.key(id)))
  error.found(read_survey(viewer, stored))
}

// A survey can't change while a workshop has it, so that the two never differ.
pub fn open_survey(state: State, viewer: Viewer, id: Str) -> Survey {
  claim if succeeds { result.sent is none }

  found = survey(state, viewer, id)
  if found.sent is not none {
    fail error.conflict("the survey is with a workshop", code: "sent")
  }

  found
}

// Returns none if the order wasn't sent to the viewer's workshop.
pub fn read_order(viewer: Viewer, delivery: Delivery) -> Order? {
  claim if result is not none { delivery.order.owner == viewer.reader.owner }

  delivery.order.read(viewer.reader)
}

// The installer's copy of an order. Returns none if someone else sent it.
pub fn read_sent_order(viewer: Viewer, delivery: Delivery) -> Order? {
  claim if result is not none { delivery.installer == viewer.reader.owner }

  // It's the very order that the workshop reads.
  claim if result is some(order) {
    delivery.order.read(private_rows.read_as(delivery.order.owner)) == order
  }

  if delivery.installer != viewer.member() { return none }
  delivery.order.read(private_rows.read_as(delivery.order.owner))
}
