// Sending a survey to a workshop, and the workshop's orders.
import error
import json { Json }
import server/http { Created, Reply, Request, Response, SignedIn }
import server/members { Members }
import server/private_rows { Private }
import server/saved_state { Tx }
import server/verbs { Verbs }
import ./access
import ./confirmation { Checked }
import ./order { Misfit, Order, OrderError }
import ./order_view { OrderStatus, OrderView, Preview }
import ./paging { Page }
import ./state { database, Delivery, State }
import ./survey { Sent, Survey }
import ./turns
import ./workshop { Workshop }

pub fn add_routes(edit router: http.Router<Text>) {
  router.with(turns.options, group => {
    group.with_errors(name_the_side, named => {
      named.write("POST /surveys/:id/send", send)
      named.write("POST /surveys/:id/preview", preview)
    })
  })

  router.write("POST /surveys/:id/withdraw", withdraw)
  router.read("GET /surveys/:id/order", show_copy)
  router.read("GET /orders", list)
  router.read("GET /orders/:id", show)
  router.write("DELETE /orders/:id", delete)
}

fn order_refusal(reason: OrderError, survey: Survey) -> error.Error {
  corners = survey.site.corners
  match reason {
    :tolerance_too_loose =>
      error.conflict("the workshop asks for a tighter tolerance", code: "tolerance_too_loose")
    :inset_too_small(minimum) => error.conflict(
      "the workshop asks for an inset of at least {minimum} mm",
      code: "inset_too_small",
    )
    :does_not_fit(side, why) => {
      ends = "from {corners[side]} to {corners[(side + 1) % corners.size]}"
      advice = if survey.inset > 0 { "; a smaller inset may help" } else { "" }
      error.with_sentence(error.conflict(code: "does_not_fit"), `the side {trouble}`, [
        ("trouble", "{ends} {describe(why)}{advice}"),
      ])
    }
  }
}

table describe(why: Misfit) -> Str {
  :no_layout                 => "is too short for the workshop's posts, or no whole number of bars fills its panels"
  :misses_wall               => "has a center line that misses the wall where it should end"
  :overruns                  => "has a center line that ends at a wall over 500 mm past its corner"
  :clash(:off_the_floor)     => "has a center line that leaves the floor"
  :clash(:near_another_edge) => "has a center line that's nearer than the inset to another railed side"
}

// An error's own message is logged, so it can't hold the installer's names. They come in its
// sentence, which `http.coded_errors` doesn't read.
fn name_the_side(_: Request, failure: error.Error) -> Response {
  (sentence, [("trouble", trouble)]) = failure.sentence() else fail failure
  message = sentence.replace(`{trouble}`, trouble)
  body = json.object().put("error", failure.client_code()).put("message", message)
  http.json(failure.status, body.finish())
}

fn unknown_workshop() -> error.Error {
  error.bad_request("no workshop has that code", code: "unknown_workshop")
}

fn not_sent() -> error.Error {
  error.conflict("no workshop has the survey", code: "not_sent")
}

fn order_gone() -> error.Error {
  error.new(410, "the workshop has deleted the order, or its account", code: "order_gone")
}

type Code = Text where it.size <= 100
data Address is Json { workshop: Code }
data Receipt is Json { order: Text, workshop_name: Text }

// The geometry is too slow for a change, so it's done first, and the change makes sure that the
// survey is still the one that was checked.
fn send(caller: SignedIn<Text>, request: Request, id: Str, address: Address) -> Response {
  claim before file_order(_, _, survey_id, _, code, _) {
    survey_id == id and code == address.workshop
  }

  unsent = access.survey(database.state(), access.viewer_for(caller), id)
  checked = turns.compute(caller, request, () => Checked(unsent))
  database.write(request, caller, (state, tx) => {
    order_id = tx.new_id()
    (sent, workshop) = file_order(edit state, tx, id, checked, address.workshop, order_id)
    Created(Receipt { order: sent.order, workshop_name: workshop.name }).respond()
  })
}

// This is a send whose change is thrown away, so it meets every refusal that a send would, even the
// store's own rules.
fn preview(caller: SignedIn<Text>, request: Request, id: Str, address: Address) -> Preview {
  claim before file_order(_, tx, survey_id, _, code, _) {
    tx.saves_nothing() and survey_id == id and code == address.workshop
  }

  claim if succeeds { turns.compute returned _ }

  unsent = access.survey(database.state(), access.viewer_for(caller), id)
  checked = turns.compute(caller, request, () => Checked(unsent))
  (workshop_name, order) = database.change(caller, (state, tx) => {
    order_id = tx.new_id()
    tx.dry_run()
    (sent, workshop) = file_order(edit state, tx, id, checked, address.workshop, order_id)
    delivery = state.orders.get((sent.workshop, sent.order)) else panic("it has just been filed")
    (workshop.name, own_copy(access.writer_for(tx), delivery))
  })

  // A long railing takes a while to lay out, so other requests get their turns meanwhile.
  database.read(request, _ => order_view.preview(workshop_name, order))
}

fn own_copy(viewer: access.Viewer, delivery: Delivery) -> Order {
  access.read_sent_order(viewer, delivery) else panic("a sent survey names its own order")
}

// Gives the workshop that has this code an order for one of the member's surveys, and locks that
// survey. Returns the order's key, and the workshop.
fn file_order(
  edit state: State,
  tx: Tx,
  id: Str,
  checked: Checked,
  code: Str,
  order_id: Str,
) -> (Sent, Workshop) {
  // The survey that was checked is the one that's stored, and it alone is locked as this order.
  claim if succeeds {
    (member, survey, sent) = (tx.user_id, checked.survey, result.0)
    survey.sent is none
      and (old state).surveys.row((member, id)) == Private(member, survey)
      and state.surveys.row((member, id)) == Private(member, Survey { ..survey, sent })
      and state.surveys.differs_only_at((old state).surveys, (member, id))
  }

  // There's one new order, which is that survey's, and the workshop that has the code gets it.
  claim if succeeds {
    (sent, workshop) = result
    key = (sent.workshop, sent.order)
    workshop.code == code
      and state.workshops.row(sent.workshop) == workshop
      and (old state).orders.row(key) is none
      and state.orders.differs_only_at((old state).orders, key)
      and state.orders.row(key) is some(delivery)
      and delivery.installer == tx.user_id
      and delivery.withdrawn_at is none
      and delivery.order.read(private_rows.read_as(sent.workshop)) is some(order)
      and order.is_for(checked.survey, workshop)
      and checked.outline == order.outline
  }

  // Someone is there to read it.
  claim if succeeds { tx.members.get(result.0.workshop) is not none }

  viewer = access.writer_for(tx)
  survey = access.open_survey(state, viewer, id)
  if survey != checked.survey {
    fail error.conflict("the survey has just changed, so try again", code: "changed")
  }

  installer = tx.members.get(tx.user_id) else panic("a change is made for a member")
  (owner, workshop, order) = make_order(state, tx.members, checked, installer.name, code)
  sent = Sent { workshop: owner, order: order_id }
  state.orders.insert((owner, sent.order), Delivery {
    installer: tx.user_id,
    sent_at: tx.now,
    order: Private(owner, order),
  })

  state.surveys.put(viewer.key(id), Private(tx.user_id, Survey { ..survey, sent }))
  (sent, workshop)
}

// Returns the member whose workshop has this code, that workshop, and the order for it.
fn make_order(
  state: State,
  members: Members,
  checked: Checked,
  installer_name: Str,
  code: Str,
) -> (Text, Workshop, Order) {
  claim if succeeds {
    (owner, workshop, order) = result
    workshop.code == code
      and state.workshops.row(owner) == workshop
      and members.get(owner) is not none
      and order.is_for(checked.survey, workshop)
      and checked.outline == order.outline
  }

  outline = checked.outline
    else fail error.conflict("the survey isn't confirmed yet", code: "not_confirmed")
  (owner, workshop) = state.workshops.find(it => it.code, code) else fail unknown_workshop()

  // A deleted account's workshop stays in the table until a later change removes it.
  if members.get(owner) is none { fail unknown_workshop() }

  order = Order(checked.survey, installer_name, outline, workshop) catch e {
    fail order_refusal(e, checked.survey)
  }

  (owner, workshop, order)
}

// The workshop may have deleted the order already, and the survey reopens all the same.
fn withdraw(caller: SignedIn<Text>, request: Request, id: Str) -> Response {
  database.write(request, caller, (state, tx) => {
    viewer = access.writer_for(tx)
    var survey = access.survey(state, viewer, id)
    sent = survey.sent.take() else fail not_sent()
    _ = state.orders.update((sent.workshop, sent.order), delivery => {
      if delivery.installer != tx.user_id or delivery.withdrawn_at is not none {
        panic("a sent survey names its own open order")
      }

      delivery.withdrawn_at = tx.now
    })

    state.surveys.put(viewer.key(id), Private(tx.user_id, survey))
    http.empty(204)
  })
}

// The installer's copy of a sent survey's order.
fn show_copy(caller: SignedIn<Text>, request: Request, id: Str) -> OrderView {
  (workshop, shown) = database.read(request, state => {
    viewer = access.viewer_for(caller)
    sent = access.survey(state, viewer, id).sent else fail not_sent()
    delivery = state.orders.get((sent.workshop, sent.order)) else fail order_gone()
    (sent.workshop, order_view.of(sent.order, delivery, own_copy(viewer, delivery)))
  })

  // A deleted account's orders stay in the table until a later change removes them.
  if database.members().get(workshop) is none { fail order_gone() }
  shown
}

data OrderSummary { id: Text, name: Text, installer: Text, status: OrderStatus, sent_at: Moment }
data OrderList is Json { orders: List<OrderSummary>, next: Text? }

fn list(caller: SignedIn<Text>, request: Request, wanted: Page) -> OrderList {
  database.read(request, state => {
    viewer = access.viewer_for(caller)
    rows = state.orders.all().under(viewer.member()).reversed()
    page = rows.page(wanted.from, wanted.limit, ((_, id), delivery) => {
      order = try access.read_order(viewer, delivery)
      OrderSummary {
        id,
        name: order.name,
        installer: order.installer_name,
        status: order_view.status(delivery),
        sent_at: delivery.sent_at,
      }
    })

    OrderList { orders: page.items, next: page.next }
  })
}

fn show(caller: SignedIn<Text>, request: Request, id: Str) -> OrderView {
  database.read(request, state => {
    viewer = access.viewer_for(caller)
    delivery = error.found(state.orders.get(viewer.key(id)))
    order_view.of(id, delivery, error.found(access.read_order(viewer, delivery)))
  })
}

fn delete(caller: SignedIn<Text>, request: Request, id: Str) -> Response {
  database.write(request, caller, (state, tx) => {
    key = access.writer_for(tx).key(id)
    if not state.orders.has(key) { fail error.not_found() }
    state.orders.remove(key)
    http.empty(204)
  })
}
