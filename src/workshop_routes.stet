// The workshop's routes.
import error
import json { Json }
import server/http { Request, Response, SignedIn }
import server/verbs { Verbs }
import ./center_line { Inset }
import ./railing { Limits }
import ./state { database }
import ./survey { Title, Tolerance }
import ./workshop { Workshop }

pub fn add_routes(edit router: http.Router<Text>) {
  router.write("PUT /workshop", set_up)
  router.read("GET /workshop", show)
  router.write("POST /workshop/code", renew_code)
}

data Settings is Json {
  name: Title,
  max_tolerance_mm: Tolerance = 5,
  min_inset_mm: Inset = 0,
  limits: Limits,
}

data WorkshopView is Json {
  code: Text,
  name: Text,
  max_tolerance_mm: Int,
  min_inset_mm: Int,
  limits: Limits,
}

fn view(it: Workshop) -> WorkshopView {
  WorkshopView {
    code: it.code,
    name: it.name,
    max_tolerance_mm: it.max_tolerance,
    min_inset_mm: it.min_inset,
    limits: it.limits,
  }
}

fn set_up(caller: SignedIn<Text>, request: Request, new: Settings) -> Response {
  database.write(request, caller, (state, tx) => {
    code = state.workshops.get(tx.user_id)?.code else tx.new_id()
    saved = Workshop {
      code,
      name: new.name,
      max_tolerance: new.max_tolerance_mm,
      min_inset: new.min_inset_mm,
      limits: new.limits,
    }

    state.workshops.put(tx.user_id, saved)
    http.json_of(200, view(saved))
  })
}

fn show(caller: SignedIn<Text>) -> WorkshopView {
  view(error.found(database.state().workshops.get(caller.id)))
}

// Orders are filed under the workshop's member and not its code, so they stay.
fn renew_code(caller: SignedIn<Text>, request: Request) -> Response {
  database.write(request, caller, (state, tx) => {
    var renewed = error.found(state.workshops.get(tx.user_id))
    renewed.code = tx.new_id()
    state.workshops.put(tx.user_id, renewed)
    http.json_of(200, view(renewed))
  })
}
