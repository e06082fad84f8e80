// A service that guides an installer through measuring a balcony, and gives a workshop the cutting
// list for its railing. NOTES.md lists the rules that must always hold.

import cores
import settings
import system
import server/auth
import server/config
import server/http
import server/members
import server/private_rows
import server/saved_state
import ./access
import ./accounts
import ./order
import ./order_routes
import ./state { database }
import ./survey_routes
import ./turns
import ./workshop_routes

// A private row can only be read for its owner, once they've signed in or in a change that's made
// for them, except that an order can be read for its installer too. That takes this claim and those
// in access.stet.
claim never uses private_rows.read_as except [
  access.viewer_for,
  access.writer_for,
  access.read_sent_order,
]

// So that no other route can make an order from one survey's outline and another's corners.
claim never uses order.Order.new except [order_routes.file_order]

// So that no route lets one member take all the room for long work.
claim never uses http.Request.compute except [turns.compute]

fn add_routes(edit router: http.Router<Text>) {
  accounts.add_routes(edit router)
  survey_routes.add_routes(edit router)
  workshop_routes.add_routes(edit router)
  order_routes.add_routes(edit router)
  router.health("/healthz", () => true)
}

fn sign_in(request: http.SignInRequest) -> auth.SignIn<Text> {
  members.identify_caller(request, database.members())
}

// HOSTS lists the names that the server answers to, and DATA is the folder for its data.
fn main() {
  system.private_file_modes()  // so that this machine's other users can't read what it saves
  host = settings.host("HOST") else "127.0.0.1"
  port = settings.port("PORT") else 8080

  http_config = http.Config {
    max_body: 65_536,
    logged_params: ["id"],  // The log shows each write's :id, so it mustn't be a secret.
  }

  // Check the settings first, since opening the data may upgrade it, and that can't be undone.
  http_config.validate(host)
  with saved_state.Store = database.open() {
    cores.each(config.core_count(port), _ => {
      http.serve(
        host,
        port,
        http_config,
        sign_in,
        http.coded_errors,
        add_routes,
        store: database.upkeep(),
      )
    })
  }
}
