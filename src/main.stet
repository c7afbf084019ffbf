// One Ship a Year divides a nursing station's supplies between the annual ship and air freight.
// NOTES.md lists the rules that must always hold, and README.md says what checks each of them.

import cores
import error
import json
import keys
import settings
import system
import server/config
import server/db { Db, Tx }
import server/http
import ./access { Person, Role }
import ./accounts
import ./database
import ./forecasts
import ./order_routes
import ./outlook
import ./receipts
import ./removals
import ./station
import ./supplies

fn add_routes(edit router: http.Router<Person>) {
  // Strangers can only ask whether the server is up.
  claim before http.Router.adds(_, route, _) {
    route.entry is :credential | :staff or route.text == "GET /healthz"
  }

  accounts.add_routes(edit router)
  supplies.add_routes(edit router)
  receipts.add_routes(edit router)
  removals.add_routes(edit router)
  forecasts.add_routes(edit router)
  station.add_routes(edit router)
  outlook.add_routes(edit router)
  order_routes.add_routes(edit router)
  router.health("/healthz", () => true)
}

// The library's reply leaves out an error's sentence, which has figures for the caller.
fn error_reply(request: http.Request, e: error.Error) -> http.Response {
  (template, values) = e.sentence() else return http.json_errors(request, e)
  var sentence = template
  for (name, value) in values { sentence = sentence.replace("\{{name}}", value) }
  http.json(e.status, json.object().text("error", sentence).text("code", e.client_code()).finish())
}

// HOSTS lists the names that the server answers to, and DATABASE_URL names the database.
fn main() {
  system.private_file_modes()  // so that this machine's other users can't read what it saves
  host = settings.host("HOST") else "127.0.0.1"
  port = settings.port("PORT") else 8080
  admin_token = Keys.get("ADMIN_TOKEN") else fail config.invalid("ADMIN_TOKEN", "it isn't set")
  if not keys.has_min_size(admin_token, 16) {
    fail config.invalid("ADMIN_TOKEN", "it's under 16 bytes, so it could be guessed")
  }

  http_config = http.Config { max_body: 65_536, staff_role: Int(Role.manager) }

  // Check the settings first, since a migration can't be undone.
  http_config.validate(host)

  // Transactions behave as if they ran one at a time, across all copies of the server. So what a
  // handler has checked is still true when it commits.
  var opened = db.open_from_settings(db.all_serializable())
  opened.migrate<database.Migrations>()

  // Up to four cores serve requests. They share what's created above, and the database's
  // connections. Each has its own copy of anything that's created inside this call.
  cores.each(config.core_count(port), _ => {
    with Db = opened {
      http.serve(
        host,
        port,
        http_config,
        request => access.sign_in(request, admin_token),
        error_reply,
        add_routes,
      )
    }
  })
}
