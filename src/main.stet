// Scaffold rental billing, as an HTTP service on Postgres. Any number of copies can share the
// database. NOTES.md lists the rules that must always hold.

import cores
import error
import keys
import settings
import system
import tzdata
import server/config
import server/db { Db, Tx }
import server/http
import ./access { Role }
import ./accounts
import ./database
import ./parts
import ./sites
import ./tickets
import ./recording
import ./deliveries
import ./pickups
import ./reports
import ./hire_changes
import ./collections
import ./invoices
import ./guarantees

// How long a route may work on a site's whole history. One at its ceiling takes several seconds.
const history_time_limit = 30s

fn add_routes(edit router: http.Router<Text>) {
  accounts.add_routes(edit router)
  parts.add_routes(edit router)
  sites.add_routes(edit router)
  tickets.add_routes(edit router)
  recording.add_routes(edit router)
  deliveries.add_routes(edit router)
  pickups.add_routes(edit router)

  router.with(http.Options { cpu: history_time_limit }, group => {
    hire_changes.add_routes(edit group)
    collections.add_routes(edit group)
    reports.add_routes(edit group)
    invoices.add_routes(edit group)
  })

  router.health("/healthz", () => true)
}

// The library's usual order of refusals, with one more. No write reads its query, so anything in
// one would be ignored.
data NoQueryOnWrites {}

NoQueryOnWrites is http.Order<Text> {
  fn answer(self, edit arrived: http.Arrived<Text>, steps: http.OrderSteps<Text>) -> http.Response {
    arrived.require_path()
    route = arrived.require_route()
    (_, query) = arrived.request().target().cut('?')
    if route.writes and query is some(given) and not given.is_empty() {
      fail error.bad_request(
        "A write takes nothing after a ? in its address. Put that in the body.",
        code: "query_on_write",
      )
    }

    arrived.run(steps, route)
  }
}

// HOSTS lists the names that the server answers to, and DATABASE_URL names the database.
fn main() {
  system.private_file_modes()  // so that this machine's other users can't read what it saves
  host = settings.host("HOST") else "127.0.0.1"
  port = settings.port("PORT") else 8080
  admin_token = Keys.get("ADMIN_TOKEN") else fail config.invalid("ADMIN_TOKEN", "it isn't set")
  if not keys.has_min_size(admin_token, 16) {
    fail config.invalid("ADMIN_TOKEN", "it's under 16 bytes, so it could be guessed")
  }

  yard_zone = tzdata.load(settings.text("TIME_ZONE") else "UTC")
    else fail config.invalid("TIME_ZONE", "it isn't a zone's name, such as Europe/London")

  http_config = http.Config { max_body: 65_536, staff_role: Int(Role.office) }

  // Check the settings first, since a migration can't be undone.
  http_config.validate(host)

  // A write to a site first locks it (`access.Editing`), so it never conflicts with another site's.
  // Every other write changes one row, and a unique index keeps parts' names apart.
  var opened = db.open_from_settings(db.all_read_committed())
  opened.idle_transaction_timeout = history_time_limit  // A history is replayed between statements.
  opened.migrate<database.Migrations>()

  // Up to four cores serve requests. They share what's created above, and the database's
  // connections. Each has its own copy of anything that's created inside this call.
  with collections.Cache = collections.Answers() {
    cores.each(config.core_count(port), _ => {
      with Db = opened, settings.Given = settings.give(yard_zone) {
        http.serve(
          host,
          port,
          http_config,
          request => access.sign_in(request, admin_token),
          http.json_errors,
          add_routes,
          order: NoQueryOnWrites {},
        )
      }
    })
  }
}
