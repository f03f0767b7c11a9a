// Spring Thaw Limits, an HTTP service on Postgres. Any number of copies can share the database.
// NOTES.md lists the rules that must always hold.

import cores
import keys
import settings
import system
import server/config
import server/db { Db }
import server/http
import ./access { Role }
import ./accounts
import ./calendar
import ./database
import ./forecasts
import ./haul_routes
import ./mail_settings
import ./notices
import ./permits
import ./public_page
import ./reissues
import ./structures
import ./tally
import ./winters
import ./zones

// Only staff can call a route that changes anything.
claim before http.Router.adds(_, route, _) { route.entry is :staff or not route.writes }

// Whatever lists a winter or a rule for a tally has locked its zone in the same transaction.
claim before zones.await_tally(_, zone_id, _) inside db.change {
  zones.lock(id: zone_id) returned _
}

claim before zones.await_tally_of_rule(_, zone_id) inside db.change {
  zones.lock(id: zone_id) returned _
}

fn add_routes(edit router: http.Router<Text>) {
  accounts.add_routes(edit router)
  zones.add_routes(edit router)
  winters.add_routes(edit router)
  forecasts.add_routes(edit router)
  tally.add_routes(edit router)
  structures.add_routes(edit router)
  haul_routes.add_routes(edit router)
  permits.add_routes(edit router)
  public_page.add_routes(edit router)
  router.background(reissues.review_when_due)
  router.background(notices.check_when_due)
  router.health("/healthz", () => true)
}

// HOSTS lists the names that the server answers to, and DATABASE_URL names the database.
fn main() {
  system.private_file_modes()  // so that this machine's other users can't read what it saves
  host = settings.host("HOST") else "127.0.0.1"
  port = settings.port("PORT") else 8080
  admin_token = Keys.get("ADMIN_TOKEN") else fail config.invalid("ADMIN_TOKEN", "it isn't set")
  if not keys.has_min_size(admin_token, 16) {
    fail config.invalid("ADMIN_TOKEN", "it's under 16 bytes, so it could be guessed")
  }

  local = calendar.from_settings()
  sender = mail_settings.sender()
  relay = mail_settings.relay()
  http_config = http.Config { max_body: 65_536, staff_role: Int(Role.staff) }

  // Check the settings first, since a migration can't be undone.
  http_config.validate(host)

  // A tally marks thousands of permits while others are issued and reviewed, which makes
  // serializable transactions fail. So two locks keep the rules: `zones.lock`, and `take_turn` in
  // reissues.stet.
  var opened = db.open_from_settings(db.all_read_committed(), db.plain_of<database.Migrations>)
  opened.migrate<database.Migrations>()

  // Up to four cores serve requests. They share what's created above, and the database's
  // connections. Each has its own copy of anything that's created inside this call
  // (`stet doc SERVICE.cores`).
  cores.each(config.core_count(port), _ => {
    with Db = opened, settings.Given = settings.give(local) {
      http.serve(
        host,
        port,
        http_config,
        request => access.sign_in(request, admin_token),
        http.json_errors,
        router => {
          add_routes(edit router)
          router.background(() => notices.send_queued(relay, sender))
          router.background(() => notices.retry_refused(relay, sender))
        },
      )
    }
  })
}
