// A service that follows a depot's parts from tram to tram. Any number of copies can share the
// database. NOTES.md lists what must always hold, and README.md says what keeps each rule.

import cores
import keys
import settings
import system
import server/config
import server/db { Db, Tx }
import server/http
import ./access
import ./accounts
import ./database
import ./duties
import ./fitness
import ./reports
import ./releases
import ./inspection
import ./totals
import ./runs
import ./swaps
import ./parts
import ./refusals
import ./trams

// On any route, a release is only saved for a tram that the same transaction has found fit, with
// the duty that's saved.
claim never uses access.releases_to_record except [releases.save]
claim never uses access.releases_to_cancel except [releases.cancel]

claim before releases.save(_, _, released, duty, _) inside db.change {
  last inspection.mounts(tram: released, duty: duty) returned mounts and fitness.is_fit(mounts)
}

// It keeps the name of each position that was empty in that inspection.
claim before releases.save(_, _, released, _, names) inside db.change {
  last inspection.mounts(tram: released) returned mounts
    and releases.are_all_empty_in(names, mounts)
}

// Its duty, if it has one, is for hours that no other holds, and has some time that's pending for
// every part on the tram.
claim before releases.save(_, _, released, duty, _) inside db.change {
  if duty is some(wanted) {
    duties.check_is_free(tram: released, duty: wanted) returned _
      and duties.check_is_not_too_early(tram: released, duty: wanted) returned _
  }
}

// A time is refused as being in the future exactly if it's after the clock's latest reading.
claim before refusals.check_has_passed(time, now, _) inside db.change {
  last Clock.now returned clock and (time > now) == (time > clock)
}

fn add_routes(edit router: http.Router<Text>) {
  accounts.add_routes(edit router)
  trams.add_routes(edit router)
  parts.add_routes(edit router)
  swaps.add_routes(edit router)
  runs.add_routes(edit router)
  totals.add_routes(edit router)
  inspection.add_routes(edit router)
  releases.add_routes(edit router)
  reports.add_routes(edit router)
  router.health("/healthz", () => true)
}

// HOSTS lists the names that the server answers to, and DATABASE_URL names the database.
fn main() {
  system.private_file_modes()  // so that this machine's other users can't read what it saves
  host = settings.host("HOST") else "127.0.0.1"
  port = settings.port("PORT") else 8080
  admin_token = Keys.get("ADMIN_TOKEN") else fail config.invalid("ADMIN_TOKEN", "it isn't set")
  if not keys.has_min_size(admin_token, 16) {
    fail config.invalid("ADMIN_TOKEN", "it's under 16 bytes, so it could be guessed")
  }

  // That has room for the largest correction of swaps.
  http_config = http.Config { max_body: 131_072 }

  // Check the settings first, since a migration can't be undone.
  http_config.validate(host)

  // Transactions behave as if they ran one at a time, across all copies of the server. So what a
  // handler has checked is still true when it commits.
  var opened = db.open_from_settings(db.all_serializable())
  opened.migrate<database.Migrations>()

  // Up to four cores serve requests. They share what's created above, and the database's
  // connections. Each has its own copy of anything that's created inside this call.
  cores.each(config.core_count(port), _ => {
    with Db = opened {
      http.serve(
        host,
        port,
        http_config,
        request => access.sign_in(request, admin_token),
        refusals.respond,
        add_routes,
      )
    }
  })
}
