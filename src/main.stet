// The Shared Formation Book: an API on Postgres in which dance teams keep their formations. Any
// number of copies can share the database. NOTES.md has the rules that must always hold.

import cores
import keys
import settings
import system
import server/config
import server/db { Db }
import server/http
import server/slots
import ./access
import ./adoptions
import ./book
import ./changes
import ./database
import ./formations
import ./history
import ./members
import ./merging
import ./pending
import ./plans
import ./refusals
import ./revisions
import ./routines
import ./teams
import ./tokens
import ./trials

// Placements and limits are only written by the function that takes a SafeChart. A new routine has
// nobody in it, so any limits are safe.
claim never uses access.Choreographer.positions except [book.save]
claim never uses access.Choreographer.routines except [book.save, routines.add_routine]
claim never uses book.save except [book.revise]

// A change starts from the routine and the chart that were read in the same transaction.
claim before book.revise(_, _, routine, current, _, _, _) inside db.change {
  last routines.find returned found
    and found == routine
    and last book.load(_, _, loaded) returned chart
    and loaded == routine
    and identical(chart, current)
}

// A revision is only marked approved once its own changes have all been made. If it's approved
// alone, nothing else has changed with them. In a plan, no other change has undone one.
claim before revisions.decide(_, _, _, id, status) inside db.change {
  if status is :approved {
    last book.revise(_, _, routine, _, limits, made, approved) returned _ and match approved {
      :nothing => false
      :alone(only) => only == id
        and last revisions.find_pending(_, _, asked) returned pending
        and asked == id
        and limits == routine.limits
        and made == changes.from_store(pending.changes)
      :in_plan(ids) => ids.has(id)
        and merging.is_in_order(made)
        and last plans.read_plan returned plan
        and any pending in plan.revisions {
          pending.revision.id == id
            and every change in changes.from_store(pending.changes) { made.has(change) }
        }
    }
  }
}

fn add_routes(edit router: http.Router<access.Bearer>) {
  teams.add_routes(edit router)
  members.add_routes(edit router)
  tokens.add_routes(edit router)
  routines.add_routes(edit router)
  formations.add_routes(edit router)
  revisions.add_routes(edit router)
  trials.add_routes(edit router)
  adoptions.add_routes(edit router)
  history.add_routes(edit router)
  pending.add_routes(edit router)
  router.health("/healthz", () => true)
}

// HOSTS lists the names that the server answers to, and DATABASE_URL names the database.
fn main() {
  system.private_file_modes()  // so that this machine's other users can't read what it saves
  host = settings.host("HOST") else "127.0.0.1"
  port = settings.port("PORT") else 8080
  admin_token = Keys.get("ADMIN_TOKEN") else fail config.invalid("ADMIN_TOKEN", "it isn't set")
  if not keys.has_min_size(admin_token, 16) {
    fail config.invalid("ADMIN_TOKEN", "it's under 16 bytes, so it could be guessed")
  }

  http_config = http.Config { max_body: 65_536, staff_role: access.admin_role }

  // Check the settings first, since a migration can't be undone.
  http_config.validate(host)

  // Admitting a member to a change locks their team, across all copies of the server. So a team's
  // changes take turns, and what a handler has checked is still true when it commits.
  var opened = db.open_from_settings(db.all_read_committed())

  // A transaction is idle while its chart is checked, which may take as long as book.checking
  // allows.
  opened.idle_transaction_timeout = 10s
  opened.migrate<database.Migrations>()

  // Up to four cores serve requests. They share what's created above, the database's connections,
  // and the slots. Each has its own copy of anything that's created inside this call.
  with slots.Slots = slots.SlotTable.new() {
    cores.each(config.core_count(port), _ => {
      with Db = opened {
        http.serve(
          host,
          port,
          http_config,
          request => access.sign_in(request, admin_token),
          refusals.respond,
          add_routes,
        )
      }
    })
  }
}
