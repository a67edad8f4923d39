// A campaign's donor register, as an HTTP API on Postgres. Any number of copies can share the
// database. README.md explains the words that are used here, and database.stet says where to find
// the rules that the database keeps.
//
// What must never happen, and what stops it:
// - A volunteer does the treasurer's work. Each such handler takes a `Treasurer`, or a
//   `ReadingTreasurer` if it saves nothing.
// - A gift's parts don't total its amount. `parts.after` is proved to keep the total, and the
//   database refuses to commit any other.
// - An excess has no refund task, or has one on the wrong gift. `limits.assess` is proved, and each
//   change that could move an excess calls `recheck.people`. The database works out the tasks
//   again, and refuses to commit any others.
// - Someone is refunded twice, or more than they gave. The database lets a part have one open task,
//   keeps a paid task as it is, and refuses a payment of more than is owed on its part.
// - Part of a gift moves to a spouse who hasn't agreed. `parts.after` is proved to refuse, and the
//   database holds each part to what agreed and approved proposals have moved.
//   `correct_gift_donor` refuses the spouse of anyone who has had the gift, and so does the
//   database.
// - A corrected gift counts twice or against its old donor, or its amount, date or election
//   changes. The database holds all of it to its new donor's part, and lets nothing else be edited.
// - A record is counted with the wrong person. The database refuses a link that wasn't approved, a
//   loop, and a kept record that isn't the end of its chain.
// - Two records that are recorded as married or as different become one person. `Merge.verify`
//   refuses, and so does the database.
// - A pair of duplicates is missed, or is listed when it can't be merged. `Register.pairs` works
//   from one snapshot of the records, and is tested against comparing them all.
// - A listed or previewed excess isn't what approval gives. `limits.totals_foretell_tasks` is
//   proved, and a preview calls the same `verify` as approval. Both routes take a `Reader`, which
//   can't save.
// - A filed report changes. Its lines are copies, and the database refuses to update, delete or add
//   to them.
// - A filed report is out of date and no amendment says so. `recheck.people` compares the two, and
//   records the difference. The database refuses to commit while any is left.
// - A volunteer puts a reported gift in another name. Only `correct_details` changes a name, and it
//   refuses. Merges, separations, reattributions and a gift's correction all need a treasurer.
// - A volunteer changes who a refund goes to, or whose name a proposal is approved under.
//   `correct_details` refuses a new name or address while either is waiting.
// - Two changes each miss what the other did. A route that writes has to take a `Worker` or a
//   `Treasurer`, and admitting either takes the register's one lock.
// - A change is saved under a token that has been ended. Admitting either of those looks the token
//   up again, once it has the lock.

import cores
import keys
import settings
import system
import server/config
import server/db { Db, Tx }
import server/http
import ./access { Login, Role }
import ./accounts
import ./amendments
import ./database
import ./distinctions
import ./donor_details
import ./donor_search
import ./donor_view
import ./donors
import ./duplicates
import ./elections
import ./gift_corrections
import ./gifts
import ./marriages
import ./pledges
import ./previews
import ./proposals
import ./refunds
import ./reports
import ./values { max_body }
import ./write_queue { WritesQueue }

fn add_routes(edit router: http.Router<Login>) {
  accounts.add_routes(edit router)
  elections.add_routes(edit router)
  donor_search.add_routes(edit router)
  donors.add_routes(edit router)
  donor_details.add_routes(edit router)
  gifts.add_routes(edit router)
  gift_corrections.add_routes(edit router)
  refunds.add_routes(edit router)
  duplicates.add_routes(edit router)
  proposals.add_routes(edit router)
  previews.add_routes(edit router)
  marriages.add_routes(edit router)
  distinctions.add_routes(edit router)
  pledges.add_routes(edit router)
  donor_view.add_routes(edit router)
  reports.add_routes(edit router)
  amendments.add_routes(edit router)
  router.health("/healthz", () => true)
}

// HOSTS lists the names that the server answers to, and DATABASE_URL names the database.
pub fn main() {
  system.private_file_modes()  // so that this machine's other users can't read what it saves
  host = settings.host("HOST") else "127.0.0.1"
  port = settings.port("PORT") else 8080
  admin_token = Keys.get("ADMIN_TOKEN") else fail config.invalid("ADMIN_TOKEN", "it isn't set")
  if not keys.has_min_size(admin_token, 16) {
    fail config.invalid("ADMIN_TOKEN", "it's under 16 bytes, so it could be guessed")
  }

  http_config = http.Config { max_body, staff_role: Int(Role.treasurer) }

  // Check the settings first, since a migration can't be undone.
  http_config.validate(host)

  // This level is enough because changes take turns (access.stet).
  var opened =
    db.open_from_settings(db.all_read_committed(), plain: db.plain_of<database.Migrations>)
  opened.migrate<database.Migrations>()

  cores.each(config.core_count(port), _ => {
    with Db = opened {
      http.serve(
        host,
        port,
        http_config,
        request => access.sign_in(request, admin_token),
        http.json_errors,
        add_routes,
        order: WritesQueue {},
      )
    }
  })
}
