// Whose Toll Was It: matches a fleet's toll, parking and charging statements to drivers' rentals.
// Any number of copies can share the database.
//
// The rules are pure functions, in matching.stet, duplicates.stet, sharing.stet, refunds.stet,
// ledger.stet and decide.stet. settlement/ finds the facts for them, and saves what they say.
// database/rules.stet has the database's own rules, which the list below also names.
//
// What must never happen, and what stops it:
// - A driver is charged outside their own signed rental. See the claims in decide.stet, and the
//   database's rule within_signed_rentals.
// - A doubtful time is charged without a clerk. See the claims in matching.stet and
//   decide.stet, and the rules doubt_goes_to_a_clerk and approval_ends.
// - A session whose end is unknown is charged without a clerk. See the claims of
//   decide.automatically, and the rule unknown_end_goes_to_a_clerk.
// - A line is shared without a clerk. See decide.automatically, and the rule shared_by_a_clerk.
// - A crossing is charged twice. See the claims in decide.stet and duplicates.stet, the rule
//   charged_once, and the unique key loaded_once.
// - A driver is charged for a crossing that they're disputing or were let off. See the claims of
//   decide.automatically, and duplicates.tests.
// - A refund is undone by passing on a copy of its charge. See duplicates.a_copy_gives_way, and
//   duplicates.tests.
// - A pending line gives way to another and doesn't say so. See moves.in_batch, duplicates.tests
//   and histories.tests.
// - The bills hold a part of a line, or a driver more than their share. See ledger.postings, and
//   billed_in_full_by_share.
// - A refund goes to someone who didn't bear the charge. See refund_follows_shares and
//   link_is_final, and for what a clerk may do, linking.link and by_hand.absorb.
// - A refund leaves a driver with more than their share of what's left. See refunds.linked,
//   shared_by_time and share_within_amount.
// - An issued bill changes. See issued_bill_is_final, entry_is_final, entry_is_kept,
//   issued_week_is_final, issued_week_is_kept and line_is_final.
// - Withdrawing a line changes a bill. See line_is_kept, and the entries' foreign key.
// - A write-off changes a bill or a line that wasn't pending, or misreports its total. See the
//   claim of write_offs.write_off, billed_in_full_by_share, and histories.tests.
// - A write-off takes a refund without its charge. See moves.Batch.write_off, and refunds.tests.
// - A driver reaches another's rows. A statement can only name a table through access.stet, each
//   read calls check_may_see, and main.tests and privacy.tests try each route.
// - A driver sees the other's side of a shared line. See shown.to, and privacy.tests.
// - Someone signs for a driver. See the claims of rentals.changed, and signature_is_final.
// - A token outlasts its revocation. See accounts.tests, and first_admin_has_no_stored_token.

import cores
import keys
import settings
import system
import server/config
import server/db { Db }
import server/http
import ./access { Role }
import ./accounts
import ./bills
import ./cars
import ./database
import ./decide
import ./decisions
import ./disputes
import ./lines
import ./policy
import ./rentals
import ./report
import ./shareable
import ./statements
import ./withdrawals
import ./write_offs

// Matching reaches the lines and the bills without a caller, so check that it has the turn too.
claim before access.every_line_to_move() inside db.change { access.wait_for_turn returned _ }
claim before access.every_entry() inside db.change { access.wait_for_turn returned _ }

// The database checks each decision by the settings that it was made under.
claim before decide.automatically(_, _, _) inside db.change { access.record_settings called }
claim before decide.by_clerk(_, _, _, _, _) inside db.change { access.record_settings called }
claim before decide.shared_by_clerk(_, _, _, _) inside db.change { access.record_settings called }

fn add_routes(edit router: http.Router<Text>) {
  accounts.add_routes(edit router)
  cars.add_routes(edit router)
  rentals.add_routes(edit router)
  lines.add_routes(edit router)
  statements.add_routes(edit router)
  bills.add_routes(edit router)
  decisions.add_routes(edit router)
  shareable.add_routes(edit router)
  disputes.add_routes(edit router)
  withdrawals.add_routes(edit router)
  write_offs.add_routes(edit router)
  report.add_routes(edit router)
  router.health("/healthz", () => true)
}

// HOSTS lists the names that the server answers to, and DATABASE_URL names the database.
pub fn main() {
  system.private_file_modes()  // so that this machine's other users can't read what it saves
  host = settings.host("HOST") else "127.0.0.1"
  port = settings.port("PORT") else 8080
  admin_token = Keys.get("ADMIN_TOKEN") else fail config.invalid("ADMIN_TOKEN", "it isn't set")
  if not keys.has_min_size(admin_token, 16) {
    fail config.invalid("ADMIN_TOKEN", "it's under 16 bytes, so it could be guessed")
  }

  fleet_policy = policy.from_settings()
  http_config = http.Config { max_body: 65_536, staff_role: Int(Role.clerk) }

  // Check the settings first, since a migration can't be undone.
  http_config.validate(host)

  // What a handler has checked stays true until it commits, because writes take turns.
  var opened = db.open_from_settings(db.all_read_committed())
  opened.migrate<database.Migrations>()

  cores.each(config.core_count(port), _ => {
    with Db = opened, settings.Given = settings.give(fleet_policy) {
      http.serve(
        host,
        port,
        http_config,
        request => access.sign_in(request, admin_token),
        (request, e) => http.json_errors(request, database.explain(e)),
        add_routes,
      )
    }
  })
}
