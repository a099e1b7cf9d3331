// A driver's weekly bill is the entries that were posted to them in that week. Entries are only
// ever added, so a charge is undone by a credit.
import time { Date }
import server/db { Tx }
import server/row_ids { Id }
import ./access { Lines }
import ./ledger { Posting }
import ./policy

// A week is named by its Monday.
fn this_week() -> Date {
  policy.current().time_zone.to_local(Clock.now()).date.monday()
}

pub fn post(edit tx: Tx, line_id: Id<Lines>, posting: Posting) {
  tx.execute("""
    insert into {access.every_entry()} (line_id, driver_id, amount, week)
    values ({line_id}, {posting.driver_id}, {posting.amount}, {this_week()})
    """)
}
