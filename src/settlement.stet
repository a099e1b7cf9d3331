// Finds the facts about a line, asks the rules where it belongs, and moves it there.
import server/db { Tx }
import ./access
import ./bills
import ./cars { Fitting }
import ./ledger { Standing }
import ./lines { Line }
import ./matching { Event }
import ./policy
import ./rentals { Rental }

// Every change in a line's standing goes through here, so that the bills follow it.
fn move(edit tx: Tx, line: Line, standing: Standing) {
  tx.save(access.every_line(), line, Line { ..line, standing })
  for posting in ledger.postings(line.details.amount, line.standing, standing) {
    bills.post(edit tx, line.id, posting)
  }
}

fn fitting_at(edit tx: Tx, event: Event) -> Fitting? {
  tx.one<Fitting>("""
    select * from {access.every_fitting()}
    where identifier = {event.identifier}
      and tstzrange(fitted_at, removed_at) @> {event.starts_at}::timestamptz
    """)
}

// Returns the car's rentals that come within the margin of an event.
fn rentals_near(edit tx: Tx, fitting: Fitting, event: Event) -> List<Rental> {
  margin = policy.current().handover_margin

  // A rental's range leaves out its end, so this looks a little further back.
  (since, until) = (event.starts_at - margin - 1s, event.ends_at + margin)
  tx.all<Rental>("""
    select * from {access.every_rental()}
    where car_id = {fitting.car_id} and canceled_at is null
      and tstzrange(picked_up_at, returned_at) && tstzrange({since}, {until}, '[]')
    order by picked_up_at
    """)
}

// Passes a line on if it's beyond doubt, and otherwise holds it for a clerk.
pub fn match_charge(edit tx: Tx, charge: Line) {
  event = charge.event()
  fitting = fitting_at(edit tx, event)
  nearby: List<Rental> = if fitting is some(fitted) {
    rentals_near(edit tx, fitted, event)
  } else {
    []
  }

  standing = match matching.judge(event, fitting, nearby, policy.current().handover_margin) {
    :charge(rental) => ledger.passed_on(rental)
    :hold(reason) => ledger.pending(reason)
  }

  move(edit tx, charge, standing)
}
