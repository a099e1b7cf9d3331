// What happens to a line when a clerk decides about it, or its driver disputes it.
import error
import sql
import server/db { Tx }
import server/row_ids { Id }
import ../access { Lines, Rentals }
import ../decide
import ../ledger { Standing }
import ../lines { Line }
import ../policy
import ./facts
import ./linking
import ./moves
import ./rematching

// A line is passed on under one rental, or shared between the two that it runs across.
pub type Payer = rental(Id<Rentals>) | both_rentals

// A clerk's word that a line is to be charged. `is_separate_crossing` says that it only looks like
// one that a driver has been charged for.
pub data Approval { payer: Payer, is_separate_crossing: Bool }

pub fn approve(edit tx: Tx, charge: Line, approval: Approval) {
  if charge.is_refund() and approval.payer is :rental(_) { fail linking.follows_its_charge() }
  moves.in_batch(edit tx, batch => {
    standing = approval.standing_for(charge, facts.about(edit batch.tx, charge))
    batch.move(charge, standing)

    // If it has been refunded in full, it was only its dispute that held up its duplicates.
    if charge.standing.status is :disputed | :absorbed {
      rematching.review_duplicates_of(edit batch, charge.id)
    }
  })
}

fn Approval.standing_for(self, charge: Line, found: decide.Facts) -> Standing {
  match @payer {
    :rental(id) => decide.by_clerk(charge, found, policy.current(), id, @is_separate_crossing)
    :both_rentals => decide.shared_by_clerk(charge, found, policy.current(), @is_separate_crossing)
  } catch refusal {
    fail explain(refusal)
  }
}

fn explain(refusal: decide.Refusal) -> error.Error {
  match refusal {
    :outside_rental => error.conflict(
      "The line isn't wholly within that rental, or the rental isn't signed and returned.",
      "outside_rental",
    )
    :not_shareable => error.conflict(
      "Only parking or charging across one handover, between signed and returned rentals, can be shared.",
      "not_shareable",
    )
    :duplicate => error.conflict("A driver has been charged for that crossing.", "duplicate")
  }
}

// The office may keep a refund only if it's for no charge that anyone here still bears.
pub fn absorb(edit tx: Tx, line: Line) {
  if line.is_refund() and linking.is_owed(edit tx, line) { fail linking.follows_its_charge() }
  moves.in_batch(edit tx, batch => batch.move(line, ledger.absorbed()))
}

pub fn write_off(edit tx: Tx, among: sql.Rows<Lines>) -> List<moves.Absorbed> {
  var absorbed = List<moves.Absorbed>()
  moves.in_batch(edit tx, batch => absorbed = batch.write_off(among))
  absorbed
}

pub fn dispute(edit tx: Tx, charge: Line) {
  moves.in_batch(edit tx, batch => batch.move(charge, Standing {
    ..charge.standing,
    status: :disputed,
  }))
}
