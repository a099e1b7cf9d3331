// Finds the charge that a refund is for, and links the two. refunds.stet has the rules.
import error
import server/db { Tx }
import server/row
import server/row_ids { Id }
import ../access { Lines }
import ../lines { Details, Line }
import ../refunds { Refundable }
import ./charges
import ./moves
import ./rematching

internal fn follows_its_charge() -> error.Error {
  error.conflict("A refund goes to whoever bore its charge.", "follows_charge")
}

fn named_charge(edit tx: Tx, refund: Line) -> Refundable? {
  tx.one<Refundable>("""
    select * from {charges.refundable()} named
    where issuer = {refund.details.issuer} and reference = {try refund.details.refund_of}
    """)
}

// One that names no loaded charge is taken to be for a driver's charge that looks just like it.
internal fn is_owed(edit tx: Tx, refund: Line) -> Bool {
  if refund.charge_id is not none { return true }
  if named_charge(edit tx, refund) is some(named) { return named.amount_left > 0 }
  Details { issuer, identifier, starts_at, .. } = refund.details
  tx.one<Int>("""
    select id from {charges.refundable()} alike
    where issuer = {issuer} and identifier = {identifier} and starts_at = {starts_at}
      and status in ('passed_on', 'disputed') and amount_left > 0
    limit 1
    """)
    is not none
}

// Returns the charges that were matched again.
fn save_refund(edit tx: Tx, before: Line, after: Line) -> List<Id<Lines>> {
  moves.save(edit tx, before, after)

  // If that was the last of the charge, a line that seemed to repeat it is the one to pass on.
  id = after.charge_id else return []
  rematching.review_duplicates_of(edit tx, id)
}

// A clerk says which charge a refund is for. It's final.
pub fn link(edit tx: Tx, refund: Line, charge: Line) {
  if not refund.is_refund() or refund.charge_id is not none {
    fail error.conflict("Only a refund that has no charge yet can be linked.", "not_linkable")
  }

  if charge.is_refund() or charge.details.issuer != refund.details.issuer {
    fail error.conflict("That isn't one of this issuer's charges.", "wrong_charge")
  }

  if named_charge(edit tx, refund) is some(named)
      and named.charge.id != charge.id
      and named.amount_left > 0 {
    fail follows_its_charge()
  }

  access.record_settings(edit tx)
  original = row.required(
    tx.one<Refundable>("select * from {charges.refundable()} chosen where id = {charge.id}")
  )
  matched = save_refund(edit tx, refund, refunds.linked(refund, original))
  moves.mark_duplicates(edit tx, matched)
}

// Matches the refunds among an issuer's new lines, and any that were waiting for those lines.
// Returns the charges that were matched again.
internal fn match_refunds(edit tx: Tx, issuer: Str, references: [Text]) -> List<Id<Lines>> {
  unlinked = tx.all<Line>("""
    select * from {access.every_line()}
    where issuer = {issuer} and amount < 0 and charge_id is null
      and (reference = any({references}) or refund_of = any({references}))
    order by id
    """)
  var matched = List<Id<Lines>>()
  for refund in unlinked {
    named = named_charge(edit tx, refund)
    matched += save_refund(edit tx, refund, refunds.automatically(refund, named))
  }

  matched
}
