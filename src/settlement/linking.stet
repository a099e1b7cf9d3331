// Finds the charge that a refund is for, and links the two. refunds.stet has the rules.
import error
import server/db { Tx }
import server/row
import ../access
import ../lines { Details, Line }
import ../refunds { Refundable }
import ./charges
import ./moves { Batch }
import ./rematching

internal fn follows_its_charge() -> error.Error {
  error.conflict("A refund goes to whoever bore its charge.", "follows_charge")
}

fn named_charge(edit tx: Tx, refund: Line) -> Refundable? {
  tx.one<Refundable>("""
    select * from {charges.refundable()} named
    where issuer = {refund.details.issuer} and reference = {try refund.details.refund_of}
    """)
}

// One that names no loaded charge is taken to be for a driver's charge that looks just like it.
internal fn is_owed(edit tx: Tx, refund: Line) -> Bool {
  if refund.charge_id is not none { return true }
  if named_charge(edit tx, refund) is some(named) { return named.amount_left > 0 }
  Details { issuer, identifier, starts_at, .. } = refund.details
  tx.one<Int>("""
    select id from {charges.refundable()} alike
    where issuer = {issuer} and identifier = {identifier} and starts_at = {starts_at}
      and status in ('passed_on', 'disputed') and amount_left > 0
    limit 1
    """)
    is not none
}

fn save_refund(edit batch: Batch, before: Line, after: Line) {
  batch.save_refund(before, after)

  // If that was the last of the charge, a line that seemed to repeat it is the one to pass on.
  if after.charge_id is some(id) { rematching.review_duplicates_of(edit batch, id) }
}

// A clerk says which charge a refund is for. It's final.
pub fn link(edit tx: Tx, refund: Line, charge: Line) {
  if not refund.is_refund() or refund.charge_id is not none {
    fail error.conflict("Only a refund that has no charge yet can be linked.", "not_linkable")
  }

  if charge.is_refund() or charge.details.issuer != refund.details.issuer {
    fail error.conflict("That isn't one of this issuer's charges.", "wrong_charge")
  }

  if named_charge(edit tx, refund) is some(named)
      and named.charge.id != charge.id
      and named.amount_left > 0 {
    fail follows_its_charge()
  }

  original = row.required(
    tx.one<Refundable>("select * from {charges.refundable()} chosen where id = {charge.id}")
  )
  moves.in_batch(
    edit tx,
    batch => save_refund(edit batch, refund, refunds.linked(refund, original)),
  )
}

// Matches the refunds among an issuer's new lines, and any that were waiting for those lines.
internal fn match_refunds(edit batch: Batch, issuer: Str, references: [Text]) {
  unlinked = batch.tx.all<Line>("""
    select * from {access.every_line()}
    where issuer = {issuer} and amount < 0 and charge_id is null
      and (reference = any({references}) or refund_of = any({references}))
    order by id
    """)
  for refund in unlinked {
    named = named_charge(edit batch.tx, refund)
    save_refund(edit batch, refund, refunds.automatically(refund, named))
  }
}
