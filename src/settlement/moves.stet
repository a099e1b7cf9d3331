// Saves where lines stand, and posts that to the bills. No other file may do either.
import error
import sql
import server/db { Tx }
import server/row_ids { Id }
import ../access { Lines }
import ../bills
import ../duplicates
import ../ledger { Standing }
import ../lines { Amount, Line }
import ../policy
import ../refunds { Refundable }
import ./facts
import ./nearby

// The moves of one write. Only `in_batch` makes one, and there's no other way to move a line.
internal type Batch { internal tx: Tx, changed: List<Id<Lines>> = [] }

// Does what every write needs before and after its moves, so that none can forget to.
internal fn in_batch(edit tx: Tx, work: fn(edit Batch) fails error.Error) {
  access.record_settings(edit tx)
  tx.lend(
    lent => Batch { tx: take lent },
    batch => take batch.tx,
    batch => {
      work(edit batch)
      mark_duplicates(edit batch.tx, batch.changed)
    },
  )
}

// Every change to a line goes through here, so that the bills follow it, apart from those that
// write_off and mark_duplicates make to pending ones.
fn save(edit tx: Tx, before: Line, after: Line) {
  tx.save(access.every_line_to_move(), before, after)
  for posting in ledger.postings(before.details.amount, before.standing, after.standing) {
    bills.post(edit tx, before.id, posting)
  }
}

// Moves a charge, and its refunds with it. Even if it stays where it is, the facts about it may be
// new, so it counts as changed.
internal fn Batch.move(edit self, charge: Line, standing: Standing) {
  @changed.push(charge.id)
  if standing == charge.standing { return }
  moved = Line { ..charge, standing }
  its_refunds = @tx.all<Line>(
    "select * from {access.every_line_to_move()} where charge_id = {charge.id} order by id"
  )
  save(edit @tx, charge, moved)
  var rest = Refundable { charge: moved, amount_left: charge.details.amount }
  for refund in its_refunds {
    save(edit @tx, refund, refunds.following(refund, rest))
    rest.amount_left += refund.details.amount
  }
}

internal fn Batch.save_refund(edit self, before: Line, after: Line) {
  save(edit @tx, before, after)
}

// These charges haven't moved, but held lines may give way to them now.
internal fn Batch.count_as_changed(edit self, charges: [Id<Lines>]) { @changed.extend(charges) }

pub data Absorbed is sql.Row { id: Id<Lines>, amount: Amount }

// Absorbs the pending charges among these, and their refunds with them. None of those is on a bill,
// so one statement moves them all. A refund that has no charge yet may be a driver's, so it's left.
internal fn Batch.write_off(edit self, among: sql.Rows<Lines>) -> List<Absorbed> {
  ids = @tx.all<Int>("select id from {among} where status = 'pending' and amount >= 0")
  absorbed = @tx.execute_all<Absorbed>("""
    update {access.every_line_to_move()}
    set status = 'absorbed', hold = null, duplicate_of = null, needs_clerk = false
    where id = any({ids}) or charge_id = any({ids})
    returning id, amount
    """)
  @changed += absorbed.map(line => line.id)
  absorbed
}

// A held line that now gives way to one of these charges becomes its duplicate. Nothing is freed,
// so no bill changes.
fn mark_duplicates(edit tx: Tx, changed: [Id<Lines>]) {
  if changed.is_empty() { return }
  for held in nearby.held_near(edit tx, changed) {
    neighbors = facts.about(edit tx, held).neighbors
    original =
      duplicates.original_of(held, neighbors, policy.current().duplicate_window) else continue
    tx.execute("""
      update {access.every_line_to_move()} set hold = 'duplicate', duplicate_of = {original.line.id}
      where id = {held.id} or charge_id = {held.id}
      """)
  }
}
