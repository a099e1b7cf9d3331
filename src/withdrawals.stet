// An admin withdraws a refund that was loaded by mistake. Its row leaves the table of lines, so no
// list, total or match has to remember to leave it out.
import error
import json { Json }
import sql { Row }
import server/db { Page, Tx }
import server/http
import server/owned
import server/row
import server/row_ids { Id }
import server/verbs { Verbs }
import ./access { AdminInTurn, Clerk, Lines, Withdrawals }
import ./decisions { Note }
import ./lines { Details, Line }

pub fn add_routes(edit router: http.Router<Text>) {
  router.change("POST /lines/:id/withdraw", withdraw)
  router.read("GET /withdrawals", list_withdrawals)
}

data Withdrawal is Json, Row {
  id: Id<Withdrawals>,
  line_id: Int,  // The id that the line had.
  statement: Text,
  details: Details,
  withdrawn_by: Int,
  withdrawn_at: Moment,
  note: Text,
}

Withdrawal is row_ids.Searchable { skip details }

data Withdraw is Json { note: Note }

fn withdraw(turn: AdminInTurn, edit tx: Tx, id: Id<Lines>, sent: Withdraw) -> Withdrawal {
  lines = access.lines_to_withdraw(turn)
  line = error.found(tx.find<Line>(lines, id))

  // Such a refund has never been on a bill, and no other line stands where it does because of it.
  if not line.is_refund() or line.charge_id is not none {
    fail error.conflict("Only a refund that has no charge can be withdrawn.", "not_withdrawable")
  }

  Details { issuer, reference, kind, identifier, place, starts_at, ends_at, amount, refund_of } =
    line.details
  withdrawal = row.required(tx.execute_one<Withdrawal>("""
    insert into {access.withdrawals(turn)} (line_id, statement, issuer, reference, kind, identifier,
      place, starts_at, ends_at, amount, refund_of, withdrawn_by, note)
    values ({id}, {line.statement}, {issuer}, {reference}, {kind}, {identifier}, {place},
      {starts_at}, {ends_at}, {amount}, {refund_of}, {access.account_of_clerk(turn.clerk)},
      {sent.note})
    returning *
    """))

  // The record of who absorbed it is kept.
  tx.execute("""
    update {access.decisions_to_move(turn)} set line_id = null, withdrawal_id = {withdrawal.id}
    where line_id = {id}
    """)
  tx.delete(lines, line)
  withdrawal
}

fn list_withdrawals(clerk: Clerk, paging: owned.Wanted<200>) -> Page<Withdrawal> {
  db.page<Withdrawal>(access.withdrawals_to_read(clerk), "id", paging.page())
}
