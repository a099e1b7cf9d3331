// A driver disputes a line, which takes it off their bill until a clerk rules on it. If it's
// shared, it's taken off both drivers' bills.
import error
import json { Json }
import sql { Row }
import server/db { Page, Tx }
import server/http { Created }
import server/owned
import server/row
import server/row_ids { Id }
import server/verbs { Verbs }
import ./access { Accounts, ClerkInTurn, Disputes, Lines, Rentals, User, UserInTurn }
import ./decisions { Note }
import ./lines { Line }
import ./settlement/by_hand { Approval }

pub fn add_routes(edit router: http.Router<Text>) {
  router.change("POST /lines/:id/dispute", open)
  router.read("GET /disputes", list_disputes)
  router.change("POST /disputes/:id/uphold", uphold)
  router.change("POST /disputes/:id/reject", reject)
}

type Status = open | upheld | rejected
Status is Json
Status is Row

data Dispute is Json, Row {
  id: Id<Disputes>,
  line_id: Id<Lines>,
  rental_id: Id<Rentals>,
  driver_id: Id<Accounts>,
  reason: Text,
  opened_at: Moment,
  status: Status,
  ruled_by: Id<Accounts>?,
  ruled_at: Moment?,
  answer: Text?,
}

data NewDispute is Json { reason: Note }

fn open(turn: UserInTurn, edit tx: Tx, id: Id<Lines>, new: NewDispute) -> Created<Dispute> {
  claim before by_hand.dispute(_, charge) {
    access.may_see(turn.user, charge.standing.driver_id)
      or access.may_see(turn.user, charge.standing.later_driver_id)
  }

  line = error.found(tx.find<Line>(access.own_lines(turn.user), id))

  // A driver who has both shares of a line disputes it under the earlier rental.
  (rental_id, driver_id) = if line.standing.driver_id == access.account_of(turn.user) {
    (line.standing.rental_id, line.standing.driver_id)
  } else {
    (line.standing.later_rental_id, line.standing.later_driver_id)
  }

  access.check_may_see(turn.user, driver_id)
  if line.is_refund() {
    fail error.conflict("Dispute the charge, and not its refund.", "follows_charge")
  }

  if line.standing.status == :disputed and not is_disputing(turn, edit tx, id) {
    fail error.conflict("It's waiting for a clerk's ruling.", "disputed")
  }

  // The unique index dispute_once refuses a second dispute.
  dispute = row.required(tx.execute_one<Dispute>("""
    insert into {access.own_disputes(turn)} (line_id, rental_id, driver_id, reason)
    values ({id}, {rental_id}, {driver_id}, {new.reason}) returning *
    """))

  by_hand.dispute(edit tx, line)
  Created(dispute)
}

fn is_disputing(turn: UserInTurn, edit tx: Tx, id: Id<Lines>) -> Bool {
  tx.one<Int>("select id from {access.own_disputes(turn)} where line_id = {id} and status = 'open'")
    is not none
}

data Filter is http.Query { status: Status? = none, line_id: Int? = none }

fn list_disputes(user: User, filter: Filter, paging: owned.Wanted<200>) -> Page<Dispute> {
  claim if succeeds {
    every dispute in result.items { access.may_see(user, dispute.driver_id) }
  }

  var rows = access.disputes_seen_by(user)
  if filter.status is some(status) { rows = rows.where("status = {status}") }
  if filter.line_id is some(id) { rows = rows.where("line_id = {id}") }
  page = db.page<Dispute>(rows, "id", paging.page())
  for dispute in page.items { access.check_may_see(user, dispute.driver_id) }
  page
}

// Closes a dispute, and returns it with its line, which the caller has to move.
fn close(
  turn: ClerkInTurn,
  edit tx: Tx,
  id: Id<Disputes>,
  status: Status,
  answer: Note,
) -> (Dispute, Line) {
  before = error.found(tx.find<Dispute>(access.disputes(turn), id))
  if before.status != :open {
    fail error.conflict("It has been ruled on.", "already_ruled")
  }

  ruled_by = access.account_of_clerk(turn.clerk)
  after = Dispute { ..before, status, ruled_by, ruled_at: Clock.now(), answer }
  tx.save(access.disputes(turn), before, after)
  (after, row.required(tx.find<Line>(access.lines(turn), before.line_id)))
}

data Upholding is Json { answer: Note }

fn uphold(turn: ClerkInTurn, edit tx: Tx, id: Id<Disputes>, ruling: Upholding) -> Dispute {
  (dispute, line) = close(turn, edit tx, id, :upheld, ruling.answer)
  by_hand.absorb(edit tx, line)
  dispute
}

data Rejection is Json { answer: Note, separate_crossing: Bool = false }

// The facts may have changed while the dispute was open, so the line is checked as any other is.
fn reject(turn: ClerkInTurn, edit tx: Tx, id: Id<Disputes>, ruling: Rejection) -> Dispute {
  (dispute, line) = close(turn, edit tx, id, :rejected, ruling.answer)
  approval = Approval {
    payer: if line.standing.is_shared() { :both_rentals } else { :rental(dispute.rental_id) },
    is_separate_crossing: ruling.separate_crossing,
  }

  by_hand.approve(edit tx, line, approval)

  // The dispute is the record of a plain rejection. The database's rule charged_once looks for a
  // decision that says that the crossing is separate.
  if approval.is_separate_crossing {
    _ = decisions.record(turn, edit tx, line.id, decisions.action_of(approval), ruling.answer)
  }

  dispute
}
