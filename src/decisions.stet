// A clerk looks at the evidence about a line, and passes it on, shares it, absorbs it or links it
// to a charge.
import error
import json { Json }
import sql { Row }
import server/db { Tx }
import server/http
import server/row_ids { Id }
import server/verbs { Verbs }
import ./access { Clerk, ClerkInTurn, Lines, Rentals }
import ./lines { Line }
import ./settlement/by_hand { Approval }
import ./settlement/facts
import ./settlement/linking
import ./shown

pub fn add_routes(edit router: http.Router<Text>) {
  router.query("GET /lines/:id/evidence", show_evidence)
  router.change("POST /lines/:id/pass-on", pass_on)
  router.change("POST /lines/:id/share", share)
  router.change("POST /lines/:id/absorb", absorb)
  router.change("POST /lines/:id/link", link)
}

pub type Note = Text where 1 <= it.char_count() <= 1000

pub type Action = pass_on | pass_on_as_separate | share | share_as_separate | absorb | link
pub Action is Json
pub Action is Row

data Decision is Json, Row {
  clerk_id: Int,
  decided_at: Moment,
  action: Action,
  rental_id: Int?,
  later_rental_id: Int?,
  note: Text,
}

data Evidence is Json { line: shown.Line, facts: shown.Facts, decisions: List<Decision> }

fn find_line(turn: ClerkInTurn, edit tx: Tx, id: Id<Lines>) -> Line {
  error.found(tx.find<Line>(access.lines(turn), id))
}

fn find_undisputed(turn: ClerkInTurn, edit tx: Tx, id: Id<Lines>) -> Line {
  line = find_line(turn, edit tx, id)
  if line.standing.status == :disputed {
    fail error.conflict("Rule on its dispute first.", "disputed")
  }

  line
}

fn show_evidence(clerk: Clerk, edit tx: Tx, id: Id<Lines>) -> Evidence {
  line = error.found(tx.find<Line>(access.lines_to_read(clerk), id))
  decisions = tx.all<Decision>(
    "select * from {access.decisions_to_read(clerk)} where line_id = {id} order by id"
  )
  Evidence { line: shown.in_full(line), facts: shown.facts(facts.about(edit tx, line)), decisions }
}

// Records who decided, and returns the line as it now stands.
pub fn record(
  turn: ClerkInTurn,
  edit tx: Tx,
  id: Id<Lines>,
  action: Action,
  note: Note,
) -> shown.Line {
  line = find_line(turn, edit tx, id)
  tx.execute("""
    insert into {access.decisions(turn)} (line_id, clerk_id, action, rental_id, later_rental_id, note)
    values ({id}, {access.account_of_clerk(turn.clerk)}, {action}, {line.standing.rental_id},
      {line.standing.later_rental_id}, {note})
    """)
  shown.in_full(line)
}

// The same, for lines that were absorbed together.
pub fn record_absorbed(turn: ClerkInTurn, edit tx: Tx, ids: [Id<Lines>], note: Note) {
  clerk_id = access.account_of_clerk(turn.clerk)
  tx.execute("""
    insert into {access.decisions(turn)} (line_id, clerk_id, action, note)
    values (unnest({ids.map(id => id.value)}::bigint[]), {clerk_id}, {Action.absorb}, {note})
    """)
}

pub fn action_of(approval: Approval) -> Action {
  match (approval.payer, approval.is_separate_crossing) {
    (:rental(_), false) => :pass_on
    (:rental(_), true) => :pass_on_as_separate
    (:both_rentals, false) => :share
    (:both_rentals, true) => :share_as_separate
  }
}

fn approve(
  turn: ClerkInTurn,
  edit tx: Tx,
  id: Id<Lines>,
  approval: Approval,
  note: Note,
) -> shown.Line {
  line = find_undisputed(turn, edit tx, id)
  by_hand.approve(edit tx, line, approval)
  record(turn, edit tx, id, action_of(approval), note)
}

data PassOn is Json { rental_id: Id<Rentals>, note: Note, separate_crossing: Bool = false }

fn pass_on(turn: ClerkInTurn, edit tx: Tx, id: Id<Lines>, sent: PassOn) -> shown.Line {
  approval = Approval {
    payer: :rental(sent.rental_id),
    is_separate_crossing: sent.separate_crossing,
  }

  approve(turn, edit tx, id, approval, sent.note)
}

data Share is Json { note: Note, separate_crossing: Bool = false }

fn share(turn: ClerkInTurn, edit tx: Tx, id: Id<Lines>, sent: Share) -> shown.Line {
  approval = Approval { payer: :both_rentals, is_separate_crossing: sent.separate_crossing }
  approve(turn, edit tx, id, approval, sent.note)
}

data Absorb is Json { note: Note }

fn absorb(turn: ClerkInTurn, edit tx: Tx, id: Id<Lines>, sent: Absorb) -> shown.Line {
  line = find_undisputed(turn, edit tx, id)
  by_hand.absorb(edit tx, line)
  record(turn, edit tx, id, :absorb, sent.note)
}

data Link is Json { charge_id: Id<Lines>, note: Note }

fn link(turn: ClerkInTurn, edit tx: Tx, id: Id<Lines>, sent: Link) -> shown.Line {
  refund = find_line(turn, edit tx, id)
  charge = find_line(turn, edit tx, sent.charge_id)
  linking.link(edit tx, refund, charge)
  record(turn, edit tx, id, :link, sent.note)
}
