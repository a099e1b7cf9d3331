// Clerks load statements. A statement is loaded whole or not at all, and loading it again is safe.
import error
import json { Json }
import sql { Row }
import server/db { Tx }
import server/http { Created }
import server/verbs { Verbs }
import ./access { ClerkInTurn }
import ./identifier { Identifier }
import ./ledger { Standing, Status }
import ./lines { Amount, Details, Kind }
import ./settlement/rematching
import ./spelling
import ./times { Time }

pub fn add_routes(edit router: http.Router<Text>) {
  router.with(http.Options { max_body: 8 << 20, cpu: 5s, time_limit: 2m }, group => {
    group.change("POST /statements", load)
  })
}

// A longer statement is sent in parts, under the same name.
const max_lines = 2000

type Label = Text where 1 <= it.char_count() <= 100
type Issuer = Label where not spelling.key(it).is_empty(), "needs a letter or a digit"

data NewLine is Json {
  reference: Label,
  kind: Kind,
  identifier: Identifier,
  place: Label,
  starts_at: Time,
  ends_at: Time? = none,
  amount: Amount,
  refund_of: Label? = none,
}

// A toll that gives no end is taken to end as it starts, and a refund's own time plays no part in
// who gets it.
fn NewLine.is_end_unknown(self) -> Bool { @ends_at is none and @kind != :toll and @amount >= 0 }

type NewLines = List<NewLine> where 1 <= it.size <= max_lines
data Statement is Json { issuer: Issuer, statement: Label, lines: NewLines }

fn at_line(index: Int, take e: error.Error) -> error.Error { error.with_field(e, "lines[{index}]") }

// Returns what each line says, or fails at the first that makes no sense.
fn Statement.checked_lines(self) -> List<Details> {
  issuer = spelling.key(@issuer)
  var references = Set<Text>(), checked = List<Details>()
  for index, line in @lines {
    NewLine { reference, kind, identifier, place, starts_at, amount, refund_of, .. } = line
    ends_at = line.ends_at else starts_at
    if ends_at < starts_at {
      fail at_line(index, error.bad_request("It ends before it starts.", "bad_time"))
    }

    if refund_of is not none and amount >= 0 {
      fail at_line(index, error.bad_request("A refund's amount has to be negative.", "bad_refund"))
    }

    if not references.add(reference) {
      fail at_line(
        index,
        error.bad_request("An earlier line has its reference.", "reference_taken"),
      )
    }

    checked.push(Details {
      issuer,
      reference,
      kind,
      identifier,
      place,
      starts_at,
      ends_at,
      amount,
      refund_of,
    })
  }

  checked
}

// A line is pending, with no car known, until it's matched later in the same transaction.
data NewRow is Row {
  statement: Text,
  details: Details,
  is_end_unknown: Bool,
  standing: Standing = ledger.pending(:unknown_identifier),
}

// Leaves out the lines that have been loaded before, on this statement or another.
fn unseen_lines(turn: ClerkInTurn, edit tx: Tx, statement: Statement) -> List<NewRow> {
  sent = statement.checked_lines()
  stored = tx.all<Details>("""
    select * from {access.lines(turn)}
    where issuer = {spelling.key(statement.issuer)}
      and reference = any({sent.map(line => line.reference)})
    """)
  by_reference = Map.of(stored, line => (line.reference, line))

  var unseen = List<NewRow>()
  for index, details in sent {
    match by_reference.get(details.reference) {
      none => {
        is_end_unknown = statement.lines[index].is_end_unknown()
        unseen.push(NewRow { statement: statement.statement, details, is_end_unknown })
      }
      some(earlier) => if earlier != details {
        fail at_line(
          index,
          error.conflict("A different line has that reference.", "reference_taken"),
        )
      }
    }
  }

  unseen
}

// `passed_on` and `pending` count the lines that this request loaded.
data Loaded is Json { loaded: Int, already_loaded: Int, passed_on: Int, pending: Int }

fn load(turn: ClerkInTurn, edit tx: Tx, statement: Statement) -> Created<Loaded> {
  unseen = unseen_lines(turn, edit tx, statement)
  loaded = tx.insert_all(access.lines(turn), unseen)
  (issuer, references) =
    (spelling.key(statement.issuer), unseen.map(line => line.details.reference))
  rematching.lines_loaded(edit tx, issuer, references)

  statuses = tx.all<Status>("""
    select status from {access.lines(turn)} where issuer = {issuer} and reference = any({references})
    """)
  Created(Loaded {
    loaded,
    already_loaded: statement.lines.size - loaded,
    passed_on: statuses.count(status => status == :passed_on),
    pending: statuses.count(status => status == :pending),
  })
}
