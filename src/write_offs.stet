// A clerk closes a period by absorbing all of its small pending charges at once.
import json { Json }
import server/db { Tx }
import server/http
import server/verbs { Verbs }
import ./access { ClerkInTurn }
import ./decisions { Note }
import ./lines { Money }
import ./settlement/by_hand
import ./times { Time }

pub fn add_routes(edit router: http.Router<Text>) {
  // One call may move years of lines.
  router.with(http.Options { cpu: 5s, time_limit: 10m }, group => {
    group.change("POST /write-offs", write_off)
  })
}

type Limit = Money where 0 <= it <= 1_000_000

data WriteOff is Json { before: Time, up_to: Limit, note: Note, issuer: Text? = none }
data Total is Json { lines: Int, amount: Money }

fn write_off(turn: ClerkInTurn, edit tx: Tx, sent: WriteOff) -> Total {
  claim access.every_entry never called  // It has no way to reach a bill.

  small =
    access.lines_to_read(turn.clerk).where("ends_at < {sent.before} and amount <= {sent.up_to}")
  absorbed = by_hand.write_off(edit tx, lines.loaded_from(small, sent.issuer))
  decisions.record_absorbed(turn, edit tx, absorbed.map(line => line.id), sent.note)
  Total { lines: absorbed.size, amount: absorbed.sum(line => line.amount) }
}
