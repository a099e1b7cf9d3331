// Finds the sessions that are waiting for a clerk to share them.
import json { Json }
import sql
import server/db { Page, PageRequest, Tx }
import server/http
import server/owned
import server/verbs { Verbs }
import ./access { Clerk, Lines }
import ./ledger { Share }
import ./lines { Line }
import ./settlement/facts
import ./shown

pub fn add_routes(edit router: http.Router<Text>) {
  // It may have to check as many lines as loading a statement does.
  router.with(http.Options { cpu: 5s, time_limit: 2m }, group => {
    group.query("GET /shareable", list_shareable)
  })
}

data Filter is http.Query { issuer: Text? = none, statement: Text? = none }
data Item is Json { line: shown.Line, shares: List<Share> }

fn list_shareable(
  clerk: Clerk,
  edit tx: Tx,
  filter: Filter,
  paging: owned.Wanted<200>,
) -> Page<Item> {
  held = access.lines_to_read(clerk).where("status = 'pending' and hold <> 'duplicate'")
  rows = lines.loaded_from(held, filter.issuer, filter.statement)
  items = first_shareable(edit tx, facts.across_a_handover(rows), paging.page())

  // Paging just those lines gives a `next` only if there's another.
  found = access.lines_to_read(clerk).where("id = any({items.map(item => item.line.id.value)})")
  page = tx.page<Line>(found, "id", paging.page())
  Page { items: items.first_items(page.items.size), next: page.next }
}

// Returns one more than a page of them, if there are that many. A hold from an older build or a
// narrower window may not show that a line repeats another, so each is checked against the facts.
fn first_shareable(edit tx: Tx, likely: sql.Rows<Lines>, wanted: PageRequest) -> List<Item> {
  var items = List<Item>(), after = wanted.after
  loop {
    page = tx.page<Line>(likely, "id", PageRequest { after, limit: 200 })
    for line in page.items {
      standing = facts.offer_to_share(edit tx, line) else continue
      items.push(Item { line: shown.in_full(line), shares: standing.shares(line.details.amount) })
      if items.size > wanted.limit { return items }
    }

    after = page.next else return items
  }
}
