// A pending line that gives way to another for its crossing says so, whatever held it before.
import keys
import server/scenarios
import ./scenes { Fleet, SentLine, feb_moment, small_fleet, tag_toll, toll, with_server }

with scenarios, Keys, keys.KeyChecks = scenes.test_keys()

// Both of these are close to Ann's handover to Bo.
fn tag() -> SentLine { tag_toll("tag", "10T17:50") }

fn plate() -> SentLine {
  SentLine { reference: "plate", starts_at: "{feb_moment("10T17:50") + 4s}" }
}

fn Fleet.is_duplicate(self, reference: Str, of: Str) -> Bool {
  @standing(reference) == "pending duplicate"
    and @line(reference).standing.duplicate_of == @line(of).id
}

test "a plate's line that was already held becomes the duplicate of the tag's, and stays so" {
  with_server(() => {
    fleet = small_fleet()
    _ = fleet.cy.load([plate()])
    _ = fleet.cy.load([tag()])
    expect fleet.standing("tag") == "pending near_handover" and fleet.is_duplicate("plate", "tag")
    expect fleet.pass_on("tag", fleet.anns).status() == 200 and fleet.is_duplicate("plate", "tag")
    id = fleet.dispute(fleet.ann, "tag").int_at("id")
    expect fleet.is_duplicate("plate", "tag")
    expect fleet.cy.rule_on(id, "uphold").status() == 200 and fleet.is_duplicate("plate", "tag")
    expect fleet.ann.owes() == 0
  })
}

test "a tag's line becomes the duplicate when a clerk passes the plate's on" {
  statements: List<List<SentLine>> = if each(true, false) {
    [[plate()], [tag()]]
  } else {
    [[plate(), tag()]]
  }

  with_server(() => {
    fleet = small_fleet()
    for lines in statements { _ = fleet.cy.load(lines) }
    expect fleet.pass_on("plate", fleet.anns).status() == 200 and fleet.ann.owes() == 4.50
    expect fleet.is_duplicate("tag", "plate")
  })
}
