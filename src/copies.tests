// A statement that's loaded again under another name for its issuer mustn't undo a refund.
import json
import keys
import server/scenarios
import ./scenes {
  SentLine, feb, feb_moment, fleet_with, small_fleet, tag_toll, tick, toll, with_server,
}

with scenarios, Keys, keys.KeyChecks = scenes.test_keys()

fn original() -> SentLine { tag_toll("A1", "10T12:00") }

test "refunding a line doesn't free its copy, until a clerk passes that on" {
  is_refunded_first = each(false, true)
  with_server(() => {
    fleet = small_fleet()
    cy = fleet.cy
    _ = cy.load([original()])
    if is_refunded_first { _ = cy.load([original().refund("R1", 3)]) }
    _ = cy.load([original()], "Bridges Inc")
    _ = cy.load([original().refund("R1", 3)])
    second = fleet.lines().first_where(line => line.details.issuer == "BRIDGESINC")
      else panic("it was loaded")
    expect second.standing.duplicate_of == fleet.line("A1").id and fleet.ann.owes() == 0

    body = json.object().put("rental_id", fleet.anns).put("note", "It's still due").finish()
    expect cy.client.post("/lines/{second.id}/pass-on", body).status() == 200
    expect fleet.ann.owes() == 3
  })
}

test "a duplicate under another reference is freed by a refund" {
  with_server(() => {
    fleet = small_fleet()
    _ = fleet.cy.load([original()])
    _ = fleet.cy.load([SentLine { ..original(), reference: "B1" }], "Bridges Inc")
    _ = fleet.cy.load([original().refund("R1", 3)])
    expect fleet.standing("B1") == "passed_on to ann" and fleet.ann.owes() == 3
  })
}

// How the second line differs from the first, other than in its issuer.
table Difference | is_copy: Bool {
  nothing        | true
  place          | true
  end            | true
  reference      | false
  kind           | false
  identifier     | false
  start          | false
  amount         | false
}

fn Difference.line(self) -> SentLine {
  match self {
    :nothing => original()
    :place => SentLine { ..original(), place: "NB-2" }
    :end => SentLine { ..original(), ends_at: feb("10T12:01") }
    :reference => SentLine { ..original(), reference: "a1" }
    :kind => SentLine { ..original(), kind: "parking", ends_at: feb("10T12:00") }
    :identifier => SentLine { ..original(), identifier: "plate:AB123" }
    :start => SentLine { ..original(), starts_at: "{feb_moment("10T12:00") + tick}" }
    :amount => SentLine { ..original(), amount: 3.01 }
  }
}

test "a refunded line holds up just its copies, wherever it stands and however they're matched" {
  (difference, is_absorbed, is_refunded_first) =
    (each(Difference.all), each(false, true), each(false, true))
  with_server(() => {
    fleet = fleet_with(signs_returns: false)
    (cy, second) = (fleet.cy, difference.line())
    _ = cy.load([original()])
    if is_absorbed { _ = fleet.absorb("A1") }
    if is_refunded_first { _ = cy.load([original().refund("R1", 3)]) }
    _ = cy.load([second], "Bridges Inc")
    _ = cy.load([original().refund("R1", 3)])
    _ = fleet.ann.sign(fleet.anns, "return", feb("10T18:00"))
    expect fleet.ann.owes() == if difference.is_copy { 0 } else { second.amount }
  })
}

test "refunding the copy leaves the first line to be passed on, even if the copy had its place" {
  with_server(() => {
    fleet = fleet_with(signs_returns: false)
    for issuer in ["Bridges", "Bridges Inc"] { _ = fleet.cy.load([original()], issuer) }
    _ = fleet.cy.client.post("/lines/2/absorb", `{"note":"It was loaded twice"}`)
    _ = fleet.ann.sign(fleet.anns, "return", feb("10T18:00"))
    expect fleet.standing("A1") == "pending duplicate"
    _ = fleet.cy.load([original().refund("R1", 3)], "Bridges Inc")
    expect fleet.standing("A1") == "passed_on to ann" and fleet.ann.owes() == 3
  })
}

test "a copy that's held still keeps its place against the plate's line" {
  with_server(() => {
    fleet = small_fleet()
    _ = fleet.cy.load([original(), toll("plate", "10T12:00")])
    _ = fleet.cy.load([original()], "Bridges Inc")
    _ = fleet.cy.load([original().refund("R1", 3)])
    expect fleet.line("plate").standing.duplicate_of?.value == 3 and fleet.ann.owes() == 0
  })
}
