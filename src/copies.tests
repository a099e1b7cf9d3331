// A statement that's loaded again under another name for its issuer mustn't undo a refund.
import json
import keys
import server/scenarios
import ./scenes { SentLine, small_fleet, tag_toll, with_server }

with scenarios, Keys, keys.KeyChecks = scenes.test_keys()

fn original() -> SentLine { tag_toll("A1", "10T12:00") }

fn its_refund() -> SentLine {
  SentLine { ..original(), reference: "R1", amount: -3, refund_of: "A1" }
}

test "refunding a line doesn't free its copy, until a clerk passes that on" {
  is_refunded_first = each(false, true)
  with_server(() => {
    fleet = small_fleet()
    cy = fleet.cy
    _ = cy.load([original()])
    if is_refunded_first { _ = cy.load([its_refund()]) }
    _ = cy.load([original()], "Bridges Inc")
    _ = cy.load([its_refund()])
    second = fleet.lines().first_where(line => line.details.issuer == "BRIDGESINC")
      else panic("it was loaded")
    expect second.standing.duplicate_of == fleet.line("A1").id and fleet.ann.owes() == 0

    body = json.object().put("rental_id", fleet.anns).put("note", "It's still due").finish()
    expect cy.client.post("/lines/{second.id}/pass-on", body).status() == 200
    expect fleet.ann.owes() == 3
  })
}

test "a duplicate under another reference is freed by a refund" {
  with_server(() => {
    fleet = small_fleet()
    _ = fleet.cy.load([original()])
    _ = fleet.cy.load([SentLine { ..original(), reference: "B1" }], "Bridges Inc")
    _ = fleet.cy.load([its_refund()])
    expect fleet.standing("B1") == "passed_on to ann" and fleet.ann.owes() == 3
  })
}
