import keys
import tasks
import server/scenarios
import ./scenes { feb, refund, rule_broken_by, small_fleet, tag_toll, toll, with_server }

with scenarios, Keys, keys.KeyChecks = scenes.test_keys()

test "only its driver disputes a line, and it's off their bill until it's rejected" {
  with_server(() => {
    fleet = small_fleet()
    (cy, ann) = (fleet.cy, fleet.ann)
    _ = cy.load([toll("c", "10T12:00"), refund("r1", "c", 1), toll("held", "10T17:59")])
    for other in [fleet.bo, cy] { expect fleet.dispute(other, "c").status() == 404 }
    expect fleet.dispute(ann, "held").status() == 404
    expect fleet.dispute(ann, "r1").text_at("code") == "follows_charge"

    id = fleet.dispute(ann, "c").int_at("id")
    _ = cy.load([refund("r2", "c", 2)])
    expect fleet.standing("r2") == "disputed to ann" and ann.owes() == 0
    expect fleet.dispute(ann, "c").text_at("code") == "already_disputed"
    expect fleet.absorb("c").text_at("code") == "disputed"
    expect fleet.pass_on("c", fleet.anns).text_at("code") == "disputed"
    expect rule_broken_by("update dispute set status = 'upheld'") == "disputed_while_open"

    expect ann.rule_on(id, "uphold").status() == 403
    expect cy.rule_on(id, "reject").status() == 200 and ann.owes() == 1.50
    expect ann.client.get("/disputes?status=rejected").text_at("items.0.answer")
      == "We saw the photo"
    expect fleet.bo.client.get("/disputes").int_at("items.size") == 0
    expect fleet.dispute(ann, "c").text_at("code") == "already_disputed"
  })
}

test "an upheld dispute leaves the line with the office, and its duplicate isn't charged instead" {
  with_server(() => {
    fleet = small_fleet()
    _ = fleet.cy.load([toll("c", "10T12:00")])
    id = fleet.dispute(fleet.ann, "c").int_at("id")
    expect fleet.cy.rule_on(id, "uphold").text_at("status") == "upheld"
    _ = fleet.cy.load([refund("r", "c", 1), tag_toll("tag", "10T12:00")])
    expect fleet.standing("r") == "absorbed" and fleet.ann.owes() == 0

    // If a clerk charges it after all, the driver may object again.
    _ = fleet.pass_on("c", fleet.anns)
    expect fleet.dispute(fleet.ann, "c").status() == 201
  })
}

test "a dispute can't be rejected once its rental has been canceled" {
  with_server(() => {
    fleet = small_fleet()
    _ = fleet.cy.load([toll("c", "10T12:00")])
    id = fleet.dispute(fleet.ann, "c").int_at("id")
    _ = fleet.cy.client.post("/rentals/{fleet.anns}/cancel", "")
    right = fleet.cy.rent_out(fleet.car, fleet.bo, feb("10T06:00"), feb("10T18:00"))
    expect fleet.cy.rule_on(id, "reject").text_at("code") == "outside_rental"
    expect fleet.cy.rule_on(id, "uphold").status() == 200
    expect fleet.pass_on("c", right).status() == 200
    expect fleet.ann.owes() == 0 and fleet.bo.owes() == 4.50
  })
}

test "when a dispute is upheld and rejected at once, one ruling stands" {
  with_server(() => {
    fleet = small_fleet()
    _ = fleet.cy.load([toll("c", "10T12:00")])
    (id, rulings) = (fleet.dispute(fleet.ann, "c").int_at("id"), ["uphold", "reject"])
    statuses =
      simulate(only: [], () => tasks.map_index(2, i => fleet.cy.rule_on(id, rulings[i]).status()))
    expect statuses.sorted() == [200, 409]
    expect fleet.ann.owes() == if statuses[0] == 200 { 0 } else { 4.50 }
  })
}

test "a rejection is final, and isn't listed among the line's decisions" {
  with_server(() => {
    fleet = small_fleet()
    _ = fleet.cy.load([tag_toll("c", "10T12:00")])
    id = fleet.dispute(fleet.ann, "c").int_at("id")
    expect fleet.cy.rule_on(id, "reject").status() == 200
    expect fleet.ann.owes() == 3 and fleet.decisions("c").is_empty()
    late = fleet.cy.rule_on(id, "uphold")
    expect late.status() == 409 and late.text_at("code") == "already_ruled"
  })
}
