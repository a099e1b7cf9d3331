import keys
import tasks
import server/scenarios
import ./scenes { SentLine, at, feb, small_fleet, toll, with_server }

with scenarios, Keys, keys.KeyChecks = scenes.test_keys()

test "a clerk may pass a doubtful line on, but only within a signed rental" {
  with_server(() => {
    fleet = small_fleet()
    across = SentLine { ..toll("across", "10T17:00"), kind: "parking", ends_at: feb("10T19:00") }
    _ = fleet.cy.load([toll("close", "10T17:59"), across])
    evidence = "/lines/{fleet.line("close").id}/evidence"
    expect fleet.cy.client.get(evidence).int_at("facts.rentals.size") == 2

    expect fleet.pass_on("close", fleet.bos).text_at("code") == "outside_rental"
    for _ in 0..2 { expect fleet.pass_on("close", fleet.anns).status() == 200 }
    expect fleet.ann.owes() == 4.50
    expect fleet.cy.client.get(evidence).int_at("decisions.0.clerk_id") == fleet.cy.id
    expect fleet.ann.client.get(evidence).status() == 403

    for rental in [fleet.anns, fleet.bos, 99] {
      expect fleet.pass_on("across", rental).status() == 409
    }

    expect fleet.absorb("across").text_at("standing.status") == "absorbed"
  })
}

test "an unsigned return doesn't let a driver off, but an earlier time on it does" {
  with_server(() => {
    fleet = small_fleet()
    id = fleet.cy.write_rental(fleet.car, fleet.ann, feb("12T06:00")).int_at("id")
    _ = fleet.cy.load([toll("1", "12T12:00")])
    _ = fleet.cy.client.put("/rentals/{id}/return", at(feb("12T18:00")))
    expect fleet.pass_on("1", id).text_at("code") == "outside_rental"
    _ = fleet.ann.sign(id, "pickup", feb("12T06:00"))
    expect fleet.pass_on("1", id).status() == 200

    // The clerk's decision stands for as long as the line is well within the rental.
    _ = fleet.cy.client.put("/rentals/{id}/return", at(feb("12T12:16")))
    expect fleet.ann.owes() == 4.50
    _ = fleet.cy.client.put("/rentals/{id}/return", at(feb("12T12:00")))
    expect fleet.standing("1") == "pending near_handover" and fleet.ann.owes() == 0
  })
}

test "absorbing a line credits its driver, and matching then leaves it alone" {
  with_server(() => {
    fleet = small_fleet()
    _ = fleet.cy.load([toll("1", "10T12:00")])
    expect fleet.absorb("1").status() == 200
    expect fleet.cy.delete_fitting(fleet.plate).status() == 204
    expect fleet.cy.fit(fleet.car, "plate:AB123").status() == 201
    expect fleet.standing("1") == "absorbed" and fleet.ann.owes() == 0
    expect fleet.pass_on("1", fleet.anns).status() == 200 and fleet.ann.owes() == 4.50
  })
}
