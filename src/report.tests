import keys
import server/scenarios
import ./scenes { SentLine, refund, small_fleet, tag_toll, toll, with_server }

with scenarios, Keys, keys.KeyChecks = scenes.test_keys()

test "the office sees what it has paid and not recovered, after refunds" {
  with_server(() => {
    fleet = small_fleet()
    cy = fleet.cy
    expect cy.client.get("/unrecovered").json_at("totals.paid") == "0.00"

    _ = cy.load([
      toll("passed on", "10T08:00"),
      refund("refund", "passed on", 0.50),
      SentLine { ..toll("disputed", "10T09:00"), amount: 10 },
      SentLine { ..toll("absorbed", "12T09:00"), amount: 100 },
    ])
    _ = cy.load([tag_toll("duplicate", "10T08:00")], "Tags")
    _ = fleet.dispute(fleet.ann, "disputed")
    _ = fleet.absorb("absorbed")

    expect json.decode<Totals>(cy.client.get("/unrecovered").json_at("totals")) == Totals {
      paid: 117,
      passed_on: 4,
      unrecovered: 113,
      pending: 3,
      disputed: 10,
      absorbed: 100,
    }

    expect cy.client.get("/unrecovered?issuer=tags&statement=February").json_at("groups")
      == `[{"issuer":"TAGS","status":"pending","hold":"duplicate","lines":1,"amount":3.00}]`
    expect fleet.ann.client.get("/unrecovered").status() == 403
  })
}
