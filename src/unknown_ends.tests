// Parking or charging that's loaded without its end may have run past a handover.
import keys
import server/scenarios
import ./scenes {
  SentLine, feb, fleet_with, parking, rule_broken_by, rule_broken_by_charging, small_fleet,
  tag_toll, with_server,
}

with scenarios, Keys, keys.KeyChecks = scenes.test_keys()

test "parking with no end waits for a clerk, who may pass it on by its start" {
  with_server(() => {
    fleet = small_fleet()
    _ = fleet.cy.load([parking("c", "10T17:00", none, 40)])
    expect fleet.standing("c") == "pending unknown_end" and fleet.owed() == (0, 0)
    expect fleet.cy.client.get("/lines?hold=unknown_end").int_at("items.size") == 1
    expect fleet.cy.load([parking("c", "10T17:00", none, 40)]).int_at("loaded") == 0
    refusal = fleet.pass_on("c", fleet.bos)
    expect refusal.status() == 409 and refusal.text_at("code") == "outside_rental"
    expect fleet.pass_on("c", fleet.anns).status() == 200 and fleet.owed() == (40, 0)
  })
}

test "a session that gives its end, or a toll that doesn't, is passed on by itself" {
  line = each(
    parking("c", "10T17:00", "10T17:00", 40),
    parking("c", "10T17:00", "10T17:30", 40),
    SentLine { ..parking("c", "10T17:00", none, 40), kind: "toll" },
  )
  with_server(() => {
    fleet = small_fleet()
    expect fleet.cy.load([line]).int_at("passed_on") == 1 and fleet.owed() == (40, 0)
  })
}

test "any other hold comes before an unknown end, and a refund waits with its charge" {
  with_server(() => {
    fleet = fleet_with(signs_returns: false)
    charging = SentLine { ..tag_toll("c", "10T12:00"), kind: "charging", amount: 20 }
    _ = fleet.cy.load([charging, parking("close", "10T17:50", none, 40)])
    expect fleet.standing("c") == "pending unsigned_return"
    _ = fleet.ann.sign(fleet.anns, "return", feb("10T18:00"))
    expect fleet.standing("c") == "pending unknown_end"
    expect fleet.standing("close") == "pending near_handover"

    _ = fleet.cy.load([charging.refund("r", 5)])
    expect fleet.standing("r") == "pending unknown_end" and fleet.ann.owes() == 0
    expect fleet.pass_on("c", fleet.anns).status() == 200 and fleet.ann.owes() == 15
  })
}

test "the database refuses to charge a session with no end that no clerk has passed on" {
  with_server(() => {
    fleet = small_fleet()
    expect fleet.cy.load([parking("c", "10T12:00", none, 40)]).status() == 201
    expect rule_broken_by_charging("c", fleet.anns) == "doubt_goes_to_a_clerk"
  })
}

test "a clerk's word for a session with no end lasts as long as any other approval" {
  with_server(() => {
    fleet = small_fleet()
    cy = fleet.cy
    _ = cy.load([parking("c", "10T12:00", none, 40)])
    _ = fleet.pass_on("c", fleet.anns)
    _ = cy.record_removal(fleet.tag, feb("10T16:00"))
    expect cy.rule_on(fleet.dispute(fleet.ann, "c").int_at("id"), "reject").status() == 200
    expect fleet.ann.owes() == 40

    _ = cy.client.post("/rentals/{fleet.anns}/cancel", "")
    again = cy.rent_out(fleet.car, fleet.ann, feb("10T06:00"), feb("10T18:00"))
    expect fleet.standing("c") == "pending unknown_end" and fleet.ann.owes() == 0

    _ = fleet.pass_on("c", again)
    for end in ["10T12:05", "10T16:00"] { _ = cy.record_removal(fleet.tag, feb(end)) }
    expect fleet.standing("c") == "pending approval_ended" and fleet.ann.owes() == 0
  })
}

test "a session that an older build loaded is matched as before, and skipped if it's sent again" {
  with_server(() => {
    fleet = fleet_with(signs_returns: false)
    expect rule_broken_by("""
      insert into line (issuer, statement, reference, kind, identifier, place, starts_at, ends_at,
        amount, status, hold)
      values ('BRIDGES', 'February', 'c', 'parking', 'tag:T1', 'North Bridge', '2027-02-10 12:00Z',
        '2027-02-10 12:00Z', 40, 'pending', 'unsigned_return')
      """)
      is none
    expect fleet.cy.load([parking("c", "10T12:00", none, 40)]).int_at("already_loaded") == 1
    _ = fleet.ann.sign(fleet.anns, "return", feb("10T18:00"))
    expect fleet.ann.owes() == 40
  })
}

test "sending a session again with its end doesn't change it" {
  with_server(() => {
    fleet = small_fleet()
    line = parking("c", "10T12:00", none, 40)
    _ = fleet.cy.load([line])
    expect fleet.cy.load([SentLine { ..line, ends_at: feb("10T12:00") }]).int_at("loaded") == 0
    expect fleet.cy.load([SentLine { ..line, ends_at: feb("10T13:00") }]).status() == 409
    expect fleet.standing("c") == "pending unknown_end"
  })
}
