import keys
import tasks
import server/scenarios
import ./scenes { SentLine, refund, rule_broken_by, small_fleet, tag_toll, toll, with_server }

with scenarios, Keys, keys.KeyChecks = scenes.test_keys()

test "a refund goes to whoever bears its charge, and moves when that does" {
  with_server(() => {
    fleet = small_fleet()
    _ = fleet.cy.load([toll("c", "10T17:59"), refund("r1", "c", 1)])
    expect fleet.standing("r1") == "pending near_handover"
    _ = fleet.pass_on("c", fleet.anns)
    _ = fleet.cy.load([refund("r2", "c", 2)])
    expect fleet.ann.owes() == 1.50 and fleet.bo.owes() == 0

    expect fleet.absorb("r1").text_at("code") == "follows_charge"
    expect fleet.pass_on("r1", fleet.bos).text_at("code") == "follows_charge"
    expect rule_broken_by("update line set charge_id = 2 where id = 3") == "refund_follows_charge"

    _ = fleet.absorb("c")
    expect rule_broken_by("update line set charge_id = null where id = 3") == "link_is_final"
    _ = fleet.cy.load([refund("r3", "c", 1.50)])
    for reference in ["r1", "r2", "r3"] { expect fleet.standing(reference) == "absorbed" }
    expect fleet.ann.owes() == 0
  })
}

test "a refund that's loaded before its charge finds it, even if the office had kept it" {
  with_server(() => {
    fleet = small_fleet()
    _ = fleet.cy.load([refund("r1", "c", 1), refund("r2", "c", 2)])
    expect fleet.standing("r1") == "pending unknown_charge"
    expect fleet.absorb("r2").status() == 200
    _ = fleet.cy.load([toll("c", "10T23:00")], "Another issuer")
    _ = fleet.cy.load([toll("c", "10T12:00")])
    expect fleet.ann.owes() == 1.50 and fleet.bo.owes() == 4.50
  })
}

test "a refund that looks like a slip waits for a clerk to link it" {
  with_server(() => {
    fleet = small_fleet()
    expect fleet.cy.load([refund("positive", "c", -1)]).text_at("code") == "bad_refund"
    _ = fleet.cy.load([toll("foreign", "10T23:00")], "Another issuer")
    _ = fleet.cy.load([
      toll("c", "10T12:00"),
      refund("too much", "c", 4.51),
      SentLine { ..refund("by tag", "c", 1), identifier: "tag:T1" },
      SentLine { ..refund("unnamed", "", 1), refund_of: none },
    ])
    expect fleet.standing("too much") == "pending exceeds_charge"
    expect fleet.standing("by tag") == "pending other_identifier"
    expect fleet.standing("unnamed") == "pending unknown_charge"
    expect fleet.absorb("too much").text_at("code") == "follows_charge"

    for wrong in ["foreign", "by tag"] { expect fleet.link("unnamed", wrong).status() == 409 }
    expect fleet.link("c", "c").text_at("code") == "not_linkable"
    expect fleet.link("unnamed", "c").status() == 200 and fleet.ann.owes() == 3.50
    expect fleet.link("unnamed", "c").text_at("code") == "not_linkable"
  })
}

test "the driver pays for a crossing once, whichever of its two lines is refunded" {
  with_server(() => {
    fleet = small_fleet()
    _ = fleet.cy.load([toll("plate", "10T12:00")])
    _ = fleet.cy.load([tag_toll("tag", "10T12:00")])
    if each(true, false) {
      _ = fleet.cy.load([SentLine { ..refund("r", "tag", 3), identifier: "tag:T1" }])
      expect fleet.standing("r") == "pending duplicate" and fleet.ann.owes() == 4.50
    } else {
      _ = fleet.cy.load([refund("part", "plate", 4)])
      expect fleet.standing("tag") == "pending duplicate"
      _ = fleet.cy.load([refund("rest", "plate", 0.50)])
      expect fleet.standing("tag") == "passed_on to ann" and fleet.ann.owes() == 3
    }
  })
}

test "a refund that's loaded while its charge is absorbed goes to the office" {
  with_server(() => {
    fleet = small_fleet()
    _ = fleet.cy.load([toll("c", "10T12:00")])
    statuses = simulate(only: [], () => tasks.map_index(2, i => {
      if i == 0 {
        fleet.absorb("c").status()
      } else {
        fleet.cy.load([refund("r", "c", 1)]).status()
      }
    }))

    expect statuses == [200, 201] and fleet.standing("r") == "absorbed" and fleet.ann.owes() == 0
  })
}

test "a refund that names one driver's toll can't be linked to another's" {
  with_server(() => {
    fleet = small_fleet()
    _ = fleet.cy.load([tag_toll("ann's", "10T12:00"), tag_toll("bo's", "10T20:00")])
    _ = fleet.cy.load([refund("r", "ann's", 3)])
    expect fleet.standing("r") == "pending other_identifier"
    reply = fleet.link("r", "bo's")
    expect reply.status() == 409 and reply.text_at("code") == "follows_charge"
    expect fleet.ann.owes() == 3 and fleet.bo.owes() == 3
    expect fleet.link("r", "ann's").status() == 200
    expect fleet.ann.owes() == 0 and fleet.bo.owes() == 3
  })
}

test "the office can't keep an unnamed refund with the tag and the time of a driver's toll" {
  with_server(() => {
    fleet = small_fleet()
    _ = fleet.cy.load([
      tag_toll("c", "10T12:00"),
      SentLine { ..tag_toll("later", "10T13:00"), amount: -3 },
      SentLine { ..tag_toll("r", "10T12:00"), amount: -3 },
    ])
    expect fleet.absorb("later").status() == 200
    reply = fleet.absorb("r")
    expect reply.status() == 409 and reply.text_at("code") == "follows_charge"
    expect fleet.link("r", "c").status() == 200 and fleet.ann.owes() == 0
  })
}
