// A clerk writes off small pending lines. Unless a test says otherwise, that's those of up to 5.00
// that ended before midnight in Bo's rental.
import json
import keys
import tasks
import server/scenarios { Reply }
import ./lines { Money }
import ./scenes {
  SentLine, feb, fleet_with, parking, plate_toll, small_fleet, tag_toll, toll, with_server,
}

with scenarios, Keys, keys.KeyChecks = scenes.test_keys()

fn total(reply: Reply) -> (Int, Money) {
  expect reply.status() == 200
  (reply.int_at("lines"), json.decode<Money>(reply.json_at("amount")))
}

fn costing(amount: Money, reference: Str, time: Str) -> SentLine {
  SentLine { ..tag_toll(reference, time), amount }
}

test "a write-off absorbs the small pending lines, says who did, and leaves no setting behind" {
  with_server(() => {
    fleet = small_fleet()
    _ = fleet.cy.load([
      tag_toll("noon", "10T12:00"),
      tag_toll("small", "10T17:50"),
      costing(5, "at the limit", "10T17:55"),
      costing(5.01, "over", "10T18:05"),
    ])
    expect total(fleet.cy.write_off()) == (2, 8)
    expect ["paid", "passed_on", "absorbed", "pending"].map(name => fleet.reported(name))
      == [16.01, 3, 8, 5.01]
    expect fleet.owed() == (3, 0)
    expect fleet.cy.write_off().body == `{"lines":0,"amount":0.00}`

    evidence = fleet.evidence("at the limit")
    expect evidence.json_at("line.standing") == `{"status":"absorbed"}`
    expect evidence.int_at("decisions.size") == 1
    expect evidence.text_at("decisions.0.action") == "absorb"
    expect evidence.int_at("decisions.0.clerk_id") == fleet.cy.id
    expect evidence.text_at("decisions.0.note") == "Closing February"
    for other in ["noon", "over"] { expect fleet.evidence(other).int_at("decisions.size") == 0 }

    _ = fleet.cy.load([tag_toll("late", "10T17:52")])
    expect fleet.standing("late") == "pending near_handover"
  })
}

test "a line is written off only if it ended before the time, and can still be shared" {
  with_server(() => {
    fleet = small_fleet()
    _ = fleet.cy.load([tag_toll("toll", "10T18:05"), parking("parking", "10T17:40", "10T18:10", 4)])
    expect total(fleet.cy.write_off(feb("10T18:05"))) == (0, 0)
    expect total(fleet.cy.write_off(feb("10T18:10"))) == (1, 3)
    expect total(fleet.cy.write_off("2027-02-10T18:10:01Z")) == (1, 4)
    expect fleet.share("parking").status() == 200 and fleet.owed() == (2.67, 1.33)
  })
}

test "a duplicate is written off with its refund" {
  with_server(() => {
    fleet = small_fleet()
    plate = plate_toll("plate", "10T12:00")
    _ = fleet.cy.load([tag_toll("tag", "10T12:00"), plate])
    _ = fleet.cy.load([plate.refund("r", 4.50)])
    expect total(fleet.cy.write_off()) == (2, 0)
    expect fleet.cy.client.get("/lines?status=pending").int_at("items.size") == 0
    expect fleet.owed() == (3, 0)
  })
}

test "a write-off takes a charge for no known car, and leaves such refunds of any size" {
  with_server(() => {
    fleet = small_fleet()
    _ = fleet.cy.load([
      SentLine { ..costing(3, "toll", "10T12:00"), identifier: "plate:ZZ9" },
      SentLine { ..costing(-2, "small", "10T13:00"), identifier: "tag:T9" },
      SentLine { ..costing(-6, "large", "10T14:00"), identifier: "tag:T9" },
    ])
    expect total(fleet.cy.write_off()) == (1, 3)
    for left in ["small", "large"] { expect fleet.standing(left) == "pending unknown_charge" }
  })
}

test "a line stays written off when its paperwork comes, until a clerk passes it on" {
  with_server(() => {
    fleet = fleet_with(signs_returns: false)
    _ = fleet.cy.load([tag_toll("c", "10T12:00")])
    expect total(fleet.cy.write_off()) == (1, 3)
    expect fleet.ann.sign(fleet.anns, "return", feb("10T18:00")).status() == 200
    expect fleet.standing("c") == "absorbed" and fleet.ann.owes() == 0
    expect fleet.pass_on("c", fleet.anns).status() == 200 and fleet.ann.owes() == 3
  })
}

test "a line whose approval has ended is written off, and isn't credited again" {
  with_server(() => {
    fleet = fleet_with(signs_returns: false)
    _ = fleet.cy.load([tag_toll("c", "10T17:00")])
    _ = fleet.pass_on("c", fleet.anns)
    _ = fleet.cy.client.put("/rentals/{fleet.anns}/return", scenes.at(feb("10T17:05")))
    bill = "/drivers/{fleet.ann.id}/bills/2027-03-01"
    before = fleet.ann.client.get(bill)
    expect before.int_at("entries.size") == 2
    expect total(fleet.cy.write_off()) == (1, 3) and fleet.ann.client.get(bill).body == before.body
  })
}

test "a write-off leaves disputed and shared lines alone" {
  with_server(() => {
    fleet = small_fleet()
    _ = fleet.cy.load([tag_toll("c", "10T12:00"), parking("parking", "10T17:40", "10T18:10", 4)])
    _ = fleet.dispute(fleet.ann, "c")
    _ = fleet.share("parking")
    expect total(fleet.cy.write_off()) == (0, 0)
    expect fleet.standing("c") == "disputed to ann" and fleet.owed() == (2.67, 1.33)
  })
}

test "a write-off may be for one issuer, however that's spelled" {
  with_server(() => {
    fleet = small_fleet()
    _ = fleet.cy.load([tag_toll("north", "10T17:50")], "North Roads")
    _ = fleet.cy.load([costing(4, "tunnel", "10T18:05")], "Tunnels")
    for nobody in ["Ferries", "", "--"] {
      expect total(fleet.cy.write_off(issuer: nobody)) == (0, 0)
    }

    expect total(fleet.cy.write_off(issuer: "north-roads")) == (1, 3)
    expect total(fleet.cy.write_off()) == (1, 4)
  })
}

test "a write-off needs a clerk, a time, a note and a limit from 0.00 to 1,000,000.00" {
  with_server(() => {
    fleet = small_fleet()
    _ = fleet.cy.load([tag_toll("c", "10T17:50")])
    expect fleet.ann.write_off().status() == 403
    for body in [
      `{"up_to":5,"note":"Closing"}`,
      `{"before":"2027-02-11T00:00:00Z","note":"Closing"}`,
      `{"before":"2027-02-11T00:00:00Z","up_to":5}`,
      `{"before":"2027-02-11T00:00:00Z","up_to":5,"note":""}`,
      `{"before":"9999-12-31T23:59:59-01:00","up_to":5,"note":"Closing"}`,
    ] {
      expect fleet.cy.client.post("/write-offs", body).status() == 400
    }

    expect fleet.cy.write_off(up_to: -0.01).status() == 400
    expect fleet.cy.write_off(up_to: 1_000_000.01).status() == 400
    expect fleet.standing("c") == "pending near_handover"

    _ = fleet.cy.load([costing(0, "free", "10T17:52"), costing(1_000_000, "dear", "10T17:54")])
    expect total(fleet.cy.write_off("0000-01-01T00:00:00Z")) == (0, 0)
    expect total(fleet.cy.write_off(up_to: 0)) == (1, 0)
    expect total(fleet.cy.write_off("9999-12-31T23:59:59Z", 1_000_000)) == (2, 1_000_003)
  })
}

// ## Refunds go to whoever bears their charge

test "a linked refund goes with its charge, whatever its own time and amount" {
  with_server(() => {
    fleet = small_fleet()
    _ = fleet.cy.load([
      costing(5.01, "large", "10T17:50"),
      tag_toll("large", "10T17:50").refund("of large", 1),
      tag_toll("late", "11T05:55"),
      tag_toll("late", "10T12:00").refund("of late", 1),
      tag_toll("c", "10T18:05"),
      tag_toll("c", "20T12:00").refund("later", 1),
      costing(-6, "larger", "10T13:00"),
    ])
    expect fleet.link("larger", "c").status() == 200

    expect total(fleet.cy.write_off()) == (3, -4) and fleet.reported("absorbed") == -4
    for left in ["of large", "of late"] {
      expect fleet.standing(left) == "pending near_handover"
      expect fleet.evidence(left).int_at("decisions.size") == 0
    }

    expect fleet.evidence("later").text_at("decisions.0.action") == "absorb"
    expect fleet.pass_on("c", fleet.bos).status() == 200 and fleet.owed() == (0, -4)
  })
}

test "a write-off leaves a refund that hasn't found its charge, for a clerk to link" {
  stray = each(costing(-3, "r", "10T15:00"), SentLine {
    ..costing(-3, "r", "10T12:00"),
    starts_at: "2027-02-10T12:00:01Z",
    refund_of: "Noon",
  })

  with_server(() => {
    fleet = small_fleet()
    _ = fleet.cy.load([tag_toll("noon", "10T12:00"), costing(4, "close", "10T17:50"), stray])
    expect total(fleet.cy.write_off()) == (1, 4)
    expect fleet.standing("r") == "pending unknown_charge"
    expect fleet.link("r", "noon").status() == 200 and fleet.ann.owes() == 0
  })
}

test "a write-off takes a linked refund and leaves a stray one, which a clerk may absorb" {
  with_server(() => {
    fleet = small_fleet()
    _ = fleet.cy.load([
      costing(4, "c", "10T17:50"),
      tag_toll("c", "10T17:50").refund("linked", 1),
      SentLine { ..costing(-2, "stray", "10T13:00"), identifier: "tag:T9" },
    ])
    expect total(fleet.cy.write_off()) == (2, 3)
    expect fleet.standing("stray") == "pending unknown_charge"
    expect fleet.absorb("stray").status() == 200 and fleet.standing("stray") == "absorbed"
  })
}

test "a write-off leaves every unlinked refund, so each can still go to its driver" {
  with_server(() => {
    fleet = small_fleet()
    _ = fleet.cy.load([
      tag_toll("ann's", "10T12:00"),
      costing(-3, "alike", "10T12:00"),
      scenes.refund("by plate", "ann's", 1),
      tag_toll("held", "10T17:50"),
      tag_toll("held", "10T17:50").refund("too much", 4),
      scenes.refund("early", "to come", 2),
    ])
    expect total(fleet.cy.write_off()) == (1, 3)
    expect total(fleet.cy.write_off()) == (0, 0)
    for owed in ["alike", "by plate", "too much"] {
      expect fleet.line(owed).standing.status == :pending
      expect fleet.absorb(owed).text_at("code") == "follows_charge"
    }

    expect fleet.standing("early") == "pending unknown_charge"
    _ = fleet.cy.load([toll("to come", "10T23:00")])
    expect fleet.owed() == (3, 2.50)
  })
}

// ## Races and faults

test "a line is counted once, and by nobody if a signature or a clerk bills it first" {
  with_server(() => {
    fleet = fleet_with(signs_returns: false)
    _ = fleet.cy.load([tag_toll("noon", "10T12:00"), costing(4, "close", "10T18:05")])
    replies = simulate(only: [], () => tasks.map_index(4, i => match i {
      0 => fleet.ann.sign(fleet.anns, "return", feb("10T18:00"))
      1 => fleet.pass_on("close", fleet.bos)
      else => fleet.cy.write_off()
    }))

    expect replies.all(reply => reply.status() == 200)
    absorbs = ["noon", "close"].map(reference => fleet.evidence(reference).body.count(`"absorb"`))
    expect absorbs.all(count => count <= 1)
    expect replies[2..].sum(reply => total(reply).1).units == 300 * absorbs[0] + 400 * absorbs[1]
    expect fleet.owed() == (if absorbs[0] == 1 { 0 } else { 3 }, 4)
  })
}

test "a write-off that's sent again after a lost reply or a crash is recorded once" {
  set_time_limit(5m)
  with_server(() => {
    fleet = small_fleet()
    _ = fleet.cy.load([toll("c", "10T17:50"), scenes.refund("r", "c", 1)])
    _ = simulate(() => fleet.cy.write_off())
    left = fleet.reported("pending")
    expect total(fleet.cy.write_off()) == if left == 0 { (0, 0) } else { (2, 3.50) }
    expect fleet.reported("absorbed") == 3.50
    for reference in ["c", "r"] {
      expect fleet.evidence(reference).int_at("decisions.size") == 1
    }
  })
}
