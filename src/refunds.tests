import keys
import tasks
import server/row_ids { Id }
import server/scenarios
import ./identifier { Identifier }
import ./lines { Amount, Details }
import ./scenes {
  Fleet, SentLine, feb_moment, refund, rule_broken_by, small_fleet, tag_toll, tick, toll,
  with_server,
}

with scenarios, Keys, keys.KeyChecks = scenes.test_keys()

test "a refund goes to whoever bears its charge, and moves when that does" {
  with_server(() => {
    fleet = small_fleet()
    _ = fleet.cy.load([toll("c", "10T17:59"), refund("r1", "c", 1)])
    expect fleet.standing("r1") == "pending near_handover"
    _ = fleet.pass_on("c", fleet.anns)
    _ = fleet.cy.load([refund("r2", "c", 2)])
    expect fleet.ann.owes() == 1.50 and fleet.bo.owes() == 0

    expect fleet.absorb("r1").text_at("code") == "follows_charge"
    expect fleet.pass_on("r1", fleet.bos).text_at("code") == "follows_charge"
    _ = fleet.cy.load([refund("stray", "mistyped", 1)])
    _ = fleet.absorb("stray")
    expect rule_broken_by("update line set charge_id = 1 where id = 4") == "refund_follows_shares"

    _ = fleet.absorb("c")
    expect rule_broken_by("update line set charge_id = 2 where id = 4") == "refund_follows_shares"
    expect rule_broken_by("update line set charge_id = null where id = 3") == "link_is_final"
    _ = fleet.cy.load([refund("r3", "c", 1.50)])
    for reference in ["r1", "r2", "r3"] { expect fleet.standing(reference) == "absorbed" }
    expect fleet.ann.owes() == 0
  })
}

test "a refund that's loaded before its charge finds it, even if the office had kept it" {
  with_server(() => {
    fleet = small_fleet()
    _ = fleet.cy.load([refund("r1", "c", 1), refund("r2", "c", 2)])
    expect fleet.standing("r1") == "pending unknown_charge"
    expect fleet.absorb("r2").status() == 200
    _ = fleet.cy.load([toll("c", "10T23:00")], "Another issuer")
    _ = fleet.cy.load([toll("c", "10T12:00")])
    expect fleet.ann.owes() == 1.50 and fleet.bo.owes() == 4.50
  })
}

test "a refund that looks like a slip waits for a clerk to link it" {
  with_server(() => {
    fleet = small_fleet()
    expect fleet.cy.load([refund("positive", "c", -1)]).text_at("code") == "bad_refund"
    _ = fleet.cy.load([toll("foreign", "10T23:00")], "Another issuer")
    _ = fleet.cy.load([
      toll("c", "10T12:00"),
      refund("too much", "c", 4.51),
      tag_toll("c", "10T23:00").refund("by tag", 1),
      SentLine { ..refund("unnamed", "", 1), refund_of: none },
    ])
    expect fleet.standing("too much") == "pending exceeds_charge"
    expect fleet.standing("by tag") == "pending other_identifier"
    expect fleet.standing("unnamed") == "pending unknown_charge"
    expect fleet.absorb("too much").text_at("code") == "follows_charge"

    for wrong in ["foreign", "by tag"] { expect fleet.link("unnamed", wrong).status() == 409 }
    expect fleet.link("c", "c").text_at("code") == "not_linkable"
    expect fleet.link("unnamed", "c").status() == 200 and fleet.ann.owes() == 3.50
    expect fleet.link("unnamed", "c").text_at("code") == "not_linkable"
  })
}

test "a refund that's loaded while its charge is absorbed goes to the office" {
  with_server(() => {
    fleet = small_fleet()
    _ = fleet.cy.load([toll("c", "10T12:00")])
    statuses = simulate(only: [], () => tasks.map_index(2, i => {
      if i == 0 {
        fleet.absorb("c").status()
      } else {
        fleet.cy.load([refund("r", "c", 1)]).status()
      }
    }))

    expect statuses == [200, 201] and fleet.standing("r") == "absorbed" and fleet.ann.owes() == 0
  })
}

test "a refund that names one driver's toll can't be linked to another's" {
  with_server(() => {
    fleet = small_fleet()
    _ = fleet.cy.load([tag_toll("ann's", "10T12:00"), tag_toll("bo's", "10T20:00")])
    _ = fleet.cy.load([refund("r", "ann's", 3)])
    expect fleet.standing("r") == "pending other_identifier"
    reply = fleet.link("r", "bo's")
    expect reply.status() == 409 and reply.text_at("code") == "follows_charge"
    expect fleet.ann.owes() == 3 and fleet.bo.owes() == 3
    expect fleet.link("r", "ann's").status() == 200
    expect fleet.ann.owes() == 0 and fleet.bo.owes() == 3
  })
}

test "the office can't keep an unnamed refund with the tag and the time of a driver's toll" {
  with_server(() => {
    fleet = small_fleet()
    _ = fleet.cy.load([
      tag_toll("c", "10T12:00"),
      SentLine { ..tag_toll("later", "10T13:00"), amount: -3 },
      SentLine { ..tag_toll("r", "10T12:00"), amount: -3 },
    ])
    expect fleet.absorb("later").status() == 200
    reply = fleet.absorb("r")
    expect reply.status() == 409 and reply.text_at("code") == "follows_charge"
    expect fleet.link("r", "c").status() == 200 and fleet.ann.owes() == 0
  })
}

// ## What a clerk may do with a refund, wherever its charge stands

table Charge    | is_on_a_driver: Bool | has_any_left: Bool {
  passed_on     | true                 | true
  disputed      | true                 | true
  part_refunded | true                 | true
  refunded      | true                 | false
  pending       | false                | true
  absorbed      | false                | true
}

// Loads the toll "c", on the plate at noon.
fn Charge.load(self, fleet: Fleet) {
  _ = fleet.cy.load([toll("c", "10T12:00")])
  reply = match self {
    :passed_on => return
    :disputed => fleet.dispute(fleet.ann, "c")
    :part_refunded => fleet.cy.load([refund("earlier", "c", 4.49)])
    :refunded => fleet.cy.load([refund("earlier", "c", 4.50)])
    :pending => fleet.cy.client.post("/rentals/{fleet.anns}/cancel", "")
    :absorbed => fleet.absorb("c")
  }

  expect reply.status() is 200 | 201
}

test "a refund goes to another charge only if the one that it names has nothing left" {
  charge = each(Charge.all)
  with_server(() => {
    fleet = small_fleet()
    charge.load(fleet)
    _ = fleet.cy.load([
      toll("bo's", "10T23:00"),
      refund("too much", "c", 5),
      tag_toll("c", "10T23:00").refund("by tag", 1),
      refund("mistyped", "see", 1),
    ])

    for held in ["too much", "by tag"] {
      expect fleet.link(held, "bo's").status() == if charge.has_any_left { 409 } else { 200 }
    }

    expect fleet.link("mistyped", "bo's").status() == 200
    expect fleet.bo.owes() == if charge.has_any_left { 3.50 } else { -2.50 }
  })
}

test "the office keeps a refund with no charge unless a driver bears one just like it" {
  (charge, refund_of) = (each(Charge.all), each(none, some("mistyped")))
  with_server(() => {
    fleet = small_fleet()
    charge.load(fleet)
    alike = SentLine { ..toll("alike", "10T12:00"), amount: -1, refund_of }
    _ = fleet.cy.load([SentLine { ..alike, reference: "another issuer" }], "Tags")
    _ = fleet.cy.load([
      alike,
      SentLine { ..alike, reference: "reworded", kind: "parking", place: "Head office" },
      SentLine { ..alike, reference: "by tag", identifier: "tag:T1" },
      SentLine { ..alike, reference: "later", starts_at: "{feb_moment("10T12:00") + tick}" },
      SentLine { ..alike, reference: "not a refund", amount: 1, refund_of: none },
    ])

    for other in ["not a refund", "another issuer", "by tag", "later"] {
      expect fleet.absorb(other).status() == 200
    }

    is_owed = charge.is_on_a_driver and charge.has_any_left
    for same in ["alike", "reworded"] {
      expect fleet.absorb(same).status() == if is_owed { 409 } else { 200 }
    }
  })
}

test "a write-off takes a refund only with its charge, however it's worded and whenever it comes" {
  loaded_first: Charge? = if each(true, false) { each(Charge.all) } else { none }
  var refunds = List<SentLine>()
  for refund_of in [none, some("c"), some("mistyped")] {
    for identifier in ["plate:AB123", "tag:T1"] {
      for time in ["10T12:00", "10T15:00"] {
        refunds.push(SentLine { ..toll("{refunds.size}", time), identifier, amount: -4, refund_of })
      }
    }
  }

  with_server(() => {
    fleet = small_fleet()
    if loaded_first is some(charge) { charge.load(fleet) }
    for issuer in ["Bridges", "Bridges Inc"] { _ = fleet.cy.load(refunds, issuer) }
    expect fleet.cy.write_off().status() == 200
    absorbed = fleet.lines().filter(line => line.standing.status == :absorbed)
    expect absorbed.all(line => line.details.amount >= 0 or line.charge_id is not none)
  })
}

// ## Dividing a shared line's refunds

// It's for 3.00. Driver 1 had the car for the first 20 minutes of it, and driver 2 for the last 10.
fn shared_charge() -> Line {
  handover = Moment.epoch()
  details = Details {
    issuer: "DEPOT",
    reference: "c",
    kind: :parking,
    identifier: Identifier.read("tag:T1") else panic("that's a tag"),
    place: "Depot",
    starts_at: handover - 20m,
    ends_at: handover + 10m,
    amount: 3,
    refund_of: none,
  }

  standing = Standing {
    status: :passed_on,
    rental_id: Id(1),
    driver_id: Id(1),
    later_rental_id: Id(2),
    later_driver_id: Id(2),
    later_amount: 1,
    handover_at: handover,
  }

  Line {
    id: Id(1),
    statement: "February",
    details,
    standing,
    charge_id: none,
    is_end_unknown: false,
  }
}

fn amounts(line: Line) -> List<Money> {
  line.standing.shares(line.details.amount).map(share => share.amount)
}

test "refunds leave each driver with their share of what's left, even below zero" (
  sizes: List<u8>,
) {
  charge = shared_charge()
  var rest = Refundable { charge, amount_left: 3 }, borne = amounts(charge)
  for size in sizes {
    amount: Amount = Money.units(-1 - Int(size))
    details = Details { ..charge.details, amount }
    parts = amounts(linked(Line { ..charge, details, standing: ledger.absorbed() }, rest))
    expect parts.all(part => part <= 0)
    borne = [borne[0] + parts[0], borne[1] + parts[1]]
    rest.amount_left += amount
    third = Money.units(rest.amount_left.units / 3)
    expect borne == [rest.amount_left - third, third]
  }
}
