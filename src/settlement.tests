import keys
import tasks
import server/scenarios
import ./scenes {
  SentLine, at, feb, rule_broken_by, rule_broken_by_charging, small_fleet, toll, with_server,
  with_settings,
}

with scenarios, Keys, keys.KeyChecks = scenes.test_keys()

test "each line goes to the driver who had the car, or waits with its reason" {
  with_server(() => {
    fleet = small_fleet()
    loaded = fleet.cy.load([
      toll("day", "10T12:00"),
      SentLine { ..toll("night", "10T23:00"), identifier: "tag:t-1" },
      SentLine { ..toll("parked", "10T13:00"), kind: "parking", ends_at: feb("10T17:00") },
      SentLine { ..toll("across", "10T17:00"), kind: "charging", ends_at: feb("10T19:00") },
      toll("close", "10T17:45"),
      toll("after", "11T06:15"),
      toll("depot", "11T06:16"),
      SentLine { ..toll("stranger", "10T12:00"), identifier: "plate:ZZ999" },
    ])
    expect loaded.int_at("passed_on") == 3 and loaded.int_at("pending") == 5

    expect fleet.standing("day") == "passed_on to ann"
    expect fleet.standing("night") == "passed_on to bo"
    expect fleet.standing("parked") == "passed_on to ann"
    for held in ["across", "close", "after"] {
      expect fleet.standing(held) == "pending near_handover"
    }

    expect fleet.standing("depot") == "pending no_rental"
    expect fleet.standing("stranger") == "pending unknown_identifier"
    expect fleet.cy.client.get("/lines?status=pending&hold=near_handover").int_at("items.size") == 3

    expect fleet.ann.client.get("/lines").int_at("items.size") == 2
    expect fleet.ann.client.get("/lines/{fleet.line("night").id}").status() == 404
  })
}

test "a tag's line goes to the car that had the tag then" {
  with_server(() => {
    fleet = small_fleet()
    (cy, blue) = (fleet.cy, fleet.cy.add_car("blue"))
    _ = cy.rent_out(blue, fleet.bo, feb("10T06:00"), feb("10T18:00"))
    first = cy.fit(fleet.car, "tag:T2").int_at("id")
    _ = cy.record_removal(first, feb("10T12:00"))
    _ = cy.fit(blue, "tag:T2", feb("10T12:00"))

    times = ["10T11:00", "10T12:05", "10T13:00"]
    _ = cy.load(times.map(time => SentLine { ..toll(time, time), identifier: "tag:T2" }))
    expect fleet.standing("10T11:00") == "passed_on to ann"
    expect fleet.standing("10T12:05") == "pending near_fitting_change"
    expect fleet.standing("10T13:00") == "passed_on to bo"
  })
}

test "the margin is a setting, and a time may have any offset" {
  with_settings(["HANDOVER_MARGIN=5m"], () => {
    fleet = small_fleet()
    _ = fleet.cy.load([SentLine { reference: "1", starts_at: "2027-02-10T13:06:00-05:00" }])
    expect fleet.standing("1") == "passed_on to bo"
  })
}

test "a line that waits for paperwork is passed on when the last sheet is signed" {
  with_server(() => {
    fleet = small_fleet()
    (cy, ann, since, until) = (fleet.cy, fleet.ann, feb("12T06:00"), feb("12T18:00"))
    _ = cy.load([SentLine { ..toll("1", "12T12:00"), identifier: "tag:new" }])
    _ = cy.fit(fleet.car, "tag:new")
    expect fleet.standing("1") == "pending no_rental"
    id = cy.write_rental(fleet.car, ann, since).int_at("id")
    expect fleet.standing("1") == "pending unsigned_pickup"
    _ = ann.sign(id, "pickup", since)
    expect fleet.standing("1") == "pending not_returned"
    _ = cy.client.put("/rentals/{id}/return", at(until))
    expect fleet.standing("1") == "pending unsigned_return" and ann.owes() == 0
    _ = ann.sign(id, "return", until)
    expect fleet.standing("1") == "passed_on to ann" and ann.owes() == 4.50
  })
}

test "canceling a rental credits its driver, and its lines go to the one that replaces it" {
  with_server(() => {
    fleet = small_fleet()
    _ = fleet.cy.load([toll("1", "10T12:00")])
    expect fleet.cy.client.post("/rentals/{fleet.anns}/cancel", "").status() == 200
    expect fleet.standing("1") == "pending no_rental"
    _ = fleet.cy.rent_out(fleet.car, fleet.bo, feb("10T06:00"), feb("10T18:00"))
    expect fleet.ann.owes() == 0 and fleet.bo.owes() == 4.50

    bill = fleet.ann.client.get("/drivers/{fleet.ann.id}/bills/2027-03-01")
    expect bill.json_at("entries.0.billed") == "4.50"
      and bill.json_at("entries.1.billed") == "-4.50"
  })
}

test "a driver is credited when it turns out that the tag wasn't on their car" {
  with_server(() => {
    fleet = small_fleet()
    id = fleet.cy.fit(fleet.car, "tag:T2").int_at("id")
    times = ["10T08:00", "10T12:00"]
    _ = fleet.cy.load(times.map(time => SentLine { ..toll(time, time), identifier: "tag:T2" }))

    _ = fleet.cy.record_removal(id, feb("10T12:00"))
    expect fleet.standing("10T12:00") == "pending unknown_identifier" and fleet.ann.owes() == 4.50
    _ = fleet.cy.record_removal(id, feb("10T16:00"))
    expect fleet.ann.owes() == 9
    expect fleet.cy.delete_fitting(id).status() == 204
    expect fleet.ann.owes() == 0
  })
}

test "a statement that's loaded while a sheet is signed or a rental canceled ends up right" {
  with_server(() => {
    fleet = small_fleet()
    (cy, ann, since, until) = (fleet.cy, fleet.ann, feb("12T06:00"), feb("12T18:00"))
    id = cy.write_rental(fleet.car, ann, since, until).int_at("id")
    _ = ann.sign(id, "pickup", since)
    statuses = simulate(only: [], () => tasks.map_index(3, i => match i {
      0 => cy.load([toll("ann's", "12T12:00"), toll("bo's", "10T23:00")]).status()
      1 => ann.sign(id, "return", until).status()
      else => cy.client.post("/rentals/{fleet.bos}/cancel", "").status()
    }))

    expect statuses == [201, 200, 200]
    expect ann.owes() == 4.50 and fleet.bo.owes() == 0
  })
}

test "the database refuses to leave a line charged outside a signed rental" {
  with_server(() => {
    fleet = small_fleet()
    _ = fleet.cy.load([toll("1", "10T12:00")])
    rule = "within_signed_rentals"
    expect rule_broken_by("update rental set canceled_at = now()") == rule
    expect rule_broken_by("update fitting set removed_at = '2027-02-10 12:00Z'") == rule

    // Not even with a clerk's approval.
    unsigned = fleet.cy.write_rental(fleet.car, fleet.ann, feb("12T06:00"), feb("12T18:00"))
    overrun = SentLine { ..toll("3", "10T13:00"), ends_at: feb("10T18:01") }
    _ = fleet.cy.load([toll("2", "12T12:00"), overrun])
    for (line, rental) in [(2, unsigned.int_at("id")), (3, fleet.anns)] {
      expect rule_broken_by("""
        insert into decision (line_id, clerk_id, action, rental_id, note)
        values ({line}, 1, 'pass_on', {rental}, 'I checked')
        """)
        is none
      expect rule_broken_by_charging("{line}", rental) == rule
    }

    expect rule_broken_by("update rental set pickup_signed_at = null, return_signed_at = null")
      == "signature_is_final"
    expect rule_broken_by("update line set ends_at = '2027-02-10 18:01Z' where id = 1")
      == "line_is_final"
    expect rule_broken_by("update rental set returned_at = returned_at - interval '1 minute'")
      == "signed_sheet_is_final"
    expect rule_broken_by("update rental set return_signed_at = null") == "signature_is_final"
  })
}

test "odd times and amounts are matched like any others" {
  with_server(() => {
    fleet = small_fleet()
    (first, last) = ("0000-01-01T00:00:00Z", "9999-12-31T23:59:59Z")
    _ = fleet.cy.load([
      SentLine { reference: "ancient", starts_at: first, identifier: "tag:old" },
      SentLine { reference: "future", starts_at: last },
      SentLine { ..toll("endless", "10T12:00"), kind: "parking", ends_at: last },
      SentLine { ..toll("free", "10T12:00"), amount: 0 },
      SentLine { ..toll("dear", "10T13:00"), amount: 1_000_000 },
      SentLine { ..toll("dearer", "10T14:00"), amount: 1_000_000 },
    ])
    expect fleet.cy.fit(fleet.car, "tag:old", first).status() == 201
    expect fleet.standing("ancient") == "pending near_fitting_change"
    expect fleet.standing("future") == "pending no_rental"
    expect fleet.standing("endless") == "pending near_handover"
    expect fleet.standing("free") == "passed_on to ann" and fleet.ann.owes() == 2_000_000
    expect fleet.cy.load([toll("a\u{0}b", "10T12:00")]).status() == 400
  })
}

test "a charge goes to a clerk when a tag's removal is recorded close to it afterward" {
  with_server(() => {
    fleet = small_fleet()
    id = fleet.cy.fit(fleet.car, "tag:T2").int_at("id")
    times = ["10T11:44", "10T11:45", "10T11:50", "10T11:55"]
    _ = fleet.cy.load(times.map(time => SentLine { ..toll(time, time), identifier: "tag:T2" }))
    _ = fleet.pass_on("10T11:50", fleet.anns)
    _ = fleet.cy.rule_on(fleet.dispute(fleet.ann, "10T11:55").int_at("id"), "reject")

    _ = fleet.cy.record_removal(id, feb("10T12:00"))
    for near in times[1..] { expect fleet.standing(near) == "pending near_fitting_change" }
    expect fleet.ann.owes() == 4.50

    // The last two had a clerk's approval, so they wait for another.
    _ = fleet.cy.record_removal(id, feb("10T16:00"))
    expect fleet.ann.owes() == 9
    for approved in times[2..] { expect fleet.pass_on(approved, fleet.anns).status() == 200 }
    expect fleet.ann.owes() == 18
  })
}

test "the database refuses to charge a doubtful time that no clerk has approved" {
  with_settings(["HANDOVER_MARGIN=20m"], () => {
    fleet = small_fleet()
    (cy, since) = (fleet.cy, feb("12T06:00"))
    unsigned = cy.write_rental(fleet.car, fleet.ann, since, feb("12T18:00")).int_at("id")
    _ = fleet.ann.sign(unsigned, "pickup", since)
    second_tag = cy.fit(fleet.car, "tag:T2", feb("10T09:00")).int_at("id")
    _ = cy.load([
      toll("after pickup", "10T06:20"),
      SentLine { ..toll("before return", "10T15:00"), ends_at: feb("10T17:40") },
      SentLine { ..toll("after fitting", "10T09:20"), identifier: "tag:T2" },
      toll("unsigned", "12T12:00"),
      SentLine { ..toll("clear", "10T12:00"), identifier: "tag:T2" },
    ])

    rule = "doubt_goes_to_a_clerk"
    for doubtful in ["after pickup", "before return", "after fitting"] {
      expect rule_broken_by_charging(doubtful, fleet.anns) == rule
    }

    expect rule_broken_by_charging("unsigned", unsigned) == rule
    expect rule_broken_by(
      "update fitting set removed_at = '2027-02-10 12:20Z' where id = {second_tag}"
    ) == rule
    expect rule_broken_by(
      "update fitting set removed_at = '2027-02-10 12:21Z' where id = {second_tag}"
    ) is none
  })
}
