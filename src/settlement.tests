import keys
import server/scenarios
import ./scenes { SentLine, feb, small_fleet, toll, with_server, with_settings }

with scenarios, Keys, keys.KeyChecks = scenes.test_keys()

test "each line goes to the driver who had the car, or waits with its reason" {
  with_server(() => {
    fleet = small_fleet()
    loaded = fleet.cy.load([
      toll("day", "10T12:00"),
      SentLine { ..toll("night", "10T23:00"), identifier: "tag:t-1" },
      SentLine { ..toll("parked", "10T13:00"), kind: "parking", ends_at: feb("10T17:00") },
      SentLine { ..toll("across", "10T17:00"), kind: "charging", ends_at: feb("10T19:00") },
      toll("close", "10T17:45"),
      toll("after", "11T06:15"),
      toll("depot", "11T06:16"),
      SentLine { ..toll("stranger", "10T12:00"), identifier: "plate:ZZ999" },
    ])
    expect loaded.int_at("passed_on") == 3 and loaded.int_at("pending") == 5

    expect fleet.standing("day") == "passed_on to ann"
    expect fleet.standing("night") == "passed_on to bo"
    expect fleet.standing("parked") == "passed_on to ann"
    for held in ["across", "close", "after"] {
      expect fleet.standing(held) == "pending near_handover"
    }

    expect fleet.standing("depot") == "pending no_rental"
    expect fleet.standing("stranger") == "pending unknown_identifier"
    expect fleet.cy.client.get("/lines?status=pending&hold=near_handover").int_at("items.size") == 3

    expect fleet.ann.client.get("/lines").int_at("items.size") == 2
    expect fleet.ann.client.get("/lines/{fleet.line("night").id}").status() == 404
  })
}

test "a tag's line goes to the car that had the tag then" {
  with_server(() => {
    fleet = small_fleet()
    (cy, blue) = (fleet.cy, fleet.cy.add_car("blue"))
    _ = cy.rent_out(blue, fleet.bo, feb("10T06:00"), feb("10T18:00"))
    first = cy.fit(fleet.car, "tag:T2").int_at("id")
    _ = cy.client.put("/fittings/{first}/removal", scenes.at(feb("10T12:00")))
    _ = cy.fit(blue, "tag:T2", feb("10T12:00"))

    times = ["10T11:00", "10T12:05", "10T13:00"]
    _ = cy.load(times.map(time => SentLine { ..toll(time, time), identifier: "tag:T2" }))
    expect fleet.standing("10T11:00") == "passed_on to ann"
    expect fleet.standing("10T12:05") == "pending near_fitting_change"
    expect fleet.standing("10T13:00") == "passed_on to bo"
  })
}

test "the margin is a setting, and a time may have any offset" {
  with_settings(["HANDOVER_MARGIN=5m"], () => {
    fleet = small_fleet()
    _ = fleet.cy.load([SentLine { reference: "1", starts_at: "2027-02-10T13:06:00-05:00" }])
    expect fleet.standing("1") == "passed_on to bo"
  })
}
