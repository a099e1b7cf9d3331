// The proofs hold for the facts that they're given. These tests check that settlement/ finds all
// of those, up to the last microsecond of the margin and the window.
import keys
import server/scenarios
import ./scenes { SentLine, at, feb, feb_moment, small_fleet, tag_toll, tick, toll, with_settings }

with scenarios, Keys, keys.KeyChecks = scenes.test_keys()

// A line that takes no time, or a session that stretches an hour away from the edge.
fn before(reference: Str, last: Moment, length: Duration) -> SentLine {
  SentLine { reference, starts_at: "{last - length}", ends_at: "{last}" }
}

fn after(reference: Str, first: Moment, length: Duration) -> SentLine {
  SentLine { reference, starts_at: "{first}", ends_at: "{first + length}" }
}

// Lines just inside and just outside the margin, on each side of a change.
fn around(change: Moment, margin: Duration, length: Duration) -> List<SentLine> {
  [
    before("clear before", change - margin - tick, length),
    before("near before", change - margin, length),
    SentLine { ..after("near after", change + margin, length), amount: 1 },
    after("clear after", change + margin + tick, length),
  ]
}

// Where a line stands if it's clear of the handover, on each side.
table Handover | time: Str  | before: Str         | after: Str {
  first_pickup | "10T06:00" | "pending no_rental" | "passed_on to ann"
  change_over  | "10T18:00" | "passed_on to ann"  | "passed_on to bo"
  last_return  | "11T06:00" | "passed_on to bo"   | "pending no_rental"
}

test "a line is held up to the very edge of a handover's margin, and no further" {
  (margin, length, handover) = (each(0s, 15m), each(0s, 1h), each(Handover.all))
  with_settings(["HANDOVER_MARGIN={margin}"], () => {
    fleet = small_fleet()
    _ = fleet.cy.load(around(feb_moment(handover.time), margin, length))
    expect fleet.standing("clear before") == handover.before
    expect fleet.standing("near before") == "pending near_handover"
    expect fleet.standing("near after") == "pending near_handover"
    expect fleet.standing("clear after") == handover.after
  })
}

test "a line is held up to the very edge of a fitting's margin, and no further" {
  (margin, length) = (15m, each(0s, 1h))
  with_settings([], () => {
    fleet = small_fleet()
    (cy, blue, noon) = (fleet.cy, fleet.cy.add_car("blue"), feb("10T12:00"))
    _ = cy.rent_out(blue, fleet.bo, feb("10T06:00"), feb("10T18:00"))
    _ = cy.record_removal(cy.fit(fleet.car, "tag:T2").int_at("id"), noon)
    _ = cy.fit(blue, "tag:T2", noon)
    sent = around(feb_moment("10T12:00"), margin, length)
    _ = cy.load(sent.map(line => SentLine { ..line, identifier: "tag:T2" }))
    expect fleet.standing("clear before") == "passed_on to ann"
    expect fleet.standing("near before") == "pending near_fitting_change"
    expect fleet.standing("near after") == "pending near_fitting_change"
    expect fleet.standing("clear after") == "passed_on to bo"
  })
}

test "a line is a duplicate up to the very edge of the window, and no further" {
  window = each(0s, 5m, 40m)
  with_settings(["DUPLICATE_WINDOW={window}"], () => {
    fleet = small_fleet()
    _ = fleet.cy.load([tag_toll("tag", "10T12:00")])
    _ = fleet.cy.load(around(feb_moment("10T12:00"), window, 0s))
    for near in ["near before", "near after"] {
      expect fleet.standing(near) == "pending duplicate"
      expect fleet.pass_on(near, fleet.anns).text_at("code") == "duplicate"
    }

    for clear in ["clear before", "clear after"] {
      expect fleet.standing(clear) == "passed_on to ann"
    }
  })
}

test "a crossing isn't charged to two drivers when its lines fall on each side of a handover" {
  with_settings([], () => {
    fleet = small_fleet()
    _ = fleet.cy.load([toll("plate", "10T17:58"), tag_toll("tag", "10T18:03")])
    expect fleet.pass_on("plate", fleet.anns).status() == 200
    expect fleet.pass_on("tag", fleet.bos).text_at("code") == "duplicate"
  })
}

test "a tag's line counts against a car's plate only while the tag is on that car" {
  with_settings([], () => {
    fleet = small_fleet()
    (cy, noon) = (fleet.cy, feb_moment("10T12:00"))
    _ = cy.record_removal(cy.fit(fleet.car, "tag:T2").int_at("id"), "{noon}")
    is_on_the_car = each(true, false)
    starts_at = "{if is_on_the_car { noon - tick } else { noon }}"
    _ = cy.load([
      toll("plate", "10T12:00"),
      SentLine { reference: "tag", starts_at, identifier: "tag:T2" },
    ])
    expect fleet.standing("plate")
      == if is_on_the_car { "pending duplicate" } else { "passed_on to ann" }
  })
}

test "late paperwork reaches the lines that were waiting, up to the very edge of its margin" {
  (margin, length) = (15m, each(0s, 1h))
  with_settings([], () => {
    fleet = small_fleet()
    (since, until) = (feb("12T06:00"), feb("12T18:00"))
    _ = fleet.cy.load([
      before("before", feb_moment("12T06:00") - margin, length),
      after("after", feb_moment("12T18:00") + margin, length),
    ])

    id = fleet.cy.write_rental(fleet.car, fleet.ann, since, until).int_at("id")
    for near in ["before", "after"] { expect fleet.standing(near) == "pending near_handover" }
    _ = fleet.cy.client.put("/rentals/{id}/return", at(feb("12T12:00")))
    expect fleet.standing("after") == "pending no_rental"
  })
}
