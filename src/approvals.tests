// A clerk's approval of a line is for the times that the paperwork had when they gave it.
import keys
import server/scenarios
import ./scenes {
  Fleet, SentLine, at, feb, feb_moment, refund, rule_broken_by, small_fleet, tag_toll, tick, toll,
  with_server,
}

with scenarios, Keys, keys.KeyChecks = scenes.test_keys()

// Ann has the car on 12 February too, and hasn't signed its return at 18:00.
fn Fleet.add_unsigned_rental(self) -> Int {
  id = @cy.write_rental(@car, @ann, feb("12T06:00"), feb("12T18:00")).int_at("id")
  expect @ann.sign(id, "pickup", feb("12T06:00")).status() == 200
  id
}

fn after_noon(time: Duration) -> Text { "{feb_moment("12T12:00") + time}" }

test "a line goes back to a clerk when its return is mended to just after it" {
  with_server(() => {
    fleet = small_fleet()
    (cy, ann, id) = (fleet.cy, fleet.ann, fleet.add_unsigned_rental())
    _ = cy.load([tag_toll("c", "12T12:00")])
    expect fleet.pass_on("c", id).status() == 200
    _ = cy.client.put("/rentals/{id}/return", at(after_noon(15m + 1s)))
    expect ann.owes() == 3
    _ = cy.client.put("/rentals/{id}/return", at(after_noon(30s)))
    expect fleet.standing("c") == "pending near_handover" and ann.owes() == 0

    expect fleet.pass_on("c", id).status() == 200
    expect cy.client.put("/rentals/{id}/return", at(after_noon(30s))).status() == 200
    expect ann.sign(id, "return", after_noon(30s)).status() == 200
    expect ann.owes() == 3
  })
}

// ## Each kind of approval, and each kind of end

table End       | hold: Str {
  rental_return | "pending near_handover"
  plate_removal | "pending near_fitting_change"
}

fn End.set(self, fleet: Fleet, rental: Int, time: Str) {
  path = if self == :rental_return {
    "/rentals/{rental}/return"
  } else {
    "/fittings/{fleet.plate}/removal"
  }

  expect fleet.cy.client.put(path, at(time)).status() == 200
}

type Approval = passing_on | rejecting_its_dispute

test "an approval ends just when an end is moved to within the margin, until it's given again" {
  set_time_limit(5m)
  (end, approval, length) = (each(End.all), each(Approval.all), each(0s, 1h))
  with_server(() => {
    fleet = small_fleet()
    (ann, id) = (fleet.ann, fleet.add_unsigned_rental())
    line = SentLine { reference: "c", starts_at: after_noon(-length), ends_at: after_noon(0s) }
    _ = fleet.cy.load([line, refund("r", "c", 1)])
    _ = fleet.pass_on("c", id)
    if approval == :rejecting_its_dispute {
      expect fleet.cy.rule_on(fleet.dispute(ann, "c").int_at("id"), "reject").status() == 200
    }

    end.set(fleet, id, after_noon(15m + tick))
    expect ann.owes() == 3.50
    for near in [after_noon(15m), after_noon(tick), after_noon(2 * tick)] {
      end.set(fleet, id, near)
      expect fleet.standing("c") == end.hold and ann.owes() == 0
      expect fleet.pass_on("c", id).status() == 200
      end.set(fleet, id, near)
      expect ann.owes() == 3.50
    }
  })
}

test "a line whose approval has ended waits for a clerk, even once its paperwork is clear" {
  (end, near) = (each(End.all), after_noon(each(-15m, 30s)))
  with_server(() => {
    fleet = small_fleet()
    id = fleet.add_unsigned_rental()
    _ = fleet.cy.load([toll("c", "12T12:00")])
    _ = fleet.pass_on("c", id)
    end.set(fleet, id, near)
    end.set(fleet, id, feb("12T18:00"))
    expect fleet.standing("c") == "pending unsigned_return"
    _ = fleet.ann.sign(id, "return", feb("12T18:00"))
    expect fleet.standing("c") == "pending approval_ended" and fleet.ann.owes() == 0
    expect fleet.pass_on("c", id).status() == 200 and fleet.ann.owes() == 4.50
  })
}

test "an approval outlasts a change to the end of the rental or the fitting before its own" {
  end = each(End.all)
  with_server(() => {
    fleet = small_fleet()
    (cy, id) = (fleet.cy, fleet.add_unsigned_rental())
    for both in End.all { both.set(fleet, id, after_noon(0s)) }
    _ = cy.fit(fleet.car, "plate:AB123", after_noon(0s))
    next = cy.rent_out(fleet.car, fleet.bo, after_noon(0s), feb("12T18:00"))
    _ = cy.load([toll("c", "12T12:00")])
    _ = fleet.pass_on("c", next)
    end.set(fleet, id, after_noon(-1m))
    expect fleet.bo.owes() == 4.50
  })
}

test "the database refuses to leave an approved line charged when an end is moved close to it" {
  with_server(() => {
    fleet = small_fleet()
    id = fleet.add_unsigned_rental()
    _ = fleet.cy.load([toll("c", "12T12:00")])
    _ = fleet.pass_on("c", id)
    for time in [15m + tick, 15m] {
      (end, rule) = (feb_moment("12T12:00") + time, "doubt_goes_to_a_clerk")
      for broken in [
        rule_broken_by("update rental set returned_at = {end} where id = {id}"),
        rule_broken_by("update fitting set removed_at = {end} where id = {fleet.plate}"),
      ] {
        expect broken == if time == 15m { some(rule) } else { none }
      }
    }
  })
}
