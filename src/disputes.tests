import keys
import tasks
import server/scenarios
import ./scenes {
  SentLine, at, feb, plate_toll, refund, rule_broken_by, small_fleet, tag_toll, toll, with_server,
}

with scenarios, Keys, keys.KeyChecks = scenes.test_keys()

test "only its driver disputes a line, and it's off their bill until it's rejected" {
  with_server(() => {
    fleet = small_fleet()
    (cy, ann) = (fleet.cy, fleet.ann)
    _ = cy.load([toll("c", "10T12:00"), refund("r1", "c", 1), toll("held", "10T17:59")])
    for other in [fleet.bo, cy] { expect fleet.dispute(other, "c").status() == 404 }
    expect fleet.dispute(ann, "held").status() == 404
    expect fleet.dispute(ann, "r1").text_at("code") == "follows_charge"

    id = fleet.dispute(ann, "c").int_at("id")
    _ = cy.load([refund("r2", "c", 2)])
    expect fleet.standing("r2") == "disputed to ann" and ann.owes() == 0
    expect fleet.dispute(ann, "c").text_at("code") == "already_disputed"
    expect fleet.absorb("c").text_at("code") == "disputed"
    expect fleet.pass_on("c", fleet.anns).text_at("code") == "disputed"
    expect rule_broken_by("update dispute set status = 'upheld'") == "disputed_while_open"

    expect ann.rule_on(id, "uphold").status() == 403
    expect cy.rule_on(id, "reject").status() == 200 and ann.owes() == 1.50
    expect ann.client.get("/disputes?status=rejected").text_at("items.0.answer")
      == "We saw the photo"
    expect fleet.bo.client.get("/disputes").int_at("items.size") == 0
    expect fleet.dispute(ann, "c").text_at("code") == "already_disputed"
  })
}

test "an upheld dispute leaves the line with the office, and its duplicate isn't charged instead" {
  with_server(() => {
    fleet = small_fleet()
    _ = fleet.cy.load([toll("c", "10T12:00")])
    id = fleet.dispute(fleet.ann, "c").int_at("id")
    expect fleet.cy.rule_on(id, "uphold").text_at("status") == "upheld"
    _ = fleet.cy.load([refund("r", "c", 1), tag_toll("tag", "10T12:00")])
    expect fleet.standing("r") == "absorbed" and fleet.ann.owes() == 0

    // If a clerk charges it after all, the driver may object again.
    _ = fleet.pass_on("c", fleet.anns)
    expect fleet.dispute(fleet.ann, "c").status() == 201
  })
}

test "a dispute can't be rejected once its rental has been canceled" {
  with_server(() => {
    fleet = small_fleet()
    _ = fleet.cy.load([toll("c", "10T12:00")])
    id = fleet.dispute(fleet.ann, "c").int_at("id")
    _ = fleet.cy.client.post("/rentals/{fleet.anns}/cancel", "")
    right = fleet.cy.rent_out(fleet.car, fleet.bo, feb("10T06:00"), feb("10T18:00"))
    expect fleet.cy.rule_on(id, "reject").text_at("code") == "outside_rental"
    expect fleet.cy.rule_on(id, "uphold").status() == 200
    expect fleet.pass_on("c", right).status() == 200
    expect fleet.ann.owes() == 0 and fleet.bo.owes() == 4.50
  })
}

test "when a dispute is upheld and rejected at once, one ruling stands" {
  with_server(() => {
    fleet = small_fleet()
    _ = fleet.cy.load([toll("c", "10T12:00")])
    (id, rulings) = (fleet.dispute(fleet.ann, "c").int_at("id"), ["uphold", "reject"])
    statuses =
      simulate(only: [], () => tasks.map_index(2, i => fleet.cy.rule_on(id, rulings[i]).status()))
    expect statuses.sorted() == [200, 409]
    expect fleet.ann.owes() == if statuses[0] == 200 { 0 } else { 4.50 }
  })
}

test "rejecting a dispute charges a crossing again only if the clerk says that it's separate" {
  with_server(() => {
    fleet = small_fleet()
    _ = fleet.cy.load([toll("plate", "10T12:00"), tag_toll("tag", "10T12:00")])
    _ = fleet.pass_on("plate", fleet.anns, true)
    id = fleet.dispute(fleet.ann, "tag").int_at("id")
    expect fleet.cy.rule_on(id, "reject").text_at("code") == "duplicate"
    expect fleet.cy.rule_on(id, "reject", true).status() == 200 and fleet.ann.owes() == 7.50

    evidence = fleet.cy.client.get("/lines/{fleet.line("tag").id}/evidence")
    expect evidence.text_at("decisions.0.action") == "pass_on_as_separate"
  })
}

// ## A disputed line that's refunded in full

test "a driver who wins a dispute isn't charged its duplicate when the issuer refunds it" {
  with_server(() => {
    fleet = small_fleet()
    _ = fleet.cy.load([tag_toll("tag", "10T12:00"), plate_toll("plate", "10T12:00")])
    _ = fleet.cy.rule_on(fleet.dispute(fleet.ann, "tag").int_at("id"), "uphold")
    _ = fleet.cy.load([tag_toll("tag", "10T23:00").refund("r", 3)])
    expect fleet.standing("plate") == "pending duplicate" and fleet.ann.owes() == 0
    expect fleet.pass_on("plate", fleet.anns).status() == 200 and fleet.ann.owes() == 4.50
  })
}

type Event = load_duplicate | refund | uphold | reject

test "a disputed crossing is charged only once a clerk says so, whatever happens first" {
  ruling = each(Event.uphold, :reject)
  (first, second) = (each(0..3), each(0..2))
  var left = List<Event>()
  left.extend([:load_duplicate, :refund, ruling])
  events = [left.remove(first), left.remove(second), left.remove(0)]
  with_server(() => {
    fleet = small_fleet()
    (cy, ann) = (fleet.cy, fleet.ann)
    _ = cy.load([tag_toll("tag", "10T12:00")])
    id = fleet.dispute(ann, "tag").int_at("id")
    for i, event in events {
      reply = match event {
        :load_duplicate => cy.load([plate_toll("plate", "10T12:00")])
        :refund => cy.load([tag_toll("tag", "10T23:00").refund("r", 3)])
        :uphold | :reject => cy.rule_on(id, event.name)
      }

      expect reply.status() is 200 | 201
      done = events[..i + 1]
      if not done.has(:reject) { expect ann.owes() == 0 }
      if done.has(:load_duplicate) {
        is_free = done.has(:reject) and done.has(:refund)
        expect fleet.standing("plate")
          == if is_free { "passed_on to ann" } else { "pending duplicate" }
      }
    }

    expect fleet.pass_on("plate", fleet.anns).status() == 200 and ann.owes() == 4.50
  })
}

test "a clerk may pass on the duplicate of an open dispute once that line has been refunded" {
  with_server(() => {
    fleet = small_fleet()
    _ = fleet.cy.load([tag_toll("tag", "10T12:00"), plate_toll("plate", "10T12:00")])
    _ = fleet.dispute(fleet.ann, "tag")
    expect fleet.pass_on("plate", fleet.anns).text_at("code") == "duplicate"
    _ = fleet.cy.load([tag_toll("tag", "10T23:00").refund("r", 3)])
    expect fleet.standing("plate") == "pending duplicate"
    expect fleet.pass_on("plate", fleet.anns).status() == 200 and fleet.ann.owes() == 4.50
  })
}

test "a refunded line that a clerk absorbs or passes on holds up no other" {
  with_server(() => {
    fleet = small_fleet()
    _ = fleet.cy.load([tag_toll("tag", "10T12:00"), plate_toll("plate", "10T12:00")])
    if each(true, false) {
      _ = fleet.absorb("tag")
      _ = fleet.cy.load([tag_toll("tag", "10T23:00").refund("r", 3)])
    } else {
      _ = fleet.cy.rule_on(fleet.dispute(fleet.ann, "tag").int_at("id"), "uphold")
      _ = fleet.cy.load([tag_toll("tag", "10T23:00").refund("r", 3)])
      _ = fleet.pass_on("tag", fleet.anns)
    }

    expect fleet.standing("plate") == "passed_on to ann" and fleet.ann.owes() == 4.50
  })
}

// ## A disputed line whose tag leaves the car

type Stage = disputed | upheld | upheld_and_refunded

test "a disputed or let-off line holds up its duplicate, whatever becomes of its fitting" {
  (stage, is_deleted) = (each(Stage.all), each(true, false))
  with_server(() => {
    fleet = small_fleet()
    (cy, ann) = (fleet.cy, fleet.ann)
    _ = cy.load([tag_toll("tag", "10T12:00"), plate_toll("plate", "10T12:00")])
    id = fleet.dispute(ann, "tag").int_at("id")
    if stage != :disputed { _ = cy.rule_on(id, "uphold") }
    if stage == :upheld_and_refunded { _ = cy.load([tag_toll("tag", "10T23:00").refund("r", 3)]) }

    if is_deleted {
      expect cy.delete_fitting(fleet.tag).status() == 204
    } else {
      expect cy.record_removal(fleet.tag, feb("10T08:00")).status() == 200
    }

    _ = cy.load([toll("late", "10T11:55")], "Tags")
    for held in ["plate", "late"] { expect fleet.standing(held) == "pending duplicate" }
    expect ann.owes() == 0
    if stage == :disputed {
      expect fleet.pass_on("plate", fleet.anns).text_at("code") == "duplicate"
    }

    since = if is_deleted { feb("01T00:00") } else { feb("10T08:00") }
    expect cy.fit(fleet.car, "tag:T1", since).status() == 201
    expect fleet.standing("plate") == "pending duplicate" and ann.owes() == 0
  })
}

test "a let-off line holds up no other car's, and frees its own once it's passed on elsewhere" {
  with_server(() => {
    fleet = small_fleet()
    (cy, blue) = (fleet.cy, fleet.cy.add_car("blue"))
    _ = cy.fit(blue, "plate:B")
    bos = cy.rent_out(blue, fleet.bo, feb("10T06:00"), feb("10T18:00"))
    _ = cy.load([tag_toll("tag", "10T12:00"), plate_toll("plate", "10T12:00")])
    _ = cy.rule_on(fleet.dispute(fleet.ann, "tag").int_at("id"), "uphold")
    _ = cy.delete_fitting(fleet.tag)
    _ = cy.load([SentLine { ..toll("blue", "10T12:00"), identifier: "plate:B" }])
    expect fleet.standing("blue") == "passed_on to bo"

    _ = cy.fit(blue, "tag:T1")
    expect fleet.standing("plate") == "pending duplicate"
    expect fleet.pass_on("tag", bos, true).status() == 200
    expect fleet.standing("plate") == "passed_on to ann"
  })
}

test "a line whose dispute was rejected, and that was then absorbed, goes by its fitting" {
  with_server(() => {
    fleet = small_fleet()
    _ = fleet.cy.load([tag_toll("tag", "10T12:00"), plate_toll("plate", "10T12:00")])
    _ = fleet.cy.rule_on(fleet.dispute(fleet.ann, "tag").int_at("id"), "reject")
    _ = fleet.absorb("tag")
    _ = fleet.cy.delete_fitting(fleet.tag)
    expect fleet.standing("plate") == "passed_on to ann"
  })
}
