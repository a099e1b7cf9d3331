// A pending line that gives way to another for its crossing says so, whatever held it before.
import json
import keys
import tasks
import server/scenarios
import ./scenes {
  Fleet, SentLine, at, feb, feb_moment, fleet_with, plate_toll, session, small_fleet, tag_toll,
  tick, toll, unmark_duplicates, with_server,
}

with scenarios, Keys, keys.KeyChecks = scenes.test_keys()

fn Fleet.is_duplicate(self, reference: Str, of: Str) -> Bool {
  @standing(reference) == "pending duplicate"
    and @line(reference).standing.duplicate_of == @line(of).id
}

test "a plate's line that was already held becomes the duplicate of the tag's, and stays so" {
  with_server(() => {
    fleet = small_fleet()
    _ = fleet.cy.load([plate_toll("plate", "10T17:50")])
    _ = fleet.cy.load([tag_toll("tag", "10T17:50")])
    expect fleet.standing("tag") == "pending near_handover" and fleet.is_duplicate("plate", "tag")
    expect fleet.pass_on("tag", fleet.anns).status() == 200 and fleet.is_duplicate("plate", "tag")
    id = fleet.dispute(fleet.ann, "tag").int_at("id")
    expect fleet.is_duplicate("plate", "tag")
    expect fleet.cy.rule_on(id, "uphold").status() == 200 and fleet.is_duplicate("plate", "tag")
    expect fleet.ann.owes() == 0
  })
}

test "a tag's line becomes the duplicate when a clerk passes the plate's on" {
  statements: List<List<SentLine>> = if each(true, false) {
    [[plate_toll("plate", "10T17:50")], [tag_toll("tag", "10T17:50")]]
  } else {
    [[plate_toll("plate", "10T17:50"), tag_toll("tag", "10T17:50")]]
  }

  with_server(() => {
    fleet = small_fleet()
    for lines in statements { _ = fleet.cy.load(lines) }
    expect fleet.pass_on("plate", fleet.anns).status() == 200 and fleet.ann.owes() == 4.50
    expect fleet.is_duplicate("tag", "plate")
  })
}

// ## Every way to lose its place

// What happens to the plate's line, which the tag's then gives way to.
type Change =
  | absorbed
  | written_off
  | shared
  | freed_by_a_refund
  | freed_by_a_link
  | signed_for
  | disputed_once_refunded
  | let_off_and_absorbed_again
  | let_off_on_this_car

// The tag's session runs across the handover, and costs too much to be written off.
fn Fleet.make(self, change: Change) {
  (cy, ann, tags) = (@cy, @ann, session("tag"))
  var plates = SentLine { ..tags, reference: "plate", identifier: "plate:AB123", amount: 4 }
  if change != :shared { plates.ends_at = feb("10T17:40") }
  if change is :disputed_once_refunded | :let_off_and_absorbed_again | :let_off_on_this_car {
    _ = cy.load([plates])
    _ = @pass_on("plate", @anns)
    if change != :let_off_on_this_car { _ = cy.load([plates.refund("all of plate", 4)]) }
    if change != :disputed_once_refunded {
      _ = cy.rule_on(@dispute(ann, "plate").int_at("id"), "uphold")
      _ = @pass_on("plate", @anns)
    }

    if change == :let_off_on_this_car { _ = cy.delete_fitting(@plate) }
  }

  _ = cy.load([tags, tags.refund("part of tag", 1), plates])
  if change == :signed_for { _ = cy.load([tags.refund("rest of tag", 19)]) }
  if change is :freed_by_a_refund | :freed_by_a_link {
    _ = ann.sign(@anns, "return", feb("10T18:00"))
  }

  if change == :freed_by_a_link {
    _ = cy.load([SentLine { ..tags.refund("rest of tag", 19), refund_of: none }])
  }

  expect @standing("tag") == "pending near_handover"
  reply = match change {
    :absorbed | :let_off_and_absorbed_again | :let_off_on_this_car => @absorb("plate")
    :written_off => cy.write_off()
    :shared => @share("plate")
    :freed_by_a_refund => cy.load([tags.refund("rest of tag", 19)])
    :freed_by_a_link => @link("rest of tag", "tag")
    :signed_for => ann.sign(@anns, "return", feb("10T18:00"))
    :disputed_once_refunded => @dispute(ann, "plate")
  }

  expect reply.status() is 200 | 201
}

test "a held line and its refunds say that it's a duplicate, however it lost its place" {
  change = each(Change.all)
  with_server(() => {
    fleet = fleet_with(signs_returns: false)
    fleet.make(change)
    expect fleet.is_duplicate("tag", "plate") and fleet.is_duplicate("part of tag", "plate")
  })
}

test "a held line is marked when its original comes to the car, however far apart they start" {
  // Both are held. One is running when the tag's begins, and one begins long after the tag has
  // gone.
  (since, until) = each(("10T05:00", "10T11:30"), ("10T15:00", "10T19:00"))
  (is_fitted_first, is_absorbed) = (each(true, false), each(true, false))
  with_server(() => {
    fleet = small_fleet()
    body = json.object().put("car_id", fleet.car).put("identifier", "tag:T2")
    fitting = body.put("fitted_at", feb("10T11:00")).put("removed_at", feb("10T12:00")).finish()
    _ = fleet.cy.load([
      SentLine {
        ..session("plate"),
        identifier: "plate:AB123",
        starts_at: feb(since),
        ends_at: feb(until),
      },
    ])
    if is_fitted_first { _ = fleet.cy.client.post("/fittings", fitting) }
    _ = fleet.cy.load([
      SentLine {
        ..session("tag"),
        identifier: "tag:T2",
        starts_at: feb("10T11:20"),
        ends_at: feb("10T16:00"),
      },
    ])
    if is_absorbed { _ = fleet.absorb("tag") }
    if not is_fitted_first { _ = fleet.cy.client.post("/fittings", fitting) }
    expect fleet.is_duplicate("plate", "tag")
  })
}

test "a held line is marked up to the very edge of the window, and no further" {
  (offset, is_one) = each((-5m, true), (5m, true), (-5m - tick, false), (5m + tick, false))
  with_server(() => {
    fleet = small_fleet()
    _ = fleet.cy.load([
      SentLine { reference: "plate", starts_at: "{feb_moment("10T18:00") + offset}" },
    ])
    _ = fleet.cy.load([tag_toll("tag", "10T18:00")])
    expect fleet.standing("plate")
      == if is_one { "pending duplicate" } else { "pending near_handover" }
  })
}

test "a line whose approval has ended still waits for a clerk after it has been a duplicate" {
  with_server(() => {
    fleet = small_fleet()
    tags = tag_toll("tag", "10T12:00")
    _ = fleet.cy.load([toll("plate", "10T12:00")])
    _ = fleet.pass_on("plate", fleet.anns)
    for end in ["10T12:05", "10T16:00"] { _ = fleet.cy.record_removal(fleet.plate, feb(end)) }

    _ = fleet.cy.load([tags])
    expect fleet.is_duplicate("plate", "tag")
    _ = fleet.cy.load([tags.refund("r", 3)])
    expect fleet.standing("plate") == "pending approval_ended" and fleet.ann.owes() == 0
  })
}

test "a hold from an older build is mended when the other line next changes" {
  with_server(() => {
    fleet = small_fleet()
    _ = fleet.cy.load([plate_toll("plate", "10T17:50"), tag_toll("tag", "10T17:50")])
    unmark_duplicates()
    reply = if each(true, false) {
      fleet.pass_on("tag", fleet.anns)
    } else {
      fleet.cy.write_off(up_to: 3)
    }

    expect reply.status() == 200 and fleet.is_duplicate("plate", "tag")
  })
}

test "when a line is absorbed as its twin is loaded, the twin ends up as its duplicate" {
  with_server(() => {
    fleet = small_fleet()
    _ = fleet.cy.load([plate_toll("plate", "10T17:50")])
    statuses = simulate(only: [], () => tasks.map_index(2, i => {
      if i == 0 {
        fleet.absorb("plate").status()
      } else {
        fleet.cy.load([tag_toll("tag", "10T17:50")]).status()
      }
    }))

    expect statuses == [200, 201] and fleet.is_duplicate("tag", "plate")
  })
}
