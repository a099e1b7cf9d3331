// Double billings: one crossing that's billed twice is charged once. facts.tests has the edges of
// the search for a line's neighbors, and sharing.tests has what's special to a shared line.
import json
import keys
import tasks
import server/scenarios { kill, start }
import ./lines { Money }
import ./papers { Papers }
import ./scenes {
  Fleet, SentLine, feb, feb_moment, fleet_with, parking, plate_toll, refund,
  rule_broken_by_charging, session, small_fleet, tag_toll, tick, toll, unmark_duplicates,
  with_server, with_settings,
}
import ./shown { Line }

with scenarios, Keys, keys.KeyChecks = scenes.test_keys()

// ## Which lines are one crossing

test "of one crossing on one statement, the driver pays the tag's line, whichever comes first" {
  with_server(() => {
    fleet = small_fleet()
    pair = [
      toll("plate", "10T12:05"),
      SentLine { ..tag_toll("tag", "10T12:00"), place: "NORTH-BRIDGE" },
    ]
    _ = fleet.cy.load(each(pair, pair.reversed()))
    expect fleet.standing("plate") == "pending duplicate" and fleet.ann.owes() == 3
    expect fleet.line("plate").standing.duplicate_of == fleet.line("tag").id
  })
}

test "a later line is held even if another issuer names the place its own way" {
  with_server(() => {
    fleet = small_fleet()
    _ = fleet.cy.load([toll("plate", "10T12:00")])
    _ = fleet.cy.load([SentLine { ..tag_toll("tag", "10T12:01"), place: "NB-2" }], "Tags")
    _ = fleet.cy.load([toll("again", "10T12:00")], "Bridges Inc")
    expect fleet.standing("tag") == "pending duplicate"
    expect fleet.standing("again") == "pending duplicate"
    expect fleet.ann.owes() == 4.50
  })
}

test "lines that differ in time, place, kind or car are all passed on" {
  with_server(() => {
    fleet = small_fleet()
    blue = fleet.cy.add_car("blue")
    _ = fleet.cy.fit(blue, "tag:T2")
    _ = fleet.cy.rent_out(blue, fleet.bo, feb("10T06:00"), feb("10T18:00"))
    loaded = fleet.cy.load([
      toll("first", "10T12:00"),
      toll("back again", "10T11:58"),
      tag_toll("later", "10T12:06"),
      SentLine { ..tag_toll("elsewhere", "10T12:02"), place: "South Tunnel" },
      SentLine { ..tag_toll("parked", "10T12:00"), kind: "parking", ends_at: feb("10T12:00") },
      SentLine { ..tag_toll("another car", "10T12:00"), identifier: "tag:T2" },
    ])
    expect loaded.int_at("passed_on") == 6
  })
}

test "one issuer's two names for a place are one crossing for a minute" {
  (after, is_held) = each((0s, true), (60s, true), (61s, false))
  with_server(() => {
    fleet = small_fleet()
    starts_at = "{feb_moment("10T12:00") + after}"
    _ = fleet.cy.load([
      tag_toll("tag", "10T12:00"),
      SentLine { reference: "plate", starts_at, place: "North Bridge (video)" },
    ])
    expect fleet.standing("plate") == if is_held { "pending duplicate" } else { "passed_on to ann" }
    expect fleet.ann.owes() == if is_held { 3 } else { 7.50 }
  })
}

test "two issuers' lines for one plate are one crossing for a minute" {
  (issuer, after, is_held) = each(("Tags", 4s, true), ("Tags", 61s, false), ("Bridges", 4s, false))
  with_server(() => {
    fleet = small_fleet()
    _ = fleet.cy.load([toll("first", "10T12:00")])
    starts_at = "{feb_moment("10T12:00") + after}"
    _ = fleet.cy.load([SentLine { reference: "next", starts_at }], issuer)
    expect fleet.standing("next") == if is_held { "pending duplicate" } else { "passed_on to ann" }
    expect fleet.ann.owes() == if is_held { 4.50 } else { 9 }
  })
}

test "a plate's session and a tag's are one if they overlap" {
  (since, is_held) = each(("10T10:06", true), ("10T12:00", false))
  with_server(() => {
    fleet = small_fleet()
    _ = fleet.cy.load([
      parking("tag", "10T10:00", "10T12:00", 8),
      SentLine { ..parking("plate", since, "10T13:00", 9), identifier: "plate:AB123" },
    ])
    expect fleet.standing("plate") == if is_held { "pending duplicate" } else { "passed_on to ann" }
    expect fleet.ann.owes() == if is_held { 8 } else { 17 }
  })
}

test "when the plate's and the tag's statements are loaded at once, the driver pays one" {
  with_server(() => {
    fleet = small_fleet()
    sent = [toll("plate", "10T12:00"), tag_toll("tag", "10T12:00")]
    passed_on = simulate(only: [], () => {
      tasks.map_index(2, i => fleet.cy.load([sent[i]], "issuer {i}").int_at("passed_on"))
    })

    expect passed_on.sorted() == [0, 1]
  })
}

// Pairs of lines, four hours from the next pair, whose starts are at each edge that a rule has.
fn pairs_at_the_edges(second: SentLine, window: Duration) -> List<(SentLine, SentLine)> {
  var pairs = List<(SentLine, SentLine)>()
  for edge in [0s, 1m, window, 1h - tick] {
    for offset in [edge, edge + tick, -edge, -edge - tick] {
      for (one, other) in [(0s, 0s), (1h, 1h), (1h, 0s), (0s, 1h)] {
        (n, at) = (pairs.size, feb_moment("12T04:00") + 4h * pairs.size)
        pairs.push(
          (
            SentLine { reference: "first {n}", starts_at: "{at}", ends_at: "{at + one}" },
            SentLine {
              ..second,
              reference: "second {n}",
              starts_at: "{at + offset}",
              ends_at: "{at + offset + other}",
            },
          )
        )
      }
    }
  }

  pairs
}

test "a second line is held, and the database won't charge it, just when it's the same crossing" {
  set_time_limit(5m)
  (window, issuer) = (each(30s, 5m), each("Bridges", "Tags"))
  second = SentLine {
    ..tag_toll("second", "10T12:00"),
    identifier: each("plate:AB123", "tag:T1"),
    place: each("north-bridge", "South Tunnel"),
  }

  with_settings(["DUPLICATE_WINDOW={window}"], () => {
    (fleet, pairs) = (small_fleet(), pairs_at_the_edges(second, window))
    rental = fleet.cy.rent_out(fleet.car, fleet.ann, feb("12T00:00"), feb("28T00:00"))
    _ = fleet.cy.load(pairs.map(pair => pair.0))
    _ = fleet.cy.load(pairs.map(pair => pair.1), issuer)
    all = json.decode<List<Line>>(fleet.cy.client.get("/lines?limit=200").json_at("items"))
    for n in 0..pairs.size {
      (first, later) = (all[n], all[pairs.size + n])
      if Papers { margin: 15m, window }.is_one_crossing(first.details, later.details) {
        expect later.standing.duplicate_of == first.id
        expect rule_broken_by_charging(later.details.reference, rental) == "charged_once"
      } else {
        expect later.standing.status == :passed_on
      }
    }
  })
}

// ## The database's own rule

test "the database refuses to charge for a crossing a second time" {
  with_settings(["DUPLICATE_WINDOW=20m"], () => {
    fleet = small_fleet()
    _ = fleet.cy.load([toll("first", "10T17:40"), refund("part", "first", 4.49)])
    (second, issuer, rental) = each(
      (SentLine { ..tag_toll("second", "10T17:20"), place: "north-bridge" }, "Bridges", fleet.anns),
      (SentLine { ..tag_toll("second", "10T17:40"), place: "NB-2" }, "Tags", fleet.anns),
      (toll("second", "10T17:40"), "Bridges Inc", fleet.anns),
      (tag_toll("second", "10T18:00"), "Bridges", fleet.bos),
    )
    _ = fleet.cy.load([second], issuer)
    expect rule_broken_by_charging("second", rental) == "charged_once"
  })
}

test "the database doesn't take different places for one, in any script" {
  with_server(() => {
    fleet = small_fleet()
    (one, other) = each(("東橋", "西橋"), ("Pont é", "Pont è"), ("e\u{301}", "e-\u{301}"))
    loaded = fleet.cy.load([
      SentLine { ..toll("plate", "10T12:00"), place: one },
      SentLine { ..tag_toll("tag", "10T12:02"), place: other },
    ])
    expect loaded.int_at("passed_on") == 2
  })
}

// ## When the paperwork or the window changes

test "a duplicate is spotted when its tag is only recorded later, and freed if that was wrong" {
  with_server(() => {
    fleet = small_fleet()
    _ = fleet.cy.load([
      toll("plate", "10T12:00"),
      SentLine { ..tag_toll("tag", "10T12:00"), identifier: "tag:T2" },
    ])
    id = fleet.cy.fit(fleet.car, "tag:T2").int_at("id")
    expect fleet.standing("tag") == "pending duplicate"

    _ = fleet.cy.load([
      toll("second plate", "10T14:00"),
      SentLine { ..tag_toll("second tag", "10T14:00"), identifier: "tag:T2" },
    ])
    _ = fleet.cy.delete_fitting(id)
    expect fleet.standing("second plate") == "passed_on to ann" and fleet.ann.owes() == 9
  })
}

test "a duplicate is freed when its original leaves the car, even if the window is the wider" {
  with_settings(["HANDOVER_MARGIN=1m"], () => {
    fleet = small_fleet()
    id = fleet.cy.fit(fleet.car, "tag:T2").int_at("id")
    tag = SentLine { ..tag_toll("tag", "10T12:04"), identifier: "tag:T2" }
    _ = fleet.cy.load([toll("plate", "10T12:00"), tag])
    _ = fleet.cy.record_removal(id, feb("10T12:03"))
    expect fleet.standing("plate") == "passed_on to ann"
  })
}

test "two lines don't hold each other up when the one that was charged is credited" {
  with_server(() => {
    fleet = small_fleet()
    id = fleet.cy.fit(fleet.car, "plate:CD456").int_at("id")
    parked = SentLine { ..toll("plate", "10T08:00"), kind: "parking", ends_at: feb("10T16:00") }
    _ = fleet.cy.load([SentLine { ..parked, identifier: "plate:CD456" }])
    _ = fleet.cy.load([
      SentLine { ..parked, reference: "tag", identifier: "tag:T1", ends_at: feb("10T10:00") },
    ])
    _ = fleet.cy.record_removal(id, feb("10T12:00"))
    expect fleet.standing("plate") == "pending duplicate"
    expect fleet.standing("tag") == "passed_on to ann"
  })
}

test "two lines on each side of a handover don't hold each other up when a rental is canceled" {
  with_settings(["HANDOVER_MARGIN=1m"], () => {
    fleet = small_fleet()
    _ = fleet.cy.load([toll("plate", "10T18:02")])
    _ = fleet.cy.load([tag_toll("tag", "10T17:58")])
    _ = fleet.cy.client.post("/rentals/{fleet.bos}/cancel", "")
    expect fleet.standing("plate") == "pending duplicate"
    expect fleet.standing("tag") == "passed_on to ann"
  })
}

test "a wider window doesn't upset lines that were passed on under a narrower one" {
  with_server(() => {
    fleet = small_fleet()
    _ = fleet.cy.load([toll("plate", "10T12:00"), tag_toll("tag", "10T12:10")])
    kill()
    start(["DUPLICATE_WINDOW=20m"])
    expect fleet.cy.load([refund("r", "plate", 1), toll("late", "10T12:20")]).status() == 201
    expect fleet.ann.sign(fleet.anns, "return", feb("10T18:00")).status() == 200
    expect fleet.cy.fit(fleet.car, "tag:T2").status() == 201
    expect fleet.standing("late") == "pending duplicate" and fleet.ann.owes() == 6.50
  })
}

// A window of nothing lets the pair through, as the program did before it knew such pairs.
test "a pair that's already on a bill stays there, and can be disputed and refunded" {
  with_settings(["DUPLICATE_WINDOW=0s"], () => {
    fleet = small_fleet()
    (cy, ann) = (fleet.cy, fleet.ann)
    _ = cy.load([toll("first", "10T12:00")])
    _ = cy.load([toll("next", "10T12:01")], "Tags")
    kill()
    start(["DUPLICATE_WINDOW=5m"])
    expect cy.record_removal(fleet.plate, feb("10T13:00")).status() == 200
    expect cy.load([refund("r", "first", 1)]).status() == 201 and ann.owes() == 8

    id = fleet.dispute(ann, "next").int_at("id")
    expect cy.rule_on(id, "reject").text_at("code") == "duplicate"
    expect cy.rule_on(id, "uphold").status() == 200 and ann.owes() == 3.50
  })
}

// ## What a clerk may do

test "a clerk can swap a pair of duplicates, and has to say so to charge both" {
  with_server(() => {
    fleet = small_fleet()
    _ = fleet.cy.load([toll("plate", "10T12:00")])
    _ = fleet.cy.load([tag_toll("tag", "10T12:00")])
    expect fleet.pass_on("tag", fleet.anns).text_at("code") == "duplicate"
    _ = fleet.absorb("plate")
    expect fleet.pass_on("tag", fleet.anns).status() == 200 and fleet.ann.owes() == 3
    expect fleet.pass_on("plate", fleet.anns, true).status() == 200 and fleet.ann.owes() == 7.50
  })
}

test "when both lines for one crossing are passed on at once, only one is" {
  with_server(() => {
    fleet = small_fleet()
    _ = fleet.cy.load([toll("0", "10T17:55"), tag_toll("1", "10T17:55")])
    statuses =
      simulate(only: [], () => tasks.map_index(2, i => fleet.pass_on("{i}", fleet.anns).status()))
    expect statuses.sorted() == [200, 409]
  })
}

test "rejecting a dispute charges a crossing again only if the clerk says that it's separate" {
  with_server(() => {
    fleet = small_fleet()
    _ = fleet.cy.load([toll("plate", "10T12:00"), tag_toll("tag", "10T12:00")])
    _ = fleet.pass_on("plate", fleet.anns, true)
    id = fleet.dispute(fleet.ann, "tag").int_at("id")
    expect fleet.cy.rule_on(id, "reject").text_at("code") == "duplicate"
    expect fleet.cy.rule_on(id, "reject", true).status() == 200 and fleet.ann.owes() == 7.50

    evidence = fleet.cy.client.get("/lines/{fleet.line("tag").id}/evidence")
    expect evidence.text_at("decisions.0.action") == "pass_on_as_separate"
  })
}

// ## A held line that comes to give way
// It says so, whatever held it before. A toll at 17:50 is held, being close to Ann's handover to
// Bo.

fn Fleet.is_duplicate(self, reference: Str, of: Str) -> Bool {
  @standing(reference) == "pending duplicate"
    and @line(reference).standing.duplicate_of == @line(of).id
}

test "a plate's line that was already held becomes the duplicate of the tag's, and stays so" {
  with_server(() => {
    fleet = small_fleet()
    _ = fleet.cy.load([plate_toll("plate", "10T17:50")])
    _ = fleet.cy.load([tag_toll("tag", "10T17:50")])
    expect fleet.standing("tag") == "pending near_handover" and fleet.is_duplicate("plate", "tag")
    expect fleet.pass_on("tag", fleet.anns).status() == 200 and fleet.is_duplicate("plate", "tag")
    id = fleet.dispute(fleet.ann, "tag").int_at("id")
    expect fleet.is_duplicate("plate", "tag")
    expect fleet.cy.rule_on(id, "uphold").status() == 200 and fleet.is_duplicate("plate", "tag")
    expect fleet.ann.owes() == 0
  })
}

test "a tag's line becomes the duplicate when a clerk passes the plate's on" {
  statements: List<List<SentLine>> = if each(true, false) {
    [[plate_toll("plate", "10T17:50")], [tag_toll("tag", "10T17:50")]]
  } else {
    [[plate_toll("plate", "10T17:50"), tag_toll("tag", "10T17:50")]]
  }

  with_server(() => {
    fleet = small_fleet()
    for lines in statements { _ = fleet.cy.load(lines) }
    expect fleet.pass_on("plate", fleet.anns).status() == 200 and fleet.ann.owes() == 4.50
    expect fleet.is_duplicate("tag", "plate")
  })
}

// What happens to the plate's line, which the tag's then gives way to.
type Change =
  | absorbed
  | written_off
  | shared
  | freed_by_a_refund
  | freed_by_a_link
  | signed_for
  | disputed_once_refunded
  | let_off_and_absorbed_again
  | let_off_on_this_car

// The tag's session runs across the handover, and costs too much to be written off.
fn Fleet.make(self, change: Change) {
  (cy, ann, tags) = (@cy, @ann, session("tag"))
  var plates = SentLine { ..tags, reference: "plate", identifier: "plate:AB123", amount: 4 }
  if change != :shared { plates.ends_at = feb("10T17:40") }
  if change is :disputed_once_refunded | :let_off_and_absorbed_again | :let_off_on_this_car {
    _ = cy.load([plates])
    _ = @pass_on("plate", @anns)
    if change != :let_off_on_this_car { _ = cy.load([plates.refund("all of plate", 4)]) }
    if change != :disputed_once_refunded {
      _ = cy.rule_on(@dispute(ann, "plate").int_at("id"), "uphold")
      _ = @pass_on("plate", @anns)
    }

    if change == :let_off_on_this_car { _ = cy.delete_fitting(@plate) }
  }

  _ = cy.load([tags, tags.refund("part of tag", 1), plates])
  if change == :signed_for { _ = cy.load([tags.refund("rest of tag", 19)]) }
  if change is :freed_by_a_refund | :freed_by_a_link {
    _ = ann.sign(@anns, "return", feb("10T18:00"))
  }

  if change == :freed_by_a_link {
    _ = cy.load([SentLine { ..tags.refund("rest of tag", 19), refund_of: none }])
  }

  expect @standing("tag") == "pending near_handover"
  reply = match change {
    :absorbed | :let_off_and_absorbed_again | :let_off_on_this_car => @absorb("plate")
    :written_off => cy.write_off()
    :shared => @share("plate")
    :freed_by_a_refund => cy.load([tags.refund("rest of tag", 19)])
    :freed_by_a_link => @link("rest of tag", "tag")
    :signed_for => ann.sign(@anns, "return", feb("10T18:00"))
    :disputed_once_refunded => @dispute(ann, "plate")
  }

  expect reply.status() is 200 | 201
}

test "a held line and its refunds say that it's a duplicate, however it lost its place" {
  change = each(Change.all)
  with_server(() => {
    fleet = fleet_with(signs_returns: false)
    fleet.make(change)
    expect fleet.is_duplicate("tag", "plate") and fleet.is_duplicate("part of tag", "plate")
  })
}

test "a held line is marked when its original comes to the car, however far apart they start" {
  // Both are held. One is running when the tag's begins, and one begins long after the tag has
  // gone.
  (since, until) = each(("10T05:00", "10T11:30"), ("10T15:00", "10T19:00"))
  (is_fitted_first, is_absorbed) = (each(true, false), each(true, false))
  with_server(() => {
    fleet = small_fleet()
    body = json.object().put("car_id", fleet.car).put("identifier", "tag:T2")
    fitting = body.put("fitted_at", feb("10T11:00")).put("removed_at", feb("10T12:00")).finish()
    _ = fleet.cy.load([
      SentLine {
        ..session("plate"),
        identifier: "plate:AB123",
        starts_at: feb(since),
        ends_at: feb(until),
      },
    ])
    if is_fitted_first { _ = fleet.cy.client.post("/fittings", fitting) }
    _ = fleet.cy.load([
      SentLine {
        ..session("tag"),
        identifier: "tag:T2",
        starts_at: feb("10T11:20"),
        ends_at: feb("10T16:00"),
      },
    ])
    if is_absorbed { _ = fleet.absorb("tag") }
    if not is_fitted_first { _ = fleet.cy.client.post("/fittings", fitting) }
    expect fleet.is_duplicate("plate", "tag")
  })
}

test "a held line is marked up to the very edge of the window, and no further" {
  (offset, is_one) = each((-5m, true), (5m, true), (-5m - tick, false), (5m + tick, false))
  with_server(() => {
    fleet = small_fleet()
    _ = fleet.cy.load([
      SentLine { reference: "plate", starts_at: "{feb_moment("10T18:00") + offset}" },
    ])
    _ = fleet.cy.load([tag_toll("tag", "10T18:00")])
    expect fleet.standing("plate")
      == if is_one { "pending duplicate" } else { "pending near_handover" }
  })
}

test "a line whose approval has ended still waits for a clerk after it has been a duplicate" {
  with_server(() => {
    fleet = small_fleet()
    tags = tag_toll("tag", "10T12:00")
    _ = fleet.cy.load([toll("plate", "10T12:00")])
    _ = fleet.pass_on("plate", fleet.anns)
    for end in ["10T12:05", "10T16:00"] { _ = fleet.cy.record_removal(fleet.plate, feb(end)) }

    _ = fleet.cy.load([tags])
    expect fleet.is_duplicate("plate", "tag")
    _ = fleet.cy.load([tags.refund("r", 3)])
    expect fleet.standing("plate") == "pending approval_ended" and fleet.ann.owes() == 0
  })
}

test "a hold from an older build is mended when the other line next changes" {
  with_server(() => {
    fleet = small_fleet()
    _ = fleet.cy.load([plate_toll("plate", "10T17:50"), tag_toll("tag", "10T17:50")])
    unmark_duplicates()
    reply = if each(true, false) {
      fleet.pass_on("tag", fleet.anns)
    } else {
      fleet.cy.write_off(up_to: 3)
    }

    expect reply.status() == 200 and fleet.is_duplicate("plate", "tag")
  })
}

test "when a line is absorbed as its twin is loaded, the twin ends up as its duplicate" {
  with_server(() => {
    fleet = small_fleet()
    _ = fleet.cy.load([plate_toll("plate", "10T17:50")])
    statuses = simulate(only: [], () => tasks.map_index(2, i => {
      if i == 0 {
        fleet.absorb("plate").status()
      } else {
        fleet.cy.load([tag_toll("tag", "10T17:50")]).status()
      }
    }))

    expect statuses == [200, 201] and fleet.is_duplicate("tag", "plate")
  })
}

// ## Refunds, and charges for 0.00

test "the driver pays for a crossing once, whichever of its two lines is refunded" {
  with_server(() => {
    fleet = small_fleet()
    _ = fleet.cy.load([toll("plate", "10T12:00")])
    _ = fleet.cy.load([tag_toll("tag", "10T12:00")])
    if each(true, false) {
      _ = fleet.cy.load([tag_toll("tag", "10T23:00").refund("r", 3)])
      expect fleet.standing("r") == "pending duplicate" and fleet.ann.owes() == 4.50
    } else {
      _ = fleet.cy.load([refund("part", "plate", 4)])
      expect fleet.standing("tag") == "pending duplicate"
      _ = fleet.cy.load([refund("rest", "plate", 0.50)])
      expect fleet.standing("tag") == "passed_on to ann" and fleet.ann.owes() == 3
    }
  })
}

fn free_toll() -> SentLine { SentLine { ..tag_toll("tag", "10T12:00"), amount: 0 } }

test "a free crossing isn't charged at the plate's price" {
  with_server(() => {
    fleet = small_fleet()
    if each(true, false) { _ = fleet.cy.load([free_toll()]) }
    _ = fleet.cy.load([free_toll(), plate_toll("plate", "10T12:00")])
    expect fleet.standing("tag") == "passed_on to ann" and fleet.ann.owes() == 0
    expect fleet.line("plate").standing.duplicate_of == fleet.line("tag").id
    refusal = fleet.pass_on("plate", fleet.anns)
    expect refusal.status() == 409 and refusal.text_at("code") == "duplicate"
    expect fleet.pass_on("plate", fleet.anns, true).status() == 200 and fleet.ann.owes() == 4.50
  })
}

test "a charge of any amount holds up its duplicate until refunds have left nothing of it" {
  amounts: List<Money> = [0, 0.01, 3]
  (amount, refunded) = (amounts[each(0..3)], amounts[each(0..3)])
  with_server(() => {
    fleet = small_fleet()
    _ = fleet.cy.load([SentLine { ..free_toll(), amount }, plate_toll("plate", "10T12:00")])
    if refunded > 0 {
      _ = fleet.cy.load([SentLine { ..free_toll(), reference: "r", amount: -refunded }])
      expect fleet.link("r", "tag").status() == 200
    }

    if refunded > 0 and refunded >= amount {
      expect fleet.standing("plate") == "passed_on to ann"
    } else {
      expect fleet.standing("plate") == "pending duplicate"
      expect fleet.pass_on("plate", fleet.anns).text_at("code") == "duplicate"
      expect rule_broken_by_charging("plate", fleet.anns) == "charged_once"
    }
  })
}

test "a clerk may absorb a refund of a free crossing, which still holds up its duplicate" {
  with_server(() => {
    fleet = small_fleet()
    _ = fleet.cy.load([free_toll(), plate_toll("plate", "10T12:00")])
    _ = fleet.cy.load([free_toll().refund("r", 1)])
    expect fleet.standing("r") == "pending exceeds_charge"
    expect fleet.absorb("r").status() == 200
    expect fleet.is_duplicate("plate", "tag") and fleet.ann.owes() == 0
  })
}

test "a mistyped toll's right line keeps its place only if it comes with the refund" {
  with_server(() => {
    fleet = small_fleet()
    right = tag_toll("right", "10T12:00")
    mistyped = SentLine { ..right, reference: "mistyped", amount: 30 }
    _ = fleet.cy.load([mistyped, plate_toll("plate", "10T12:00")])
    expect fleet.is_duplicate("plate", "mistyped")
    if each(true, false) {
      _ = fleet.cy.load([mistyped.refund("r", 30), right])
      expect fleet.ann.owes() == 3 and fleet.is_duplicate("plate", "right")
    } else {
      for line in [mistyped.refund("r", 30), right] { _ = fleet.cy.load([line]) }
      expect fleet.ann.owes() == 4.50 and fleet.is_duplicate("right", "plate")
    }
  })
}

// ## Copies
// A statement that's loaded again under another name for its issuer mustn't undo a refund.

fn original() -> SentLine { tag_toll("A1", "10T12:00") }

test "refunding a line doesn't free its copy, until a clerk passes that on" {
  is_refunded_first = each(false, true)
  with_server(() => {
    fleet = small_fleet()
    cy = fleet.cy
    _ = cy.load([original()])
    if is_refunded_first { _ = cy.load([original().refund("R1", 3)]) }
    _ = cy.load([original()], "Bridges Inc")
    _ = cy.load([original().refund("R1", 3)])
    second = fleet.lines().first_where(line => line.details.issuer == "BRIDGESINC")
      else panic("it was loaded")
    expect second.standing.duplicate_of == fleet.line("A1").id and fleet.ann.owes() == 0

    body = json.object().put("rental_id", fleet.anns).put("note", "It's still due").finish()
    expect cy.client.post("/lines/{second.id}/pass-on", body).status() == 200
    expect fleet.ann.owes() == 3
  })
}

test "every copy is held as the duplicate of the first line, when that's refunded" {
  with_server(() => {
    fleet = small_fleet()
    for issuer in ["Bridges", "Bridges Inc", "Bridges Ltd"] {
      _ = fleet.cy.load([original()], issuer)
    }

    _ = fleet.cy.load([original().refund("R1", 3)])
    all = fleet.lines()
    for held in all[1..3] {
      expect held.standing.hold == :duplicate and held.standing.duplicate_of == all[0].id
    }

    expect fleet.ann.owes() == 0
  })
}

test "a duplicate under another reference is freed by a refund" {
  with_server(() => {
    fleet = small_fleet()
    _ = fleet.cy.load([original()])
    _ = fleet.cy.load([SentLine { ..original(), reference: "B1" }], "Bridges Inc")
    _ = fleet.cy.load([original().refund("R1", 3)])
    expect fleet.standing("B1") == "passed_on to ann" and fleet.ann.owes() == 3
  })
}

// How the second line differs from the first, other than in its issuer.
table Difference | is_copy: Bool {
  nothing        | true
  place          | true
  end            | true
  reference      | false
  kind           | false
  identifier     | false
  start          | false
  amount         | false
}

fn Difference.line(self) -> SentLine {
  match self {
    :nothing => original()
    :place => SentLine { ..original(), place: "NB-2" }
    :end => SentLine { ..original(), ends_at: feb("10T12:01") }
    :reference => SentLine { ..original(), reference: "a1" }
    :kind => SentLine { ..original(), kind: "parking", ends_at: feb("10T12:00") }
    :identifier => SentLine { ..original(), identifier: "plate:AB123" }
    :start => SentLine { ..original(), starts_at: "{feb_moment("10T12:00") + tick}" }
    :amount => SentLine { ..original(), amount: 3.01 }
  }
}

test "a refunded line holds up just its copies, wherever it stands and however they're matched" {
  (difference, is_absorbed, is_refunded_first) =
    (each(Difference.all), each(false, true), each(false, true))
  with_server(() => {
    fleet = fleet_with(signs_returns: false)
    (cy, second) = (fleet.cy, difference.line())
    _ = cy.load([original()])
    if is_absorbed { _ = fleet.absorb("A1") }
    if is_refunded_first { _ = cy.load([original().refund("R1", 3)]) }
    _ = cy.load([second], "Bridges Inc")
    _ = cy.load([original().refund("R1", 3)])
    _ = fleet.ann.sign(fleet.anns, "return", feb("10T18:00"))
    expect fleet.ann.owes() == if difference.is_copy { 0 } else { second.amount }
  })
}

test "refunding the copy leaves the first line to be passed on, even if the copy had its place" {
  with_server(() => {
    fleet = fleet_with(signs_returns: false)
    for issuer in ["Bridges", "Bridges Inc"] { _ = fleet.cy.load([original()], issuer) }
    _ = fleet.cy.client.post("/lines/2/absorb", `{"note":"It was loaded twice"}`)
    _ = fleet.ann.sign(fleet.anns, "return", feb("10T18:00"))
    expect fleet.standing("A1") == "pending duplicate"
    _ = fleet.cy.load([original().refund("R1", 3)], "Bridges Inc")
    expect fleet.standing("A1") == "passed_on to ann" and fleet.ann.owes() == 3
  })
}

test "a copy that's held still keeps its place against the plate's line" {
  with_server(() => {
    fleet = small_fleet()
    _ = fleet.cy.load([original(), toll("plate", "10T12:00")])
    _ = fleet.cy.load([original()], "Bridges Inc")
    _ = fleet.cy.load([original().refund("R1", 3)])
    expect fleet.line("plate").standing.duplicate_of?.value == 3 and fleet.ann.owes() == 0
  })
}

// ## Lines that are disputed or were let off

test "a driver who wins a dispute isn't charged its duplicate when the issuer refunds it" {
  with_server(() => {
    fleet = small_fleet()
    _ = fleet.cy.load([tag_toll("tag", "10T12:00"), plate_toll("plate", "10T12:00")])
    _ = fleet.cy.rule_on(fleet.dispute(fleet.ann, "tag").int_at("id"), "uphold")
    _ = fleet.cy.load([tag_toll("tag", "10T23:00").refund("r", 3)])
    expect fleet.standing("plate") == "pending duplicate" and fleet.ann.owes() == 0
    expect fleet.pass_on("plate", fleet.anns).status() == 200 and fleet.ann.owes() == 4.50
  })
}

type Event = load_duplicate | refund | uphold | reject

test "a disputed crossing is charged only once a clerk says so, whatever happens first" {
  ruling = each(Event.uphold, :reject)
  (first, second) = (each(0..3), each(0..2))
  var left = List<Event>()
  left.extend([:load_duplicate, :refund, ruling])
  events = [left.remove(first), left.remove(second), left.remove(0)]
  with_server(() => {
    fleet = small_fleet()
    (cy, ann) = (fleet.cy, fleet.ann)
    _ = cy.load([tag_toll("tag", "10T12:00")])
    id = fleet.dispute(ann, "tag").int_at("id")
    for i, event in events {
      reply = match event {
        :load_duplicate => cy.load([plate_toll("plate", "10T12:00")])
        :refund => cy.load([tag_toll("tag", "10T23:00").refund("r", 3)])
        :uphold | :reject => cy.rule_on(id, event.name)
      }

      expect reply.status() is 200 | 201
      done = events[..i + 1]
      if not done.has(:reject) { expect ann.owes() == 0 }
      if done.has(:load_duplicate) {
        is_free = done.has(:reject) and done.has(:refund)
        expect fleet.standing("plate")
          == if is_free { "passed_on to ann" } else { "pending duplicate" }
      }
    }

    expect fleet.pass_on("plate", fleet.anns).status() == 200 and ann.owes() == 4.50
  })
}

test "a clerk may pass on the duplicate of an open dispute once that line has been refunded" {
  with_server(() => {
    fleet = small_fleet()
    _ = fleet.cy.load([tag_toll("tag", "10T12:00"), plate_toll("plate", "10T12:00")])
    _ = fleet.dispute(fleet.ann, "tag")
    expect fleet.pass_on("plate", fleet.anns).text_at("code") == "duplicate"
    _ = fleet.cy.load([tag_toll("tag", "10T23:00").refund("r", 3)])
    expect fleet.standing("plate") == "pending duplicate"
    expect fleet.pass_on("plate", fleet.anns).status() == 200 and fleet.ann.owes() == 4.50
  })
}

test "a refunded line that a clerk absorbs or passes on holds up no other" {
  with_server(() => {
    fleet = small_fleet()
    _ = fleet.cy.load([tag_toll("tag", "10T12:00"), plate_toll("plate", "10T12:00")])
    if each(true, false) {
      _ = fleet.absorb("tag")
      _ = fleet.cy.load([tag_toll("tag", "10T23:00").refund("r", 3)])
    } else {
      _ = fleet.cy.rule_on(fleet.dispute(fleet.ann, "tag").int_at("id"), "uphold")
      _ = fleet.cy.load([tag_toll("tag", "10T23:00").refund("r", 3)])
      _ = fleet.pass_on("tag", fleet.anns)
    }

    expect fleet.standing("plate") == "passed_on to ann" and fleet.ann.owes() == 4.50
  })
}

type Stage = disputed | upheld | upheld_and_refunded

test "a disputed or let-off line holds up its duplicate, whatever becomes of its fitting" {
  (stage, is_deleted) = (each(Stage.all), each(true, false))
  with_server(() => {
    fleet = small_fleet()
    (cy, ann) = (fleet.cy, fleet.ann)
    _ = cy.load([tag_toll("tag", "10T12:00"), plate_toll("plate", "10T12:00")])
    id = fleet.dispute(ann, "tag").int_at("id")
    if stage != :disputed { _ = cy.rule_on(id, "uphold") }
    if stage == :upheld_and_refunded { _ = cy.load([tag_toll("tag", "10T23:00").refund("r", 3)]) }

    if is_deleted {
      expect cy.delete_fitting(fleet.tag).status() == 204
    } else {
      expect cy.record_removal(fleet.tag, feb("10T08:00")).status() == 200
    }

    _ = cy.load([toll("late", "10T11:55")], "Tags")
    for held in ["plate", "late"] { expect fleet.standing(held) == "pending duplicate" }
    expect ann.owes() == 0
    if stage == :disputed {
      expect fleet.pass_on("plate", fleet.anns).text_at("code") == "duplicate"
    }

    since = if is_deleted { feb("01T00:00") } else { feb("10T08:00") }
    expect cy.fit(fleet.car, "tag:T1", since).status() == 201
    expect fleet.standing("plate") == "pending duplicate" and ann.owes() == 0
  })
}

test "a let-off line holds up no other car's, and frees its own once it's passed on elsewhere" {
  with_server(() => {
    fleet = small_fleet()
    (cy, blue) = (fleet.cy, fleet.cy.add_car("blue"))
    _ = cy.fit(blue, "plate:B")
    bos = cy.rent_out(blue, fleet.bo, feb("10T06:00"), feb("10T18:00"))
    _ = cy.load([tag_toll("tag", "10T12:00"), plate_toll("plate", "10T12:00")])
    _ = cy.rule_on(fleet.dispute(fleet.ann, "tag").int_at("id"), "uphold")
    _ = cy.delete_fitting(fleet.tag)
    _ = cy.load([SentLine { ..toll("blue", "10T12:00"), identifier: "plate:B" }])
    expect fleet.standing("blue") == "passed_on to bo"

    _ = cy.fit(blue, "tag:T1")
    expect fleet.standing("plate") == "pending duplicate"
    expect fleet.pass_on("tag", bos, true).status() == 200
    expect fleet.standing("plate") == "passed_on to ann"
  })
}

test "a line whose dispute was rejected, and that was then absorbed, goes by its fitting" {
  with_server(() => {
    fleet = small_fleet()
    _ = fleet.cy.load([tag_toll("tag", "10T12:00"), plate_toll("plate", "10T12:00")])
    _ = fleet.cy.rule_on(fleet.dispute(fleet.ann, "tag").int_at("id"), "reject")
    _ = fleet.absorb("tag")
    _ = fleet.cy.delete_fitting(fleet.tag)
    expect fleet.standing("plate") == "passed_on to ann"
  })
}
