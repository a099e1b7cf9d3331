import json
import keys
import tasks
import server/scenarios { kill, start }
import ./lines { Money }
import ./shown { Line }
import ./papers { Papers }
import ./scenes {
  SentLine, at, feb, feb_moment, parking, plate_toll, refund, rule_broken_by_charging, small_fleet,
  tag_toll, tick, toll, with_server, with_settings,
}

with scenarios, Keys, keys.KeyChecks = scenes.test_keys()

test "of one crossing on one statement, the driver pays the tag's line, whichever comes first" {
  with_server(() => {
    fleet = small_fleet()
    pair = [
      toll("plate", "10T12:05"),
      SentLine { ..tag_toll("tag", "10T12:00"), place: "NORTH-BRIDGE" },
    ]
    _ = fleet.cy.load(each(pair, pair.reversed()))
    expect fleet.standing("plate") == "pending duplicate" and fleet.ann.owes() == 3
    expect fleet.line("plate").standing.duplicate_of == fleet.line("tag").id
  })
}

test "a later line is held even if another issuer names the place its own way" {
  with_server(() => {
    fleet = small_fleet()
    _ = fleet.cy.load([toll("plate", "10T12:00")])
    _ = fleet.cy.load([SentLine { ..tag_toll("tag", "10T12:01"), place: "NB-2" }], "Tags")
    _ = fleet.cy.load([toll("again", "10T12:00")], "Bridges Inc")
    expect fleet.standing("tag") == "pending duplicate"
    expect fleet.standing("again") == "pending duplicate"
    expect fleet.ann.owes() == 4.50
  })
}

test "lines that differ in time, place, kind or car are all passed on" {
  with_server(() => {
    fleet = small_fleet()
    blue = fleet.cy.add_car("blue")
    _ = fleet.cy.fit(blue, "tag:T2")
    _ = fleet.cy.rent_out(blue, fleet.bo, feb("10T06:00"), feb("10T18:00"))
    loaded = fleet.cy.load([
      toll("first", "10T12:00"),
      toll("back again", "10T11:58"),
      tag_toll("later", "10T12:06"),
      SentLine { ..tag_toll("elsewhere", "10T12:02"), place: "South Tunnel" },
      SentLine { ..tag_toll("parked", "10T12:00"), kind: "parking", ends_at: feb("10T12:00") },
      SentLine { ..tag_toll("another car", "10T12:00"), identifier: "tag:T2" },
    ])
    expect loaded.int_at("passed_on") == 6
  })
}

test "a duplicate is spotted when its tag is only recorded later, and freed if that was wrong" {
  with_server(() => {
    fleet = small_fleet()
    _ = fleet.cy.load([
      toll("plate", "10T12:00"),
      SentLine { ..tag_toll("tag", "10T12:00"), identifier: "tag:T2" },
    ])
    id = fleet.cy.fit(fleet.car, "tag:T2").int_at("id")
    expect fleet.standing("tag") == "pending duplicate"

    _ = fleet.cy.load([
      toll("second plate", "10T14:00"),
      SentLine { ..tag_toll("second tag", "10T14:00"), identifier: "tag:T2" },
    ])
    _ = fleet.cy.delete_fitting(id)
    expect fleet.standing("second plate") == "passed_on to ann" and fleet.ann.owes() == 9
  })
}

test "when the plate's and the tag's statements are loaded at once, the driver pays one" {
  with_server(() => {
    fleet = small_fleet()
    sent = [toll("plate", "10T12:00"), tag_toll("tag", "10T12:00")]
    passed_on = simulate(only: [], () => {
      tasks.map_index(2, i => fleet.cy.load([sent[i]], "issuer {i}").int_at("passed_on"))
    })

    expect passed_on.sorted() == [0, 1]
  })
}

test "a duplicate is freed when its original leaves the car, even if the window is the wider" {
  with_settings(["HANDOVER_MARGIN=1m"], () => {
    fleet = small_fleet()
    id = fleet.cy.fit(fleet.car, "tag:T2").int_at("id")
    tag = SentLine { ..tag_toll("tag", "10T12:04"), identifier: "tag:T2" }
    _ = fleet.cy.load([toll("plate", "10T12:00"), tag])
    _ = fleet.cy.record_removal(id, feb("10T12:03"))
    expect fleet.standing("plate") == "passed_on to ann"
  })
}

test "two lines don't hold each other up when the one that was charged is credited" {
  with_server(() => {
    fleet = small_fleet()
    id = fleet.cy.fit(fleet.car, "plate:CD456").int_at("id")
    parked = SentLine { ..toll("plate", "10T08:00"), kind: "parking", ends_at: feb("10T16:00") }
    _ = fleet.cy.load([SentLine { ..parked, identifier: "plate:CD456" }])
    _ = fleet.cy.load([
      SentLine { ..parked, reference: "tag", identifier: "tag:T1", ends_at: feb("10T10:00") },
    ])
    _ = fleet.cy.record_removal(id, feb("10T12:00"))
    expect fleet.standing("plate") == "pending duplicate"
    expect fleet.standing("tag") == "passed_on to ann"
  })
}

test "two lines on each side of a handover don't hold each other up when a rental is canceled" {
  with_settings(["HANDOVER_MARGIN=1m"], () => {
    fleet = small_fleet()
    _ = fleet.cy.load([toll("plate", "10T18:02")])
    _ = fleet.cy.load([tag_toll("tag", "10T17:58")])
    _ = fleet.cy.client.post("/rentals/{fleet.bos}/cancel", "")
    expect fleet.standing("plate") == "pending duplicate"
    expect fleet.standing("tag") == "passed_on to ann"
  })
}

test "the database refuses to charge for a crossing a second time" {
  with_settings(["DUPLICATE_WINDOW=20m"], () => {
    fleet = small_fleet()
    _ = fleet.cy.load([toll("first", "10T17:40"), refund("part", "first", 4.49)])
    (second, issuer, rental) = each(
      (SentLine { ..tag_toll("second", "10T17:20"), place: "north-bridge" }, "Bridges", fleet.anns),
      (SentLine { ..tag_toll("second", "10T17:40"), place: "NB-2" }, "Tags", fleet.anns),
      (toll("second", "10T17:40"), "Bridges Inc", fleet.anns),
      (tag_toll("second", "10T18:00"), "Bridges", fleet.bos),
    )
    _ = fleet.cy.load([second], issuer)
    expect rule_broken_by_charging("second", rental) == "charged_once"
  })
}

test "the database doesn't take different places for one, in any script" {
  with_server(() => {
    fleet = small_fleet()
    (one, other) = each(("東橋", "西橋"), ("Pont é", "Pont è"), ("e\u{301}", "e-\u{301}"))
    loaded = fleet.cy.load([
      SentLine { ..toll("plate", "10T12:00"), place: one },
      SentLine { ..tag_toll("tag", "10T12:02"), place: other },
    ])
    expect loaded.int_at("passed_on") == 2
  })
}

test "a wider window doesn't upset lines that were passed on under a narrower one" {
  with_server(() => {
    fleet = small_fleet()
    _ = fleet.cy.load([toll("plate", "10T12:00"), tag_toll("tag", "10T12:10")])
    kill()
    start(["DUPLICATE_WINDOW=20m"])
    expect fleet.cy.load([refund("r", "plate", 1), toll("late", "10T12:20")]).status() == 201
    expect fleet.ann.sign(fleet.anns, "return", feb("10T18:00")).status() == 200
    expect fleet.cy.fit(fleet.car, "tag:T2").status() == 201
    expect fleet.standing("late") == "pending duplicate" and fleet.ann.owes() == 6.50
  })
}

test "one issuer's two names for a place are one crossing for a minute" {
  (after, is_held) = each((0s, true), (60s, true), (61s, false))
  with_server(() => {
    fleet = small_fleet()
    starts_at = "{feb_moment("10T12:00") + after}"
    _ = fleet.cy.load([
      tag_toll("tag", "10T12:00"),
      SentLine { reference: "plate", starts_at, place: "North Bridge (video)" },
    ])
    expect fleet.standing("plate") == if is_held { "pending duplicate" } else { "passed_on to ann" }
    expect fleet.ann.owes() == if is_held { 3 } else { 7.50 }
  })
}

test "two issuers' lines for one plate are one crossing for a minute" {
  (issuer, after, is_held) = each(("Tags", 4s, true), ("Tags", 61s, false), ("Bridges", 4s, false))
  with_server(() => {
    fleet = small_fleet()
    _ = fleet.cy.load([toll("first", "10T12:00")])
    starts_at = "{feb_moment("10T12:00") + after}"
    _ = fleet.cy.load([SentLine { reference: "next", starts_at }], issuer)
    expect fleet.standing("next") == if is_held { "pending duplicate" } else { "passed_on to ann" }
    expect fleet.ann.owes() == if is_held { 4.50 } else { 9 }
  })
}

test "a plate's session and a tag's are one if they overlap" {
  (since, is_held) = each(("10T10:06", true), ("10T12:00", false))
  with_server(() => {
    fleet = small_fleet()
    _ = fleet.cy.load([
      parking("tag", "10T10:00", "10T12:00", 8),
      SentLine { ..parking("plate", since, "10T13:00", 9), identifier: "plate:AB123" },
    ])
    expect fleet.standing("plate") == if is_held { "pending duplicate" } else { "passed_on to ann" }
    expect fleet.ann.owes() == if is_held { 8 } else { 17 }
  })
}

// A window of nothing lets the pair through, as the program did before it knew such pairs.
test "a pair that's already on a bill stays there, and can be disputed and refunded" {
  with_settings(["DUPLICATE_WINDOW=0s"], () => {
    fleet = small_fleet()
    (cy, ann) = (fleet.cy, fleet.ann)
    _ = cy.load([toll("first", "10T12:00")])
    _ = cy.load([toll("next", "10T12:01")], "Tags")
    kill()
    start(["DUPLICATE_WINDOW=5m"])
    expect cy.record_removal(fleet.plate, feb("10T13:00")).status() == 200
    expect cy.load([refund("r", "first", 1)]).status() == 201 and ann.owes() == 8

    id = fleet.dispute(ann, "next").int_at("id")
    expect cy.rule_on(id, "reject").text_at("code") == "duplicate"
    expect cy.rule_on(id, "uphold").status() == 200 and ann.owes() == 3.50
  })
}

fn free_toll() -> SentLine { SentLine { ..tag_toll("tag", "10T12:00"), amount: 0 } }

test "a free crossing isn't charged at the plate's price" {
  with_server(() => {
    fleet = small_fleet()
    if each(true, false) { _ = fleet.cy.load([free_toll()]) }
    _ = fleet.cy.load([free_toll(), plate_toll("plate", "10T12:00")])
    expect fleet.standing("tag") == "passed_on to ann" and fleet.ann.owes() == 0
    expect fleet.line("plate").standing.duplicate_of == fleet.line("tag").id
    refusal = fleet.pass_on("plate", fleet.anns)
    expect refusal.status() == 409 and refusal.text_at("code") == "duplicate"
    expect fleet.pass_on("plate", fleet.anns, true).status() == 200 and fleet.ann.owes() == 4.50
  })
}

test "a charge of any amount holds up its duplicate until refunds have left nothing of it" {
  amounts: List<Money> = [0, 0.01, 3]
  (amount, refunded) = (amounts[each(0..3)], amounts[each(0..3)])
  with_server(() => {
    fleet = small_fleet()
    _ = fleet.cy.load([SentLine { ..free_toll(), amount }, plate_toll("plate", "10T12:00")])
    if refunded > 0 {
      _ = fleet.cy.load([SentLine { ..free_toll(), reference: "r", amount: -refunded }])
      expect fleet.link("r", "tag").status() == 200
    }

    if refunded > 0 and refunded >= amount {
      expect fleet.standing("plate") == "passed_on to ann"
    } else {
      expect fleet.standing("plate") == "pending duplicate"
      expect fleet.pass_on("plate", fleet.anns).text_at("code") == "duplicate"
      expect rule_broken_by_charging("plate", fleet.anns) == "charged_once"
    }
  })
}

// Pairs of lines, four hours from the next pair, whose starts are at each edge that a rule has.
fn pairs_at_the_edges(second: SentLine, window: Duration) -> List<(SentLine, SentLine)> {
  var pairs = List<(SentLine, SentLine)>()
  for edge in [0s, 1m, window, 1h - tick] {
    for offset in [edge, edge + tick, -edge, -edge - tick] {
      for (one, other) in [(0s, 0s), (1h, 1h), (1h, 0s), (0s, 1h)] {
        (n, at) = (pairs.size, feb_moment("12T04:00") + 4h * pairs.size)
        pairs.push(
          (
            SentLine { reference: "first {n}", starts_at: "{at}", ends_at: "{at + one}" },
            SentLine {
              ..second,
              reference: "second {n}",
              starts_at: "{at + offset}",
              ends_at: "{at + offset + other}",
            },
          )
        )
      }
    }
  }

  pairs
}

test "a second line is held, and the database won't charge it, just when it's the same crossing" {
  set_time_limit(5m)
  (window, issuer) = (each(30s, 5m), each("Bridges", "Tags"))
  second = SentLine {
    ..tag_toll("second", "10T12:00"),
    identifier: each("plate:AB123", "tag:T1"),
    place: each("north-bridge", "South Tunnel"),
  }

  with_settings(["DUPLICATE_WINDOW={window}"], () => {
    (fleet, pairs) = (small_fleet(), pairs_at_the_edges(second, window))
    rental = fleet.cy.rent_out(fleet.car, fleet.ann, feb("12T00:00"), feb("28T00:00"))
    _ = fleet.cy.load(pairs.map(pair => pair.0))
    _ = fleet.cy.load(pairs.map(pair => pair.1), issuer)
    all = json.decode<List<Line>>(fleet.cy.client.get("/lines?limit=200").json_at("items"))
    for n in 0..pairs.size {
      (first, later) = (all[n], all[pairs.size + n])
      if Papers { margin: 15m, window }.is_one_crossing(first.details, later.details) {
        expect later.standing.duplicate_of == first.id
        expect rule_broken_by_charging(later.details.reference, rental) == "charged_once"
      } else {
        expect later.standing.status == :passed_on
      }
    }
  })
}
