// A clerk shares a session that runs across a handover.
import keys
import tasks
import server/scenarios
import ./identifier { Identifier }
import ./scenes {
  Fleet, Person, SentLine, add_person, at, feb, fleet_with, parking, rule_broken_by, session,
  small_fleet, unmark_duplicates, with_server,
}

with scenarios, Keys, keys.KeyChecks = scenes.test_keys()

fn share(rental: Int, driver: Person, amount: Money) -> Text {
  `{"rental_id":` + "{rental}" + `,"driver_id":` + "{driver.id}" + `,"amount":` + "{amount}}"
}

fn passed_on_in(shares: [Text]) -> Text {
  `{"status":"passed_on","shares":[` + shares.join(",") + "]}"
}

fn Fleet.amounts(self, reference: Str) -> List<Money> {
  (@line(reference).standing.shares else []).map(each => each.amount)
}

// The references of the lines that are listed as shareable.
fn Fleet.listed(self, query: Str = "") -> List<Text> {
  @cy.shareable(query).map(offer => offer.line.details.reference)
}

test "a clerk shares a session, and each driver is billed and shown their own time" {
  with_server(() => {
    fleet = small_fleet()
    (cy, ann, bo) = (fleet.cy, fleet.ann, fleet.bo)
    (anns, bos) = (share(fleet.anns, ann, 15), share(fleet.bos, bo, 5))
    _ = cy.load([session("c")])
    expect fleet.standing("c") == "pending near_handover"
    offer = cy.client.get("/shareable")
    expect offer.json_at("items.0.line") == cy.client.get("/lines/1").body
    expect offer.json_at("items.0.shares") == "[{anns},{bos}]"
    expect bo.client.get("/shareable").status() == 403
    expect bo.client.post("/lines/1/share", `{"note":"Half is mine"}`).status() == 403

    expect fleet.share("c").json_at("standing") == passed_on_in([anns, bos])
    expect fleet.owed() == (15, 5) and fleet.listed().is_empty()
    report = cy.client.get("/unrecovered")
    expect report.int_at("groups.0.lines") == 1 and report.json_at("totals.passed_on") == "20.00"
    decision = cy.client.get("/lines/1/evidence")
    expect decision.text_at("decisions.0.action") == "share"
    expect decision.int_at("decisions.0.later_rental_id") == fleet.bos

    for (driver, own, other) in [(ann, anns, bo), (bo, bos, ann)] {
      expect driver.client.get("/lines/1").json_at("standing") == passed_on_in([own])
      for caller in [driver, cy] {
        expect caller.client.get("/lines?driver_id={driver.id}").int_at("items.size") == 1
      }

      expect driver.client.get("/lines").json_at("items.0.standing") == passed_on_in([own])
      expect driver.client.get("/lines?driver_id={other.id}").int_at("items.size") == 0
    }

    bill = bo.client.get("/drivers/{bo.id}/bills/2027-03-01")
    expect bill.int_at("entries.size") == 1 and bill.json_at("entries.0.billed") == "5.00"
    expect fleet.share("c").status() == 200
    expect bo.client.get("/drivers/{bo.id}/bills/2027-03-01").body == bill.body
    expect fleet.pass_on("c", fleet.anns).text_at("code") == "outside_rental"

    expect fleet.absorb("c").json_at("standing") == `{"status":"absorbed"}`
    expect fleet.owed() == (0, 0) and fleet.listed().is_empty()
    expect fleet.share("c").status() == 200 and fleet.owed() == (15, 5)
  })
}

// ## The arithmetic

// The session runs for `before` up to the handover, and for `after` from then on.
fn share_of(amount: Money, before: Duration, after: Duration) -> Money {
  (identifier, handover) = (Identifier.read("tag:T1") else panic("that's a tag"), Moment.epoch())
  session = Event { identifier, starts_at: handover - before, ends_at: handover + after }
  later_share(amount, session, handover)
}

test "the later share goes by time, and is rounded toward zero" {
  expect share_of(20, 30m, 10m) == 5
  expect share_of(10, 20m, 10m) == 3.33
  expect share_of(5, 20m, 10m) == 1.66
  expect share_of(-5, 20m, 10m) == -1.66
  expect share_of(0.01, 1h, 1h) == 0
  expect share_of(0, 1h, 1h) == 0
}

test "the largest amount can be shared over the longest time, to the microsecond" {
  ages = 24h * 365 * 10_000
  expect share_of(1_000_000, 1us, ages) == 999_999.99
  expect share_of(1_000_000, ages, 1us) == 0
}

// ## What can be shared

type Flaw =
  | toll
  | ends_at_handover
  | starts_at_handover
  | two_handovers
  | starts_before_pickup
  | refund
  | gap
  | unsigned_pickup
  | not_returned
  | tag_removed

// Loads a line "c" that's like the session, but for one thing.
fn Fleet.load_with(self, flaw: Flaw) {
  line = match flaw {
    :toll => SentLine { ..session("c"), kind: "toll" }
    :ends_at_handover => SentLine { ..session("c"), ends_at: feb("10T18:00") }
    :starts_at_handover => SentLine {
      ..session("c"),
      starts_at: feb("10T18:00"),
      ends_at: feb("10T18:30"),
    }
    :two_handovers => SentLine { ..session("c"), kind: "parking", ends_at: feb("11T06:10") }
    :starts_before_pickup => SentLine { ..session("c"), starts_at: feb("10T05:59") }
    :refund => SentLine { ..session("c"), amount: -1, refund_of: "charge" }
    else => session("c")
  }

  if flaw is :gap | :unsigned_pickup | :not_returned {
    _ = @cy.client.post("/rentals/{@bos}/cancel", "")
  }

  match flaw {
    :two_handovers => _ = @cy.rent_out(@car, @ann, feb("11T06:00"), feb("11T18:00"))
    :refund => _ = @cy.load([session("charge")])
    :gap => _ = @cy.rent_out(@car, @bo, feb("10T18:01"), feb("11T06:00"))
    :unsigned_pickup => _ = @cy.write_rental(@car, @bo, feb("10T18:00"), feb("11T06:00"))
    :not_returned => {
      id = @cy.write_rental(@car, @bo, feb("10T18:00")).int_at("id")
      _ = @bo.sign(id, "pickup", feb("10T18:00"))
    }
    :tag_removed => _ = @cy.record_removal(@tag, feb("10T18:05"))
    else => {}
  }

  expect @cy.load([line]).status() == 201
}

test "only a session that's wholly within two signed rentals that meet can be shared" {
  flaw = each(Flaw.all)
  with_server(() => {
    fleet = small_fleet()
    fleet.load_with(flaw)
    expect fleet.share("c", true).text_at("code") == "not_shareable"
    expect fleet.owed() == (0, 0) and not fleet.listed().has("c")
  })
}

test "a session may fill both rentals and its fitting, with neither return signed" {
  with_server(() => {
    fleet = fleet_with(signs_returns: false)
    _ = fleet.cy.record_removal(fleet.tag, feb("11T06:00"))
    whole = SentLine { ..session("c"), starts_at: feb("10T06:00"), ends_at: feb("11T06:00") }
    _ = fleet.cy.load([whole])
    expect fleet.listed() == ["c"]
    expect fleet.share("c").status() == 200 and fleet.owed() == (10, 10)
  })
}

test "one driver may have both shares" {
  with_server(() => {
    fleet = small_fleet()
    (cy, ann) = (fleet.cy, fleet.ann)
    _ = cy.client.post("/rentals/{fleet.bos}/cancel", "")
    night = cy.rent_out(fleet.car, ann, feb("10T18:00"), feb("11T06:00"))
    _ = cy.load([session("c")])
    expect fleet.share("c").status() == 200 and fleet.owed() == (20, 0)
    seen = ann.client.get("/lines")
    expect seen.int_at("items.size") == 1
    expect seen.json_at("items.0.standing")
      == passed_on_in([share(fleet.anns, ann, 15), share(night, ann, 5)])
  })
}

// ## Refunds

test "each driver bears their share of what's left, whether it's refunded before or after" {
  is_refunded_first = each(false, true)
  with_server(() => {
    fleet = small_fleet()
    _ = fleet.cy.load([parking("c", "10T17:40", "10T18:10", 10)])
    if not is_refunded_first {
      expect fleet.share("c").status() == 200 and fleet.owed() == (6.67, 3.33)
    }

    _ = fleet.cy.load([session("c").refund("r1", 5)])
    if is_refunded_first { _ = fleet.share("c") }
    expect fleet.owed() == (3.34, 1.66)
    expect fleet.bo.client.get("/lines/2").json_at("standing")
      == passed_on_in([share(fleet.bos, fleet.bo, -1.67)])

    _ = fleet.cy.load([session("c").refund("r2", 4.99)])
    expect fleet.owed() == (0.01, 0)
    _ = fleet.cy.load([session("c").refund("r3", 0.01)])
    expect fleet.owed() == (0, 0)
    expect fleet.amounts("r3") == [-0.01, 0]
  })
}

test "a clerk's link is divided in the same way, even if it's for more than is left" {
  with_server(() => {
    fleet = small_fleet()
    _ = fleet.cy.load([session("c").refund("large", 10), parking("c", "10T17:40", "10T18:10", 10)])
    _ = fleet.cy.load([SentLine { ..session("c").refund("stray", 5), refund_of: none }])
    _ = fleet.share("c")
    expect fleet.link("stray", "c").status() == 200 and fleet.owed() == (-3.34, -1.66)
    _ = fleet.absorb("c")
    expect fleet.owed() == (0, 0)
    expect fleet.share("c").status() == 200 and fleet.owed() == (-3.34, -1.66)
  })
}

test "a session's refund can't be passed on or shared by itself" {
  with_server(() => {
    fleet = small_fleet()
    _ = fleet.cy.load([session("c"), session("c").refund("r", 1)])
    (passing_on, sharing) = (fleet.pass_on("r", fleet.anns), fleet.share("r"))
    expect passing_on.status() == 409 and passing_on.text_at("code") == "follows_charge"
    expect sharing.status() == 409 and sharing.text_at("code") == "not_shareable"
    expect fleet.owed() == (0, 0)
  })
}

// ## Duplicates

fn plates_session() -> SentLine {
  SentLine { ..session("plate"), identifier: "plate:AB123", starts_at: feb("10T17:31"), amount: 21 }
}

test "a shared line holds up its duplicate, unless a clerk says that it's separate" {
  with_server(() => {
    fleet = small_fleet()
    _ = fleet.cy.load([session("c")])
    _ = fleet.share("c")
    _ = fleet.cy.load([plates_session()])
    expect fleet.standing("plate") == "pending duplicate" and fleet.listed().is_empty()
    expect fleet.share("plate").text_at("code") == "duplicate"
    expect fleet.share("plate", true).status() == 200 and fleet.owed() == (30.62, 10.38)
    expect fleet.cy.client.get("/lines/2/evidence").text_at("decisions.0.action")
      == "share_as_separate"
  })
}

test "a shared line's duplicate is listed once that line has been refunded in full" {
  with_server(() => {
    fleet = small_fleet()
    fleet.share_session()
    _ = fleet.cy.load([plates_session()])
    _ = fleet.cy.load([session("c").refund("r", 20)])
    expect fleet.standing("plate") == "pending near_handover"
    expect fleet.cy.shareable().map(offer => offer.shares.map(each => each.amount))
      == [[15.62, 5.38]]
  })
}

test "only one line of a crossing is listed, even if the other was held before it came" {
  with_server(() => {
    fleet = small_fleet()
    _ = fleet.cy.load([plates_session()])
    _ = fleet.cy.load([session("c")])
    expect fleet.standing("plate") == "pending duplicate"
    if each(false, true) { unmark_duplicates() }
    expect fleet.listed() == ["c"]
    expect fleet.share(each("c", "plate")).status() == 200 and fleet.listed().is_empty()
  })
}

// ## The list

test "the list is filtered, and its pages are full however many lines it leaves out" {
  with_server(() => {
    fleet = small_fleet()
    cy = fleet.cy
    _ = cy.load(List.filled_by(201, i => {
      SentLine { ..plates_session(), reference: "repeat {i}", amount: 21 + Money.units(i) }
    }))

    _ = cy.load(List.filled_by(3, i => SentLine { ..session("{i}"), amount: 20 + Money.units(i) }))
    _ = cy.load([SentLine { ..plates_session(), kind: "parking" }], "Lots")
    _ = cy.load([parking("3", "10T17:40", "10T18:10", 10)], "Car Parks")
    _ = cy.load([SentLine { ..plates_session(), kind: "parking" }], "Garages")
    unmark_duplicates()
    expect fleet.listed() == ["0", "1", "2", "3"]
    expect fleet.listed("issuer=car-parks&statement=February") == ["3"]
    expect fleet.listed("statement=March").is_empty()

    next = cy.client.get("/shareable?limit=2").text_at("next")
    expect fleet.listed("limit=2") == ["0", "1"]
    expect fleet.listed("limit=2&after={next}") == ["2", "3"]
    expect not cy.client.get("/shareable?limit=2&after={next}").contains("next")
    expect cy.client.get("/shareable?after=nonsense").status() == 400
  })
}

// ## Paperwork

fn Fleet.mend_return(self, rental: Int, time: Str) {
  expect @cy.client.put("/rentals/{rental}/return", at(time)).status() == 200
}

test "both drivers are credited when a rental is canceled, until a clerk shares it again" {
  with_server(() => {
    fleet = small_fleet()
    _ = fleet.cy.load([session("c")])
    _ = fleet.share("c")
    (rental, driver, since, until) = each(
      (fleet.anns, fleet.ann, "10T06:00", "10T18:00"),
      (fleet.bos, fleet.bo, "10T18:00", "11T06:00"),
    )
    expect fleet.cy.client.post("/rentals/{rental}/cancel", "").status() == 200
    expect fleet.standing("c") == "pending near_handover" and fleet.owed() == (0, 0)
    _ = fleet.cy.rent_out(fleet.car, driver, feb(since), feb(until))
    expect fleet.standing("c") == "pending near_handover" and fleet.owed() == (0, 0)
    expect fleet.listed() == ["c"]
    expect fleet.share("c").status() == 200 and fleet.owed() == (15, 5)
  })
}

test "a share ends when the later return is moved close, and then the line waits for a clerk" {
  with_server(() => {
    fleet = fleet_with(signs_returns: false)
    _ = fleet.cy.load([session("c")])
    _ = fleet.share("c")
    fleet.mend_return(fleet.bos, "2027-02-10T18:25:01Z")
    expect fleet.owed() == (15, 5)
    expect rule_broken_by("update rental set returned_at = '2027-02-10 18:25Z' where id = 2")
      == "doubt_goes_to_a_clerk"
    fleet.mend_return(fleet.bos, feb("10T18:25"))
    expect fleet.owed() == (0, 0)
    expect fleet.share("c").status() == 200 and fleet.owed() == (15, 5)

    _ = fleet.cy.client.post("/rentals/{fleet.bos}/cancel", "")
    fleet.mend_return(fleet.anns, feb("10T20:00"))
    _ = fleet.ann.sign(fleet.anns, "return", feb("10T20:00"))
    expect fleet.standing("c") == "pending approval_ended"
    expect fleet.pass_on("c", fleet.anns).status() == 200 and fleet.owed() == (20, 0)
  })
}

type Change =
  | earlier_return_close
  | earlier_return_far
  | later_return_within
  | removal_close
  | removal_within
  | removal_far_before
  | fitting_deleted

// Makes a change that ends the session's sharing, and then mends the paperwork.
fn Fleet.make_and_undo(self, change: Change) {
  (path, wrong, right) = match change {
    :earlier_return_close => ("/rentals/{@anns}/return", "10T17:59", "10T18:00")
    :earlier_return_far => ("/rentals/{@anns}/return", "10T12:00", "10T18:00")
    :later_return_within => ("/rentals/{@bos}/return", "10T18:05", "11T06:00")
    :removal_close => ("/fittings/{@tag}/removal", "10T18:25", "20T00:00")
    :removal_within => ("/fittings/{@tag}/removal", "10T18:05", "20T00:00")
    :removal_far_before => ("/fittings/{@tag}/removal", "10T12:00", "20T00:00")
    :fitting_deleted => {
      expect @cy.delete_fitting(@tag).status() == 204 and @owed() == (0, 0)
      expect @cy.fit(@car, "tag:T1").status() == 201
      return
    }
  }

  expect @cy.client.put(path, at(feb(wrong))).status() == 200 and @owed() == (0, 0)
  expect @cy.client.put(path, at(feb(right))).status() == 200
}

test "however a share ends, the line isn't charged to anyone until a clerk decides" {
  change = each(Change.all)
  with_server(() => {
    fleet = fleet_with(signs_returns: false)
    _ = fleet.cy.load([session("c"), session("c").refund("r", 4)])
    _ = fleet.share("c")
    fleet.make_and_undo(change)
    expect fleet.standing("c") == "pending near_handover" and fleet.owed() == (0, 0)

    _ = fleet.cy.client.post("/rentals/{fleet.bos}/cancel", "")
    fleet.mend_return(fleet.anns, feb("10T20:00"))
    _ = fleet.ann.sign(fleet.anns, "return", feb("10T20:00"))
    expect fleet.standing("r") == "pending approval_ended" and fleet.owed() == (0, 0)
  })
}

test "a share outlasts signatures, and ends that are clear of it" {
  with_server(() => {
    fleet = fleet_with(signs_returns: false)
    _ = fleet.cy.load([session("c")])
    _ = fleet.share("c")
    fleet.mend_return(fleet.anns, feb("10T18:00"))
    _ = fleet.ann.sign(fleet.anns, "return", feb("10T18:00"))
    _ = fleet.bo.sign(fleet.bos, "return", feb("11T06:00"))
    _ = fleet.cy.record_removal(fleet.tag, "2027-02-10T18:25:00.000001Z")
    _ = fleet.cy.delete_fitting(fleet.plate)
    bill = fleet.bo.client.get("/drivers/{fleet.bo.id}/bills/2027-03-01")
    expect fleet.owed() == (15, 5) and bill.int_at("entries.size") == 1
  })
}

// ## Disputes

fn Fleet.share_session(self) {
  _ = @cy.load([session("c")])
  expect @share("c").status() == 200
}

test "either driver's dispute takes the whole line off both bills" {
  with_server(() => {
    fleet = small_fleet()
    (cy, ann, bo) = (fleet.cy, fleet.ann, fleet.bo)
    fleet.share_session()
    expect fleet.dispute(add_person("di", "driver"), "c").status() == 404
    bos = fleet.dispute(bo, "c")
    expect bos.int_at("rental_id") == fleet.bos and fleet.owed() == (0, 0)
    seen = ann.client.get("/lines/1")
    expect seen.text_at("standing.status") == "disputed"
    expect seen.json_at("standing.shares") == "[{share(fleet.anns, ann, 15)}]"
    expect ann.client.get("/disputes").int_at("items.size") == 0
    expect fleet.dispute(ann, "c").text_at("code") == "disputed"
    expect fleet.dispute(bo, "c").text_at("code") == "already_disputed"
    expect fleet.share("c").text_at("code") == "disputed"

    expect cy.rule_on(bos.int_at("id"), "reject").status() == 200 and fleet.owed() == (15, 5)
    expect fleet.dispute(bo, "c").text_at("code") == "already_disputed"
    anns = fleet.dispute(ann, "c").int_at("id")
    expect fleet.dispute(bo, "c").text_at("code") == "disputed"
    expect cy.rule_on(anns, "uphold").status() == 200 and fleet.owed() == (0, 0)
    expect cy.client.get("/unrecovered").json_at("totals.absorbed") == "20.00"
  })
}

test "a dispute of a shared line can't be rejected once either rental has been replaced" {
  with_server(() => {
    fleet = small_fleet()
    fleet.share_session()
    id = fleet.dispute(each(fleet.ann, fleet.bo), "c").int_at("id")
    (rental, driver, since, until) = each(
      (fleet.anns, fleet.ann, "10T06:00", "10T18:00"),
      (fleet.bos, fleet.bo, "10T18:00", "11T06:00"),
    )
    expect fleet.cy.client.post("/rentals/{rental}/cancel", "").status() == 200
    expect fleet.line("c").standing.status == :disputed
    expect fleet.cy.rule_on(id, "reject").text_at("code") == "outside_rental"
    _ = fleet.cy.rent_out(fleet.car, driver, feb(since), feb(until))
    expect fleet.cy.rule_on(id, "reject").text_at("code") == "outside_rental"
    expect fleet.line("c").standing.status == :disputed and fleet.owed() == (0, 0)
  })
}

test "a driver who has both shares disputes the line once" {
  with_server(() => {
    fleet = small_fleet()
    (cy, ann) = (fleet.cy, fleet.ann)
    _ = cy.client.post("/rentals/{fleet.bos}/cancel", "")
    _ = cy.rent_out(fleet.car, ann, feb("10T18:00"), feb("11T06:00"))
    fleet.share_session()
    id = fleet.dispute(ann, "c").int_at("id")
    expect ann.owes() == 0 and fleet.dispute(ann, "c").text_at("code") == "already_disputed"
    _ = cy.rule_on(id, "reject")
    expect ann.owes() == 20 and fleet.dispute(ann, "c").text_at("code") == "already_disputed"
  })
}

test "rejecting a dispute shares a crossing again only if the clerk says that it's separate" {
  with_server(() => {
    fleet = small_fleet()
    fleet.share_session()
    _ = fleet.cy.load([plates_session()])
    _ = fleet.share("plate", true)
    id = fleet.dispute(fleet.bo, "c").int_at("id")
    expect fleet.cy.rule_on(id, "reject").text_at("code") == "duplicate"
    expect fleet.cy.rule_on(id, "reject", true).status() == 200 and fleet.owed() == (30.62, 10.38)
  })
}

test "a rejection is listed among a shared line's decisions only if it says that it's separate" {
  is_separate = each(false, true)
  with_server(() => {
    fleet = small_fleet()
    fleet.share_session()
    id = fleet.dispute(fleet.bo, "c").int_at("id")
    expect fleet.cy.rule_on(id, "reject", is_separate).status() == 200 and fleet.owed() == (15, 5)
    expect fleet.decisions("c").join(" ")
      == if is_separate { "share share_as_separate" } else { "share" }
  })
}

test "a dispute and its rejection leave refunds divided as they were, whatever their order" {
  with_server(() => {
    fleet = small_fleet()
    stray = SentLine { ..session("c").refund("stray", 0.01), refund_of: none }
    _ = fleet.cy.load([session("c"), stray, session("c").refund("r", 0.01)])
    _ = fleet.share("c")
    _ = fleet.link("stray", "c")
    before = fleet.cy.client.get("/lines").body
    _ = fleet.cy.rule_on(fleet.dispute(fleet.bo, "c").int_at("id"), "reject")
    expect fleet.cy.client.get("/lines").body == before and fleet.owed() == (14.99, 4.99)
  })
}

test "when both drivers dispute at once, as a refund is loaded, one dispute is opened" {
  with_server(() => {
    fleet = small_fleet()
    fleet.share_session()
    statuses = simulate(only: [], () => tasks.map_index(3, i => match i {
      0 => fleet.dispute(fleet.ann, "c").status()
      1 => fleet.dispute(fleet.bo, "c").status()
      else => fleet.cy.load([session("c").refund("r", 4)]).status()
    }))

    expect statuses.sorted() == [201, 201, 409] and fleet.owed() == (0, 0)
    expect fleet.cy.rule_on(1, "reject").status() == 200 and fleet.owed() == (12, 4)
  })
}

// ## The database's own rules

// Moves a cent of a line from Ann to Bo, on the bills and in its standing, behind the server's
// back.
fn Fleet.rule_broken_by_shifting(self, line: Int) -> Text? {
  rule_broken_by("""
    with shifted as (update line set later_amount = later_amount + 0.01 where id = {line})
    insert into entry (line_id, driver_id, amount, week)
    values ({line}, {@ann.id}, -0.01, '2027-03-01'), ({line}, {@bo.id}, 0.01, '2027-03-01')
    """)
}

test "the database refuses shares that aren't by time, on the bills and within signed rentals" {
  with_server(() => {
    fleet = fleet_with(signs_returns: false)
    _ = fleet.cy.load([
      session("c"),
      session("c").refund("r1", 0.01),
      session("c").refund("r2", 0.01),
    ])
    _ = fleet.share("c")
    expect fleet.amounts("r1") == [0, -0.01] and fleet.amounts("r2") == [-0.01, 0]
    for line in [1, 2] {
      expect fleet.rule_broken_by_shifting(line) == "shared_by_time"
    }

    expect fleet.rule_broken_by_shifting(3) == "share_within_amount"
    expect rule_broken_by("""
      insert into entry (line_id, driver_id, amount, week)
      values (1, {fleet.ann.id}, 5, '2027-03-01'), (1, {fleet.bo.id}, -5, '2027-03-01')
      """)
      == "billed_in_full_by_share"
    expect rule_broken_by("""
      update line
      set later_rental_id = null, later_driver_id = null, later_amount = null, handover_at = null
      where id = 3
      """)
      == "refund_follows_shares"

    for rental in [fleet.anns, fleet.bos] {
      expect rule_broken_by("update rental set canceled_at = now() where id = {rental}")
        == "within_signed_rentals"
    }
  })
}

test "the database refuses a share that no clerk made, or that repeats a crossing" {
  is_repeat = each(false, true)
  with_server(() => {
    fleet = small_fleet()
    _ = fleet.cy.load([session("c"), plates_session()])
    if is_repeat { _ = fleet.share("plate") }
    (ann, bo) = (fleet.ann.id, fleet.bo.id)
    expect rule_broken_by("""
      with shared as (
        update line
        set status = 'passed_on', hold = null, duplicate_of = null, rental_id = {fleet.anns},
          driver_id = {ann}, later_rental_id = {fleet.bos}, later_driver_id = {bo}, later_amount = 5,
          handover_at = '2027-02-10 18:00Z'
        where id = 1),
      decided as (
        insert into decision (line_id, clerk_id, action, rental_id, later_rental_id, note)
        values (1, 1, 'share', {fleet.anns}, case when {is_repeat} then {fleet.bos}::bigint end, 'Seen'))
      insert into entry (line_id, driver_id, amount, week)
      values (1, {ann}, 15, '2027-03-01'), (1, {bo}, 5, '2027-03-01')
      """)
      == if is_repeat { "charged_once" } else { "doubt_goes_to_a_clerk" }
  })
}
