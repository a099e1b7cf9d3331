// Random histories of two cars, two drivers and two issuers, in which the paperwork keeps changing
// after lines have been billed, shared, refunded, disputed, ruled on and written off. Events fall
// on the edges of the margin and the window. Each reply is predicted, and after each step every
// line is checked against the test's own papers.
import json { Json }
import keys
import sim { one_of }
import time { Date }
import server/row_ids { Id }
import server/scenarios { Reply, day, kill, start, wait }
import ./ledger { Share, Status }
import ./lines { Details, Money }
import ./papers { Fit, Hire, Papers, Span, amount_left, divide, is_refund, is_refunded }
import ./scenes {
  Offer, Person, SentLine, add_person, admin, at, feb_moment, tick, with_settings, withdraw_as,
}
import ./shown { Facts, Line, Standing }

with scenarios, Keys, keys.KeyChecks = scenes.test_keys()

type Step =
  | load_charges
  | load_twin
  | load_again
  | copy_and_refund
  | sign
  | mend_return
  | replace_rental
  | move_identifier
  | mend_removal
  | replace_fitting
  | refund
  | refund_before_its_charge
  | link
  | withdraw
  | pass_on
  | approve_and_mend
  | share
  | load_and_share
  | share_and_mend
  | absorb
  | write_off
  | dispute
  | dispute_and_refund
  | rule
  | issue_week

type Steps = List<Step> where 30 <= it.size <= 45

const identifiers: List<Text> = ["plate:A", "tag:1", "plate:B", "tag:2"]
const issuers: List<Text> = ["BRIDGES", "TAGS"]

data Sent { issuer: Text, line: SentLine }

// A line's id and a rental's. A shared line is approved under its earlier one.
type Under = (Int, Int)

data OpenDispute { id: Int, driver: Int, under: Under }

data Entry is Json { line_id: Int, billed: Money }
data IssuedBill { driver: Person, week: Date, body: Text }

data History {
  clerk: Person,
  drivers: List<Person>,
  cars: List<Int>,
  papers: Papers,
  sent: List<Sent> = [],
  lines: List<Line> = [],         // As they stood after the last step.
  moved_by_hand: List<Int> = [],  // The lines that a clerk or a driver has moved since.
  approved: Set<Under> = Set(),
  approval_ended: Set<Int> = Set(),
  separate: Set<Under> = Set(),
  disputed: Set<Under> = Set(),  // Those that were upheld are removed.
  open: List<OpenDispute> = [],
  issued: List<IssuedBill> = [],
  week: Date = Date { year: 2027, month: 3, day: 1 },
}

fn is_heads() -> Bool { Sim.below(2) == 0 }

fn pick<T: Copy + Owned>(items: [T]) -> T? {
  if items.is_empty() { none } else { items[Sim.below(items.size)] }
}

// ## Times

// Cars change hands about every six hours.
fn handover(n: Int) -> Moment { feb_moment("10T06:00") + 6h * n }

// A time at, just within or just beyond a distance from another, on either side.
fn at_the_edge(moment: Moment, distance: Duration) -> Moment {
  offset = one_of([0s, distance, distance + tick])
  if is_heads() { moment + offset } else { moment - offset }
}

fn History.some_time(self) -> Moment {
  at_the_edge(handover(Sim.below(2)) + one_of([0s, 3h, 3h, 6h]), @papers.margin)
}

// ## Paperwork

fn History.driver(self, id: Int) -> Person {
  @drivers.first_where(each => each.id == id) else panic("there's no such driver")
}

fn History.fit(edit self, car: Int, identifier: Str, since: Moment) {
  span = Span { since, until: none }
  is_taken = @papers.fits.any(fit => fit.identifier == identifier and fit.span.overlaps(span))
  reply = @clerk.fit(car, identifier, "{since}")
  expect reply.status() == if is_taken { 409 } else { 201 }
  if not is_taken {
    @papers.fits.push(Fit { id: reply.int_at("id"), car, identifier, span })
  }
}

// A line's own rental or fitting has been given a new end.
fn History.end_approvals(edit self, its_lines: [Line], end: Moment) {
  for line in its_lines {
    is_near =
      line.details.starts_at - @papers.margin <= end <= line.details.ends_at + @papers.margin
    if is_near and line.standing.status == :passed_on and @approved.has(under_of(line)) {
      _ = @approval_ended.add(line.id.value)
    }
  }
}

fn History.remove(edit self, fit: Fit, until: Moment) {
  span = Span { ..fit.span, until }
  is_taken = @papers.fits.any(other => {
    other.id != fit.id and other.identifier == fit.identifier and other.span.overlaps(span)
  })

  status = @clerk.record_removal(fit.id, "{until}").status()
  expect status == if until <= span.since { 400 } else if is_taken { 409 } else { 200 }
  if status == 200 and span != fit.span {
    @end_approvals(@lines.filter(line => @papers.fit_of(line) == fit), until)
  }

  for edit each in @papers.fits {
    if status == 200 and each.id == fit.id { each.span = span }
  }
}

// The driver signs none, one or both of its sheets.
fn History.rent_out(edit self, car: Int, span: Span, signatures: Int) {
  driver = one_of(@drivers)
  is_taken = @papers.hires.any(hire => hire.car == car and hire.span.overlaps(span))
  until: Text? = span.until.map(end => "{end}")
  reply = @clerk.write_rental(car, driver, "{span.since}", until)
  expect reply.status() == if is_taken { 409 } else { 201 }
  if is_taken { return }
  id = reply.int_at("id")
  @papers.hires.push(Hire { id, car, driver: driver.id, span })
  for _ in 0..signatures {
    @check()
    @sign(id)
  }
}

fn History.sign(edit self, id: Int) {
  hire = @papers.hires.first_where(each => each.id == id) else panic("there's no such rental")
  (sheet, time) = if hire.signatures == 0 {
    ("pickup", hire.span.since)
  } else {
    ("return", hire.span.until else return)
  }

  for driver in @drivers {
    expect driver.sign(id, sheet, "{time}").status()
      == if driver.id == hire.driver { 200 } else { 404 }
  }

  for edit each in @papers.hires {
    if each.id == id { each.signatures = min(hire.signatures + 1, 2) }
  }
}

fn History.mend_return(edit self, hire: Hire, until: Moment) {
  span = Span { ..hire.span, until }
  is_taken = @papers.hires.any(other => {
    other.id != hire.id and other.car == hire.car and other.span.overlaps(span)
  })

  status = @clerk.client.put("/rentals/{hire.id}/return", at("{until}")).status()
  expect status == if until <= span.since { 400 } else if is_taken { 409 } else { 200 }
  if status == 200 and span != hire.span {
    @end_approvals(@lines.filter(line => rentals_of(line).has(hire.id)), until)
  }

  for edit each in @papers.hires {
    if status == 200 and each.id == hire.id { each.span = span }
  }
}

// ## Statements

fn History.load(edit self, issuer: Str, batch: [SentLine]) {
  new = batch.filter(line => not @sent.has(Sent { issuer, line }))
  expect @clerk.load(batch, issuer).int_at("loaded") == new.size
  for line in new {
    @sent.push(Sent { issuer, line })
    if line.kind == "parking" and line.ends_at is none { _ = @papers.endless.add(line.reference) }
  }
}

fn some_charge(reference: Int, starts_at: Moment, is_session: Bool) -> SentLine {
  SentLine {
    reference: "{reference}",
    kind: if is_session { "parking" } else { "toll" },
    identifier: one_of(identifiers),
    place: one_of(["North Bridge", "north-bridge", "South Tunnel"]),
    starts_at: "{starts_at}",
    ends_at: if is_session and Sim.below(3) > 0 { "{starts_at + one_of([1h, 3h])}" } else { none },
    amount: one_of([0, 4, 4, 6, 6]),
  }
}

fn History.load_charges(edit self, count: Int) {
  batch = List.filled_by(count, i => some_charge(@sent.size + i, @some_time(), Sim.below(4) == 0))
  @load(one_of(issuers), batch)
}

fn History.charges(self) -> List<Line> { @lines.filter(line => not is_refund(line)) }

// A line that may well be for the same crossing as an earlier one.
fn History.load_twin(edit self, earlier: Line) {
  car = @papers.fit_of(earlier)?.car
  fit = pick(@papers.fits.filter(each => each.car == car)) else return
  starts_at = at_the_edge(earlier.details.starts_at, one_of([@papers.window, 1m, 1h]))
  twin = some_charge(@sent.size, starts_at, earlier.details.kind == :parking)
  @load(one_of(issuers), [SentLine { ..twin, identifier: fit.identifier }])
}

// It's for part of a charge or all of it, and now and then it has a slip.
fn some_refund(reference: Int, charge: SentLine) -> SentLine {
  SentLine {
    ..charge,
    reference: "{reference}",
    identifier: if Sim.below(5) == 0 { one_of(identifiers) } else { charge.identifier },
    starts_at: if is_heads() { charge.starts_at } else { "{handover(1) + 3h}" },
    ends_at: none,
    amount: -one_of([2, max(charge.amount, 2)]),
    refund_of: if Sim.below(5) == 0 { none } else { charge.reference },
  }
}

fn History.refund_before_its_charge(edit self) {
  (issuer, charge) = (one_of(issuers), some_charge(@sent.size, @some_time(), false))
  refund = some_refund(@sent.size + 1, charge)
  if is_heads() {
    @load(issuer, [refund])
    @check()
    if is_heads() { @absorb(@lines[@lines.size - 1]) }
  }

  @load(issuer, [refund, charge])
}

// A charge is loaded again from the other issuer, and one of the two is refunded, before or after.
fn History.copy_and_refund(edit self) {
  Sent { issuer, line } = pick(@sent.filter(each => each.line.amount > 0)) else return
  other = if issuer == issuers[0] { issuers[1] } else { issuers[0] }
  if is_heads() { @load(other, [line]) }
  @check()
  refund = line.refund("{@sent.size}", line.amount)
  @load(one_of([issuer, issuer, other]), [refund])
  @check()
  @load(other, [line])
}

fn named_charge(refund: Line, all: [Line]) -> Line? {
  all.first_where(line => {
    line.details.issuer == refund.details.issuer
      and line.details.reference == refund.details.refund_of
  })
}

// ## Clerks and drivers

fn outcome(reply: Reply) -> Text {
  match reply.status() {
    200 | 201 => "done"
    409 => reply.text_at("code")
    else => "{reply.status()}"
  }
}

// Checks the rules again, now that a person has put a line where it should be.
fn History.check_moved(edit self, id: Int, status: Status, rentals: [Int] = []) {
  @moved_by_hand = [id]
  @check()
  expect @line(id).standing.status == status and rentals_of(@line(id)) == rentals
}

fn History.line(self, id: Int) -> Line {
  @lines.first_where(line => line.id.value == id) else panic("there's no such line")
}

// What a clerk should be told on trying to charge a line to a rental.
fn History.outcome_of_charging(self, under: Under, is_separate: Bool) -> Text {
  line = @line(under.0)
  if is_refund(line) { return "follows_charge" }
  if @papers.answerable(line)?.id != under.1 { return "outside_rental" }
  @outcome_if_it_fits(line, is_separate)
}

fn History.outcome_if_it_fits(self, line: Line, is_separate: Bool) -> Text {
  is_repeat = @papers.twins(line, @lines)
    .any(twin => { is_on_a_driver(twin) and not is_refunded(twin, @lines) })

  if is_repeat and not is_separate { "duplicate" } else { "done" }
}

fn History.check_approved(edit self, id: Int, rentals: [Int], is_separate: Bool) {
  under = (id, rentals[0])
  _ = @approved.add(under)
  _ = @approval_ended.swap_remove(under.0)
  if is_separate { _ = @separate.add(under) }
  @check_moved(id, :passed_on, rentals)
}

fn History.pass_on(edit self, line: Line) {
  hire = @papers.answerable(line) else pick(@papers.hires) else return
  under = (line.id.value, hire.id)
  is_separate = Sim.below(3) == 0
  body = json.object().put("rental_id", hire.id).put("separate_crossing", is_separate)
  told = outcome(@clerk.client.post("/lines/{line.id}/pass-on", body.put("note", "Seen").finish()))
  is_disputed = line.standing.status == :disputed
  expect told == if is_disputed { "disputed" } else { @outcome_of_charging(under, is_separate) }
  if told == "done" { @check_approved(under.0, [hire.id], is_separate) }
}

// A clerk passes a line on, and its rental's return or its fitting's removal is then moved close
// by.
fn History.approve_and_mend(edit self) {
  line = pick(@charges().filter(each => @papers.answerable(each) is not none)) else return
  @pass_on(line)
  end = at_the_edge(line.details.ends_at, @papers.margin)
  if @papers.answerable(line) is some(hire) and hire.signatures < 2 {
    @mend_return(hire, end)
  } else if @papers.fit_of(line) is some(fit) {
    @remove(fit, end)
  }
}

fn History.sharers(self, line: Line) -> List<Int> { @papers.sharers(line).map(hire => hire.id) }

fn History.share(edit self, line: Line) {
  (rentals, is_separate) = (@sharers(line), Sim.below(3) == 0)
  body = json.object().put("separate_crossing", is_separate).put("note", "Seen")
  told = outcome(@clerk.client.post("/lines/{line.id}/share", body.finish()))
  expect told
    == if line.standing.status == :disputed {
      "disputed"
    } else if rentals.is_empty() {
      "not_shareable"
    } else {
      @outcome_if_it_fits(line, is_separate)
    }

  if told == "done" { @check_approved(line.id.value, rentals, is_separate) }
}

// The session runs across a handover, and may reach or pass the far end of either rental.
fn History.load_and_share(edit self) {
  starts_at = handover(1) - one_of([tick, 20m, 20m, 1h, 6h, 6h + tick])
  ends_at = handover(1) + one_of([tick, 10m, 10m, 1h, 6h, 6h + tick])
  session = SentLine { ..some_charge(@sent.size, starts_at, true), ends_at: "{ends_at}" }
  @load(one_of(issuers), [session])
  @check()
  @share(@lines[@lines.size - 1])
}

// A clerk shares a line, and its later return or its fitting's removal is then moved close by.
fn History.share_and_mend(edit self) {
  line = pick(@charges().filter(each => not @sharers(each).is_empty())) else return
  @share(line)
  (later, end) = (@papers.sharers(line)[1], at_the_edge(line.details.ends_at, @papers.margin))
  if later.signatures < 2 {
    @mend_return(later, end)
  } else if @papers.fit_of(line) is some(fit) {
    @remove(fit, end)
  }
}

// Says whether a line is a refund that the office mustn't keep.
fn History.is_owed(self, line: Line) -> Bool {
  if named_charge(line, @lines) is some(charge) { return amount_left(charge, @lines) > 0 }
  is_refund(line) and @lines.any(charge => {
    (a, b) = (line.details, charge.details)
    (a.issuer, a.identifier, a.starts_at) == (b.issuer, b.identifier, b.starts_at)
      and is_on_a_driver(charge)
      and amount_left(charge, @lines) > 0
  })
}

fn History.absorb(edit self, line: Line) {
  told = outcome(@clerk.client.post("/lines/{line.id}/absorb", `{"note":"Let it go"}`))
  expect told
    == if line.standing.status == :disputed {
      "disputed"
    } else if line.charge_id is not none or @is_owed(line) {
      "follows_charge"
    } else {
      "done"
    }

  if told == "done" { @check_moved(line.id.value, :absorbed) }
}

// Its time and its limit are often just those of one of the lines.
fn History.write_off(edit self) {
  before = at_the_edge(pick(@lines)?.details.ends_at else handover(1), one_of([0s, 24h]))
  up_to: Money = one_of([2, 3.99, 4, 6])
  issuer: Text? = if is_heads() { none } else { one_of(issuers) }
  chosen = @charges().filter(line => {
    line.standing.status == :pending
      and line.details.ends_at < before
      and line.details.amount <= up_to
      and line.details.issuer == (issuer else line.details.issuer)
  })

  // A refund is only ever taken with its charge.
  taken = @lines.filter(line => chosen.any(each => each.id == (line.charge_id else line.id)))
  (others, bills) = (@lines.filter(line => not taken.has(line)), @open_bills())
  reply = @clerk.write_off("{before}", up_to, issuer)
  expect reply.int_at("lines") == taken.size
  expect reply.json_at("amount") == "{taken.sum(line => line.details.amount)}"

  @moved_by_hand = taken.map(line => line.id.value)
  @check()
  expect taken.all(line => @line(line.id.value).standing.status == :absorbed)
  expect @open_bills() == bills
  for was in others.filter(line => not @lines.has(line)) {
    expect was.standing.status == :pending and @line(was.id.value).standing.hold == :duplicate
  }
}

fn History.link(edit self) {
  refund = pick(@lines.filter(line => is_refund(line) and line.charge_id is none)) else return
  charge = pick(@charges()) else return
  body = json.object().put("charge_id", charge.id.value).put("note", "The issuer says so")
  told = outcome(@clerk.client.post("/lines/{refund.id}/link", body.finish()))
  expect told
    == if charge.details.issuer != refund.details.issuer {
      "wrong_charge"
    } else if named_charge(refund, @lines) is some(named) and named != charge and @is_owed(refund) {
      "follows_charge"
    } else {
      "done"
    }

  if told != "done" { return }
  @moved_by_hand = [refund.id.value]
  @check()
  expect @line(refund.id.value).charge_id == charge.id
}

// The same line is then loaded again, since references here are counted from those that were sent.
fn History.withdraw(edit self) {
  line = pick(@lines.filter(each => is_refund(each) or Sim.below(8) == 0)) else return
  is_withdrawable = is_refund(line) and line.charge_id is none
  expect outcome(withdraw_as(admin(), line.id))
    == if is_withdrawable { "done" } else { "not_withdrawable" }
  if not is_withdrawable { return }

  at = @sent.find_where(each => {
    each.issuer == line.details.issuer and each.line.reference == line.details.reference
  }) else panic("every line was sent")

  sent = @sent.remove(at)
  others = @lines.filter(each => each.id != line.id)
  @lines = others
  @check()
  expect @lines == others
  @load(sent.issuer, [sent.line])
}

fn is_shared(line: Line) -> Bool { line.standing.shares is not none }

// A line that's one driver's has a single share.
fn shares_of(line: Line) -> List<Share> {
  if line.standing.shares is some(shares) { return shares }
  rental_id = line.standing.rental_id else return []
  [
    Share {
      rental_id,
      driver_id: line.standing.driver_id else return [],
      amount: line.details.amount,
    },
  ]
}

fn Person.shares_of(self, line: Line) -> List<Share> {
  shares_of(line).filter(share => share.driver_id.value == @id)
}

fn rentals_of(line: Line) -> List<Int> { shares_of(line).map(share => share.rental_id.value) }

fn is_on_a_driver(line: Line) -> Bool { not shares_of(line).is_empty() }

fn History.dispute(edit self, line: Line) {
  id = line.id.value
  for driver in if is_heads() { copy @drivers } else { @drivers.reversed() } {
    reply = driver.client.post("/lines/{id}/dispute", `{"reason":"Not me"}`)
    own = driver.shares_of(line).first() else {
      expect outcome(reply) == "404"
      continue
    }

    under = (id, own.rental_id.value)
    expect outcome(reply)
      == if is_refund(line) {
        "follows_charge"
      } else if @open.any(other => other.under.0 == id and other.driver != driver.id) {
        "disputed"
      } else if @disputed.has(under) {
        "already_disputed"
      } else {
        "done"
      }

    if reply.status() != 201 { continue }
    _ = @disputed.add(under)
    _ = @papers.upheld.swap_remove(id)
    @papers.disputed_on[id] = @papers.fit_of(line)?.car else panic("it was on a car")
    @open.push(OpenDispute { id: reply.int_at("id"), driver: driver.id, under })
    @check_moved(id, :disputed, rentals_of(line))
  }
}

// A line with a likely duplicate is disputed, and its issuer refunds all of it.
fn History.dispute_and_refund(edit self) {
  line = pick(@charges().filter(is_on_a_driver)) else return
  @load_twin(line)
  @check()
  @dispute(@line(line.id.value))
  Details { issuer, reference, identifier, starts_at, amount, .. } = line.details
  @load(issuer, [
    SentLine {
      reference: "{@sent.size}",
      identifier: "{identifier}",
      starts_at: "{starts_at}",
      amount: -max(amount, 2),
      refund_of: reference,
    },
  ])
}

fn History.rule(edit self) {
  OpenDispute { id, under, .. } = pick(@open) else return
  if Sim.below(3) == 0 {
    expect outcome(@clerk.rule_on(id, "uphold")) == "done"
    _ = @disputed.swap_remove(under)
    _ = @papers.upheld.add(under.0)
    @check_moved(under.0, :absorbed)
  } else {
    is_separate = Sim.below(3) == 0
    told = outcome(@clerk.rule_on(id, "reject", is_separate))
    line = @line(under.0)
    expect told
      == if not is_shared(line) {
        @outcome_of_charging(under, is_separate)
      } else if @sharers(line) != rentals_of(line) {
        "outside_rental"
      } else {
        @outcome_if_it_fits(line, is_separate)
      }

    if told != "done" { return }
    @check_approved(under.0, rentals_of(line), is_separate)
  }

  @open.retain(each => each.id != id)
}

// ## Weeks

fn Person.bill(self, week: Date) -> Reply { @client.get("/drivers/{@id}/bills/{week}") }

fn History.open_bills(self) -> List<Text> { @drivers.map(driver => driver.bill(@week).body) }

// The server is off while the week goes by, so this is a crash too.
fn History.issue_week(edit self) {
  kill()
  wait(day * 7)
  start([])
  week = @week
  expect @clerk.client.post("/weeks/{week}/issue", "").status() == 204
  for driver in @drivers {
    @issued.push(IssuedBill { driver, week, body: driver.bill(week).body })
  }

  @week = week.plus_days(7) else panic("a history is only weeks long")
}

fn History.perform(edit self, step: Step) {
  match step {
    :load_charges => @load_charges(2)
    :load_twin => if pick(@charges()) is some(earlier) { @load_twin(earlier) }
    :load_again => if pick(@sent) is some(sent) { @load(sent.issuer, [sent.line]) }
    :copy_and_refund => @copy_and_refund()
    :sign => if pick(@papers.hires.filter(hire => hire.signatures < 2)) is some(hire) {
      @sign(hire.id)
    }
    :mend_return => if pick(@papers.hires.filter(hire => hire.signatures < 2)) is some(hire) {
      @mend_return(hire, at_the_edge(hire.span.since + one_of([3h, 6h]), @papers.margin))
    }
    :replace_rental => if pick(@papers.hires) is some(hire) {
      expect @clerk.client.post("/rentals/{hire.id}/cancel", "").status() == 200
      @papers.hires.retain(each => each.id != hire.id)
      @check()
      until = if Sim.below(4) == 0 { none } else { hire.span.until }
      @rent_out(hire.car, Span { ..hire.span, until }, one_of([0, 1, 2, 2]))
    }
    :move_identifier => if pick(@papers.fits) is some(fit) {
      time = @some_time()
      @remove(fit, time)
      @check()
      @fit(one_of(@cars), fit.identifier, time)
    }
    :mend_removal => if pick(@papers.fits) is some(fit) { @remove(fit, @some_time() + 3h) }
    :replace_fitting => if pick(@papers.fits) is some(fit) {
      expect @clerk.delete_fitting(fit.id).status() == 204
      @papers.fits.retain(each => each.id != fit.id)
      @check()
      @fit(one_of(@cars), fit.identifier, fit.span.since)
    }
    :refund => if pick(@sent.filter(each => each.line.amount >= 0)) is some(charge) {
      issuer = if Sim.below(5) == 0 { one_of(issuers) } else { charge.issuer }
      @load(issuer, [some_refund(@sent.size, charge.line)])
    }
    :refund_before_its_charge => @refund_before_its_charge()
    :link => @link()
    :withdraw => @withdraw()
    :pass_on => if pick(@lines) is some(line) { @pass_on(line) }
    :approve_and_mend => @approve_and_mend()
    :share => if pick(@lines) is some(line) { @share(line) }
    :load_and_share => @load_and_share()
    :share_and_mend => @share_and_mend()
    :absorb => if pick(@lines) is some(line) { @absorb(line) }
    :write_off => @write_off()
    :dispute => if pick(@lines.filter(is_on_a_driver)) is some(line) { @dispute(line) }
    :dispute_and_refund => @dispute_and_refund()
    :rule => @rule()
    :issue_week => @issue_week()
  }
}

// ## The rules

fn lines_seen_by(person: Person) -> List<Line> {
  json.decode<List<Line>>(person.client.get("/lines?limit=200").json_at("items"))
}

fn History.check(edit self) {
  for was in @lines.filter(line => is_shared(line) and line.standing.status == :passed_on) {
    if not is_refund(was) and @sharers(was) != rentals_of(was) {
      _ = @approval_ended.add(was.id.value)
    }
  }

  all = lines_seen_by(@clerk)
  expect all.size == @sent.size
  for i, line in all {
    before = @lines.get(i)
    if is_refund(line) {
      @check_refund(before, line, all)
    } else {
      @check_charge(line, all)
      if not @moved_by_hand.has(line.id.value) { @check_matching(before, line, all) }
    }
  }

  for driver in @drivers { @check_bills(driver, all) }
  totals = @clerk.client.get("/unrecovered")
  for status in Status.all {
    amount = all.filter(line => line.standing.status == status).sum(line => line.details.amount)
    expect totals.json_at("totals.{status.name}") == "{amount}"
  }

  @lines = all
  @moved_by_hand = []
  @check_shareable()
  if pick(@charges()) is some(charge) { @check_facts(charge) }
}

fn under_of(line: Line) -> Under { (line.id.value, rentals_of(line).first() else 0) }

// Its driver signed for that time, and either it's beyond doubt or a clerk has approved it.
fn History.is_rightly_charged(self, line: Line) -> Bool {
  if is_shared(line) {
    return shares_of(line) == @fair_shares(line)
      and @approved.has(under_of(line))
      and not @approval_ended.has(line.id.value)
  }

  hire = @papers.answerable(line) else return false
  line.standing.rental_id?.value == hire.id
    and line.standing.driver_id?.value == hire.driver
    and (@papers.doubt(line) is none or @approved.has(under_of(line)))
    and not @approval_ended.has(line.id.value)
}

fn History.fair_shares(self, line: Line) -> List<Share> {
  [earlier, later] = @papers.sharers(line) else return []
  amounts = divide(line.details.amount, line, later.span.since)
  [
    Share { rental_id: Id(earlier.id), driver_id: Id(earlier.driver), amount: amounts[0] },
    Share { rental_id: Id(later.id), driver_id: Id(later.driver), amount: amounts[1] },
  ]
}

// Each driver bears their share of what's left of it.
fn History.check_what_is_left(self, charge: Line, all: [Line]) {
  with_refunds = all.filter(line => line.id == charge.id or line.charge_id == charge.id)
  borne = List.filled_by(2, i => with_refunds.sum(line => shares_of(line)[i].amount))
  expect borne == divide(amount_left(charge, all), charge, @papers.sharers(charge)[1].span.since)
}

fn History.check_shareable(self) {
  expected = @lines.filter(line => {
    line.standing.status == :pending
      and not @sharers(line).is_empty()
      and line.standing.hold != :duplicate
  })

  expect @clerk.shareable() == expected.map(line => Offer { line, shares: @fair_shares(line) })
}

// Against a pending line, one that's settled does. Then a tag's does, and then the first loaded.
fn keeps_its_place(twin: Line, line: Line) -> Bool {
  twin.standing.status != :pending
    or (twin.details.identifier.kind != :tag, twin.id.value)
      < (line.details.identifier.kind != :tag, line.id.value)
}

fn History.check_charge(self, line: Line, all: [Line]) {
  twins = @papers.twins(line, all)
  originals = twins.filter(twin => keeps_its_place(twin, line))
  if line.standing.status == :pending {
    expect (line.standing.hold == :duplicate) == not originals.is_empty()
  }

  match line.standing.hold {
    some(:duplicate) => expect originals.any(twin => {
      twin.id == line.standing.duplicate_of and twin.standing.duplicate_of != line.id
    })
    some(reason) => if @papers.doubt(line) is none | some(:unknown_end)
        and @approval_ended.has(line.id.value) {
      expect reason == :approval_ended
    } else {
      expect reason == @papers.doubt(line)
    }
    none => if line.standing.status == :passed_on {
      expect @is_rightly_charged(line)
      if is_shared(line) { @check_what_is_left(line, all) }
      expect is_refunded(line, all) or @separate.has(under_of(line)) or twins.all(twin => {
        twin.standing.status != :passed_on or @separate.has(under_of(twin))
      })
    }
  }
}

// What may happen to a charge that no person has moved.
fn History.check_matching(self, before: Line?, line: Line, all: [Line]) {
  if before is some(was) {
    is_settled = was.standing.status is :absorbed | :disputed or @is_rightly_charged(was)
    if is_settled { expect line.standing == was.standing }
    if line.standing == was.standing { return }
  }

  expect line.standing.status is :pending | :passed_on
  if line.standing.status == :passed_on {
    expect @papers.doubt(line) is none
    expect is_refunded(line, all)
      or @papers.twins(line, all).all(twin => twin.standing.status == :pending)
  }
}

fn without_amounts(standing: Standing) -> Standing {
  Standing {
    ..standing,
    shares: standing.shares.map(all => all.map(each => Share { ..each, amount: 0 })),
  }
}

fn History.check_refund(self, before: Line?, refund: Line, all: [Line]) {
  (named, is_by_hand) = (named_charge(refund, all), @moved_by_hand.has(refund.id.value))
  if before?.charge_id is some(id) { expect refund.charge_id == id }
  if all.first_where(line => line.id == refund.charge_id) is some(charge) {
    expect without_amounts(refund.standing) == without_amounts(charge.standing)
    if refund.standing.shares is some(shares) {
      expect shares.all(share => share.amount <= 0)
      expect shares.sum(share => share.amount) == refund.details.amount
    }

    if before?.charge_id is none and not is_by_hand {
      expect named == charge and charge.details.identifier == refund.details.identifier
      expect amount_left(charge, all) >= 0
    }
  } else if refund.standing.status == :absorbed {
    expect is_by_hand or before?.standing.status == :absorbed
    if named is some(charge) { expect amount_left(charge, all) <= 0 }
  } else if named is some(charge) and charge.details.identifier == refund.details.identifier {
    expect refund.standing.hold == :exceeds_charge
    expect amount_left(charge, all) < -refund.details.amount
  } else {
    expect refund.standing.hold == if named is none { :unknown_charge } else { :other_identifier }
  }
}

// Their bills come to their own part of each line that's passed on, and nothing of any other. Those
// that were issued haven't changed, so whatever moved since is on this week's.
fn History.check_bills(self, driver: Person, all: [Line]) {
  var theirs = all.filter(line => not driver.shares_of(line).is_empty())
  for edit line in theirs {
    if is_shared(line) { line.standing.shares = driver.shares_of(line) }
  }

  expect lines_seen_by(driver) == theirs

  var entries = json.decode<List<Entry>>(driver.bill(@week).json_at("entries"))
  for issued in @issued.filter(each => each.driver.id == driver.id) {
    bill = driver.bill(issued.week)
    expect bill.body == issued.body
    entries.append(json.decode<List<Entry>>(bill.json_at("entries")))
  }

  for line in all {
    part = driver.shares_of(line).sum(share => share.amount)
    billed = entries.filter(entry => entry.line_id == line.id.value).sum(entry => entry.billed)
    expect billed == if line.standing.status == :passed_on { part } else { 0 }
  }

  expect driver.owes() == entries.sum(entry => entry.billed)
}

// What the server finds in the database is what a search of all the papers finds.
fn History.check_facts(self, charge: Line) {
  facts = json.decode<Facts>(@clerk.client.get("/lines/{charge.id}/evidence").json_at("facts"))
  expect facts.fitting?.id.value == @papers.fit_of(charge)?.id
  expect facts.neighbors == @papers.neighbors(charge, @lines)
  found = facts.rentals.map(rental => rental.id.value)
  expect @papers.hires_near(charge).all(hire => found.has(hire.id))
  expect found.all(
    id => @papers.hires.any(hire => hire.id == id and hire.car == facts.fitting?.car_id.value)
  )
}

// Each car has a plate, a tag and two rentals.
fn begin(papers: Papers) -> History {
  clerk = add_person("cy", "clerk")
  drivers = [add_person("ann", "driver"), add_person("bo", "driver")]
  var history = History {
    clerk,
    drivers,
    cars: [clerk.add_car("red"), clerk.add_car("blue")],
    papers,
  }

  for i, identifier in identifiers { history.fit(history.cars[i / 2], identifier, handover(-9)) }
  for car in copy history.cars {
    for n in 0..2 {
      history.rent_out(car, Span { since: handover(n), until: handover(n + 1) }, one_of([1, 2, 2]))
    }
  }

  history.load_charges(8)
  history.check()
  history
}

test "the rules hold however lines and paperwork change" (steps: Steps, is_window_wider: Bool) {
  set_time_limit(10m)
  (margin, window) = if is_window_wider { (2m, 20m) } else { (15m, 5m) }
  with_settings(["HANDOVER_MARGIN={margin}", "DUPLICATE_WINDOW={window}"], () => {
    var history = begin(Papers { margin, window })
    for step in steps {
      history.perform(step)
      history.check()
    }
  })
}
