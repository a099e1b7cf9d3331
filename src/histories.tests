// Random histories of two cars, two drivers and two issuers, in which the paperwork keeps changing
// after lines have been billed. Events fall on the edges of the margin and the window. Each reply
// is predicted, and after each step every line is checked against the test's own papers.
import json
import keys
import sim { one_of }
import server/scenarios
import ./decide { Facts }
import ./lines { Line, Money }
import ./papers { Fit, Hire, Papers, Span, is_refunded }
import ./scenes { Person, SentLine, add_person, at, feb_moment, tick, with_settings }

with scenarios, Keys, keys.KeyChecks = scenes.test_keys()

type Step =
  | load_charges
  | load_twin
  | load_again
  | sign
  | mend_return
  | replace_rental
  | move_identifier
  | mend_removal
  | replace_fitting

type Steps = List<Step> where 20 <= it.size <= 30

const identifiers: List<Text> = ["plate:A", "tag:1", "plate:B", "tag:2"]
const issuers: List<Text> = ["BRIDGES", "TAGS"]

data Sent { issuer: Text, line: SentLine }

data History {
  clerk: Person,
  drivers: List<Person>,
  cars: List<Int>,
  papers: Papers,
  sent: List<Sent> = [],
  lines: List<Line> = [],  // As they stood after the last step.
}

fn is_heads() -> Bool { Sim.below(2) == 0 }

fn pick<T: Copy + Owned>(items: [T]) -> T? {
  if items.is_empty() { none } else { items[Sim.below(items.size)] }
}

// ## Times

// Cars change hands about every six hours.
fn handover(n: Int) -> Moment { feb_moment("10T06:00") + 6h * n }

// A time at, just within or just beyond a distance from another, on either side.
fn at_the_edge(moment: Moment, distance: Duration) -> Moment {
  offset = one_of([0s, distance, distance + tick])
  if is_heads() { moment + offset } else { moment - offset }
}

fn History.some_time(self) -> Moment {
  at_the_edge(handover(Sim.below(2)) + one_of([0s, 3h, 3h, 6h]), @papers.margin)
}

// ## Paperwork

fn History.driver(self, id: Int) -> Person {
  @drivers.first_where(each => each.id == id) else panic("there's no such driver")
}

fn History.fit(edit self, car: Int, identifier: Str, since: Moment) {
  span = Span { since, until: none }
  is_taken = @papers.fits.any(fit => fit.identifier == identifier and fit.span.overlaps(span))
  reply = @clerk.fit(car, identifier, "{since}")
  expect reply.status() == if is_taken { 409 } else { 201 }
  if not is_taken {
    @papers.fits.push(Fit { id: reply.int_at("id"), car, identifier, span })
  }
}

fn History.remove(edit self, fit: Fit, until: Moment) {
  span = Span { ..fit.span, until }
  is_taken = @papers.fits.any(other => {
    other.id != fit.id and other.identifier == fit.identifier and other.span.overlaps(span)
  })

  status = @clerk.client.put("/fittings/{fit.id}/removal", at("{until}")).status()
  expect status == if until <= span.since { 400 } else if is_taken { 409 } else { 200 }
  for edit each in @papers.fits {
    if status == 200 and each.id == fit.id { each.span = span }
  }
}

// The driver signs none, one or both of its sheets.
fn History.rent_out(edit self, car: Int, span: Span, signatures: Int) {
  driver = one_of(@drivers)
  is_taken = @papers.hires.any(hire => hire.car == car and hire.span.overlaps(span))
  until: Text? = span.until.map(end => "{end}")
  reply = @clerk.write_rental(car, driver, "{span.since}", until)
  expect reply.status() == if is_taken { 409 } else { 201 }
  if is_taken { return }
  id = reply.int_at("id")
  @papers.hires.push(Hire { id, car, driver: driver.id, span })
  for _ in 0..signatures {
    @check()
    @sign(id)
  }
}

fn History.sign(edit self, id: Int) {
  hire = @papers.hires.first_where(each => each.id == id) else panic("there's no such rental")
  (sheet, time) = if hire.signatures == 0 {
    ("pickup", hire.span.since)
  } else {
    ("return", hire.span.until else return)
  }

  for driver in @drivers {
    expect driver.sign(id, sheet, "{time}").status()
      == if driver.id == hire.driver { 200 } else { 404 }
  }

  for edit each in @papers.hires {
    if each.id == id { each.signatures = min(hire.signatures + 1, 2) }
  }
}

fn History.mend_return(edit self, hire: Hire, until: Moment) {
  span = Span { ..hire.span, until }
  is_taken = @papers.hires.any(other => {
    other.id != hire.id and other.car == hire.car and other.span.overlaps(span)
  })

  status = @clerk.client.put("/rentals/{hire.id}/return", at("{until}")).status()
  expect status == if until <= span.since { 400 } else if is_taken { 409 } else { 200 }
  for edit each in @papers.hires {
    if status == 200 and each.id == hire.id { each.span = span }
  }
}

// ## Statements

fn History.load(edit self, issuer: Str, batch: [SentLine]) {
  new = batch.filter(line => not @sent.has(Sent { issuer, line }))
  expect @clerk.load(batch, issuer).int_at("loaded") == new.size
  for line in new { @sent.push(Sent { issuer, line }) }
}

fn some_charge(reference: Int, starts_at: Moment, is_session: Bool) -> SentLine {
  SentLine {
    reference: "{reference}",
    kind: if is_session { "parking" } else { "toll" },
    identifier: one_of(identifiers),
    place: one_of(["North Bridge", "north-bridge", "South Tunnel"]),
    starts_at: "{starts_at}",
    ends_at: if is_session { "{starts_at + one_of([1h, 3h])}" } else { none },
    amount: if is_heads() { 4 } else { 6 },
  }
}

fn History.load_charges(edit self, count: Int) {
  batch = List.filled_by(count, i => some_charge(@sent.size + i, @some_time(), Sim.below(4) == 0))
  @load(one_of(issuers), batch)
}

fn History.charges(self) -> List<Line> { @lines.filter(line => line.details.amount > 0) }

// A line that may well be for the same crossing as an earlier one.
fn History.load_twin(edit self) {
  earlier = pick(@charges()) else return
  car = @papers.fit_of(earlier)?.car
  fit = pick(@papers.fits.filter(each => each.car == car)) else return
  starts_at = at_the_edge(earlier.details.starts_at, @papers.window)
  twin = some_charge(@sent.size, starts_at, earlier.details.kind == :parking)
  @load(one_of(issuers), [SentLine { ..twin, identifier: fit.identifier }])
}

fn History.perform(edit self, step: Step) {
  match step {
    :load_charges => @load_charges(2)
    :load_twin => @load_twin()
    :load_again => if pick(@sent) is some(sent) { @load(sent.issuer, [sent.line]) }
    :sign => if pick(@papers.hires.filter(hire => hire.signatures < 2)) is some(hire) {
      @sign(hire.id)
    }
    :mend_return => if pick(@papers.hires.filter(hire => hire.signatures < 2)) is some(hire) {
      @mend_return(hire, at_the_edge(hire.span.since + one_of([3h, 6h]), @papers.margin))
    }
    :replace_rental => if pick(@papers.hires) is some(hire) {
      expect @clerk.client.post("/rentals/{hire.id}/cancel", "").status() == 200
      @papers.hires.retain(each => each.id != hire.id)
      @check()
      until = if Sim.below(4) == 0 { none } else { hire.span.until }
      @rent_out(hire.car, Span { ..hire.span, until }, one_of([0, 1, 2, 2]))
    }
    :move_identifier => if pick(@papers.fits) is some(fit) {
      time = @some_time()
      @remove(fit, time)
      @check()
      @fit(one_of(@cars), fit.identifier, time)
    }
    :mend_removal => if pick(@papers.fits) is some(fit) { @remove(fit, @some_time() + 3h) }
    :replace_fitting => if pick(@papers.fits) is some(fit) {
      expect @clerk.client.delete("/fittings/{fit.id}").status() == 204
      @papers.fits.retain(each => each.id != fit.id)
      @check()
      @fit(one_of(@cars), fit.identifier, fit.span.since)
    }
  }
}

// ## The rules

fn lines_seen_by(person: Person) -> List<Line> {
  json.decode<List<Line>>(person.client.get("/lines?limit=200").json_at("items"))
}

fn History.check(edit self) {
  all = lines_seen_by(@clerk)
  expect all.size == @sent.size
  for line in all { @check_charge(line, all) }

  for driver in @drivers {
    theirs = all.filter(line => line.standing.driver_id?.value == driver.id)
    expect lines_seen_by(driver) == theirs
    expect driver.owes() == theirs.sum(line => line.details.amount)
  }

  @lines = all
  if pick(@charges()) is some(charge) { @check_facts(charge) }
}

fn History.check_charge(self, line: Line, all: [Line]) {
  twins = @papers.twins(line, all)
  match line.standing.hold {
    some(:duplicate) => expect twins.any(twin => {
      twin.id == line.standing.duplicate_of and twin.standing.duplicate_of != line.id
    })
    some(reason) => expect reason == @papers.doubt(line)
    none => {
      hire = @papers.answerable(line)
      expect hire?.id == line.standing.rental_id?.value
      expect hire?.driver == line.standing.driver_id?.value
      expect @papers.doubt(line) is none
      expect twins.all(twin => twin.standing.status != :passed_on)
    }
  }
}

// What the server finds in the database is what a search of all the papers finds.
fn History.check_facts(self, charge: Line) {
  facts = json.decode<Facts>(@clerk.client.get("/lines/{charge.id}/evidence").json_at("facts"))
  expect facts.fitting?.id.value == @papers.fit_of(charge)?.id
  expect facts.neighbors == @papers.neighbors(charge, @lines)
  found = facts.rentals.map(rental => rental.id.value)
  expect @papers.hires_near(charge).all(hire => found.has(hire.id))
  expect found.all(
    id => @papers.hires.any(hire => hire.id == id and hire.car == facts.fitting?.car_id.value)
  )
}

// Each car has a plate, a tag and two rentals.
fn begin(papers: Papers) -> History {
  clerk = add_person("cy", "clerk")
  drivers = [add_person("ann", "driver"), add_person("bo", "driver")]
  var history = History {
    clerk,
    drivers,
    cars: [clerk.add_car("red"), clerk.add_car("blue")],
    papers,
  }

  for i, identifier in identifiers { history.fit(history.cars[i / 2], identifier, handover(-9)) }
  for car in copy history.cars {
    for n in 0..2 {
      history.rent_out(car, Span { since: handover(n), until: handover(n + 1) }, one_of([1, 2, 2]))
    }
  }

  history.load_charges(8)
  history.check()
  history
}

test "the rules hold however the paperwork changes" (steps: Steps, is_window_wider: Bool) {
  set_time_limit(10m)
  (margin, window) = if is_window_wider { (2m, 20m) } else { (15m, 5m) }
  with_settings(["HANDOVER_MARGIN={margin}", "DUPLICATE_WINDOW={window}"], () => {
    var history = begin(Papers { margin, window })
    for step in steps {
      history.perform(step)
      history.check()
    }
  })
}
