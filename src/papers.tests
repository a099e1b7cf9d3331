// A test's own copy of the fleet's paperwork, and what README.md and NOTES.md say follows from it.
// It's slow and plain, and calls none of the server's rules or queries.
import ./holds { Hold }
import ./lines { Details, Money }
import ./shown { Line }

pub data Span { since: Moment, until: Moment? }

pub fn Span.has(self, moment: Moment) -> Bool {
  @since <= moment and if @until is some(end) { moment < end } else { true }
}

pub fn Span.overlaps(self, other: Span) -> Bool { @has(other.since) or other.has(@since) }

fn Span.covers(self, line: Line) -> Bool {
  @has(line.details.starts_at) and line.details.ends_at <= (@until else line.details.ends_at)
}

fn Span.has_edge_near(self, line: Line, margin: Duration) -> Bool {
  [@since, @until else @since].any(edge => {
    line.details.starts_at - margin <= edge <= line.details.ends_at + margin
  })
}

pub data Fit { id: Int, car: Int, identifier: Text, span: Span }

// The pick-up sheet is signed first, so `signatures` is 0, 1 or 2.
pub data Hire { id: Int, car: Int, driver: Int, span: Span, signatures: Int = 0 }

pub data Papers {
  margin: Duration,
  window: Duration,
  fits: List<Fit> = [],
  hires: List<Hire> = [],              // A canceled one is removed.
  upheld: Set<Int> = Set(),            // The lines whose last dispute was upheld.
  disputed_on: Map<Int, Int> = Map(),  // The car of each line's last dispute.
  endless: Set<Text> = Set(),          // The references of the sessions that came with no end.
}

pub fn Papers.fit_of(self, line: Line) -> Fit? {
  @fits.first_where(fit => {
    fit.identifier == "{line.details.identifier}" and fit.span.has(line.details.starts_at)
  })
}

pub fn Papers.hires_near(self, line: Line) -> List<Hire> {
  fit = @fit_of(line) else return []
  @hires.filter(hire => {
    hire.car == fit.car
      and (hire.span.has(line.details.starts_at) or hire.span.has_edge_near(line, @margin))
  })
}

// Returns the rental whose driver a clerk may charge.
pub fn Papers.answerable(self, line: Line) -> Hire? {
  fit = try @fit_of(line)
  if not fit.span.covers(line) { return none }
  @hires.first_where(hire => {
    hire.car == fit.car
      and hire.signatures > 0
      and hire.span.until is not none
      and hire.span.covers(line)
  })
}

// Returns the two rentals that a clerk may share a line between, earlier first, or else none at
// all.
pub fn Papers.sharers(self, line: Line) -> List<Hire> {
  Details { starts_at, ends_at, kind, .. } = line.details
  fit = @fit_of(line) else return []
  if is_refund(line) or kind == :toll or not fit.span.covers(line) { return [] }
  during = @hires
    .filter(
      hire => hire.car == fit.car and hire.span.overlaps(Span { since: starts_at, until: ends_at })
    )
    .sorted_by(hire => hire.span.since)
  [earlier, later] = during else return []
  both = Span { since: earlier.span.since, until: later.span.until else return [] }
  is_signed = earlier.signatures > 0 and later.signatures > 0
  if is_signed and earlier.span.until == later.span.since and both.covers(line) {
    during
  } else {
    []
  }
}

// Returns the two shares of an amount of a line, earlier first.
pub fn divide(amount: Money, line: Line, handover: Moment) -> List<Money> {
  Details { starts_at, ends_at, .. } = line.details
  later = Money.units(amount.units * (ends_at - handover).micros() / (ends_at - starts_at).micros())
  [amount - later, later]
}

// Returns the doubt about who had the car, or none if the line is beyond doubt.
pub fn Papers.doubt(self, line: Line) -> Hold? {
  fit = @fit_of(line) else return :unknown_identifier
  if fit.span.has_edge_near(line, @margin) { return :near_fitting_change }
  near = @hires_near(line)
  if near.any(hire => hire.span.has_edge_near(line, @margin)) { return :near_handover }
  hire = near.first() else return :no_rental
  if hire.signatures == 0 { return :unsigned_pickup }
  if hire.span.until is none { return :not_returned }
  if hire.signatures == 1 { return :unsigned_return }
  if @endless.has(line.details.reference) { :unknown_end } else { none }
}

pub fn is_refund(line: Line) -> Bool { line.details.amount < 0 }

pub fn amount_left(charge: Line, all: [Line]) -> Money {
  charge.details.amount
    + all.filter(line => line.charge_id == charge.id).sum(line => line.details.amount)
}

// It has a refund, and nothing left.
pub fn is_refunded(charge: Line, all: [Line]) -> Bool {
  all.any(line => line.charge_id == charge.id) and amount_left(charge, all) <= 0
}

// Its driver is disputing it, or was let off.
fn Papers.is_contested(self, line: Line) -> Bool {
  line.standing.status == :disputed
    or (line.standing.status == :absorbed and @upheld.has(line.id.value))
}

fn start_within(a: Details, b: Details, distance: Duration) -> Bool {
  a.starts_at - distance <= b.starts_at <= a.starts_at + distance
}

fn run_together(a: Details, b: Details) -> Bool {
  a.identifier != b.identifier and a.starts_at < b.ends_at and b.starts_at < a.ends_at
}

fn is_copy(line: Line, of: Line) -> Bool {
  (a, b) = (line.details, of.details)
  of.id.value < line.id.value
    and a.issuer != b.issuer
    and (a.reference, a.kind, a.identifier, a.starts_at, a.amount)
      == (b.reference, b.kind, b.identifier, b.starts_at, b.amount)
}

// Returns the same car's other charges that are close enough to compare, if they still stand.
pub fn Papers.neighbors(self, line: Line, all: [Line]) -> List<Line> {
  car = @fit_of(line)?.car else return []
  all.filter(other => {
    (a, b) = (line.details, other.details)
    is_contested_here = @is_contested(other) and @disputed_on.get(other.id.value) == car
    other.id != line.id
      and not is_refund(other)
      and (not is_refunded(other, all) or @is_contested(other) or is_copy(line, other))
      and (@fit_of(other)?.car == car or is_contested_here)
      and (start_within(a, b, @window) or run_together(a, b))
  })
}

// These tests' places differ in their first letter, however else they're spelled.
pub fn Papers.is_one_crossing(self, a: Details, b: Details) -> Bool {
  if a.kind != b.kind { return false }
  if (a.identifier, a.issuer) != (b.identifier, b.issuer) and start_within(a, b, min(1m, @window)) {
    return true
  }

  if a.issuer == b.issuer and a.place[0].lower_ascii() != b.place[0].lower_ascii() { return false }
  if a.identifier == b.identifier { return a.starts_at == b.starts_at and a.amount == b.amount }
  start_within(a, b, @window) or run_together(a, b)
}

pub fn Papers.twins(self, line: Line, all: [Line]) -> List<Line> {
  @neighbors(line, all).filter(other => @is_one_crossing(line.details, other.details))
}
