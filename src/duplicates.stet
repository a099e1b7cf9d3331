// Spots one crossing that was billed twice. The lines that are compared are all of one car's.
import ./lines { Details, Line }
import ./spelling

// Issuers each name a place their own way, so only one issuer's places can be told apart.
fn may_be_same_place(a: Details, b: Details) -> Bool {
  a.issuer != b.issuer or spelling.key(a.place) == spelling.key(b.place)
}

// Starts that are this close are one crossing, whatever the places are called.
const same_moment = 60s

fn start_within(a: Details, b: Details, distance: Duration) -> Bool {
  a.starts_at - b.starts_at <= distance and b.starts_at - a.starts_at <= distance
}

// The plate's price is often higher than the tag's, so those needn't agree. One issuer's lines
// under one identifier are separate crossings unless they're exact repeats.
pub fn is_same_crossing(a: Details, b: Details, window: Duration) -> Bool {
  claim result == is_one_crossing(a, b, window)

  if a.kind != b.kind { return false }
  is_one_source = a.identifier == b.identifier and a.issuer == b.issuer
  if not is_one_source and start_within(a, b, min(same_moment, window)) { return true }
  if not may_be_same_place(a, b) { return false }
  if a.identifier == b.identifier { return a.starts_at == b.starts_at and a.amount == b.amount }
  start_within(a, b, window) or (a.starts_at < b.ends_at and b.starts_at < a.ends_at)
}

// Says whether a line is an earlier one that was loaded again under another issuer's name.
pub fn is_copy(line: Line, earlier: Line) -> Bool {
  (a, b) = (line.details, earlier.details)
  earlier.id.value < line.id.value
    and a.issuer != b.issuer
    and a.reference == b.reference
    and a.kind == b.kind
    and a.identifier == b.identifier
    and a.starts_at == b.starts_at
    and a.amount == b.amount
}

// A line that has been settled keeps its place. Of two that are pending, the tag's comes first, as
// it's usually the cheaper, and then the one that was loaded first.
fn comes_before(other: Line, line: Line) -> Bool {
  if other.standing.status != :pending { return true }
  if other.details.identifier.kind == line.details.identifier.kind {
    return other.id.value < line.id.value
  }

  other.details.identifier.kind == :tag
}

// Another of the car's charges, which is close in time and still stands. One that has been refunded
// in full only stands if it's disputed or was let off, or against its own copy.
pub data Neighbor { line: Line, is_refunded_in_full: Bool }

// Returns the neighbor that this line seems to repeat.
pub fn original_of(line: Line, neighbors: [Neighbor], window: Duration) -> Neighbor? {
  claim if result is some(original) {
    neighbors.has(original) and repeats(line, original.line, window)
  }

  claim (result is not none) == any other in neighbors { repeats(line, other.line, window) }

  neighbors.first_where(other => {
    is_same_crossing(other.line.details, line.details, window) and comes_before(other.line, line)
  })
}

// ## What the claims mean
// README.md says what one crossing is, and NOTES.md says which of its lines keeps its place. These
// are written from those, and all that they share with the code above is `spelling.key`.

pub spec fn is_one_crossing(a: Details, b: Details, window: Duration) -> Bool {
  apart = max(a.starts_at, b.starts_at) - min(a.starts_at, b.starts_at)
  is_elsewhere = a.issuer == b.issuer and spelling.key(a.place) != spelling.key(b.place)
  is_exact_repeat = a.starts_at == b.starts_at and a.amount == b.amount
  is_close = if a.identifier == b.identifier { is_exact_repeat } else { apart <= window }
  has_two_sources = a.identifier != b.identifier or a.issuer != b.issuer
  a.kind == b.kind
    and ((is_close and not is_elsewhere)
      or (has_two_sources and apart <= 60s and apart <= window)
      or (a.identifier != b.identifier and overlap(a, b) and not is_elsewhere))
}

spec fn overlap(a: Details, b: Details) -> Bool {
  a.starts_at < b.ends_at and b.starts_at < a.ends_at
}

// Both lines are for one crossing, and it's `other` that keeps its place.
pub spec fn repeats(line: Line, other: Line, window: Duration) -> Bool {
  keeps_its_place = match (other.details.identifier.kind, line.details.identifier.kind) {
    (:tag, :plate) => true
    (:plate, :tag) => other.standing.status != :pending
    else => other.standing.status != :pending or other.id.value < line.id.value
  }

  keeps_its_place and is_one_crossing(other.details, line.details, window)
}

// A plate's toll and a tag's at one place, within the window, are one crossing whatever they cost.
pub proof fn both_identifiers_are_spotted(a: Details, b: Details, window: Duration) {
  require a.identifier.kind == :plate and b.identifier.kind == :tag
  require a.kind == b.kind and a.place == b.place
  require a.starts_at - b.starts_at <= window and b.starts_at - a.starts_at <= window
  claim is_same_crossing(a, b, window) and is_same_crossing(b, a, window)
}

// So are two issuers' lines, whatever each calls the place.
pub proof fn two_issuers_are_spotted(a: Details, b: Details, window: Duration) {
  require a.issuer != b.issuer and a.identifier != b.identifier and a.kind == b.kind
  require a.starts_at - b.starts_at <= window and b.starts_at - a.starts_at <= window
  claim is_same_crossing(a, b, window)
}

// So is a line that's loaded again under another reference or another issuer's name.
pub proof fn a_repeat_is_spotted(line: Details, issuer: Text, reference: Text, window: Duration) {
  claim is_same_crossing(line, Details { ..line, issuer, reference }, window)
}

// A copy gives way to the line that it copies, wherever that stands and whatever the window is.
pub proof fn a_copy_gives_way(line: Line, earlier: Line, window: Duration) {
  claim if is_copy(line, earlier) { repeats(line, earlier, window) }
}

// A car is in one place at a time. So however a second line for the same instant is worded and
// priced, it gets through only if the same issuer bills the same plate or tag.
pub proof fn one_instant_is_one_crossing(a: Details, b: Details, window: Duration) {
  require window >= 0s and a.kind == b.kind and a.starts_at == b.starts_at
  claim is_same_crossing(a, b, window) or (a.issuer == b.issuer and a.identifier == b.identifier)
}

// Nobody pays under both the plate and the tag for the same moment in one car park.
pub proof fn one_stay_is_one_crossing(a: Details, b: Details, moment: Moment, window: Duration) {
  require a.identifier != b.identifier and a.kind == b.kind and a.place == b.place
  require a.starts_at <= moment < a.ends_at and b.starts_at <= moment < b.ends_at
  claim is_same_crossing(a, b, window)
}

// A crossing is never held for one that's plainly another, such as the drive back.
pub proof fn separate_crossings_are_not_held(line: Line, other: Neighbor, window: Duration) {
  spec (a, b) = (line.details, other.line.details)
  spec apart = max(a.starts_at - b.starts_at, b.starts_at - a.starts_at)

  require window >= 0s

  claim if a.kind != b.kind
      or (apart > window and not overlap(a, b))
      or (apart > 60s and a.issuer == b.issuer and spelling.key(a.place) != spelling.key(b.place))
      or (apart > 60s and a.identifier == b.identifier)
      or (a.identifier == b.identifier
        and a.issuer == b.issuer
        and (a.starts_at != b.starts_at or a.amount != b.amount)) {
    original_of(line, [other], window) is none
  }
}

// Two new lines for one crossing aren't both let through, and don't hold each other up.
pub proof fn one_of_a_pair_is_held(first: Neighbor, second: Neighbor, window: Duration) {
  spec (a, b) = (first.line, second.line)

  require a.id != b.id and a.standing.status == :pending and b.standing.status == :pending

  claim if is_same_crossing(a.details, b.details, window) {
    (original_of(a, [second], window) is none) != (original_of(b, [first], window) is none)
  }
}

// However many new lines there are for a crossing, they can't hold each other up in a ring.
pub proof fn holds_form_no_ring(a: Line, b: Line, c: Line) {
  require [a, b, c].all(line => line.standing.status == :pending)
  claim not comes_before(a, a)
  claim if comes_before(a, b) and comes_before(b, c) { comes_before(a, c) }
}
