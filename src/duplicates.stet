// Spots one crossing that was billed twice. The lines that are compared are all of one car's.
import ./lines { Details, Line }
import ./spelling

// Issuers each name a place their own way, so only one issuer's places can be told apart.
fn may_be_same_place(a: Details, b: Details) -> Bool {
  a.issuer != b.issuer or spelling.key(a.place) == spelling.key(b.place)
}

// The plate's price is often higher than the tag's, so those needn't agree. Under one identifier,
// only an exact repeat counts, as when a statement is loaded again under another issuer's name.
pub fn is_same_crossing(a: Details, b: Details, window: Duration) -> Bool {
  if a.kind != b.kind or not may_be_same_place(a, b) { return false }
  if a.identifier == b.identifier { return a.starts_at == b.starts_at and a.amount == b.amount }
  a.starts_at - b.starts_at <= window and b.starts_at - a.starts_at <= window
}

// A line that has been settled keeps its place. Of two that are pending, the tag's comes first, as
// it's usually the cheaper, and then the one that was loaded first.
fn comes_before(other: Line, line: Line) -> Bool {
  if other.standing.status != :pending { return true }
  if other.details.identifier.kind == line.details.identifier.kind {
    return other.id.value < line.id.value
  }

  other.details.identifier.kind == :tag
}

// Returns the line that this one seems to repeat.
pub fn original_of(line: Line, neighbors: [Line], window: Duration) -> Line? {
  claim if result is some(original) {
    neighbors.has(original) and is_same_crossing(original.details, line.details, window)
  }

  claim if any other in neighbors {
    other.standing.status != :pending and is_same_crossing(other.details, line.details, window)
  } {
    result is not none
  }

  neighbors.first_where(other => {
    is_same_crossing(other.details, line.details, window) and comes_before(other, line)
  })
}

// A plate's toll and a tag's at one place, within the window, are one crossing whatever they cost.
pub proof fn both_identifiers_are_spotted(a: Details, b: Details, window: Duration) {
  require a.identifier.kind == :plate and b.identifier.kind == :tag
  require a.kind == b.kind and a.place == b.place
  require a.starts_at - b.starts_at <= window and b.starts_at - a.starts_at <= window
  claim is_same_crossing(a, b, window) and is_same_crossing(b, a, window)
}

// Two new lines for one crossing aren't both let through, and don't hold each other up.
pub proof fn one_of_a_pair_is_held(a: Line, b: Line, window: Duration) {
  require a.id != b.id and a.standing.status == :pending and b.standing.status == :pending
  claim if is_same_crossing(a.details, b.details, window) {
    (original_of(a, [b], window) is none) != (original_of(b, [a], window) is none)
  }
}
