// What a statement knows a car by: a license plate or a toll tag.
import ./spelling

pub type Kind = tag | plate

// It's written as "plate:AB123" or "tag:0042". Reading one drops the code's case and punctuation.
pub type Identifier { pub readonly kind: Kind, code: Text }

const max_code_bytes = 64

pub Identifier is Equal

pub Identifier is Shown {
  fn text(self) -> Text { "{@kind.name}:{@code}" }
}

pub Identifier is FromText {
  misfit = "must be like plate:AB123 or tag:0042"
  fn read(text: Str) -> Identifier? {
    (kind, written) = text.cut(':')
    code = spelling.key(try written)
    if code.is_empty() or code.size > max_code_bytes { return none }
    Identifier { kind: try Kind.from_name(kind), code }
  }
}

expect Identifier.read("plate:ab-123") == Identifier { kind: :plate, code: "AB123" }
expect Identifier.read("tag:AB123") != Identifier.read("plate:AB123")
expect Identifier.read(each("AB123", "vin:1", "plate:", "tag:--")) is none

test "an identifier reads back as it was written" (code: Text) {
  if Identifier.read("tag:{code}") is some(tag) { expect Identifier.read("{tag}") == tag }
}
