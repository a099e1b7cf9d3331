// Statements and clerks write the same plate, issuer or place in different ways.
import unicode

// Returns a text's letters and digits in upper case, so that "ab-123" and "AB 123" compare equal.
pub fn key(text: Str) -> Text {
  var kept = ""
  for c in unicode.upper(unicode.nfkc(text)).chars {
    if unicode.is_letter(c) or unicode.is_digit(c) { kept.push_char(c) }
  }

  kept
}

expect key(" ab-12.3 ") == "AB123"
expect key("mü 7") == "MÜ7"
expect key("--") == ""
