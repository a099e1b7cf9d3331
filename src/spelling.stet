// Statements and clerks write the same plate, issuer or place in different ways.
import unicode

// Returns a text's letters and digits in upper case, so that "ab-123" and "AB 123" compare equal.
pub fn key(text: Str) -> Text {
  var kept = ""
  for c in unicode.upper(unicode.nfkc(text)).chars {
    if unicode.is_letter(c) or unicode.is_digit(c) { kept.push_char(c) }
  }

  unicode.nfc(kept)  // Letters that were apart may now join, as Korean ones do.
}

expect key(" ab-12.3 ") == "AB123"
expect key("mü 7") == "MÜ7"
expect key("--") == ""

// An identifier is stored as its key, and goes through `key` again each time that it's read.
test "a key is its own key, whichever characters meet" {
  // These join, split, change length or drop out when they're normalized or put in upper case.
  odd = "a1 -ßẞıİŉǰΐﬁ½㎏ｶﾞकिेㄱㅏ가\u{1100}\u{1161}\u{11A8}\u{301}\u{345}\u{200D}".char_list()
  for a in odd {
    for b in odd {
      for c in odd { expect key(key("{a}{b}{c}")) == key("{a}{b}{c}") }
    }
  }
}
