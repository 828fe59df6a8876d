// Tells whether two wordings look the same to a reader.

import unicode

// Returns a key that ignores how accents are encoded, invisible characters, spacing other than the
// gaps between words, and which of several identical characters was typed.
pub fn as_seen(text: Str) -> Text { without_hidden_differences(unicode.nfc(text)) }

pub proof fn encodings_look_the_same(a: Str, b: Str) {
  claim if unicode.nfc_spec(a) == unicode.nfc_spec(b) { as_seen(a) == as_seen(b) }
}

fn without_hidden_differences(text: Str) -> Text {
  var visible = ""
  for c in text.chars {
    if not unicode.is_default_ignorable(c) { visible.push_char(usual_form(c)) }
  }

  unicode.words(visible).join(" ")
}

// NFKC would go too far, since a reader can tell "m²" from "m2".
fn usual_form(c: Char) -> Char {
  match c {
    '\u{2010}' | '\u{2011}' => '-'  // These are a hyphen and a non-breaking one.
    '\u{b5}' => '\u{3bc}'           // The micro sign is a Greek mu.
    else => c
  }
}
