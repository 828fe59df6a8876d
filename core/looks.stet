// Tells whether two wordings look the same to a reader.

import unicode

// Whether the text has only printable ASCII characters, and no spaces.
spec fn is_plain(text: [u8]) -> Bool {
  every byte in text { '!' <= byte <= '~' }
}

// What claims compare spellings by. A plain one stands for itself, so that a slip in `as_seen`
// can't make two of those the same for the claims as well as for the code.
pub spec fn appearance(text: Str) -> [u8] {
  if is_plain(text) { text.bytes } else { as_seen(text).bytes }
}

// Returns a key that ignores how accents are encoded, invisible characters, spacing other than the
// gaps between words, and which of several identical characters was typed.
pub fn as_seen(text: Str) -> Text {
  claim if is_plain(text) { result == text }

  without_hidden_differences(unicode.nfc(text))
}

pub proof fn encodings_look_the_same(a: Str, b: Str) {
  claim if unicode.nfc_spec(a) == unicode.nfc_spec(b) { appearance(a) == appearance(b) }
}

fn without_hidden_differences(text: Str) -> Text {
  claim if is_plain(text) { result == text }

  var visible = "", is_after_gap = false
  for c in text.chars {
    invariant if is_plain(text) {
      not is_after_gap and visible.bytes + _rest.bytes == text.bytes
    }

    if c.is_space() {
      is_after_gap = not visible.is_empty()
    } else if not unicode.is_default_ignorable(c) {
      if is_after_gap { visible.push(' ') }
      visible.push_char(usual_form(c))
      is_after_gap = false
    }
  }

  visible
}

// NFKC would go too far, since a reader can tell "m²" from "m2".
fn usual_form(c: Char) -> Char {
  match c {
    '\u{2010}' | '\u{2011}' => '-'  // These are a hyphen and a non-breaking one.
    '\u{b5}' => '\u{3bc}'           // The micro sign is a Greek mu.
    else => c
  }
}
