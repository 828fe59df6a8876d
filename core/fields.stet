// Checks a term's own fields for blanks and stray spaces.

import unicode
import ./errors { Problem }
import ./terms { Term }

// Whether a reader would see nothing.
spec fn is_blank_spec(text: Str) -> Bool {
  every c in text.chars { c.is_space() or unicode.is_default_ignorable(c) }
}

// A key is never printed, so it needn't be visible.
pub spec fn has_blank(term: Term) -> Bool {
  unicode.trim(term.key).size == 0
    or is_blank_spec(term.short)
    or is_blank_spec(term.long)
    or (term.short_plural is some(text) and is_blank_spec(text))
    or (term.long_plural is some(text) and is_blank_spec(text))
    or (term.short_article is some(text) and is_blank_spec(text))
    or (term.long_article is some(text) and is_blank_spec(text))
}

spec fn is_padded_spec(text: Str) -> Bool { unicode.trim(text).size < text.size }

// Whether a wording begins or ends with white space. The key isn't one, since it's never printed.
pub spec fn has_stray_space(term: Term) -> Bool {
  is_padded_spec(term.short)
    or is_padded_spec(term.long)
    or (term.short_plural is some(text) and is_padded_spec(text))
    or (term.long_plural is some(text) and is_padded_spec(text))
    or (term.short_article is some(text) and is_padded_spec(text))
    or (term.long_article is some(text) and is_padded_spec(text))
}

pub fn check(term: Term) fails Problem {
  claim if has_blank(term) {
    fails :blank_term
  } else if has_stray_space(term) {
    fails :stray_space(key) and key == term.key
  } else {
    succeeds
  }

  if unicode.trim(term.key).is_empty() { fail :blank_term }

  wordings: [Str?; 6] = [
    term.short,
    term.long,
    term.short_plural,
    term.long_plural,
    term.short_article,
    term.long_article,
  ]
  check_wordings(wordings, term.key)
}

// Checks some wordings of the term with this key. None stands for one that the term leaves out.
pub fn check_wordings(wordings: [Str?], key: Str) fails Problem {
  if wordings.any(wording => wording is some(text) and is_blank(text)) { fail :blank_term }
  if wordings.any(wording => wording is some(text) and is_padded(text)) { fail :stray_space(key) }
}

fn is_blank(text: Str) -> Bool {
  claim result == is_blank_spec(text)

  text.chars.all(c => c.is_space() or unicode.is_default_ignorable(c))
}

fn is_padded(text: Str) -> Bool {
  claim result == is_padded_spec(text)

  unicode.trim(text).size < text.size
}
