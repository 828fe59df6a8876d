// The English spelling rules for plurals and possessives.

import unicode
import ./capitals { Capitals }

const prepositions: List<Text> = [
  "about", "above", "across", "after", "against", "along", "among", "around", "as", "at", "before",
  "behind", "below", "beneath", "between", "beyond", "by", "during", "for", "from", "in", "inside",
  "into", "near", "of", "on", "onto", "outside", "over", "per", "through", "to", "toward",
  "towards", "under", "until", "upon", "versus", "via", "with", "within", "without",
]

// Returns the phrase with a regular plural ending, or none if that might miss its noun.
pub fn regular_plural(phrase: Str) -> Text? {
  if may_end_in_an_object(phrase) { return none }
  with_plural_ending(phrase)
}

pub fn with_plural_ending(phrase: Str) -> Text {
  if phrase.strip_suffix("sis") is some(stem) { return "{stem}ses" }
  if ["s", "x", "z", "ch", "sh"].any(ending => phrase.ends_with(ending)) { return "{phrase}es" }
  if phrase.strip_suffix("y") is some(stem) and ends_in_consonant(stem) { return "{stem}ies" }
  "{phrase}s"
}

// With a preposition after the first word, the noun could be anywhere: compare "points of sale"
// with "point of sale terminals". Hyphens settle that, except in the middle of the last word, as in
// "proofs-of-concept".
pub fn may_end_in_an_object(phrase: Str) -> Bool {
  words = unicode.words(phrase)
  last = words.last() else return false
  parts = unicode.split_where(last, is_dash)
  words[1..].any(is_preposition)
    or (parts.size > 2 and parts[1..parts.size - 1].any(is_preposition))
}

fn is_preposition(word: Str) -> Bool {
  prepositions.has(unicode.trim_where(word, unicode.is_punctuation_or_symbol).lower_ascii())
}

pub fn is_dash(c: Char) -> Bool { unicode.category(c) == :dash_punctuation }

fn ends_in_consonant(text: Str) -> Bool {
  text.bytes.last() is some(last) and last.is_letter() and not "aeiou".has(last.lower_ascii())
}

// The apostrophe is never given capitals, since it may be markup such as "&rsquo;".
pub fn possessive_ending(noun: Str, is_plural: Bool, apostrophe: Str, capitals: Capitals) -> Text {
  if is_plural and noun.ends_with("s") { return apostrophe }
  if capitals == :upper { "{apostrophe}S" } else { "{apostrophe}s" }
}
