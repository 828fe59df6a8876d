// Puts together the long form of a term that has tags.

import ./lexicon { Lexicon }
import ./long_forms { Inner, Segment }
import ./terms { Phrase, Reference }

// The long form of the term at `at`, as the reference asks for it. `is_short` says of each term
// whether an earlier explanation of it counts there.
pub fn build(
  lexicon: Lexicon,
  at: Size,
  reference: Reference,
  is_short: pure fn(Size) -> Bool,
) -> Phrase {
  var phrase = Phrase { text: "" }
  if reference.capitals != :as_written and terms.has_latin_letter(spelled_out(lexicon, at)) {
    phrase.symbols_from = phrase.text.size
  }

  add_words(edit phrase, lexicon, Inner { term: at, is_plural: reference.is_plural }, is_short)
  phrase
}

// The long form of the term at `at`, with no inner reference abbreviated.
pub fn spelled_out(lexicon: Lexicon, at: Size) -> Text {
  if not terms.has_tags(lexicon.terms[at]) { return lexicon.terms[at].long }

  var phrase = Phrase { text: "" }
  add_words(edit phrase, lexicon, Inner { term: at }, _ => false)
  phrase.text
}

fn add_words(edit phrase: Phrase, lexicon: Lexicon, outer: Inner, is_short: pure fn(Size) -> Bool) {
  // What's left to write, with the next segment last.
  var pending: List<Segment> = [:inner(outer)]
  while pending.pop() is some(segment) {
    match segment {
      :words(words) => phrase.text.add(words)
      :inner(inner) if is_short(inner.term) => {
        phrase.is_in_short_form.grow_to(phrase.text.size, false)
        phrase.text.add(terms.short_form(lexicon.terms[inner.term], inner.is_plural))
        phrase.is_in_short_form.grow_to(phrase.text.size, true)
      }
      :inner(inner) => {
        long_form = lexicon.links.long_form(inner) else panic("the reference was checked")
        pending.append(long_form.segments.reversed())
      }
    }
  }
}
