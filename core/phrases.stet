// Puts together the long form of a term that has tags.

import ./lexicon { Lexicon }
import ./long_forms { Inner, Segment }
import ./terms { Phrase, Reference }

// The long form of the term at `at`, as the reference asks for it. `is_short` says of each term
// whether an earlier explanation of it counts there.
pub fn build(
  lexicon: Lexicon,
  at: Size,
  reference: Reference,
  is_short: pure fn(Size) -> Bool,
) -> Phrase {
  outer = Inner { term: at, is_plural: reference.is_plural }
  var phrase = Phrase { text: "" }
  if reference.has_article { phrase.text = "{article_for(lexicon, outer, is_short)} " }
  if reference.capitals != :as_written and terms.has_latin_letter(spelled_out(lexicon, at)) {
    phrase.symbols_from = phrase.text.size
  }

  add_words(edit phrase, lexicon, outer, is_short)
  phrase
}

// The long form of the term at `at`, with no inner reference abbreviated.
pub fn spelled_out(lexicon: Lexicon, at: Size) -> Text {
  if not terms.has_tags(lexicon.terms[at]) { return lexicon.terms[at].long }

  var phrase = Phrase { text: "" }
  add_words(edit phrase, lexicon, Inner { term: at }, _ => false)
  phrase.text
}

// The article is that of the term whose own words come first.
fn article_for(lexicon: Lexicon, outer: Inner, is_short: pure fn(Size) -> Bool) -> Text {
  var first = outer
  while not is_short(first.term) {
    long_form = lexicon.links.long_form(first) else panic("the reference was checked")
    some(:inner(inner)) = long_form.segments.first() else {
      return lexicon.terms[first.term].long_article else panic("the reference was checked")
    }

    first = inner
  }

  lexicon.terms[first.term].short_article else panic("the reference was checked")
}

fn add_words(edit phrase: Phrase, lexicon: Lexicon, outer: Inner, is_short: pure fn(Size) -> Bool) {
  // What's left to write, with the next segment last.
  var pending: List<Segment> = [:inner(outer)]
  while pending.pop() is some(segment) {
    match segment {
      :words(words) => phrase.text.add(words)
      :inner(inner) if is_short(inner.term) => {
        phrase.is_in_short_form.grow_to(phrase.text.size, false)
        phrase.text.add(terms.short_form(lexicon.terms[inner.term], inner.is_plural))
        phrase.is_in_short_form.grow_to(phrase.text.size, true)
      }
      :inner(inner) => {
        long_form = lexicon.links.long_form(inner) else panic("the reference was checked")
        pending.append(long_form.segments.reversed())
      }
    }
  }
}
