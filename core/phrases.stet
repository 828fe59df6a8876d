// Writes a reference, putting its long form together if the term has tags.

import ./capitals { Phrase }
import ./lexicon { Lexicon }
import ./links { Links }
import ./long_forms { Noun, Segment }
import ./plan { Explanations, Form, Mention, Place }
import ./terms { Reference }

// A point in the document, at which one of its own references is written.
pub data Point { place: Place, references_before: Size, explanations: read Explanations }

fn is_short(term: Size, point: Point) -> Bool {
  point.explanations.serve(Mention { term, place: point.place }, point.references_before)
}

pub spec fn short_terms(lexicon: Lexicon, point: Point) -> [Int] {
  opaque

  claim every term: Size {
    result.has(term) == (term < lexicon.terms.size and is_short(term, point))
  }

  range_list(0, lexicon.terms.size)
    .filter(term => Size.of(term) is some(at) and is_short(at, point))
}

// Which of those terms are short inside the long form of `term`.
spec fn short_inside(lexicon: Lexicon, term: Size, short: [Int]) -> [Int] {
  if lexicon.links.would_repeat_short_form(term) { [] } else { short }
}

// Rules 1 and 8: an inner reference is its term's short form if `short` lists that term, and
// otherwise its long form. It's never both.
pub spec fn words_for(lexicon: Lexicon, segments: [Segment], short: [Int]) -> [u8] {
  decreases (lexicon.links.height(segments), segments.size)

  last = segments.last() else return []
  words_for(lexicon, segments[..segments.size - 1], short) + match last {
    :words(words) => words.bytes
    :inner(inner) if short.has(inner.term) and lexicon.terms.get(inner.term) is some(term) =>
      terms.short_noun(term, inner.is_plural)
    :inner(inner) =>
      words_for(lexicon, lexicon.links.segments_of(inner), short_inside(lexicon, inner.term, short))
  }
}

// What goes in front of those words, if the reference asks for an article.
pub spec fn article_of(lexicon: Lexicon, inner: Noun, short: [Int]) -> Text? {
  decreases lexicon.links.rank_of(inner.term)

  long_form = try lexicon.links.long_form(inner)
  if short.has(inner.term) { return lexicon.terms[inner.term].short_article }
  if long_form.segments.first() is some(:inner(first)) {
    return article_of(lexicon, first, short_inside(lexicon, inner.term, short))
  }

  lexicon.terms[inner.term].long_article
}

pub spec fn is_phrase_for(
  text: [u8],
  lexicon: Lexicon,
  at: Size,
  reference: Reference,
  short: [Int],
) -> Bool {
  outer = Noun { term: at, is_plural: reference.is_plural }
  words = words_for(lexicon, [:inner(outer)], short)
  if not reference.has_article { return text == words }
  article_of(lexicon, outer, short) is some(article) and text == article.bytes + [' '] + words
}

pub spec fn is_unabbreviated(text: [u8], lexicon: Lexicon, at: Size) -> Bool {
  at < lexicon.terms.size
    and text
      == if terms.has_tags(lexicon.terms[at]) {
        words_for(lexicon, [:inner(Noun { term: at })], [])
      } else {
        lexicon.terms[at].long.bytes
      }
}

// Whether `text` is what a reference to the term at `at` should become.
pub spec fn is_wording(
  text: [u8],
  lexicon: Lexicon,
  at: Size,
  reference: Reference,
  form: Form,
  is_in_parentheses: Bool,
  apostrophe: Str,
  short: [Int],
) -> Bool {
  term = lexicon.terms.get(at) else return false
  if form == :short or not terms.has_tags(term) {
    return terms.is_wording(text, term, reference, form, is_in_parentheses, apostrophe, none)
  }

  any phrase: Phrase {
    is_phrase_for(phrase.text, lexicon, at, terms.long_request(term, reference, form), short)
      and terms.is_wording(text, term, reference, form, is_in_parentheses, apostrophe, phrase)
  }
}

// Writes a reference to the term at `at`.
pub fn write(
  lexicon: Lexicon,
  at: Size,
  reference: Reference,
  form: Form,
  is_in_parentheses: Bool,
  apostrophe: Str,
  point: Point,
) -> Text {
  proved require lexicon.can_write(at, reference)
  require at < lexicon.terms.size
  claim is_wording(
    result,
    lexicon,
    at,
    reference,
    form,
    is_in_parentheses,
    apostrophe,
    short_terms(lexicon, point),
  )

  term = lexicon.terms[at]
  if form == :short or not lexicon.has_tags(at) {
    return terms.write(term, reference, form, is_in_parentheses, apostrophe)
  }

  phrase = build(lexicon, at, terms.for_long_form(term, reference, form), point)
  terms.write(term, reference, form, is_in_parentheses, apostrophe, phrase)
}

// The long form of the term at `at`, as the reference asks for it.
fn build(lexicon: Lexicon, at: Size, reference: Reference, point: Point) -> Phrase {
  proved require lexicon.can_write(at, reference) and terms.has_tags(lexicon.terms[at])
  claim is_phrase_for(result.text, lexicon, at, reference, short_terms(lexicon, point))

  outer = Noun { term: at, is_plural: reference.is_plural }
  var phrase = Phrase { text: "" }
  if reference.has_article { phrase.text = "{article_for(lexicon, outer, point)} " }
  if reference.capitals != :as_written and terms.has_latin_letter(unabbreviated(lexicon, at)) {
    phrase.greek_symbols_from = phrase.text.size
  }

  add_words(edit phrase, lexicon, outer, point)
  phrase
}

// The long form of the term at `at`, with no inner reference abbreviated.
pub fn unabbreviated(lexicon: Lexicon, at: Size) -> Text {
  require at < lexicon.terms.size
  claim is_unabbreviated(result, lexicon, at)

  if not lexicon.has_tags(at) { return lexicon.terms[at].long }
  in_full(lexicon, Noun { term: at })
}

// The article is that of the term whose own words come first.
fn article_for(lexicon: Lexicon, outer: Noun, point: Point) -> Text {
  spec short = short_terms(lexicon, point)

  proved require lexicon.links.takes_article(outer)
  claim article_of(lexicon, outer, short) == result

  var first = outer, is_in_full = false
  while is_in_full or not is_short(first.term, point) {
    invariant lexicon.links.takes_article(first)
    invariant article_of(lexicon, first, if is_in_full { [] } else { short })
      == article_of(lexicon, outer, short)
    decreases lexicon.links.rank_of(first.term)

    long_form = lexicon.links.long_form(first) else panic("the reference was checked")
    some(:inner(inner)) = long_form.segments.first() else {
      return lexicon.terms[first.term].long_article else panic("the reference was checked")
    }

    if lexicon.links.would_repeat_short_form(first.term) { is_in_full = true }
    first = inner
  }

  lexicon.terms[first.term].short_article else panic("the reference was checked")
}

// How many segments these come to if nothing in them is short, counting themselves.
spec fn steps_for(links: Links, segments: [Segment]) -> Int {
  claim result >= 0
  decreases (links.height(segments), segments.size)

  last = segments.last() else return 0
  inside = if last is :inner(inner) { steps_for(links, links.segments_of(inner)) } else { 0 }
  steps_for(links, segments[..segments.size - 1]) + 1 + inside
}

// The words of a stack of segments, from the top down.
spec fn words_left(lexicon: Lexicon, pending: [Segment], short: [Int]) -> [u8] {
  top = pending.last() else return []
  words_for(lexicon, [top], short) + words_left(lexicon, pending[..pending.size - 1], short)
}

proof fn stacking_keeps_the_order(
  lexicon: Lexicon,
  pending: [Segment],
  added: [Segment],
  short: [Int],
) {
  claim words_left(lexicon, pending + added.reversed(), short)
    == words_for(lexicon, added, short) + words_left(lexicon, pending, short)
  claim steps_for(lexicon.links, pending + added.reversed())
    == steps_for(lexicon.links, pending) + steps_for(lexicon.links, added)
  decreases added.size

  if added.last() is some(last) {
    stacking_keeps_the_order(lexicon, pending + [last], added[..added.size - 1], short)
    prove pending + added.reversed() == pending + [last] + added[..added.size - 1].reversed()
  }
}

fn add_words(edit phrase: Phrase, lexicon: Lexicon, outer: Noun, point: Point) {
  spec short = short_terms(lexicon, point)

  proved require lexicon.links.long_form(outer) is not none
  claim phrase.text == (old phrase.text).bytes + words_for(lexicon, [:inner(outer)], short)

  // What's left to write, with the next segment last.
  var pending: List<Segment> = [:inner(outer)]
  while pending.pop() is some(segment) {
    invariant every each in pending {
      if each is :inner(inner) { lexicon.links.long_form(inner) is not none }
    }

    invariant phrase.text.bytes + words_left(lexicon, pending, short)
      == (old phrase.text).bytes + words_for(lexicon, [:inner(outer)], short)
    decreases steps_for(lexicon.links, pending)

    match segment {
      :words(words) => phrase.text.add(words)
      :inner(inner) if is_short(inner.term, point) => {
        phrase.is_in_short_form.grow_to(phrase.text.size, false)
        phrase.text.add(terms.short_form(lexicon.terms[inner.term], inner.is_plural))
        phrase.is_in_short_form.grow_to(phrase.text.size, true)
      }
      :inner(inner) if lexicon.links.would_repeat_short_form(inner.term) =>
        phrase.text.add(in_full(lexicon, inner))
      :inner(inner) => {
        long_form = lexicon.links.long_form(inner) else panic("the reference was checked")
        prove long_form.segments == lexicon.links.segments_of(inner)
        proof stacking_keeps_the_order(lexicon, pending, lexicon.links.segments_of(inner), short)
        pending.append(long_form.segments.reversed())
      }
    }
  }
}

// A long form with nothing short in it. `add_words` can't call itself for this, since an importer
// couldn't claim that a recursion never panics.
fn in_full(lexicon: Lexicon, outer: Noun) -> Text {
  proved require lexicon.links.long_form(outer) is not none
  claim result == words_for(lexicon, [:inner(outer)], [])

  var text = "", pending: List<Segment> = [:inner(outer)]
  while pending.pop() is some(segment) {
    invariant every each in pending {
      if each is :inner(inner) { lexicon.links.long_form(inner) is not none }
    }

    invariant text.bytes + words_left(lexicon, pending, [])
      == words_for(lexicon, [:inner(outer)], [])
    decreases steps_for(lexicon.links, pending)

    match segment {
      :words(words) => text.add(words)
      :inner(inner) => {
        long_form = lexicon.links.long_form(inner) else panic("the reference was checked")
        prove long_form.segments == lexicon.links.segments_of(inner)
        proof stacking_keeps_the_order(lexicon, pending, lexicon.links.segments_of(inner), [])
        pending.append(long_form.segments.reversed())
      }
    }
  }

  text
}
