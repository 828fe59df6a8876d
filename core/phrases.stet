// Puts a term's long form together, with its article and its inner references.

import ./capitals { Capitals, Phrase }
import ./lexicon { Lexicon }
import ./links { Links }
import ./long_forms { Noun, Segment }
import ./plan { Explanations, Mention, Place }
import ./terms

// What a reference asks of its term's long form.
pub data Request { is_plural: Bool, is_possessive: Bool, has_article: Bool, capitals: Capitals }

// A point in the document, at which one of its own references is written. It decides which inner
// references are short. Where a point is optional, none means that nothing is short.
pub data Point { place: Place, references_before: Size, explanations: read Explanations }

// The long form of the term at `at`, with its article if that's requested.
pub fn build(lexicon: Lexicon, at: Size, request: Request, point: Point) -> Phrase {
  proved require has_long_form(lexicon, Noun { term: at, is_plural: request.is_plural })
  proved require if request.has_article {
    takes_article(lexicon, Noun { term: at, is_plural: request.is_plural })
  }

  claim is_phrase_for(result, lexicon, at, request, short_terms(lexicon, point))

  noun = Noun { term: at, is_plural: request.is_plural }
  var phrase = Phrase { text: "" }
  if request.has_article { phrase.text = "{article_for(lexicon, noun, point)} " }

  // In a long form that has a letter from A to Z, such as "γδ T cell", the Greek letters are
  // symbols and not words. An article is no part of that.
  if request.capitals != :as_written and has_latin_letter(unabbreviated(lexicon, at)) {
    phrase.greek_symbols_from = phrase.text.size
  }

  add_long_form(edit phrase, lexicon, noun, point)
  phrase
}

fn has_latin_letter(long: Str) -> Bool { long.bytes.any(byte => byte.is_letter()) }

// The long form of the term at `at`, with no inner reference short.
pub fn unabbreviated(lexicon: Lexicon, at: Size) -> Text {
  require at < lexicon.terms.size
  claim result == unabbreviated_spec(lexicon, at)

  var phrase = Phrase { text: "" }
  add_long_form(edit phrase, lexicon, Noun { term: at }, none)
  phrase.text
}

// The article is that of the term whose own words, or short form, come first.
fn article_for(lexicon: Lexicon, outer: Noun, outer_point: Point) -> Text {
  proved require takes_article(lexicon, outer)
  claim article_for_spec(lexicon, outer, short_terms(lexicon, outer_point)) == result

  var noun = outer, point: Point? = outer_point
  while first_reference(lexicon, noun) is some(first) {
    invariant takes_article(lexicon, noun)
    invariant article_for_spec(lexicon, noun, short_terms(lexicon, point))
      == article_for_spec(lexicon, outer, short_terms(lexicon, outer_point))
    decreases lexicon.links.rank_of(noun.term)

    prove takes_article(lexicon, first)
    point = point_inside(lexicon, noun.term, point)
    if is_short(first.term, point) {
      return lexicon.terms[first.term].short_article else panic("the reference was checked")
    }

    noun = first
  }

  lexicon.terms[noun.term].long_article else panic("the reference was checked")
}

// Returns none if the long form begins with words of its own.
fn first_reference(lexicon: Lexicon, noun: Noun) -> Noun? {
  require noun.term < lexicon.terms.size

  if not lexicon.has_tags(noun.term) { return none }
  if lexicon.links.long_form(noun)?.segments.first() is some(:inner(first)) { first } else { none }
}

// What's left to write of one long form.
data Unwritten { segments: [Segment], point: Point? }

fn add_long_form(edit phrase: Phrase, lexicon: Lexicon, noun: Noun, point: Point?) {
  spec finished = (old phrase.text).bytes + long_words(lexicon, noun, short_terms(lexicon, point))

  proved require has_long_form(lexicon, noun)
  claim phrase.text == finished
  claim phrase.greek_symbols_from == old phrase.greek_symbols_from
  claim terms.has_tags(lexicon.terms[noun.term])
    or phrase.is_in_short_form == old phrase.is_in_short_form

  term = lexicon.terms[noun.term]
  if not lexicon.has_tags(noun.term) {
    if noun.is_plural {
      phrase.text.add(terms.plural_of_long(term) else panic("the reference was checked"))
    } else {
      phrase.text.add(term.long)
    }

    return
  }

  // The long forms that have been begun, with the innermost last. This keeps its own stack, since
  // an importer couldn't claim that a recursion never panics.
  var stack: List<Unwritten> = [begin(lexicon, noun, point)]
  while stack.pop() is some(top) {
    invariant every each in stack { can_follow(lexicon.links, each.segments) }
    invariant phrase.text.bytes + words_left(lexicon, stack) == finished
    decreases steps_left(lexicon.links, stack)

    segment = top.segments.first() else continue
    stack.push(Unwritten { ..top, segments: top.segments[1..] })
    match segment {
      :words(words) => phrase.text.add(words)
      :inner(inner) if is_short(inner.term, top.point) => {
        phrase.is_in_short_form.grow_to(phrase.text.size, false)
        phrase.text.add(terms.short_form(lexicon.terms[inner.term], inner.is_plural))
        phrase.is_in_short_form.grow_to(phrase.text.size, true)
      }
      :inner(inner) => stack.push(begin(lexicon, inner, top.point))
    }
  }
}

fn begin(lexicon: Lexicon, noun: Noun, point: Point?) -> Unwritten {
  proved require lexicon.links.long_form(noun) is not none
  claim result.segments == lexicon.links.segments_of(noun)
  claim can_follow(lexicon.links, result.segments)
  claim short_terms(lexicon, result.point)
    == short_inside(lexicon, noun.term, short_terms(lexicon, point))

  long_form = lexicon.links.long_form(noun) else panic("the reference was checked")
  Unwritten { segments: long_form.segments, point: point_inside(lexicon, noun.term, point) }
}

// Rule 9: nothing is short inside a term that would repeat its short form.
fn point_inside(lexicon: Lexicon, term: Size, point: Point?) -> Point? {
  claim short_terms(lexicon, result) == short_inside(lexicon, term, short_terms(lexicon, point))

  if lexicon.links.would_repeat_short_form(term) { none } else { point }
}

fn is_short(term: Size, point: Point?) -> Bool {
  point is some(here)
    and here.explanations.serve(Mention { term, place: here.place }, here.references_before)
}

// The rest of this file is for claims. In it, `short` lists the terms whose inner references are
// short.

pub spec fn is_phrase_for(
  phrase: Phrase,
  lexicon: Lexicon,
  at: Size,
  request: Request,
  short: [Int],
) -> Bool {
  term = lexicon.terms.get(at) else return false
  noun = Noun { term: at, is_plural: request.is_plural }
  words = long_words(lexicon, noun, short)
  has_right_text = if request.has_article {
    article_for_spec(lexicon, noun, short) is some(article)
      and phrase.text == article.bytes + [' '] + words
  } else {
    phrase.text == words
  }

  has_symbols = any byte in unabbreviated_spec(lexicon, at) { byte.is_letter() }
  has_right_symbols = if phrase.greek_symbols_from is some(start) {
    has_symbols and start == phrase.text.size - words.size
  } else {
    not has_symbols
  }

  has_right_text
    and (has_right_symbols or request.capitals == :as_written)
    and (terms.has_tags(term) or phrase.is_in_short_form == [])
}

pub spec fn unabbreviated_spec(lexicon: Lexicon, at: Size) -> [u8] {
  long_words(lexicon, Noun { term: at }, [])
}

// A long form without its article.
spec fn long_words(lexicon: Lexicon, noun: Noun, short: [Int]) -> [u8] {
  term = lexicon.terms.get(noun.term) else return []
  if terms.has_tags(term) {
    words_for(lexicon, lexicon.links.segments_of(noun), short_inside(lexicon, noun.term, short))
  } else if noun.is_plural and terms.plural_of_long(term) is some(plural) {
    plural.bytes
  } else {
    term.long.bytes
  }
}

// Rules 1 and 8: an inner reference is its term's short form if `short` lists that term, and
// otherwise its long form. It's never both.
spec fn words_for(lexicon: Lexicon, segments: [Segment], short: [Int]) -> [u8] {
  decreases (lexicon.links.height(segments), segments.size)

  first = segments.first() else return []
  start = match first {
    :words(words) => words.bytes
    :inner(inner) if short.has(inner.term) and lexicon.terms.get(inner.term) is some(term) =>
      terms.short_form_spec(term, inner.is_plural)
    :inner(inner) =>
      words_for(lexicon, lexicon.links.segments_of(inner), short_inside(lexicon, inner.term, short))
  }

  start + words_for(lexicon, segments[1..], short)
}

spec fn article_for_spec(lexicon: Lexicon, noun: Noun, short: [Int]) -> Text? {
  decreases lexicon.links.rank_of(noun.term)

  term = try lexicon.terms.get(noun.term)
  if terms.has_tags(term) and lexicon.links.segments_of(noun).first() is some(:inner(first)) {
    inside = short_inside(lexicon, noun.term, short)
    if inside.has(first.term) { return lexicon.terms.get(first.term)?.short_article }
    return article_for_spec(lexicon, first, inside)
  }

  term.long_article
}

pub spec fn short_terms(lexicon: Lexicon, point: Point?) -> [Int] {
  opaque

  claim every term: Size {
    result.has(term) == (term < lexicon.terms.size and is_short(term, point))
  }

  claim if point is none { result == [] }

  range_list(0, lexicon.terms.size)
    .filter(term => Size.of(term) is some(at) and is_short(at, point))
}

// Which of those terms are short inside the long form of `term`.
spec fn short_inside(lexicon: Lexicon, term: Size, short: [Int]) -> [Int] {
  if lexicon.links.would_repeat_short_form(term) { [] } else { short }
}

spec fn has_long_form(lexicon: Lexicon, noun: Noun) -> Bool {
  term = lexicon.terms.get(noun.term) else return false
  if terms.has_tags(term) { return lexicon.links.long_form(noun) is not none }
  not noun.is_plural or terms.plural_of_long(term) is not none
}

spec fn takes_article(lexicon: Lexicon, noun: Noun) -> Bool {
  term = lexicon.terms.get(noun.term) else return false
  terms.gives_articles_spec(term)
    and (not terms.has_tags(term) or lexicon.links.takes_article(noun))
}

// Whether each inner reference is to a long form that exists.
spec fn can_follow(links: Links, segments: [Segment]) -> Bool {
  every segment in segments {
    if segment is :inner(inner) { links.long_form(inner) is not none }
  }
}

// The words of a stack of long forms, from the top down.
spec fn words_left(lexicon: Lexicon, stack: [Unwritten]) -> [u8] {
  top = stack.last() else return []
  words_for(lexicon, top.segments, short_terms(lexicon, top.point))
    + words_left(lexicon, stack[..stack.size - 1])
}

// The most steps that writing a stack can take: one for each segment, and one to end each long
// form.
spec fn steps_left(links: Links, stack: [Unwritten]) -> Int {
  claim result >= 0

  top = stack.last() else return 0
  steps_for(links, top.segments) + steps_left(links, stack[..stack.size - 1])
}

spec fn steps_for(links: Links, segments: [Segment]) -> Int {
  claim result >= 1
  decreases (links.height(segments), segments.size)

  first = segments.first() else return 1
  inside = if first is :inner(inner) { steps_for(links, links.segments_of(inner)) } else { 0 }
  1 + inside + steps_for(links, segments[1..])
}
