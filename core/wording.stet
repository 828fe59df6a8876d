// Writes one reference in the form that was chosen for it.

import ./capitals { Capitals, Phrase, with_capitals }
import ./english
import ./lexicon { Lexicon }
import ./phrases { Point, Request }
import ./plan { Form }
import ./terms { Reference, Term, gives_articles_spec, short_form, short_form_spec }

// Writes a reference to the term at `at`.
pub fn write(
  lexicon: Lexicon,
  at: Size,
  reference: Reference,
  form: Form,
  is_in_parentheses: Bool,
  apostrophe: Str,
  point: Point,
) -> Text {
  proved require lexicon.can_write(at, reference)
  require at < lexicon.terms.size
  claim is_wording(
    result,
    lexicon,
    at,
    reference,
    form,
    is_in_parentheses,
    apostrophe,
    phrases.short_terms(lexicon, point),
  )

  term = lexicon.terms[at]
  if form == :short { return short_with_article(term, reference, apostrophe) }

  request = long_request(term, reference, form)
  long = long_wording(phrases.build(lexicon, at, request, point), term, request, apostrophe)
  if form == :long { return long }

  if term.short_first {
    short_first_explanation(long, term, reference, is_in_parentheses, apostrophe)
  } else {
    explanation(long, short_wording(term, reference, apostrophe), is_in_parentheses)
  }
}

// A long form that follows its short form has no article, and doesn't begin the sentence.
fn long_request(term: Term, reference: Reference, form: Form) -> Request {
  claim result == long_request_spec(term, reference, form)

  is_second = form == :explained and term.short_first
  Request {
    is_plural: reference.is_plural,
    is_possessive: reference.is_possessive,
    has_article: reference.has_article and not is_second,
    capitals: if is_second and reference.capitals == :sentence {
      :as_written
    } else {
      reference.capitals
    },
  }
}

fn long_wording(take phrase: Phrase, term: Term, request: Request, apostrophe: Str) -> Text {
  claim is_capitalized(
    result,
    old phrase,
    request.capitals,
    long_ending(old phrase.text, term, request, apostrophe),
  )

  if not request.is_possessive { return with_capitals(phrase, request.capitals) }

  // A name that is its own plural, such as "United Nations", takes a plural's possessive.
  is_plural = request.is_plural or term.long_plural == term.long
  ending = english.possessive_ending(phrase.text, is_plural, apostrophe, request.capitals)
  with_capitals(phrase, request.capitals) + ending
}

fn short_wording(term: Term, reference: Reference, apostrophe: Str) -> Text {
  claim result == short_wording_spec(term, reference, apostrophe)

  word = short_form(term, reference.is_plural)
  if not reference.is_possessive { return word }
  word + english.possessive_ending(word, reference.is_plural, apostrophe, :as_written)
}

fn short_with_article(term: Term, reference: Reference, apostrophe: Str) -> Text {
  proved require not reference.has_article or gives_articles_spec(term)
  claim is_abbreviated(result, term, reference, apostrophe, [])

  short = short_wording(term, reference, apostrophe)
  if not reference.has_article { return short }

  article = term.short_article else panic("the reference was checked")
  "{with_capitals(Phrase { text: article }, reference.capitals)} {short}"
}

fn short_first_explanation(
  long: Str,
  term: Term,
  reference: Reference,
  is_in_parentheses: Bool,
  apostrophe: Str,
) -> Text {
  proved require not reference.has_article or gives_articles_spec(term)
  claim is_abbreviated(result, term, reference, apostrophe, in_brackets(long, is_in_parentheses))

  explanation(short_with_article(term, reference, apostrophe), long, is_in_parentheses)
}

// Square brackets stand in for parentheses that would nest, as the Chicago and APA styles ask.
fn explanation(first: Str, second: Str, is_in_parentheses: Bool) -> Text {
  // Whichever half is second, no parenthesis opens inside those that are added.
  claim if result.bytes.last() == ')' {
    not is_in_parentheses and result.bytes[first.size..].count(byte => byte == '(') == 1
  }

  if is_in_parentheses or second.has('(') { "{first} [{second}]" } else { "{first} ({second})" }
}

// The rest of this file is for claims.

// Whether `text` is what a reference to the term at `at` should become, where the terms in `short`
// have been explained.
pub spec fn is_wording(
  text: [u8],
  lexicon: Lexicon,
  at: Size,
  reference: Reference,
  form: Form,
  is_in_parentheses: Bool,
  apostrophe: Str,
  short: [Int],
) -> Bool {
  term = lexicon.terms.get(at) else return false
  if form == :short { return is_abbreviated(text, term, reference, apostrophe, []) }

  any phrase: Phrase {
    phrases.is_phrase_for(phrase, lexicon, at, long_request_spec(term, reference, form), short)
      and is_wording_around(text, phrase, term, reference, form, is_in_parentheses, apostrophe)
  }
}

// The same for a reference that's spelled out or explained, if its long form comes to `phrase`.
spec fn is_wording_around(
  text: [u8],
  phrase: Phrase,
  term: Term,
  reference: Reference,
  form: Form,
  is_in_parentheses: Bool,
  apostrophe: Str,
) -> Bool {
  opaque

  request = long_request_spec(term, reference, form)
  ending = long_ending(phrase.text, term, request, apostrophe)
  match form {
    :short => false
    :long => is_capitalized(text, phrase, request.capitals, ending)
    :explained if term.short_first => any second: Text {
      is_capitalized(second, phrase, request.capitals, ending)
        and is_abbreviated(
          text,
          term,
          reference,
          apostrophe,
          in_brackets(second, is_in_parentheses),
        )
    }
    :explained => is_capitalized(
      text,
      phrase,
      request.capitals,
      ending + in_brackets(short_wording_spec(term, reference, apostrophe), is_in_parentheses),
    )
  }
}

// In brackets, the requests that reach the long form are just a plural, a possessive, `title` and
// `upper`.
spec fn long_request_spec(term: Term, reference: Reference, form: Form) -> Request {
  all = Request {
    is_plural: reference.is_plural,
    is_possessive: reference.is_possessive,
    has_article: reference.has_article,
    capitals: reference.capitals,
  }

  if form != :explained or not term.short_first { return all }
  if all.capitals is :title | :upper {
    Request { ..all, has_article: false }
  } else {
    Request { ..all, has_article: false, capitals: :as_written }
  }
}

// Whether `text` is `phrase` with these capitals, and then `rest` just as it is.
spec fn is_capitalized(text: [u8], phrase: Phrase, capitals: Capitals, rest: [u8]) -> Bool {
  if capitals == :as_written { return text == phrase.text.bytes + rest }
  text == with_capitals(phrase, capitals).bytes + rest
}

// Whether `text` is the short form, with any article in front, and then `rest` just as it is.
spec fn is_abbreviated(
  text: [u8],
  term: Term,
  reference: Reference,
  apostrophe: Str,
  rest: [u8],
) -> Bool {
  short = short_wording_spec(term, reference, apostrophe)
  if reference.has_article and term.short_article is some(article) {
    is_capitalized(text, Phrase { text: article }, reference.capitals, [' '] + short + rest)
  } else {
    text == short + rest
  }
}

spec fn short_wording_spec(term: Term, reference: Reference, apostrophe: Str) -> [u8] {
  noun = short_form_spec(term, reference.is_plural)
  if not reference.is_possessive { return noun }
  noun + possessive_ending_spec(noun, reference.is_plural, apostrophe, 's')
}

spec fn long_ending(phrase: [u8], term: Term, request: Request, apostrophe: Str) -> [u8] {
  if not request.is_possessive { return [] }
  is_plural = request.is_plural or term.long_plural == term.long
  s: u8 = if request.capitals == :upper { 'S' } else { 's' }
  possessive_ending_spec(phrase, is_plural, apostrophe, s)
}

// What follows a noun. `s` is that letter, in the case that's wanted.
spec fn possessive_ending_spec(noun: [u8], is_plural: Bool, apostrophe: [u8], s: u8) -> [u8] {
  if is_plural and noun.last() == 's' { apostrophe } else { apostrophe + [s] }
}

// Rule 4: the second half of an explanation, with the space before it.
spec fn in_brackets(half: [u8], is_in_parentheses: Bool) -> [u8] {
  if is_in_parentheses or half.has('(') {
    " [".bytes + half + [']']
  } else {
    " (".bytes + half + [')']
  }
}
