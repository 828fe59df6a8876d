// Terms, references to them, and the words that a reference becomes. These are functions and not
// methods, because a Term's methods would be part of the package's interface.

import ./capitals { Capitals, Phrase, with_capitals }
import ./english
import ./plan { Form, MinUses }

pub data Term {
  // What references call the term. It's never printed.
  key: Text,
  short: Text,
  // The long form as it's written in the middle of a sentence. Like `long_plural`, it may refer to
  // other terms, as in "messenger [[rna]]".
  long: Text,
  // If this is left out, it's the short form and an "s".
  short_plural: Text? = none,
  // If this is left out, the last word takes a regular English ending.
  long_plural: Text? = none,
  // These are never guessed, since they go by sound: "an MRI", but "a NATO".
  short_article: Text? = none,
  long_article: Text? = none,
  // Replaces the document's `min_uses` for this term. With 1, even a single use is explained.
  min_uses: MinUses? = none,
  // Explains the term as "LED (light-emitting diode)", and not the other way round.
  short_first: Bool = false,
}

pub data Reference {
  key: Text,
  is_plural: Bool = false,
  is_possessive: Bool = false,
  // Puts "a" or "an" in front, whichever suits the form that's written.
  has_article: Bool = false,
  // This applies to the long form and an article alone, since "mRNA" and "MRNA" aren't the same
  // abbreviation.
  capitals: Capitals = :as_written,
}

pub spec fn has_both_articles(term: Term) -> Bool {
  term.short_article is not none and term.long_article is not none
}

// Whether a term without tags has all that the reference asks for, whichever form is written.
pub spec fn can_write(term: Term, reference: Reference) -> Bool {
  (not reference.is_plural or plural_of_long(term) is not none)
    and (not reference.has_article or (has_both_articles(term) and not reference.is_plural))
}

pub fn gives_articles(term: Term) -> Bool {
  claim result == has_both_articles(term)

  term.short_article is not none and term.long_article is not none
}

pub fn has_tags(term: Term) -> Bool {
  term.long.contains("[[") or (term.long_plural is some(plural) and plural.contains("[["))
}

// Returns none if the term gives no plural, and its long form has no regular one.
pub fn plural_of_long(term: Term) -> Text? {
  term.long_plural else english.regular_plural(term.long)
}

// What follows a noun. `s` is that letter, in the case that's wanted.
spec fn possessive_ending(noun: [u8], is_plural: Bool, apostrophe: [u8], s: u8) -> [u8] {
  if is_plural and noun.last() == 's' { apostrophe } else { apostrophe + [s] }
}

pub spec fn short_noun(term: Term, is_plural: Bool) -> [u8] {
  plural = if term.short_plural is some(own) { own.bytes } else { term.short.bytes + ['s'] }
  if is_plural { plural } else { term.short.bytes }
}

spec fn short_wording(term: Term, reference: Reference, apostrophe: Str) -> [u8] {
  noun = short_noun(term, reference.is_plural)
  if not reference.is_possessive { return noun }
  noun + possessive_ending(noun, reference.is_plural, apostrophe, 's')
}

// The long form and its article, before any capitals or possessive.
spec fn long_phrase(term: Term, reference: Reference) -> [u8] {
  noun = if reference.is_plural and plural_of_long(term) is some(plural) {
    plural.bytes
  } else {
    term.long.bytes
  }

  if reference.has_article and term.long_article is some(article) {
    article.bytes + [' '] + noun
  } else {
    noun
  }
}

spec fn long_ending(phrase: [u8], term: Term, reference: Reference, apostrophe: Str) -> [u8] {
  if not reference.is_possessive { return [] }
  is_plural = reference.is_plural or term.long_plural == term.long
  s: u8 = if reference.capitals == :upper { 'S' } else { 's' }
  possessive_ending(phrase, is_plural, apostrophe, s)
}

// Whether `text` is `phrase` with these capitals, and then `rest` just as it is.
spec fn is_capitalized(
  text: [u8],
  phrase: [u8],
  capitals: Capitals,
  greek_symbols_from: Size?,
  fixed: [Bool],
  rest: [u8],
) -> Bool {
  if capitals == :as_written { return text == phrase + rest }
  any words: Text {
    words.bytes == phrase
      and text
        == with_capitals(
          Phrase { text: words, is_in_short_form: fixed, greek_symbols_from },
          capitals,
        ).bytes + rest
  }
}

// Whether `text` is the short form, with any article in front, and then `rest` just as it is.
spec fn is_abbreviated(
  text: [u8],
  term: Term,
  reference: Reference,
  apostrophe: Str,
  rest: [u8],
) -> Bool {
  short = short_wording(term, reference, apostrophe)
  if reference.has_article and term.short_article is some(article) {
    is_capitalized(text, article, reference.capitals, none, [], [' '] + short + rest)
  } else {
    text == short + rest
  }
}

// Rule 4: the second half of an explanation, with the space before it.
spec fn in_brackets(half: [u8], is_in_parentheses: Bool) -> [u8] {
  if is_in_parentheses or half.has('(') {
    " [".bytes + half + [']']
  } else {
    " (".bytes + half + [')']
  }
}

// The requests that reach the long form. In brackets, those are just a plural, a possessive,
// `title` and `upper`.
pub spec fn long_request(term: Term, reference: Reference, form: Form) -> Reference {
  if form == :explained and term.short_first {
    Reference {
      key: reference.key,
      is_plural: reference.is_plural,
      is_possessive: reference.is_possessive,
      capitals: if reference.capitals is :title | :upper {
        reference.capitals
      } else {
        :as_written
      },
    }
  } else {
    reference
  }
}

// Whether `text` is what the reference should become. `built` is as for `write`.
pub spec fn is_wording(
  text: [u8],
  term: Term,
  reference: Reference,
  form: Form,
  is_in_parentheses: Bool,
  apostrophe: Str,
  built: Phrase?,
) -> Bool {
  opaque

  asked = long_request(term, reference, form)
  long = if built is some(phrase) { phrase.text.bytes } else { long_phrase(term, asked) }
  greek_symbols_from = if built is some(phrase) {
    phrase.greek_symbols_from
  } else {
    start_of_symbols(term, asked)
  }

  fixed: [Bool] = if built is some(phrase) { phrase.is_in_short_form } else { [] }
  ending = long_ending(long, term, asked, apostrophe)
  match form {
    :long => is_capitalized(text, long, asked.capitals, greek_symbols_from, fixed, ending)
    :short => is_abbreviated(text, term, reference, apostrophe, [])
    :explained if term.short_first => any second: Text {
      is_capitalized(second, long, asked.capitals, greek_symbols_from, fixed, ending)
        and is_abbreviated(
          text,
          term,
          reference,
          apostrophe,
          in_brackets(second, is_in_parentheses),
        )
    }
    :explained => is_capitalized(
      text,
      long,
      asked.capitals,
      greek_symbols_from,
      fixed,
      ending + in_brackets(short_wording(term, reference, apostrophe), is_in_parentheses),
    )
  }
}

// Writes a reference to the term, which has to have the plural or the articles that it asks for.
// If the term has tags, `built` is what its long form comes to there, as `for_long_form` asks.
pub fn write(
  term: Term,
  reference: Reference,
  form: Form,
  is_in_parentheses: Bool,
  apostrophe: Str,
  take built: Phrase? = none,
) -> Text {
  proved require not reference.has_article or has_both_articles(term)
  proved require form == :short or built is not none or can_write(term, reference)
  claim is_wording(result, term, reference, form, is_in_parentheses, apostrophe, old built)

  match form {
    :long => write_long(built else plain_phrase(term, reference), term, reference, apostrophe)
    :short => write_short_with_article(term, reference, apostrophe)
    :explained => {
      asked = for_long_form(term, reference, form)
      long = write_long(built else plain_phrase(term, asked), term, asked, apostrophe)
      if term.short_first {
        short_first_explanation(long, term, reference, is_in_parentheses, apostrophe)
      } else {
        explanation(long, write_short(term, reference, apostrophe), is_in_parentheses)
      }
    }
  }
}

// What the reference asks of the long form. One that follows its short form has no article, and
// doesn't begin the sentence.
pub fn for_long_form(term: Term, reference: Reference, form: Form) -> Reference {
  claim result == long_request(term, reference, form)

  if form != :explained or not term.short_first { return reference }

  capitals: Capitals = if reference.capitals == :sentence {
    :as_written
  } else {
    reference.capitals
  }

  Reference { ..reference, has_article: false, capitals }
}

fn short_first_explanation(
  long: Str,
  term: Term,
  reference: Reference,
  is_in_parentheses: Bool,
  apostrophe: Str,
) -> Text {
  proved require not reference.has_article or has_both_articles(term)
  claim is_abbreviated(result, term, reference, apostrophe, in_brackets(long, is_in_parentheses))

  explanation(write_short_with_article(term, reference, apostrophe), long, is_in_parentheses)
}

fn write_short_with_article(term: Term, reference: Reference, apostrophe: Str) -> Text {
  proved require not reference.has_article or has_both_articles(term)
  claim is_abbreviated(result, term, reference, apostrophe, [])

  short = write_short(term, reference, apostrophe)
  if not reference.has_article { return short }

  article = term.short_article else panic("the reference was checked")
  after_article(article, reference.capitals, short)
}

fn after_article(article: Text, capitals: Capitals, short: Str) -> Text {
  claim is_capitalized(result, article, capitals, none, [], [' '] + short.bytes)

  "{with_capitals(Phrase { text: article }, capitals)} {short}"
}

// Square brackets stand in for parentheses that would nest, as the Chicago and APA styles ask.
fn explanation(first: Str, second: Str, is_in_parentheses: Bool) -> Text {
  // Whichever half is second, no parenthesis opens inside those that are added.
  claim if result.bytes.last() == ')' {
    not is_in_parentheses and result.bytes[first.size..].count(byte => byte == '(') == 1
  }

  if is_in_parentheses or second.has('(') { "{first} [{second}]" } else { "{first} ({second})" }
}

fn plain_phrase(term: Term, reference: Reference) -> Phrase {
  proved require can_write(term, reference)
  claim result.text == long_phrase(term, reference)
  claim result.greek_symbols_from == start_of_symbols(term, reference)
    and result.is_in_short_form == []

  var text = term.long
  if reference.is_plural {
    text = plural_of_long(term) else panic("the reference was checked")
  }

  if reference.has_article {
    article = term.long_article else panic("the reference was checked")
    text = "{article} {text}"
  }

  Phrase { text, greek_symbols_from: start_of_symbols(term, reference) }
}

fn write_long(phrase: Phrase, term: Term, reference: Reference, apostrophe: Str) -> Text {
  claim is_capitalized(
    result,
    phrase.text,
    reference.capitals,
    phrase.greek_symbols_from,
    phrase.is_in_short_form,
    long_ending(phrase.text, term, reference, apostrophe),
  )

  capitals = reference.capitals
  written = with_capitals(phrase, capitals)
  if not reference.is_possessive { return written }

  // A name that is its own plural, such as "United Nations", takes a plural's possessive.
  is_plural = reference.is_plural or term.long_plural == term.long
  written + english.possessive_ending(phrase.text, is_plural, apostrophe, capitals)
}

// In a long form that has a letter from A to Z, such as "γδ T cell", the Greek letters are symbols
// and not words. Returns where such a long form starts, after any article and its space.
fn start_of_symbols(term: Term, reference: Reference) -> Size? {
  if not has_latin_letter(term.long) { return none }
  if reference.has_article and term.long_article is some(article) { article.size + 1 } else { 0 }
}

pub fn has_latin_letter(long: Str) -> Bool { long.bytes.any(byte => byte.is_letter()) }

pub fn short_form(term: Term, is_plural: Bool) -> Text {
  claim result == short_noun(term, is_plural)

  if is_plural { term.short_plural else "{term.short}s" } else { term.short }
}

fn write_short(term: Term, reference: Reference, apostrophe: Str) -> Text {
  claim result == short_wording(term, reference, apostrophe)

  word = short_form(term, reference.is_plural)
  if not reference.is_possessive { return word }
  word + english.possessive_ending(word, reference.is_plural, apostrophe, :as_written)
}
