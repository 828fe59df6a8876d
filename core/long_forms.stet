// Reads the tags in a term's long form and long plural.

import ./english
import ./errors { Problem }
import ./fields
import ./markup
import ./terms { Reference, Term, has_tags }

// The most references that a long form may take to spell out, at all depths together.
pub const max_references = 100

// What a reference names: a term, in the singular or the plural. `term` is a position in the list
// of terms.
pub data Noun { term: Size, is_plural: Bool = false }

// A long form's own words, or an inner reference. Words are never empty, and never follow other
// words.
pub type Segment = words(Text) | inner(Noun)

// The long forms that a term gives.
pub data Given { singular: List<Segment>, plural: List<Segment>? }

pub spec fn refers_to(given: Given, inner: Noun) -> Bool {
  given.singular.has(:inner(inner)) or (given.plural is some(plural) and plural.has(:inner(inner)))
}

spec fn is_listed(inner: Noun, positions: Map<Text, Size>) -> Bool {
  any _, at in positions { at == inner.term }
}

pub fn parse(term: Term, positions: Map<Text, Size>) -> Given fails Problem {
  claim if not has_tags(term) { succeeds }
  claim if succeeds {
    every inner: Noun {
      if refers_to(result, inner) { has_tags(term) and is_listed(inner, positions) }
    }
  }

  singular = parse_one(term.long, term.key, positions)
  plural = term.long_plural else return Given { singular, plural: none }
  Given { singular, plural: parse_one(plural, term.key, positions) }
}

fn parse_one(long: Str, key: Str, positions: Map<Text, Size>) -> List<Segment> fails Problem {
  claim if not long.contains("[[") { succeeds and result == [:words(long)] }
  claim if succeeds {
    every segment in result {
      if segment is :inner(inner) { is_listed(inner, positions) }
    }
  }

  if not long.contains("[[") { return [:words(long)] }

  parsed = markup.parse(long) catch error { fail error.problem }
  var segments = List<Segment>(), words = ""
  for piece in parsed.pieces {
    match piece {
      :text(text) | :verbatim(text) => words.add(text)
      :reference(reference) => {
        if not words.is_empty() { segments.push(:words(replace(edit words, ""))) }
        segments.push(:inner(resolve(reference, positions)))
      }
      :begin(region) | :end(region) => fail :mark_in_long_form(region)
    }
  }

  if not words.is_empty() { segments.push(:words(words)) }

  // Verbatim marks could hide a blank or a stray space from the check on the term's own fields.
  outline = with_references_as_words(segments)
  fields.check_wordings([outline], key)

  // Refusing this early keeps the search through the other terms quick.
  if references_in(segments).size > max_references { fail :too_many_references(key) }

  segments
}

fn resolve(reference: Reference, positions: Map<Text, Size>) -> Noun fails Problem {
  term = positions.get(reference.key) else fail :unknown_term(reference.key)
  if reference != (Reference { key: reference.key, is_plural: reference.is_plural }) {
    fail :request_in_long_form(reference.key)
  }

  Noun { term, is_plural: reference.is_plural }
}

pub fn references_in(segments: [Segment]) -> List<Noun> {
  claim every inner: Noun { result.has(inner) == segments.has(:inner(inner)) }

  segments.filter_map(segment => if segment is :inner(inner) { inner } else { none })
}

// Puts the plural on the last word, or passes it to the reference that's there. Returns none if
// that might miss the noun.
pub fn regular_plural(singular: [Segment]) -> List<Segment>? {
  if english.may_end_in_an_object(with_references_as_words(singular)) { return none }
  ending: Segment = match try singular.last() {
    :words(words) => :words(english.with_plural_ending(words))
    :inner(inner) => :inner(Noun { ..inner, is_plural: true })
  }

  singular[..singular.size - 1] + [ending]
}

// The long form with an "x" for each reference, since no preposition has that letter.
fn with_references_as_words(segments: [Segment]) -> Text {
  var outline = ""
  for segment in segments {
    match segment {
      :words(words) => outline.add(words)
      :inner(_) => outline.add("x")
    }
  }

  outline
}
