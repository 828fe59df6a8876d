// A list of terms that has been checked.

import ./errors { Error }
import ./fields
import ./links { Links }
import ./long_forms { Noun }
import ./mistakes
import ./terms { Reference, Term, can_write, gives_articles, has_tags, plural_of_long }

pub type Lexicon {
  pub readonly terms: [Term],
  pub readonly positions: Map<Text, Size>,
  pub readonly links: Links,
}
  claim mistakes.are_valid_terms(@terms)
  claim every term in @terms { @positions.has(term.key) }
  claim every key, at in @positions { is_first_with_key(@terms, at, key) }
  claim @links.are_for(@terms)
  claim every at, term in @terms {
    if has_tags(term) { @links.terms.has(at) }
  }
  claim @links.terms.is_empty() or any term in @terms { has_tags(term) }

pub fn Lexicon.new(terms: [Term]) -> Lexicon {
  claim if succeeds { mistakes.are_valid_terms(terms) }
  claim if fails error { mistakes.is_mistake_in_terms(error, terms) }
  claim if succeeds { identical(result.terms, terms) }

  positions = index_by_key(terms)
  Lexicon { terms, links: Links(terms, positions), positions }
}

// Whether the term at `at` has all that the reference asks for, whichever form is written.
pub spec fn Lexicon.can_write(self, at: Size, reference: Reference) -> Bool {
  if at >= @terms.size { return false }
  if not has_tags(@terms[at]) { return can_write(@terms[at], reference) }
  @links.long_form(Noun { term: at, is_plural: reference.is_plural }) is not none
    and (not reference.has_article
      or (@links.takes_article(Noun { term: at }) and not reference.is_plural))
}

// Most lists have no tags at all, and this saves searching their long forms at each reference.
pub fn Lexicon.has_tags(self, at: Size) -> Bool {
  require at < @terms.size
  claim result == has_tags(@terms[at])

  not @links.terms.is_empty() and has_tags(@terms[at])
}

pub fn Lexicon.has_plural(self, at: Size) -> Bool {
  require at < @terms.size

  if not @has_tags(at) { return plural_of_long(@terms[at]) is not none }
  @links.long_form(Noun { term: at, is_plural: true }) is not none
}

// Returns the key of a term whose articles the one at `at` needs, and which doesn't give both.
pub fn Lexicon.lacks_articles(self, at: Size) -> Text? {
  require at < @terms.size

  if not gives_articles(@terms[at]) { return @terms[at].key }
  if not @has_tags(at) { return none }
  @links.long_form(Noun { term: at })?.lacks_articles
}

pub spec fn is_first_with_key(terms: [Term], at: Int, key: Str) -> Bool {
  0 <= at < terms.size
    and terms[at].key == key
    and every earlier in 0..at { terms[earlier].key != key }
}

// An exact repeat of a term is accepted, since each reusable section may bring the terms it needs.
fn index_by_key(terms: [Term]) -> Map<Text, Size> {
  claim succeeds == mistakes.are_valid_terms(terms)
  claim if fails error { mistakes.is_mistake_in_fields(error, terms) }
  claim if succeeds {
    every term in terms { result.has(term.key) }
  }

  claim if succeeds {
    every key, at in result { is_first_with_key(terms, at, key) }
  }

  var positions = Map<Text, Size>()
  for at, term in terms {
    invariant every key, first in positions { first < at and is_first_with_key(terms, first, key) }
    invariant every done in 0..at {
      not fields.has_blank(terms[done])
        and not fields.has_stray_space(terms[done])
        and positions.get(terms[done].key) is some(first)
        and terms[first] == terms[done]
    }

    fields.check(term) catch problem { fail Error { at: :term(at), problem } }

    first = positions.get_or_insert(term.key, at)
    if terms[first] != term {
      fail Error { at: :term(at), problem: :conflicting_terms(term.key) }
    }
  }

  positions
}
