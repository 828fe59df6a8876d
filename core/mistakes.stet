// What counts as a mistake in a document or its terms. Only claims use this module.

import ./errors { Error }
import ./fields { has_blank, has_stray_space }
import ./lexicon { Lexicon }
import ./pieces { Piece, can_end, regions_around }
import ./terms { Reference, Term, gives_articles_spec, has_tags }

pub spec fn are_valid_terms(terms: [Term]) -> Bool {
  every a in terms {
    not has_blank(a) and not has_stray_space(a) and every b in terms {
      if a.key == b.key { a == b }
    }
  }
}

pub spec fn is_valid_piece(pieces: [Piece], at: Int, lexicon: Lexicon) -> Bool {
  0 <= at < pieces.size and match pieces[at] {
    :reference(reference) =>
      lexicon.positions.get(reference.key) is some(term) and lexicon.can_write(term, reference)
    :end(region) => can_end(pieces, at, region)
    :text(_) | :verbatim(_) | :begin(_) => true
  }
}

pub spec fn has_no_mistake(pieces: [Piece], lexicon: Lexicon) -> Bool {
  regions_around(pieces, pieces.size).size == 0
    and every at in 0..pieces.size { is_valid_piece(pieces, at, lexicon) }
}

// Whether the error is at a term whose own fields really have that problem.
pub spec fn is_mistake_in_fields(error: Error, terms: [Term]) -> Bool {
  error.at is :term(at) and at < terms.size and match error.problem {
    :blank_term => has_blank(terms[at])
    :stray_space(key) =>
      terms[at].key == key and has_stray_space(terms[at]) and not has_blank(terms[at])
    :conflicting_terms(key) => terms[at].key == key
      and any earlier in 0..at { terms[earlier].key == key and terms[earlier] != terms[at] }
    else => false
  }
}

// Once every term's own fields are right, only one that has tags can be at fault.
pub spec fn is_mistake_in_terms(error: Error, terms: [Term]) -> Bool {
  if not are_valid_terms(terms) { return is_mistake_in_fields(error, terms) }
  error.at is :term(at) and at < terms.size and has_tags(terms[at])
}

// Whether the error is at one of the pieces, which really has that problem.
pub spec fn is_mistake_in_piece(error: Error, pieces: [Piece], lexicon: Lexicon) -> Bool {
  terms = lexicon.terms
  error.at is :piece(at) and at < pieces.size and match (pieces[at], error.problem) {
    (:reference(reference), :unknown_term(key)) => reference.key == key
      and every term in terms { term.key != key }
    (:reference(reference), :needs_long_plural(key)) => reference.key == key
      and reference.is_plural
      and lexicon.positions.get(key) is some(term)
      and not lexicon.can_write(term, Reference { key, is_plural: true })
    (:reference(reference), :needs_articles(key)) => reference.has_article
      and lexicon.positions.get(reference.key) is some(named)
      and not lexicon.can_write(named, Reference { key, has_article: true })
      and (reference.key == key or has_tags(terms[named]))
      and any term in terms { term.key == key and not gives_articles_spec(term) }
    (:reference(reference), :article_on_plural) => reference.has_article and reference.is_plural
    (:begin(region), :never_ended(named)) =>
      region == named and regions_around(pieces, pieces.size).has(at)
    (:end(region), :unexpected_end(named)) => region == named and not can_end(pieces, at, region)
    else => false
  }
}
