// What counts as a mistake in a document or its terms. Only claims use this module.

import ./errors { Error }
import ./pieces { Piece, can_end, regions_around }
import ./terms {
  Term, can_write, has_both_articles, has_padded_wording, is_incomplete, plural_of_long,
}

pub spec fn are_valid_terms(terms: [Term]) -> Bool {
  every a in terms {
    not is_incomplete(a) and not has_padded_wording(a) and every b in terms {
      if a.key == b.key { a == b }
    }
  }
}

pub spec fn is_valid_piece(pieces: [Piece], at: Int, terms: [Term]) -> Bool {
  0 <= at < pieces.size and match pieces[at] {
    :reference(reference) => any term in terms {
      term.key == reference.key and can_write(term, reference)
    }
    :end(region) => can_end(pieces, at, region)
    :text(_) | :verbatim(_) | :begin(_) => true
  }
}

pub spec fn has_no_mistake(pieces: [Piece], terms: [Term]) -> Bool {
  are_valid_terms(terms)
    and regions_around(pieces, pieces.size).size == 0
    and every at in 0..pieces.size { is_valid_piece(pieces, at, terms) }
}

// Whether the error is at one of the terms, which really has that problem.
pub spec fn is_mistake_in_term(error: Error, terms: [Term]) -> Bool {
  error.at is :term(at) and at < terms.size and match error.problem {
    :blank_term => is_incomplete(terms[at])
    :stray_space(key) =>
      terms[at].key == key and has_padded_wording(terms[at]) and not is_incomplete(terms[at])
    :conflicting_terms(key) => terms[at].key == key
      and any earlier in 0..at { terms[earlier].key == key and terms[earlier] != terms[at] }
    else => false
  }
}

// Whether the error is at one of the pieces, which really has that problem.
pub spec fn is_mistake_in_piece(error: Error, pieces: [Piece], terms: [Term]) -> Bool {
  error.at is :piece(at) and at < pieces.size and match (pieces[at], error.problem) {
    (:reference(reference), :unknown_term(key)) => reference.key == key
      and every term in terms { term.key != key }
    (:reference(reference), :needs_long_plural(key)) => reference.key == key
      and reference.is_plural
      and any term in terms { term.key == key and plural_of_long(term) is none }
    (:reference(reference), :needs_articles(key)) => reference.key == key
      and reference.has_article
      and any term in terms { term.key == key and not has_both_articles(term) }
    (:reference(reference), :article_on_plural) => reference.has_article and reference.is_plural
    (:begin(region), :never_ended(named)) =>
      region == named and regions_around(pieces, pieces.size).has(at)
    (:end(region), :unexpected_end(named)) => region == named and not can_end(pieces, at, region)
    else => false
  }
}
