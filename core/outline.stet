// Checks a document against its terms, and finds which term and place each reference has.

import ./errors { Error }
import ./mistakes
import ./pieces { Piece, Region, regions_around }
import ./plan { Mention, Place }
import ./terms { Reference, Term, has_blank, is_incomplete, plural_of_long }

// A region that has begun and hasn't ended. `began_at` is the position of its first piece.
data OpenRegion { region: Region, began_at: Size, place: Place }

// The text outside every region. A region's own number is at least 1.
const unmarked = Place { outer_part: 0, part: 0, aside: none }

// Returns a mention for each reference, in order.
pub fn find_mentions(pieces: [Piece], terms: [Term]) -> List<Mention> {
  claim succeeds == mistakes.has_no_mistake(pieces, terms)
  claim if fails error {
    mistakes.is_mistake_in_term(error, terms) or mistakes.is_mistake_in_piece(error, pieces, terms)
  }

  claim if succeeds {
    every mention in result { mention.term < terms.size }
  }

  positions = index_by_key(terms)
  var mentions = List<Mention>(), open = List<OpenRegion>()
  for at, piece in pieces {
    invariant every done in 0..at { mistakes.is_valid_piece(pieces, done, terms) }
    invariant open.size == regions_around(pieces, at).size
    invariant every depth, each in open {
      each.began_at == regions_around(pieces, at)[depth]
        and pieces[each.began_at] == :begin(each.region)
    }

    place = open.last()?.place else unmarked
    match piece {
      :text(_) | :verbatim(_) => {}
      :reference(reference) => {
        term = positions.get(reference.key)
          else fail Error { at: :piece(at), problem: :unknown_term(reference.key) }
        check_wording(reference, terms[term], at)
        mentions.push(Mention { term, place })
      }
      :begin(region) => {
        open.push(OpenRegion { region, began_at: at, place: enter(place, region, at + 1) })
      }
      :end(region) => if open.pop()?.region != region {
        fail Error { at: :piece(at), problem: :unexpected_end(region) }
      }
    }
  }

  if open.last() is some(last) {
    fail Error { at: :piece(last.began_at), problem: :never_ended(last.region) }
  }

  mentions
}

// The place inside a region that begins at `outside`.
fn enter(outside: Place, region: Region, number: Size) -> Place {
  match region {
    :heading | :footnote => Place { ..outside, aside: number }
    :standalone => {
      is_outermost = outside.outer_part == unmarked.outer_part
      outer_part = if is_outermost { number } else { outside.outer_part }
      Place { outer_part, part: number, aside: none }
    }
  }
}

// An exact repeat of a term is accepted, since each reusable section may bring the terms it needs.
fn index_by_key(terms: [Term]) -> Map<Text, Size> {
  claim succeeds == mistakes.are_valid_terms(terms)
  claim if fails error { mistakes.is_mistake_in_term(error, terms) }
  claim if succeeds {
    every term in terms { result.has(term.key) }
  }

  claim if succeeds {
    every key, at in result { at < terms.size and terms[at].key == key }
  }

  var positions = Map<Text, Size>()
  for at, term in terms {
    invariant every key, first in positions { first < at and terms[first].key == key }
    invariant every done in 0..at {
      not is_incomplete(terms[done])
        and positions.get(terms[done].key) is some(first)
        and terms[first] == terms[done]
    }

    if has_blank(term) { fail Error { at: :term(at), problem: :blank_term } }
    first = positions.get_or_insert(term.key, at)
    if terms[first] != term {
      fail Error { at: :term(at), problem: :conflicting_terms(term.key) }
    }
  }

  positions
}

// This doesn't depend on the form that the reference ends up in, so a section that's accepted in
// one document is accepted in any other.
fn check_wording(reference: Reference, term: Term, at: Size) {
  if reference.is_plural and plural_of_long(term) is none {
    fail Error { at: :piece(at), problem: :needs_long_plural(term.key) }
  }

  if reference.has_article and reference.is_plural {
    fail Error { at: :piece(at), problem: :article_on_plural }
  }

  if reference.has_article and (term.short_article is none or term.long_article is none) {
    fail Error { at: :piece(at), problem: :needs_articles(term.key) }
  }
}
