// Counts the inner references that each explanation would serve, as if no two terms shared a short
// form.

import ./links { Links }
import ./long_forms { Inner, references_in }
import ./pieces { Piece }
import ./plan { Candidate, Explanations, Mention }

// A reference that appears at the mention `at`: its own, or one inside its long form.
data Appearance { at: Size, is_plural: Bool, is_inner: Bool }

// Returns a count for each mention, of the later inner references that an explanation there would
// serve.
//
// Whether an inner reference appears depends on the forms of the terms around it, and never on its
// own term's. So the terms are planned one at a time, from the outside in.
pub fn count(
  pieces: [Piece],
  mentions: [Mention],
  candidates: [Candidate],
  links: Links,
) -> List<Size> {
  var counts = List.filled(mentions.size, Size(0))
  if links.terms.is_empty() { return counts }

  var waiting = direct_appearances(pieces, mentions, links)
  for term in reverse links.terms.keys() {
    var appearances = waiting.swap_remove(term) else continue
    appearances.sort_by_int(each => each.at)
    count_ahead(edit counts, term, appearances, mentions)

    for outer in not_short(term, appearances, mentions, counts, candidates) {
      long_form = links.long_form(Inner { term, is_plural: outer.is_plural })
        else panic("the reference was checked")
      for inner in references_in(long_form.segments) {
        appearance = Appearance { at: outer.at, is_plural: inner.is_plural, is_inner: true }
        waiting.get_or_insert(inner.term, []).push(appearance)
      }
    }
  }

  counts
}

// The document's own references to each linked term.
fn direct_appearances(
  pieces: [Piece],
  mentions: [Mention],
  links: Links,
) -> Map<Size, List<Appearance>> {
  var by_term = Map<Size, List<Appearance>>(), at = 0
  for piece in pieces {
    :reference(reference) = piece else continue
    term = mentions[at].term
    if links.terms.has(term) {
      appearance = Appearance { at, is_plural: reference.is_plural, is_inner: false }
      by_term.get_or_insert(term, []).push(appearance)
    }

    at += 1
  }

  by_term
}

// Sets the counts of one term's mentions. Its appearances are in reading order.
fn count_ahead(
  edit counts: List<Size>,
  term: Size,
  appearances: [Appearance],
  mentions: [Mention],
) {
  var ahead = Map<Mention, Int>()
  for each in reverse appearances {
    mention = Mention { ..mentions[each.at], term }
    if each.is_inner {
      plan.count_use(edit ahead, mention)
    } else {
      counts[each.at] = ahead.get(mention) else 0
    }
  }
}

// The appearances of one term at which its long form is written.
fn not_short(
  term: Size,
  appearances: [Appearance],
  mentions: [Mention],
  counts: [Size],
  candidates: [Candidate],
) -> List<Appearance> {
  direct = appearances.filter(each => not each.is_inner)
  own = direct.map(each => mentions[each.at])
  forms = plan.choose_forms(own, direct.map(each => counts[each.at]), candidates)
  explanations = Explanations(own, forms)

  var found = List<Appearance>(), direct_before = 0
  for each in appearances {
    mention = Mention { ..mentions[each.at], term }
    if not explanations.serve(mention, direct_before) { found.push(each) }
    if not each.is_inner { direct_before += 1 }
  }

  found
}
