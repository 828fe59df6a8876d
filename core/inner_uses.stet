// Counts the inner references that each explanation would serve, as if no two terms shared a short
// form.

import ./lexicon { Lexicon }
import ./long_forms { Noun, references_in }
import ./outline { are_mentions_of }
import ./pieces { Piece }
import ./plan { Candidate, Explanations, Mention }
import ./reading { list_uses }
import ./terms { has_tags }

// A reference that appears at the mention `at`: its own, or one inside its long form.
data Appearance { at: Size, is_plural: Bool, is_inner: Bool }

spec fn are_appearances_of(
  appearances: [Appearance],
  term: Size,
  mentions: [Mention],
  lexicon: Lexicon,
) -> Bool {
  term < lexicon.terms.size and every each in appearances {
    each.at < mentions.size
      and (if each.is_inner {
        lexicon.links.refer_to(term)
      } else {
        mentions[each.at].term == term
      })
      and if has_tags(lexicon.terms[term]) {
        lexicon.links.long_form(Noun { term, is_plural: each.is_plural }) is not none
      }
  }
}

// Returns a count for each mention, of the later inner references that an explanation there would
// serve.
//
// Whether an inner reference appears depends on the forms of the terms around it, and never on its
// own term's. So the terms are planned one at a time, from the outside in.
pub fn count(
  pieces: [Piece],
  mentions: [Mention],
  candidates: [Candidate],
  lexicon: Lexicon,
) -> List<Size> {
  proved require are_mentions_of(mentions, list_uses(pieces, pieces.size), lexicon)
  proved require candidates.size == lexicon.terms.size
  claim result.size == mentions.size
  claim every at, mention in mentions { result[at] == 0 or lexicon.links.refer_to(mention.term) }

  var counts = List.filled(mentions.size, Size(0))
  if lexicon.links.terms.is_empty() { return counts }

  var waiting = direct_appearances(pieces, mentions, lexicon)
  for term in reverse lexicon.links.terms.keys() {
    invariant counts.size == mentions.size
    invariant every at, mention in mentions {
      counts[at] == 0 or lexicon.links.refer_to(mention.term)
    }

    invariant every key, list in waiting { are_appearances_of(list, key, mentions, lexicon) }

    var appearances = waiting.swap_remove(term) else continue
    appearances.sort_by_int(each => each.at)
    prove are_appearances_of(appearances, term, mentions, lexicon)
    count_ahead(edit counts, term, appearances, mentions)
    if not has_tags(lexicon.terms[term]) or lexicon.links.would_repeat_short_form(term) { continue }

    outers = not_short(term, appearances, mentions, counts, candidates)
    pass_inward(edit waiting, term, outers, mentions, lexicon)
  }

  counts
}

// Adds the inner references that appear where the term's long form is written.
fn pass_inward(
  edit waiting: Map<Size, List<Appearance>>,
  term: Size,
  outers: [Appearance],
  mentions: [Mention],
  lexicon: Lexicon,
) {
  proved require are_appearances_of(outers, term, mentions, lexicon)
    and has_tags(lexicon.terms[term])
  proved require every key, list in waiting { are_appearances_of(list, key, mentions, lexicon) }
  claim every key, list in waiting { are_appearances_of(list, key, mentions, lexicon) }

  for outer in outers {
    invariant every key, list in waiting { are_appearances_of(list, key, mentions, lexicon) }

    long_form = lexicon.links.long_form(Noun { term, is_plural: outer.is_plural })
      else panic("the reference was checked")
    for inner in references_in(long_form.segments) {
      invariant every key, list in waiting { are_appearances_of(list, key, mentions, lexicon) }

      appearance = Appearance { at: outer.at, is_plural: inner.is_plural, is_inner: true }
      waiting.get_or_insert(inner.term, []).push(appearance)
    }
  }
}

// The document's own references to each linked term.
fn direct_appearances(
  pieces: [Piece],
  mentions: [Mention],
  lexicon: Lexicon,
) -> Map<Size, List<Appearance>> {
  proved require are_mentions_of(mentions, list_uses(pieces, pieces.size), lexicon)
  claim every term, list in result { are_appearances_of(list, term, mentions, lexicon) }

  var by_term = Map<Size, List<Appearance>>(), at = 0
  for position, piece in pieces {
    invariant at == list_uses(pieces, position).size

    proof reading.earlier_uses_come_first(pieces, position + 1, pieces.size)

    :reference(reference) = piece else continue
    term = mentions[at].term
    if lexicon.links.terms.has(term) {
      appearance = Appearance { at, is_plural: reference.is_plural, is_inner: false }
      by_term.get_or_insert(term, []).push(appearance)
    }

    at += 1
  }

  by_term
}

// Sets the counts of one term's mentions. Its appearances are in reading order.
fn count_ahead(
  edit counts: List<Size>,
  term: Size,
  appearances: [Appearance],
  mentions: [Mention],
) {
  proved require counts.size == mentions.size
  proved require every each in appearances {
    each.at < mentions.size and (each.is_inner or mentions[each.at].term == term)
  }

  claim counts.size == mentions.size
  claim every at, mention in mentions {
    counts[at] == (old counts)[at]
      or counts[at] == 0
      or (mention.term == term and any each in appearances { each.is_inner })
  }

  var ahead = Map<Mention, Int>()
  for done, each in reverse appearances {
    invariant counts.size == mentions.size
    invariant every _, uses in ahead { 0 <= uses <= appearances.size - done }
    invariant ahead.is_empty() or any other in appearances { other.is_inner }
    invariant every at, mention in mentions {
      counts[at] == (old counts)[at]
        or counts[at] == 0
        or (mention.term == term and any other in appearances { other.is_inner })
    }

    mention = Mention { ..mentions[each.at], term }
    if each.is_inner {
      plan.count_use(edit ahead, mention)
    } else {
      counts[each.at] = ahead.get(mention) else 0
    }
  }
}

// The appearances of one term at which its long form is written.
fn not_short(
  term: Size,
  appearances: [Appearance],
  mentions: [Mention],
  counts: [Size],
  candidates: [Candidate],
) -> List<Appearance> {
  proved require counts.size == mentions.size and term < candidates.size
  proved require every each in appearances {
    each.at < mentions.size and (each.is_inner or mentions[each.at].term == term)
  }

  claim every each in result { appearances.has(each) }

  direct = appearances.filter(each => not each.is_inner)
  own = direct.map(each => mentions[each.at])
  forms = plan.choose_forms(own, direct.map(each => counts[each.at]), candidates)
  explanations = Explanations(own, forms)

  var found = List<Appearance>(), direct_before = 0
  for each in appearances {
    mention = Mention { ..mentions[each.at], term }
    if not explanations.serve(mention, direct_before) { found.push(each) }
    if not each.is_inner { direct_before += 1 }
  }

  found
}
