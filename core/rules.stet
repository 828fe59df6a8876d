// The rules in NOTES.md, as claims about a document and what's returned for it. `uses` has the
// document's references, and `written` has what each of them became.

part of abbreviations

spec fn answers_each_reference(uses: [Use], written: [Written]) -> Bool {
  written.size == uses.size and every n in 0..uses.size { written[n].key == uses[n].reference.key }
}

// Rules 1 and 2.
spec fn explains_before_abbreviating(uses: [Use], written: [Written]) -> Bool {
  written.size == uses.size and every n in 0..uses.size {
    (written[n].form == :short) == any earlier in 0..n {
      written[earlier].form == :explained and counts_for(uses[earlier], uses[n])
    }
  }
}

// Whether the references are in the same outermost part, and name two terms that look alike.
spec fn are_rivals(a: Use, b: Use, known: [Term]) -> Bool {
  a.parts.first() == b.parts.first()
    and a.reference.key != b.reference.key
    and any a_term in known {
      any b_term in known {
        a_term.key == a.reference.key
          and b_term.key == b.reference.key
          and terms.share_a_short_form(a_term, b_term)
      }
    }
}

// Rule 3.
spec fn gives_short_forms_one_meaning(uses: [Use], written: [Written], known: [Term]) -> Bool {
  written.size == uses.size and every a in 0..uses.size {
    every b in 0..uses.size {
      if are_rivals(uses[a], uses[b], known) {
        written[a].form == :long or written[b].form == :long
      }
    }
  }
}

// What the plan sees in two mentions is true of their references.
proof fn mentions_stand_for_uses(
  document: [Piece],
  known: [Term],
  uses: [Use],
  mentions: [plan.Mention],
  candidates: [plan.Candidate],
  min_uses: Int,
) {
  require mistakes.are_valid_terms(known)
  require every use in uses { reading.is_use_in(use, document) }
  require outline.are_mentions_of(mentions, uses, known)
  require candidates.size == known.size
  require every at in 0..known.size { terms.is_candidate_for(candidates[at], known[at], min_uses) }
  claim every a in 0..uses.size {
    every b in 0..uses.size {
      plan.serves(mentions[a], mentions[b]) == counts_for(uses[a], uses[b])
        and clashes.clash(mentions[a], mentions[b], candidates)
          == are_rivals(uses[a], uses[b], known)
    }
  } by {
    outline.numbers_tell_regions_apart(document, known, mentions[a], mentions[b], uses[a], uses[b])
  }
}
