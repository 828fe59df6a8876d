// Settles which term keeps a short form when several would use it.

import ./plan { Candidate, Form, Mention, unmarked_part }

// A term that asks to be abbreviated in an outermost part.
data Contender { outer_part: Size, term: Size }

// A short form as it's spelled in an outermost part.
data Spelling { outer_part: Size, text: Text }

fn contender_of(mention: Mention) -> Contender {
  Contender { outer_part: mention.place.outer_part, term: mention.term }
}

// Plurals count too, or "CAs" could be either two CAs or one CAs.
spec fn look_alike(a: Candidate, b: Candidate) -> Bool {
  a.short == b.short
    or a.short == b.short_plural
    or a.short_plural == b.short
    or a.short_plural == b.short_plural
}

// Whether `a` has to be spelled out if `b` is abbreviated. The unmarked text's short forms hold in
// every part, but a marked part's hold only there.
spec fn can_lose_to(a: Contender, b: Contender, candidates: [Candidate]) -> Bool {
  (a.outer_part == b.outer_part or b.outer_part == unmarked_part)
    and a.term != b.term
    and a.term < candidates.size
    and b.term < candidates.size
    and look_alike(candidates[a.term], candidates[b.term])
}

pub spec fn mention_can_lose_to(a: Mention, b: Mention, candidates: [Candidate]) -> Bool {
  can_lose_to(
    Contender { outer_part: a.place.outer_part, term: a.term },
    Contender { outer_part: b.place.outer_part, term: b.term },
    candidates,
  )
}

// Returns the form in which each mention is written. The arguments are those of `choose_forms`.
pub fn final_forms(mentions: [Mention], inner_uses: [Size], candidates: [Candidate]) -> List<Form> {
  require inner_uses.size == mentions.size
  proved require every mention in mentions { mention.term < candidates.size }
  claim result.size == mentions.size

  // Settling a clash never leaves an abbreviation without its explanation.
  claim every at in 0..mentions.size {
    if result[at] == :short { plan.is_explained_before(mentions, result, at) }
  }

  // Nor does it spell out a term that has been explained.
  claim every at in 0..mentions.size {
    if plan.is_explained_before(mentions, result, at) { result[at] == :short }
  }

  // Two terms that look alike are never both abbreviated in one part, or anywhere at all if one of
  // them is abbreviated in the unmarked text.
  claim every a in 0..mentions.size {
    every b in 0..mentions.size {
      if mention_can_lose_to(mentions[a], mentions[b], candidates) {
        result[a] == :long or result[b] == :long
      }
    }
  }

  // A term only loses its abbreviation to a rival that really is abbreviated, in that part or
  // in the unmarked text.
  claim every at in 0..mentions.size {
    if result[at] != plan.choose_forms(mentions, inner_uses, candidates)[at] {
      result[at] == :long and any other in 0..mentions.size {
        result[other] != :long and mention_can_lose_to(mentions[at], mentions[other], candidates)
      }
    }
  }

  draft = plan.choose_forms(mentions, inner_uses, candidates)
  winners = award_short_forms(rank_contenders(mentions, inner_uses, draft), candidates)
  List.filled_by(mentions.size, at => {
    if winners.has(contender_of(mentions[at])) { draft[at] } else { Form.long }
  })
}

spec fn has_unmarked_first(ranking: [Contender]) -> Bool {
  every later in 0..ranking.size {
    every earlier in 0..later {
      if ranking[later].outer_part == unmarked_part { ranking[earlier].outer_part == unmarked_part }
    }
  }
}

// Lists the terms that the draft abbreviates: those in the unmarked text and then the rest, each
// with the most often abbreviated first. A tie goes to the one that's explained first.
fn rank_contenders(mentions: [Mention], inner_uses: [Size], draft: [Form]) -> List<Contender> {
  require draft.size == mentions.size, inner_uses.size == mentions.size
  claim has_unmarked_first(result)
  claim every at in 0..mentions.size {
    if draft[at] != :long { result.has(contender_of(mentions[at])) }
  }

  claim every contender in result {
    any at in 0..mentions.size {
      draft[at] != :long and contender_of(mentions[at]) == contender
    }
  }

  var uses = Map<Contender, i128>()
  for at, mention in mentions {
    invariant every done in 0..at {
      if draft[done] != :long { uses.has(contender_of(mentions[done])) }
    }

    // Each mention adds one for itself and a Size for its inner references, so no count overflows.
    invariant every _, count in uses { 0 < count <= at * (1 + Size.largest()) }
    invariant every contender, _ in uses {
      any done in 0..at {
        draft[done] != :long and contender_of(mentions[done]) == contender
      }
    }

    // An inner reference that's short has just one explanation that serves it.
    served = if draft[at] == :explained { inner_uses[at] } else { 0 }
    if draft[at] != :long { uses.get_or_insert(contender_of(mention), 0) += 1 + served }
  }

  uses.keys().sorted_by(contender => {
    count = uses.get(contender) else panic("it's one of the keys")
    (contender.outer_part != unmarked_part, -count)
  })
}

// Goes down the ranking, and gives each contender its spellings if both are still free.
fn award_short_forms(ranking: [Contender], candidates: [Candidate]) -> Set<Contender> {
  proved require every contender in ranking { contender.term < candidates.size }
  proved require has_unmarked_first(ranking)
  claim every winner in result { ranking.has(winner) }
  claim every a in result {
    every b in result { not can_lose_to(a, b, candidates) }
  }

  claim every contender in ranking {
    result.has(contender) or any winner in result { can_lose_to(contender, winner, candidates) }
  }

  var winners = Set<Contender>(), holders = Map<Spelling, Contender>()
  for at, contender in ranking {
    invariant every winner in winners { ranking[..at].has(winner) }
    invariant every a in winners {
      every b in winners { not can_lose_to(a, b, candidates) }
    }

    invariant every winner in winners {
      holders.get(Spelling { outer_part: winner.outer_part, text: candidates[winner.term].short })
          == winner
        and holders.get(Spelling {
          outer_part: winner.outer_part,
          text: candidates[winner.term].short_plural,
        }) == winner
    }

    invariant every spelling, holder in holders {
      winners.has(holder)
        and spelling.outer_part == holder.outer_part
        and (spelling.text == candidates[holder.term].short
          or spelling.text == candidates[holder.term].short_plural)
    }

    invariant every done in ranking[..at] {
      winners.has(done) or any winner in winners { can_lose_to(done, winner, candidates) }
    }

    candidate = candidates[contender.term]
    singular = Spelling { outer_part: contender.outer_part, text: candidate.short }
    plural = Spelling { outer_part: contender.outer_part, text: candidate.short_plural }
    if is_taken(singular, contender.term, holders) or is_taken(plural, contender.term, holders) {
      continue
    }

    holders[singular] = contender
    holders[plural] = contender
    winners.add(contender)
  }

  winners
}

// Whether the spelling is already held in its own part, or by another term in the unmarked text.
fn is_taken(spelling: Spelling, term: Size, holders: Map<Spelling, Contender>) -> Bool {
  if holders.has(spelling) { return true }
  holders.get(Spelling { outer_part: unmarked_part, text: spelling.text }) is some(holder)
    and holder.term != term
}
