// Settles which term keeps a short form when several in one part would use it.

import ./plan { Candidate, Form, Mention }

// A term that asks to be abbreviated in an outermost part.
data Contender { outer_part: Size, term: Size }

// A short form as it's spelled in an outermost part.
data Spelling { outer_part: Size, text: Text }

fn contender_of(mention: Mention) -> Contender {
  Contender { outer_part: mention.place.outer_part, term: mention.term }
}

// Plurals count too, or "CAs" could be either two CAs or one CAs.
spec fn look_alike(a: Candidate, b: Candidate) -> Bool {
  a.short == b.short
    or a.short == b.short_plural
    or a.short_plural == b.short
    or a.short_plural == b.short_plural
}

// Whether abbreviating both would give one short form two meanings in a part.
spec fn are_rivals(a: Contender, b: Contender, candidates: [Candidate]) -> Bool {
  a.outer_part == b.outer_part
    and a.term != b.term
    and a.term < candidates.size
    and b.term < candidates.size
    and look_alike(candidates[a.term], candidates[b.term])
}

pub spec fn clash(a: Mention, b: Mention, candidates: [Candidate]) -> Bool {
  are_rivals(
    Contender { outer_part: a.place.outer_part, term: a.term },
    Contender { outer_part: b.place.outer_part, term: b.term },
    candidates,
  )
}

// Returns the form in which each mention is written. The mentions are in reading order.
pub fn final_forms(mentions: [Mention], candidates: [Candidate]) -> List<Form> {
  require every mention in mentions { mention.term < candidates.size }
  claim result.size == mentions.size

  // Settling a clash never leaves an abbreviation without its explanation.
  claim every at in 0..mentions.size {
    if result[at] == :short { plan.is_explained_before(mentions, result, at) }
  }

  // Nor does it spell out a term that has been explained.
  claim every at in 0..mentions.size {
    if plan.is_explained_before(mentions, result, at) { result[at] == :short }
  }

  // Two terms that look alike are never both abbreviated in one part.
  claim every a in 0..mentions.size {
    every b in 0..mentions.size {
      if clash(mentions[a], mentions[b], candidates) { result[a] == :long or result[b] == :long }
    }
  }

  // A term only loses its abbreviation to a rival that really is abbreviated in that part.
  claim every at in 0..mentions.size {
    if result[at] != plan.choose_forms(mentions, candidates)[at] {
      result[at] == :long and any other in 0..mentions.size {
        result[other] != :long and clash(mentions[at], mentions[other], candidates)
      }
    }
  }

  draft = plan.choose_forms(mentions, candidates)
  winners = award_short_forms(rank_contenders(mentions, draft), candidates)
  List.filled_by(mentions.size, at => {
    if winners.has(contender_of(mentions[at])) { draft[at] } else { Form.long }
  })
}

// Lists the terms that the draft abbreviates, with the most often abbreviated first. A tie goes to
// the one that's explained first.
fn rank_contenders(mentions: [Mention], draft: [Form]) -> List<Contender> {
  require draft.size == mentions.size
  claim every at in 0..mentions.size {
    if draft[at] != :long { result.has(contender_of(mentions[at])) }
  }

  claim every contender in result {
    any at in 0..mentions.size {
      draft[at] != :long and contender_of(mentions[at]) == contender
    }
  }

  var uses = Map<Contender, Int>()
  for at, mention in mentions {
    invariant every done in 0..at {
      if draft[done] != :long { uses.has(contender_of(mentions[done])) }
    }

    invariant every _, count in uses { count > 0 }
    invariant every contender, _ in uses {
      any done in 0..at {
        draft[done] != :long and contender_of(mentions[done]) == contender
      }
    }

    if draft[at] != :long { uses.increment(contender_of(mention)) }
  }

  uses.keys().sorted_by(contender => -(uses.get(contender) else panic("it's one of the keys")))
}

// Goes down the ranking, and gives each contender its spellings if both are still free.
fn award_short_forms(ranking: [Contender], candidates: [Candidate]) -> Set<Contender> {
  proved require every contender in ranking { contender.term < candidates.size }
  claim every winner in result { ranking.has(winner) }
  claim every a in result {
    every b in result { not are_rivals(a, b, candidates) }
  }

  claim every contender in ranking {
    result.has(contender) or any winner in result { are_rivals(contender, winner, candidates) }
  }

  var winners = Set<Contender>(), holders = Map<Spelling, Contender>()
  for at, contender in ranking {
    invariant every winner in winners { ranking.has(winner) }
    invariant every winner in winners {
      holders.get(Spelling { outer_part: winner.outer_part, text: candidates[winner.term].short })
          == winner
        and holders.get(Spelling {
          outer_part: winner.outer_part,
          text: candidates[winner.term].short_plural,
        }) == winner
    }

    invariant every spelling, holder in holders {
      winners.has(holder)
        and spelling.outer_part == holder.outer_part
        and (spelling.text == candidates[holder.term].short
          or spelling.text == candidates[holder.term].short_plural)
    }

    invariant every done in ranking[..at] {
      winners.has(done) or any winner in winners { are_rivals(done, winner, candidates) }
    }

    candidate = candidates[contender.term]
    singular = Spelling { outer_part: contender.outer_part, text: candidate.short }
    plural = Spelling { outer_part: contender.outer_part, text: candidate.short_plural }
    if holders.has(singular) or holders.has(plural) { continue }

    holders[singular] = contender
    holders[plural] = contender
    winners.add(contender)
  }

  winners
}
