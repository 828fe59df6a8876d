// The rules in NOTES.md, as claims about a document and what's returned for it. `uses` has the
// document's references, and `written` has what each of them became.

part of abbreviations

spec fn answers_each_reference(uses: [Use], written: [Written]) -> Bool {
  written.size == uses.size and every n in 0..uses.size { written[n].key == uses[n].reference.key }
}

// Rules 1 and 2.
spec fn explains_before_abbreviating(uses: [Use], written: [Written]) -> Bool {
  written.size == uses.size and every n in 0..uses.size {
    (written[n].form == :short) == any earlier in 0..n {
      written[earlier].form == :explained and counts_for(uses[earlier], uses[n])
    }
  }
}

// Whether the references name two terms that share a short form.
spec fn look_alike(a: Use, b: Use, known: [Term]) -> Bool {
  a.reference.key != b.reference.key and any a_term in known {
    any b_term in known {
      a_term.key == a.reference.key
        and b_term.key == b.reference.key
        and terms.share_a_short_form(a_term, b_term)
    }
  }
}

// Rule 3.
spec fn gives_short_forms_one_meaning(uses: [Use], written: [Written], known: [Term]) -> Bool {
  written.size == uses.size and every a in 0..uses.size {
    every b in 0..uses.size {
      if uses[a].parts.first() == uses[b].parts.first() and look_alike(uses[a], uses[b], known) {
        written[a].form == :long or written[b].form == :long
      }
    }
  }
}

// Rule 8.
spec fn keeps_unmarked_meanings(uses: [Use], written: [Written], known: [Term]) -> Bool {
  written.size == uses.size and every n in 0..uses.size {
    if uses[n].parts.size == 0 and written[n].form != :long {
      every other in 0..uses.size {
        if look_alike(uses[other], uses[n], known) { written[other].form == :long }
      }
    }
  }
}

// A term can lose its short form to one in its own outermost part, or in the unmarked text.
spec fn can_lose_to(use: Use, other: Use, known: [Term]) -> Bool {
  (use.parts.first() == other.parts.first() or other.parts.size == 0)
    and look_alike(use, other, known)
}

// How many references an explanation at the nth would serve, counting its own.
spec fn count_served(uses: [Use], n: Int) -> Int {
  if 0 <= n < uses.size { uses[n..].count(later => counts_for(uses[n], later)) } else { 0 }
}

spec fn is_worth_explaining(uses: [Use], n: Int, known: [Term], min_uses: Int) -> Bool {
  0 <= n < uses.size and any term in known {
    term.key == uses[n].reference.key
      and count_served(uses, n) >= if term.min_uses is some(own) { own } else { min_uses }
  }
}

// Rule 4.
spec fn abbreviates_frequent_terms(
  uses: [Use],
  written: [Written],
  known: [Term],
  min_uses: Int,
) -> Bool {
  written.size == uses.size and every n in 0..uses.size {
    match written[n].form {
      :explained => is_worth_explaining(uses, n, known, min_uses)
      :long => if is_worth_explaining(uses, n, known, min_uses) {
        any other in 0..uses.size {
          written[other].form != :long and can_lose_to(uses[n], uses[other], known)
        }
      }
      :short => true
    }
  }
}

// Rule 5, and that the words are those of the form that's reported.
spec fn words_each_reference(
  document: [Piece],
  uses: [Use],
  written: [Written],
  known: [Term],
  apostrophe: Str,
) -> Bool {
  written.size <= uses.size and every n, each in written {
    any term in known {
      term.key == each.key
        and terms.is_wording(
          each.text,
          term,
          uses[n].reference,
          each.form,
          parentheses.is_enclosed(document, uses[n].at),
          apostrophe,
        )
    }
  }
}

// Rule 6.
spec fn lists_what_is_abbreviated(entries: [Entry], written: [Written], known: [Term]) -> Bool {
  has_all = every each in written {
    if each.form != :long {
      any entry in entries { entry.key == each.key }
    }
  }

  has_no_others = every entry in entries {
    any each in written { each.form != :long and each.key == entry.key }
  }

  has_right_words = every entry in entries {
    any term in known { glossary.is_entry_for(entry, term) }
  }

  has_no_repeats = every a in 0..entries.size {
    every b in 0..a { entries[a].key != entries[b].key }
  }

  has_all and has_no_others and has_right_words and has_no_repeats
}

// Rule 7: the author's words and the references' wordings, in order, and nothing else.
spec fn assembled(document: [Piece], written: [Written]) -> [u8] {
  piece = document.last() else return []
  earlier = document[..document.size - 1]
  match piece {
    :text(words) | :verbatim(words) => assembled(earlier, written) + words.bytes
    :reference(_) if written.last() is some(last) =>
      assembled(earlier, written[..written.size - 1]) + last.text.bytes
    else => assembled(earlier, written)
  }
}

// What the plan sees in two mentions is true of their references.
proof fn mentions_stand_for_uses(
  document: [Piece],
  known: [Term],
  uses: [Use],
  mentions: [plan.Mention],
  candidates: [plan.Candidate],
  min_uses: Int,
) {
  require mistakes.are_valid_terms(known)
  require every use in uses { reading.is_use_in(use, document) }
  require outline.are_mentions_of(mentions, uses, known)
  require candidates.size == known.size
  require every at in 0..known.size { terms.is_candidate_for(candidates[at], known[at], min_uses) }
  claim every a in 0..uses.size {
    every b in 0..uses.size {
      plan.serves(mentions[a], mentions[b]) == counts_for(uses[a], uses[b])
        and clashes.mention_can_lose_to(mentions[a], mentions[b], candidates)
          == can_lose_to(uses[a], uses[b], known)
    }
  } by {
    outline.numbers_tell_regions_apart(document, known, mentions[a], mentions[b], uses[a], uses[b])
  }
}

proof fn counts_agree(first: plan.Mention, mentions: [plan.Mention], first_use: Use, uses: [Use]) {
  require mentions.size == uses.size
  require every n in 0..uses.size {
    plan.serves(first, mentions[n]) == counts_for(first_use, uses[n])
  }

  claim plan.uses_served(first, mentions) == uses.count(later => counts_for(first_use, later))

  last = uses.size - 1
  if last >= 0 {
    counts_agree(first, mentions[..last], first_use, uses[..last])
  }
}
