// The rules in NOTES.md, as claims about a document and what's returned for it. `uses` has the
// document's references, and `written` has what each of them became.

part of abbreviations

spec fn answers_each_reference(uses: [Use], written: [Written]) -> Bool {
  written.size == uses.size and every n in 0..uses.size { written[n].key == uses[n].reference.key }
}

// Rule 1.
spec fn explains_before_abbreviating(uses: [Use], written: [Written]) -> Bool {
  written.size == uses.size and every n in 0..uses.size {
    (written[n].form == :short) == any earlier in 0..n {
      written[earlier].form == :explained and counts_for(uses[earlier], uses[n])
    }
  }
}

// Whether the references name two terms that share a short form.
spec fn look_alike(a: Use, b: Use, known: [Term]) -> Bool {
  a.reference.key != b.reference.key and any a_term in known {
    any b_term in known {
      a_term.key == a.reference.key
        and b_term.key == b.reference.key
        and short_forms.share_a_short_form(a_term, b_term)
    }
  }
}

// Rule 2, within a part.
spec fn gives_short_forms_one_meaning(uses: [Use], written: [Written], known: [Term]) -> Bool {
  written.size == uses.size and every a in 0..uses.size {
    every b in 0..uses.size {
      if uses[a].parts.first() == uses[b].parts.first() and look_alike(uses[a], uses[b], known) {
        written[a].form == :long or written[b].form == :long
      }
    }
  }
}

// Rule 2, for the short forms of the unmarked text.
spec fn keeps_unmarked_meanings(uses: [Use], written: [Written], known: [Term]) -> Bool {
  written.size == uses.size and every n in 0..uses.size {
    if uses[n].parts.size == 0 and written[n].form != :long {
      every other in 0..uses.size {
        if look_alike(uses[other], uses[n], known) { written[other].form == :long }
      }
    }
  }
}

// A term can lose its short form to one in its own outermost part, or in the unmarked text.
spec fn can_lose_to(use: Use, other: Use, known: [Term]) -> Bool {
  (use.parts.first() == other.parts.first() or other.parts.size == 0)
    and look_alike(use, other, known)
}

// How many references an explanation at the nth would serve, counting its own.
spec fn count_served(uses: [Use], n: Int) -> Int {
  if 0 <= n < uses.size { uses[n..].count(later => counts_for(uses[n], later)) } else { 0 }
}

spec fn is_worth_explaining(uses: [Use], n: Int, known: [Term], min_uses: Int) -> Bool {
  0 <= n < uses.size and any term in known {
    term.key == uses[n].reference.key
      and count_served(uses, n) >= if term.min_uses is some(own) { own } else { min_uses }
  }
}

// Whether some long form refers to the same term.
spec fn is_in_a_long_form(use: Use, lexicon: Lexicon) -> Bool {
  lexicon.positions.get(use.reference.key) is some(term) and lexicon.links.refer_to(term)
}

// Rule 3. Inner references can make a term worth explaining too, and their count is only tested.
spec fn abbreviates_frequent_terms(
  uses: [Use],
  written: [Written],
  lexicon: Lexicon,
  min_uses: Int,
) -> Bool {
  known = lexicon.terms
  written.size == uses.size and every n in 0..uses.size {
    match written[n].form {
      :explained =>
        is_worth_explaining(uses, n, known, min_uses) or is_in_a_long_form(uses[n], lexicon)
      :long => if is_worth_explaining(uses, n, known, min_uses) {
        any other in 0..uses.size {
          written[other].form != :long and can_lose_to(uses[n], uses[other], known)
        }
      }
      :short => true
    }
  }
}

// Whether an earlier explanation of `term` counts inside the nth reference's long form.
spec fn is_explained_for_inner(
  uses: [Use],
  forms: [Form],
  n: Int,
  lexicon: Lexicon,
  term: Int,
) -> Bool {
  0 <= n < uses.size and n <= forms.size and any earlier in 0..n {
    forms[earlier] == :explained
      and lexicon.positions.get(uses[earlier].reference.key) is some(explained)
      and explained == term
      and reading.reaches(uses[earlier], uses[n])
  }
}

// Rule 1: just these terms are short there, except inside one that would repeat its short form.
spec fn explained_terms(uses: [Use], forms: [Form], n: Int, lexicon: Lexicon) -> [Int] {
  range_list(0, lexicon.terms.size)
    .filter(term => is_explained_for_inner(uses, forms, n, lexicon, term))
}

// Rules 1, 4 and 8, and that the words are those of the form that's reported.
spec fn words_reference(
  text: [u8],
  document: [Piece],
  uses: [Use],
  forms: [Form],
  n: Int,
  lexicon: Lexicon,
  apostrophe: Str,
) -> Bool {
  opaque

  0 <= n < uses.size
    and n < forms.size
    and lexicon.positions.get(uses[n].reference.key) is some(at)
    and wording.is_wording(
      text,
      lexicon,
      at,
      uses[n].reference,
      forms[n],
      parentheses.is_enclosed(document, uses[n].at),
      apostrophe,
      explained_terms(uses, forms, n, lexicon),
    )
}

spec fn words_each_reference(
  document: [Piece],
  uses: [Use],
  forms: [Form],
  written: [Written],
  lexicon: Lexicon,
  apostrophe: Str,
) -> Bool {
  every n, each in written {
    words_reference(each.text, document, uses, forms, n, lexicon, apostrophe)
  }
}

// Rule 5.
spec fn lists_what_is_abbreviated(entries: [Entry], written: [Written], lexicon: Lexicon) -> Bool {
  has_all = every each in written {
    if each.form != :long {
      any entry in entries { entry.key == each.key }
    }
  }

  has_no_others = every entry in entries {
    any each in written { each.form != :long and each.key == entry.key }
  }

  has_right_words = every entry in entries {
    lexicon.positions.get(entry.key) is some(term) and glossary.is_entry_for(entry, lexicon, term)
  }

  has_no_repeats = every a in 0..entries.size {
    every b in 0..a { entries[a].key != entries[b].key }
  }

  has_all and has_no_others and has_right_words and has_no_repeats
}

// Whether the short form of `term` is written for the nth reference, or could be inside it.
spec fn may_abbreviate(uses: [Use], forms: [Form], n: Int, lexicon: Lexicon, term: Int) -> Bool {
  0 <= n < uses.size
    and n < forms.size
    and (is_explained_for_inner(uses, forms, n, lexicon, term)
      or (forms[n] != :long
        and lexicon.positions.get(uses[n].reference.key) is some(own)
        and own == term))
}

// Rules 2 and 5 hold for the abbreviations inside long forms as well.
spec fn covers_inner_abbreviations(
  uses: [Use],
  forms: [Form],
  entries: [Entry],
  lexicon: Lexicon,
) -> Bool {
  are_listed = every n in 0..uses.size {
    every at, term in lexicon.terms {
      if may_abbreviate(uses, forms, n, lexicon, at) {
        any entry in entries { entry.key == term.key }
      }
    }
  }

  have_one_meaning = every a in 0..uses.size {
    every b in 0..uses.size {
      every a_at, a_term in lexicon.terms {
        every b_at, b_term in lexicon.terms {
          if (uses[a].parts.first() == uses[b].parts.first() or uses[b].parts.size == 0)
              and may_abbreviate(uses, forms, a, lexicon, a_at)
              and may_abbreviate(uses, forms, b, lexicon, b_at) {
            a_term.key == b_term.key or not short_forms.share_a_short_form(a_term, b_term)
          }
        }
      }
    }
  }

  are_listed and have_one_meaning
}

// Rule 6: the author's words and the references' wordings, in order, and nothing else.
spec fn assembled(document: [Piece], written: [Written]) -> [u8] {
  piece = document.last() else return []
  earlier = document[..document.size - 1]
  match piece {
    :text(words) | :verbatim(words) => assembled(earlier, written) + words.bytes
    :reference(_) if written.last() is some(last) =>
      assembled(earlier, written[..written.size - 1]) + last.text.bytes
    else => assembled(earlier, written)
  }
}

// What the plan sees in two mentions is true of their references.
proof fn mentions_stand_for_uses(
  document: [Piece],
  lexicon: Lexicon,
  uses: [Use],
  mentions: [plan.Mention],
  candidates: [plan.Candidate],
  min_uses: Int,
) {
  require every use in uses { reading.is_use_in(use, document) }
  require outline.are_mentions_of(mentions, uses, lexicon)
  require candidates.size == lexicon.terms.size
  require every at, term in lexicon.terms {
    short_forms.is_candidate_for(candidates[at], term, min_uses)
  }

  claim every a in 0..uses.size {
    every b in 0..uses.size {
      plan.serves(mentions[a], mentions[b]) == counts_for(uses[a], uses[b])
        and clashes.mention_can_lose_to(mentions[a], mentions[b], candidates)
          == can_lose_to(uses[a], uses[b], lexicon.terms)
    }
  } by {
    outline.numbers_tell_regions_apart(
      document,
      lexicon,
      mentions[a],
      mentions[b],
      uses[a],
      uses[b],
    )
  }
}

proof fn counts_agree(first: plan.Mention, mentions: [plan.Mention], first_use: Use, uses: [Use]) {
  require mentions.size == uses.size
  require every n in 0..uses.size {
    plan.serves(first, mentions[n]) == counts_for(first_use, uses[n])
  }

  claim plan.uses_served(first, mentions) == uses.count(later => counts_for(first_use, later))

  last = uses.size - 1
  if last >= 0 {
    counts_agree(first, mentions[..last], first_use, uses[..last])
  }
}

// Looking an inner reference up among the explanations gives the answer that rule 1 asks for.
proof fn lookups_find_explained_terms(
  document: [Piece],
  lexicon: Lexicon,
  uses: [Use],
  mentions: [Mention],
  forms: [Form],
  point: Point,
) {
  spec n = point.references_before

  require n < uses.size, forms.size == uses.size
  require every use in uses { reading.is_use_in(use, document) }
  require outline.are_mentions_of(mentions, uses, lexicon)
  require point.place == mentions[n].place, point.explanations.are_in(mentions, forms)

  claim phrases.short_terms(lexicon, point) == explained_terms(uses, forms, n, lexicon)

  prove every earlier in 0..n {
    plan.serves(mentions[earlier], Mention { ..mentions[n], term: mentions[earlier].term })
      == reading.reaches(uses[earlier], uses[n])
  } by {
    outline.numbers_tell_regions_apart(
      document,
      lexicon,
      mentions[earlier],
      mentions[n],
      uses[earlier],
      uses[n],
    )
  }

  prove every term: Size {
    point.explanations.serve(Mention { term, place: point.place }, n)
      == is_explained_for_inner(uses, forms, n, lexicon, term)
  }
}

proof fn wording_keeps_rules(
  text: [u8],
  document: [Piece],
  lexicon: Lexicon,
  uses: [Use],
  mentions: [Mention],
  forms: [Form],
  apostrophe: Str,
  point: Point,
) {
  spec n = point.references_before

  require n < uses.size, forms.size == uses.size
  require every use in uses { reading.is_use_in(use, document) }
  require outline.are_mentions_of(mentions, uses, lexicon)
  require point.place == mentions[n].place
  require lexicon.links.terms.is_empty() or point.explanations.are_in(mentions, forms)
  require wording.is_wording(
    text,
    lexicon,
    mentions[n].term,
    uses[n].reference,
    forms[n],
    parentheses.is_enclosed(document, uses[n].at),
    apostrophe,
    phrases.short_terms(lexicon, point),
  )

  claim words_reference(text, document, uses, forms, n, lexicon, apostrophe)

  prove lexicon.positions.get(uses[n].reference.key) == mentions[n].term
  if terms.has_tags(lexicon.terms[mentions[n].term]) {
    lookups_find_explained_terms(document, lexicon, uses, mentions, forms, point)
  }
}

// An inner abbreviation has a direct explanation in its part, and the other rules cover that.
proof fn explanations_cover_inner_abbreviations(
  uses: [Use],
  written: [Written],
  forms: [Form],
  entries: [Entry],
  lexicon: Lexicon,
) {
  require answers_each_reference(uses, written), forms == written.map(each => each.form)
  require gives_short_forms_one_meaning(uses, written, lexicon.terms)
  require keeps_unmarked_meanings(uses, written, lexicon.terms)
  require lists_what_is_abbreviated(entries, written, lexicon)
  claim covers_inner_abbreviations(uses, forms, entries, lexicon)

  prove every n in 0..uses.size {
    every at, term in lexicon.terms {
      if may_abbreviate(uses, forms, n, lexicon, at) {
        any direct in 0..uses.size {
          written[direct].form != :long
            and uses[direct].reference.key == term.key
            and uses[direct].parts == uses[n].parts
        }
      }
    }
  }
}
