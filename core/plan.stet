// Decides the form of each reference. This module sees where the references are and which terms
// they name, and none of the text around them.

// Where a reference is. The numbers only tell one region of the document from another.
pub data Place {
  // The outermost standalone part, within which a short form has one meaning.
  outer_part: Size,
  // The innermost standalone part, which needs its own explanations.
  part: Size,
  // The heading or footnote within that part, or none in its main text.
  aside: Size?,
}

// The part number of the text outside every marked part. A region's own number is at least 1.
pub const unmarked_part = 0

// One of the document's own references. `term` is a position in the list of candidates.
pub data Mention { term: Size, place: Place }

// An explanation has to serve this many references, counting its own.
pub type MinUses = Int where it >= 1

// What the plan needs to know about a term.
pub data Candidate { short: Text, short_plural: Text, min_uses: MinUses }

// `explained` is both forms, with the second in brackets.
pub type Form = long | explained | short

// The same mention, moved to the main text of its part.
fn Mention.in_main_text(self) -> Mention {
  Mention { ..self, place: Place { ..@place, aside: none } }
}

// Whether someone who reads `later` has also read an explanation at `earlier`.
pub spec fn serves(earlier: Mention, later: Mention) -> Bool {
  earlier.term == later.term
    and earlier.place.outer_part == later.place.outer_part
    and earlier.place.part == later.place.part
    and (earlier.place.aside is none or earlier.place.aside == later.place.aside)
}

pub spec fn is_explained_before(mentions: [Mention], forms: [Form], at: Int) -> Bool {
  0 <= at < mentions.size and at <= forms.size and any earlier in 0..at {
    forms[earlier] == :explained and serves(mentions[earlier], mentions[at])
  }
}

// How many of `mentions` an explanation at `first` would serve.
pub spec fn uses_served(first: Mention, mentions: [Mention]) -> Int {
  mentions.count(later => serves(first, later))
}

// Returns a form for each mention, as if no two terms shared a short form. The mentions are in
// reading order, and `inner_uses` has how many inner references each would serve if it explained.
pub fn choose_forms(
  mentions: [Mention],
  inner_uses: [Size],
  candidates: [Candidate],
) -> List<Form> {
  require inner_uses.size == mentions.size
  proved require every mention in mentions { mention.term < candidates.size }
  claim result.size == mentions.size

  // An abbreviation stands alone only after an explanation in the same part, and that explanation
  // is in the main text or in the very same heading or footnote.
  claim every at in 0..mentions.size {
    (result[at] == :short) == is_explained_before(mentions, result, at)
  }

  // Until then, a term is explained just where that would serve enough references.
  claim every at in 0..mentions.size {
    if result[at] != :short {
      (result[at] == :explained)
        == (uses_served(mentions[at], mentions[at..]) + inner_uses[at]
          >= candidates[mentions[at].term].min_uses)
    }
  }

  uses = count_uses_ahead(mentions)
  var forms = List<Form>(), explanations = Set<Mention>()
  for at, mention in mentions {
    invariant forms.size == at
    invariant every done in 0..at {
      if forms[done] == :explained { explanations.has(mentions[done]) }
    }

    invariant every known in explanations {
      any done in 0..at { forms[done] == :explained and mentions[done] == known }
    }

    if explanations.has(mention) or explanations.has(mention.in_main_text()) {
      forms.push(:short)
    } else if uses[at] + inner_uses[at] >= candidates[mention.term].min_uses {
      explanations.add(mention)
      forms.push(:explained)
    } else {
      forms.push(:long)
    }
  }

  forms
}

// For each mention, counts the references that an explanation there would serve.
fn count_uses_ahead(mentions: [Mention]) -> List<Int> {
  claim result.size == mentions.size
  claim every at in 0..mentions.size { result[at] == uses_served(mentions[at], mentions[at..]) }

  var uses = List.filled(mentions.size, 0), ahead = Map<Mention, Int>()
  for at, mention in reverse mentions {
    invariant uses.size == mentions.size
    invariant every key: Mention { (ahead.get(key) else 0) == uses_served(key, mentions[at..]) }
    invariant every done in at..mentions.size {
      uses[done] == uses_served(mentions[done], mentions[done..])
    }

    count_use(edit ahead, mention)
    uses[at] = ahead.get(mention) else panic("the mention was just counted")
  }

  uses
}

// Counts a reference toward each place from which an explanation would serve it.
pub fn count_use(edit ahead: Map<Mention, Int>, mention: Mention) {
  ahead.increment(mention)
  if mention.place.aside is not none { ahead.increment(mention.in_main_text()) }
}

// The position of each explanation among some mentions.
pub type Explanations { positions: Map<Mention, Size> }

pub spec fn Explanations.are_in(self, mentions: [Mention], forms: [Form]) -> Bool {
  has_all = every at, mention in mentions {
    if forms.get(at) == :explained { @positions.get(mention) is some(first) and first <= at }
  }

  has_all and every mention, at in @positions {
    mentions.get(at) == mention and forms.get(at) == :explained
  }
}

pub fn Explanations.new(mentions: [Mention], forms: [Form]) -> Explanations {
  require forms.size == mentions.size
  claim result.are_in(mentions, forms)

  var positions = Map<Mention, Size>()
  for at, mention in mentions {
    if forms[at] == :explained { _ = positions.get_or_insert(mention, at) }
  }

  Explanations { positions }
}

// Whether one of the first `count` mentions is an explanation that serves this one.
pub fn Explanations.serve(self, mention: Mention, count: Size) -> Bool {
  (@positions.get(mention) is some(at) and at < count)
    or (@positions.get(mention.in_main_text()) is some(at) and at < count)
}
