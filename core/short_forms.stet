// A term's short forms as a reader sees them, which is how they're compared for clashes.

import ./looks
import ./plan { Candidate, MinUses }
import ./terms { Term, short_form }

// What a reader sees for the short form.
spec fn singular_as_seen(term: Term) -> [u8] { looks.appearance(term.short) }

// This mustn't call `short_form`, which isn't known to return for the very largest text. A
// program that imports the package couldn't then be proved.
spec fn plural_as_seen(term: Term) -> [u8] {
  if term.short_plural is some(own) { return looks.appearance(own) }
  regular = term.short + "s"
  if regular.size <= Size.max_items() { looks.appearance(regular) } else { regular.bytes }
}

pub spec fn share_a_short_form(a: Term, b: Term) -> Bool {
  singular_as_seen(a) == singular_as_seen(b)
    or singular_as_seen(a) == plural_as_seen(b)
    or plural_as_seen(a) == singular_as_seen(b)
    or plural_as_seen(a) == plural_as_seen(b)
}

pub spec fn is_candidate_for(candidate: Candidate, term: Term, default_min_uses: Int) -> Bool {
  candidate.short == singular_as_seen(term)
    and candidate.short_plural == plural_as_seen(term)
    and candidate.min_uses == if term.min_uses is some(own) { own } else { default_min_uses }
}

pub fn candidate(term: Term, default_min_uses: MinUses) -> Candidate {
  claim is_candidate_for(result, term, default_min_uses)

  Candidate {
    short: looks.as_seen(term.short),
    short_plural: looks.as_seen(short_form(term, is_plural: true)),
    min_uses: term.min_uses else default_min_uses,
  }
}
