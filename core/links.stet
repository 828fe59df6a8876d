// Follows the references from one long form to another.

import ./errors { Error, Problem }
import ./long_forms { Given, Inner, Segment, max_references, references_in }
import ./terms { Term, gives_articles, has_tags }

pub data LongForm {
  segments: List<Segment>,
  // If this can't take an article, the key of the term that lacks them: its own, or one that it
  // begins with.
  lacks_articles: Text?,
}

// `plural` is none if the term has none. A term's rank is above that of any that it refers to.
pub data Linked { singular: LongForm, plural: LongForm?, rank: Size }

// The terms that have tags and those that they refer to, by position and in order of rank.
pub type Links { pub readonly terms: Map<Size, Linked> }

pub fn Links.long_form(self, inner: Inner) -> read LongForm? {
  linked = try @terms.get(inner.term)
  if inner.is_plural { linked.plural } else { linked.singular }
}

// A term that's waiting for those that it refers to.
data Visit { term: Size, given: Given }

// This is a depth-first search that keeps its own stack, since a chain of terms can be any length.
pub fn Links.new(terms: [Term], positions: Map<Text, Size>) -> Links {
  var links = Links { terms: Map() }, is_seen = List.filled(terms.size, false)
  for first, term in terms {
    if is_seen[first] or not has_tags(term) { continue }

    is_seen[first] = true
    var path: List<Visit> = [visit(first, terms, positions)]
    while path.pop() is some(last) {
      decreases 2 * is_seen.count(each => not each) + path.size

      if links.first_unlinked(last.given) is some(next) {
        // A term that has been seen and isn't linked is on the path that led here.
        if is_seen[next] {
          fail Error { at: :term(last.term), problem: :circular_term(terms[last.term].key) }
        }

        is_seen[next] = true
        path.push(last)
        path.push(visit(next, terms, positions))
      } else {
        links.add(last, terms) catch problem { fail Error { at: :term(last.term), problem } }
      }
    }
  }

  links
}

fn visit(term: Size, terms: [Term], positions: Map<Text, Size>) -> Visit {
  given = long_forms.parse(terms[term], positions) catch problem {
    fail Error { at: :term(term), problem }
  }

  Visit { term, given }
}

fn Links.first_unlinked(self, given: Given) -> Size? {
  var references = references_in(given.singular)
  if given.plural is some(plural) { references.append(references_in(plural)) }
  references.first_where(inner => not @terms.has(inner.term))?.term
}

// Adds a term, once all those that it refers to have been added.
fn Links.add(edit self, visit: Visit, terms: [Term]) fails Problem {
  term = terms[visit.term]
  @check(visit.given.singular, term.key, terms)
  if visit.given.plural is some(plural) { @check(plural, term.key, terms) }

  plural = visit.given.plural else @regular_plural(visit.given.singular)
  @terms[visit.term] = Linked {
    singular: @complete(visit.given.singular, term),
    plural: plural.map(segments => @complete(segments, term)),
    rank: @terms.size,
  }
}

fn Links.complete(self, take segments: List<Segment>, term: Term) -> LongForm {
  var lacks_articles: Text? = none
  if not gives_articles(term) {
    lacks_articles = term.key
  } else if segments.first() is some(:inner(first)) {
    // The inner term has to be able to take one, and so does its plural if that's what's written.
    lacks_articles =
      @long_form(Inner { term: first.term })?.lacks_articles else @long_form(first)?.lacks_articles
  }

  LongForm { segments, lacks_articles }
}

fn Links.check(self, segments: [Segment], key: Str, terms: [Term]) fails Problem {
  if @first_missing_plural(segments) is some(inner) {
    fail :needs_long_plural(terms[inner.term].key)
  }

  if @takes_too_many(segments) { fail :too_many_references(key) }
}

fn Links.regular_plural(self, singular: [Segment]) -> List<Segment>? {
  plural = try long_forms.regular_plural(singular)
  if @first_missing_plural(plural) is none { plural } else { none }
}

fn Links.first_missing_plural(self, segments: [Segment]) -> Inner? {
  references_in(segments).first_where(inner => @long_form(inner) is none)
}

// Whether spelling this out takes too many references, at all depths together.
fn Links.takes_too_many(self, segments: [Segment]) -> Bool {
  var found = references_in(segments)
  for next in 0..=max_references {
    inner = found.get(next) else return false
    long_form = @long_form(inner) else panic("its references were checked")
    found.append(references_in(long_form.segments))
  }

  true
}
