// Follows the references from one long form to another.

import ./errors { Error, Problem }
import ./long_forms { Given, Noun, Segment, max_references, references_in, refers_to }
import ./looks
import ./terms { Term, gives_articles, gives_articles_spec, has_tags, short_form }

pub data LongForm {
  segments: List<Segment>,
  // If this can't take an article, the key of the term that lacks them: its own, or one that it
  // begins with.
  lacks_articles: Text?,
}

// `plural` is none if the term has none. A term's rank is above that of any that it refers to.
pub data Linked { singular: LongForm, plural: LongForm?, rank: Size, would_repeat_short_form: Bool }

// The terms that have tags and those that they refer to, by position and in order of rank.
pub type Links { pub readonly terms: Map<Size, Linked> }
  claim every _, linked in @terms { linked.rank < @terms.size }
  // Rule 7: ranks fall along every reference, so none can lead back to its own term.
  claim every _, linked in @terms {
    refers_below(linked.singular.segments, linked.rank, @terms)
      and if linked.plural is some(plural) { refers_below(plural.segments, linked.rank, @terms) }
  }

// Whether each reference is to a form that exists, of a term whose rank is lower.
spec fn refers_below(segments: [Segment], rank: Int, terms: Map<Size, Linked>) -> Bool {
  every segment in segments {
    if segment is :inner(inner) {
      terms.get(inner.term) is some(linked)
        and linked.rank < rank
        and (not inner.is_plural or linked.plural is not none)
    }
  }
}

pub fn Links.long_form(self, noun: Noun) -> read LongForm? {
  linked = try @terms.get(noun.term)
  if noun.is_plural { linked.plural } else { linked.singular }
}

// Rule 9: if so, nothing in the term's long form or long plural is ever short, at any depth.
pub fn Links.would_repeat_short_form(self, term: Size) -> Bool {
  @terms.get(term) is some(linked) and linked.would_repeat_short_form
}

pub spec fn Links.rank_of(self, term: Size) -> Int { @terms.get(term)?.rank else 0 }

// The least number that's above the rank of each term that these refer to.
pub spec fn Links.height(self, segments: [Segment]) -> Int {
  claim result >= 0
  claim every segment in segments {
    if segment is :inner(inner) { @rank_of(inner.term) < result }
  }

  claim result == 0 or any segment in segments {
    segment is :inner(inner) and result == @rank_of(inner.term) + 1
  }

  last = segments.last() else return 0
  earlier = @height(segments[..segments.size - 1])
  if last is :inner(inner) { max(earlier, @rank_of(inner.term) + 1) } else { earlier }
}

pub spec fn Links.segments_of(self, noun: Noun) -> [Segment] {
  claim @height(result) <= @rank_of(noun.term)

  if @long_form(noun) is some(long_form) { long_form.segments } else { [] }
}

// Whether some long form or long plural refers to the term.
pub spec fn Links.refer_to(self, term: Size) -> Bool {
  any outer: Noun {
    @long_form(outer) is some(long_form)
      and any segment in long_form.segments { segment is :inner(inner) and inner.term == term }
  }
}

pub spec fn Links.takes_article(self, noun: Noun) -> Bool {
  @long_form(noun) is some(long_form) and long_form.lacks_articles is none
}

// Whether `lacks_articles` is right for this long form of the term.
spec fn Links.knows_articles(self, long_form: LongForm, term: Term, terms: [Term]) -> Bool {
  can_take_one = gives_articles_spec(term)
    and if long_form.segments.first() is some(:inner(first)) {
      @takes_article(Noun { term: first.term }) and @takes_article(first)
    }

  (long_form.lacks_articles is none) == can_take_one
    and if long_form.lacks_articles is some(key) {
      any other in terms { other.key == key and not gives_articles_spec(other) }
    }
}

pub spec fn Links.are_for(self, terms: [Term]) -> Bool {
  every at, linked in @terms {
    at < terms.size
      and @knows_articles(linked.singular, terms[at], terms)
      and if linked.plural is some(plural) { @knows_articles(plural, terms[at], terms) }
  }
}

// A term that's waiting for those that it refers to.
data Visit { term: Size, given: Given }

spec fn Visit.is_for(self, terms: [Term]) -> Bool {
  @term < terms.size and every inner: Noun {
    if refers_to(@given, inner) { has_tags(terms[@term]) and inner.term < terms.size }
  }
}

// This is a depth-first search that keeps its own stack, since a chain of terms can be any length.
pub fn Links.new(terms: [Term], positions: Map<Text, Size>) -> Links {
  proved require every _, at in positions { at < terms.size }
  claim if fails error {
    error.at is :term(at) and at < terms.size and has_tags(terms[at])
  }

  claim if succeeds { result.are_for(terms) }
  claim if succeeds {
    every at, term in terms {
      if has_tags(term) { result.terms.has(at) }
    }
  }

  claim if succeeds {
    result.terms.is_empty() or any term in terms { has_tags(term) }
  }

  var links = Links { terms: Map() }
  if not terms.any(has_tags) { return links }

  var is_seen = List.filled(terms.size, false)
  for first, term in terms {
    invariant every at in 0..terms.size { is_seen[at] == links.terms.has(at) }

    if is_seen[first] or not has_tags(term) { continue }

    is_seen[first] = true
    var path: List<Visit> = [visit(first, terms, positions)]
    while path.pop() is some(last) {
      // What has been linked so far is right for these terms.
      invariant is_seen.size == terms.size and links.are_for(terms)
      invariant every done in 0..=first {
        if has_tags(terms[done]) { is_seen[done] }
      }

      invariant every each in path { each.is_for(terms) and not links.terms.has(each.term) }
      invariant every a in 0..path.size {
        every b in 0..a { path[a].term != path[b].term }
      }

      invariant every at in 0..terms.size {
        is_seen[at] == (links.terms.has(at) or any each in path { each.term == at })
      }

      decreases 2 * is_seen.count(each => not each) + path.size

      if links.first_unlinked(last.given) is some(next) {
        // A term that has been seen and isn't linked is on the path that led here.
        if is_seen[next] {
          fail Error { at: :term(last.term), problem: :circular_term(terms[last.term].key) }
        }

        is_seen[next] = true
        path.push(last)
        path.push(visit(next, terms, positions))
      } else {
        links.add(last, terms) catch problem { fail Error { at: :term(last.term), problem } }
      }
    }
  }

  links
}

fn visit(term: Size, terms: [Term], positions: Map<Text, Size>) -> Visit {
  proved require term < terms.size and every _, at in positions { at < terms.size }
  claim if fails error { error.at == :term(term) and has_tags(terms[term]) }
  claim if succeeds { result.term == term and result.is_for(terms) }

  given = long_forms.parse(terms[term], positions) catch problem {
    fail Error { at: :term(term), problem }
  }

  Visit { term, given }
}

fn Links.first_unlinked(self, given: Given) -> Size? {
  claim if result is some(term) {
    not @terms.has(term) and any inner: Noun { refers_to(given, inner) and inner.term == term }
  }

  var references = references_in(given.singular)
  if given.plural is some(plural) { references.append(references_in(plural)) }
  references.first_where(inner => not @terms.has(inner.term))?.term
}

// Adds a term, once all those that it refers to have been added.
fn Links.add(edit self, visit: Visit, terms: [Term]) fails Problem {
  proved require visit.is_for(terms) and @are_for(terms) and not @terms.has(visit.term)
  claim if fails { has_tags(terms[visit.term]) }
  claim if succeeds { @are_for(terms) }
  claim if succeeds {
    every at: Size { @terms.has(at) == (at == visit.term or (old @terms).has(at)) }
  }

  term = terms[visit.term]
  @check(visit.given.singular, term.key, terms)

  var plural: LongForm? = none
  if visit.given.plural is some(segments) {
    @check(segments, term.key, terms)
    plural = @complete(segments, term)
  } else if @regular_plural(visit.given.singular) is some(segments) {
    plural = @complete(segments, term)
  }

  singular = @complete(visit.given.singular, term)
  @terms[visit.term] = Linked {
    singular,
    plural,
    rank: @terms.size,
    would_repeat_short_form: would_repeat_short_form(visit.given.singular, term, terms),
  }
}

// Whether the long form looks like the term's short form once its own references are short, as
// "[[hiv]]-1" looks like "HIV-1".
fn would_repeat_short_form(singular: [Segment], term: Term, terms: [Term]) -> Bool {
  proved require every inner: Noun {
    if singular.has(:inner(inner)) { inner.term < terms.size }
  }

  var text = ""
  for segment in singular {
    match segment {
      :words(words) => text.add(words)
      :inner(inner) => text.add(short_form(terms[inner.term], inner.is_plural))
    }
  }

  looks.as_seen(text) == looks.as_seen(term.short)
}

fn Links.complete(self, take segments: List<Segment>, term: Term) -> LongForm {
  var lacks_articles: Text? = none
  if not gives_articles(term) {
    lacks_articles = term.key
  } else if segments.first() is some(:inner(first)) {
    // The inner term has to be able to take one, and so does its plural if that's what's written.
    lacks_articles =
      @long_form(Noun { term: first.term })?.lacks_articles else @long_form(first)?.lacks_articles
  }

  LongForm { segments, lacks_articles }
}

fn Links.check(self, segments: [Segment], key: Str, terms: [Term]) fails Problem {
  proved require every inner: Noun {
    if segments.has(:inner(inner)) { inner.term < terms.size }
  }

  claim if succeeds { refers_below(segments, @terms.size, @terms) }
  claim if fails {
    any inner: Noun { segments.has(:inner(inner)) }
  }

  if @first_missing_plural(segments) is some(inner) {
    fail :needs_long_plural(terms[inner.term].key)
  }

  if @takes_too_many(segments) { fail :too_many_references(key) }
}

fn Links.regular_plural(self, singular: [Segment]) -> List<Segment>? {
  plural = try long_forms.regular_plural(singular)
  if @first_missing_plural(plural) is none { plural } else { none }
}

fn Links.first_missing_plural(self, segments: [Segment]) -> Noun? {
  claim if result is some(inner) {
    segments.has(:inner(inner))
  } else {
    refers_below(segments, @terms.size, @terms)
  }

  references_in(segments).first_where(inner => @long_form(inner) is none)
}

// Whether spelling this out takes too many references, at all depths together.
fn Links.takes_too_many(self, segments: [Segment]) -> Bool {
  proved require refers_below(segments, @terms.size, @terms)
  claim if result {
    any inner: Noun { segments.has(:inner(inner)) }
  }

  var found = references_in(segments)
  for next in 0..=max_references {
    invariant every each in found { @long_form(each) is not none }
    invariant found.is_empty() or any inner: Noun { segments.has(:inner(inner)) }

    inner = found.get(next) else return false
    long_form = @long_form(inner) else panic("its references were checked")
    found.append(references_in(long_form.segments))
  }

  true
}
