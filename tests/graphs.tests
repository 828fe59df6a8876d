// Generates terms that refer to one another in any way. The package has to refuse the right ones,
// and for the others its text is read back as a person would.

import abbreviations { Options, Region, Term, Written, render }
import random

const term_count = 6

// The numbers of the terms that a term's long form and long plural refer to.
data Node { singular: List<Int>, plural: List<Int> }

// With `may_loop` false, a term only refers to later ones.
fn random_graph(edit rng: random.Rng, most: Int, may_loop: Bool) -> List<Node> {
  List.filled_by(term_count, n => {
    singular = random_targets(edit rng, n, most, may_loop)
    Node { singular, plural: random_targets(edit rng, n, most, may_loop) }
  })
}

fn random_targets(edit rng: random.Rng, source: Int, most: Int, may_loop: Bool) -> List<Int> {
  first = if may_loop and rng.below(6) == 0 { 0 } else { source + 1 }
  if first == term_count { return [] }
  List.filled_by(rng.below(most + 1), _ => first + rng.below(term_count - first))
}

// Term 2 reads "<2 … >", so that the finished text shows where each long form begins and ends.
fn long_form(n: Int, targets: [Int]) -> Text {
  "<{n} {targets.map(target => "[[{target}]] ").join("")}>"
}

fn terms_for(graph: [Node], shorts: [Text]) -> List<Term> {
  List.filled_by(term_count, n => Term {
    key: "{n}",
    short: shorts[n],
    short_plural: shorts[n],
    long: long_form(n, graph[n].singular),
    long_plural: long_form(n, graph[n].plural),
  })
}

fn is_on_a_loop(graph: [Node], n: Int) -> Bool {
  var reached = Set.of(graph[n].singular + graph[n].plural)
  for _ in graph {
    for each in reached.keys() { reached.extend(graph[each].singular + graph[each].plural) }
  }

  reached.has(n)
}

fn count_references(graph: [Node], targets: [Int]) -> Int {
  targets.sum(target => 1 + count_references(graph, graph[target].singular))
}

fn takes_too_many(graph: [Node], n: Int) -> Bool {
  max(count_references(graph, graph[n].singular), count_references(graph, graph[n].plural)) > 100
}

test "terms are refused just for a loop or for too many references, at one that has it" (
  seed: u32,
) {
  var rng = random.new(seed)
  for _ in 0..10 {
    graph = random_graph(edit rng, 2 + rng.below(9), rng.below(2) == 0)
    _ = render("", terms_for(graph, List.filled(term_count, "A"))) catch error {
      :term(at) = error.at else panic("the document is empty")
      if error.problem == :circular_term("{at}") {
        expect is_on_a_loop(graph, at)
      } else {
        expect error.problem == :too_many_references("{at}") and takes_too_many(graph, at)
      }

      continue
    }

    for n in 0..term_count {
      expect not is_on_a_loop(graph, n) and not takes_too_many(graph, n)
    }
  }
}

// Regions are also shown by words such as "+heading" and "-", which stay in the finished text.
fn random_markup(edit rng: random.Rng, depth: Int) -> Text {
  var markup = ""
  for _ in 0..rng.below(if depth == 0 { 16 } else { 6 }) {
    if depth < 3 and rng.below(5) == 0 {
      name = Region.all[rng.below(3)].name
      markup.add("[[#{name}]]+{name} {random_markup(edit rng, depth + 1)}- [[/{name}]]")
    } else {
      markup.add("[[{rng.below(term_count)}{["", " plural"][rng.below(2)]}]] ")
    }
  }

  markup
}

// An explanation, and how many references it has served so far.
data Explanation { short: Text, term: Text, served: Int = 1 }

// The explanations that a reader knows in one region, by their positions in the list of them all.
data Memory { main_text: List<Int> = [], here: List<Int> = [], is_aside: Bool = false }

// A reference, and the term that a reader takes it to name.
data Seen { term: Text, is_short: Bool }

// `seen` has the references in order, at every depth.
data Reading { seen: List<Seen> = [], explanations: List<Explanation> = [] }

fn read_as_a_person(text: Str) -> Reading {
  var reading = Reading {}, regions: List<Memory> = [Memory {}]
  var open = List<Text>(), just_ended = ""
  for word in text.words() {
    memory = copy regions[regions.size - 1]
    known = memory.main_text + memory.here
    if word == "+standalone" {
      regions.push(Memory {})
    } else if word.starts_with("+") {
      regions.push(Memory { main_text: memory.main_text, is_aside: true })
    } else if word == "-" {
      _ = regions.pop()
    } else if word.strip_prefix("<") is some(term) {
      expect not known.any(at => reading.explanations[at].term == term)
      reading.seen.push(Seen { term, is_short: false })
      open.push(term)
    } else if word == ">" {
      just_ended = open.pop() else panic("a long form is whole")
    } else if word.starts_with("(") {
      short = word[1..word.size - 1]
      expect open.is_empty()
      expect not known.any(at => reading.explanations[at].short == short)

      edit current = regions[regions.size - 1]
      edit learned = if memory.is_aside { current.here } else { current.main_text }
      learned.push(reading.explanations.size)
      reading.explanations.push(Explanation { short, term: just_ended })
    } else {
      at = known.first_where(each => reading.explanations[each].short == word)
        else panic("{word} comes before its explanation")
      reading.explanations[at].served += 1
      reading.seen.push(Seen { term: reading.explanations[at].term, is_short: true })
    }
  }

  reading
}

// Each reference has to be read as the term that its author meant.
fn check_meanings(seen: [Seen], markup: Str, graph: [Node]) {
  var rest = seen
  for tag in markup.split_text("[[").list()[1..] {
    n = tag[..1].to_int() else continue
    rest = after_reference(rest, n, tag[1..].starts_with(" plural"), graph)
  }

  expect rest.is_empty()
}

fn after_reference(seen: [Seen], n: Int, is_plural: Bool, graph: [Node]) -> [Seen] {
  from seen

  expect seen[0].term == "{n}"
  var rest = seen[1..]
  if seen[0].is_short { return rest }
  for target in if is_plural { graph[n].plural } else { graph[n].singular } {
    rest = after_reference(rest, target, false, graph)
  }

  rest
}

test "an inner abbreviation is explained first, means its own term and is in the glossary" (
  seed: u32,
) {
  var rng = random.new(seed)
  for _ in 0..5 {
    graph = random_graph(edit rng, 2, false)
    terms = terms_for(graph, List.filled_by(term_count, _ => "S{rng.below(9)}"))
    markup = random_markup(edit rng, 0)
    min_uses = 1 + rng.below(4)
    rendered = render(markup, terms, Options { min_uses })
    reading = read_as_a_person(rendered.text)

    for explanation in reading.explanations {
      expect explanation.served >= min_uses
      expect rendered.glossary.any(entry => {
        entry.key == explanation.term and entry.short == explanation.short
      })
    }

    expect rendered.glossary.all(entry => reading.explanations.any(each => each.term == entry.key))
    check_meanings(reading.seen, markup, graph)
  }
}

test "`short_first` changes nothing but the wording of its own term's explanations" (seed: u32) {
  var rng = random.new(seed)
  for _ in 0..5 {
    graph = random_graph(edit rng, 2, false)
    terms = terms_for(graph, List.filled_by(term_count, _ => "S{rng.below(9)}"))
    changed = terms.map(term => Term { ..term, short_first: rng.below(2) == 0 })
    markup = random_markup(edit rng, 0)
    options = Options { min_uses: 1 + rng.below(4) }
    before = render(markup, terms, options)
    after = render(markup, changed, options)

    expect after.glossary == before.glossary
    expect after.references == before.references.map(written => {
      is_set = changed.any(term => term.key == written.key and term.short_first)
      if written.form != :explained or not is_set { return written }

      (long, short) = written.text.trim_suffix(")").cut_text(" (")
      Written { ..written, text: "{short else panic("it's an explanation")} ({long})" }
    })
  }
}

// The words of term n's long form, with `inner` for each reference.
fn hyphenated(n: Int, targets: [Int], inner: [Text]) -> Text {
  targets.map(target => "{inner[target]}-").join("") + "word{n}"
}

// A reader can't tell any of these from a plain hyphen.
const hyphens: List<Text> = ["-", "\u{2011}", "\u{ad}-"]

test "a term that would only repeat its short form reads as if it had been typed out in full" (
  seed: u32,
) {
  var rng = random.new(seed)
  for _ in 0..5 {
    graph = random_graph(edit rng, 2, false)
    tags = List.filled_by(term_count, n => "[[{n}]]")
    var shorts = List.filled_by(term_count, n => "S{n}"), longs = List.filled(term_count, Text())
    var terms = List<Term>(), typed_out = List<Term>()
    for n, node in reverse graph {
      longs[n] = hyphenated(n, node.singular, longs)
      var term = Term {
        key: "{n}",
        short: shorts[n],
        long: hyphenated(n, node.singular, tags),
        long_plural: hyphenated(n, node.plural, tags),
        short_first: rng.below(2) == 0,
      }

      if rng.below(2) == 0 {
        shorts[n] = hyphenated(n, node.singular, shorts)
        term.short = shorts[n].replace("-", hyphens[rng.below(hyphens.size)])
        typed_out.push(Term {
          ..term,
          long: longs[n],
          long_plural: hyphenated(n, node.plural, longs),
        })
      } else {
        typed_out.push(term)
      }

      terms.push(term)
    }

    markup = random_markup(edit rng, 0)
    options = Options { min_uses: 1 + rng.below(4) }
    expect render(markup, terms, options) == render(markup, typed_out, options)
  }
}
