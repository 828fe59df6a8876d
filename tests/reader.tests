// Renders random documents, and checks them in two ways that share no code with the package: by
// reading the finished text as a person would, and against a slow model of the rules.

import abbreviations { Form, Options, Region, Rendered, Term, render }
import random

// Two of these share a short form. Each wording is one word, which keeps the text easy to read
// back.
const terms: List<Term> = [
  Term { key: "apple", short: "A", long: "apple" },
  Term { key: "acorn", short: "A", long: "acorn" },
  Term { key: "berry", short: "B", long: "berry" },
  Term { key: "cress", short: "C", long: "cress", min_uses: 1 },
]

type Threshold = Int where 1 <= it <= 3

// A region, told apart from the others by `id`.
data Span { region: Region, id: Int }

// A reference, with the regions around it from the outside in.
data Use { term: Term, spans: List<Span> }

data Document { markup: Text = "", uses: List<Use> = [] }

// Regions are also shown by words such as "<heading" and ">", which stay in the finished text.
fn add_content(edit document: Document, edit rng: random.Rng, spans: [Span], is_in_remark: Bool) {
  for _ in 0..rng.below(8) {
    choice = rng.below(10)
    if choice < 3 and spans.size < 3 {
      region = Region.all[choice]
      span = Span { region, id: document.markup.size }
      document.markup.add("[[#{region.name}]]<{region.name} ")
      add_content(edit document, edit rng, spans + [span], is_in_remark)
      document.markup.add("> [[/{region.name}]]")
    } else if choice == 3 and not is_in_remark {
      document.markup.add("( ")
      add_content(edit document, edit rng, spans, true)
      document.markup.add(") ")
    } else {
      term = terms[rng.below(terms.size)]
      document.markup.add("[[{term.key}]] ")
      document.uses.push(Use { term, spans })
    }
  }
}

fn random_document(edit rng: random.Rng) -> Document {
  var document = Document {}
  for _ in 0..3 { add_content(edit document, edit rng, [], false) }
  document
}

// What a reader knows in one region.
data Memory {
  is_in_marked_part: Bool = false,
  main_text: Set<Text> = Set(),
  here: Set<Text> = Set(),
  is_aside: Bool = false,
}

fn read_as_a_person(rendered: Rendered) {
  var stack: List<Memory> = [Memory {}], is_in_remark = false, previous = ""
  var unmarked_meanings = Map<Text, Text>(), marked_meanings = Map<Text, Text>()
  var explained = Set<(Text, Text)>()
  for word in rendered.text.words() {
    memory = copy stack[stack.size - 1]
    if word == "<standalone" {
      if not memory.is_in_marked_part { marked_meanings.clear() }
      stack.push(Memory { is_in_marked_part: true })
    } else if word == "<heading" or word == "<footnote" {
      stack.push(Memory { ..memory, here: Set(), is_aside: true })
    } else if word == ">" {
      _ = stack.pop()
    } else if word == "(" or word == ")" {
      is_in_remark = word == "("
    } else if word.size == 1 {
      expect memory.main_text.has(word) or memory.here.has(word)
    } else if word.size == 3 {
      short = word[1..2]
      expect word == if is_in_remark { "[{short}]" } else { "({short})" }
      expect not memory.main_text.has(short) and not memory.here.has(short)

      edit meanings = if memory.is_in_marked_part { marked_meanings } else { unmarked_meanings }
      expect meanings.get_or_insert(short, previous) == previous

      edit current = stack[stack.size - 1]
      if memory.is_aside { current.here.add(short) } else { current.main_text.add(short) }
      explained.add((short, previous))
    }

    previous = word
  }

  // What the unmarked text abbreviates means nothing else, anywhere.
  for (short, long) in explained { expect (unmarked_meanings.get(short) else long) == long }

  expect rendered.glossary.map(entry => (entry.short, entry.long)) == explained.keys().sorted()
}

test "the finished text keeps every promise to its reader" (seed: u32, min_uses: Threshold) {
  var rng = random.new(seed)
  for _ in 0..5 {
    read_as_a_person(render(random_document(edit rng).markup, terms, Options { min_uses }))
  }
}

fn Use.parts(self) -> List<Span> { @spans.filter(span => span.region == :standalone) }

fn Use.is_in_main_text(self) -> Bool { (@spans.last()?.region else :standalone) == :standalone }

fn Use.explains(self, later: Use) -> Bool {
  @term == later.term
    and @parts() == later.parts()
    and (@is_in_main_text() or @spans == later.spans)
}

fn model_forms(uses: [Use], min_uses: Int) -> List<Form> {
  var draft = List<Form>()
  for at, use in uses {
    if any earlier in 0..at { draft[earlier] == :explained and uses[earlier].explains(use) } {
      draft.push(:short)
    } else if uses[at..].count(later => use.explains(later)) >= (use.term.min_uses else min_uses) {
      draft.push(:explained)
    } else {
      draft.push(:long)
    }
  }

  List.filled_by(uses.size, at => {
    short = uses[at].term.short
    winner =
      keeper(uses, draft, short, none) else keeper(uses, draft, short, uses[at].parts().first())
    if winner == uses[at].term.key { draft[at] } else { Form.long }
  })
}

// The key of the term that the draft most often gives this short form, in an outermost part or in
// the unmarked text.
fn keeper(uses: [Use], draft: [Form], short: Str, outermost: Span?) -> Text? {
  var alike = List<Text>()
  for at, use in uses {
    is_alike = use.term.short == short and use.parts().first() == outermost
    if is_alike and draft[at] != :long { alike.push(use.term.key) }
  }

  alike.min_by(key => (-alike.count(each => each == key), alike.find(key) else 0))
}

test "each reference takes the form that the model gives it" (seed: u32, min_uses: Threshold) {
  var rng = random.new(seed)
  document = random_document(edit rng)
  rendered = render(document.markup, terms, Options { min_uses })
  expect rendered.references.map(written => written.form) == model_forms(document.uses, min_uses)
}
