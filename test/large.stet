// Renders documents that are far larger or deeper than a book. A step that took quadratic time, or
// recursed on the nesting, wouldn't finish.

import abbreviations { Term }

data WrongAnswer { document: Text }

const term_count = 20_000
const rounds = 25

// Each term is in every chapter twice, and shares its short form with one other term.
fn check_many_references() {
  terms = List.filled_by(term_count, n => Term { key: "t{n}", short: "T{n / 2}", long: "term {n}" })
  var chapter = "[[#standalone]]\n"
  for n in 0..term_count {
    chapter.add("Some words (on [[t{n}]]).[[#footnote]]See [[t{n} plural capital]].[[/footnote]]\n")
  }

  chapter.add("[[/standalone]]\n")
  rendered = abbreviations.render(chapter.repeat(rounds), terms)
  is_right = rendered.glossary.size == term_count / 2
    and rendered.references.count(written => written.form == :short) == rounds * term_count / 2
    and rendered.text.starts_with(
      "Some words (on term 0 [T0]).See T0s.\nSome words (on term 1).See Term 1s.\n"
    )
  if not is_right { fail WrongAnswer { document: "many references" } }
}

// Every caption asks for a short form that the main text, at the very end, gives to another term.
fn check_many_captions() {
  terms = List.filled_by(term_count, n => Term { key: "t{n}", short: "T{n / 2}", long: "γδ x {n}" })
  var captions = "", main_text = ""
  for n in 0..term_count by 2 {
    captions.add("[[#standalone]][[t{n + 1} upper]], [[t{n + 1}]]. [[/standalone]]")
    main_text.add("[[t{n}]], [[t{n}]]. ")
  }

  rendered = abbreviations.render(captions.repeat(rounds) + main_text, terms)
  is_right = rendered.glossary.size == term_count / 2
    and rendered.references.count(written => written.form != :long) == term_count
    and rendered.text.starts_with("γδ X 1, γδ x 1. γδ X 3, γδ x 3. ")
  if not is_right { fail WrongAnswer { document: "many captions" } }
}

// Each of a million references is explained, short form first, since it has a footnote to itself.
fn check_many_explanations() {
  terms = [
    Term { key: "pvc", short: "PVC", long: "poly(vinyl chloride)", min_uses: 1, short_first: true },
    Term { key: "pipe", short: "PP", long: "[[pvc]] pipe", min_uses: 1, short_first: true },
  ]

  markup = "[[#footnote]][[pvc capital]], [[pipe plural title]]. [[/footnote]]".repeat(500_000)
  expected = "PVC [poly(vinyl chloride)], PPs (PVC Pipes). ".repeat(500_000)
  if abbreviations.render(markup, terms).text != expected {
    fail WrongAnswer { document: "many explanations" }
  }
}

fn check_deep_nesting() {
  depth = 200_000
  terms = [Term { key: "a", short: "A", long: "apple" }]
  markup = "([[#standalone]]".repeat(depth)
    + "[".repeat(depth)
    + "[[a]] [[a]]"
    + "[[/standalone]])".repeat(depth)
  expected = "(".repeat(depth) + "[".repeat(depth) + "apple [A] A" + ")".repeat(depth)
  if abbreviations.render(markup, terms).text != expected {
    fail WrongAnswer { document: "deep nesting" }
  }
}

// Each of these references takes 100 more to spell out, until "c50" has been explained.
fn check_deep_long_forms() {
  terms = List.filled_by(101, n => Term {
    key: "c{n}",
    short: "C{n}",
    long: if n == 100 { "end" } else { "c [[c{n + 1}]]" },
    min_uses: if n == 0 { 1_000_000 } else { 2 },
  })

  half = "[[c0]] ".repeat(50_000)
  rendered = abbreviations.render(half + "[[c50]] " + half, terms)
  expected = "{"c ".repeat(100)}end ".repeat(50_000)
    + "{"c ".repeat(50)}end (C50) "
    + "{"c ".repeat(50)}C50 ".repeat(50_000)
  if rendered.text != expected { fail WrongAnswer { document: "deep long forms" } }
}

// Each term's plural refers to the next term, so whether one is explained decides the next.
fn check_long_chain() {
  size = 200_000
  var terms = List.filled_by(size, n => Term {
    key: "t{n}",
    short: "T{n}",
    long: "term",
    long_plural: if n + 1 == size { "terms" } else { "[[t{n + 1}]] terms" },
    min_uses: 3,
  })

  markup = List.filled_by(size, n => "[[t{n}]] ").join("")
    + List.filled_by(size, n => "[[t{n} plural]] ").join("")
  glossary = abbreviations.render(markup, terms).glossary
  is_right =
    glossary.size == size / 2 and glossary.all(entry => "13579".has(entry.key[entry.key.size - 1]))
  if not is_right { fail WrongAnswer { document: "long chain" } }

  terms[size - 1].long = "[[t0]]"
  _ = abbreviations.render(markup, terms) catch error {
    if error.problem is :circular_term(_) { return }
  }

  fail WrongAnswer { document: "long loop" }
}

// Spelling out the first of these would take 100 to the power of 1,000 references.
fn check_explosion() {
  terms = List.filled_by(1_001, n => Term {
    key: "t{n}",
    short: "T{n}",
    long: if n == 1_000 { "end" } else { "[[t{n + 1}]]".repeat(100) },
  })

  _ = abbreviations.render("[[t0]]", terms) catch error {
    if error.problem is :too_many_references(_) { return }
  }

  fail WrongAnswer { document: "explosion" }
}

// Two of these lines have 200,000 marks each. The second stays, for the full stop at its very end.
fn check_lines_of_marks() {
  rows =
    "| a |\n  [[#heading]] [[#verbatim]]\t\n| b |\n [[/verbatim]][[/heading]] \r\n".repeat(100_000)
  marks = " [[#footnote]] [[/footnote]]".repeat(100_000)
  expected = "| a |\n| b |\n".repeat(200_000) + " ".repeat(200_000) + "."
  if abbreviations.render("{rows}{marks}\n{rows}{marks}.", []).text != expected {
    fail WrongAnswer { document: "lines of marks" }
  }
}

// Each of these terms is spelled out fully, and has a line break in its line of the list.
fn check_large_glossary() {
  size = 100_000
  var terms = List.filled_by(size, n => Term {
    key: "t{n}",
    short: "HIV {n.zero_pad(5)}",
    long: "[[hiv]]\n{n.zero_pad(5)}",
    min_uses: 1,
  })

  terms.push(Term { key: "hiv", short: "HIV", long: "virus", min_uses: 1 })
  markup = "[[hiv]] " + List.filled_by(size, n => "[[t{n} capital]] ").join("")
  rendered = abbreviations.render(markup, terms)
  lines = List.filled_by(size, n => "HIV {n.zero_pad(5)}  virus {n.zero_pad(5)}\n")
  is_right = rendered.glossary_text() == "HIV        virus\n" + lines.join("")
    and rendered.text.ends_with(" Virus\n99999 (HIV 99999) ")
  if not is_right { fail WrongAnswer { document: "large glossary" } }
}

fn main() {
  check_many_references()
  check_many_captions()
  check_many_explanations()
  check_deep_nesting()
  check_deep_long_forms()
  check_long_chain()
  check_explosion()
  check_lines_of_marks()
  check_large_glossary()
}
