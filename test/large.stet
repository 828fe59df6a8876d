// Renders documents that are far larger or deeper than a book. A step that took quadratic time, or
// recursed on the nesting, wouldn't finish.

import abbreviations { Term }

data WrongAnswer { document: Text }

const term_count = 20_000
const rounds = 25

// Each term is in every chapter twice, and shares its short form with one other term.
fn check_many_references() {
  terms = List.filled_by(term_count, n => Term { key: "t{n}", short: "T{n / 2}", long: "term {n}" })
  var chapter = "[[#standalone]]\n"
  for n in 0..term_count {
    chapter.add("Some words (on [[t{n}]]).[[#footnote]]See [[t{n} plural capital]].[[/footnote]]\n")
  }

  chapter.add("[[/standalone]]\n")
  rendered = abbreviations.render(chapter.repeat(rounds), terms)
  is_right = rendered.glossary.size == term_count / 2
    and rendered.references.count(written => written.form == :short) == rounds * term_count / 2
    and rendered.text.starts_with(
      "Some words (on term 0 [T0]).See T0s.\nSome words (on term 1).See Term 1s.\n"
    )
  if not is_right { fail WrongAnswer { document: "many references" } }
}

// Every caption asks for a short form that the main text, at the very end, gives to another term.
fn check_many_captions() {
  terms = List.filled_by(term_count, n => Term { key: "t{n}", short: "T{n / 2}", long: "γδ x{n}" })
  var captions = "", main_text = ""
  for n in 0..term_count by 2 {
    captions.add("[[#standalone]][[t{n + 1} upper]], [[t{n + 1}]]. [[/standalone]]")
    main_text.add("[[t{n}]], [[t{n}]]. ")
  }

  rendered = abbreviations.render(captions.repeat(rounds) + main_text, terms)
  is_right = rendered.glossary.size == term_count / 2
    and rendered.references.count(written => written.form != :long) == term_count
    and rendered.text.starts_with("γδ X1, γδ x1. γδ X3, γδ x3. ")
  if not is_right { fail WrongAnswer { document: "many captions" } }
}

fn check_deep_nesting() {
  depth = 200_000
  terms = [Term { key: "a", short: "A", long: "apple" }]
  markup = "([[#standalone]]".repeat(depth)
    + "[".repeat(depth)
    + "[[a]] [[a]]"
    + "[[/standalone]])".repeat(depth)
  expected = "(".repeat(depth) + "[".repeat(depth) + "apple [A] A" + ")".repeat(depth)
  if abbreviations.render(markup, terms).text != expected {
    fail WrongAnswer { document: "deep nesting" }
  }
}

fn main() {
  check_many_references()
  check_many_captions()
  check_deep_nesting()
}
