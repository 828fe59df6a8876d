// Long forms that refer to other terms.

import abbreviations { Error, Problem, Term, render }

const rna = Term {
  key: "rna",
  short: "RNA",
  long: "ribonucleic acid",
  short_article: "an",
  long_article: "a",
}

const terms: List<Term> = [
  rna,
  Term { key: "mrna", short: "mRNA", long: "messenger [[rna]]" },
  Term { key: "trna", short: "tRNA", long: "transfer [[rna]]" },
]

// A term whose short form is its key in capitals.
fn term(key: Str, long: Str) -> Term { Term { key, short: key.upper_ascii(), long } }

// These helpers list the `added` terms after the three above.
fn refusal(markup: Str, added: [Term]) -> Error? {
  _ = render(markup, terms + added) catch error { return error }
  none
}

const mistakes: List<(Text, Problem)> = [
  ("[[nope]] test", :unknown_term("nope")),
  ("[[x]] test", :circular_term("x")),
  ("[[mrna]]".repeat(51), :too_many_references("x")),
  ("[[rna]]".repeat(101), :too_many_references("x")),
  ("[[rna]]" + "[[mrna]]".repeat(50), :too_many_references("x")),
  ("[[rna upper]] test", :request_in_long_form("rna")),
  ("[[rna plural capital]]", :request_in_long_form("rna")),
  ("[[rna title]]", :request_in_long_form("rna")),
  ("[[rna possessive]] cap", :request_in_long_form("rna")),
  ("[[rna article]]", :request_in_long_form("rna")),
  ("[[rna bold]]", :unknown_request("bold")),
  ("2-[[4-amino]methyl]phenol", :unclosed_tag),
  ("a [[ ]]", :empty_tag),
  ("[[#verbatim]]a", :unclosed_verbatim),
  ("a[[/verbatim]]", :unknown_mark("/verbatim")),
  ("a[[#footnote]]b[[/footnote]]", :mark_in_long_form(:footnote)),
  ("a[[/standalone]]", :mark_in_long_form(:standalone)),
  ("[[#verbatim]][[/verbatim]]", :blank_term),
  ("[[#verbatim]] [[/verbatim]]", :blank_term),
  ("[[#verbatim]][[/verbatim]] [[rna]]", :stray_space("x")),
  ("[[rna]][[#verbatim]]\u{a0}[[/verbatim]]", :stray_space("x")),
]

test "a mistake in a long form or a long plural is reported at its term, used or not" {
  markup = each("Hello", "[[x]]")
  for (long, problem) in mistakes {
    for x in [term("x", long), Term { ..term("x", "test"), long_plural: long }] {
      expect refusal(markup, [x]) == Error { at: :term(3), problem }
      expect refusal(markup, [term("y", "[[x]]"), x]) == Error { at: :term(4), problem }
    }
  }
}

test "short forms and articles stay plain text" {
  x = Term { key: "x", short: "[[X", long: "test", short_article: "[[a]]", long_article: "[[b]]" }
  expect render("[[x article]], [[x article]]", [x]).text == "[[b]] test ([[X), [[a]] [[X"
}

test "a long form may take 100 references, and so may its plural" {
  long = each("[[mrna]]".repeat(50), "[[rna]]".repeat(100))
  expect refusal("Hello", [Term { ..term("x", long), long_plural: long }]) is none
}

// Each term refers to the next, and the last has the long form `end`.
fn chain(size: Size, end: Str) -> List<Term> {
  List.filled_by(size, n => term("c{n}", if n + 1 < size { "[[c{n + 1}]]" } else { end }))
}

test "references count at every depth, in the form that's asked for" {
  expect refusal("", chain(101, "end")) is none
  expect refusal("", chain(102, "end"))
    == Error { at: :term(3), problem: :too_many_references("c0") }

  heavy = Term { ..term("heavy", "light"), long_plural: "[[mrna]]".repeat(50) }
  expect refusal("", [term("x", "[[trna]] [[heavy]]"), heavy]) is none
  expect refusal("", [term("x", "[[heavy plural]]"), heavy])
    == Error { at: :term(3), problem: :too_many_references("x") }
}

test "a loop is reported at a term that's on it, however long it is" {
  size = each(1, 2, 3, 500)
  error = try refusal("Hello", [term("x", "[[rna]] [[c0]]")] + chain(size, "[[c0]]"))
  expect error.at is :term(at) and at >= 4 and error.problem == :circular_term("c{at - 4}")
}

test "a loop may go by way of long plurals" {
  a = Term { ..term("a", "alpha"), long_plural: "[[b]] as" }
  b = each(term("b", "[[a]] b"), Term { ..term("b", "beta"), long_plural: "[[a]] bs" })
  expect refusal("", [a, b])?.problem is some(:circular_term(_))
}

test "two ways to the same term aren't a loop, and nor is a repeated term" {
  x = term("x", "[[mrna]] and [[trna]]")
  expect refusal("", [x, x, rna]) is none
}

test "a long form can't ask for a plural that a term lacks" {
  added = [
    term("pos", "point of sale"),
    term("rpos", "retail [[pos]]"),
    term("lw", "life with [[rna]]"),
  ]
  key = each("pos", "rpos", "lw")
  expect refusal("", [term("x", "[[{key} plural]] test")] + added)
    == Error { at: :term(3), problem: :needs_long_plural(key) }
  expect refusal("", [term("x", "[[{key}]] test")] + added) is none
}
