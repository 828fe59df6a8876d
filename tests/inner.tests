// Long forms that refer to other terms.

import abbreviations { Error, Problem, Term, render }

const rna = Term {
  key: "rna",
  short: "RNA",
  long: "ribonucleic acid",
  short_article: "an",
  long_article: "a",
}

const terms: List<Term> = [
  rna,
  Term { key: "mrna", short: "mRNA", long: "messenger [[rna]]" },
  Term { key: "trna", short: "tRNA", long: "transfer [[rna]]" },
]

// A term whose short form is its key in capitals.
fn term(key: Str, long: Str) -> Term { Term { key, short: key.upper_ascii(), long } }

// These helpers list the `added` terms after the three above.
fn refusal(markup: Str, added: [Term]) -> Error? {
  _ = render(markup, terms + added) catch error { return error }
  none
}

const mistakes: List<(Text, Problem)> = [
  ("[[nope]] test", :unknown_term("nope")),
  ("[[rna upper]] test", :request_in_long_form("rna")),
  ("[[rna plural capital]]", :request_in_long_form("rna")),
  ("[[rna title]]", :request_in_long_form("rna")),
  ("[[rna possessive]] cap", :request_in_long_form("rna")),
  ("[[rna article]]", :request_in_long_form("rna")),
  ("[[rna bold]]", :unknown_request("bold")),
  ("2-[[4-amino]methyl]phenol", :unclosed_tag),
  ("a [[ ]]", :empty_tag),
  ("[[#verbatim]]a", :unclosed_verbatim),
  ("a[[/verbatim]]", :unknown_mark("/verbatim")),
  ("a[[#footnote]]b[[/footnote]]", :mark_in_long_form(:footnote)),
  ("a[[/standalone]]", :mark_in_long_form(:standalone)),
  ("[[#verbatim]][[/verbatim]]", :blank_term),
  ("[[#verbatim]] [[/verbatim]]", :blank_term),
  ("[[#verbatim]][[/verbatim]] [[rna]]", :stray_space("x")),
  ("[[rna]][[#verbatim]]\u{a0}[[/verbatim]]", :stray_space("x")),
]

test "a mistake in a long form or a long plural is reported at its term, used or not" {
  markup = each("Hello", "[[x]]")
  for (long, problem) in mistakes {
    for x in [term("x", long), Term { ..term("x", "test"), long_plural: long }] {
      expect refusal(markup, [x]) == Error { at: :term(3), problem }
      expect refusal(markup, [term("y", "[[x]]"), x]) == Error { at: :term(4), problem }
    }
  }
}

test "short forms and articles stay plain text" {
  x = Term { key: "x", short: "[[X", long: "test", short_article: "[[a]]", long_article: "[[b]]" }
  expect render("[[x article]], [[x article]]", [x]).text == "[[b]] test ([[X), [[a]] [[X"
}
