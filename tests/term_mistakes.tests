// Which terms are refused: for a blank, a stray space or a repeated key, and then for the tags in
// a long form.

import abbreviations { Error, Piece, Problem, Reference, Term, render, render_pieces }
import ./helpers { authority, mention, refusal, rna, rnas, term }

test "a blank field is noticed" {
  expect refusal("", [authority]) is none
  blank = each(
    Term { ..authority, key: "" },
    Term { ..authority, short: "\u{a0}" },
    Term { ..authority, long_plural: " " },
  )
  expect refusal("", [blank])?.problem == :blank_term
}

test "a blank is refused in every field of a term" {
  blank = each("", " \t\n", "\u{a0}")
  term = each(
    Term { ..authority, key: blank },
    Term { ..authority, short: blank },
    Term { ..authority, long: blank },
    Term { ..authority, short_plural: blank },
    Term { ..authority, long_plural: blank },
    Term { ..authority, short_article: blank },
    Term { ..authority, long_article: blank },
  )
  expect render_pieces([], [term]) fails Error { at: :term(0), problem: :blank_term }
}

test "`render` reports a mistake in a term by its position, and not by a line" {
  expect render("", [Term { key: "", short: "A", long: "a" }]) fails Error {
    at: :term(0),
    problem: :blank_term,
  }
}

const api = Term { key: "api", short: "API", long: "interface" }

test "a wording that can't be seen is blank, even if nothing refers to it" {
  term = each(
    Term { ..api, short: "\u{200b}" },
    Term { ..api, long: "\u{ad}" },
    Term { ..api, short_plural: "\u{feff} \u{200b}" },
  )
  expect render("", [term]) fails Error { at: :term(0), problem: :blank_term }
}

test "a wording or a key may still have an invisible character" {
  expect render("[[api]], [[api]]", [Term { ..api, short: "\u{feff}API" }]).text
    == "interface (\u{feff}API), \u{feff}API"
  expect render("[[\u{200b}]]", [Term { ..api, key: "\u{200b}" }]).text == "interface"
}

table Unseen      | text: Str {
  space           | " "
  no_break        | "\u{a0}"
  line_feed       | "\n"
  soft_hyphen     | "\u{ad}"
  zero_width      | "\u{200b}"
  direction       | "\u{2067}"
  hangul_filler   | "\u{3164}"
  selector        | "\u{fe0f}"
  byte_order_mark | "\u{feff}"
  language_tag    | "\u{e0001}"
}

test "any mixture of white space and invisible characters is blank, in any wording" (
  unseen: List<Unseen>,
) {
  blank = unseen.map(each => each.text).join("")
  verbatim = "[[#verbatim]]{blank}[[/verbatim]]"
  terms = [
    Term { ..api, short: blank },
    Term { ..api, long: blank },
    Term { ..api, long: verbatim },
    Term { ..api, short_plural: blank },
    Term { ..api, long_plural: blank },
    Term { ..api, long_plural: verbatim },
    Term { ..api, short_article: blank },
    Term { ..api, long_article: blank },
  ]

  for term in terms {
    expect render("", [term]) fails Error { at: :term(0), problem: :blank_term }
  }
}

test "a wording with a space or a carriage return after it is refused" {
  spaced = Term { key: "ca", short: "CA ", long: "certificate authority " }
  expect render("[[ca plural]] and [[ca plural]]", [spaced]) fails Error {
    at: :term(0),
    problem: :stray_space("ca"),
  }

  used = Term { key: "pc", short: "PC", long: "principal component" }
  unused = Term { key: "ca", short: "CA", long: "certificate authority\r" }
  expect render("[[pc]]", [used, unused]) fails Error { at: :term(1), problem: :stray_space("ca") }
}

// Every character that Unicode counts as white space.
const white_space = "\t\n\u{b}\u{c}\r \u{85}\u{a0}\u{1680}\u{2000}\u{2001}\u{2002}\u{2003}\u{2004}"
  + "\u{2005}\u{2006}\u{2007}\u{2008}\u{2009}\u{200a}\u{2028}\u{2029}\u{202f}\u{205f}\u{3000}"

// A term for each of the wordings that a term has, with that one replaced.
fn with_each_wording(wording: Str) -> List<Term> {
  [
    Term { ..authority, short: wording },
    Term { ..authority, long: wording },
    Term { ..authority, short_plural: wording },
    Term { ..authority, long_plural: wording },
    Term { ..authority, short_article: wording },
    Term { ..authority, long_article: wording },
  ]
}

test "any white space is refused at either end of any wording, and accepted inside it" {
  other = Term { ..authority, key: "other" }
  for space in white_space.chars {
    for term in with_each_wording("{space}é") + with_each_wording("é{space}") {
      expect render_pieces([], [other, term]) fails Error {
        at: :term(1),
        problem: :stray_space("ca"),
      }
    }

    for term in with_each_wording("à{space}à") {
      expect render_pieces([], [other, term]).text == ""
    }
  }
}

test "a blank is reported before a stray space, and a key may have one" {
  term = Term { ..authority, short: "CA ", long_plural: " " }
  expect render_pieces([], [term]) fails Error { at: :term(0), problem: :blank_term }

  spaced: Piece = :reference(Reference { key: "ca " })
  expect render_pieces([spaced], [Term { ..authority, key: "ca " }]).text == "certificate authority"
}

test "a term may be repeated exactly, but not redefined or left blank" {
  expect render_pieces([mention], [authority, authority]).text == "certificate authority"
  expect render_pieces([], [authority, Term { ..authority, long: "California" }]) fails Error {
    at: :term(1),
    problem: :conflicting_terms("ca"),
  }

  expect render_pieces([], [Term { ..authority, short: "" }]) fails Error {
    at: :term(0),
    problem: :blank_term,
  }
}

test "a repeated key is refused, whichever field differs" {
  repeat = each(
    Term { ..authority, short: "C.A." },
    Term { ..authority, long: "California" },
    Term { ..authority, short_plural: "CA" },
    Term { ..authority, long_plural: "authorities" },
    Term { ..authority, short_article: "a" },
    Term { ..authority, long_article: "a" },
    Term { ..authority, min_uses: 1 },
  )
  terms = [authority, Term { ..authority, key: "other" }, repeat]
  expect render_pieces([], terms) fails Error { at: :term(2), problem: :conflicting_terms("ca") }
}

test "two copies of a term can't differ in `short_first`" {
  expect refusal("Hello", rnas + [Term { ..authority, short_first: true }, authority])
    == Error { at: :term(4), problem: :conflicting_terms("ca") }
}

const mistakes: List<(Text, Problem)> = [
  ("[[nope]] test", :unknown_term("nope")),
  ("[[x]] test", :circular_term("x")),
  ("[[mrna]]".repeat(51), :too_many_references("x")),
  ("[[rna]]".repeat(101), :too_many_references("x")),
  ("[[rna]]" + "[[mrna]]".repeat(50), :too_many_references("x")),
  ("[[rna upper]] test", :request_in_long_form("rna")),
  ("[[rna plural capital]]", :request_in_long_form("rna")),
  ("[[rna title]]", :request_in_long_form("rna")),
  ("[[rna possessive]] cap", :request_in_long_form("rna")),
  ("[[rna article]]", :request_in_long_form("rna")),
  ("[[rna bold]]", :unknown_request("bold")),
  ("2-[[4-amino]methyl]phenol", :unclosed_tag),
  ("a [[ ]]", :empty_tag),
  ("[[#verbatim]]a", :unclosed_verbatim),
  ("a[[/verbatim]]", :unknown_mark("/verbatim")),
  ("a[[#footnote]]b[[/footnote]]", :mark_in_long_form(:footnote)),
  ("a[[/standalone]]", :mark_in_long_form(:standalone)),
  ("[[#verbatim]][[/verbatim]]", :blank_term),
  ("[[#verbatim]] [[/verbatim]]", :blank_term),
  ("[[#verbatim]][[/verbatim]] [[rna]]", :stray_space("x")),
  ("[[rna]][[#verbatim]]\u{a0}[[/verbatim]]", :stray_space("x")),
]

test "a mistake in a long form or a long plural is reported at its term, used or not" {
  markup = each("Hello", "[[x]]")
  for (long, problem) in mistakes {
    for x in [term("x", long), Term { ..term("x", "test"), long_plural: long }] {
      expect refusal(markup, rnas + [x]) == Error { at: :term(3), problem }
      expect refusal(markup, rnas + [term("y", "[[x]]"), x]) == Error { at: :term(4), problem }
    }
  }
}

test "a mistake in any term's fields is reported before one in a long form's tags" {
  terms = [term("a", "[[nope]] test"), Term { ..term("b", "beta"), short: "B " }]
  expect refusal("", terms) == Error { at: :term(1), problem: :stray_space("b") }
}

test "a long form may take 100 references, and so may its plural" {
  long = each("[[mrna]]".repeat(50), "[[rna]]".repeat(100))
  expect refusal("Hello", rnas + [Term { ..term("x", long), long_plural: long }]) is none
}

// Each term refers to the next, and the last has the long form `end`.
fn chain(size: Size, end: Str) -> List<Term> {
  List.filled_by(size, n => term("c{n}", if n + 1 < size { "[[c{n + 1}]]" } else { end }))
}

test "references count at every depth, in the form that's asked for" {
  expect refusal("", rnas + chain(101, "end")) is none
  expect refusal("", rnas + chain(102, "end"))
    == Error { at: :term(3), problem: :too_many_references("c0") }

  heavy = Term { ..term("heavy", "light"), long_plural: "[[mrna]]".repeat(50) }
  expect refusal("", rnas + [term("x", "[[trna]] [[heavy]]"), heavy]) is none
  expect refusal("", rnas + [term("x", "[[heavy plural]]"), heavy])
    == Error { at: :term(3), problem: :too_many_references("x") }
}

test "a loop is reported at a term that's on it, however long it is" {
  size = each(1, 2, 3, 500)
  error = try refusal("Hello", rnas + [term("x", "[[rna]] [[c0]]")] + chain(size, "[[c0]]"))
  expect error.at is :term(at) and at >= 4 and error.problem == :circular_term("c{at - 4}")
}

test "a loop may go by way of long plurals" {
  a = Term { ..term("a", "alpha"), long_plural: "[[b]] as" }
  b = each(term("b", "[[a]] b"), Term { ..term("b", "beta"), long_plural: "[[a]] bs" })
  expect refusal("", rnas + [a, b])?.problem is some(:circular_term(_))
}

test "two ways to the same term aren't a loop, and nor is a repeated term" {
  x = term("x", "[[mrna]] and [[trna]]")
  expect refusal("", rnas + [x, x, rna]) is none
}

test "a long form can't ask for a plural that a term lacks" {
  added = [
    term("pos", "point of sale"),
    term("rpos", "retail [[pos]]"),
    term("lw", "life with [[rna]]"),
  ]
  key = each("pos", "rpos", "lw")
  expect refusal("", rnas + [term("x", "[[{key} plural]] test")] + added)
    == Error { at: :term(3), problem: :needs_long_plural(key) }
  expect refusal("", rnas + [term("x", "[[{key}]] test")] + added) is none
}
