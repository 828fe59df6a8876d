// A line that has marks, and otherwise only spaces and tabs, goes with them.

import abbreviations { Error }
import random
import ./helpers { authority, refusal, term, text_of }
import ./model/generators { random_layout }
import ./model/lines { text_from_tags }
import ./model/samples { sample_for }
import ./model/tag_writer { as_markup }

test "a mark on a line of its own leaves no blank line" {
  expect text_of("[[#standalone]]\na\n[[/standalone]]\r\nb", [authority]) == "a\nb"
  expect text_of("a\n[[#verbatim]]\n[[\n[[/verbatim]]\nb", [authority]) == "a\n[[\nb"
  expect text_of("[[#heading]]a[[/heading]]\nb", [authority]) == "a\nb"
  expect text_of("[[ca]]\nb", [authority]) == "certificate authority\nb"
}

test "a mark that's indented, or has spaces or other marks beside it, leaves no blank line" {
  table_rows = "| a |\n  [[#standalone]]\n| b |\n[[/standalone]] \t\r\n| c |\n"
    + "[[#standalone]][[#heading]]\nd\n[[/heading]] [[/standalone]]\n"
  expect text_of(table_rows + "e", [authority]) == "| a |\n| b |\n| c |\nd\ne"
  expect text_of(table_rows + "[[nope]]", [authority]) fails Error {
    at: :line(9),
    problem: :unknown_term("nope"),
  }
}

test "a line stays if it has words, or the whole of some verbatim text" {
  expect text_of("a\n [[#footnote]]b[[/footnote]] \n[[#verbatim]] [[/verbatim]]\nc", [authority])
    == "a\n b \n \nc"
}

test "a line goes if one verbatim text ends on it and another begins" {
  expect text_of("a\n[[#verbatim]]\nx\n[[/verbatim]] [[#verbatim]]\ny\n[[/verbatim]]", [])
    == "a\nx\ny\n"
}

test "a line of marks goes from a long form too" {
  phenol = term("x", "[[#verbatim]]\n2-[[4-amino]methyl]phenol[[/verbatim]]")
  expect text_of("[[x]]", [phenol]) == "2-[[4-amino]methyl]phenol"
}

test "a line of marks goes, every other is kept, and errors count them all" (seed: u32) {
  var rng = random.new(seed)
  terms = [sample_for("ca").term]
  for _ in 0..20 {
    pieces = random_layout(edit rng)
    markup = pieces.map(piece => as_markup(edit rng, piece)).join("")
    rendered = abbreviations.render(markup, terms)
    expect rendered.text == text_from_tags(pieces, rendered.references)
    expect refusal(markup + "[[nope]]", terms)?.at == :line(markup.count("\n") + 1)
  }
}
