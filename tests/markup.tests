// Reading tags, and the mistakes in them.

import abbreviations { Error, Problem, Term, render }
import random
import ./helpers { authority, refusal, rna, text_of }
import ./model/generators { random_document }
import ./model/samples { samples }
import ./model/tag_writer { as_markup }

const terms: List<Term> = [authority, Term { key: "qos", short: "QoS", long: "quality of service" }]

test text_of {
  "", terms                                  => ""
  "né [ ] ]] [x]", terms                     => "né [ ] ]] [x]"
  "[[ca]], [[ ca ]]", terms                  => "certificate authority (CA), CA"
  "[[ca plural]]", terms                     => "certificate authorities"
  "[[ca capital possessive\nplural]]", terms => "Certificate authorities'"
  "[[qos title]], [[ca upper]]", terms       => "Quality of Service, CERTIFICATE AUTHORITY"
  "[[[ca]]](ca.html)", terms                 => "[certificate authority](ca.html)"
  "[[#verbatim]]a[[ca]][[/verbatim]]", terms => "a[[ca]]"
  "[[#verbatim]][[/verbatim]]", terms        => ""
}

test "verbatim text ends at a mark that has spaces in it, like any other region" {
  expect text_of("[[ #verbatim ]]a[[ /verbatim ]] [[ca]] [[#verbatim]]b[[/verbatim]]", terms)
    == "a certificate authority b"
}

test "a request may be repeated" {
  expect text_of("[[rna capital capital plural plural]]", [rna]) == "Ribonucleic acids"
}

test "a broken tag is reported before an earlier reference to an unknown term" {
  expect refusal("[[nope]]\n[[#box]]", []) == Error { at: :line(2), problem: :unknown_mark("#box") }
}

test "a mistake is reported with its line" {
  expect text_of("\n[[ca", terms) fails Error { at: :line(2), problem: :unclosed_tag }
  expect text_of("[[ca]\n[[qos]]", terms) fails Error { at: :line(1), problem: :unclosed_tag }
  expect text_of("[[ ]]", terms) fails Error { at: :line(1), problem: :empty_tag }
  expect text_of("[[ca\n]][[ca plurals]]", terms) fails Error {
    at: :line(2),
    problem: :unknown_request("plurals"),
  }

  expect text_of("[[ca title upper]]", terms) fails Error {
    at: :line(1),
    problem: :conflicting_capitals,
  }

  expect text_of("[[#box]]", terms) fails Error { at: :line(1), problem: :unknown_mark("#box") }
  expect text_of("[[#verbatim]]\n", terms) fails Error { at: :line(1), problem: :unclosed_verbatim }
  expect text_of("[[#standalone]]\n\n[[CA]]", terms) fails Error {
    at: :line(3),
    problem: :unknown_term("CA"),
  }

  expect text_of("a\n[[#heading]]\nb", terms) fails Error {
    at: :line(2),
    problem: :never_ended(:heading),
  }
}

const mistakes: List<(Text, Problem)> = [
  ("[[nobody]]", :unknown_term("nobody")),
  ("[[cas article]]", :needs_articles("cas")),
  ("[[ca plural\narticle]]", :article_on_plural),
  ("[[ca\n[[ca]]", :unclosed_tag),
  ("[[\n]]", :empty_tag),
  ("[[ca Plural]]", :unknown_request("Plural")),
  ("[[ca upper capital]]", :conflicting_capitals),
  ("[[/verbatim]]", :unknown_mark("/verbatim")),
  ("[[#heading]][[/footnote]]", :unexpected_end(:footnote)),
]

test "a mistake anywhere in a document is reported at its line" (seed: u32) {
  var rng = random.new(seed)
  tags = random_document(edit rng).map(piece => as_markup(edit rng, piece))
  sample_terms = samples.map(sample => sample.term)
  for (mistake, problem) in mistakes {
    at = rng.below(tags.size + 1)
    start = tags[..at].join("")
    expected = Error { at: :line(start.count("\n") + 1), problem }
    expect refusal(start + mistake + tags[at..].join(""), sample_terms) == expected
  }
}

test "an error reads as a sentence" {
  expect "{Error { at: :line(3), problem: :unknown_term("CA") }}"
    == `line 3: no term has the key "CA"`
}

test "text without a tag is returned as it is" (text: Text) {
  if not text.contains("[[") { expect text_of(text, terms) == text }
}

test "verbatim text is returned as it is" (text: Text) {
  squeezed = text.words().list().join(" ").replace("[[ ", "[[").replace(" ]]", "]]")
  if not squeezed.contains("[[/verbatim]]") {
    expect text_of("<[[#verbatim]]{text}[[/verbatim]]>", terms) == "<{text}>"
  }
}

table Fragment   | markup: Str {
  open           | "["
  close          | "]"
  open_tag       | "[["
  close_tag      | "]]"
  key            | "ca"
  hash           | "#"
  slash          | "/"
  accent         | "é"
  newline        | "\n"
  begin_verbatim | "[[#verbatim]]"
  end_verbatim   | "[[/verbatim]]"
}

test "any jumble of tags is rendered, or refused at one of its lines" (fragments: List<Fragment>) {
  markup = fragments.map(fragment => fragment.markup).join("")
  _ = render(markup, terms) catch error {
    expect error.at is :line(line) and 1 <= line <= markup.count("\n") + 1
  }
}
