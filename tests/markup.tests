import abbreviations { Error, Term, render }
import ./helpers { authority, text_of }

const terms: List<Term> = [authority, Term { key: "qos", short: "QoS", long: "quality of service" }]

test text_of {
  "", terms                                  => ""
  "né [ ] ]] [x]", terms                     => "né [ ] ]] [x]"
  "[[ca]], [[ ca ]]", terms                  => "certificate authority (CA), CA"
  "[[ca plural]]", terms                     => "certificate authorities"
  "[[ca capital possessive\nplural]]", terms => "Certificate authorities'"
  "[[qos title]], [[ca upper]]", terms       => "Quality of Service, CERTIFICATE AUTHORITY"
  "[[[ca]]](ca.html)", terms                 => "[certificate authority](ca.html)"
  "[[#verbatim]]a[[ca]][[/verbatim]]", terms => "a[[ca]]"
  "[[#verbatim]][[/verbatim]]", terms        => ""
}

test "verbatim text ends at a mark that has spaces in it, like any other region" {
  expect text_of("[[ #verbatim ]]a[[ /verbatim ]] [[ca]] [[#verbatim]]b[[/verbatim]]", terms)
    == "a certificate authority b"
}

test "a mark on a line of its own leaves no blank line" {
  expect text_of("[[#standalone]]\na\n[[/standalone]]\r\nb", terms) == "a\nb"
  expect text_of("a\n[[#verbatim]]\n[[\n[[/verbatim]]\nb", terms) == "a\n[[\nb"
  expect text_of("[[#heading]]a[[/heading]]\nb", terms) == "a\nb"
  expect text_of("[[ca]]\nb", terms) == "certificate authority\nb"
}

test "nor does one that's indented, or has spaces or other marks beside it" {
  table_rows = "| a |\n  [[#standalone]]\n| b |\n[[/standalone]] \t\r\n| c |\n"
    + "[[#standalone]][[#heading]]\nd\n[[/heading]] [[/standalone]]\n"
  expect text_of(table_rows + "e", terms) == "| a |\n| b |\n| c |\nd\ne"
  expect text_of(table_rows + "[[nope]]", terms) fails Error {
    at: :line(9),
    problem: :unknown_term("nope"),
  }
}

test "a line stays if it has words, or the whole of some verbatim text" {
  expect text_of("a\n [[#footnote]]b[[/footnote]] \n[[#verbatim]] [[/verbatim]]\nc", terms)
    == "a\n b \n \nc"
}

test "a mistake is reported with its line" {
  expect text_of("\n[[ca", terms) fails Error { at: :line(2), problem: :unclosed_tag }
  expect text_of("[[ca]\n[[qos]]", terms) fails Error { at: :line(1), problem: :unclosed_tag }
  expect text_of("[[ ]]", terms) fails Error { at: :line(1), problem: :empty_tag }
  expect text_of("[[ca\n]][[ca plurals]]", terms) fails Error {
    at: :line(2),
    problem: :unknown_request("plurals"),
  }

  expect text_of("[[ca title upper]]", terms) fails Error {
    at: :line(1),
    problem: :conflicting_capitals,
  }

  expect text_of("[[#box]]", terms) fails Error { at: :line(1), problem: :unknown_mark("#box") }
  expect text_of("[[#verbatim]]\n", terms) fails Error { at: :line(1), problem: :unclosed_verbatim }
  expect text_of("[[#standalone]]\n\n[[CA]]", terms) fails Error {
    at: :line(3),
    problem: :unknown_term("CA"),
  }

  expect text_of("a\n[[#heading]]\nb", terms) fails Error {
    at: :line(2),
    problem: :never_ended(:heading),
  }
}

test "an error reads as a sentence" {
  expect "{Error { at: :line(3), problem: :unknown_term("CA") }}"
    == `line 3: no term has the key "CA"`
}

test "text without a tag is returned as it is" (text: Text) {
  if not text.contains("[[") { expect text_of(text, terms) == text }
}

test "verbatim text is returned as it is" (text: Text) {
  squeezed = text.words().list().join(" ").replace("[[ ", "[[").replace(" ]]", "]]")
  if not squeezed.contains("[[/verbatim]]") {
    expect text_of("<[[#verbatim]]{text}[[/verbatim]]>", terms) == "<{text}>"
  }
}

table Fragment   | markup: Str {
  open           | "["
  close          | "]"
  open_tag       | "[["
  close_tag      | "]]"
  key            | "ca"
  hash           | "#"
  slash          | "/"
  accent         | "é"
  newline        | "\n"
  begin_verbatim | "[[#verbatim]]"
  end_verbatim   | "[[/verbatim]]"
}

test "any jumble of tags is rendered, or refused at one of its lines" (fragments: List<Fragment>) {
  markup = fragments.map(fragment => fragment.markup).join("")
  _ = render(markup, terms) catch error {
    expect error.at is :line(line) and 1 <= line <= markup.count("\n") + 1
  }
}
