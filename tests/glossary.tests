// What the glossary lists, and how `glossary_text()` prints it. core/glossary.tests has its order.

import abbreviations { Entry, Options, Piece, Reference, Term, render, render_pieces }
import ./helpers { authority, glossary_keys, mention, rnas, text_of }

test "the glossary has only the abbreviations that were written" {
  terms = [authority, Term { key: "eu", short: "EU", long: "European Union" }]
  rendered = render_pieces([mention, :reference(Reference { key: "eu" }), mention], terms)
  expect rendered.glossary == [Entry { key: "ca", short: "CA", long: "certificate authority" }]
  expect rendered.glossary_text() == "CA  certificate authority\n"
}

test "a term that's only ever spelled out isn't in the glossary" {
  vaccine = Term { key: "vac", short: "MV", long: "[[mrna]] vaccine", min_uses: 9 }
  markup = "[[vac title]]; [[mrna]]; [[vac upper]]"
  expect text_of(markup, rnas + [vaccine])
    == "Messenger Ribonucleic Acid Vaccine; messenger ribonucleic acid (mRNA); mRNA VACCINE"
  expect glossary_keys(markup, rnas + [vaccine]) == ["mrna"]
}

test "the glossary spells each long form out, and sorts by that" {
  added = [
    Term { key: "x", short: "X", long: "[[mrna]] cap", min_uses: 1 },
    Term { key: "y", short: "x", long: "gap", min_uses: 1 },
  ]
  expect render("[[mrna]] [[mrna]] [[x]] [[y]]", rnas + added).glossary == [
    Entry { key: "mrna", short: "mRNA", long: "messenger ribonucleic acid" },
    Entry { key: "y", short: "x", long: "gap" },
    Entry { key: "x", short: "X", long: "messenger ribonucleic acid cap" },
  ]
}

test "the printed list has a space for a line break or a tab, and keeps direction marks" {
  ca = Term { key: "ca", short: "CA", long: "certificate\r\n  authority" }
  tls = Term { key: "tls", short: "TLS", long: "transport\tlayer \u{2067}security\u{2069}" }
  rendered = render("[[ca]], [[ca]], [[tls]], [[tls]]", [ca, tls])
  expect rendered.glossary_text()
    == "CA   certificate authority\nTLS  transport layer \u{2067}security\u{2069}\n"
  expect rendered.text == "{ca.long} (CA), CA, {tls.long} (TLS), TLS"
  expect rendered.glossary
    == [ca, tls].map(term => Entry { key: term.key, short: term.short, long: term.long })
}

fn list_for(shorts: [Text], long: Str) -> Text {
  terms = shorts.map(short => Term { key: short, short, long })
  pieces = shorts.map(key => Piece.reference(Reference { key }))
  render_pieces(pieces, terms, Options { min_uses: 1 }).glossary_text()
}

const breaks = "\t\n\u{b}\u{c}\r\u{85}\u{2028}\u{2029}"

test "any character but a line break or a tab is printed as it's given" {
  // These have every control and mark of direction, and most other invisible characters.
  (first, last) = each((0, 0x7ff), (0x1680, 0x180f), (0x2000, 0x206f), (0xfe00, 0xffff))
  for code in first..=last {
    c = try Char.of(u32(code))
    printed = if breaks.chars.has(c) { "a b" } else { "a{c}b" }
    expect list_for(["a{c}b"], "a{c}b") == "{printed}  {printed}\n"
  }
}

table Gap   | text: Str  | is_break: Bool {
  space     | " "        | false
  no_break  | "\u{a0}"   | false
  wide      | "\u{3000}" | false
  tab       | "\t"       | true
  line_feed | "\n"       | true
  cr_lf     | "\r\n"     | true
  next_line | "\u{85}"   | true
  paragraph | "\u{2029}" | true
}

table Filler | text: Str {
  letter     | "é"
  zero_width | "\u{200b}"
  direction  | "\u{200f}"
  override   | "\u{202e}"
  escape     | "\u{1b}"
}

test "a run of white space becomes one space just if it has a tab or a line break" (
  runs: List<(List<Gap>, Filler)>,
) {
  var given = "a", printed = "a"
  for (gaps, filler) in runs {
    run = gaps.map(gap => gap.text).join("")
    given += run + filler.text
    printed += if gaps.any(gap => gap.is_break) { " " } else { run }
    printed += filler.text
  }

  expect list_for([given], given) == "{printed}  {printed}\n"
}

test "the long forms line up by how wide the short forms are printed" {
  expect list_for(["A\r\n\tB", "C\u{200e}", "E\u{301}", "語語"], "x")
    == "A B   x\nC\u{200e}     x\nE\u{301}     x\n語語  x\n"
}
