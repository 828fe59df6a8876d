// Which short forms look the same to a reader, and so can't both be used in one part.

import abbreviations { Options, Piece, Reference, Term, render, render_pieces }
import ./helpers { authority, mention }

fn are_both_abbreviated(first: Str, second: Str, first_plural: Text? = none) -> Bool {
  terms = [
    Term { ..authority, short: first, short_plural: first_plural },
    Term { key: "other", short: second, long: "other" },
  ]
  pieces: List<Piece> = [mention, :reference(Reference { key: "other" })]
  render_pieces(pieces, terms, Options { min_uses: 1 }).glossary.size == 2
}

test "short forms clash by how they look, and not by how they're encoded" {
  expect are_both_abbreviated("CA", "Ca")
  expect not are_both_abbreviated("CA", "CAs")
  expect not are_both_abbreviated("\u{c9}C", "E\u{301}C")
}

test "a micro sign or a doubled space doesn't hide a clash" {
  expect not are_both_abbreviated("\u{b5}C", "\u{3bc}C")
  expect not are_both_abbreviated("P C", "P  C")
}

test "a plus sign makes a different short form" {
  markers = [
    Term { key: "cd", short: "CD4", long: "cluster of differentiation 4" },
    Term { key: "cdp", short: "CD4+", long: "CD4-positive" },
  ]
  rendered = render("[[cd]], [[cd]]; [[cdp]], [[cdp]]", markers)
  expect rendered.text == "cluster of differentiation 4 (CD4), CD4; CD4-positive (CD4+), CD4+"
  expect rendered.glossary.map(entry => entry.key) == ["cd", "cdp"]
}

// The short forms in a row all look the same, and no two rows do.
const look_alikes: List<List<Text>> = [
  [
    "PC",
    "\u{feff}\u{a0}PC",
    "PC\r\n\u{200b}",
    "\u{feff}PC",
    "P\u{ad}C",
    "PC \u{200b}",
    "P\u{2060}C",
  ],
  ["P C", "P\u{a0}C", "P\u{202f}C", "P  C"],
  ["P-C", "P\u{2010}C", "P\u{2011}C"],
  ["\u{b5}C", "\u{3bc}C"],
  ["\u{c9}C", "E\u{301}C", "E\u{301}\u{ad}C"],
  ["EC"],
  ["\u{420}\u{421}"],  // These are Cyrillic letters that are drawn like "PC".
  ["PC's"],
  ["Pc"],
  ["P.C."],
  ["m2"],
  ["m²"],
]

// Every pair of those short forms, and whether they look the same.
fn pairs_of_looks() -> List<(Text, Text, Bool)> {
  var pairs = List<(Text, Text, Bool)>()
  for first_at, first_row in look_alikes {
    for second_at, second_row in look_alikes {
      for first in first_row {
        for second in second_row { pairs.push((first, second, first_at == second_at)) }
      }
    }
  }

  pairs
}

test "short forms clash exactly when they look the same" {
  for (first, second, look_the_same) in pairs_of_looks() {
    expect are_both_abbreviated(first, second) == not look_the_same
    expect are_both_abbreviated("X", second, first_plural: first) == not look_the_same
  }
}

test "every printable ASCII character tells short forms apart, whatever is around it" {
  before = each("", "CD4", "γδ T")
  after = each("", "X", " é")
  var shorts = List.filled_by(94, n => "{before}{Char(u8('!' + n))}{after}")
  if not (before + after).is_empty() { shorts.push((before + after).trim()) }

  terms = shorts.map(short => Term { key: short, short, long: "term", short_plural: short })
  pieces = shorts.map(key => Piece.reference(Reference { key }))
  rendered = render_pieces(pieces, terms, Options { min_uses: 1 })
  expect rendered.references.filter(written => written.form != :explained) == []
  expect rendered.glossary_text().count("\n") == shorts.size
}

test "the glossary prints two lines exactly when they look different" {
  box: List<Piece> = [
    :begin(:standalone),
    :reference(Reference { key: "other" }),
    :end(:standalone),
  ]
  for (first, second, look_the_same) in pairs_of_looks() {
    terms = [
      Term { key: "ca", short: first, long: first },
      Term { key: "other", short: second, long: second },
    ]
    rendered = render_pieces([mention] + box, terms, Options { min_uses: 1 })
    expect rendered.glossary_text().count("\n") == if look_the_same { 1 } else { 2 }
  }
}

test "a term's own short plural clashes in place of the regular one" {
  expect not are_both_abbreviated("p.", "pp.", first_plural: "pp.")
  expect are_both_abbreviated("CA", "CAs", first_plural: "CA")
}

test "the singular and the plural are each normalized" {
  expect not are_both_abbreviated("E\u{301}C", "\u{c9}C", first_plural: "X")
  expect not are_both_abbreviated("X", "\u{c9}C", first_plural: "E\u{301}C")
}
