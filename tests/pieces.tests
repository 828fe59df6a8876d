import abbreviations { Entry, Error, Options, Piece, Reference, Term, Written, render_pieces }
import ./helpers { authority, mention }

test "the text and each reference's wording are returned" {
  plural: Piece = :reference(Reference { key: "ca", is_plural: true })
  rendered = render_pieces([:text("One "), mention, :text(", two "), plural], [authority])
  expect rendered.text == "One certificate authority (CA), two CAs"
  expect rendered.references == [
    Written { key: "ca", form: :explained, text: "certificate authority (CA)" },
    Written { key: "ca", form: :short, text: "CAs" },
  ]
}

test "a footnote relies on the main text, and a standalone part doesn't" {
  footnote: List<Piece> = [:begin(:footnote), mention, :end(:footnote)]
  box: List<Piece> = [:begin(:standalone), mention, :end(:standalone)]
  rendered = render_pieces([mention] + footnote + box + [mention], [authority])
  expect rendered.references.map(each => each.form) == [:explained, :short, :long, :short]
}

test "regions have to nest" {
  expect render_pieces([mention, :begin(:heading)], [authority]) fails Error {
    at: :piece(1),
    problem: :never_ended(:heading),
  }

  expect render_pieces([:end(:footnote)], []) fails Error {
    at: :piece(0),
    problem: :unexpected_end(:footnote),
  }

  expect render_pieces([:begin(:standalone), :begin(:heading), :end(:standalone)], []) fails Error {
    at: :piece(2),
    problem: :unexpected_end(:standalone),
  }
}

test "an unknown term is refused" {
  expect render_pieces([mention], []) fails Error { at: :piece(0), problem: :unknown_term("ca") }
}

test "an explanation inside parentheses takes square brackets" {
  expect render_pieces([:text("f() (a "), mention, :text("), "), mention], [authority]).text
    == "f() (a certificate authority [CA]), CA"
  expect render_pieces([:text("(a) "), mention, :text(" or (b) "), mention], [authority]).text
    == "(a) certificate authority (CA) or (b) CA"
}

test "so does a short form that has parentheses of its own" {
  term = Term { key: "ca", short: "poly(A)", long: "polyadenylate", min_uses: 1 }
  expect render_pieces([mention], [term]).text == "polyadenylate [poly(A)]"
}

test "so does a plural or a possessive inside parentheses" {
  expect in_parentheses(Reference { key: "ca", is_plural: true })
    == "(certificate authorities [CAs])"
  expect in_parentheses(Reference { key: "ca", is_possessive: true })
    == "(certificate authority's [CA's])"
}

fn in_parentheses(reference: Reference) -> Text {
  pieces: List<Piece> = [:text("("), :reference(reference), :text(")")]
  render_pieces(pieces, [authority], Options { min_uses: 1 }).text
}

test "an author's spacing and encoding are kept" {
  words = " a  b\t\r\n\n\nE\u{301} "
  expect render_pieces([each(Piece.text(words), Piece.verbatim(words))], []).text == words
}

test "the glossary has only the abbreviations that were written" {
  terms = [authority, Term { key: "eu", short: "EU", long: "European Union" }]
  rendered = render_pieces([mention, :reference(Reference { key: "eu" }), mention], terms)
  expect rendered.glossary == [Entry { key: "ca", short: "CA", long: "certificate authority" }]
  expect rendered.glossary_text() == "CA  certificate authority\n"
}

test "short forms clash by how they look, and not by how they're encoded" {
  expect are_both_abbreviated("CA", "Ca")
  expect not are_both_abbreviated("CA", "CAs")
  expect not are_both_abbreviated("\u{c9}C", "E\u{301}C")
}

test "a micro sign or a doubled space doesn't hide a clash" {
  expect not are_both_abbreviated("\u{b5}C", "\u{3bc}C")
  expect not are_both_abbreviated("P C", "P  C")
}

// The short forms in a row all look the same, and no two rows do.
const look_alikes: List<List<Text>> = [
  [
    "PC",
    "\u{feff}\u{a0}PC",
    "PC\r\n\u{200b}",
    "\u{feff}PC",
    "P\u{ad}C",
    "PC \u{200b}",
    "P\u{2060}C",
  ],
  ["P C", "P\u{a0}C", "P\u{202f}C", "P  C"],
  ["P-C", "P\u{2010}C", "P\u{2011}C"],
  ["\u{b5}C", "\u{3bc}C"],
  ["\u{c9}C", "E\u{301}C", "E\u{301}\u{ad}C"],
  ["EC"],
  ["\u{420}\u{421}"],  // These are Cyrillic letters that are drawn like "PC".
  ["PC's"],
  ["Pc"],
  ["P.C."],
  ["m2"],
  ["m²"],
]

// Every pair of those short forms, and whether they look the same.
fn pairs_of_looks() -> List<(Text, Text, Bool)> {
  var pairs = List<(Text, Text, Bool)>()
  for first_at, first_row in look_alikes {
    for second_at, second_row in look_alikes {
      for first in first_row {
        for second in second_row { pairs.push((first, second, first_at == second_at)) }
      }
    }
  }

  pairs
}

test "short forms clash exactly when they look the same" {
  for (first, second, look_the_same) in pairs_of_looks() {
    expect are_both_abbreviated(first, second) == not look_the_same
    expect are_both_abbreviated("X", second, first_plural: first) == not look_the_same
  }
}

test "every printable ASCII character tells short forms apart, whatever is around it" {
  before = each("", "CD4", "γδ T")
  after = each("", "X", " é")
  var shorts = List.filled_by(94, n => "{before}{Char(u8('!' + n))}{after}")
  if not (before + after).is_empty() { shorts.push((before + after).trim()) }

  terms = shorts.map(short => Term { key: short, short, long: "term", short_plural: short })
  pieces = shorts.map(key => Piece.reference(Reference { key }))
  rendered = render_pieces(pieces, terms, Options { min_uses: 1 })
  expect rendered.references.filter(written => written.form != :explained) == []
  expect rendered.glossary_text().count("\n") == shorts.size
}

test "the glossary prints two lines exactly when they look different" {
  box: List<Piece> = [
    :begin(:standalone),
    :reference(Reference { key: "other" }),
    :end(:standalone),
  ]
  for (first, second, look_the_same) in pairs_of_looks() {
    terms = [
      Term { key: "ca", short: first, long: first },
      Term { key: "other", short: second, long: second },
    ]
    rendered = render_pieces([mention] + box, terms, Options { min_uses: 1 })
    expect rendered.glossary_text().count("\n") == if look_the_same { 1 } else { 2 }
  }
}

test "a term's own short plural clashes in place of the regular one" {
  expect not are_both_abbreviated("p.", "pp.", first_plural: "pp.")
  expect are_both_abbreviated("CA", "CAs", first_plural: "CA")
}

test "the singular and the plural are each normalized" {
  expect not are_both_abbreviated("E\u{301}C", "\u{c9}C", first_plural: "X")
  expect not are_both_abbreviated("X", "\u{c9}C", first_plural: "E\u{301}C")
}

fn are_both_abbreviated(first: Str, second: Str, first_plural: Text? = none) -> Bool {
  terms = [
    Term { ..authority, short: first, short_plural: first_plural },
    Term { key: "other", short: second, long: "other" },
  ]
  pieces: List<Piece> = [mention, :reference(Reference { key: "other" })]
  render_pieces(pieces, terms, Options { min_uses: 1 }).glossary.size == 2
}
