// Documents that come as a list of pieces.

import abbreviations { Error, Piece, Reference, Written, render_pieces }
import ./helpers { authority, mention }

test "the text and each reference's wording are returned" {
  plural: Piece = :reference(Reference { key: "ca", is_plural: true })
  rendered = render_pieces([:text("One "), mention, :text(", two "), plural], [authority])
  expect rendered.text == "One certificate authority (CA), two CAs"
  expect rendered.references == [
    Written { key: "ca", form: :explained, text: "certificate authority (CA)" },
    Written { key: "ca", form: :short, text: "CAs" },
  ]
}

test "a footnote relies on the main text, and a standalone part doesn't" {
  footnote: List<Piece> = [:begin(:footnote), mention, :end(:footnote)]
  box: List<Piece> = [:begin(:standalone), mention, :end(:standalone)]
  rendered = render_pieces([mention] + footnote + box + [mention], [authority])
  expect rendered.references.map(each => each.form) == [:explained, :short, :long, :short]
}

test "regions have to nest" {
  expect render_pieces([mention, :begin(:heading)], [authority]) fails Error {
    at: :piece(1),
    problem: :never_ended(:heading),
  }

  expect render_pieces([:end(:footnote)], []) fails Error {
    at: :piece(0),
    problem: :unexpected_end(:footnote),
  }

  expect render_pieces([:begin(:standalone), :begin(:heading), :end(:standalone)], []) fails Error {
    at: :piece(2),
    problem: :unexpected_end(:standalone),
  }
}

test "an unknown term is refused" {
  expect render_pieces([mention], []) fails Error { at: :piece(0), problem: :unknown_term("ca") }
}

test "an author's spacing and encoding are kept" {
  words = " a  b\t\r\n\n\nE\u{301} "
  expect render_pieces([each(Piece.text(words), Piece.verbatim(words))], []).text == words
}
