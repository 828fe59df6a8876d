// Whether an explanation takes parentheses or square brackets.

import abbreviations { Options, Piece, Reference, Term, render_pieces }
import ./helpers { authority, mention, text_of }

test "an explanation inside parentheses takes square brackets" {
  expect render_pieces([:text("f() (a "), mention, :text("), "), mention], [authority]).text
    == "f() (a certificate authority [CA]), CA"
  expect render_pieces([:text("(a) "), mention, :text(" or (b) "), mention], [authority]).text
    == "(a) certificate authority (CA) or (b) CA"
}

test "a short form that has parentheses of its own takes square brackets" {
  term = Term { key: "ca", short: "poly(A)", long: "polyadenylate", min_uses: 1 }
  expect render_pieces([mention], [term]).text == "polyadenylate [poly(A)]"
}

test "a plural or a possessive inside parentheses takes square brackets" {
  expect in_parentheses(Reference { key: "ca", is_plural: true })
    == "(certificate authorities [CAs])"
  expect in_parentheses(Reference { key: "ca", is_possessive: true })
    == "(certificate authority's [CA's])"
}

fn in_parentheses(reference: Reference) -> Text {
  pieces: List<Piece> = [:text("("), :reference(reference), :text(")")]
  render_pieces(pieces, [authority], Options { min_uses: 1 }).text
}

test "a verbatim parenthesis doesn't count" {
  expect text_of("[[#verbatim]]([[/verbatim]] [[ca]] ) [[ca]]", [authority])
    == "( certificate authority (CA) ) CA"
}
