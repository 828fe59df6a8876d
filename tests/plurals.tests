// Plurals and possessives. core/english.tests has the spelling rules for their endings.

import abbreviations { Error, Options, Piece, Reference, Term, render, render_pieces }
import ./helpers { authority, in_every_form, mention, rna, rnas, term, text_of }

test "a plural or a possessive applies to both halves of an explanation" {
  expect in_every_form(authority, Reference { key: "ca" })
    == ["certificate authority", "certificate authority (CA)", "CA"]
  expect in_every_form(authority, Reference { key: "ca", is_plural: true })
    == ["certificate authorities", "certificate authorities (CAs)", "CAs"]
  expect in_every_form(authority, Reference { key: "ca", is_possessive: true })
    == ["certificate authority's", "certificate authority's (CA's)", "CA's"]
  expect in_every_form(authority, Reference { key: "ca", is_plural: true, is_possessive: true })
    == ["certificate authorities'", "certificate authorities' (CAs')", "CAs'"]
}

test "a term's own plurals replace the regular ones" {
  term = Term {
    key: "df",
    short: "df",
    long: "degree of freedom",
    short_plural: "df",
    long_plural: "degrees of freedom",
  }

  expect in_every_form(term, Reference { key: "df", is_plural: true, capitals: :sentence })
    == ["Degrees of freedom", "Degrees of freedom (df)", "df"]
}

test "a name that is its own plural takes a bare apostrophe" {
  term = Term { key: "un", short: "UN", long: "United Nations", long_plural: "United Nations" }
  expect render("[[un possessive]]", [term], Options { min_uses: 1, apostrophe: "’" }).text
    == "United Nations’ (UN’s)"
}

test "the options set the apostrophe" {
  possessive: Piece = :reference(Reference { key: "ca", is_possessive: true })
  expect render_pieces([possessive], [authority], Options { min_uses: 1, apostrophe: "’" }).text
    == "certificate authority’s (CA’s)"
}

test "a plural that can't be worked out is refused, even where only the short form is written" {
  term = Term { key: "ca", short: "CoA", long: "certificate of authenticity" }
  expect render_pieces(
    [mention, :reference(Reference { key: "ca", is_plural: true })],
    [term],
  ) fails Error { at: :piece(1), problem: :needs_long_plural("ca") }
}

const point_of_sale = Term { key: "pos", short: "POS", long: "point of sale" }

const index = Term {
  key: "ix",
  short: "ix.",
  long: "index",
  short_plural: "ixx.",
  long_plural: "indices",
  min_uses: 1,
}

fn plural_of(long: Str) -> Text? {
  text_of("[[x plural]]", rnas + [term("x", long), point_of_sale, index]) catch error {
    expect error == Error { at: :line(1), problem: :needs_long_plural("x") }
    return none
  }
}

test plural_of {
  "modified [[mrna]]"                       => "modified messenger ribonucleic acids"
  "[[ix]]"                                  => "indices"
  "joint [[ix plural]]"                     => "joint indices"
  "body [[ix]][[#verbatim]][[/verbatim]]"   => "body indices"
  "[[ix]] entry"                            => "index entries"
  "[[ix plural]] box"                       => "indices boxes"
  "[[pos]] terminal"                        => "point of sale terminals"
  "[[ix]]-of-sale terminal"                 => "index-of-sale terminals"
  "retail [[pos]]"                          => none
  "people living with [[rna]]"              => none
  "[[rna]] of yeast"                        => none
  "[[ix]]-of-[[ix]]"                        => none
  "[[#verbatim]]point of[[/verbatim]] sale" => none
}

test "a term's own long plural has its own references" {
  x = Term { ..term("x", "[[ix]] of [[rna]]"), long_plural: "[[ix plural]] of [[trna]]" }
  expect text_of("[[x plural]]", rnas + [x, index]) == "indices of transfer ribonucleic acid"
  expect text_of("[[ix]], [[x plural]]", rnas + [x, index])
    == "index (ix.), ixx. of transfer ribonucleic acid"
}

test "a possessive follows the whole phrase" {
  expect text_of("[[mrna possessive]], [[trna plural possessive]]", rnas)
    == "messenger ribonucleic acid's, transfer ribonucleic acids'"
  expect text_of("[[rna]] [[rna]], [[mrna possessive upper]], [[trna plural possessive]]", rnas)
    == "ribonucleic acid (RNA) RNA, MESSENGER RNA'S, transfer RNAs'"
}

test "a long form is its own plural only if its own long plural says so" {
  un = Term { ..term("un", "United Nations"), long_plural: "United Nations" }
  reformed = term("x", "reformed [[un]]")
  expect text_of("[[x possessive]]", rnas + [un, reformed]) == "reformed United Nations's"
  expect text_of("[[x possessive]]", rnas + [un, Term { ..reformed, long_plural: reformed.long }])
    == "reformed United Nations'"
}
