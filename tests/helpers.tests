// Calls and terms that several files of tests use.

import abbreviations { Error, Piece, Reference, Term, render, render_pieces }

pub fn text_of(markup: Str, terms: [Term]) -> Text { render(markup, terms).text }

pub fn glossary_keys(markup: Str, terms: [Term]) -> List<Text> {
  render(markup, terms).glossary.map(entry => entry.key)
}

// Returns none if the markup and the terms are accepted.
pub fn refusal(markup: Str, terms: [Term]) -> Error? {
  _ = render(markup, terms) catch error { return error }
  none
}

// A term whose short form is its key in capitals.
pub fn term(key: Str, long: Str) -> Term { Term { key, short: key.upper_ascii(), long } }

pub const authority = Term { key: "ca", short: "CA", long: "certificate authority" }

// A plain reference to `authority`.
pub const mention: Piece = :reference(Reference { key: "ca" })

pub const rna = Term {
  key: "rna",
  short: "RNA",
  long: "ribonucleic acid",
  short_article: "an",
  long_article: "a",
}

// `rna`, and two terms that are built on it.
pub const rnas: List<Term> = [
  rna,
  Term { key: "mrna", short: "mRNA", long: "messenger [[rna]]" },
  Term { key: "trna", short: "tRNA", long: "transfer [[rna]]" },
]

// Like `term`, but each of its articles says whose it is, and which form it's for.
pub fn with_articles(key: Str, long: Str) -> Term {
  Term { ..term(key, long), short_article: "short_{key}", long_article: "long_{key}" }
}

// What the reference becomes where it's spelled out, where it's explained and where it's short.
// By default, one use is too few to explain a term, and two are enough.
pub fn in_every_form(named: Term, reference: Reference) -> List<Text> {
  piece: Piece = :reference(reference)
  spelled_out = render_pieces([piece], [named]).references
  abbreviated = render_pieces([piece, piece], [named]).references
  (spelled_out + abbreviated).map(written => written.text)
}
