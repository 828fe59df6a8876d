// Draws random documents, as pieces.

import abbreviations { Capitals, Piece, Reference, Region, Term }
import random
import ./samples { Sample, samples }

const phrases: List<Text> = [
  "(",
  "(",
  ")",
  ")",
  "((",
  "))",
  ") (",
  "()",
  " a  b\t",
  "e\u{301}\r\n\n ",
  "]] ",
  "",
]

// None of these ends a verbatim region.
const tags_as_text: List<Text> = [
  "", "[[ca]]", "[[", "[[/verbatim", "[/verbatim]]", "[[/ verbatim]]", "[[/verbatim x]]",
]

pub fn pick<T: Copy>(edit rng: random.Rng, choices: [T]) -> T { choices[rng.below(choices.size)] }

fn random_reference(edit rng: random.Rng, term: Term) -> Reference {
  is_plural = rng.below(3) == 0
  Reference {
    key: term.key,
    is_plural,
    is_possessive: rng.below(3) == 0,
    has_article: not is_plural and term.long_article is not none and rng.below(2) == 0,
    capitals: pick(edit rng, Capitals.all),
  }
}

fn random_pieces(edit rng: random.Rng, terms: [Term], depth: Int) -> List<Piece> {
  var pieces = List<Piece>()
  for _ in 0..rng.below(if depth == 0 { 24 } else { 10 }) {
    match rng.below(10) {
      0..=1 if depth < 4 => {
        region = pick(edit rng, Region.all)
        pieces.push(:begin(region))
        pieces.append(random_pieces(edit rng, terms, depth + 1))
        pieces.push(:end(region))
      }
      2..=4 => pieces.push(:text(pick(edit rng, phrases)))
      5 => pieces.push(:verbatim(pick(edit rng, phrases) + pick(edit rng, tags_as_text)))
      else => {
        term = pick(edit rng, terms)
        pieces.push(:reference(random_reference(edit rng, term)))
      }
    }
  }

  pieces
}

// A document keeps to a few terms, so that they repeat.
pub fn random_document(edit rng: random.Rng, choices: [Sample] = samples) -> List<Piece> {
  terms = List.filled_by(3, _ => pick(edit rng, choices).term)
  random_pieces(edit rng, terms, 0)
}

const spacing: List<Text> = ["\n", "\n", "\n", "\r\n", " ", " ", "\t", "\r", "\u{a0}", "a"]

fn random_spacing(edit rng: random.Rng) -> Text {
  List.filled_by(rng.below(4), _ => pick(edit rng, spacing)).join("")
}

// A document that's mostly marks and the white space around them.
pub fn random_layout(edit rng: random.Rng) -> List<Piece> {
  var pieces = List<Piece>(), open = List<Region>()
  for _ in 0..rng.below(12) {
    match rng.below(8) {
      0..=1 => {
        region = pick(edit rng, Region.all)
        open.push(region)
        pieces.push(:begin(region))
      }
      2 if open.last() is some(region) => {
        pieces.push(:end(region))
        _ = open.pop()
      }
      3 => pieces.push(
        :verbatim(random_spacing(edit rng) + pick(edit rng, ["", "", "[[/heading]]"]))
      )
      4 if rng.below(3) == 0 => pieces.push(:reference(Reference { key: "ca" }))
      else => pieces.push(:text(random_spacing(edit rng)))
    }
  }

  for region in reverse open {
    pieces.extend([Piece.end(region), :text(random_spacing(edit rng))])
  }

  pieces
}
