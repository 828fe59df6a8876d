// Writes pieces as text with tags.

import abbreviations { Piece }
import random
import ./generators { pick }

// Any tag may have space inside its brackets.
fn as_tag(edit rng: random.Rng, content: Str) -> Text {
  spaces: List<Text> = ["", "", " ", "\t ", "\r\n"]
  "[[{pick(edit rng, spaces)}{content}{pick(edit rng, spaces)}]]"
}

pub fn as_markup(edit rng: random.Rng, piece: Piece) -> Text {
  match piece {
    :text(words) => words
    :verbatim(words) => as_tag(edit rng, "#verbatim") + words + as_tag(edit rng, "/verbatim")
    :begin(region) => as_tag(edit rng, "#{region.name}")
    :end(region) => as_tag(edit rng, "/{region.name}")
    :reference(reference) => {
      var tag = reference.key + ["", " capital", " title", " upper"][Int(reference.capitals)]
      if reference.is_plural { tag += " plural" }
      if reference.is_possessive { tag += " possessive" }
      if reference.has_article { tag += " article" }
      as_tag(edit rng, tag)
    }
  }
}
