// Compares all that the package returns with the slow model in model/, on random documents
// that have every kind of piece and request, and parentheses in any arrangement.

import abbreviations { Options, Rendered }
import random
import ./model/generators { pick, random_document }
import ./model/lines { text_from_tags }
import ./model/rendering { model }
import ./model/samples { Sample, all_samples, nested_samples, samples }
import ./model/tag_writer { as_markup }

// Each document is rendered both as pieces and as tags.
fn compare_with_model(seed: u32, choices: [Sample], short_first: [Text] = []) {
  var rng = random.new(seed)
  for _ in 0..5 {
    pieces = random_document(edit rng, choices)
    options = Options { min_uses: 1 + rng.below(3), apostrophe: pick(edit rng, ["'", "’"]) }

    // Neither the order of the terms nor an exact repeat should matter.
    var terms = choices.map(sample => sample.term) + [pick(edit rng, choices).term]
    rng.shuffle(edit terms)
    for edit term in terms { term.short_first = short_first.has(term.key) }

    expected = model(pieces, short_first, options)
    expect abbreviations.render_pieces(pieces, terms, options) == expected
    markup = pieces.map(piece => as_markup(edit rng, piece)).join("")
    expect abbreviations.render(markup, terms, options)
      == Rendered { ..expected, text: text_from_tags(pieces, expected.references) }
  }
}

test "terms without tags get the model's text, glossary and references" (seed: u32) {
  compare_with_model(seed, samples)
}

test "terms whose long forms refer to one another agree with the model" (seed: u32) {
  compare_with_model(seed, nested_samples)
}

test "a mixture of terms with and without tags agrees with the model" (seed: u32) {
  compare_with_model(seed, all_samples)
}

test "terms agree with the model when some put their short forms first" (
  seed: u32,
  setting_seed: u32,
) {
  var rng = random.new(setting_seed)
  short_first = all_samples.map(sample => sample.term.key).filter(_ => rng.below(3) > 0)
  for choices in [samples, nested_samples] { compare_with_model(seed, choices, short_first) }
}
