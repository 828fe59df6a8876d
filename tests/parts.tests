// Which term keeps a short form, between the unmarked text and the marked parts.

import abbreviations { Term }
import ./helpers { glossary_keys, text_of }

// `pcs` is spelled like the plural of `pc`, and `pcses` like the plural of `pcs`.
const terms: List<Term> = [
  Term { key: "pc", short: "PC", long: "principal component" },
  Term { key: "ptc", short: "PC", long: "phosphatidylcholine" },
  Term { key: "pcs", short: "PCs", long: "pieces", short_plural: "PCses" },
  Term { key: "pcses", short: "PCses", long: "processes" },
]

fn standalone(markup: Str) -> Text { "[[#standalone]]{markup}[[/standalone]]" }

test "a caption doesn't give the main text's abbreviation a second meaning" {
  caption = standalone("Figure 1. [[ptc capital]] levels; [[ptc]] is red.")
  markup = "Each [[pc]] was kept. {caption} The first [[pc]] is largest."
  expect text_of(markup, terms)
    == "Each principal component (PC) was kept. "
      + "Figure 1. Phosphatidylcholine levels; phosphatidylcholine is red. The first PC is largest."
  expect glossary_keys(markup, terms) == ["pc"]
}

test "the unmarked text's term keeps its short form in an earlier part that uses another more" {
  markup = standalone("[[ptc]], [[ptc]], [[ptc]]; [[pc]], [[pc]].") + " [[pc]], [[pc]]."
  expect text_of(markup, terms)
    == "phosphatidylcholine, phosphatidylcholine, phosphatidylcholine; "
      + "principal component (PC), PC. principal component (PC), PC."
  expect glossary_keys(markup, terms) == ["pc"]
}

test "marked parts may differ over a short form that the unmarked text doesn't use" {
  markup = ["One [[pc]].", standalone("[[ptc]], [[ptc]]."), standalone("[[pc]], [[pc]].")].join(" ")
  expect text_of(markup, terms)
    == "One principal component. phosphatidylcholine (PC), PC. principal component (PC), PC."
  expect glossary_keys(markup, terms) == ["ptc", "pc"]
}

test "an abbreviation in an unmarked heading or footnote keeps its meaning too" {
  aside = each("heading", "footnote")
  expect text_of("[[#{aside}]][[pc]], [[pc]]; {standalone("[[ptc]], [[ptc]]")}[[/{aside}]]", terms)
    == "principal component (PC), PC; phosphatidylcholine, phosphatidylcholine"
}

test "a term that gives way to the unmarked text doesn't compete with a third" {
  caption = standalone("[[pcs]], [[pcs]], [[pcs]]; [[pcses]], [[pcses]].")
  expect text_of("[[pc]], [[pc]]. {caption}", terms)
    == "principal component (PC), PC. pieces, pieces, pieces; processes (PCses), PCses."
}

test "a term that lost in the unmarked text keeps nothing from a marked part" {
  caption = standalone("[[pcses]], [[pcses]].")
  expect text_of("[[pc]], [[pc]]; [[pcs]], [[pcs]]. {caption}", terms)
    == "principal component (PC), PC; pieces, pieces. processes (PCses), PCses."
}
