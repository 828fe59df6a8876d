// Assembles two documents from the same sections. The sections don't change, but the place where
// each term is explained does.

import abbreviations { Term }

const terms: List<Term> = [
  Term { key: "who", short: "WHO", long: "World Health Organization" },
  Term { key: "rct", short: "RCT", long: "randomized controlled trial" },
  Term { key: "bmi", short: "BMI", long: "body mass index" },
  Term {
    key: "mri",
    short: "MRI",
    long: "magnetic resonance imaging",
    short_article: "an",
    long_article: "a",
  },
]

const summary = """
  [[#standalone]]
  Summary: we pooled nine [[rct plural]]. No [[rct]] alone settles the matter.
  [[/standalone]]
  """

const methods = """
  [[#heading]]# Choosing the [[rct plural title]][[/heading]]
  [[rct plural capital]] had to record [[bmi]] (by the [[who possessive]] method).
  Each patient had [[mri article]] scan.
  """

const results = """
  [[#heading]]# What [[mri title]] Showed[[/heading]]
  [[mri article capital]] scan found the lesion in every [[rct]].[[#footnote]]^[The [[who]] agrees.][[/footnote]]
  """

fn show(title: Str, sections: [Str]) {
  rendered = abbreviations.render(sections.join("\n\n"), terms)
  Console.print("=== {title}\n{rendered.text}\n\n# Abbreviations\n{rendered.glossary_text()}")
}

fn main() {
  show("The full report", [summary, methods, results])
  show("The results first, and no summary", [results, methods])
}
