// Which letters `capital`, `title` and `upper` reach.

import abbreviations { Term, render }

// The long form with `capital`, `title` and `upper`, and a "|" between them.
fn with_each_request(long: Str) -> Text {
  terms = [Term { key: "t", short: "T", long, min_uses: 9 }]
  render("[[t capital]]|[[t title]]|[[t upper]]", terms).text
}

test "capitals find the first letter, and leave a word such as pH alone" {
  (long, expected) = each(
    (
      "poly(ADP-ribose) polymerase",
      "Poly(ADP-ribose) polymerase|Poly(ADP-Ribose) Polymerase|POLY(ADP-RIBOSE) POLYMERASE",
    ),
    (
      "\u{fb01}eld-effect transistor",
      "Field-effect transistor|Field-Effect Transistor|FIELD-EFFECT TRANSISTOR",
    ),
    ("'big data' platform", "'Big data' platform|'Big Data' Platform|'BIG DATA' PLATFORM"),
    ("«big data» platform", "«Big data» platform|«Big Data» Platform|«BIG DATA» PLATFORM"),
    ("pH meter", "pH meter|pH Meter|pH METER"),
    ("p53 mRNA level", "p53 mRNA level|p53 mRNA Level|p53 mRNA LEVEL"),
  )
  expect with_each_request(long) == expected
}
