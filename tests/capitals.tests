// Which letters `capital`, `title` and `upper` reach.

import abbreviations { Term, render }
import unicode

// The long form with `capital`, `title` and `upper`, and a "|" between them.
fn with_each_request(long: Str) -> Text {
  terms = [Term { key: "t", short: "T", long, min_uses: 9 }]
  render("[[t capital]]|[[t title]]|[[t upper]]", terms).text
}

test "capitals find the first letter, and leave a word such as pH alone" {
  (long, expected) = each(
    (
      "poly(ADP-ribose) polymerase",
      "Poly(ADP-ribose) polymerase|Poly(ADP-Ribose) Polymerase|POLY(ADP-RIBOSE) POLYMERASE",
    ),
    (
      "\u{fb01}eld-effect transistor",
      "Field-effect transistor|Field-Effect Transistor|FIELD-EFFECT TRANSISTOR",
    ),
    ("'big data' platform", "'Big data' platform|'Big Data' Platform|'BIG DATA' PLATFORM"),
    ("«big data» platform", "«Big data» platform|«Big Data» Platform|«BIG DATA» PLATFORM"),
    ("pH meter", "pH meter|pH Meter|pH METER"),
    ("p53 mRNA level", "p53 mRNA level|p53 mRNA Level|p53 mRNA LEVEL"),
  )
  expect with_each_request(long) == expected
}

// A word of each kind, with what it should become worked out by hand.
table Stem          | text: Str      | with_initial: Str | in_upper_case: Str {
  plain             | "data"         | "Data"            | "DATA"
  accented          | "e\u{301}cole" | "E\u{301}cole"    | "E\u{301}COLE"
  two_letters       | "\u{fb02}ux"   | "Flux"            | "FLUX"
  three_letters     | "\u{fb03}x"    | "Ffix"            | "FFIX"
  long_s            | "\u{fb05}op"   | "Stop"            | "STOP"
  armenian          | "\u{587}ս"     | "Եւս"             | "ԵՒՍ"
  inner_ligature    | "de\u{fb01}ne" | "De\u{fb01}ne"    | "DEFINE"
  own_capital       | "œdème"        | "Œdème"           | "ŒDÈME"
  dutch             | "\u{133}zer"   | "\u{132}zer"      | "\u{132}ZER"
  chemical          | "iron(III)"    | "Iron(III)"       | "IRON(III)"
  late_capital      | "poly(a)Tail"  | "Poly(a)Tail"     | "POLY(A)TAIL"
  early_capital     | "microRNA(s)"  | "microRNA(s)"     | "MICRORNA(S)"
  late_digit        | "ras2"         | "Ras2"            | "RAS2"
  leading_digit     | "3d"           | "3d"              | "3D"
  leading_capital   | "H2o"          | "H2o"             | "H2O"
  then_capital      | "mRNAs"        | "mRNAs"           | "mRNAs"
  then_digit        | "p53(a)"       | "p53(a)"          | "p53(a)"
  mark_then_capital | "e\u{301}Tat"  | "e\u{301}Tat"     | "e\u{301}Tat"
  cyrillic          | "мРНКаза"      | "мРНКаза"         | "мРНКаза"
}

table Opening     | text: Str {
  parenthesis     | "("
  emphasis        | "*"
  underscore      | "_"
  straight        | "'"
  low             | "„"
  guillemet       | "»"
  ornament        | "\u{275d}"
  question        | "¿"
  exclamation     | "¡"
  soft_hyphen     | "\u{ad}"
  direction       | "\u{2067}"
  byte_order_mark | "\u{feff}"
}

test "each word gets the same capitals, whatever opens it and wherever it stands" (
  first: (List<Opening>, Stem),
  others: List<(List<Opening>, Stem, Bool)>,
) {
  start = first.0.map(each => each.text).join("")
  var long = start + first.1.text, upper = start + first.1.in_upper_case
  var sentence = start + first.1.with_initial, title = start + first.1.with_initial
  for (openings, stem, has_hyphen) in others {
    gap = if has_hyphen { "-" } else { " " }
    before = gap + openings.map(each => each.text).join("")
    long += before + stem.text
    sentence += before + stem.text
    title += before + stem.with_initial
    upper += before + stem.in_upper_case
  }

  expect with_each_request(long) == "{sentence}|{title}|{upper}"
}

test "capitals pass over every quotation mark and invisible character that Unicode lists" {
  ranges = try unicode.property_ranges(each("Quotation_Mark", "Default_Ignorable_Code_Point"))
  for range in ranges.chunks(2) {
    for code in range[0]..=range[1] {
      c = try Char.of(u32(code))
      expect with_each_request("{c}ab {c}pH") == "{c}Ab {c}pH|{c}Ab {c}pH|{c}AB {c}pH"
    }
  }
}
