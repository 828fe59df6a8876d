// Which letters `capital`, `title` and `upper` reach. greek_letters.tests has the Greek ones.

import abbreviations { Capitals, Options, Piece, Reference, Term, render, render_pieces }
import unicode
import ./helpers { authority, in_every_form, rnas, term, text_of }
import ../core/capitals { Phrase, with_capitals }

// The long form with `capital`, `title` and `upper`, and a "|" between them.
fn with_each_request(long: Str) -> Text {
  terms = [Term { key: "t", short: "T", long, min_uses: 9 }]
  render("[[t capital]]|[[t title]]|[[t upper]]", terms).text
}

test "capitals find the first letter, and leave a word such as pH alone" {
  (long, expected) = each(
    (
      "poly(ADP-ribose) polymerase",
      "Poly(ADP-ribose) polymerase|Poly(ADP-Ribose) Polymerase|POLY(ADP-RIBOSE) POLYMERASE",
    ),
    (
      "\u{fb01}eld-effect transistor",
      "Field-effect transistor|Field-Effect Transistor|FIELD-EFFECT TRANSISTOR",
    ),
    ("'big data' platform", "'Big data' platform|'Big Data' Platform|'BIG DATA' PLATFORM"),
    ("«big data» platform", "«Big data» platform|«Big Data» Platform|«BIG DATA» PLATFORM"),
    ("pH meter", "pH meter|pH Meter|pH METER"),
    ("p53 mRNA level", "p53 mRNA level|p53 mRNA Level|p53 mRNA LEVEL"),
  )
  expect with_each_request(long) == expected
}

fn as_requested(long: Str, requests: Str) -> Text { text_of("[[t {requests}]]", [term("t", long)]) }

// What counts as the start of a word such as "pH" or "p53".
test as_requested {
  "p\u{ff15}\u{ff13} level", "capital" => "p\u{ff15}\u{ff13} level"
  "r² value", "capital"                => "R² value"
  "(pH) [pH] 5mM", "upper"             => "(pH) [PH] 5MM"
  "p53", "upper possessive"            => "p53'S"
}

// A word of each kind, with what it should become worked out by hand.
table Stem          | text: Str      | with_initial: Str | in_upper_case: Str {
  plain             | "data"         | "Data"            | "DATA"
  accented          | "e\u{301}cole" | "E\u{301}cole"    | "E\u{301}COLE"
  two_letters       | "\u{fb02}ux"   | "Flux"            | "FLUX"
  three_letters     | "\u{fb03}x"    | "Ffix"            | "FFIX"
  long_s            | "\u{fb05}op"   | "Stop"            | "STOP"
  armenian          | "\u{587}ս"     | "Եւս"             | "ԵՒՍ"
  inner_ligature    | "de\u{fb01}ne" | "De\u{fb01}ne"    | "DEFINE"
  own_capital       | "œdème"        | "Œdème"           | "ŒDÈME"
  dutch             | "\u{133}zer"   | "\u{132}zer"      | "\u{132}ZER"
  chemical          | "iron(III)"    | "Iron(III)"       | "IRON(III)"
  late_capital      | "poly(a)Tail"  | "Poly(a)Tail"     | "POLY(A)TAIL"
  early_capital     | "microRNA(s)"  | "microRNA(s)"     | "MICRORNA(S)"
  late_digit        | "ras2"         | "Ras2"            | "RAS2"
  leading_digit     | "3d"           | "3d"              | "3D"
  leading_capital   | "H2o"          | "H2o"             | "H2O"
  then_capital      | "mRNAs"        | "mRNAs"           | "mRNAs"
  then_digit        | "p53(a)"       | "p53(a)"          | "p53(a)"
  mark_then_capital | "e\u{301}Tat"  | "e\u{301}Tat"     | "e\u{301}Tat"
  cyrillic          | "мРНКаза"      | "мРНКаза"         | "мРНКаза"
}

table Opening     | text: Str {
  parenthesis     | "("
  emphasis        | "*"
  underscore      | "_"
  straight        | "'"
  low             | "„"
  guillemet       | "»"
  ornament        | "\u{275d}"
  question        | "¿"
  exclamation     | "¡"
  soft_hyphen     | "\u{ad}"
  direction       | "\u{2067}"
  byte_order_mark | "\u{feff}"
}

test "each word gets the same capitals, whatever opens it and wherever it stands" (
  first: (List<Opening>, Stem),
  others: List<(List<Opening>, Stem, Bool)>,
) {
  start = first.0.map(each => each.text).join("")
  var long = start + first.1.text, upper = start + first.1.in_upper_case
  var sentence = start + first.1.with_initial, title = start + first.1.with_initial
  for (openings, stem, has_hyphen) in others {
    gap = if has_hyphen { "-" } else { " " }
    before = gap + openings.map(each => each.text).join("")
    long += before + stem.text
    sentence += before + stem.text
    title += before + stem.with_initial
    upper += before + stem.in_upper_case
  }

  expect with_each_request(long) == "{sentence}|{title}|{upper}"
}

test "capitals pass over every quotation mark and invisible character that Unicode lists" {
  ranges = try unicode.property_ranges(each("Quotation_Mark", "Default_Ignorable_Code_Point"))
  for range in ranges.chunks(2) {
    for code in range[0]..=range[1] {
      c = try Char.of(u32(code))
      expect with_each_request("{c}ab {c}pH") == "{c}Ab {c}pH|{c}Ab {c}pH|{c}AB {c}pH"
    }
  }
}

test "capitals leave the short form alone" {
  term = Term { key: "mirna", short: "miRNA", long: "micro RNA" }
  expect in_every_form(term, Reference { key: "mirna", is_possessive: true, capitals: :upper })
    == ["MICRO RNA'S", "MICRO RNA'S (miRNA's)", "miRNA's"]
}

test "capitals leave the apostrophe as it's given" {
  shouted: Piece = :reference(Reference { key: "ca", is_possessive: true, capitals: :upper })
  expect render_pieces([shouted], [authority], Options { apostrophe: "&rsquo;" }).text
    == "CERTIFICATE AUTHORITY&rsquo;S"
}

test "capitals cover the whole phrase, except an inner short form" {
  vaccine = Term { key: "vac", short: "MV", long: "[[mrna]] vaccine", min_uses: 9 }
  expect text_of("[[mrna]] [[mrna]]; [[vac capital]]; [[vac title]]", rnas + [vaccine])
    == "messenger ribonucleic acid (mRNA) mRNA; mRNA vaccine; mRNA Vaccine"

  freedom = Term { key: "df", short: "df", long: "degree of freedom", min_uses: 1 }
  added = [freedom, Term { ..term("x", "[[df]] for [[df]]"), min_uses: 9 }]
  expect text_of("[[x title]]; [[x capital]]; [[df]]; [[x title]]; [[x upper]]", rnas + added)
    == "Degree of Freedom for Degree of Freedom; Degree of freedom for degree of freedom; "
      + "degree of freedom (df); df for df; df FOR df"
}

// Unlike a long form, this text may be blank, and only its lone Greek letters are symbols.
fn capitalized(text: Str, capitals: Capitals) -> Text { with_capitals(Phrase { text }, capitals) }

test capitalized {
  "quality of service", :as_written   => "quality of service"
  "quality of service", :sentence     => "Quality of service"
  "quality of service", :title        => "Quality of Service"
  "quality of service", :upper        => "QUALITY OF SERVICE"
  "in-flight sign-on", :title         => "In-Flight Sign-On"
  "école normale", :sentence          => "École normale"
  "*in vitro* test", :sentence        => "*In vitro* test"
  "pH meter", :title                  => "pH Meter"
  "3d printer", :sentence             => "3d printer"
  "α-fetoprotein", :title             => "α-Fetoprotein"
  "α-fetoprotein", :upper             => "α-FETOPROTEIN"
  "β2-adrenergic receptor", :sentence => "β2-adrenergic receptor"
  "\u{b5}-opioid receptor", :title    => "\u{b5}-Opioid Receptor"
  "nuclear factor κB", :upper         => "NUCLEAR FACTOR κB"
  "", :title                          => ""
}

// The letters between "<" and ">" are a short form.
fn with_short_forms(sketch: Str, capitals: Capitals) -> Text {
  var phrase = "", is_in_short_form = List<Bool>(), is_inside = false
  for c in sketch.chars {
    if c is '<' | '>' {
      is_inside = c == '<'
    } else {
      phrase.push_char(c)
      is_in_short_form.grow_to(phrase.size, is_inside)
    }
  }

  with_capitals(Phrase { text: phrase, is_in_short_form }, capitals)
}

test with_short_forms {
  "<df> test", :sentence           => "df test"
  "<df> test", :title              => "df Test"
  "<df> test", :upper              => "df TEST"
  "“<df>” test", :title            => "“df” Test"
  "anti-<p-val sq> of use", :title => "Anti-p-val sq of Use"
  "pre<df>", :title                => "Predf"
  "pre<RNA> cap", :title           => "preRNA Cap"
  "ŉé–pré<mé>ase <x>y", :upper     => "ʼNÉ–PRÉméASE xY"
}

test "a no-break space and a dash end a word" {
  expect capitalized("vitamin\u{a0}D receptor", :sentence) == "Vitamin\u{a0}D receptor"
  expect capitalized("gas chromatography–mass spectrometry", :title)
    == "Gas Chromatography–Mass Spectrometry"
}

test "words get the same capitals whatever space or dash is between them" {
  gap = each(
    " ",
    "\t",
    "\n",
    "\u{a0}",
    "\u{2009}",
    "\u{202f}",
    "-",
    "\u{2010}",
    "\u{2011}",
    "–",
    "—",
  )
  phrase = ["rate", "of", "pH", "change"].join(gap)
  expect capitalized(phrase, :sentence) == ["Rate", "of", "pH", "change"].join(gap)
  expect capitalized(phrase, :title) == ["Rate", "of", "pH", "Change"].join(gap)
}

test "capitals change nothing but the case of letters" (phrase: Text, capitals: Capitals) {
  expect capitalized(phrase, :as_written) == phrase
  expect unicode.upper(capitalized(phrase, capitals)) == unicode.upper(phrase)
}
