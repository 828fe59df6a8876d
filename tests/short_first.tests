// Terms whose explanations put the short form first.

import abbreviations { Entry, Error, Term, Written, render }
import ./helpers { refusal, text_of }

const led = Term {
  key: "led",
  short: "LED",
  long: "light-emitting diode",
  short_article: "an",
  long_article: "a",
  short_first: true,
}

const dna = Term { key: "dna", short: "DNA", long: "deoxyribonucleic acid", short_first: true }

const terms: List<Term> = [
  led,
  dna,
  Term { key: "cdna", short: "cDNA", long: "complementary [[dna]]", short_first: true },
  Term { key: "ca", short: "CA", long: "certificate authority" },
]

// Like `led`, but explained at its first use.
fn term(key: Str, short: Str, long: Str) -> Term { Term { ..led, key, short, long, min_uses: 1 } }

test "with `short_first`, an explanation is the short form and then the long one" {
  rendered = render("[[led]], [[ca]], [[led]], [[ca]]", terms)
  expect rendered.text == "LED (light-emitting diode), certificate authority (CA), LED, CA"
  expect rendered.references[0]
    == Written { key: "led", form: :explained, text: "LED (light-emitting diode)" }
  expect rendered.glossary == [
    Entry { key: "ca", short: "CA", long: "certificate authority" },
    Entry { key: "led", short: "LED", long: "light-emitting diode" },
  ]
}

test "`capital` leaves alone a long form that follows its short form" {
  rendered = render("[[dna capital]] decays.", terms)
  expect rendered.text == "Deoxyribonucleic acid decays." and rendered.glossary.is_empty()
  expect text_of("[[dna capital]] decays into shorter [[dna]].", terms)
    == "DNA (deoxyribonucleic acid) decays into shorter DNA."
  expect text_of("[[cdna capital]], [[cdna]]", terms)
    == "cDNA (complementary deoxyribonucleic acid), cDNA"
}

test "a short form that comes first takes its own article" {
  expect text_of("[[led article capital]] lit [[led article]].", terms)
    == "An LED (light-emitting diode) lit an LED."
  expect text_of("[[led article capital]] lit up.", terms) == "A light-emitting diode lit up."
}

test "a plural or a possessive applies to both halves with `short_first` too" {
  expect text_of("[[led plural possessive]] cost, per [[led]]", terms)
    == "LEDs' (light-emitting diodes') cost, per LED"
}

test "`title` and `upper` apply to the article and to a long form in brackets" {
  markup = "[[#heading]][[led article title]] or [[led plural]][[/heading]]: "
    + "[[led possessive upper]], [[led]]"
  expect text_of(markup, terms)
    == "An LED (Light-Emitting Diode) or LEDs: LED's (LIGHT-EMITTING DIODE'S), LED"
}

test "README.md's examples of `short_first` come out as shown" {
  (reference, explanation) = each(
    ("[[led]]", "LED (light-emitting diode)"),
    ("[[led plural possessive]]", "LEDs' (light-emitting diodes')"),
    ("[[led article capital]]", "An LED (light-emitting diode)"),
    ("[[led article title]]", "An LED (Light-Emitting Diode)"),
  )
  expect text_of("{reference}, [[led]]", terms) == "{explanation}, LED"
}

test "a long form in brackets takes its capitals as if it stood by itself" {
  expect text_of("[[x article title]]", terms + [term("x", "ivt", "in vitro add-on")])
    == "An ivt (In Vitro Add-On)"

  greek = Term { ..term("x", "gd", "γδ t cell"), short_article: "ένα" }
  expect text_of("[[x article upper]]", terms + [greek]) == "ΈΝΑ gd (γδ T CELL)"
}

test "inner references are short or spelled out in brackets as in any long form" {
  expect text_of("[[dna]], [[cdna upper]], [[cdna]]", terms)
    == "DNA (deoxyribonucleic acid), cDNA (COMPLEMENTARY DNA), cDNA"

  rendered = render("[[cdna]], [[dna]], [[cdna]]", terms)
  expect rendered.text == "cDNA (complementary deoxyribonucleic acid), deoxyribonucleic acid, cDNA"
  expect rendered.glossary.map(entry => entry.key) == ["cdna"]
}

test "a reference that begins a long form in brackets brings no article, but needs one" {
  lamp = Term { ..term("x", "LL", "[[led]] lamp"), short_article: "one" }
  expect text_of("[[x article capital]]", terms + [lamp]) == "One LL (light-emitting diode lamp)"
  expect refusal("[[x article]]", terms + [term("x", "DP", "[[dna]] probe")])
    == Error { at: :line(1), problem: :needs_articles("dna") }
}

test "with `short_first`, an article is refused on a plural, or if the long form has none" {
  expect refusal("[[led plural article]], [[led]]", terms)
    == Error { at: :line(1), problem: :article_on_plural }
  expect refusal("[[x article]]", terms + [Term { ..term("x", "X", "ex"), long_article: none }])
    == Error { at: :line(1), problem: :needs_articles("x") }
}

const with_parentheses: List<Term> = [
  term("pvc", "PVC", "poly(vinyl chloride)"),
  term("fx", "f(x)", "function of x"),
  term("pipe", "PP", "[[pvc]] pipe"),
  term("graph", "G", "[[fx]] graph"),
  Term { ..term("key", "K", "key"), long_plural: "key(s)" },
]

fn brackets_in(markup: Str) -> Text { text_of(markup, terms + with_parentheses) }

// The added parentheses are never inside others, or around those of the long form as it's written.
test brackets_in {
  "([[led]], [[led]])" => "(LED [light-emitting diode], LED)"
  "[[pvc]]"            => "PVC [poly(vinyl chloride)]"
  "[[fx]]"             => "f(x) (function of x)"
  "[[pipe]]"           => "PP [poly(vinyl chloride) pipe]"
  "[[pvc]], [[pipe]]"  => "PVC [poly(vinyl chloride)], PP (PVC pipe)"
  "[[graph]]"          => "G (function of x graph)"
  "[[fx]], [[graph]]"  => "f(x) (function of x), G [f(x) graph]"
  "[[key]]"            => "K (key)"
  "[[key plural]]"     => "Ks [key(s)]"
}
