// Which Greek letters are symbols, and so keep their case whatever capitals are asked for.

import abbreviations { Capitals, Reference, Term, render }
import ./helpers { authority, in_every_form, rnas, term, text_of, with_articles }

test "capitals leave a Greek prefix alone, but not a long form that's all Greek" {
  greek = [
    Term { key: "gd", short: "GDT", long: "γδ T cell", min_uses: 9 },
    Term { key: "ao", short: "AO", long: "άλφα και ωμέγα" },
  ]
  expect render("[[gd capital]]; [[gd title]]; [[gd upper]]", greek).text
    == "γδ T cell; γδ T Cell; γδ T CELL"
  expect render("[[ao title]]", greek).text == "Άλφα Και Ωμέγα"
}

test "a lone Greek letter keeps its case, wherever it is and whatever is asked for" {
  symbol = each("α", "ω", "ϵ", "α\u{302}", "\u{b5}")
  reference = Reference {
    key: "ca",
    is_plural: each(false, true),
    is_possessive: each(false, true),
    capitals: each(Capitals.all),
  }

  for before in ["", "5", "(", "factor ", "x", "β,"] {
    for after in ["", "2", ")", "-blocker", "B", "m", ",β"] {
      term = Term { ..authority, long: before + symbol + after }
      expect in_every_form(term, reference)[0].contains(symbol)
    }
  }
}

table Fragment | text: Str {
  gamma        | "γ"
  delta        | "δ"
  final_sigma  | "ς"
  omega        | "Ω"
  accented     | "ά"
  combining    | "α\u{345}"
  micro        | "\u{b5}"
  latin        | "x"
  cyrillic     | "ж"
  digit        | "2"
  space        | " "
  hyphen       | "-"
  parenthesis  | "("
  number_sign  | "\u{600}"  // This makes one grapheme with the letter after it.
}

fn greek_letters(text: Str) -> List<Char> {
  text.char_list().filter(c => c is '\u{370}'..='\u{3ff}' | '\u{b5}')
}

test "no Greek letter changes case in a long form that has a letter from A to Z" (
  before: List<Fragment>,
  after: List<Fragment>,
  is_plural: Bool,
  is_possessive: Bool,
) {
  for latin in ["a", "z", "A", "Z"] {
    words = before.map(each => each.text).join("") + latin + after.map(each => each.text).join("")
    long = words.trim()  // A term with a space at either end is refused.
    for capitals in Capitals.all {
      reference = Reference { key: "ca", is_plural, is_possessive, capitals }
      for text in in_every_form(Term { ..authority, long }, reference)[..2] {
        expect greek_letters(text) == greek_letters(long)
      }
    }
  }
}

test "letters beside Greek symbols still take capitals, and so does a Greek article" {
  term = Term { ..authority, long: "γδ жé cell", short_article: "ένα", long_article: "ένα" }
  expect in_every_form(term, Reference { key: "ca", has_article: true, capitals: :title })
    == ["Ένα γδ Жé Cell", "Ένα γδ Жé Cell (CA)", "Ένα CA"]
  expect in_every_form(term, Reference { key: "ca", has_article: true, capitals: :upper })
    == ["ΈΝΑ γδ ЖÉ CELL", "ΈΝΑ γδ ЖÉ CELL (CA)", "ΈΝΑ CA"]
}

test "a letter from A to Z in an article or an ending doesn't make Greek letters symbols" {
  term = Term { ..authority, long: "άλφα é", short_article: "a", long_article: "an" }
  (reference, expected) = each(
    (Reference { key: "ca" }, "ΆΛΦΑ É"),
    (Reference { key: "ca", has_article: true }, "AN ΆΛΦΑ É"),
    (Reference { key: "ca", is_plural: true }, "ΆΛΦΑ ÉS"),
    (Reference { key: "ca", is_possessive: true }, "ΆΛΦΑ É'S"),
  )
  expect in_every_form(term, Reference { ..reference, capitals: :upper })[0] == expected
}

test "a Greek word takes capitals like any other" {
  term = Term { ..authority, long: "α\u{301}λφα και ωμέγα" }
  expect in_every_form(term, Reference { key: "ca", capitals: :title })[0]
    == "Α\u{301}λφα Και Ωμέγα"
  expect in_every_form(term, Reference { key: "ca", capitals: :upper })[0]
    == "Α\u{301}ΛΦΑ ΚΑΙ ΩΜΈΓΑ"
}

test "Greek letters go by the outer long form, fully spelled out" {
  greek = Term { key: "greek", short: "G", long: "άλφα", min_uses: 1 }
  latin = Term { key: "latin", short: "Λ", long: "cell", min_uses: 1 }
  added = [
    greek,
    latin,
    term("x", "γδ [[greek]]"),
    term("y", "γδ [[latin]]"),
    term("z", "[[greek]] t"),
  ]
  expect text_of("[[x upper]]; [[y upper]]; [[z upper]]", rnas + added)
    == "ΓΔ ΆΛΦΑ; γδ CELL; άλφα T"
  expect text_of("[[greek]] [[latin]]; [[x upper]]; [[y upper]]", rnas + added)
    == "άλφα (G) cell (Λ); ΓΔ G; γδ Λ"
}

test "a Greek article takes capitals in front of an inner reference" {
  greek = Term { ..term("greek", "γδ t"), short_article: "ένα", long_article: "ένα" }
  expect text_of("[[x article upper]]", rnas + [with_articles("x", "[[greek]] x"), greek])
    == "ΈΝΑ γδ T X"
}
