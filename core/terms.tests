const authority = Term { key: "ca", short: "CA", long: "certificate authority" }

fn in_every_form(term: Term, reference: Reference) -> List<Text> {
  Form.all.map(form => write(term, reference, form, false, "'"))
}

test "a plural or a possessive applies to both halves of an explanation" {
  expect in_every_form(authority, Reference { key: "ca" })
    == ["certificate authority", "certificate authority (CA)", "CA"]
  expect in_every_form(authority, Reference { key: "ca", is_plural: true })
    == ["certificate authorities", "certificate authorities (CAs)", "CAs"]
  expect in_every_form(authority, Reference { key: "ca", is_possessive: true })
    == ["certificate authority's", "certificate authority's (CA's)", "CA's"]
  expect in_every_form(authority, Reference { key: "ca", is_plural: true, is_possessive: true })
    == ["certificate authorities'", "certificate authorities' (CAs')", "CAs'"]
}

test "capitals leave the short form alone" {
  term = Term { key: "mirna", short: "miRNA", long: "micro RNA" }
  expect in_every_form(term, Reference { key: "mirna", is_possessive: true, capitals: :upper })
    == ["MICRO RNA'S", "MICRO RNA'S (miRNA's)", "miRNA's"]
}

test "a lone Greek letter keeps its case, wherever it is and whatever is asked for" {
  symbol = each("α", "ω", "ϵ", "α\u{302}", "\u{b5}")
  reference = Reference {
    key: "ca",
    is_plural: each(false, true),
    is_possessive: each(false, true),
    capitals: each(Capitals.all),
  }

  for before in ["", "5", "(", "factor ", "x", "β,"] {
    for after in ["", "2", ")", "-blocker", "B", "m", ",β"] {
      term = Term { ..authority, long: before + symbol + after }
      expect write(term, reference, :long, false, "'").contains(symbol)
    }
  }
}

table Fragment | text: Str {
  gamma        | "γ"
  delta        | "δ"
  final_sigma  | "ς"
  omega        | "Ω"
  accented     | "ά"
  combining    | "α\u{345}"
  micro        | "\u{b5}"
  latin        | "x"
  cyrillic     | "ж"
  digit        | "2"
  space        | " "
  hyphen       | "-"
  parenthesis  | "("
  number_sign  | "\u{600}"  // This makes one grapheme with the letter after it.
}

fn greek_letters(text: Str) -> List<Char> {
  text.char_list().filter(c => c is '\u{370}'..='\u{3ff}' | '\u{b5}')
}

test "no Greek letter changes case in a long form that has a letter from A to Z" (
  before: List<Fragment>,
  after: List<Fragment>,
  is_plural: Bool,
  is_possessive: Bool,
) {
  for latin in ["a", "z", "A", "Z"] {
    long = before.map(each => each.text).join("") + latin + after.map(each => each.text).join("")
    for capitals in Capitals.all {
      reference = Reference { key: "ca", is_plural, is_possessive, capitals }
      for text in in_every_form(Term { ..authority, long }, reference)[..2] {
        expect greek_letters(text) == greek_letters(long)
      }
    }
  }
}

test "its other letters still take capitals, and so does a Greek article" {
  term = Term { ..authority, long: "γδ жé cell", short_article: "ένα", long_article: "ένα" }
  expect in_every_form(term, Reference { key: "ca", has_article: true, capitals: :title })
    == ["Ένα γδ Жé Cell", "Ένα γδ Жé Cell (CA)", "Ένα CA"]
  expect in_every_form(term, Reference { key: "ca", has_article: true, capitals: :upper })
    == ["ΈΝΑ γδ ЖÉ CELL", "ΈΝΑ γδ ЖÉ CELL (CA)", "ΈΝΑ CA"]
}

test "only the long form's own letters from A to Z count" {
  term = Term { ..authority, long: "άλφα é", short_article: "a", long_article: "an" }
  (reference, expected) = each(
    (Reference { key: "ca" }, "ΆΛΦΑ É"),
    (Reference { key: "ca", has_article: true }, "AN ΆΛΦΑ É"),
    (Reference { key: "ca", is_plural: true }, "ΆΛΦΑ ÉS"),
    (Reference { key: "ca", is_possessive: true }, "ΆΛΦΑ É'S"),
  )
  expect write(term, Reference { ..reference, capitals: :upper }, :long, false, "'") == expected
}

test "a Greek word takes capitals like any other" {
  term = Term { ..authority, long: "α\u{301}λφα και ωμέγα" }
  expect write(term, Reference { key: "ca", capitals: :title }, :long, false, "'")
    == "Α\u{301}λφα Και Ωμέγα"
  expect write(term, Reference { key: "ca", capitals: :upper }, :long, false, "'")
    == "Α\u{301}ΛΦΑ ΚΑΙ ΩΜΈΓΑ"
}

test "a term's own plurals replace the regular ones" {
  term = Term {
    key: "df",
    short: "df",
    long: "degree of freedom",
    short_plural: "df",
    long_plural: "degrees of freedom",
  }

  expect in_every_form(term, Reference { key: "df", is_plural: true, capitals: :sentence })
    == ["Degrees of freedom", "Degrees of freedom (df)", "df"]
}

test "a name that is its own plural takes a bare apostrophe" {
  term = Term { key: "un", short: "UN", long: "United Nations", long_plural: "United Nations" }
  expect write(term, Reference { key: "un", is_possessive: true }, :explained, false, "’")
    == "United Nations’ (UN’s)"
}

test "a blank field is noticed" {
  expect not has_blank(authority)
  expect has_blank(Term { ..authority, key: "" })
  expect has_blank(Term { ..authority, short: "\u{a0}" })
  expect has_blank(Term { ..authority, long_plural: " " })
}
