// The examples that README.md gives under "Limits".

import abbreviations { Options, Term, render }
import ./helpers { rna, term, text_of }

fn text_for(markup: Str, long: Str) -> Text { text_of(markup, [term("t", long)]) }

test text_for {
  "T is [[t]], [[t]]", "time"              => "T is time (T), T"
  "([[t]], [[t]])", "poly(vinyl chloride)" => "(poly(vinyl chloride) [T], T)"
  "(see a) [[t]], [[t]])", "time"          => "(see a) time (T), T)"
  "(\n\n[[t]], [[t]]\n\na)", "time"        => "(\n\ntime [T], T\n\na)"
  "（[[t]], [[t]]）", "time"               => "（time (T), T）"
  "[[t capital]]", "'t Hooft"              => "'T Hooft"
  "[[t upper]]", "b2b sales"               => "b2b SALES"
  "[[t capital]]", "« big data »"          => "« big data »"
  "[[t upper]]", "rock &amp; roll"         => "ROCK &AMP; ROLL"
  "[[t capital]]", "<i>in vitro</i>"       => "<i>in vitro</i>"
  "[[t plural]]", "epoch"                  => "epoches"
  "[[t plural]]", "attorney general"       => "attorney generals"
  "[[t capital]]", "γδ"                    => "Γδ"
  "[[t title]]", "input/output"            => "Input/output"
  "[[t title]]", "κύτταρο T"               => "κύτταρο T"
}

test "a long form can repeat its short form by way of a deeper reference" {
  terms = [
    Term { key: "hiv", short: "HIV", long: "virus" },
    Term { key: "t", short: "HT", long: "[[hiv]] test" },
    Term { key: "x", short: "HIV test", long: "[[t]]", min_uses: 1 },
  ]
  expect render("[[hiv]], [[x]]", terms).text == "virus (HIV), HIV test (HIV test)"
}

test "a letter with a stroke sorts after Z" {
  terms = ["Ø", "Ł", "Z"].map(short => Term { key: short, short, long: "term" })
  rendered = render("[[Ø]] [[Ł]] [[Z]]", terms, Options { min_uses: 1 })
  expect rendered.glossary.map(entry => entry.short) == ["Z", "Ø", "Ł"]
}

test "a zero-width space or a byte order mark isn't white space" {
  invisible = each("\u{200b}", "\u{feff}")
  long = "{invisible} time {invisible}"
  expect text_for("[[t]]", long) == long
}

test "a plural that nobody asks for takes a short form, unless the term gives its own" {
  carbon = term("c", "carbon")
  caesium = Term { key: "cs", short: "Cs", long: "caesium" }
  markup = "[[c]], [[c]], [[cs]], [[cs]]"
  expect text_of(markup, [carbon, caesium]) == "carbon (C), C, caesium, caesium"
  expect text_of(markup, [Term { ..carbon, short_plural: "C" }, caesium])
    == "carbon (C), C, caesium (Cs), Cs"
}

// The glossary's short forms, for a document that uses each of these twice.
fn listed(shorts: [Text]) -> List<Text> {
  terms = shorts.map(short => Term { key: short, short, long: "term" })
  markup = shorts.map(key => "[[{key}]] [[{key}]] ").join("")
  render(markup, terms).glossary.map(entry => entry.short)
}

test "short forms don't clash if one has a hyphen and the other an en dash" {
  expect listed(["GC-MS", "GC–MS"]) == ["GC-MS", "GC–MS"]
}

test "a byte order mark changes the glossary's order" {
  expect listed(["\u{feff}API", "TLS"]) == ["TLS", "\u{feff}API"]
}

test "an inner short form can leave the wrong capital, possessive or article" {
  terms = [
    rna,
    Term { ..rna, key: "mi", short: "miRNA", long: "micro[[rna]]" },
    Term { ..rna, key: "s", short: "sRNA", long: "small [[rna plural]]" },
    Term { ..rna, key: "w", short: "RWM", long: "“[[rna]] world” model" },
  ]
  expect text_of("[[rna]]. [[mi capital]], [[s possessive]], [[w article]]", terms)
    == "ribonucleic acid (RNA). microRNA, small RNAs's, a “RNA world” model"
}

test "a minor word that begins a long form gets no capital after an article" {
  unit = Term { ..term("t", "on-board unit"), short_article: "an", long_article: "an" }
  expect text_of("[[t article title]]", [unit]) == "An on-Board Unit"
}

test "square brackets can make a Markdown link" {
  expect text_of("(see [[rna]](s)), [[rna]]", [rna]) == "(see ribonucleic acid [RNA](s)), RNA"
}
