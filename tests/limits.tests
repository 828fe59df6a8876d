// The examples that README.md gives under "Limits".

import abbreviations { Options, Term, render }
import ./helpers { term, text_of }

fn text_for(markup: Str, long: Str) -> Text { text_of(markup, [term("t", long)]) }

test text_for {
  "T is [[t]], [[t]]", "time"              => "T is time (T), T"
  "([[t]], [[t]])", "poly(vinyl chloride)" => "(poly(vinyl chloride) [T], T)"
  "(see a) [[t]], [[t]])", "time"          => "(see a) time (T), T)"
  "(\n\n[[t]], [[t]]\n\na)", "time"        => "(\n\ntime [T], T\n\na)"
  "（[[t]], [[t]]）", "time"               => "（time (T), T）"
  "[[t capital]]", "'t Hooft"              => "'T Hooft"
  "[[t upper]]", "b2b sales"               => "b2b SALES"
  "[[t capital]]", "« big data »"          => "« big data »"
  "[[t upper]]", "rock &amp; roll"         => "ROCK &AMP; ROLL"
  "[[t capital]]", "<i>in vitro</i>"       => "<i>in vitro</i>"
  "[[t plural]]", "epoch"                  => "epoches"
  "[[t plural]]", "attorney general"       => "attorney generals"
  "[[t capital]]", "γδ"                    => "Γδ"
  "[[t title]]", "κύτταρο T"               => "κύτταρο T"
}

test "a long form can repeat its short form by way of a deeper reference" {
  terms = [
    Term { key: "hiv", short: "HIV", long: "virus" },
    Term { key: "t", short: "HT", long: "[[hiv]] test" },
    Term { key: "x", short: "HIV test", long: "[[t]]", min_uses: 1 },
  ]
  expect render("[[hiv]], [[x]]", terms).text == "virus (HIV), HIV test (HIV test)"
}

test "a letter with a stroke sorts after Z" {
  terms = ["Ø", "Ł", "Z"].map(short => Term { key: short, short, long: "term" })
  rendered = render("[[Ø]] [[Ł]] [[Z]]", terms, Options { min_uses: 1 })
  expect rendered.glossary.map(entry => entry.short) == ["Z", "Ø", "Ł"]
}

test "a zero-width space or a byte order mark isn't white space" {
  invisible = each("\u{200b}", "\u{feff}")
  long = "{invisible} time {invisible}"
  expect text_for("[[t]]", long) == long
}
