// Wordings with characters that a reader can't see.

import abbreviations { Entry, Term, render }

test "the printed list has a space for a line break or a tab, and keeps direction marks" {
  ca = Term { key: "ca", short: "CA", long: "certificate\r\n  authority" }
  tls = Term { key: "tls", short: "TLS", long: "transport\tlayer \u{2067}security\u{2069}" }
  rendered = render("[[ca]], [[ca]], [[tls]], [[tls]]", [ca, tls])
  expect rendered.glossary_text()
    == "CA   certificate authority\nTLS  transport layer \u{2067}security\u{2069}\n"
  expect rendered.text == "{ca.long} (CA), CA, {tls.long} (TLS), TLS"
  expect rendered.glossary
    == [ca, tls].map(term => Entry { key: term.key, short: term.short, long: term.long })
}
