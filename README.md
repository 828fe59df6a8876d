# abbreviations
A Stet package for documents that are assembled from reusable sections. Authors write references such as `[[api]]`. The package counts them, spells out the rare terms, explains each frequent one at its first use, and lists the abbreviations that it used.

Add it to your project with `stet add PATH/TO/THIS/FOLDER docs/abbreviations`, and then:

```stet
import docs/abbreviations { Term }

fn main() {
  terms = [
    Term { key: "ca", short: "CA", long: "certificate authority" },
    Term { key: "tls", short: "TLS", long: "transport layer security" },
    Term { key: "dns", short: "DNS", long: "domain name system" },
  ]

  sections = [
    "[[#heading]]# [[ca plural title]][[/heading]]",
    "[[ca plural capital]] vouch for servers (in [[tls]]).",
    "In [[tls]], the [[ca possessive]] word outweighs the [[dns]].",
  ]

  rendered = abbreviations.render(sections.join("\n"), terms)
  Console.print("{rendered.text}\n\n{rendered.glossary_text()}")
}
```
```text
# Certificate Authorities
Certificate authorities (CAs) vouch for servers (in transport layer security [TLS]).
In TLS, the CA's word outweighs the domain name system.

CA   certificate authority
TLS  transport layer security
```

demo/main.stet is a longer example, which `stet run demo/main.stet` builds and runs.

## Tags
Everything but the tags is copied as it is, so the text can be Markdown, HTML, LaTeX or plain. Nothing is escaped for you.

| Tag | Meaning |
|-|-|
| `[[key]]` | A reference. Any of the words below may follow the key. |
| `plural`, `possessive` | "CAs", "CA's", or with both, "CAs'". |
| `capital`, `title`, `upper` | "Certificate authority", "Certificate Authority" or "CERTIFICATE AUTHORITY". A short form keeps its own case. |
| `article` | Puts "a" or "an" in front, to suit the form: "a magnetic resonance imaging scan", but "an MRI scan". |
| `[[#standalone]]…[[/standalone]]` | A part that must be readable on its own, such as an abstract, a chapter or a caption. Parts may nest. |
| `[[#heading]]…[[/heading]]` | A heading. |
| `[[#footnote]]…[[/footnote]]` | A footnote. Write it where its mark goes, since that's when it's read. |
| `[[#verbatim]]…[[/verbatim]]` | Code or other text in which tags and parentheses mean nothing. Use it to write `[[`. |

## How forms are chosen
- A term is explained at the first reference where that would serve at least `min_uses` references, counting that one. The default is 2, so no abbreviation is introduced and then never used.
- An explanation in the main text serves the rest of its part, headings and footnotes included. One in a heading or a footnote serves only the rest of that heading or footnote.
- Inside parentheses, an explanation takes square brackets.
- If two terms would use one short form in a part, the one that would be abbreviated more often keeps it, and the other is spelled out.

## Calls
| Name | What it is |
|-|-|
| `render(text, terms, options)` | Renders text with tags. `options` may be left out. |
| `render_pieces(pieces, terms, options)` | The same for a list of `Piece`s, for a program that has its own parser: `:text`, `:verbatim`, `:reference`, `:begin` and `:end`. |
| `Term` | `key`, `short` and `long`. Give `short_plural` or `long_plural` if a plural is irregular ("indices", "points of sale"), `short_article` and `long_article` if references ask for an article, and `min_uses` to replace the document's. |
| `Options` | `min_uses`, and the `apostrophe` for possessives. |
| `Rendered` | `text`; `glossary`, a sorted list of `key`, `short` and `long`; `glossary_text()`; and `references`, the form and wording that each one got. |
| `Error` | What both calls fail with. It has the `problem` and the line, piece or term that it's `at`, and prints as `line 3: no term has the key "CA"`. |

## What's proved
Given the term, part, and heading or footnote of each reference, the forms that are chosen are proved to obey these rules:
- A short form stands alone only after its explanation in the same part.
- That explanation is in the main text, or in the very same heading or footnote.
- Two terms with the same short form, singular or plural, are never both abbreviated in one part.
- A term is explained wherever the first two rules of "How forms are chosen" say, and is short from then on, unless a term with the same short form is abbreviated in that part.
- The glossary has an entry for each abbreviated term, once, and no others.

The rest is only tested: reading the tags, finding each reference's term and regions, working out plurals and normalizing short forms before they're compared, the wording and brackets in the finished text, which term wins a short form, and the glossary's order and layout. Random documents are compared with a slow model, and their finished text is read back to check the rules. test/large.stet renders a million references, which takes about a second and 500 MB. The package isn't proved free of panics, and its remaining indexes are checked at run time.
