# abbreviations
A Stet package for documents that are assembled from reusable sections. Authors write references such as `[[api]]`. The package counts them, spells out the rare terms, explains each frequent one at its first use, and lists the abbreviations that it used.

Add it to your project with `stet add PATH/TO/THIS/FOLDER docs/abbreviations`, and then:

```stet
import docs/abbreviations { Term }

fn main() {
  terms = [
    Term { key: "ca", short: "CA", long: "certificate authority" },
    Term { key: "tls", short: "TLS", long: "transport layer security" },
    Term { key: "dns", short: "DNS", long: "domain name system" },
  ]

  sections = [
    "[[#heading]]# [[ca plural title]][[/heading]]",
    "[[ca plural capital]] vouch for servers (in [[tls]]).",
    "In [[tls]], the [[ca possessive]] word outweighs the [[dns]].",
  ]

  rendered = abbreviations.render(sections.join("\n"), terms)
  Console.print("{rendered.text}\n\n{rendered.glossary_text()}")
}
```
```text
# Certificate Authorities
Certificate authorities (CAs) vouch for servers (in transport layer security [TLS]).
In TLS, the CA's word outweighs the domain name system.

CA   certificate authority
TLS  transport layer security
```

demo/main.stet is a longer example, which `stet run demo/main.stet` builds and runs.

## Tags
Everything but the tags is copied as it is, so the text can be Markdown, HTML, LaTeX or plain. Nothing is escaped for you.

The one exception is a line that has *marks*, the tags that begin with `#` or `/`, and otherwise only spaces and tabs. It goes with them, so it leaves no blank line, unless verbatim text both begins and ends on it. Errors still count lines as you wrote them.

| Tag | Meaning |
|-|-|
| `[[key]]` | A reference. Any of the words below may follow the key. |
| `plural`, `possessive` | "CAs", "CA's", or with both, "CAs'". |
| `capital`, `title`, `upper` | "Certificate authority", "Certificate Authority" or "CERTIFICATE AUTHORITY". A short form keeps its own case. |
| `article` | Puts "a" or "an" in front, to suit the form: "a magnetic resonance imaging scan", but "an MRI scan". |
| `[[#standalone]]…[[/standalone]]` | A part that must be readable on its own, such as an abstract, a chapter or a caption. Parts may nest. |
| `[[#heading]]…[[/heading]]` | A heading. |
| `[[#footnote]]…[[/footnote]]` | A footnote. Write it where its mark goes, since that's when it's read. |
| `[[#verbatim]]…[[/verbatim]]` | Code or other text in which tags and parentheses mean nothing. Use it to write `[[`. |

## Capitals
- To find a word's first letter, `capital` and `title` pass over "(", "*", "_", quotation marks of any kind, "¿", "¡" and invisible characters. A ligature there becomes its letters, so "ﬁeld" gives "Field".
- They leave alone a word that already has a capital, such as "microRNA". A capital after a "(" doesn't count for the letters before it, so "iron(III)" gives "Iron(III)".
- A word whose first letter is lower case and is directly followed by a capital or a digit, such as "pH", "mRNA" or "p53", keeps its whole case, even with `upper`.

## How forms are chosen
- A term is explained at the first reference where that would serve at least `min_uses` references, counting that one. The default is 2, so no abbreviation is introduced and then never used.
- An explanation in the main text serves the rest of its part, headings and footnotes included. One in a heading or a footnote serves only the rest of that heading or footnote.
- Inside parentheses, an explanation takes square brackets.
- If two terms would use one short form in a part, the one that would be abbreviated more often keeps it, and the other is spelled out. For this, a marked part includes all the parts inside it.
- The unmarked text, with its headings and footnotes, settles its short forms first, and a term that it abbreviates keeps its short form in the whole document. Any other term with that short form is spelled out in every marked part, however often it's used there, and doesn't compete. Two outermost marked parts may still differ over a short form that the unmarked text doesn't use.

## Short form first
Some abbreviations are better known than their words. Give such a term `short_first: true`, and its explanation is its short form and then its long form in brackets. It's reported as explained, like any other.

| The reference | Its explanation |
|-|-|
| `[[led]]` | LED (light-emitting diode) |
| `[[led plural possessive]]` | LEDs' (light-emitting diodes') |
| `[[led article capital]]` | An LED (light-emitting diode) |
| `[[led article title]]` | An LED (Light-Emitting Diode) |

- An article is the short form's, and the long form has none. It's refused just where it would be without the setting, so the term still needs both of its articles.
- `capital` goes to the article, if there is one, and leaves the long form alone. `title` and `upper` apply to the article, and to the long form as if it stood by itself.
- The brackets are square inside your parentheses, and around a long form that has a "(" as it's written there, inner references included: "PVC [poly(vinyl chloride)]".
- The setting makes no difference where the term is only short or only spelled out, or is inside another term's long form. It never changes which references are explained, or the glossary.

## Terms built on other terms
A term's `long` and `long_plural` may hold references, as in "messenger [[rna]]", whether the document comes as tags or as pieces. Such an *inner* reference may ask for `plural`, and nothing else. Its term may have inner references too, and may be listed later. Verbatim marks work there, so a chemical name can have "[[". Short forms and articles are plain text.

| The document | Its text |
|-|-|
| `[[mrna]] is a kind of [[rna]]` | messenger ribonucleic acid is a kind of ribonucleic acid |
| `[[rna]] includes [[mrna plural]]` | ribonucleic acid (RNA) includes messenger RNAs |

- An inner reference appears wherever its outer term is spelled out or explained, in the same part, heading or footnote. It's short if an earlier explanation of its term counts there, and otherwise it's spelled out. It's never explained.
- If a long form, with its own inner references written short, is the same as its term's short form, that term is spelled out fully wherever it's spelled out or explained, at every depth and in the plural too. So "[[hiv]]-1" gives "human immunodeficiency virus-1 (HIV-1)", and never "HIV-1 (HIV-1)". Those inner references add to no count. Only the singulars are compared, and by how they look, as when two terms share a short form.
- The later inner references that appear are among those that an explanation serves, for `min_uses` and when terms compete. They're counted once, as if no two terms shared a short form, so one that appears only because its outer term lost a short form adds to no count.
- Capitals treat the written long form as one phrase, but an inner short form keeps its own case. A possessive follows the whole phrase.
- A long form that ends in a reference, and has no `long_plural`, passes the plural to that reference. The check for prepositions takes a reference as one word, so "[[pos]] terminal" has a plural, but "people living with [[hiv]]" needs a `long_plural`.
- A long form that begins with a reference takes its article: "an RNA polymerase", but "a ribonucleic acid polymerase". Both terms have to give their articles.
- The glossary gives each long form fully spelled out. `references` lists only the document's own references, each with its whole wording.
- A term is refused, even if nothing refers to it, if its `long` or `long_plural` has an unknown key, a broken tag, any other mark or request, or asks for a plural that a term lacks. So is one that leads back to itself, or that takes more than 100 references to spell out, at all depths together.

## Limits
- Nested parts share short forms, but no explanations, in either direction: "PC" has one meaning in a chapter and its boxes, and each explains it for itself. One heading's or footnote's explanation doesn't count for another, since a reader may skip either.
- Only references count. An abbreviation that's typed as plain text, in the document or in a long form such as "messenger RNA" in place of "messenger [[rna]]", isn't noticed, so it can come before its explanation or have another meaning.
- White space is what Unicode says it is, and a zero-width space or a byte order mark isn't. So a wording may begin or end with one, even with a space just inside it. The invisible characters are those that Unicode calls default ignorable, which leaves out control characters and the blank braille pattern.
- Only a long form's own references are tried short, to see if it would repeat its short form. If "HIV test" is "[[t]]", and `t` is "HT", "[[hiv]] test", you can still get "HIV test (HIV test)".
- Latin and Cyrillic letters differ, so "PC" doesn't clash with "РС". Nor does a short form "CA's" clash with the possessive of "CA".
- A term's own parentheses may nest, as in "(poly(vinyl chloride) [PVC])", and so may yours.
- Your parentheses pair up at any distance in a region. So the ")" of a list's "a)" can end a remark early, or pair with a lone "(" pages before, unless it's verbatim. Full-width parentheses don't count.
- The rules for capitals are simple, and will sometimes be wrong: "'t Hooft" becomes "'T Hooft", and `upper` leaves "b2b" as it is. A quotation mark with a space after it is a word by itself, so `capital` does nothing to "« big data »".
- Markup in a wording is treated as plain words: `upper` turns `&amp;` into `&AMP;`, and `capital` does nothing to `<i>in vitro</i>`.
- A regular plural is guessed unless the term gives its own, so without a `long_plural` you get "epoches" and "attorney generals".
- If a long form, fully spelled out, has any letter from A to Z, none of its Greek letters ever changes case. So "γδ T cell" becomes "γδ T CELL", but a Greek phrase with one Latin letter in it gets no Greek capitals either. In any other long form, only a Greek letter with no other beside it keeps its case, so `capital` turns a bare "γδ" into "Γδ".
- In the glossary, letters such as "Ø" and "Ł" sort after "Z".

## Calls
| Name | What it is |
|-|-|
| `render(text, terms, options)` | Renders text with tags. `options` may be left out. |
| `render_pieces(pieces, terms, options)` | The same for a list of `Piece`s, for a program that has its own parser: `:text`, `:verbatim`, `:reference`, `:begin` and `:end`. |
| `Term` | `key`, `short` and `long`. Give `short_plural` or `long_plural` if a plural is irregular ("indices", "points of sale"), `short_article` and `long_article` if references ask for an article, `min_uses` to replace the document's, and `short_first` to swap the halves of its explanation. A term is refused if a form, plural or article begins or ends with white space, or has only white space and invisible characters, even if nothing refers to it. |
| `Options` | `min_uses`, and the `apostrophe` for possessives. |
| `Rendered` | `text`; `glossary`, a sorted list of `key`, `short` and `long`; `glossary_text()`; and `references`, the form and wording that each one got. |
| `glossary_text()` | The glossary as plain text, with a line for each entry. A run of white space that has a tab or any kind of line break in it becomes one space. Every other character is printed as you gave it, control characters included. |
| `Error` | What both calls fail with. It has the `problem` and the line, piece or term that it's `at`, and prints as `line 3: no term has the key "CA"`. |

## What's proved
These rules hold for every document, list of terms and options that `render_pieces` is given. `render` gives the same result for the pieces that it reads from its tags. The rules rely on a few steps that are only tested, such as reading tags, and the next section lists those. core/rules.stet and core/mistakes.stet have the exact statements.

**Forms**
- A reference in the document is short exactly when its term was explained earlier in the same part, either in the main text or in the very same heading or footnote. So a reader who skips any region never loses an explanation that they need.
- An inner reference is short by the same rule, unless it's inside a term that's spelled out fully, and is otherwise spelled out. It's never explained. Finding which terms are spelled out fully is only tested.
- A term is explained just where the first two rules of "How forms are chosen" say, unless another term with its short form is abbreviated in the same outermost part or in the unmarked text. If a long form refers to the term, only half of that is proved: it's explained when the document's own references are enough. That it's spelled out when it's too rare is only tested.
- Two terms with the same short form are never both abbreviated in one part, even inside long forms. If the unmarked text abbreviates one, the other isn't abbreviated anywhere. That covers short plurals too, and accents however they're encoded.
- Two spellings made of printable ASCII characters, without spaces, count as the same only if they're equal. So "CD4+" never loses its abbreviation to "CD4".

**Wording**
- The text is the author's pieces, byte for byte, and the references' wordings, in order, with nothing added.
- Each reference is written in the form that's reported for it, with the possessive, article and short plural that it asks for. A long form that begins with a reference takes that reference's article, to suit how it's written there.
- Capitals never change the reference's own short form. They reach only its long form, its article and the "s" of the long form's possessive.
- An explanation has its short form first exactly when its term has `short_first`. Any article is then the short form's, and the long form gets `title` and `upper`, but not `capital`.
- An explanation takes square brackets exactly when the half that goes inside them has a "(", or it's inside a pair of the author's parentheses that opens and closes in one region.
- The glossary lists each abbreviated term once, with its long form fully spelled out, and lists no others. That includes the terms that are short inside long forms.

**Mistakes**
- A document is refused if:
  - a term has a blank key, a wording with only white space and invisible characters, or one that begins or ends with white space;
  - a key is given to terms that differ;
  - a reference names no term, asks for an article on a plural, or needs a plural or articles that its term lacks; or
  - the regions don't nest.
- If no `long` or `long_plural` has "[[", nothing else is refused, and the error from `render_pieces` names a term or piece that really has that problem.
- Otherwise, just two more things can be refused: a term that has tags, and an article on a term whose long form begins with a term that can't take one.
- No term that's accepted leads back to itself.

No call panics or loops forever, including `render` on any text, though one can still run out of memory. To rely on that, write `claim never panics` in your function that calls the package. A `must not panic` line in your own file is still refused, because that check doesn't use all of a package's claims. A `min_uses` below 1 breaks its type, and so panics in your own code, before the call. Check a number from outside with `MinUses.of(n)`.

## What's only tested
- That a program which imports the package can be proved and released. test/importers.sh tries the first example above. slow/importers.sh also tries `claim never panics` around each of the two calls, so run it by hand after any change to the code or its claims.
- Reading tags into pieces, with the lines of marks that go and the mistakes in tags. Which error `render` reports, and at what line.
- Reading a long form that has tags, or that another refers to, into words and inner references. The rules above start from what was read.
- Which terms with tags are refused and with what problem, including the limit of 100 and that a loop is reported at a term that's on it.
- How many inner references an explanation serves, and which terms are spelled out fully because they'd repeat their short forms.
- A long form's plural, even one that the term gives, and whether it has one.
- What capitals do to a long form or an article, including that they keep all its words and leave an inner short form alone. Where a reference asks for capitals, the rules above are about the words before that step.
- Which other spellings look the same, such as "PC" with and without a soft hyphen, and which of two terms in one part wins a short form.
- That turning `short_first` on or off changes no reference's form and nothing in the glossary. The rules above are proved with either value, but no proof compares the two results.
- The glossary's order, and `glossary_text()`.

Random documents with every kind of piece, request and parenthesis are compared with a slow model, both as pieces and as tags, and then have mistakes planted in them. Simpler ones have their finished text read back to check the rules. Terms that refer to one another get both checks, and random webs of them have to be refused just for a loop or for too many references. The model also checks documents in which some terms have `short_first`, and random webs are rendered with and without it. Terms that would repeat their short forms are compared with copies that are typed out in full. Lines of marks, runs of white space in the printed list, and capitals on each kind of word are drawn at random too. test/large.stet renders documents of up to a million references, which takes a second or two and 500 MB. A million that each take 100 inner references need about 7 seconds and up to 1.2 GB, or 30 to 40 seconds if each is explained in a footnote of its own.
