# abbreviations
This is a Stet package for documents that are assembled from reusable sections, whose authors can't know where a term will first appear. They write references such as `[[api]]`. The package counts them, spells out the rare terms, explains each frequent one at its first use, and lists the abbreviations that it used.

## Rendering a document
Add the package to your project with `stet add PATH/TO/THIS/FOLDER docs/abbreviations`. Put this program in src/main.stet, and `stet run` prints the text below it.

```stet
import docs/abbreviations { Term }

fn main() {
  terms = [
    Term { key: "ca", short: "CA", long: "certificate authority" },
    Term { key: "tls", short: "TLS", long: "transport layer security" },
    Term { key: "dns", short: "DNS", long: "domain name system" },
  ]

  sections = [
    "[[#heading]]# [[ca plural title]][[/heading]]",
    "[[ca plural capital]] vouch for servers (in [[tls]]).",
    "In [[tls]], the [[ca possessive]] word outweighs the [[dns]].",
  ]

  rendered = abbreviations.render(sections.join("\n"), terms)
  Console.print("{rendered.text}\n\n{rendered.glossary_text()}")
}
```
```text
# Certificate Authorities
Certificate authorities (CAs) vouch for servers (in transport layer security [TLS]).
In TLS, the CA's word outweighs the domain name system.

CA   certificate authority
TLS  transport layer security
```

For a longer example, run `stet run demo/main.stet` in this folder.

### Calls
- `render(text, terms, options)` renders text that has tags. You may leave out the `Options`, which set `min_uses` and the `apostrophe` for possessives.
- `render_pieces(pieces, terms, options)` does the same for a program that has its own parser. Each `Piece` is a `:text`, `:verbatim`, `:reference`, `:begin` or `:end`.
- Both return a `Rendered`. It has the finished `text`, a sorted `glossary`, and the form and wording of each of the document's `references`. Its `glossary_text()` has a line of plain text for each entry.
- Both fail with an `Error` if they find a mistake. It has the `problem` and the line, piece or term that it's `at`, and prints as `line 3: no term has the key "CA"`.

### Terms
A `Term` needs a `key`, a `short` form and a `long` form. The long form may hold *inner* references to other terms, as in "messenger [[rna]]". The other fields are optional.

- Give `short_plural` or `long_plural` if a plural is irregular, as "indices" and "points of sale" are.
- Give both `short_article` and `long_article` if references ask for an article.
- Give `min_uses` to replace the document's.
- Set `short_first` to explain a term as "LED (light-emitting diode)".

### Tags
The text around the tags is copied without any escaping, so it can be Markdown, HTML, LaTeX or plain. Tags that begin with `#` or `/` are called *marks*. A standalone part, a heading or a footnote is a *region*, and what's outside every standalone part is the *unmarked text*.

| Tag | Meaning |
|-|-|
| `[[key]]` | This refers to a term. Any of the requests in the next three rows may follow the key. |
| `plural`, `possessive` | These give "CAs" and "CA's", or together "CAs'". |
| `capital`, `title`, `upper` | These give "Certificate authority", "Certificate Authority" and "CERTIFICATE AUTHORITY". A short form keeps its own case. |
| `article` | This puts "a" or "an" in front, to suit the form: "a magnetic resonance imaging scan", but "an MRI scan". |
| `[[#standalone]]…[[/standalone]]` | These mark a part that must be readable on its own, such as an abstract or a caption. Parts may nest. |
| `[[#heading]]…[[/heading]]` | These mark a heading. |
| `[[#footnote]]…[[/footnote]]` | These mark a footnote. Write it at the point where it's read. |
| `[[#verbatim]]…[[/verbatim]]` | Between these, tags and parentheses mean nothing. Use them for code, or to write `[[`. |

### How forms are chosen
- A term is explained at the first reference where that would serve at least `min_uses` references, counting that one. The default is 2, so no abbreviation is introduced and then never used.
- An explanation in the main text serves the rest of its part, headings and footnotes included. One in a heading or a footnote serves only the rest of that heading or footnote.
- If two terms would use one short form in a part, the one that would be abbreviated more often keeps it, and the other is spelled out.

## What's proved
These rules hold for every input to `render_pieces`, and `render` gives the same result for the pieces that it reads from its tags. They rely on the steps under "What's only tested". core/rules.stet and core/mistakes.stet have the exact statements.

**Forms**
- A reference is short exactly when its term was explained earlier in the same part, either in the main text or in the very same heading or footnote. An inner reference follows that rule too, except in a term that would repeat its short form, and is never explained.
- A term is explained just where the first two rules of "How forms are chosen" say, unless another term with its short form is abbreviated in the same outermost part or in the unmarked text. If a long form refers to the term, it's only proved to be explained when the document's own references are enough.
- Two terms with the same short form are never both abbreviated in one part, even inside long forms. If the unmarked text abbreviates one, the other isn't abbreviated anywhere. That covers short plurals, and accents however they're encoded. Two spellings in printable ASCII without spaces, such as "CD4" and "CD4+", are the same only if they're equal.

**Wording**
- The text is the author's pieces, byte for byte, and the references' wordings, in order, with nothing added.
- Each reference is written in the form that's reported for it, with the possessive, article and short plural that it asks for. A long form that begins with a reference takes that reference's article. Capitals never change the reference's own short form.
- An explanation has its short form first exactly when its term has `short_first`. Any article is then the short form's, and the long form gets `title` and `upper`, but not `capital`.
- An explanation takes square brackets exactly when the half that goes inside them has a "(", or it's inside a pair of the author's parentheses that opens and closes in one region.
- The glossary lists each abbreviated term once, with its long form fully spelled out, and lists no others. That includes the terms that are short inside long forms.

**Mistakes**
- A term is refused, even if nothing refers to it, if its key is blank or is given to a term that differs. So is one with a wording that begins or ends with white space, or has only white space and invisible characters.
- A document is refused if its regions don't nest, or if a reference names no term, asks for an article on a plural, or needs a plural or articles that its term lacks.
- If no long form or long plural has "[[", nothing else is refused, and the error from `render_pieces` names a term or piece that really has that problem. Otherwise, just two more things can be refused: a term that has tags, and an article on a term that begins with one that can't take it.
- No term that's accepted leads back to itself.
- No call panics or loops forever, including `render` on any text, though one can run out of memory.

## What's only tested
- Reading tags is only tested, both in a document and in a long form that has tags or that another refers to. That includes the lines of marks that go, which error `render` reports and at what line, and which terms with tags are refused and why.
- Counting the inner references that an explanation serves is only tested, and so is finding which terms would repeat their short forms.
- Long plurals are only tested, even those that a term gives, and so is what capitals do to a long form or an article. The proved rules are about the words before they get capitals.
- Only tests check which other spellings look the same, which of two terms wins a short form, the glossary's order and `glossary_text()`.
- The rules are proved with or without `short_first`, but only tests show that it changes no reference's form and nothing in the glossary.
- Scripts check that a program which imports the package can be proved and released. test/importers.sh tries the example above, and slow/importers.sh also tries `claim never panics`. Run that one by hand after any change to the code or its claims.

`stet prove --thorough` checks the proofs, and `stet test --thorough --scripts` runs the tests. Besides examples, they compare random documents with the slow models in tests/model/, and read finished text back as a person would. test/large.stet renders a million references, which takes a second or two and 500 MB. A million that each take 100 inner references need about 7 seconds and up to 1.2 GB, or 30 to 40 seconds if each is explained in a footnote of its own.

## Fine points
NOTES.md has the rules that this page leaves out.

### Lines of marks
A line that has marks, and otherwise only spaces and tabs, goes with them and leaves no blank line, unless it holds the whole of one verbatim text. Errors still count lines as you wrote them.

### Shared short forms
When terms compete for a short form, a marked part includes all the parts inside it. The unmarked text, with its headings and footnotes, settles its short forms first, and they hold in the whole document. Any other term with one of those is spelled out everywhere, and doesn't compete. Two outermost marked parts may still differ over a short form that the unmarked text doesn't use.

### Capitals
- To find a word's first letter, `capital` and `title` pass over "(", "*", "_", quotation marks of any kind, "¿", "¡" and invisible characters. A ligature there becomes its letters, so "ﬁeld" gives "Field".
- They leave alone a word that already has a capital, such as "microRNA". A capital after a "(" doesn't count for the letters before it, so "iron(III)" gives "Iron(III)".
- A word whose first letter is lower case and is directly followed by a capital or a digit, such as "pH", "mRNA" or "p53", keeps its whole case, even with `upper`.

### Short form first
A `short_first` explanation is reported as explained, like any other. The field makes no difference where the term is only short, only spelled out or inside another term's long form.

| The reference | Its explanation |
|-|-|
| `[[led]]` | LED (light-emitting diode) |
| `[[led plural possessive]]` | LEDs' (light-emitting diodes') |
| `[[led article capital]]` | An LED (light-emitting diode) |
| `[[led article title]]` | An LED (Light-Emitting Diode) |

The term still needs both of its articles. `capital` goes to the article, if there is one. `title` and `upper` apply to the article, and to the long form as if it stood by itself. The brackets go by the long form as it's written there, inner references included, as in "PVC [poly(vinyl chloride)]".

### Terms built on other terms
An inner reference, in a `long` or a `long_plural`, may ask for `plural` and nothing else. Its term may have inner references too, and may be listed later. Verbatim marks work there, so a chemical name can have "[[". Short forms and articles are plain text.

| The document | Its text |
|-|-|
| `[[mrna]] is a kind of [[rna]]` | messenger ribonucleic acid is a kind of ribonucleic acid |
| `[[rna]] includes [[mrna plural]]` | ribonucleic acid (RNA) includes messenger RNAs |

- An inner reference appears wherever its outer term is spelled out or explained, in the same region. Those that appear after an explanation are among the references that it serves, for `min_uses` and when terms compete. They're counted once, as if no two terms shared a short form, so one that appears only because its outer term lost a short form adds to no count.
- A term *would repeat its short form* if its long form, with its own inner references short, looks the same as its short form. Only the singulars are compared. Such a term is spelled out fully, at every depth and in the plural too, and those references add to no count. So "[[hiv]]-1" gives "human immunodeficiency virus-1 (HIV-1)", and never "HIV-1 (HIV-1)".
- Capitals treat the written long form as one phrase, but an inner short form keeps its own case. A possessive follows the whole phrase.
- A long form that ends in a reference, and has no `long_plural`, passes the plural to that reference. The check for prepositions takes a reference as one word, so "[[pos]] terminal" has a plural, but "people living with [[hiv]]" needs a `long_plural`.
- A long form that begins with a reference takes its article: "an RNA polymerase", but "a ribonucleic acid polymerase". Both terms have to give their articles.
- A term is refused, even if nothing refers to it, if its `long` or `long_plural` has an unknown key, a broken tag, any other mark or request, or asks for a plural that a term lacks. So is one that leads back to itself, or that takes more than 100 references to spell out, at all depths together.

### The printed glossary
In `glossary_text()`, a run of white space that has a tab or any kind of line break becomes one space. Every other character is printed as you gave it, control characters included.

### Proving your own program
To rely on the package never panicking, write `claim never panics` in your function that calls it. A `must not panic` line in your own file is refused, because that check doesn't use all of a package's claims. A `min_uses` below 1 panics in your own code, before the call, so check a number from outside with `MinUses.of(n)`.

## Limits
**Short forms**
- Only references count. An abbreviation that's typed as plain text, in the document or in a long form, can come before its explanation or have another meaning.
- Nested parts share short forms, but no explanations, in either direction. One heading's or footnote's explanation doesn't count for another, since a reader may skip either.
- A short plural clashes even if nobody asks for it, so "C" for carbon can keep "Cs" for caesium from being abbreviated. To get round that, give carbon "C" as its own `short_plural`.
- Some short forms look alike but don't clash: "GC-MS" and "GC–MS" with an en dash, the Latin "PC" and the Cyrillic "РС", or "CA's" and the possessive of "CA".
- In the glossary, "Ø" and "Ł" sort after "Z", and "API" with a byte order mark in front comes after "TLS".

**Long forms**
- A regular plural is guessed, so without a `long_plural` you get "epoches" and "attorney generals".
- An inner reference can leave the wrong capital, possessive or article. Once RNA is explained, "micro[[rna]]" with `capital` gives "microRNA", "small [[rna plural]]" with `possessive` gives "small RNAs's", and "“[[rna]] world” model" with `article` gives "a “RNA world” model".
- Only a long form's own references are tried short, to see if it would repeat its short form. If "HIV test" is "[[t]]", and `t` is "HT", "[[hiv]] test", you can still get "HIV test (HIV test)".
- White space is what Unicode says it is, and a zero-width space or a byte order mark isn't. So a wording may begin or end with one, even with a space just inside it. The invisible characters are those that Unicode calls default ignorable, which leaves out control characters and the blank braille pattern.

**Capitals**
- The rules are simple, and will sometimes be wrong. "'t Hooft" becomes "'T Hooft", `upper` leaves "b2b" as it is, and `capital` does nothing to "« big data »". `title` gives "Input/output", and after an article, "An on-Board Unit".
- Markup in a wording is treated as plain words: `upper` turns `&amp;` into `&AMP;`, and `capital` does nothing to `<i>in vitro</i>`.
- If a long form, fully spelled out, has any letter from A to Z, none of its Greek letters ever changes case. So "γδ T cell" becomes "γδ T CELL", but a Greek phrase with one Latin letter in it gets no Greek capitals either. In any other long form, only a Greek letter with no other beside it keeps its case, so `capital` turns a bare "γδ" into "Γδ".

**Brackets**
- A term's own parentheses may nest, as in "(poly(vinyl chloride) [PVC])", and so may yours.
- Your parentheses pair up at any distance in a region. So the ")" of a list's "a)" can end a remark early, or pair with a lone "(" pages before, unless it's verbatim. Full-width parentheses don't count.
- Square brackets can make a link. `(see [[rna]](s))` can give "(see ribonucleic acid [RNA](s))", which Markdown reads as one.

## Reading the code
Start at `render_pieces` in abbreviations.stet, which checks the terms, chooses each reference's form and writes the text. core/wording.stet writes one reference. It gets the long form from core/phrases.stet, and the capitals from core/capitals.stet. A function whose name ends in `_spec` is what claims use in place of the one without that ending, and the two must share no code.
