# Reviews

## 2027-01-09, of d224363
One small bug, in `glossary_text()`. I found nothing that breaks the spec's three rules.

### What I tried
All of it went through `render`, from a caller that isn't committed.
- 100,000 random documents, against a separate model of the rules in README.md and NOTES.md. They mixed inner references, `short_first`, shared short forms and ties, nested regions, parentheses and every request. Every text, reported form, set of glossary entries and decision to refuse agreed.
- 20,000 random webs of terms. Each was refused just when it had a loop, at a term on that loop. A chain of 100 references is accepted, and one of 101 isn't.
- By hand: broken tags and their lines, CR LF, text that resembles tags, repeated terms, short forms that nearly look alike, and capitals and plurals on about 35 long forms.
- Twelve shapes of large input, at sizes of 100,000 and 400,000, such as terms that all tie, unclosed parentheses, deep footnotes and one huge long form. Time grew about in step with size, and the slowest took 9 seconds.

### Bugs
**1. `glossary_text()` prints "�" for a line break or a tab inside a wording.**
- Input: the only term is `Term { key: "ca", short: "CA", long: "certificate\nauthority" }`, as a wrapped spreadsheet cell would give it. The document is `[[ca]], [[ca]]`.
- Right answer: the line `CA  certificate authority`, or else an error at term 0. The term is accepted, README.md says that nothing is escaped, and no limit mentions this. In Markdown, HTML or LaTeX the text reads well, so nothing warns the author.
- What it did: `text` and `glossary` keep the line break, but `glossary_text()` is `CA  certificate�authority`, with U+FFFD. A tab does the same, in a short form too, and CR LF gives two. So do the direction marks U+2067 and U+2069 around a Hebrew word in an English long form.

### For the owner to decide
These follow the written rules, but could hurt a user. `rna` is "RNA", "ribonucleic acid".
- **A sentence can begin in lower case.** With `mirna` as "miRNA", "micro[[rna]]", `[[mirna capital]]` begins "Microribonucleic acid" before RNA is explained, and "microRNA" after. That's the rule for words such as "pH", but here the author can't know which they'll get. `title` does the same.
- **A long form that ends in a plural reference gets a singular's possessive.** With "small [[rna plural]]", `possessive` gives "small RNAs's", unless the term repeats that as its `long_plural`.
- **Short forms that differ only in a dash or an apostrophe don't clash.** "GC-MS" and "GC–MS", with an en dash, can stand for two terms in one part. So can "O'B" and "O’B".
- **Characters that a reader can't tell apart change the glossary's order.** "API" with a byte order mark in front, as in a spreadsheet's first cell, sorts after "TLS". So does "T‑cell" with a non-breaking hyphen, while "T-bet" sorts before it.

I also tried two limits that the owner has already settled, and they're as README.md says: a list's "a)" ends a remark early, so an explanation's parentheses can nest, and a guessed plural can be wrong, as in "serieses".
