# Reviews

## 2027-01-09, of d224363
One small bug, in `glossary_text()`. I found nothing that breaks the spec's three rules.

### What I tried
All of it went through `render`, from a caller that isn't committed.
- 100,000 random documents, against a separate model of the rules in README.md and NOTES.md. They mixed inner references, `short_first`, shared short forms and ties, nested regions, parentheses and every request. Every text, reported form, set of glossary entries and decision to refuse agreed.
- 20,000 random webs of terms. Each was refused just when it had a loop, at a term on that loop. A chain of 100 references is accepted, and one of 101 isn't.
- By hand: broken tags and their lines, CR LF, text that resembles tags, repeated terms, short forms that nearly look alike, and capitals and plurals on about 35 long forms.
- Twelve shapes of large input, at sizes of 100,000 and 400,000, such as terms that all tie, unclosed parentheses, deep footnotes and one huge long form. Time grew about in step with size, and the slowest took 9 seconds.

### Bugs
**1. `glossary_text()` prints "�" for a line break or a tab inside a wording.**
- Input: the only term is `Term { key: "ca", short: "CA", long: "certificate\nauthority" }`, as a wrapped spreadsheet cell would give it. The document is `[[ca]], [[ca]]`.
- Right answer: the line `CA  certificate authority`, or else an error at term 0. The term is accepted, README.md says that nothing is escaped, and no limit mentions this. In Markdown, HTML or LaTeX the text reads well, so nothing warns the author.
- What it did: `text` and `glossary` keep the line break, but `glossary_text()` is `CA  certificate�authority`, with U+FFFD. A tab does the same, in a short form too, and CR LF gives two. So do the direction marks U+2067 and U+2069 around a Hebrew word in an English long form.

### For the owner to decide
These follow the written rules, but could hurt a user. `rna` is "RNA", "ribonucleic acid".
- **A sentence can begin in lower case.** With `mirna` as "miRNA", "micro[[rna]]", `[[mirna capital]]` begins "Microribonucleic acid" before RNA is explained, and "microRNA" after. That's the rule for words such as "pH", but here the author can't know which they'll get. `title` does the same.
- **A long form that ends in a plural reference gets a singular's possessive.** With "small [[rna plural]]", `possessive` gives "small RNAs's", unless the term repeats that as its `long_plural`.
- **Short forms that differ only in a dash or an apostrophe don't clash.** "GC-MS" and "GC–MS", with an en dash, can stand for two terms in one part. So can "O'B" and "O’B".
- **Characters that a reader can't tell apart change the glossary's order.** "API" with a byte order mark in front, as in a spreadsheet's first cell, sorts after "TLS". So does "T‑cell" with a non-breaking hyphen, while "T-bet" sorts before it.

I also tried two limits that the owner has already settled, and they're as README.md says: a list's "a)" ends a remark early, so an explanation's parentheses can nest, and a guessed plural can be wrong, as in "serieses".

## 2027-01-09, a second look, of 2dd70ed
Two bugs. The first is serious: a program that uses the package can't be released. I found nothing that breaks the spec's three rules.

### What I tried
I looked where the first review didn't, from separate projects that took the package by `stet add` and aren't committed.
- README.md's example and its advice on `claim never panics`, with `stet run`, `build`, `prove` and `release`.
- 200,000 random documents, some with a tag cut or damaged, against a separate reader of tags. Each was refused at that reader's line, or else `render` agreed with `render_pieces` on that reader's pieces, with the text split at random. That covered the text, references, glossary and errors.
- Every character that Unicode 14 assigns, apart from private ones, in the text, a short form and a long form. Also each of 1,448 lower-case letters at the start of a long form, against Python's capitals.
- 20,000 documents with their terms shuffled and repeated. No answer changed, and each glossary was in order.
- About 60 odd wordings and documents by hand, and 13 more shapes of large input at sizes of 50,000 and 200,000, such as huge glossaries, tiny pieces and near misses for `[[/verbatim]]`. Each took under a second.

### Bugs
**1. A program that calls the package fails `stet release` and `stet prove`.**
- Input: make a project with `stet new DIR tool`, and empty its src/ and test/. Run `stet add PATH/TO/THIS/FOLDER docs/abbreviations`, put README.md's first example in src/main.stet, unchanged, and run `stet release`.
- Right answer: it builds out/main. SPEC.md asks for "a package that other programs import", and these are README.md's own steps. They do work with the package as it was at dc28f0a.
- What it did: it built nothing, and ended with `release: FAILED: 2 claims aren't proved (deps/docs.abbreviations/abbreviations.stet:188, deps/docs.abbreviations/core/inner_uses.stet:45)`. It's the same on a second run, with `--thorough`, and in a program that only calls `render_pieces`. `stet prove` fails on the same two claims, so README.md's advice to write `claim never panics` in the caller can't be followed either.
- The gate doesn't see this. In the package's own folder, `stet prove --thorough` and `stet release` both pass. In the caller, so do `stet run`, `stet build`, `stet test` and `stet prove deps`. At 98dc89e the caller's release fails in the same way, and at 5727a74 and 669f4ea it fails on another claim, at core/parentheses.stet:59.

**2. `capital` and `title` miss a first letter that's a ligature, or that follows a straight single quote.**
- Input: `[[t capital]]` and `[[t title]]`, spelled out, where the long form is "ﬁeld-effect transistor" with the ligature U+FB01, as text copied from a PDF often has. Or it's "'big data' platform", with ASCII quotes.
- Right answer: "Field-effect transistor" and "Field-Effect Transistor", or "'Big data' platform" and "'Big Data' Platform". Neither word has a capital or markup, which are the exceptions in NOTES.md and README.md. `upper` does give "FIELD", and curly quotes do give "‘Big data’ platform".
- What it did, with no warning: "ﬁeld-effect transistor" and "ﬁeld-Effect Transistor", or "'big data' platform" and "'big Data' Platform". The same goes for "ﬂuorescence" and the other ligatures, and for a word after "«", "„", "¿" or a byte order mark.

The first review's bug in `glossary_text()` is still there. It affects every control character, U+2028, U+2029 and U+202A to U+202E too. The direction marks U+200E, U+200F and U+061C are silently dropped.

### For the owner to decide
These follow the written rules, but could hurt a user.
- **An explanation can just repeat itself.** With "HIV/AIDS" as "[[hiv]]/[[aids]]", once those two are explained, its own explanation is "HIV/AIDS (HIV/AIDS)". "[[hiv]]-1" gives "HIV-1 (HIV-1)", or for a single use, an "HIV-1" that isn't in the glossary.
- **A plural that nobody asks for takes another term's short form.** With "C" for carbon and "Cs" for caesium, `[[c]] [[c]] [[cs]] [[cs]]` gives "carbon (C) C caesium caesium". So "m" and "ms" can't both be abbreviated either.
- **A common kind of chemical name gets no capital.** `capital` leaves "poly(ADP-ribose) polymerase" and "iron(III) oxide" in lower case, since the first word has a capital inside it.
- **A slash doesn't end a word.** `title` gives "Input/output" and "Transmission Control Protocol/internet Protocol".
- **In a title, a minor word that begins the term stays in lower case after an article.** `article title` gives "on-Board Unit" and "in Vitro Fertilization" after the article, where `title` alone gives "On-Board Unit".
- **A quotation mark before a first inner reference loses its article.** With "“[[rna]] world” model" and the long article "a", `article` gives "a “RNA world” model" once RNA is explained.
- **Square brackets can make a Markdown link.** `(see [[ca]](s))`, where that's the explanation, gives "(see certificate authority [CA](s))".
