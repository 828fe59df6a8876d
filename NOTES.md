# Notes

## Rules that must always hold
Comments in the code cite these by number. They hold for the abbreviations inside long forms too.

1. I never meet an abbreviation before it has been explained in the part that I'm reading, even if I skip every heading and footnote. The short form that begins a `short_first` explanation is part of that explanation.
2. A short form never stands for two terms in one part, and one that my unmarked text uses never means anything else in the document.
3. A term that's used often enough is abbreviated, unless one that really has the same short form keeps it. A rarer one is spelled out.
4. The parentheses that an explanation adds are never inside others, or around others.
5. The glossary lists every abbreviation in the text, once, and nothing else.
6. My own words come out as I wrote them, except on a line of marks.
7. A mistake is reported, and is never guessed at, printed or left to hang my program. That goes for a mistake in a reference, a term that leads back to itself, and a wording that begins or ends with white space or has nothing but white space and invisible characters.
8. An explanation is never inside another term's long form.
9. A term whose long form would repeat its short form, with its own inner references short, is spelled out fully.
10. `short_first` never changes which references are explained, short or spelled out, or what the glossary has.
11. A program that follows README.md can be proved and released.

## Other rules
**Short forms and the glossary**
- Short forms are the same if their singulars or plurals match in any pairing. That ignores how accents are encoded, invisible characters, extra spaces, the kind of space or hyphen, and a micro sign for a Greek mu. Case matters, so "Pa" and "PA" differ.
- When two terms tie for a short form, the one that would be explained first keeps it.
- The glossary is sorted by short form and then long form, ignoring case and accents. A short form that has two meanings in separate parts gets two entries. So do two keys whose wordings look the same, but they get one line of `glossary_text()`.

**Plurals, possessives and articles**
- A plural or a possessive applies to both halves of an explanation: "certificate authority's (CA's)".
- A short form's plural adds "s". A long form's gives its last word a regular English ending, which goes by the words after its last reference.
- If a common preposition follows a long form's first word, in any case, a plural reference is refused until the term has a `long_plural`. That goes for "point of sale" and "proof-of-concept", but not "point-of-sale terminal", "plug-in" or "in vitro test". A plural that's passed on to a term that has none is reported under the key that asked for it.
- A possessive adds "'s", or just "'" to a plural that ends in "s". A long form that equals its `long_plural`, such as "United Nations", counts as a plural. The two have to be typed alike, and an inner reference doesn't pass that on, so without its own `long_plural`, "reformed [[un]]" gives "reformed United Nations's".
- A long form may take its article from an inner plural. If a term that could come first lacks its articles, the error names that term.

**Capitals**
- A word ends at any space or dash, and an article counts as the reference's first word. `title` leaves minor words such as "of" in lower case, unless they're first or last.
- The ligatures that `capital` and `title` take apart are those with no capital of their own, such as "ﬁ". So "œ" becomes "Œ", and "ĳ" becomes "Ĳ".
- `upper` finds the first letter of a word such as "pH" or "p53" as `capital` does. So "(pH)" and "'p53'" keep their case, but "[pH]" and "5mM" become "[PH]" and "5MM". A digit there is 0 to 9 in any script, and not a superscript or a subscript. Such a word's possessive still has a capital: "p53'S".
- Whether a long form has a letter from A to Z, and so keeps the case of its Greek letters, goes by the `long` of the term that the document refers to, and holds for its plural too. An article isn't part of it either way. A micro sign counts as a Greek letter.

**Tags**
- Keys are case-sensitive. In a tag, a key can't have spaces or double brackets, or start with `#`, `/` or `[`. A request may be repeated.
- Any tag may have spaces inside its brackets, so `[[ /verbatim ]]` ends verbatim text too.
- In a run of opening brackets, the last two start the tag, so `[[[api]]](url)` makes a Markdown link.
- A line ends at LF or CR LF, but not inside a tag. A line of marks goes even if no line break ends it, if it's in a long form, or if one verbatim text ends on it and another begins.
- A pair of the author's parentheses covers any regions inside it.

**Mistakes**
- A term may be listed twice if both copies are identical.
- A blank key is refused, but a key may begin or end with white space, or be invisible, since it's never printed.
- A long form that's blank, or begins or ends with white space, once its verbatim marks are taken out, is refused.
- A broken tag in the document is reported before any other mistake. A blank is reported before a stray space in the same term. A mistake in a long form's tags is reported after those that can be seen without reading them, in any term.
- A loop that closes only by way of long plurals is refused, even if spelling out would end, as when the plural of `a` has `[[b]]` and the plural of `b` has `[[a]]`.
- The limit of 100 references is on `long` and on `long_plural`, each by itself. A plural that's worked out is only counted where another long form asks for it.
