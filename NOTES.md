# Notes

## Open questions about the spec
- **Does a line of marks go if one verbatim text ends on it and another begins?** We drop it, as in `[[/verbatim]] [[#verbatim]]`. Only a line that holds the whole of one verbatim text stays.
- **Does `upper` find the first letter of a word such as "pH" as `capital` does?** We say yes, so "(pH)" and "'p53'" keep their case. A digit or a square bracket isn't passed over, so "5mM" and "[pH]" still become "5MM" and "[PH]".

## Rules that must always hold
1. I never meet an abbreviation before it has been explained in the part that I'm reading. The short form that begins a `short_first` explanation is part of that explanation.
2. I can skip every heading and footnote, and the main text still explains its abbreviations.
3. A short form never stands for two terms in one part.
4. A term that's used often enough is abbreviated, unless one that really has the same short form keeps it. A rarer one is spelled out.
5. The parentheses that an explanation adds are never inside others, or around others.
6. The glossary lists every abbreviation in the text, once, and nothing else.
7. My own words come out as I wrote them, except on a line of marks, and a mistake in a reference is reported, never guessed at.
8. An abbreviation that my unmarked text uses never means anything else in the document.
9. A wording that begins or ends with white space, or has nothing but white space and invisible characters, is reported, and never printed.
10. An abbreviation that a long form refers to is like any other: it never comes before its explanation, never has a second meaning, and is in the glossary.
11. An explanation is never inside another term's long form.
12. A term that leads back to itself is reported, and never hangs my program.
13. `short_first` never changes which references are explained, short or spelled out, or what the glossary has.
14. A program that follows README.md can be proved and released.
15. A term whose long form would repeat its short form, with its own inner references short, is spelled out fully.

## Other rules
- When two terms tie for a short form, the one that would be explained first keeps it.
- Short forms are the same if their singulars or plurals match in any pairing. That ignores how accents are encoded, invisible characters, extra spaces, the kind of space or hyphen, and a micro sign for a Greek mu. Case matters, so "Pa" and "PA" differ.
- A short form that has two meanings in separate parts gets two glossary entries. Two keys whose wordings look the same get two entries, but one line of `glossary_text()`.
- The glossary is sorted by short form and then long form, ignoring case and accents.
- A plural or a possessive applies to both halves of an explanation: "certificate authority's (CA's)".
- A short form's plural adds "s", and a long form's gives its last word a regular English ending. If a common preposition follows the long form's first word, in any case, a plural reference is refused until the term has a `long_plural`. That goes for "point of sale" and "proof-of-concept", but not "point-of-sale terminal", "plug-in" or "in vitro test". That check comes before a plural is passed on to an inner reference, so "people living with [[hiv]]" needs its own `long_plural`.
- A possessive adds "'s", or just "'" to a plural that ends in "s". A long form that equals its `long_plural`, such as "United Nations", counts as a plural. The two have to be typed alike, and an inner reference doesn't pass that on, so without its own `long_plural`, "reformed [[un]]" gives "reformed United Nations's".
- The ligatures that `capital` and `title` take apart are those with no capital of their own, such as "ﬁ". So "œ" becomes "Œ", and "ĳ" becomes "Ĳ".
- A digit, for a word such as "p53", is 0 to 9 in any script, and not a superscript or a subscript. With `upper`, such a word's possessive still has a capital: "p53'S".
- `title` leaves minor words such as "of" in lower case, unless they're first or last. A word ends at any space or dash.
- Whether a long form has a letter from A to Z, and so keeps the case of its Greek letters, goes by the `long` of the term that the document refers to, fully spelled out, and holds for its plural too. An article isn't part of it either way. A micro sign counts as a Greek letter.
- An article counts as the reference's first word for capitals. It's refused on a plural, and for a term that doesn't give both articles. A term whose long form begins with a reference still needs its own two, and the error names the term that lacks them. That inner reference may be a plural.
- Only a matched pair of parentheses in one region counts, and it covers any regions inside it.
- An explanation's brackets go by the half that's inside them, as it's written there, and are square if that has parentheses. So with `short_first` it's "PVC [poly(vinyl chloride)]", but "f(x) (function of x)".
- A term may be listed twice if both copies are identical. A blank key or wording is refused, and is reported before any stray space in that term. A key may begin or end with white space, or be invisible, since it's never printed.
- A long form that's blank, or begins or ends with white space, once its verbatim marks are taken out, is refused too. Like any mistake in a long form's tags, that's reported after the mistakes that can be seen without reading them, in any term.
- A loop that closes only by way of long plurals is refused, even if spelling out would end, as when the plural of `a` has `[[b]]` and the plural of `b` has `[[a]]`.
- The limit of 100 references is on `long` and on `long_plural`, each by itself. A plural that's worked out is only counted where another long form asks for it.
- A plural that's passed on to a term that has none is reported under the key that asked for it. A regular ending goes by the words after the long form's last reference.
- Any tag may have spaces inside its brackets, so `[[ /verbatim ]]` ends verbatim text too.
- Keys are case-sensitive. In a tag, a key can't have spaces or double brackets, or start with `#`, `/` or `[`.
- A line ends at LF or CR LF, but not inside a tag. The last line goes with its marks even if no line break ends it, and so does a line of verbatim marks in a long form.
- In a run of opening brackets, the last two start the tag, so `[[[api]]](url)` makes a Markdown link.
