# Notes

## Open questions about the spec
- **Does a standalone part inside another belong to it?** We take the safer answer for each rule. The two share no explanations, in either direction, but they do share short forms: "PC" has one meaning in a chapter and all of its boxes. The text outside every marked part is a part of its own, which contains none of them. To give a short form one meaning in a whole document, mark the whole document as standalone.
- **Does an explanation in one heading or footnote count for another?** We say no, since a reader may skip any of them.
- **What about an abbreviation that's typed as plain text,** or inside another term's long form, as in "messenger RNA"? The rules cover references only. The package never searches or rewrites an author's own words.

## Rules that must always hold
1. I never meet an abbreviation before it has been explained in the part that I'm reading.
2. I can skip every heading and footnote, and the main text still explains its abbreviations.
3. A short form never stands for two terms in one part.
4. A term that's used often enough is abbreviated, unless another has its short form. A rarer one is spelled out.
5. An explanation never puts parentheses inside parentheses.
6. The glossary lists every abbreviation in the text, once, and nothing else.
7. My own words come out as I wrote them, and a mistake in a reference is reported, never guessed at.
