// Terms, references to them, and what a term gives by itself. These are functions and not methods,
// because a Term's methods would be part of the package's interface.

import ./capitals { Capitals }
import ./english
import ./plan { MinUses }

pub data Term {
  // What references call the term. It's never printed.
  key: Text,
  short: Text,
  // The long form as it's written in the middle of a sentence. Like `long_plural`, it may refer to
  // other terms, as in "messenger [[rna]]".
  long: Text,
  // If this is left out, it's the short form and an "s".
  short_plural: Text? = none,
  // If this is left out, the last word takes a regular English ending.
  long_plural: Text? = none,
  // These are never guessed, since they go by sound: "an MRI", but "a NATO".
  short_article: Text? = none,
  long_article: Text? = none,
  // Replaces the document's `min_uses` for this term. With 1, even a single use is explained.
  min_uses: MinUses? = none,
  // Explains the term as "LED (light-emitting diode)", and not the other way round.
  short_first: Bool = false,
}

pub data Reference {
  key: Text,
  is_plural: Bool = false,
  is_possessive: Bool = false,
  // Puts "a" or "an" in front, whichever suits the form that's written.
  has_article: Bool = false,
  // This applies to the long form and an article alone, since "mRNA" and "MRNA" aren't the same
  // abbreviation.
  capitals: Capitals = :as_written,
}

pub fn has_tags(term: Term) -> Bool {
  term.long.contains("[[") or (term.long_plural is some(plural) and plural.contains("[["))
}

pub spec fn gives_articles_spec(term: Term) -> Bool {
  term.short_article is not none and term.long_article is not none
}

pub fn gives_articles(term: Term) -> Bool {
  claim result == gives_articles_spec(term)

  term.short_article is not none and term.long_article is not none
}

pub spec fn short_form_spec(term: Term, is_plural: Bool) -> [u8] {
  plural = if term.short_plural is some(own) { own.bytes } else { term.short.bytes + ['s'] }
  if is_plural { plural } else { term.short.bytes }
}

pub fn short_form(term: Term, is_plural: Bool) -> Text {
  claim result == short_form_spec(term, is_plural)

  if is_plural { term.short_plural else "{term.short}s" } else { term.short }
}

// Returns none if the term gives no plural, and its long form has no regular one.
pub fn plural_of_long(term: Term) -> Text? {
  term.long_plural else english.regular_plural(term.long)
}

// Whether a term without tags has all that the reference asks for, whichever form is written.
pub spec fn can_write(term: Term, reference: Reference) -> Bool {
  (not reference.is_plural or plural_of_long(term) is not none)
    and (not reference.has_article or (gives_articles_spec(term) and not reference.is_plural))
}
