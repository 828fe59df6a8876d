// The English spelling rules for plurals, possessives and capitals.

import unicode

// Which letters of a long form are made capitals: none, the first, those that a title has, or all.
pub type Capitals = as_written | sentence | title | upper

const prepositions: List<Text> = ["at", "by", "for", "from", "in", "of", "on", "per", "to", "with"]
const other_minor_words: List<Text> = ["a", "an", "and", "as", "but", "nor", "or", "the"]
const word_breaks = ascii_set(" -")

// Returns the phrase with a regular plural ending. Returns none if it has a preposition, since its
// noun could then be anywhere: compare "points of sale" with "point of sale terminals".
pub fn regular_plural(phrase: Str) -> Text? {
  if phrase.words().any(word => prepositions.has(word)) { return none }
  if phrase.strip_suffix("sis") is some(stem) { return "{stem}ses" }
  if ["s", "x", "z", "ch", "sh"].any(ending => phrase.ends_with(ending)) { return "{phrase}es" }
  if phrase.strip_suffix("y") is some(stem) and ends_in_consonant(stem) { return "{stem}ies" }
  "{phrase}s"
}

fn ends_in_consonant(text: Str) -> Bool {
  text.bytes.last() is some(last) and last.is_letter() and not "aeiou".has(last.lower_ascii())
}

pub fn possessive(noun: Str, is_plural: Bool, apostrophe: Str) -> Text {
  if is_plural and noun.ends_with("s") { "{noun}{apostrophe}" } else { "{noun}{apostrophe}s" }
}

pub fn with_capitals(phrase: Str, capitals: Capitals) -> Text {
  claim if capitals == :as_written { result == phrase }

  var written = "", start = 0
  loop {
    invariant start <= phrase.size
      and if capitals == :as_written { written == phrase.bytes[..start] }

    end = start + (phrase[start..].find_in(word_breaks) else (phrase.size - start))
    word = phrase[start..end]
    written.add(word_with_capitals(word, capitals, start == 0, end == phrase.size))
    if end == phrase.size { return written }

    written.add(phrase[end..end + 1])
    start = end + 1
  }
}

fn word_with_capitals(word: Str, capitals: Capitals, is_first: Bool, is_last: Bool) -> Text {
  if is_greek_symbol(word) { return word }

  match capitals {
    :sentence if is_first => with_initial(word)
    :title if is_first or is_last or not is_minor(word) => with_initial(word)
    :upper => unicode.upper(word)
    :as_written | :sentence | :title => word
  }
}

fn is_minor(word: Str) -> Bool { prepositions.has(word) or other_minor_words.has(word) }

// As a capital, the α of "α-fetoprotein" would read as a Latin A.
fn is_greek_symbol(word: Str) -> Bool {
  word.char_list() is [letter] and unicode.script(letter) == :greek
}

// A word that has a capital somewhere already, such as "pH" or "iOS", is spelled that way on
// purpose.
fn with_initial(word: Str) -> Text {
  if word.chars.any(letter => unicode.is_upper(letter)) { return word }

  (opening, rest) = unicode.split_prefix_where(word, c => c is '(' | '"' | '“' | '‘' | '*' | '_')
  initial = rest.chars.first() else return word
  "{opening}{unicode.title_char(initial)}{rest[initial.utf8_size()..]}"
}
