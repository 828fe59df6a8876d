// The English spelling rules for plurals, possessives and capitals.

import unicode

// Which letters of a long form are made capitals: none, the first, those that a title has, or all.
pub type Capitals = as_written | sentence | title | upper

const prepositions: List<Text> = [
  "about", "above", "across", "after", "against", "along", "among", "around", "as", "at", "before",
  "behind", "below", "beneath", "between", "beyond", "by", "during", "for", "from", "in", "inside",
  "into", "near", "of", "on", "onto", "outside", "over", "per", "through", "to", "toward",
  "towards", "under", "until", "upon", "versus", "via", "with", "within", "without",
]

// The words that a title leaves in lower case.
const minor_words: List<Text> = [
  "a", "an", "and", "as", "at", "but", "by", "for", "from", "in", "nor", "of", "on", "or", "per",
  "the", "to", "with",
]

// Returns the phrase with a regular plural ending, or none if that might miss its noun.
pub fn regular_plural(phrase: Str) -> Text? {
  if may_end_in_an_object(phrase) { return none }
  with_plural_ending(phrase)
}

pub fn with_plural_ending(phrase: Str) -> Text {
  if phrase.strip_suffix("sis") is some(stem) { return "{stem}ses" }
  if ["s", "x", "z", "ch", "sh"].any(ending => phrase.ends_with(ending)) { return "{phrase}es" }
  if phrase.strip_suffix("y") is some(stem) and ends_in_consonant(stem) { return "{stem}ies" }
  "{phrase}s"
}

// With a preposition after the first word, the noun could be anywhere: compare "points of sale"
// with "point of sale terminals". Hyphens settle that, except in the middle of the last word, as in
// "proofs-of-concept".
pub fn may_end_in_an_object(phrase: Str) -> Bool {
  words = unicode.words(phrase)
  last = words.last() else return false
  parts = unicode.split_where(last, is_dash)
  words[1..].any(is_preposition)
    or (parts.size > 2 and parts[1..parts.size - 1].any(is_preposition))
}

fn is_preposition(word: Str) -> Bool {
  prepositions.has(unicode.trim_where(word, unicode.is_punctuation_or_symbol).lower_ascii())
}

fn is_dash(c: Char) -> Bool { unicode.category(c) == :dash_punctuation }

fn ends_in_consonant(text: Str) -> Bool {
  text.bytes.last() is some(last) and last.is_letter() and not "aeiou".has(last.lower_ascii())
}

// The apostrophe is never given capitals, since it may be markup such as "&rsquo;".
pub fn possessive_ending(noun: Str, is_plural: Bool, apostrophe: Str, capitals: Capitals) -> Text {
  if is_plural and noun.ends_with("s") { return apostrophe }
  if capitals == :upper { "{apostrophe}S" } else { "{apostrophe}s" }
}

// From the offset `symbols_from` on, every Greek letter is a symbol, and keeps its case. So does
// any letter with a byte that `fixed` marks. Bytes past the end of `fixed` aren't marked.
pub fn with_capitals(
  phrase: Str,
  capitals: Capitals,
  symbols_from: Int? = none,
  fixed: [Bool] = [],
) -> Text {
  claim if capitals == :as_written { result == phrase }

  if capitals == :as_written { return phrase }

  // `marks` starts where `word` does.
  var written = "", word = "", marks = fixed, keeps_greek = false
  for (at, c) in unicode.char_indices(phrase) {
    if symbols_from == at { keeps_greek = true }
    if c.is_space() or is_dash(c) {
      written.add(word_with_capitals(word, marks, capitals, written.is_empty(), false, keeps_greek))
      written.push_char(c)
      marks = marks_after(marks, word.size + c.utf8_size())
      word.clear()
    } else {
      word.push_char(c)
    }
  }

  written + word_with_capitals(word, marks, capitals, written.is_empty(), true, keeps_greek)
}

fn marks_after(fixed: [Bool], bytes: Size) -> [Bool] { fixed[min(bytes, fixed.size)..] }

fn word_with_capitals(
  word: Str,
  fixed: [Bool],
  capitals: Capitals,
  is_first: Bool,
  is_last: Bool,
  keeps_greek: Bool,
) -> Text {
  match capitals {
    :sentence if is_first => with_initial(word, fixed, keeps_greek)
    :title if is_first or is_last or not minor_words.has(word) =>
      with_initial(word, fixed, keeps_greek)
    :upper if not keeps_its_case(word) => in_upper_case(word, fixed, keeps_greek)
    :as_written | :sentence | :title | :upper => word
  }
}

fn in_upper_case(word: Str, fixed: [Bool], keeps_greek: Bool) -> Text {
  letters = unicode.graphemes(word).list()
  var written = "", marks = fixed
  for at, letter in letters {
    if marks.first_items(letter.size).has(true) or is_greek_symbol(letters, at, keeps_greek) {
      written.add(letter)
    } else {
      written.add(unicode.upper(letter))
    }

    marks = marks_after(marks, letter.size)
  }

  written
}

// A Greek letter with no other beside it is always a symbol. As a capital, the β of "β2-agonist"
// would read as a Latin B.
fn is_greek_symbol(letters: [Str], at: Size, keeps_greek: Bool) -> Bool {
  if keeps_greek {
    return letters.get(at) is some(letter) and letter.chars.any(is_greek)
  }

  is_greek_at(letters, at) and not is_greek_at(letters, at - 1) and not is_greek_at(letters, at + 1)
}

fn is_greek_at(letters: [Str], at: Int) -> Bool {
  letters.get(at)?.chars.first() is some(c) and is_greek(c)
}

// Unicode doesn't count the micro sign as Greek, but its capital is.
fn is_greek(c: Char) -> Bool { unicode.script(c) == :greek or c == '\u{b5}' }

fn with_initial(word: Str, fixed: [Bool], keeps_greek: Bool) -> Text {
  // A word that has a capital already, such as "microRNA", is spelled that way on purpose. One
  // after a "(", as in "iron(III)", says nothing about the letters before that.
  (opening, rest) = split_at_first_letter(word)
  if rest.cut('(').0.chars.any(letter => unicode.is_upper(letter)) { return word }
  if keeps_its_case(word) or fixed.get(opening.size) == true { return word }
  if is_greek_symbol(unicode.graphemes(rest).list(), 0, keeps_greek) { return word }

  initial = rest.chars.first() else return word
  "{opening}{as_capital(initial)}{rest[initial.utf8_size()..]}"
}

// Whether the word begins as "pH" and "p53" do.
fn keeps_its_case(word: Str) -> Bool {
  var letters = unicode.graphemes(split_at_first_letter(word).1)
  first = letters.next()?.chars.first() else return false
  second = letters.next()?.chars.first() else return false
  unicode.is_lower(first) and (unicode.is_upper(second) or unicode.is_digit(second))
}

fn split_at_first_letter(word: Str) -> (Str, Str) {
  unicode.split_prefix_where(word, c => {
    c is '(' | '*' | '_' | '¿' | '¡' or is_quotation_mark(c) or unicode.is_default_ignorable(c)
  })
}

fn is_quotation_mark(c: Char) -> Bool {
  match c {
    '"' | '\'' | '«' | '»' | '‹' | '›' => true
    // Curly ones, high and low.
    '\u{2018}'..='\u{201f}' | '\u{2e42}' => true
    // East Asian ones.
    '\u{300c}'..='\u{300f}' | '\u{301d}'..='\u{301f}' => true
    '\u{fe41}'..='\u{fe44}' | '\u{ff02}' | '\u{ff07}' | '\u{ff62}' | '\u{ff63}' => true
    // Ornaments.
    '\u{275b}'..='\u{2760}' | '\u{276e}' | '\u{276f}' | '\u{1f676}'..='\u{1f678}' => true
    else => false
  }
}

// A ligature such as "ﬁ" is taken apart, since it has no capital of its own.
fn as_capital(initial: Char) -> Text {
  is_ligature = initial is '\u{fb00}'..='\u{fb06}' | '\u{fb13}'..='\u{fb17}' | '\u{587}'
  if not is_ligature { return "{unicode.title_char(initial)}" }

  var letters = ""
  for c in unicode.nfkd("{initial}").chars {
    letters.push_char(if letters.is_empty() { unicode.title_char(c) } else { c })
  }

  letters
}
