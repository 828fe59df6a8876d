// Gives a phrase its capitals, a word at a time.

import unicode
import ./english { is_dash }

// Which letters of a long form are made capitals: none, the first, those that a title has, or all.
pub type Capitals = as_written | sentence | title | upper

// A long form, an article or both as they're written in one place, before capitals or a possessive.
pub data Phrase {
  text: Text,
  // Says of each byte whether it's in an inner reference's short form, which keeps its case. The
  // list may end after the last byte that is.
  is_in_short_form: List<Bool> = [],
  // In the words that start at this offset or later, every Greek letter is a symbol, and keeps its
  // case. Elsewhere, only one with no other beside it is.
  greek_symbols_from: Size? = none,
}

// What comes between two spaces or dashes, which may be nothing, and all that decides its capitals.
data Word {
  text: Str,
  is_first: Bool,
  is_last: Bool,
  // As in a Phrase, but from the word's first byte on.
  is_in_short_form: [Bool],
  // Whether it's at `greek_symbols_from` or later.
  has_greek_symbols: Bool,
}

// The words that a title leaves in lower case.
const minor_words: List<Text> = [
  "a", "an", "and", "as", "at", "but", "by", "for", "from", "in", "nor", "of", "on", "or", "per",
  "the", "to", "with",
]

pub fn with_capitals(take phrase: Phrase, capitals: Capitals) -> Text {
  claim if capitals == :as_written { result == old phrase.text }

  if capitals == :as_written { return phrase.text }

  var written = "", rest: Str = phrase.text
  written.reserve(phrase.text.size)
  loop {
    decreases rest.size

    (text, after) = unicode.split_prefix_where(rest, c => not c.is_space() and not is_dash(c))
    start = phrase.text.size - rest.size
    word = Word {
      text,
      is_first: start == 0,
      is_last: after.is_empty(),
      is_in_short_form: skip(phrase.is_in_short_form, start),
      has_greek_symbols: phrase.greek_symbols_from is some(first) and start >= first,
    }

    written.add(word.with_capitals(capitals))

    gap = after.chars.first() else return written
    written.push_char(gap)
    rest = after[gap.utf8_size()..]
  }
}

fn skip(is_in_short_form: [Bool], bytes: Size) -> [Bool] {
  is_in_short_form[min(bytes, is_in_short_form.size)..]
}

fn Word.with_capitals(self, capitals: Capitals) -> Text {
  match capitals {
    :sentence if @is_first => @with_initial()
    :title if @is_first or @is_last or not minor_words.has(@text) => @with_initial()
    :upper => @in_upper_case()
    :as_written | :sentence | :title => @text
  }
}

fn Word.with_initial(self) -> Text {
  // A word that has a capital already, such as "microRNA", is spelled that way on purpose. One
  // after a "(", as in "iron(III)", says nothing about the letters before that.
  (opening, rest) = split_at_first_letter(@text)
  if rest.cut('(').0.chars.any(letter => unicode.is_upper(letter)) { return @text }

  initial = rest.chars.first() else return @text
  keeps_its_case = @keeps_its_whole_case()
    or @is_in_short_form.get(opening.size) == true
    or @is_greek_symbol(unicode.graphemes(rest).list(), 0)
  if keeps_its_case { return @text }
  "{opening}{as_capital(initial)}{rest[initial.utf8_size()..]}"
}

fn Word.in_upper_case(self) -> Text {
  if @keeps_its_whole_case() { return @text }

  letters = unicode.graphemes(@text).list()
  var written = "", is_in_short_form = @is_in_short_form
  for at, letter in letters {
    if is_in_short_form.first_items(letter.size).has(true) or @is_greek_symbol(letters, at) {
      written.add(letter)
    } else {
      written.add(unicode.upper(letter))
    }

    is_in_short_form = skip(is_in_short_form, letter.size)
  }

  written
}

// Whether the word begins as "pH" and "p53" do.
fn Word.keeps_its_whole_case(self) -> Bool {
  var letters = unicode.graphemes(split_at_first_letter(@text).1)
  first = letters.next()?.chars.first() else return false
  second = letters.next()?.chars.first() else return false
  unicode.is_lower(first) and (unicode.is_upper(second) or unicode.is_digit(second))
}

// Whether the one at `at` among the word's `letters` is a symbol. As a capital, the β of
// "β2-agonist" would read as a Latin B.
fn Word.is_greek_symbol(self, letters: [Str], at: Size) -> Bool {
  if @has_greek_symbols {
    return letters.get(at) is some(letter) and letter.chars.any(is_greek)
  }

  is_greek_at(letters, at) and not is_greek_at(letters, at - 1) and not is_greek_at(letters, at + 1)
}

fn is_greek_at(letters: [Str], at: Int) -> Bool {
  letters.get(at)?.chars.first() is some(c) and is_greek(c)
}

// Unicode doesn't count the micro sign as Greek, but its capital is.
fn is_greek(c: Char) -> Bool { unicode.script(c) == :greek or c == '\u{b5}' }

fn split_at_first_letter(word: Str) -> (Str, Str) {
  unicode.split_prefix_where(word, c => {
    c is '(' | '*' | '_' | '¿' | '¡' or is_quotation_mark(c) or unicode.is_default_ignorable(c)
  })
}

fn is_quotation_mark(c: Char) -> Bool {
  match c {
    '"' | '\'' | '«' | '»' | '‹' | '›' => true
    // Curly ones, high and low.
    '\u{2018}'..='\u{201f}' | '\u{2e42}' => true
    // East Asian ones.
    '\u{300c}'..='\u{300f}' | '\u{301d}'..='\u{301f}' => true
    '\u{fe41}'..='\u{fe44}' | '\u{ff02}' | '\u{ff07}' | '\u{ff62}' | '\u{ff63}' => true
    // Ornaments.
    '\u{275b}'..='\u{2760}' | '\u{276e}' | '\u{276f}' | '\u{1f676}'..='\u{1f678}' => true
    else => false
  }
}

// A ligature such as "ﬁ" is taken apart, since it has no capital of its own.
fn as_capital(initial: Char) -> Text {
  is_ligature = initial is '\u{fb00}'..='\u{fb06}' | '\u{fb13}'..='\u{fb17}' | '\u{587}'
  if not is_ligature { return "{unicode.title_char(initial)}" }

  var letters = ""
  for c in unicode.nfkd("{initial}").chars {
    letters.push_char(if letters.is_empty() { unicode.title_char(c) } else { c })
  }

  letters
}
