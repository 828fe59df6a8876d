// Reads text with tags such as [[api plural]] and [[#heading]] into pieces.

import unicode
import ./capitals { Capitals }
import ./errors { Error, Problem }
import ./pieces { Piece, Region }
import ./terms { Reference }

// `lines` has the line on which each piece starts.
pub data Parsed { pieces: List<Piece>, lines: List<Size> }

const verbatim_begin = "#verbatim"
const verbatim_end = "/verbatim"
const spaces_and_tabs = ascii_set(" \t")

// What's left of the markup. `line` is the line that it starts on.
data Reader {
  rest: Str,
  line: Size = 1,
  is_at_line_start: Bool = true,
  is_on_line_of_marks: Bool = false,
}

// Each line that's left takes a byte. Reading never raises this, so `line` can't overflow.
spec fn Reader.last_line_at_most(self) -> Int { @line + @rest.size }

// Whether there are `size` bytes left, and they end with a whole character.
spec fn Reader.can_read(self, size: Int) -> Bool {
  0 <= size <= @rest.size
    and not is_continuation_byte(@rest, size)
    and @last_line_at_most() <= Size.largest()
}

pub fn parse(markup: Str) -> Parsed {
  claim if succeeds { result.lines.size == result.pieces.size }

  var reader = Reader { rest: markup }, pieces = List<Piece>(), lines = List<Size>()
  while not reader.rest.is_empty() {
    // The count of lines stays within the size of the markup.
    invariant reader.last_line_at_most() <= markup.size + 1
    decreases reader.rest.size

    lines.push(reader.line)
    pieces.push(reader.read_piece())
  }

  Parsed { pieces, lines }
}

fn Reader.read_piece(edit self) -> Piece {
  proved require @can_read(0) and not @rest.is_empty()
  claim @last_line_at_most() <= (old self).last_line_at_most()
  claim if succeeds { @rest.size < old @rest.size }

  text_size = find_tag(@rest) else @rest.size
  if text_size > 0 { return :text(@read_words(text_size)) }

  line = @line
  tag = tag_at_start(@rest) else fail Error { at: :line(line), problem: :unclosed_tag }
  name = tag[2..tag.size - 2].trim()
  if not is_mark(name) {
    _ = @read(tag.size)
    return :reference(parse_reference(name) catch problem {
      fail Error { at: :line(line), problem }
    })
  }

  @skip_mark(tag.size)
  if name == verbatim_begin {
    (start, end) = find_verbatim_end(@rest)
      else fail Error { at: :line(line), problem: :unclosed_verbatim }
    words = @read_words(start)
    @skip_mark(end - start)
    return :verbatim(words)
  }

  region = Region.from_name(name[1..])
    else fail Error { at: :line(line), problem: :unknown_mark(name) }
  if name.starts_with("#") { :begin(region) } else { :end(region) }
}

fn is_mark(name: Str) -> Bool { name.starts_with("#") or name.starts_with("/") }

// A tag starts at the last two of a run of brackets, so that [[[api]]](url) is a Markdown link.
fn find_tag(text: Str) -> Size? {
  first = try text.find_bytes("[[")
  text.skip(first, "[") - 2
}

// Returns the tag with its brackets, or none if another tag or the end of the text comes first.
fn tag_at_start(text: Str) -> Str? {
  proved require text.starts_with("[[")
  claim if result is some(tag) { 4 <= tag.size <= text.size and text[tag.size - 1] == ']' }

  close = try text.find_bytes("]]")
  if text[2..close].contains("[[") { none } else { text[..close + 2] }
}

// Returns where the first [[/verbatim]] starts and ends. Like any tag, it may have spaces in it.
fn find_verbatim_end(text: Str) -> (Size, Size)? {
  claim if result is some((start, end)) {
    start < end <= text.size and text[start] == '[' and text[end - 1] == ']'
  }

  var searched = 0
  loop {
    decreases text.size - searched

    name_start = searched + try text.bytes[searched..].find_bytes(verbatim_end)
    searched = name_start + verbatim_end.size
    before = text.bytes[..name_start].trim_end()
    after = text.bytes[searched..].trim_start()
    if before.ends_with("[[") and after.starts_with("]]") {
      return (before.size - 2, text.size - after.size + 2)
    }
  }
}

fn parse_reference(tag: Str) -> Reference fails Problem {
  words = tag.words().list()
  key = words.first() else fail :empty_tag
  var reference = Reference { key }
  for word in words[1..] {
    if word == "plural" {
      reference.is_plural = true
    } else if word == "possessive" {
      reference.is_possessive = true
    } else if word == "article" {
      reference.has_article = true
    } else {
      capitals = capitals_named(word) else fail :unknown_request(word)
      if reference.capitals != :as_written and reference.capitals != capitals {
        fail :conflicting_capitals
      }

      reference.capitals = capitals
    }
  }

  reference
}

table capitals_named(word: Str) -> Capitals? {
  "capital" => :sentence
  "title"   => :title
  "upper"   => :upper
  else      => none
}

fn Reader.read(edit self, size: Size) -> Text {
  proved require @can_read(size)
  claim @last_line_at_most() <= (old self).last_line_at_most()

  text = copy @rest[..size]
  @rest = @rest[size..]
  @line += text.count("\n")
  if size > 0 { @is_at_line_start = text.ends_with("\n") }
  text
}

// Reads the author's words up to a tag. If that's on a line of marks, its indent is left out.
fn Reader.read_words(edit self, size: Size) -> Text {
  proved require @can_read(size)
  claim @last_line_at_most() <= (old self).last_line_at_most()

  began_line = @is_at_line_start
  var words = @read(size)
  kept = unicode.split_suffix_where(words, c => c is ' ' | '\t').0
  is_indent = kept.size < words.size and (kept.ends_with("\n") or (kept.is_empty() and began_line))
  if is_indent and is_line_of_marks(@rest) {
    @is_on_line_of_marks = true
    words.truncate(kept.size)
  }

  words
}

// A line of marks goes with them, and leaves no blank one in the text.
fn Reader.skip_mark(edit self, size: Size) {
  proved require @can_read(size)
  claim @last_line_at_most() <= (old self).last_line_at_most()

  if @is_at_line_start { @is_on_line_of_marks = is_line_of_marks(@rest) }
  _ = @read(size)
  if not @is_on_line_of_marks { return }

  _ = @read(@rest.skip(0, spaces_and_tabs))
  if line_break_size(@rest) is some(break_size) {
    _ = @read(break_size)
    @is_on_line_of_marks = false
  }
}

// Whether the text starts with a mark, and has only marks, spaces and tabs up to the line's end.
fn is_line_of_marks(text: Str) -> Bool {
  var rest = text
  while rest.starts_with("[[") {
    decreases rest.size

    tag = tag_at_start(rest) else return false
    name = tag[2..tag.size - 2].trim()
    if not is_mark(name) { return false }

    rest = rest[rest.skip(tag.size, spaces_and_tabs)..]
    if rest.is_empty() or line_break_size(rest) is not none { return true }

    // What follows is either verbatim words or their end, and both of those keep the line.
    if name == verbatim_begin { return false }
  }

  false
}

fn line_break_size(text: Str) -> Size? {
  if text.starts_with("\n") { 1 } else if text.starts_with("\r\n") { 2 } else { none }
}
