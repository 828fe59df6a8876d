// Reads text with tags such as [[api plural]] and [[#heading]] into pieces.

import ./english { Capitals }
import ./errors { Error, Problem }
import ./pieces { Piece, Region }
import ./terms { Reference }

// `lines` has the line on which each piece starts.
pub data Parsed { pieces: List<Piece>, lines: List<Size> }

const verbatim_end = "/verbatim"

// What's left of the markup. `line` is the line that it starts on.
data Reader { rest: Str, line: Size = 1, is_at_line_start: Bool = true }

// Each line that's left takes a byte. Reading never raises this, so `line` can't overflow.
spec fn Reader.last_line_at_most(self) -> Int { @line + @rest.size }

// Whether there are `size` bytes left, and they end with a whole character.
spec fn Reader.can_read(self, size: Int) -> Bool {
  0 <= size <= @rest.size
    and not is_continuation_byte(@rest, size)
    and @last_line_at_most() <= 1 << 56
}

pub fn parse(markup: Str) -> Parsed {
  claim if succeeds { result.lines.size == result.pieces.size }

  var reader = Reader { rest: markup }, pieces = List<Piece>(), lines = List<Size>()
  while not reader.rest.is_empty() {
    // The count of lines stays within the size of the markup.
    invariant reader.last_line_at_most() <= markup.size + 1
    decreases reader.rest.size

    lines.push(reader.line)
    pieces.push(reader.read_piece())
  }

  Parsed { pieces, lines }
}

fn Reader.read_piece(edit self) -> Piece {
  proved require @can_read(0) and not @rest.is_empty()
  claim @last_line_at_most() <= (old self).last_line_at_most()
  claim if succeeds { @rest.size < old @rest.size }

  text_size = find_tag(@rest) else @rest.size
  if text_size > 0 { return :text(@read(text_size)) }

  line = @line
  tag = tag_at_start(@rest) else fail Error { at: :line(line), problem: :unclosed_tag }
  name = tag[2..tag.size - 2].trim()
  if not name.starts_with("#") and not name.starts_with("/") {
    _ = @read(tag.size)
    return :reference(parse_reference(name) catch problem {
      fail Error { at: :line(line), problem }
    })
  }

  @skip_mark(tag.size)
  if name == "#verbatim" {
    (start, end) = find_verbatim_end(@rest)
      else fail Error { at: :line(line), problem: :unclosed_verbatim }
    words = @read(start)
    @skip_mark(end - start)
    return :verbatim(words)
  }

  region = Region.from_name(name[1..])
    else fail Error { at: :line(line), problem: :unknown_mark(name) }
  if name.starts_with("#") { :begin(region) } else { :end(region) }
}

// A tag starts at the last two of a run of brackets, so that [[[api]]](url) is a Markdown link.
fn find_tag(text: Str) -> Size? {
  first = try text.find_bytes("[[")
  text.skip(first, "[") - 2
}

// Returns the tag with its brackets, or none if another tag or the end of the text comes first.
fn tag_at_start(text: Str) -> Str? {
  proved require text.starts_with("[[")
  claim if result is some(tag) { 4 <= tag.size <= text.size and text[tag.size - 1] == ']' }

  close = try text.find_bytes("]]")
  if text[2..close].contains("[[") { none } else { text[..close + 2] }
}

// Returns where the first [[/verbatim]] starts and ends. Like any tag, it may have spaces in it.
fn find_verbatim_end(text: Str) -> (Size, Size)? {
  claim if result is some((start, end)) {
    start < end <= text.size and text[start] == '[' and text[end - 1] == ']'
  }

  var searched = 0
  loop {
    decreases text.size - searched

    name_start = searched + try text.bytes[searched..].find_bytes(verbatim_end)
    searched = name_start + verbatim_end.size
    before = text.bytes[..name_start].trim_end()
    after = text.bytes[searched..].trim_start()
    if before.ends_with("[[") and after.starts_with("]]") {
      return (before.size - 2, text.size - after.size + 2)
    }
  }
}

fn parse_reference(tag: Str) -> Reference fails Problem {
  words = tag.words().list()
  key = words.first() else fail :empty_tag
  var reference = Reference { key }
  for word in words[1..] {
    if word == "plural" {
      reference.is_plural = true
    } else if word == "possessive" {
      reference.is_possessive = true
    } else if word == "article" {
      reference.has_article = true
    } else {
      capitals = capitals_named(word) else fail :unknown_request(word)
      if reference.capitals != :as_written and reference.capitals != capitals {
        fail :conflicting_capitals
      }

      reference.capitals = capitals
    }
  }

  reference
}

table capitals_named(word: Str) -> Capitals? {
  "capital" => :sentence
  "title"   => :title
  "upper"   => :upper
  else      => none
}

fn Reader.read(edit self, size: Size) -> Text {
  proved require @can_read(size)
  claim @last_line_at_most() <= (old self).last_line_at_most()

  text = copy @rest[..size]
  @rest = @rest[size..]
  @line += text.count("\n")
  if size > 0 { @is_at_line_start = text.ends_with("\n") }
  text
}

// A mark that has a line to itself takes the line with it, and leaves no blank one in the text.
fn Reader.skip_mark(edit self, size: Size) {
  proved require @can_read(size)
  claim @last_line_at_most() <= (old self).last_line_at_most()

  began_line = @is_at_line_start
  _ = @read(size)
  if began_line and @rest.starts_with("\n") {
    _ = @read(1)
  } else if began_line and @rest.starts_with("\r\n") {
    _ = @read(2)
  }
}
