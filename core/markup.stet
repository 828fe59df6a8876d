// Reads text with tags such as [[api plural]] and [[#heading]] into pieces.

import ./capitals { Capitals }
import ./errors { Error, Location, Problem }
import ./lines_of_marks { LineKind }
import ./pieces { Piece, Region }
import ./tags
import ./terms { Reference }

// `lines` has the line on which each piece starts.
pub data Parsed { pieces: List<Piece>, lines: List<Size> }

// What's left of the markup, and the number and kind of the line that it starts on. `read_words`
// keeps `line_kind` up to date, so it has to be called before every tag, even for no words.
data Reader { rest: Str, line: Size = 1, line_kind: LineKind = :just_begun }

// Each line that's left takes a byte. Reading never raises this, so `line` can't overflow.
spec fn Reader.last_line_at_most(self) -> Int { @line + @rest.size }

// Whether there are `size` bytes left, and they end with a whole character.
spec fn Reader.can_read(self, size: Int) -> Bool {
  0 <= size <= @rest.size
    and not is_continuation_byte(@rest, size)
    and @last_line_at_most() <= Size.largest()
}

pub fn parse(markup: Str) -> Parsed {
  claim if succeeds { result.lines.size == result.pieces.size }

  var reader = Reader { rest: markup }, pieces = List<Piece>(), lines = List<Size>()
  while not reader.rest.is_empty() {
    // The count of lines stays within the size of the markup.
    invariant reader.last_line_at_most() <= markup.size + 1
    decreases reader.rest.size

    line = reader.line
    words = reader.read_words(tags.find_first(reader.rest) else reader.rest.size)
    if not words.is_empty() {
      lines.push(line)
      pieces.push(:text(words))
    }

    if reader.rest.is_empty() { break }

    lines.push(reader.line)
    pieces.push(reader.read_tag())
  }

  Parsed { pieces, lines }
}

// Reads a reference, a mark, or verbatim text with both its marks.
fn Reader.read_tag(edit self) -> Piece {
  proved require @can_read(0) and @rest.starts_with("[[")
  claim @last_line_at_most() <= (old self).last_line_at_most()
  claim if succeeds { @rest.size < old @rest.size }

  at: Location = :line(@line)
  tag = tags.at_start(@rest) else fail Error { at, problem: :unclosed_tag }
  _ = @read(tag.size)
  if not tag.is_mark() {
    return :reference(parse_reference(tag.name) catch problem { fail Error { at, problem } })
  }

  if tag.begins_verbatim() {
    (start, end) = tags.find_verbatim_end(@rest) else fail Error { at, problem: :unclosed_verbatim }
    words = @read_words(start)
    _ = @read(end - start)
    return :verbatim(words)
  }

  region = Region.from_name(tag.name[1..]) else fail Error { at, problem: :unknown_mark(tag.name) }
  if tag.name.starts_with("#") { :begin(region) } else { :end(region) }
}

// Reads the text up to a tag or the end, and returns what isn't on a line of marks. This is inline
// because there's often no text at all, as between two marks.
inline fn Reader.read_words(edit self, size: Size) -> Text {
  proved require @can_read(size)
  claim @last_line_at_most() <= (old self).last_line_at_most()

  between = @read(size)
  (words, line_kind) = lines_of_marks.trim(between, @line_kind, @rest)
  @line_kind = line_kind
  words
}

inline fn Reader.read(edit self, size: Size) -> Str {
  proved require @can_read(size)
  claim @last_line_at_most() <= (old self).last_line_at_most()

  text = @rest[..size]
  @rest = @rest[size..]
  @line += text.count("\n")
  text
}

fn parse_reference(tag: Str) -> Reference fails Problem {
  words = tag.words().list()
  key = words.first() else fail :empty_tag
  var reference = Reference { key }
  for word in words[1..] {
    if word == "plural" {
      reference.is_plural = true
    } else if word == "possessive" {
      reference.is_possessive = true
    } else if word == "article" {
      reference.has_article = true
    } else {
      capitals = capitals_named(word) else fail :unknown_request(word)
      if reference.capitals != :as_written and reference.capitals != capitals {
        fail :conflicting_capitals
      }

      reference.capitals = capitals
    }
  }

  reference
}

table capitals_named(word: Str) -> Capitals? {
  "capital" => :sentence
  "title"   => :title
  "upper"   => :upper
  else      => none
}
