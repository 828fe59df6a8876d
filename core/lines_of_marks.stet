// A line that has marks, and otherwise only spaces and tabs, goes with them, so that it leaves no
// blank line. This module decides which of the text between two tags is left.

import ./tags

// What's known of the line that a point in the markup is on.
pub type LineKind =
  // Nothing on it comes before that point.
  | just_begun
  // It's a line of marks. So up to its end, there's nothing between the tags but spaces and tabs.
  | of_marks
  // It isn't a line of marks, and all its text stays.
  | kept

const spaces_and_tabs = ascii_set(" \t")

// `between` is all the text from one tag to the next, and starts on `line`. `after` is the rest of
// the markup. Returns the part of `between` that's on no line of marks, and the line that it ends
// on.
pub fn trim(between: Str, line: LineKind, after: Str) -> (Str, LineKind) {
  from between

  var words = between
  if line == :of_marks { words = between.cut('\n').1 else return ("", :of_marks) }

  before_indent = words.trim_end_chars(spaces_and_tabs)
  is_tag_first_on_line = if before_indent.is_empty() {
    line != :kept
  } else {
    before_indent.ends_with("\n")
  }

  if is_tag_first_on_line and is_line_of_marks(after) {
    (before_indent, :of_marks)
  } else {
    (words, :kept)
  }
}

// Whether the text starts with a mark, and has only marks, spaces and tabs up to the line's end.
fn is_line_of_marks(text: Str) -> Bool {
  var rest = text
  while rest.starts_with("[[") {
    decreases rest.size

    tag = tags.at_start(rest) else return false
    if not tag.is_mark() { return false }

    rest = rest[rest.skip(tag.size, spaces_and_tabs)..]
    if rest.is_empty() or rest.starts_with("\n") or rest.starts_with("\r\n") { return true }

    // What follows is either verbatim words or their end, and both of those keep the line.
    if tag.begins_verbatim() { return false }
  }

  false
}
