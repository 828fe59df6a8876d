// Finds where tags begin and end.

const verbatim_begin = "#verbatim"
const verbatim_end = "/verbatim"

// `name` is what's inside the brackets, without the spaces around it. `size` counts them all.
pub data Tag { name: Str, size: Size }

pub fn Tag.is_mark(self) -> Bool { @name.starts_with("#") or @name.starts_with("/") }

pub fn Tag.begins_verbatim(self) -> Bool { @name == verbatim_begin }

// A tag starts at the last two of a run of brackets, so that [[[api]]](url) is a Markdown link.
pub fn find_first(text: Str) -> Size? {
  first = try text.find_bytes("[[")
  text.skip(first, "[") - 2
}

// Returns none if another tag or the end of the text comes before the closing brackets.
pub fn at_start(text: Str) -> Tag? {
  proved require text.starts_with("[[")
  claim if result is some(tag) { 4 <= tag.size <= text.size and text[tag.size - 1] == ']' }

  close = try text.find_bytes("]]")
  inside = text[2..close]
  if inside.contains("[[") { none } else { Tag { name: inside.trim(), size: close + 2 } }
}

// Returns where the first [[/verbatim]] starts and ends. Like any tag, it may have spaces in it.
pub fn find_verbatim_end(text: Str) -> (Size, Size)? {
  claim if result is some((start, end)) {
    start < end <= text.size and text[start] == '[' and text[end - 1] == ']'
  }

  var searched = 0
  loop {
    decreases text.size - searched

    name_start = searched + try text.bytes[searched..].find_bytes(verbatim_end)
    searched = name_start + verbatim_end.size
    before = text.bytes[..name_start].trim_end()
    after = text.bytes[searched..].trim_start()
    if before.ends_with("[[") and after.starts_with("]]") {
      return (before.size - 2, text.size - after.size + 2)
    }
  }
}
