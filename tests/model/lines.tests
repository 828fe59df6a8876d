// A slow model of which lines go with their marks.

import abbreviations { Piece, Written }

// The text that the same pieces give as tags, where a line of marks goes with them. In the sketch,
// "<" and ">" are verbatim marks, and "#" is any other.
pub fn text_from_tags(pieces: [Piece], references: [Written]) -> Text {
  var sketch = "", rest = references
  for piece in pieces {
    match piece {
      :text(words) => sketch += words
      :verbatim(words) => sketch += "<{words}>"
      :begin(_) | :end(_) => sketch += "#"
      :reference(_) => {
        sketch += rest[0].text
        rest = rest[1..]
      }
    }
  }

  var text = ""
  for line in sketch.replace("\n", "\n|").split('|') {
    content = line.strip_suffix("\r\n") else line.trim_suffix("\n")
    marks = content.replace(" ", "").replace("\t", "")
    goes = not marks.is_empty()
      and marks.chars.all(c => c is '#' | '<' | '>')
      and not marks.contains("<>")
    if not goes {
      text += line.replace("#", "").replace("<", "").replace(">", "")
    }
  }

  text
}
