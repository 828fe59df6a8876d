// Finds the pieces that are inside the author's own parentheses.

import ./pieces { Piece }

// Says of each piece whether a pair of parentheses surrounds it. The regions have to nest properly.
//
// Only pairs count, so a lone "(" as in ":(" doesn't affect the rest of the document. Both halves
// have to be in the same region, so an "a)" in a footnote doesn't end a remark in the main text.
pub fn find_enclosed(pieces: [Piece]) -> List<Bool> {
  // For each piece, how many more pairs surround it than the piece before.
  var changes = List.filled(pieces.size, 0)

  // The pieces that hold each unclosed "(" of this region, and the same for the regions around it.
  var unclosed = List<Size>(), outer_regions = List<List<Size>>()
  for at, piece in pieces {
    match piece {
      :text(words) => for byte in words.bytes {
        if byte == '(' { unclosed.push(at) }
        if byte == ')' and unclosed.pop() is some(opened_at) {
          changes[opened_at] += 1
          changes[at] -= 1
        }
      }
      :begin(_) => outer_regions.push(replace(edit unclosed, []))
      :end(_) => unclosed = outer_regions.pop() else panic("the regions nest properly")
      :verbatim(_) | :reference(_) => {}
    }
  }

  var enclosed = List<Bool>(), depth = 0
  for change in changes {
    depth += change
    enclosed.push(depth > 0)
  }

  enclosed
}
