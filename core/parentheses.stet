// Finds the pieces that are inside the author's own parentheses.

import ./pieces { Piece, regions_around }

// The pieces that hold each unclosed "(", after reading `words` of the piece at `at`.
spec fn unclosed_after(unclosed: [Int], words: [u8], at: Int) -> [Int] {
  claim every each in result { each == at or unclosed.has(each) }

  byte = words.last() else return unclosed
  open = unclosed_after(unclosed, words[..words.size - 1], at)
  if byte == '(' {
    open + [at]
  } else if byte == ')' and open.size > 0 {
    open[..open.size - 1]
  } else {
    open
  }
}

// The same just before the piece at `at`, for the innermost region's own text.
spec fn unclosed_before(pieces: [Piece], at: Int) -> [Int] {
  claim every each in result { 0 <= each < at }
  decreases at

  if at <= 0 or at > pieces.size { return [] }
  match pieces[at - 1] {
    :text(words) => unclosed_after(unclosed_before(pieces, at - 1), words, at - 1)
    :begin(_) => []
    :end(_) if regions_around(pieces, at - 1).last() is some(begin) =>
      unclosed_before(pieces, begin)
    else => unclosed_before(pieces, at - 1)
  }
}

// Whether `words` of the piece at `closed_at` close a "(" that's in the piece at `opened_at`.
spec fn closes(unclosed: [Int], words: [u8], opened_at: Int, closed_at: Int) -> Bool {
  byte = words.last() else return false
  earlier = words[..words.size - 1]
  closes(unclosed, earlier, opened_at, closed_at)
    or (byte == ')' and unclosed_after(unclosed, earlier, closed_at).last() == opened_at)
}

spec fn hold_a_pair(pieces: [Piece], opened_at: Int, closed_at: Int) -> Bool {
  pieces.get(closed_at) is some(:text(words))
    and closes(unclosed_before(pieces, closed_at), words, opened_at, closed_at)
}

pub spec fn is_enclosed(pieces: [Piece], at: Int) -> Bool {
  any opened_at in 0..at + 1 {
    any closed_at in at + 1..pieces.size { hold_a_pair(pieces, opened_at, closed_at) }
  }
}

// Says of each piece whether a pair of parentheses surrounds it. The regions have to nest properly.
//
// Only pairs count, so a lone "(" as in ":(" doesn't affect the rest of the document. Both halves
// have to be in the same region, so an "a)" in a footnote doesn't end a remark in the main text.
pub fn find_enclosed(pieces: [Piece]) -> List<Bool> {
  proved require every at, piece in pieces {
    if piece is :end(_) { regions_around(pieces, at).size > 0 }
  }

  claim result.size == pieces.size
  claim every at in 0..pieces.size { result[at] == is_enclosed(pieces, at) }

  reaches = find_reaches(pieces)
  var enclosed = List<Bool>(), furthest = 0
  for at, reach in reaches {
    invariant enclosed.size == at
    invariant every done in 0..at { reaches[done] <= furthest }
    invariant furthest == 0 or any done in 0..at { reaches[done] == furthest }
    invariant every done in 0..at { enclosed[done] == is_enclosed(pieces, done) }

    furthest = max(furthest, reach)
    enclosed.push(at < furthest)
  }

  enclosed
}

// For each piece, finds the last one that closes a "(" of its own, or 0 if none does.
fn find_reaches(pieces: [Piece]) -> List<Size> {
  proved require every at, piece in pieces {
    if piece is :end(_) { regions_around(pieces, at).size > 0 }
  }

  claim result.size == pieces.size
  claim every from, reach in result { reach == 0 or hold_a_pair(pieces, from, reach) }
  claim every from, reach in result {
    every to in reach + 1..pieces.size { not hold_a_pair(pieces, from, to) }
  }

  var reaches = List.filled(pieces.size, Size(0))

  // The pieces that hold each unclosed "(" of this region, and the same for the regions around it.
  var unclosed = List<Int>(), outer_regions = List<List<Int>>()
  for at, piece in pieces {
    invariant unclosed == unclosed_before(pieces, at)
    invariant outer_regions.size == regions_around(pieces, at).size
    invariant every depth, begin in regions_around(pieces, at) {
      outer_regions[depth] == unclosed_before(pieces, begin)
    }

    match piece {
      :text(words) => pair_up(edit unclosed, edit reaches, words, at)
      :begin(_) => outer_regions.push(replace(edit unclosed, []))
      :end(_) => unclosed = outer_regions.pop() else panic("the regions nest properly")
      :verbatim(_) | :reference(_) => {}
    }
  }

  reaches
}

// Reads the parentheses of the piece at `at`.
fn pair_up(edit unclosed: List<Int>, edit reaches: List<Size>, words: [u8], at: Size) {
  proved require at < reaches.size and every each in unclosed { 0 <= each < at }
  claim unclosed == unclosed_after(old unclosed, words, at)
  claim reaches.size == old reaches.size
  claim every from, reach in reaches {
    reach == if closes(old unclosed, words, from, at) { at } else { (old reaches)[from] }
  }

  for offset, byte in words {
    // What's still open is just what the words so far have left open.
    invariant unclosed == unclosed_after(old unclosed, words[..offset], at)

    if byte == '(' { unclosed.push(at) }
    if byte == ')' and unclosed.pop() is some(opened_at) { reaches[opened_at] = at }
  }
}
