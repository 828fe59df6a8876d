// A document as a flat list of pieces, in reading order.

import ./terms { Reference }

pub type Region = standalone | heading | footnote

pub type Piece =
  | text(Text)
  // Text that isn't prose, such as code, so that its parentheses don't count.
  | verbatim(Text)
  | reference(Reference)
  // A region runs from its `begin` to its `end`. Regions may nest, but may not overlap.
  | begin(Region)
  | end(Region)

// Where each region that's open just before the piece at `at` begins, from the outside in.
pub spec fn regions_around(pieces: [Piece], at: Int) -> [Int] {
  claim every begin in result {
    0 <= begin < at <= pieces.size and pieces[begin] is :begin(_)
  }

  if at <= 0 or at > pieces.size { return [] }
  open = regions_around(pieces, at - 1)
  match pieces[at - 1] {
    :begin(_) => open + [at - 1]
    :end(_) if open.size > 0 => open[..open.size - 1]
    else => open
  }
}

// Whether the innermost region that's open just before the piece at `at` is of this kind.
pub spec fn can_end(pieces: [Piece], at: Int, region: Region) -> Bool {
  regions_around(pieces, at).last() is some(begin) and pieces[begin] == :begin(region)
}
