// A document as a flat list of pieces, in reading order.

import ./terms { Reference }

pub type Region = standalone | heading | footnote

pub type Piece =
  | text(Text)
  // Text that isn't prose, such as code, so that its parentheses don't count.
  | verbatim(Text)
  | reference(Reference)
  // A region runs from its `begin` to its `end`. Regions may nest, but may not overlap.
  | begin(Region)
  | end(Region)
