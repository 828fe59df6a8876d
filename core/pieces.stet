// A document as a flat list of pieces, in reading order.

import ./terms { Reference }

pub type Region = standalone | heading | footnote

// A region runs from its `begin` to its `end`. Regions may nest, but may not overlap.
pub type Piece = text(Text) | reference(Reference) | begin(Region) | end(Region)
