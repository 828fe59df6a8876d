// A document's references as a reader meets them. Only claims use this module.

import ./pieces { Piece, regions_around }
import ./terms { Reference }

// A reference, and the position of its piece. `regions` has the position at which each region
// around it begins, from the outside in, and `parts` has just the standalone ones.
pub spec data Use { reference: Reference, at: Int, regions: List<Int>, parts: List<Int> }

pub spec fn parts_among(pieces: [Piece], regions: [Int]) -> [Int] {
  regions.filter(begin => pieces.get(begin) is some(:begin(:standalone)))
}

pub spec fn parts_around(pieces: [Piece], at: Int) -> [Int] {
  parts_among(pieces, regions_around(pieces, at))
}

pub spec fn is_use_in(use: Use, pieces: [Piece]) -> Bool {
  0 <= use.at < pieces.size
    and pieces[use.at] is :reference(reference)
    and reference == use.reference
    and use.regions == regions_around(pieces, use.at)
    and use.parts == parts_around(pieces, use.at)
}

// The references among the first `count` pieces, in order.
pub spec fn list_uses(pieces: [Piece], count: Int) -> [Use] {
  claim every use in result { is_use_in(use, pieces) }

  if count <= 0 or count > pieces.size { return [] }
  at = count - 1
  :reference(reference) = pieces[at] else return list_uses(pieces, at)
  list_uses(pieces, at)
    + [Use { reference, at, regions: regions_around(pieces, at), parts: parts_around(pieces, at) }]
}

// Whether someone who reads `later` has also read `earlier`: it's in the same part, and it's in
// that part's main text or in the very same heading or footnote.
pub spec fn reaches(earlier: Use, later: Use) -> Bool {
  earlier.parts == later.parts
    and (earlier.regions.last() == earlier.parts.last() or earlier.regions == later.regions)
}

// Whether an explanation at `earlier` counts for `later`.
pub spec fn counts_for(earlier: Use, later: Use) -> Bool {
  earlier.reference.key == later.reference.key and reaches(earlier, later)
}

// The regions around a region are the same wherever in it you look from.
pub proof fn regions_keep_their_surroundings(pieces: [Piece], at: Int) {
  claim every depth, begin in regions_around(pieces, at) {
    regions_around(pieces, begin + 1) == regions_around(pieces, at)[..depth + 1]
  }

  if at > 0 { regions_keep_their_surroundings(pieces, at - 1) }
}

pub proof fn innermost_part_decides(pieces: [Piece], at: Int) {
  claim if parts_around(pieces, at).last() is some(begin) {
    parts_around(pieces, at) == parts_around(pieces, begin + 1)
  }

  regions_keep_their_surroundings(pieces, at)
  ends_at_last_part(pieces, regions_around(pieces, at))
}

proof fn ends_at_last_part(pieces: [Piece], regions: [Int]) {
  claim if parts_among(pieces, regions).last() is some(begin) {
    any depth in 0..regions.size {
      regions[depth] == begin
        and parts_among(pieces, regions[..depth + 1]) == parts_among(pieces, regions)
    }
  }

  if regions.size > 0 { ends_at_last_part(pieces, regions[..regions.size - 1]) }
}

pub proof fn earlier_uses_come_first(pieces: [Piece], count: Int, total: Int) {
  require count <= total <= pieces.size
  claim list_uses(pieces, count).is_prefix_of(list_uses(pieces, total))
  decreases total - count

  if count < total { earlier_uses_come_first(pieces, count, total - 1) }
}

// Whichever parts, headings and footnotes a reader skips, they can't skip an explanation and still
// meet a reference that it counts for.
pub proof fn explanations_cannot_be_skipped(pieces: [Piece], earlier: Use, later: Use) {
  require is_use_in(earlier, pieces), is_use_in(later, pieces), counts_for(earlier, later)
  claim every region in earlier.regions { later.regions.has(region) }

  regions_keep_their_surroundings(pieces, earlier.at)
}
