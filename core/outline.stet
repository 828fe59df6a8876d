// Checks a document against its terms, and finds which term and place each reference has.

import ./errors { Error }
import ./lexicon { Lexicon, is_first_with_key }
import ./mistakes
import ./pieces { Piece, Region, regions_around }
import ./plan { Mention, Place, unmarked_part }
import ./reading { Use, counts_for, is_use_in, list_uses, parts_among }
import ./terms { Reference }

// A region that has begun and hasn't ended. `began_at` is the position of its first piece.
data OpenRegion { region: Region, began_at: Size, place: Place }

// The text outside every region.
const unmarked = Place { outer_part: unmarked_part, part: unmarked_part, aside: none }

// Whether these are the numbers of the place inside those regions. A region's number is one more
// than the position at which it begins.
spec fn is_place_inside(place: Place, regions: [Int], parts: [Int]) -> Bool {
  place.outer_part == (parts.first() else -1) + 1
    and place.part == (parts.last() else -1) + 1
    and (place.aside is none) == (regions.last() == parts.last())
    and if place.aside is some(aside) { regions.last() == aside - 1 }
}

pub spec fn is_mention_of(mention: Mention, use: Use, lexicon: Lexicon) -> Bool {
  is_first_with_key(lexicon.terms, mention.term, use.reference.key)
    and lexicon.can_write(mention.term, use.reference)
    and is_place_inside(mention.place, use.regions, use.parts)
}

pub spec fn are_mentions_of(mentions: [Mention], uses: [Use], lexicon: Lexicon) -> Bool {
  mentions.size == uses.size
    and every n in 0..uses.size { is_mention_of(mentions[n], uses[n], lexicon) }
}

// Returns a mention for each reference, in order.
pub fn find_mentions(pieces: [Piece], lexicon: Lexicon) -> List<Mention> {
  claim succeeds == mistakes.has_no_mistake(pieces, lexicon)
  claim if fails error { mistakes.is_mistake_in_piece(error, pieces, lexicon) }
  claim if succeeds {
    every mention in result { mention.term < lexicon.terms.size }
  }

  claim if succeeds {
    are_mentions_of(result, list_uses(pieces, pieces.size), lexicon)
  }

  var mentions = List<Mention>(), open = List<OpenRegion>()
  for at, piece in pieces {
    invariant every done in 0..at { mistakes.is_valid_piece(pieces, done, lexicon) }
    invariant open.size == regions_around(pieces, at).size
    invariant every depth, each in open {
      each.began_at == regions_around(pieces, at)[depth]
        and pieces[each.began_at] == :begin(each.region)
    }

    invariant every depth, each in open {
      regions = regions_around(pieces, at)[..depth + 1]
      is_place_inside(each.place, regions, parts_among(pieces, regions))
    }

    invariant are_mentions_of(mentions, list_uses(pieces, at), lexicon)

    place = open.last()?.place else unmarked
    prove is_place_inside(
      place,
      regions_around(pieces, at),
      parts_among(pieces, regions_around(pieces, at)),
    )
    match piece {
      :text(_) | :verbatim(_) => {}
      :reference(reference) => {
        term = lexicon.positions.get(reference.key)
          else fail Error { at: :piece(at), problem: :unknown_term(reference.key) }
        check_wording(reference, lexicon, term, at)
        mentions.push(Mention { term, place })
      }
      :begin(region) => {
        open.push(OpenRegion { region, began_at: at, place: enter(place, region, at + 1) })
      }
      :end(region) => if open.pop()?.region != region {
        fail Error { at: :piece(at), problem: :unexpected_end(region) }
      }
    }
  }

  if open.last() is some(last) {
    fail Error { at: :piece(last.began_at), problem: :never_ended(last.region) }
  }

  mentions
}

// The place inside a region that begins at `outside`.
fn enter(outside: Place, region: Region, number: Size) -> Place {
  match region {
    :heading | :footnote => Place { ..outside, aside: number }
    :standalone => {
      is_outermost = outside.outer_part == unmarked_part
      outer_part = if is_outermost { number } else { outside.outer_part }
      Place { outer_part, part: number, aside: none }
    }
  }
}

// This doesn't depend on the form that the reference ends up in, so a section that's accepted in
// one document is accepted in any other.
fn check_wording(reference: Reference, lexicon: Lexicon, position: Size, at: Size) {
  require position < lexicon.terms.size

  if reference.is_plural and not lexicon.has_plural(position) {
    fail Error { at: :piece(at), problem: :needs_long_plural(reference.key) }
  }

  if reference.has_article and reference.is_plural {
    fail Error { at: :piece(at), problem: :article_on_plural }
  }

  if reference.has_article and lexicon.lacks_articles(position) is some(key) {
    fail Error { at: :piece(at), problem: :needs_articles(key) }
  }
}

// Comparing the numbers in two mentions is as good as comparing all the regions around them.
pub proof fn numbers_tell_regions_apart(
  pieces: [Piece],
  lexicon: Lexicon,
  a: Mention,
  b: Mention,
  a_use: Use,
  b_use: Use,
) {
  require is_use_in(a_use, pieces), is_use_in(b_use, pieces)
  require is_mention_of(a, a_use, lexicon), is_mention_of(b, b_use, lexicon)
  claim (a.term == b.term) == (a_use.reference.key == b_use.reference.key)
  claim (a.place.outer_part == b.place.outer_part) == (a_use.parts.first() == b_use.parts.first())
  claim (b.place.outer_part == unmarked_part) == (b_use.parts.size == 0)
  claim plan.serves(a, b) == counts_for(a_use, b_use)
  claim plan.serves(a, Mention { ..b, term: a.term }) == reading.reaches(a_use, b_use)

  // For each of the two, the innermost region decides all those around it.
  reading.regions_keep_their_surroundings(pieces, a_use.at)
  reading.regions_keep_their_surroundings(pieces, b_use.at)

  // So does the innermost part.
  reading.innermost_part_decides(pieces, a_use.at)
  reading.innermost_part_decides(pieces, b_use.at)
}
