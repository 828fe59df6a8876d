import ./plan { Place }

const candidates: List<Candidate> = [
  Candidate { short: "PC", short_plural: "PCs", min_uses: 2 },
  Candidate { short: "PC", short_plural: "PCs", min_uses: 2 },
  Candidate { short: "PCs", short_plural: "PCses", min_uses: 2 },
  Candidate { short: "PCses", short_plural: "PCseses", min_uses: 2 },
]

fn in_part(terms: [Size], outer_part: Size = 0, part: Size = 0) -> List<Mention> {
  terms.map(term => Mention { term, place: Place { outer_part, part, aside: none } })
}

test "the term that's used more keeps the short form" {
  expect final_forms(in_part([0, 1, 0, 1, 1]), candidates)
    == [:long, :explained, :long, :short, :short]
}

test "a tie goes to the term that's explained first" {
  expect final_forms(in_part([1, 0, 0, 1]), candidates) == [:explained, :long, :long, :short]
}

test "a short form clashes with another's plural" {
  expect final_forms(in_part([0, 0, 2, 2]), candidates) == [:explained, :short, :long, :long]
}

test "a term that lost doesn't keep a third from being abbreviated" {
  expect final_forms(in_part([0, 0, 2, 2, 3, 3]), candidates)
    == [:explained, :short, :long, :long, :explained, :short]
}

test "separate parts may give a short form different meanings, but nested ones may not" {
  chapter = in_part([0, 0], 1, 1)
  expect final_forms(chapter + in_part([1, 1], 2, 2), candidates)
    == [:explained, :short, :explained, :short]
  expect final_forms(chapter + in_part([1, 1], 1, 2), candidates)
    == [:explained, :short, :long, :long]
}
