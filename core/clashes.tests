import ./plan { Place }

const candidates: List<Candidate> = [
  Candidate { short: "PC", short_plural: "PCs", min_uses: 2 },
  Candidate { short: "PC", short_plural: "PCs", min_uses: 2 },
  Candidate { short: "PCs", short_plural: "PCses", min_uses: 2 },
  Candidate { short: "PCses", short_plural: "PCseses", min_uses: 2 },
]

fn in_part(terms: [Size], outer_part: Size = 0, part: Size = 0) -> List<Mention> {
  terms.map(term => Mention { term, place: Place { outer_part, part, aside: none } })
}

fn forms_of(mentions: [Mention]) -> List<Form> {
  final_forms(mentions, List.filled(mentions.size, Size(0)), candidates)
}

test "the term that's used more keeps the short form" {
  expect forms_of(in_part([0, 1, 0, 1, 1])) == [:long, :explained, :long, :short, :short]
}

test "a tie goes to the term that's explained first" {
  expect forms_of(in_part([1, 0, 0, 1])) == [:explained, :long, :long, :short]
}

test "a short form clashes with another's plural" {
  expect forms_of(in_part([0, 0, 2, 2])) == [:explained, :short, :long, :long]
}

test "a term that lost doesn't keep a third from being abbreviated" {
  expect forms_of(in_part([0, 0, 2, 2, 3, 3]))
    == [:explained, :short, :long, :long, :explained, :short]
}

test "separate parts may give a short form different meanings, but nested ones may not" {
  chapter = in_part([0, 0], 1, 1)
  expect forms_of(chapter + in_part([1, 1], 2, 2)) == [:explained, :short, :explained, :short]
  expect forms_of(chapter + in_part([1, 1], 1, 2)) == [:explained, :short, :long, :long]
}
