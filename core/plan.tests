fn in_main(term: Size, part: Size = 0) -> Mention {
  Mention { term, place: Place { outer_part: part, part, aside: none } }
}

fn in_aside(term: Size, aside: Size) -> Mention {
  Mention { term, place: Place { outer_part: 0, part: 0, aside } }
}

fn forms_of(mentions: [Mention], min_uses: MinUses = 2) -> List<Form> {
  candidates = ["A", "B"].map(short => Candidate { short, short_plural: "{short}s", min_uses })
  choose_forms(mentions, List.filled(mentions.size, Size(0)), candidates)
}

test "a repeated term is explained at its first use, and a rare one is spelled out" {
  expect forms_of([]) == []
  expect forms_of([in_main(0), in_main(1), in_main(0)]) == [:explained, :long, :short]
  expect forms_of([in_main(0), in_main(0)], 3) == [:long, :long]
  expect forms_of([in_main(0)], 1) == [:explained]
}

test "each part counts and explains for itself" {
  expect forms_of([in_main(0), in_main(0, 1), in_main(0, 1), in_main(0, 2), in_main(0)])
    == [:explained, :explained, :short, :long, :short]
}

test "an explanation in an aside counts for that aside alone" {
  expect forms_of([in_aside(0, 1), in_aside(0, 1), in_aside(0, 2), in_main(0), in_main(0)])
    == [:explained, :short, :long, :explained, :short]
}

test "an explanation in the main text counts for the asides after it" {
  expect forms_of([in_main(0), in_aside(0, 1)]) == [:explained, :short]
  expect forms_of([in_aside(0, 1), in_main(0)]) == [:long, :long]
}
