// Which article a reference takes, and when it's refused one.

import abbreviations { Error, Options, Piece, Reference, Term, render_pieces }
import ./helpers { authority, mention, refusal, rna, rnas, term, text_of, with_articles }

const terms: List<Term> = [
  authority,
  Term { key: "ngo", short: "NGO", long: "nonprofit", short_article: "an", long_article: "a" },
]

test "an article suits the form that follows it" {
  expect text_of("[[ngo article]], [[ngo article]]", terms) == "a nonprofit (NGO), an NGO"
  expect text_of("[[ngo article capital]]. [[ngo article capital possessive]]", terms)
    == "A nonprofit (NGO). An NGO's"
  expect text_of("[[ca article]]", terms) fails Error {
    at: :line(1),
    problem: :needs_articles("ca"),
  }

  expect text_of("[[ngo article plural]]", terms) fails Error {
    at: :line(1),
    problem: :article_on_plural,
  }
}

test "an article is refused for a term that gives only one of its two" {
  term = each(Term { ..authority, short_article: "a" }, Term { ..authority, long_article: "a" })
  pieces: List<Piece> = [mention, :reference(Reference { key: "ca", has_article: true })]
  expect render_pieces(pieces, [term], Options { min_uses: each(1, 9) }) fails Error {
    at: :piece(1),
    problem: :needs_articles("ca"),
  }
}

test "the article suits an inner reference as it's written there" {
  rnap = Term { ..rna, key: "rnap", short: "RNAP", long: "[[rna]] polymerase", min_uses: 9 }
  expect text_of(
    "[[rnap article capital]] makes [[rna]], which needs [[rnap article]].",
    rnas + [rnap],
  ) == "A ribonucleic acid polymerase makes ribonucleic acid (RNA), which needs an RNA polymerase."
}

test "a long form takes the article of the term whose words come first" {
  added = [
    with_articles("x", "[[y]] x"),
    with_articles("y", "[[z]] y"),
    with_articles("z", "z [[mrna]]"),
  ]
  expect text_of("[[x article]]", rnas + added) == "long_z z messenger ribonucleic acid y x"
  expect text_of("[[z]] [[z]]; [[x article]]", rnas + added).ends_with("; short_z Z y x")
  expect text_of("[[y]] [[y]]; [[x article upper]], [[x article]]", rnas + added)
    .ends_with("; SHORT_Y Y X (X), short_x X")
}

test "an inner plural brings the article of its own first words" {
  y = Term { ..with_articles("y", "y"), long_plural: "[[rna]] ys" }
  expect text_of("[[x article]]", rnas + [with_articles("x", "[[y plural]] x"), y])
    == "a ribonucleic acid ys x"
}

test "an article is refused unless every term that could come first has both" {
  (added, key) = each(
    ([term("x", "[[rna]] x"), term("y", "y")], "x"),
    ([with_articles("x", "[[y]] x"), Term { ..term("y", "y"), long_article: "a" }], "y"),
    ([with_articles("x", "[[y]] x"), with_articles("y", "[[mrna]] y")], "mrna"),
    (
      [
        with_articles("x", "[[y plural]] x"),
        Term { ..with_articles("y", "y"), long_plural: "[[mrna]] ys" },
      ],
      "mrna",
    ),
    (
      [
        with_articles("x", "[[y plural]] x"),
        Term { ..with_articles("y", "[[mrna]] y"), long_plural: "ys" },
      ],
      "mrna",
    ),
  )
  expect refusal("[[x]] [[x]]", rnas + added) is none
  expect refusal("[[x]]\n[[x article]]", rnas + added)
    == Error { at: :line(2), problem: :needs_articles(key) }
}
