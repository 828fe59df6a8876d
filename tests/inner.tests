// Long forms that refer to other terms.

import abbreviations { Entry, Piece, Reference, Term, Written, render, render_pieces }
import ./helpers { glossary_keys, rna, rnas, term, text_of }

test "an inner reference is spelled out until its term has been explained" {
  expect text_of("[[mrna capital]] is a kind of [[rna]]. [[mrna]] and [[rna]] decay.", rnas)
    == "Messenger ribonucleic acid (mRNA) is a kind of ribonucleic acid (RNA). mRNA and RNA decay."
  expect text_of("[[rna]], [[rna]], [[trna]]", rnas) == "ribonucleic acid (RNA), RNA, transfer RNA"
}

test "README.md's examples of inner references come out as shown" {
  expect text_of("[[mrna]] is a kind of [[rna]]", rnas)
    == "messenger ribonucleic acid is a kind of ribonucleic acid"
  expect text_of("[[rna]] includes [[mrna plural]]", rnas)
    == "ribonucleic acid (RNA) includes messenger RNAs"
}

test "there's no inner reference where the outer term is short" {
  markup = "[[mrna]], [[rna]], [[mrna]]"
  expect text_of(markup, rnas) == "messenger ribonucleic acid (mRNA), ribonucleic acid, mRNA"
  expect glossary_keys(markup, rnas) == ["mrna"]
}

test "an explanation serves the later inner references that appear" {
  markup = "[[rna capital]] includes [[mrna]] and [[trna plural]]; [[mrna]] is read."
  rendered = render(markup, rnas)
  expect rendered.text
    == "Ribonucleic acid (RNA) includes messenger RNA (mRNA) and transfer RNAs; mRNA is read."
  expect rendered.glossary == [
    Entry { key: "mrna", short: "mRNA", long: "messenger ribonucleic acid" },
    Entry { key: "rna", short: "RNA", long: "ribonucleic acid" },
  ]

  expect rendered.references.size == 4
  expect rendered.references[1]
    == Written { key: "mrna", form: :explained, text: "messenger RNA (mRNA)" }
}

test "an inner reference is in its outer term's heading or part" {
  markup = "[[rna]]. [[#heading]][[trna title]][[/heading]]: "
    + "[[#standalone]]([[mrna plural]], [[mrna]])[[/standalone]]"
  expect text_of(markup, rnas)
    == "ribonucleic acid (RNA). Transfer RNA: (messenger ribonucleic acids [mRNAs], mRNA)"
  expect text_of("[[#footnote]][[rna]][[/footnote]], [[trna]]", rnas)
    == "ribonucleic acid, transfer ribonucleic acid"
}

const aide = Term { key: "aide", short: "RNA", long: "registered nursing assistant" }

test "an inner reference is spelled out if its term lost the short form" {
  markup = "[[rna]], [[aide]], [[aide]], [[aide]], [[trna]]"
  expect text_of(markup, rnas + [aide])
    == "ribonucleic acid, registered nursing assistant (RNA), RNA, RNA, transfer ribonucleic acid"
  expect glossary_keys(markup, rnas + [aide]) == ["aide"]
}

test "inner references count when terms compete, if an explanation serves them" {
  expect text_of("[[aide]], [[aide]], [[rna]], [[trna]], [[mrna]]", rnas + [aide])
    == "registered nursing assistant, registered nursing assistant, "
      + "ribonucleic acid (RNA), transfer RNA, messenger RNA"
  expect glossary_keys("[[aide]], [[aide]], [[trna]], [[rna]], [[mrna]]", rnas + [aide]) == ["aide"]
}

test "each inner reference counts once, however many direct ones come before it" {
  direct = each(1, 2, 3)
  inner = each(1, 2, 3)
  rest = "[[rna]]".repeat(direct) + "[[x]]".repeat(inner)
  added = [aide, Term { ..term("x", "[[rna]] x"), min_uses: 9 }]
  expect glossary_keys("[[aide]]".repeat(direct + inner) + rest, rnas + added) == ["aide"]
  expect glossary_keys(rest + "[[aide]]".repeat(direct + inner), rnas + added) == ["rna"]
}

test "an inner reference that only a lost short form brings out isn't counted" {
  modified = Term { key: "mod", short: "mRNA", long: "modified [[rna]]" }
  expect text_of("[[mrna]], [[mrna]], [[mod]], [[rna]], [[mod]]", rnas + [modified])
    == "messenger ribonucleic acid (mRNA), mRNA, modified ribonucleic acid, ribonucleic acid, "
      + "modified ribonucleic acid"
  expect text_of("[[mrna]], [[mrna]], [[mod]], [[rna]], [[rna]], [[mod]]", rnas + [modified])
    .ends_with("modified ribonucleic acid, ribonucleic acid (RNA), RNA, modified RNA")
}

test "pieces get inner references too, and report only their own" {
  pieces = ["rna", "rna", "trna"].map(key => Piece.reference(Reference { key }))
  expect render_pieces(pieces, rnas).references[2..]
    == [Written { key: "trna", form: :long, text: "transfer RNA" }]
}

test "verbatim marks let a long form have double brackets" {
  x = term("x", "[[#verbatim]]2-[[4-amino]methyl]phenol[[/verbatim]]")
  expect text_of("[[x]]", rnas + [x]) == "2-[[4-amino]methyl]phenol"
}

test "short forms and articles stay plain text" {
  x = Term { key: "x", short: "[[X", long: "test", short_article: "[[a]]", long_article: "[[b]]" }
  expect render("[[x article]], [[x article]]", [x]).text == "[[b]] test ([[X), [[a]] [[X"
}

const hiv: List<Term> = [
  Term { key: "hiv", short: "HIV", long: "human immunodeficiency virus" },
  Term { key: "one", short: "HIV-1", long: "[[hiv]]-1" },
]

test "an explanation doesn't just repeat its short form" {
  markup = "[[hiv]], [[hiv]], [[one]], [[one]]"
  expect text_of(markup, rnas + hiv)
    == "human immunodeficiency virus (HIV), HIV, human immunodeficiency virus-1 (HIV-1), HIV-1"
  expect glossary_keys(markup, rnas + hiv) == ["hiv", "one"]
  expect text_of(markup, rnas + [hiv[0], Term { ..hiv[1], short_first: true }])
    == "human immunodeficiency virus (HIV), HIV, HIV-1 (human immunodeficiency virus-1), HIV-1"
}

test "a single use doesn't repeat its short form, and its inner references add to no count" {
  expect text_of("[[hiv]], [[one]]", rnas + hiv)
    == "human immunodeficiency virus, human immunodeficiency virus-1"
  expect glossary_keys("[[hiv]], [[one]]", rnas + hiv) == []
  expect text_of(
    "[[hiv]], [[t]]",
    rnas + hiv + [Term { key: "t", short: "HT", long: "[[hiv]] test" }],
  ) == "human immunodeficiency virus (HIV), HIV test"
}

test "an inner plural is tried as a plural, to see if a long form would repeat its short form" {
  ic = term("ic", "integrated circuit")
  market = Term { key: "m", short: "ICs market", long: "[[ic plural]] market" }
  markup = "[[ic]], [[ic]], [[m]], [[m]]"
  expect text_of(markup, [ic, market])
    == "integrated circuit (IC), IC, integrated circuits market (ICs market), ICs market"
  expect text_of(markup, [ic, Term { ..market, short: "IC market" }])
    == "integrated circuit (IC), IC, ICs market (IC market), IC market"
}
