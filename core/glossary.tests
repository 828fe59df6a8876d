import ./plan { Place }
import ./terms { Term }

fn entries_for(terms: [Term], uses: [(Size, Form)]) -> List<Entry> {
  place = Place { outer_part: 0, part: 0, aside: none }
  list_entries(
    uses.map(use => Mention { term: use.0, place }),
    uses.map(use => use.1),
    Lexicon(terms),
  )
}

test "the glossary's order ignores case and accents, and then goes by the long form" {
  terms = [
    Term { key: "1", short: "PC", long: "principal component" },
    Term { key: "2", short: "EU", long: "European Union" },
    Term { key: "3", short: "mRNA", long: "messenger RNA" },
    Term { key: "4", short: "ÉNS", long: "École normale supérieure" },
    Term { key: "5", short: "PC", long: "personal computer" },
  ]

  entries = entries_for(terms, List.filled_by(5, at => (Size(at), Form.explained)))
  expect format(entries) == """
    ÉNS   École normale supérieure
    EU    European Union
    mRNA  messenger RNA
    PC    personal computer
    PC    principal component

    """
}

test "two keys for the same words make one line" {
  entry = Entry { key: "a", short: "EU", long: "European Union" }
  expect format([entry, Entry { ..entry, key: "b" }]) == "EU  European Union\n"
  expect format([]) == ""
}

test "two keys for the same words make one line, even if another entry sorts between them" {
  term = Term { key: "a", short: "IoT", long: "internet of things" }
  terms = [term, Term { ..term, key: "b", short: "IOT" }, Term { ..term, key: "c" }]
  entries = entries_for(terms, [(0, :explained), (1, :explained), (2, :explained)])
  expect format(entries) == "IoT  internet of things\nIOT  internet of things\n"
}
