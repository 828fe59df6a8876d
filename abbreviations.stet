// Writes each reference to a term in its long or short form, according to reading order and
// frequency, and lists the abbreviations that it used.

pub module

// No document, terms or options can crash or hang the program that imports this.
must not panic
must terminate

part core/rules

import ./core/clashes
import ./core/english
import ./core/errors
import ./core/glossary
import ./core/inner_uses
import ./core/lexicon { Lexicon }
import ./core/markup
import ./core/mistakes
import ./core/outline
import ./core/parentheses
import ./core/phrases
import ./core/pieces
import ./core/plan
import ./core/reading { Use, counts_for }
import ./core/terms

pub type Term = terms.Term
pub type MinUses = plan.MinUses
pub type Piece = pieces.Piece
pub type Region = pieces.Region
pub type Reference = terms.Reference
pub type Capitals = english.Capitals
pub type Form = plan.Form
pub type Entry = glossary.Entry
pub type Error = errors.Error
pub type Location = errors.Location
pub type Problem = errors.Problem

pub data Options {
  // A term is only abbreviated where its explanation would serve this many references, counting
  // the one that explains it.
  min_uses: MinUses = 2,
  // What possessives are written with.
  apostrophe: Text = "'",
}

// What a reference became.
pub data Written { key: Text, form: Form, text: Text }

pub data Rendered {
  text: Text,
  // The abbreviations that the text uses, in alphabetical order.
  glossary: List<Entry>,
  // One for each reference, in order, for a program that puts them back in its own document tree.
  references: List<Written>,
}

// The glossary as plain text, with a line for each abbreviation.
pub fn Rendered.glossary_text(self) -> Text { glossary.format(@glossary) }

// Renders text that has tags such as [[api]], [[api plural]] and [[#heading]]. README.md lists
// them.
pub fn render(document: Str, known: [Term], options: Options = Options {}) -> Rendered fails Error {
  // Once the tags are read, it gives the same answer as `render_pieces`, and so keeps its rules.
  claim if succeeds { markup.parse(document) succeeds }
  claim if markup.parse(document) returns read {
    succeeds == mistakes.has_no_mistake(read.pieces, known)
      and if succeeds { result == render_pieces(read.pieces, known, options) }
  }

  parsed = markup.parse(document)
  render_pieces(parsed.pieces, known, options) catch error {
    :piece(index) = error.at else fail error
    fail Error { ..error, at: :line(parsed.lines[index]) }
  }
}

// Renders a document that a program has built. The pieces are in reading order, so a footnote goes
// where its mark is.
pub fn render_pieces(document: [Piece], known: [Term], options: Options = Options {}) -> Rendered
    fails Error {
  // A document is refused if it has a mistake and only then, and the error says where one is.
  claim succeeds == mistakes.has_no_mistake(document, known)
  claim if fails error {
    mistakes.is_mistake_in_term(error, known)
      or mistakes.is_mistake_in_piece(error, document, known)
  }

  // core/rules.stet defines the rules that follow.
  spec uses = reading.list_uses(document, document.size)

  claim if succeeds { answers_each_reference(uses, result.references) }
  claim if succeeds { explains_before_abbreviating(uses, result.references) }
  claim if succeeds {
    gives_short_forms_one_meaning(uses, result.references, known)
  }

  claim if succeeds { keeps_unmarked_meanings(uses, result.references, known) }
  claim if succeeds {
    abbreviates_frequent_terms(uses, result.references, known, options.min_uses)
  }

  claim if succeeds {
    words_each_reference(document, uses, result.references, known, options.apostrophe)
  }

  claim if succeeds {
    lists_what_is_abbreviated(result.glossary, result.references, known)
  }

  claim if succeeds { result.text == assembled(document, result.references) }

  lexicon = Lexicon(known)
  mentions = outline.find_mentions(document, lexicon)
  candidates = known.map(term => terms.candidate(term, options.min_uses))
  proof mentions_stand_for_uses(document, known, uses, mentions, candidates, options.min_uses)
  prove every n in 0..uses.size {
    plan.uses_served(mentions[n], mentions[n..]) == count_served(uses, n)
  } by {
    counts_agree(mentions[n], mentions[n..], uses[n], uses[n..])
  }

  inner_counts = inner_uses.count(document, mentions, candidates, lexicon.links)
  forms = clashes.final_forms(mentions, inner_counts, candidates)

  // These three steps show rule 4 of the forms alone, before any wording is involved.
  prove every n in 0..uses.size {
    is_worth_explaining(uses, n, known, options.min_uses)
      == (count_served(uses, n) >= candidates[mentions[n].term].min_uses)
  }

  prove every n in 0..uses.size {
    if forms[n] == :explained { is_worth_explaining(uses, n, known, options.min_uses) }
  }

  prove every n in 0..uses.size {
    if forms[n] == :long and is_worth_explaining(uses, n, known, options.min_uses) {
      any other in 0..uses.size {
        forms[other] != :long and can_lose_to(uses[n], uses[other], known)
      }
    }
  } by {
    prove plan.choose_forms(mentions, inner_counts, candidates)[n] != :long
    prove any other in 0..uses.size {
      forms[other] != :long
        and clashes.mention_can_lose_to(mentions[n], mentions[other], candidates)
    }
  }

  enclosed = parentheses.find_enclosed(document)
  explanations = if lexicon.links.terms.is_empty() {
    none
  } else {
    plan.Explanations(mentions, forms)
  }

  var text = "", references = List<Written>()
  for at, piece in document {
    invariant references.size == reading.list_uses(document, at).size
    invariant references.size <= uses.size
    invariant words_each_reference(document, uses, references, known, options.apostrophe)
    invariant text == assembled(document[..at], references)
    invariant every n, written in references {
      written.key == uses[n].reference.key and written.form == forms[n]
    }

    proof reading.earlier_uses_come_first(document, at + 1, document.size)

    match piece {
      :text(words) | :verbatim(words) => text.add(words)
      :reference(reference) => {
        count = references.size
        form = forms[count]
        mention = mentions[count]
        term = known[mention.term]
        var built: terms.Phrase? = none
        if form != :short and explanations is some(earlier) and terms.has_tags(term) {
          built = phrases.build(lexicon, mention.term, reference, inner => {
            earlier.serve(plan.Mention { ..mention, term: inner }, count)
          })
        }

        words = terms.write(term, reference, form, enclosed[at], options.apostrophe, built)
        text.add(words)
        references.push(Written { key: reference.key, form, text: words })
      }
      :begin(_) | :end(_) => {}
    }
  }

  Rendered { text, glossary: glossary.list_entries(mentions, forms, lexicon), references }
}
