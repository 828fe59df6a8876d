// Writes each reference to a term in its long or short form, according to reading order and
// frequency, and lists the abbreviations that it used.

pub module

// No document, terms or options can crash or hang the program that imports this.
must not panic
must terminate

part core/rules

import ./core/capitals
import ./core/clashes
import ./core/errors
import ./core/glossary
import ./core/inner_uses
import ./core/lexicon { Lexicon }
import ./core/markup
import ./core/mistakes
import ./core/outline
import ./core/parentheses
import ./core/phrases { Point }
import ./core/pieces
import ./core/plan { Explanations, Mention }
import ./core/reading { Use, counts_for }
import ./core/short_forms
import ./core/terms
import ./core/wording

pub type Term = terms.Term
pub type MinUses = plan.MinUses
pub type Piece = pieces.Piece
pub type Region = pieces.Region
pub type Reference = terms.Reference
pub type Capitals = capitals.Capitals
pub type Form = plan.Form
pub type Entry = glossary.Entry
pub type Error = errors.Error
pub type Location = errors.Location
pub type Problem = errors.Problem

pub data Options {
  // A term is only abbreviated where its explanation would serve this many references, counting
  // the one that explains it.
  min_uses: MinUses = 2,
  // What possessives are written with.
  apostrophe: Text = "'",
}

// What a reference became.
pub data Written { key: Text, form: Form, text: Text }

pub data Rendered {
  text: Text,
  // The abbreviations that the text uses, in alphabetical order.
  glossary: List<Entry>,
  // One for each reference, in order, for a program that puts them back in its own document tree.
  references: List<Written>,
}

// The glossary as plain text, with a line for each abbreviation.
pub fn Rendered.glossary_text(self) -> Text { glossary.format(@glossary) }

// Renders text that has tags such as [[api]], [[api plural]] and [[#heading]]. README.md lists
// them.
pub fn render(document: Str, known: [Term], options: Options = Options {}) -> Rendered fails Error {
  // Once the tags are read, it gives the same answer as `render_pieces`, and so keeps its rules.
  claim if succeeds { markup.parse(document) succeeds }
  claim if markup.parse(document) returns read {
    succeeds == (Lexicon(known) returns lexicon and mistakes.has_no_mistake(read.pieces, lexicon))
      and if succeeds { result == render_pieces(read.pieces, known, options) }
  }

  parsed = markup.parse(document)
  render_pieces(parsed.pieces, known, options) catch error {
    :piece(index) = error.at else fail error
    fail Error { ..error, at: :line(parsed.lines[index]) }
  }
}

// Renders a document that a program has built. The pieces are in reading order, so a footnote goes
// where its mark is.
pub fn render_pieces(document: [Piece], known: [Term], options: Options = Options {}) -> Rendered
    fails Error {
  // A document is refused if it has a mistake and only then, and the error says where one is.
  claim if Lexicon(known) returns lexicon {
    mistakes.are_valid_terms(known)
      and identical(lexicon.terms, known)
      and succeeds == mistakes.has_no_mistake(document, lexicon)
      and if fails error { mistakes.is_mistake_in_piece(error, document, lexicon) }
  } else {
    fails error and mistakes.is_mistake_in_terms(error, known)
  }

  // core/rules.stet defines the rules that follow.
  spec uses = reading.list_uses(document, document.size)

  claim if succeeds { answers_each_reference(uses, result.references) }
  claim if succeeds { explains_before_abbreviating(uses, result.references) }
  claim if succeeds {
    gives_short_forms_one_meaning(uses, result.references, known)
  }

  claim if succeeds { keeps_unmarked_meanings(uses, result.references, known) }
  claim if succeeds {
    abbreviates_frequent_terms(uses, result.references, Lexicon(known), options.min_uses)
  }

  claim if succeeds {
    words_each_reference(
      document,
      uses,
      result.references.map(each => each.form),
      result.references,
      Lexicon(known),
      options.apostrophe,
    )
  }

  claim if succeeds {
    lists_what_is_abbreviated(result.glossary, result.references, Lexicon(known))
  }

  claim if succeeds {
    covers_inner_abbreviations(
      uses,
      result.references.map(each => each.form),
      result.glossary,
      Lexicon(known),
    )
  }

  claim if succeeds { result.text == assembled(document, result.references) }

  lexicon = Lexicon(known)
  mentions = outline.find_mentions(document, lexicon)
  candidates = known.map(term => short_forms.candidate(term, options.min_uses))
  proof mentions_stand_for_uses(document, lexicon, uses, mentions, candidates, options.min_uses)
  prove every n in 0..uses.size {
    plan.uses_served(mentions[n], mentions[n..]) == count_served(uses, n)
  } by {
    // The two sides count the same references, taken one at a time.
    counts_agree(mentions[n], mentions[n..], uses[n], uses[n..])
  }

  inner_counts = inner_uses.count(document, mentions, candidates, lexicon)
  forms = clashes.final_forms(mentions, inner_counts, candidates)

  // These three steps show rule 3 of the forms alone, before any wording is involved.
  prove every n in 0..uses.size {
    is_worth_explaining(uses, n, known, options.min_uses)
      == (count_served(uses, n) >= candidates[mentions[n].term].min_uses)
  }

  prove every n in 0..uses.size {
    if forms[n] == :explained {
      is_worth_explaining(uses, n, known, options.min_uses) or is_in_a_long_form(uses[n], lexicon)
    }
  }

  prove every n in 0..uses.size {
    if forms[n] == :long and is_worth_explaining(uses, n, known, options.min_uses) {
      any other in 0..uses.size {
        forms[other] != :long and can_lose_to(uses[n], uses[other], known)
      }
    }
  } by {
    prove any other in 0..uses.size {
      forms[other] != :long
        and clashes.mention_can_lose_to(mentions[n], mentions[other], candidates)
    }
  }

  (text, references) = write_document(document, lexicon, mentions, forms, options.apostrophe)
  prove every n, written in references { written.form == forms[n] }
  entries = glossary.list_entries(mentions, forms, lexicon)
  proof explanations_cover_inner_abbreviations(uses, references, forms, entries, lexicon)
  Rendered { text, glossary: entries, references }
}

// Returns the finished text, and what each reference became.
fn write_document(
  document: [Piece],
  lexicon: Lexicon,
  mentions: [Mention],
  forms: [Form],
  apostrophe: Str,
) -> (Text, List<Written>) {
  spec uses = reading.list_uses(document, document.size)

  proved require mistakes.has_no_mistake(document, lexicon)
  proved require outline.are_mentions_of(mentions, uses, lexicon) and forms.size == mentions.size
  claim answers_each_reference(uses, result.1) and result.1.map(each => each.form) == forms
  claim words_each_reference(document, uses, forms, result.1, lexicon, apostrophe)
  claim result.0 == assembled(document, result.1)

  enclosed = parentheses.find_enclosed(document)

  // Only inner references look explanations up, so other documents don't pay for listing them.
  has_links = not lexicon.links.terms.is_empty()
  explanations = if has_links { Explanations(mentions, forms) } else { Explanations([], []) }

  var text = "", references = List<Written>()
  for at, piece in document {
    invariant references.size == reading.list_uses(document, at).size
    invariant references.size <= uses.size
    invariant words_each_reference(document, uses, forms, references, lexicon, apostrophe)
    invariant text == assembled(document[..at], references)
    invariant every done, written in references {
      written.key == uses[done].reference.key and written.form == forms[done]
    }

    proof reading.earlier_uses_come_first(document, at + 1, document.size)

    match piece {
      :text(words) | :verbatim(words) => text.add(words)
      :reference(reference) => {
        n = references.size
        form = forms[n]
        point = Point { place: mentions[n].place, references_before: n, explanations }
        words =
          wording.write(lexicon, mentions[n].term, reference, form, enclosed[at], apostrophe, point)
        proof wording_keeps_rules(
          words, document, lexicon, uses, mentions, forms, apostrophe, point,
        )
        text.add(words)
        references.push(Written { key: reference.key, form, text: words })
      }
      :begin(_) | :end(_) => {}
    }
  }

  (text, references)
}
