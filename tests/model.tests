// Compares all that the package returns with a slow model that shares none of its code, on random
// documents that have every kind of piece and request, and parentheses in any arrangement.

import abbreviations {
  Capitals, Entry, Form, Options, Piece, Reference, Region, Rendered, Term, Written,
}
import random

// A term, with what a reader should see for it worked out by hand. `looks` has the singular and
// plural short forms, with each accented letter as one character.
data Sample { term: Term, shorts: Text, longs: Text, looks: List<Text> }

// These are in the glossary's order.
const samples: List<Sample> = [
  Sample {
    term: Term {
      key: "ca",
      short: "CA",
      long: "city agency",
      short_article: "a",
      long_article: "a",
    },
    shorts: "CAs",
    longs: "city agencies",
    looks: ["CA", "CAs"],
  },
  Sample {
    term: Term { key: "cas", short: "CAs", long: "cable splice", short_plural: "CAses" },
    shorts: "CAses",
    longs: "cable splices",
    looks: ["CAs", "CAses"],
  },
  Sample {
    term: Term {
      key: "split",
      short: "E\u{301}C",
      long: "echo",
      short_plural: "E\u{301}E\u{301}",
      long_plural: "echoes",
    },
    shorts: "E\u{301}E\u{301}",
    longs: "echoes",
    looks: ["\u{c9}C", "\u{c9}\u{c9}"],
  },
  Sample {
    term: Term { key: "joined", short: "\u{c9}C", long: "exit code" },
    shorts: "\u{c9}Cs",
    longs: "exit codes",
    looks: ["\u{c9}C", "\u{c9}Cs"],
  },
  Sample {
    term: Term { key: "double", short: "\u{c9}\u{c9}", long: "egress", min_uses: 1 },
    shorts: "\u{c9}\u{c9}s",
    longs: "egresses",
    looks: ["\u{c9}\u{c9}", "\u{c9}\u{c9}s"],
  },
  Sample {
    term: Term {
      key: "fx",
      short: "f(x)",
      long: "formula of x",
      long_plural: "formulae of x",
      short_article: "an",
      long_article: "a",
      min_uses: 3,
    },
    shorts: "f(x)s",
    longs: "formulae of x",
    looks: ["f(x)", "f(x)s"],
  },
  Sample {
    term: Term {
      key: "sp",
      short: "sp.",
      long: "species",
      short_plural: "spp.",
      long_plural: "species",
      short_article: "an",
      long_article: "a",
      min_uses: 1,
    },
    shorts: "spp.",
    longs: "species",
    looks: ["sp.", "spp."],
  },
]

const phrases: List<Text> = [
  "(",
  "(",
  ")",
  ")",
  "((",
  "))",
  ") (",
  "()",
  " a  b\t",
  "e\u{301}\r\n\n ",
  "]] ",
  "",
]

// None of these ends a verbatim region.
const tags_as_text: List<Text> = [
  "", "[[ca]]", "[[", "[[/verbatim", "[/verbatim]]", "[[/ verbatim]]", "[[/verbatim x]]",
]

fn pick<T: Copy>(edit rng: random.Rng, choices: [T]) -> T { choices[rng.below(choices.size)] }

fn random_reference(edit rng: random.Rng, term: Term) -> Reference {
  is_plural = rng.below(3) == 0
  Reference {
    key: term.key,
    is_plural,
    is_possessive: rng.below(3) == 0,
    has_article: not is_plural and term.long_article is not none and rng.below(2) == 0,
    capitals: pick(edit rng, Capitals.all),
  }
}

fn random_pieces(edit rng: random.Rng, terms: [Term], depth: Int) -> List<Piece> {
  var pieces = List<Piece>()
  for _ in 0..rng.below(if depth == 0 { 24 } else { 10 }) {
    match rng.below(10) {
      0..=1 if depth < 4 => {
        region = pick(edit rng, Region.all)
        pieces.push(:begin(region))
        pieces.append(random_pieces(edit rng, terms, depth + 1))
        pieces.push(:end(region))
      }
      2..=4 => pieces.push(:text(pick(edit rng, phrases)))
      5 => pieces.push(:verbatim(pick(edit rng, phrases) + pick(edit rng, tags_as_text)))
      else => {
        term = pick(edit rng, terms)
        pieces.push(:reference(random_reference(edit rng, term)))
      }
    }
  }

  pieces
}

// A document keeps to a few terms, so that they repeat.
fn random_document(edit rng: random.Rng) -> List<Piece> {
  terms = List.filled_by(3, _ => pick(edit rng, samples).term)
  random_pieces(edit rng, terms, 0)
}

// Where each region around a piece begins, from the outside in.
fn regions_around(pieces: [Piece], at: Int) -> List<Int> {
  var regions = List<Int>(), ended = 0
  for earlier in reverse 0..at {
    if pieces[earlier] is :end(_) { ended += 1 }
    if pieces[earlier] is :begin(_) {
      if ended == 0 { regions.insert(0, earlier) } else { ended -= 1 }
    }
  }

  regions
}

// The parentheses of a region's own prose in `from..to`, once every pair has been struck out.
fn unpaired(pieces: [Piece], region: [Int], from: Int, to: Int) -> Text {
  var left = ""
  for at in from..to {
    if pieces[at] is :text(words) and regions_around(pieces, at) == region {
      for c in words.chars {
        if c is '(' | ')' { left.push_char(c) }
      }
    }
  }

  while left.contains("()") { left = left.replace("()", "") }
  left
}

fn is_in_parentheses(pieces: [Piece], at: Int) -> Bool {
  regions = regions_around(pieces, at)
  any depth in 0..=regions.size {
    unpaired(pieces, regions[..depth], 0, at).has('(')
      and unpaired(pieces, regions[..depth], at, pieces.size).has(')')
  }
}

data Use { reference: Reference, sample: Sample, regions: List<Int>, parts: List<Int> }

fn list_uses(pieces: [Piece]) -> List<Use> {
  var uses = List<Use>()
  for at, piece in pieces {
    :reference(reference) = piece else continue
    sample = samples.first_where(each => each.term.key == reference.key) else panic("it's a sample")
    regions = regions_around(pieces, at)
    parts = regions.filter(begin => pieces[begin] == :begin(:standalone))
    uses.push(Use { reference, sample, regions, parts })
  }

  uses
}

fn Use.serves(self, later: Use) -> Bool {
  @reference.key == later.reference.key
    and @parts == later.parts
    and (@regions.last() == @parts.last() or @regions == later.regions)
}

// The term, and the outermost part in which it asks for its short form.
fn Use.bid(self) -> (Text, Int?) { (@reference.key, @parts.first()) }

// Whether abbreviating this reference rules out abbreviating the other.
fn Use.rules_out(self, other: Use) -> Bool {
  @reference.key != other.reference.key
    and (@parts.is_empty() or @parts.first() == other.parts.first())
    and @sample.looks.any(look => other.sample.looks.has(look))
}

fn model_forms(uses: [Use], min_uses: Int) -> List<Form> {
  var draft = List<Form>(), abbreviated = List<Int>()
  for at, use in uses {
    if any earlier in 0..at { draft[earlier] == :explained and uses[earlier].serves(use) } {
      draft.push(:short)
    } else {
      needed = use.sample.term.min_uses else min_uses
      draft.push(
        if uses[at..].count(later => use.serves(later)) >= needed { :explained } else { :long }
      )
    }

    if draft[at] != :long { abbreviated.push(at) }
  }

  bids = abbreviated.map(at => uses[at].bid())
  var forms = List.filled(uses.size, Form.long)
  ranked = abbreviated.sorted_by(each => -bids.count(bid => bid == uses[each].bid()))
  unmarked = ranked.filter(at => uses[at].parts.is_empty())
  marked = ranked.filter(at => not uses[at].parts.is_empty())
  for at in unmarked + marked {
    if not abbreviated.any(other => forms[other] != :long and uses[other].rules_out(uses[at])) {
      forms[at] = draft[at]
    }
  }

  forms
}

// This is enough for the samples, whose long forms are lower-case ASCII with no hyphens.
fn capitalized(phrase: Str, capitals: Capitals) -> Text {
  match capitals {
    :as_written => phrase
    :sentence => phrase[..1].upper_ascii() + phrase[1..]
    :title =>
      phrase.words().map(word => capitalized(word, :sentence)).join(" ").replace(" Of ", " of ")
    :upper => phrase.upper_ascii()
  }
}

fn Use.wording(self, form: Form, is_enclosed: Bool, apostrophe: Str) -> Text {
  term = @sample.term
  is_plural = @reference.is_plural
  var short = if is_plural { @sample.shorts } else { term.short }
  var long = if is_plural { @sample.longs } else { term.long }
  if @reference.is_possessive {
    short += apostrophe + if is_plural and short.ends_with("s") { "" } else { "s" }
    long += apostrophe + if long == @sample.longs and long.ends_with("s") { "" } else { "s" }
  }

  if @reference.has_article
      and (term.short_article, term.long_article) is (some(short_article), some(long_article)) {
    if form == :short {
      return "{capitalized(short_article, @reference.capitals)} {short}"
    }

    long = "{long_article} {long}"
  }

  long = capitalized(long, @reference.capitals)
  match form {
    :long => long
    :short => short
    :explained if is_enclosed or term.key == "fx" => "{long} [{short}]"
    :explained => "{long} ({short})"
  }
}

fn model(pieces: [Piece], options: Options) -> Rendered {
  uses = list_uses(pieces)
  forms = model_forms(uses, options.min_uses)
  var text = "", references = List<Written>()
  for at, piece in pieces {
    if piece is :text(words) | :verbatim(words) { text += words }
    if piece is :reference(reference) {
      form = forms[references.size]
      wording =
        uses[references.size].wording(form, is_in_parentheses(pieces, at), options.apostrophe)
      text += wording
      references.push(Written { key: reference.key, form, text: wording })
    }
  }

  glossary = samples
    .map(sample => Entry { key: sample.term.key, short: sample.term.short, long: sample.term.long })
    .filter(entry => references.any(written => written.key == entry.key and written.form != :long))
  Rendered { text, glossary, references }
}

// Any tag may have space inside its brackets.
fn as_tag(edit rng: random.Rng, content: Str) -> Text {
  spaces: List<Text> = ["", "", " ", "\t ", "\r\n"]
  "[[{pick(edit rng, spaces)}{content}{pick(edit rng, spaces)}]]"
}

fn as_markup(edit rng: random.Rng, piece: Piece) -> Text {
  match piece {
    :text(words) => words
    :verbatim(words) => as_tag(edit rng, "#verbatim") + words + as_tag(edit rng, "/verbatim")
    :begin(region) => as_tag(edit rng, "#{region.name}")
    :end(region) => as_tag(edit rng, "/{region.name}")
    :reference(reference) => {
      var tag = reference.key + ["", " capital", " title", " upper"][Int(reference.capitals)]
      if reference.is_plural { tag += " plural" }
      if reference.is_possessive { tag += " possessive" }
      if reference.has_article { tag += " article" }
      as_tag(edit rng, tag)
    }
  }
}

test "pieces and tags both give the model's text, glossary and references" (seed: u32) {
  var rng = random.new(seed)
  for _ in 0..5 {
    pieces = random_document(edit rng)
    options = Options { min_uses: 1 + rng.below(3), apostrophe: pick(edit rng, ["'", "’"]) }

    // Neither the order of the terms nor an exact repeat should matter.
    var terms = samples.map(sample => sample.term) + [pick(edit rng, samples).term]
    rng.shuffle(edit terms)

    expected = model(pieces, options)
    expect abbreviations.render_pieces(pieces, terms, options) == expected
    markup = pieces.map(piece => as_markup(edit rng, piece)).join("")
    expect abbreviations.render(markup, terms, options) == expected
  }
}

const mistakes: List<(Text, abbreviations.Problem)> = [
  ("[[nobody]]", :unknown_term("nobody")),
  ("[[cas article]]", :needs_articles("cas")),
  ("[[ca plural\narticle]]", :article_on_plural),
  ("[[ca\n[[ca]]", :unclosed_tag),
  ("[[\n]]", :empty_tag),
  ("[[ca Plural]]", :unknown_request("Plural")),
  ("[[ca upper capital]]", :conflicting_capitals),
  ("[[/verbatim]]", :unknown_mark("/verbatim")),
  ("[[#heading]][[/footnote]]", :unexpected_end(:footnote)),
]

test "a mistake anywhere in a document is reported at its line" (seed: u32) {
  var rng = random.new(seed)
  tags = random_document(edit rng).map(piece => as_markup(edit rng, piece))
  terms = samples.map(sample => sample.term)
  for (mistake, problem) in mistakes {
    at = rng.below(tags.size + 1)
    start = tags[..at].join("")
    expected = abbreviations.Error { at: :line(start.count("\n") + 1), problem }
    expect refusal(start + mistake + tags[at..].join(""), terms) == expected
  }
}

fn refusal(markup: Str, terms: [Term]) -> abbreviations.Error? {
  _ = abbreviations.render(markup, terms) catch error { return error }
  none
}
