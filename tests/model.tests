// Compares all that the package returns with a slow model that shares none of its code, on random
// documents that have every kind of piece and request, and parentheses in any arrangement.

import abbreviations {
  Capitals, Entry, Form, Options, Piece, Reference, Region, Rendered, Term, Written,
}
import random
import ./helpers { refusal }

// A term, with what a reader should see for it worked out by hand. `looks` has the singular and
// plural short forms, with each accented letter as one character. `echoes` says that the long form
// looks like the short one if its inner references are short.
data Sample { term: Term, shorts: Text, longs: Text, looks: List<Text>, echoes: Bool = false }

// These are in the glossary's order.
const samples: List<Sample> = [
  Sample {
    term: Term {
      key: "ca",
      short: "CA",
      long: "city agency",
      short_article: "a",
      long_article: "a",
    },
    shorts: "CAs",
    longs: "city agencies",
    looks: ["CA", "CAs"],
  },
  Sample {
    term: Term { key: "cas", short: "CAs", long: "cable splice", short_plural: "CAses" },
    shorts: "CAses",
    longs: "cable splices",
    looks: ["CAs", "CAses"],
  },
  Sample {
    term: Term {
      key: "split",
      short: "E\u{301}C",
      long: "echo",
      short_plural: "E\u{301}E\u{301}",
      long_plural: "echoes",
    },
    shorts: "E\u{301}E\u{301}",
    longs: "echoes",
    looks: ["\u{c9}C", "\u{c9}\u{c9}"],
  },
  Sample {
    term: Term { key: "joined", short: "\u{c9}C", long: "exit code" },
    shorts: "\u{c9}Cs",
    longs: "exit codes",
    looks: ["\u{c9}C", "\u{c9}Cs"],
  },
  Sample {
    term: Term { key: "double", short: "\u{c9}\u{c9}", long: "egress", min_uses: 1 },
    shorts: "\u{c9}\u{c9}s",
    longs: "egresses",
    looks: ["\u{c9}\u{c9}", "\u{c9}\u{c9}s"],
  },
  Sample {
    term: Term {
      key: "fx",
      short: "f(x)",
      long: "formula of x",
      long_plural: "formulae of x",
      short_article: "an",
      long_article: "a",
      min_uses: 3,
    },
    shorts: "f(x)s",
    longs: "formulae of x",
    looks: ["f(x)", "f(x)s"],
  },
  Sample {
    term: Term {
      key: "sp",
      short: "sp.",
      long: "species",
      short_plural: "spp.",
      long_plural: "species",
      short_article: "an",
      long_article: "a",
      min_uses: 1,
    },
    shorts: "spp.",
    longs: "species",
    looks: ["sp.", "spp."],
  },
]

// These refer to one another, and follow the others in the glossary.
const nested_samples: List<Sample> = [
  Sample {
    term: Term {
      key: "tea",
      short: "tb",
      long: "tea bag",
      short_article: "one",
      long_article: "a",
    },
    shorts: "tbs",
    longs: "tea bags",
    looks: ["tb", "tbs"],
  },
  Sample {
    term: Term { key: "tin", short: "tb", long: "tin [[urn]]" },
    shorts: "tbs",
    longs: "tin [[urn plural]]",
    looks: ["tb", "tbs"],
  },
  Sample {
    term: Term {
      key: "urn",
      short: "UX",
      long: "urn index",
      short_plural: "UXi",
      long_plural: "urn indices",
      short_article: "a",
      long_article: "an",
    },
    shorts: "UXi",
    longs: "urn indices",
    looks: ["UX", "UXi"],
  },
  Sample {
    term: Term {
      key: "van",
      short: "V",
      long: "[[tea]] van of [[urn plural]]",
      long_plural: "[[tin]] vans",
      short_article: "this",
      long_article: "that",
      min_uses: 3,
    },
    shorts: "Vs",
    longs: "[[tin]] vans",
    looks: ["V", "Vs"],
  },
  Sample {
    term: Term {
      key: "way",
      short: "W",
      long: "[[van]] [[tea]] [[tea]] way",
      short_article: "some",
      long_article: "each",
    },
    shorts: "Ws",
    longs: "[[van]] [[tea]] [[tea]] ways",
    looks: ["W", "Ws"],
  },
  Sample {
    term: Term { key: "wet", short: "W", long: "wet [[van]]" },
    shorts: "Ws",
    longs: "wet [[van plural]]",
    looks: ["W", "Ws"],
  },
  Sample {
    term: Term {
      key: "wok",
      short: "W\u{a0}wok",
      long: "[[way]] wok",
      long_plural: "[[tea]] [[urn]] woks",
      short_article: "any",
      long_article: "no",
    },
    shorts: "W\u{a0}woks",
    longs: "[[tea]] [[urn]] woks",
    looks: ["W wok", "W woks"],
    echoes: true,
  },
  Sample {
    term: Term {
      key: "yard",
      short: "Y",
      long: "[[wok]] [[tea]] yard",
      short_article: "his",
      long_article: "her",
    },
    shorts: "Ys",
    longs: "[[wok]] [[tea]] yards",
    looks: ["Y", "Ys"],
  },
  Sample {
    term: Term {
      key: "zone",
      short: "Z",
      long: "[[way]] [[wet]]",
      short_article: "my",
      long_article: "our",
    },
    shorts: "Zs",
    longs: "[[way]] [[wet plural]]",
    looks: ["Z", "Zs"],
  },
  Sample {
    term: Term { key: "zx", short: "z(x)", long: "zero crossing", min_uses: 1 },
    shorts: "z(x)s",
    longs: "zero crossings",
    looks: ["z(x)", "z(x)s"],
  },
  Sample {
    term: Term { key: "zz", short: "ZZ", long: "[[zx]] zoo", long_plural: "zoo(s)" },
    shorts: "ZZs",
    longs: "zoo(s)",
    looks: ["ZZ", "ZZs"],
  },
]

const all_samples: List<Sample> = samples + nested_samples

fn sample_for(key: Str) -> Sample {
  all_samples.first_where(each => each.term.key == key) else panic("it's a sample")
}

const phrases: List<Text> = [
  "(",
  "(",
  ")",
  ")",
  "((",
  "))",
  ") (",
  "()",
  " a  b\t",
  "e\u{301}\r\n\n ",
  "]] ",
  "",
]

// None of these ends a verbatim region.
const tags_as_text: List<Text> = [
  "", "[[ca]]", "[[", "[[/verbatim", "[/verbatim]]", "[[/ verbatim]]", "[[/verbatim x]]",
]

fn pick<T: Copy>(edit rng: random.Rng, choices: [T]) -> T { choices[rng.below(choices.size)] }

fn random_reference(edit rng: random.Rng, term: Term) -> Reference {
  is_plural = rng.below(3) == 0
  Reference {
    key: term.key,
    is_plural,
    is_possessive: rng.below(3) == 0,
    has_article: not is_plural and term.long_article is not none and rng.below(2) == 0,
    capitals: pick(edit rng, Capitals.all),
  }
}

fn random_pieces(edit rng: random.Rng, terms: [Term], depth: Int) -> List<Piece> {
  var pieces = List<Piece>()
  for _ in 0..rng.below(if depth == 0 { 24 } else { 10 }) {
    match rng.below(10) {
      0..=1 if depth < 4 => {
        region = pick(edit rng, Region.all)
        pieces.push(:begin(region))
        pieces.append(random_pieces(edit rng, terms, depth + 1))
        pieces.push(:end(region))
      }
      2..=4 => pieces.push(:text(pick(edit rng, phrases)))
      5 => pieces.push(:verbatim(pick(edit rng, phrases) + pick(edit rng, tags_as_text)))
      else => {
        term = pick(edit rng, terms)
        pieces.push(:reference(random_reference(edit rng, term)))
      }
    }
  }

  pieces
}

// A document keeps to a few terms, so that they repeat.
fn random_document(edit rng: random.Rng, choices: [Sample] = samples) -> List<Piece> {
  terms = List.filled_by(3, _ => pick(edit rng, choices).term)
  random_pieces(edit rng, terms, 0)
}

// Where each region around a piece begins, from the outside in.
fn regions_around(pieces: [Piece], at: Int) -> List<Int> {
  var regions = List<Int>(), ended = 0
  for earlier in reverse 0..at {
    if pieces[earlier] is :end(_) { ended += 1 }
    if pieces[earlier] is :begin(_) {
      if ended == 0 { regions.insert(0, earlier) } else { ended -= 1 }
    }
  }

  regions
}

// The parentheses of a region's own prose in `from..to`, once every pair has been struck out.
fn unpaired(pieces: [Piece], region: [Int], from: Int, to: Int) -> Text {
  var left = ""
  for at in from..to {
    if pieces[at] is :text(words) and regions_around(pieces, at) == region {
      for c in words.chars {
        if c is '(' | ')' { left.push_char(c) }
      }
    }
  }

  while left.contains("()") { left = left.replace("()", "") }
  left
}

fn is_in_parentheses(pieces: [Piece], at: Int) -> Bool {
  regions = regions_around(pieces, at)
  any depth in 0..=regions.size {
    unpaired(pieces, regions[..depth], 0, at).has('(')
      and unpaired(pieces, regions[..depth], at, pieces.size).has(')')
  }
}

data Use { reference: Reference, sample: Sample, regions: List<Int>, parts: List<Int> }

fn list_uses(pieces: [Piece]) -> List<Use> {
  var uses = List<Use>()
  for at, piece in pieces {
    :reference(reference) = piece else continue
    sample = sample_for(reference.key)
    regions = regions_around(pieces, at)
    parts = regions.filter(begin => pieces[begin] == :begin(:standalone))
    uses.push(Use { reference, sample, regions, parts })
  }

  uses
}

fn Use.serves(self, later: Use) -> Bool {
  @reference.key == later.reference.key
    and @parts == later.parts
    and (@regions.last() == @parts.last() or @regions == later.regions)
}

// The term, and the outermost part in which it asks for its short form.
fn Use.bid(self) -> (Text, Int?) { (@reference.key, @parts.first()) }

// Whether abbreviating this reference rules out abbreviating the other.
fn Use.rules_out(self, other: Use) -> Bool {
  @reference.key != other.reference.key
    and (@parts.is_empty() or @parts.first() == other.parts.first())
    and @sample.looks.any(look => other.sample.looks.has(look))
}

// A word of a long form, and the term whose own word or short form it is.
data Word { text: Text, key: Text, is_short: Bool }

// A long form as it's written in one place, and the keys of the inner references that count in it.
data Spelled { words: List<Word> = [], inner: List<Text> = [] }

fn spell(sample: Sample, is_plural: Bool, explained: [Text]) -> Spelled {
  var spelled = Spelled {}
  long = if is_plural { sample.longs } else { sample.term.long }
  for word in long.replace(" plural]]", "+]]").words().list() {
    tag = word.strip_prefix("[[")?.trim_suffix("]]") else {
      spelled.words.push(Word { text: word, key: sample.term.key, is_short: false })
      continue
    }

    key = tag.trim_suffix("+")
    inner = sample_for(key)
    spelled.inner.push(key)
    if explained.has(key) and not sample.echoes {
      text = if tag.ends_with("+") { inner.shorts } else { inner.term.short }
      spelled.words.push(Word { text, key, is_short: true })
    } else {
      deeper = spell(inner, tag.ends_with("+"), if sample.echoes { [] } else { explained })
      spelled.words.append(deeper.words)
      spelled.inner.append(deeper.inner)
    }
  }

  if sample.echoes { spelled.inner.clear() }
  spelled
}

// The same reference, but to another term.
fn Use.naming(self, key: Str) -> Use {
  Use { ..self, reference: Reference { key }, sample: sample_for(key) }
}

// The keys of the terms whose earlier explanations count at this reference.
fn explained_at(uses: [Use], forms: [Form], at: Int) -> List<Text> {
  var keys = List<Text>()
  for earlier, use in uses[..at] {
    if forms[earlier] == :explained and use.serves(uses[at].naming(use.reference.key)) {
      keys.push(use.reference.key)
    }
  }

  keys
}

// For each of the document's references, the inner ones that appear there.
fn inner_uses(uses: [Use], forms: [Form]) -> List<List<Use>> {
  List.filled_by(uses.size, at => {
    if forms[at] == :short { return List<Use>() }
    use = uses[at]
    spell(use.sample, use.reference.is_plural, explained_at(uses, forms, at)).inner
      .map(key => use.naming(key))
  })
}

fn forms_counting(uses: [Use], inner: [List<Use>], min_uses: Int) -> List<Form> {
  var forms = List<Form>()
  for at, use in uses {
    if any earlier in 0..at { forms[earlier] == :explained and uses[earlier].serves(use) } {
      forms.push(:short)
    } else {
      served = uses[at..].count(later => use.serves(later))
        + inner[at + 1..].sum(list => list.count(later => use.serves(later)))
      forms.push(
        if served >= (use.sample.term.min_uses else min_uses) { :explained } else { :long }
      )
    }
  }

  forms
}

fn model_forms(uses: [Use], min_uses: Int) -> List<Form> {
  // The forms decide which inner references appear, and those count toward the forms. So this
  // guesses, and tries again until the two agree.
  var draft = List.filled(uses.size, Form.long), inner = List<List<Use>>()
  loop {
    inner = inner_uses(uses, draft)
    better = forms_counting(uses, inner, min_uses)
    if better == draft { break }
    draft = better
  }

  var abbreviated = List<Int>(), bids = List<(Text, Int?)>()
  for at, use in uses {
    if draft[at] != :long {
      abbreviated.push(at)
      bids.push(use.bid())
    }

    explained = explained_at(uses, draft, at)
    for each in inner[at] {
      if explained.has(each.reference.key) { bids.push(each.bid()) }
    }
  }

  var forms = List.filled(uses.size, Form.long)
  ranked = abbreviated.sorted_by(each => -bids.count(bid => bid == uses[each].bid()))
  unmarked = ranked.filter(at => uses[at].parts.is_empty())
  marked = ranked.filter(at => not uses[at].parts.is_empty())
  for at in unmarked + marked {
    if not abbreviated.any(other => forms[other] != :long and uses[other].rules_out(uses[at])) {
      forms[at] = draft[at]
    }
  }

  forms
}

// This is enough for the samples, whose long forms are lower-case ASCII with no hyphens.
fn capitalized(phrase: Str, capitals: Capitals) -> Text {
  match capitals {
    :as_written => phrase
    :sentence => phrase[..1].upper_ascii() + phrase[1..]
    :title =>
      phrase.words().map(word => capitalized(word, :sentence)).join(" ").replace(" Of ", " of ")
    :upper => phrase.upper_ascii()
  }
}

// Capitals go on the whole phrase, and then each short form is put back as it was.
fn with_capitals(words: [Word], capitals: Capitals) -> List<Text> {
  changed = capitalized(words.map(word => word.text).join(" "), capitals)
    .words()
    .list()
    .map(word => copy word)
  List.filled_by(words.size, at => if words[at].is_short { words[at].text } else { changed[at] })
}

fn Use.wording(
  self,
  form: Form,
  explained: [Text],
  is_enclosed: Bool,
  is_short_first: Bool,
  apostrophe: Str,
) -> Text {
  term = @sample.term
  is_plural = @reference.is_plural
  var short = if is_plural { @sample.shorts } else { term.short }
  var words = spell(@sample, is_plural, explained).words, ending = ""
  if @reference.is_possessive {
    short += apostrophe + if is_plural and short.ends_with("s") { "" } else { "s" }
    is_bare =
      (is_plural or term.long == @sample.longs) and words[words.size - 1].text.ends_with("s")
    ending = apostrophe
      + if is_bare { "" } else if @reference.capitals == :upper { "S" } else { "s" }
  }

  begins_short = form == :short or (form == :explained and is_short_first)
  if @reference.has_article and begins_short {
    short =
      "{capitalized(term.short_article else panic("it has one"), @reference.capitals)} {short}"
  } else if @reference.has_article {
    first = sample_for(words[0].key).term
    article = if words[0].is_short { first.short_article } else { first.long_article }
    words.insert(0, Word {
      text: article else panic("it has one"),
      key: first.key,
      is_short: false,
    })
  }

  is_left_alone = begins_short and @reference.capitals is not :title | :upper
  capitals = if is_left_alone { Capitals.as_written } else { @reference.capitals }
  long = with_capitals(words, capitals).join(" ") + ending
  match form {
    :long => long
    :short => short
    :explained if is_short_first and (is_enclosed or long.contains("(")) => "{short} [{long}]"
    :explained if is_short_first => "{short} ({long})"
    :explained if is_enclosed or term.key == "fx" or term.key == "zx" => "{long} [{short}]"
    :explained => "{long} ({short})"
  }
}

// `short_first` has the keys of the terms with that setting.
fn model(pieces: [Piece], short_first: [Text], options: Options) -> Rendered {
  uses = list_uses(pieces)
  forms = model_forms(uses, options.min_uses)
  var text = "", references = List<Written>()
  for at, piece in pieces {
    if piece is :text(words) | :verbatim(words) { text += words }
    if piece is :reference(reference) {
      form = forms[references.size]
      explained = explained_at(uses, forms, references.size)
      wording = uses[references.size].wording(
        form,
        explained,
        is_in_parentheses(pieces, at),
        short_first.has(reference.key),
        options.apostrophe,
      )
      text += wording
      references.push(Written { key: reference.key, form, text: wording })
    }
  }

  glossary = all_samples
    .map(sample => {
      long = spell(sample, false, []).words.map(word => word.text).join(" ")
      Entry { key: sample.term.key, short: sample.term.short, long }
    })
    .filter(entry => references.any(written => written.key == entry.key and written.form != :long))
  Rendered { text, glossary, references }
}

// Any tag may have space inside its brackets.
fn as_tag(edit rng: random.Rng, content: Str) -> Text {
  spaces: List<Text> = ["", "", " ", "\t ", "\r\n"]
  "[[{pick(edit rng, spaces)}{content}{pick(edit rng, spaces)}]]"
}

fn as_markup(edit rng: random.Rng, piece: Piece) -> Text {
  match piece {
    :text(words) => words
    :verbatim(words) => as_tag(edit rng, "#verbatim") + words + as_tag(edit rng, "/verbatim")
    :begin(region) => as_tag(edit rng, "#{region.name}")
    :end(region) => as_tag(edit rng, "/{region.name}")
    :reference(reference) => {
      var tag = reference.key + ["", " capital", " title", " upper"][Int(reference.capitals)]
      if reference.is_plural { tag += " plural" }
      if reference.is_possessive { tag += " possessive" }
      if reference.has_article { tag += " article" }
      as_tag(edit rng, tag)
    }
  }
}

// The text that the same pieces give as tags, where a line of marks goes with them. In the sketch,
// "<" and ">" are verbatim marks, and "#" is any other.
fn text_from_tags(pieces: [Piece], references: [Written]) -> Text {
  var sketch = "", rest = references
  for piece in pieces {
    match piece {
      :text(words) => sketch += words
      :verbatim(words) => sketch += "<{words}>"
      :begin(_) | :end(_) => sketch += "#"
      :reference(_) => {
        sketch += rest[0].text
        rest = rest[1..]
      }
    }
  }

  var text = ""
  for line in sketch.replace("\n", "\n|").split('|') {
    content = line.strip_suffix("\r\n") else line.trim_suffix("\n")
    marks = content.replace(" ", "").replace("\t", "")
    goes = not marks.is_empty()
      and marks.chars.all(c => c is '#' | '<' | '>')
      and not marks.contains("<>")
    if not goes {
      text += line.replace("#", "").replace("<", "").replace(">", "")
    }
  }

  text
}

fn compare_with_model(seed: u32, choices: [Sample], short_first: [Text] = []) {
  var rng = random.new(seed)
  for _ in 0..5 {
    pieces = random_document(edit rng, choices)
    options = Options { min_uses: 1 + rng.below(3), apostrophe: pick(edit rng, ["'", "’"]) }

    // Neither the order of the terms nor an exact repeat should matter.
    var terms = choices.map(sample => sample.term) + [pick(edit rng, choices).term]
    rng.shuffle(edit terms)
    for edit term in terms { term.short_first = short_first.has(term.key) }

    expected = model(pieces, short_first, options)
    expect abbreviations.render_pieces(pieces, terms, options) == expected
    markup = pieces.map(piece => as_markup(edit rng, piece)).join("")
    expect abbreviations.render(markup, terms, options)
      == Rendered { ..expected, text: text_from_tags(pieces, expected.references) }
  }
}

test "pieces and tags both give the model's text, glossary and references" (seed: u32) {
  compare_with_model(seed, samples)
}

test "so do terms whose long forms refer to one another" (seed: u32) {
  compare_with_model(seed, nested_samples)
}

test "and so does a mixture of the two kinds" (seed: u32) { compare_with_model(seed, all_samples) }

test "and so they do when some of the terms put their short forms first" (
  seed: u32,
  setting_seed: u32,
) {
  var rng = random.new(setting_seed)
  short_first = all_samples.map(sample => sample.term.key).filter(_ => rng.below(3) > 0)
  for choices in [samples, nested_samples] { compare_with_model(seed, choices, short_first) }
}

const spacing: List<Text> = ["\n", "\n", "\n", "\r\n", " ", " ", "\t", "\r", "\u{a0}", "a"]

fn random_spacing(edit rng: random.Rng) -> Text {
  List.filled_by(rng.below(4), _ => pick(edit rng, spacing)).join("")
}

// A document that's mostly marks and the white space around them.
fn random_layout(edit rng: random.Rng) -> List<Piece> {
  var pieces = List<Piece>(), open = List<Region>()
  for _ in 0..rng.below(12) {
    match rng.below(8) {
      0..=1 => {
        region = pick(edit rng, Region.all)
        open.push(region)
        pieces.push(:begin(region))
      }
      2 if open.last() is some(region) => {
        pieces.push(:end(region))
        _ = open.pop()
      }
      3 => pieces.push(
        :verbatim(random_spacing(edit rng) + pick(edit rng, ["", "", "[[/heading]]"]))
      )
      4 if rng.below(3) == 0 => pieces.push(:reference(Reference { key: "ca" }))
      else => pieces.push(:text(random_spacing(edit rng)))
    }
  }

  for region in reverse open {
    pieces.extend([Piece.end(region), :text(random_spacing(edit rng))])
  }

  pieces
}

test "a line of marks goes, every other is kept, and errors count them all" (seed: u32) {
  var rng = random.new(seed)
  terms = [sample_for("ca").term]
  for _ in 0..20 {
    pieces = random_layout(edit rng)
    markup = pieces.map(piece => as_markup(edit rng, piece)).join("")
    rendered = abbreviations.render(markup, terms)
    expect rendered.text == text_from_tags(pieces, rendered.references)
    expect refusal(markup + "[[nope]]", terms)?.at == :line(markup.count("\n") + 1)
  }
}

const mistakes: List<(Text, abbreviations.Problem)> = [
  ("[[nobody]]", :unknown_term("nobody")),
  ("[[cas article]]", :needs_articles("cas")),
  ("[[ca plural\narticle]]", :article_on_plural),
  ("[[ca\n[[ca]]", :unclosed_tag),
  ("[[\n]]", :empty_tag),
  ("[[ca Plural]]", :unknown_request("Plural")),
  ("[[ca upper capital]]", :conflicting_capitals),
  ("[[/verbatim]]", :unknown_mark("/verbatim")),
  ("[[#heading]][[/footnote]]", :unexpected_end(:footnote)),
]

test "a mistake anywhere in a document is reported at its line" (seed: u32) {
  var rng = random.new(seed)
  tags = random_document(edit rng).map(piece => as_markup(edit rng, piece))
  terms = samples.map(sample => sample.term)
  for (mistake, problem) in mistakes {
    at = rng.below(tags.size + 1)
    start = tags[..at].join("")
    expected = abbreviations.Error { at: :line(start.count("\n") + 1), problem }
    expect refusal(start + mistake + tags[at..].join(""), terms) == expected
  }
}
