// A slow model of `render_pieces`, for the sample terms. It shares none of the package's code.

import abbreviations { Capitals, Entry, Form, Options, Piece, Reference, Rendered, Written }
import ./samples { Sample, all_samples, sample_for }

// Where each region around a piece begins, from the outside in.
fn regions_around(pieces: [Piece], at: Int) -> List<Int> {
  var regions = List<Int>(), ended = 0
  for earlier in reverse 0..at {
    if pieces[earlier] is :end(_) { ended += 1 }
    if pieces[earlier] is :begin(_) {
      if ended == 0 { regions.insert(0, earlier) } else { ended -= 1 }
    }
  }

  regions
}

// The parentheses of a region's own prose in `from..to`, once every pair has been struck out.
fn unpaired(pieces: [Piece], region: [Int], from: Int, to: Int) -> Text {
  var left = ""
  for at in from..to {
    if pieces[at] is :text(words) and regions_around(pieces, at) == region {
      for c in words.chars {
        if c is '(' | ')' { left.push_char(c) }
      }
    }
  }

  while left.contains("()") { left = left.replace("()", "") }
  left
}

fn is_in_parentheses(pieces: [Piece], at: Int) -> Bool {
  regions = regions_around(pieces, at)
  any depth in 0..=regions.size {
    unpaired(pieces, regions[..depth], 0, at).has('(')
      and unpaired(pieces, regions[..depth], at, pieces.size).has(')')
  }
}

data Use { reference: Reference, sample: Sample, regions: List<Int>, parts: List<Int> }

fn list_uses(pieces: [Piece]) -> List<Use> {
  var uses = List<Use>()
  for at, piece in pieces {
    :reference(reference) = piece else continue
    sample = sample_for(reference.key)
    regions = regions_around(pieces, at)
    parts = regions.filter(begin => pieces[begin] == :begin(:standalone))
    uses.push(Use { reference, sample, regions, parts })
  }

  uses
}

fn Use.serves(self, later: Use) -> Bool {
  @reference.key == later.reference.key
    and @parts == later.parts
    and (@regions.last() == @parts.last() or @regions == later.regions)
}

// The term, and the outermost part in which it asks for its short form.
fn Use.bid(self) -> (Text, Int?) { (@reference.key, @parts.first()) }

// Whether abbreviating this reference rules out abbreviating the other.
fn Use.rules_out(self, other: Use) -> Bool {
  @reference.key != other.reference.key
    and (@parts.is_empty() or @parts.first() == other.parts.first())
    and @sample.looks.any(look => other.sample.looks.has(look))
}

// A word of a long form, and the term whose own word or short form it is.
data Word { text: Text, key: Text, is_short: Bool }

// A long form as it's written in one place, and the keys of the inner references that count in it.
data Spelled { words: List<Word> = [], inner: List<Text> = [] }

fn spell(sample: Sample, is_plural: Bool, explained: [Text]) -> Spelled {
  var spelled = Spelled {}
  long = if is_plural { sample.longs } else { sample.term.long }
  for word in long.replace(" plural]]", "+]]").words().list() {
    tag = word.strip_prefix("[[")?.trim_suffix("]]") else {
      spelled.words.push(Word { text: word, key: sample.term.key, is_short: false })
      continue
    }

    key = tag.trim_suffix("+")
    inner = sample_for(key)
    spelled.inner.push(key)
    if explained.has(key) and not sample.echoes {
      text = if tag.ends_with("+") { inner.shorts } else { inner.term.short }
      spelled.words.push(Word { text, key, is_short: true })
    } else {
      deeper = spell(inner, tag.ends_with("+"), if sample.echoes { [] } else { explained })
      spelled.words.append(deeper.words)
      spelled.inner.append(deeper.inner)
    }
  }

  if sample.echoes { spelled.inner.clear() }
  spelled
}

// The same reference, but to another term.
fn Use.naming(self, key: Str) -> Use {
  Use { ..self, reference: Reference { key }, sample: sample_for(key) }
}

// The keys of the terms whose earlier explanations count at this reference.
fn explained_at(uses: [Use], forms: [Form], at: Int) -> List<Text> {
  var keys = List<Text>()
  for earlier, use in uses[..at] {
    if forms[earlier] == :explained and use.serves(uses[at].naming(use.reference.key)) {
      keys.push(use.reference.key)
    }
  }

  keys
}

// For each of the document's references, the inner ones that appear there.
fn inner_uses(uses: [Use], forms: [Form]) -> List<List<Use>> {
  List.filled_by(uses.size, at => {
    if forms[at] == :short { return List<Use>() }
    use = uses[at]
    spell(use.sample, use.reference.is_plural, explained_at(uses, forms, at)).inner
      .map(key => use.naming(key))
  })
}

fn forms_counting(uses: [Use], inner: [List<Use>], min_uses: Int) -> List<Form> {
  var forms = List<Form>()
  for at, use in uses {
    if any earlier in 0..at { forms[earlier] == :explained and uses[earlier].serves(use) } {
      forms.push(:short)
    } else {
      served = uses[at..].count(later => use.serves(later))
        + inner[at + 1..].sum(list => list.count(later => use.serves(later)))
      forms.push(
        if served >= (use.sample.term.min_uses else min_uses) { :explained } else { :long }
      )
    }
  }

  forms
}

fn model_forms(uses: [Use], min_uses: Int) -> List<Form> {
  // The forms decide which inner references appear, and those count toward the forms. So this
  // guesses, and tries again until the two agree.
  var draft = List.filled(uses.size, Form.long), inner = List<List<Use>>()
  loop {
    inner = inner_uses(uses, draft)
    better = forms_counting(uses, inner, min_uses)
    if better == draft { break }
    draft = better
  }

  var abbreviated = List<Int>(), bids = List<(Text, Int?)>()
  for at, use in uses {
    if draft[at] != :long {
      abbreviated.push(at)
      bids.push(use.bid())
    }

    explained = explained_at(uses, draft, at)
    for each in inner[at] {
      if explained.has(each.reference.key) { bids.push(each.bid()) }
    }
  }

  var forms = List.filled(uses.size, Form.long)
  ranked = abbreviated.sorted_by(each => -bids.count(bid => bid == uses[each].bid()))
  unmarked = ranked.filter(at => uses[at].parts.is_empty())
  marked = ranked.filter(at => not uses[at].parts.is_empty())
  for at in unmarked + marked {
    if not abbreviated.any(other => forms[other] != :long and uses[other].rules_out(uses[at])) {
      forms[at] = draft[at]
    }
  }

  forms
}

// This is enough for the samples, whose long forms are lower-case ASCII with no hyphens.
fn capitalized(phrase: Str, capitals: Capitals) -> Text {
  match capitals {
    :as_written => phrase
    :sentence => phrase[..1].upper_ascii() + phrase[1..]
    :title =>
      phrase.words().map(word => capitalized(word, :sentence)).join(" ").replace(" Of ", " of ")
    :upper => phrase.upper_ascii()
  }
}

// Capitals go on the whole phrase, and then each short form is put back as it was.
fn with_capitals(words: [Word], capitals: Capitals) -> List<Text> {
  changed = capitalized(words.map(word => word.text).join(" "), capitals)
    .words()
    .list()
    .map(word => copy word)
  List.filled_by(words.size, at => if words[at].is_short { words[at].text } else { changed[at] })
}

fn Use.wording(
  self,
  form: Form,
  explained: [Text],
  is_enclosed: Bool,
  is_short_first: Bool,
  apostrophe: Str,
) -> Text {
  term = @sample.term
  is_plural = @reference.is_plural
  var short = if is_plural { @sample.shorts } else { term.short }
  var words = spell(@sample, is_plural, explained).words, ending = ""
  if @reference.is_possessive {
    short += apostrophe + if is_plural and short.ends_with("s") { "" } else { "s" }
    is_bare =
      (is_plural or term.long == @sample.longs) and words[words.size - 1].text.ends_with("s")
    ending = apostrophe
      + if is_bare { "" } else if @reference.capitals == :upper { "S" } else { "s" }
  }

  begins_short = form == :short or (form == :explained and is_short_first)
  if @reference.has_article and begins_short {
    short =
      "{capitalized(term.short_article else panic("it has one"), @reference.capitals)} {short}"
  } else if @reference.has_article {
    first = sample_for(words[0].key).term
    article = if words[0].is_short { first.short_article } else { first.long_article }
    words.insert(0, Word {
      text: article else panic("it has one"),
      key: first.key,
      is_short: false,
    })
  }

  is_left_alone = begins_short and @reference.capitals is not :title | :upper
  capitals = if is_left_alone { Capitals.as_written } else { @reference.capitals }
  long = with_capitals(words, capitals).join(" ") + ending

  // The brackets are square wherever parentheses would nest, as around the short form "f(x)".
  match form {
    :long => long
    :short => short
    :explained if is_short_first and (is_enclosed or long.contains("(")) => "{short} [{long}]"
    :explained if is_short_first => "{short} ({long})"
    :explained if is_enclosed or short.contains("(") => "{long} [{short}]"
    :explained => "{long} ({short})"
  }
}

// `short_first` has the keys of the terms that put their short forms first.
pub fn model(pieces: [Piece], short_first: [Text], options: Options) -> Rendered {
  uses = list_uses(pieces)
  forms = model_forms(uses, options.min_uses)
  var text = "", references = List<Written>()
  for at, piece in pieces {
    if piece is :text(words) | :verbatim(words) { text += words }
    if piece is :reference(reference) {
      form = forms[references.size]
      explained = explained_at(uses, forms, references.size)
      wording = uses[references.size].wording(
        form,
        explained,
        is_in_parentheses(pieces, at),
        short_first.has(reference.key),
        options.apostrophe,
      )
      text += wording
      references.push(Written { key: reference.key, form, text: wording })
    }
  }

  glossary = all_samples
    .map(sample => {
      long = spell(sample, false, []).words.map(word => word.text).join(" ")
      Entry { key: sample.term.key, short: sample.term.short, long }
    })
    .filter(entry => references.any(written => written.key == entry.key and written.form != :long))
  Rendered { text, glossary, references }
}
