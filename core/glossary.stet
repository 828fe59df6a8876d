// The list of abbreviations.

import unicode
import ./lexicon { Lexicon }
import ./looks
import ./phrases
import ./plan { Form, Mention }

// `long` is fully spelled out.
pub data Entry { key: Text, short: Text, long: Text }

// Lists the terms that are abbreviated somewhere, in alphabetical order of their short forms.
pub fn list_entries(mentions: [Mention], forms: [Form], lexicon: Lexicon) -> List<Entry> {
  require forms.size == mentions.size
  proved require every mention in mentions {
    lexicon.terms.get(mention.term) is some(term)
      and lexicon.positions.get(term.key) == mention.term
  }

  // Every abbreviation that's used is listed, and nothing else is, and nothing is listed twice.
  claim every at in 0..mentions.size {
    if forms[at] != :long {
      any entry in result { is_entry_for(entry, lexicon, mentions[at].term) }
    }
  }

  claim every entry in result {
    any at in 0..mentions.size {
      forms[at] != :long and is_entry_for(entry, lexicon, mentions[at].term)
    }
  }

  claim every a in 0..result.size {
    every b in 0..a { result[a] != result[b] }
  }

  var abbreviated = Set<Size>()
  for at, mention in mentions {
    invariant every done in 0..at {
      if forms[done] != :long { abbreviated.has(mentions[done].term) }
    }

    invariant every term in abbreviated {
      any done in 0..at { forms[done] != :long and mentions[done].term == term }
    }

    if forms[at] != :long { abbreviated.add(mention.term) }
  }

  entries = abbreviated.keys().map(at => entry_for(lexicon, at))
  entries.sorted_by(entry => (alphabetical(entry.short), alphabetical(entry.long)))
}

pub spec fn is_entry_for(entry: Entry, lexicon: Lexicon, at: Size) -> Bool {
  lexicon.terms.get(at) is some(term)
    and entry.key == term.key
    and entry.short == term.short
    and entry.long == phrases.unabbreviated_spec(lexicon, at)
}

fn entry_for(lexicon: Lexicon, at: Size) -> Entry {
  require at < lexicon.terms.size
  claim is_entry_for(result, lexicon, at)

  term = lexicon.terms[at]
  Entry { key: term.key, short: term.short, long: phrases.unabbreviated(lexicon, at) }
}

// A sort key that ignores case and accents.
fn alphabetical(text: Str) -> Text {
  var key = ""
  for letter in unicode.nfd(unicode.fold_full(text)).chars {
    if unicode.category(letter) != :nonspacing_mark { key.push_char(letter) }
  }

  key
}

// Writes a line for each entry, with the long forms lined up.
pub fn format(entries: [Entry]) -> Text {
  // Two keys may stand for the same words, and a reader doesn't see the keys. Such entries needn't
  // be next to each other, since the order ignores case.
  var printed = Set<(Text, Text)>(), rows = List<(Text, Text)>()
  for entry in entries {
    is_new = printed.add((looks.as_seen(entry.short), looks.as_seen(entry.long)))
    if is_new {
      rows.push((on_one_line(entry.short), on_one_line(entry.long)))
    }
  }

  // `unicode.format_table` would replace or drop some of the author's characters.
  width = rows.map(row => unicode.display_width(row.0)).max() else 0
  var text = ""
  for (short, long) in rows { text.add("{unicode.pad_end(short, width)}  {long}\n") }
  text
}

// Puts one space for each run of white space that has a tab or a line break in it.
fn on_one_line(wording: Str) -> Text {
  var line = "", gap = ""
  for c in wording.chars {
    if c.is_space() {
      gap.push_char(c)
    } else {
      line.add(printed_gap(gap))
      line.push_char(c)
      gap.clear()
    }
  }

  line + printed_gap(gap)
}

fn printed_gap(gap: Str) -> Str {
  has_break = gap.chars.any(c => c is '\t'..='\r' | '\u{85}' | '\u{2028}' | '\u{2029}')
  if has_break { " " } else { gap }
}
