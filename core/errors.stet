// The mistakes that a document or its terms can have.

import ./long_forms { max_references }
import ./pieces { Region }

// A position in the list of terms or of pieces, counted from 0, or a line of markup, from 1.
pub type Location = term(Size) | piece(Size) | line(Size)

pub type Problem =
  | blank_term
  | stray_space(Text)
  | conflicting_terms(Text)
  | unknown_term(Text)
  | needs_long_plural(Text)
  | needs_articles(Text)
  | article_on_plural
  | never_ended(Region)
  | unexpected_end(Region)
  | unclosed_tag
  | empty_tag
  | unknown_request(Text)
  | conflicting_capitals
  | unknown_mark(Text)
  | unclosed_verbatim
  | mark_in_long_form(Region)
  | request_in_long_form(Text)
  | circular_term(Text)
  | too_many_references(Text)

pub data Error { at: Location, problem: Problem }

pub Error is Shown {
  fn text(self) -> Text {
    location = match @at {
      :term(index) => "term {index}"
      :piece(index) => "piece {index}"
      :line(line) => "line {line}"
    }

    "{location}: {describe(@problem)}"
  }
}

fn describe(problem: Problem) -> Text {
  match problem {
    :blank_term => "a term's key and wordings can't be blank"
    :stray_space(key) =>
      "a short form, long form, plural or article of \"{key}\" begins or ends with white space"
    :conflicting_terms(key) => "an earlier term has the key \"{key}\", and differs from this one"
    :unknown_term(key) => "no term has the key \"{key}\""
    :needs_long_plural(key) => "the plural of \"{key}\" isn't regular, so give it a long_plural"
    :needs_articles(key) => "give \"{key}\" a short_article and a long_article"
    :article_on_plural => "a plural can't take an article"
    :never_ended(region) => "this {region.name} region never ends"
    :unexpected_end(region) => "this ends a {region.name} region, which isn't the last one open"
    :unclosed_tag => "this [[ has no ]]; to write it as text, put it in [[#verbatim]]"
    :empty_tag => "this tag names no term"
    :unknown_request(word) =>
      "\"{word}\" isn't plural, possessive, article, capital, title or upper"
    :conflicting_capitals => "a reference can ask for only one of capital, title and upper"
    :unknown_mark(name) => "[[{name}]] doesn't begin or end any region"
    :unclosed_verbatim => "this [[#verbatim]] has no [[/verbatim]]"
    :mark_in_long_form(region) => "a long form can't begin or end a {region.name} region"
    :request_in_long_form(key) => "a long form's reference to \"{key}\" can only ask for plural"
    :circular_term(key) => "the long form or long plural of \"{key}\" leads back to that term"
    :too_many_references(key) =>
      "\"{key}\" takes more than {max_references} references to spell out"
  }
}
