// The mistakes that a document or its terms can have.

import ./pieces { Region }

// A position in the list of terms or of pieces, counted from 0.
pub type Location = term(Size) | piece(Size)

pub type Problem =
  | blank_term
  | conflicting_terms(Text)
  | unknown_term(Text)
  | needs_long_plural(Text)
  | never_ended(Region)
  | unexpected_end(Region)

pub data Error { at: Location, problem: Problem }

pub Error is Shown {
  fn text(self) -> Text {
    location = match @at {
      :term(index) => "term {index}"
      :piece(index) => "piece {index}"
    }

    "{location}: {describe(@problem)}"
  }
}

fn describe(problem: Problem) -> Text {
  match problem {
    :blank_term => "a term's key and wordings can't be blank"
    :conflicting_terms(key) => "an earlier term has the key \"{key}\", and differs from this one"
    :unknown_term(key) => "no term has the key \"{key}\""
    :needs_long_plural(key) => "the plural of \"{key}\" isn't regular, so give it a long_plural"
    :never_ended(region) => "this {region.name} region never ends"
    :unexpected_end(region) => "this ends a {region.name} region, which isn't the last one open"
  }
}
