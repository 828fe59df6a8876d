test describe {
  :blank_term                  => "a term's key and wordings can't be blank"
  :stray_space("ca")           => `a short form, long form, plural or article of "ca" begins or ends with white space`
  :conflicting_terms("ca")     => `an earlier term has the key "ca", and differs from this one`
  :unknown_term("ca")          => `no term has the key "ca"`
  :needs_long_plural("ca")     => `the plural of "ca" isn't regular, so give it a long_plural`
  :needs_articles("ca")        => `give "ca" a short_article and a long_article`
  :article_on_plural           => "a plural can't take an article"
  :never_ended(:heading)       => "this heading region never ends"
  :unexpected_end(:footnote)   => "this ends a footnote region, which isn't the last one open"
  :unclosed_tag                => "this [[ has no ]]; to write it as text, put it in [[#verbatim]]"
  :empty_tag                   => "this tag names no term"
  :unknown_request("bold")     => `"bold" isn't plural, possessive, article, capital, title or upper`
  :conflicting_capitals        => "a reference can ask for only one of capital, title and upper"
  :unknown_mark("#box")        => "[[#box]] doesn't begin or end any region"
  :unclosed_verbatim           => "this [[#verbatim]] has no [[/verbatim]]"
  :mark_in_long_form(:heading) => "a long form can't begin or end a heading region"
  :request_in_long_form("ca")  => `a long form's reference to "ca" can only ask for plural`
  :circular_term("ca")         => `the long form or long plural of "ca" leads back to that term`
  :too_many_references("ca")   => `"ca" takes more than 100 references to spell out`
}

test "an error starts with where it is" {
  (at, expected) = each(
    (Location.term(0), "term 0: "),
    (Location.piece(7), "piece 7: "),
    (Location.line(1), "line 1: "),
  )
  expect "{Error { at, problem: :empty_tag }}".starts_with(expected)
}
