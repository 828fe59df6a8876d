const authority = Term { key: "ca", short: "CA", long: "certificate authority" }

fn in_every_form(term: Term, reference: Reference) -> List<Text> {
  Form.all.map(form => write(term, reference, form, false, "'"))
}

test "a plural or a possessive applies to both halves of an explanation" {
  expect in_every_form(authority, Reference { key: "ca" })
    == ["certificate authority", "certificate authority (CA)", "CA"]
  expect in_every_form(authority, Reference { key: "ca", is_plural: true })
    == ["certificate authorities", "certificate authorities (CAs)", "CAs"]
  expect in_every_form(authority, Reference { key: "ca", is_possessive: true })
    == ["certificate authority's", "certificate authority's (CA's)", "CA's"]
  expect in_every_form(authority, Reference { key: "ca", is_plural: true, is_possessive: true })
    == ["certificate authorities'", "certificate authorities' (CAs')", "CAs'"]
}

test "a term's own plurals replace the regular ones" {
  term = Term {
    key: "df",
    short: "df",
    long: "degree of freedom",
    short_plural: "df",
    long_plural: "degrees of freedom",
  }

  expect in_every_form(term, Reference { key: "df", is_plural: true, capitals: :sentence })
    == ["Degrees of freedom", "Degrees of freedom (df)", "df"]
}

test "a name that is its own plural takes a bare apostrophe" {
  term = Term { key: "un", short: "UN", long: "United Nations", long_plural: "United Nations" }
  expect write(term, Reference { key: "un", is_possessive: true }, :explained, false, "’")
    == "United Nations’ (UN’s)"
}
