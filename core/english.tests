test regular_plural {
  "interface"                    => "interfaces"
  "media access control address" => "media access control addresses"
  "private branch"               => "private branches"
  "set-top box"                  => "set-top boxes"
  "certificate authority"        => "certificate authorities"
  "primary key"                  => "primary keys"
  "principal component analysis" => "principal component analyses"
  "point-of-sale terminal"       => "point-of-sale terminals"
  "y"                            => "ys"
  "point of sale"                => none
  "Proof Of Concept"             => none
  "proof-of-concept"             => none
  "person under investigation"   => none
}

test possessive_ending {
  "agency", false, "'", :as_written  => "'s"
  "agencies", true, "'", :as_written => "'"
  "address", false, "'", :as_written => "'s"
  "criteria", true, "’", :as_written => "’s"
  "agency", false, "'", :upper       => "'S"
}

const linking_words = """
  about above across after against along among around as at before behind below beneath between
  beyond by during for from in inside into near of on onto outside over per through to toward
  towards under until upon versus via with within without
  """

// Each word that can link two nouns, in each case that a term might be written in.
fn spellings_of_links() -> List<Text> {
  linking_words.words().list().flat_map(word => {
    spellings: List<Text> = [word, word[..1].upper_ascii() + word[1..], word.upper_ascii()]
    spellings
  })
}

test "a plural is never put on the object of a preposition" {
  gap = each(" ", "  ", "\n", "\u{a0}", "-", "\u{2011}")
  for link in spellings_of_links() {
    expect regular_plural(["point", link, "sale"].join(gap)) is none
    expect regular_plural("remote " + ["point", link, "a", "sale"].join(gap)) is none
    expect regular_plural("point ({link} sale)") is none
  }
}

test "a preposition that can't be hiding the noun doesn't stop a plural" {
  for link in spellings_of_links() {
    expect regular_plural("point-{link}-sale terminal") == "point-{link}-sale terminals"
    expect regular_plural("{link} action review") == "{link} action reviews"
    expect regular_plural("browser plug-{link}") is not none
  }
}
