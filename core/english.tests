test regular_plural {
  "interface"                    => "interfaces"
  "media access control address" => "media access control addresses"
  "private branch"               => "private branches"
  "set-top box"                  => "set-top boxes"
  "certificate authority"        => "certificate authorities"
  "primary key"                  => "primary keys"
  "principal component analysis" => "principal component analyses"
  "point-of-sale terminal"       => "point-of-sale terminals"
  "y"                            => "ys"
  "point of sale"                => none
  "Proof Of Concept"             => none
  "proof-of-concept"             => none
  "person under investigation"   => none
}

test possessive_ending {
  "agency", false, "'", :as_written  => "'s"
  "agencies", true, "'", :as_written => "'"
  "address", false, "'", :as_written => "'s"
  "criteria", true, "’", :as_written => "’s"
  "agency", false, "'", :upper       => "'S"
}

test with_capitals {
  "quality of service", :as_written   => "quality of service"
  "quality of service", :sentence     => "Quality of service"
  "quality of service", :title        => "Quality of Service"
  "quality of service", :upper        => "QUALITY OF SERVICE"
  "in-flight sign-on", :title         => "In-Flight Sign-On"
  "école normale", :sentence          => "École normale"
  "*in vitro* test", :sentence        => "*In vitro* test"
  "pH meter", :title                  => "pH Meter"
  "3d printer", :sentence             => "3d printer"
  "α-fetoprotein", :title             => "α-Fetoprotein"
  "α-fetoprotein", :upper             => "α-FETOPROTEIN"
  "β2-adrenergic receptor", :sentence => "β2-adrenergic receptor"
  "\u{b5}-opioid receptor", :title    => "\u{b5}-Opioid Receptor"
  "nuclear factor κB", :upper         => "NUCLEAR FACTOR κB"
  "", :title                          => ""
}

// The letters between "<" and ">" are fixed.
fn with_fixed_letters(sketch: Str, capitals: Capitals) -> Text {
  var phrase = "", fixed = List<Bool>(), is_fixed = false
  for c in sketch.chars {
    if c is '<' | '>' {
      is_fixed = c == '<'
    } else {
      phrase.push_char(c)
      fixed.grow_to(phrase.size, is_fixed)
    }
  }

  with_capitals(phrase, capitals, none, fixed)
}

test with_fixed_letters {
  "<df> test", :sentence           => "df test"
  "<df> test", :title              => "df Test"
  "<df> test", :upper              => "df TEST"
  "“<df>” test", :title            => "“df” Test"
  "anti-<p-val sq> of use", :title => "Anti-p-val sq of Use"
  "pre<df>", :title                => "Predf"
  "pre<RNA> cap", :title           => "preRNA Cap"
  "ŉé–pré<mé>ase <x>y", :upper     => "ʼNÉ–PRÉméASE xY"
}

test "a no-break space and a dash end a word" {
  expect with_capitals("vitamin\u{a0}D receptor", :sentence) == "Vitamin\u{a0}D receptor"
  expect with_capitals("gas chromatography–mass spectrometry", :title)
    == "Gas Chromatography–Mass Spectrometry"
}

test "words get the same capitals whatever space or dash is between them" {
  gap = each(
    " ",
    "\t",
    "\n",
    "\u{a0}",
    "\u{2009}",
    "\u{202f}",
    "-",
    "\u{2010}",
    "\u{2011}",
    "–",
    "—",
  )
  phrase = ["rate", "of", "pH", "change"].join(gap)
  expect with_capitals(phrase, :sentence) == ["Rate", "of", "pH", "change"].join(gap)
  expect with_capitals(phrase, :title) == ["Rate", "of", "pH", "Change"].join(gap)
}

test "capitals change nothing but the case of letters" (phrase: Text, capitals: Capitals) {
  expect with_capitals(phrase, :as_written) == phrase
  expect unicode.upper(with_capitals(phrase, capitals)) == unicode.upper(phrase)
}

const linking_words = """
  about above across after against along among around as at before behind below beneath between
  beyond by during for from in inside into near of on onto outside over per through to toward
  towards under until upon versus via with within without
  """

// Each word that can link two nouns, in each case that a term might be written in.
fn spellings_of_links() -> List<Text> {
  linking_words.words().list().flat_map(word => {
    spellings: List<Text> = [word, word[..1].upper_ascii() + word[1..], word.upper_ascii()]
    spellings
  })
}

test "a plural is never put on the object of a preposition" {
  gap = each(" ", "  ", "\n", "\u{a0}", "-", "\u{2011}")
  for link in spellings_of_links() {
    expect regular_plural(["point", link, "sale"].join(gap)) is none
    expect regular_plural("remote " + ["point", link, "a", "sale"].join(gap)) is none
    expect regular_plural("point ({link} sale)") is none
  }
}

test "a preposition that can't be hiding the noun doesn't stop a plural" {
  for link in spellings_of_links() {
    expect regular_plural("point-{link}-sale terminal") == "point-{link}-sale terminals"
    expect regular_plural("{link} action review") == "{link} action reviews"
    expect regular_plural("browser plug-{link}") is not none
  }
}
