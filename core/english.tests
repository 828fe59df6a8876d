test regular_plural {
  "interface"                    => "interfaces"
  "media access control address" => "media access control addresses"
  "private branch"               => "private branches"
  "set-top box"                  => "set-top boxes"
  "certificate authority"        => "certificate authorities"
  "primary key"                  => "primary keys"
  "principal component analysis" => "principal component analyses"
  "point-of-sale terminal"       => "point-of-sale terminals"
  "y"                            => "ys"
  "point of sale"                => none
  "Proof Of Concept"             => none
  "proof-of-concept"             => none
  "person under investigation"   => none
}

test possessive {
  "agency", false, "'"  => "agency's"
  "agencies", true, "'" => "agencies'"
  "address", false, "'" => "address's"
  "criteria", true, "’" => "criteria’s"
}

test with_capitals {
  "quality of service", :as_written => "quality of service"
  "quality of service", :sentence   => "Quality of service"
  "quality of service", :title      => "Quality of Service"
  "quality of service", :upper      => "QUALITY OF SERVICE"
  "in-flight sign-on", :title       => "In-Flight Sign-On"
  "école normale", :sentence        => "École normale"
  "*in vitro* test", :sentence      => "*In vitro* test"
  "pH meter", :title                => "pH Meter"
  "3d printer", :sentence           => "3d printer"
  "α-fetoprotein", :title           => "α-Fetoprotein"
  "α-fetoprotein", :upper           => "α-FETOPROTEIN"
  "", :title                        => ""
}

test "capitals change nothing but the case of letters" (phrase: Text, capitals: Capitals) {
  expect with_capitals(phrase, :as_written) == phrase
  expect unicode.upper(with_capitals(phrase, capitals)) == unicode.upper(phrase)
}
