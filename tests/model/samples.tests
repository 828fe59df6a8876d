// The terms that the slow model knows.

import abbreviations { Term }

// A term, with what a reader should see for it worked out by hand. `looks` has the singular and
// plural short forms, with each accented letter as one character. `echoes` says that the long form
// looks like the short one if its inner references are short.
pub data Sample { term: Term, shorts: Text, longs: Text, looks: List<Text>, echoes: Bool = false }

// These are in the glossary's order.
pub const samples: List<Sample> = [
  Sample {
    term: Term {
      key: "ca",
      short: "CA",
      long: "city agency",
      short_article: "a",
      long_article: "a",
    },
    shorts: "CAs",
    longs: "city agencies",
    looks: ["CA", "CAs"],
  },
  Sample {
    term: Term { key: "cas", short: "CAs", long: "cable splice", short_plural: "CAses" },
    shorts: "CAses",
    longs: "cable splices",
    looks: ["CAs", "CAses"],
  },
  Sample {
    term: Term {
      key: "split",
      short: "E\u{301}C",
      long: "echo",
      short_plural: "E\u{301}E\u{301}",
      long_plural: "echoes",
    },
    shorts: "E\u{301}E\u{301}",
    longs: "echoes",
    looks: ["\u{c9}C", "\u{c9}\u{c9}"],
  },
  Sample {
    term: Term { key: "joined", short: "\u{c9}C", long: "exit code" },
    shorts: "\u{c9}Cs",
    longs: "exit codes",
    looks: ["\u{c9}C", "\u{c9}Cs"],
  },
  Sample {
    term: Term { key: "double", short: "\u{c9}\u{c9}", long: "egress", min_uses: 1 },
    shorts: "\u{c9}\u{c9}s",
    longs: "egresses",
    looks: ["\u{c9}\u{c9}", "\u{c9}\u{c9}s"],
  },
  Sample {
    term: Term {
      key: "fx",
      short: "f(x)",
      long: "formula of x",
      long_plural: "formulae of x",
      short_article: "an",
      long_article: "a",
      min_uses: 3,
    },
    shorts: "f(x)s",
    longs: "formulae of x",
    looks: ["f(x)", "f(x)s"],
  },
  Sample {
    term: Term {
      key: "sp",
      short: "sp.",
      long: "species",
      short_plural: "spp.",
      long_plural: "species",
      short_article: "an",
      long_article: "a",
      min_uses: 1,
    },
    shorts: "spp.",
    longs: "species",
    looks: ["sp.", "spp."],
  },
]

// These refer to one another, and follow the others in the glossary.
pub const nested_samples: List<Sample> = [
  Sample {
    term: Term {
      key: "tea",
      short: "tb",
      long: "tea bag",
      short_article: "one",
      long_article: "a",
    },
    shorts: "tbs",
    longs: "tea bags",
    looks: ["tb", "tbs"],
  },
  Sample {
    term: Term { key: "tin", short: "tb", long: "tin [[urn]]" },
    shorts: "tbs",
    longs: "tin [[urn plural]]",
    looks: ["tb", "tbs"],
  },
  Sample {
    term: Term {
      key: "urn",
      short: "UX",
      long: "urn index",
      short_plural: "UXi",
      long_plural: "urn indices",
      short_article: "a",
      long_article: "an",
    },
    shorts: "UXi",
    longs: "urn indices",
    looks: ["UX", "UXi"],
  },
  Sample {
    term: Term {
      key: "van",
      short: "V",
      long: "[[tea]] van of [[urn plural]]",
      long_plural: "[[tin]] vans",
      short_article: "this",
      long_article: "that",
      min_uses: 3,
    },
    shorts: "Vs",
    longs: "[[tin]] vans",
    looks: ["V", "Vs"],
  },
  Sample {
    term: Term {
      key: "way",
      short: "W",
      long: "[[van]] [[tea]] [[tea]] way",
      short_article: "some",
      long_article: "each",
    },
    shorts: "Ws",
    longs: "[[van]] [[tea]] [[tea]] ways",
    looks: ["W", "Ws"],
  },
  Sample {
    term: Term { key: "wet", short: "W", long: "wet [[van]]" },
    shorts: "Ws",
    longs: "wet [[van plural]]",
    looks: ["W", "Ws"],
  },
  Sample {
    term: Term {
      key: "wok",
      short: "W\u{a0}wok",
      long: "[[way]] wok",
      long_plural: "[[tea]] [[urn]] woks",
      short_article: "any",
      long_article: "no",
    },
    shorts: "W\u{a0}woks",
    longs: "[[tea]] [[urn]] woks",
    looks: ["W wok", "W woks"],
    echoes: true,
  },
  Sample {
    term: Term {
      key: "yard",
      short: "Y",
      long: "[[wok]] [[tea]] yard",
      short_article: "his",
      long_article: "her",
    },
    shorts: "Ys",
    longs: "[[wok]] [[tea]] yards",
    looks: ["Y", "Ys"],
  },
  Sample {
    term: Term {
      key: "zone",
      short: "Z",
      long: "[[way]] [[wet]]",
      short_article: "my",
      long_article: "our",
    },
    shorts: "Zs",
    longs: "[[way]] [[wet plural]]",
    looks: ["Z", "Zs"],
  },
  Sample {
    term: Term { key: "zx", short: "z(x)", long: "zero crossing", min_uses: 1 },
    shorts: "z(x)s",
    longs: "zero crossings",
    looks: ["z(x)", "z(x)s"],
  },
  Sample {
    term: Term { key: "zz", short: "ZZ", long: "[[zx]] zoo", long_plural: "zoo(s)" },
    shorts: "ZZs",
    longs: "zoo(s)",
    looks: ["ZZ", "ZZs"],
  },
]

pub const all_samples: List<Sample> = samples + nested_samples

pub fn sample_for(key: Str) -> Sample {
  all_samples.first_where(each => each.term.key == key) else panic("it's a sample")
}
