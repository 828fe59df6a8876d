#!/bin/sh
# Follows README.md in fresh projects, each of which has to be proved and released. An importer
# proves some of the package's claims again, and can fail where the package's own proof passes.
# Which claims those are depends on what it calls and claims, so each way has a project of its own.
#
# The gate only tries README.md's example. slow/importers.sh passes --all for the rest.
set -eu

package=$PWD
scratch=$(mktemp -d)
trap 'rm -rf "$scratch"' EXIT

# Prints README.md's first block of code in this language.
readme_block() {
  awk -v fence="\`\`\`$1" '$0 == fence { found = 1; next } found && /^```/ { exit } found' \
    "$package/README.md"
}

# check NAME PROGRAM OUTPUT
check() {
  stet new "$scratch/$1" tool
  cd "$scratch/$1"
  rm -rf src/* test/*
  stet add "$package" docs/abbreviations
  printf '%s\n' "$2" > src/main.stet
  stet prove
  stet release
  printed=$(out/main)
  if [ "$printed" != "$3" ]; then
    echo "$1 printed: $printed" >&2
    exit 1
  fi
}

# never_panics CALL TYPE DOCUMENT prints a program that makes that claim for any document and terms.
never_panics() {
  cat <<END
import docs/abbreviations { Term }

fn publish(document: $2, terms: [Term]) -> Text {
  claim never panics

  rendered = abbreviations.$1(document, terms)
  rendered.text + "; " + rendered.glossary_text()
}

fn main() {
  Console.print(publish($3, [Term { key: "ca", short: "CA", long: "city agency", min_uses: 1 }]))
}
END
}

check readme "$(readme_block stet)" "$(readme_block text)"
[ "${1:-}" = --all ] || exit 0

explained="city agency (CA); CA  city agency"
check text "$(never_panics render Str '"[[ca]]"')" "$explained"

pieces='[:reference(abbreviations.Reference { key: "ca" })]'
check pieces "$(never_panics render_pieces '[abbreviations.Piece]' "$pieces")" "$explained"
