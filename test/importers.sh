#!/bin/sh
# Follows README.md in a fresh project, which has to be proved and released. An importer proves some
# of the package's claims again, and can fail where the package's own proof passes.
set -eu

package=$PWD
scratch=$(mktemp -d)
trap 'rm -rf "$scratch"' EXIT

# Prints README.md's first block of code in this language.
readme_block() {
  awk -v fence="\`\`\`$1" '$0 == fence { found = 1; next } found && /^```/ { exit } found' \
    "$package/README.md"
}

stet new "$scratch/app" tool
cd "$scratch/app"
rm -rf src/* test/*
stet add "$package" docs/abbreviations

readme_block stet > src/main.stet
stet prove
stet release
[ "$(out/main)" = "$(readme_block text)" ]
