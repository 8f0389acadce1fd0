#!/bin/sh
# Runs README.md's example, and compares what it prints with what README.md shows.
set -eu

block() { sed -n "/^\`\`\`$1\$/,/^\`\`\`\$/p" README.md | grep -v '^```'; }

mkdir -p tmp/readme
trap 'rm -rf tmp/readme' EXIT

# Inside its own folder, the package is imported without a scope.
block stet | sed 's|^import movers/|import |' > tmp/readme/main.stet
stet run tmp/readme/main.stet > tmp/readme/printed
block text | diff - tmp/readme/printed
