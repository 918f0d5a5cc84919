#!/bin/sh
# Runs the example in README.md, and compares what it prints with what README.md shows.
set -eu

block() { sed -n "/^\`\`\`$1\$/,/^\`\`\`\$/p" README.md | sed '1d;$d'; }

mkdir -p tmp/readme
trap 'rm -rf tmp/readme' EXIT

# Inside its own folder, the package has no scope.
block stet | sed 's|import you/lineage|import lineage|' > tmp/readme/main.stet
block text > tmp/readme/shown.txt
stet run tmp/readme/main.stet > tmp/readme/printed.txt
diff tmp/readme/shown.txt tmp/readme/printed.txt
