#!/bin/sh
# Runs README.md's example, and compares what it prints with what README.md shows.
set -e
block() { sed -n "/^\`\`\`$1\$/,/^\`\`\`\$/p" README.md | sed '1d;$d'; }
mkdir -p tmp/readme

# Inside its own folder, the package is imported without the scope that a user gives it.
block stet | sed 's|^import crew/crewrest|import crewrest|' > tmp/readme/main.stet
stet run tmp/readme/main.stet > tmp/readme/printed
block text | diff - tmp/readme/printed
