#!/bin/sh
# Checks that README.md's example compiles, and prints what README.md shows.
set -eu

# Prints README.md's block of that language.
block() { sed -n "/^\`\`\`$1\$/,/^\`\`\`\$/p" README.md | sed '1d;$d'; }

mkdir -p dist
block cpp > dist/readme.cpp
hosts/cpp/run.sh dist/readme.cpp > dist/readme.txt
block text | diff - dist/readme.txt
