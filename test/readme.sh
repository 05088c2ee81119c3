#!/bin/sh
# Runs README.md's first journal, and compares the whole output with what's shown there.
set -e

# Prints the nth indented block of README.md, without its indent.
block() {
  awk -v wanted="$1" '
    /^    / {
      if (!inside) { inside = 1; count++; blanks = "" }
      if (count == wanted) print blanks substr($0, 5)
      blanks = ""
      next
    }
    /^$/ { blanks = blanks "\n"; next }
    { inside = 0 }
  ' "$(dirname "$0")/../README.md"
}

block 1 > ours.txt
block 2 | grep -qx 'tmp/main ours.txt --limit 400'
"$PROGRAM" ours.txt --limit 400 > out
block 3 | diff - out
