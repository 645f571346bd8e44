#!/bin/sh
# Runs README.md's example with the built program, $PROGRAM, and expects what README.md shows.
set -eu

wordbook() { "$PROGRAM" "$@"; }

# In a console block, a command starts with "$ " and may have a here-document. The rest is output.
awk '
  /^```/ { in_block = $0 == "```console"; next }
  !in_block { next }
  in_document { print > "commands"; in_document = $0 != "END"; next }
  /^\$ / { print substr($0, 3) > "commands"; in_document = /<</; next }
  { print > "shown" }
' "$(dirname "$0")/../README.md"

. ./commands > printed
diff shown printed
