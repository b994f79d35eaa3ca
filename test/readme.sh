#!/bin/sh
# Runs the examples in README.md. They have to print what it shows, apart from times and codes.
set -e

blocks() { sed -n "/^\`\`\`$1\$/,/^\`\`\`\$/p" "$(dirname "$0")/../README.md" | grep -v '^```'; }
steady() { sed -E 's/[0-9-]{10}T[0-9:]{8}Z/TIME/; s/--confirm [0-9a-f]{16}$/--confirm CODE/'; }
retract() { "$PROGRAM" "$@"; }

blocks sh > examples
blocks text | steady > shown
. ./examples > printed
steady < printed | diff shown -
