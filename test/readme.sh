#!/bin/sh
# The README's examples have to print what it shows. The later ones go at the end of the first's main.
set -eu
package=$PWD
folder=$(mktemp -d)
trap 'rm -rf "$folder"' EXIT
cd "$folder"

blocks() {
  awk -v start="\`\`\`$1" '/^```/ { inside = ($0 == start); next } inside' "$package/README.md"
}

stet new user tool empty
cd user
rm -f src/*.tests
stet add "$package" graphs/lookalike
blocks stet | awk '
  !ended && $0 == "}" { ended = 1; next }
  { print (ended && $0 != "" ? "  " : "") $0 }
  END { print "}" }
' > src/main.stet
stet run > output
blocks text | diff - output
