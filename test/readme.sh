#!/bin/sh
# Runs the examples in README.md, and checks that each prints just what's shown there.
set -eu

. "$(dirname "$0")/new_caller.sh"

# The lines of all the blocks that are marked as this language.
blocks() {
  awk -v start="\`\`\`$1" '/^```/ { inside = ($0 == start); next } inside' "$library/README.md"
}

blocks console > shown
test -s shown
sed -n 's|^\$ tmp/main ||p' shown | while read -r arguments; do
  echo "\$ tmp/main $arguments"
  (cd "$library" && "$PROGRAM" $arguments)
done > output
diff shown output

blocks stet > src/main.stet
blocks text > shown
stet run > output
diff shown output
