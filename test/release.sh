#!/bin/sh
# Adds the package to a new program, as README.md says, and releases README.md's examples.
set -eu

package=$(pwd)
work=$(mktemp -d)
trap 'rm -rf "$work"' EXIT

stet new "$work/app" tool > /dev/null
cd "$work/app"
rm -r src/* test
stet add "$package" shapes/mapper > /dev/null

# Releases the program on standard input, and expects it to print $1.
release() {
  cat > src/main.stet
  stet release > "$work/log" 2>&1 || { cat "$work/log"; exit 1; }
  printed=$(out/main)
  [ "$printed" = "$1" ] || { echo "expected '$1', but it printed '$printed'"; exit 1; }
}

example() {
  awk -v wanted="$1" '/^```/ { inside = $0 == "```stet" && ++seen == wanted; next } inside' \
    "$package/README.md"
}

example 1 | release "a loop of 200 points"
example 2 | release "a loop of 300 points
noise: [300]"
example 3 | release "a loop of 309 points
a branch of 3750 points"
