#!/bin/sh
# Adds the package to a new program, as README.md says, and releases README.md's examples and
# other callers.
set -eu

package=$(pwd)
work=$(mktemp -d)
trap 'rm -rf "$work"' EXIT

stet new "$work/app" tool > /dev/null
cd "$work/app"
rm -r src/* test
stet add "$package" shapes/mapper > "$work/log" 2>&1 || { cat "$work/log"; exit 1; }

# Releases the program on standard input, and expects it to print $1.
release() {
  cat > src/main.stet
  stet release -v > "$work/log" 2>&1 || { cat "$work/log"; exit 1; }

  # A proof that passes for one caller can fail for the next, so a release mustn't need any.
  grep -q "^claims: [0-9]*, not proved here" "$work/log" || {
    echo "the release had to prove the package's claims"
    exit 1
  }

  printed=$(out/main)
  [ "$printed" = "$1" ] || { echo "expected '$1', but it printed '$printed'"; exit 1; }
}

example() {
  awk -v wanted="$1" '/^```/ { inside = $0 == "```stet" && ++seen == wanted; next } inside' \
    "$package/README.md"
}

example 1 | release "a loop of 200 points"
example 2 | release "a loop of 300 points
noise: [300]"
example 3 | release "a loop of 309 points
a branch of 3750 points"

# Several kinds of item and of distance.
release "[200, 200, 200, 200]" <<'END'
import math { tau }
import shapes/mapper { Options, Scores, Shape }

data TooFar { apart: F64 }

fn between(a: [F64], b: [F64]) -> F64 { (a[0] - b[0]).hypot(a[1] - b[1]) }

fn loop_size(shape: Shape) -> Int { shape.clearest().loops.sum(found => found.members.size) }

fn main() {
  lists: List<List<F64>> = List.filled_by(200, at => {
    angle = tau * F64(at) / 200.0
    [angle.cos(), angle.sin()]
  })

  scores = Scores.one(lists.map(point => point[1]))
  plain = mapper.summarize(lists, scores, (a, b) => between(a, b))

  // Borrowed text, and a distance that edits a variable.
  text = List.filled_by(200, at => "{at}").join(" ")
  var calls = 0
  counted = mapper.summarize(text.words().list(), scores, (a, b) => {
    calls += 1
    between(lists[a.to_int() else panic("a number")], lists[b.to_int() else panic("a number")])
  })

  // Thinning, and a distance that can fail.
  thinned = mapper.summarize(lists, scores, (a, b) => {
    apart = between(a, b)
    if apart > 3.0 { fail TooFar { apart } }
    apart
  }, Options { max_representatives: 100 })

  // A distance that calls the package itself.
  nested = mapper.summarize(lists, scores, (a, b) => {
    mapper.summarize([a, b], Scores.one([0.0, 0.0]), (c, d) => between(c, d)).radius
  })

  Console.print("{[plain, counted, thinned, nested].map(shape => loop_size(shape))}")
}
END
