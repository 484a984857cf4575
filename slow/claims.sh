#!/bin/sh
# Releases a program whose own claim rests on the package's, and then proves all of those there.
# Run it from the package's folder after changing a proof. It takes several minutes.
set -eu

package=$(pwd)
work=$(mktemp -d)
trap 'rm -rf "$work"' EXIT

stet new "$work/app" tool > /dev/null
cd "$work/app"
rm -r src/* test
stet add "$package" shapes/mapper

cat > src/main.stet <<'END'
import shapes/mapper

fn first_view(readings: [List<F64>], scores: mapper.Scores) -> mapper.View {
  claim if succeeds { result.graph.nodes_of_item.size == readings.size }

  shape = mapper.summarize(readings, scores, (a, b) => (a.sum() - b.sum()).abs())
  shape.views[0]
}

fn main() {
  view = first_view([[0.0], [1.0]], mapper.Scores.one([0.0, 1.0]))
  Console.print("{view.graph.noise}")
}
END

stet release
stet prove deps
