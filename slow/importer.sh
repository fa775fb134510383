#!/bin/sh
# Releases a program that imports the package, draws a view with limits and one without, and
# promises to end without a panic. The package's own proofs can pass when that doesn't. Run it from
# the project's top.
set -eu

package=$PWD
program=$(mktemp -d)
trap 'rm -rf "$program"' EXIT
cd "$program"
stet new . tool empty
stet add "$package" local/thinning
cat > src/main.stet <<'END'
must not panic
must terminate

import local/thinning

fn main() {
  days: List<Int> = [1, 2, 30]
  timeline = thinning.thin(days, day => day, (a, b) => a > b, [20, 10, 3])
  Console.print("{timeline.view(0, 40, room: 8, highlights: 2).markers.size}")
  limited = thinning.thin_with_limits(days, day => day, (a, b) => a > b, [20, 10, 3], day => day)
  Console.print("{limited.view(0, 40, room: 8, highlights: 2).markers.size}")
}
END
stet release
