#!/bin/sh
# Releases a program that imports the package. Run it from the project's top. It takes a minute.
#
# An importer has to prove each `proved require` on a `pub` function, and so all the proofs behind
# it. Those functions are `internal` for that reason, and this fails if one stops being so.
set -e
package=$(pwd)
folder=$(mktemp -d)
trap 'rm -rf "$folder"' EXIT
stet new "$folder/user" tool empty > /dev/null
cd "$folder/user"
stet add "$package" local/spanindex
cat > src/main.stet <<'END'
import local/spanindex { Index, Layers, Span }

fn main() {
  index = Index.from_bytes(copy Index.of([Span { start: 0, end: 9, label: 7 }]).bytes())
  index.each_overlapping(0, 5, entry => Console.print("{entry.label}"))
  Console.print("{index.nearest(10, 11)?.gap else 0}")
  layers = Layers.of(index)
  layers.each_overlapping(0, 5, [7], entry => Console.print("{entry.end}"))
  Console.print("{layers.nearest(12, 13, [7])?.gap else 0}")
}
END
stet release > release.txt
cat release.txt
if grep -q '^Proved .*claims' release.txt; then echo "the importer had claims to prove"; exit 1; fi
test "$(out/main)" = "$(printf '7\n1\n9\n3')"

# An importer that does want to rely on the package's claims can.
cat > src/main.stet <<'END'
import local/spanindex { Index, Span }

fn end_around(index: Index, point: Int) -> Int? {
  claim result is not some(end) or end > point

  index.tightest(point)?.end
}

fn main() {
  index = Index.from_bytes(copy Index.of([Span { start: 0, end: 9 }]).bytes())
  index.each_overlapping(0, 5, entry => Console.print("{entry.label}"))
  Console.print("{end_around(index, 3) else 0} {index.nearest(10, 11)?.gap else 0}")
}
END
stet prove --thorough
