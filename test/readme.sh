#!/bin/sh
# Follows README.md's first program from an empty folder to its output, and runs its other
# example.
set -e

export SNAPHEAP="$(pwd)"
scratch=$(mktemp -d)
trap 'rm -rf "$scratch"' EXIT

# Prints the README's code block of this language and number.
block() {
  awk -v fence="\`\`\`$1" -v wanted="$2" '
    $0 == "```" { inside = 0 }
    inside { print }
    $0 == fence { inside = (++count == wanted) }
  ' "$SNAPHEAP/README.md"
}

mkdir "$scratch/user"
cd "$scratch/user"
sh -ec "$(block sh 1)"
block stet 1 > src/main.stet
sh -ec "$(block sh 2)" > "$scratch/printed"
[ -s "$scratch/printed" ]
block text 1 | diff - "$scratch/printed"

block stet 2 > src/main.stet
cat >> src/main.stet <<'MAIN'

fn main() {
  var heap = Heap.new(0)
  block = store(edit heap, "otter")
  Console.print(heap.read(block).utf8_lossy())
}
MAIN

[ "$(stet run)" = otter ]
