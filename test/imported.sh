#!/bin/sh
# A program that imports the package mustn't have to repeat its proofs, as it would if a `pub`
# function had a `proved require`.
set -e

package=$(pwd)
scratch=$(mktemp -d)
trap 'rm -rf "$scratch"' EXIT

stet new "$scratch/user" tool empty
cd "$scratch/user"
rm -f src/*.tests
stet add "$package" local/snapheap
cat > src/main.stet <<'END'
import local/snapheap { Heap }

fn main() {
  var heap = Heap.new(1024)
  block = heap.allocate("otter")
  for edit byte in heap.writable(block) { byte ^= 32 }
  reader = heap.snapshot()
  heap.free(block)
  heap.trim(0)
  Console.print(heap.read_at(reader, block).utf8_lossy())
  Console.print("{heap.recoverable(reader, reader)} predicted, {heap.drop(reader)} released")
}
END

report=$(stet prove 2>&1) || { echo "$report"; exit 1; }
case "$report" in *Proved*) echo "$report"; exit 1 ;; esac

# A claim of the user's own does repeat some of them, and proofs/found isn't there to help.
cat > src/main.stet <<'END'
import local/snapheap { Heap }

fn reads_back(edit heap: Heap, contents: [u8]) -> Bool {
  claim result

  block = heap.allocate(contents) catch _ { return true }
  seen = heap.read(block) catch _ { return false }
  seen == contents
}

fn fits_as_told(edit heap: Heap, contents: [u8]) -> Bool {
  claim result

  heap.grow(2048) catch _ {}
  heap.trim(1536)
  if (heap.plan(contents.size) catch _ { return false }) is not :fits { return true }
  _ = heap.allocate(contents) catch _ { return false }
  true
}

fn main() {
  var heap = Heap.new(1024)
  Console.print("{reads_back(edit heap, "otter")} {fits_as_told(edit heap, "heron")}")
}
END

stet prove
