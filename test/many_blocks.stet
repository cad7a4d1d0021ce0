// Replaces every one of a million entries under two readers, and then drops both in one call.
import snapheap { Heap, footprint }
import ./checks { check }

const entry_count = 1_000_000

fn main() {
  edition_bytes = entry_count * footprint(8)
  var heap = Heap.new(3 * edition_bytes)
  originals = List.filled_by(entry_count, id => heap.allocate(u64(id).le_bytes()))
  ancient = heap.snapshot()
  for block in originals { heap.free(block) }
  revisions = List.filled_by(entry_count, _ => heap.allocate_zeroed(8))
  recent = heap.snapshot()
  for block in revisions { heap.free(block) }

  // This overwrites every byte that the heap thinks is free.
  heap.free(heap.allocate_zeroed(heap.free_bytes() - footprint(0)))
  for id, block in originals {
    check(heap.read_at(ancient, block) == u64(id).le_bytes(), "held blocks are intact")
  }

  check(heap.recoverable(recent, recent) == edition_bytes, "no snapshot holds later blocks")
  check(heap.recoverable(ancient, recent) == 2 * edition_bytes, "everything is recoverable")
  check(heap.drop_range(ancient, recent) == 2 * edition_bytes, "the prediction comes true")
  _ = heap.allocate_zeroed(3 * edition_bytes - footprint(0))
}
