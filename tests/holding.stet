// The scripts in test/ use this too, so it isn't in helpers.tests.
import snapheap { Heap, Snapshot }

// Makes a block that only a new snapshot holds, and returns that snapshot.
pub fn hold_one_block(edit heap: Heap, size: Size = 32) -> Snapshot {
  block = heap.allocate_zeroed(size)
  reader = heap.snapshot()
  heap.free(block)
  reader
}
