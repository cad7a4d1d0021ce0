// Trims heaps, and reads the program's real memory. test/real_memory.sh runs each case by itself.
import snapheap { Heap, Snapshot }
import /test/checks { check, check_memory, mebibyte }

fn hold_one_block(edit heap: Heap) -> Snapshot {
  block = heap.allocate_zeroed(32)
  reader = heap.snapshot()
  heap.free(block)
  reader
}

fn is_refused(heap: Heap, reader: Snapshot) -> Bool {
  _ = heap.recoverable(reader, reader) catch :dropped { return true }
  false
}

fn trim_after_a_busy_hour() {
  var heap = Heap.new(65_048_576)
  contents = List.filled(32, u8('A'))
  kept = heap.allocate(contents)
  first = hold_one_block(edit heap)
  for _ in 2..1_000_000 { _ = hold_one_block(edit heap) }
  last = hold_one_block(edit heap)

  check(heap.drop_range(first, last) == 64_000_000, "every held block is released")
  check(heap.trim(1_048_576) == 64_000_000, "the heap is cut back to its floor")
  check_memory(0, 32 * mebibyte, "after a busy hour")
  for reader in [heap.snapshot(), heap.snapshot()] {
    check(heap.read_at(reader, kept) == contents, "a new snapshot reads the live block")
  }

  check(is_refused(heap, first) and is_refused(heap, last), "dropped snapshots stay dropped")
}

fn main() {
  match Env.args() {
    ["busy_hour"] => trim_after_a_busy_hour()
    else => panic("there's no such case")
  }
}
