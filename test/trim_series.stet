// Trims heaps of full size by small steps.
import snapheap { Heap }
import ./checks { check, check_time }

// Frees an import newest first, with a trim after each block.
fn trim_after_every_free(count: Size, size: Size, cutting_trims: Int, limit: Duration) {
  var heap = Heap.new(1_048_576)
  contents = List.filled(32, u8('A'))
  kept = heap.allocate(contents)
  heap.grow(536_870_912)
  imported = List.filled_by(count, _ => heap.allocate_zeroed(size))

  start = Clock.monotonic()
  cuts = imported.reversed().map(block => {
    heap.free(block)
    heap.trim(1_048_576)
  })

  check_time(start, limit, "trimming after each of {count} frees")
  check(cuts.count(cut => cut > 0) == cutting_trims, "each trim above the floor cuts something")
  check(cuts.sum() == 535_822_336, "the heap is cut back to its floor")
  check(heap.read(kept) == contents, "the live block is intact")
}

fn grow_and_trim_by_turns() {
  var heap = Heap.new(409_600_000)
  for _ in 0..100_000 { _ = heap.allocate_zeroed(4064) }

  start = Clock.monotonic()
  for _ in 0..100 {
    heap.grow(409_604_096)
    block = heap.allocate_zeroed(4064)
    check(heap.trim(0) == 0, "a full heap isn't cut")
    heap.free(block)
    check(heap.trim(0) == 4096, "the new room is cut off again")
  }

  check_time(start, 2s, "growing and trimming 100 times")
}

fn main() {
  grow_and_trim_by_turns()
  trim_after_every_free(500, 1_000_000, cutting_trims: 499, limit: 5s)
  trim_after_every_free(10_000, 4064, cutting_trims: 9745, limit: 2s)
}
