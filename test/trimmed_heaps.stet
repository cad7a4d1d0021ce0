// Trims heaps of full size, and watches the program's real memory where the system reports it.
import snapheap { Heap }
import ./checks { check, check_memory, mebibyte }

// It's done more than once, since an allocator may start to keep large pieces that come and go.
fn trim_after_imports() {
  var heap = Heap.new(1_048_576)
  contents = List.filled(32, u8('A'))
  kept = heap.allocate(contents)
  for _ in 0..3 {
    heap.grow(536_870_912)
    imported = List.filled_by(500, _ => heap.allocate_zeroed(1_000_000))
    for block in imported { heap.free(block) }
    check_memory(400 * mebibyte, 600 * mebibyte, "after an import")

    check(heap.trim(1_048_576) == 535_822_336, "the heap is cut back to its floor")
    check_memory(0, 32 * mebibyte, "after a trim")
    check(heap.read(kept) == contents, "the live block is intact")
  }
}

fn trim_a_million_blocks() {
  var heap = Heap.new(64_001_024)
  blocks = List.filled_by(1_000_000, id => heap.allocate(u64(id).le_bytes().repeat(4)))
  check(heap.trim(0) == 1024, "the heap is cut back to its last block")

  start = Clock.monotonic()
  for _ in 0..1_000_000 { check(heap.trim(0) == 0, "there's nothing more to cut") }
  taken = Clock.monotonic() - start
  Log.line("a million trims that cut nothing took {taken}")
  check(taken < 500ms, "a trim that cuts nothing is cheap")
  for id, block in blocks {
    check(heap.read(block) == u64(id).le_bytes().repeat(4), "blocks are intact")
  }
}

fn main() {
  trim_after_imports()
  trim_a_million_blocks()
}
