// Trims heaps of full size, and watches the program's real memory where the system reports it.
import snapheap { Heap }
import ./checks { check, check_memory, check_time, mebibyte }
import ./importer { Importer }

// It's done more than once, since the runtime may start to keep large allocations that come and go.
fn trim_after_imports() {
  var importer = Importer.new()
  for _ in 0..3 {
    importer.load(500, 1_000_000)
    importer.free_all()
    check_memory(400 * mebibyte, 600 * mebibyte, "after an import")

    check(importer.trim() == 535_822_336, "the heap is cut back to its floor")
    check_memory(0, 32 * mebibyte, "after a trim")
    importer.check_lasting_block()
  }
}

fn trim_a_million_blocks() {
  var heap = Heap.new(64_001_024)
  blocks = List.filled_by(1_000_000, id => heap.allocate(u64(id).le_bytes().repeat(4)))
  check(heap.trim(0) == 1024, "the heap is cut back to its last block")

  start = Clock.monotonic()
  for _ in 0..1_000_000 { check(heap.trim(0) == 0, "there's nothing more to cut") }
  check_time(start, 500ms, "trimming a million times with nothing to cut")
  for id, block in blocks {
    check(heap.read(block) == u64(id).le_bytes().repeat(4), "blocks are intact")
  }
}

fn main() {
  trim_after_imports()
  trim_a_million_blocks()
}
