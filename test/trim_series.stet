// Trims heaps of full size by small steps.
import snapheap { Heap }
import ./checks { check, check_time }
import ./importer { Importer }

fn time_trims_of_an_import(count: Size, size: Size, cutting_trims: Int, limit: Duration) {
  var importer = Importer.new()
  importer.load(count, size)

  start = Clock.monotonic()
  cutting = importer.trim_after_every_free()
  check_time(start, limit, "trimming after each of {count} frees")
  check(cutting == cutting_trims, "each trim above the floor cuts something")
  importer.check_lasting_block()
}

fn grow_and_trim_by_turns() {
  var heap = Heap.new(409_600_000)
  for _ in 0..100_000 { _ = heap.allocate_zeroed(4064) }

  start = Clock.monotonic()
  for _ in 0..100 {
    heap.grow(409_604_096)
    block = heap.allocate_zeroed(4064)
    check(heap.trim(0) == 0, "a full heap isn't cut")
    heap.free(block)
    check(heap.trim(0) == 4096, "the new room is cut off again")
  }

  check_time(start, 2s, "growing and trimming 100 times")
}

fn main() {
  grow_and_trim_by_turns()
  time_trims_of_an_import(500, 1_000_000, cutting_trims: 499, limit: 5s)
  time_trims_of_an_import(10_000, 4064, cutting_trims: 9745, limit: 2s)
}
