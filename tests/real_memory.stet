// Trims heaps, and reads the program's real memory. test/real_memory.sh runs each case by itself.
import random
import snapheap { Heap, Snapshot }
import /test/checks { check, check_memory, mebibyte }
import /test/importer { Importer }
import ./holding { hold_one_block }

fn hold_and_drop(edit heap: Heap, snapshots: Int) {
  first = hold_one_block(edit heap)
  for _ in 2..snapshots { _ = hold_one_block(edit heap) }
  heap.drop_range(first, hold_one_block(edit heap))
}

fn is_refused(heap: Heap, reader: Snapshot) -> Bool {
  _ = heap.recoverable(reader, reader) catch :dropped { return true }
  false
}

fn trim_after_a_busy_hour() {
  var heap = Heap.new(65_048_576)
  contents = List.filled(32, u8('A'))
  kept = heap.allocate(contents)
  first = hold_one_block(edit heap)
  for _ in 2..1_000_000 { _ = hold_one_block(edit heap) }
  last = hold_one_block(edit heap)

  check(heap.drop_range(first, last) == 64_000_000, "every held block is released")
  check(heap.trim(1_048_576) == 64_000_000, "the heap is cut back to its floor")
  check_memory(0, 32 * mebibyte, "after a busy hour")
  for reader in [heap.snapshot(), heap.snapshot()] {
    check(heap.read_at(reader, kept) == contents, "a new snapshot reads the live block")
  }

  check(is_refused(heap, first) and is_refused(heap, last), "dropped snapshots stay dropped")
}

// This spins, since a sleep would bring in the runtime for tasks, which gives memory back by
// itself.
fn check_memory_stays_under(limit: Int, wait: Duration) {
  check_memory(0, limit, "after the trims")
  start = Clock.monotonic()
  while Clock.monotonic() - start < wait {}
  check_memory(0, limit, "{wait} later")
}

fn trim_after_a_busier_hour(wait: Duration) {
  var heap = Heap.new(128 * mebibyte)
  hold_and_drop(edit heap, 2 << 20)
  heap.trim(mebibyte)
  check_memory_stays_under(8 * mebibyte, wait)
  check(heap.free_bytes() == mebibyte, "the heap lasts until it has been measured")
}

fn trim_a_thousand_heaps(wait: Duration) {
  var heaps = List.filled_by(1000, _ => {
    var heap = Heap.new(1_048_576)
    _ = heap.allocate_zeroed(32)
    heap.free(heap.allocate_zeroed(1_000_000))
    heap
  })

  for edit heap in heaps { check(heap.trim(0) == 1_048_512, "one block remains") }
  check_memory_stays_under(32 * mebibyte, wait)
  check(heaps.all(heap => heap.live_bytes() == 64), "the heaps last until they've been measured")
}

fn trim_heaps_that_were_all_made_first() {
  var heaps = List.filled_by(16_000, _ => Heap.new(65_536))
  for edit heap in heaps {
    _ = heap.allocate_zeroed(32)
    heap.free(heap.allocate_zeroed(60_000))
  }

  for edit heap in heaps { check(heap.trim(0) == 65_472, "one block remains") }
  check_memory(0, 32 * mebibyte, "after the trims")
  check(heaps.all(heap => heap.live_bytes() == 64), "the heaps last until they've been measured")
}

// Whatever a heap has been through, none of its records may stay behind where its memory was.
// Growing leaves gaps where the runtime would scatter any allocation of over 2 KiB, as README.md
// says, so heaps that have grown keep no snapshot.
fn trim_heaps_with_any_history(may_grow: Bool, wait: Duration) {
  var rng = random.new(1)
  var heaps = List.filled_by(1000, _ => {
    var heap = Heap.new(if may_grow and rng.chance(0.5) { 32_768 } else { 1_048_576 })
    blocks = List.filled_by(rng.below(100), _ => heap.allocate(""))
    readers = List.filled_by(rng.below(100), _ => heap.snapshot())
    for block in blocks { heap.free(block) }
    heap.grow(1_048_576)
    heap.free(heap.allocate_zeroed(heap.largest_size() else panic("the heap has room")))
    share_dropped = if may_grow { 1.0 } else { [0.0, 0.5, 1.0][rng.below(3)] }
    for reader in readers {
      if rng.chance(share_dropped) { heap.drop(reader) }
    }

    heap
  })

  for edit heap in heaps { heap.trim(0) }
  check_memory_stays_under(32 * mebibyte, wait)
  check(heaps.all(heap => heap.live_bytes() == 0), "the heaps last until they've been measured")
}

fn trim_an_import_by_steps(count: Size, size: Size) {
  var importer = Importer.new()
  importer.load(count, size)
  importer.trim_after_every_free()
  check_memory(0, 8 * mebibyte, "after a series of trims")
  importer.check_lasting_block()  // This also makes the heap last until it has been measured.
}

// One heap has busy hours of any size, with or without snapshots, and is trimmed by steps of any
// length. The first is large, since README.md promises less of a heap that never has been.
fn trim_after_any_busy_hours(wait: Duration) {
  var rng = random.new(1), heap = Heap.new(1_048_576)
  for hour in 0..24 {
    capacity = rng.between(if hour == 0 { 32 } else { 2 }, 32 << rng.below(3)) * mebibyte
    heap.grow(capacity)
    if rng.chance(0.5) {
      hold_and_drop(edit heap, capacity / 64)
    } else {
      heap.free(heap.allocate_zeroed(capacity - 32))
    }

    step = capacity >> rng.below(10)
    while heap.trim(max(heap.free_bytes() - step, mebibyte)) > 0 {}
    check_memory(0, 8 * mebibyte, "after a heap of {capacity} is trimmed by steps of {step}")
  }

  check_memory_stays_under(8 * mebibyte, wait)
  check(heap.free_bytes() == mebibyte, "the heap lasts until it has been measured")
}

fn duration_of(seconds: Str) -> Duration {
  Duration.from_seconds(seconds.to_int() else panic("the wait is a number"))
}

fn main() {
  match Env.args() {
    ["busy_hour"] => trim_after_a_busy_hour()
    ["busier_hour", seconds] => trim_after_a_busier_hour(duration_of(seconds))
    ["many_heaps", seconds] => trim_a_thousand_heaps(duration_of(seconds))
    ["made_first"] => trim_heaps_that_were_all_made_first()
    ["any_history", seconds] =>
      trim_heaps_with_any_history(may_grow: false, wait: duration_of(seconds))
    ["grown", seconds] => trim_heaps_with_any_history(may_grow: true, wait: duration_of(seconds))
    ["long_blocks"] => trim_an_import_by_steps(500, 1_000_000)
    ["short_blocks"] => trim_an_import_by_steps(10_000, 4064)
    ["any_hours", seconds] => trim_after_any_busy_hours(duration_of(seconds))
    else => panic("there's no such case")
  }
}
