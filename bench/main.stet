// Times the heap on a large encyclopedia. It also checks every prediction, and that no room is
// lost.
import random
import snapheap { Block, Heap, Snapshot, footprint }

const entry_count = 1_000_000
const edit_count = 5_000_000
const edits_per_snapshot = 25

fn report(what: Str, start: MonotonicTime, count: Int) {
  nanoseconds = (Clock.monotonic() - start).micros() * 1000 / count
  Console.print("{what.pad_end(58)} {nanoseconds.with_commas().pad_start(10)} ns")
}

fn drop_as_predicted(edit heap: Heap, oldest: Snapshot, newest: Snapshot) {
  predicted = heap.recoverable(oldest, newest)
  if heap.drop_range(oldest, newest) != predicted { panic("a prediction was wrong") }
}

// Replaces random entries of 16 to 511 bytes. Readers keep arriving, and random ones leave.
fn change_feed(reader_count: Size) {
  capacity = 1 << 31
  text = [u8('x'); 512]
  var heap = Heap.new(capacity), rng = random.new(1), readers = List<Snapshot>()
  var entries = List.filled_by(entry_count, _ => heap.allocate(text[..16 + rng.below(496)]))
  start = Clock.monotonic()
  for edits in 0..edit_count {
    revised = heap.allocate(text[..16 + rng.below(496)])
    heap.free(replace(edit entries[rng.below(entry_count)], revised))
    if reader_count > 0 and edits % edits_per_snapshot == 0 {
      if readers.size == reader_count {
        leaving = readers.swap_remove(rng.below(reader_count))
        drop_as_predicted(edit heap, leaving, leaving)
      }

      readers.push(heap.snapshot())
    }
  }

  report("replace an entry, with {reader_count.with_commas()} readers", start, edit_count)
  for entry in entries { heap.free(entry) }
  if readers.min() is some(oldest) and readers.max() is some(newest) {
    drop_as_predicted(edit heap, oldest, newest)
  }

  _ = heap.allocate_zeroed(capacity - footprint(0))
}

// The time shouldn't depend on how many other blocks are live.
fn brief_readers(live_count: Size) {
  rounds = 1_000_000
  var heap = Heap.new(footprint(0) * (live_count + 1))
  for _ in 0..live_count { _ = heap.allocate("") }
  start = Clock.monotonic()
  for _ in 0..rounds {
    block = heap.allocate("")
    reader = heap.snapshot()
    heap.free(block)
    drop_as_predicted(edit heap, reader, reader)
  }

  report("hold and release a block, among {live_count.with_commas()} live ones", start, rounds)
}

// The hardest case for merging: each block is a run of its own, and one list of them all is handed
// down through every snapshot.
fn long_inheritance(count: Size) {
  var heap = Heap.new(footprint(0) * count), blocks = List<Block>(), readers = List<Snapshot>()
  for _ in 0..count {
    blocks.push(heap.allocate(""))
    readers.push(heap.snapshot())
  }

  for block in blocks { heap.free(block) }
  start = Clock.monotonic()
  for reader in reverse readers { drop_as_predicted(edit heap, reader, reader) }
  report("drop each of {count.with_commas()} snapshots, newest first", start, count)
}

// Makes a heap for a single short use.
fn brief_heaps(capacity: Size) {
  rounds = 2000
  start = Clock.monotonic()
  for _ in 0..rounds {
    var heap = Heap.new(capacity)
    block = heap.allocate("otter")
    reader = heap.snapshot()
    heap.free(block)
    drop_as_predicted(edit heap, reader, reader)
  }

  report("make and use a heap of {capacity.with_commas()} bytes", start, rounds)
}

// Fills a heap, frees it all in a random order under one snapshot, and drops that.
fn whole_edition(count: Size, size: Size) {
  start = Clock.monotonic()
  var heap = Heap.new(footprint(size) * count), rng = random.new(1)
  var blocks = List.filled_by(count, _ => heap.allocate_zeroed(size))
  reader = heap.snapshot()
  rng.shuffle(edit blocks)
  for block in blocks { heap.free(block) }
  drop_as_predicted(edit heap, reader, reader)
  report(
    "hold {count.with_commas()} blocks of {size.with_commas()} bytes for one drop",
    start,
    count,
  )
}

fn main() {
  for reader_count in [0, 10, 1000, 100_000] { change_feed(reader_count) }
  for live_count in [1000, 10_000_000] { brief_readers(live_count) }
  long_inheritance(1_000_000)
  for capacity in [1 << 10, 1 << 20, 1 << 30] { brief_heaps(capacity) }
  whole_edition(2_000_000, 100)
  whole_edition(500, 1 << 20)
}
