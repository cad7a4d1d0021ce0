// Plans and grows in heaps of full size. The time limits are far above what the calls take, and far
// below what they would if a plan walked the live blocks or growing copied the heap each time.
import random
import snapheap { Heap, Snapshot }
import ./checks { check, check_time }
import /tests/holding { hold_one_block }

fn plan_among_a_million_blocks() {
  var heap = Heap.new(64_640_000)
  for _ in 0..1_000_000 { _ = heap.allocate_zeroed(32) }
  readers = List.filled_by(10_000, _ => hold_one_block(edit heap))

  var start = Clock.monotonic()
  check(heap.plan(319_968) == :drop(readers[0], readers[4999]), "the oldest of equals is chosen")
  check_time(start, 500ms, "a plan among 10,000 snapshots")
  check(heap.plan(639_969) == :no_drop_helps, "live blocks make no room")

  heap.drop_range(readers[0], readers[9989])
  start = Clock.monotonic()
  for _ in 0..10_000 {
    check(heap.plan(639_968) == :drop(readers[9990], readers[9999]), "free room counts")
  }

  check_time(start, 1s, "planning 10,000 times among ten snapshots")
}

fn plan_for_one_snapshot_among_many_blocks() {
  var heap = Heap.new(32_000_064)
  lasting = List.filled_by(500_000, _ => heap.allocate_zeroed(32))
  var readers = List.filled_by(4999, _ => heap.snapshot())
  readers.push(hold_one_block(edit heap))
  for _ in 0..5000 { readers.push(heap.snapshot()) }
  for block in lasting { heap.free(block) }
  check(heap.plan(33) == :drop(readers[0], readers[9999]), "a longer block takes every snapshot")
  check(heap.plan(32_000_033) == :no_drop_helps, "no block is longer than the heap")

  start = Clock.monotonic()
  for _ in 0..1000 {
    check(heap.plan(32) == :drop(readers[4999], readers[4999]), "one snapshot is enough")
  }

  check_time(start, 3s, "planning 1,000 times for one snapshot")
}

// Makes a million edits to a million entries, with a new reader every 50 edits, and times them.
fn time_change_feed(capacity: Size, follows_plans: Bool, limit: Duration) -> Duration {
  var heap = Heap.new(capacity), rng = random.new(1), readers = Deque<Snapshot>()
  var entries = List.filled_by(1_000_000, _ => heap.allocate_zeroed(rng.below(1024)))
  start = Clock.monotonic()
  for number in 0..1_000_000 {
    if number % 50 == 0 {
      readers.push_back(heap.snapshot())
      check(Clock.monotonic() - start < limit, "a change feed takes under {limit}")
    }

    (entry, size) = (rng.below(entries.size), rng.below(1024))
    if follows_plans {
      if heap.plan(size) is :drop(oldest, newest) { heap.drop_range(oldest, newest) }
    } else {
      while (heap.largest_size() else -1) < size {
        heap.drop(readers.pop_front() else panic("the entries fit without readers"))
      }
    }

    heap.free(replace(edit entries[entry], heap.allocate_zeroed(size)))
  }

  Clock.monotonic() - start
}

fn plan_in_a_heap_that_stays_full(capacity: Size) {
  plain = time_change_feed(capacity, follows_plans: false, limit: forever)
  planned = time_change_feed(capacity, follows_plans: true, limit: plain * 10)
  Log.line("in {capacity} bytes, a writer who plans took {planned}, and one who doesn't {plain}")
}

// Every word of a block has the block's number.
fn contents_for(id: Int) -> List<u8> { u64(id).le_bytes().repeat(4064 / 8) }

fn grow_by_small_steps() {
  var heap = Heap.new(512_000_000)
  var blocks = List.filled_by(125_000, id => heap.allocate(contents_for(id)))
  check(heap.free_bytes() == 0, "the heap starts out full")

  start = Clock.monotonic()
  for step in 1..=10_000 {
    heap.grow(512_000_000 + 4096 * step)
    blocks.push(heap.allocate(contents_for(blocks.size)))
  }

  check_time(start, 5s, "growing 10,000 times")
  for id, block in blocks {
    check(heap.read(block) == contents_for(id), "blocks are intact")
  }
}

fn main() {
  plan_among_a_million_blocks()
  plan_in_a_heap_that_stays_full(616_000_000)
  plan_in_a_heap_that_stays_full(840_000_000)
  plan_for_one_snapshot_among_many_blocks()
  grow_by_small_steps()
}
