// Plans and grows in heaps of full size. The time limits are far above what the calls take, and far
// below what they would if a plan walked the live blocks or growing copied the heap each time.
import snapheap { Heap }

fn check(holds: Bool, rule: Str) {
  if not holds { panic("this rule was broken: {rule}") }
}

fn check_time(start: MonotonicTime, limit: Duration, what: Str) {
  taken = Clock.monotonic() - start
  Log.line("{what} took {taken}")
  check(taken < limit, "{what} takes under {limit}")
}

fn plan_among_a_million_blocks() {
  var heap = Heap.new(64_640_000)
  for _ in 0..1_000_000 { _ = heap.allocate_zeroed(32) }
  readers = List.filled_by(10_000, _ => {
    block = heap.allocate_zeroed(32)
    reader = heap.snapshot()
    heap.free(block)
    reader
  })

  var start = Clock.monotonic()
  check(heap.plan(319_968) == :drop(readers[0], readers[4999]), "the oldest of equals is chosen")
  check_time(start, 500ms, "a plan among 10,000 snapshots")
  check(heap.plan(639_969) == :no_drop_helps, "live blocks make no room")

  heap.drop_range(readers[0], readers[9989])
  start = Clock.monotonic()
  for _ in 0..10_000 {
    check(heap.plan(639_968) == :drop(readers[9990], readers[9999]), "free room counts")
  }

  check_time(start, 1s, "planning 10,000 times among ten snapshots")
}

// Every word of a block has the block's number.
fn contents_for(id: Int) -> List<u8> { u64(id).le_bytes().repeat(4064 / 8) }

fn grow_by_small_steps() {
  var heap = Heap.new(512_000_000)
  var blocks = List.filled_by(125_000, id => heap.allocate(contents_for(id)))
  check(heap.free_bytes() == 0, "the heap starts out full")

  start = Clock.monotonic()
  for step in 1..=10_000 {
    heap.grow(512_000_000 + 4096 * step)
    blocks.push(heap.allocate(contents_for(blocks.size)))
  }

  check_time(start, 5s, "growing 10,000 times")
  for id, block in blocks {
    check(heap.read(block) == contents_for(id), "blocks are intact")
  }
}

fn main() {
  plan_among_a_million_blocks()
  grow_by_small_steps()
}
