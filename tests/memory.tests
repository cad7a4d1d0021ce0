// Limits on the memory that a heap asks for and keeps. These count what's reserved, whether or not
// it's real, so they're the same on every machine. The scripts in test/ read the real memory.
import random
import sim
import snapheap { Block, Heap, footprint }
import tasks

fn capacity_of(heap: Heap) -> Size { heap.live_bytes() + heap.held_bytes + heap.free_bytes() }

// A heap is copied into memory that it has just asked for, so this counts the copies.
fn expect_copies_under(copies: Int, edit heap: Heap, work: fn(edit Heap) fails snapheap.Refusal) {
  limit = copies * capacity_of(heap)
  expect sim.bytes_allocated(() => work(edit heap)) < limit
}

// Checks that the heap keeps no more than a new one whose capacity is an eighth greater. It has to
// leave room for a list that takes all the rest of a task's memory.
fn expect_little_kept(make: concurrent fn() -> Heap fails snapheap.Refusal) {
  limit = 16 << 20
  expect tasks.isolated(limits: tasks.Limits { memory: limit }, () => {
    heap = make()
    capacity = capacity_of(heap)
    allowed = sim.bytes_allocated(() => { _ = Heap.new(capacity + capacity / 8) }) + slack
    var rest = List<u8>()
    rest.reserve_exact(limit - allowed)
    expect capacity_of(heap) == capacity
  }) succeeds
}

// The task itself takes a little over 4 KiB.
const slack = 4608

// The seed sets the heap's size, and the length of the steps.
test "a whole series of trims copies the heap fewer than ten times" (seed: u32) {
  var rng = random.new(seed), heap = Heap.new(rng.between(1 << 18, 1 << 19))
  longest = 1024 << rng.below(8)
  var blocks = List<Block>()
  while heap.largest_size() is some(most) {
    blocks.push(heap.allocate_zeroed(min(rng.below(longest), most)))
  }

  expect_copies_under(10, edit heap, (edit full) => {
    for block in reverse blocks {
      full.free(block)
      expect full.trim(0) > 0
    }
  })
}

// The seed sets how often it grows, so the heap may drift either way, by up to an eighth.
test "growing and trimming by small steps in turn seldom copies the heap" (seed: u32) {
  var rng = random.new(seed), heap = Heap.new(1 << 19)
  grows = rng.float()
  expect_copies_under(10, edit heap, (edit busy) => {
    for _ in 0..500 {
      (capacity, step) = (capacity_of(busy), 16 * rng.between(1, 8))
      if rng.chance(grows) { busy.grow(capacity + step) } else { busy.trim(capacity - step) }
    }
  })
}

test "after any growing and trimming, a trim leaves at most an eighth more than the capacity" (
  seed: u32,
) {
  expect_little_kept(() => {
    var rng = random.new(seed), heap = Heap.new(rng.between(1 << 10, 1 << 20))
    for _ in 0..rng.below(30) {
      step = rng.below(capacity_of(heap) >> rng.between(2, 7))
      if rng.chance(0.3) { heap.grow(capacity_of(heap) + step) }
      if rng.chance(0.7) { heap.trim(capacity_of(heap) - step) }
    }

    expect heap.trim(capacity_of(heap) - 16) == 16
    heap
  })
}

// The seed sets how many snapshots come and go, and how many long holes a question then indexes.
test "once no snapshot remains, a trim leaves no room for the records of a busy hour" (seed: u32) {
  expect_little_kept(() => {
    var rng = random.new(seed), heap = Heap.new(1 << 21), blocks = List<Block>()
    for _ in 0..rng.below(1 << rng.below(10)) {
      blocks.push(heap.allocate_zeroed(2000))
      blocks.push(heap.allocate(""))
    }

    heap.trim(capacity_of(heap) - heap.free_bytes() + 1024)
    chance = [0.0, 0.02, 1.0][rng.below(3)]
    for at in 0..blocks.size by 2 {
      if rng.chance(chance) { _ = heap.snapshot() }
      heap.free(blocks[at])
    }

    for reader in heap.snapshots() { heap.drop(reader) }
    _ = heap.largest_size()
    for at in 1..blocks.size by 2 { heap.free(blocks[at]) }
    expect heap.trim(16 * rng.below(56)) > 0
    heap
  })
}

// The room that's freed by many small allocations can become real memory again, as README.md says.
// The seed sets how many blocks each snapshot holds, and how old they are.
test "a snapshot that holds a few blocks of one age asks for no more memory than an empty one" (
  seed: u32,
) {
  var rng = random.new(seed), idle = Heap.new(1 << 19), busy = Heap.new(1 << 19)
  var groups = List.filled_by(1000, _ => List<Block>())
  for edit group in groups { group.reserve(8) }
  for edit old_group in groups[..rng.below(1000)] {
    add_blocks(edit busy, edit old_group, edit rng)
  }

  for_empty = sim.bytes_allocated(() => {
    for _ in groups { _ = idle.snapshot() }
  })

  for_holding = sim.bytes_allocated(() => {
    for edit group in groups {
      if group.is_empty() { add_blocks(edit busy, edit group, edit rng) }
      _ = busy.snapshot()
      for block in group { busy.free(block) }
    }
  })

  // The heap's one batch of freed blocks takes a little.
  expect for_holding < for_empty + 1024
}

fn add_blocks(edit heap: Heap, edit blocks: List<Block>, edit rng: random.Rng) {
  for _ in 0..=rng.below(8) { blocks.push(heap.allocate("")) }
}
