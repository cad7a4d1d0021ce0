// Limits on the work that calls take. A test's CPU time is a count of calls and loop passes, so
// it's the same on every machine. Each limit is about twice what its test takes, setup included.
import random
import snapheap { Block, Heap, Refusal, Snapshot, footprint }
import tasks
import ./holding { hold_one_block }

const count = 4000

fn expect_cpu_under(limit: Duration, work: concurrent fn() fails Refusal) {
  expect tasks.isolated(limits: tasks.Limits { cpu: :total(limit) }, work) succeeds
}

fn drop_as_predicted(edit heap: Heap, snapshot: Snapshot, block_count: Int) {
  expect heap.recoverable(snapshot, snapshot) == block_count * footprint(0)
  expect heap.drop(snapshot) == block_count * footprint(0)
}

test "a drop that releases nothing takes a few steps, however many blocks are live" {
  expect_cpu_under(25ms, () => {
    var heap = Heap.new(count * footprint(0))
    for _ in 0..count { _ = heap.allocate("") }
    for _ in 0..10 * count { drop_as_predicted(edit heap, heap.snapshot(), 0) }
  })
}

test "a drop doesn't walk the live blocks, or those that an older snapshot holds" {
  expect_cpu_under(14ms, () => {
    var heap = Heap.new((count + 1) * footprint(0))
    staying = List.filled_by(count, _ => heap.allocate(""))
    _ = heap.snapshot()
    for at in 0..count by 2 { heap.free(staying[at]) }
    for _ in 0..count {
      reader = hold_one_block(edit heap, 0)
      drop_as_predicted(edit heap, reader, 1)
    }
  })
}

test "readers who have left cost nothing" {
  expect_cpu_under(2.5ms, () => {
    var heap = Heap.new(0), reader = heap.snapshot()
    for _ in 0..count {
      heap.drop(replace(edit reader, heap.snapshot()))
      expect heap.snapshots() == [reader]
    }
  })
}

test "a list of many runs is handed down without visiting them" {
  expect_cpu_under(30ms, () => {
    var heap = Heap.new(2 * count * footprint(0))
    var lasting = List<Block>(), readers = List<Snapshot>()
    for _ in 0..count {
      lasting.push(heap.allocate(""))

      // So each heir has a list of its own to merge with.
      readers.push(hold_one_block(edit heap, 0))
    }

    for block in lasting { heap.free(block) }
    for reader in reverse readers { drop_as_predicted(edit heap, reader, 2) }
  })
}

test "a run of many blocks is predicted and handed down without visiting them" {
  expect_cpu_under(30ms, () => {
    var heap = Heap.new(count * footprint(0))
    blocks = List.filled_by(count, _ => heap.allocate(""))
    readers = List.filled_by(count, _ => heap.snapshot())
    for block in blocks { heap.free(block) }
    for reader in reverse readers[1..] { drop_as_predicted(edit heap, reader, 0) }
    for _ in 0..count {
      expect heap.recoverable(readers[0], readers[0]) == count * footprint(0)
    }
  })
}

test "freeing old blocks doesn't cross the same dropped snapshots again and again" {
  expect_cpu_under(10ms, () => {
    var heap = Heap.new(count * footprint(0))
    blocks = List.filled_by(count, _ => heap.allocate(""))
    readers = List.filled_by(count, _ => heap.snapshot())
    heap.drop_range(readers[0], readers[count / 3])  // These are too few to have their gaps closed.
    for block in blocks { heap.free(block) }
    expect heap.held_bytes == count * footprint(0)
  })
}

test "allocating and reading don't search the free stretches or the snapshots" {
  expect_cpu_under(7ms, () => {
    var heap = Heap.new(count * (footprint(0) + footprint(1)))
    blocks = List.filled_by(count, _ => heap.allocate(""))
    for at in 0..count by 2 { heap.free(blocks[at]) }  // Each leaves a stretch that's too short.
    for _ in 0..count {
      block = heap.allocate("x")
      reader = heap.snapshot()
      expect heap.read(block) == "x".bytes and heap.read_at(reader, block) == "x".bytes
    }
  })
}

test "a full heap doesn't search the stretches that are just too short, again and again" {
  (shorter, longer) = (992, 1000)
  expect_cpu_under(30ms, () => {
    var heap = Heap.new(count * (footprint(shorter) + footprint(0)) + count / 2 * 16)
    blocks = List.filled_by(count, at => {
      _ = heap.allocate("")  // This keeps the stretches apart.
      heap.allocate_zeroed(if at < count / 2 { longer } else { shorter })
    })

    for block in blocks { heap.free(block) }
    for _ in 0..count / 2 { expect heap.allocate_zeroed(longer) succeeds }
    for _ in 0..count / 2 { expect heap.allocate_zeroed(longer) fails :full }
  })
}

// The seed sets the blocks' sizes, from a few bytes to several KiB, and how much they differ. The
// new blocks tend to be longer than the old ones, so the stretches that don't fit pile up.
test "calls on a heap that's full of holes take few steps, whatever the blocks' sizes" (seed: u32) {
  expect_cpu_under(40ms, () => {
    var rng = random.new(seed)
    least = rng.below(64 << rng.below(8))
    spread = 16 << rng.below(6)
    sizes = List.filled_by(count, _ => least + rng.below(spread))
    var heap = Heap.new(sizes.sum(size => footprint(0) + footprint(size)))
    var blocks = sizes.map(size => {
      _ = heap.allocate("")  // This keeps the holes apart.
      heap.allocate_zeroed(size)
    })

    var reader = heap.snapshot()
    while blocks.pop() is some(block) { heap.free(block) }
    for _ in 0..count {
      heap.drop(replace(edit reader, heap.snapshot()))
      if not blocks.is_empty() and rng.chance(0.2) {
        heap.free(blocks.swap_remove(rng.below(blocks.size)))
      }

      blocks.push(heap.allocate_zeroed(least + rng.below(2 * spread)) catch :full { continue })
    }
  })
}

test "asking for the largest size before each allocation doesn't search the holes each time" {
  expect_cpu_under(32ms, () => {
    sizes = List.filled_by(count, at => 4064 + 16 * (at % 8))  // These are all of one class.
    var heap = Heap.new(sizes.sum(size => footprint(0) + footprint(size)))
    blocks = sizes.map(size => {
      _ = heap.allocate("")  // This keeps the holes apart.
      heap.allocate_zeroed(size)
    })

    for block in blocks { heap.free(block) }
    for size in reverse sizes.sorted() {
      expect heap.largest_size() == size
      _ = heap.allocate_zeroed(size)
    }

    expect heap.largest_size() is none
  })
}

test "questions take no steps for the live blocks or the holes among them" {
  expect_cpu_under(21ms, () => {
    var heap = Heap.new(count * (footprint(0) + footprint(2000)) + 2 * footprint(2000))
    blocks = List.filled_by(count, _ => {
      hole = heap.allocate_zeroed(2000)
      _ = heap.allocate("")
      hole
    })

    held = heap.allocate_zeroed(4000)
    for block in blocks { heap.free(block) }
    reader = heap.snapshot()
    heap.free(held)
    for _ in 0..count {
      expect heap.largest_size_after(reader, reader) == 2 * footprint(2000) - footprint(0)
      expect heap.plan(4000) == :drop(reader, reader)
    }
  })
}

// Each row of blocks is long, and so is the range that it takes.
test "a plan doesn't take a step for each pair of a held block and a snapshot" {
  expect_cpu_under(54ms, () => {
    var heap = Heap.new(count * footprint(0))
    readers = List.filled_by(count, _ => hold_one_block(edit heap, 0))

    half = count / 2 * footprint(0) - footprint(0)
    for _ in 0..10 {
      expect heap.plan(half) == :drop(readers[0], readers[count / 2 - 1])
      expect heap.largest_size_after(readers[count / 2], readers[count - 1]) == half
    }
  })
}

// The seed sets where the few snapshots lie, and how far the other blocks' births and deaths are
// spread, which makes for a few long runs or many short ones, on one list or on many.
test "a plan for a few snapshots takes no steps for the blocks that far more of them see" (
  seed: u32,
) {
  expect_cpu_under(18ms, () => {
    var rng = random.new(seed), heap = Heap.new((count + 1) * footprint(0))
    (total, few) = (300, rng.between(1, 5))
    first = [0, total - few, rng.below(total - few)][rng.below(3)]
    (births, deaths) = (1 << rng.below(8), 1 << rng.below(7))

    // For the blocks that are born just before each snapshot, how many snapshots see each.
    var lives = List.filled_by(total, _ => List<Int>())
    lives[first].push(few)
    for _ in 0..count {
      born = rng.below(births)
      lives[born].push(total - rng.below(deaths) - born)
    }

    var dying = List.filled_by(total, _ => List<Block>()), readers = List<Snapshot>()
    for at in 0..total {
      for life in lives[at] { dying[at + life - 1].push(heap.allocate("")) }
      readers.push(heap.snapshot())
      for block in dying[at] { heap.free(block) }
    }

    limit = if rng.chance(0.5) { none } else { (readers[min(first, 1)], readers[total - 1]) }
    for _ in 0..50 {
      expect heap.plan(0, limit) == :drop(readers[first], readers[first + few - 1])
    }
  })
}

// The blocks have lives of every length, and however many are tried, only all of them will do.
test "a plan for many snapshots doesn't go through the same blocks again and again" {
  expect_cpu_under(64ms, () => {
    total = 1024
    var heap = Heap.new((count + 10) * footprint(0)), readers = List<Snapshot>()
    lasting = List.filled_by(10, _ => heap.allocate(""))
    for at in 1..=total {
      brief = List.filled_by(count * at / total - count * (at - 1) / total, _ => heap.allocate(""))
      readers.push(heap.snapshot())
      for block in brief { heap.free(block) }
      if at > 1 and at.is_power_of_two() { heap.free(lasting[u64(at).trailing_zeros() - 1]) }
    }

    for _ in 0..20 {
      expect heap.plan((count + 9) * footprint(0)) == :drop(readers[0], readers[total - 1])
    }
  })
}

test "growing doesn't walk the blocks, the holes or the free end" {
  expect_cpu_under(11ms, () => {
    capacity = 2 * count * footprint(0) + (1 << 24)
    var heap = Heap.new(capacity)
    blocks = List.filled_by(2 * count, _ => heap.allocate(""))
    heap.free(heap.allocate_zeroed(1 << 23))
    for at in 0..2 * count by 2 { heap.free(blocks[at]) }
    for step in 1..=count { heap.grow(capacity + 16 * step) }
  })
}

test "a trim that cuts nothing doesn't walk the blocks, the holes or the last block" {
  expect_cpu_under(8ms, () => {
    floor = 2 * count * footprint(0) + footprint(1 << 20)
    var heap = Heap.new(floor + 1024)
    blocks = List.filled_by(2 * count, _ => heap.allocate(""))
    _ = heap.allocate_zeroed(1 << 20)
    for at in 0..2 * count by 2 { heap.free(blocks[at]) }
    for _ in 0..count { expect heap.trim(floor + 1024) == 0 }
    expect heap.trim(0) == 1024
    for _ in 0..count { expect heap.trim(0) == 0 }
  })
}
