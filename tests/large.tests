// A run with more snapshots than the model could copy. Each block counts the snapshots that see it.
import random
import snapheap { Block, Heap, Snapshot, footprint }

// The block is seen by the snapshots numbered `born..died`.
data Life { block: Block, born: Int, died: Int, seen_by: Int }

test "among 2,000 snapshots, each block is released with the last one that sees it" {
  count = 2000
  var heap = Heap.new(count * footprint(8)), rng = random.new(7)
  var lives = List<Life>(), snapshots = List<(Int, Snapshot)>()
  for born in 0..count {
    died = born + 1 + rng.below(if born % 2 == 0 { count - born } else { min(count - born, 5) })
    block = heap.allocate(u64(born).le_bytes())
    lives.push(Life { block, born, died, seen_by: died - born })
    snapshots.push((born, heap.snapshot()))
    for life in lives {
      if life.died == born + 1 { heap.free(life.block) }
    }
  }

  rng.shuffle(edit snapshots)
  for (number, snapshot) in snapshots {
    var expected = 0
    for edit life in lives {
      if not life.born <= number < life.died { continue }
      life.seen_by -= 1
      if life.seen_by == 0 {
        expect heap.read_at(snapshot, life.block) == u64(life.born).le_bytes()
        expected += footprint(8)
      }
    }

    expect heap.recoverable(snapshot, snapshot) == expected
    expect heap.drop(snapshot) == expected
  }

  expect heap.allocate_zeroed(count * footprint(8) - footprint(0)) succeeds
}
