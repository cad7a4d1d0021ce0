// Plans among more held blocks than the model could try, where a plan goes through them in tiers.
// Here a range's room comes from the blocks' places and lives, as the test recorded them.
import random
import snapheap { Block, Heap, Plan, Snapshot, footprint }

// The snapshots numbered `born..died` see the block. One that's never freed has no `died`.
data Life { block: Block, length: Int, born: Int, died: Int? }

// A block or a gap, with the indexes of the oldest and the newest snapshot that keep it in use.
data Part { length: Int, held_by: (Int, Int)?, is_live: Bool = false }

const snapshot_count = 400

fn start_of(block: Block) -> Int { Int(block.to_bytes().load_le64(0)) - 8 }

// Lists the whole heap in order of address. `kept` has the numbers of the snapshots that remain.
fn parts_of(lives: [Life], kept: [Int], capacity: Size) -> List<Part> {
  var parts = List<Part>(), end = 0
  for Life { block, length, born, died } in lives.sorted_by(life => start_of(life.block)) {
    first = kept.partition_point(number => number < born)
    last = kept.partition_point(number => number < (died else born)) - 1
    if died is not none and first > last { continue }
    parts.push(Part { length: start_of(block) - end, held_by: none })
    parts.push(Part { length, held_by: (first, last), is_live: died is none })
    end = start_of(block) + length
  }

  parts + [Part { length: capacity - end, held_by: none }]
}

// From each part, goes on until there's room, and takes the range that those parts need.
fn plain_plan(parts: [Part], readers: [Snapshot], low: Int, high: Int, size: Size) -> Plan {
  var best: (Int, Int)? = none
  for from in 0..parts.size {
    var room = 0, first = high + 1, last = low - 1
    for part in parts[from..] {
      if part.is_live { break }
      if part.held_by is some((oldest, newest)) {
        if oldest < low or newest > high { break }
        (first, last) = (min(first, oldest), max(last, newest))
      }

      room += part.length
      if room < footprint(size) { continue }
      if first > last { return :fits }
      best = min(best else (last - first, first), (last - first, first))
      break
    }
  }

  (more, first) = best else return :no_drop_helps
  :drop(readers[first], readers[first + more])
}

// The seed sets the shortest and the longest life, and whether many blocks die at the same time.
test "a plan among blocks with lives of every length is the shortest and the oldest" (seed: u32) {
  var rng = random.new(seed), heap = Heap.new(1 << 20)
  (shortest, doublings) = (1 << rng.below(6), rng.between(1, 10))
  stride = [1, 1, 7, 200][rng.below(4)]
  var lives = List<Life>(), readers = List<Snapshot>()
  var dying = List.filled_by(snapshot_count + 1, _ => List<Block>())
  for born in 0..snapshot_count {
    for _ in 0..rng.below(8) {
      size = rng.below(64)
      block = heap.allocate_zeroed(size)
      due = born + shortest + rng.below(1 << rng.below(doublings))
      died = if rng.chance(0.02) { none } else { min(due.round_up(stride), snapshot_count) }
      lives.push(Life { block, length: footprint(size), born, died })
      if died is some(number) { dying[number].push(block) }
    }

    readers.push(heap.snapshot())
    for block in dying[born + 1] { heap.free(block) }
  }

  // These leave gaps among the blocks and the snapshots, and runs whose key has gone.
  var kept = List.filled_by(snapshot_count, number => number)
  for _ in 0..[0, 30][rng.below(2)] {
    at = rng.below(kept.size)
    kept.remove(at)
    heap.drop(readers.remove(at))
  }

  parts = parts_of(lives, kept, (1 << 20) - heap.trim(0))
  for _ in 0..12 {
    size = rng.below(32 << rng.below(8))
    (low, high) = (rng.below(100), readers.size - 1 - rng.below(100))
    expect heap.plan(size) == plain_plan(parts, readers, 0, readers.size - 1, size)
    expect heap.plan(size, limit: (readers[low], readers[high]))
      == plain_plan(parts, readers, low, high, size)
  }
}
