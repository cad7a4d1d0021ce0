// The freed blocks that one snapshot holds.
//
// The blocks are threaded through their headers, in runs. A run has the blocks that were first seen
// by the same snapshot, so every snapshot sees either all of a run or none of it. Merging lists and
// adding up their bytes therefore work on whole runs, and a block is only visited to release it.

import sorted { SortedMap }
import ../memory/arena { Address, Arena, no_address }
import ../memory/headers { Stamp }

type Run { first: Address, last: Address, bytes: Size }

// A run's key is the oldest snapshot that saw its blocks when they were freed. Dropping that one
// leaves the key good: the snapshots that remain see the run only if they're no older than the key.
pub type DeadList { runs: SortedMap<Stamp, Run> }

pub fn DeadList.new() -> DeadList { DeadList { runs: SortedMap.new() } }

pub fn DeadList.add(edit self, edit arena: Arena, block: Address, first_seen: Stamp) {
  @add_run(edit arena, first_seen, Run { first: block, last: block, bytes: arena.length(block) })
}

// Takes over all of another list's blocks.
pub fn DeadList.merge(edit self, edit arena: Arena, take other: DeadList) {
  // Only the shorter list's runs are moved, so handing a long one down many snapshots is cheap.
  if other.runs.size > @runs.size { swap(edit @runs, edit other.runs) }
  for (first_seen, run) in other.runs.pairs() { @add_run(edit arena, first_seen, run) }
}

// Returns the bytes that `release_unseen_by` would release.
pub fn DeadList.bytes_unseen_by(self, older: Stamp) -> Size {
  var bytes: Size = 0
  for entry in @runs.iter().greater_than(older) { bytes += entry.value.bytes }
  bytes
}

// Releases the blocks that were born after an older snapshot.
pub fn DeadList.release_unseen_by(edit self, edit arena: Arena, older: Stamp) {
  while @runs.last() is some(youngest) and youngest.key > older {
    var block = youngest.value.first
    while block != no_address {
      next = headers.next_dead(arena, block)  // Releasing the block may overwrite its header.
      arena.release(block)
      block = next
    }

    _ = @runs.pop_last()
  }
}

fn DeadList.add_run(edit self, edit arena: Arena, first_seen: Stamp, added: Run) {
  edit run = @runs.get_or_insert(first_seen, Run { first: no_address, last: added.last, bytes: 0 })
  headers.set_next_dead(edit arena, added.last, run.first)
  run.first = added.first
  run.bytes += added.bytes
}
