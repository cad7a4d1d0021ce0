// The snapshots that exist, in the order that they were taken, each with its dead list.
//
// A freed block is always on the list of the newest snapshot that sees it. So when a snapshot is
// dropped, only its own list has to be looked at: the snapshot before it inherits the blocks that
// it sees too, and nobody needs the rest.

import sorted { SortedMap }
import ../memory/arena { Address, Arena }
import ../memory/headers { Stamp, beginning }
import ./dead_list { DeadList }

pub type Timeline { dead_lists: SortedMap<Stamp, DeadList> }

pub fn Timeline.new() -> Timeline { Timeline { dead_lists: SortedMap.new() } }

pub fn Timeline.has(self, snapshot: Stamp) -> Bool { @dead_lists.has(snapshot) }
pub fn Timeline.snapshots(self) -> List<Stamp> { @dead_lists.keys() }

pub fn Timeline.has_snapshot_after(self, stamp: Stamp) -> Bool {
  @dead_lists.last() is some(newest) and newest.key > stamp
}

// The stamp has to be later than every birth and death so far.
pub fn Timeline.add(edit self, snapshot: Stamp) { _ = @dead_lists.put(snapshot, DeadList.new()) }

// Puts a block that has just been freed on a dead list. Returns false if no snapshot sees it.
pub fn Timeline.hold(edit self, edit arena: Arena, block: Address, birth: Stamp) -> Bool {
  newest = @dead_lists.last()?.key else return false
  first_seen = @dead_lists.iter().greater_than(birth).first()?.key else return false
  @dead_list(newest).add(edit arena, block, first_seen)
  true
}

// Forgets a snapshot, and releases the blocks that no other one sees.
pub fn Timeline.drop(edit self, edit arena: Arena, snapshot: Stamp) {
  var dead = @dead_lists.remove(snapshot) else panic("the snapshot exists")
  heir = @before(snapshot)
  dead.release_unseen_by(edit arena, heir)
  if heir != beginning { @dead_list(heir).merge(edit arena, dead) }
}

// Drops the snapshots from `oldest` to `newest`. Going in that order hands each list straight to
// the snapshot before the range, instead of down through the rest of the range.
pub fn Timeline.drop_range(edit self, edit arena: Arena, oldest: Stamp, newest: Stamp) {
  while @dead_lists.iter().at_least(oldest).first()?.key is some(snapshot) and snapshot <= newest {
    @drop(edit arena, snapshot)
  }
}

// Returns the bytes that `drop_range` would release. No snapshot after the range sees the blocks on
// the range's lists, so each of them stays only if the snapshot just before the range sees it.
pub fn Timeline.recoverable(self, oldest: Stamp, newest: Stamp) -> Size {
  heir = @before(oldest)
  var bytes: Size = 0
  for entry in @dead_lists.iter().at_least(oldest).at_most(newest) {
    bytes += entry.value.bytes_unseen_by(heir)
  }

  bytes
}

// Returns the snapshot before this one, or else `beginning`, which sees no blocks.
fn Timeline.before(self, snapshot: Stamp) -> Stamp {
  @dead_lists.iter().less_than(snapshot).descending().first()?.key else beginning
}

fn Timeline.dead_list(self, snapshot: Stamp) -> edit DeadList {
  @dead_lists.get(snapshot) else panic("the snapshot exists")
}
