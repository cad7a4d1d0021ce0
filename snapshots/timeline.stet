// The snapshots that exist, in the order that they were taken, each with its dead list.
//
// A freed block is always on the list of the newest snapshot that sees it. So when a snapshot is
// dropped, only its own list has to be looked at: the snapshot before it inherits the blocks that
// it sees too, and nobody needs the rest.
//
// The snapshots lie in a row. Dropping one leaves a gap, and the gaps are closed once they
// outnumber the snapshots. That changes positions, so a handle names a slot, which never moves.

import ../memory/arena { Arena }
import ../memory/headers { Stamp, beginning }
import ./batch { Batch, Freed }
import ./dead_list { DeadList }

// A place in the row. It's good until the next drop.
pub type Position = Size

pub type SlotNumber = Size

// The row starts with an entry that stands for `beginning`, so every snapshot has one before it.
const origin = 0

// A prediction starts to fetch each list this many entries before it gets there.
const lookahead = 12

// A gap has no slot, and its `newer` leads toward the next snapshot, perhaps by way of other gaps.
// The newest snapshot's `newer` is the end of the row.
type Entry { slot: SlotNumber?, older: Position, newer: Position, dead: DeadList }

// A spare slot has the stamp `beginning`.
type Slot { stamp: Stamp, position: Position }

pub type Timeline {
  entries: List<Entry>,  // The last is never a gap.
  stamps: List<Stamp>,   // Each entry's stamp, kept apart so that a search reads less memory.
  slots: List<Slot> = [],
  spare_slots: List<SlotNumber> = [],
  batch: Batch = Batch.new(),  // These blocks belong to the newest snapshot.
}

pub fn Timeline.new() -> Timeline {
  first = Entry { slot: none, older: origin, newer: 1, dead: DeadList.new() }
  Timeline { entries: [first], stamps: [beginning] }
}

// What the other functions rely on.
pub fn Timeline.is_sound(self, arena: Arena) -> Bool {
  if @stamps.size != @entries.size or @stamps.first() != beginning { return false }
  if @entries[origin].slot is not none or not @entries[origin].dead.is_empty() { return false }

  var older: Position = origin
  for position in 1..@entries.size {
    entry = @entries[position]
    slot = entry.slot else continue
    is_linked = entry.older == older and @entries[older].newer == position
    if not is_linked or @stamps[position] <= @stamps[older] { return false }
    if @find(@stamps[position], slot) != position or not entry.dead.looks_sound(arena) {
      return false
    }

    older = position
  }

  older == @entries.size - 1
    and @entries[older].newer == @entries.size
    and @slots.count(slot => slot.stamp != beginning)
      == @entries.count(each => each.slot is not none)
    and @batch.blocks.all(
      freed => arena.is_in_use(freed.block) and @has_snapshot_after(freed.birth)
    )
}

// Returns none if the snapshot has been dropped.
pub fn Timeline.find(self, stamp: Stamp, slot: SlotNumber) -> Position? {
  found = try @slots.get(slot)
  if found.stamp == stamp { found.position } else { none }
}

// Returns a value for each snapshot, oldest first.
pub fn Timeline.map<T>(self, make: fn(Stamp, SlotNumber) -> T) -> List<T> {
  var values = List<T>()
  values.reserve(@count())
  for position, entry in @entries {
    if entry.slot is some(slot) { values.push(make(@stamps[position], slot)) }
  }

  values
}

pub fn Timeline.has_snapshot_after(self, stamp: Stamp) -> Bool { @stamps[@stamps.size - 1] > stamp }

// The stamp has to be later than every birth and death so far.
pub fn Timeline.add(edit self, edit arena: Arena, stamp: Stamp) -> SlotNumber {
  @file_batch(edit arena)
  position = @entries.size
  slot = @spare_slots.pop() else @slots.size
  taken = Slot { stamp, position }
  if slot == @slots.size { @slots.push(taken) } else { @slots[slot] = taken }
  @entries.push(Entry { slot, older: position - 1, newer: position + 1, dead: DeadList.new() })
  @stamps.push(stamp)
  slot
}

// Puts a block that has just been freed on a dead list. A snapshot has to see it.
pub fn Timeline.hold(edit self, edit arena: Arena, freed: Freed) {
  if @batch.is_full() { @file_batch(edit arena) }
  @batch.add(freed)
}

// Drops the snapshots from `oldest` to `newest`. Going in that order hands each list straight to
// the snapshot before the range, instead of down through the rest of the range.
pub fn Timeline.drop_range(edit self, edit arena: Arena, oldest: Position, newest: Position) {
  @file_batch(edit arena)
  heir = @entries[oldest].older
  var position = oldest
  while position <= newest {
    slot = @entries[position].slot.take() else panic("links skip the gaps")
    @slots[slot].stamp = beginning
    @spare_slots.push(slot)

    var dead = replace(edit @entries[position].dead, DeadList.new())
    dead.release_unseen_by(edit arena, @stamps[heir])
    @entries[heir].dead.merge(edit arena, dead)
    position = @entries[position].newer
  }

  if position == @entries.size {
    @end_at(heir)
  } else {
    @entries[heir].newer = position
    @entries[position].older = heir
  }

  if @entries.size > 2 * @count() + 1 { @close_gaps() }
}

// Returns the bytes that `drop_range` would release. No snapshot after the range sees the blocks on
// the range's lists, so each of them stays only if the snapshot just before the range sees it.
pub fn Timeline.recoverable(self, oldest: Position, newest: Position) -> Size {
  heir = @stamps[@entries[oldest].older]
  var bytes: Size = 0, position = oldest
  while position <= newest {
    if position + lookahead <= newest { @entries[position + lookahead].dead.prefetch() }
    bytes += @entries[position].dead.bytes_unseen_by(heir)
    position = @entries[position].newer
  }

  if position == @entries.size { bytes += @batch.bytes_unseen_by(heir) }
  bytes
}

// Moves the batch to the newest snapshot's list, each block to the run of the oldest snapshot that
// sees it. This has to be done before a snapshot is added or dropped.
fn Timeline.file_batch(edit self, edit arena: Arena) {
  count = @batch.blocks.size
  if count == 0 { return }

  var first_seen = @batch.find_births(@stamps)
  for position in first_seen[..count] { @entries.prefetch(position + 1) }
  for edit position in first_seen[..count] { position = @skip_gaps(position + 1) }
  @batch.cut_into_pieces(edit arena, first_seen[..count], @stamps)
  @entries[@entries.size - 1].dead.add(edit arena, @batch.pieces)
}

fn Timeline.count(self) -> Size { @slots.size - @spare_slots.size }

// Returns the first snapshot at or after a position. It halves the way there for the next search.
fn Timeline.skip_gaps(edit self, from: Position) -> Position {
  var position = from
  while @entries[position].slot is none {
    next = @entries[position].newer
    if @entries[next].slot is not none { return next }
    @entries[position].newer = @entries[next].newer
    position = @entries[next].newer
  }

  position
}

fn Timeline.end_at(edit self, last: Position) {
  @entries.truncate(last + 1)
  @stamps.truncate(last + 1)
  @entries[last].newer = last + 1
}

fn Timeline.close_gaps(edit self) {
  var last: Position = origin
  for position in 1..@entries.size {
    slot = @entries[position].slot else continue
    @entries[last].newer = last + 1
    @entries[position].older = last
    last += 1
    @entries.swap(last, position)
    @stamps[last] = @stamps[position]
    @slots[slot].position = last
  }

  @end_at(last)
}
