// The snapshots that exist, in the order that they were taken, each with its dead list.
//
// A freed block is always on the list of the newest snapshot that sees it. So when a snapshot is
// dropped, only its own list has to be looked at: the snapshot before it inherits the blocks that
// it sees too, and nobody needs the rest.
//
// The snapshots lie in a row. Dropping one leaves a gap, and the gaps are closed once they
// outnumber the snapshots. That changes positions, so a handle names a slot, which never moves.

import ../memory/arena { Arena }
import ../memory/headers { Stamp, beginning, is_ascending, not_yet }
import ./batch { Batch, Freed }
import ./dead_list { DeadList }

part proofs/timeline

// A place in the row. It's good until the next drop.
pub type Position = Size

pub type SlotNumber = Size

// The row starts with an entry that stands for `beginning`, so every snapshot has one before it.
const origin = 0

// A prediction starts to fetch each list this many entries before it gets there.
const lookahead = 12

// A gap has no slot, and its `newer` leads toward the next snapshot, perhaps by way of other gaps.
// The newest snapshot's `newer` is the end of the row.
type Entry { slot: SlotNumber?, older: Position, newer: Position, dead: DeadList }

// A spare slot has the stamp `beginning`.
type Slot { stamp: Stamp, position: Position }

pub type Timeline {
  entries: List<Entry>,  // The last is never a gap.
  stamps: List<Stamp>,   // Each entry's stamp, kept apart so that a search reads less memory.
  slots: List<Slot> = [],
  spare_slots: List<SlotNumber> = [],
  batch: Batch = Batch.new(),  // These blocks belong to the newest snapshot.
  // Each snapshot's stamp and slot, for claims.
  pub readonly taken: ProofOnly<SpecMap<Stamp, SlotNumber>> =
    proof_only(SpecMap<Stamp, SlotNumber>()),
}

pub spec fn Timeline.has_sound_row(self) -> Bool {
  @has_sound_links()
    and @has_sound_slots()
    and @has_back_links(origin)
    and @is_stop(@entries.size - 1)
}

pub fn Timeline.new() -> Timeline {
  claim result.has_sound_row(), result.taken.is_empty()

  first = Entry { slot: none, older: origin, newer: 1, dead: DeadList.new() }
  Timeline { entries: [first], stamps: [beginning] }
}

// What the other functions rely on.
pub fn Timeline.is_sound(self, arena: Arena) -> Bool {
  if @stamps.size != @entries.size or @stamps.first() != beginning { return false }
  if @entries[origin].slot is not none or not @entries[origin].dead.is_empty() { return false }

  var older: Position = origin
  for position in 1..@entries.size {
    entry = @entries[position]
    slot = entry.slot else continue
    is_linked = entry.older == older and @entries[older].newer == position
    if not is_linked or @stamps[position] <= @stamps[older] { return false }
    if @find(@stamps[position], slot) != position or not entry.dead.looks_sound(arena) {
      return false
    }

    older = position
  }

  older == @entries.size - 1
    and @entries[older].newer == @entries.size
    and @slots.count(slot => slot.stamp != beginning)
      == @entries.count(each => each.slot is not none)
    and @batch.blocks.all(
      freed => arena.is_in_use(freed.block) and @has_snapshot_after(freed.birth)
    )
}

pub spec fn Timeline.is_range(self, oldest: Position, newest: Position) -> Bool {
  origin < oldest <= newest and @is_stop(oldest) and @is_stop(newest)
}

// Returns none if the snapshot has been dropped.
pub fn Timeline.find(self, stamp: Stamp, slot: SlotNumber) -> Position? {
  claim if @has_sound_row() and stamp != beginning {
    (result is not none) == (@taken.get(stamp) == slot)
  }

  found = try @slots.get(slot)
  if found.stamp == stamp { found.position } else { none }
}

// Returns a value for each snapshot, oldest first.
pub fn Timeline.map<T>(self, make: fn(Stamp, SlotNumber) -> T) -> List<T> {
  var values = List<T>()
  values.reserve(@count())
  for position, entry in @entries {
    if entry.slot is some(slot) { values.push(make(@stamps[position], slot)) }
  }

  values
}

pub fn Timeline.has_snapshot_after(self, stamp: Stamp) -> Bool {
  claim if @has_sound_row() {
    result == any later: Stamp { @taken.has(later) and later > stamp }
  } by {
    stops_are_taken(self)
  }

  @stamps[@stamps.size - 1] > stamp
}

// The stamp has to be later than every birth and death so far.
pub fn Timeline.add(edit self, edit arena: Arena, stamp: Stamp) -> SlotNumber {
  proved require @has_sound_row(),
    beginning < stamp < not_yet,
    every other: Stamp {
      if @taken.has(other) { other < stamp }
    }

  claim @has_sound_row(), identical(@taken, (old @taken).with_entry(stamp, result))

  @file_batch(edit arena)
  @push(stamp)
}

inline fn Timeline.push(edit self, stamp: Stamp) -> SlotNumber {
  proved require @has_sound_row(),
    beginning < stamp < not_yet,
    every other: Stamp {
      if @taken.has(other) { other < stamp }
    }

  claim @has_sound_row(), identical(@taken, (old @taken).with_entry(stamp, result))

  proof stops_are_taken(self)
  prove @stamps[@stamps.size - 1] < stamp
  position = @entries.size
  slot = @spare_slots.pop() else @slots.size
  taken = Slot { stamp, position }
  if slot == @slots.size { @slots.push(taken) } else { @slots[slot] = taken }
  @entries.push(Entry { slot, older: position - 1, newer: position + 1, dead: DeadList.new() })
  @stamps.push(stamp)
  @taken = proof_only(@taken.with_entry(stamp, slot))
  prove @has_sound_links()
  prove @has_sound_slots()
  prove @has_back_links(origin)
  slot
}

// Puts a block that has just been freed on a dead list. A snapshot has to see it.
pub fn Timeline.hold(edit self, edit arena: Arena, freed: Freed) {
  if @batch.is_full() { @file_batch(edit arena) }
  @batch.add(freed)
}

// Drops the snapshots from `oldest` to `newest`. Going in that order hands each list straight to
// the snapshot before the range, instead of down through the rest of the range.
pub fn Timeline.drop_range(edit self, edit arena: Arena, oldest: Position, newest: Position) {
  proved require @has_sound_row(), @is_range(oldest, newest)
  claim @has_sound_row()
  claim every stamp: Stamp {
    @taken.get(stamp)
      == if (old @stamps)[oldest] <= stamp <= (old @stamps)[newest] {
        none
      } else {
        (old @taken).get(stamp)
      }
  }

  @file_batch(edit arena)
  spec filed = self
  proof stops_are_taken(filed)
  heir = @entries[oldest].older
  var position = oldest
  while position <= newest {
    invariant @has_sound_links(),
      @has_sound_slots(),
      @has_back_links(position),
      @stamps == filed.stamps
    invariant @is_stop(heir) and @entries[heir].newer == position, heir < oldest <= position
    invariant every at in position..@entries.size { identical(@entries[at], filed.entries[at]) }
    invariant every at in newest + 1..position { not filed.is_stop(at) }
    invariant every stamp: Stamp {
      @taken.get(stamp)
        == if oldest <= filed.place_of(stamp) < position { none } else { filed.taken.get(stamp) }
    }

    @drop_one(edit arena, heir, position)
    position = @entries[heir].newer
  }

  spec dropped = self
  if position == @entries.size { @end_at(heir) } else { @entries[position].older = heir }
  prove @has_sound_links() by { unfold dropped.has_sound_links() }
  prove @has_sound_slots() by {
    unfold dropped.has_sound_links()
    unfold dropped.has_sound_slots()
  }

  prove @has_back_links(origin)
  prove @has_sound_row()
  if @entries.size > 2 * @count() + 1 { @close_gaps() }
}

// Drops the snapshot that comes next after `heir`.
inline fn Timeline.drop_one(edit self, edit arena: Arena, heir: Position, position: Position) {
  proved require @has_sound_links(), @has_sound_slots(), @has_back_links(position)
  proved require @is_stop(heir) and @entries[heir].newer == position < @entries.size
  claim @has_sound_links(), @has_sound_slots(), @entries.size == old @entries.size
  claim @is_stop(heir)
    and @entries[heir].newer == (old @entries)[position].newer
    and @has_back_links(@entries[heir].newer)
  claim every at, entry in old @entries {
    at == heir or at == position or identical(@entries[at], entry)
  }

  claim identical(@taken, (old @taken).without(@stamps[position]))

  proof unfold @has_sound_links()
  slot = @entries[position].slot.take() else panic("links skip the gaps")
  @slots[slot].stamp = beginning
  @spare_slots.push(slot)
  @taken = proof_only(@taken.without(@stamps[position]))

  var dead = replace(edit @entries[position].dead, DeadList.new())
  dead.release_unseen_by(edit arena, @stamps[heir])
  @entries[heir].dead.merge(edit arena, dead)
  @entries[heir].newer = @entries[position].newer
}

// Returns the bytes that `drop_range` would release. No snapshot after the range sees the blocks on
// the range's lists, so each of them stays only if the snapshot just before the range sees it.
pub fn Timeline.recoverable(self, oldest: Position, newest: Position) -> Size {
  heir = @stamps[@entries[oldest].older]
  var bytes: Size = 0, position = oldest
  while position <= newest {
    if position + lookahead <= newest { @entries[position + lookahead].dead.prefetch() }
    bytes += @entries[position].dead.bytes_unseen_by(heir)
    position = @entries[position].newer
  }

  if position == @entries.size { bytes += @batch.bytes_unseen_by(heir) }
  bytes
}

// Moves the batch to the newest snapshot's list, each block to the run of the oldest snapshot that
// sees it. This has to be done before a snapshot is added or dropped.
fn Timeline.file_batch(edit self, edit arena: Arena) {
  proved require @has_sound_row()
  claim @has_sound_row(), every at: Int { @is_stop(at) == (old self).is_stop(at) }

  count = @batch.blocks.size
  if count == 0 { return }

  var first_seen = @batch.find_births(@stamps)
  for position in first_seen[..count] { @entries.prefetch(position + 1) }
  for edit position in first_seen[..count] {
    invariant @has_sound_links(), has_same_stops(old @entries, @entries)

    position = @skip_gaps(position + 1)
  }

  @batch.cut_into_pieces(edit arena, first_seen[..count], @stamps)
  @entries[@entries.size - 1].dead.add(edit arena, @batch.pieces)
}

fn Timeline.count(self) -> Size { @slots.size - @spare_slots.size }

// Returns the first snapshot at or after a position. It halves the way there for the next search.
fn Timeline.skip_gaps(edit self, from: Position) -> Position {
  proved require @has_sound_links(), from > origin
  claim @has_sound_links(), has_same_stops(old @entries, @entries)
  claim from <= result, @is_stop(result), every at in from..result { not @is_stop(at) }

  var position = from
  while @entries[position].slot is none {
    invariant @has_sound_links(), has_same_stops(old @entries, @entries)
    invariant from <= position, every at in from..position { not @is_stop(at) }

    proof unfold @has_sound_links()
    next = @entries[position].newer
    if @entries[next].slot is not none { return next }
    @entries[position].newer = @entries[next].newer
    position = @entries[next].newer
  }

  position
}

fn Timeline.end_at(edit self, last: Position) {
  @entries.truncate(last + 1)
  @stamps.truncate(last + 1)
  @entries[last].newer = last + 1
}

fn Timeline.close_gaps(edit self) {
  proved require @has_sound_row()
  claim @has_sound_row()

  spec var sources: List<Int> = [origin]
  var last: Position = origin
  proof unfold @has_sound_slots()
  for position in 1..@entries.size {
    invariant sources.size == last + 1, (old self).has_stops_at(sources, position)
    invariant has_moved_entries(old self, self, sources, position)
    invariant has_moved_slots(old self, self, sources, position)

    slot = @entries[position].slot else continue
    @entries[last].newer = last + 1
    @entries[position].older = last
    last += 1
    @entries.swap(last, position)
    @stamps[last] = @stamps[position]
    @slots[slot].position = last
    spec sources = sources + [position]
  }

  spec closed = self
  @end_at(last)
  proof closing_ends(old self, closed, self, sources)
}
