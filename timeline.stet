// The snapshots that exist, in the order that they were taken, each with its dead list.
//
// A freed block is always on the list of the newest snapshot that sees it. So when a snapshot is
// dropped, only its own list has to be looked at: the snapshot before it inherits the blocks that
// it sees too, and nobody needs the rest.
//
// The snapshots lie in a row. Dropping one leaves a gap, and the gaps are closed once they
// outnumber the snapshots. That changes positions, so a handle names a slot, which never moves.

import ./arena { Address, Arena, no_address }
import ./headers {
  Stamp, View, beginning, changes_only, is_ascending, is_untouched, link, not_yet, only_relinks,
  view,
}
import ./batch { Batch, Freed }
import ./dead_list { DeadList }
import ./pieces { Piece }
import ./releasable { Releasable }
import ./shortlist

part proofs/timeline, proofs/holdings

// A place in the row. It's good until the next drop.
internal type Position = Size

// The positions of a range's oldest and newest snapshots.
internal type Range = (Position, Position)

internal type SlotNumber = Size

// The row starts with an entry that stands for `beginning`, so every snapshot has one before it.
const origin = 0

// A prediction starts to fetch each list this many entries before it gets there.
const lookahead = 12

// A gap has no slot, and its `newer` leads toward the next snapshot, perhaps by way of other gaps.
// The newest snapshot's `newer` is the end of the row.
type Entry { slot: SlotNumber?, older: Position, newer: Position, dead: DeadList }

// A spare slot has the stamp `beginning`.
type Slot { stamp: Stamp, position: Position }

// The bytes of an Entry, a Stamp and a Slot, which each snapshot has. A package can't ask for the
// size of a type, so timeline.tests checks this.
const record_size = 112

// Each snapshot's stamp and slot, as claims see them.
internal type Taken = SpecMap<Stamp, SlotNumber>

internal type Timeline {
  entries: List<Entry>,  // The last is never a gap.
  stamps: List<Stamp>,   // Each entry's stamp, kept apart so that a search reads less memory.
  slots: List<Slot> = [],
  spare_slots: List<SlotNumber> = [],
  batch: Batch = Batch.new(),  // These blocks belong to the newest snapshot.
  pub readonly taken: ProofOnly<Taken> = proof_only(Taken()),
}

internal fn Timeline.new() -> Timeline {
  claim result.has_sound_row(), result.taken.is_empty()
  claim every arena: Arena {
    if arena.is_sound() and (every block: Address { view(arena, block).length == 0 }) {
      result.is_sound(arena)
    }
  }

  first = Entry { slot: none, older: origin, newer: 1, dead: DeadList.new() }
  Timeline { entries: [first], stamps: [beginning] }
}

// Returns none if the snapshot has been dropped.
internal fn Timeline.find(self, stamp: Stamp, slot: SlotNumber) -> Position? {
  claim if @has_sound_row() and stamp != beginning {
    (result is not none) == (@taken.get(stamp) == slot)
  }

  claim if @has_sound_row() and stamp != beginning and result is some(position) {
    @is_range(position, position) and @stamp_at(position) == stamp
  }

  found = try @slots.get(slot)
  if found.stamp == stamp { found.position } else { none }
}

// The reverse of `find`.
internal fn Timeline.snapshot_at(self, position: Position) -> (Stamp, SlotNumber) {
  claim if @has_sound_row() and @is_range(position, position) {
    @taken.get(result.0) == result.1 and result.0 == @stamp_at(position) and result.0 != beginning
  }

  (@stamps[position], @entries[position].slot else panic("a position isn't a gap"))
}

// Returns a value for each snapshot, oldest first.
internal fn Timeline.map<T>(self, make: fn(Stamp, SlotNumber) -> T) -> List<T> {
  spec all = @listed()
  claim result.size == all.size
    and every at, each in all { identical(result[at], make(each.0, each.1)) }

  var values = List<T>()
  values.reserve(@count())
  for position, entry in @entries {
    spec done = @listed_before(position)

    invariant values.size == done.size
      and every at, each in done { identical(values[at], make(each.0, each.1)) }

    if entry.slot is some(slot) { values.push(make(@stamps[position], slot)) }
  }

  values
}

internal fn Timeline.is_empty(self) -> Bool { not @has_snapshot_after(beginning) }

// Frees the room for records, now that no snapshot remains. Returns roughly how many bytes that is.
internal fn Timeline.start_afresh(edit self, arena: Arena) -> Int {
  proved require @is_sound(arena), @is_empty()
  claim @is_sound(arena),
    every stamp: Stamp { not @taken.has(stamp) and not (old @taken).has(stamp) }

  freed = @record_bytes()
  self = Timeline.new()
  freed
}

// Whether a move would copy no more than a trim has given back. The lists' pieces are counted as
// the bytes of the held blocks, since a piece is no larger than a block.
internal fn Timeline.is_cheap_to_move(self, given_back: Size, held_bytes: Size) -> Bool {
  @record_bytes() + held_bytes <= given_back
}

// Moves the records to new memory, for the same reason as `Arena.move` does.
internal fn Timeline.move(edit self) {
  claim identical(self, old self)

  // The copy is made while the old records are still there, so it can't take their place.
  moved = copy self
  _ = replace(edit self, moved)
}

// Roughly what the records take, besides the pieces of their lists.
fn Timeline.record_bytes(self) -> Int { record_size * @slots.size }

internal fn Timeline.has_snapshot_after(self, stamp: Stamp) -> Bool {
  claim if @has_sound_row() {
    result == any later: Stamp { @taken.has(later) and later > stamp }
  }

  @stamps[@stamps.size - 1] > stamp
}

internal fn Timeline.add(edit self, edit arena: Arena, stamp: Stamp) -> SlotNumber {
  proved require @is_sound(arena), is_latest(stamp, @taken, arena)
  claim @is_sound(arena),
    only_relinks(old arena, arena),
    identical(@taken, (old @taken).with_entry(stamp, result))

  @file_batch(edit arena)
  spec filed = self
  slot = @push(stamp)
  proof pushing_is_sound(filed, self, arena, stamp)
  slot
}

inline fn Timeline.push(edit self, stamp: Stamp) -> SlotNumber {
  proved require @has_sound_row(),
    beginning < stamp < not_yet,
    every other: Stamp {
      if @taken.has(other) { other < stamp }
    }

  claim @has_sound_row(), identical(@taken, (old @taken).with_entry(stamp, result))

  position = @entries.size
  slot = @spare_slots.pop() else @slots.size
  taken = Slot { stamp, position }
  if slot == @slots.size { @slots.push(taken) } else { @slots[slot] = taken }
  @entries.push(Entry { slot, older: position - 1, newer: position + 1, dead: DeadList.new() })
  @stamps.push(stamp)
  @taken = proof_only(@taken.with_entry(stamp, slot))
  slot
}

// Ends the life of a block that a snapshot sees, and sends it to that snapshot's dead list.
internal inline fn Timeline.hold(edit self, edit arena: Arena, freed: Freed, death: Stamp) {
  spec was = view(old arena, freed.block)
  proved require @is_sound(arena), is_latest(death, @taken, arena), @has_snapshot_after(freed.birth)
  proved require was.is_live(), was.length == freed.length, was.birth == freed.birth
  claim @is_sound(arena), arena.used_bytes == old arena.used_bytes
  claim view(arena, freed.block) == View { ..was, death }
  claim every block: Address {
    block == freed.block or view(arena, block) == view(old arena, block)
  }

  if @batch.is_full() { @file_batch(edit arena) }
  spec (filed, before) = (self, arena)
  prove @stamps[@stamps.size - 1] < death
  headers.set_death(edit arena, freed.block, death)
  @batch.add(freed)
  proof holding_is_sound(filed, self, before, arena, freed)
}

// Drops the snapshots from `oldest` to `newest`. Going in that order hands each list straight to
// the snapshot before the range, instead of down through the rest of the range.
internal fn Timeline.drop_range(edit self, edit arena: Arena, oldest: Position, newest: Position) {
  proved require @is_sound(arena), @is_range(oldest, newest)
  claim @is_sound(arena), was_range_dropped(old self, @taken, oldest, newest, old arena, arena)

  @file_batch(edit arena)
  proof predictions_agree(old self, self, oldest, newest)
  heir = @entries[oldest].older
  @drop_each(edit arena, heir, oldest, newest)
  @link_back_to(heir)
  if @entries.size > 2 * @count() + 1 { @close_gaps() }
}

// Turns each snapshot of the range into a gap.
inline fn Timeline.drop_each(
  edit self,
  edit arena: Arena,
  heir: Position,
  oldest: Position,
  newest: Position,
) {
  proved require @is_sound(arena),
    @batch.blocks.is_empty(),
    @is_range(oldest, newest) and heir == @entries[oldest].older
  claim heir < @entries.size and @is_dropping(heir, @entries[heir].newer, arena)
  claim was_range_dropped(old self, @taken, oldest, newest, old arena, arena)

  proof stops_are_taken(self)
  var position = oldest
  while position <= newest {
    invariant @is_dropping(heir, position, arena), @stamps == old @stamps
    invariant position <= newest or position == (old @entries)[newest].newer
    invariant every at in position..@entries.size { identical(@entries[at], (old @entries)[at]) }
    invariant every stamp: Stamp {
      @taken.get(stamp)
        == if oldest <= (old self).place_of(stamp) < position {
          none
        } else {
          (old @taken).get(stamp)
        }
    }

    invariant arena.used_bytes
      == old arena.used_bytes - (old self).bytes_in(oldest, position, @stamps[heir])

    spec (before, between) = (self, arena)
    proof range_goes_on(old self, oldest, position, newest, @stamps[heir])
    @drop_one(edit arena, heir, position)
    proof unseen_stay_unseen(old arena, between, arena, before.taken, @taken)
    position = @entries[heir].newer
  }
}

// Ends a drop, by having whatever now comes after `heir` lead back to it.
inline fn Timeline.link_back_to(edit self, heir: Position) {
  proved require @has_sound_links(),
    @has_sound_slots(),
    @is_stop(heir) and @has_back_links(@entries[heir].newer)
  proved require @entries[heir].newer == @entries.size or @is_stop(@entries.size - 1)
  claim @has_sound_row(), keeps_lists(old self, self)

  next = @entries[heir].newer
  if next == @entries.size { @end_at(heir) } else { @entries[next].older = heir }
}

// Drops the snapshot that comes next after `heir`.
inline fn Timeline.drop_one(edit self, edit arena: Arena, heir: Position, position: Position) {
  proved require @is_dropping(heir, position, arena), position < @entries.size
  claim was_dropped(old self, self, heir, position)
    and @is_dropping(heir, @entries[heir].newer, arena)
  claim releases_only_unseen(old arena, arena, @taken)
  claim arena.used_bytes
    == old arena.used_bytes - (old @entries)[position].dead.bytes_after(@stamps[heir])

  proof lists_are_apart(self, heir, position, arena)
  dead = @vacate(heir, position)
  @entries[heir].dead.inherit(edit arena, dead, @stamps[heir])
  proof dropping_is_sound(old self, self, heir, position, old arena, arena)
}

// Turns the snapshot after `heir` into a gap, and returns its list.
inline fn Timeline.vacate(edit self, heir: Position, position: Position) -> DeadList {
  proved require @has_sound_links(), @has_sound_slots(), @has_back_links(position)
  proved require @is_stop(heir) and @entries[heir].newer == position < @entries.size
  claim @has_sound_links(),
    @has_sound_slots(),
    was_dropped(old self, self, heir, position) and @has_back_links(@entries[heir].newer)
  claim identical(result, (old @entries)[position].dead),
    identical(@entries[heir].dead, (old @entries)[heir].dead)

  slot = @entries[position].slot.take() else panic("links skip the gaps")
  @slots[slot].stamp = beginning
  @spare_slots.push(slot)
  @taken = proof_only(@taken.without(@stamps[position]))
  @entries[heir].newer = @entries[position].newer
  replace(edit @entries[position].dead, DeadList.new())
}

// Returns the bytes that `drop_range` would release. No snapshot after the range sees the blocks on
// the range's lists, so each of them stays only if the snapshot just before the range sees it.
internal fn Timeline.recoverable(self, oldest: Position, newest: Position) -> Size {
  proved require @has_sound_row(), @is_range(oldest, newest), @lists_add_up()
  claim result == @predicted(oldest, newest)

  heir = @stamps[@entries[oldest].older]
  var bytes: Size = 0, position = oldest
  while position <= newest {
    invariant oldest <= position,
      if position <= newest { @is_stop(position) } else { position == @entries[newest].newer }
    invariant bytes
        + (if position == @entries.size { batch.bytes_after(@batch.blocks, heir) } else { 0 })
      == @bytes_in(oldest, position, heir)

    proof range_goes_on(self, oldest, position, newest, heir)
    if position + lookahead <= newest { @entries[position + lookahead].dead.prefetch() }
    bytes += @entries[position].dead.bytes_unseen_by(heir)
    position = @entries[position].newer
  }

  if position == @entries.size { bytes += @batch.bytes_unseen_by(heir) }
  bytes
}

// How much to gather at first: every block, or those that only one snapshot sees.
internal type Extent = all | unshared

// Gathers the blocks that `drop_range` would release. This and its helpers are inline, since a
// short range would otherwise spend much of its time on the calls.
internal inline fn Timeline.releasable(
  self,
  arena: Arena,
  range: Range,
  extent: Extent,
) -> Releasable {
  (oldest, newest) = range
  var found = Releasable.new(arena, heir: @stamps[@entries[oldest].older]), position = oldest
  while position <= newest {
    older = match extent {
      :all => found.heir
      :unshared => @stamps[@entries[position].older]
    }

    found.add_list(@entries[position].dead, older)
    position = @entries[position].newer
  }

  found.follow_links()
  if position == @entries.size { found.add_batch(@batch.blocks) }
  found
}

// Of the ranges inside the limit whose drop would make a stretch of this length, returns the one
// with the fewest snapshots, and of those the oldest.
internal fn Timeline.range_to_drop(self, arena: Arena, length: Int, limit: Range?) -> Range? {
  proved require if limit is some((oldest, newest)) { @is_range(oldest, newest) }
  claim if result is some((first, last)) {
    @is_range(first, last)
      and if limit is some((oldest, newest)) { oldest <= first and last <= newest }
  }

  allowed = @positions_in(limit else (origin + 1, @entries.size - 1))
  unshared = @releasable(arena, (try allowed.first(), try allowed.last()), :unshared)
  (first, last) =
    try shortlist.search_by_tiers(arena, unshared, allowed.map(at => @stamps[at]), length)
  (allowed[first], allowed[last])
}

// Lists where the snapshots are, without the gaps.
fn Timeline.positions_in(self, range: Range) -> List<Position> {
  claim every position in result { range.0 <= position <= range.1 and @is_stop(position) }
  claim every j in 0..result.size {
    every i in 0..j { result[i] < result[j] }
  }

  var positions = List<Position>()
  positions.reserve(min(@count(), range.1 + 1 - range.0))
  for position in range.0..range.1 + 1 {
    if @entries[position].slot is not none { positions.push(position) }
  }

  positions
}

// Moves the batch to the newest snapshot's list, each block to the run of the oldest snapshot that
// sees it. This has to be done before a snapshot is added or dropped.
fn Timeline.file_batch(edit self, edit arena: Arena) {
  proved require @is_sound(arena)
  claim @is_sound(arena),
    @batch.blocks.is_empty(),
    only_relinks(old arena, arena),
    predicts_the_same(old self, self)

  count = @batch.blocks.size
  if count == 0 { return }

  first_seen = @find_first_seen()
  spec found = self
  proof shortcuts_are_sound(old self, found, arena)
  proof keys_are_as_good(old self, first_seen[..count])
  @batch.cut_into_pieces(edit arena, first_seen[..count], @stamps)
  spec cut = arena
  proof pieces_can_be_filed(found, @batch.pieces, old arena, cut)
  @entries[@entries.size - 1].dead.add(edit arena, @batch.pieces)
  proof filing_is_sound(found, self, old arena, cut, arena)
}

// For each block of the batch, finds the oldest snapshot that sees it.
inline fn Timeline.find_first_seen(edit self) -> [Position; batch.batch_limit] {
  proved require @has_sound_row(), every freed in @batch.blocks { freed.birth > beginning }
  claim @has_sound_links(), has_same_stops(old @entries, @entries)
  claim every at, freed in @batch.blocks { (old self).is_first_to_see(result[at], freed.birth) }

  var found = @batch.find_births(@stamps)
  spec earlier = found
  for position in found[..@batch.blocks.size] { @entries.prefetch(position + 1) }
  for at in 0..@batch.blocks.size {
    invariant every i in 0..at { (old self).is_first_to_see(found[i], @batch.blocks[i].birth) }

    found[at] = @skip_gaps(found[at] + 1)
    proof search_finds_first(old self, @batch.blocks[at].birth, earlier[at], found[at])
  }

  found
}

fn Timeline.count(self) -> Size { @slots.size - @spare_slots.size }

// Returns the first snapshot at or after a position. It halves the way there for the next search.
fn Timeline.skip_gaps(edit self, from: Position) -> Position {
  proved require @has_sound_links(), from > origin
  claim @has_sound_links(), has_same_stops(old @entries, @entries)
  claim from <= result, @is_stop(result), every at in from..result { not @is_stop(at) }

  var position = from
  while @entries[position].slot is none {
    invariant @has_sound_links(), has_same_stops(old @entries, @entries)
    invariant from <= position, every at in from..position { not @is_stop(at) }

    next = @entries[position].newer
    if @entries[next].slot is not none { return next }
    @entries[position].newer = @entries[next].newer
    position = @entries[next].newer
  }

  position
}

fn Timeline.end_at(edit self, last: Position) {
  @entries.truncate(last + 1)
  @stamps.truncate(last + 1)
  @entries[last].newer = last + 1
}

fn Timeline.close_gaps(edit self) {
  proved require @has_sound_row()
  claim @has_sound_row(), keeps_lists(old self, self)

  // The position that each snapshot came from.
  spec var sources: List<Int> = [origin]
  var last: Position = origin
  for position in 1..@entries.size {
    invariant sources.size == last + 1, (old self).has_stops_at(sources, position)
    invariant has_moved_entries(old self, self, sources, position)
    invariant has_moved_slots(old self, self, sources, position)

    slot = @entries[position].slot else continue
    @entries[last].newer = last + 1
    @entries[position].older = last
    last += 1
    @entries.swap(last, position)
    @stamps[last] = @stamps[position]
    @slots[slot].position = last
    spec sources = sources + [position]
  }

  spec closed = self
  @end_at(last)
  proof closing_ends(old self, closed, self, sources)
}
