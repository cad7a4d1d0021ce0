// A heap that holds a freed block only while some snapshot taken during its life remains.

pub module

import ./arena { Address, Arena, Trimmed, chunk_length }
import ./batch { Freed }
import ./flusher { Flusher }
import ./forecast
import ./headers { Stamp, View, beginning, header_size, not_yet, view }
import ./size_classes { granule }
import ./timeline { Position, Range, SlotNumber, Timeline, is_latest, is_seen }

part terms, proofs/snapheap

// Refers to a block. No two blocks of a heap share a birth stamp, so a handle never finds whatever
// took its block's place. Nothing ties it to one heap, so use it only with the one it came from.
pub type Block { address: Address, birth: Stamp }

pub Block is Equal

// The size of `Block.to_bytes`.
pub const handle_size = 16

// Encodes a handle so that another block can hold it, as an index or a tree's node does. That
// doesn't keep the block alive, since only `Heap.free` and snapshots decide that.
pub fn Block.to_bytes(self) -> [u8; handle_size] {
  claim Block.from_bytes(result) == self

  var bytes = [u8(0); handle_size]
  bytes.store_le64(0, u64(@address))
  bytes.store_le64(8, u64(@birth))
  bytes
}

// Decodes a handle, or returns none if the bytes can't be one. A heap treats a handle that it never
// gave out as one whose block has been released.
pub fn Block.from_bytes(bytes: [u8]) -> Block? {
  claim never panics

  if bytes.size != handle_size { return none }
  Block { address: try Address.of(bytes.load_le64(0)), birth: Stamp(bytes.load_le64(8)) }
}

// Refers to a snapshot, which lasts until it's passed to `Heap.drop`. An older one is `<` a newer
// one. Like a Block, it's only for the heap that it came from.
pub type Snapshot {
  stamp: Stamp,  // This has to come first, since it decides the order.
  slot: SlotNumber,
} where stamp != beginning

pub Snapshot is Equal
pub Snapshot is Ordered

// A block is `held` if it has been freed and a snapshot still sees it.
pub type State = live | held | released

// What it would take for a block to fit: nothing, dropping the range from the first of these
// snapshots to the second, or more room than any drop would make.
pub type Plan = fits | drop(Snapshot, Snapshot) | no_drop_helps

// Why a call was refused. A call that's refused changes nothing.
pub type Refusal = full | freed | frozen | dropped | not_in_snapshot | backward_range | would_shrink

Refusal is Shown {
  fn text(self) -> LogLine {
    match self {
      :full => "the heap has no free stretch that's long enough"
      :freed => "the block has been freed"
      :frozen => "the block can't be changed while a snapshot sees it"
      :dropped => "the snapshot has been dropped"
      :not_in_snapshot => "the block wasn't live when the snapshot was taken"
      :backward_range => "the range's oldest snapshot is newer than its newest"
      :would_shrink => "the new capacity is less than the present one"
    }
  }
}

// It's unique so that a slip can't copy all of its memory.
pub unique type Heap {
  // The bytes of the blocks that have been freed, and that snapshots still hold.
  pub readonly held_bytes: Size = 0,
  arena: Arena,
  timeline: Timeline,
  clock: Stamp = beginning,
  flusher: Flusher = Flusher.new(),
}
  claim is_sound(@timeline, @arena, @clock, @held_bytes)
  // proved.stet shows the same of a write through `writable`.
  claim every pub method except [writable] { can_follow(old self, self) }
  claim every pub method except [writable, grow] { @capacity() <= (old self).capacity() }
  claim every pub method except [writable, trim] { @capacity() >= (old self).capacity() }

// The clock stops short of `not_yet`. At a stamp a nanosecond, it would get here in 584 years.
const last_stamp = not_yet - 2

// Returns the bytes that a block of this size takes in a heap: its contents and a 32-byte header,
// rounded up to a multiple of 16. Every count of bytes in this package is a sum of footprints.
pub fn footprint(size: Size) -> Int {
  claim result % 16 == 0, size + 32 <= result < size + 48

  chunk_length(header_size + size)
}

// Makes an empty heap. The capacity is in bytes, and is rounded down to a multiple of 16.
pub fn Heap.new(capacity: Size) -> Heap {
  claim result.free_bytes() == capacity - capacity % 16
  claim every block: Block { result.is_released(block) }
  claim every snapshot: Snapshot { not result.has_snapshot(snapshot) }

  memory = Arena.new(capacity)
  row = Timeline.new()

  // Without this step, a program with a claim of its own can fail to repeat the proof.
  proof empty_heap_is_sound(row, memory)
  Heap { arena: memory, timeline: row }
}

// Takes a new capacity, rounded down to a multiple of 16. The new room goes at the end, and every
// handle stays good.
pub fn Heap.grow(edit self, capacity: Size) fails Refusal {
  spec gained = capacity - capacity % 16 - (old self).capacity()

  claim succeeds == (gained >= 0)
  claim if gained <= 0 { identical(self, old self) }
  claim if succeeds { @free_bytes() == (old self).free_bytes() + gained }
  claim keeps_blocks_snapshots_and_records(old self, self)

  rounded = capacity - capacity % granule
  if rounded < @arena.capacity { fail :would_shrink }
  if rounded == @arena.capacity { return }
  proof unfold is_sound(@timeline, @arena, @clock, @held_bytes)
  @arena.grow(rounded)
  proof resizing_is_sound(@timeline, old @arena, @arena, @clock, @held_bytes)
}

// Cuts the capacity back to where the last live or held block ends, or to the floor if that's more,
// and gives that memory back, but for up to an eighth of the new capacity. The floor is rounded
// down to a multiple of 16. Returns the bytes by which the capacity fell. Every handle stays good.
pub fn Heap.trim(edit self, floor: Size) -> ignorable Size {
  spec least = min(floor - floor % 16, (old self).capacity())

  claim @capacity() == (old self).capacity() - result
  claim @free_bytes() == (old self).free_bytes() - result
  claim if result == 0 { identical(self, old self) }
  claim keeps_blocks_and_snapshots(old self, self)

  // The capacity is the least that has room for the floor and for every block.
  claim @capacity() >= least, every block: Block { @end_of(block) <= @capacity() }
  claim @capacity() == least or any block: Block { @end_of(block) == @capacity() }

  proof blocks_end_with_chunks(self)
  Trimmed { cut, room } = @arena.trim(floor - floor % granule) else return 0
  proof resizing_is_sound(@timeline, old @arena, @arena, @clock, @held_bytes)

  var freed_records = 0
  if @timeline.is_empty() {
    freed_records = @timeline.start_afresh(@arena)
  } else if @timeline.is_cheap_to_move(room.given_back(), @held_bytes) {
    @timeline.move()
  }

  @flusher.flush(room, freed_records)
  proof blocks_end_with_chunks(self)
  cut
}

// The bytes of the blocks that haven't been freed.
pub fn Heap.live_bytes(self) -> Size { @arena.used_bytes - @held_bytes }

// The bytes that new blocks can use. They may be in several stretches.
pub fn Heap.free_bytes(self) -> Size { @arena.capacity - @arena.used_bytes }

// Makes a block that has a copy of `contents`.
pub fn Heap.allocate(edit self, contents: [u8]) -> Block fails Refusal {
  claim if (old self).known_fit(contents.size) is some(fits) { succeeds == fits }
  claim if fails { changes_nothing(old self, self) }
  claim if succeeds {
    was_born(old self, self, result) and @contents_of(result) == contents
  }

  claim if succeeds {
    @free_bytes() == (old self).free_bytes() - footprint(contents.size)
  }

  block = @make_block(contents.size)
  spec unfilled = @arena
  @contents(block).copy_from(contents)
  proof writing_is_sound(@timeline, unfilled, @arena, @clock, @held_bytes, block.address)
  block
}

// Makes a block of zeros, for the caller to fill through `writable`.
pub fn Heap.allocate_zeroed(edit self, size: Size) -> Block fails Refusal {
  claim if (old self).known_fit(size) is some(fits) { succeeds == fits }
  claim if fails { changes_nothing(old self, self) }
  claim if succeeds {
    was_born(old self, self, result) and @contents_of(result) == repeated_byte(0, size)
  }

  claim if succeeds { @free_bytes() == (old self).free_bytes() - footprint(size) }

  block = @make_block(size)
  spec unfilled = @arena
  @contents(block).fill(0)
  proof writing_is_sound(@timeline, unfilled, @arena, @clock, @held_bytes, block.address)
  block
}

// Says how far along its life a block is.
pub fn Heap.state(self, block: Block) -> State {
  claim (result is :live) == @is_live(block), (result is :held) == @is_held(block)

  if not @has(block) { return :released }
  if headers.death(@arena, block.address) == not_yet { :live } else { :held }
}

// Returns the contents of a block that hasn't been freed, without copying them.
pub fn Heap.read(self, block: Block) -> [u8] fails Refusal {
  claim succeeds == (@state(block) is :live)
  claim if succeeds { result == @contents_of(block) }

  if @state(block) is not :live { fail :freed }
  proof headers.contents_are_in_memory(@arena, block.address)
  @contents(block)
}

// Returns the contents of a block that was live when the snapshot was taken. Any other block is
// refused, even if it's still in memory, so the answer never depends on the other snapshots.
pub fn Heap.read_at(self, snapshot: Snapshot, block: Block) -> [u8] fails Refusal {
  claim succeeds == @sees(snapshot, block)
  claim if succeeds { result == @contents_of(block) }

  _ = @position(snapshot)
  was_live = @has(block) and block.birth < snapshot.stamp < headers.death(@arena, block.address)
  if not was_live { fail :not_in_snapshot }
  proof headers.contents_are_in_memory(@arena, block.address)
  @contents(block)
}

// Returns a block's contents, to change in place. It's refused while a snapshot sees the block, so
// then allocate a new one, and free this one.
pub fn Heap.writable(edit self, block: Block) -> edit [u8] fails Refusal {
  @check_writable(block)
  @contents(block)
}

// A function that lends a place can't have claims, so this has those of `writable`.
inline fn Heap.check_writable(self, block: Block) fails Refusal {
  claim succeeds == (@is_live(block) and not @is_needed(block))

  // Whatever the caller then writes, the heap stays sound and nothing else changes.
  claim if succeeds {
    every after: Arena {
      if headers.only_writes(@arena, after, block.address) {
        is_sound(@timeline, after, @clock, @held_bytes)
          and headers.changes_only_contents(@arena, after, block.address)
      }
    }
  }

  if @state(block) is not :live { fail :freed }
  proof needed_is_seen(self)
  if @timeline.has_snapshot_after(block.birth) { fail :frozen }
  prove every after: Arena {
    if headers.only_writes(@arena, after, block.address) {
      is_sound(@timeline, after, @clock, @held_bytes)
        and headers.changes_only_contents(@arena, after, block.address)
    }
  } by {
    writing_is_sound(@timeline, @arena, after, @clock, @held_bytes, block.address)
  }
}

// Ends a block's life. It's released at once, unless a snapshot taken since its birth remains.
pub fn Heap.free(edit self, block: Block) fails Refusal {
  claim succeeds == ((old self).state(block) is :live)
  claim if fails { identical(self, old self) }
  claim if succeeds {
    @state(block) == if (old self).is_needed(block) { :held } else { :released }
  }

  claim changes_only(old self, self, block)

  if @state(block) is not :live { fail :freed }
  proof unfold is_sound(@timeline, @arena, @clock, @held_bytes)
  proof needed_is_seen(self)
  proof arena.chunk_has_room(@arena, block.address)
  if @timeline.has_snapshot_after(block.birth) {
    freed = Freed { block: block.address, length: @arena.length(block.address), birth: block.birth }
    @held_bytes += freed.length
    @timeline.hold(edit @arena, freed, tick(edit @clock))
  } else {
    headers.release(edit @arena, block.address)
    proof timeline.live_change_is_sound(@timeline, old @arena, @arena, block.address)
  }

  proof headers.live_bytes_follow_one_block(old @arena, @arena, block.address)
}

// Takes a snapshot, which sees the blocks that are live now. It copies nothing, and needs no room
// in the heap.
pub fn Heap.snapshot(edit self) -> Snapshot {
  claim not (old self).has_snapshot(result)
  claim every other: Snapshot {
    @has_snapshot(other) == (other == result or (old self).has_snapshot(other))
  }

  claim every block: Block { @sees(result, block) == @is_live(block) }
  claim every block: Block { keeps(old self, self, block) }

  stamp = tick(edit @clock)
  slot = @timeline.add(edit @arena, stamp)
  proof headers.live_bytes_stay(old @arena, @arena)
  Snapshot { stamp, slot }
}

// Lists the snapshots that haven't been dropped, oldest first.
pub fn Heap.snapshots(self) -> List<Snapshot> {
  claim every snapshot: Snapshot { result.has(snapshot) == @has_snapshot(snapshot) }
  claim every at in 1..result.size { result[at - 1] < result[at] }

  proof timeline.listing_is_complete(@timeline)
  @timeline.map((stamp, slot) => Snapshot { stamp, slot })
}

// Drops a snapshot of any age, releases the blocks that only it held, and returns their bytes.
pub fn Heap.drop(edit self, snapshot: Snapshot) -> ignorable Size fails Refusal {
  claim if fails { identical(self, old self) }
  claim succeeds == (old self).has_snapshot(snapshot)
  claim if succeeds { @free_bytes() == (old self).free_bytes() + result }
  claim if (old self).recoverable(snapshot, snapshot) returns predicted {
    succeeds and result == predicted
  }

  claim if succeeds { were_dropped(old self, self, snapshot, snapshot) }

  @drop_range(snapshot, snapshot)
}

// Drops `oldest`, `newest` and every snapshot between them, and returns the bytes released.
pub fn Heap.drop_range(edit self, oldest: Snapshot, newest: Snapshot) -> ignorable Size
    fails Refusal {
  claim if fails { identical(self, old self) }
  claim if succeeds { @free_bytes() == (old self).free_bytes() + result }
  claim succeeds == (old self).has_range(oldest, newest)
  claim if (old self).recoverable(oldest, newest) returns predicted {
    succeeds and result == predicted
  }

  claim if succeeds { were_dropped(old self, self, oldest, newest) }

  (first, last) = @positions(oldest, newest)
  used_before = @arena.used_bytes
  @timeline.drop_range(edit @arena, first, last)
  released = used_before - @arena.used_bytes
  @held_bytes -= released
  proof headers.live_bytes_stay(old @arena, @arena)
  released
}

// Returns the bytes that `drop_range` would release now. That can be more than the sum for each
// snapshot alone, since a block that several of them share is only released when they've all gone.
pub fn Heap.recoverable(self, oldest: Snapshot, newest: Snapshot) -> Size fails Refusal {
  claim succeeds == @has_range(oldest, newest)

  (first, last) = @positions(oldest, newest)
  @timeline.recoverable(first, last)
}

// Returns the largest size of contents that an allocation would accept now, or none if even an
// empty block wouldn't fit. It takes `edit self` only to add to the index of free stretches.
pub fn Heap.largest_size(edit self) -> Size? {
  claim changes_nothing(old self, self)
  claim every size: Size {
    @known_fit(size) == (result is some(largest) and size <= largest)
  }

  largest_size_in(@longest_free())
}

// Returns what `largest_size` would straight after `drop_range`.
pub fn Heap.largest_size_after(edit self, oldest: Snapshot, newest: Snapshot) -> Size?
    fails Refusal {
  claim succeeds == (old self).has_range(oldest, newest)
  claim changes_nothing(old self, self)
  claim if fails { identical(self, old self) }

  released = @timeline.releasable(@arena, @positions(oldest, newest), :all)
  sites = forecast.sites_of(@arena, released.into_blocks())
  largest_size_in(max(forecast.longest_stretch(sites), @longest_free()))
}

// Says how to make room for contents of this size. Of the ranges whose drop would do it, it gives
// the one with the fewest snapshots, and among equals the oldest. A limit is a range's oldest and
// newest snapshots, and then only the ranges inside that one count.
pub fn Heap.plan(edit self, size: Size, limit: (Snapshot, Snapshot)? = none) -> Plan fails Refusal {
  claim fails == (limit is some((oldest, newest)) and not (old self).has_range(oldest, newest))
  claim changes_nothing(old self, self)
  claim if fails { identical(self, old self) }
  claim if succeeds { @known_fit(size) == (result is :fits) }
  claim if succeeds and result is :drop(oldest, newest) {
    @has_range(oldest, newest)
      and if limit is some((low, high)) { low <= oldest and newest <= high }
  }

  allowed: Range? = if limit is some((oldest, newest)) { @positions(oldest, newest) } else { none }
  if footprint(size) <= @longest_free() { return :fits }
  (first, last) =
    @timeline.range_to_drop(@arena, footprint(size), allowed) else return :no_drop_helps
  :drop(@snapshot_at(first), @snapshot_at(last))
}

fn largest_size_in(stretch: Size) -> Size? { Size.of(stretch - footprint(0)) }

fn Heap.longest_free(edit self) -> Size {
  claim changes_nothing(old self, self), @arena.has_longest(result)

  longest = @arena.longest_free()
  proof indexing_is_sound(@timeline, old @arena, @arena, @clock, @held_bytes)
  longest
}

fn Heap.position(self, snapshot: Snapshot) -> Position fails Refusal {
  @timeline.find(snapshot.stamp, snapshot.slot) else fail :dropped
}

fn Heap.positions(self, oldest: Snapshot, newest: Snapshot) -> Range fails Refusal {
  (first, last) = (@position(oldest), @position(newest))
  if first > last { fail :backward_range }
  (first, last)
}

fn Heap.snapshot_at(self, position: Position) -> Snapshot {
  (stamp, slot) = @timeline.snapshot_at(position)
  Snapshot { stamp, slot }
}

fn tick(edit clock: Stamp) -> Stamp {
  require clock < last_stamp

  clock += 1
  clock
}

// Makes a block whose contents are whatever was in that memory before.
fn Heap.make_block(edit self, size: Size) -> Block fails Refusal {
  claim if (old self).known_fit(size) is some(fits) { succeeds == fits }
  claim if fails { changes_nothing(old self, self) }
  claim if succeeds {
    was_born(old self, self, result) and @arena.size_of(result.address) == header_size + size
  }

  claim if succeeds { @arena.used_bytes == old @arena.used_bytes + footprint(size) }

  proof unfold is_sound(@timeline, @arena, @clock, @held_bytes)
  address = @arena.allocate(header_size + size) else {
    proof indexing_is_sound(@timeline, old @arena, @arena, @clock, @held_bytes)
    fail :full
  }

  prove every other: Address {
    other == address or headers.is_untouched(old @arena, @arena, other)
  } by {
    if other != address { headers.kept_chunk_is_untouched(old @arena, @arena, other) }
  }

  birth = tick(edit @clock)
  headers.initialize(edit @arena, address, birth)
  proof {
    timeline.live_change_is_sound(@timeline, old @arena, @arena, address)
    headers.live_bytes_follow_one_block(old @arena, @arena, address)
  }

  Block { address, birth }
}

// Whether the block is still in memory. Every handle passes this before its header is trusted.
fn Heap.has(self, block: Block) -> Bool {
  @arena.is_in_use(block.address) and headers.birth(@arena, block.address) == block.birth
}

fn Heap.contents(self, block: Block) -> edit [u8] { @arena.body(block.address)[header_size..] }
