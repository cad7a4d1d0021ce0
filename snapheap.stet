// A heap that holds a freed block only while some snapshot taken during its life remains.

pub module

import ./memory/arena { Address, Arena, chunk_length }
import ./memory/headers { Stamp, beginning, header_size, not_yet }
import ./snapshots/batch { Freed }
import ./snapshots/timeline { Position, SlotNumber, Timeline }

// Refers to a block. No two blocks of a heap share a birth stamp, so a handle never finds whatever
// took its block's place. Nothing ties it to one heap, so use it only with the one it came from.
pub type Block { address: Address, birth: Stamp }

pub Block is Equal

// The size of `Block.to_bytes`.
pub const handle_size = 16

// Encodes a handle so that another block can hold it, as an index or a tree's node does. That
// doesn't keep the block alive, since only `Heap.free` and snapshots decide that.
pub fn Block.to_bytes(self) -> [u8; handle_size] {
  claim Block.from_bytes(result) == self

  var bytes = [u8(0); handle_size]
  bytes.store_le64(0, u64(@address))
  bytes.store_le64(8, u64(@birth))
  bytes
}

// Decodes a handle, or returns none if the bytes can't be one. A heap treats a handle that it never
// gave out as one whose block has been released.
pub fn Block.from_bytes(bytes: [u8]) -> Block? {
  claim never panics

  if bytes.size != handle_size { return none }
  Block { address: try Address.of(bytes.load_le64(0)), birth: Stamp(bytes.load_le64(8)) }
}

// Refers to a snapshot, which lasts until it's passed to `Heap.drop`. An older one is `<` a newer
// one. Like a Block, it's only for the heap that it came from.
pub type Snapshot {
  stamp: Stamp,  // This has to come first, since it decides the order.
  slot: SlotNumber,
} where stamp != beginning

pub Snapshot is Equal
pub Snapshot is Ordered

// A block is `held` if it has been freed and a snapshot still sees it.
pub type State = live | held | released

// Why a call was refused. A call that's refused changes nothing.
pub type Refusal = full | freed | frozen | dropped | not_in_snapshot | backward_range

Refusal is Shown {
  fn text(self) -> LogLine {
    match self {
      :full => "the heap has no free stretch that's long enough"
      :freed => "the block has been freed"
      :frozen => "the block can't be changed while a snapshot sees it"
      :dropped => "the snapshot has been dropped"
      :not_in_snapshot => "the block wasn't live when the snapshot was taken"
      :backward_range => "the range's oldest snapshot is newer than its newest"
    }
  }
}

// It's unique so that a slip can't copy all of its memory.
pub unique type Heap {
  // The bytes of the blocks that have been freed, and that snapshots still hold.
  pub readonly held_bytes: Size = 0,
  arena: Arena,
  timeline: Timeline,
  clock: Stamp = beginning,
}
  tested claim @timeline.looks_sound(@arena)

// Returns the bytes that a block of this size takes in a heap: its contents and a 32-byte header,
// rounded up to a multiple of 16. Every count of bytes in this package is a sum of footprints.
pub fn footprint(size: Size) -> Int { chunk_length(header_size + size) }

// Makes an empty heap. The capacity is in bytes, and is rounded down to a multiple of 16.
pub fn Heap.new(capacity: Size) -> Heap {
  Heap { arena: Arena.new(capacity), timeline: Timeline.new() }
}

// The bytes of the blocks that haven't been freed.
pub fn Heap.live_bytes(self) -> Size { @arena.used_bytes - @held_bytes }

// The bytes that new blocks can use. They may be in several stretches.
pub fn Heap.free_bytes(self) -> Size { @arena.capacity - @arena.used_bytes }

// Makes a block that has a copy of `contents`.
pub fn Heap.allocate(edit self, contents: [u8]) -> Block fails Refusal {
  claim if fails { identical(self, old self) }

  block = @reserve(contents.size)
  @contents(block).copy_from(contents)
  block
}

// Makes a block of zeros, for the caller to fill through `writable`.
pub fn Heap.allocate_zeroed(edit self, size: Size) -> Block fails Refusal {
  claim if fails { identical(self, old self) }

  block = @reserve(size)
  @contents(block).fill(0)
  block
}

// Says how far along its life a block is.
pub fn Heap.state(self, block: Block) -> State {
  if not @has(block) { return :released }
  if headers.death(@arena, block.address) == not_yet { :live } else { :held }
}

// Returns the contents of a block that hasn't been freed, without copying them.
pub fn Heap.read(self, block: Block) -> [u8] fails Refusal {
  claim succeeds == (@state(block) is :live)

  if @state(block) is not :live { fail :freed }
  @contents(block)
}

// Returns the contents of a block that was live when the snapshot was taken. Any other block is
// refused, even if it's still in memory, so the answer never depends on the other snapshots.
pub fn Heap.read_at(self, snapshot: Snapshot, block: Block) -> [u8] fails Refusal {
  _ = @position(snapshot)
  was_live = @has(block) and block.birth < snapshot.stamp < headers.death(@arena, block.address)
  if not was_live { fail :not_in_snapshot }
  @contents(block)
}

// Returns a block's contents, to change in place. It's refused while a snapshot sees the block, so
// then allocate a new one, and free this one.
pub fn Heap.writable(edit self, block: Block) -> edit [u8] fails Refusal {
  if @state(block) is not :live { fail :freed }
  if @timeline.has_snapshot_after(block.birth) { fail :frozen }
  @contents(block)
}

// Ends a block's life. It's released at once, unless a snapshot taken since its birth remains.
pub fn Heap.free(edit self, block: Block) fails Refusal {
  claim succeeds == ((old self).state(block) is :live)
  claim if fails { identical(self, old self) }
  tested claim if succeeds {
    @state(block)
      == if @snapshots().any(each => each.stamp > block.birth) { :held } else { :released }
  }

  if @state(block) is not :live { fail :freed }
  if @timeline.has_snapshot_after(block.birth) {
    death = @next_stamp()
    length = @arena.length(block.address)
    @held_bytes += length
    @timeline.hold(edit @arena, Freed { block: block.address, length, birth: block.birth }, death)
  } else {
    @arena.release(block.address)
  }
}

// Takes a snapshot, which sees the blocks that are live now. It copies nothing, and needs no room
// in the heap.
pub fn Heap.snapshot(edit self) -> Snapshot {
  stamp = @next_stamp()
  Snapshot { stamp, slot: @timeline.add(edit @arena, stamp) }
}

// Lists the snapshots that haven't been dropped, oldest first.
pub fn Heap.snapshots(self) -> List<Snapshot> {
  @timeline.map((stamp, slot) => Snapshot { stamp, slot })
}

// Drops a snapshot of any age, releases the blocks that only it held, and returns their bytes.
pub fn Heap.drop(edit self, snapshot: Snapshot) -> ignorable Size fails Refusal {
  claim if fails { identical(self, old self) }

  @drop_range(snapshot, snapshot)
}

// Drops `oldest`, `newest` and every snapshot between them, and returns the bytes released.
pub fn Heap.drop_range(edit self, oldest: Snapshot, newest: Snapshot) -> ignorable Size
    fails Refusal {
  claim if fails { identical(self, old self) }
  claim if succeeds { @free_bytes() == (old self).free_bytes() + result }
  tested claim if succeeds {
    (old @timeline).find(oldest.stamp, oldest.slot) is some(first)
      and (old @timeline).find(newest.stamp, newest.slot) is some(last)
      and result == (old @timeline).recoverable(first, last)
  }

  (first, last) = @positions(oldest, newest)
  free_before = @free_bytes()
  @timeline.drop_range(edit @arena, first, last)
  released = @free_bytes() - free_before
  @held_bytes -= released
  released
}

// Returns the bytes that `drop_range` would release now. That can be more than the sum for each
// snapshot alone, since a block that several of them share is only released when they've all gone.
pub fn Heap.recoverable(self, oldest: Snapshot, newest: Snapshot) -> Size fails Refusal {
  (first, last) = @positions(oldest, newest)
  @timeline.recoverable(first, last)
}

fn Heap.position(self, snapshot: Snapshot) -> Position fails Refusal {
  @timeline.find(snapshot.stamp, snapshot.slot) else fail :dropped
}

fn Heap.positions(self, oldest: Snapshot, newest: Snapshot) -> (Position, Position) fails Refusal {
  (first, last) = (@position(oldest), @position(newest))
  if first > last { fail :backward_range }
  (first, last)
}

fn Heap.next_stamp(edit self) -> Stamp {
  @clock += 1
  @clock
}

// Makes a block whose contents are whatever was in that memory before.
fn Heap.reserve(edit self, size: Size) -> Block fails Refusal {
  address = @arena.allocate(header_size + size) else fail :full
  birth = @next_stamp()
  headers.initialize(edit @arena, address, birth)
  Block { address, birth }
}

// Whether the block is still in memory. Every handle passes this before its header is trusted.
fn Heap.has(self, block: Block) -> Bool {
  @arena.is_in_use(block.address) and headers.birth(@arena, block.address) == block.birth
}

fn Heap.contents(self, block: Block) -> edit [u8] { @arena.body(block.address)[header_size..] }
