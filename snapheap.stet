// A heap that holds a freed block only while some snapshot taken during its life remains.

pub module

import ./memory/arena { Address, Arena, chunk_length }
import ./memory/headers { Stamp, beginning, header_size }

// Refers to a block. No two blocks of a heap share a birth stamp, so a handle never finds whatever
// took its block's place. Nothing ties it to one heap, so use it only with the one it came from.
pub type Block { address: Address, birth: Stamp }

pub Block is Equal

// Why a call was refused. A call that's refused changes nothing.
pub type Refusal = full | freed

Refusal is Shown {
  fn text(self) -> LogLine {
    match self {
      :full => "the heap has no free stretch that's long enough"
      :freed => "the block has been freed"
    }
  }
}

// It's unique so that a slip can't copy all of its memory.
pub unique type Heap { arena: Arena, clock: Stamp = beginning }

// Returns the bytes that a block of this size takes in a heap: its contents and a 32-byte header,
// rounded up to a multiple of 16. Every count of bytes in this package is a sum of footprints.
pub fn footprint(size: Size) -> Int { chunk_length(header_size + size) }

// Makes an empty heap. The capacity is in bytes, and is rounded down to a multiple of 16.
pub fn Heap.new(capacity: Size) -> Heap { Heap { arena: Arena.new(capacity) } }

// The bytes of the blocks that haven't been freed.
pub fn Heap.live_bytes(self) -> Size { @arena.used_bytes }

// The bytes that new blocks can use. They may be in several stretches.
pub fn Heap.free_bytes(self) -> Size { @arena.capacity - @arena.used_bytes }

// Makes a block that has a copy of `contents`.
pub fn Heap.allocate(edit self, contents: [u8]) -> Block fails Refusal {
  block = @reserve(contents.size)
  @contents(block).copy_from(contents)
  block
}

// Makes a block of zeros, for the caller to fill through `writable`.
pub fn Heap.allocate_zeroed(edit self, size: Size) -> Block fails Refusal {
  block = @reserve(size)
  @contents(block).fill(0)
  block
}

// Returns the contents of a block that hasn't been freed, without copying them.
pub fn Heap.read(self, block: Block) -> [u8] fails Refusal {
  if not @has(block) { fail :freed }
  @contents(block)
}

// Returns a block's contents, to change in place.
pub fn Heap.writable(edit self, block: Block) -> edit [u8] fails Refusal {
  if not @has(block) { fail :freed }
  @contents(block)
}

// Ends a block's life.
pub fn Heap.free(edit self, block: Block) fails Refusal {
  if not @has(block) { fail :freed }
  @arena.release(block.address)
}

fn Heap.next_stamp(edit self) -> Stamp {
  @clock += 1
  @clock
}

// Makes a block whose contents are whatever was in that memory before.
fn Heap.reserve(edit self, size: Size) -> Block fails Refusal {
  address = @arena.allocate(header_size + size) else fail :full
  birth = @next_stamp()
  headers.initialize(edit @arena, address, birth)
  Block { address, birth }
}

// Whether the block is still in memory. Every handle passes this before its header is trusted.
fn Heap.has(self, block: Block) -> Bool {
  @arena.is_in_use(block.address) and headers.birth(@arena, block.address) == block.birth
}

fn Heap.contents(self, block: Block) -> edit [u8] { @arena.body(block.address)[header_size..] }
