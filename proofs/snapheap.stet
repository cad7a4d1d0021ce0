// What makes a heap sound, and the lemmas behind its claims.

part of snapheap

spec fn is_sound(row: Timeline, memory: Arena, clock: Stamp, held_bytes: Size) -> Bool {
  opaque
  row.is_sound(memory)
    and clock <= last_stamp
    and is_latest(clock + 1, row.taken, memory)
    and memory.used_bytes - held_bytes == headers.live_bytes(memory)
}

proof fn empty_heap_is_sound(row: Timeline, memory: Arena) {
  require row.is_sound(memory), row.taken.is_empty(), memory.used_bytes == 0
  require every block: Address { not memory.has(block) }
  claim is_sound(row, memory, beginning, 0)

  // These spare an importer a long search.
  prove every block: Address { view(memory, block) == View {} }

  headers.no_blocks_have_no_bytes(memory)
}

// Whatever is written in a live block, the heap stays sound, and the block has those contents.
proof fn writing_is_sound(
  row: Timeline,
  before: Arena,
  after: Arena,
  clock: Stamp,
  held_bytes: Size,
  address: Address,
) {
  require is_sound(row, before, clock, held_bytes),
    view(before, address).is_live(),
    headers.only_writes(before, after, address)

  claim is_sound(row, after, clock, held_bytes),
    headers.changes_only_contents(before, after, address)
  claim headers.has_contents_in_memory(after, address)

  headers.contents_write_is_local(before, after, address)
  headers.contents_are_in_memory(after, address)
  timeline.live_change_is_sound(row, before, after, address)
  headers.live_bytes_stay(before, after)
}

// A search only adds to the arena's index, which no block or snapshot depends on.
proof fn indexing_is_sound(
  row: Timeline,
  before: Arena,
  after: Arena,
  clock: Stamp,
  held_bytes: Size,
) {
  require is_sound(row, before, clock, held_bytes), after.is_sound()
  require arena.only_indexes(before, after)
  claim is_sound(row, after, clock, held_bytes)
  claim every block: Address { headers.is_untouched(before, after, block) }

  timeline.live_change_is_sound(row, before, after, arena.no_address)
}

proof fn resizing_is_sound(
  row: Timeline,
  before: Arena,
  after: Arena,
  clock: Stamp,
  held_bytes: Size,
) {
  require is_sound(row, before, clock, held_bytes), after.is_sound()
  require after.used_bytes == before.used_bytes
  require every block: Address { arena.keeps_chunk(before, after, block) }
  claim is_sound(row, after, clock, held_bytes)
  claim every block: Address { headers.is_untouched(before, after, block) }

  prove every block: Address { headers.is_untouched(before, after, block) } by {
    headers.kept_chunk_is_untouched(before, after, block)
  }

  timeline.live_change_is_sound(row, before, after, arena.no_address)

  // The lemma takes the smaller arena first, and for a trim that's the later one.
  if after.capacity >= before.capacity {
    headers.extra_room_has_no_live_bytes(smaller: before, larger: after)
  } else {
    headers.extra_room_has_no_live_bytes(smaller: after, larger: before)
  }
}

proof fn blocks_end_with_chunks(heap: Heap) {
  claim every block: Block { heap.end_of(block) <= heap.capacity() } by {
    if heap.arena.has(block.address) { arena.chunk_is_inside(heap.arena, block.address) }
  }

  claim if heap.arena.ends_in_use() {
    any block: Block { heap.end_of(block) == heap.capacity() }
  }

  prove every address: Address {
    if heap.arena.has(address) {
      heap.end_of(Block { address, birth: view(heap.arena, address).birth })
        == heap.arena.end_of(address)
    }
  }
}

// The words for callers say the same as the timeline's.
proof fn needed_is_seen(heap: Heap) {
  claim every block: Block {
    heap.is_needed(block) == is_seen(heap.find(block), heap.timeline.taken)
  } by {
    prove every stamp: Stamp {
      if heap.timeline.taken.get(stamp) is some(slot) and heap.find(block).is_seen_by(stamp) {
        heap.sees(Snapshot { stamp, slot }, block)
      }
    }
  }
}

pub proof fn held_blocks_are_needed(heap: Heap) {
  claim every block: Block {
    if heap.is_held(block) { heap.is_needed(block) }
  }

  needed_is_seen(heap)
}

// A live block's contents are the bytes that follow its header.
pub proof fn contents_follow_header(heap: Heap, block: Block) {
  spec (start, end) =
    (block.address + header_size, block.address + heap.arena.size_of(block.address))

  claim if heap.is_live(block) and start <= end <= heap.arena.bytes().size {
    heap.contents_of(block) == heap.arena.bytes()[start..end]
  }

  if heap.is_live(block) { headers.contents_are_in_memory(heap.arena, block.address) }
}

// Each count is the sum of its blocks' lengths.
pub proof fn byte_counts_are_true(heap: Heap) {
  claim heap.held_bytes == headers.held_bytes(heap.arena)
  claim if heap.live_bytes() returns bytes { bytes == headers.live_bytes(heap.arena) }

  headers.used_bytes_are_live_or_held(heap.arena)
}

pub proof fn no_room_is_lost(heap: Heap) {
  require every block: Block { not heap.is_live(block) }
  require every snapshot: Snapshot { not heap.has_snapshot(snapshot) }
  claim heap.arena.is_one_free_stretch()

  held_blocks_are_needed(heap)
  prove every address: Address { not heap.arena.has(address) } by {
    prove heap.is_released(Block { address, birth: view(heap.arena, address).birth })
  }

  arena.no_room_is_lost(heap.arena)
}
