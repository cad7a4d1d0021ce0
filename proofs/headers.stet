// Blocks as claims see them, and lemmas that turn facts about words into facts about blocks.

part of headers

// What's at an address, as claims see it. It has the defaults if no block is there.
internal spec data View {
  length: Int = 0,
  birth: Stamp = beginning,
  death: Stamp = beginning,
  contents: List<u8> = [],
}

internal spec fn is_ascending(stamps: [Stamp]) -> Bool {
  every j in 0..stamps.size {
    every i in 0..j { stamps[i] < stamps[j] }
  }
}

internal spec fn View.is_live(self) -> Bool { @length > 0 and @death == not_yet }
internal spec fn View.is_held(self) -> Bool { @length > 0 and @death != not_yet }
internal spec fn View.is_seen_by(self, snapshot: Stamp) -> Bool { @birth < snapshot < @death }

internal spec fn view(arena: Arena, block: Address) -> View {
  opaque

  claim result.length >= 0, (result.length > 0) == arena.has(block)
  claim result.length > 0 or result == View {}

  if not arena.has(block) { return View {} }
  View {
    length: room_for(arena.size_of(block)),
    birth: Stamp(arena.word(block + birth_field)),
    death: Stamp(arena.word(block + death_field)),
    contents: contents_of(arena, block),
  }
}

spec fn contents_of(arena: Arena, block: Address) -> List<u8> {
  opaque
  range_list(block + header_size, block + arena.size_of(block)).map(at => arena.byte(at))
}

internal spec fn link(arena: Arena, block: Address) -> Int {
  opaque
  if arena.has(block) { Int(arena.word(block + next_dead_field)) } else { no_address }
}

internal spec fn is_untouched(before: Arena, after: Arena, block: Address) -> Bool {
  view(after, block) == view(before, block) and link(after, block) == link(before, block)
}

internal spec fn changes_only(before: Arena, after: Arena, block: Address) -> Bool {
  after.is_sound() and every other: Address { other == block or is_untouched(before, after, other) }
}

internal spec fn only_relinks(before: Arena, after: Arena) -> Bool {
  after.is_sound()
    and after.used_bytes == before.used_bytes
    and every block: Address { view(after, block) == view(before, block) }
}

internal spec fn live_bytes(arena: Arena) -> Int {
  opaque
  range_list(0, arena.capacity).sum(block => live_length(arena, block))
}

internal spec fn held_bytes(arena: Arena) -> Int {
  opaque
  range_list(0, arena.capacity).sum(block => held_length(arena, block))
}

spec fn live_length(arena: Arena, at: Int) -> Int {
  if Address.of(at) is some(block) and view(arena, block).is_live() {
    view(arena, block).length
  } else {
    0
  }
}

spec fn held_length(arena: Arena, at: Int) -> Int {
  if Address.of(at) is some(block) and view(arena, block).is_held() {
    view(arena, block).length
  } else {
    0
  }
}

internal spec fn changes_only_contents(before: Arena, after: Arena, block: Address) -> Bool {
  changes_only(before, after, block)
    and view(after, block) == View { ..view(before, block), contents: view(after, block).contents }
}

// Whether no byte has changed outside a block's contents.
internal spec fn only_writes(before: Arena, after: Arena, block: Address) -> Bool {
  writes_bytes_within(before, after, block + header_size, block + before.size_of(block))
}

internal proof fn kept_chunk_is_untouched(before: Arena, after: Arena, block: Address) {
  require before.is_sound(), keeps_chunk(before, after, block)
  claim is_untouched(before, after, block)

  if before.has(block) { contents_are_kept(before, after, block) }
}

proof fn contents_are_kept(before: Arena, after: Arena, block: Address) {
  require before.has(block), after.size_of(block) == before.size_of(block)
  require every at in block + header_size..block + before.size_of(block) {
    after.word(at) == before.word(at)
  }

  claim contents_of(after, block) == contents_of(before, block)
}

// Writing in a block's header leaves the other blocks alone, and this one's size and contents.
proof fn header_write_is_local(before: Arena, after: Arena, block: Address) {
  require before.is_sound(),
    before.has(block),
    writes_within(before, after, block, block + header_size)
  claim after.is_sound()
  claim every other: Address { other == block or is_untouched(before, after, other) }

  claim after.size_of(block) == before.size_of(block),
    contents_of(after, block) == contents_of(before, block)

  body_write_is_local(before, after, block)
  contents_are_kept(before, after, block)
}

internal proof fn contents_write_is_local(before: Arena, after: Arena, block: Address) {
  require before.is_sound(), before.has(block), only_writes(before, after, block)
  claim changes_only_contents(before, after, block), link(after, block) == link(before, block)

  arena.bytes_are_within_words(before, after, block + header_size, block + before.size_of(block))
  body_write_is_local(before, after, block)
  prove every other: Address { other == block or is_untouched(before, after, other) } by {
    if other != block { kept_chunk_is_untouched(before, after, other) }
  }
}

// Whether a block's contents are the bytes that follow its header.
internal spec fn has_contents_in_memory(memory: Arena, block: Address) -> Bool {
  (start, end) = (block + header_size, block + memory.size_of(block))
  if start <= end <= memory.bytes().size {
    view(memory, block).contents == memory.bytes()[start..end]
  } else {
    true
  }
}

internal proof fn contents_are_in_memory(memory: Arena, block: Address) {
  spec (start, end) = (block + header_size, block + memory.size_of(block))

  require memory.is_sound(), memory.has(block)

  claim has_contents_in_memory(memory, block)

  if start <= end <= memory.bytes().size { arena.bytes_are_in_memory(memory, start, end) }
}

internal proof fn live_bytes_follow_one_block(before: Arena, after: Arena, block: Address) {
  require after.capacity == before.capacity, block < before.capacity
  require every other: Address { other == block or view(after, other) == view(before, other) }
  claim live_bytes(after)
    == live_bytes(before) + live_length(after, block) - live_length(before, block)

  sum_differs_at(
    range_list(0, before.capacity),
    block,
    at => live_length(before, at),
    at => live_length(after, at),
  )
}

internal proof fn no_blocks_have_no_bytes(memory: Arena) {
  require every block: Address { view(memory, block) == View {} }
  claim live_bytes(memory) == 0

  // This spares an importer a long search.
  prove every at: Int { live_length(memory, at) == 0 }
}

internal proof fn live_bytes_stay(before: Arena, after: Arena) {
  require after.capacity == before.capacity
  require every block: Address { live_length(after, block) == live_length(before, block) }
  claim live_bytes(after) == live_bytes(before)
}

// If two arenas have the same blocks, none lies in the room that only the larger has.
internal proof fn extra_room_has_no_live_bytes(smaller: Arena, larger: Arena) {
  require smaller.is_sound(), smaller.capacity <= larger.capacity
  require every block: Address { view(larger, block) == view(smaller, block) }
  claim live_bytes(larger) == live_bytes(smaller)

  prove every at in smaller.capacity..larger.capacity { live_length(larger, at) == 0 }

  sum_same(
    range_list(0, smaller.capacity),
    at => live_length(smaller, at),
    at => live_length(larger, at),
  )
}

internal proof fn used_bytes_are_live_or_held(memory: Arena) {
  require memory.is_sound()
  claim memory.used_bytes == live_bytes(memory) + held_bytes(memory)

  arena.used_bytes_add_up(memory)
  sum_same(
    range_list(0, memory.capacity),
    at => memory.room_at(at),
    at => live_length(memory, at) + held_length(memory, at),
  )
}
