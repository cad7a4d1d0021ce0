// Lemmas that turn facts about an arena's words into facts about its blocks.

part of headers

internal proof fn kept_chunk_is_untouched(before: Arena, after: Arena, block: Address) {
  require before.is_sound(), keeps_chunk(before, after, block)
  claim is_untouched(before, after, block)

  if before.has(block) { contents_are_kept(before, after, block) }
}

proof fn contents_are_kept(before: Arena, after: Arena, block: Address) {
  require before.has(block), after.size_of(block) == before.size_of(block)
  require every at in block + header_size..block + before.size_of(block) {
    after.word(at) == before.word(at)
  }

  claim contents_of(after, block) == contents_of(before, block)
}

// Writing in a block's header leaves the other blocks alone, and this one's size and contents.
proof fn header_write_is_local(before: Arena, after: Arena, block: Address) {
  require before.is_sound(),
    before.has(block),
    writes_within(before, after, block, block + header_size)
  claim after.is_sound()
  claim every other: Address { other == block or is_untouched(before, after, other) }

  claim after.size_of(block) == before.size_of(block),
    contents_of(after, block) == contents_of(before, block)

  body_write_is_local(before, after, block)
  contents_are_kept(before, after, block)
}

internal proof fn contents_write_is_local(before: Arena, after: Arena, block: Address) {
  require before.is_sound(), before.has(block), only_writes(before, after, block)
  claim changes_only_contents(before, after, block), link(after, block) == link(before, block)

  arena.bytes_are_within_words(before, after, block + header_size, block + before.size_of(block))
  body_write_is_local(before, after, block)
  prove every other: Address { other == block or is_untouched(before, after, other) } by {
    if other != block { kept_chunk_is_untouched(before, after, other) }
  }
}

internal proof fn contents_are_in_memory(memory: Arena, block: Address) {
  spec (start, end) = (block + header_size, block + memory.size_of(block))

  require memory.is_sound(), memory.has(block)

  claim if start <= end <= memory.bytes().size {
    view(memory, block).contents == memory.bytes()[start..end]
  }

  if start <= end <= memory.bytes().size { arena.bytes_are_in_memory(memory, start, end) }
}

internal proof fn live_bytes_follow_one_block(before: Arena, after: Arena, block: Address) {
  require after.capacity == before.capacity, block < before.capacity
  require every other: Address { other == block or view(after, other) == view(before, other) }
  claim live_bytes(after)
    == live_bytes(before) + live_length(after, block) - live_length(before, block)

  sum_differs_at(
    range_list(0, before.capacity),
    block,
    at => live_length(before, at),
    at => live_length(after, at),
  )
}

internal proof fn live_bytes_stay(before: Arena, after: Arena) {
  require after.capacity == before.capacity
  require every block: Address { live_length(after, block) == live_length(before, block) }
  claim live_bytes(after) == live_bytes(before)
}

internal proof fn used_bytes_are_live_or_held(memory: Arena) {
  require memory.is_sound()
  claim memory.used_bytes == live_bytes(memory) + held_bytes(memory)

  arena.used_bytes_add_up(memory)
  sum_same(
    range_list(0, memory.capacity),
    at => memory.room_at(at),
    at => live_length(memory, at) + held_length(memory, at),
  )
}
