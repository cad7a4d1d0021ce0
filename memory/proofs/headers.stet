// Lemmas that turn facts about an arena's words into facts about its blocks.

part of headers

pub proof fn kept_chunk_is_untouched(before: Arena, after: Arena, block: Address) {
  require before.is_sound(), keeps_chunk(before, after, block)
  claim is_untouched(before, after, block)

  if before.has(block) {
    chunk_has_room(before, block)
    contents_are_kept(before, after, block)
  }

  unfold view(before, block)
  unfold view(after, block)
}

proof fn contents_are_kept(before: Arena, after: Arena, block: Address) {
  require before.has(block), after.size_of(block) == before.size_of(block)
  require every at in block + header_size..block + before.size_of(block) {
    after.word(at) == before.word(at)
  }

  claim contents_of(after, block) == contents_of(before, block)

  prove every at in block + header_size..block + before.size_of(block) {
    after.byte(at) == before.byte(at)
  }
}

// Writing in a block's header leaves the other blocks alone, and this one's size and contents.
proof fn header_write_is_local(before: Arena, after: Arena, block: Address) {
  require before.is_sound(),
    before.has(block),
    writes_within(before, after, block, block + header_size)
  claim after.is_sound()
  claim every other: Address { other == block or is_untouched(before, after, other) } by {
    if other != block { kept_chunk_is_untouched(before, after, other) }
  }

  claim after.size_of(block) == before.size_of(block),
    contents_of(after, block) == contents_of(before, block)

  chunk_has_room(before, block)
  body_write_is_local(before, after, block)
  contents_are_kept(before, after, block)
}
