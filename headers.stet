// The layout of a block, which is the body of one of the arena's chunks.
//
//     | birth | death | next dead block | contents ... |

import ./arena {
  Address, Arena, body_write_is_local, chunk_has_room, keeps_chunk, no_address, room_for, word_size,
  writes_bytes_within, writes_within,
}

part proofs/headers

// A reading of the heap's clock. Each birth, death and snapshot has its own, so there are no ties.
internal type Stamp = distinct u64

// This is earlier than any stamp that the clock gives out.
internal const beginning = Stamp(0)

// The death stamp of a block that hasn't been freed. It's later than every snapshot.
internal const not_yet = Stamp(u64.max_value())

const birth_field = 0
const death_field = word_size
const next_dead_field = 2 * word_size
internal const header_size = 3 * word_size

internal fn initialize(edit arena: Arena, block: Address, born: Stamp) {
  proved require arena.is_sound(), arena.has(block)
  claim changes_only(old arena, arena, block), link(arena, block) == no_address
  claim view(arena, block) == View { ..view(old arena, block), birth: born, death: not_yet }
  claim arena.size_of(block) == (old arena).size_of(block)

  arena.store(block + birth_field, u64(born))
  proof header_write_is_local(old arena, arena, block)
  set_death(edit arena, block, not_yet)
  set_next_dead(edit arena, block, no_address)
}

// Releases a block's chunk. Its claims are the arena's, put in terms of blocks.
internal inline fn release(edit arena: Arena, block: Address) {
  proved require arena.is_sound()
  claim changes_only(old arena, arena, block), view(arena, block) == View {}
  claim arena.used_bytes == old arena.used_bytes - view(old arena, block).length

  arena.release(block)
  prove every other: Address { other == block or is_untouched(old arena, arena, other) } by {
    if other != block { kept_chunk_is_untouched(old arena, arena, other) }
  }
}

internal fn birth(arena: Arena, block: Address) -> Stamp {
  claim if arena.has(block) { result == view(arena, block).birth }

  Stamp(arena.load(block + birth_field))
}

internal fn death(arena: Arena, block: Address) -> Stamp {
  claim if arena.has(block) { result == view(arena, block).death }

  Stamp(arena.load(block + death_field))
}

internal fn set_death(edit arena: Arena, block: Address, died: Stamp) {
  proved require arena.is_sound(), arena.has(block)
  claim changes_only(old arena, arena, block), link(arena, block) == link(old arena, block)
  claim view(arena, block) == View { ..view(old arena, block), death: died }
  claim arena.size_of(block) == (old arena).size_of(block)

  arena.store(block + death_field, u64(died))
  proof header_write_is_local(old arena, arena, block)
}

internal fn next_dead(arena: Arena, block: Address) -> Address {
  claim if arena.has(block) { result == link(arena, block) }

  Address(arena.load(block + next_dead_field))
}

internal fn set_next_dead(edit arena: Arena, block: Address, next: Address) {
  proved require arena.is_sound(), arena.has(block)
  claim changes_only(old arena, arena, block), link(arena, block) == next
  claim view(arena, block) == view(old arena, block)
  claim arena.size_of(block) == (old arena).size_of(block)

  arena.store(block + next_dead_field, u64(next))
  proof header_write_is_local(old arena, arena, block)
}
