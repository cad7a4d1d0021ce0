// The layout of a block, which is the body of one of the arena's chunks.
//
//     | birth | death | next dead block | contents ... |

import ./arena { Address, Arena, no_address, word_size }

// A reading of the heap's clock. Each birth, death and snapshot has its own, so there are no ties.
pub type Stamp = distinct u64

// This is earlier than any stamp that the clock gives out.
pub const beginning = Stamp(0)

// The death stamp of a block that hasn't been freed. It's later than every snapshot.
pub const not_yet = Stamp(u64.max_value())

const birth_field = 0
const death_field = word_size
const next_dead_field = 2 * word_size
pub const header_size = 3 * word_size

pub fn initialize(edit arena: Arena, block: Address, born: Stamp) {
  arena.store(block + birth_field, u64(born))
  set_death(edit arena, block, not_yet)
  set_next_dead(edit arena, block, no_address)
}

pub fn birth(arena: Arena, block: Address) -> Stamp { Stamp(arena.load(block + birth_field)) }
pub fn death(arena: Arena, block: Address) -> Stamp { Stamp(arena.load(block + death_field)) }

pub fn set_death(edit arena: Arena, block: Address, died: Stamp) {
  arena.store(block + death_field, u64(died))
}

pub fn next_dead(arena: Arena, block: Address) -> Address {
  Address(arena.load(block + next_dead_field))
}

pub fn set_next_dead(edit arena: Arena, block: Address, next: Address) {
  arena.store(block + next_dead_field, u64(next))
}
