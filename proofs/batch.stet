// What makes a batch sound, and lemmas about sorting it and cutting it into pieces.

part of batch

// How many times a block is among those that were born after `older`.
internal spec fn copies(blocks: [Freed], block: Address, older: Stamp) -> Int {
  opaque

  claim result >= 0, blocks.size > 0 or result == 0

  blocks.sum(freed => Int(freed.block == block and freed.birth > older))
}

internal spec fn bytes_after(blocks: [Freed], older: Stamp) -> Int {
  blocks.sum(freed => if freed.birth > older { freed.length } else { 0 })
}

// Each block is there once, with its true length and birth.
internal spec fn is_sound(blocks: [Freed], arena: Arena) -> Bool {
  (every block: Address { copies(blocks, block, beginning) <= 1 }) and every freed in blocks {
    freed.length > 0
      and freed.birth > beginning
      and view(arena, freed.block).length == freed.length
      and view(arena, freed.block).birth == freed.birth
      and link(arena, freed.block) == no_address
  }
}

// Whether each block's key is after `older` just if its birth is.
internal spec fn keys_follow_births(
  blocks: [Freed],
  positions: [Size],
  stamps: [Stamp],
  older: Stamp,
) -> Bool {
  opaque
  positions.size == blocks.size and every at, freed in blocks {
    stamps.get(positions[at]) is some(key) and (key > older) == (freed.birth > older)
  }
}

internal spec fn has_same_blocks(row: [Piece], blocks: [Freed], older: Stamp) -> Bool {
  pieces.bytes_after(row, older) == bytes_after(blocks, older) and every block: Address {
    pieces.copies(row, block, older) == copies(blocks, block, older)
  }
}

// Whether the last stamp that's before a birth is among the `span` that start at `at`.
internal spec fn is_born_within(birth: Stamp, stamps: [Stamp], at: Size, span: Int) -> Bool {
  0 < span <= stamps.size - at
    and stamps[at] < birth
    and (at + span == stamps.size or birth <= stamps[at + span])
}

spec fn all_differ(numbers: [Int]) -> Bool {
  every j in 0..numbers.size {
    every i in 0..j { numbers[i] != numbers[j] }
  }
}

spec fn is_rising(numbers: [Int]) -> Bool {
  every j in 0..numbers.size {
    every i in 0..j { numbers[i] < numbers[j] }
  }
}

proof fn rank_is_place(numbers: [Int], sorted: [Int], at: Int) {
  require is_permutation(sorted, numbers), is_rising(sorted), 0 <= at < sorted.size
  claim numbers.count(other => other < sorted[at]) == at
}

// The piece that a block starts out as, given its place in the order.
spec fn single_at(blocks: [Freed], stamps: [Stamp], place: Int) -> Piece {
  opaque
  freed = blocks.get(place % batch_limit) else Freed { block: 0, length: 0, birth: beginning }
  Piece.new(stamps.get(place / batch_limit) else beginning, freed.block, freed.length)
}

spec fn are_singles(singles: [Piece], blocks: [Freed], positions: [Size], stamps: [Stamp]) -> Bool {
  singles.size == blocks.size and positions.size == blocks.size and every at, freed in blocks {
    stamps.get(positions[at]) is some(key)
      and singles[at] == Piece.new(key, freed.block, freed.length)
  }
}

proof fn singles_match(
  singles: [Piece],
  blocks: [Freed],
  positions: [Size],
  stamps: [Stamp],
  older: Stamp,
) {
  require are_singles(singles, blocks, positions, stamps),
    keys_follow_births(blocks, positions, stamps, older)
  claim has_same_blocks(singles, blocks, older)

  prove pieces.bytes_after(singles, older) == bytes_after(blocks, older)
}

proof fn singles_are_sound(
  singles: [Piece],
  blocks: [Freed],
  positions: [Size],
  stamps: [Stamp],
  arena: Arena,
) {
  require are_singles(singles, blocks, positions, stamps),
    keys_follow_births(blocks, positions, stamps, beginning),
    is_sound(blocks, arena)
  claim pieces.is_sound_row(singles, arena)

  singles_match(singles, blocks, positions, stamps, beginning)
}

proof fn sorting_keeps_blocks(
  order: [Int],
  sorted: [Int],
  blocks: [Freed],
  positions: [Size],
  stamps: [Stamp],
  arena: Arena,
) {
  spec singles = sorted.map(place => single_at(blocks, stamps, place))

  require order.size == blocks.size and positions.size == blocks.size and blocks.size <= batch_limit
  require every at, position in positions {
    order[at] == position * batch_limit + at and position < stamps.size
  }

  require is_permutation(sorted, order), is_rising(sorted), is_ascending(stamps)
  require arena.is_sound(),
    is_sound(blocks, arena),
    keys_follow_births(blocks, positions, stamps, beginning)

  claim pieces.is_sound_row(singles, arena), is_in_order(singles)
  claim every older: Stamp {
    if keys_follow_births(blocks, positions, stamps, older) {
      has_same_blocks(singles, blocks, older)
    }
  }

  unsorted = order.map(place => single_at(blocks, stamps, place))
  singles_are_sound(unsorted, blocks, positions, stamps, arena)
  permutation_map(sorted, order, place => single_at(blocks, stamps, place))
  prove every older: Stamp {
    if keys_follow_births(blocks, positions, stamps, older) {
      has_same_blocks(singles, blocks, older)
    }
  } by {
    singles_match(unsorted, blocks, positions, stamps, older)
  }
}

internal proof fn adding_counts(blocks: [Freed], freed: Freed) {
  require freed.birth > beginning, every each in blocks { each.block != freed.block }
  claim every block: Address {
    copies(blocks + [freed], block, beginning)
      == if block == freed.block { 1 } else { copies(blocks, block, beginning) }
  }
}

internal proof fn copies_follow_births(blocks: [Freed], arena: Arena) {
  require is_sound(blocks, arena)
  claim every block: Address {
    if copies(blocks, block, beginning) > 0 {
      any freed in blocks { freed.block == block }
    }
  }

  claim every block: Address {
    every older: Stamp {
      copies(blocks, block, older)
        == if view(arena, block).birth > older { copies(blocks, block, beginning) } else { 0 }
    }
  }
}
