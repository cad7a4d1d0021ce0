// What makes a piece or a row of them sound, and the lemmas that keep it so.

part of pieces

// The links lead through the piece's blocks, and its bytes are theirs.
internal spec fn Piece.is_sound(self, arena: Arena) -> Bool {
  opaque

  claim if result { @key > beginning and @bytes > 0 }

  @key > beginning
    and @bytes > 0
    and @blocks.size > 0
    and @blocks[0] == @first
    and @blocks[@blocks.size - 1] == @last
    and @bytes == @blocks.sum(block => view(arena, block).length)
    and (every block in @blocks { block != no_address and view(arena, block).length > 0 })
    and (every j in 0..@blocks.size {
      every i in 0..j { @blocks[i] != @blocks[j] }
    })
    and (every at in 1..@blocks.size { link(arena, @blocks[at - 1]) == @blocks[at] })
    and link(arena, @last) == no_address
}

internal spec fn Piece.copies(self, block: Address, older: Stamp) -> Int {
  opaque

  claim 0 <= result <= 1, @key > older or result == 0

  if @key > older and @blocks.has(block) { 1 } else { 0 }
}

// How many of the pieces with a key after `older` have the block.
internal spec fn copies(row: [Piece], block: Address, older: Stamp) -> Int {
  claim result >= 0

  row.sum(piece => piece.copies(block, older))
}

internal spec fn bytes_after(row: [Piece], older: Stamp) -> Int {
  row.sum(piece => if piece.key > older { piece.bytes } else { 0 })
}

internal spec fn is_sound_row(row: [Piece], arena: Arena) -> Bool {
  (every piece in row { piece.is_sound(arena) })
    and every block: Address { copies(row, block, beginning) <= 1 }
}

// Whether a row has just the blocks of two others, under the same keys.
internal spec fn is_union(row: [Piece], first: [Piece], second: [Piece]) -> Bool {
  (every older: Stamp {
    bytes_after(row, older) == bytes_after(first, older) + bytes_after(second, older)
  })
    and every block: Address {
      every older: Stamp {
        copies(row, block, older) == copies(first, block, older) + copies(second, block, older)
      }
    }
}

// Whether the row's blocks have been released, and no other has been touched.
internal spec fn was_released(row: [Piece], before: Arena, after: Arena) -> Bool {
  after.is_sound()
    and after.used_bytes == before.used_bytes - bytes_after(row, beginning)
    and every block: Address {
      if copies(row, block, beginning) > 0 {
        view(after, block) == View {}
      } else {
        is_untouched(before, after, block)
      }
    }
}

internal spec fn is_in_order(row: [Piece]) -> Bool {
  every j in 0..row.size {
    every i in 0..j { row[i].key <= row[j].key }
  }
}

// Whether two rows are sound, and have no block in common.
internal spec fn can_add(row: [Piece], added: [Piece], arena: Arena) -> Bool {
  arena.is_sound()
    and is_sound_row(row, arena)
    and is_sound_row(added, arena)
    and every block: Address {
      copies(row, block, beginning) + copies(added, block, beginning) <= 1
    }
}

// Whether `sum` has the blocks of both rows, and only those blocks' links have changed.
internal spec fn was_added(
  sum: [Piece],
  row: [Piece],
  added: [Piece],
  before: Arena,
  after: Arena,
) -> Bool {
  is_sound_row(sum, after)
    and is_union(sum, row, added)
    and only_relinks(before, after)
    and every block: Address {
      copies(sum, block, beginning) > 0 or link(after, block) == link(before, block)
    }
}

internal spec fn was_prepended(
  joined: Piece,
  back: Piece,
  front: Piece,
  before: Arena,
  after: Arena,
) -> Bool {
  joined.is_sound(after)
    and joined.key == back.key
    and joined.key == front.key
    and joined.bytes == back.bytes + front.bytes
    and only_relinks(before, after)
    and (every block: Address {
      front.copies(block, beginning) > 0 or link(after, block) == link(before, block)
    })
    and every block: Address {
      every older: Stamp {
        joined.copies(block, older) == back.copies(block, older) + front.copies(block, older)
      }
    }
}

internal proof fn piece_stays_sound(piece: Piece, before: Arena, after: Arena) {
  require piece.is_sound(before)
  require every block: Address {
    piece.copies(block, beginning) == 0 or is_untouched(before, after, block)
  }

  claim piece.is_sound(after)

  sum_same(piece.blocks, block => view(before, block).length, block => view(after, block).length)
}

// A row only depends on its own blocks.
internal proof fn row_stays_sound(row: [Piece], before: Arena, after: Arena) {
  require is_sound_row(row, before)
  require every block: Address {
    copies(row, block, beginning) == 0 or is_untouched(before, after, block)
  }

  claim is_sound_row(row, after)

  prove every at in 0..row.size { row[at].is_sound(after) } by {
    piece_stays_sound(row[at], before, after)
  }
}

internal proof fn row_splits(row: [Piece], at: Int, arena: Arena) {
  require 0 <= at <= row.size, is_sound_row(row, arena)
  claim is_sound_row(row[..at], arena),
    is_sound_row(row[at..], arena),
    is_union(row, row[..at], row[at..])
}

// Releasing a row from its end leaves the next piece sound.
internal proof fn next_piece_is_sound(row: [Piece], at: Int, before: Arena, after: Arena) {
  require 0 <= at < row.size, is_sound_row(row, before), was_released(row[at + 1..], before, after)
  claim row[at].is_sound(after)

  row_stays_sound(row[..at + 1], before, after)
}

internal proof fn releases_add_up(
  row: [Piece],
  at: Int,
  before: Arena,
  between: Arena,
  after: Arena,
) {
  require 0 <= at < row.size,
    was_released(row[at + 1..], before, between),
    was_released([row[at]], between, after)
  claim was_released(row[at..], before, after)
}

// While a row is added a piece at a time, the next piece can always be added.
internal proof fn next_can_be_added(
  sum: [Piece],
  row: [Piece],
  added: [Piece],
  at: Int,
  before: Arena,
  after: Arena,
) {
  require 0 <= at < added.size,
    can_add(row, added, before),
    was_added(sum, row, added[..at], before, after)
  claim can_add(sum, [added[at]], after), is_union(added[..at + 1], added[..at], [added[at]])

  row_stays_sound([added[at]], before, after)
}

internal proof fn reordering_adds(sum: [Piece], row: [Piece], added: [Piece], arena: Arena) {
  require can_add(row, added, arena), is_permutation(sum, row + added)
  claim was_added(sum, row, added, arena, arena)
}

internal proof fn prepending_adds(
  sum: [Piece],
  row: [Piece],
  front: Piece,
  at: Int,
  before: Arena,
  after: Arena,
) {
  require 0 <= at < row.size, sum.size == row.size, can_add(row, [front], before)
  require sum == row.with_item_at(at, sum[at]),
    was_prepended(sum[at], row[at], front, before, after)
  claim was_added(sum, row, [front], before, after)

  row_stays_sound(row, before, after)

  prove is_union(sum, row, [front])
}
