// Lemmas about rows of pieces.

part of pieces

internal proof fn piece_stays_sound(piece: Piece, before: Arena, after: Arena) {
  require piece.is_sound(before)
  require every block: Address {
    piece.copies(block, beginning) == 0 or is_untouched(before, after, block)
  }

  claim piece.is_sound(after)

  prove every block in piece.blocks { is_untouched(before, after, block) }

  sum_same(piece.blocks, block => view(before, block).length, block => view(after, block).length)
}

// A row only depends on its own blocks.
internal proof fn row_stays_sound(row: [Piece], before: Arena, after: Arena) {
  require is_sound_row(row, before)
  require every block: Address {
    copies(row, block, beginning) == 0 or is_untouched(before, after, block)
  }

  claim is_sound_row(row, after)

  prove every at in 0..row.size { row[at].is_sound(after) } by {
    piece_stays_sound(row[at], before, after)
  }
}

internal proof fn row_splits(row: [Piece], at: Int, arena: Arena) {
  require 0 <= at <= row.size, is_sound_row(row, arena)
  claim is_sound_row(row[..at], arena),
    is_sound_row(row[at..], arena),
    is_union(row, row[..at], row[at..])
}

// Releasing a row from its end leaves the next piece sound.
internal proof fn next_piece_is_sound(row: [Piece], at: Int, before: Arena, after: Arena) {
  require 0 <= at < row.size, is_sound_row(row, before), was_released(row[at + 1..], before, after)
  claim row[at].is_sound(after)

  row_stays_sound(row[..at + 1], before, after)
}

internal proof fn releases_add_up(
  row: [Piece],
  at: Int,
  before: Arena,
  between: Arena,
  after: Arena,
) {
  require 0 <= at < row.size,
    was_released(row[at + 1..], before, between),
    was_released([row[at]], between, after)
  claim was_released(row[at..], before, after)
}

// While a row is added a piece at a time, the next piece can always be added.
internal proof fn next_can_be_added(
  sum: [Piece],
  row: [Piece],
  added: [Piece],
  at: Int,
  before: Arena,
  after: Arena,
) {
  require 0 <= at < added.size,
    can_add(row, added, before),
    was_added(sum, row, added[..at], before, after)
  claim can_add(sum, [added[at]], after), is_union(added[..at + 1], added[..at], [added[at]])

  row_stays_sound([added[at]], before, after)
}

internal proof fn reordering_adds(sum: [Piece], row: [Piece], added: [Piece], arena: Arena) {
  require can_add(row, added, arena), is_permutation(sum, row + added)
  claim was_added(sum, row, added, arena, arena)
}

internal proof fn prepending_adds(
  sum: [Piece],
  row: [Piece],
  front: Piece,
  at: Int,
  before: Arena,
  after: Arena,
) {
  require 0 <= at < row.size, sum.size == row.size, can_add(row, [front], before)
  require sum == row.with_item_at(at, sum[at]),
    was_prepended(sum[at], row[at], front, before, after)
  claim was_added(sum, row, [front], before, after)

  row_stays_sound(row, before, after)

  prove is_union(sum, row, [front])
}
