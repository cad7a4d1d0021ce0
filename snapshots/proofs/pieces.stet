// Lemmas about rows of pieces.

part of pieces

// A piece's blocks are among its row's.
pub proof fn piece_is_counted(row: [Piece], at: Int) {
  require 0 <= at < row.size
  claim every block: Address {
    row[at].copies(block, beginning) <= copies(row, block, beginning)
  }
}

pub proof fn piece_stays_sound(piece: Piece, before: Arena, after: Arena) {
  require piece.is_sound(before)
  require every block: Address {
    piece.copies(block, beginning) == 0 or is_untouched(before, after, block)
  }

  claim piece.is_sound(after)

  unfold piece.is_sound(before)
  prove every block in piece.blocks { is_untouched(before, after, block) } by {
    prove piece.copies(block, beginning) > 0
  }

  sum_same(piece.blocks, block => view(before, block).length, block => view(after, block).length)
  unfold piece.is_sound(after)
}

// A row only depends on its own blocks.
pub proof fn row_stays_sound(row: [Piece], before: Arena, after: Arena) {
  require is_sound_row(row, before)
  require every block: Address {
    copies(row, block, beginning) == 0 or is_untouched(before, after, block)
  }

  claim is_sound_row(row, after)

  prove every at in 0..row.size { row[at].is_sound(after) } by {
    piece_is_counted(row, at)
    piece_stays_sound(row[at], before, after)
  }
}

pub proof fn rows_add_up(first: [Piece], second: [Piece]) {
  claim every older: Stamp {
    bytes_after(first + second, older) == bytes_after(first, older) + bytes_after(second, older)
  }

  claim every block: Address {
    every older: Stamp {
      copies(first + second, block, older)
        == copies(first, block, older) + copies(second, block, older)
    }
  }
}

pub proof fn row_splits(row: [Piece], at: Int, arena: Arena) {
  require 0 <= at <= row.size, is_sound_row(row, arena)
  claim is_sound_row(row[..at], arena),
    is_sound_row(row[at..], arena),
    is_union(row, row[..at], row[at..])

  rows_add_up(row[..at], row[at..])
  prove row == row[..at] + row[at..]
}

// Releasing a row from its end leaves the next piece sound.
proof fn next_piece_is_sound(row: [Piece], at: Int, before: Arena, after: Arena) {
  require 0 <= at < row.size, is_sound_row(row, before), was_released(row[at + 1..], before, after)
  claim row[at].is_sound(after)

  row_splits(row, at + 1, before)
  row_stays_sound(row[..at + 1], before, after)
}

proof fn releases_add_up(row: [Piece], at: Int, before: Arena, between: Arena, after: Arena) {
  require 0 <= at < row.size,
    was_released(row[at + 1..], before, between),
    was_released([row[at]], between, after)
  claim was_released(row[at..], before, after)

  rows_add_up([row[at]], row[at + 1..])
  prove row[at..] == [row[at]] + row[at + 1..]
}
