// What makes a dead list sound, and lemmas about its runs.

part of dead_list

spec fn Runs.row(self) -> List<Piece> {
  match self {
    :lone(piece) => [piece]
    :short(row) => row
    :long(runs) => row_of(runs)
  }
}

spec fn Runs.is_ordered(self) -> Bool {
  match self {
    :lone(_) => true
    :short(row) => is_in_order(row) and row.size <= short_limit
    :long(runs) => is_keyed(runs)
  }
}

spec fn DeadList.row(self) -> List<Piece> { @runs.row() }

// Whether nothing has changed but the links of the list's blocks.
internal spec fn relinks_within(list: DeadList, before: Arena, after: Arena) -> Bool {
  only_relinks(before, after) and every block: Address {
    list.copies(block, beginning) > 0 or link(after, block) == link(before, block)
  }
}

// How many times the list has the block, in the runs with a key after `older`.
internal spec fn DeadList.copies(self, block: Address, older: Stamp) -> Int {
  opaque

  claim result >= 0

  copies(@row(), block, older)
}

internal spec fn DeadList.bytes_after(self, older: Stamp) -> Int {
  opaque
  bytes_after(@row(), older)
}

internal spec fn DeadList.is_sound(self, arena: Arena) -> Bool {
  opaque

  claim if result { @adds_up() }

  is_sound_row(@row(), arena) and @runs.is_ordered() and @bytes == bytes_after(@row(), beginning)
}

// The part of being sound that a prediction needs.
internal spec fn DeadList.adds_up(self) -> Bool {
  opaque
  @runs.is_ordered() and @bytes == @row().sum(piece => piece.bytes)
}

// Whether this is `list` with the pieces added.
internal spec fn DeadList.has_gained(
  self,
  list: DeadList,
  added: [Piece],
  before: Arena,
  after: Arena,
) -> Bool {
  @is_sound(after)
    and relinks_within(self, before, after)
    and (every older: Stamp {
      @bytes_after(older) == list.bytes_after(older) + bytes_after(added, older)
    })
    and every block: Address {
      every older: Stamp {
        @copies(block, older) == list.copies(block, older) + copies(added, block, older)
      }
    }
}

// Whether this is `list` with the runs of `dead` that `stamp` sees, and the rest have been
// released.
internal spec fn DeadList.has_inherited(
  self,
  list: DeadList,
  dead: DeadList,
  stamp: Stamp,
  before: Arena,
  after: Arena,
) -> Bool {
  after.is_sound()
    and @is_sound(after)
    and after.used_bytes == before.used_bytes - dead.bytes_after(stamp)
    and (every block: Address {
      view(after, block)
        == if dead.copies(block, stamp) > 0 { View {} } else { view(before, block) }
    })
    and (every block: Address {
      list.copies(block, beginning) + dead.copies(block, beginning) > 0
        or link(after, block) == link(before, block)
    })
    and every block: Address {
      every older: Stamp {
        @copies(block, older)
          == list.copies(block, older)
            + if dead.copies(block, stamp) > 0 { 0 } else { dead.copies(block, older) }
      }
    }
}

internal proof fn list_stays_sound(list: DeadList, before: Arena, after: Arena) {
  require list.is_sound(before)
  require every block: Address {
    list.copies(block, beginning) == 0 or is_untouched(before, after, block)
  }

  claim list.is_sound(after)

  pieces.row_stays_sound(list.row(), before, after)
}

internal proof fn later_runs_have_fewer(list: DeadList, older: Stamp, newer: Stamp) {
  require older <= newer
  claim every block: Address { list.copies(block, newer) <= list.copies(block, older) }
}

spec fn row_of(runs: SortedMap<Stamp, Piece>) -> List<Piece> {
  runs.entries().map(entry => entry.value)
}

spec fn is_keyed(runs: SortedMap<Stamp, Piece>) -> Bool {
  runs.is_valid() and every entry in runs.entries() { entry.key == entry.value.key }
}

proof fn tree_is_in_order(runs: SortedMap<Stamp, Piece>) {
  require is_keyed(runs)
  claim is_in_order(row_of(runs))
}

proof fn later_entries_add_up(runs: SortedMap<Stamp, Piece>, older: Stamp) {
  spec later = sorted.entries_above(runs.entries(), older)

  require is_keyed(runs)

  claim later.sum(entry => entry.value.bytes) == bytes_after(row_of(runs), older)

  kept = sorted.count_up_to(runs.entries(), older)
  prove later == runs.entries()[kept..]
  sorted.ranges_split_at_key(runs.entries(), sorted.WrappedKey { key: older })
}

// A row in order is cut where its keys pass `older`.
proof fn cut_is_by_key(row: [Piece], kept: Int, older: Stamp, arena: Arena) {
  require 0 <= kept <= row.size, is_sound_row(row, arena)
  require every at, piece in row { (piece.key > older) == (at >= kept) }
  claim bytes_after(row[kept..], beginning) == bytes_after(row, older)
  claim every block: Address {
    copies(row[kept..], block, beginning) == copies(row, block, older)
  }

  claim every block: Address {
    every stamp: Stamp {
      copies(row[..kept], block, stamp)
        == if copies(row, block, older) > 0 { 0 } else { copies(row, block, stamp) }
    }
  }

  later_copies_are_fewer(row[..kept])
  later_copies_are_fewer(row[kept..])
  pieces.row_splits(row, kept, arena)
}

proof fn later_copies_are_fewer(row: [Piece]) {
  claim every block: Address {
    every older: Stamp { copies(row, block, older) <= copies(row, block, beginning) }
  }
}

proof fn count_finds_cut(row: [Piece], older: Stamp) {
  require is_in_order(row)
  claim every at, piece in row {
    (piece.key > older) == (at >= row.count(each => each.key <= older))
  }
}

spec fn has_whole_runs(row: [Piece]) -> Bool {
  every j in 0..row.size {
    every i in 0..j { row[i].key < row[j].key }
  }
}

// What `merge_rows` makes.
spec fn merged(row: [Piece], added: [Piece]) -> List<Piece> {
  decreases row.size + added.size

  piece = added.last() else return row
  if row.last() is some(last) and last.key > piece.key {
    merged(row[..row.size - 1], added) + [last]
  } else {
    merged(row, added[..added.size - 1]) + [piece]
  }
}

// All but the first `unmoved` of the row, and the first `unplaced` of those added, are in place.
spec fn is_merged_from(
  now: [Piece],
  row: [Piece],
  added: [Piece],
  unmoved: Int,
  unplaced: Int,
) -> Bool {
  0 <= unmoved <= row.size
    and 0 <= unplaced <= added.size
    and now.size == row.size + added.size
    and now[..unmoved] == row[..unmoved]
    and merged(row[..unmoved], added[..unplaced]) + now[unmoved + unplaced..] == merged(row, added)
}

proof fn merging_keeps_pieces(row: [Piece], added: [Piece]) {
  require is_in_order(row), is_in_order(added)
  decreases row.size + added.size
  claim is_permutation(merged(row, added), row + added), is_in_order(merged(row, added))

  if added.last() is some(piece) {
    if row.last() is some(last) and last.key > piece.key {
      merging_keeps_pieces(row[..row.size - 1], added)
    } else {
      merging_keeps_pieces(row, added[..added.size - 1])
    }
  }
}
