// The freed blocks that one snapshot holds.
//
// The blocks are threaded through their headers, in runs. A run has the blocks that were first seen
// by the same snapshot, so every snapshot sees either all of a run or none of it. Merging lists and
// adding up their bytes therefore work on whole runs, and a block is only visited to release it.
//
// The order in which blocks are released decides where later ones go, so a caller can notice it.

import sorted { SortedMap }
import ./arena { Address, Arena }
import ./headers { Stamp, View, beginning, is_untouched, link, only_relinks, view }
import ./pieces {
  Piece, bytes_after, can_add, copies, is_in_order, is_sound_row, was_added, was_released,
}

part proofs/dead_list

// A variant for just the lists that aren't long would add 8 bytes to each snapshot's record, so the
// three cases stand side by side.
type Runs =
  // This needs no allocation. The room of millions of small ones can become real memory again after
  // they're freed.
  | lone(Piece)
  // The pieces are in order of key. A run may be in several, with its front piece last.
  | short(List<Piece>)
  // Each run is a single piece.
  | long(Box<SortedMap<Stamp, Piece>>)

// The most pieces that a short list has.
const short_limit = 128

const pieces_per_cache_line = 2

// A prediction reads a short list only up to the first piece that its range would release. In a
// long range that's usually one of the first few, and fetching twice this many was slower.
const pieces_prefetched = 10

internal type DeadList { bytes: Size, runs: Runs }

internal fn DeadList.new() -> DeadList {
  claim every arena: Arena { result.is_sound(arena) }
  claim every block: Address {
    every older: Stamp { result.copies(block, older) == 0 }
  }

  DeadList { bytes: 0, runs: :short([]) }
}

internal fn DeadList.is_empty(self) -> Bool { @bytes == 0 }

// Puts each piece at the front of its run. They have to be in order of key.
internal fn DeadList.add(edit self, edit arena: Arena, added: [Piece]) {
  proved require arena.is_sound(), @is_sound(arena), is_sound_row(added, arena), is_in_order(added)
  proved require every block: Address {
    @copies(block, beginning) + copies(added, block, beginning) <= 1
  }

  claim @has_gained(old self, added, old arena, arena)

  proof unfold @is_sound(arena)
  prove added.sum(piece => piece.bytes) == bytes_after(added, beginning)
  @bytes += added.sum(piece => piece.bytes)
  @runs.add(edit arena, added)
}

inline fn Runs.add(edit self, edit arena: Arena, added: [Piece]) {
  proved require can_add(@row(), added, arena), @is_ordered(), is_in_order(added)
  claim was_added(@row(), (old self).row(), added, old arena, arena), @is_ordered()

  spec before = @row()
  match edit self {
    :short(row) if row.is_empty() and added.size == 1 => self = :lone(added[0])
    :lone(piece) => self = runs_of([piece], added, edit arena)
    :short(row) => self = runs_of(replace(edit row, []), added, edit arena)
    :long(runs) => for _at, piece in added {
      invariant is_keyed(runs), was_added(row_of(runs), before, added[.._at], old arena, arena)

      proof pieces.next_can_be_added(row_of(runs), before, added, _at, old arena, arena)
      add_to_tree(edit runs, edit arena, piece)
    }
  }
}

// Merges two rows into a short list, or into a long one if they have too many runs for that.
inline fn runs_of(take row: List<Piece>, added: [Piece], edit arena: Arena) -> Runs {
  proved require can_add(row, added, arena), is_in_order(row), is_in_order(added)
  claim was_added(result.row(), old row, added, old arena, arena), result.is_ordered()

  merge_rows(edit row, added)
  proof pieces.reordering_adds(row, old row, added, arena)
  if row.size <= short_limit { return :short(row) }
  join_runs(edit row, edit arena)
  if row.size <= short_limit / 2 { :short(row) } else { :long(Box.of(tree_of(row))) }
}

// Takes over the blocks of a dropped snapshot's list that `stamp` sees, and releases the rest.
internal inline fn DeadList.inherit(
  edit self,
  edit arena: Arena,
  take dead: DeadList,
  stamp: Stamp,
) {
  proved require arena.is_sound(), @is_sound(arena), dead.is_sound(arena)
  proved require every block: Address {
    @copies(block, beginning) + dead.copies(block, beginning) <= 1
  }

  claim @has_inherited(old self, old dead, stamp, old arena, arena)

  proof later_runs_have_fewer(dead, beginning, stamp)
  dead.release_unseen_by(edit arena, stamp)
  proof list_stays_sound(self, old arena, arena)
  @merge(edit arena, dead)
}

// Takes over all of another list's blocks.
internal fn DeadList.merge(edit self, edit arena: Arena, take other: DeadList) {
  proved require arena.is_sound(), @is_sound(arena), other.is_sound(arena)
  proved require every block: Address {
    @copies(block, beginning) + other.copies(block, beginning) <= 1
  }

  claim @is_sound(arena), relinks_within(self, old arena, arena)
  claim every block: Address {
    every older: Stamp {
      @copies(block, older) == (old self).copies(block, older) + (old other).copies(block, older)
    }
  }

  if other.is_empty() { return }

  // Only the shorter list's runs are moved, so handing a long one down many snapshots is cheap.
  if @is_empty() or other.run_count() > @run_count() { swap(edit self, edit other) }
  match other.runs {
    :lone(piece) => @add(edit arena, [piece])
    :short(row) => @add(edit arena, row)
    :long(runs) => {
      proof tree_is_in_order(runs)
      @add(edit arena, runs.values())
    }
  }
}

// Returns the bytes that `release_unseen_by` would release.
internal fn DeadList.bytes_unseen_by(self, older: Stamp) -> Size {
  proved require @adds_up()
  claim result == @bytes_after(older)

  match @runs {
    :lone(piece) => if piece.key > older { piece.bytes } else { 0 }
    :short(row) => {
      // In a long range, most lists have few runs that are older than the range.
      var bytes = @bytes
      for _at, piece in row {
        invariant bytes == @bytes - row[.._at].sum(each => each.bytes),
          bytes_after(row[.._at], older) == 0

        if piece.key > older { break }
        bytes -= piece.bytes
      }

      bytes
    }
    :long(runs) => {
      proof later_entries_add_up(runs, older)
      var bytes: Size = 0
      for entry in runs.iter().greater_than(older) {
        invariant bytes + _rest.entries().sum(each => each.value.bytes)
          == bytes_after(row_of(runs), older)

        bytes += entry.value.bytes
      }

      bytes
    }
  }
}

// Adds the first block of each piece whose key is after `older` and no later than `youngest`. A
// long list stops short once there are over `limit`. Returns the key to go on from, or else
// `beginning`.
internal inline fn DeadList.list_runs(
  self,
  youngest: Stamp,
  older: Stamp,
  edit firsts: List<Address>,
  limit: Int,
) -> Stamp {
  match @runs {
    :lone(piece) => {
      if piece.key <= older { return piece.key }
      if piece.key <= youngest { firsts.push(piece.first) }
    }
    :short(row) => for piece in reverse row {
      if piece.key <= older { return piece.key }
      if piece.key <= youngest { firsts.push(piece.first) }
    }
    :long(runs) => for entry in runs.iter().at_most(youngest).descending() {
      if entry.key <= older or firsts.size > limit { return entry.key }
      firsts.push(entry.value.first)
    }
  }

  beginning
}

// Starts to fetch what `bytes_unseen_by` is likely to read. A lone piece is in the list's own
// record, and a tree can't be fetched without waiting for its nodes.
internal fn DeadList.prefetch(self) {
  :short(row) = @runs else return
  for at in 0..pieces_prefetched by pieces_per_cache_line { row.prefetch(at) }
}

// Releases the blocks that were born after an older snapshot, starting with the youngest run.
internal fn DeadList.release_unseen_by(edit self, edit arena: Arena, older: Stamp) {
  proved require arena.is_sound(), @is_sound(arena)
  claim arena.is_sound(), @is_sound(arena)
  claim arena.used_bytes == old arena.used_bytes - (old self).bytes_after(older)
  claim every block: Address {
    if (old self).copies(block, older) > 0 {
      view(arena, block) == View {}
    } else {
      is_untouched(old arena, arena, block)
    }
  }

  claim every block: Address {
    every stamp: Stamp {
      @copies(block, stamp)
        == if (old self).copies(block, older) > 0 { 0 } else { (old self).copies(block, stamp) }
    }
  }

  spec before = @row()
  used_before = arena.used_bytes
  @runs.release_unseen_by(edit arena, older)
  proof cut_is_by_key(before, @row().size, older, old arena)
  proof pieces.row_stays_sound(@row(), old arena, arena)
  @bytes -= used_before - arena.used_bytes
}

inline fn Runs.release_unseen_by(edit self, edit arena: Arena, older: Stamp) {
  spec before = (old self).row()
  proved require arena.is_sound(), is_sound_row(@row(), arena), @is_ordered()
  claim @is_ordered(), @row().size <= before.size, @row() == before[..@row().size]
  claim every at, piece in before { (piece.key > older) == (at >= @row().size) }
  claim was_released(before[@row().size..], old arena, arena)

  match edit self {
    :lone(piece) => if piece.key > older {
      piece.release(edit arena)
      self = :short([])
    }
    :short(row) => {
      kept = row.count(piece => piece.key <= older)
      proof count_finds_cut(row, older)
      proof pieces.row_splits(row, kept, arena)
      pieces.release_all(row[kept..], edit arena)
      row.truncate(kept)
    }
    :long(runs) => {
      while runs.last() is some(youngest) and youngest.key > older {
        spec kept = runs.entries().size

        invariant is_keyed(runs), kept <= before.size, row_of(runs) == before[..kept]

        spec between = arena
        prove youngest.value == before[kept - 1]
        proof pieces.next_piece_is_sound(before, kept - 1, old arena, arena)
        youngest.value.release(edit arena)
        proof pieces.releases_add_up(before, kept - 1, old arena, between, arena)
        _ = runs.pop_last()
      }
    }
  }
}

fn DeadList.run_count(self) -> Size {
  match @runs {
    :lone(_) => 1
    :short(row) => {
      var count = row.size
      for at in 1..row.size { count -= Int(row[at].key == row[at - 1].key) }
      count
    }
    :long(runs) => runs.size
  }
}

fn tree_of(row: [Piece]) -> SortedMap<Stamp, Piece> {
  proved require has_whole_runs(row)
  claim is_keyed(result), row_of(result) == row

  var runs = SortedMap<Stamp, Piece>.new()
  for _at, run in row {
    invariant is_keyed(runs), row_of(runs) == row[.._at]

    _ = runs.put(run.key, run)
  }

  runs
}

fn add_to_tree(edit runs: SortedMap<Stamp, Piece>, edit arena: Arena, piece: Piece) {
  proved require is_keyed(runs), can_add(row_of(runs), [piece], arena)
  claim is_keyed(runs), was_added(row_of(runs), row_of(old runs), [piece], old arena, arena)

  if edit runs.get(piece.key) is some(run) {
    run.prepend(edit arena, piece)
    proof pieces.prepending_adds(
      row_of(runs),
      row_of(old runs),
      piece,
      sorted.index_of((old runs).entries(), piece.key),
      old arena,
      arena,
    )
  } else {
    _ = runs.put(piece.key, piece)
    proof pieces.reordering_adds(row_of(runs), row_of(old runs), [piece], arena)
  }
}

// Where keys are equal, the added pieces go last.
fn merge_rows(edit row: List<Piece>, added: [Piece]) {
  proved require is_in_order(row), is_in_order(added)
  claim is_in_order(row), is_permutation(row, old row + added)

  proof merging_keeps_pieces(row, added)
  var unmoved = row.size
  row.reserve_exact(added.size)
  row.extend(added)
  if unmoved == 0 { return }
  for at, piece in reverse added {
    while unmoved > 0 and row[unmoved - 1].key > piece.key {
      invariant is_merged_from(row, old row, added, unmoved, at + 1)

      row[unmoved + at] = row[unmoved - 1]
      unmoved -= 1
    }

    row[unmoved + at] = piece
  }

  prove row == merged(old row, added)
}

// Makes each run a single piece.
fn join_runs(edit row: List<Piece>, edit arena: Arena) {
  proved require arena.is_sound(), is_sound_row(row, arena), is_in_order(row), row.size > 0
  claim has_whole_runs(row), was_added(row, [], old row, old arena, arena)

  var last = 0
  for at in 1..row.size {
    invariant 0 <= last < at, row.size == old row.size, row[at..] == (old row)[at..]
    invariant has_whole_runs(row[..last + 1]), row[last].key == (old row)[at - 1].key

    spec (joined, between) = (row[..last + 1], arena)
    proof pieces.next_can_be_added(joined, [], old row, at, old arena, arena)
    piece = row[at]
    prove piece == (old row)[at]
    if piece.key == row[last].key {
      row[last].prepend(edit arena, piece)
      proof pieces.prepending_adds(row[..last + 1], joined, piece, last, between, arena)
    } else {
      last += 1
      row[last] = piece
      proof pieces.reordering_adds(row[..last + 1], joined, [piece], arena)
    }
  }

  row.truncate(last + 1)
}
