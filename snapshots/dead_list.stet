// The freed blocks that one snapshot holds.
//
// The blocks are threaded through their headers, in runs. A run has the blocks that were first seen
// by the same snapshot, so every snapshot sees either all of a run or none of it. Merging lists and
// adding up their bytes therefore work on whole runs, and a block is only visited to release it.
//
// The order in which blocks are released decides where later ones go, so a caller can notice it.

import sorted { SortedMap }
import ../memory/arena { Arena }
import ../memory/headers { Stamp }
import ./pieces { Piece }

// A short list is in order of key, and may have a run in several pieces, with its front piece last.
// A long one has a single piece for each run.
type Runs = short(List<Piece>) | long(Box<SortedMap<Stamp, Piece>>)

// The most pieces that a short list has.
const short_limit = 128

pub type DeadList { bytes: Size, runs: Runs }

pub fn DeadList.new() -> DeadList { DeadList { bytes: 0, runs: :short([]) } }

pub fn DeadList.is_empty(self) -> Bool { @bytes == 0 }

// Whether the pieces are in order, start and end at real blocks, and add up to the total.
pub fn DeadList.is_sound(self, arena: Arena) -> Bool {
  all = match @runs {
    :short(row) => copy row
    :long(runs) => runs.values()
  }

  all.is_sorted_by(piece => piece.key)
    and all.all(piece => arena.is_in_use(piece.first) and arena.is_in_use(piece.last))
    and all.sum(piece => i128(piece.bytes)) == @bytes
}

// Puts each piece at the front of its run. They have to be in order of key.
pub fn DeadList.add(edit self, edit arena: Arena, added: [Piece]) {
  @bytes += added.sum(piece => piece.bytes)
  match edit @runs {
    :long(runs) => for piece in added { add_to_tree(edit runs, edit arena, piece) }
    :short(row) => {
      merge_rows(edit row, added)
      if row.size <= short_limit { return }
      join_runs(edit row, edit arena)
      if row.size <= short_limit / 2 { return }

      var runs = SortedMap<Stamp, Piece>.new()
      for run in row { _ = runs.put(run.key, run) }
      @runs = :long(Box.of(runs))
    }
  }
}

// Takes over all of another list's blocks.
pub fn DeadList.merge(edit self, edit arena: Arena, take other: DeadList) {
  if other.is_empty() { return }

  // Only the shorter list's runs are moved, so handing a long one down many snapshots is cheap.
  if @is_empty() or other.run_count() > @run_count() { swap(edit self, edit other) }
  match other.runs {
    :short(row) => @add(edit arena, row)
    :long(runs) => @add(edit arena, runs.values())
  }
}

// Returns the bytes that `release_unseen_by` would release.
pub fn DeadList.bytes_unseen_by(self, older: Stamp) -> Size {
  var bytes: Size = 0
  match @runs {
    :long(runs) => for entry in runs.iter().greater_than(older) { bytes += entry.value.bytes }
    :short(row) => {
      // In a long range, most lists have few runs that are older than the range.
      bytes = @bytes
      for piece in row {
        if piece.key > older { break }
        bytes -= piece.bytes
      }
    }
  }

  bytes
}

// Starts to fetch what `bytes_unseen_by` is likely to read. A cache line holds two pieces.
pub fn DeadList.prefetch(self) {
  :short(row) = @runs else return
  for at in 0..10 by 2 { row.prefetch(at) }
}

// Releases the blocks that were born after an older snapshot, starting with the youngest run.
pub fn DeadList.release_unseen_by(edit self, edit arena: Arena, older: Stamp) {
  used_before = arena.used_bytes
  match edit @runs {
    :long(runs) => while runs.last() is some(youngest) and youngest.key > older {
      youngest.value.release(edit arena)
      _ = runs.pop_last()
    }
    :short(row) => {
      kept = row.count(piece => piece.key <= older)
      pieces.release_all(row[kept..], edit arena)
      row.truncate(kept)
    }
  }

  @bytes -= used_before - arena.used_bytes
}

fn DeadList.run_count(self) -> Size {
  match @runs {
    :long(runs) => runs.size
    :short(row) => {
      var count = row.size
      for at in 1..row.size { count -= Int(row[at].key == row[at - 1].key) }
      count
    }
  }
}

fn add_to_tree(edit runs: SortedMap<Stamp, Piece>, edit arena: Arena, piece: Piece) {
  if edit runs.get(piece.key) is some(run) {
    run.prepend(edit arena, piece)
  } else {
    _ = runs.put(piece.key, piece)
  }
}

// Where keys are equal, the added pieces go last.
fn merge_rows(edit row: List<Piece>, added: [Piece]) {
  var unmoved = row.size
  row.reserve_exact(added.size)
  row.extend(added)
  if unmoved == 0 { return }
  for at, piece in reverse added {
    while unmoved > 0 and row[unmoved - 1].key > piece.key {
      row[unmoved + at] = row[unmoved - 1]
      unmoved -= 1
    }

    row[unmoved + at] = piece
  }
}

// Makes each run a single piece.
fn join_runs(edit row: List<Piece>, edit arena: Arena) {
  var last = 0
  for at in 1..row.size {
    piece = row[at]
    if piece.key == row[last].key {
      row[last].prepend(edit arena, piece)
    } else {
      last += 1
      row[last] = piece
    }
  }

  row.truncate(last + 1)
}
