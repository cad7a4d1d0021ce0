// The blocks that were freed most recently, on their way to the newest snapshot's dead list.
//
// Finding a block's run takes a binary search, whose steps each wait for the last. Those of a batch
// go side by side instead. That also keeps `free` so short that the processor can wait for the
// headers of several calls at once.

import ../memory/arena { Address, Arena }
import ../memory/headers { Stamp }
import ./pieces { Piece }

const batch_limit = 64

// Each link that's followed is a wait for memory, so a run starts out in short pieces, which can be
// followed side by side.
const blocks_per_piece = 8

pub data Freed { block: Address, length: Size, birth: Stamp }

pub type Batch {
  pub readonly blocks: List<Freed> = [],
  pub readonly pieces: List<Piece> = [],  // What `cut_into_pieces` last made.
} where blocks.size <= batch_limit

pub fn Batch.new() -> Batch { Batch {} }

pub fn Batch.is_full(self) -> Bool { @blocks.size == batch_limit }
pub fn Batch.add(edit self, freed: Freed) { @blocks.push(freed) }

pub fn Batch.bytes_unseen_by(self, older: Stamp) -> Size {
  @blocks.sum(freed => freed.length * Int(freed.birth > older))
}

// For each block, finds the last stamp that's earlier than its birth. The stamps have to be in
// order, and to start with one that's earlier than every birth.
pub fn Batch.find_births(self, stamps: [Stamp]) -> [Size; batch_limit] {
  var found: [Size; batch_limit] = [0; batch_limit], span = stamps.size
  while span > 1 {
    half = span / 2
    for at, freed in @blocks {
      found[at] += half * Int(stamps[found[at] + half] < freed.birth)
    }

    span -= half
  }

  found
}

// Empties the batch into `pieces`, in order of key. Each block's key is the stamp at its position.
pub fn Batch.cut_into_pieces(edit self, edit arena: Arena, positions: [Size], stamps: [Stamp]) {
  require positions.size == @blocks.size

  // Blocks with the same key stay in the order that they were freed in.
  var order = [0; batch_limit], room = 0
  for at, position in positions { order[at] = position * batch_limit + at }
  @pieces.clear()
  for place in sorted_by_rank(order[..positions.size])[..positions.size] {
    Freed { block, length, .. } = @blocks[place % batch_limit]
    single = Piece.new(stamps[place / batch_limit], block, length)
    if room > 0 and @pieces[@pieces.size - 1].key == single.key {
      @pieces[@pieces.size - 1].prepend(edit arena, single)
      room -= 1
    } else {
      @pieces.push(single)
      room = blocks_per_piece - 1
    }
  }

  @blocks.clear()
}

// Sorts numbers that all differ, by counting the smaller ones. For so few, that's faster than a
// sort whose branches can't be predicted.
simd fn sorted_by_rank(numbers: [Int]) -> [Int; batch_limit] {
  require numbers.size <= batch_limit

  var sorted = [0; batch_limit]
  for number in numbers {
    var rank = 0
    for other in numbers { rank += Int(other < number) }
    sorted[rank] = number
  }

  sorted
}
