// The blocks that were freed most recently, on their way to the newest snapshot's dead list.
//
// Finding a block's run takes a binary search, whose steps each wait for the last. Those of a batch
// go side by side instead. That also keeps `free` so short that the processor can wait for the
// headers of several calls at once.

import ./arena { Address, Arena, no_address }
import ./headers { Stamp, beginning, is_ascending, link, only_relinks, view }
import ./pieces { Piece, is_in_order, was_added }

part proofs/batch

internal const batch_limit = 64

// Each link that's followed is a wait for memory, so a run starts out in short pieces, which can be
// followed side by side.
const blocks_per_piece = 8

internal data Freed { block: Address, length: Size, birth: Stamp }

internal type Batch {
  pub readonly blocks: List<Freed> = [],
  pub readonly pieces: List<Piece> = [],  // What `cut_into_pieces` last made.
} where blocks.size <= batch_limit

internal fn Batch.new() -> Batch { Batch {} }

internal fn Batch.is_full(self) -> Bool { @blocks.size == batch_limit }
internal fn Batch.add(edit self, freed: Freed) { @blocks.push(freed) }

internal fn Batch.bytes_unseen_by(self, older: Stamp) -> Size {
  claim result == bytes_after(@blocks, older)

  @blocks.sum(freed => freed.length * Int(freed.birth > older))
}

// For each block, finds the last stamp that's earlier than its birth. The stamps have to be in
// order, and to start with one that's earlier than every birth.
internal fn Batch.find_births(self, stamps: [Stamp]) -> [Size; batch_limit] {
  proved require is_ascending(stamps),
    stamps.size > 0 and every freed in @blocks { stamps[0] < freed.birth }
  claim every at, freed in @blocks { is_born_within(freed.birth, stamps, result[at], 1) }

  var found: [Size; batch_limit] = [0; batch_limit], span = stamps.size
  while span > 1 {
    half = span / 2
    for at, freed in @blocks {
      found[at] += half * Int(stamps[found[at] + half] < freed.birth)
    }

    span -= half
  }

  found
}

// Empties the batch into `pieces`, in order of key. Each block's key is the stamp at its position.
internal fn Batch.cut_into_pieces(
  edit self,
  edit arena: Arena,
  positions: [Size],
  stamps: [Stamp],
) {
  require positions.size == @blocks.size
  proved require arena.is_sound(), is_sound(@blocks, arena), is_ascending(stamps)
  proved require keys_follow_births(@blocks, positions, stamps, beginning)
  claim @blocks.is_empty(), pieces.is_sound_row(@pieces, arena), is_in_order(@pieces)
  claim every older: Stamp {
    if keys_follow_births(old @blocks, positions, stamps, older) {
      has_same_blocks(@pieces, old @blocks, older)
    }
  }

  claim only_relinks(old arena, arena)
  claim every block: Address {
    copies(old @blocks, block, beginning) > 0 or link(arena, block) == link(old arena, block)
  }

  // Blocks with the same key stay in the order that they were freed in.
  var order = [0; batch_limit], room = 0
  for at, position in positions { order[at] = position * batch_limit + at }

  sorted = sorted_by_rank(order[..positions.size])
  spec singles = sorted[..positions.size].map(place => single_at(@blocks, stamps, place))
  proof {
    sorting_keeps_blocks(
      order[..positions.size],
      sorted[..positions.size],
      @blocks,
      positions,
      stamps,
      arena,
    )
  }

  @pieces.clear()
  for _at, place in sorted[..positions.size] {
    invariant was_added(@pieces, [], singles[.._at], old arena, arena), is_in_order(@pieces)
    invariant every piece in @pieces { _at > 0 and piece.key <= singles[_at - 1].key }

    spec (made, between) = (@pieces, arena)
    proof pieces.next_can_be_added(made, [], singles, _at, old arena, arena)
    Freed { block, length, .. } = @blocks[place % batch_limit]
    single = Piece.new(stamps[place / batch_limit], block, length)
    prove single == singles[_at]
    if room > 0 and @pieces[@pieces.size - 1].key == single.key {
      @pieces[@pieces.size - 1].prepend(edit arena, single)
      proof pieces.prepending_adds(@pieces, made, single, made.size - 1, between, arena)
      room -= 1
    } else {
      @pieces.push(single)
      proof pieces.reordering_adds(@pieces, made, [single], arena)
      room = blocks_per_piece - 1
    }
  }

  prove singles[..positions.size] == singles
  @blocks.clear()
}

// Sorts numbers that all differ, by counting the smaller ones. For so few, that's faster than a
// sort whose branches can't be predicted.
simd fn sorted_by_rank(numbers: [Int]) -> [Int; batch_limit] {
  require numbers.size <= batch_limit
  proved require all_differ(numbers)
  claim is_permutation(result[..numbers.size], numbers), is_rising(result[..numbers.size])

  spec wanted = numbers.sorted()
  var sorted = [0; batch_limit]
  for _at, number in numbers {
    invariant every place, each in wanted {
      if numbers[.._at].has(each) { sorted[place] == each }
    }

    var rank = 0
    for other in numbers { rank += Int(other < number) }
    prove rank == numbers.count(other => other < number), wanted.has(number)
    proof rank_is_place(numbers, wanted, wanted.find(number) else 0)
    sorted[rank] = number
  }

  prove sorted[..numbers.size] == wanted
  sorted
}
