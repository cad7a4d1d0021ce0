// A piece of a dead list: some blocks that are threaded through their headers, and that were all
// first seen by the same snapshot.

import ./arena { Address, Arena, no_address }
import ./headers { Stamp, View, beginning, changes_only, is_untouched, link, only_relinks, view }

part proofs/pieces

// A group is about as much as the fastest cache can keep between fetching and releasing.
const pieces_per_group = 32
const warm_limit = 256

// The key is the oldest snapshot that saw the blocks when they were freed. Dropping that one leaves
// the key good: the snapshots that remain see the blocks only if they're no older than the key.
internal data Piece {
  key: Stamp,
  bytes: Size,
  first: Address,
  last: Address,
  blocks: ProofOnly<List<Address>>,
}

// The links lead through the piece's blocks, and its bytes are theirs.
internal spec fn Piece.is_sound(self, arena: Arena) -> Bool {
  opaque

  claim if result { @key > beginning and @bytes > 0 }

  @key > beginning
    and @bytes > 0
    and @blocks.size > 0
    and @blocks[0] == @first
    and @blocks[@blocks.size - 1] == @last
    and @bytes == @blocks.sum(block => view(arena, block).length)
    and (every block in @blocks { block != no_address and view(arena, block).length > 0 })
    and (every j in 0..@blocks.size {
      every i in 0..j { @blocks[i] != @blocks[j] }
    })
    and (every at in 1..@blocks.size { link(arena, @blocks[at - 1]) == @blocks[at] })
    and link(arena, @last) == no_address
}

internal spec fn Piece.copies(self, block: Address, older: Stamp) -> Int {
  opaque

  claim 0 <= result <= 1, @key > older or result == 0

  if @key > older and @blocks.has(block) { 1 } else { 0 }
}

// How many of the pieces with a key after `older` have the block.
internal spec fn copies(row: [Piece], block: Address, older: Stamp) -> Int {
  claim result >= 0

  row.sum(piece => piece.copies(block, older))
}

internal spec fn bytes_after(row: [Piece], older: Stamp) -> Int {
  row.sum(piece => if piece.key > older { piece.bytes } else { 0 })
}

internal spec fn is_sound_row(row: [Piece], arena: Arena) -> Bool {
  (every piece in row { piece.is_sound(arena) })
    and every block: Address { copies(row, block, beginning) <= 1 }
}

// Whether a row has just the blocks of two others, under the same keys.
internal spec fn is_union(row: [Piece], first: [Piece], second: [Piece]) -> Bool {
  (every older: Stamp {
    bytes_after(row, older) == bytes_after(first, older) + bytes_after(second, older)
  })
    and every block: Address {
      every older: Stamp {
        copies(row, block, older) == copies(first, block, older) + copies(second, block, older)
      }
    }
}

// Whether the row's blocks have been released, and no other has been touched.
internal spec fn was_released(row: [Piece], before: Arena, after: Arena) -> Bool {
  after.is_sound()
    and after.used_bytes == before.used_bytes - bytes_after(row, beginning)
    and every block: Address {
      if copies(row, block, beginning) > 0 {
        view(after, block) == View {}
      } else {
        is_untouched(before, after, block)
      }
    }
}

internal spec fn is_in_order(row: [Piece]) -> Bool {
  every j in 0..row.size {
    every i in 0..j { row[i].key <= row[j].key }
  }
}

// Whether two rows are sound, and have no block in common.
internal spec fn can_add(row: [Piece], added: [Piece], arena: Arena) -> Bool {
  arena.is_sound()
    and is_sound_row(row, arena)
    and is_sound_row(added, arena)
    and every block: Address {
      copies(row, block, beginning) + copies(added, block, beginning) <= 1
    }
}

// Whether `sum` has the blocks of both rows, and only those blocks' links have changed.
internal spec fn was_added(
  sum: [Piece],
  row: [Piece],
  added: [Piece],
  before: Arena,
  after: Arena,
) -> Bool {
  is_sound_row(sum, after)
    and is_union(sum, row, added)
    and only_relinks(before, after)
    and every block: Address {
      copies(sum, block, beginning) > 0 or link(after, block) == link(before, block)
    }
}

internal spec fn was_prepended(
  joined: Piece,
  back: Piece,
  front: Piece,
  before: Arena,
  after: Arena,
) -> Bool {
  joined.is_sound(after)
    and joined.key == back.key
    and joined.key == front.key
    and joined.bytes == back.bytes + front.bytes
    and only_relinks(before, after)
    and (every block: Address {
      front.copies(block, beginning) > 0 or link(after, block) == link(before, block)
    })
    and every block: Address {
      every older: Stamp {
        joined.copies(block, older) == back.copies(block, older) + front.copies(block, older)
      }
    }
}

// A piece of a single block.
internal fn Piece.new(key: Stamp, block: Address, length: Size) -> Piece {
  Piece { key, bytes: length, first: block, last: block, blocks: proof_only([block]) }
}

// Puts another piece's blocks ahead of this one's.
internal fn Piece.prepend(edit self, edit arena: Arena, front: Piece) {
  proved require arena.is_sound(), @is_sound(arena), front.is_sound(arena), front.key == @key
  proved require every block: Address {
    @copies(block, beginning) + front.copies(block, beginning) <= 1
  }

  claim was_prepended(self, old self, front, old arena, arena)

  prove every block in front.blocks { not @blocks.has(block) }

  headers.set_next_dead(edit arena, front.last, @first)
  @first = front.first
  @bytes += front.bytes
  @blocks = proof_only(front.blocks + @blocks)
  proof sum_same(
    @blocks,
    block => view(old arena, block).length,
    block => view(arena, block).length,
  )
  prove every at in 1..@blocks.size { link(arena, @blocks[at - 1]) == @blocks[at] }
}

internal fn Piece.release(self, edit arena: Arena) {
  proved require arena.is_sound(), @is_sound(arena)
  claim was_released([self], old arena, arena)

  spec var done = 0
  var block = @first
  while block != no_address {
    invariant arena.is_sound(),
      0 <= done <= @blocks.size,
      block == (@blocks.get(done) else no_address)
    invariant arena.used_bytes
      == old arena.used_bytes - @blocks[..done].sum(each => view(old arena, each).length)
    invariant every other: Address {
      if @blocks[..done].has(other) {
        view(arena, other) == View {}
      } else {
        is_untouched(old arena, arena, other)
      }
    }

    prove not @blocks[..done].has(block), is_untouched(old arena, arena, block)
    next = headers.next_dead(arena, block)  // Releasing the block may overwrite its header.
    headers.release(edit arena, block)
    block = next
    spec done += 1
  }
}

// Releases the pieces, starting with the last.
internal fn release_all(pieces: [Piece], edit arena: Arena) {
  proved require arena.is_sound(), is_sound_row(pieces, arena)
  claim was_released(pieces, old arena, arena)

  var end = pieces.size
  while end > 0 {
    group = pieces[..end].last_items(pieces_per_group)
    if group.size > 1 { warm(group, arena) }
    end -= group.size
    for _at, piece in reverse group {
      invariant was_released(pieces[end + _at..], old arena, arena)

      proof next_piece_is_sound(pieces, end + _at, old arena, arena)
      piece.release(edit arena)
    }
  }
}

// Fetches the memory that releasing these pieces will touch. It follows all of them side by side,
// and stops after `warm_limit` blocks.
fn warm(pieces: [Piece], arena: Arena) {
  var queue: [Address; warm_limit] = [no_address; warm_limit], count = 0, visited = 0
  for piece in pieces.last_items(warm_limit) {
    arena.prefetch_chunk(piece.first)
    queue[count] = piece.first
    count += 1
  }

  while visited < count < warm_limit {
    block = queue[visited]
    arena.prefetch_neighbors(block)
    next = headers.next_dead(arena, block)
    arena.prefetch_chunk(next)
    queue[count] = next
    count += Int(next != no_address)
    visited += 1
  }

  for block in queue[..visited] { arena.prefetch_free_neighbors(block) }
}
