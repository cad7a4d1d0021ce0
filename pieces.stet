// A piece of a dead list: some blocks that are threaded through their headers, and that were all
// first seen by the same snapshot.

import ./arena { Address, Arena, no_address }
import ./headers { Stamp, View, beginning, changes_only, is_untouched, link, only_relinks, view }

part proofs/pieces

// A group is about as much as the fastest cache can keep between fetching and releasing.
const pieces_per_group = 32
const warm_limit = 256

// The key is the oldest snapshot that saw the blocks when they were freed. Dropping that one leaves
// the key good: the snapshots that remain see the blocks only if they're no older than the key.
internal data Piece {
  key: Stamp,
  bytes: Size,
  first: Address,
  last: Address,
  blocks: ProofOnly<List<Address>>,
}

// A piece of a single block.
internal fn Piece.new(key: Stamp, block: Address, length: Size) -> Piece {
  Piece { key, bytes: length, first: block, last: block, blocks: proof_only([block]) }
}

// Puts another piece's blocks ahead of this one's.
internal fn Piece.prepend(edit self, edit arena: Arena, front: Piece) {
  proved require arena.is_sound(), @is_sound(arena), front.is_sound(arena), front.key == @key
  proved require every block: Address {
    @copies(block, beginning) + front.copies(block, beginning) <= 1
  }

  claim was_prepended(self, old self, front, old arena, arena)

  prove every block in front.blocks { not @blocks.has(block) }

  headers.set_next_dead(edit arena, front.last, @first)
  @first = front.first
  @bytes += front.bytes
  @blocks = proof_only(front.blocks + @blocks)
  proof sum_same(
    @blocks,
    block => view(old arena, block).length,
    block => view(arena, block).length,
  )
  prove every at in 1..@blocks.size { link(arena, @blocks[at - 1]) == @blocks[at] }
}

internal fn Piece.release(self, edit arena: Arena) {
  proved require arena.is_sound(), @is_sound(arena)
  claim was_released([self], old arena, arena)

  spec var done = 0
  var block = @first
  while block != no_address {
    invariant arena.is_sound(),
      0 <= done <= @blocks.size,
      block == (@blocks.get(done) else no_address)
    invariant arena.used_bytes
      == old arena.used_bytes - @blocks[..done].sum(each => view(old arena, each).length)
    invariant every other: Address {
      if @blocks[..done].has(other) {
        view(arena, other) == View {}
      } else {
        is_untouched(old arena, arena, other)
      }
    }

    prove not @blocks[..done].has(block), is_untouched(old arena, arena, block)
    next = headers.next_dead(arena, block)  // Releasing the block may overwrite its header.
    headers.release(edit arena, block)
    block = next
    spec done += 1
  }
}

// Releases the pieces, starting with the last.
internal fn release_all(pieces: [Piece], edit arena: Arena) {
  proved require arena.is_sound(), is_sound_row(pieces, arena)
  claim was_released(pieces, old arena, arena)

  var end = pieces.size
  while end > 0 {
    group = pieces[..end].last_items(pieces_per_group)
    if group.size > 1 { warm(group, arena) }
    end -= group.size
    for _at, piece in reverse group {
      invariant was_released(pieces[end + _at..], old arena, arena)

      proof next_piece_is_sound(pieces, end + _at, old arena, arena)
      piece.release(edit arena)
    }
  }
}

// Adds the rest of the pieces that start with `blocks[from..]`. It follows them side by side, so
// that the waits for their links overlap, and stops short once there are over `limit` blocks.
// Returns where to go on from.
internal fn follow(arena: Arena, edit blocks: List<Address>, from: Size, limit: Int) -> Size {
  var followed = from
  while followed < blocks.size <= limit {
    next = headers.next_dead(arena, blocks[followed])
    if next != no_address { blocks.push(next) }
    followed += 1
  }

  followed
}

// Fetches the memory that releasing these pieces will touch. It follows all of them side by side,
// and stops after `warm_limit` blocks.
fn warm(pieces: [Piece], arena: Arena) {
  var queue: [Address; warm_limit] = [no_address; warm_limit], count = 0, visited = 0
  for piece in pieces.last_items(warm_limit) {
    arena.prefetch_chunk(piece.first)
    queue[count] = piece.first
    count += 1
  }

  while visited < count < warm_limit {
    block = queue[visited]
    arena.prefetch_neighbors(block)
    next = headers.next_dead(arena, block)
    arena.prefetch_chunk(next)
    queue[count] = next
    count += Int(next != no_address)
    visited += 1
  }

  for block in queue[..visited] { arena.prefetch_free_neighbors(block) }
}
