// A piece of a dead list: some blocks that are threaded through their headers, and that were all
// first seen by the same snapshot.

import ../memory/arena { Address, Arena, no_address }
import ../memory/headers { Stamp }

// A group is about as much as the fastest cache can keep between fetching and releasing.
const pieces_per_group = 32
const warm_limit = 256

// The key is the oldest snapshot that saw the blocks when they were freed. Dropping that one leaves
// the key good: the snapshots that remain see the blocks only if they're no older than the key.
pub data Piece { key: Stamp, bytes: Size, first: Address, last: Address }

// Puts another piece's blocks ahead of this one's.
pub fn Piece.prepend(edit self, edit arena: Arena, front: Piece) {
  headers.set_next_dead(edit arena, front.last, @first)
  @first = front.first
  @bytes += front.bytes
}

pub fn Piece.release(self, edit arena: Arena) {
  var block = @first
  while block != no_address {
    next = headers.next_dead(arena, block)  // Releasing the block may overwrite its header.
    arena.release(block)
    block = next
  }
}

// Releases the pieces, starting with the last.
pub fn release_all(pieces: [Piece], edit arena: Arena) {
  var end = pieces.size
  while end > 0 {
    group = pieces[..end].last_items(pieces_per_group)
    if group.size > 1 { warm(group, arena) }
    for piece in reverse group { piece.release(edit arena) }
    end -= group.size
  }
}

// Fetches the memory that releasing these pieces will touch. It follows all of them side by side,
// and stops after `warm_limit` blocks.
fn warm(pieces: [Piece], arena: Arena) {
  var queue: [Address; warm_limit] = [no_address; warm_limit], count = 0, visited = 0
  for piece in pieces.last_items(warm_limit) {
    arena.prefetch_chunk(piece.first)
    queue[count] = piece.first
    count += 1
  }

  while visited < count < warm_limit {
    block = queue[visited]
    arena.prefetch_neighbors(block)
    next = headers.next_dead(arena, block)
    arena.prefetch_chunk(next)
    queue[count] = next
    count += Int(next != no_address)
    visited += 1
  }

  for block in queue[..visited] { arena.prefetch_free_neighbors(block) }
}
