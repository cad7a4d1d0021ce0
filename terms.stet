// The words that the heap's claims are written in. None of this is compiled.

part of snapheap

// The block that a handle refers to. One that has been released has no length and no contents.
spec fn Heap.find(self, block: Block) -> View {
  found = view(@arena, block.address)
  if found.birth == block.birth { found } else { View {} }
}

pub spec fn Heap.is_live(self, block: Block) -> Bool { @find(block).is_live() }
pub spec fn Heap.is_held(self, block: Block) -> Bool { @find(block).is_held() }
pub spec fn Heap.is_released(self, block: Block) -> Bool { @find(block).length == 0 }
pub spec fn Heap.contents_of(self, block: Block) -> List<u8> { @find(block).contents }

pub spec fn Heap.capacity(self) -> Size { @arena.capacity }

// The least capacity that has room for a block where it is, or 0 if it has been released.
pub spec fn Heap.end_of(self, block: Block) -> Int {
  if @is_released(block) { 0 } else { block.address - arena.word_size + @find(block).length }
}

pub spec fn Heap.has_snapshot(self, snapshot: Snapshot) -> Bool {
  @timeline.taken.get(snapshot.stamp) == snapshot.slot
}

pub spec fn Heap.has_range(self, oldest: Snapshot, newest: Snapshot) -> Bool {
  @has_snapshot(oldest) and @has_snapshot(newest) and oldest <= newest
}

// Whether the snapshot exists, and was taken between the block's birth and its freeing.
pub spec fn Heap.sees(self, snapshot: Snapshot, block: Block) -> Bool {
  @has_snapshot(snapshot) and @find(block).is_seen_by(snapshot.stamp)
}

pub spec fn Heap.is_needed(self, block: Block) -> Bool {
  opaque
  any snapshot: Snapshot { @sees(snapshot, block) }
}

// Whether a block has the same state, stamps and contents.
pub spec fn keeps(before: Heap, after: Heap, block: Block) -> Bool {
  after.find(block) == before.find(block)
}

// Whether every block and every snapshot is the same. If there's no snapshot, the spare room for
// their records may differ.
pub spec fn keeps_blocks_and_snapshots(before: Heap, after: Heap) -> Bool {
  (identical(after.timeline, before.timeline) or every snapshot: Snapshot {
    not before.has_snapshot(snapshot) and not after.has_snapshot(snapshot)
  })
    and (after.clock, after.held_bytes) == (before.clock, before.held_bytes)
    and every block: Block { keeps(before, after, block) }
}

// Whether the spare room for records is the same too.
pub spec fn keeps_blocks_snapshots_and_records(before: Heap, after: Heap) -> Bool {
  keeps_blocks_and_snapshots(before, after) and identical(after.timeline, before.timeline)
}

// Whether the heap is the same, but for an index of its free stretches that a search may add to.
pub spec fn changes_nothing(before: Heap, after: Heap) -> Bool {
  keeps_blocks_snapshots_and_records(before, after)
    and arena.only_indexes(before.arena, after.arena)
}

// Whether a size fits, if the index of free stretches is as complete as a question leaves it.
pub spec fn Heap.known_fit(self, size: Size) -> Bool? {
  if not @arena.has_current_index() { return none }
  @arena.has_room_at_hand(arena.room_for(header_size + size))
}

pub spec fn changes_only(before: Heap, after: Heap, block: Block) -> Bool {
  (every other: Block { other == block or keeps(before, after, other) })
    and every snapshot: Snapshot {
      after.has_snapshot(snapshot) == before.has_snapshot(snapshot)
    }
}

// Whether the block is new, and younger than every snapshot.
pub spec fn was_born(before: Heap, after: Heap, block: Block) -> Bool {
  before.clock < block.birth <= after.clock
    and before.is_released(block)
    and after.is_live(block)
    and changes_only(before, after, block)
    and every snapshot: Snapshot { not after.sees(snapshot, block) }
}

// Whether just the range's snapshots have gone, and no block but freed ones that nobody else sees.
pub spec fn were_dropped(before: Heap, after: Heap, oldest: Snapshot, newest: Snapshot) -> Bool {
  (every snapshot: Snapshot {
    after.has_snapshot(snapshot)
      == (before.has_snapshot(snapshot) and not oldest <= snapshot <= newest)
  })
    and every block: Block {
      keeps(before, after, block)
        or (before.is_held(block) and after.is_released(block) and every snapshot: Snapshot {
          if before.sees(snapshot, block) { oldest <= snapshot <= newest }
        })
    }
}

// Whether each snapshot that remains sees the same blocks, with the same contents.
pub spec fn keeps_editions(before: Heap, after: Heap) -> Bool {
  every snapshot: Snapshot {
    every block: Block {
      if before.has_snapshot(snapshot) and after.has_snapshot(snapshot) {
        after.sees(snapshot, block) == before.sees(snapshot, block)
          and (not before.sees(snapshot, block)
            or after.contents_of(block) == before.contents_of(block))
      }
    }
  }
}

// Whether no dropped snapshot has come back, and no freed block has changed but by its release. A
// handle whose stamp is still to come can only be made up, and may yet be given out.
pub spec fn revives_nothing(before: Heap, after: Heap) -> Bool {
  (every snapshot: Snapshot {
    if snapshot.stamp <= before.clock and after.has_snapshot(snapshot) {
      before.has_snapshot(snapshot)
    }
  })
    and every block: Block {
      if block.birth <= before.clock and not before.is_live(block) {
        keeps(before, after, block) or after.is_released(block)
      }
    }
}

// What's true across any call, and so across any series of them.
pub spec fn can_follow(before: Heap, after: Heap) -> Bool {
  before.clock <= after.clock and keeps_editions(before, after) and revives_nothing(before, after)
}
