// What makes the row of snapshots sound, whatever their dead lists hold.

part of timeline

internal spec fn Timeline.has_sound_row(self) -> Bool {
  @has_sound_links()
    and @has_sound_slots()
    and @has_back_links(origin)
    and @is_stop(@entries.size - 1)
}

internal spec fn Timeline.is_range(self, oldest: Position, newest: Position) -> Bool {
  origin < oldest <= newest and @is_stop(oldest) and @is_stop(newest)
}

// Whether there's a snapshot, or the origin, at a position.
spec fn Timeline.is_stop(self, position: Int) -> Bool {
  0 <= position < @entries.size and (position == origin or @entries[position].slot is not none)
}

spec fn Timeline.has_sound_links(self) -> Bool {
  opaque

  claim if result {
    @stamps.size == @entries.size > 0 and is_ascending(@stamps) and @stamps[origin] == beginning
  }

  @stamps.size == @entries.size > 0
    and is_ascending(@stamps)
    and @stamps[origin] == beginning
    and @entries[origin].slot is none
    and (every stamp in @stamps { stamp < not_yet })
    and (every at, entry in @entries { at < entry.newer <= @entries.size })
    and (every at, entry in @entries {
      every between in at + 1..entry.newer { not @is_stop(between) }
    })
    and every at, entry in @entries {
      if @is_stop(at) { entry.newer == @entries.size or @is_stop(entry.newer) }
    }
}

spec fn Timeline.has_back_links(self, except_at: Int) -> Bool {
  opaque
  every at, entry in @entries {
    if entry.slot is not none and at != except_at {
      @is_stop(entry.older) and @entries[entry.older].newer == at
    }
  }
}

// The entries, the slots and `taken` all name the same snapshots.
spec fn Timeline.has_sound_slots(self) -> Bool {
  opaque
  (every at, entry in @entries {
    if entry.slot is some(slot) {
      slot < @slots.size and @slots[slot].position == at and @stamps.get(at) == @slots[slot].stamp
    }
  })
    and (every slot, found in @slots {
      found.stamp == beginning
        or (found.position < @entries.size
          and @entries[found.position].slot == slot
          and @taken.get(found.stamp) == slot)
    })
    and (every stamp: Stamp {
      if @taken.get(stamp) is some(slot) {
        stamp != beginning and slot < @slots.size and @slots[slot].stamp == stamp
      }
    })
    and (every slot in @spare_slots { slot < @slots.size and @slots[slot].stamp == beginning })
    and every j in 0..@spare_slots.size {
      every i in 0..j { @spare_slots[i] != @spare_slots[j] }
    }
}

// The stamps of the snapshots and the origin are those of the row's stops.
proof fn stops_are_taken(timeline: Timeline) {
  require timeline.has_sound_links(), timeline.has_sound_slots()
  claim every at in 0..timeline.entries.size {
    if timeline.is_stop(at) { is_boundary(timeline.taken, timeline.stamps[at]) }
  }

  claim every stamp: Stamp {
    if timeline.taken.has(stamp) {
      timeline.is_stop(timeline.place_of(stamp))
        and timeline.stamps[timeline.place_of(stamp)] == stamp
        and beginning < stamp < not_yet
    }
  }
}

spec fn Timeline.place_of(self, stamp: Stamp) -> Int {
  opaque
  @find(stamp, @taken.get(stamp) else 0) else origin
}

// Whether a stamp could be that of the entry just before a range.
spec fn is_boundary(taken: Taken, stamp: Stamp) -> Bool { stamp == beginning or taken.has(stamp) }

// Whether only the gaps' links differ.
spec fn has_same_stops(before: [Entry], after: [Entry]) -> Bool {
  after.size == before.size and every at, entry in before {
    after[at].slot == entry.slot
      and (identical(after[at], entry) or (at != origin and entry.slot is none))
  }
}

// Whether `sources` lists the stops before `end`, in order.
spec fn Timeline.has_stops_at(self, sources: [Int], end: Int) -> Bool {
  0 < sources.size <= end
    and sources[0] == origin
    and (every source in sources { source < end and @is_stop(source) })
    and (every j in 0..sources.size {
      every i in 0..j { sources[i] < sources[j] }
    })
    and (every j in 1..sources.size {
      every at in sources[j - 1] + 1..sources[j] { not @is_stop(at) }
    })
    and every at in sources[sources.size - 1] + 1..end { not @is_stop(at) }
}

// While the gaps are closed, the stops before `end` have moved to the front of the row.
spec fn has_moved_entries(before: Timeline, after: Timeline, sources: [Int], end: Int) -> Bool {
  size = before.entries.size
  after.entries.size == size
    and after.stamps.size == size
    and before.stamps.size == size
    and sources.size <= end <= size
    and (every at, source in sources {
      0 <= source < size
        and after.stamps[at] == before.stamps[source]
        and after.entries[at].slot == before.entries[source].slot
        and identical(after.entries[at].dead, before.entries[source].dead)
    })
    and (every at in 1..sources.size { after.entries[at].older == at - 1 })
    and (every at in 0..sources.size - 1 { after.entries[at].newer == at + 1 })
    and every at in end..size {
      after.stamps[at] == before.stamps[at] and identical(after.entries[at], before.entries[at])
    }
}

spec fn has_moved_slots(before: Timeline, after: Timeline, sources: [Int], end: Int) -> Bool {
  after.slots.size == before.slots.size and every slot, was in before.slots {
    now = after.slots[slot]
    now.stamp == was.stamp
      and (was.stamp == beginning
        or was.position >= end
        or sources.get(now.position) == was.position)
  }
}

proof fn closing_ends(before: Timeline, closed: Timeline, after: Timeline, sources: [Int]) {
  spec size = before.entries.size

  require before.has_sound_row(), before.has_stops_at(sources, size)
  require has_moved_entries(before, closed, sources, size),
    has_moved_slots(before, after, sources, size)
  require after.stamps == closed.stamps[..sources.size],
    after.spare_slots == before.spare_slots,
    identical(after.taken, before.taken)
  require after.entries.size == sources.size,
    every at, entry in after.entries {
      identical(entry, Entry { ..closed.entries[at], newer: at + 1 })
    }

  require after.batch.blocks == before.batch.blocks

  claim after.has_sound_row()
  claim keeps_lists(before, after)

  prove after.has_sound_links()

  prove after.has_sound_slots()

  prove every arena: Arena {
    if before.has_sound_lists(arena) { after.has_sound_lists(arena) }
  } by {
    moved_lists_are_sound(before, after, sources, arena)
  }
}

// The stamp and the slot of each snapshot before a position.
internal spec fn Timeline.listed_before(self, end: Int) -> List<(Stamp, SlotNumber)> {
  if not 0 < end <= @entries.size { return [] }
  slot = @entries[end - 1].slot else return @listed_before(end - 1)
  @listed_before(end - 1) + [(@stamp_at(end - 1), slot)]
}

internal spec fn Timeline.listed(self) -> List<(Stamp, SlotNumber)> {
  @listed_before(@entries.size)
}

proof fn listing_grows(timeline: Timeline, end: Int) {
  spec all = timeline.listed_before(end)

  require timeline.has_sound_links(), 0 <= end <= timeline.entries.size

  claim every each in all {
    any at in 0..end {
      timeline.stamps[at] == each.0 and timeline.entries[at].slot == each.1
    }
  }

  claim every at in 0..end {
    if timeline.entries[at].slot is some(slot) { all.has((timeline.stamps[at], slot)) }
  }

  claim every at in 1..all.size { all[at - 1].0 < all[at].0 }

  if end > 0 { listing_grows(timeline, end - 1) }
}

internal proof fn listing_is_complete(timeline: Timeline) {
  spec all = timeline.listed()

  require timeline.has_sound_row()

  claim every each in all { timeline.taken.get(each.0) == each.1 and each.0 != beginning }
  claim every stamp: Stamp {
    if timeline.taken.get(stamp) is some(slot) { all.has((stamp, slot)) }
  }

  claim every at in 1..all.size { all[at - 1].0 < all[at].0 }

  listing_grows(timeline, timeline.entries.size)
  unfold timeline.has_sound_links()
}
