// Which blocks each snapshot's list has to have, and the lemmas that keep it so.

part of timeline

// Each held block is in just one place: on the list of the newest snapshot that sees it, or in the
// batch. No other block is in either.
internal spec fn Timeline.is_sound(self, arena: Arena) -> Bool {
  arena.is_sound()
    and @has_sound_row()
    and @has_sound_lists(arena)
    and @has_sound_batch(arena)
    and has_sound_blocks(@taken, arena)
}

internal spec fn is_seen(block: View, taken: Taken) -> Bool {
  opaque
  any stamp: Stamp { taken.has(stamp) and block.is_seen_by(stamp) }
}

// Whether a stamp is later than every snapshot, birth and death so far.
internal spec fn is_latest(stamp: Stamp, taken: Taken, arena: Arena) -> Bool {
  beginning < stamp < not_yet
    and (every other: Stamp {
      if taken.has(other) { other < stamp }
    })
    and every block: Address {
      found = view(arena, block)
      found.birth < stamp and (found.death < stamp or found.death == not_yet)
    }
}

internal spec fn releases_only_unseen(before: Arena, after: Arena, taken: Taken) -> Bool {
  every block: Address {
    was = view(before, block)
    view(after, block) == was
      or (view(after, block) == View {} and was.is_held() and not is_seen(was, taken))
  }
}

// Whether just the range's snapshots have gone, with the predicted bytes and no block that's
// needed.
internal spec fn was_range_dropped(
  timeline: Timeline,
  left: Taken,
  oldest: Position,
  newest: Position,
  before: Arena,
  after: Arena,
) -> Bool {
  after.used_bytes == before.used_bytes - timeline.predicted(oldest, newest)
    and releases_only_unseen(before, after, left)
    and every stamp: Stamp {
      left.get(stamp)
        == if timeline.stamp_at(oldest) <= stamp <= timeline.stamp_at(newest) {
          none
        } else {
          timeline.taken.get(stamp)
        }
    }
}

// What `recoverable` returns, and `drop_range` releases.
internal spec fn Timeline.predicted(self, oldest: Position, newest: Position) -> Int {
  if not @is_range(oldest, newest) { return 0 }
  @bytes_in(oldest, @entries[newest].newer, @stamp_at(@entries[oldest].older))
}

// Whether a block was freed between two stamps, is still held, and isn't waiting in the batch.
spec fn is_filed(block: Address, from: Stamp, to: Stamp, waiting: [Freed], arena: Arena) -> Bool {
  view(arena, block).is_held()
    and from < view(arena, block).death <= to
    and batch.copies(waiting, block, beginning) == 0
}

// The list has each such block once, and no other. To every snapshot, a block's key is as good as
// its birth.
spec fn holds(
  list: DeadList,
  from: Stamp,
  to: Stamp,
  waiting: [Freed],
  taken: Taken,
  arena: Arena,
) -> Bool {
  opaque

  claim if result { list.is_sound(arena) }

  list.is_sound(arena) and every block: Address {
    every older: Stamp {
      if is_boundary(taken, older) {
        list.copies(block, older)
          == Int(is_filed(block, from, to, waiting, arena) and view(arena, block).birth > older)
      }
    }
  }
}

spec fn Timeline.stamp_at(self, at: Int) -> Stamp { @stamps.get(at) else not_yet }

spec fn Timeline.owns(self, at: Int, block: Address, arena: Arena) -> Bool {
  @is_stop(at)
    and is_filed(block, @stamp_at(at), @stamp_at(@entries[at].newer), @batch.blocks, arena)
}

spec fn Timeline.has_sound_list(self, at: Int, arena: Arena) -> Bool {
  not @is_stop(at)
    or holds(
      @entries[at].dead,
      @stamp_at(at),
      @stamp_at(@entries[at].newer),
      @batch.blocks,
      @taken,
      arena,
    )
}

spec fn Timeline.has_sound_lists(self, arena: Arena) -> Bool {
  opaque
  every at in 0..@entries.size { @has_sound_list(at, arena) }
}

spec fn Timeline.has_sound_batch(self, arena: Arena) -> Bool {
  batch.is_sound(@batch.blocks, arena) and every freed in @batch.blocks {
    view(arena, freed.block).is_held()
      and view(arena, freed.block).is_seen_by(@stamp_at(@stamps.size - 1))
  }
}

// Some snapshot sees each held block, and no live block is on a list.
spec fn has_sound_blocks(taken: Taken, arena: Arena) -> Bool {
  opaque
  every block: Address {
    found = view(arena, block)
    found.length == 0
      or (not is_boundary(taken, found.birth)
        and if found.is_held() { is_seen(found, taken) } else { link(arena, block) == no_address })
  }
}

// What dropping the snapshot at a position would release, if `older` were the one before it.
spec fn Timeline.bytes_at(self, at: Int, older: Stamp) -> Int {
  opaque
  if not @is_stop(at) { return 0 }
  waiting = if at == @entries.size - 1 { batch.bytes_after(@batch.blocks, older) } else { 0 }
  @entries[at].dead.bytes_after(older) + waiting
}

spec fn Timeline.bytes_in(self, start: Int, end: Int, older: Stamp) -> Int {
  opaque
  range_list(start, end).sum(at => @bytes_at(at, older))
}

// The gaps after a snapshot add nothing.
proof fn bytes_skip_gaps(timeline: Timeline, start: Int, at: Int, older: Stamp) {
  require timeline.has_sound_links(), timeline.is_stop(at), start <= at
  claim timeline.bytes_in(start, timeline.entries[at].newer, older)
    == timeline.bytes_in(start, at, older) + timeline.bytes_at(at, older)

  end = timeline.entries[at].newer
  prove range_list(at + 1, end).sum(gap => timeline.bytes_at(gap, older)) == 0
}

// One step of a walk along a range.
proof fn range_goes_on(timeline: Timeline, oldest: Int, at: Int, newest: Int, older: Stamp) {
  spec next = timeline.entries[at].newer

  require timeline.has_sound_row(),
    oldest <= at <= newest,
    timeline.is_stop(at),
    timeline.is_stop(newest)

  claim at < next <= timeline.entries[newest].newer,
    if next <= newest { timeline.is_stop(next) } else { at == newest }
  claim timeline.bytes_in(oldest, next, older)
    == timeline.bytes_in(oldest, at, older)
      + timeline.entries[at].dead.bytes_after(older)
      + if next == timeline.entries.size {
        batch.bytes_after(timeline.batch.blocks, older)
      } else {
        0
      }

  bytes_skip_gaps(timeline, oldest, at, older)
}

proof fn predictions_agree(before: Timeline, after: Timeline, oldest: Position, newest: Position) {
  require before.has_sound_row(),
    before.is_range(oldest, newest),
    predicts_the_same(before, after),
    after.stamps == before.stamps
  claim after.is_range(oldest, newest),
    after.predicted(oldest, newest) == before.predicted(oldest, newest)
}

internal spec fn Timeline.lists_add_up(self) -> Bool {
  every at, entry in @entries {
    if @is_stop(at) { entry.dead.adds_up() }
  }
}

proof fn list_has_its_blocks(timeline: Timeline, at: Int, arena: Arena, older: Stamp) {
  require timeline.is_stop(at), timeline.has_sound_lists(arena), is_boundary(timeline.taken, older)
  claim timeline.entries[at].dead.is_sound(arena)
  claim every block: Address {
    timeline.entries[at].dead.copies(block, older)
      == Int(timeline.owns(at, block, arena) and view(arena, block).birth > older)
  }
}

// A list that hasn't changed stays sound while it's owed the same blocks, and they're untouched.
proof fn list_is_kept(before: Timeline, after: Timeline, at: Int, was: Arena, now: Arena) {
  require before.is_stop(at), after.is_stop(at), before.has_sound_lists(was)
  require identical(after.entries[at].dead, before.entries[at].dead)
  require every stamp: Stamp {
    if after.taken.has(stamp) { before.taken.has(stamp) }
  }

  require every block: Address { after.owns(at, block, now) == before.owns(at, block, was) }
  require every block: Address {
    if before.owns(at, block, was) { is_untouched(was, now, block) }
  }

  claim after.has_sound_list(at, now)

  dead_list.list_stays_sound(before.entries[at].dead, was, now)
}

// Making, writing or releasing a block that isn't held makes no difference to the timeline.
internal proof fn live_change_is_sound(timeline: Timeline, was: Arena, now: Arena, block: Address) {
  require timeline.is_sound(was), changes_only(was, now, block), not view(was, block).is_held()
  require view(now, block).length == 0
    or (view(now, block).is_live()
      and link(now, block) == no_address
      and not is_boundary(timeline.taken, view(now, block).birth))
  claim timeline.is_sound(now)

  prove every at in 0..timeline.entries.size { timeline.has_sound_list(at, now) } by {
    if timeline.is_stop(at) { list_is_kept(timeline, timeline, at, was, now) }
  }

  prove every freed in timeline.batch.blocks { is_untouched(was, now, freed.block) }
}

proof fn holding_is_sound(before: Timeline, after: Timeline, was: Arena, now: Arena, freed: Freed) {
  spec newest = before.stamp_at(before.stamps.size - 1)
  spec held = view(now, freed.block)

  require before.is_sound(was),
    changes_only(was, now, freed.block),
    view(was, freed.block).is_live()
  require link(now, freed.block) == link(was, freed.block),
    held.birth == view(was, freed.block).birth
  require held.is_held(),
    held.is_seen_by(newest),
    held.length == freed.length,
    held.birth == freed.birth
  require identical(after, Timeline { ..before, batch: after.batch }),
    after.batch.blocks == before.batch.blocks + [freed]

  claim after.is_sound(now)

  batch.adding_counts(before.batch.blocks, freed)
  prove after.has_sound_batch(now)
  prove every at in 0..after.entries.size { after.has_sound_list(at, now) } by {
    if after.is_stop(at) { list_is_kept(before, after, at, was, now) }
  }

  prove has_sound_blocks(after.taken, now)
}

// The row doesn't depend on the lists or the batch.
proof fn row_is_kept(before: Timeline, after: Timeline) {
  require identical(after, Timeline { ..before, entries: after.entries, batch: after.batch })
  require after.entries.size == before.entries.size
  require every at, entry in before.entries {
    identical(after.entries[at], Entry { ..entry, dead: after.entries[at].dead })
  }

  claim if before.has_sound_links() { after.has_sound_links() }
  claim if before.has_sound_slots() { after.has_sound_slots() }
  claim every at: Int {
    if before.has_back_links(at) { after.has_back_links(at) }
  }
}

proof fn shortcuts_are_sound(before: Timeline, after: Timeline, arena: Arena) {
  require before.is_sound(arena),
    after.has_sound_links(),
    has_same_stops(before.entries, after.entries)
  require identical(after, Timeline { ..before, entries: after.entries })
  claim after.is_sound(arena), predicts_the_same(before, after)

  prove after.has_sound_lists(arena)
}

spec fn predicts_the_same(before: Timeline, after: Timeline) -> Bool {
  after.entries.size == before.entries.size
    and (every at, entry in before.entries {
      after.is_stop(at) == before.is_stop(at)
        and (not before.is_stop(at)
          or (after.entries[at].older == entry.older and after.entries[at].newer == entry.newer))
    })
    and every at in 0..before.entries.size {
      every older: Stamp {
        if is_boundary(before.taken, older) {
          after.bytes_at(at, older) == before.bytes_at(at, older)
        }
      }
    }
}

// Whether the snapshot at a position is the oldest that was taken after a birth.
spec fn Timeline.is_first_to_see(self, at: Int, birth: Stamp) -> Bool {
  opaque
  @is_stop(at) and at < @stamps.size and every older: Stamp {
    if is_boundary(@taken, older) { (@stamps[at] > older) == (birth > older) }
  }
}

proof fn search_finds_first(timeline: Timeline, birth: Stamp, found: Size, first: Int) {
  require timeline.has_sound_row(), batch.is_born_within(birth, timeline.stamps, found, 1)
  require found < first,
    timeline.is_stop(first),
    every at in found + 1..first { not timeline.is_stop(at) }
  claim timeline.is_first_to_see(first, birth)
}

proof fn keys_are_as_good(timeline: Timeline, positions: [Size]) {
  require positions.size == timeline.batch.blocks.size
  require every at, freed in timeline.batch.blocks {
    timeline.is_first_to_see(positions[at], freed.birth)
  }

  claim every older: Stamp {
    if is_boundary(timeline.taken, older) {
      batch.keys_follow_births(timeline.batch.blocks, positions, timeline.stamps, older)
    }
  }
}

// What `Batch.cut_into_pieces` does, given keys that are as good as births.
spec fn Timeline.was_cut_into(self, row: [Piece], was: Arena, now: Arena) -> Bool {
  only_relinks(was, now)
    and (every older: Stamp {
      if is_boundary(@taken, older) { batch.has_same_blocks(row, @batch.blocks, older) }
    })
    and every block: Address {
      batch.copies(@batch.blocks, block, beginning) > 0 or link(now, block) == link(was, block)
    }
}

proof fn pieces_can_be_filed(timeline: Timeline, row: [Piece], was: Arena, now: Arena) {
  spec last = timeline.entries.size - 1

  require timeline.is_sound(was), timeline.was_cut_into(row, was, now)

  claim timeline.entries[last].dead.is_sound(now)
  claim every block: Address {
    timeline.entries[last].dead.copies(block, beginning) + pieces.copies(row, block, beginning) <= 1
  }

  list_has_its_blocks(timeline, last, was, beginning)
  dead_list.list_stays_sound(timeline.entries[last].dead, was, now)
}

proof fn filing_is_sound(before: Timeline, after: Timeline, was: Arena, cut: Arena, now: Arena) {
  spec last = before.entries.size - 1
  spec row = after.batch.pieces

  require before.is_sound(was), before.was_cut_into(row, was, cut), after.batch.blocks.is_empty()
  require identical(after, Timeline { ..before, entries: after.entries, batch: after.batch }),
    after.entries.size == before.entries.size
  require every at in 0..last { identical(after.entries[at], before.entries[at]) }
  require identical(after.entries[last], Entry {
    ..before.entries[last],
    dead: after.entries[last].dead,
  })

  require after.entries[last].dead.has_gained(before.entries[last].dead, row, cut, now)

  claim after.is_sound(now), predicts_the_same(before, after)

  list = after.entries[last].dead
  newest = before.stamps[last]
  row_is_kept(before, after)
  batch.copies_follow_births(before.batch.blocks, was)
  prove every block: Address {
    if batch.copies(before.batch.blocks, block, beginning) > 0 {
      view(was, block).is_held() and view(was, block).death > newest
    }
  }

  prove every older: Stamp {
    if is_boundary(before.taken, older) {
      every block: Address {
        list.copies(block, older)
          == Int(after.owns(last, block, now) and view(now, block).birth > older)
      }
    }
  }

  // The newest snapshot's list has gained the batch, and the others are as they were.
  prove after.has_sound_list(last, now)

  prove every at in 0..last { after.has_sound_list(at, now) } by {
    if after.is_stop(at) { list_is_kept(before, after, at, was, now) }
  }

  prove has_sound_blocks(after.taken, now)
}

proof fn pushing_is_sound(before: Timeline, after: Timeline, arena: Arena, stamp: Stamp) {
  spec size = before.entries.size

  require before.is_sound(arena),
    before.batch.blocks.is_empty(),
    after.batch.blocks.is_empty(),
    is_latest(stamp, before.taken, arena)
  require after.stamps == before.stamps + [stamp], after.entries.size == size + 1
  require every at, entry in before.entries { identical(after.entries[at], entry) }
  require identical(after.entries[size].dead, DeadList.new())
  require every other: Stamp {
    after.taken.has(other) == (other == stamp or before.taken.has(other))
  }

  claim after.has_sound_lists(arena), has_sound_blocks(after.taken, arena)

  newest = before.stamps[size - 1]
  stops_are_taken(before)
  prove every block: Address {
    if view(arena, block).is_held() {
      view(arena, block).birth < newest and is_seen(view(arena, block), after.taken)
    }
  }

  prove every at in 0..size { after.has_sound_list(at, arena) } by {
    if before.is_stop(at) {
      prove every block: Address {
        after.owns(at, block, arena) == before.owns(at, block, arena)
      }

      dead_list.later_runs_have_fewer(before.entries[at].dead, newest, stamp)
    }
  }
}

spec fn keeps_lists(before: Timeline, after: Timeline) -> Bool {
  every arena: Arena {
    if before.has_sound_lists(arena) { after.has_sound_lists(arena) }
  }
}

proof fn moved_lists_are_sound(before: Timeline, after: Timeline, sources: [Int], arena: Arena) {
  require before.has_sound_lists(arena), after.entries.size == sources.size
  require after.batch.blocks == before.batch.blocks, identical(after.taken, before.taken)
  require every at, source in sources {
    before.is_stop(source)
      and identical(after.entries[at].dead, before.entries[source].dead)
      and after.stamp_at(at) == before.stamp_at(source)
      and after.stamp_at(after.entries[at].newer) == before.stamp_at(before.entries[source].newer)
  }

  claim after.has_sound_lists(arena)
}

// Partway through a drop, all is sound except that `next` doesn't yet lead back to `heir`.
spec fn Timeline.is_dropping(self, heir: Int, next: Int, arena: Arena) -> Bool {
  arena.is_sound()
    and @has_sound_links()
    and @has_sound_slots()
    and @has_back_links(next)
    and @is_stop(heir)
    and @entries[heir].newer == next
    and (next == @entries.size or @is_stop(@entries.size - 1))
    and @batch.blocks.is_empty()
    and @has_sound_lists(arena)
    and has_sound_blocks(@taken, arena)
}

spec fn was_dropped(before: Timeline, after: Timeline, heir: Int, at: Int) -> Bool {
  after.entries.size == before.entries.size
    and before.is_stop(at)
    and not after.is_stop(at)
    and after.is_stop(heir)
    and after.entries[heir].newer == before.entries[at].newer
    and identical(after.taken, before.taken.without(before.stamp_at(at)))
    and every other, entry in before.entries {
      other == heir or other == at or identical(after.entries[other], entry)
    }
}

proof fn lists_are_apart(timeline: Timeline, heir: Int, at: Int, arena: Arena) {
  require timeline.is_dropping(heir, at, arena), at < timeline.entries.size
  claim timeline.entries[heir].dead.is_sound(arena), timeline.entries[at].dead.is_sound(arena)
  claim every block: Address {
    timeline.entries[heir].dead.copies(block, beginning)
        + timeline.entries[at].dead.copies(block, beginning)
      <= 1
  }

  list_has_its_blocks(timeline, heir, arena, beginning)
  list_has_its_blocks(timeline, at, arena, beginning)
}

proof fn unseen_stay_unseen(first: Arena, second: Arena, third: Arena, taken: Taken, fewer: Taken) {
  require releases_only_unseen(first, second, taken), releases_only_unseen(second, third, fewer)
  require every stamp: Stamp {
    if fewer.has(stamp) { taken.has(stamp) }
  }

  claim releases_only_unseen(first, third, fewer)
}

// The snapshot at `at` has been dropped, and the one before it has inherited its list.
proof fn dropping_is_sound(
  before: Timeline,
  after: Timeline,
  heir: Int,
  at: Int,
  was: Arena,
  now: Arena,
) {
  require before.is_dropping(heir, at, was), at < before.entries.size, after.batch.blocks.is_empty()
  require after.stamps == before.stamps, was_dropped(before, after, heir, at)
  require after.entries[heir].dead.has_inherited(
    before.entries[heir].dead,
    before.entries[at].dead,
    before.stamps[heir],
    was,
    now,
  )
  claim after.has_sound_lists(now),
    has_sound_blocks(after.taken, now),
    releases_only_unseen(was, now, after.taken)

  (older, dropped, next) = (before.stamps[heir], before.stamps[at], before.entries[at].newer)
  newer = before.stamp_at(next)
  neighbors_are_taken(before, heir, at)
  list_has_its_blocks(before, heir, was, beginning)
  list_has_its_blocks(before, at, was, beginning)

  unseen_blocks_go(before.taken, older, dropped, newer, was, now)
  prove every stamp: Stamp {
    if is_boundary(after.taken, stamp) {
      every block: Address {
        after.entries[heir].dead.copies(block, stamp)
          == Int(after.owns(heir, block, now) and view(now, block).birth > stamp)
      }
    }
  }

  prove every other in 0..after.entries.size { after.has_sound_list(other, now) } by {
    if after.is_stop(other) and other != heir { list_is_kept(before, after, other, was, now) }
  }
}

// Whether `older` and `newer` are the snapshots on either side of one, or else the ends of time.
spec fn are_neighbors(taken: Taken, older: Stamp, stamp: Stamp, newer: Stamp) -> Bool {
  older < stamp < newer
    and is_boundary(taken, older)
    and (newer == not_yet or taken.has(newer))
    and every other: Stamp {
      if taken.has(other) { other <= older or other == stamp or other >= newer }
    }
}

proof fn neighbors_are_taken(timeline: Timeline, heir: Int, at: Int) {
  spec newer = timeline.stamp_at(timeline.entries[at].newer)

  require timeline.has_sound_links(), timeline.has_sound_slots()
  require timeline.is_stop(heir), timeline.entries[heir].newer == at, at < timeline.entries.size

  claim timeline.is_stop(at),
    are_neighbors(timeline.taken, timeline.stamps[heir], timeline.stamps[at], newer)
  claim every other, entry in timeline.entries {
    if timeline.is_stop(other) and other != heir and other != at {
      timeline.stamp_at(entry.newer) <= timeline.stamps[heir] or timeline.stamp_at(other) >= newer
    }
  }
}

// The heart of the design: of the blocks that were freed while a snapshot was the newest, those
// born after the one before it are just the ones that no other snapshot sees.
proof fn unseen_blocks_go(
  taken: Taken,
  older: Stamp,
  dropped: Stamp,
  newer: Stamp,
  was: Arena,
  now: Arena,
) {
  require has_sound_blocks(taken, was), are_neighbors(taken, older, dropped, newer)
  require every block: Address {
    found = view(was, block)
    view(now, block)
      == if found.is_held() and dropped < found.death <= newer and found.birth > older {
        View {}
      } else {
        found
      }
  }

  require every block: Address { view(was, block).is_held() or is_untouched(was, now, block) }
  claim has_sound_blocks(taken.without(dropped), now),
    releases_only_unseen(was, now, taken.without(dropped))

  // If the dropped snapshot saw a block that stays, then so does one of its neighbors.
  prove every block: Address {
    if view(now, block).is_held() { is_seen(view(now, block), taken.without(dropped)) }
  } by {
    // Those are the snapshots just before and just after it.
    found = view(was, block)
    prove if found.is_seen_by(dropped) {
      (taken.without(dropped).has(older) and found.is_seen_by(older))
        or (taken.without(dropped).has(newer) and found.is_seen_by(newer))
    }
  }
}
