fn DeadList.add_block(edit self, edit arena: Arena, block: Address, key: Stamp) {
  @add(edit arena, [Piece.new(key, block, arena.length(block))])
}

// With only a few stamps, blocks often share a run, and lists often share keys.
type FewStamps = u64 where 1 <= it <= 4
type Sightings = List<FewStamps> where it.size <= 20

test "merged lists release just the blocks that an older snapshot doesn't see" (
  mine: Sightings,
  theirs: Sightings,
  older: FewStamps,
) {
  var arena = Arena.new(4096), lists = [DeadList.new(), DeadList.new()]
  var blocks = List<(Address, u64)>()
  for side, sightings in [mine, theirs] {
    for first_seen in sightings {
      block = try arena.allocate(headers.header_size)
      lists[side].add_block(edit arena, block, Stamp(first_seen))
      blocks.push((block, first_seen))
    }
  }

  var merged = copy lists[0]
  merged.merge(edit arena, lists[1])
  expect merged.run_count() == Set.of(mine + theirs).size

  for stamp in [u64(older), 0] {
    remaining = arena.used_bytes - merged.bytes_unseen_by(Stamp(stamp))
    merged.release_unseen_by(edit arena, Stamp(stamp))
    expect arena.used_bytes == remaining
    for (block, first_seen) in blocks { expect arena.is_in_use(block) == (first_seen <= stamp) }
  }
}

test "a run of several blocks stays whole as it moves from list to list" {
  var arena = Arena.new(1 << 15), list = DeadList.new()
  for _ in 0..3 {
    block = try arena.allocate(headers.header_size)
    list.add_block(edit arena, block, Stamp(1))
  }

  // Each heir has more runs than the list that it takes over, so it's that list's runs that move.
  // The last heir has a run with the same key, which the moving one joins.
  for (oldest, newest) in each([(2, 3), (2, 5), (1, 6)], [(2, 150), (2, 200), (1, 250)]) {
    var heir = DeadList.new()
    for first_seen in oldest..=newest {
      block = try arena.allocate(headers.header_size)
      heir.add_block(edit arena, block, Stamp(first_seen))
    }

    heir.merge(edit arena, list)
    list = heir
  }

  expect list.bytes_unseen_by(headers.beginning) == arena.used_bytes
  list.release_unseen_by(edit arena, headers.beginning)
  expect arena.used_bytes == 0
}

test "a run of many blocks doesn't keep many pieces" {
  var arena = Arena.new(1 << 15), list = DeadList.new()
  for _ in 0..1000 {
    block = try arena.allocate(headers.header_size)
    list.add_block(edit arena, block, Stamp(1))
    expect list.runs is :lone(_) or (list.runs is :short(row) and row.size <= short_limit)
  }

  list.release_unseen_by(edit arena, headers.beginning)
  expect arena.used_bytes == 0
}
