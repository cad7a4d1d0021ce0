// With only a few stamps, blocks often share a run, and lists often share keys.
type FewStamps = u64 where 1 <= it <= 4
type Sightings = List<FewStamps> where it.size <= 20

test "merged lists release just the blocks that an older snapshot doesn't see" (
  mine: Sightings,
  theirs: Sightings,
  older: FewStamps,
) {
  var arena = Arena.new(4096), lists = [DeadList.new(), DeadList.new()]
  var blocks = List<(Address, u64)>()
  for side, sightings in [mine, theirs] {
    for first_seen in sightings {
      block = try arena.allocate(headers.header_size)
      lists[side].add(edit arena, block, Stamp(first_seen))
      blocks.push((block, first_seen))
    }
  }

  var merged = copy lists[0]
  merged.merge(edit arena, lists[1])
  expect merged.runs.size == Set.of(mine + theirs).size

  for stamp in [u64(older), 0] {
    remaining = arena.used_bytes - merged.bytes_unseen_by(Stamp(stamp))
    merged.release_unseen_by(edit arena, Stamp(stamp))
    expect arena.used_bytes == remaining
    for (block, first_seen) in blocks { expect arena.is_in_use(block) == (first_seen <= stamp) }
  }
}
