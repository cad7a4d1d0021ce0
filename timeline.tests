import random
import sim

test "the timeline's room depends on the snapshots that exist, not those that have left" (
  seed: u32,
) {
  var rng = random.new(seed), arena = Arena.new(0), timeline = Timeline.new()
  most = rng.between(1, 20)
  for time in 1..=200 {
    _ = timeline.add(edit arena, Stamp(u64(time)))
    if timeline.count() < most { continue }
    positions = timeline.map((_, slot) => timeline.slots[slot].position)
    leaving = positions[rng.below(most)]
    timeline.drop_range(edit arena, leaving, leaving)
    expect timeline.entries.size < 2 * most and timeline.slots.size == most
  }
}

test "record_size is what a snapshot takes in the timeline's lists" {
  var timeline = Timeline { entries: [], stamps: [] }
  count = 1024
  expect count * record_size == sim.bytes_allocated(() => {
    timeline.entries.reserve_exact(count)
    timeline.stamps.reserve_exact(count)
    timeline.slots.reserve_exact(count)
  })
}
