import random

test "a FitIndex agrees with a plain list" (seed: u32) {
  var rng = random.new(seed), index = FitIndex.new(), chunks = List<(Size, Size)>()
  for _ in 0..200 {
    address = rng.below(30)
    at = chunks.find_where(chunk => chunk.0 == address)
    expect index.has(address) == (at is not none)
    if at is some(found) { chunks.remove(found) }
    if rng.chance(0.5) {
      length = rng.below(8)
      index.add(address, length)
      chunks.push((address, length))
    } else {
      index.remove(address)
    }

    expect index.longest() == chunks.map(chunk => chunk.1).max()
    for wanted in 0..=8 {
      latest = chunks.last_where(chunk => chunk.1 >= wanted)
      expect index.latest_from(wanted) == latest.map(chunk => chunk.0)
    }
  }
}
