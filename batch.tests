test "sorting by rank agrees with a plain sort" (numbers: Set<Int>) {
  few = copy numbers.keys().first_items(batch_limit)
  expect sorted_by_rank(few)[..few.size] == few.sorted()
}

// Snapshots get even stamps here, and births odd ones.
test "each birth is found after the stamps that are earlier" (taken: Set<u8>, born: List<u8>) {
  stamps = [headers.beginning] + taken.keys().sorted().map(time => Stamp(2 * u64(time) + 2))
  var batch = Batch.new()
  for time in born.first_items(batch_limit) {
    batch.add(Freed { block: 8, length: 32, birth: Stamp(2 * u64(time) + 1) })
  }

  found = batch.find_births(stamps)
  for at, freed in batch.blocks {
    expect stamps.count(stamp => stamp < freed.birth) == found[at] + 1
  }
}
