// Compares the heap with a plain version of itself. The model in model.tests says which blocks are
// held. This one also says where each block goes, which decides when a tight heap is `:full`.
import random
import snapheap { Block, Heap, Snapshot }

data Stretch { start: Int, length: Int }
data PlainBlock { place: Stretch, birth: Int }

// A run's key is the oldest snapshot that saw its blocks when they were freed.
data PlainSnapshot { stamp: Int, runs: Map<Int, List<Stretch>> = Map() }

// The gap that was made or changed last is at the end of `gaps`.
data PlainHeap {
  capacity: Size = 0,
  gaps: List<Stretch> = [],
  snapshots: List<PlainSnapshot> = [],
  clock: Int = 0,
}

// Lengths are in the same class if they agree in their top six bits.
fn class_floor(length: Int) -> Int {
  var step = 1
  while length / step >= 64 { step *= 2 }
  length / step * step
}

// Tries the latest gap of the length's own class, then the latest of the next class that has any,
// and then the rest.
fn PlainHeap.choose_gap(self, length: Int) -> Int? {
  floors = @gaps.map(gap => class_floor(gap.length))
  own = class_floor(length)
  if floors.find_last(own) is some(at) and @gaps[at].length >= length { return at }
  if floors.filter(floor => floor > own).min() is some(higher) { return floors.find_last(higher) }
  @gaps.find_last_where(gap => gap.length >= length)
}

fn PlainHeap.allocate(edit self, size: Int) -> PlainBlock? {
  length = 32 + (size + 15) / 16 * 16
  gap = @gaps.remove(try @choose_gap(length))
  if gap.length > length {
    @gaps.push(Stretch { start: gap.start + length, length: gap.length - length })
  }

  @clock += 1
  PlainBlock { place: Stretch { start: gap.start, length }, birth: @clock }
}

fn PlainHeap.largest_size(self) -> Size? { Size.of((try @gaps.map(gap => gap.length).max()) - 32) }

fn PlainHeap.release(edit self, place: Stretch) {
  var start = place.start, end = place.start + place.length
  if @gaps.find_where(gap => gap.start + gap.length == start) is some(at) {
    start = @gaps.remove(at).start
  }

  if @gaps.find_where(gap => gap.start == end) is some(at) { end += @gaps.remove(at).length }
  @gaps.push(Stretch { start, length: end - start })
}

fn PlainHeap.grow(edit self, capacity: Size) {
  gained = capacity / 16 * 16 - @capacity
  if gained > 0 { @release(Stretch { start: @capacity, length: gained }) }
  @capacity += gained
}

fn PlainHeap.trim(edit self, floor: Size) -> Int {
  at = @gaps.find_where(gap => gap.start + gap.length == @capacity) else return 0
  cut = min(@gaps[at].length, @capacity - floor / 16 * 16)
  if cut <= 0 { return 0 }
  gap = @gaps.remove(at)
  if cut < gap.length {
    @gaps.push(Stretch { start: gap.start, length: gap.length - cut })
  }

  @capacity -= cut
  cut
}

fn PlainSnapshot.prepend(edit self, key: Int, places: List<Stretch>) {
  @runs[key] = places + (@runs.get(key) else [])
}

fn PlainHeap.free(edit self, block: PlainBlock) {
  if @snapshots.first_where(each => each.stamp > block.birth)?.stamp is some(first_seen) {
    @clock += 1
    @snapshots[@snapshots.size - 1].prepend(first_seen, [block.place])
  } else {
    @release(block.place)
  }
}

fn PlainHeap.snapshot(edit self) {
  @clock += 1
  @snapshots.push(PlainSnapshot { stamp: @clock })
}

// Returns the places that it released.
fn PlainHeap.drop(edit self, at: Int) -> List<Stretch> {
  var runs = @snapshots.remove(at).runs, released = List<Stretch>()
  for key in reverse runs.keys().sorted() {
    if at > 0 and key <= @snapshots[at - 1].stamp { break }
    for place in runs.swap_remove(key) else panic("the run exists") {
      @release(place)
      released.push(place)
    }
  }

  if at > 0 {
    edit heir = @snapshots[at - 1]
    if runs.size > heir.runs.size { swap(edit runs, edit heir.runs) }
    for key, places in runs { heir.prepend(key, places) }
  }

  released
}

// The two heaps, which are given the same calls.
type Pair {
  heap: Heap,
  plain: PlainHeap,
  blocks: List<(Block, PlainBlock)> = [],
  snapshots: List<Snapshot> = [],
  last_freed_at: Map<Int, (Block, List<u8>)> = Map(),  // With the contents that it had.
  asking: random.Rng? = none,  // If there is one, it picks questions to ask between the calls.
}

fn Pair.new(capacity: Size) -> Pair {
  var plain = PlainHeap {}
  plain.grow(capacity)
  Pair { heap: Heap.new(capacity), plain }
}

// The plain heap isn't told of these calls, so the two only stay alike if they change nothing.
fn Pair.maybe_ask(edit self) {
  edit rng = @asking else return
  if rng.chance(0.7) { return }
  if @plain.capacity > 0 { expect @heap.grow(@plain.capacity - 1) fails :would_shrink }
  expect @heap.trim(@plain.capacity) == 0
  @heap.grow(@plain.capacity + 15)
  expect @heap.largest_size() == @plain.largest_size()
  if @snapshots.is_empty() { return }
  first = rng.below(@snapshots.size)
  last = rng.between(first, @snapshots.size - 1)
  var after = copy @plain
  for _ in first..=last { _ = after.drop(first) }
  expect @heap.largest_size_after(@snapshots[first], @snapshots[last]) == after.largest_size()
  if after.largest_size() is some(size) {
    expect @heap.plan(size, limit: (@snapshots[first], @snapshots[last])) is not :no_drop_helps
  }
}

// Returns false if both heaps are full.
fn Pair.allocate(edit self, size: Size) -> ignorable Bool {
  @maybe_ask()
  expected = @plain.allocate(size) else {
    expect @heap.allocate_zeroed(size) fails :full
    return false
  }

  block = @heap.allocate(List.filled(size, u8.wrap(expected.birth)))
  expect block.to_bytes().load_le64s(word => Int(word))
    == [expected.place.start + 8, expected.birth]
  @blocks.push((block, expected))
  true
}

fn Pair.free(edit self, at: Int) {
  @maybe_ask()
  (block, expected) = @blocks.remove(at)
  contents = @heap.read(block)
  expect contents == List.filled(contents.size, u8.wrap(expected.birth))
  @last_freed_at[expected.place.start] = (block, contents)
  @heap.free(block)
  @plain.free(expected)
}

fn Pair.snapshot(edit self) {
  @snapshots.push(@heap.snapshot())
  @plain.snapshot()
}

fn Pair.drop_range(edit self, first: Int, last: Int) {
  var expected = 0, leaving = List<Block>()
  for snapshot in @snapshots[first..=last] {
    for place in @plain.drop(first) {
      (block, contents) = @last_freed_at[place.start]
      expect @heap.read_at(snapshot, block) == contents
      expected += place.length
      leaving.push(block)
    }
  }

  (oldest, newest) = (@snapshots[first], @snapshots[last])
  expect @heap.recoverable(oldest, newest) == expected
  expect @heap.drop_range(oldest, newest) == expected
  expect leaving.all(block => @heap.state(block) is :released)
  @snapshots.remove_range(first, last + 1)
  expect @heap.snapshots() == @snapshots
}

// The seed sets how large the heap and its blocks are, and how often each step is taken.
fn run_tight_heap(seed: u32, asking: random.Rng? = none) {
  var rng = random.new(seed)
  var pair = Pair.new(16 * rng.between(2, 2000))
  pair.asking = asking
  longest = [16, 100, 512, 3000][rng.below(4)]
  weights = [30.0, 24.0, [0.5, 3.0, 15.0][rng.below(3)], [0.5, 3.0][rng.below(2)]]
  for _ in 0..600 {
    match rng.weighted(weights) else panic("the weights are positive") {
      0 => pair.allocate(rng.between(0, longest))
      1 => if not pair.blocks.is_empty() { pair.free(rng.below(pair.blocks.size)) }
      2 => pair.snapshot()
      else => if not pair.snapshots.is_empty() {
        first = rng.below(pair.snapshots.size)
        pair.drop_range(first, min(first + rng.below(3), pair.snapshots.size - 1))
      }
    }
  }
}

test "a tight heap places and refuses blocks as the plain one does" (seed: u32) {
  run_tight_heap(seed)
}

test "questions make no difference to a tight heap" (seed: u32) {
  run_tight_heap(seed, asking: random.new(~seed))
}

// Most of the gaps are in one or two classes, so many blocks have to go behind a shorter gap.
fn run_long_blocks(seed: u32, asking: random.Rng? = none) {
  var rng = random.new(seed)
  least = rng.between(950, 4200)
  spread = least / 24
  var pair = Pair.new(60 * least)
  pair.asking = asking
  while pair.allocate(least + rng.below(spread)) and pair.allocate(0) {}
  for step in 0..400 {
    if step % 100 < 20 or rng.chance(0.3) {
      // Seldom freeing a short block keeps most gaps apart, but has some of them joined.
      at = rng.below(pair.blocks.size)
      if pair.blocks[at].1.place.length > least or rng.chance(0.1) { pair.free(at) }
    } else {
      pair.allocate(least + rng.below(spread))
    }
  }
}

test "a full heap of long blocks of similar sizes places them as the plain one does" (seed: u32) {
  run_long_blocks(seed)
}

test "questions make no difference to a full heap of long blocks" (seed: u32) {
  run_long_blocks(seed, asking: random.new(~seed))
}

// Allocates a block, growing by up to `longest_step` at a time until it fits. Then it may take a
// snapshot, free a recent block and drop the oldest snapshot.
fn Pair.edit_with_growth(
  edit self,
  edit rng: random.Rng,
  longest: Size,
  longest_step: Size,
  chance_of_free: F64,
) {
  size = rng.between(0, longest)
  while not @allocate(size) {
    capacity = @plain.capacity + rng.below(longest_step)
    @heap.grow(capacity)
    @plain.grow(capacity)
  }

  if rng.chance(0.1) { @snapshot() }
  if rng.chance(chance_of_free) { @free(max(@blocks.size - 1 - rng.below(4), 0)) }
  if @snapshots.size > 2 { @drop_range(0, 0) }
}

test "a heap that grows whenever it's full places blocks as the plain one does" (seed: u32) {
  var rng = random.new(seed), pair = Pair.new(16)
  pair.asking = random.new(~seed)
  longest = [16, 512, 3000, 20_000][rng.below(4)]
  for _ in 0..100 {
    pair.edit_with_growth(edit rng, longest, longest_step: longest + 32, chance_of_free: 0.6)
  }
}

test "a heap that's trimmed and grown by turns places blocks as the plain one does" (seed: u32) {
  var rng = random.new(seed), pair = Pair.new(0)
  pair.asking = random.new(~seed)
  longest = [16, 512, 3000, 20_000][rng.below(4)]
  for _ in 0..100 {
    pair.edit_with_growth(edit rng, longest, longest_step: 4 * longest + 32, chance_of_free: 0.8)
    if rng.chance(0.5) {
      floor = max(pair.plain.capacity - rng.below(2 * longest + 32), 0)
      expect pair.heap.trim(floor) == pair.plain.trim(floor)
    }
  }
}

test "a small change feed goes as it does in the plain heap" {
  reader_count = each(3, 40)
  var pair = Pair.new(1 << 20), rng = random.new(1)
  for edits in -300..1500 {
    pair.allocate(rng.between(16, if rng.below(100) == 0 { 32 * 1024 } else { 512 }))
    if edits < 0 { continue }
    if edits % 10 == 0 { pair.snapshot() }
    pair.free(299 - rng.below(if rng.below(2) == 0 { 30 } else { 300 }))
    if pair.snapshots.size > 1 + reader_count {
      leaving = if rng.below(4) == 0 { rng.between(1, reader_count) } else { 1 }
      pair.drop_range(leaving, leaving)
    }
  }
}

test "lists of hundreds of runs are merged and released as in the plain heap" {
  var pair = Pair.new(1500 * 64), rng = random.new(each(0..3))
  for _ in 0..500 {
    for _ in 0..3 { pair.allocate(rng.below(33)) }
    pair.snapshot()
  }

  for count in [20, 500, 5, 500, 150, 150] {
    for _ in 0..count { pair.free(rng.below(pair.blocks.size)) }
    pair.snapshot()
  }

  // The order of the releases shows in where the next blocks go.
  while not pair.snapshots.is_empty() {
    leaving = max(pair.snapshots.size - 1 - rng.below(8), 0)
    pair.drop_range(leaving, leaving)
    for _ in 0..2 { pair.allocate(rng.below(33)) }
  }
}

test "where two lists share a run, the blocks of the one with fewer runs are released first" {
  (older_runs, newer_runs) = each((140, 135), (135, 140), (140, 20), (20, 140))
  var pair = Pair.new(140 * 4 * 32)
  for _ in 0..140 {
    for _ in 0..4 { pair.allocate(0) }
    pair.snapshot()
  }

  // Every other block stays, so no gaps are joined, and the next blocks retrace the releases.
  for run in 0..older_runs { pair.free(3 * run) }
  pair.snapshot()
  for run in reverse 0..newer_runs { pair.free(4 * run + 2 - min(run + 1, older_runs)) }
  pair.drop_range(140, 140)
  pair.drop_range(0, 139)
  while pair.allocate(0) {}
}
