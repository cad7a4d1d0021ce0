// Compares the heap with a model that's written from the spec's words. The model has no stamps and
// no dead lists: each snapshot is a copy of the set of blocks that were live when it was taken.
import random
import snapheap { Block, Heap, Plan, Snapshot, State }

data ModelBlock { handle: Block, contents: List<u8>, is_freed: Bool = false }
data ModelSnapshot { handle: Snapshot, sees: Set<Int> }

// A block's id is its position in `blocks`, which keeps every block that there has ever been.
data Model {
  capacity: Size,
  blocks: List<ModelBlock> = [],
  snapshots: List<ModelSnapshot> = [],
  dropped: List<Snapshot> = [],
}

fn Model.ids(self) -> List<Int> { List.filled_by(@blocks.size, id => id) }

fn is_seen(id: Int, snapshots: [ModelSnapshot]) -> Bool { snapshots.any(each => each.sees.has(id)) }

fn Model.state(self, id: Int) -> State {
  if not @blocks[id].is_freed { :live } else if is_seen(id, @snapshots) { :held } else { :released }
}

fn Model.ids_in(self, state: State) -> List<Int> { @ids().filter(id => @state(id) == state) }

fn room_for(size: Int) -> Int { 32 + (size + 15) / 16 * 16 }

fn Model.bytes(self, ids: [Int]) -> Int { ids.sum(id => room_for(@blocks[id].contents.size)) }

// The model lets the heap choose where blocks go, and learns that from their handles.
fn Model.longest_free_stretch(self) -> Int { @longest_stretch_around(@kept_by(@snapshots)) }

// The blocks that would be in memory if these were the only snapshots.
fn Model.kept_by(self, snapshots: [ModelSnapshot]) -> List<Int> {
  @ids().filter(id => not @blocks[id].is_freed or is_seen(id, snapshots))
}

fn Model.start_of(self, id: Int) -> Int { Int(@blocks[id].handle.to_bytes().load_le64(0)) - 8 }

fn Model.longest_stretch_around(self, ids: [Int]) -> Int {
  places = ids.map(id => (@start_of(id), @bytes([id])))
  var longest = 0, end = 0
  for (start, length) in places.sorted() + [(@capacity, 0)] {
    expect start >= end
    longest = max(longest, start - end)
    end = start + length
  }

  longest
}

fn Model.largest_size(self) -> Size? { Size.of(@longest_free_stretch() - 32) }

fn Model.largest_size_after(self, first: Int, last: Int) -> Size? {
  Size.of(@longest_stretch_around(@kept_by(@snapshots[..first] + @snapshots[last + 1..])) - 32)
}

data Outcome { first: Int, last: Int, largest: Size? }

// What dropping each range would do. Those with the fewest snapshots come first, oldest first.
fn Model.outcomes(self) -> List<Outcome> {
  var all = List<Outcome>()
  for count in 1..=@snapshots.size {
    for first in 0..=@snapshots.size - count {
      last = first + count - 1
      all.push(Outcome { first, last, largest: @largest_size_after(first, last) })
    }
  }

  all
}

fn accepts(largest: Size?, size: Size) -> Bool { largest is some(most) and size <= most }

fn Model.plan(self, size: Size, allowed: [Outcome]) -> Plan {
  if accepts(@largest_size(), size) { return :fits }
  found = allowed.first_where(each => accepts(each.largest, size)) else return :no_drop_helps
  :drop(@snapshots[found.first].handle, @snapshots[found.last].handle)
}

fn Model.recoverable(self, first: Int, last: Int) -> Int {
  @bytes(@ids_in(:held).filter(id => {
    not is_seen(id, @snapshots[..first]) and not is_seen(id, @snapshots[last + 1..])
  }))
}

fn Model.drop_range(edit self, first: Int, last: Int) {
  @dropped.append(@snapshots[first..=last].map(each => each.handle))
  @snapshots.remove_range(first, last + 1)
}

// A held block counts as a live one does, since it has to stay intact.
fn Model.trim(edit self, floor: Size) -> Int {
  if floor >= @capacity { return 0 }
  end = @kept_by(@snapshots).map(id => @start_of(id) + @bytes([id])).max() else 0
  cut = @capacity - max(end, floor / 16 * 16)
  @capacity -= cut
  cut
}

// A step's numbers are a size, or else pick among the blocks or snapshots that there are.
type Step =
  | allocate(u8)
  | write(u8)
  | free(u8)
  | snapshot
  | drop(u8)
  | drop_range(u8, u8)
  | follow_plan(u8)
  | grow(i8)  // The capacity to ask for, less the present one.
  | trim(u8)  // The floor, in 200ths of the present capacity.

fn take_step(edit heap: Heap, edit model: Model, step: Step) {
  match step {
    :allocate(size) => {
      contents = List.filled_by(size, at => u8.wrap(31 * model.blocks.size + at))
      handle = heap.allocate(contents) catch :full {
        expect model.longest_free_stretch() < room_for(size)
        return
      }

      model.blocks.push(ModelBlock { handle, contents })
    }
    :write(pick) => if not model.blocks.is_empty() {
      write(edit heap, edit model, Int(pick) % model.blocks.size)
    }
    :free(pick) => if not model.blocks.is_empty() {
      edit block = model.blocks[Int(pick) % model.blocks.size]
      if block.is_freed {
        expect heap.free(block.handle) fails :freed
      } else {
        heap.free(block.handle)
      }

      block.is_freed = true
    }
    :snapshot => {
      sees = Set.of(model.ids_in(:live))
      model.snapshots.push(ModelSnapshot { handle: heap.snapshot(), sees })
    }
    :drop(pick) => if not model.snapshots.is_empty() {
      at = Int(pick) % model.snapshots.size
      expect heap.drop(model.snapshots[at].handle) == model.recoverable(at, at)
      model.drop_range(at, at)
    }
    :drop_range(pick, more) => if not model.snapshots.is_empty() {
      first = Int(pick) % model.snapshots.size
      last = first + Int(more) % (model.snapshots.size - first)
      (oldest, newest) = (model.snapshots[first].handle, model.snapshots[last].handle)
      foretold = heap.largest_size_after(oldest, newest)
      expect heap.drop_range(oldest, newest) == model.recoverable(first, last)
      model.drop_range(first, last)
      expect foretold == model.largest_size()
      expect_largest_size(edit heap, foretold)
    }
    :follow_plan(size) => {
      plan = heap.plan(size)
      expect plan == model.plan(size, model.outcomes())
      if plan is :drop(oldest, newest) {
        heap.drop_range(oldest, newest)
        first = model.snapshots.count(each => each.handle < oldest)
        model.drop_range(first, model.snapshots.count(each => each.handle < newest))
      }

      block_count = model.blocks.size
      take_step(edit heap, edit model, :allocate(size))
      expect (model.blocks.size > block_count) == (plan is not :no_drop_helps)
    }
    :grow(change) => if change < 0 {
      if model.capacity == 0 { return }  // There's no smaller capacity to ask for.
      expect heap.grow(max(model.capacity + change, 0)) fails :would_shrink
    } else {
      heap.grow(model.capacity + change)
      model.capacity += change / 16 * 16
    }
    :trim(share) => {
      floor = model.capacity * Int(share) / 200
      expect heap.trim(floor) == model.trim(floor)
    }
  }
}

// Tries the size on the heap itself, so this doesn't depend on the model.
fn expect_largest_size(edit heap: Heap, largest: Size?) {
  expect heap.allocate_zeroed(largest.map(size => size + 1) else 0) fails :full
  if largest is some(size) { heap.free(heap.allocate_zeroed(size)) }
}

fn write(edit heap: Heap, edit model: Model, id: Int) {
  handle = model.blocks[id].handle
  if model.blocks[id].is_freed {
    expect heap.writable(handle) fails :freed
  } else if is_seen(id, model.snapshots) {
    expect heap.writable(handle) fails :frozen
  } else {
    heap.writable(handle).reverse()
    model.blocks[id].contents.reverse()
  }
}

// Asks the heap everything that can be asked, of every block, snapshot and range.
fn expect_agreement(edit heap: Heap, model: Model) {
  expect_same_blocks(heap, model)
  expect_dropped_are_refused(edit heap, model)
  expect heap.largest_size() == model.largest_size()
  outcomes = model.outcomes()
  expect_same_plans(edit heap, model, outcomes, none)
  for at, Outcome { first, last, largest } in outcomes {
    (oldest, newest) = (model.snapshots[first].handle, model.snapshots[last].handle)
    expect heap.recoverable(oldest, newest) == model.recoverable(first, last)
    expect heap.largest_size_after(oldest, newest) == largest

    // Trying every limit would take too long, so this tries about eight.
    if at % (outcomes.size / 8 + 1) != 0 { continue }
    inside = outcomes.filter(each => first <= each.first and each.last <= last)
    expect_same_plans(edit heap, model, inside, (oldest, newest))
  }
}

// Tries the sizes on either side of each one where the plan could change.
fn expect_same_plans(
  edit heap: Heap,
  model: Model,
  allowed: [Outcome],
  limit: (Snapshot, Snapshot)?,
) {
  for edge in Set.of(allowed.map(each => each.largest else 0) + [model.largest_size() else 0]) {
    for size in edge..=edge + 1 { expect heap.plan(size, limit) == model.plan(size, allowed) }
  }
}

fn expect_same_blocks(heap: Heap, model: Model) {
  expect heap.snapshots() == model.snapshots.map(each => each.handle)
  expect heap.live_bytes() == model.bytes(model.ids_in(:live))
  expect heap.held_bytes == model.bytes(model.ids_in(:held))
  expect heap.live_bytes() + heap.held_bytes + heap.free_bytes() == model.capacity

  for id, block in model.blocks {
    expect heap.state(block.handle) == model.state(id)
    if block.is_freed {
      expect heap.read(block.handle) fails :freed
    } else {
      expect heap.read(block.handle) == block.contents
    }

    for snapshot in model.snapshots {
      if snapshot.sees.has(id) {
        expect heap.read_at(snapshot.handle, block.handle) == block.contents
      } else {
        expect heap.read_at(snapshot.handle, block.handle) fails :not_in_snapshot
      }
    }
  }
}

fn expect_dropped_are_refused(edit heap: Heap, model: Model) {
  for dropped in model.dropped {
    expect heap.drop(dropped) fails :dropped
    for block in model.blocks.last_items(3) {
      expect heap.read_at(dropped, block.handle) fails :dropped
    }

    other = model.snapshots.last() else continue
    for (oldest, newest) in [(dropped, other.handle), (other.handle, dropped)] {
      expect heap.recoverable(oldest, newest) fails :dropped
      expect heap.largest_size_after(oldest, newest) fails :dropped
      expect heap.plan(0, limit: (oldest, newest)) fails :dropped
      expect heap.drop_range(oldest, newest) fails :dropped
    }
  }
}

// Compares the two after every `stride` steps, and ends by checking that no room was lost.
// Unless it's given a capacity or trimmed, the heap never fills, since no step takes more than 288
// bytes.
fn compare(steps: [Step], stride: Int = 1, capacity: Size? = none) {
  var model = Model { capacity: capacity else (288 * (steps.size + 1)) }
  var heap = Heap.new(model.capacity)
  for at, step in steps {
    take_step(edit heap, edit model, step)
    if (at + 1) % stride == 0 { expect_agreement(edit heap, model) }
  }

  for id in model.ids_in(:live) { heap.free(model.blocks[id].handle) }
  for snapshot in model.snapshots { heap.drop(snapshot.handle) }
  expect heap.free_bytes() == model.capacity
  expect_largest_size(edit heap, Size.of(model.capacity - 32))
}

type Steps = List<Step> where it.size <= 80

test "the heap agrees with the model" (steps: Steps) { compare(steps) }

// Generated lists seldom pile up snapshots, so these runs take more of them than they drop.
fn long_run(seed: u32) -> List<Step> {
  var rng = random.new(seed)
  List.filled_by(240, _ => {
    pick = u8(rng.below(256))
    match rng.below(20) {
      0..=5 => Step.allocate(pick)
      6..=12 => :free(pick)
      13..=16 => :snapshot
      17 => :write(pick)
      18 => :drop(pick)
      else => :drop_range(pick, u8(rng.below(3)))
    }
  })
}

test "the heap agrees with the model over a long run with many snapshots" (seed: u32) {
  compare(long_run(seed), stride: 40)
}

test "a heap that keeps filling up agrees with the model" (seed: u32, granules: u8) {
  compare(long_run(seed), stride: 40, capacity: 32 + 16 * Int(granules))
}

test "a writer who follows the plans in a tight heap agrees with the model" (
  seed: u32,
  granules: u8,
) {
  steps =
    long_run(seed).map(step => if step is :allocate(size) { :follow_plan(size) } else { step })
  compare(steps, stride: 40, capacity: 32 + 16 * Int(granules))
}

test "a tight heap that keeps growing agrees with the model" (seed: u32, granules: u8) {
  var rng = random.new(~seed), steps = List<Step>()
  for step in long_run(seed) {
    steps.push(step)
    if rng.chance(0.15) { steps.push(:grow(i8(rng.between(-20, 127)))) }
  }

  compare(steps, stride: 40, capacity: 32 + 16 * Int(granules % 64))
}

test "a heap that's trimmed and grown by turns agrees with the model" (seed: u32) {
  var rng = random.new(~seed), steps = List<Step>()
  for step in long_run(seed) {
    if step is :allocate(_) and rng.chance(0.7) {
      for _ in 0..3 { steps.push(:grow(i8(rng.between(-20, 127)))) }
    }

    steps.push(step)
    if rng.chance(0.2) {
      steps.push(:trim(u8([0, rng.between(150, 210)][rng.below(2)])))
    }
  }

  compare(steps, stride: 80, capacity: 1024)
}

// The blocks' lives are unrelated to their places, so a stretch can need any range.
test "plans agree with the model in a heap that's mostly held" (seed: u32) {
  var rng = random.new(seed), steps = List<Step>()
  for round in 0..10 {
    for _ in 0..8 { steps.push(:allocate(u8(rng.below(49)))) }
    for _ in 0..2 { steps.push(:free(u8(8 * round + rng.below(8)))) }
    for _ in 0..rng.between(1, 2) { steps.push(:snapshot) }
    for _ in 0..10 {
      steps.push(:free(u8(8 * round + 7 - rng.below(min(8 * round + 8, 24)))))
    }

    if rng.chance(0.4) { steps.push(:drop(u8(rng.below(256)))) }
  }

  compare(steps, stride: steps.size / 2, capacity: 3200)
}

test "lists of hundreds of runs keep and release the blocks that the model does" {
  var rng = random.new(each(0..2)), model = Model { capacity: 400 * 48 }
  var heap = Heap.new(model.capacity)
  for _ in 0..200 {
    for step in [Step.allocate(9), :allocate(16), :snapshot] {
      take_step(edit heap, edit model, step)
    }
  }

  // Two snapshots each get a run for every snapshot before them.
  for side in 0..2 {
    for id in side..400 by 2 {
      heap.free(model.blocks[id].handle)
      model.blocks[id].is_freed = true
    }

    take_step(edit heap, edit model, :snapshot)
  }

  while not model.snapshots.is_empty() {
    pick = max(model.snapshots.size - 1 - rng.below([4, 200][rng.below(2)]), 0)
    take_step(edit heap, edit model, :drop_range(u8(pick), u8(rng.below(16))))

    // The heap was full, so these overwrite what has just been released.
    for _ in 0..4 {
      take_step(edit heap, edit model, :allocate(u8(rng.below(100))))
    }

    expect_same_blocks(heap, model)
    expect_dropped_are_refused(edit heap, model)
  }
}

test "every lifetime among four snapshots, which are dropped in every order" {
  // There are five gaps around the snapshots. A block is born in one, and freed in it or a later
  // one.
  var steps = List<Step>(), death_gaps = List<Int>()
  for gap in 0..5 {
    for death_gap in gap..5 {
      steps.push(:allocate(u8(16 * death_gaps.size)))
      death_gaps.push(death_gap)
    }

    for id, death_gap in death_gaps {
      if death_gap == gap { steps.push(:free(u8(id))) }
    }

    if gap < 4 { steps.push(:snapshot) }
  }

  for pick in [each(0..4), each(0..3), each(0..2), 0] { steps.push(:drop(u8(pick))) }
  compare(steps)
}
