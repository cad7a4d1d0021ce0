// The package's rules, proved for any series of calls. Users can't import this file, and nothing
// runs it. The claims here use the real calls wherever they can, and not the proofs' own terms.
import ./snapheap { Block, Heap, Refusal, Snapshot, can_follow, changes_only, keeps }

pub type Call =
  | allocate(List<u8>)
  | allocate_zeroed(Size)
  | write(Block, List<u8>)
  | free(Block)
  | snapshot
  | drop(Snapshot)
  | drop_range(Snapshot, Snapshot)
  | largest_size
  | largest_size_after(Snapshot, Snapshot)
  | plan(Size, (Snapshot, Snapshot)?)
  | grow(Size)
  | trim(Size)

// Until its snapshot is dropped, a reader gets the bytes that a block had when it was taken.
pub fn a_reader_keeps_its_edition(edit heap: Heap, block: Block, calls: [Call]) -> Bool {
  claim result

  contents = copy (heap.read(block) catch _ { return true })
  reader = heap.snapshot()
  make_all(edit heap, calls)
  if not heap.snapshots().has(reader) { return true }
  seen = heap.read_at(reader, block) catch _ { return false }
  seen == contents
}

// A freed block is held just while a snapshot from between its birth and its freeing remains. So
// one from before its birth, however ancient, never holds it.
pub fn a_block_is_held_just_while_needed(
  edit heap: Heap,
  contents: [u8],
  during: [Call],
  after: [Call],
) -> Bool {
  claim result

  earlier = heap.snapshots()
  block = heap.allocate(contents) catch _ { return true }
  make_all(edit heap, during)
  at_death = heap.snapshots()
  heap.free(block) catch _ { return true }
  make_all(edit heap, after)
  proof snapheap.held_blocks_are_needed(heap)
  is_needed = heap.snapshots().any(each => at_death.has(each) and not earlier.has(each))
  heap.state(block) == if is_needed { :held } else { :released }
}

pub fn a_prediction_comes_true(edit heap: Heap, oldest: Snapshot, newest: Snapshot) -> Bool {
  claim result

  predicted = heap.recoverable(oldest, newest) catch _ { return true }
  (free_bytes, held_bytes) = (heap.free_bytes(), heap.held_bytes)
  released = heap.drop_range(oldest, newest) catch _ { return false }
  released == predicted
    and heap.free_bytes() == free_bytes + predicted
    and heap.held_bytes == held_bytes - predicted
}

// A block of the largest size or less is accepted, and any longer one is refused.
pub fn the_largest_size_is_exact(edit heap: Heap, contents: [u8], is_zeroed: Bool) -> Bool {
  claim result

  fits = heap.largest_size() is some(largest) and contents.size <= largest
  fits == is_accepted(edit heap, contents, is_zeroed)
}

pub fn a_plan_knows_what_fits_now(
  edit heap: Heap,
  contents: [u8],
  is_zeroed: Bool,
  limit: (Snapshot, Snapshot)?,
) -> Bool {
  claim result

  plan = heap.plan(contents.size, limit) catch _ { return true }
  (plan is :fits) == is_accepted(edit heap, contents, is_zeroed)
}

pub fn growing_changes_no_prediction(
  edit heap: Heap,
  capacity: Size,
  oldest: Snapshot,
  newest: Snapshot,
) -> Bool {
  claim result

  predicted = heap.recoverable(oldest, newest) catch _ { return true }
  heap.grow(capacity) catch _ {}
  predicted == (heap.recoverable(oldest, newest) catch _ { return false })
}

pub fn trimming_changes_no_prediction(
  edit heap: Heap,
  floor: Size,
  oldest: Snapshot,
  newest: Snapshot,
) -> Bool {
  claim result

  predicted = heap.recoverable(oldest, newest) catch _ { return true }
  heap.trim(floor)
  predicted == (heap.recoverable(oldest, newest) catch _ { return false })
}

// A trim costs nothing but free bytes, and says how many.
pub fn trimming_takes_only_free_bytes(edit heap: Heap, floor: Size) -> Bool {
  claim result

  (live, held, free) = (heap.live_bytes(), heap.held_bytes, heap.free_bytes())
  cut = heap.trim(floor)
  (heap.live_bytes(), heap.held_bytes, heap.free_bytes() + cut) == (live, held, free)
}

// Only a write to a live block changes it, and only freeing it ends its life.
pub fn a_live_block_is_left_alone(edit heap: Heap, contents: [u8], calls: [Call]) -> Bool {
  claim result

  block = heap.allocate(contents) catch _ { return true }
  for call in calls {
    invariant heap.is_live(block), heap.contents_of(block) == contents

    if not call.is_about(block) { make(edit heap, call) }
  }

  seen = heap.read(block) catch _ { return false }
  seen == contents
}

// `writable` lends a place, so it can't have claims of its own. It lends all of a block's contents,
// and is refused just if the block isn't live or a snapshot sees it.
pub fn a_write_lands_in_its_block(edit heap: Heap, block: Block, contents: [u8]) fails Refusal {
  claim succeeds == ((old heap).is_live(block) and not (old heap).is_needed(block))
  claim if fails { identical(heap, old heap) }
  claim if succeeds { heap.is_live(block) and heap.contents_of(block) == contents }
  claim changes_only(old heap, heap, block)

  heap.writable(block).copy_from(contents)
  proof snapheap.contents_follow_header(heap, block)
}

// Asking to write changes nothing by itself, and shows the bytes that are there.
pub fn writable_lends_the_contents(edit heap: Heap, block: Block) -> List<u8> fails Refusal {
  claim identical(heap, old heap)
  claim if succeeds { result == heap.contents_of(block) }

  proof snapheap.contents_follow_header(heap, block)
  copy heap.writable(block)
}

pub fn a_released_block_never_returns(
  edit heap: Heap,
  block: Block,
  first: [Call],
  later: [Call],
) -> Bool {
  claim result

  heap.free(block) catch _ { return true }
  make_all(edit heap, first)
  if heap.state(block) is not :released { return true }
  make_all(edit heap, later)
  heap.state(block) is :released
}

pub fn a_dropped_snapshot_never_returns(
  edit heap: Heap,
  snapshot: Snapshot,
  calls: [Call],
) -> Bool {
  claim result

  _ = heap.drop(snapshot) catch _ { return true }
  make_all(edit heap, calls)
  not heap.snapshots().has(snapshot)
}

fn is_accepted(edit heap: Heap, contents: [u8], is_zeroed: Bool) -> Bool {
  if is_zeroed {
    _ = heap.allocate_zeroed(contents.size) catch _ { return false }
  } else {
    _ = heap.allocate(contents) catch _ { return false }
  }

  true
}

fn Call.is_about(self, block: Block) -> Bool {
  match self {
    :write(changed, _) | :free(changed) => changed == block
    else => false
  }
}

fn make_all(edit heap: Heap, calls: [Call]) {
  claim can_follow(old heap, heap)

  for call in calls { make(edit heap, call) }
}

fn make(edit heap: Heap, call: Call) {
  claim can_follow(old heap, heap)
  claim call is :grow(_) or heap.capacity() <= (old heap).capacity()
  claim call is :trim(_) or heap.capacity() >= (old heap).capacity()
  claim every block: Block {
    if (old heap).is_live(block) and not call.is_about(block) { keeps(old heap, heap, block) }
  }

  _ = {
    match call {
      :allocate(contents) => _ = heap.allocate(contents)
      :allocate_zeroed(size) => _ = heap.allocate_zeroed(size)
      :write(block, contents) => heap.writable(block).copy_from(contents)
      :free(block) => heap.free(block)
      :snapshot => _ = heap.snapshot()
      :drop(snapshot) => _ = heap.drop(snapshot)
      :drop_range(oldest, newest) => _ = heap.drop_range(oldest, newest)
      :largest_size => _ = heap.largest_size()
      :largest_size_after(oldest, newest) => _ = heap.largest_size_after(oldest, newest)
      :plan(size, limit) => _ = heap.plan(size, limit)
      :grow(capacity) => heap.grow(capacity)
      :trim(floor) => _ = heap.trim(floor)
    }
  } catch _ {}
}
