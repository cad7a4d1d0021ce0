// Times an encyclopedia's change feed, with a writer, readers and an operator.
//
//     change_feed READERS [EDITS]
//
// The time goes to standard error. Standard output has a digest of every answer, handles included,
// so two builds that print the same there have put every block in the same place.
import random { Rng }
import snapheap { Block, Heap, Snapshot }

const capacity = 1 << 31
const entry_count = 1_000_000
const busy_count = 1000
const longest_entry = 32 * 1024
const edits_per_reader = 50
const edits_per_review = 100_000
const ranges_per_review = 20

// A reader looks its entries up as it arrives, and reads them just before it leaves.
type Reader { snapshot: Snapshot, wanted: List<Block> }

type Feed {
  heap: Heap,
  rng: Rng,
  text: List<u8>,
  entries: List<Block> = [],
  // Oldest first. One who leaves out of turn leaves a gap.
  readers: Deque<Reader?> = Deque(),
  reader_count: Size = 0,
  digest: u64 = 0,
}

fn Feed.note(edit self, answer: u64) { @digest = @digest *% 31 +% answer }

fn Feed.pick_entry(edit self) -> Int {
  @rng.below(if @rng.below(2) == 0 { busy_count } else { entry_count })
}

fn Feed.write(edit self) -> Block {
  size = @rng.between(16, if @rng.below(100) == 0 { longest_entry } else { 512 })
  block = @heap.allocate(@text[longest_entry - size..])
  @note(block.to_bytes().load_le64(0))
  block
}

fn Feed.replace_entry(edit self) {
  entry = @pick_entry()
  revised = @write()
  @heap.free(replace(edit @entries[entry], revised))
}

fn Feed.admit_reader(edit self) {
  wanted = List.filled_by(@rng.between(40, 60), _ => @entries[@pick_entry()])
  @readers.push_back(Reader { snapshot: @heap.snapshot(), wanted })
  @reader_count += 1
}

fn Feed.next_to_leave(edit self) -> Reader {
  is_in_turn = @rng.below(4) != 0
  loop {
    found = if is_in_turn {
      @readers.pop_front() else panic("there's a reader")
    } else {
      @readers[@rng.below(@readers.size)].take()
    }

    if take found is some(reader) { return reader }
  }
}

fn Feed.dismiss_reader(edit self) {
  reader = @next_to_leave()
  for block in reader.wanted {
    text = @heap.read_at(reader.snapshot, block)
    @note(u64(text.size + Int(text[0]) + Int(text[text.size - 1])))
  }

  @drop_as_predicted(reader.snapshot, reader.snapshot)
  @reader_count -= 1
}

fn Feed.drop_as_predicted(edit self, oldest: Snapshot, newest: Snapshot) {
  predicted = @heap.recoverable(oldest, newest)
  if @heap.drop_range(oldest, newest) != predicted { panic("a prediction was wrong") }
  @note(u64(predicted))
}

// The operator asks about ranges from three snapshots to all of them. Then three readers are sent
// away, though never the ancient one.
fn Feed.review(edit self) {
  snapshots = @heap.snapshots()
  for step in 0..ranges_per_review {
    count = 3 + (snapshots.size - 3) * step / (ranges_per_review - 1)
    first = @rng.below(snapshots.size - count + 1)
    @note(u64(@heap.recoverable(snapshots[first], snapshots[first + count - 1])))
  }

  first = @rng.between(1, snapshots.size - 3)
  (oldest, newest) = (snapshots[first], snapshots[first + 2])
  @drop_as_predicted(oldest, newest)
  for at in 0..@readers.size {
    if @readers[at] is some(reader) and oldest <= reader.snapshot <= newest {
      @readers[at] = none
      @reader_count -= 1
    }
  }
}

fn main() -> u8 {
  numbers = Env.args().map(arg => arg.to_int() else 0)
  reader_limit = numbers.get(0) else 0
  edit_count = numbers.get(1) else 10_000_000
  if reader_limit < 3 or edit_count < 1 {
    Log.line("usage: change_feed READERS [EDITS], with at least 3 readers")
    return 2
  }

  start = Clock.monotonic()
  var rng = random.new(1)
  text = rng.bytes(longest_entry)
  var feed = Feed { heap: Heap.new(capacity), rng, text }
  feed.entries = List.filled_by(entry_count, _ => feed.write())
  _ = feed.heap.snapshot()  // This is the ancient reader's.

  filled = Clock.monotonic()
  for edits in 1..=edit_count {
    feed.replace_entry()
    if edits % edits_per_reader == 0 {
      if feed.reader_count == reader_limit { feed.dismiss_reader() }
      feed.admit_reader()
    }

    if edits % edits_per_review == 0 { feed.review() }
  }

  Log.line("filled in {(filled - start).ms()} ms, edited in {(Clock.monotonic() - filled).ms()} ms")
  Console.print("{feed.heap.live_bytes()} live, {feed.heap.held_bytes} held, digest {feed.digest}")
  0
}
