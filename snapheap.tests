test footprint {
  0  => 32
  1  => 48
  16 => 48
  17 => 64
}

test "a block keeps its contents until it's freed" {
  var heap = Heap.new(1024)
  otter = heap.allocate("otter")
  expect heap.read(otter) == "otter".bytes
  expect heap.live_bytes() == 48 and heap.free_bytes() == 976
  heap.free(otter)
  expect heap.read(otter) fails :freed
  expect heap.live_bytes() == 0 and heap.free_bytes() == 1024
}

test "an old handle doesn't reach the block that took its place" {
  var heap = Heap.new(1024)
  otter = heap.allocate("otter")
  heap.free(otter)
  heron = heap.allocate("heron")
  expect heron.address == otter.address
  expect heap.read(otter) fails :freed
  expect heap.writable(otter) fails :freed
  expect heap.free(otter) fails :freed
  expect heap.read(heron) == "heron".bytes
}

test "contents that imitate a header don't revive an old handle" {
  var heap = Heap.new(1024)
  first = heap.allocate("")
  second = heap.allocate("")
  var imitation = List<u8>()
  for word in -1..3 {
    imitation.put_le64(heap.arena.load(second.address + 8 * word))
  }

  heap.free(first)
  heap.free(second)

  _ = heap.allocate(imitation)
  expect headers.birth(heap.arena, second.address) == second.birth
  expect heap.free(second) fails :freed
}

test "a zeroed block shows nothing of the one before it, and is filled in place" {
  var heap = Heap.new(1024)
  heap.free(heap.allocate("secret"))
  block = heap.allocate_zeroed(4)
  heap.writable(block)[1] = 7
  expect heap.read(block) == [0, 7, 0, 0]
}

test "one block can fill the heap, and a larger one is refused" {
  var heap = Heap.new(1024 + 15)
  expect heap.allocate_zeroed(each(993, 1 << 56)) fails :full
  _ = heap.allocate_zeroed(992)
  expect heap.free_bytes() == 0
  expect heap.allocate("") fails :full
}

test "a freed block is held until the last snapshot that sees it is dropped" {
  var heap = Heap.new(1024)
  otter = heap.allocate("otter")
  var readers: List<Snapshot> = [heap.snapshot(), heap.snapshot(), heap.snapshot()]
  heap.free(otter)
  expect heap.drop(readers.remove(each(0..3))) == 0
  expect heap.drop(readers.remove(each(0..2))) == 0
  expect heap.state(otter) == :held and heap.held_bytes == 48 and heap.live_bytes() == 0
  expect heap.read_at(readers[0], otter) == "otter".bytes

  expect heap.drop(readers[0]) == 48
  expect heap.state(otter) == :released and heap.held_bytes == 0 and heap.free_bytes() == 1024
}

test "snapshots from before a block's birth or after its death neither see it nor hold it" {
  var heap = Heap.new(1024)
  before = heap.snapshot()
  otter = heap.allocate("otter")
  during = heap.snapshot()
  heap.free(otter)
  after = heap.snapshot()
  expect heap.read_at(each(before, after), otter) fails :not_in_snapshot
  expect heap.drop(during) == 48
  expect heap.snapshots() == [before, after] and before < after
}

test "an ancient snapshot never holds a later block, so a small heap lasts forever" {
  var heap = Heap.new(3 * 48)
  original = heap.allocate("revision 0")
  ancient = heap.snapshot()
  var current = copy original
  for revision in 1..=1000 {
    reader = heap.snapshot()
    heap.free(replace(edit current, heap.allocate("revision {revision}")))
    heap.drop(reader)
    expect heap.held_bytes == 48
  }

  expect heap.read_at(ancient, original) == "revision 0".bytes
}

test "a held block can't be freed again, changed or read as live" {
  var heap = Heap.new(1024)
  otter = heap.allocate("otter")
  reader = heap.snapshot()
  heap.free(otter)
  expect heap.free(otter) fails :freed
  expect heap.writable(otter) fails :freed
  expect heap.read(otter) fails :freed
  expect heap.drop(reader) == 48
}

test "a block is frozen just while a snapshot sees it" {
  var heap = Heap.new(1024)
  _ = heap.snapshot()
  otter = heap.allocate("otter")
  reader = heap.snapshot()
  expect heap.writable(otter) fails :frozen
  heap.drop(reader)
  heap.writable(otter)[0] = 'u'
  expect heap.read(otter) == "utter".bytes
}

test "a dropped snapshot isn't mistaken for the next one" {
  var heap = Heap.new(1024)
  otter = heap.allocate("otter")
  dropped = heap.snapshot()
  heap.drop(dropped)
  _ = heap.snapshot()
  expect heap.drop(dropped) fails :dropped
  expect heap.read_at(dropped, otter) fails :dropped
}

test "a snapshot that reuses an early slot is still the newest" {
  var heap = Heap.new(0)
  [dropped, older] = [heap.snapshot(), heap.snapshot()]
  heap.drop(dropped)
  newer = heap.snapshot()
  expect newer.slot < older.slot and older < newer
  expect heap.recoverable(newer, older) fails :backward_range
}

test "a full heap can still take a snapshot, free and drop" {
  var heap = Heap.new(48)
  otter = heap.allocate("otter")
  reader = heap.snapshot()
  heap.free(otter)
  expect heap.allocate("heron") fails :full
  heap.drop(reader)
  expect heap.allocate("heron") succeeds
}

test "a range recovers what its snapshots share, though none of them would alone" {
  var heap = Heap.new(1024)
  old_block = heap.allocate_zeroed(100)
  ancient = heap.snapshot()
  shared = heap.allocate_zeroed(16)
  first = heap.snapshot()
  second = heap.snapshot()
  heap.free(old_block)
  heap.free(shared)
  latest = heap.snapshot()

  expect heap.recoverable(first, first) == 0 and heap.recoverable(second, second) == 0
  expect heap.recoverable(first, second) == 48
  expect heap.recoverable(ancient, latest) == 48 + 144
  expect heap.drop_range(first, second) == 48
  expect heap.snapshots() == [ancient, latest]
  expect heap.recoverable(ancient, ancient) == 144
}

test "a range that's backward, or has lost an end, is refused" {
  var heap = Heap.new(0)
  [a, b, c, d] = [heap.snapshot(), heap.snapshot(), heap.snapshot(), heap.snapshot()]
  heap.drop(b)
  expect heap.recoverable(d, c) fails :backward_range
  expect heap.drop_range(d, c) fails :backward_range
  for (oldest, newest) in [(a, b), (b, d)] {
    expect heap.recoverable(oldest, newest) fails :dropped
    expect heap.drop_range(oldest, newest) fails :dropped
  }

  expect heap.snapshots() == [a, c, d]
}

test "a reader follows a handle that's stored in a block" {
  var heap = Heap.new(1024)
  otter = heap.allocate("otter")
  index = heap.allocate(otter.to_bytes())
  reader = heap.snapshot()
  heap.free(index)
  heap.free(otter)
  found = try Block.from_bytes(heap.read_at(reader, index))
  expect heap.read_at(reader, found) == "otter".bytes
}

expect Block.from_bytes("too short") is none
expect Block.from_bytes([u8(255); handle_size]) is none

test "a handle with one bit changed finds no block" {
  var heap = Heap.new(1024)
  blocks = List.filled_by(8, _ => heap.allocate(""))
  for bit in 0..8 * handle_size {
    var bytes = blocks[3].to_bytes()
    bytes[bit / 8] ^= u8(1) << (bit % 8)
    damaged = Block.from_bytes(bytes) else continue
    expect heap.state(damaged) == :released
    expect heap.free(damaged) fails :freed
  }
}

test "predicting and dropping never look at the blocks that stay" {
  var heap = Heap.new(1 << 16)
  staying = List.filled_by(100, _ => heap.allocate(""))
  _ = heap.allocate("neighbor")  // Releasing a block does look at the tags on either side of it.
  ancient = heap.snapshot()
  leaving = heap.allocate("")
  reader = heap.snapshot()
  for block in staying[..50] { heap.free(block) }
  heap.free(leaving)

  // Reading a size or a link from any of these headers, live or held, would now panic.
  for block in staying {
    for word in -1..3 { heap.arena.store(block.address + 8 * word, u64.max_value()) }
  }

  expect heap.recoverable(ancient, reader) == 51 * 32
  expect heap.drop(reader) == 32
  expect heap.recoverable(ancient, ancient) == 50 * 32
}

test "a made-up handle is refused even if its stamp matches the bytes at its address" {
  var heap = Heap.new(128)
  real = heap.allocate("otter")
  for address in 0..128 {
    made_up = Block { address, birth: headers.birth(heap.arena, address) }
    expect heap.state(made_up) == if made_up == real { :live } else { :released }
  }
}
