// Worked examples of a writer who meets a full heap. A block of 32 bytes takes 64.
import snapheap { Block, Heap, Snapshot, footprint }
import ./holding { hold_one_block }
import ./helpers { add }

// Makes a heap of 384 hold | A | B | C | D | E | F |. S1 holds A and C, and S2 holds D and E.
fn scatter(edit heap: Heap) -> ([Block; 6], Snapshot, Snapshot) {
  [a, b, c] = [add(edit heap, 'A'), add(edit heap, 'B'), add(edit heap, 'C')]
  s1 = heap.snapshot()
  for block in [a, c] { heap.free(block) }
  [d, e] = [add(edit heap, 'D'), add(edit heap, 'E')]
  s2 = heap.snapshot()
  for block in [d, e] { heap.free(block) }
  ([a, b, c, d, e, add(edit heap, 'F')], s1, s2)
}

// Makes a heap of 192 hold | A A | B |. The first three snapshots hold A, and the fourth holds B.
fn share(edit heap: Heap) -> (Block, [Snapshot; 4]) {
  a = add(edit heap, 'A', 96)
  [s1, s2, s3] = [heap.snapshot(), heap.snapshot(), heap.snapshot()]
  heap.free(a)
  (a, [s1, s2, s3, hold_one_block(edit heap)])
}

test "the largest size in a new heap" {
  (capacity, largest): (Size, Size?) = each((1000, 960), (32, 0), (31, none), (0, none))
  var heap = Heap.new(capacity)
  expect heap.largest_size() == largest
}

test "the largest size is that of the longest stretch, even behind others of its class" {
  var heap = Heap.new(3 * 32 + 4096 + 4128 + 4112)
  blocks = [4064, 4096, 4080].map(size => {
    _ = heap.allocate("")
    heap.allocate_zeroed(size)
  })

  for block in blocks { heap.free(block) }
  for largest in [4096, 4080, 4064] {
    expect heap.largest_size() == largest
    expect heap.allocate_zeroed(largest + 1) fails :full
    expect heap.allocate_zeroed(largest) succeeds
  }

  expect heap.largest_size() is none
}

test "two drops that recover the same bytes can make different room" {
  var heap = Heap.new(384)
  (_, s1, s2) = scatter(edit heap)
  expect heap.largest_size() is none
  expect heap.recoverable(s1, s1) == 128 and heap.recoverable(s2, s2) == 128
  expect heap.largest_size_after(s1, s1) == 32
  expect heap.largest_size_after(s2, s2) == 96
  expect heap.largest_size_after(s1, s2) == 160
  expect heap.largest_size_after(s2, s1) fails :backward_range

  heap.drop(s1)
  expect heap.largest_size_after(s1, s1) fails :dropped
}

test "a block's room only comes back with all of the snapshots that see it" {
  var heap = Heap.new(192)
  (_, [s1, s2, s3, s4]) = share(edit heap)
  expect heap.largest_size_after(s1, s2) is none
  expect heap.largest_size_after(s1, s3) == 96
  expect heap.largest_size_after(s2, s4) == 32
}

test "with no snapshots, a block either fits or no drop would make room" {
  var heap = Heap.new(1000)
  expect heap.plan(960) == :fits
  expect heap.plan(each(961, 1 << 56)) == :no_drop_helps
}

test "a plan goes by the stretch that a drop would make, and takes the oldest of equals" {
  var heap = Heap.new(384)
  (_, s1, s2) = scatter(edit heap)
  for size in [0, 32] { expect heap.plan(size) == :drop(s1, s1) }
  for size in [33, 96] { expect heap.plan(size) == :drop(s2, s2) }
  for size in [97, 160] { expect heap.plan(size) == :drop(s1, s2) }
  expect heap.recoverable(s1, s2) == 256 and footprint(161) == 208
  expect heap.plan(each(161, 1 << 56)) == :no_drop_helps
}

test "a plan stays inside its limit, and a bad limit is refused even if the block fits" {
  var heap = Heap.new(384)
  (_, s1, s2) = scatter(edit heap)
  expect heap.plan(32, limit: (s2, s2)) == :drop(s2, s2)
  expect heap.plan(97, limit: (s2, s2)) == :no_drop_helps
  expect heap.plan(32, limit: (s2, s1)) fails :backward_range

  heap.drop(s1)
  expect heap.plan(32) == :fits
  expect heap.plan(32, limit: (s1, s2)) fails :dropped
}

test "a plan takes the fewest snapshots, though an older range would do" {
  var heap = Heap.new(192)
  (_, [s1, _, s3, s4]) = share(edit heap)
  expect heap.plan(32) == :drop(s4, s4)
  expect heap.plan(33) == :drop(s1, s3)
  expect heap.plan(97) == :drop(s1, s4)
}

test "a plan doesn't count the snapshots that have been dropped" {
  var heap = Heap.new(192)
  a = add(edit heap, 'A')
  [s1, s2, s3] = [heap.snapshot(), heap.snapshot(), heap.snapshot()]
  heap.free(a)
  b = add(edit heap, 'B')
  readers = List.filled_by(4, _ => heap.snapshot())
  heap.free(b)
  _ = add(edit heap, 'C')
  expect heap.plan(32) == :drop(s1, s3)
  heap.drop_range(readers[1], readers[2])
  expect heap.plan(32) == :drop(readers[0], readers[3])
  heap.drop(s2)
  expect heap.plan(32) == :drop(s1, s3)
}

test "a new capacity is rounded down, and is refused if it's less" {
  var heap = Heap.new(1000)
  heap.grow(995)
  expect heap.grow(991) fails :would_shrink
  expect heap.free_bytes() == 992 and heap.largest_size() == 960
}

test "a heap with no room can grow" {
  var heap = Heap.new(0)
  heap.grow(47)
  expect heap.free_bytes() == 32
  expect heap.allocate("") succeeds
  expect heap.allocate("") fails :full
}

test "the new room is one stretch with the free room before it, now and later" {
  var heap = Heap.new(384)
  ([a, b, c, d, e, f], s1, s2) = scatter(edit heap)
  heap.free(f)
  heap.grow(512)
  expect (heap.live_bytes(), heap.held_bytes, heap.free_bytes()) == (64, 256, 192)
  expect heap.largest_size() == 160 and heap.largest_size_after(s2, s2) == 288
  for (reader, blocks, letters) in [(s1, [a, b, c], "ABC"), (s2, [b, d, e], "BDE")] {
    for at, block in blocks {
      expect heap.read_at(reader, block) == List.filled(32, letters[at])
    }
  }

  expect heap.read(f) fails :freed
  heap.free(b)
  expect heap.recoverable(s1, s2) == 320 and heap.drop_range(s1, s2) == 320
  expect heap.largest_size() == 480
}

test "room that's too short for a block still counts when more is added" {
  var heap = Heap.new(192)
  (a, [s1, _, _, s4]) = share(edit heap)
  heap.grow(208)
  expect heap.free_bytes() == 16 and heap.largest_size() is none
  expect heap.largest_size_after(s4, s4) == 48
  heap.grow(224)
  expect heap.largest_size() == 0
  heap.grow(67_108_864)
  expect heap.allocate_zeroed(67_108_641) fails :full
  expect heap.allocate_zeroed(67_108_640) succeeds
  expect heap.read_at(s1, a) == List.filled(96, u8('A'))
}

test "a handle that's kept inside a block is good after growing" {
  var heap = Heap.new(96)
  index = heap.allocate(heap.allocate("otter").to_bytes())
  heap.grow(1 << 24)
  expect heap.read(try Block.from_bytes(heap.read(index))) == "otter".bytes
}
