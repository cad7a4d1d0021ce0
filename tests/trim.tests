// Worked examples of giving back the room at the end. A block of 32 bytes takes 64.
import snapheap { Heap }
import ./helpers { add, contents }

fn counts(heap: Heap) -> (Size, Size, Size) {
  (heap.live_bytes(), heap.held_bytes, heap.free_bytes())
}

test "a trim cuts back to where the last block ends" {
  var heap = Heap.new(1024)
  [a, b, c] = [add(edit heap, 'A'), add(edit heap, 'B'), add(edit heap, 'C')]
  heap.free(c)
  expect heap.trim(0) == 896
  expect counts(heap) == (128, 0, 0) and heap.largest_size() is none
  expect heap.read(a) == contents('A') and heap.read(b) == contents('B')
  expect heap.read(c) fails :freed
  expect heap.trim(0) == 0
}

test "a trim keeps its floor, which is rounded down" {
  var heap = Heap.new(1024)
  _ = add(edit heap, 'A')
  for floor in [1 << 56, 2000, 1024] { expect heap.trim(floor) == 0 }
  expect heap.trim(1000) == 32 and heap.largest_size() == 896
  expect heap.trim(95) == 912
  expect heap.free_bytes() == 16 and heap.largest_size() is none
  expect heap.grow(64) fails :would_shrink
  heap.grow(96)
  expect heap.largest_size() == 0
}

test "free room before a block stays, and an empty heap is trimmed to nothing" {
  var heap = Heap.new(1024)
  [a, b, c] = [add(edit heap, 'A'), add(edit heap, 'B'), add(edit heap, 'C')]
  for block in [a, b] { heap.free(block) }
  expect heap.trim(0) == 832
  expect heap.free_bytes() == 128 and heap.largest_size() == 96
  heap.free(c)
  expect heap.trim(0) == 192 and counts(heap) == (0, 0, 0)
  for block in [a, b, c] { expect heap.read(block) fails :freed }

  heap.grow(64)
  d = add(edit heap, 'D')
  for block in [a, b, c] { expect heap.read(block) fails :freed }
  expect heap.read(d) == contents('D')
}

test "plans go by the trimmed capacity" {
  var heap = Heap.new(1024)
  [a, _] = [add(edit heap, 'A'), add(edit heap, 'B')]
  s1 = heap.snapshot()
  heap.free(a)
  expect heap.plan(33) == :fits
  expect heap.trim(0) == 896
  expect heap.plan(32) == :drop(s1, s1) and heap.plan(33) == :no_drop_helps
  heap.grow(208)
  expect heap.largest_size() == 48
}

test "a trim stops at a held block that lies past the last live one" {
  var heap = Heap.new(1024)
  [a, b, c] = [add(edit heap, 'A'), add(edit heap, 'B'), add(edit heap, 'C')]
  heap.free(b)
  s1 = heap.snapshot()
  heap.free(c)
  expect heap.trim(0) == 832 and counts(heap) == (64, 64, 64)
  expect heap.read_at(s1, c) == contents('C')
  expect heap.largest_size_after(s1, s1) == 96
  expect heap.recoverable(s1, s1) == 64 and heap.drop(s1) == 64
  expect heap.trim(0) == 128 and heap.read(a) == contents('A')
}

test "a trim stops at a held block though none is live" {
  var heap = Heap.new(1024)
  a = add(edit heap, 'A')
  s1 = heap.snapshot()
  heap.free(a)
  expect heap.trim(0) == 960 and counts(heap) == (0, 64, 0)
  expect heap.read_at(s1, a) == contents('A')
  heap.drop(s1)
  expect heap.trim(0) == 64
}

test "a handle from far past the trimmed end is refused, before and after growing again" {
  var heap = Heap.new(1 << 16)
  blocks = List.filled_by(1024, _ => add(edit heap, 'A'))
  for block in blocks { heap.free(block) }
  reader = heap.snapshot()
  heap.trim(each(0, 1008, 1024, 4096))
  for _ in 0..2 {
    for block in blocks {
      expect heap.free(block) fails :freed
      expect heap.read_at(reader, block) fails :not_in_snapshot
    }

    heap.grow(1 << 16)
  }
}

test "what a small trim cuts off is no part of the capacity, and comes back blank" {
  var heap = Heap.new(1_024_000)
  blocks = List.filled_by(16_000, _ => add(edit heap, 255))
  heap.free(blocks[15_999])
  expect heap.trim(0) == 64
  expect heap.free_bytes() == 0 and heap.largest_size() is none
  expect heap.allocate("") fails :full

  heap.grow(1_024_000)
  expect heap.largest_size() == 32
  zeroed = heap.allocate_zeroed(32)
  expect heap.read(zeroed) == contents(0)
  expect heap.read(blocks[15_999]) fails :freed
}
