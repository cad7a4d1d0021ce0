// Worked examples that each go through several of the heap's jobs. A block of 32 bytes takes 64.
import snapheap { Block, Heap, Refusal }
import ./holding { hold_one_block }
import ./helpers { add, contents }

test "each refusal shows as a sentence" {
  (refusal, words): (Refusal, Str) = each(
    (:full, "the heap has no free stretch that's long enough"),
    (:freed, "the block has been freed"),
    (:frozen, "the block can't be changed while a snapshot sees it"),
    (:dropped, "the snapshot has been dropped"),
    (:not_in_snapshot, "the block wasn't live when the snapshot was taken"),
    (:backward_range, "the range's oldest snapshot is newer than its newest"),
    (:would_shrink, "the new capacity is less than the present one"),
  )

  expect "{refusal}" == words
}

test "sixteen zeros make a handle, which finds no block" {
  for size in [0, 15, 17] { expect Block.from_bytes(List.filled(size, u8(0))) is none }
  zeros = try Block.from_bytes(List.filled(16, u8(0)))
  var heap = Heap.new(1024)
  empty = heap.allocate("")
  s1 = heap.snapshot()
  expect heap.state(zeros) == :released
  expect heap.read(zeros) fails :freed
  expect heap.free(zeros) fails :freed
  expect heap.read_at(s1, zeros) fails :not_in_snapshot
  expect heap.read_at(s1, empty).is_empty()
}

test "a snapshot that's taken after a trim is newer than those dropped before it" {
  var heap = Heap.new(1024)
  a = add(edit heap, 'A')
  [s1, s2] = [heap.snapshot(), heap.snapshot()]
  for reader in [s1, s2] { heap.drop(reader) }
  expect heap.trim(0) == 960

  s3 = heap.snapshot()
  expect s1 < s2 and s2 < s3 and heap.snapshots() == [s3]
  expect heap.read_at(s3, a) == contents('A')
  for reader in [s1, s2] { expect heap.read_at(reader, a) fails :dropped }
  expect heap.writable(a) fails :frozen
}

test "a snapshot that inherits a block still releases its own" {
  var heap = Heap.new(128)
  a = add(edit heap, 'A')
  s1 = heap.snapshot()
  b = add(edit heap, 'B')
  s2 = heap.snapshot()
  heap.free(b)
  s3 = heap.snapshot()
  heap.free(a)
  s4 = heap.snapshot()

  expect heap.drop(s3) == 0
  expect heap.read_at(s2, a) == contents('A') and heap.read_at(s2, b) == contents('B')
  expect heap.recoverable(s2, s2) == 64 and heap.drop(s2) == 64
  expect heap.state(b) == :released and heap.state(a) == :held
  expect heap.read_at(s1, a) == contents('A')
  expect heap.drop(s1) == 64
  expect heap.largest_size() == 96 and heap.snapshots() == [s4]
}

test "snapshots read, predict and plan as before once a trim has moved their records" {
  var heap = Heap.new(1_048_576)
  a = add(edit heap, 'A')
  s1 = heap.snapshot()
  b = add(edit heap, 'B')
  s2 = heap.snapshot()
  for block in [a, b] { heap.free(block) }
  expect heap.trim(0) == 1_048_448

  expect heap.read_at(s1, a) == contents('A')
  expect heap.read_at(s1, b) fails :not_in_snapshot
  expect heap.read_at(s2, a) == contents('A') and heap.read_at(s2, b) == contents('B')
  expect heap.recoverable(s1, s1) == 0 and heap.recoverable(s2, s2) == 64
  expect heap.recoverable(s1, s2) == 128
  expect heap.plan(32) == :drop(s2, s2) and heap.plan(33) == :drop(s1, s2)
  expect heap.plan(97) == :no_drop_helps
}

test "long stretches of one class are still found after a trim has emptied their index" {
  var heap = Heap.new(12_464)
  blocks = [0, 4064, 0, 4096, 0, 4080, 0].map(size => heap.allocate_zeroed(size))
  expect heap.free_bytes() == 0
  for at in [1, 3, 5] { heap.free(blocks[at]) }
  expect heap.largest_size() == 4096

  heap.grow(1_048_576)
  expect heap.trim(0) == 1_036_112
  expect heap.allocate_zeroed(4081) succeeds
  expect heap.allocate_zeroed(4081) fails :full
  expect heap.largest_size() == 4080
}

test "a plan weighs blocks that one snapshot sees against those that five or a hundred see" {
  var heap = Heap.new(13_568)
  long = heap.allocate_zeroed(288)
  var readers = List.filled_by(5, _ => heap.snapshot())
  heap.free(long)
  _ = heap.allocate_zeroed(32)
  for _ in 0..5 { readers.push(hold_one_block(edit heap)) }
  _ = heap.allocate_zeroed(32)
  many = List.filled_by(200, _ => heap.allocate_zeroed(32))
  for _ in 0..100 { readers.push(heap.snapshot()) }
  for block in many { heap.free(block) }

  [s1, s2, _, _, s5, s6, _, _, s9, s10, s11, ..] = readers else panic("there are 110 readers")
  (s109, s110) = (readers[108], readers[109])
  expect heap.plan(224) == :drop(s6, s9)
  expect heap.plan(288) == :drop(s1, s5) and heap.plan(288, limit: (s2, s110)) == :drop(s6, s10)
  expect heap.plan(289) == :drop(s11, s110) and heap.plan(289, limit: (s1, s109)) == :no_drop_helps
}
