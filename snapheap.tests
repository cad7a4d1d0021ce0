test footprint {
  0  => 32
  1  => 48
  16 => 48
  17 => 64
}

test "a block keeps its contents until it's freed" {
  var heap = Heap.new(1024)
  otter = heap.allocate("otter")
  expect heap.read(otter) == "otter".bytes
  expect heap.live_bytes() == 48 and heap.free_bytes() == 976
  heap.free(otter)
  expect heap.read(otter) fails :freed
  expect heap.live_bytes() == 0 and heap.free_bytes() == 1024
}

test "an old handle doesn't reach the block that took its place" {
  var heap = Heap.new(1024)
  otter = heap.allocate("otter")
  heap.free(otter)
  heron = heap.allocate("heron")
  expect heron.address == otter.address
  expect heap.read(otter) fails :freed
  expect heap.writable(otter) fails :freed
  expect heap.free(otter) fails :freed
  expect heap.read(heron) == "heron".bytes
}

test "contents that imitate a header don't revive an old handle" {
  var heap = Heap.new(1024)
  first = heap.allocate("")
  second = heap.allocate("")
  var imitation = List<u8>()
  for word in -1..3 {
    imitation.put_le64(heap.arena.load(second.address + 8 * word))
  }

  heap.free(first)
  heap.free(second)

  _ = heap.allocate(imitation)
  expect headers.birth(heap.arena, second.address) == second.birth
  expect heap.free(second) fails :freed
}

test "a zeroed block shows nothing of the one before it, and is filled in place" {
  var heap = Heap.new(1024)
  heap.free(heap.allocate("secret"))
  block = heap.allocate_zeroed(4)
  heap.writable(block)[1] = 7
  expect heap.read(block) == [0, 7, 0, 0]
}

test "one block can fill the heap, and a larger one is refused" {
  var heap = Heap.new(1024 + 15)
  expect heap.allocate_zeroed(each(993, 1 << 56)) fails :full
  _ = heap.allocate_zeroed(992)
  expect heap.free_bytes() == 0
  expect heap.allocate("") fails :full
}
