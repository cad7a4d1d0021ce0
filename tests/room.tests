// Worked examples of a writer who meets a full heap. A block of 32 bytes takes 64.
import snapheap { Heap }

test "the largest size in a new heap" {
  (capacity, largest): (Size, Size?) = each((1000, 960), (32, 0), (31, none), (0, none))
  var heap = Heap.new(capacity)
  expect heap.largest_size() == largest
}

test "the largest size is that of the longest stretch, even behind others of its class" {
  var heap = Heap.new(3 * 32 + 4096 + 4128 + 4112)
  blocks = [4064, 4096, 4080].map(size => {
    _ = heap.allocate("")
    heap.allocate_zeroed(size)
  })

  for block in blocks { heap.free(block) }
  for largest in [4096, 4080, 4064] {
    expect heap.largest_size() == largest
    expect heap.allocate_zeroed(largest + 1) fails :full
    expect heap.allocate_zeroed(largest) succeeds
  }

  expect heap.largest_size() is none
}
