import random

// Walks every chunk and every free list, checks that they agree, and returns the free lengths.
fn Arena.audit(self) -> List<Size> {
  var lengths = List<Size>(), unseen = Set<Address>(), used = 0, in_use = 0
  var address = word_size, follows_free = false
  while address < @capacity {
    length = @length(address)
    is_free = @tag(address) & free_flag != 0
    expect (@tag(address) & follows_free_flag != 0) == follows_free
    expect @is_in_use(address) == not is_free
    if is_free {
      expect not follows_free
      is_last = address + length > @capacity
      expect is_last or @load(address + length - 2 * word_size) == u64(length)
      lengths.push(length)
      if length >= shortest_listed { unseen.add(address) }
    } else {
      used += length
      in_use += 1
    }

    follows_free = is_free
    address += length
  }

  expect address == @capacity + word_size
  if @last_chunk == no_address {
    expect not follows_free
  } else {
    expect @last_chunk + @length(@last_chunk) == address
  }

  expect address > @memory.size or @tag(address) & free_flag == 0
  expect used == @used_bytes and in_use == @starts.sum(word => word.count_ones())
  for class in 1..=class_of(@capacity) {
    var previous: Address = no_address, chunk = @free_lists[class]
    expect (@stocked_classes.first_above(class - 1) == class) == (chunk != no_address)
    while chunk != no_address {
      expect unseen.swap_remove(chunk) and class_of(@length(chunk)) == class
      expect previous == no_address or @load(chunk + previous_field) == u64(previous)
      expect @index.has(chunk) or not @index.has(previous)
      (previous, chunk) = (chunk, Address(@load(chunk + next_field)))
    }
  }

  expect unseen.is_empty()
  lengths
}

test "neighbors are joined, in whatever order they're released" {
  var arena = Arena.new(96)
  addresses = [try arena.allocate(24), try arena.allocate(24), try arena.allocate(24)]
  expect arena.allocate(24) is none
  for at in each([0, 1, 2], [0, 2, 1], [1, 0, 2], [1, 2, 0], [2, 0, 1], [2, 1, 0]) {
    arena.release(addresses[at])
  }

  expect arena.audit() == [96]
}

test "a leftover that's too short for a list comes back with its neighbor" {
  var arena = Arena.new(48)
  address = try arena.allocate(24)
  expect arena.audit() == [16]
  arena.release(address)
  expect arena.audit() == [48]
}

test "a chunk that fits is found behind a shorter one of the same class" {
  var arena = Arena.new(1040 + 32 + 1024)
  longer = try arena.allocate(1032)
  _ = try arena.allocate(24)
  shorter = try arena.allocate(1016)
  arena.release(longer)
  arena.release(shorter)
  expect arena.allocate(1032) == longer
}

test "an arena too small for any chunk is just full" {
  var arena = Arena.new(each(0, 15, 16, 31))
  expect arena.allocate(24) is none
  expect arena.audit().sum() == arena.capacity
}

test "chunks keep their bytes, and a request fails only if nothing fits" (seed: u32) {
  var rng = random.new(seed), arena = Arena.new(12_000), chunks = List<(Address, List<u8>)>()
  for step in 0..200 {
    if chunks.is_empty() or rng.chance(0.6) {
      size = 9 + rng.below(if rng.chance(0.3) { 1500 } else { 100 })
      fits = arena.audit().any(length => length >= size + 8)
      found = arena.allocate(size)
      expect (found is not none) == fits
      address = found else continue
      arena.body(address).fill(u8(step))
      chunks.push((address, List.filled(size, u8(step))))
    } else {
      (address, contents) = chunks.swap_remove(rng.below(chunks.size))
      expect arena.body(address) == contents
      arena.release(address)
    }
  }

  for (address, contents) in chunks {
    expect arena.body(address) == contents
    arena.release(address)
  }

  expect arena.audit() == [12_000]
}

test "a chunk can end anywhere around the edge of the memory that has been reached" {
  length = growth_step - each(0, margin) + granule * each(-3..=3)
  var arena = Arena.new(length + each(0, 16, 32, 48, margin - granule, margin, growth_step))
  address = try arena.allocate(length - word_size)
  arena.body(address).fill(255)
  expect arena.audit().sum() == arena.capacity - length
  expect not arena.is_in_use(arena.capacity - word_size)
  rest = arena.capacity - length
  if rest >= shortest_listed {
    last = try arena.allocate(rest - word_size)
    arena.body(last).fill(255)
    arena.release(last)
  }

  arena.release(address)
  expect arena.audit() == [arena.capacity]
}

test "growing joins a free end of any length, wherever the reached memory stops" {
  (used, left) = (each(0, 32, growth_step - margin, growth_step), each(0, 16, 32, 2 * growth_step))
  gained = each(16, 32, margin - 3 * granule, margin, 3 * growth_step)
  var arena = Arena.new(used + left)
  if used > 0 { arena.body(try arena.allocate(used - word_size)).fill(255) }
  arena.grow(used + left + gained)
  expect arena.audit() == [left + gained]
  if left + gained >= shortest_listed {
    last = try arena.allocate(left + gained - word_size)
    arena.body(last).fill(255)
    expect arena.audit() == []
    arena.release(last)
  }

  if used > 0 { arena.release(word_size) }
  expect arena.audit() == [arena.capacity]
}

test "trimming leaves a free end of any length, whatever was there and wherever memory stops" {
  used = each(0, 32, growth_step - margin, growth_step)
  left = each(0, 16, 32, margin - granule, margin, growth_step, 2 * growth_step)
  capacity = used + left + each(16, 32, 3 * growth_step)
  var arena = Arena.new(capacity)
  if used > 0 { arena.body(try arena.allocate(used - word_size)).fill(255) }
  if each(false, true) { fill_and_release(edit arena, capacity - used) }

  expect arena.trim(if left == 0 { 0 } else { used + left })?.cut == capacity - used - left
  expect arena.capacity == used + left and arena.memory.size <= used + left + word_size
  expect arena.audit() == if left == 0 { [] } else { [left] }
  if each(false, true) { fill_and_release(edit arena, left) }
  if each(false, true) {
    arena.grow(capacity)
    expect arena.audit() == [capacity - used]
    fill_and_release(edit arena, capacity - used)
  }

  if used > 0 {
    expect arena.body(word_size) == List.filled(used - word_size, u8(255))
    arena.release(word_size)
  }

  expect arena.audit() == if arena.capacity == 0 { [] } else { [arena.capacity] }
}

// Leaves a free stretch full of bytes that look like free chunks' tags.
fn fill_and_release(edit arena: Arena, length: Size) {
  if length < shortest_listed { return }
  address = arena.allocate(length - word_size) else panic("the stretch is free")
  arena.body(address).fill(255)
  arena.release(address)
}
