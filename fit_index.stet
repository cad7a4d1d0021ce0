// An index of free chunks, which finds the latest one that's long enough without visiting those
// that are too short.

import sorted { SortedMap }

// A chunk's length and its order. Orders count down from 0, so the latest of each length is first.
type Key = (Int, Int)

internal type FitIndex {
  addresses: SortedMap<Key, Size>,
  keys: Map<Size, Key> = Map(),
  order: Int = 0,
}
  claim @addresses.is_valid()
  claim every address, key in @keys { @addresses.get(key) == address and @order <= key.1 < 0 }
  claim @order <= 0
  claim every entry in @addresses.entries() { @keys.get(entry.value) == entry.key }

// The length of the chunk at an address, if it's in the index.
internal spec fn FitIndex.length_of(self, address: Size) -> Int? {
  opaque
  @keys.get(address).map(key => key.0)
}

internal fn FitIndex.new() -> FitIndex {
  claim every address: Size { result.length_of(address) is none }

  FitIndex { addresses: SortedMap.new() }
}

internal fn FitIndex.has(self, address: Size) -> Bool {
  claim result == (@length_of(address) is not none)

  @keys.has(address)
}

internal fn FitIndex.add(edit self, address: Size, length: Size) {
  claim every other: Size {
    @length_of(other) == if other == address { length } else { (old self).length_of(other) }
  }

  @order -= 1
  if @keys.put(address, (length, @order)) is some(key) { _ = @addresses.remove(key) }
  _ = @addresses.put((length, @order), address)
}

// Does nothing if the chunk isn't in the index.
internal inline fn FitIndex.remove(edit self, address: Size) {
  claim every other: Size {
    @length_of(other) == if other == address { none } else { (old self).length_of(other) }
  }

  if @keys.is_empty() { return }
  if @keys.swap_remove(address) is some(key) { _ = @addresses.remove(key) }
}

// Returns the length of the longest chunk.
internal fn FitIndex.longest(self) -> Int? {
  claim if result is some(length) {
    any address: Size { @length_of(address) == length }
  }

  claim every address: Size {
    if @length_of(address) is some(room) { result is some(length) and room <= length }
  }

  @addresses.last()?.key.0
}

// Of the chunks that are at least this long, returns the one that was added last. It takes a search
// for each length that they have.
internal fn FitIndex.latest_from(self, length: Size) -> Size? {
  claim if result is some(found) { @length_of(found) is some(room) and room >= length }
  claim every address: Size {
    if @length_of(address) is some(room) and room >= length { result is not none }
  }

  var latest: Size? = none, latest_order = 0
  var rest = @addresses.iter().at_least((length, Int.min_value()))
  spec all = rest
  while rest.next() is some(first) {
    invariant rest.is_valid()
    invariant latest is not none or (latest_order == 0 and identical(rest, all))
    invariant every entry in rest.entries() {
      @length_of(entry.value) is some(room) and room >= length
    }

    (room, order) = first.key
    if order < latest_order { (latest, latest_order) = (first.value, order) }
    rest = rest.greater_than((room, 0))
  }

  latest
}
