// What makes an arena sound, and the lemmas that keep it so.

part of arena

// The word at a multiple of `word_size`. Memory that hasn't been reached counts as zeros.
internal spec fn Arena.word(self, at: Int) -> u64 { word_in(@memory, at) }

internal spec fn Arena.byte(self, at: Int) -> u8 {
  byte_of(@word(at - at.floor_mod(word_size)), at.floor_mod(word_size))
}

// Whether a chunk that's in use starts at this address.
internal spec fn Arena.has(self, address: Int) -> Bool { is_start(@starts, address) }

// The size of the body of a chunk that's in use.
internal spec fn Arena.size_of(self, address: Int) -> Int { size_in(@tag_at(address)) }

internal spec fn Arena.room_at(self, address: Int) -> Int {
  if @has(address) { room_for(@size_of(address)) } else { 0 }
}

// Where that chunk's padding ends.
internal spec fn Arena.end_of(self, address: Int) -> Int {
  address + room_for(@size_of(address)) - word_size
}

// Whether a chunk that was in use still is, with the same body, or else it still isn't.
internal spec fn keeps_chunk(before: Arena, after: Arena, address: Address) -> Bool {
  if not before.has(address) { return not after.has(address) }
  after.has(address)
    and after.size_of(address) == before.size_of(address)
    and every at in address..before.end_of(address) { after.word(at) == before.word(at) }
}

// Whether nothing has changed but the words from `start` up to `end`.
internal spec fn writes_within(before: Arena, after: Arena, start: Int, end: Int) -> Bool {
  identical(after, Arena { ..before, memory: after.memory })
    and after.memory.size == before.memory.size
    and every at: Int { start <= at < end or after.word(at) == before.word(at) }
}

// Whether nothing has changed but the index that speeds up a search.
internal spec fn only_indexes(before: Arena, after: Arena) -> Bool {
  identical(after, Arena { ..before, index: after.index })
}

internal spec fn Arena.bytes(self) -> List<u8> { @memory }

internal spec fn writes_bytes_within(before: Arena, after: Arena, start: Int, end: Int) -> Bool {
  identical(after, Arena { ..before, memory: after.memory })
    and after.memory.size == before.memory.size
    and every at, byte in before.memory { start <= at < end or after.memory[at] == byte }
}

internal spec fn Arena.is_one_free_stretch(self) -> Bool {
  @used_bytes == 0 and @span(word_size) == @capacity
}

internal spec fn room_for(body_size: Int) -> Int {
  (word_size + body_size + granule - 1) / granule * granule
}

// The chunks lie end to end, their tags and their total are true, and the free lists lead only to
// free chunks.
internal spec fn Arena.is_sound(self) -> Bool {
  opaque
  @is_laid_out()
    and @has_true_tags()
    and @has_sound_lists()
    and @used_bytes == @total_in_use()
    and @knows_free_end()
}

// The last chunk is noted, unless it's in use or there's none.
spec fn Arena.knows_free_end(self) -> Bool {
  if @last_chunk != no_address { return @is_last(@last_chunk) }
  every address: Int {
    if @is_last(address) { @has(address) }
  }
}

spec fn Arena.start_of_free_end(self) -> Int {
  if @last_chunk == no_address or @has(@last_chunk) { @capacity + word_size } else { @last_chunk }
}

internal spec fn Arena.ends_in_use(self) -> Bool {
  any address: Address { @has(address) and @end_of(address) == @capacity }
}

spec fn Arena.is_last(self, address: Int) -> Bool {
  @span(address) > 0 and address + @span(address) == @capacity + word_size
}

// Any free chunk that has been made from `start` up to `end` is noted, if it's the last.
spec fn follows_last_chunk(before: Arena, after: Arena, start: Int, end: Int) -> Bool {
  after.last_chunk == if start < end and end > before.capacity { start } else { before.last_chunk }
}

spec fn Arena.used_at(self, address: Int) -> Int {
  if @has(address) { @span(address) } else { 0 }
}

spec fn Arena.total_in_use(self) -> Int {
  opaque
  range_list(0, @capacity).sum(address => @used_at(address))
}

spec fn word_in(memory: [u8], at: Int) -> u64 {
  opaque
  if 0 <= at <= memory.size - word_size and at % word_size == 0 { memory.load_le64(at) } else { 0 }
}

spec fn is_start(starts: [u64], address: Int) -> Bool {
  opaque

  claim if result { address > 0 and address % granule == word_size }

  0 <= address
    and address % granule == word_size
    and has_bit(starts.get(address / granule / 64) else 0, address / granule % 64)
}

// The length of the chunk at an address, or 0 if none starts there.
spec fn Arena.span(self, address: Int) -> Int { span_in(@lengths, address) }

spec fn span_in(lengths: SpecMap<Address, Size>, address: Int) -> Int {
  opaque

  claim 0 <= result <= 1 << 56
  claim result == 0 or 0 <= address <= 1 << 56

  lengths.get(address) else 0
}

spec fn Arena.is_laid_out(self) -> Bool {
  @capacity % granule == 0
    and @memory.size % word_size == 0
    and @memory.size <= @capacity + word_size
    and (every a: Int {
      if @span(a) > 0 {
        a % granule == word_size
          and @span(a) % granule == 0
          and a + @span(a) <= @capacity + word_size
      }
    })
    and every a: Int {
      every b: Int {
        if @span(a) > 0 and @span(b) > 0 and a < b { a + @span(a) <= b }
      }
    }
}

spec fn size_in(tag: u64) -> Int {
  opaque

  claim 0 <= result < 1 << 56

  Int(tag >> flag_bits)
}

spec fn says_free(tag: u64) -> Bool {
  opaque
  tag & free_flag != 0
}

spec fn says_follows_free(tag: u64) -> Bool {
  opaque
  tag & follows_free_flag != 0
}

spec fn Arena.tag_at(self, address: Int) -> u64 { @word(address - word_size) }

spec fn Arena.is_free(self, address: Int) -> Bool { @span(address) > 0 and not @has(address) }

// The length that ends the chunk before this address, if that one is free.
spec fn Arena.length_before(self, address: Int) -> Int { Int(@word(address - 2 * word_size)) }

spec fn Arena.is_marked_free(self, address: Int, length: Int) -> Bool {
  says_free(@tag_at(address))
    and room_for(@size_of(address)) == length
    and (address + length > @capacity or @length_before(address + length) == length)
}

spec fn Arena.is_tagged_truly(self, address: Int) -> Bool {
  opaque
  end = address + @span(address)
  is_last = end == @capacity + word_size
  if @has(address) {
    previous = address - @length_before(address)
    not says_free(@tag_at(address))
      and room_for(@size_of(address)) == @span(address)
      and (is_last or @span(end) > 0)
      and (not says_follows_free(@tag_at(address))
        or (@is_free(previous) and previous + @span(previous) == address))
  } else {
    @span(address) == 0
      or (@is_marked_free(address, @span(address))
        and (is_last or (@has(end) and says_follows_free(@tag_at(end)))))
  }
}

spec fn Arena.has_true_tags(self) -> Bool {
  (@capacity == 0 or @span(word_size) > 0)
    and not says_free(@tag_at(@capacity + word_size))
    and (every address: Int {
      if @has(address) { @span(address) >= shortest_listed }
    })
    and every address: Int {
      if @span(address) > 0 { @is_tagged_truly(address) }
    }
}

spec fn Arena.head(self, class: Int) -> Address { @free_lists.get(class) else no_address }
spec fn Arena.next_free(self, address: Int) -> Int { Int(@word(address + next_field)) }
spec fn Arena.previous_free(self, address: Int) -> Int { Int(@word(address + previous_field)) }
spec fn Arena.class_at(self, address: Int) -> SizeClass { class_in(@lengths, address) }

// This keeps the bit tricks of `class_of` out of the proofs about lists.
spec fn class_in(lengths: SpecMap<Address, Size>, address: Int) -> SizeClass {
  opaque
  class_of(span_in(lengths, address))
}

spec fn Arena.is_listed(self, address: Int) -> Bool {
  @span(address) >= shortest_listed and not @has(address)
}

spec fn Arena.is_linked_forward(self, address: Int) -> Bool {
  opaque
  next = @next_free(address)
  next == no_address
    or (@is_listed(next)
      and @class_at(next) == @class_at(address)
      and @previous_free(next) == address
      and next != @head(@class_at(address)))
}

spec fn Arena.is_linked_backward(self, address: Int) -> Bool {
  opaque
  previous = @previous_free(address)
  address == @head(@class_at(address))
    or (@is_listed(previous)
      and @class_at(previous) == @class_at(address)
      and @next_free(previous) == address)
}

spec fn Arena.has_sound_index(self) -> Bool {
  every address: Address {
    if @index.length_of(address) is some(length) {
      @is_listed(address) and @span(address) == length and @class_at(address) >= exact_classes
    }
  }
}

spec fn Arena.has_sound_lists(self) -> Bool {
  @has_sound_index()
    and (every class: SizeClass { @stocked_classes.has(class) == (@head(class) != no_address) })
    and (every class: SizeClass {
      @head(class) == no_address or (@is_listed(@head(class)) and @class_at(@head(class)) == class)
    })
    and every address: Int {
      if @is_listed(address) { @is_linked_forward(address) and @is_linked_backward(address) }
    }
}

// Whether a free chunk can be found without walking a list.
spec fn Arena.is_at_hand(self, address: Address) -> Bool {
  @is_listed(address)
    and @stocked_classes.has(@class_at(address))
    and (address == @head(@class_at(address)) or @index.length_of(address) is not none)
}

internal spec fn Arena.has_room_at_hand(self, length: Int) -> Bool {
  opaque
  any address: Address { @is_at_hand(address) and @span(address) >= length }
}

// Whether a search would find nothing to add to the index. It only ever looks at the highest class.
internal spec fn Arena.has_current_index(self) -> Bool {
  opaque
  every class: SizeClass {
    if class >= exact_classes and @is_highest(class) {
      @index.length_of(@head(class)) is not none and every address: Address {
        @index.length_of(address) is none or @class_at(address) <= class
      }
    }
  }
}

spec fn Arena.is_highest(self, class: SizeClass) -> Bool {
  @stocked_classes.has(class) and every other: SizeClass {
    if @stocked_classes.has(other) { other <= class }
  }
}

// Whether a request was accepted just if a chunk at hand had room, given a current index.
internal spec fn answers_by_index(before: Arena, length: Int, is_accepted: Bool) -> Bool {
  not before.has_current_index() or is_accepted == before.has_room_at_hand(length)
}

// Whether the index is current, and this is the longest chunk at hand, or 0 for none.
internal spec fn Arena.has_longest(self, longest: Int) -> Bool {
  @has_current_index() and longest % granule == 0 and every length: Int {
    if length > 0 { @has_room_at_hand(length) == (length <= longest) }
  }
}

// Only free chunks' links have changed, and the chunks from `start` up to `end`.
spec fn writes_only(before: Arena, after: Arena, start: Int, end: Int) -> Bool {
  after.capacity == before.capacity and every at: Int {
    after.word(at) == before.word(at)
      or start <= at + word_size < end
      or before.is_listed(at - next_field)
      or before.is_listed(at - previous_field)
  }
}

// A chunk could go here without overlapping another.
spec fn Arena.is_vacant(self, address: Int, length: Int) -> Bool {
  address % granule == word_size
    and length > 0
    and length % granule == 0
    and address + length <= @capacity + word_size
    and (every other in address..address + length { not @has(other) })
    and every other: Int {
      @span(other) == 0 or other + @span(other) <= address or other >= address + length
    }
}

// A free chunk has been taken off its list.
spec fn was_taken(before: Arena, after: Arena, address: Address) -> Bool {
  before.is_free(address)
    and after.last_chunk == before.last_chunk
    and after.is_laid_out()
    and after.has_sound_lists()
    and writes_only(before, after, 0, 0)
    and every other: Int {
      after.span(other) == if other == address { 0 } else { before.span(other) }
    }
}

// The tag at `end` has kept its size, and says whether the chunk before it is free.
spec fn is_flagged(before: Arena, after: Arena, end: Int, follows_free: Bool) -> Bool {
  after.size_of(end) == before.size_of(end)
    and not says_free(after.tag_at(end))
    and (end > before.capacity or says_follows_free(after.tag_at(end)) == follows_free)
}

// Any room from `rest` up to `end` has become a free chunk.
spec fn was_split(before: Arena, after: Arena, rest: Int, end: Int) -> Bool {
  (every other: Int {
    after.span(other) == if other == rest and rest < end { end - rest } else { before.span(other) }
  })
    and follows_last_chunk(before, after, rest, end)
    and if rest < end {
      writes_only(before, after, rest, end) and after.is_marked_free(rest, end - rest)
    } else {
      writes_only(before, after, end, end + word_size) and is_flagged(before, after, end, false)
    }
}

// The start of a free chunk has been taken, and any rest is a free chunk of its own.
spec fn was_cut(before: Arena, after: Arena, address: Address, length: Int) -> Bool {
  end = address + before.span(address)
  rest = address + length
  before.is_free(address)
    and address < rest <= end
    and length % granule == 0
    and after.is_laid_out()
    and after.has_sound_lists()
    and (every other: Int {
      after.span(other)
        == if other == address {
          0
        } else if other == rest and rest < end {
          end - rest
        } else {
          before.span(other)
        }
    })
    and writes_only(before, after, address, end + word_size)
    and is_flagged(before, after, end, rest < end)
    and follows_last_chunk(before, after, rest, end)
    and (rest == end or after.is_marked_free(rest, end - rest))
}

// A chunk is no longer in use, and the chunks from `start` up to `end` have been taken out.
spec fn is_opened(before: Arena, after: Arena, address: Address, start: Int, end: Int) -> Bool {
  after.is_laid_out()
    and after.has_sound_lists()
    and writes_only(before, after, 0, 0)
    and after.is_vacant(start, end - start)
    and (every other: Int { after.has(other) == (other != address and before.has(other)) })
    and every other: Int {
      after.span(other) == if start <= other < end { 0 } else { before.span(other) }
    }
}

// The chunks from `start` up to `end`, whose neighbors are in use, have been replaced by others.
spec fn was_rewritten(before: Arena, after: Arena, start: Int, end: Int) -> Bool {
  start < end
    and before.span(start) > 0
    and after.span(start) > 0
    and (before.is_free(start) or not says_follows_free(before.tag_at(start)))
    and (end == before.capacity + word_size or before.has(end))
    and writes_only(before, after, start, end + word_size)
    and after.size_of(end) == before.size_of(end)
    and every other: Int {
      start <= other < end
        or (after.span(other) == before.span(other) and after.has(other) == before.has(other))
    }
}

proof fn tag_in_use_is_true(body_size: Int) {
  spec tag = u64(u64(body_size) << flag_bits)

  require 0 <= body_size < 1 << 56

  claim size_in(tag) == body_size, not says_free(tag), not says_follows_free(tag)
}

proof fn tags_have_lengths(arena: Arena) {
  require arena.is_sound()
  claim every address: Int {
    if arena.span(address) > 0 { room_for(arena.size_of(address)) == arena.span(address) }
  }
}

proof fn lists_stay_sound(before: Arena, after: Arena) {
  require before.has_sound_lists(), identical(after.index, before.index) or after.has_sound_index()
  require every class: SizeClass { after.head(class) == before.head(class) }
  require identical(after.stocked_classes, before.stocked_classes)
  require every address: Int { after.is_listed(address) == before.is_listed(address) }
  require every address: Int {
    if before.is_listed(address) {
      after.span(address) == before.span(address)
        and after.next_free(address) == before.next_free(address)
        and after.previous_free(address) == before.previous_free(address)
    }
  }

  claim after.has_sound_lists()
}

proof fn indexing_is_sound(before: Arena, after: Arena) {
  require before.is_sound(), only_indexes(before, after), after.has_sound_index()
  claim after.is_sound()

  lists_stay_sound(before, after)
  prove every other: Int {
    if after.span(other) > 0 { after.is_tagged_truly(other) }
  }
}

proof fn adding_is_laid_out(before: Arena, after: Arena, address: Int, length: Int) {
  require before.is_laid_out(), before.is_vacant(address, length)
  require after.capacity == before.capacity, after.memory.size == before.memory.size
  require every other: Int {
    after.span(other) == if other == address { length } else { before.span(other) }
  }

  claim after.is_laid_out()
}

proof fn pushing_is_sound(before: Arena, after: Arena, address: Address, class: SizeClass) {
  spec next = before.head(class)

  require not before.is_listed(no_address)
  require before.has_sound_lists(),
    not before.is_listed(address),
    after.is_listed(address),
    after.class_at(address) == class
  require every other: Int { other == address or after.span(other) == before.span(other) }
  require after.starts == before.starts, after.next_free(address) == next
  require identical(after.index, before.index)
  require every other: SizeClass {
    after.head(other) == if other == class { address } else { before.head(other) }
  }

  require every other: SizeClass {
    after.stocked_classes.has(other) == (after.head(other) != no_address)
  }

  require every other: Int {
    if before.is_listed(other) { after.next_free(other) == before.next_free(other) }
  }

  require every other: Int {
    if before.is_listed(other) {
      after.previous_free(other)
        == if other == next { address } else { before.previous_free(other) }
    }
  }

  claim after.has_sound_lists()

  prove every other: Int {
    other == address
      or (after.class_at(other) == before.class_at(other)
        and after.is_listed(other) == before.is_listed(other))
  }

  prove after.is_linked_forward(address), after.is_linked_backward(address)
  prove every other: Int {
    if before.is_listed(other) { after.is_linked_forward(other) }
  } by {
    unfold before.is_linked_forward(other)
  }
}

proof fn popping_is_sound(before: Arena, after: Arena, class: SizeClass) {
  spec address = before.head(class)

  require before.has_sound_lists(), address != no_address, after.has_sound_index()
  require every other: Int {
    after.span(other) == if other == address { 0 } else { before.span(other) }
  }

  require after.memory == before.memory, after.starts == before.starts
  require every other: SizeClass {
    after.head(other) == if other == class { before.next_free(address) } else { before.head(other) }
  }

  require every other: SizeClass {
    after.stocked_classes.has(other) == (after.head(other) != no_address)
  }

  claim after.has_sound_lists()

  unfold before.is_linked_forward(address)
  unfold before.is_linked_backward(address)
  prove every other: Int {
    if after.is_listed(other) { after.is_linked_forward(other) }
  } by {
    unfold before.is_linked_forward(other)
  }

  prove every other: Int {
    if after.is_listed(other) { after.is_linked_backward(other) }
  }
}

proof fn unlinking_is_sound(before: Arena, after: Arena, address: Address) {
  spec next = before.next_free(address)
  spec previous = before.previous_free(address)

  require not before.is_listed(no_address)
  require before.has_sound_lists(),
    before.is_listed(address),
    before.head(before.class_at(address)) != address
  require after.has_sound_index()
  require every other: Int {
    after.span(other) == if other == address { 0 } else { before.span(other) }
  }

  require after.starts == before.starts,
    after.free_lists == before.free_lists,
    identical(after.stocked_classes, before.stocked_classes)
  require every other: Int {
    if before.is_listed(other) {
      after.next_free(other) == if other == previous { next } else { before.next_free(other) }
    }
  }

  require every other: Int {
    if before.is_listed(other) {
      after.previous_free(other)
        == if other == next { previous } else { before.previous_free(other) }
    }
  }

  claim after.has_sound_lists()

  prove every other: Int {
    other == address
      or (after.class_at(other) == before.class_at(other)
        and after.is_listed(other) == before.is_listed(other))
  }

  unfold before.is_linked_forward(address)
  prove every other: Int {
    if after.is_listed(other) { after.is_linked_forward(other) }
  }

  prove every other: Int {
    if after.is_listed(other) { after.is_linked_backward(other) }
  }
}

// No link lies on a tag.
proof fn opening_keeps_tag(before: Arena, after: Arena, address: Int) {
  require before.is_laid_out(), writes_only(before, after, 0, 0)
  require before.span(address) > 0 or address == before.capacity + word_size
  claim after.tag_at(address) == before.tag_at(address)
}

proof fn taking_leaves_room(before: Arena, after: Arena, address: Address) {
  require before.is_sound(), was_taken(before, after, address)
  require every other: Int { after.has(other) == before.has(other) }
  claim after.is_vacant(address, before.span(address))
  claim room_for(after.size_of(address)) == before.span(address)

  tags_have_lengths(before)
}

proof fn splitting_cuts(before: Arena, taken: Arena, after: Arena, address: Address, length: Int) {
  spec end = address + before.span(address)

  require before.is_sound(), was_taken(before, taken, address)
  require every other: Int { taken.has(other) == before.has(other) }
  require 0 < length <= before.span(address), length % granule == 0
  require after.is_laid_out(),
    after.has_sound_lists(),
    was_split(taken, after, address + length, end)

  claim was_cut(before, after, address, length)

  opening_keeps_tag(before, taken, end)
  prove if address + length < end { after.tag_at(end) == taken.tag_at(end) }

  prove writes_only(before, after, address, end + word_size)
}

proof fn other_chunk_is_kept(before: Arena, after: Arena, start: Int, end: Int, address: Address) {
  require before.is_sound(), was_rewritten(before, after, start, end)
  require before.span(address) > 0, not start <= address < end
  claim address == end or after.is_tagged_truly(address)
  claim keeps_chunk(before, after, address)

  next = address + before.span(address)
  prove next <= start or address >= end
  prove address == end or after.tag_at(address) == before.tag_at(address)
  prove after.length_before(next) == before.length_before(next)

  prove address == end or after.length_before(address) == before.length_before(address)
  unfold before.is_tagged_truly(address)
}

proof fn rewriting_is_sound(before: Arena, after: Arena, start: Int, end: Int) {
  require before.is_sound(),
    was_rewritten(before, after, start, end),
    not says_free(after.tag_at(end))
  require every address in start..end {
    if after.has(address) { after.span(address) >= shortest_listed }
  }

  require every address in start..=end {
    if after.span(address) > 0 { after.is_tagged_truly(address) }
  }

  claim after.has_true_tags()
  claim every other: Address { start <= other < end or keeps_chunk(before, after, other) } by {
    if before.span(other) > 0 and not start <= other < end {
      other_chunk_is_kept(before, after, start, end, other)
    }
  }

  prove not says_free(after.tag_at(after.capacity + word_size))
  prove every other: Int {
    if after.span(other) > 0 { after.is_tagged_truly(other) }
  } by {
    if not start <= other <= end { other_chunk_is_kept(before, after, start, end, other) }
  }
}

proof fn total_follows_one_chunk(before: Arena, after: Arena, address: Address) {
  require after.capacity == before.capacity, address < before.capacity
  require every other: Int {
    other == address or after.used_at(other) == before.used_at(other)
  }

  claim after.total_in_use()
    == before.total_in_use() + after.used_at(address) - before.used_at(address)

  sum_differs_at(
    range_list(0, before.capacity),
    address,
    at => before.used_at(at),
    at => after.used_at(at),
  )
}

proof fn allocating_is_sound(
  before: Arena,
  cut: Arena,
  after: Arena,
  address: Address,
  length: Int,
) {
  require before.is_sound(), was_cut(before, cut, address, length)
  require every other: Int { cut.has(other) == before.has(other) }
  require every other: Int { after.has(other) == (other == address or before.has(other)) }
  require every other: Int {
    after.span(other) == if other == address { length } else { cut.span(other) }
  }

  require every at: Int { at == address - word_size or after.word(at) == cut.word(at) }
  require after.capacity == cut.capacity,
    after.free_lists == cut.free_lists,
    identical(after.stocked_classes, cut.stocked_classes)
  require identical(after.index, cut.index), after.last_chunk == cut.last_chunk
  require after.memory.size == cut.memory.size, after.used_bytes == before.used_bytes + length
  require room_for(after.size_of(address)) == length, length >= shortest_listed
  require not says_free(after.tag_at(address)), not says_follows_free(after.tag_at(address))
  claim after.is_sound()
  claim every other: Address { other == address or keeps_chunk(before, after, other) }

  end = address + before.span(address)
  adding_is_laid_out(cut, after, address, length)
  lists_stay_sound(cut, after)
  unfold before.is_tagged_truly(address)
  prove after.is_tagged_truly(address)
  prove address + length == end or after.is_tagged_truly(address + length)
  prove if after.span(end) > 0 { after.is_tagged_truly(end) } by {
    unfold before.is_tagged_truly(end)
  }

  rewriting_is_sound(before, after, address, end)
  total_follows_one_chunk(before, after, address)
}

proof fn opening_is_sound(before: Arena, after: Arena, address: Address) {
  spec end = address + before.span(address)
  spec previous = address - before.length_before(address)

  require before.is_sound(), before.has(address)
  require every other: Int { after.has(other) == (other != address and before.has(other)) }
  require every other: Int {
    after.span(other) == if other == address { 0 } else { before.span(other) }
  }

  require after.memory == before.memory, after.capacity == before.capacity
  require identical(after.index, before.index)
  require after.free_lists == before.free_lists,
    identical(after.stocked_classes, before.stocked_classes)

  claim is_opened(before, after, address, address, end)
  claim room_for(before.size_of(address)) == before.span(address)
  claim before.span(end) > 0 or end == before.capacity + word_size
  claim says_free(before.tag_at(end)) == before.is_free(end)
  claim if before.is_free(end) { room_for(before.size_of(end)) == before.span(end) }
  claim if says_follows_free(before.tag_at(address)) {
    before.is_free(previous) and previous + before.span(previous) == address
  }

  lists_stay_sound(before, after)
  unfold before.is_tagged_truly(address)
}

// The chunk has been joined with its free neighbors, into one from `start` up to `end`.
proof fn releasing_is_sound(before: Arena, after: Arena, address: Address, start: Int, end: Int) {
  spec next = address + before.span(address)

  require before.is_sound(), before.has(address), after.is_laid_out(), after.has_sound_lists()
  require start
    == if says_follows_free(before.tag_at(address)) {
      address - before.length_before(address)
    } else {
      address
    }

  require end == if before.is_free(next) { next + before.span(next) } else { next }
  require every other: Int { after.has(other) == (other != address and before.has(other)) }
  require every other: Int {
    after.span(other)
      == if other == start {
        end - start
      } else if start < other < end {
        0
      } else {
        before.span(other)
      }
  }

  require writes_only(before, after, start, end + word_size)
  require after.is_marked_free(start, end - start), follows_last_chunk(before, after, start, end)
  require after.used_bytes == before.used_bytes - before.span(address)
  require if end > next {
    after.tag_at(end) == before.tag_at(end)
  } else {
    is_flagged(before, after, end, true)
  }

  claim after.is_sound()
  claim every other: Address { other == address or keeps_chunk(before, after, other) }

  prove is_flagged(before, after, end, true)
    and (end == before.capacity + word_size or before.has(end))

  prove every other in start..end { not after.has(other) }

  rewriting_is_sound(before, after, start, end)
  total_follows_one_chunk(before, after, address)
}

// The free chunk at the end now runs from `start` to the new end, or has gone if that's where it
// began. Before it, only free chunks' links have changed.
spec fn was_resized(before: Arena, after: Arena, start: Int) -> Bool {
  end = after.capacity + word_size
  start == before.start_of_free_end()
    and start <= end
    and (every other: Int { after.has(other) == before.has(other) })
    and (every other: Int {
      after.span(other) == if other == start { end - start } else { before.span(other) }
    })
    and every at in 0..start - word_size {
      after.word(at) == before.word(at)
        or before.is_listed(at - next_field)
        or before.is_listed(at - previous_field)
    }
}

proof fn earlier_chunk_is_kept(before: Arena, after: Arena, start: Int, address: Address) {
  require before.is_sound(), was_resized(before, after, start)
  require before.span(address) > 0, address != start
  claim after.is_tagged_truly(address), keeps_chunk(before, after, address)

  next = address + before.span(address)
  prove next <= start
  prove after.tag_at(address) == before.tag_at(address)
  prove next == start or after.tag_at(next) == before.tag_at(next)
  prove after.length_before(next) == before.length_before(next)

  // This spares an importer a long search.
  unfold before.is_tagged_truly(address)
}

proof fn growing_is_sound(before: Arena, after: Arena, start: Address) {
  spec widened = Arena { ..before, capacity: after.capacity }

  require before.is_sound(), was_resized(before, after, start), before.capacity < after.capacity
  require writes_only(widened, after, start, after.capacity + word_size)
  require after.is_laid_out(), after.has_sound_lists(), after.used_bytes == before.used_bytes
  require after.is_marked_free(start, after.span(start)), after.last_chunk == start

  claim after.is_sound()
  claim every other: Address { keeps_chunk(before, after, other) } by {
    if before.has(other) { earlier_chunk_is_kept(before, after, start, other) }
  }

  prove after.tag_at(after.capacity + word_size) == 0

  // Nothing before `start` has changed. If the old last chunk was in use, it now has a neighbor.
  prove every other: Int {
    if after.span(other) > 0 { after.is_tagged_truly(other) }
  } by {
    if other != start { earlier_chunk_is_kept(before, after, start, other) }
  }

  sum_same(range_list(0, before.capacity), at => before.used_at(at), at => after.used_at(at))
  prove range_list(before.capacity, after.capacity).sum(at => after.used_at(at)) == 0
  prove after.total_in_use() == before.total_in_use()
}

// The chunks lie end to end, so going from one to the next leads to the one that ends at `end`.
spec fn Arena.chunk_before(self, from: Int, end: Int) -> Int {
  decreases end - from

  next = from + @span(from)
  if from < next < end { @chunk_before(next, end) } else { from }
}

proof fn chunk_before_ends_there(arena: Arena, from: Int, end: Int) {
  spec found = arena.chunk_before(from, end)

  require arena.is_sound(), arena.span(from) > 0, from < end
  require arena.span(end) > 0 or end == arena.capacity + word_size
  decreases end - from

  claim arena.span(found) > 0, found + arena.span(found) == end

  next = from + arena.span(from)
  unfold arena.is_tagged_truly(from)
  if next < end { chunk_before_ends_there(arena, next, end) }
}

proof fn free_end_follows_chunk(arena: Arena, start: Int) {
  require arena.is_sound(), start == arena.start_of_free_end()
  claim start == word_size or any address: Address {
    arena.has(address) and arena.end_of(address) == start - word_size
  }

  // Free neighbors are always joined, so the chunk that ends there is in use.
  if start > word_size { chunk_before_ends_there(arena, word_size, start) }
}

// The free end has been taken off its list, and then the memory has been cut short inside it.
proof fn cutting_is_sound(before: Arena, opened: Arena, after: Arena, start: Address) {
  require before.is_sound(), start == before.start_of_free_end(), was_taken(before, opened, start)
  require start - word_size <= after.capacity < before.capacity, after.capacity % granule == 0
  require every other: Int { opened.has(other) == before.has(other) }
  require after.starts == opened.starts[..min(starts_size(after.capacity), opened.starts.size)]
  require after.memory.size == min(opened.memory.size, after.capacity + word_size)
  require every at: Int { at >= after.capacity or after.word(at) == opened.word(at) }
  require identical(after.lengths, opened.lengths), after.free_lists == opened.free_lists
  require identical(after.stocked_classes, opened.stocked_classes)
  require identical(after.index, opened.index)
  claim after.is_laid_out(), after.has_sound_lists()
  claim every other: Int { after.has(other) == before.has(other) }
  claim every other: Int { after.span(other) == 0 or other + after.span(other) <= start }

  prove every other: Int { after.has(other) == opened.has(other) }

  lists_stay_sound(opened, after)
}

proof fn trimming_is_sound(before: Arena, after: Arena, start: Address) {
  require before.is_sound(), was_resized(before, after, start), after.capacity < before.capacity
  require after.is_laid_out(), after.has_sound_lists(), after.used_bytes == before.used_bytes
  require not says_free(after.tag_at(after.capacity + word_size))
  require if start < after.capacity {
    after.is_marked_free(start, after.span(start)) and after.last_chunk == start
  } else {
    after.last_chunk == no_address
  }

  claim after.is_sound()
  claim every other: Address { keeps_chunk(before, after, other) } by {
    if before.has(other) { earlier_chunk_is_kept(before, after, start, other) }
  }

  // Nothing before `start` has changed. If the free chunk has gone, the one before it is the last.
  prove every other: Int {
    if after.span(other) > 0 { after.is_tagged_truly(other) }
  } by {
    if other != start { earlier_chunk_is_kept(before, after, start, other) }
  }

  prove after.knows_free_end()

  sum_same(range_list(0, after.capacity), at => before.used_at(at), at => after.used_at(at))
  prove range_list(after.capacity, before.capacity).sum(at => before.used_at(at)) == 0
  prove after.total_in_use() == before.total_in_use()
}

// No free chunk is longer than the capacity, so the lists of the classes above that are empty.
proof fn moving_is_sound(before: Arena, after: Arena) {
  require before.is_sound(), after.has_sound_index()
  require identical(after, Arena { ..before, free_lists: after.free_lists, index: after.index })

  require after.free_lists
    == before.free_lists[..min(class_of(before.capacity) + 1, before.free_lists.size)]
  claim after.is_sound()

  prove every class: SizeClass { after.head(class) == before.head(class) } by {
    if before.head(class) != no_address {
      classes_follow_lengths(before, before.head(class), before.capacity)
    }
  }

  lists_stay_sound(before, after)
  prove every other: Int {
    if after.span(other) > 0 { after.is_tagged_truly(other) }
  }
}

internal proof fn chunk_is_inside(arena: Arena, address: Address) {
  require arena.is_sound(), arena.has(address)
  claim arena.end_of(address) <= arena.capacity
}

internal proof fn chunk_has_room(arena: Arena, address: Address) {
  require arena.is_sound(), arena.has(address)
  claim room_for(arena.size_of(address)) >= shortest_listed, address < arena.capacity
}

// Whatever is written in a chunk's body, the arena stays sound and the other chunks are kept.
internal proof fn body_write_is_local(before: Arena, after: Arena, address: Address) {
  require before.is_sound(), before.has(address)
  require writes_within(before, after, address, before.end_of(address))
  claim after.is_sound()
  claim every other: Address { other == address or keeps_chunk(before, after, other) }

  tags_have_lengths(before)
  prove every other: Int {
    if before.span(other) > 0 and other != address {
      other + before.span(other) <= address or other >= before.end_of(address) + word_size
    }
  }

  lists_stay_sound(before, after)
  total_follows_one_chunk(before, after, address)
  prove every other: Int {
    if after.span(other) > 0 { after.is_tagged_truly(other) }
  } by {
    end = other + before.span(other)
    prove after.tag_at(other) == before.tag_at(other), after.tag_at(end) == before.tag_at(end)
    unfold before.is_tagged_truly(other)
  }
}

internal proof fn used_bytes_add_up(arena: Arena) {
  require arena.is_sound()
  claim arena.used_bytes == range_list(0, arena.capacity).sum(address => arena.room_at(address))

  sum_same(range_list(0, arena.capacity), at => arena.used_at(at), at => arena.room_at(at))
}

internal proof fn no_room_is_lost(arena: Arena) {
  require arena.is_sound(), every address: Address { not arena.has(address) }
  claim arena.is_one_free_stretch()

  prove every address in 0..arena.capacity { arena.used_at(address) == 0 }
}

internal proof fn bytes_are_in_memory(arena: Arena, start: Size, end: Int) {
  require arena.is_sound(), start <= end <= arena.bytes().size
  claim range_list(start, end).map(at => arena.byte(at)) == arena.bytes()[start..end]
}

internal proof fn bytes_are_within_words(before: Arena, after: Arena, start: Int, end: Int) {
  require start % word_size == 0, writes_bytes_within(before, after, start, end)
  claim writes_within(before, after, start, end)
}

proof fn classes_follow_lengths(arena: Arena, address: Address, length: Size) {
  spec class = arena.class_at(address)

  require arena.is_sound(), arena.is_listed(address)

  claim if class < exact_classes { arena.span(address) == class * granule }
  claim if class > class_of(length) { arena.span(address) > length }
  claim if class < class_of(length) { arena.span(address) < length }

  size_classes.higher_class_is_longer(arena.span(address), length)
  size_classes.higher_class_is_longer(length, arena.span(address))
}

// The places where `take_long_chunk` looks are just those that can have room at hand.
proof fn search_finds_room(arena: Arena, length: Size) {
  spec class = class_of(length)
  spec first = arena.head(class)
  spec has_higher = any higher: SizeClass { arena.stocked_classes.has(higher) and higher > class }
  spec is_indexed = any address: Address {
    arena.index.length_of(address) is some(room) and room >= length
  }

  require arena.is_sound(), length % granule == 0

  claim if has_higher or (first != no_address and arena.span(first) >= length) {
    arena.has_room_at_hand(length)
  } else if first == no_address {
    not arena.has_room_at_hand(length)
  } else {
    not arena.has_current_index()
      or (arena.index.length_of(first) is not none and arena.has_room_at_hand(length) == is_indexed)
  }

  prove every address: Address {
    if arena.is_listed(address) {
      (arena.class_at(address) <= class or arena.span(address) > length)
        and (arena.class_at(address) >= class or arena.span(address) < length)
    }
  } by {
    classes_follow_lengths(arena, address, length)
  }

  prove every higher: SizeClass {
    if arena.stocked_classes.has(higher) and higher > class { arena.has_room_at_hand(length) }
  }

  size_classes.exact_class_has_one_length(length)
  if first != no_address { classes_follow_lengths(arena, first, length) }
}

proof fn exact_class_is_longest(arena: Arena, class: SizeClass) {
  require arena.is_sound(), arena.is_highest(class), class < exact_classes
  claim arena.has_longest(class * granule)

  prove every address: Address {
    if arena.is_at_hand(address) { arena.span(address) <= class * granule }
  }
}

proof fn index_has_longest(arena: Arena, class: SizeClass, longest: Size) {
  require arena.is_sound(), arena.is_highest(class), class_of(longest) == class
  require arena.index.length_of(arena.head(class)) is not none
  require any address: Address { arena.index.length_of(address) == longest }
  require every address: Address {
    if arena.index.length_of(address) is some(length) { length <= longest }
  }

  claim arena.has_longest(longest)

  prove every address: Address {
    if arena.is_at_hand(address) or arena.index.length_of(address) is not none {
      arena.span(address) <= longest and arena.class_at(address) <= class
    }
  } by {
    classes_follow_lengths(arena, address, longest)
  }
}

// The bytes in use by the chunks that start from `start` up to `stop`.
spec fn Arena.used_in(self, start: Int, stop: Int) -> Int {
  opaque
  range_list(start, stop).sum(at => @used_at(at))
}

proof fn used_bytes_split(arena: Arena, start: Int, middle: Int, stop: Int) {
  require start <= middle <= stop
  claim arena.used_in(start, stop) == arena.used_in(start, middle) + arena.used_in(middle, stop)
}

proof fn unused_range_adds_nothing(arena: Arena, start: Int, stop: Int) {
  require every at in start..stop { not arena.has(at) }
  claim arena.used_in(start, stop) == 0
}

// Those chunks can't take more than the room up to where they all `end`.
proof fn chunks_fit(arena: Arena, start: Int, stop: Int, end: Int) {
  require arena.is_laid_out(), start <= stop, start <= end
  require every at in start..stop { arena.span(at) == 0 or at + arena.span(at) <= end }
  decreases stop - start
  claim arena.used_in(start, stop) <= end - start

  if start < stop {
    chunks_fit(arena, start, stop - 1, if arena.span(stop - 1) > 0 { stop - 1 } else { end })
  }
}

proof fn free_chunk_is_unused(arena: Arena, address: Address) {
  require arena.is_sound(), arena.is_free(address)
  claim arena.span(address) <= arena.capacity - arena.used_bytes

  (end, limit) = (address + arena.span(address), arena.capacity + word_size)

  // The total is cut into the parts before the first chunk, before this one, in it and after it.
  // Spelling each out spares an importer a long search.
  prove arena.used_bytes == arena.used_in(0, arena.capacity)
  unused_range_adds_nothing(arena, arena.capacity, limit)
  used_bytes_split(arena, 0, arena.capacity, limit)
  unused_range_adds_nothing(arena, 0, word_size)
  used_bytes_split(arena, 0, word_size, limit)
  chunks_fit(arena, word_size, address, address)
  used_bytes_split(arena, word_size, address, limit)
  unused_range_adds_nothing(arena, address, end)
  used_bytes_split(arena, address, end, limit)
  chunks_fit(arena, end, limit, limit)
}

proof fn room_is_within_free_bytes(arena: Arena, length: Int) {
  require arena.is_sound()
  claim if arena.has_room_at_hand(length) { length <= arena.capacity - arena.used_bytes }

  prove every address: Address {
    if arena.is_at_hand(address) { arena.span(address) <= arena.capacity - arena.used_bytes }
  } by {
    free_chunk_is_unused(arena, address)
  }
}
