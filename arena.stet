// A stretch of memory that's cut into chunks, and can grow or shrink at its end. It knows
// nothing of snapshots.
//
// The chunks lie end to end, and each begins with a tag that has its size and two flags.
//
//     in use:  | tag | body ...                   | padding |
//     free:    | tag | next | previous | ...      | length  |
//
// A free chunk is always joined with its free neighbors. It's on the list of its size class, and
// unless it's the last chunk, it ends with its length so that the one after it can find its start.
// One of a single granule has no room for links, so it's on no list, and waits for a neighbor to be
// released. Handing it out as extra padding would make a chunk's length depend on where it landed.

import ./fit_index { FitIndex }
import ./reservation { Reservation, TrimmedRoom }
import ./size_classes { ClassSet, SizeClass, class_of, exact_classes, granule }

part proofs/arena

internal const word_size = 8

// Where a chunk's body starts. Its tag is in the word before that, so no chunk has the address 0.
internal type Address = Size

internal const no_address = 0

const free_flag: u64 = 1
const follows_free_flag: u64 = 2
const flag_bits = 8  // They have a byte to themselves, which can be set without being read.

const next_field = 0
const previous_field = word_size
const shortest_listed = 2 * granule

const growth_step = 1 << 12

// Memory is reached this far into the last free chunk, so one of an exact class is all there.
const margin = exact_classes * granule

internal type Arena {
  pub readonly capacity: Size,
  pub readonly used_bytes: Size = 0,
  // This reaches only a little past the furthest chunk that has been used.
  memory: List<u8> = [],
  reservation: Reservation,
  // The chunk that reaches the end. If it's free it doesn't end with its length, so growing and
  // trimming find it by this. A trim can't find one that's in use, and leaves `no_address` instead.
  last_chunk: Address = no_address,
  free_lists: List<Address>,
  stocked_classes: ClassSet,
  // The listed chunks that a search has come across. Lists only grow at the front, so each list
  // ends with those that are in here.
  index: FitIndex,
  // A bit for each granule where a chunk in use starts. This is kept outside `memory`, because a
  // body can hold any bytes, including ones that look like a tag.
  starts: List<u64> = [],
  // Each chunk's length, for proofs. One that's being split or joined is left out.
  lengths: ProofOnly<SpecMap<Address, Size>> = proof_only(SpecMap<Address, Size>()),
}

// Returns the room that a body of this size takes, with its tag and padding.
internal fn chunk_length(body_size: Int) -> Int {
  claim if body_size >= 0 { result == room_for(body_size) }

  (word_size + body_size + granule - 1) & -granule
}

// The capacity is rounded down to whole granules.
internal fn Arena.new(capacity: Size) -> Arena {
  claim result.is_sound(), result.used_bytes == 0, result.capacity == capacity - capacity % granule
  claim every address: Address { not result.has(address) }

  var arena = Arena {
    capacity: capacity / granule * granule,
    reservation: Reservation.new(capacity / granule * granule),
    free_lists: List.filled(class_of(capacity) + 1, no_address),
    stocked_classes: ClassSet.new(),
    index: FitIndex.new(),
  }

  // A list that's reserved and then grown gets huge pages, and one that starts as zeros doesn't.
  arena.reserve_room()
  arena.reach(margin)
  if arena.capacity > 0 { arena.add_free(word_size, arena.capacity) }
  arena
}

// Adds free room at the end, and joins it with any that ends there.
internal fn Arena.grow(edit self, capacity: Size) {
  proved require @is_sound(), capacity > @capacity, capacity % granule == 0
  claim @is_sound(), @capacity == capacity, @used_bytes == old @used_bytes
  claim every address: Address { keeps_chunk(old self, self, address) }

  proof tags_have_lengths(self)
  start = @free_end()
  if start < @capacity { @unlist(start, @length(start)) }
  spec opened = self

  @reservation.grow(capacity)
  @reserve_room()
  @free_lists.grow_to(class_of(capacity) + 1, no_address)
  @capacity = capacity
  @reach(start + margin)
  proof lists_stay_sound(opened, self)

  @add_free(start, capacity + word_size - start)
  proof growing_is_sound(old self, self, start)
}

// The bytes that a trim has cut off the capacity, and what it has done with the memory.
internal data Trimmed { cut: Size, room: TrimmedRoom }

// Cuts off the free room at the end, but keeps a capacity of `floor`. Returns none if that cuts
// nothing.
internal fn Arena.trim(edit self, floor: Size) -> Trimmed? {
  proved require @is_sound(), floor % granule == 0
  claim @is_sound(), @used_bytes == old @used_bytes
  claim every address: Address { keeps_chunk(old self, self, address) }
  claim if result is some(trimmed) {
    trimmed.cut > 0 and @capacity == old @capacity - trimmed.cut
  } else {
    identical(self, old self)
  }

  claim @capacity >= min(floor, old @capacity), @capacity <= floor or @ends_in_use()

  start = @free_end()
  proof free_end_follows_chunk(self, start)
  capacity = max(start - word_size, floor)
  if capacity >= @capacity { return none }
  cut = @capacity - capacity
  @unlist(start, @length(start))
  spec opened = self

  @memory.truncate(capacity + word_size)
  @starts.truncate(starts_size(capacity))
  room = @reservation.trim(capacity)
  @capacity = capacity

  // The new last tag mustn't look free. If it hasn't been reached, it will start out as zero.
  if capacity < @memory.size { @set_tag(capacity + word_size, 0) }
  @last_chunk = no_address
  proof cutting_is_sound(old self, opened, self, start)
  if start < capacity { @add_free(start, capacity + word_size - start) }
  proof trimming_is_sound(old self, self, start)
  if room.has_moved() { @move() }
  Trimmed { cut, room }
}

// Gives back all the memory that the capacity doesn't need. No list may stay where it was: it would
// keep the runtime from joining the freed memory on either side, and Linux would in time fill in
// the huge page around it. The new lists are made first, or they'd be cut from that same memory.
fn Arena.move(edit self) {
  proved require @is_sound(), @starts.size <= starts_size(@capacity)
  claim @is_sound()
  claim identical(self, Arena { ..old self, free_lists: @free_lists, index: @index })

  (@memory, @starts, @free_lists) = (
    with_exact_room(@memory, @capacity + word_size),
    with_exact_room(@starts, starts_size(@capacity)),
    with_exact_room(@free_lists, class_of(@capacity) + 1),
  )

  @index = FitIndex.new()  // A search adds the chunks again, and finds the same one.
  proof moving_is_sound(old self, self)
}

// Returns none only if no free chunk is long enough. The body has whatever bytes were there before.
internal inline fn Arena.allocate(edit self, body_size: Int) -> Address? {
  require chunk_length(body_size) >= shortest_listed
  proved require @is_sound()
  claim @is_sound()
  claim if result is none { only_indexes(old self, self) }
  claim if result is some(made) {
    @has(made)
      and not (old self).has(made)
      and @size_of(made) == body_size
      and @used_bytes == old @used_bytes + room_for(body_size)
  }

  claim every other: Address { other == result or keeps_chunk(old self, self, other) }
  claim answers_by_index(old self, room_for(body_size), result is not none)

  length = chunk_length(body_size)
  address = if @stocked_classes.first_exact_from(length / granule) is some(class) {
    @cut_from_short_chunk(class, length)
  } else {
    try @cut_from_long_chunk(length)
  }

  prove was_cut(old self, self, address, length)
  spec cut = self
  @set_tag(address, u64(body_size) << flag_bits)
  proof tag_in_use_is_true(body_size)
  @flip_start(address)
  @used_bytes += length
  @lengths = proof_only(@lengths.with_entry(address, length))
  proof allocating_is_sound(old self, cut, self, address, length)
  address
}

internal fn Arena.release(edit self, address: Address) {
  require @is_in_use(address)
  proved require @is_sound()
  claim @is_sound() and not @has(address)
  claim @used_bytes == old @used_bytes - room_for((old self).size_of(address))
  claim every other: Address { other == address or keeps_chunk(old self, self, other) }

  var start = address, end = address + @length(address)
  @flip_start(address)
  @used_bytes -= end - start
  @lengths = proof_only(@lengths.without(address))
  proof opening_is_sound(old self, self, address)
  if @free_chunk_before(address) is some(previous) {
    start = previous
    @unlist(start, address - start)
  }

  prove is_opened(old self, self, address, start, end)
  proof opening_keeps_tag(old self, self, end)
  spec opened = self
  if @tag(end) & free_flag != 0 {
    length = @length(end)
    @unlist(end, length)
    end += length
  } else {
    @set_flags(end, follows_free_flag)
    proof lists_stay_sound(opened, self)
  }

  prove @is_vacant(start, end - start)
  @add_free(start, end - start)
  proof releasing_is_sound(old self, self, address, start, end)
}

// Returns the length of the longest chunk that `allocate` could make, or 0 if it could make none.
// The chunks of a class that isn't exact differ in length, so they're compared through the index.
internal fn Arena.longest_free(edit self) -> Size {
  proved require @is_sound()
  claim @is_sound(), only_indexes(old self, self), @has_longest(result)

  class = @stocked_classes.last() else return 0
  if class < exact_classes {
    proof exact_class_is_longest(self, class)
    return class * granule
  }

  @index_list(class)
  longest = @index.longest() else panic("a stocked class has a chunk")
  if class_of(longest) != class { panic("the longest chunk is in the highest stocked class") }
  proof index_has_longest(self, class, longest)
  longest
}

// Returns the start and the end of the free chunk that releasing this one would make.
internal fn Arena.with_free_neighbors(self, address: Address) -> (Address, Int) {
  var end = address + @length(address)
  if @tag(end) & free_flag != 0 { end += @length(end) }
  (@free_chunk_before(address) else address, end)
}

// Releasing a chunk touches memory in three steps, and each needs addresses from the one before.
// These start to fetch it, so that a caller can wait for many chunks at once.
internal fn Arena.prefetch_chunk(self, address: Address) {
  @memory.prefetch(address)
  @memory.prefetch(address + granule)
  @starts.prefetch(address / granule / 64)
}

internal fn Arena.prefetch_neighbors(self, address: Address) {
  @memory.prefetch(address + @length(address))
  @memory.prefetch(address - word_size * Int(@tag(address) & follows_free_flag))
}

internal fn Arena.prefetch_free_neighbors(self, address: Address) {
  if @free_chunk_before(address) is some(previous) { @memory.prefetch(previous) }
}

// Says whether any number is the address of a chunk that's in use.
internal fn Arena.is_in_use(self, address: Address) -> Bool {
  claim result == @has(address)

  word = @starts.get(address / granule / 64) else return false
  address % granule == word_size and (word >> (address / granule % 64)) & 1 != 0
}

internal fn Arena.length(self, address: Address) -> Size {
  claim if address % word_size == 0 { result == room_for(@size_of(address)) }

  chunk_length(@body_size(address))
}

internal fn Arena.body(self, address: Address) -> edit [u8] {
  @memory[address..address + @body_size(address)]
}

internal fn Arena.load(self, at: Int) -> u64 {
  claim if at % word_size == 0 { result == @word(at) }

  @memory.load_le64(at)
}

internal fn Arena.store(edit self, at: Int, word: u64) {
  claim if at % word_size == 0 {
    @word(at) == word and every other: Int { other == at or @word(other) == (old self).word(other) }
  }

  @memory.store_le64(at, word)
}

fn Arena.tag(self, address: Address) -> u64 { @load(address - word_size) }
fn Arena.set_tag(edit self, address: Address, tag: u64) { @store(address - word_size, tag) }

// A free chunk ends with its length, which is the word before the next chunk's tag.
inline fn Arena.free_chunk_before(self, address: Address) -> Address? {
  if @tag(address) & follows_free_flag == 0 { return none }
  address - Size(@load(address - 2 * word_size))
}

fn Arena.set_flags(edit self, address: Address, flags: u64) {
  proved require address % word_size == 0, @memory.size % word_size == 0
  proved require flags == 0 or flags == follows_free_flag
  claim size_in(@tag_at(address)) == size_in((old self).tag_at(address))
  claim not says_free(@tag_at(address)) and says_follows_free(@tag_at(address)) == (flags != 0)
  claim every at: Int {
    at == address - word_size or @word(at) == (old self).word(at)
  }

  @memory[address - word_size] = u8(flags)
}

fn Arena.body_size(self, address: Address) -> Size {
  claim if address % word_size == 0 { result == @size_of(address) }

  Size(@tag(address) >> flag_bits)
}

fn Arena.flip_start(edit self, address: Address) {
  proved require address % granule == word_size
  claim every other: Int { @has(other) == ((old self).has(other) != (other == address)) }

  @starts[address / granule / 64] ^= u64(1) << (address / granule % 64)
}

// Where the free chunk at the end starts, or where one would if the arena grew.
fn Arena.free_end(self) -> Address {
  claim result == @start_of_free_end()

  ends_free = @last_chunk != no_address and not @is_in_use(@last_chunk)
  if ends_free { @last_chunk } else { @capacity + word_size }
}

// The most words that `starts` has at this capacity, counting a bit for the last tag.
fn starts_size(capacity: Size) -> Size { capacity / granule / 64 + 1 }

// The extra word is a last tag that's never free, so that every chunk has a tag after it.
inline fn Arena.reserve_room(edit self) {
  @memory.reserve_exact(@reservation.room + word_size - @memory.size)
  @starts.reserve_exact(starts_size(@reservation.room) - @starts.size)
  @free_lists.reserve_exact(class_of(@reservation.room) + 1 - @free_lists.size)
}

// Copies the items that fit into a list with just this much room. Truncating would keep the memory,
// and `shrink_to_fit` would also give up the room that hasn't been reached.
fn with_exact_room<T: Copy>(items: [T], room: Size) -> List<T> {
  claim identical(result, items[..min(room, items.size)])

  var kept = List<T>()
  kept.reserve_exact(room)
  kept.extend(items.first_items(room))
  kept
}

fn Arena.reach(edit self, end: Int) {
  proved require @capacity % granule == 0, @memory.size % word_size == 0
  claim @memory.size % word_size == 0, @memory.size <= max(old @memory.size, @capacity + word_size)
  claim every at: Int { @word(at) == (old self).word(at) }
  claim every address: Int { @has(address) == (old self).has(address) }

  @memory.grow_to(min(end.round_up(growth_step), @capacity + word_size), 0)
  @starts.grow_to(@memory.size.ceil_div(64 * granule), 0)
}

inline fn Arena.cut_from_short_chunk(edit self, class: SizeClass, length: Size) -> Address {
  proved require @is_sound(), @stocked_classes.has(class), class < exact_classes
  proved require 0 < length <= class * granule, length % granule == 0
  claim was_cut(old self, self, result, length), (old self).has_room_at_hand(length)

  found = @pop(class)
  proof size_classes.exact_class_has_one_length((old self).span(found))
  prove (old self).span(found) == class * granule
  spec taken = self
  @split(found, class * granule, length)
  proof splitting_cuts(old self, taken, self, found, length)
  found
}

fn Arena.cut_from_long_chunk(edit self, length: Int) -> Address? {
  proved require @is_sound(), length >= shortest_listed and length % granule == 0
  claim every other: Int { @has(other) == (old self).has(other) }
  claim answers_by_index(old self, length, result is not none)
  claim if result is some(found) {
    was_cut(old self, self, found, length)
  } else {
    only_indexes(old self, self) and @is_sound()
  }

  proof room_is_within_free_bytes(self, length)
  if length > @capacity - @used_bytes { return none }
  address = try @take_long_chunk(length)
  spec unreached = self
  if address + length + margin > @memory.size { @reach(address + length + margin) }
  spec taken = self
  proof lists_stay_sound(unreached, taken)
  proof taking_leaves_room(old self, taken, address)
  @split(address, @length(address), length)
  proof splitting_cuts(old self, taken, self, address, length)
  address
}

// Any chunk of a higher class is long enough, but only some in the length's own class are. So that
// list is searched past its first chunk only when the alternative is to fail. A heap can stay that
// full, so the search goes through an index, and no chunk is walked past twice.
inline fn Arena.take_long_chunk(edit self, length: Size) -> Address? {
  proved require @is_sound(), length % granule == 0
  claim answers_by_index(old self, length, result is not none)
  claim if result is some(found) {
    was_taken(old self, self, found) and (old self).span(found) >= length
  } else {
    only_indexes(old self, self) and @is_sound()
  }

  proof tags_have_lengths(self)
  proof search_finds_room(self, length)
  class = class_of(length)
  first = @free_lists[class]
  if first != no_address and @length(first) >= length { return @pop(class) }
  if @stocked_classes.first_above(class) is some(higher) {
    proof size_classes.higher_class_is_longer(length, @span(@head(higher)))
    return @pop(higher)
  }

  if first == no_address { return none }
  @index_list(class)
  address = try @index.latest_from(length)
  @unlist(address, @length(address))
  address
}

// Adds the chunks that a list has gained since it was last searched, oldest first.
fn Arena.index_list(edit self, class: SizeClass) {
  proved require @is_sound(), class >= exact_classes
  claim @is_sound(), only_indexes(old self, self)
  claim @head(class) == no_address or @index.length_of(@head(class)) is not none
  claim if (old @index).length_of(@head(class)) is not none { identical(self, old self) }

  proof tags_have_lengths(self)
  var gained = List<Address>(), address = @free_lists[class]
  while address != no_address and not @index.has(address) {
    invariant address == no_address or (@is_listed(address) and @class_at(address) == class)
    invariant every each in gained { @is_listed(each) and @class_at(each) == class }
    invariant (gained.first() else address) == @head(class)
    invariant gained.is_empty() or @index.length_of(@head(class)) is none

    gained.push(address)
    address = Address(@load(address + next_field))
  }

  for each in reverse gained { @index.add(each, @length(each)) }
  proof indexing_is_sound(old self, self)
}

// Keeps the start of a free chunk that's on no list, and gives back the rest.
inline fn Arena.split(edit self, address: Address, length: Size, kept: Size) {
  proved require @is_laid_out() and @has_sound_lists(), @is_vacant(address, length)
  proved require 0 < kept <= length and kept % granule == 0
  claim @is_laid_out()
    and @has_sound_lists()
    and was_split(old self, self, address + kept, address + length)

  if kept < length {
    @add_free(address + kept, length - kept)
  } else {
    @set_flags(address + kept, 0)
  }
}

// Writes a free chunk, and lists it. The caller sees to the flag in the tag that follows it.
inline fn Arena.add_free(edit self, address: Address, length: Size) {
  proved require @is_laid_out() and @has_sound_lists(), @is_vacant(address, length)
  claim @is_laid_out()
  claim @has_sound_lists()
  claim every other: Int {
    @span(other) == if other == address { length } else { (old self).span(other) }
  }

  claim @is_marked_free(address, length),
    follows_last_chunk(old self, self, address, address + length)
  claim writes_only(old self, self, address, address + length)

  @lengths = proof_only(@lengths.with_entry(address, length))
  proof adding_is_laid_out(old self, self, address, length)
  @set_tag(address, (u64(length - word_size) << flag_bits) | free_flag)
  if address + length < @capacity {
    @store(address + length - 2 * word_size, u64(length))
  } else {
    @last_chunk = address
  }

  prove @is_marked_free(address, length)
  prove every at: Int {
    @word(at) == (old self).word(at) or address <= at + word_size < address + length
  }

  if length < shortest_listed {
    proof lists_stay_sound(old self, self)
    return
  }

  class = class_of(length)
  next = replace(edit @free_lists[class], address)
  prove class == @class_at(address) and next == (old self).head(class)
  prove next == no_address
    or ((old self).is_listed(next)
      and next % granule == word_size
      and (next + shortest_listed <= address or next >= address + length))
  @store(address + next_field, u64(next))
  if next == no_address {
    @stocked_classes.add(class)
  } else {
    @store(next + previous_field, u64(address))
  }

  proof pushing_is_sound(old self, self, address, class)
}

// Takes the first chunk off a list. The next one keeps its old `previous`, which is never read.
inline fn Arena.pop(edit self, class: SizeClass) -> Address {
  proved require @is_laid_out() and @has_sound_lists(), @head(class) != no_address
  claim result == (old self).head(class) and was_taken(old self, self, result)

  address = @free_lists[class]
  @lengths = proof_only(@lengths.without(address))
  if class >= exact_classes { @index.remove(address) }
  next = Address(@load(address + next_field))
  @free_lists[class] = next
  if next == no_address { @stocked_classes.remove(class) } else { @memory.prefetch(next) }
  proof popping_is_sound(old self, self, class)
  address
}

// Takes a free chunk off its list, if it's on one.
inline fn Arena.unlist(edit self, address: Address, length: Size) {
  proved require @is_laid_out() and @has_sound_lists(),
    @is_free(address) and @span(address) == length
  claim was_taken(old self, self, address)

  if length < shortest_listed {
    @lengths = proof_only(@lengths.without(address))
    proof lists_stay_sound(old self, self)
    return
  }

  class = class_of(length)
  prove class == @class_at(address)
  if @free_lists[class] == address {
    _ = @pop(class)
    return
  }

  if class >= exact_classes { @index.remove(address) }
  next = Address(@load(address + next_field))
  previous = Address(@load(address + previous_field))
  if next != no_address { @store(next + previous_field, u64(previous)) }
  @store(previous + next_field, u64(next))
  @lengths = proof_only(@lengths.without(address))
  proof unlinking_is_sound(old self, self, address)
}
