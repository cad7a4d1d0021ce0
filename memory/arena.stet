// A fixed stretch of memory that's cut into chunks. It knows nothing of snapshots.
//
// The chunks lie end to end, and each begins with a tag that has its size and two flags.
//
//     in use:  | tag | body ...                   | padding |
//     free:    | tag | next | previous | ...      | length  |
//
// A free chunk is always joined with its free neighbors. It's on the list of its size class, and
// ends with its length so that the chunk after it can find its start. One of a single granule has
// no room for links, so it's on no list, and waits for a neighbor to be released. Handing it out as
// extra padding instead would make a chunk's length depend on where it landed.

import hint
import ./size_classes { ClassSet, class_count, class_of, granule }

pub const word_size = 8

// Where a chunk's body starts. Its tag is in the word before that, so no chunk has the address 0.
pub type Address = Size

pub const no_address = 0

const free_flag: u64 = 1
const follows_free_flag: u64 = 2
const flag_bits = 2

const next_field = 0
const previous_field = word_size
const shortest_listed = 2 * granule

const growth_step = 1 << 16

pub type Arena {
  pub readonly capacity: Size,
  pub readonly used_bytes: Size = 0,
  // This reaches only a little past the furthest chunk that has been used.
  memory: List<u8> = [],
  free_lists: List<Address>,
  stocked_classes: ClassSet,
  // A bit for each granule where a chunk in use starts. This is kept outside `memory`, because a
  // body can hold any bytes, including ones that look like a tag.
  starts: List<u64> = [],
}

// Returns the room that a body of this size takes, with its tag and padding.
pub fn chunk_length(body_size: Int) -> Int { (word_size + body_size).round_up(granule) }

// The capacity is rounded down to whole granules.
pub fn Arena.new(capacity: Size) -> Arena {
  var arena = Arena {
    capacity: capacity / granule * granule,
    free_lists: List.filled(class_count, no_address),
    stocked_classes: ClassSet.new(),
  }

  // A list that's reserved and then grown gets huge pages, and one that starts as zeros doesn't.
  // The extra word is a last tag that's never free, so that every chunk has a tag after it.
  arena.memory.reserve_exact(arena.capacity + word_size)
  arena.starts.reserve_exact(arena.capacity / granule / 64 + 1)
  arena.reach(shortest_listed)
  if arena.capacity > 0 { arena.add_free(word_size, arena.capacity) }
  arena
}

// Returns none only if no free chunk is long enough. The body has whatever bytes were there before.
pub fn Arena.allocate(edit self, body_size: Int) -> Address? {
  require chunk_length(body_size) >= shortest_listed

  length = chunk_length(body_size)
  if length > @capacity - @used_bytes { return none }
  address = try @find_free(length)
  if address + length + granule > @memory.size { @reach(address + length + granule) }
  spare = @length(address) - length
  @unlist(address)
  @set_tag(address, u64(body_size) << flag_bits)
  if spare > 0 {
    @add_free(address + length, spare)
  } else {
    @set_tag(address + length, @tag(address + length) & ~follows_free_flag)
  }

  @flip_start(address)
  @used_bytes += length
  address
}

pub fn Arena.release(edit self, address: Address) {
  require @is_in_use(address)

  var start = address, end = address + @length(address)
  @flip_start(address)
  @used_bytes -= end - start
  if @tag(address) & follows_free_flag != 0 {
    start -= Size(@load(address - 2 * word_size))
    @unlist(start)
  }

  if @tag(end) & free_flag != 0 {
    @unlist(end)
    end += @length(end)
  } else {
    @set_tag(end, @tag(end) | follows_free_flag)
  }

  @add_free(start, end - start)
}

// Releasing a chunk touches memory in three steps, and each needs addresses from the one before.
// These start to fetch it, so that a caller can wait for many chunks at once.
pub fn Arena.prefetch_chunk(self, address: Address) {
  @memory.prefetch(address)
  @memory.prefetch(address + granule)
  @starts.prefetch(address / granule / 64)
}

pub fn Arena.prefetch_neighbors(self, address: Address) {
  @memory.prefetch(address + @length(address))
  @memory.prefetch(address - word_size * Int(@tag(address) & follows_free_flag))
}

pub fn Arena.prefetch_free_neighbors(self, address: Address) {
  if @tag(address) & follows_free_flag != 0 {
    @memory.prefetch(address - Size(@load(address - 2 * word_size)))
  }
}

// Says whether any number is the address of a chunk that's in use.
pub fn Arena.is_in_use(self, address: Address) -> Bool {
  word = @starts.get(address / granule / 64) else return false
  address % granule == word_size and (word >> (address / granule % 64)) & 1 != 0
}

pub fn Arena.length(self, address: Address) -> Size { chunk_length(@body_size(address)) }

pub fn Arena.body(self, address: Address) -> edit [u8] {
  @memory[address..address + @body_size(address)]
}

pub fn Arena.load(self, at: Int) -> u64 { @memory.load_le64(at) }
pub fn Arena.store(edit self, at: Int, word: u64) { @memory.store_le64(at, word) }

fn Arena.tag(self, address: Address) -> u64 { @load(address - word_size) }
fn Arena.set_tag(edit self, address: Address, tag: u64) { @store(address - word_size, tag) }
fn Arena.body_size(self, address: Address) -> Size { Size(@tag(address) >> flag_bits) }

fn Arena.flip_start(edit self, address: Address) {
  @starts[address / granule / 64] ^= u64(1) << (address / granule % 64)
}

fn Arena.reach(edit self, end: Int) {
  hint.no_inline()
  @memory.grow_to(min(end.round_up(growth_step), @capacity + word_size), 0)
  @starts.grow_to(@memory.size.ceil_div(64 * granule), 0)
}

// Any chunk of a higher class is long enough, but only some in the length's own class are. So that
// list is searched past its first chunk only when the alternative is to fail.
fn Arena.find_free(self, length: Size) -> Address? {
  class = class_of(length)
  var address = @free_lists[class]
  if address != no_address and @length(address) >= length { return address }
  if @stocked_classes.first_above(class) is some(higher) { return @free_lists[higher] }
  while address != no_address {
    if @length(address) >= length { return address }
    address = Address(@load(address + next_field))
  }

  none
}

// Writes a free chunk, and lists it. The caller sees to the flag in the tag that follows it.
fn Arena.add_free(edit self, address: Address, length: Size) {
  @set_tag(address, (u64(length - word_size) << flag_bits) | free_flag)
  if address + length < @capacity { @store(address + length - 2 * word_size, u64(length)) }
  if length < shortest_listed { return }

  class = class_of(length)
  next = replace(edit @free_lists[class], address)
  @store(address + next_field, u64(next))
  @store(address + previous_field, no_address)
  if next == no_address {
    @stocked_classes.add(class)
  } else {
    @store(next + previous_field, u64(address))
  }
}

// Takes a free chunk off its list, if it's on one.
fn Arena.unlist(edit self, address: Address) {
  length = @length(address)
  if length < shortest_listed { return }

  next = Address(@load(address + next_field))
  previous = Address(@load(address + previous_field))
  if next != no_address { @store(next + previous_field, u64(previous)) }
  if previous != no_address {
    @store(previous + next_field, u64(next))
  } else {
    class = class_of(length)
    @free_lists[class] = next
    if next == no_address { @stocked_classes.remove(class) }
  }
}
