// Gets Stet's runtime to pass the memory that a trim has freed on to the system.
//
// In a program without tasks, the runtime keeps freed allocations of up to 32 MiB for reuse. It
// only clears them out when it's about to ask the system for more, and only once it has asked for
// about a third of what the program had. A package has no call for that. But a larger allocation
// counts as asking, and takes no real memory as long as nothing is written there.

import ./reservation { TrimmedRoom }

const large_allocation = 33 << 20

// Less than this isn't worth the system calls.
const least_flushed = 1 << 20

internal type Flusher { has_been_large: Bool = false }

internal fn Flusher.new() -> Flusher { Flusher {} }

// A heap that has never had as much as the large allocation does without. It could be under a limit
// on memory that the allocation would break, or in Wasm, where the allocation would stay.
internal fn Flusher.flush(edit self, room: TrimmedRoom, freed_records: Int) {
  freed = room.freed + freed_records
  if freed + room.kept >= large_allocation { @has_been_large = true }
  if not @has_been_large or freed < least_flushed { return }
  for _ in 0..freed.ceil_div(large_allocation) {
    var unused = List<u8>()
    unused.reserve_exact(large_allocation)
  }
}
