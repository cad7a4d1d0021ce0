// Gets Stet's runtime to pass the memory that a trim has freed on to the system.
//
// In a program without tasks, the runtime keeps freed pieces of up to 32 MiB for reuse. It only
// clears them out when it's about to ask the system for more, and only once it has asked for about
// a third of what the program had. A package has no call for that. But reserving a longer piece
// counts as asking, and takes no real memory as long as nothing is written there.

const long_piece = 33 << 20

// Less than this isn't worth the system calls.
const least_flushed = 1 << 20

internal type Flusher { has_been_large: Bool = false }

internal fn Flusher.new() -> Flusher { Flusher {} }

// A heap that has never had as much as the long piece does without. It could be under a limit on
// memory that the piece would break, or in Wasm, where the piece would stay.
internal fn Flusher.flush(edit self, freed: Int, kept: Int) {
  if freed + kept >= long_piece { @has_been_large = true }
  if not @has_been_large or freed < least_flushed { return }
  for _ in 0..freed.ceil_div(long_piece) {
    var piece = List<u8>()
    piece.reserve_exact(long_piece)
  }
}
