// An encyclopedia whose writer keeps replacing entries, while readers of different ages each go on
// seeing the edition that they opened.
import snapheap { Block, Heap, Snapshot, handle_size }

type Entry = everest | otter | pluto

// The index is a block too, with a handle for each entry, so a reader needs no copy of it.
type Encyclopedia { heap: Heap, index: Block }
type Reader { name: Text, snapshot: Snapshot, index: Block }

fn Encyclopedia.new() -> Encyclopedia {
  var heap = Heap.new(2048), handles = List<u8>()
  for _ in Entry.all {
    handles.extend(heap.allocate("This entry is a stub.").to_bytes())
  }

  index = heap.allocate(handles)
  Encyclopedia { heap, index }
}

fn look_up(index: [u8], entry: Entry) -> Block {
  at = Int(entry) * handle_size
  Block.from_bytes(index[at..at + handle_size]) else panic("an index holds only handles")
}

fn Encyclopedia.replace(edit self, entry: Entry, text: Str) {
  // The index is only copied if a reader sees it.
  _ = @heap.writable(@index) catch :frozen {
    fresh = @heap.allocate(copy @heap.read(@index))
    @heap.free(replace(edit @index, fresh))
  }

  outdated = look_up(@heap.read(@index), entry)
  revised = @heap.allocate(text)
  at = Int(entry) * handle_size
  @heap.writable(@index)[at..at + handle_size].copy_from(revised.to_bytes())
  @heap.free(outdated)
}

fn Encyclopedia.open(edit self, name: Str) -> Reader {
  Reader { name, snapshot: @heap.snapshot(), index: @index }
}

fn Encyclopedia.show(self, reader: Reader, entry: Entry) {
  block = look_up(@heap.read_at(reader.snapshot, reader.index), entry)
  Console.print("  {reader.name} reads: {@heap.read_at(reader.snapshot, block).utf8_lossy()}")
}

fn Encyclopedia.show_usage(self, when: Str) {
  Console.print("{when}: {@heap.live_bytes()} bytes live, {@heap.held_bytes} held")
}

fn main() {
  var book = Encyclopedia.new()
  book.replace(:pluto, "Pluto is the ninth planet.")
  ada = book.open("Ada")
  book.replace(:pluto, "Pluto is a dwarf planet.")
  book.replace(:everest, "Everest is 8,848 m high.")
  ben = book.open("Ben")
  book.replace(:pluto, "Pluto is a dwarf planet with five moons.")
  cy = book.open("Cy")
  book.replace(:everest, "Everest is 8,849 m high.")
  book.replace(:otter, "Otters hold hands.")
  book.show_usage("With three readers")

  // No snapshot is taken during these revisions' lives, so each is released as it's replaced.
  for count in 1..=10_000 { book.replace(:otter, "There are {count} kinds of otter.") }
  book.show_usage("After 10,000 more edits")
  for reader in [ada, ben, cy] { book.show(reader, :pluto) }

  Console.print("What dropping snapshots would recover:")
  for (oldest, newest) in [(ada, ada), (ben, ben), (cy, cy), (ben, cy), (ada, cy)] {
    who = if oldest == newest { oldest.name } else { "{oldest.name} to {newest.name}" }
    Console.print("  {who}: {book.heap.recoverable(oldest.snapshot, newest.snapshot)} bytes")
  }

  released = book.heap.drop_range(ben.snapshot, cy.snapshot)
  Console.print("Dropping Ben to Cy released {released} bytes")
  book.show_usage("With one reader")
  book.show(ada, :pluto)
}
