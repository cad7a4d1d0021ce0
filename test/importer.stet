// The import that several scripts load, free and trim.
import snapheap { Block, Heap }
import ./checks { check }

const floor = 1_048_576
const lasting_contents = [u8('A'); 32]

// A heap of 1 MiB with one lasting block, which grows to 512 MiB for each import.
pub type Importer { heap: Heap, lasting: Block, imported: List<Block> = [] }

pub fn Importer.new() -> Importer {
  var heap = Heap.new(floor)
  lasting = heap.allocate(lasting_contents)
  Importer { heap, lasting }
}

pub fn Importer.load(edit self, count: Size, size: Size) {
  @heap.grow(536_870_912)
  @imported = List.filled_by(count, _ => @heap.allocate_zeroed(size))
}

pub fn Importer.free_all(edit self) {
  for block in @imported { @heap.free(block) }
}

pub fn Importer.trim(edit self) -> Size { @heap.trim(floor) }

// Frees the import newest first, with a trim after each block. Returns how many trims cut
// something.
pub fn Importer.trim_after_every_free(edit self) -> ignorable Int {
  var total = 0, cutting_trims = 0
  for block in reverse @imported {
    @heap.free(block)
    cut = @heap.trim(floor)
    total += cut
    cutting_trims += Int(cut > 0)
  }

  check(total == 535_822_336, "the heap is cut back to its floor")
  cutting_trims
}

pub fn Importer.check_lasting_block(self) {
  check(@heap.read(@lasting) == lasting_contents, "the lasting block is intact")
  check(@heap.live_bytes() == 64, "no other block is live")
}
