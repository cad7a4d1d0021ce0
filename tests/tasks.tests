// Readers and a writer that run as separate tasks, and share one heap through a port.
import snapheap { Block, Heap, Refusal, Snapshot, footprint }
import tasks

shared port Feed = Article { revise, extend, trim, open, text, close, held_bytes }

type Article { heap: Heap, entry: Block, revision: Int = 0 }
data Edition { snapshot: Snapshot, entry: Block, revision: Int }

// There's room for each reader's revision, the current one and its replacement, and no more.
fn Article.new() -> Article {
  var heap = Heap.new(5 * 48)
  entry = heap.allocate("revision 0")
  Article { heap, entry }
}

fn Article.revise(edit self) fails Refusal {
  revised = @heap.allocate("revision {@revision + 1}")
  @heap.free(replace(edit @entry, revised))
  @revision += 1
}

// Makes the entry longer. If the heap is full, it evicts the readers of a plan, or else grows.
fn Article.extend(edit self) fails Refusal {
  contents = long_text(@revision + 1)
  match @heap.plan(contents.size) {
    :fits => {}
    :drop(oldest, newest) => @heap.drop_range(oldest, newest)
    :no_drop_helps => {
      capacity = @heap.live_bytes() + @heap.held_bytes + @heap.free_bytes()
      @heap.grow(capacity + footprint(contents.size))
    }
  }

  @heap.free(replace(edit @entry, @heap.allocate(contents)))
  @revision += 1
}

fn Article.trim(edit self) { @heap.trim(0) }

fn long_text(revision: Int) -> Text { "revision {revision}".pad_end(10 + 8 * revision) }

fn Article.open(edit self) -> Edition {
  Edition { snapshot: @heap.snapshot(), entry: @entry, revision: @revision }
}

fn Article.text(self, edition: Edition) -> List<u8> fails Refusal {
  copy @heap.read_at(edition.snapshot, edition.entry)
}

fn Article.close(edit self, edition: Edition) fails Refusal { @heap.drop(edition.snapshot) }
fn Article.held_bytes(self) -> Size { @heap.held_bytes }

type Role = writer | reader(Duration)

test "readers keep their editions while a writer runs, in any order" with Feed = Article.new() {
  roles = [Role.writer, :reader(1ms), :reader(2ms), :reader(7ms)]
  simulate(only: [], () => {
    _ = tasks.map(roles, role => match role {
      :writer => for _ in 0..20 {
        Feed.revise()
        _ = tasks.sleep(1ms)
      }
      :reader(pause) => for _ in 0..3 {
        edition = Feed.open()
        _ = tasks.sleep(pause)
        expect Feed.text(edition).utf8_lossy() == "revision {edition.revision}"
        Feed.close(edition)
      }
    })
  })

  expect Feed.held_bytes() == 0
}

fn read_unless_evicted(pause: Duration) {
  edition = Feed.open()
  _ = tasks.sleep(pause)
  text = Feed.text(edition) catch :dropped { return }
  expect text.utf8_lossy() == long_text(edition.revision)
  Feed.close(edition) catch :dropped {}
}

test "a writer who makes room loses no edit, and a reader is either evicted or unharmed"
    with Feed = Article.new() {
  roles = [Role.writer, :writer, :reader(1ms), :reader(2ms), :reader(7ms)]
  simulate(only: [], () => {
    _ = tasks.map(roles, role => match role {
      :writer => for _ in 0..10 {
        Feed.extend()
        _ = tasks.sleep(1ms)
      }
      :reader(pause) => for _ in 0..3 { read_unless_evicted(pause) }
    })
  })

  expect Feed.held_bytes() == 0 and Feed.text(Feed.open()).utf8_lossy() == long_text(20)
}

test "trims between the edits and the reads harm neither" with Feed = Article.new() {
  simulate(only: [], () => {
    _ = tasks.map(
      [0, 1, 2, 3],
      task => for _ in 0..10 {
        match task {
          0 => Feed.extend()
          1 => Feed.trim()
          else => read_unless_evicted(task * 1ms)
        }

        _ = tasks.sleep(1ms)
      },
    )
  })

  expect Feed.held_bytes() == 0 and Feed.text(Feed.open()).utf8_lossy() == long_text(10)
}
