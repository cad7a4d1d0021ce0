# snapheap

A heap that holds a freed block only while some snapshot taken during its life remains. It suits a
writer that keeps replacing entries while readers of different ages go on seeing the old ones.

- A freed block stays intact exactly as long as a snapshot taken between its birth and its freeing
  exists. So one ancient snapshot never holds the blocks that were born after it.
- Snapshots can be dropped in any order, and a drop never walks the live heap.
- The heap says beforehand exactly how many bytes dropping a range of snapshots would recover.
- When it's full, it says which snapshots to drop for a block to fit, or that no drop would help.
  It can also grow, or give back the free room at its end, and keep every handle and snapshot.

## Using it
Add the package to your project with `stet add PATH_TO_THIS_FOLDER local/snapheap`.

```stet
import local/snapheap { Heap }

fn main() {
  var heap = Heap.new(1 << 20)
  first = heap.allocate("Pluto is the ninth planet.")
  reader = heap.snapshot()

  second = heap.allocate("Pluto is a dwarf planet.")
  heap.free(first)  // The reader still sees this one, so it's held.
  heap.free(second)  // No snapshot ever saw this one, so it's released at once.

  Console.print(heap.read_at(reader, first).utf8_lossy())  // Pluto is the ninth planet.
  Console.print("{heap.recoverable(reader, reader)} bytes predicted")  // 64 bytes predicted
  Console.print("{heap.drop(reader)} bytes released")  // 64 bytes released
}
```

[demo/main.stet](demo/main.stet) is a small encyclopedia whose index lives in the heap too. Build
and run it with `stet build demo/main.stet -o tmp/demo && tmp/demo`.

| Call | What it does | Refusals |
|-|-|-|
| `Heap.new(capacity)` | Makes a heap of that many bytes | |
| `grow(capacity)` | Takes a new capacity, with the new room at the end | `:would_shrink` |
| `trim(floor)` | Gives back the free room at the end, down to a capacity of `floor`, and returns the bytes cut off | |
| `allocate(contents)`, `allocate_zeroed(size)` | Returns a new `Block` | `:full` |
| `read(block)` | Borrows a live block's bytes | `:freed` |
| `writable(block)` | Borrows them to change, if no snapshot sees the block | `:freed`, `:frozen` |
| `free(block)` | Releases the block, or holds it for the snapshots that see it | `:freed` |
| `state(block)` | Returns `:live`, `:held` or `:released` | |
| `snapshot()` | Returns a `Snapshot` that sees the blocks that are live now | |
| `snapshots()` | Lists the snapshots, oldest first | |
| `read_at(snapshot, block)` | Borrows the bytes of a block that the snapshot sees | `:dropped`, `:not_in_snapshot` |
| `drop(snapshot)` | Drops a snapshot, and returns the bytes released | `:dropped` |
| `drop_range(oldest, newest)` | The same, for those two and all between them | `:dropped`, `:backward_range` |
| `recoverable(oldest, newest)` | Returns what `drop_range` would | `:dropped`, `:backward_range` |
| `largest_size()` | Returns the largest size that an allocation would accept, or none if even an empty block wouldn't fit | |
| `largest_size_after(oldest, newest)` | Returns what that would be straight after `drop_range` | `:dropped`, `:backward_range` |
| `plan(size)`, `plan(size, limit: (oldest, newest))` | Returns `:fits`, `:drop(oldest, newest)` or `:no_drop_helps` | `:dropped`, `:backward_range` |
| `live_bytes()`, `held_bytes`, `free_bytes()` | Three counts that add up to the capacity | |
| `block.to_bytes()`, `Block.from_bytes(bytes)` | Keeps a handle inside another block | |

- Byte counts are sums of `footprint(size)`: the size plus a 32-byte header, rounded up to a
  multiple of 16. The capacity is rounded down to one.
- Blocks never move, so `:full` means that no single free stretch is long enough. The bytes that a
  drop recovers may be scattered, so go by `plan` or `largest_size_after` to make room.
- A snapshot lasts until you drop it, even if you lose its handle. Use a handle only with the heap
  that it came from, since another heap may take it for one of its own. Handles can be guessed, so
  don't treat one as a secret.
- Some memory is outside the capacity: one bit for every 16 bytes, and a record for each snapshot
  and each piece of a run (see below). That's why a full heap can still take snapshots, free and
  drop. A heap that gets nearly full, or is asked what fits, also keeps records of its free
  stretches of 1 KiB or more. The room for records is reused, and only a trim gives it back.
- The capacity is reserved at once, and takes real memory as blocks first reach it, 2 MiB at a time
  where there are huge pages. Growing may reserve up to twice the capacity, to spare the next steps
  a move. A capacity that the machine can't supply stops the program, in `Heap.new` and in `grow`.
  Where the system promises more memory than it has, that may only happen once blocks reach it.
- A heap has no lock. [tests/tasks.tests](tests/tasks.tests) shares one among tasks through a port.

### When the heap is full
A writer plans, then drops or grows, and then allocates.

```stet
import local/snapheap { Block, Heap, footprint }

fn store(edit heap: Heap, contents: [u8]) -> Block {
  match heap.plan(contents.size) {
    :fits => {}
    :drop(oldest, newest) => heap.drop_range(oldest, newest)  // Their readers now get `:dropped`.
    :no_drop_helps => {
      capacity = heap.live_bytes() + heap.held_bytes + heap.free_bytes()
      heap.grow(capacity + footprint(contents.size))
    }
  }

  heap.allocate(contents)
}
```

- Of the ranges after which the block would fit, a plan gives the one with the fewest snapshots,
  counting those that remain. Among equals it gives the oldest.
- To protect some readers, pass `limit: (oldest, newest)`. Then only ranges inside that one count,
  and `:no_drop_helps` means that none of those would do. A bad limit is refused even if the block
  fits.
- `largest_size`, `largest_size_after` and `plan` drop nothing, need no room in the heap, and make
  no difference to any later answer or to where a block goes. They take the heap with `edit` only
  because they may add to its records of free stretches.
- `grow` rounds down as `Heap.new` does, and does nothing if that gives the present capacity. The
  new room is one stretch with any free room that ends there. A heap never grows unasked.

### When the busy hour is over
`heap.trim(1 << 20)` gives back the free room at the end, but keeps a capacity of at least 1 MiB.

- It cuts the capacity back to where the last live or held block ends, or to the floor if that's
  more. The floor is rounded down to a multiple of 16, and one at or above the present capacity
  changes nothing. `free_bytes()` falls by the bytes that it returns.
- Blocks never move, so free room between them stays, and one block near the end keeps all the room
  before it. If that block is held, drop the snapshots that see it, and trim again.
- A heap keeps some of the memory that trims cut off, up to an eighth of its new capacity in all.
  That's no part of the capacity, and changes no answer. To give the rest back, a trim copies what
  remains, so for a moment the program has that part twice.
- If no snapshot remains, a trim that cuts something also gives back all the room for snapshots'
  records. One that copies gives back the room for records of free stretches.
- A trimmed heap can grow again. A heap is never trimmed unasked.

### What reaches the system
A trim gives memory back to Stet's runtime, which decides when the system gets it. These figures are
from Linux. [bench/plain_lists.stet](bench/plain_lists.stet) meets the same limits with plain lists,
and its cases are named in parentheses.

In a program that's made by `stet build` and has no tasks, a large heap's memory goes back at once,
after one trim or a series. *Large* means that it has at some time had 33 MiB, counting a trim's
copy. To prompt the runtime, its trims reserve 33 MiB again for a moment. That isn't real memory,
but a limit on memory counts it. Such a program has three limits.

- **The runtime may keep what smaller heaps give back,** for reuse. That's up to about 64 MiB in
  all, plus as much again as the program has in use. A heap of 17 MiB that's trimmed by steps left
  25 MiB (`steps`), and 1,000 heaps of 1 MiB that were each trimmed by half gave back almost nothing
  (`halved`). To clear that out, `reserve_exact` a `List<u8>` as large as the program has been, and
  at least 33 MiB, and then drop it.
- **With huge pages, memory can come back.** Any piece of over 2 KiB that lies among the freed
  memory may come to take 2 MiB, as Linux fills in the page around it, at about 95 MiB a minute. So
  many heaps of under 32 MiB may, at worst, take again all that they had. The piece may be one of
  yours (`between`), or what remains of a heap or of its snapshots' records (`scattered`). Heaps
  that are trimmed to under 2 KiB, with no snapshot, mostly stay down: 1,000 of them fell from 1 GiB
  to 5 MiB, and had 8 two minutes later. Trimmed in a random order they fell to 31, and could
  reach 72. Otherwise use fewer and larger heaps, or turn off transparent huge pages.
- **With huge pages, so can the records of over a million held blocks,** even in a large heap. The
  runtime keeps a little of all the room that short lists have had, and past the program's first
  32 MB of them, Linux fills it in again (`short`). A snapshot has such a list if its blocks are in
  2 to 64 pieces (see below), so that's up to about 32 bytes for each block that was held at once.
  Four million blocks, held 50 to a snapshot, left 4 MiB after a trim and 108 in the end. To avoid
  that, drop snapshots sooner, or turn off transparent huge pages.

Other kinds of build differ.

| Build | What goes back |
|-|-|
| A program with tasks | All of it, with none of those limits, once the program has waited for a few seconds, as in `tasks.sleep`. Until then it keeps all that heaps of under 32 MiB free, and about 64 MiB more. |
| `--dev`, `stet run` and scripts | The same. So **if it never waits, a heap of under 32 MiB gives nothing back.** |
| Wasm: `--lib wasm` or `--target wasm32-wasip1` | **Nothing,** since Wasm's memory can't shrink. It's reused, but a series of trims may double it. |
| JavaScript | What the garbage collector gives back, once it has run. |
| A native library | What its allocator gives back. From Python, a series of trims left about 50 MiB. |

## How it works
One clock stamps every birth, death and snapshot. A freed block that's older than the newest
snapshot goes on that snapshot's dead list, which is threaded through the headers. The list is kept
in *runs*, one for each snapshot that was the oldest to see some of its blocks, and each run knows
its total. Dropping a snapshot releases the runs that the snapshot before it doesn't see, and
splices the rest into that one's list. A prediction just adds up totals.

In a large heap most of the time goes on waiting for memory, so the waits are made to overlap. Freed
blocks are sorted into their runs up to 64 at a time. A run starts out in *pieces* of up to eight
blocks, which a drop follows side by side.

| File | Its job |
|-|-|
| snapheap.stet | The public calls, and checking handles |
| timeline.stet | Which snapshot holds a freed block, and which one inherits it |
| batch.stet | The blocks freed most recently, and finding their runs |
| dead_list.stet, pieces.stet | One snapshot's runs, and releasing them |
| headers.stet | A block's stamps and its link |
| arena.stet, size_classes.stet | A TLSF allocator, which joins free neighbors |
| reservation.stet | How much memory to keep reserved, as the heap grows and is trimmed |
| fit_index.stet | Finding the longest free stretch, or one that just fits in a nearly full heap |
| forecast.stet | The stretches that a drop would make, and the fewest snapshots that make enough |
| releasable.stet | Gathering the blocks that a drop would release |
| shortlist.stet | Which held blocks a plan tries first, and when it can stop |
| flusher.stet | Getting the runtime to pass freed memory on to the system |
| proved.stet | The rules, as claims about any series of calls |
| terms.stet | The words that the public calls' claims use |
| proofs/ | Each module's invariants and lemmas |

To read a file without its proofs, run `stet doc timeline.stet --code`.

## Speed
Apart from copying the contents, `allocate` takes constant time. The exception is a block of about
1 KiB or more, when no free stretch is over 3% longer than it. Then the stretches of about its
length are searched through an index. One call may have to add all of them to that, but each is
added only once, unless a trim copies the heap, and costs one search to remove when it's used or
joined to a neighbor.

`read` and `read_at` take constant time. A freed block that's held costs one binary search among the
snapshots, which is made with the rest of its batch. A drop takes a step for each block that it
releases. Merging its list takes a few hundred steps at most, or if a list is long, a search for
each run of the shorter one. Once half of the snapshots have gone, one drop also takes a step for
each of them. `recoverable` reads no block. For each snapshot in the range it takes up to 128 steps,
or if the list is long, a search and a step for each run that it counts.

`largest_size` goes through the same index for the stretches within 3% of the longest, so it takes
one search once those have been added. That's all that `plan` does if the block fits. Otherwise it
takes a few steps for each snapshot, even outside its limit, and tries the held blocks in tiers:
those that one snapshot sees, those that up to 4 see, up to 16 and so on. It sorts them, makes up to
two searches among the snapshots for each, and stops once it has a range that no later tier could
beat. So a plan that names n snapshots takes time in proportion to the blocks that fewer than 4n
see, however many others are held. `:no_drop_helps` takes all that its limit would release, and
`largest_size_after` sorts all of its range's. Both borrow memory outside the capacity for that.
Among 10,000 snapshots and 500,000 held blocks, a plan took 0.06 ms to name one snapshot, and 50 ms
to name them all. A million edits to a heap of 616 MB that stayed full took 1 s with plans, and
0.7 s by dropping the oldest reader until each block fitted.

`grow` takes constant time, except when it has to reserve more memory and may move the heap. Then it
at least doubles what's reserved, or adds a sixteenth if a trim has cut something since the last
time. Growing a full heap of 512 MB by 4 KiB and filling that, 10,000 times, took 35 ms.

A `trim` that cuts nothing takes constant time, and a million of them took 4 ms. So does one that
cuts something, until what's reserved is over an eighth more than the capacity. Then it copies what
remains, which took 130 ms for 400 MiB. So a whole series of trims copies the heap about eight
times, and you can trim after every edit, even in a heap that's also growing. Freeing 500 MB with a
trim after each of its 500 blocks took 1.1 s.

[bench/change_feed.stet](bench/change_feed.stet) makes ten million edits to a million entries, with
a new reader every 50 edits, one ancient reader, a prediction before each drop and an operator who
asks about ranges. Run it with `stet build bench/change_feed.stet -o tmp/feed && tmp/feed 1000`.

| Readers at once | Time | Peak memory | Live and held blocks, at the end |
|-:|-:|-:|-:|
| 10 | 7.0 s | 918 MiB | 885 MiB |
| 1,000 | 9.1 s | 944 MiB | 912 MiB |
| 10,000 | 9.3 s | 1,196 MiB | 1,137 MiB |

These are medians from a shared machine where runs differed by up to a factor of two, and a cache
miss took 200 to 400 ns. Over half of the time goes on such misses, in the caller's index, in
checking a handle and in reading an entry. The peak includes the caller's 15 MiB index.

These times are from [bench/main.stet](bench/main.stet), whose readers all leave in a random order.

| Work | Time for each |
|-|-:|
| Replace a random one of a million entries, while 10 readers come and go | 0.6 µs |
| The same, with 1,000 readers | 1.1 µs |
| The same, with 100,000 readers | 1.2 µs |
| Allocate, snapshot, free, predict and drop, among a thousand live blocks | 0.1 µs |
| The same, among ten million | 0.1 µs |
| Drop one of a million snapshots, handing down a list of up to a million runs | 0.16 µs |
| Make a heap of 1 MiB, and hold and release one block in it | 0.5 µs |

## What's proved, and what isn't
**Proved,** for any series of calls on one heap, down to the bytes in its memory, provided that the
calls return. The first six are in [proved.stet](proved.stet).
- A snapshot reads each block that was live when it was taken, with the bytes that it had then, until
  it's dropped.
- A freed block is held exactly as long as a snapshot taken between its birth and its freeing
  exists. So a snapshot never holds a block that was born after it.
- Dropping a range returns what `recoverable` predicted. `free_bytes()` grows by that much, and
  `held_bytes` falls by it.
- A block stays live until you free it, with the contents that you gave it or last wrote. A write
  changes no other block. It's refused exactly when the block isn't live or a snapshot sees it.
- A released block or a dropped snapshot never comes back, so its handle is refused from then on.
- `largest_size()` agrees with an allocation made straight after it: that size or less is accepted,
  and more is refused. Likewise, a block is accepted straight after `plan` exactly when that said
  `:fits`.
- Growing changes no block, no snapshot and no predicted bytes, and `free_bytes()` rises by the
  difference. It's refused exactly when the rounded capacity is less than the present one. No other
  call raises the capacity.
- Trimming changes no block, live or held, no snapshot and no predicted bytes. It cuts the capacity
  back to where the last live or held block ends, but not below the rounded floor. It returns the
  bytes cut off, and `free_bytes()` falls by as much. No other call lowers the capacity.
- `read` and `free` accept exactly the live blocks, and `read_at` those that the snapshot sees.
  `snapshots()` lists exactly the snapshots that haven't been dropped, oldest first.
- A range, or a plan's limit, is accepted exactly when both of its snapshots exist and it isn't
  backward. A plan names only snapshots that exist and are inside its limit.
- A refused call changes no block, no snapshot and no count of bytes. Nor does a *question*, which
  is a call such as `recoverable`, `largest_size` or `plan`. At most they add to the heap's index of
  free stretches.
- An allocation takes its `footprint`, and `live_bytes()` and `held_bytes` are their blocks' totals.
  With no live block and no snapshot, the heap is one free stretch.
- A block's handle comes back the same from `to_bytes` and `from_bytes`. No input makes `from_bytes`
  panic.

Those rest on a claim about every `Heap`: blocks and free stretches don't overlap, and each held
block is recorded just once, with the right bytes and for the right snapshots.

**Only tested,** since the proofs stop here:
- **That calls return,** and don't panic or loop forever.
- **That free room can be used.** The proofs would allow a heap to refuse a block that it has room
  for, if `largest_size` and `plan` said the same. So it's only tested that an allocation is accepted
  whenever a free stretch is long enough, including room from a drop or from growing.
  [tests/model.tests](tests/model.tests) compares the heap with a model whose snapshots are plain
  sets, including full heaps, grown and trimmed ones, long lists and dropped handles.
- **Which refusal** a refused call gives.
- **What's foretold of a drop:** that `largest_size_after` is exact, that a block fits once its
  plan's range is dropped, that the range is the shortest and oldest, and that `:no_drop_helps` is
  true. The model tries every range, and the tests make the drops and allocate.
  [tests/plans.tests](tests/plans.tests) checks plans among hundreds of snapshots.
- **Where each block goes,** and that the index, and so a question, makes no difference to that or
  to a later answer. [tests/plain.tests](tests/plain.tests) compares it with a plain version of the
  heap.
- **Time and memory, including that a drop never walks the live heap and that a trim gives memory
  back.** [tests/costs.tests](tests/costs.tests) limits the counted steps of 16 loads to about twice
  what they take, so a smaller slowdown would pass. Other tests wreck the headers that a drop
  shouldn't read, limit the room for snapshots' records, release two million blocks in one call,
  and time plans, growth and trims in large heaps. [tests/memory.tests](tests/memory.tests) limits
  what a heap copies and keeps, and [test/real_memory.sh](test/real_memory.sh) reads the program's
  real memory. `slow/memory_stays_down.sh` reads it again after a wait, and has to be run by hand.
- Sharing a heap among tasks.

**Checked at run time:** every access stays inside the heap's memory, only a chunk that's in use is
released, the longest stretch in the index is in the highest size class that has any, a plan's range
isn't backward, and the 64-bit clock doesn't run out. Breaking one of those would panic.

Importing the package doesn't make your program repeat its proofs. A claim of your own on code that
calls the heap may, which takes about a minute the first time.
