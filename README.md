# snapheap
snapheap is a Stet package for a program in which a writer keeps replacing entries while readers go
on seeing the old ones. It's a heap of *blocks*, each of which has some bytes of yours.

The writer allocates a block for each new entry, and frees the block that it replaces. A reader
takes a *snapshot*, which sees the blocks that are live at that moment, and drops it when it's done.
If a snapshot sees a block that has been freed, the heap *holds* that block. When the last such
snapshot is dropped, the heap *releases* the block, and its room can be used again.

So a reader who stays for days holds only the blocks that it sees, and never one that came later.
You can drop snapshots in any order, and the heap can tell you beforehand exactly how many bytes
that would recover.

## A first program
Set `SNAPHEAP` to the path of this package's folder. Then run these commands in an empty folder.

```sh
stet new . tool empty
stet add "$SNAPHEAP" local/snapheap
```

Replace src/main.stet with this program.

```stet
import local/snapheap { Heap }

fn main() {
  var heap = Heap.new(1 << 20)  // Its capacity is 1 MiB.
  original = heap.allocate("Pluto is the ninth planet.")
  reader = heap.snapshot()

  revised = heap.allocate("Pluto is a dwarf planet.")
  heap.free(original)  // The reader still sees this block, so the heap holds it.

  Console.print("The writer sees: {heap.read(revised).utf8_lossy()}")
  Console.print("The reader sees: {heap.read_at(reader, original).utf8_lossy()}")
  Console.print("Dropping the snapshot would recover {heap.recoverable(reader, reader)} bytes.")
  Console.print("Dropping it released {heap.drop(reader)} bytes.")
}
```

Run it.

```sh
stet run
```

It prints these lines.

```text
The writer sees: Pluto is a dwarf planet.
The reader sees: Pluto is the ninth planet.
Dropping the snapshot would recover 64 bytes.
Dropping it released 64 bytes.
```

[demo/main.stet](demo/main.stet) is a longer example, an encyclopedia whose index is in the heap
too. To run it, use `stet run demo/main.stet` in this package's folder.

## What's proved, and what's only tested
These rules are **proved** for any series of calls on one heap, down to the bytes in its memory,
provided that the calls return. The first six are in [proved.stet](proved.stet), and the calls that
they name are [listed below](#the-calls).
- A snapshot reads each block that was live when it was taken, with the bytes that it had then,
  until it's dropped.
- A freed block is held exactly as long as a snapshot taken between its birth and its freeing
  exists. So a snapshot never holds a block that was born after it.
- Dropping a range returns what `recoverable` predicted. `free_bytes()` grows by that much, and
  `held_bytes` falls by it.
- A block stays live until you free it, with the contents that you gave it or last wrote. A write
  changes no other block. It's refused exactly when the block isn't live or a snapshot sees it.
- A released block or a dropped snapshot never comes back, so its handle is refused from then on.
- `largest_size()` agrees with an allocation made straight after it: that size or less is accepted,
  and more is refused. Likewise, a block is accepted straight after `plan` exactly when that said
  `:fits`.
- Growing changes no block, no snapshot and no predicted bytes, and `free_bytes()` rises by the
  difference. It's refused exactly when the rounded capacity is less than the present one. No other
  call raises the capacity.
- Trimming changes no block, live or held, no snapshot and no predicted bytes. It cuts the capacity
  back to where the last live or held block ends, but not below the rounded floor. It returns the
  bytes cut off, and `free_bytes()` falls by as much. No other call lowers the capacity.
- `read` and `free` accept exactly the live blocks, and `read_at` those that the snapshot sees.
  `snapshots()` lists exactly the snapshots that haven't been dropped, oldest first.
- A range, or a plan's limit, is accepted exactly when both of its snapshots exist and it isn't
  backward. A plan names only snapshots that exist and are inside its limit.
- A refused call changes no block, no snapshot and no count of bytes. Nor does a *question*, which
  is a call such as `recoverable`, `largest_size` or `plan`. At most they add to the heap's index of
  free stretches.
- An allocation takes its `footprint`, and `live_bytes()` and `held_bytes` are their blocks' totals.
  With no live block and no snapshot, the heap is one free stretch.
- A block's handle comes back the same from `to_bytes` and `from_bytes`. No input makes `from_bytes`
  panic.

Those rest on a claim about every `Heap`: blocks and free stretches don't overlap, and each held
block is recorded just once, with the right bytes and for the right snapshots.

These are **only tested.** [test/README.md](test/README.md) says where the tests are.
- Calls return, and don't panic or loop forever.
- An allocation is accepted whenever a free stretch is long enough, including room from a drop or
  from growing. The proofs would allow a heap to refuse it, if `largest_size` and `plan` said the
  same.
- A refused call gives the right refusal.
- `largest_size_after` is exact. A block fits once its plan's range is dropped, that range is the
  shortest and the oldest, and `:no_drop_helps` is true.
- Each block goes where it would in a plain version of the heap. A question makes no difference to
  that, or to a later answer.
- Calls take no more time or memory than this page and DESIGN.md say. That includes that a drop
  never walks the live blocks, and that a trim gives memory back. The tests allow about twice the
  work that calls take today, so a smaller slowdown would pass.
- Tasks can share a heap through a port.

A few rules are **checked as the program runs,** and breaking one would panic. Every access stays
inside the heap's memory, only room that's in use is released, the longest stretch in the index is
in the highest size class that has any, a plan's range isn't backward, and the 64-bit clock doesn't
run out.

Importing the package doesn't make your program repeat its proofs. A claim of your own on code that
calls the heap may, which takes about a minute the first time.

## The calls
A call that's refused fails with a `Refusal`.

| Call | What it does | Refusals |
|-|-|-|
| `Heap.new(capacity)` | Makes a heap of that many bytes | |
| `grow(capacity)` | Takes a new capacity, with the new room at the end | `:would_shrink` |
| `trim(floor)` | Gives back the free room at the end, down to a capacity of `floor`, and returns the bytes cut off | |
| `allocate(contents)`, `allocate_zeroed(size)` | Returns a new `Block` | `:full` |
| `read(block)` | Borrows a live block's bytes | `:freed` |
| `writable(block)` | Borrows them to change, if no snapshot sees the block | `:freed`, `:frozen` |
| `free(block)` | Releases the block, or holds it for the snapshots that see it | `:freed` |
| `state(block)` | Returns `:live`, `:held` or `:released` | |
| `snapshot()` | Returns a `Snapshot` that sees the blocks that are live now | |
| `snapshots()` | Lists the snapshots, oldest first | |
| `read_at(snapshot, block)` | Borrows the bytes of a block that the snapshot sees | `:dropped`, `:not_in_snapshot` |
| `drop(snapshot)` | Drops a snapshot, and returns the bytes released | `:dropped` |
| `drop_range(oldest, newest)` | The same, for those two and all between them | `:dropped`, `:backward_range` |
| `recoverable(oldest, newest)` | Returns what `drop_range` would | `:dropped`, `:backward_range` |
| `largest_size()` | Returns the largest size that an allocation would accept, or none if even an empty block wouldn't fit | |
| `largest_size_after(oldest, newest)` | Returns what that would be straight after `drop_range` | `:dropped`, `:backward_range` |
| `plan(size)`, `plan(size, limit: (oldest, newest))` | Returns `:fits`, `:drop(oldest, newest)` or `:no_drop_helps` | `:dropped`, `:backward_range` |
| `live_bytes()`, `held_bytes`, `free_bytes()` | Three counts that add up to the capacity | |
| `block.to_bytes()`, `Block.from_bytes(bytes)` | Keeps a handle inside another block | |

- Every count of bytes is a sum of `footprint(size)`, which is the size plus a 32-byte header,
  rounded up to a multiple of 16. A capacity or a floor is rounded down to one.
- Blocks never move, so `:full` means that no single free stretch is long enough. The bytes that a
  drop recovers may be scattered, so go by `plan` or `largest_size_after` to make room.
- A full heap can still take snapshots, free blocks, drop snapshots and answer questions.
- A snapshot lasts until you drop it, even if you lose its handle. Use a handle only with the heap
  that it came from, since another heap may take it for one of its own. Handles can be guessed, so
  don't treat one as a secret.
- A heap has no lock. [tests/tasks.tests](tests/tasks.tests) shares one among tasks through a port.
- Allocating and reading are quick however large the heap is, and a drop takes time for the blocks
  that it releases. [DESIGN.md](DESIGN.md) gives each call's cost, and says how the heap is built.

### When the heap is full
A heap never grows unasked. So the writer asks for a plan, then drops snapshots or grows the heap,
and then allocates.

```stet
import local/snapheap { Block, Heap, footprint }

fn store(edit heap: Heap, contents: [u8]) -> Block {
  match heap.plan(contents.size) {
    :fits => {}
    :drop(oldest, newest) => heap.drop_range(oldest, newest)  // Their readers now get `:dropped`.
    :no_drop_helps => {
      capacity = heap.live_bytes() + heap.held_bytes + heap.free_bytes()
      heap.grow(capacity + footprint(contents.size))
    }
  }

  heap.allocate(contents)
}
```

- Of the ranges after which the block would fit, a plan gives the one with the fewest snapshots,
  counting those that remain. Among equals it gives the oldest.
- To protect some readers, pass `limit: (oldest, newest)`. Then only ranges inside that one count,
  and `:no_drop_helps` means that none of those would do. A bad limit is refused even if the block
  fits.
- Questions drop nothing. Some take the heap with `edit`, but only to add to its index of free
  stretches.
- `grow` does nothing if it's given the present capacity. The new room joins any free room at the
  end, and every handle and snapshot stays good.

### When the busy hour is over
A heap never shrinks unasked either. `heap.trim(1 << 20)` cuts off the free room at the end, but
leaves a capacity of at least 1 MiB. It's cheap enough to call after every edit, and a trimmed heap
can grow again.

- A trim cuts the capacity back to where the last live or held block ends, or to the floor if that's
  more. A floor at or above the present capacity changes nothing.
- Free room between blocks stays, so one block near the end keeps all the room before it. If that
  block is held, drop the snapshots that see it, and trim again.

## Limits on memory
You only need this section if your program's memory is tight, or has to fall after a trim. The
figures are from Linux. *Real memory* is what the system has supplied so far, which can be far less
than what the program has *reserved*.

### What a heap takes
- A heap reserves its capacity at once, and takes real memory as blocks first reach it, 2 MiB at a
  time where there are huge pages. Growing may reserve up to twice the capacity.
- A capacity that the machine can't supply stops the program, in `Heap.new` or in `grow`. Where the
  system promises more memory than it has, that may only happen once blocks reach it.
- Outside its capacity, a heap has one bit for every 16 bytes, and its *records*. Those describe its
  snapshots and the blocks that they hold. If the heap gets nearly full or is asked what fits, they
  also describe its free stretches of 1 KiB or more. The memory for records is reused, and only a
  trim gives it back.
- While they run, `plan` and `largest_size_after` also use memory outside the capacity, for the held
  blocks that they try.

### What a trim gives back to Stet's runtime
- A heap keeps some of the memory that trims cut off, up to an eighth of its new capacity in all.
  That's no part of the capacity, and changes no answer.
- To give the rest back, a trim copies what remains, so for a moment the program has that part
  twice. Such a trim also gives back the records of free stretches.
- If no snapshot remains, any trim that cuts something gives back the memory for snapshots' records.

### What the runtime passes on to the system
That depends on how the program is built.

| Build | What the system gets |
|-|-|
| `stet build`, with no tasks | It gets the memory at once, apart from the three exceptions below. |
| A program with tasks | It gets all of it, once the program has waited for a few seconds, as in `tasks.sleep`. Until then the runtime keeps all that heaps of under 32 MiB give back, and about 64 MiB more. |
| `--dev`, `stet run` and scripts | These are like a program with tasks. So **if the program never waits, the system gets nothing from a heap of under 32 MiB.** |
| Wasm: `--lib wasm` or `--target wasm32-wasip1` | **It gets nothing,** since Wasm's memory can't shrink. That memory is reused, but a series of trims may double it. |
| JavaScript | It gets what the garbage collector passes on, once that has run. |
| A native library | It gets what the library's allocator passes on. From Python, a series of trims left about 50 MiB. |

In the three exceptions, a *buffer* is memory that the runtime hands out as a unit, such as a `List`
of yours, a heap's capacity or some of its records. [bench/plain_lists.stet](bench/plain_lists.stet)
shows each exception without the package, in the cases that are named in parentheses.

1. **The runtime may keep what comes from heaps that have never had 33 MiB,** counting a trim's
   copy. That's up to about 64 MiB in all, plus as much again as the program has in use. A heap of
   17 MiB that was trimmed little by little left 25 MiB (`steps`), and 1,000 heaps of 1 MiB that
   were each trimmed by half gave the system almost nothing (`halved`).

   To clear that out, call `reserve_exact` on a `List<u8>` for as many bytes as the program has ever
   had, and at least 33 MiB, and then discard it. A heap that has had 33 MiB does much the same,
   so its trims reserve 33 MiB more for a moment. That isn't real memory, but it counts toward any
   cap that's set on the program's memory.

2. **With huge pages, real memory can rise again around buffers that stay.** Any buffer of over
   2 KiB that lies among the memory given back may come to take 2 MiB, as Linux fills in the huge
   page around it, at about 95 MiB a minute. The buffer may be one of yours (`between`), or what
   remains of a heap or of its records (`scattered`). A program with many heaps of under 32 MiB may,
   at worst, take again all that they had. Heaps that are trimmed to under 2 KiB, with no snapshot,
   mostly stay down: 1,000 of them fell from 1 GiB to 5 MiB, and had 8 MiB two minutes later.
   Trimmed in a random order, they fell to 31 MiB, and could reach 72 MiB.

   To avoid that, use fewer and larger heaps, or turn off transparent huge pages.

3. **With huge pages, it can also rise again if over a million blocks were held at once,** whatever
   the heap's capacity. A snapshot's records have a small buffer if its held blocks are in 2 to 64
   *pieces*, where a piece is up to eight blocks of about the same age. Past the program's first
   32 MB of small buffers, Linux fills in again the memory that they had (`short`). That's up to
   about 32 bytes for each block that was held at once. Four million blocks, held 50 to a snapshot,
   left 4 MiB after a trim, and 108 MiB in the end.

   To avoid that, drop snapshots soon enough to hold under a million blocks, or turn off transparent
   huge pages.
