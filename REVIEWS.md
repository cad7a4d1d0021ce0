# Reviews

## 2027-01-08, of f83c4ad
Everything was tried from a separate program that imports the package, built with `stet build`.

- **Answers.** I compared 4,000 random runs of 1,200 or 4,000 steps with a new model that tries
  every range for a plan. They mixed short and long allocations, many of nearly equal size, with
  frees, snapshots, drops, limited plans, old handles, growing, and trims to floors at each edge.
  Every answer, count and block's contents agreed.
- **Edges.** Heaps of 0, 16 and 32 bytes, sizes and floors of 2^56, growing a heap of 20,000 MiB,
  and refilling 2,000 holes of nearly equal length all went as README.md says.
- **Time and real memory,** around imports, trims and a change feed in a full heap. That found one
  bug. I didn't try sharing a heap among tasks.

### Bug: after a series of trims, about 60 MiB never goes back to the system
**Input.** This is the ticket's case 5, but with a trim after each free, in a program that uses no
tasks.

```stet
var heap = Heap.new(1_048_576)
_ = heap.allocate_zeroed(32)
heap.grow(536_870_912)
blocks = List.filled_by(500, _ => heap.allocate_zeroed(1_000_000))
for block in reverse blocks {
  heap.free(block)
  heap.trim(1_048_576)
}
```

**The right answer** is real memory of a few MiB, within a few seconds. The heap ends as it does in
case 5, which allows 32 MiB. Rule 16 of NOTES.md says that the memory that's cut off goes back, and
README.md allows a delay of only "a few seconds".

**What it did.** `VmRSS` was 62 MiB, with a capacity of 1 MiB and 64 bytes live. It was still 62 MiB
three minutes later, whether the program slept or went on editing and trimming. With 60 blocks in
place of 500 it also kept 62 MiB, which is as much as the import took. Ten such heaps kept 76 MiB.

With one trim at the end instead, it falls to 1 MiB at once. And when the program has a call of
`tasks.map` in it, even one that's never reached, it's down to 3 MiB at the next reading, 40 s later.

### For the owner to decide
README.md or NOTES.md names each of these gaps, so they aren't counted as bugs.

1. **Should a writer who plans be this slow in a heap that stays full?** I made a million edits to a
   million entries of 0 to 1,023 bytes, with 551 MB live in 616 MB and a new reader every 50 edits.
   With README.md's `store` that took 197 s, and 11,527 of its plans found the heap full. Dropping
   the oldest reader until the block fitted took 1.5 s, and left as many readers (2,300 against
   2,299). With 840 MB, `store` had made only 570,000 edits after a minute.
2. **Should trimming after every edit be safe when the trims do cut?** Freeing 10,000 blocks of 4,064
   bytes, newest first, with `trim(1 << 20)` after each, took 56 s. The loop in the bug above took
   40 s. README.md warns of this only for a heap that's also growing. There, 100 rounds of `store`,
   `trim(0)`, `free` and `trim(0)` took 15 s in a heap of 400 MiB.
3. **May a trim double the program's memory?** In the loop above, the peak was 958 MiB, against
   483 MiB with one trim at the end. So a program that trims because memory is short may be killed
   for it. I didn't run one out of memory.
4. **Should a trim give back the records too?** A million times, I allocated a block, took a snapshot
   and freed the block. After dropping them all and trimming to 1 MiB, the program kept 110 MiB.
   After one `largest_size()` among 450,000 holes of 1 KiB, freeing the rest and trimming, it kept
   47 MiB.
5. **A trim stops at a held block,** which is the open question in NOTES.md. My model assumed that
   too, since the ticket's wording would take blocks from their snapshots.

The owner has already settled two more, and both are as README.md says. A handle from another heap
reads and frees the wrong block with no refusal, and an impossible capacity stops the program.

## 2027-01-08, of 9e61f18
This looked where the review above didn't, again from separate programs that import the package. The
code hasn't changed since, so that review's bug and questions stand. I found one more bug, and no
wrong answer.

- **Many snapshots.** 1,000 random runs of 30,000 steps, with up to 1,500 snapshots at once, agreed
  with a new model. That covered 81,386 plans, writes in place and which refusal is given. A twin
  heap that was asked no question and refused no call put every block in the same place. Eight of
  the runs also passed as JavaScript and as Wasm.
- **Threads.** Two writers made a million edits, with plans, growth and trims, while two readers
  took snapshots, on four threads through a `locked port`. No edit was lost and no read was wrong.
- **Large sizes.** In a heap of 9 GiB, a block of over 4 GiB and 3,000 beyond it were held, trimmed
  around, planned for and released exactly. Dropping two million snapshots in a random order, each
  as predicted, took 2.5 s. Allocating among 500,000 nearly equal holes stayed fast.
- **Borrows.** Using what `read` returned after a `free`, or passing it to README.md's `store`
  without a copy, doesn't compile.
- **Real memory,** in programs with many heaps, and in libraries built for other languages. An import
  through `store` gave its memory back, and so did the ticket's case 5 from Python and JavaScript.

### Bug: after many heaps are trimmed, the program takes nearly all of that memory again
**Input.** Each of 1,000 heaps is used and then trimmed once, in a program that uses no tasks. It
then only waits, and reads `VmRSS` every 30 s. The machine is Linux, with transparent huge pages set
to `madvise`.

```stet
var heaps = List<Heap>()
for _ in 0..1000 {
  var heap = Heap.new(1 << 20)
  _ = heap.allocate_zeroed(32)
  heap.free(heap.allocate_zeroed(1_000_000))
  heaps.push(heap)
}
for edit heap in heaps { heap.trim(0) }
```

**The right answer** is real memory of a few MiB that stays there. The capacities now add up to
64,000 bytes, and a program that makes 1,000 heaps of 64 bytes has 1 MiB. The ticket and rule 16 of
NOTES.md say that the memory that's cut off goes back to the system.

**What it did.** The memory fell, and then rose by about 95 MiB a minute, with nothing allocated.

| | Before the trims | Just after | 1 min | 5 min | 10 min | 14 min |
|-|-:|-:|-:|-:|-:|-:|
| Real memory, MiB | 1,014 | 37 | 117 | 498 | 940 | 940 |

So a test that reads the memory just after the trims would miss most of it. In shorter runs,
`AnonHugePages` in /proc/PID/smaps_rollup rose by as much as the real memory did.

It depends on the program. With a call of `tasks.map`, and `tasks.sleep` to wait, it was 10 MiB from
30 s to the last reading at 2 min. With all of the heaps made before any was used, it stayed at 22 MiB
for the minute that I watched. But 16,000 heaps of 64 KiB, made that way, kept 117 MiB, where as many
heaps of 64 bytes take 14 MiB.

### For the owner to decide
1. **Should README.md say that a trim gives nothing back in Wasm?** The ticket's case 5, in a library
   built with `--lib wasm`, returned the right bytes, but the process went from 534 MiB to 535. With
   `--lib js` it fell to 55 MiB. README.md makes no exception. I haven't counted it as a bug, since
   Wasm's memory can't shrink, and two more imports reused it.
2. **Should a plan's time depend on the snapshots outside its limit?** Among two million snapshots,
   a plan that was limited to two of them took 33 ms, and among 200,000 it took 1.4 ms. README.md
   allows "a step for each snapshot".
