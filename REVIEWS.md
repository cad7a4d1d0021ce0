# Reviews

## 2027-01-08, of f83c4ad
Everything was tried from a separate program that imports the package, built with `stet build`.

- **Answers.** I compared 4,000 random runs of 1,200 or 4,000 steps with a new model that tries
  every range for a plan. They mixed short and long allocations, many of nearly equal size, with
  frees, snapshots, drops, limited plans, old handles, growing, and trims to floors at each edge.
  Every answer, count and block's contents agreed.
- **Edges.** Heaps of 0, 16 and 32 bytes, sizes and floors of 2^56, growing a heap of 20,000 MiB,
  and refilling 2,000 holes of nearly equal length all went as README.md says.
- **Time and real memory,** around imports, trims and a change feed in a full heap. That found one
  bug. I didn't try sharing a heap among tasks.

### Bug: after a series of trims, about 60 MiB never goes back to the system
**Input.** This is the ticket's case 5, but with a trim after each free, in a program that uses no
tasks.

```stet
var heap = Heap.new(1_048_576)
_ = heap.allocate_zeroed(32)
heap.grow(536_870_912)
blocks = List.filled_by(500, _ => heap.allocate_zeroed(1_000_000))
for block in reverse blocks {
  heap.free(block)
  heap.trim(1_048_576)
}
```

**The right answer** is real memory of a few MiB, within a few seconds. The heap ends as it does in
case 5, which allows 32 MiB. Rule 16 of NOTES.md says that the memory that's cut off goes back, and
README.md allows a delay of only "a few seconds".

**What it did.** `VmRSS` was 62 MiB, with a capacity of 1 MiB and 64 bytes live. It was still 62 MiB
three minutes later, whether the program slept or went on editing and trimming. With 60 blocks in
place of 500 it also kept 62 MiB, which is as much as the import took. Ten such heaps kept 76 MiB.

With one trim at the end instead, it falls to 1 MiB at once. And when the program has a call of
`tasks.map` in it, even one that's never reached, it's down to 3 MiB at the next reading, 40 s later.

### For the owner to decide
README.md or NOTES.md names each of these gaps, so they aren't counted as bugs.

1. **Should a writer who plans be this slow in a heap that stays full?** I made a million edits to a
   million entries of 0 to 1,023 bytes, with 551 MB live in 616 MB and a new reader every 50 edits.
   With README.md's `store` that took 197 s, and 11,527 of its plans found the heap full. Dropping
   the oldest reader until the block fitted took 1.5 s, and left as many readers (2,300 against
   2,299). With 840 MB, `store` had made only 570,000 edits after a minute.
2. **Should trimming after every edit be safe when the trims do cut?** Freeing 10,000 blocks of 4,064
   bytes, newest first, with `trim(1 << 20)` after each, took 56 s. The loop in the bug above took
   40 s. README.md warns of this only for a heap that's also growing. There, 100 rounds of `store`,
   `trim(0)`, `free` and `trim(0)` took 15 s in a heap of 400 MiB.
3. **May a trim double the program's memory?** In the loop above, the peak was 958 MiB, against
   483 MiB with one trim at the end. So a program that trims because memory is short may be killed
   for it. I didn't run one out of memory.
4. **Should a trim give back the records too?** A million times, I allocated a block, took a snapshot
   and freed the block. After dropping them all and trimming to 1 MiB, the program kept 110 MiB.
   After one `largest_size()` among 450,000 holes of 1 KiB, freeing the rest and trimming, it kept
   47 MiB.
5. **A trim stops at a held block,** which is the open question in NOTES.md. My model assumed that
   too, since the ticket's wording would take blocks from their snapshots.

The owner has already settled two more, and both are as README.md says. A handle from another heap
reads and frees the wrong block with no refusal, and an impossible capacity stops the program.
