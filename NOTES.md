# Notes

## Open questions
- Is rule 16's limit on short lists acceptable? It's the runtime's, and a program without the
  package meets it too. A pool of the heap's own for all of its snapshots' lists might avoid it, but
  would mean rewriting those lists and their proofs. For now the limit stands.

## Rules that must always hold
1. A block that I freed stays intact for as long as a snapshot taken between its birth and its
   freeing exists, and is released by the very call that ends that.
2. One ancient snapshot never holds a block that was born after it.
3. Dropping a range of snapshots releases exactly the bytes that were predicted.
4. A block that I haven't freed is never released, and only my own writes change it.
5. Dropping a snapshot doesn't walk the live heap.
6. No room is lost: once every block is freed and every snapshot dropped, the heap is one free
   stretch again.
7. A handle that's out of date is refused by the heap that it came from. It never reaches another
   block there, and a refused call changes nothing that I can see.
8. A heap that's nearly full doesn't search the same free stretches again and again.
9. The largest size is exact, whether it's for now or foretold for a drop that I then make: a block
   of that size is accepted, and one a byte longer is refused.
10. After I drop a plan's range, my block fits. No range with fewer snapshots would have done, nor
    an older one with as many. A plan names no snapshot outside its limit.
11. Growing changes no block, no snapshot and no predicted bytes, and loses no room. The heap never
    grows or shrinks unasked, and only a trim shrinks it.
12. A question or a refused call makes no difference to any later answer, or to where a later block
    goes.
13. No question walks the live blocks, or takes time for each pair of a held block and a snapshot.
    The largest size is cheap enough to ask before every allocation, even in a heap full of holes. A
    plan that names a few snapshots doesn't take time for all the blocks that only a far longer
    range would release, though it may take a step for each snapshot, even outside its limit.
14. Growing by small steps doesn't copy the whole heap at each step.
15. Trimming moves and changes no block, live or held, and no snapshot or predicted bytes. It cuts
    only the free room past the last live or held block, and all of that above the floor. Afterward
    the three counts of bytes add up to the new capacity, and rules 9 and 10 still hold.
16. Of the memory that trims cut off, a heap may keep up to an eighth of its new capacity in all,
    which is no part of the capacity and changes no answer. If no snapshot remains, a trim that
    gives memory back also gives back the spare room for records, both of snapshots and of free
    stretches. The rest goes back to the system and stays there, within these limits, which are the
    runtime's:
    - Without tasks, it may keep about 64 MiB, plus as much as the program has in use, of what's
      freed by heaps that have never had 33 MiB. Reserving and dropping a long list clears that out.
    - Without tasks and with huge pages, each piece of over 2 KiB that lies among the freed memory
      may come to take 2 MiB. Fewer and larger heaps avoid that, as does turning huge pages off.
    - Without tasks and with huge pages, the room of the program's short lists may come back, past
      their first 32 MB. A heap has up to about 32 bytes of those for each block that's held at
      once. Holding under a million avoids that, as does turning huge pages off.
    - A program with tasks, or a development build, has none of those limits, but may keep it all
      until it waits for a few seconds. JavaScript and native libraries leave it to their own
      allocators.
    - A Wasm build gives nothing back.
17. A whole series of trims takes about as long as copying the heap ten times, and growing and
    trimming by small steps in turn doesn't copy it at each step. A trim that copies may have what
    remains twice for a moment. One that cuts nothing is cheap enough to call after every edit.

## Other rules
- Tuning may not change a block's footprint, or where it goes in a heap that isn't grown or trimmed,
  since both decide which allocations a tight heap refuses. Places are still no promise to users.
