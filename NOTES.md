# Notes

## Rules that must always hold
1. A block that I freed stays intact for as long as a snapshot taken between its birth and its
   freeing exists, and is released by the very call that ends that. So one ancient snapshot never
   holds a block that was born after it.
2. Dropping a range of snapshots releases exactly the bytes that were predicted.
3. A block that I haven't freed is never released, and only my own writes change it.
4. No room is lost: once every block is freed and every snapshot dropped, the heap is one free
   stretch again.
5. A handle that's out of date is refused by the heap that it came from, and never reaches another
   block there.
6. A question or a refused call changes nothing that I can see. It makes no difference to any later
   answer, or to where a later block goes.
7. The largest size is exact, whether it's for now or foretold for a drop that I then make: a block
   of that size is accepted, and one a byte longer is refused.
8. After I drop a plan's range, my block fits. No range with fewer snapshots would have done, nor an
   older one with as many. A plan names no snapshot outside its limit.
9. The heap only grows when I grow it, and only shrinks when I trim it. Neither moves or changes a
   block, live or held, or changes a snapshot or any predicted bytes. A trim cuts only the free room
   past the last live or held block, and all of that above the floor. After either, the three counts
   of bytes add up to the new capacity, and the other rules still hold.
10. The memory that trims cut off goes back to the system and stays there, within README.md's
    "Limits on memory". A heap may keep up to an eighth of its new capacity in all, which changes no
    answer. If no snapshot remains, a trim that gives memory back also gives back the spare room for
    records, both of snapshots and of free stretches.
11. No drop or question walks the live blocks, and no question takes time for each pair of a held
    block and a snapshot. A plan that names a few snapshots doesn't take time for all the blocks
    that only a far longer range would release, though it may take a step for each snapshot.
12. A heap that's nearly full doesn't search the same free stretches again and again. The largest
    size is cheap enough to ask before every allocation, even in a heap full of holes.
13. Growing by small steps doesn't copy the heap at each step, even with trims between them. A whole
    series of trims takes about as long as copying the heap ten times, and has at most what remains
    twice, for a moment. A trim that cuts nothing is cheap enough to call after every edit.

## Other rules
- Tuning may not change a block's footprint, or where it goes in a heap that isn't grown or trimmed,
  since both decide which allocations a tight heap refuses. Places are still no promise to users.
