# Notes

## Open questions
None.

## Rules that must always hold
1. A block that I freed stays intact for as long as a snapshot taken between its birth and its
   freeing exists, and is released by the very call that ends that.
2. One ancient snapshot never holds a block that was born after it.
3. Dropping a range of snapshots releases exactly the bytes that were predicted.
4. A block that I haven't freed is never released, and only my own writes change it.
5. Dropping a snapshot doesn't walk the live heap.
6. No room is lost: once every block is freed and every snapshot dropped, the heap is one free
   stretch again.
7. A handle that's out of date is refused by the heap that it came from. It never reaches another
   block there, and a refused call changes nothing that I can see.
8. A heap that's nearly full doesn't search the same free stretches again and again.
9. The largest size is exact, whether it's for now or foretold for a drop that I then make: a block
   of that size is accepted, and one a byte longer is refused.
10. After I drop a plan's range, my block fits. No range with fewer snapshots would have done, nor
    an older one with as many. A plan names no snapshot outside its limit.
11. Growing changes no block, no snapshot and no predicted bytes, and loses no room. The heap never
    grows unasked, and never shrinks.
12. A question or a refused call makes no difference to any later answer, or to where a later block
    goes.
13. No question walks the live blocks, or takes time for each pair of a held block and a snapshot.
    The largest size is cheap enough to ask before every allocation, even in a heap full of holes.
14. Growing by small steps doesn't copy the whole heap at each step.

## Other rules
- Tuning may not change a block's footprint, or where it goes in a heap that isn't grown, since
  both decide which allocations a tight heap refuses. Places are still no promise to users.
