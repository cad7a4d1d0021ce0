# Notes

## Open questions
- **Should a heap refuse another heap's handles?** Here it can't tell them from its own. Two heaps
  that have had the same calls give out equal handles, so a mix-up reads or frees the wrong block,
  or drops the wrong snapshot, with no refusal. That could happen when moving to a larger heap.
  Telling them apart would take an id in every handle, from the caller or from random numbers.
- **Should `Heap.new` refuse a capacity that the machine can't supply?** Here that stops the
  program, as any allocation that's too large does.
- **Do a block's "bytes" include its header?** The spec doesn't say. Here every byte count includes
  the header and the padding, since that's the room that comes back. `footprint(size)` gives the
  count for one block.
- **Should the heap grow?** Here its capacity is fixed, so that a full heap is the caller's signal
  to choose which snapshots to drop.
- **May tuning change a block's footprint, or where it goes?** Here it may not, since both decide
  which allocations a tight heap refuses. A 16-byte header would save about 3% of the change feed's
  memory, and reusing freed blocks without joining them saved about 3% of its time in a trial.

## Rules that must always hold
1. A block that I freed stays intact for as long as a snapshot taken between its birth and its
   freeing exists, and is released by the very call that ends that.
2. One ancient snapshot never holds a block that was born after it.
3. Dropping a range of snapshots releases exactly the bytes that were predicted.
4. A block that I haven't freed is never released, and only my own writes change it.
5. Dropping a snapshot doesn't walk the live heap.
6. No room is lost: once every block is freed and every snapshot dropped, the heap is one free
   stretch again.
7. A handle that's out of date is refused by the heap that it came from. It never reaches another
   block there, and a refused call changes nothing that I can see.
8. A heap that's nearly full doesn't search the same free stretches again and again.
