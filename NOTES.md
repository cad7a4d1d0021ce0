# Notes

## Open questions
- **Do a block's "bytes" include its header?** The spec doesn't say. Here every byte count includes
  the header and the padding, since that's the room that comes back. `footprint(size)` gives the
  count for one block.
- **Should the heap grow?** Here its capacity is fixed, so that a full heap is the caller's signal
  to choose which snapshots to drop.
- **May tuning change a block's footprint, or where it goes?** Here it may not, since both decide
  which allocations a tight heap refuses. A 16-byte header would save about 3% of the change feed's
  memory, and reusing freed blocks without joining them saved about 3% of its time in a trial.

## Rules that must always hold
1. A block that I freed stays intact for as long as a snapshot taken between its birth and its
   freeing exists, and is released by the very call that ends that.
2. One ancient snapshot never holds a block that was born after it.
3. Dropping a range of snapshots releases exactly the bytes that were predicted.
4. A block that I haven't freed is never released, and only my own writes change it.
5. Dropping a snapshot doesn't walk the live heap.
6. No room is lost: once every block is freed and every snapshot dropped, the heap is one free
   stretch again.
7. A handle that's out of date is refused. It never reaches another block, and a refused call
   changes nothing.
