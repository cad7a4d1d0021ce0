# How snapheap is built
This page is for someone who changes the package. [README.md](README.md) says what it does,
[NOTES.md](NOTES.md) has the rules that must always hold, and [test/README.md](test/README.md) says
where the tests are.

## How it works
One clock stamps every birth, death and snapshot. A freed block that's older than the newest
snapshot goes on that snapshot's dead list, which is threaded through the headers. The list is kept
in *runs*, one for each snapshot that was the oldest to see some of its blocks, and each run knows
its total. Dropping a snapshot releases the runs that the snapshot before it doesn't see, and
splices the rest into that one's list. A prediction just adds up totals.

In a large heap most of the time goes on waiting for memory, so the waits are made to overlap. Freed
blocks are sorted into their runs up to 64 at a time. A run starts out in *pieces* of up to eight
blocks, which a drop follows side by side.

| File | Its job |
|-|-|
| snapheap.stet | The public calls, and checking handles |
| timeline.stet | Which snapshot holds a freed block, which one inherits it, and what a range holds |
| batch.stet | The blocks freed most recently, and finding their runs |
| dead_list.stet, pieces.stet | One snapshot's runs, and releasing them |
| headers.stet | A block's stamps and its link |
| arena.stet, size_classes.stet | A TLSF allocator, which joins free neighbors |
| reservation.stet | How much memory to keep reserved, as the heap grows and is trimmed |
| fit_index.stet | Finding the longest free stretch, or one that just fits in a nearly full heap |
| forecast.stet | The stretches that a drop would make, and the fewest snapshots that make enough |
| releasable.stet | Gathering the blocks that a drop would release |
| shortlist.stet | Which held blocks a plan tries first, and when it can stop |
| flusher.stet | Getting the runtime to pass freed memory on to the system |
| proved.stet | The rules, as claims about any series of calls |
| terms.stet | The words that the public calls' claims use |
| proofs/ | Each module's invariants and lemmas |

To read a file without its proofs, run `stet doc timeline.stet --code`.

## Speed
Apart from copying the contents, `allocate` takes constant time. The exception is a block of about
1 KiB or more, when no free stretch is over 3% longer than it. Then the stretches of about its
length are searched through an index. One call may have to add all of them to that, but each is
added only once, unless a trim copies the heap, and costs one search to remove when it's used or
joined to a neighbor.

`read` and `read_at` take constant time. A freed block that's held costs one binary search among the
snapshots, which is made with the rest of its batch. A drop takes a step for each block that it
releases. Merging its list takes a few hundred steps at most, or if a list is long, a search for
each run of the shorter one. Once half of the snapshots have gone, one drop also takes a step for
each of them. `recoverable` reads no block. For each snapshot in the range it takes up to 128 steps,
or if the list is long, a search and a step for each run that it counts.

`largest_size` goes through the same index for the stretches within 3% of the longest, so it takes
one search once those have been added. That's all that `plan` does if the block fits. Otherwise it
takes a few steps for each snapshot, or for those in its limit, and tries the held blocks in tiers:
those that one snapshot sees, those that up to 4 see, up to 16 and so on. It sorts them, makes up to
two searches among the snapshots for each, and stops once it has a range that no later tier could
beat. So a plan that names n snapshots takes time in proportion to the blocks that fewer than 4n
see, however many others are held. `:no_drop_helps` takes all that its limit would release, and
`largest_size_after` sorts all of its range's. Both borrow memory outside the capacity for that.
Among 10,000 snapshots and 500,000 held blocks, a plan took 0.06 ms to name one snapshot, and 50 ms
to name them all. A million edits to a heap of 616 MB that stayed full took 1 s with plans, and
0.7 s by dropping the oldest reader until each block fitted.

`grow` takes constant time, except when it has to reserve more memory and may move the heap. Then it
at least doubles what's reserved, or adds a sixteenth if a trim has cut something since the last
time. Growing a full heap of 512 MB by 4 KiB and filling that, 10,000 times, took 35 ms.

A `trim` that cuts nothing takes constant time, and a million of them took 4 ms. So does one that
cuts something, until what's reserved is over an eighth more than the capacity. Then it copies what
remains, which took 130 ms for 400 MiB. So a whole series of trims copies the heap about eight
times, and you can trim after every edit, even in a heap that's also growing. Freeing 500 MB with a
trim after each of its 500 blocks took 1.1 s.

[bench/change_feed.stet](bench/change_feed.stet) makes ten million edits to a million entries, with
a new reader every 50 edits, one ancient reader, a prediction before each drop and an operator who
asks about ranges. Run it with `stet build bench/change_feed.stet -o tmp/feed && tmp/feed 1000`.

| Readers at once | Time | Peak memory | Live and held blocks, at the end |
|-:|-:|-:|-:|
| 10 | 7.0 s | 918 MiB | 885 MiB |
| 1,000 | 9.1 s | 944 MiB | 912 MiB |
| 10,000 | 9.3 s | 1,196 MiB | 1,137 MiB |

These are medians from a shared machine where runs differed by up to a factor of two, and a cache
miss took 200 to 400 ns. Over half of the time goes on such misses, in the caller's index, in
checking a handle and in reading an entry. The peak includes the caller's 15 MiB index.

These times are from [bench/main.stet](bench/main.stet), whose readers all leave in a random order.

| Work | Time for each |
|-|-:|
| Replace a random one of a million entries, while 10 readers come and go | 0.6 µs |
| The same, with 1,000 readers | 1.1 µs |
| The same, with 100,000 readers | 1.2 µs |
| Allocate, snapshot, free, predict and drop, among a thousand live blocks | 0.1 µs |
| The same, among ten million | 0.1 µs |
| Drop one of a million snapshots, handing down a list of up to a million runs | 0.16 µs |
| Make a heap of 1 MiB, and hold and release one block in it | 0.5 µs |
