// The blocks that dropping a range of snapshots would release. A plan often needs only those that
// the fewest snapshots see, so each dead list is gathered youngest first, as far as it's asked for.

import ./arena { Address, Arena }
import ./batch { Freed }
import ./dead_list { DeadList }
import ./headers { Stamp, not_yet }
import ./pieces

internal const no_limit = Int.max_value()

// A list that has blocks left to gather, with the youngest of their keys. The index counts the
// range's snapshots, from 0 for the oldest.
type Source { list: read DeadList, index: Size, key: Stamp }

internal type Releasable {
  arena: read Arena,
  // The snapshot just before the range. The blocks that it sees would stay.
  pub readonly heir: Stamp,
  // Those that have been gathered so far, in no particular order.
  pub readonly blocks: List<Address> = [],
  followed: Size = 0,  // The blocks before this have had their links followed.
  sources: List<Source> = [],
  list_count: Size = 0,
}

internal fn Releasable.new(arena: Arena, heir: Stamp) -> Releasable { Releasable { arena, heir } }

// Adds the list of the range's next snapshot, and starts on its blocks that were born after
// `older`.
internal inline fn Releasable.add_list(edit self, take list: read DeadList, older: Stamp) {
  index = @list_count
  @list_count += 1
  if list.is_empty() { return }
  key = list.list_runs(not_yet, older, edit @blocks, no_limit)
  if key > @heir { @sources.push(Source { list, index, key }) }
}

// Gathers the rest of the pieces that have been started on, until there are over `limit` blocks.
internal inline fn Releasable.follow_links(edit self, limit: Int = no_limit) {
  @followed = pieces.follow(@arena, edit @blocks, @followed, limit)
}

// Adds the range's blocks that aren't on a list yet, and so have no links to follow. They're too
// few to be worth leaving for later.
internal inline fn Releasable.add_batch(edit self, batch: [Freed]) {
  require @followed == @blocks.size

  for freed in batch {
    if freed.birth > @heir { @blocks.push(freed.block) }
  }

  @followed = @blocks.size
}

internal fn Releasable.is_complete(self) -> Bool { @sources.is_empty() }

// Gathers each list's blocks that were born after the stamp that `older` gives for its index. If
// that leaves over `limit` blocks it may have stopped short, and the same call goes on from there.
internal fn Releasable.gather_more(edit self, older: fn(Size) -> Stamp, limit: Int) {
  for edit source in @sources {
    stamp = older(source.index)
    if source.key <= stamp { continue }
    source.key = source.list.list_runs(source.key, stamp, edit @blocks, limit)
    if @blocks.size > limit { return }
  }

  @follow_links(limit)
  if @followed == @blocks.size { @sources.retain(source => source.key > @heir) }
}

internal fn Releasable.into_blocks(take self) -> List<Address> { take @blocks }
