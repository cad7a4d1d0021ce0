// Finds a plan's range, trying first the blocks that the fewest snapshots see.
//
// A drop only releases a block if it takes every snapshot that sees it. So if the best range among
// the blocks that up to n snapshots see has at most n itself, no other block can give a better one.

import ./arena { Address, Arena }
import ./forecast { Span }
import ./headers { Stamp }
import ./pieces
import ./timeline { Position, Timeline }

// Each tier reaches this many times as far as the one before.
const tier_ratio = 4

// A search is only made if there are this many times the blocks that it may cover, and the next may
// cover that many. So those that come to nothing add up to under a third of a search of all of
// them.
const search_ratio = 4

// A search of fewer blocks than this isn't much quicker.
const least_search = 32

// A list that has blocks left to gather, with its snapshot's index and the youngest of their keys.
type Source { index: Size, position: Position, key: Stamp }

// The first `end` blocks include all those that up to `reach` snapshots see.
type Tier { reach: Size, end: Size }

type Shortlist {
  timeline: read Timeline,
  arena: read Arena,
  stamps: [Stamp],  // The snapshots that may be dropped.
  heir: Stamp,      // The one just before those.
  sources: List<Source>,
  blocks: List<Address>,
  followed: Size,  // The blocks before this have had their links followed.
  tiers: List<Tier> = [],
}

// Of the ranges from `oldest` to `newest` whose drop would make a stretch of this length, returns
// the shortest, and of those the oldest. Its ends are indexes into `stamps`, which has to have just
// the snapshots from `oldest` to `newest`.
internal fn cheapest_range(
  timeline: Timeline,
  arena: Arena,
  oldest: Position,
  newest: Position,
  stamps: [Stamp],
  length: Int,
) -> Span? {
  var list = Shortlist.new(timeline, arena, oldest, newest, stamps)
  var searched = 0, budget = least_search
  while not list.is_complete() {
    if list.tiers.size == searched { list.gather_tier(Int.max_value()) }
    budget = max(budget, list.tiers[searched].end)
    list.gather(search_ratio * budget)
    if list.is_complete() { break }

    searched = list.tiers.count(tier => tier.end <= budget)
    Tier { reach, end } = list.tiers[searched - 1]
    sites = forecast.sites_of(arena, copy list.blocks[..end])
    best = forecast.cheapest_range(sites, stamps, length)
    if best is some((first, last)) and last - first < reach { return best }
    budget *= search_ratio
  }

  forecast.cheapest_range(forecast.sites_of(arena, take list.blocks), stamps, length)
}

fn Shortlist.new(
  timeline: Timeline,
  arena: Arena,
  oldest: Position,
  newest: Position,
  stamps: [Stamp],
) -> Shortlist {
  heir = timeline.stamp_before(oldest)
  var sources = List<Source>(), position = oldest
  for index in 0..stamps.size {
    key = timeline.list_at(position).youngest_key()
    if key > heir { sources.push(Source { index, position, key }) }
    position = timeline.position_after(position)
  }

  // The batch is too short to be worth sorting into tiers.
  var blocks = List<Address>()
  timeline.list_batch(oldest, newest, edit blocks)
  Shortlist { timeline, arena, stamps, heir, sources, followed: blocks.size, blocks }
}

fn Shortlist.is_complete(self) -> Bool { @sources.is_empty() }

// Goes on until there are over `limit` blocks, or none is left.
fn Shortlist.gather(edit self, limit: Int) {
  while not @is_complete() and @blocks.size <= limit { @gather_tier(limit) }
}

// Adds the next tier. It stops short once there are over `limit` blocks, and can go on later.
fn Shortlist.gather_tier(edit self, limit: Int) {
  reach = @tiers.last().map(tier => tier_ratio * tier.reach) else 1
  for edit source in @sources {
    older = @stamps.get(source.index - reach) else @heir
    if source.key <= older { continue }
    source.key =
      @timeline.list_at(source.position).list_runs(source.key, older, edit @blocks, limit)
    if @blocks.size > limit { return }
  }

  @followed = pieces.follow(@arena, edit @blocks, @followed, limit)
  if @followed < @blocks.size { return }
  @sources.retain(source => source.key > @heir)
  @tiers.push(Tier { reach, end: @blocks.size })
}
