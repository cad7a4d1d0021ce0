// Finds a plan's range, trying first the blocks that the fewest snapshots see.
//
// A drop only releases a block if it takes every snapshot that sees it. So if the best range among
// the blocks that up to n snapshots see has at most n itself, no other block can give a better one.

import ./arena { Arena }
import ./forecast { Span }
import ./headers { Stamp }
import ./releasable { Releasable, no_limit }

// Each tier reaches this many times as far as the one before.
const tier_ratio = 4

// A search is only made if there are this many times the blocks that it may cover, and the next may
// cover that many. So those that come to nothing add up to under a third of a search of all of
// them.
const search_ratio = 4

// A search of fewer blocks than this isn't much quicker.
const least_search = 32

// The first `end` blocks that were gathered include all those that up to `reach` snapshots see.
type Tier { reach: Size, end: Size }

type Shortlist {
  releasable: Releasable,
  stamps: [Stamp],
  reach: Size,  // That of the last tier that has been gathered.
  // The tiers that have been gathered, and that no search has covered yet.
  unsearched: List<Tier>,
  // The most blocks that the next search may cover.
  search_limit: Int = least_search,
}

// Of the ranges whose drop would make a stretch of this length, returns the shortest, and of those
// the oldest. Its ends are indexes into `stamps`, which has the snapshots that `releasable` is for.
// That starts out with the first tier gathered, which is the blocks that only one snapshot sees.
internal fn search_by_tiers(
  arena: Arena,
  take releasable: Releasable,
  stamps: [Stamp],
  length: Int,
) -> Span? {
  unshared = Tier { reach: 1, end: releasable.blocks.size }
  var list = Shortlist { releasable, stamps, reach: unshared.reach, unsearched: [unshared] }
  while list.next_tier_to_search() is some(tier) {
    sites = forecast.sites_of(arena, copy list.releasable.blocks[..tier.end])
    best = forecast.cheapest_range(sites, stamps, length)
    if best is some((first, last)) and last - first < tier.reach { return best }
  }

  forecast.cheapest_range(forecast.sites_of(arena, list.releasable.into_blocks()), stamps, length)
}

// Returns the farthest tier that's within the search's limit, or none once there are too few blocks
// past that limit to be worth leaving out.
fn Shortlist.next_tier_to_search(edit self) -> Tier? {
  if @releasable.is_complete() { return none }

  // A search has to cover one new tier, however large that is.
  if @unsearched.is_empty() { @gather_tier(no_limit) }
  @search_limit = max(@search_limit, @unsearched[0].end)

  enough = search_ratio * @search_limit
  while not @releasable.is_complete() and @releasable.blocks.size <= enough { @gather_tier(enough) }
  if @releasable.is_complete() { return none }

  covered = @unsearched.count(tier => tier.end <= @search_limit)
  farthest = @unsearched[covered - 1]
  @unsearched.remove_range(0, covered)
  @search_limit *= search_ratio
  farthest
}

// Adds the next tier. It stops short once there are over `limit` blocks, and can go on later.
fn Shortlist.gather_tier(edit self, limit: Int) {
  (stamps, reach, heir) = (@stamps, tier_ratio * @reach, @releasable.heir)
  @releasable.gather_more(index => stamps.get(index - reach) else heir, limit)
  if @releasable.blocks.size > limit { return }
  @unsearched.push(Tier { reach, end: @releasable.blocks.size })
  @reach = reach
}
