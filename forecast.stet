// Works out the free stretches that releasing some held blocks would make, without releasing them.

import ./arena { Address, Arena }
import ./headers { Stamp }

// A held block, with any free room on either side of it. Two sites that touch or overlap would be
// one stretch if both blocks were released.
internal type Site { start: Address, end: Int, birth: Stamp, death: Stamp }

// The indexes of a range's oldest and newest snapshots.
internal type Span = (Size, Size) where it.0 <= it.1

// Returns the blocks' sites, in order of address.
internal fn sites_of(arena: Arena, take blocks: List<Address>) -> List<Site> {
  blocks.sort_by_int(block => block)
  blocks.map(block => {
    (start, end) = arena.with_free_neighbors(block)
    Site { start, end, birth: headers.birth(arena, block), death: headers.death(arena, block) }
  })
}

// Returns the length of the longest stretch that the sites would make, or 0 if there are none.
internal fn longest_stretch(sites: [Site]) -> Size {
  var longest: Size = 0, first = 0
  for at, site in sites {
    if begins_stretch(sites, at) { first = at }
    longest = max(longest, site.end - sites[first].start)
  }

  longest
}

// Of the ranges of snapshots whose drop would make a stretch of this length out of the sites,
// returns the shortest, and of those the oldest. Its ends are indexes into `snapshots`, which has
// to have every snapshot that sees one of the blocks, in order.
//
// A row of touching sites takes the range from its earliest birth to its latest death. More sites
// never take less, so only the shortest row that ends at each site has to be tried.
internal fn cheapest_range(sites: [Site], snapshots: [Stamp], length: Int) -> Span? {
  var best: Span? = none, first = 0
  var births = Leaders {}, deaths = Leaders {}
  for at, site in sites {
    if begins_stretch(sites, at) { first = at }
    while first < at and site.end - sites[first + 1].start >= length { first += 1 }
    earliest = births.slide(first, at, site.birth, (a, b) => a < b)
    latest = deaths.slide(first, at, site.death, (a, b) => a > b)
    if site.end - sites[first].start < length { continue }

    oldest = snapshots.partition_point(stamp => stamp < earliest)
    newest = snapshots.partition_point(stamp => stamp < latest) - 1
    if best is some((from, to)) and (to - from, from) <= (newest - oldest, oldest) { continue }
    best = (oldest, newest)
  }

  best
}

fn begins_stretch(sites: [Site], at: Int) -> Bool { at == 0 or sites[at - 1].end < sites[at].start }

// The stamps in a sliding window that beat all those after them, each with its index.
type Leaders { queue: Deque<(Int, Stamp)> = Deque() }

// Moves the window to `first..=last`, where just `last` is new, and returns the best stamp in it.
fn Leaders.slide(
  edit self,
  first: Int,
  last: Int,
  stamp: Stamp,
  beats: fn(Stamp, Stamp) -> Bool,
) -> Stamp {
  while @queue.last() is some((_, other)) and not beats(other, stamp) { @queue.pop_back() }
  @queue.push_back((last, stamp))
  while @queue[0].0 < first { @queue.pop_front() }
  @queue[0].1
}
