// Works out the free stretches that releasing some held blocks would make, without releasing them.

import ./arena { Address, Arena }

// A held block, with any free room on either side of it. Two sites that touch or overlap would be
// one stretch if both blocks were released.
internal type Site { start: Address, end: Int }

// Returns the blocks' sites, in order of address.
internal fn sites_of(arena: Arena, take blocks: List<Address>) -> List<Site> {
  blocks.sort_by_int(block => block)
  blocks.map(block => {
    (start, end) = arena.with_free_neighbors(block)
    Site { start, end }
  })
}

// Returns the length of the longest stretch that the sites would make, or 0 if there are none.
internal fn longest_stretch(sites: [Site]) -> Size {
  var longest: Size = 0, first = 0
  for at, site in sites {
    if begins_stretch(sites, at) { first = at }
    longest = max(longest, site.end - sites[first].start)
  }

  longest
}

fn begins_stretch(sites: [Site], at: Int) -> Bool { at == 0 or sites[at - 1].end < sites[at].start }
