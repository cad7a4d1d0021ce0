// Decides how much room an arena keeps reserved, so that small steps seldom move its memory.

// The room is the capacity that the arena's memory could hold without moving. All of it is counted
// as kept, since a huge page or a reused allocation is real memory even where no chunk has reached.
internal type Reservation { pub readonly room: Size, was_trimmed: Bool = false }

internal fn Reservation.new(capacity: Size) -> Reservation { Reservation { room: capacity } }

// Outgrowing the room doubles it. But the next trim would give most of that up again, so after a
// trim it gains only half of what a trim may keep.
internal fn Reservation.grow(edit self, capacity: Size) {
  claim @room >= capacity

  if capacity <= @room { return }
  @room = max(capacity, @room + if @was_trimmed { @room / 16 } else { @room })
  @was_trimmed = false
}

// Keeps the room until it's over an eighth more than the capacity, and then cuts it back to that
// capacity, so the memory has to move.
internal fn Reservation.trim(edit self, capacity: Size) -> TrimmedRoom {
  claim 8 * (@room - capacity) <= capacity
  claim @room == if result.has_moved() { capacity } else { old @room }
  claim result.kept == @room, result.freed == if result.has_moved() { old @room } else { 0 }

  @was_trimmed = true
  if @room <= capacity + capacity / 8 { return TrimmedRoom { kept: @room, freed: 0 } }
  TrimmedRoom { kept: capacity, freed: replace(edit @room, capacity) }
}

// What a trim does with the room. A move frees all of the old room, since the kept room is new.
internal data TrimmedRoom { kept: Size, freed: Size }

internal fn TrimmedRoom.has_moved(self) -> Bool { @freed > 0 }

internal fn TrimmedRoom.given_back(self) -> Size {
  if @has_moved() { @freed - @kept } else { 0 }
}
