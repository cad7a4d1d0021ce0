// Decides how much room an arena keeps reserved, so that small steps seldom move its memory.

// The room is the capacity that the arena's memory could hold without moving. All of it is counted
// as kept, since a huge page or a reused allocation is real memory even where no chunk has reached.
internal type Reservation { pub readonly room: Size, was_trimmed: Bool = false }

internal fn Reservation.new(capacity: Size) -> Reservation { Reservation { room: capacity } }

// Outgrowing the room doubles it. But the next trim would give most of that up again, so after a
// trim it gains only half of what a trim may keep.
internal fn Reservation.grow(edit self, capacity: Size) {
  claim @room >= capacity

  if capacity <= @room { return }
  @room = max(capacity, @room + if @was_trimmed { @room / 16 } else { @room })
  @was_trimmed = false
}

// Returns true if the room has been cut back to the capacity, and so the memory has to move.
internal fn Reservation.trim(edit self, capacity: Size) -> Bool {
  claim 8 * (@room - capacity) <= capacity
  claim @room == if result { capacity } else { old @room }

  @was_trimmed = true
  if @room <= capacity + capacity / 8 { return false }
  @room = capacity
  true
}
