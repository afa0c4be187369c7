// How a call gets past the moves that it meets. A call is made of steps, each of which holds one
// stripe's lock, and a step may find that an entry is leaving for another stripe (moves.stet).
// Nobody waits for the mover. A step that changes the map is run by `until_done`, and one that only
// reads by `read_past_moves`.

part of stripedmap

// A step that would change an entry that's leaving does nothing, and says which move it met.
internal type Attempt<T> = done(T) | blocked(Ticket)

// Repeats a step until it isn't blocked, and ends each move that's in its way.
inline fn until_done<K: Hashable, V: Copy + Owned, T: Owned>(
  map: port Stripe<K, V>,
  step: fn() -> Attempt<T>,
) -> T {
  loop {
    match take step() {
      :done(answer) => return answer
      :blocked(ticket) =>
        map.end_move(ticket.source, ticket, map.decide_move(ticket.destination, ticket))
    }
  }
}

// A step that only reads takes an entry that's leaving to be still here, and says which moves that
// relies on.
internal data Reading<T> { answer: T, unless_landed: List<Ticket> }

// Takes a step that reads, and takes it again if a move that it relied on has been decided. One
// that's still undecided can't have landed before, so it's left to go on. Twice is enough however
// many are moving, since an entry that's leaving the second time was there at some point in this
// call.
inline fn read_past_moves<K: Hashable, V: Copy + Owned, T: Owned>(
  map: port Stripe<K, V>,
  step: fn() -> Reading<T>,
) -> T {
  var is_second = false
  loop {
    Reading { answer, unless_landed } = step()
    if unless_landed.is_empty() or is_second or not end_decided(map, unless_landed) {
      return answer
    }

    is_second = true
  }
}

// Ends those of some moves that have been decided, and returns whether there were any.
fn end_decided<K: Hashable, V: Copy + Owned>(map: port Stripe<K, V>, tickets: [Ticket]) -> Bool {
  var has_ended_any = false
  for ticket in tickets {
    landed = map.outcome_of(ticket.destination, ticket) else continue
    map.end_move(ticket.source, ticket, landed)
    has_ended_any = true
  }

  has_ended_any
}
