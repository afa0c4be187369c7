// The entries that are leaving one stripe for another. Each holds a numbered gate until its move
// ends, and the gate is then used again. moves.stet says why.
//
// A mover that's stopped for good may never give up its gate. So that any number of those slow no
// search, the gates are also listed by their keys' hashes. Gate 0 is left out of the lists, since
// most moves need no other, and keeping the lists up would slow them.
import ./hashing { Hashable }
import ./slots { Name, name_of, names_tell_keys_apart }

// Names one try at a move. `source` is a stripe's index, `gate` is one of its gates, `serial`
// counts the moves begun there, and `destination` is the new key's route.
pub data Ticket { source: Size, gate: Size, serial: Size, destination: Int }

pub data Leaving<K: Hashable> { hash: u32, key: K, ticket: Ticket }

pub type Departures<K: Hashable> {
  pub readonly count: Size = 0,
  pub readonly gates: List<Leaving<K>?> = [none],
  free_gates: List<Size> = [],
  gates_by_hash: Map<u32, List<Size>> = Map(),
}
  claim @gates.size > 0 and @count == @gates.count(held => held is not none)
  claim every gate, held in @gates {
    if held is some(leaving) {
      leaving.ticket.gate == gate and (gate == 0 or is_listed(@gates_by_hash, leaving.hash, gate))
    }
  }

  // No key is leaving twice.
  claim every gate, held in @gates {
    every other_gate, other_held in @gates {
      if held is some(one) and other_held is some(other) and one.name() == other.name() {
        gate == other_gate
      }
    }
  }

  // No gate is handed out while it's held.
  claim every at, gate in @free_gates {
    0 < gate < @gates.size
      and @gates[gate] is none
      and every earlier in 0..at { @free_gates[earlier] != gate }
  }

pub fn Departures.new() -> Departures<K> { Departures {} }

// Returns the move that's taking a key's entry away, if there is one.
pub inline fn Departures.find(self, hash: u32, key: K) -> Ticket? {
  claim (result is not none) == @has(name_of(hash, key))
  claim if result is some(ticket) { @is_taking(ticket, name_of(hash, key)) }

  if @count == 0 { none } else { @search(hash, key) }
}

fn Departures.search(self, hash: u32, key: K) -> Ticket? {
  claim if result is some(ticket) {
    @is_taking(ticket, name_of(hash, key))
  } else {
    not @has(name_of(hash, key))
  }

  if @ticket_at(0, hash, key) is some(ticket) { return ticket }
  for gate in try @gates_by_hash.get(hash) {
    if @ticket_at(gate, hash, key) is some(ticket) { return ticket }
  }

  none
}

inline fn Departures.ticket_at(self, gate: Size, hash: u32, key: K) -> Ticket? {
  leaving = try @gates[gate]

  // Comparing the keys is as good as comparing their names.
  proof names_tell_keys_apart(leaving.hash, leaving.key, hash, key)
  if leaving.hash == hash and leaving.key == key { leaving.ticket } else { none }
}

// Returns the moves of the entries that pass a test.
pub inline fn Departures.tickets_where(self, test: fn(Leaving<K>) -> Bool) -> List<Ticket> {
  var tickets = List<Ticket>()
  if @count == 0 { return tickets }
  for held in @gates {
    if held is some(leaving) and test(leaving) { tickets.push(leaving.ticket) }
  }

  tickets
}

// Returns the move of the first entry that passes a test, and tests no more after that.
pub inline fn Departures.first_ticket_where(self, test: fn(Leaving<K>) -> Bool) -> Ticket? {
  if @count == 0 { return none }
  for held in @gates {
    if held is some(leaving) and test(leaving) { return leaving.ticket }
  }

  none
}

// Gives an entry a gate, and returns the ticket for that try.
internal inline fn Departures.add(
  edit self,
  hash: u32,
  key: K,
  source: Size,
  serial: Size,
  destination: Int,
) -> Ticket {
  proved require not @has(name_of(hash, key))
  claim result == Ticket { source, gate: result.gate, serial, destination }
  claim (old self).at(result.gate) is none and @count == old @count + 1
  claim @has_set(old self, result.gate, Leaving { hash, key, ticket: result })

  var gate: Size = 0
  if @gates[0] is not none {
    gate = @free_gates.pop() else @gates.size
    if gate == @gates.size { @gates.push(none) }
    @gates_by_hash.get_or_insert(hash, []).push(gate)
  }

  ticket = Ticket { source, gate, serial, destination }
  @gates[gate] = Leaving { hash, key, ticket }
  @count += 1
  ticket
}

// Frees a move's gate, and returns the entry that held it. That's none if the move has ended.
pub inline fn Departures.remove(edit self, ticket: Ticket) -> Leaving<K>? {
  claim identical(result, (old self).leaving_by(ticket))
  claim if result is none {
    identical(self, old self)
  } else {
    @has_set(old self, ticket.gate, none) and @count == old @count - 1
  }

  gate = ticket.gate
  if @gates[gate]?.ticket != ticket { return none }
  leaving = try @gates[gate].take()
  @count -= 1
  if gate != 0 {
    @free_gates.push(gate)
    unlist(edit @gates_by_hash, leaving.hash, gate)
  }

  leaving
}

fn unlist(edit lists: Map<u32, List<Size>>, hash: u32, gate: Size) {
  claim every other_hash: u32 {
    every other: Size {
      if other != gate and is_listed(old lists, other_hash, other) {
        is_listed(lists, other_hash, other)
      }
    }
  }

  lists[hash].retain(other => other != gate)
  if lists[hash].is_empty() { lists.swap_remove(hash) }
}

// The claims above are written in these terms.

spec fn is_listed(lists: Map<u32, List<Size>>, hash: u32, gate: Int) -> Bool {
  lists.get(hash) is some(gates) and gates.has(gate)
}

pub spec fn Leaving.name(self) -> Name<K> { name_of(@hash, @key) }

// The entry that holds a gate.
pub spec fn Departures.at(self, gate: Int) -> Leaving<K>? {
  if 0 <= gate < @gates.size { @gates[gate] } else { none }
}

// The entry that a move is taking away, unless the move has ended.
pub spec fn Departures.leaving_by(self, ticket: Ticket) -> Leaving<K>? {
  if @at(ticket.gate) is some(leaving) and leaving.ticket == ticket { leaving } else { none }
}

pub spec fn Departures.is_taking(self, ticket: Ticket, name: Name<K>) -> Bool {
  @leaving_by(ticket) is some(leaving) and leaving.name() == name
}

pub spec fn Departures.has(self, name: Name<K>) -> Bool {
  any held in @gates { held is some(leaving) and leaving.name() == name }
}

// Whether a gate now has this entry, or none, and no other gate has changed.
pub spec fn Departures.has_set(self, before: Departures<K>, gate: Int, held: Leaving<K>?) -> Bool {
  identical(@at(gate), held)
    and every other: Size { other == gate or identical(@at(other), before.at(other)) }
}
