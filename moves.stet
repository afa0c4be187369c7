// The steps of an atomic move. `move` starts each try with `try_move`, which does the whole move if
// both keys are in one stripe. Generic code can't hold two of a port's locks at once, since
// `atomic` has to name the port. So a move to another stripe takes one lock at a time:
//
// 1. `try_move` lists the entry as leaving, and copies its value. It returns a ticket for this try.
// 2. `arrive` stores the copy under the new key, and writes a receipt in that key's stripe.
// 3. `end_move` takes the entry off that list, and removes it too if the copy landed.
//
// The move happens at the instant of step 2. An entry that's leaving can't be changed, and may or
// may not still count. So whoever meets one asks for the receipt, and if there is one, does step 3
// itself (retries.stet). If there's none yet, a reader keeps what it read, and a caller that has to
// change the entry calls the move off, by `decide_move`. So nobody waits for a mover, even one
// that's been stopped for good, and a mover that's been called off starts again.
//
// Any number of entries may be leaving a stripe, each by a gate of its own (departures.stet), so
// moves of different keys never meet. Only the latest receipt from each gate has to be kept, since
// any earlier move through it has ended.

part of stripedmap

// How the latest move through one gate was decided. Serials start at 1.
type Receipt { serial: Size = 0, landed: Bool = false }

spec fn Stripe.receipt(self, source: Size, gate: Size) -> Receipt {
  if source < @receipts.size and gate < @receipts[source].size {
    @receipts[source][gate]
  } else {
    Receipt {}
  }
}

spec fn Stripe.receipt_for(self, ticket: Ticket) -> Receipt { @receipt(ticket.source, ticket.gate) }

internal type Arrival = landed | occupied | called_off

// How far a move's first step took it. `begun` has a copy of the value.
internal type Progress<V> = over(MoveResult) | begun(Ticket, V)

// A move's first step, which is the whole move if both keys are in this stripe. `destination` is
// the route of `to`.
internal fn Stripe.try_move(
  edit self,
  route: Int,
  from: K,
  destination: Int,
  to: K,
) -> Attempt<Progress<V>> {
  spec moving = (old self).value_of(from)
  spec in_the_way = (old self).value_of(to)

  // There's a list of receipts for each stripe of the map.
  spec is_within = destination % old @receipts.size == old @index

  claim if result is not :done(:over(_)) { identical(@buckets, old @buckets) }

  // Only a move of one of its own keys gets in its way.
  claim if result is :blocked(ticket) {
    identical(self, old self)
      and (@leaving.is_taking(ticket, @name(from))
        or (is_within and @leaving.is_taking(ticket, @name(to))))
  }

  // Only a move to another stripe takes further steps. Its entry is now leaving, by a gate that was
  // free and with a new ticket, and no other entry has started or stopped leaving.
  claim if result is :done(:begun(ticket, value)) {
    not is_within
      and identical(some(value), moving)
      and not (old self).is_leaving(from)
      and @leaving.is_taking(ticket, @name(from))
      and (old @leaving).at(ticket.gate) is none
      and @leaving.has_set(old @leaving, ticket.gate, @leaving.leaving_by(ticket))
      and ticket
        == Ticket { source: @index, gate: ticket.gate, serial: old @moves_begun + 1, destination }
      and @moves_begun == ticket.serial
  } else {
    identical(@leaving, old @leaving)
  }

  // A move that ends here has the right answer.
  claim (result is :done(:over(:missing))) == (moving is none)
  claim if result is :done(:over(:occupied)) { is_within and in_the_way is not none }
  claim if result is :done(:over(:moved)) { is_within and in_the_way is none }

  // The value leaves one key as it reaches the other, and nothing else changes.
  claim if result is :done(:over(:moved)) {
    @value_of(from) is none and identical(@value_of(to), moving) and every other: K {
      other == from or other == to or identical(@value_of(other), (old self).value_of(other))
    }
  } else {
    identical(@buckets.entries, old @buckets.entries)
  }

  if destination % @count_stripes(route) == @index {
    @move_within(route, from, to)
  } else {
    @depart(route, from, destination)
  }
}

// This copies nothing, so it holds the lock only briefly however large the value is.
inline fn Stripe.move_within(edit self, route: Int, from: K, to: K) -> Attempt<Progress<V>> {
  (from_hash, to_hash) = (hash_of(from, @secret), hash_of(to, @secret))
  place = @buckets.find(from_hash, from) else {
    @help_grow(route)
    return :done(:over(:missing))
  }

  if @leaving.find(from_hash, from) is some(ticket) { return :blocked(ticket) }
  if @leaving.find(to_hash, to) is some(ticket) { return :blocked(ticket) }
  is_free = @buckets.find(to_hash, to) is none
  if is_free {
    value = @buckets.remove(place)
    @buckets.add(to_hash, to, value)
  }

  @help_grow(route)
  :done(:over(if is_free { :moved } else { :occupied }))
}

// Starts a move to another stripe. This is `internal` so that tests can play a mover by hand even
// within one stripe.
internal inline fn Stripe.depart(
  edit self,
  route: Int,
  key: K,
  destination: Int,
) -> Attempt<Progress<V>> {
  hash = hash_of(key, @secret)
  place = @buckets.find(hash, key) else {
    @help_grow(route)
    return :done(:over(:missing))
  }

  if @leaving.find(hash, key) is some(other) { return :blocked(other) }
  @moves_begun += 1
  ticket = @leaving.add(hash, key, @index, @moves_begun, destination)
  :done(:begun(ticket, @buckets.value(place)))
}

// Only the mover calls this. It migrates only if it decides the move, so once at most for each call
// of `move`.
//
// `stet check` warns that `parcel` is copied in and back if the mover is a request or another
// isolated task. That's acceptable: a move to another stripe copies its value anyway, nothing is
// added to the parcel from one call to the next, and once the copy has landed there's nothing to
// copy back. With `take`, every mover would have to keep a spare copy, in case it was blocked.
internal fn Stripe.arrive(
  edit self,
  route: Int,
  ticket: Ticket,
  key: K,
  edit parcel: V?,
) -> Attempt<Arrival> {
  spec was_decided = (old self).receipt_for(ticket).serial >= ticket.serial

  claim (result is :done(:called_off)) == was_decided
  claim if result is :blocked(other) { @leaving.is_taking(other, @name(key)) }
  claim if result is :done(:landed | :occupied) {
    @receipt_for(ticket) == Receipt { serial: ticket.serial, landed: result is :done(:landed) }
  } else {
    identical(self, old self) and identical(parcel, old parcel)
  }

  // The copy lands just if the key is free.
  claim if result is :done(:landed) {
    (old self).value_of(key) is none and @has_set(old self, key, old parcel)
  }

  claim if result is :done(:occupied) {
    (old self).value_of(key) is some(value) and @has_set(old self, key, value)
  }

  if @outcome_of(route, ticket) is not none { return :done(:called_off) }
  landed = match @insert_new(route, key, edit parcel) {
    :done(is_new) => is_new
    :blocked(other) => return :blocked(other)
  }

  write_receipt(edit @receipts, ticket, landed)
  :done(if landed { :landed } else { :occupied })
}

// Returns whether a move has landed, or none if it still may. As with `decide_move`, the answer
// means nothing for a move that has ended, but it's never none.
internal fn Stripe.outcome_of(self, _route: Int, ticket: Ticket) -> Bool? {
  claim (result is none) == (@receipt_for(ticket).serial < ticket.serial)
  claim if result is some(landed) { landed == @receipt_for(ticket).landed }

  receipt = @receipts[ticket.source].get(ticket.gate) else Receipt {}
  if receipt.serial < ticket.serial { none } else { receipt.landed }
}

// Returns whether a move has landed, and if not, makes sure that it never will. The answer means
// nothing for a move that has ended, and `end_move` then ignores it.
internal fn Stripe.decide_move(edit self, route: Int, ticket: Ticket) -> Bool {
  spec before = (old self).receipt_for(ticket)

  claim @receipt_for(ticket).serial >= ticket.serial
  claim if before.serial <= ticket.serial {
    result == (before.serial == ticket.serial and before.landed)
  }

  claim result == @receipt_for(ticket).landed
  claim identical(@buckets, old @buckets)

  if @outcome_of(route, ticket) is some(landed) { return landed }
  write_receipt(edit @receipts, ticket, false)
  false
}

inline fn write_receipt(edit receipts: List<List<Receipt>>, ticket: Ticket, landed: Bool) {
  edit by_gate = receipts[ticket.source]
  if ticket.gate >= by_gate.size { by_gate.grow_to(ticket.gate + 1, Receipt {}) }
  by_gate[ticket.gate] = Receipt { serial: ticket.serial, landed }
}

// Several callers may try to end one move, and only the first has any effect.
internal fn Stripe.end_move(edit self, _route: Int, ticket: Ticket, landed: Bool) {
  claim if (old @leaving).leaving_by(ticket) is some(was) {
    @leaving.has_set(old @leaving, ticket.gate, none)
      and @buckets.size == old @buckets.size - Int(landed)
      and if landed {
        has_changed(old @buckets.entries, @buckets.entries, was.name(), none)
      } else {
        identical(@buckets, old @buckets)
      }
  } else {
    identical(self, old self)
  }

  claim @keeps_leaving(old self, ticket)
  claim @buckets.bucket_count == old @buckets.bucket_count

  leaving = @leaving.remove(ticket) else return
  if landed {
    _ = @buckets.remove(
      @buckets.find(leaving.hash, leaving.key) else panic("it stays until its move ends")
    )
  }
}
