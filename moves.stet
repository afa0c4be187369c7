// The steps of an atomic move. Generic code can't hold two of a port's locks at once, since
// `atomic` has to name the port. So a move takes one lock at a time:
//
// 1. `begin_move` marks the entry as leaving, which freezes it, and copies its value.
// 2. `arrive` stores the copy under the new key, and writes a receipt in that key's stripe.
// 3. `end_move` drops the mark, and the old entry too if the copy landed.
//
// The move happens at the instant of step 2. A marked entry may or may not still count, so whoever
// meets one asks for the receipt, and if there is one, does step 3 itself. If there's none yet, a
// reader keeps what it read, and a caller that needs the mark gone calls the move off. So nobody
// waits for a mover, even one that's been stopped for good, and a mover that's been called off
// starts again.
//
// A stripe has one entry leaving at most. That's why only the latest receipt from each source has
// to be kept: any earlier move from there has ended.

part of stripedmap

// Names one try at a move. `source` is a stripe's index, `serial` counts the moves begun there, and
// `destination` is the new key's route.
internal data Ticket { source: Size, serial: Size, destination: Int }

type Leaving<K> { hash: u32, key: K, ticket: Ticket }

spec fn Leaving.name<K: Hashable>(self) -> Name<K> { name_of(@hash, @key) }

// How the latest move from one stripe was decided. Serials start at 1.
type Receipt { serial: Size = 0, landed: Bool = false }

internal type Arrival = landed | occupied | called_off

// Returns the ticket and a copy of the value, or none if the key is missing.
internal fn Stripe.begin_move(
  edit self,
  route: Int,
  key: K,
  destination: Int,
) -> Attempt<(Ticket, V)?> {
  // Only a move of the same key gets in its way.
  claim if result is :blocked(_) { (old self).is_leaving(key) }
  claim if result is not :done(none) { identical(@buckets, old @buckets) }
  claim identical(@buckets.entries, old @buckets.entries)
  claim (result is :done(none)) == (@value_of(key) is none)
  claim if result is :done(some((ticket, value))) {
    old @leaving is none
      and identical(some(value), @value_of(key))
      and @is_leaving(key)
      and @leaving?.ticket == ticket
      and ticket == Ticket { source: @index, serial: old @moves_begun + 1, destination }
      and @moves_begun == ticket.serial
  } else {
    identical(@leaving, old @leaving)
  }

  hash = hash_of(key, @secret)
  place = @buckets.find(hash, key) else {
    @help_grow(route)
    return :done(none)
  }

  if @leaving is some(other) { return :blocked(other.ticket) }
  @moves_begun += 1
  ticket = Ticket { source: @index, serial: @moves_begun, destination }
  @leaving = Leaving { hash, key, ticket }
  :done((ticket, @buckets.value(place)))
}

// Only the mover calls this. It migrates only if it decides the move, so once at most for each call
// of `move`.
internal fn Stripe.arrive(
  edit self,
  route: Int,
  ticket: Ticket,
  key: K,
  edit parcel: V?,
) -> Attempt<Arrival> {
  spec was_decided = (old @receipts)[ticket.source].serial >= ticket.serial

  claim (result is :done(:called_off)) == was_decided
  claim if result is :done(:landed | :occupied) {
    @receipts[ticket.source] == Receipt { serial: ticket.serial, landed: result is :done(:landed) }
  } else {
    identical(self, old self) and identical(parcel, old parcel)
  }

  // The copy lands just if the key is free.
  claim if result is :done(:landed) {
    (old self).value_of(key) is none and @has_set(old self, key, old parcel)
  }

  claim if result is :done(:occupied) {
    (old self).value_of(key) is some(value) and @has_set(old self, key, value)
  }

  if @receipts[ticket.source].serial >= ticket.serial { return :done(:called_off) }
  landed = match @insert_new(route, key, edit parcel) {
    :done(is_new) => is_new
    :blocked(other) => return :blocked(other)
  }

  @receipts[ticket.source] = Receipt { serial: ticket.serial, landed }
  :done(if landed { :landed } else { :occupied })
}

// Returns whether a move has landed, or none if it still may. As with `decide_move`, the answer
// means nothing for a move that has ended, but it's never none.
internal fn Stripe.outcome_of(self, _route: Int, ticket: Ticket) -> Bool? {
  claim (result is none) == (@receipts[ticket.source].serial < ticket.serial)
  claim if result is some(landed) { landed == @receipts[ticket.source].landed }

  receipt = @receipts[ticket.source]
  if receipt.serial < ticket.serial { none } else { receipt.landed }
}

// Returns whether a move has landed, and if not, makes sure that it never will. The answer means
// nothing for a move that has ended, and `end_move` then ignores it.
internal fn Stripe.decide_move(edit self, _route: Int, ticket: Ticket) -> Bool {
  spec before = (old @receipts)[ticket.source]

  claim @receipts[ticket.source].serial >= ticket.serial
  claim if before.serial <= ticket.serial {
    result == (before.serial == ticket.serial and before.landed)
  }

  claim result == @receipts[ticket.source].landed
  claim identical(@buckets, old @buckets)

  edit receipt = @receipts[ticket.source]
  if receipt.serial < ticket.serial { receipt = Receipt { serial: ticket.serial, landed: false } }
  receipt.landed
}

// Several callers may try to end one move, and only the first has any effect.
internal fn Stripe.end_move(edit self, _route: Int, ticket: Ticket, landed: Bool) {
  claim if old @leaving is some(was) and was.ticket == ticket {
    @leaving is none
      and @buckets.size == old @buckets.size - Int(landed)
      and if landed {
        has_changed(old @buckets.entries, @buckets.entries, was.name(), none)
      } else {
        identical(@buckets, old @buckets)
      }
  } else {
    identical(self, old self)
  }

  claim @buckets.bucket_count == old @buckets.bucket_count

  leaving = @leaving else return
  if leaving.ticket != ticket { return }
  if landed {
    _ = @buckets.remove(@buckets.find(leaving.hash, leaving.key) else panic("it was frozen"))
  }

  @leaving = none
}

// Returns the move that's taking a key's entry away, if there is one.
inline fn Stripe.move_from(self, hash: u32, key: K) -> Ticket? {
  claim result
    == if @leaving is some(own) and own.name() == name_of(hash, key) { own.ticket } else { none }

  leaving = try @leaving

  // Comparing the keys is as good as comparing their names.
  proof names_tell_keys_apart(leaving.hash, leaving.key, hash, key)
  if leaving.hash == hash and leaving.key == key { leaving.ticket } else { none }
}

// Repeats a step until it isn't blocked, and ends each move that's in its way.
inline fn until_done<K: Hashable, V: Copy + Owned, T: Owned>(
  map: port Stripe<K, V>,
  step: fn() -> Attempt<T>,
) -> T {
  loop {
    match take step() {
      :done(answer) => return answer
      :blocked(ticket) =>
        map.end_move(ticket.source, ticket, map.decide_move(ticket.destination, ticket))
    }
  }
}

// Repeats a step that reads until its answer is sure. A move that's still undecided afterward can't
// have landed before, so it's left to go on.
inline fn until_sure<K: Hashable, V: Copy + Owned, T: Owned>(
  map: port Stripe<K, V>,
  step: fn() -> Reading<T>,
) -> T {
  loop {
    Reading { answer, unless_landed } = step()
    ticket = unless_landed else return answer
    landed = map.outcome_of(ticket.destination, ticket) else return answer
    map.end_move(ticket.source, ticket, landed)
  }
}
