// What the tests of this module's parts share. The tests of its public calls are in tests/.
import ./tests/model { entries_of }
import ./tests/support { Numbers, is_below, visited, whole_pass }

// `begin` and `arrive` play a mover by hand, so that it can stop between any two steps. They do so
// even within one stripe, where `move` takes a single step, since that puts all the moves in one
// place.
fn begin(from: Int, to: Int) -> (Ticket, Int) {
  progress = until_done(Numbers, () => Numbers.depart(route_of(from), from, route_of(to)))
  :begun(ticket, value) = progress else panic("the key is there")
  (ticket, value)
}

fn arrive(ticket: Ticket, to: Int, value: Int) -> Attempt<Arrival> {
  var parcel: Int? = value
  Numbers.arrive(ticket.destination, ticket, to, edit parcel)
}

type SmallKey = Int where 0 <= it < 6
type Read = get(SmallKey) | size | stats | for_each | sweep

fn expect_reads(reads: [Read], model: Map<Int, Int>) {
  for each_read in reads {
    match each_read {
      :get(key) => expect get(Numbers, key) == model.get(key)
      :size => expect size(Numbers) == model.size
      :stats => expect stats(Numbers).sum(stripe => stripe.entries) == model.size
      :for_each => expect visited() == entries_of(model)
      :sweep => expect whole_pass(1, is_below(_, _, 0)).is_empty()
    }
  }
}
