// The steps of a move, taken by hand in many orders.
import cores
import ./tests/model { Request, call_map, call_model, entries_of }
import ./tests/support { Numbers, fill_until_growing, growing_map, total_buckets, visited }

test "a mover that wakes up late can't land an old value, or end a later move" {
  with Numbers = new<Int, Int>(Options { stripes: each(1, 64) }) {
    insert(Numbers, 1, 70)
    (late, stale) = begin(1, 2)
    insert(Numbers, 1, 71)
    (ticket, value) = begin(1, 2)
    expect arrive(late, 2, stale) == :done(:called_off)
    Numbers.end_move(late.source, late, false)

    expect arrive(ticket, 2, value) == :done(:landed)
    _ = Numbers.decide_move(late.destination, late)
    expect get(Numbers, 1) is none and remove(Numbers, 2) == 71
    expect arrive(late, 2, stale) == :done(:called_off)

    insert(Numbers, 1, 72)
    _ = begin(1, 2)
    Numbers.end_move(ticket.source, ticket, true)
    expect get(Numbers, 1) == 72 and size(Numbers) == 1
  }
}

// `arrive` and `end` take a step for one of the moves that have begun, and a move may get no more.
type Step =
  | begin(SmallKey, SmallKey)
  | arrive(u8)
  | end(u8)
  | insert(SmallKey, u8)
  | remove(SmallKey)
  | move(SmallKey, SmallKey)
  | look(Read)

data Mover {
  from: Int,
  to: Int,
  ticket: Ticket,
  value: Int,
  is_disturbed: Bool = false,
  arrival: Arrival? = none,
}

fn disturb(edit movers: List<Mover>, keys: [Int]) {
  for edit mover in movers {
    if keys.has(mover.from) { mover.is_disturbed = true }
  }
}

test "however many moves are under way, only a call on its own key makes one start again" (
  steps: List<Step>,
) {
  with Numbers = growing_map(each(1, 2)) {
    var model = Map.of_pairs([(0, 70), (1, 71), (2, 72), (3, 73)]), movers = List<Mover>()
    for key, value in model { insert(Numbers, key, value) }

    // The first two steps make sure that there's a crowd.
    for step in [Step.begin(0, 4), Step.begin(1, 5)] + steps {
      match step {
        :begin(from, to) => if from != to and model.has(from) {
          disturb(edit movers, [from])
          (ticket, value) = begin(from, to)
          movers.push(Mover { from, to, ticket, value })
        }
        :arrive(which) => if movers[which % movers.size].arrival is none {
          edit mover = movers[which % movers.size]
          arrival = until_done(Numbers, () => arrive(mover.ticket, mover.to, mover.value))
          mover.arrival = arrival
          if arrival == :called_off {
            expect mover.is_disturbed
          } else {
            expect call_model(edit model, :move(mover.from, mover.to))
              == :move(if arrival == :landed { :moved } else { :occupied })
            disturb(edit movers, [mover.to])
          }
        }
        :end(which) => {
          mover = movers[which % movers.size]
          if mover.arrival is some(arrival) {
            Numbers.end_move(mover.ticket.source, mover.ticket, arrival == :landed)
          }
        }
        :insert(key, value) => expect_call(edit model, edit movers, :insert(key, value), [key])
        :remove(key) => expect_call(edit model, edit movers, :remove(key), [key])
        :move(from, to) => expect_call(edit model, edit movers, :move(from, to), [from, to])
        :look(what) => expect_reads([what], model)
      }
    }

    expect visited() == entries_of(model)
  }
}

fn expect_call(edit model: Map<Int, Int>, edit movers: List<Mover>, request: Request, keys: [Int]) {
  expect call_map(request) == call_model(edit model, request)
  disturb(edit movers, keys)
}

test "movers that overlap each take one try, if they have their keys to themselves" {
  with Numbers = growing_map(each(1, 2)) {
    for key in [-1, 0, 10, 20] { insert(Numbers, key, key) }
    _ = begin(-1, -2)
    _ = simulate(only: [], () => cores.map([0, 10, 20], first => {
      for key in first..first + 4 { expect move(Numbers, key, key + 1) == :moved }
      first
    }))

    expect Numbers.decide_move never called
    expect visited() == [(-1, -1), (4, 0), (14, 10), (24, 20)]
  }
}

test "a try at a move that's called off migrates nothing" {
  with Numbers = growing_map(each(1, 3)) {
    insert(Numbers, 1, 0)
    fill_until_growing(8)
    before = total_buckets()
    (ticket, value) = begin(1, 2)
    Numbers.end_move(ticket.source, ticket, Numbers.decide_move(ticket.destination, ticket))
    expect arrive(ticket, 2, value) == :done(:called_off)
    expect total_buckets() == before
  }
}

// All of these have the same hash.
data Twin { number: Int }

Twin is Hashable {
  fn hash_into(self, edit _hasher: Hasher) {}
}

locked port Twins = Stripe<Twin, Int>

test "a value can move between two keys that have the same hash" {
  with Twins = new<Twin, Int>() {
    for number in 0..9 { insert(Twins, Twin { number }, number) }
    from = Twin { number: each(0, 8) }
    expect move(Twins, from, Twin { number: 9 }) == :moved
    expect get(Twins, from) is none and get(Twins, Twin { number: 9 }) == from.number
    expect size(Twins) == 9
  }
}

test "stopped moves of keys with the same hash are told apart, and their gates are used again" {
  with Twins = new<Twin, Int>() {
    route = route_of(Twin { number: 0 })
    for _ in 0..3 {
      var tickets = List<Ticket>()
      for number in 0..5 {
        insert(Twins, Twin { number }, number)
        :done(:begun(ticket, _)) =
          Twins.depart(route, Twin { number }, route) else panic("nothing is in its way")
        tickets.push(ticket)
      }

      expect tickets.map(ticket => ticket.gate).sorted() == [0, 1, 2, 3, 4]
      for number in [3, 0, 4, 1, 2] {
        expect Twins.outcome_of(route, tickets[number]) is none
        expect remove(Twins, Twin { number }) == number
        expect Twins.outcome_of(route, tickets[number]) == false
      }
    }
  }
}
