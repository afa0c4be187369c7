// What one caller's moves answer. many_callers.tests has the moves that overlap.
import stripedmap { Options }
import ./support { Numbers }

test "a move says whether it moved, or which of its keys was wrong" {
  (lowest, highest) = (Int.min_value(), Int.max_value())
  with Numbers = stripedmap.new<Int, Int>(Options { stripes: 128 }) {
    stripedmap.insert(Numbers, lowest, 1)
    stripedmap.insert(Numbers, 0, 2)
    expect stripedmap.move(Numbers, lowest, highest) == :moved
    expect stripedmap.move(Numbers, highest, highest) == :occupied
    expect stripedmap.move(Numbers, lowest, lowest) == :missing
    expect stripedmap.move(Numbers, lowest, 0) == :missing
    expect stripedmap.move(Numbers, highest, 0) == :occupied
    expect stripedmap.get(Numbers, highest) == 1 and stripedmap.get(Numbers, 0) == 2
    expect stripedmap.size(Numbers) == 2 and stripedmap.stats(Numbers).size == 128
  }
}

locked port Optionals = stripedmap.Stripe<Int, Int?>

test "a value that's none holds its key, and moves like any other" {
  with Optionals = stripedmap.new<Int, Int?>(Options { stripes: each(1, 64) }) {
    stripedmap.insert<Int, Int?>(Optionals, 0, none)
    expect not stripedmap.insert_new<Int, Int?>(Optionals, 0, 5)
    for key in 0..10 { expect stripedmap.move(Optionals, key, key + 1) == :moved }
    expect stripedmap.get(Optionals, 10) is some(none)
    expect stripedmap.get(Optionals, 0) is none and stripedmap.size(Optionals) == 1
  }
}
