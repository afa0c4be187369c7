import stripedmap

locked port Credits = stripedmap.Stripe<Text, Int>

fn renew_from(edit value: Int, least: Int) -> Bool {
  if value < least { return false }
  value += 1
  true
}

fn spend_one(edit value: Int) -> Bool {
  value -= 1
  value > 0
}

test "a check keeps or removes the changed value, or finds the key missing" {
  with Credits = stripedmap.new<Text, Int>() {
    stripedmap.insert(Credits, "a", 10)
    stripedmap.insert(Credits, "b", 50)
    stripedmap.insert(Credits, "c", 1)
    expect stripedmap.check(Credits, "a", renew_from(_, 30)) == :removed(10)
    expect stripedmap.check(Credits, "b", renew_from(_, 30)) == :kept(51)
    expect stripedmap.check(Credits, "z", renew_from(_, 30)) == :missing
    expect stripedmap.check(Credits, "c", spend_one) == :removed(0)
    expect stripedmap.get(Credits, "b") == 51 and stripedmap.size(Credits) == 1
  }
}

fn must_not_run(edit _value: Int) -> Bool { panic("the key is missing") }

test "a check of a missing key doesn't run its function" {
  with Credits = stripedmap.new<Text, Int>() {
    expect stripedmap.check(Credits, "z", must_not_run) == :missing
  }
}
