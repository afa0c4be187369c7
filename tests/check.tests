import stripedmap
import ./support { Words }

fn renew_from(edit value: Int, least: Int) -> Bool {
  if value < least { return false }
  value += 1
  true
}

fn spend_one(edit value: Int) -> Bool {
  value -= 1
  value > 0
}

test "a check keeps or removes the changed value, or finds the key missing" {
  with Words = stripedmap.new<Text, Int>() {
    stripedmap.insert(Words, "a", 10)
    stripedmap.insert(Words, "b", 50)
    stripedmap.insert(Words, "c", 1)
    expect stripedmap.check(Words, "a", renew_from(_, 30)) == :removed(10)
    expect stripedmap.check(Words, "b", renew_from(_, 30)) == :kept(51)
    expect stripedmap.check(Words, "z", renew_from(_, 30)) == :missing
    expect stripedmap.check(Words, "c", spend_one) == :removed(0)
    expect stripedmap.get(Words, "b") == 51 and stripedmap.size(Words) == 1
  }
}

fn must_not_run(edit _value: Int) -> Bool { panic("the key is missing") }

test "a check of a missing key doesn't run its function" {
  with Words = stripedmap.new<Text, Int>() {
    expect stripedmap.check(Words, "z", must_not_run) == :missing
  }
}
