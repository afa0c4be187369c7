// Panics in the call that its argument names. `isolated` would survive any ordinary panic.
import stripedmap
import tasks

locked port Numbers = stripedmap.Stripe<Int, Int>

fn bad_change(edit _value: Int) { panic("the caller's bug") }
fn bad_verdict(edit _value: Int) -> Bool { panic("the caller's bug") }
fn bad_test(_key: Int, _value: Int) -> Bool { panic("the caller's bug") }

fn main() {
  with Numbers = stripedmap.new<Int, Int>() {
    stripedmap.insert(Numbers, 1, 0)
    tasks.isolated(() => match Env.args() {
      ["update"] => _ = stripedmap.update(Numbers, 1, bad_change)
      ["check"] => _ = stripedmap.check(Numbers, 1, bad_verdict)
      ["sweep"] => {
        var pass = stripedmap.Pass.new()
        _ = stripedmap.sweep(Numbers, edit pass, 1000, bad_test)
      }
      else => panic("the caller's bug")
    }) catch _ {
      Console.print("survived")
    }
  }
}
