import stripedmap { Pass }
import tasks
import ./support { Numbers }

fn add_size(edit value: Int, large: Frozen<List<u8>>) { value += large.value.size }
fn is_size(edit value: Int, large: Frozen<List<u8>>) -> Bool { value == large.value.size }
fn has_size(_key: Int, value: Int, large: Frozen<List<u8>>) -> Bool { value == large.value.size }

test "an update, a check and a sweep take no room for a copy of a frozen argument" {
  size = 1 << 20
  large = Frozen.of(List.filled(size, u8(0)))
  with Numbers = stripedmap.new<Int, Int>() {
    stripedmap.insert(Numbers, 1, 0)
    tasks.isolated(limits: tasks.Limits { memory: size / 2 }, () => {
      expect stripedmap.update(Numbers, 1, add_size(_, large))
      expect stripedmap.check(Numbers, 1, is_size(_, large)) == :kept(size)
      var pass = Pass.new()
      expect stripedmap.sweep(Numbers, edit pass, 1000, has_size(_, _, large)).removed
        == [(1, size)]
    })
  }
}
