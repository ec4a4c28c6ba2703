import tasks
import ./samples { listed }

test "listing a battle's gaps doesn't hold its events in memory" {
  name = Name("n".repeat(96))
  var state = State.new()
  state.open_battle(name, "cave", "v1")
  for number in 2..=20_000 {
    state.record(name, Event { number, tick: 0, action: :cast(name, name, name) })
  }

  // The events' names alone take over 5 MB.
  limits = tasks.Limits { memory: 1 << 20 }
  expect listed(tasks.isolated(limits: limits, () => list_gaps(state, name)))
    == ["missing 1 1", "missing 20001 end"]
}

test "the pages of BATTLES list every battle once" {
  names = List.filled_by(each(999, 1_000, 1_001), i => Name("b{i.zero_pad(4)}"))
  var state = State.new()
  for name in names { state.open_battle(name, "cave", "v1") }

  first = listed(list_battles(state, none))
  expect first.size == min(names.size, 1_000)
  lines = first + listed(list_battles(state, names[first.size - 1]))
  expect lines.size == names.size
  for i, line in lines { expect line.starts_with("battle {names[i]} ") }
}
