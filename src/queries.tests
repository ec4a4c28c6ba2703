import tasks

test "listing a battle's gaps doesn't hold its events in memory" {
  name = Name("n".repeat(96))
  var state = State.new()
  state.open_battle(name, "cave", "v1")
  for number in 2..=20_000 {
    state.record(name, Event { number, tick: 0, action: :cast(name, name, name) })
  }

  // The events' names alone take over 5 MB.
  limits = tasks.Limits { memory: 1 << 20 }
  expect tasks.isolated(limits: limits, () => list_gaps(state, name))
    == ["missing 1 1", "missing 20001 end"]
}
