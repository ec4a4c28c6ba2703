fn join(number: EventNumber) -> Event { Event { number, tick: 0, action: :join("ann", "party") } }

fn end(number: EventNumber) -> Event { Event { number, tick: 0, action: :end } }

fn state_with(event: Event) -> State {
  var state = State.new()
  state.open_battle("b1", "cave", "v1")
  state.record("b1", event)
  state
}

test "an event that contradicts an earlier one isn't stored, and disputes the battle" {
  for (first, second) in [
    (join(2), end(2)),
    (end(2), join(3)),
    (join(3), end(2)),
    (end(2), end(3)),
    (end(3), end(2)),
  ] {
    var state = state_with(first)
    expect state.record("b1", second) fails :conflict
    expect state.battle("b1").is_disputed
    expect state.events_of("b1") == [first]
  }
}

test "a battle that's opened again in another encounter or rulebook is disputed" {
  var state = state_with(join(1))
  (encounter, book) = each(("lake", "v1"), ("cave", "v2"))
  expect state.open_battle("b1", encounter, book) fails :conflict
  expect state.battle("b1").is_disputed
}

test "a battle doesn't see the events of one whose name begins with its own" {
  var state = state_with(join(1))
  state.open_battle("b", "cave", "v1")
  expect state.events_of("b").is_empty()
}

fn breaks_a_rule(before: State, change: fn(edit State)) -> Bool {
  var after = copy before, tx = saved_state.fake_tx("", Moment.epoch())
  change(edit after)
  saved_state.run_rules(before, after, edit tx)
  tx.broken_rule is not none
}

test "the store refuses a change to an event" {
  expect breaks_a_rule(state_with(join(1)), (edit state) => state.events.put(("b1", 1), end(1)))
  expect breaks_a_rule(state_with(join(1)), (edit state) => state.events.remove(("b1", 1)))
}

test "the store refuses to remove a battle, move it or clear its dispute" {
  var disputed = state_with(join(1))
  expect disputed.record("b1", end(1)) fails :conflict
  expect breaks_a_rule(disputed, (edit state) => state.battles.put("b1", Battle("cave", "v1")))

  sound = state_with(join(1))
  expect breaks_a_rule(sound, (edit state) => state.battles.remove("b1"))
  expect breaks_a_rule(sound, (edit state) => state.battles.put("b1", Battle("lake", "v1")))
  expect breaks_a_rule(sound, (edit state) => state.battles.put("b1", Battle("cave", "v2")))
}
