import sim
import tasks
import ./samples { battle_of }

test "a battle that lacks any one event has a flaw" {
  var battle = battle_of(["1 CAST bard knight song", "2 HIT knight ogre 150 999", "3 END"])
  expect battle.report().flaws.is_empty()
  _ = battle.log.remove(each(0..6))
  expect battle.report().flaws.has(:missing_events)
}

test "a battle with no END yet has the figures that it will have with one" {
  var battle = battle_of(["1 CAST bard knight song", "2 HIT knight ogre 150 999", "3 END"])
  whole = battle.board()
  _ = battle.log.pop()
  expect battle.report().board == whole
}

test "an event that makes no sense is a flaw" {
  (event, flaw) = each(
    ("5 CAST bard knight dance", Flaw.no_rule("dance")),
    ("5 REMOVE knight dance", :no_rule("dance")),
    ("5 HIT ghost ogre 1 1", :not_joined("ghost")),
    ("5 HEAL bard ghost 1 1", :not_joined("ghost")),
    ("9 HIT knight ogre 1 1", :clock_went_back),
  )
  expect battle_of([event, event, "5 END"]).report().flaws == [flaw]
}

test "no report is made from a log that doesn't match its battle's tallies" {
  sim.allow_panics(1)
  sample = battle_of([])
  var whole = Battle("cave", "v1")
  for event in sample.log { whole.count(event) }
  expect tasks.isolated(() => report(whole, sample.book, sample.log[1..])) fails tasks.StopReport {
    ..,
  }
}
