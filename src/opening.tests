// Checks what REPORT says of a battle's opening.
import ./flaws { Flaw }
import ./samples { Sample, battle_of }
import ./scoreboard { Score }

fn song_battle() -> Sample {
  battle_of([
    "1 HIT knight ogre 100 1000",
    "2 CAST bard knight song",
    "3 HIT knight ogre 150 1000",
    "9 HIT knight ogre 300 1000",
    "9 END",
  ])
}

test "a cast that helps only after the opening never helped in it" {
  battle = song_battle()
  expect battle.report(3).board.score("knight").dealt == 100
  expect battle.report_lines(3).has("effect bard song credit=0 casts=1 never_helped=1 prevented=0")

  expect battle.report(4).board.score("knight") == Score { own: 200, dealt: 250 }
  expect battle.report_lines(4).has("effect bard song credit=50 casts=1 never_helped=0 prevented=0")
  expect battle.report(each(3, 4)).flaws.is_empty()
}

test "an opening with only JOINs lists its characters with all zeros" {
  expect song_battle().report_lines(1).size == 3
  expect song_battle().report(1).board.characters.values() == List.filled(3, Score {})
}

test "a battle that's over sooner is taken in full" {
  expect song_battle().report_lines(each(10, 1_000_000_000_000_000)) == song_battle().report_lines()
}

test "an opening that takes in a flawed battle has all its flaws, in the same order" {
  var battle = battle_of(["5 CAST ogre knight doom", "3 HIT imp knight 5 100"])
  _ = battle.log.pop()
  expect battle.report(6).flaws.size == 4
  expect battle.report_lines(6) == battle.report_lines()
}

test "an opening counts from the tick of the battle's first event" {
  start = each(500, 999_999_999_999_991)
  var late = song_battle()
  for edit event in late.log { event.tick += start }
  first = each(1, 3, 4, 10, 1_000_000_000_000_000)
  expect late.report_lines(first) == song_battle().report_lines(first)
}

test "an opening has its heals and rescues, but not a character who joins later" {
  battle = battle_of([
    "0 CAST bard knight ward",
    "1 HIT ogre knight 75 90",
    "2 HEAL bard knight 100 85",
    "5 JOIN imp foes",
    "5 HIT imp knight 30 100",
    "6 END",
  ])
  board = battle.report(5).board
  bard = board.score("bard")
  expect (bard.healed, bard.wasted_healing, bard.protection, bard.rescues) == (85, 15, 15, 1)
  expect board.score("knight").taken == 75
  expect not battle.report_lines(5).any(line => line.contains(" imp "))
}

test "an opening's small hits are rounded as they are in the whole battle" {
  hits = List.filled_by(10, i => "{i + 1} HIT knight ogre 2 1000")
  battle = battle_of(["0 CAST bard knight tune"] + hits + ["11 END"], ["tune boost 25%"])
  (first, support) = each((2, 0), (3, 1), (4, 1), (6, 2), (12, 4))
  expect battle.report(first).board.score("bard").support == support
}

test "an event that can't be played spoils only the openings that it's in" {
  (line, flaw) = each(
    ("7 CAST ogre knight doom", Flaw.no_rule("doom")),
    ("7 HIT imp knight 5 100", :not_joined("imp")),
  )
  battle = battle_of(["1 HIT knight ogre 40 1000", line, "8 END"])
  expect battle.report(each(4, 7)).flaws.is_empty()
  expect battle.report(8).flaws == [flaw]
}

test "an opening doesn't resume when the clock goes back into it" {
  battle = battle_of([
    "1 HIT knight ogre 1 1000",
    "4 HIT knight ogre 20 1000",
    "2 HIT knight ogre 300 1000",
    "5 END",
  ])
  expect battle.report(each(4, 5)).flaws == [:clock_went_back]
  expect battle.report(4).board.score("knight").dealt == 1
  expect battle.report(5).board.score("knight").dealt == 321
}

test "a clock that goes back only after the opening is its last flaw" {
  var battle = battle_of([
    "1 HIT knight ogre 100 1000",
    "2 CAST bard knight doom",
    "50 HIT knight ogre 100 1000",
    "40 HIT knight ogre 100 1000",
    "60 END",
  ])
  expect battle.report(10).flaws == [:no_rule("doom"), :clock_went_back]
  expect battle.report(10).board.score("knight").dealt == 100
  expect battle.report(2).flaws == [:clock_went_back]

  (battle.log[5].tick, battle.log[6].tick) = (40, 50)
  expect battle.report(2).flaws.is_empty()
}

test "an event with an earlier tick than the first is in the opening" {
  var battle = song_battle()
  battle.log[0].tick = 8
  expect battle.report(1).flaws == [:clock_went_back]
  expect battle.report(1).board.score("knight").dealt == 250
}

test "an opening has a flaw if its battle lacks any event, even a later one" {
  var battle = song_battle()
  _ = battle.log.remove(each(0..8))
  expect battle.report(2).flaws.has(:missing_events)

  battle.log.clear()
  expect battle.report_lines(2) == ["flaw missing_events"]
}

test "until event 1 arrives, an opening counts from the lowest-numbered event that has" {
  var battle = battle_of(["5 JOIN priest party", "6 JOIN witch party", "7 END"])
  battle.log.remove_range(0, 3)
  expect battle.report(1).board.characters.keys() == ["priest"]
}

test "a disputed battle's opening is disputed" {
  expect Sample { ..song_battle(), is_disputed: true }.report(2).flaws == [:disputed]
}
