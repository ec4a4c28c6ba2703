// Checks what REPORT says of a battle's opening.
import ./battles { Battle }
import ./events { Event }
import ./replay { Flaw, Report }
import ./replies
import ./rulebook { Span }
import ./samples { book_of, events_of }
import ./scoreboard { Score }

// A knight and a bard face an ogre at tick 0, and then these happen.
fn battle_of(lines: [Str]) -> List<Event> {
  joins: List<Str> = ["0 JOIN knight party", "0 JOIN bard party", "0 JOIN ogre foes"]
  events_of(joins + lines)
}

fn song_battle() -> List<Event> {
  battle_of([
    "1 HIT knight ogre 100 1000",
    "2 CAST bard knight song",
    "3 HIT knight ogre 150 1000",
    "9 HIT knight ogre 300 1000",
    "9 END",
  ])
}

fn opening(log: [Event], first: Span?, battle: Battle = Battle("cave", "v1")) -> Report {
  replay.report(battle, book_of(["song boost 50%", "tune boost 25%", "ward guard 25%"]), log, first)
}

fn reply(log: [Event], first: Span?) -> List<Text> { replies.report_lines(opening(log, first)) }

test "a cast that helps only after the opening never helped in it" {
  log = song_battle()
  expect opening(log, 3).board.score("knight").dealt == 100
  expect reply(log, 3).has("effect bard song credit=0 casts=1 never_helped=1 prevented=0")

  expect opening(log, 4).board.score("knight") == Score { own: 200, dealt: 250 }
  expect reply(log, 4).has("effect bard song credit=50 casts=1 never_helped=0 prevented=0")
  expect opening(log, each(3, 4)).flaws.is_empty()
}

test "an opening with only JOINs lists its characters with all zeros" {
  expect reply(song_battle(), 1).size == 3
  expect opening(song_battle(), 1).board.characters.values() == List.filled(3, Score {})
}

test "a battle that's over sooner is taken in full" {
  expect reply(song_battle(), each(10, 1_000_000_000_000_000)) == reply(song_battle(), none)
}

test "an opening that takes in a flawed battle has all its flaws, in the same order" {
  log = battle_of(["5 CAST ogre knight doom", "3 HIT imp knight 5 100"])
  expect opening(log, 6).flaws.size == 4
  expect reply(log, 6) == reply(log, none)
}

test "an opening counts from the tick of the battle's first event" {
  start = each(500, 999_999_999_999_991)
  late = song_battle().map(event => Event { ..event, tick: start + event.tick })
  first = each(1, 3, 4, 10, 1_000_000_000_000_000)
  expect reply(late, first) == reply(song_battle(), first)
}

test "an opening has its heals and rescues, but not a character who joins later" {
  log = battle_of([
    "0 CAST bard knight ward",
    "1 HIT ogre knight 75 90",
    "2 HEAL bard knight 100 85",
    "5 JOIN imp foes",
    "5 HIT imp knight 30 100",
    "6 END",
  ])
  board = opening(log, 5).board
  bard = board.score("bard")
  expect (bard.healed, bard.wasted_healing, bard.protection, bard.rescues) == (85, 15, 15, 1)
  expect board.score("knight").taken == 75
  expect not reply(log, 5).any(line => line.contains(" imp "))
}

test "an opening's small hits are rounded as they are in the whole battle" {
  var lines: List<Text> = ["0 CAST bard knight tune"]
  for tick in 1..=10 { lines.push("{tick} HIT knight ogre 2 1000") }
  lines.push("11 END")

  (first, support) = each((2, 0), (3, 1), (4, 1), (6, 2), (12, 4))
  log = battle_of(lines.map(line => line[..]))
  expect opening(log, first).board.score("bard").support == support
}

test "an event that can't be played spoils only the openings that it's in" {
  (line, flaw) = each(
    ("7 CAST ogre knight doom", Flaw.no_rule("doom")),
    ("7 HIT imp knight 5 100", :not_joined("imp")),
  )
  log = battle_of(["1 HIT knight ogre 40 1000", line, "8 END"])
  expect opening(log, each(4, 7)).flaws.is_empty()
  expect opening(log, 8).flaws == [flaw]
}

test "an opening doesn't resume when the clock goes back into it" {
  log = battle_of([
    "1 HIT knight ogre 1 1000",
    "4 HIT knight ogre 20 1000",
    "2 HIT knight ogre 300 1000",
    "5 END",
  ])
  expect opening(log, each(4, 5)).flaws == [:clock_went_back]
  expect opening(log, 4).board.score("knight").dealt == 1
  expect opening(log, 5).board.score("knight").dealt == 321
}

test "a clock that goes back only after the opening is its last flaw" {
  var log = battle_of([
    "1 HIT knight ogre 100 1000",
    "2 CAST bard knight doom",
    "50 HIT knight ogre 100 1000",
    "40 HIT knight ogre 100 1000",
    "60 END",
  ])
  expect opening(log, 10).flaws == [:no_rule("doom"), :clock_went_back]
  expect opening(log, 10).board.score("knight").dealt == 100
  expect opening(log, 2).flaws == [:clock_went_back]

  (log[5].tick, log[6].tick) = (40, 50)
  expect opening(log, 2).flaws.is_empty()
}

test "an event with an earlier tick than the first is in the opening" {
  var log = song_battle()
  log[0].tick = 8
  expect opening(log, 1).flaws == [:clock_went_back]
  expect opening(log, 1).board.score("knight").dealt == 250
}

test "an opening has a flaw if its battle lacks any event, even a later one" {
  var log = song_battle()
  _ = log.remove(each(0..8))
  expect opening(log, 2).flaws.has(:missing_events)
  expect reply([], 2) == ["flaw missing_events"]
}

test "until event 1 arrives, an opening counts from the lowest-numbered event that has" {
  log = events_of(["0 JOIN ogre foes", "5 JOIN knight party", "6 JOIN bard party", "7 END"])
  expect opening(log[1..], 1).board.characters.keys() == ["knight"]
}

test "a disputed battle's opening is disputed" {
  var battle = Battle("cave", "v1")
  battle.dispute()
  expect opening(song_battle(), 2, battle).flaws == [:disputed]
}
