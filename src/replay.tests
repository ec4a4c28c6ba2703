import ./effects { max_active_casts }
import ./samples { battle_of, reserves }
import ./scoreboard { Score }

test "a boost and an exposure earn their casters credit" {
  casts: List<Text> = ["1 CAST bard knight song", "CAST priest ogre crack"]
  board = battle_of(reserves + casts + ["2 HIT knight ogre 180 999"]).board()
  expect board.score("knight") == Score { dealt: 180, own: 100 }
  expect board.score("bard") == Score { support: 55, casts: 1, helpful_casts: 1 }
  expect board.score("priest") == Score { support: 25, casts: 1, helpful_casts: 1 }
}

// Three allies cast a song on the knight, and a monk casts an equal drum. Then the knight attacks.
fn shared_and_lone(damages: [Int], settings: Str = "") -> Scoreboard {
  var events = reserves + ["JOIN monk party", "1 CAST monk knight drum"]
  for ally in ["bard", "priest", "witch"] { events.push("CAST {ally} knight song") }
  for damage in damages { events.push("2 HIT knight ogre {damage} 1000000000000") }
  battle_of(events, ["song boost 20% {settings}", "drum boost 20% {settings}"]).board()
}

fn Scoreboard.credit(self, caster: Name, effect: Name) -> Int {
  @account(:damage, caster, effect).earned
}

fn song_credit(board: Scoreboard) -> Int {
  board.credit("bard", "song") + board.credit("priest", "song") + board.credit("witch", "song")
}

test "an effect with three casters earns as much as an equal one with a single caster" {
  plain = each(10, 10_000_000, 700_000_000_000)
  board = shared_and_lone([plain * 14 / 10])
  expect board.score("knight").own == plain
  expect song_credit(board) == plain / 5 and board.credit("monk", "drum") == plain / 5
}

test "effects that tie in a group earn the same, however many allies cast each" {
  board = shared_and_lone([7_200], "group=attack")
  expect board.score("knight").own == 6_000
  expect (song_credit(board), board.credit("monk", "drum")) == (600, 600)
}

test "a shared effect takes turns with an equal one at the rounding point" (damages: List<u32>) {
  board = shared_and_lone(damages.map(damage => Int(damage)))
  expect (song_credit(board) - board.credit("monk", "drum")).abs() <= 1
  expect (board.credit("bard", "song") - board.credit("witch", "song")).abs() <= 1
}

test "the strongest effects that the limits allow divide the largest hit" {
  rules = List.filled_by(10, i => "crack{i} expose 1000% stacks=100")
  var events = fill_knight("song")
  for i in 0..max_active_casts { events.push("CAST bard{i} ogre crack{i / 100}") }
  events.push("2 HIT knight ogre 1000000000000 1000000000000")
  board = battle_of(events, rules + ["song boost 1000% stacks=100"]).board()
  expect (board.score("knight").own - 1_000_000_000_000 / (1_001 * 10_001)) is 0 | 1
}

// A share's denominator grows with the strengths, the effects that tie, and its own effect's casts.
test "the finest shares that the limits allow divide the largest hits" {
  var rules = List<Text>(), events = List<Text>()
  for i in 0..max_active_casts {
    group = if i < 333 { "" } else { " group=attack" }
    rules += ["song{i} boost 1000%{group}", "crack{i} expose 1000%"]
    events += [
      "1 JOIN bard{i} party",
      "CAST bard{i} knight song{min(i, 666)}",
      "CAST bard ogre crack{i}",
    ]
  }

  events += List.filled(3, "2 HIT knight ogre 999999999999 1000000000000")
  own = battle_of(events, rules).board().score("knight").own
  expect (own - 3 * 999_999_999_999 / (3_341 * 10_001)) is 0 | 1
}

test "a cast never helps if it's gone before its holder hurts an enemy" {
  (before, hit) = each(
    ("2 HEAL priest knight 1 1", "11 HIT knight ogre 150 999"),  // It expired.
    ("2 REMOVE knight song", "3 HIT knight ogre 150 999"),       // It was dispelled.
    ("2 HIT ogre knight 70 70", "3 HIT knight ogre 150 999"),    // Its holder was knocked out.
    ("2 HIT ogre knight 5 70", "3 HIT priest ogre 150 999"),     // Only others attacked.
    ("2 HIT knight ogre 0 999", "3 HIT knight priest 150 999"),  // A miss, and friendly fire.
  )
  board = battle_of(reserves + ["1 CAST bard knight song", before, hit]).board()
  expect board.score("bard") == Score { casts: 1 }
}

test "an enemy earns nothing from a hit on its own team" {
  casts: List<Text> = ["1 CAST ogre knight song", "CAST ogre ogre crack"]
  board = battle_of(casts + ["2 HIT knight ogre 180 999"]).board()
  expect board.score("knight") == Score { dealt: 180, own: 180 }
  expect board.score("ogre") == Score { casts: 2, taken: 180 }
}

test "joining again changes a character's team from then on" {
  board =
    battle_of(["1 HIT knight bard 5 99", "2 JOIN knight foes", "3 HIT knight bard 7 94"]).board()
  expect board.score("knight") == Score { dealt: 7, own: 7, friendly_fire: 5 }
  expect board.score("bard") == Score { taken: 7 }
}

test "a character has taken just the health that it lost" {
  board = battle_of(["1 HIT ogre knight 30 50", "2 HIT ogre knight 30 20"]).board()
  expect board.score("knight") == Score { taken: 50 }
}

test "an effect that adds no damage isn't judged" {
  expect battle_of(["1 CAST bard ogre sleep"]).board().score("bard") == Score {}
}

test "casting a guard or a weakening takes nothing from a boost, even if the clock then goes back" {
  cast = "20 CAST priest knight {each("sleep", "ward", "hex")}"
  battle = battle_of(reserves + ["1 CAST bard knight song", cast, "2 HIT knight ogre 150 999"])
  expect battle.report().board.score("bard").support == 50
}

// ## The limit on active casts

// At tick 1, as many allies as the limit allows each cast this effect on the knight.
fn fill_knight(effect: Str) -> List<Text> {
  var events = List<Text>()
  for i in 0..max_active_casts {
    events += ["1 JOIN bard{i} party", "CAST bard{i} knight {effect}"]
  }

  events
}

test "a character holds 1,000 casts at once, and expired ones don't count" {
  tick = each(10, 11)
  battle = battle_of(fill_knight("song") + ["{tick} CAST bard knight song"])
  expected: List<Flaw> = if tick == 10 { [:too_many_casts("knight")] } else { [] }
  expect battle.report().flaws == expected
}

test "a hit's explanation warns of an earlier cast that didn't fit" {
  battle = battle_of(fill_knight("song") + ["CAST bard knight song", "2 HIT knight ogre 150 999"])
  explanation = battle.explain(battle.log.size - 1) else panic("the hit wasn't explained")
  expect explanation.flaws == [:too_many_casts("knight")]
}

test "a character with 1,000 casts can still have one replaced by its caster" {
  effect = each("song", "crack")
  battle = battle_of(fill_knight("song") + ["2 CAST bard7 knight {effect}"])
  expected: List<Flaw> = if effect == "song" { [] } else { [:too_many_casts("knight")] }
  expect battle.report().flaws == expected
}

test "guards and weakenings count as casts, and share the limit with boosts" {
  (held, added) = each(("song", "ward"), ("song", "hex"), ("ward", "song"), ("ward", "hex"))
  tick = each(10, 11)
  report = battle_of(fill_knight(held) + ["{tick} CAST bard knight {added}"]).report()
  expected: List<Flaw> = if tick == 10 { [:too_many_casts("knight")] } else { [] }
  expect report.flaws == expected
  expect report.board.score("bard").casts == if tick == 10 { 0 } else { 1 }
}
