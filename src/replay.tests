import ./samples { book_of, log_of, report_on }
import ./scoreboard { Score }

fn board_after(lines: [Str]) -> Scoreboard { report_on(log_of(lines)).board }

test "a boost and an exposure earn their casters credit" {
  board = board_after(["1 CAST bo ann song", "1 CAST cy ogre crack", "2 HIT ann ogre 180 999"])
  expect board.score("ann") == Score { dealt: 180, own: 100 }
  expect board.score("bo") == Score { support: 55, casts: 1, helpful_casts: 1 }
  expect board.score("cy") == Score { support: 25, casts: 1, helpful_casts: 1 }
}

// Three allies cast a song on Ann, and Eve casts a drum of the same strength. Then Ann attacks.
fn shared_and_lone(damages: [Int], settings: Str = "") -> Scoreboard {
  var lines: List<Text> = ["0 JOIN dee party", "0 JOIN eve party", "1 CAST eve ann drum"]
  for bard in ["bo", "cy", "dee"] { lines.push("1 CAST {bard} ann song") }
  for damage in damages { lines.push("2 HIT ann ogre {damage} 1000000000000") }
  book = book_of(["song boost 20% {settings}", "drum boost 20% {settings}"])
  report(Battle("cave", "v1"), book, log_of(lines.map(line => line[..]))).board
}

fn song_credit(board: Scoreboard) -> Int {
  board.credit("bo", "song") + board.credit("cy", "song") + board.credit("dee", "song")
}

test "an effect with three casters earns as much as an equal one with a single caster" {
  plain = each(10, 10_000_000, 700_000_000_000)
  board = shared_and_lone([plain * 14 / 10])
  expect board.score("ann").own == plain
  expect song_credit(board) == plain / 5 and board.credit("eve", "drum") == plain / 5
}

test "effects that tie in a group earn the same, however many allies cast each" {
  board = shared_and_lone([7_200], "group=attack")
  expect board.score("ann").own == 6_000
  expect (song_credit(board), board.credit("eve", "drum")) == (600, 600)
}

test "a shared effect takes turns with an equal one at the rounding point" (damages: List<u32>) {
  board = shared_and_lone(damages.map(damage => Int(damage)))
  expect (song_credit(board) - board.credit("eve", "drum")).abs() <= 1
  expect (board.credit("bo", "song") - board.credit("dee", "song")).abs() <= 1
}

test "the strongest effects that the limits allow divide the largest hit" {
  var lines = List<Text>()
  for i in 0..max_active_casts {
    lines += [
      "1 JOIN bard{i} party",
      "1 CAST bard{i} ann song",
      "1 CAST bard{i} ogre crack{i / 100}",
    ]
  }

  lines.push("2 HIT ann ogre 1000000000000 1000000000000")
  cracks = List.filled_by(10, i => "crack{i} expose 1000% stacks=100")
  book = book_of(cracks.map(line => line[..]) + ["song boost 1000% stacks=100"])
  board = report(Battle("cave", "v1"), book, log_of(lines.map(line => line[..]))).board
  expect (board.score("ann").own - 1_000_000_000_000 / (1_001 * 10_001)) is 0 | 1
}

// A share's denominator grows with the strengths, the effects that tie, and its own effect's casts.
test "the finest shares that the limits allow divide the largest hits" {
  var rules = List<Text>(), lines = List<Text>()
  for i in 0..max_active_casts {
    group = if i < 333 { "" } else { " group=attack" }
    rules += ["song{i} boost 1000%{group}", "crack{i} expose 1000%"]
    lines += [
      "1 JOIN bard{i} party",
      "1 CAST bard{i} ann song{min(i, 666)}",
      "1 CAST bo ogre crack{i}",
    ]
  }

  lines += List.filled(3, "2 HIT ann ogre 999999999999 1000000000000")
  book = book_of(rules.map(line => line[..]))
  board = report(Battle("cave", "v1"), book, log_of(lines.map(line => line[..]))).board
  expect (board.score("ann").own - 3 * 999_999_999_999 / (3_341 * 10_001)) is 0 | 1
}

test "a cast never helps if it's gone before its holder hurts an enemy" {
  (before, hit) = each(
    ("2 HEAL cy ann 1 1", "11 HIT ann ogre 150 999"),    // It expired.
    ("2 REMOVE ann song", "3 HIT ann ogre 150 999"),     // It was dispelled.
    ("2 HIT ogre ann 70 70", "3 HIT ann ogre 150 999"),  // Its holder was knocked out.
    ("2 HIT ogre ann 5 70", "3 HIT cy ogre 150 999"),    // Only others attacked.
    ("2 HIT ann ogre 0 999", "3 HIT ann cy 150 999"),    // A miss, and friendly fire.
  )
  expect board_after(["1 CAST bo ann song", before, hit]).score("bo") == Score { casts: 1 }
}

test "an enemy earns nothing from a hit on its own team" {
  board = board_after(["1 CAST ogre ann song", "1 CAST ogre ogre crack", "2 HIT ann ogre 180 999"])
  expect board.score("ann") == Score { dealt: 180, own: 180 }
  expect board.score("ogre") == Score { casts: 2, taken: 180 }
}

test "joining again changes a character's team from then on" {
  board = board_after(["1 HIT ann bo 5 99", "2 JOIN ann foes", "3 HIT ann bo 7 94"])
  expect board.score("ann") == Score { dealt: 7, own: 7, friendly_fire: 5 }
  expect board.score("bo") == Score { taken: 7 }
}

test "a character has taken just the health that it lost" {
  board = board_after(["1 HIT ogre ann 30 50", "2 HIT ogre ann 30 20"])
  expect board.score("ann") == Score { taken: 50 }
}

test "an effect that adds no damage isn't judged" {
  expect board_after(["1 CAST bo ogre sleep"]).score("bo") == Score {}
}

test "a battle that lacks any one event has a flaw" {
  var log = log_of(["1 CAST bo ann song", "2 HIT ann ogre 150 999", "3 END"])
  expect report_on(log).flaws.is_empty()
  _ = log.remove(each(0..7))
  expect report_on(log).flaws.has(:missing_events)
}

test "an event that makes no sense is a flaw" {
  (line, flaw) = each(
    ("5 CAST bo ann dance", Flaw.no_rule("dance")),
    ("5 REMOVE ann dance", :no_rule("dance")),
    ("5 HIT dee ogre 1 1", :not_joined("dee")),
    ("5 HEAL bo dee 1 1", :not_joined("dee")),
    ("9 HIT ann ogre 1 1", :clock_went_back),
  )
  expect report_on(log_of([line, line, "5 END"])).flaws == [flaw]
}

test "a character holds 1,000 casts at once, and expired ones don't count" {
  var lines = List<Text>()
  for i in 0..max_active_casts { lines += ["1 JOIN bard{i} party", "1 CAST bard{i} ann song"] }

  tick = each(10, 11)
  lines += ["{tick} CAST bo ann song", "20 END"]
  expected: List<Flaw> = if tick == 10 { [:too_many_casts("ann")] } else { [] }
  expect report_on(log_of(lines.map(line => line[..]))).flaws == expected
}

test "a hit's explanation warns of an earlier cast that didn't fit" {
  var lines = List<Text>()
  for i in 0..=max_active_casts { lines += ["1 JOIN bard{i} party", "1 CAST bard{i} ann song"] }
  lines.push("2 HIT ann ogre 150 999")

  log = log_of(lines.map(line => line[..]))
  explanation = explain(Battle("cave", "v1"), samples.usual_book(), log, log.size)
    else panic("the hit wasn't explained")
  expect explanation.flaws == [:too_many_casts("ann")]
}

test "a character with 1,000 casts can still have one replaced by its caster" {
  var lines = List<Text>()
  for i in 0..max_active_casts { lines += ["1 JOIN bard{i} party", "1 CAST bard{i} ann song"] }

  effect = each("song", "crack")
  lines += ["2 CAST bard7 ann {effect}", "3 END"]
  expected: List<Flaw> = if effect == "song" { [] } else { [:too_many_casts("ann")] }
  expect report_on(log_of(lines.map(line => line[..]))).flaws == expected
}

test "guards and weakenings count as casts, and share the limit with boosts" {
  (held, added) = each(("song", "ward"), ("song", "hex"), ("ward", "song"), ("ward", "hex"))
  var lines = List<Text>()
  for i in 0..max_active_casts {
    lines += ["1 JOIN bard{i} party", "1 CAST bard{i} ann {held}"]
  }

  tick = each(10, 11)
  lines += ["{tick} CAST bo ann {added}", "20 END"]
  Report { flaws, board } = report_on(log_of(lines.map(line => line[..])))
  expected: List<Flaw> = if tick == 10 { [:too_many_casts("ann")] } else { [] }
  expect flaws == expected
  expect board.score("bo").casts == if tick == 10 { 0 } else { 1 }
}

test "casting a guard or a weakening takes nothing from a boost, even if the clock then goes back" {
  cast = "20 CAST cy ann {each("sleep", "ward", "hex")}"
  expect board_after(["1 CAST bo ann song", cast, "2 HIT ann ogre 150 999"]).score("bo").support
    == 50
}
