// Checks what REPORT and EXPLAIN say of battles with guards and weakenings.
import ./battles { Battle }
import ./replay
import ./replies
import ./samples { book_of, credits_of, log_of }
import ./scoreboard { Scoreboard }

const ward = "CAST priest knight ward"
const hex = "CAST witch ogre hex"

// `explained` has the lines for each hit.
data Fought { board: Scoreboard, report: List<Text>, explained: List<List<Text>> }

// A knight, a priest, a witch and a bard face an ogre and an imp. The rules add to those for ward
// and hex, or replace them.
fn fight(rules: [Str], actions: [Text]) -> Fought {
  usual: List<Str> = ["ward guard 25%", "hex weaken 20%"]
  joins = ["knight party", "priest party", "witch party", "bard party", "imp foes"]
  lines = joins.map(join => "0 JOIN {join}") + actions.map(action => "0 {action}") + ["0 END"]
  (book, log) = (book_of(usual + rules), log_of(lines.map(line => line[..])))
  report = replay.report(Battle("cave", "v1"), book, log)
  expect report.flaws.is_empty()
  hits = log.filter_map(event => if event.action is :hit(_) {
    credits_of(book, log, event.number)
  } else {
    none
  })

  Fought {
    board: report.board,
    report: replies.report_lines(report),
    explained: hits.map(replies.credit_lines),
  }
}

fn hit(damage: Int, health: Int = 1_000) -> Text { "HIT ogre knight {damage} {health}" }

// Returns what each hit lists as prevented.
fn Fought.prevented(self) -> List<Text> {
  @explained.map(lines => lines.filter_map(line => line.strip_prefix("prevented ")).join(", "))
}

test "a guard earns what it prevented, and isn't a contribution" {
  fought = fight([], [ward, hit(75)])
  expect fought.report.has(
    "character priest contribution=0 own=0 support=0 dealt=0 friendly_fire=0 healed=0"
      + " wasted_healing=0 casts=1 never_helped=0 taken=0 self_defense=0 protection=25 rescues=0"
  )
  expect fought.report.has("effect priest ward credit=0 casts=1 never_helped=0 prevented=25")
  expect fought.board.score("knight").taken == 75
  expect fought.board.score("ogre").measure(:contribution) == 75
}

test "a hit is explained by its damage, and then by what was prevented" {
  expect fight(["rage boost 50%"], [ward, hex, "CAST imp ogre rage", hit(120)]).explained == [
    [
      "attacker credit=80",
      "effect imp rage credit=40",
      "prevented priest ward amount=45",
      "prevented witch hex amount=35",
    ],
  ]
  expect fight([], [ward, "CAST bard ogre hex", hit(120)]).prevented()
    == ["bard hex amount=35, priest ward amount=45"]
}

test "a rescue earns the health that was left, and a finishing blow nothing" {
  fought = fight([], [ward, hex, hit(120, 136), hit(120, 16), hit(80)])
  expect fought.prevented() == [
    "priest ward amount=9, witch hex amount=7",
    "priest ward amount=0, witch hex amount=0",
    "witch hex amount=20",
  ]
  (priest, witch) = (fought.board.score("priest"), fought.board.score("witch"))
  expect (priest.protection, priest.rescues, witch.protection, witch.rescues) == (9, 1, 27, 1)
  expect fought.board.score("knight").taken == 216
}

test "guards past the cap share by strength, and nobody rescues itself" {
  fought = fight(
    ["wall guard 80%", "brace guard 40%"],
    ["CAST priest knight wall", "CAST knight knight brace", hit(10), hit(10, 100)],
  )
  expect fought.prevented()[each(0, 1)] == "knight brace amount=30, priest wall amount=60"
  (priest, knight) = (fought.board.score("priest"), fought.board.score("knight"))
  expect (priest.protection, priest.rescues) == (120, 1)
  expect (knight.taken, knight.self_defense, knight.protection, knight.rescues) == (20, 60, 0, 0)
}

test "only the target's team earns, and only from an enemy's hit" {
  fought = fight(
    [],
    [ward, "CAST ogre ogre hex", hit(120), "HIT bard knight 75 1000", "JOIN priest foes", hit(120)],
  )
  expect fought.prevented() == ["priest ward amount=45", "", ""]
  expect (fought.board.score("priest").protection, fought.board.score("knight").taken) == (45, 240)
  expect fought.report.has("effect ogre hex credit=0 casts=1 never_helped=1 prevented=0")
}

test "in a group a guard competes only with guards, and is used up by the hits that it takes" {
  fought = fight(
    ["ward guard 25% group=g", "veil guard 50% hits=1 group=g", "song boost 100% group=g"],
    [
      ward,
      "CAST witch knight veil",
      "CAST bard knight song",
      "HIT knight ogre 100 1000",
      hit(0),
      hit(75),
    ],
  )
  expect fought.board.score("bard").support == 50
  expect fought.prevented() == ["", "witch veil amount=0", "priest ward amount=25"]
  expect fought.report.has("effect witch veil credit=0 casts=1 never_helped=1 prevented=0")
}

test "a weakening is used up by the hits that its holder deals" {
  fought = fight(["hex weaken 20% hits=1"], [hex, "HIT knight ogre 80 1000", hit(80), hit(80)])
  expect fought.prevented() == ["", "witch hex amount=20", ""]
}

test "a small guard under small hits earns what it prevented" {
  fought = fight(["charm guard 4%"], ["CAST priest knight charm"] + List.filled(240, hit(10)))
  expect fought.prevented()[..6] == [0, 1, 0, 1, 0, 1].map(amount => "priest charm amount={amount}")
  expect fought.board.score("priest").protection == 100
}

test "two small guards take turns, by name and not by which was cast first" {
  casts: List<Text> = ["CAST witch knight omen", "CAST priest knight charm"]
  fought = fight(["omen guard 2%", "charm guard 2%"], casts + List.filled(240, hit(10)))
  expect fought.prevented()[..4] == [(0, 0), (0, 0), (1, 0), (0, 1)].map(
    ((charm, omen)) => "priest charm amount={charm}, witch omen amount={omen}"
  )
  expect (fought.board.score("priest").protection, fought.board.score("witch").protection)
    == (50, 50)
}

test "an earner gets one rescue for all its effects, even if they're rounded down to nothing" {
  fought = fight(
    ["charm guard 0.01%"],
    [ward, "CAST priest ogre hex", "CAST bard knight charm", hit(120, 121)],
  )
  (priest, bard) = (fought.board.score("priest"), fought.board.score("bard"))
  expect (priest.protection, priest.rescues) == (1, 1)
  expect (bard.protection, bard.rescues, bard.measure(:never_helped)) == (0, 1, 0)
}

// The strongest give the largest denominators, and totals near 30% the largest numerators.
test "the most guards and weakenings that the limits allow divide the largest rescue" {
  (percent, damage) = each(("90%", 10_000_000_001), ("0.07%", 500_000_000_001))
  var rules = List<Text>(), actions = List<Text>()
  for i in 0..1_000 {
    effect = i.clamp(99, 700)
    settings = if i < 433 { "stacks=100" } else { "group=g" }
    rules += ["ward{effect} guard {percent} {settings}", "hex{effect} weaken {percent} {settings}"]
    actions += [
      "JOIN monk{i} party",
      "CAST monk{i} knight ward{effect}",
      "CAST monk{i} ogre hex{effect}",
    ]
  }

  board = fight(rules.map(line => line[..]), actions + [hit(damage, 1_000_000_000_000)]).board
  expect board.characters.values().sum(score => score.protection) == 1_000_000_000_000 - damage
  expect board.characters.values().sum(score => score.rescues) == 1_000
}
