// Checks what REPORT and EXPLAIN say of battles with guards and weakenings.
import ./replies
import ./reports { Explanation }
import ./samples { Sample, battle_of, listed, reserves, usual_rules }

const ward = "CAST priest knight ward"
const hex = "CAST witch ogre hex"

fn hit(damage: Int, health: Int = 1_000) -> Text { "HIT ogre knight {damage} {health}" }

// Returns the lines that explain each hit.
fn Sample.explained(self) -> List<List<Text>> {
  expect @report().flaws.is_empty()
  @credits().map(credits => listed(replies.explanation(Explanation { flaws: [], credits })))
}

// Returns what each hit lists as prevented.
fn Sample.prevented(self) -> List<Text> {
  @explained().map(lines => lines.filter_map(line => line.strip_prefix("prevented ")).join(", "))
}

test "a guard earns what it prevented, and isn't a contribution" {
  battle = battle_of(reserves + [ward, hit(75)])
  expect battle.report_lines().has(
    "character priest contribution=0 own=0 support=0 dealt=0 friendly_fire=0 healed=0"
      + " wasted_healing=0 casts=1 never_helped=0 taken=0 self_defense=0 protection=25 rescues=0"
  )
  expect battle.report_lines()
    .has("effect priest ward credit=0 casts=1 never_helped=0 prevented=25")
  expect battle.board().score("knight").taken == 75
  expect battle.board().score("ogre").measure(:contribution) == 75
}

test "a hit is explained by its damage, and then by what was prevented" {
  events = reserves + [ward, hex, "CAST imp ogre rage", hit(120)]
  expect battle_of(events, usual_rules + ["rage boost 50%"]).explained() == [
    [
      "attacker credit=80",
      "effect imp rage credit=40",
      "prevented priest ward amount=45",
      "prevented witch hex amount=35",
    ],
  ]
  expect battle_of(reserves + [ward, "CAST bard ogre hex", hit(120)]).prevented()
    == ["bard hex amount=35, priest ward amount=45"]
}

test "a rescue earns the health that was left, and a finishing blow nothing" {
  battle = battle_of(reserves + [ward, hex, hit(120, 136), hit(120, 16), hit(80)])
  expect battle.prevented() == [
    "priest ward amount=9, witch hex amount=7",
    "priest ward amount=0, witch hex amount=0",
    "witch hex amount=20",
  ]
  (priest, witch) = (battle.board().score("priest"), battle.board().score("witch"))
  expect (priest.protection, priest.rescues, witch.protection, witch.rescues) == (9, 1, 27, 1)
  expect battle.board().score("knight").taken == 216
}

test "guards past the cap share by strength, and nobody rescues itself" {
  battle = battle_of(
    reserves + ["CAST priest knight wall", "CAST knight knight brace", hit(10), hit(10, 100)],
    ["wall guard 80%", "brace guard 40%"],
  )
  expect battle.prevented()[each(0, 1)] == "knight brace amount=30, priest wall amount=60"
  (priest, knight) = (battle.board().score("priest"), battle.board().score("knight"))
  expect (priest.protection, priest.rescues) == (120, 1)
  expect (knight.taken, knight.self_defense, knight.protection, knight.rescues) == (20, 60, 0, 0)
}

test "only the target's team earns, and only from an enemy's hit" {
  battle = battle_of(
    reserves + [
      ward,
      "CAST ogre ogre hex",
      hit(120),
      "HIT bard knight 75 1000",
      "JOIN priest foes",
      hit(120),
    ]
  )
  expect battle.prevented() == ["priest ward amount=45", "", ""]
  expect (battle.board().score("priest").protection, battle.board().score("knight").taken)
    == (45, 240)
  expect battle.report_lines().has("effect ogre hex credit=0 casts=1 never_helped=1 prevented=0")
}

test "in a group a guard competes only with guards, and is used up by the hits that it takes" {
  battle = battle_of(
    reserves + [
      ward,
      "CAST witch knight veil",
      "CAST bard knight song",
      "HIT knight ogre 100 1000",
      hit(0),
      hit(75),
    ],
    ["ward guard 25% group=g", "veil guard 50% hits=1 group=g", "song boost 100% group=g"],
  )
  expect battle.board().score("bard").support == 50
  expect battle.prevented() == ["", "witch veil amount=0", "priest ward amount=25"]
  expect battle.report_lines().has("effect witch veil credit=0 casts=1 never_helped=1 prevented=0")
}

test "a weakening is used up by the hits that its holder deals" {
  events = reserves + [hex, "HIT knight ogre 80 1000", hit(80), hit(80)]
  battle = battle_of(events, ["hex weaken 20% hits=1"])
  expect battle.prevented() == ["", "witch hex amount=20", ""]
}

test "a small guard under small hits earns what it prevented" {
  events = reserves + ["CAST priest knight charm"] + List.filled(240, hit(10))
  battle = battle_of(events, ["charm guard 4%"])
  expect battle.prevented()[..6] == [0, 1, 0, 1, 0, 1].map(amount => "priest charm amount={amount}")
  expect battle.board().score("priest").protection == 100
}

test "two small guards take turns, by name and not by which was cast first" {
  casts: List<Text> = ["CAST witch knight omen", "CAST priest knight charm"]
  battle =
    battle_of(reserves + casts + List.filled(240, hit(10)), ["omen guard 2%", "charm guard 2%"])
  expect battle.prevented()[..4] == [(0, 0), (0, 0), (1, 0), (0, 1)].map(
    ((charm, omen)) => "priest charm amount={charm}, witch omen amount={omen}"
  )
  expect (battle.board().score("priest").protection, battle.board().score("witch").protection)
    == (50, 50)
}

test "an earner gets one rescue for all its effects, even if they're rounded down to nothing" {
  battle = battle_of(
    reserves + [ward, "CAST priest ogre hex", "CAST bard knight charm", hit(120, 121)],
    usual_rules + ["charm guard 0.01%"],
  )
  (priest, bard) = (battle.board().score("priest"), battle.board().score("bard"))
  expect (priest.protection, priest.rescues) == (1, 1)
  expect (bard.protection, bard.rescues, bard.measure(:never_helped)) == (0, 1, 0)
}

// The strongest give the largest denominators, and totals near 30% the largest numerators.
test "the most guards and weakenings that the limits allow divide the largest rescue" {
  (percent, damage) = each(("90%", 10_000_000_001), ("0.07%", 500_000_000_001))
  var rules = List<Text>(), events = List<Text>()
  for i in 0..1_000 {
    effect = i.clamp(99, 700)
    settings = if i < 433 { "stacks=100" } else { "group=g" }
    rules += ["ward{effect} guard {percent} {settings}", "hex{effect} weaken {percent} {settings}"]
    events += [
      "JOIN monk{i} party",
      "CAST monk{i} knight ward{effect}",
      "CAST monk{i} ogre hex{effect}",
    ]
  }

  battle = battle_of(events + [hit(damage, 1_000_000_000_000)], rules)
  board = battle.board()
  expect battle.explained().size == 1
  expect board.characters.values().sum(score => score.protection) == 1_000_000_000_000 - damage
  expect board.characters.values().sum(score => score.rescues) == 1_000
}
