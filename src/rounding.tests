// Checks that rounding evens out over a battle.
import random
import ./credit { Influence, Pool, Stake }
import ./events { Hit }
import ./names { Name }
import ./rulebook { Kind }
import ./samples { Sample, battle_of, reserves }
import ./scoreboard { Scoreboard }

fn hits(damages: [Int], attacker: Str = "knight") -> List<Text> {
  damages.map(damage => "HIT {attacker} ogre {damage} 1000000")
}

fn times(count: Size, actions: [Text]) -> List<Text> {
  List.filled_by(count * actions.size, i => actions[i % actions.size])
}

// Returns what the bard earns from each hit, as it's explained.
fn Sample.bards_credits(self) -> List<Int> {
  @credits().map(credits => {
    shares = credits.earnings.flat_map(earning => earning.shares)
    shares.filter(share => share.caster == "bard").sum(share => share.amount)
  })
}

test "a small boost on small hits earns what it added" {
  events = ["CAST bard knight tune"] + times(200, hits([10, 10, 11, 10, 11]))
  board = battle_of(events, ["tune boost 4%"]).board()
  expect board.score("bard").support == 400
  expect (board.score("knight").own, board.score("knight").dealt) == (10_000, 10_400)
}

test "an exposure under small hits earns no more than it added" {
  board = battle_of(["CAST bard ogre crack"] + times(110, hits([6])), ["crack expose 10%"]).board()
  expect (board.score("bard").support, board.score("knight").own) == (60, 600)
}

test "equal boosts end level when one changes caster halfway" {
  half = times(1_000, hits([162]))
  first = ["CAST bard knight song", "CAST priest knight drum"] + half
  second = ["REMOVE knight song", "CAST witch knight song"] + half
  board = battle_of(reserves + first + second, ["song boost 50%", "drum boost 50%"]).board()
  expect (board.score("bard").support, board.score("witch").support) == (40_500, 40_500)
  expect board.score("priest").support == 81_000
}

test "each attacker is owed its own plain part" {
  turns = times(100, hits([1], "knight") + hits([1], "priest"))
  events = reserves + ["CAST bard knight song", "CAST witch priest song"] + turns
  board = battle_of(events, ["song boost 100%"]).board()
  expect board.score(each("knight", "bard", "priest", "witch")).measure(:contribution) == 50
}

test "the casters of one effect each get their part of it" {
  casts: List<Text> = ["CAST bard knight tune", "CAST priest knight tune", "CAST witch knight tune"]
  board = battle_of(reserves + casts + times(780, hits([10])), ["tune boost 4%"]).board()
  expect board.score(each("bard", "priest", "witch")).support == 100
}

test "a recast takes up where the last cast left off" {
  board =
    battle_of(times(260, ["CAST bard knight tune"] + hits([10])), ["tune boost 4% hits=1"]).board()
  bard = board.score("bard")
  expect (bard.support, bard.casts, bard.measure(:never_helped)) == (100, 260, 0)
}

test "a whole share is given as it is, and what's owed waits for a spare point" {
  battle = battle_of(["CAST bard knight tune"] + hits([10, 26, 0, 10]), ["tune boost 4%"])
  expect battle.bards_credits() == [0, 1, 0, 1]
}

test "a spare point goes by what each caster is owed, and not by their effect's total" {
  casts: List<Text> = ["CAST bard knight song", "CAST priest knight song", "CAST witch knight song"]
  expect battle_of(reserves + casts + hits([1, 1]), ["song boost 150%"]).bards_credits() == [0, 1]
}

// ## Ties

test "the attacker loses a tie, even one between fractions that aren't kept exactly" {
  battle = battle_of(["CAST bard knight song"] + times(12, hits([1])), ["song boost 20%"])
  expect battle.bards_credits() == [0, 0, 1, 0, 0, 0, 0, 0, 1, 0, 0, 0]
}

test "a tie goes to the effect or the caster that has earned least, and then by name" {
  rules: List<Text> = ["song boost 100% stacks=2", "drum boost 100%"]
  rival = each("CAST priest knight drum", "CAST priest knight song")
  level = reserves + [rival, "CAST bard knight song"] + hits([1])
  expect battle_of(level, rules).bards_credits() == [1]

  ahead = reserves + ["CAST bard knight song"] + hits([2]) + [rival] + hits([1])
  expect battle_of(ahead, rules).bards_credits() == [1, 0]
}

// ## Drawn battles

type Stacks = Int where 0 <= it <= 2

// How many stacks of an effect each of three allies holds, and how many enemies do.
data Holding { allies: [Stacks; 3], enemies: Stacks }

// A hit under effects of 25%. Each list is a pool of effects that tie.
data Blow { attacker: Name, damage: u8, pools: List<List<Influence>> }

// Returns no effect if nobody holds it.
fn held(effect: Name, holding: Holding) -> List<Influence> {
  var stakes = List<Stake>()
  for i, stacks in holding.allies {
    if stacks > 0 {
      stakes.push(Stake { caster: "bard{i}", casts: List.filled(stacks, 1) })
    }
  }

  if stakes.is_empty() and holding.enemies == 0 { return [] }
  [Influence { effect, stakes, hostile: holding.enemies }]
}

// A scoreboard for effects of one kind, and the exact total of each caster's each effect.
data Tally {
  kind: Kind,
  board: Scoreboard = Scoreboard.new(),
  exact: Map<(Name, Name), F64> = Map(),
}

fn Tally.after(take self, blow: Blow) -> Tally {
  present = blow.pools.filter(tied => not tied.is_empty())
  hit = Hit { attacker: blow.attacker, target: "ogre", damage: blow.damage, health: 9_999 }
  pools = present.map(influences => Pool { kind: @kind, strength: 2_500, influences })
  if @kind.is_reduction() {
    _ = @board.add_prevention(hit, pools)
  } else {
    _ = @board.add_damage(hit, pools)
  }

  quarters = if @kind.is_reduction() { 4 - pools.size } else { 4 + pools.size }
  for tied in present {
    for influence in tied {
      casts = influence.stakes.sum(stake => stake.casts.size) + influence.hostile
      for stake in influence.stakes {
        @exact.get_or_insert((stake.caster, influence.effect), 0.0) += F64(
          hit.damage * stake.casts.size
        ) / F64(quarters * tied.size * casts)
      }
    }
  }

  self
}

fn Tally.earned(self, caster: Name, effect: Name) -> Int {
  score = @board.effects[(caster, effect)]
  if @kind.is_reduction() { score.prevention.earned } else { score.damage.earned }
}

fn Tally.errors(self) -> List<F64> {
  @exact.map(((caster, effect), exact) => (exact - F64(@earned(caster, effect))).abs())
}

fn random_blow(edit rng: random.Rng) -> Blow {
  var pools = List.filled(3, List<Influence>())
  for i in 0..3 {
    if rng.below(2) == 0 { continue }
    allies: [Stacks; 3] = [rng.below(3), rng.below(3), rng.below(3)]
    pools[rng.below(3)].append(held("song{i}", Holding { allies, enemies: rng.below(4) / 3 }))
  }

  Blow { attacker: "knight{rng.below(2)}", damage: u8(rng.below(256)), pools }
}

// Hits that are merely random hide a drift, since their errors cancel.
test "no credit drifts from its exact total, even if each hit is picked to make it" {
  set_time_limit(120s)
  var rng = random.new(each(0..3)), tally = Tally { kind: each(Kind.boost, :guard) }
  for _ in 0..1_000 {
    choices = List.filled_by(20, _ => tally.after(random_blow(edit rng)))
    tally = choices.max_by(choice => choice.errors().map(error => error * error).sum())
      else panic("there are 20")
    expect tally.errors().all(error => error < 4.0)
  }
}

// `partners` picks the effect that each of the equal two ties with, if they're in groups.
data Round {
  is_archer: Bool,
  damage: u8,
  other: Holding,
  partners: (Bool, Bool)?,
  is_swapped: Bool,
}

test "two equal effects stay within a point, whatever comes and goes" (
  kind: Kind,
  rounds: [Round; 30],
) {
  (first, second) =
    (Holding { allies: [1, 0, 0], enemies: 0 }, Holding { allies: [0, 1, 0], enemies: 0 })
  var tally = Tally { kind }
  for round in rounds {
    var pools: List<List<Influence>> = [
      held("song", first),
      held("drum", second),
      held("roar", round.other),
    ]
    if round.partners is some((a, b)) {
      pools[0].append(held("harp-{a}", second))
      pools[1].append(held("horn-{b}", first))
    }

    if round.is_swapped { pools.reverse() }
    attacker: Name = if round.is_archer { "archer" } else { "knight" }
    tally = tally.after(Blow { attacker, damage: round.damage, pools })
    expect (tally.earned("bard0", "song") - tally.earned("bard1", "drum")).abs() <= 1
  }
}
