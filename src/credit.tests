// One effect, which each of `casters` has cast once.
fn pool(kind: Kind, percent: Int, casters: [Name]) -> Pool {
  stakes = casters.map(caster => Stake { caster, casts: [1] })
  Pool {
    kind,
    strength: percent * 100,
    influences: [Influence { effect: "song", stakes, hostile: 0 }],
  }
}

// Returns the attacker's credit, and what each effect's casters earned.
fn divided(removed: Health, pools: [Pool]) -> (Int, List<List<Int>>) {
  credits = divide_hit(removed, pools, 0, (_, _) => Account {})
  (credits.attacker, credits.earnings.map(earning => earning.shares.map(share => share.amount)))
}

expect divided(100, []) == (100, [])

test "boosts add up" {
  expect divided(150, [pool(:boost, 20, ["bo"]), pool(:boost, 30, ["bo"])]) == (100, [[20], [30]])
}

test "a boost and an exposure halve the damage that needed them both" {
  expect divided(180, [pool(:boost, 50, ["bo"]), pool(:expose, 20, ["bo"])]) == (100, [[55], [25]])
}

test "an effect's casters don't each take a rounding point from an equal effect" {
  pools = [pool(:boost, 100, ["bo", "cy", "dee"]), pool(:boost, 100, ["eve"])]
  expect divided(6, pools) == (2, [[1, 1, 0], [2]])
}

type Adding = Kind where it is :boost | :expose

// The damage of a hit whose plain damage is 240,000.
fn damage_with(active: [(Adding, u8)]) -> Int {
  var boosted = 100, exposed = 100
  for (kind, percent) in active {
    if kind is :boost { boosted += percent } else { exposed += percent }
  }

  24 * boosted * exposed
}

test "an effect earns what it adds, averaged over every order of casting" (
  effects: [(Adding, u8); 4],
) {
  var added = List.filled(4, 0)
  for code in 0..256 {
    order = [code % 4, code / 4 % 4, code / 16 % 4, code / 64]
    if Set.of(order).size < 4 { continue }
    var active = List<(Adding, u8)>()
    for i in order {
      without = damage_with(active)
      active.push(effects[i])
      added[i] += damage_with(active) - without
    }
  }

  // An effect of 0% can't be written, and would add nothing.
  pools =
    effects.filter(effect => effect.1 > 0).map(((kind, percent)) => pool(kind, percent, ["bo"]))
  earned = added.filter(sum => sum > 0).map(sum => List.filled(1, sum / 24))
  expect divided(damage_with(effects), pools) == (240_000, earned)
}

// ## What was prevented

fn prevention(damage: Health, health: Health, pools: [Pool]) -> Prevention {
  hit = Hit { attacker: "ogre", target: "ann", damage, health }
  divide_prevented(hit, pools, (_, _) => Account {})
}

// Returns what each effect's casters earned.
fn prevented_by(damage: Health, health: Health, pools: [Pool]) -> List<List<Int>> {
  prevention(damage, health, pools).earnings
    .map(earning => earning.shares.map(share => share.amount))
}

test "a guard and a weakening divide the further health that the full damage would have removed" {
  pools = [pool(:guard, 25, ["bo"]), pool(:weaken, 20, ["cy"])]
  expect prevented_by(120, 1_000, pools) == [[45], [35]]
  expect prevented_by(120, 136, pools) == [[9], [7]]
  expect prevented_by(120, each(120, 16, 0), pools) == [[0], [0]]
}

test "past the cap, a kind counts as 90%, and its effects share by strength" {
  pools = [pool(:guard, 80, ["bo", "cy"]), pool(:guard, 40, ["bo"]), pool(:weaken, 50, ["bo"])]
  expect prevented_by(20, 1_000, pools) == [[90, 90], [90], [110]]
}

test "a rescue takes a target that survives, and exact full damage of all its health" {
  (damage, health, is_rescue) = each(
    (75, 100, true),
    (75, 101, false),
    (74, 99, false),
    (75, 76, true),
    (75, 75, false),
    (0, 0, false),
  )
  expect prevention(damage, health, [pool(:guard, 25, ["bo"])]).is_rescue == is_rescue
}
