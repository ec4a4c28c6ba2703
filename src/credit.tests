fn influence(side: Side, percent: Int) -> Influence {
  Influence { caster: "bard", effect: "song", side, strength: percent * 10_000 }
}

expect divide_hit(100, []) == Division { attacker: 100, earned: [] }

test "boosts add up" {
  division = divide_hit(150, [influence(:boost, 20), influence(:boost, 30)])
  expect division == Division { attacker: 100, earned: [20, 30] }
}

test "a boost and an exposure halve the damage that needed them both" {
  division = divide_hit(180, [influence(:boost, 50), influence(:expose, 20)])
  expect division == Division { attacker: 100, earned: [55, 25] }
}

// The damage of a hit whose plain damage is 240,000.
fn damage_with(active: [(Side, u8)]) -> Int {
  var boosted = 100, exposed = 100
  for (side, percent) in active {
    if side is :boost { boosted += percent } else { exposed += percent }
  }

  24 * boosted * exposed
}

test "an effect earns what it adds, averaged over every order of casting" (
  effects: [(Side, u8); 4],
) {
  var added = List.filled(4, 0)
  for code in 0..256 {
    order = [code % 4, code / 4 % 4, code / 16 % 4, code / 64]
    if Set.of(order).size < 4 { continue }
    var active = List<(Side, u8)>()
    for i in order {
      without = damage_with(active)
      active.push(effects[i])
      added[i] += damage_with(active) - without
    }
  }

  influences = effects.map(((side, percent)) => influence(side, percent))
  expect divide_hit(damage_with(effects), influences)
    == Division { attacker: 240_000, earned: added.map(sum => sum / 24) }
}
