const song = Modifier { kind: :boost, percent: 12, ticks: 10 }

fn after_casts(rule: Modifier, casts: [(Tick, Name)]) -> Effects {
  var effects = Effects.new()
  for i, (tick, caster) in casts { effects.cast(i + 1, tick, caster, "song", rule) }
  effects
}

// Deals a hit, and returns each caster's part in it as a percentage.
fn Effects.hit_at(edit self, now: Tick) -> Text {
  @expire(now)
  credits = credit.divide_hit(0, @pools(:boost, _ => true), 0, (_, _) => credit.Account {})

  @count_hit(:attacker)
  shares = credits.earnings.flat_map(earning => earning.shares)
  shares
    .map(each => "{each.caster}={each.strength.top / each.strength.bottom / 100}")
    .sorted()
    .join(" ")
}

test "a cast is active from its tick until just before it expires" {
  var effects = after_casts(song, [(5, "ann")])
  expect effects.hit_at(5) == "ann=12"
  expect effects.hit_at(14) == "ann=12"
  expect effects.hit_at(15) == ""
}

test "stacks add up to the limit, and past it their casters share" {
  rule = Modifier { ..song, stacks: 2 }
  var full = after_casts(rule, [(0, "ann"), (1, "bo")])
  expect full.hit_at(3) == "ann=12 bo=12"

  var over = after_casts(rule, [(0, "ann"), (1, "bo"), (2, "cy")])
  expect over.hit_at(3) == "ann=8 bo=8 cy=8"
}

test "casting again and again earns no larger share" {
  var effects = after_casts(song, [(0, "ann"), (1, "bo"), (2, "bo"), (3, "bo")])
  expect effects.hit_at(4) == "ann=6 bo=6"
}

test "a recast refreshes the timer, keeps it, or has its own" {
  (recast, at_12) =
    each((rulebook.Recast.refresh, "ann=12 bo=12"), (:keep, ""), (:separate, "bo=12"))
  var effects = after_casts(Modifier { ..song, stacks: 2, recast }, [(0, "ann"), (5, "bo")])
  expect effects.hit_at(9) == "ann=12 bo=12"
  expect effects.hit_at(12) == at_12
  expect effects.hit_at(15) == ""
}

test "a refresh doesn't revive an expired cast, or renew one that was pushed past the limit" {
  var expired = after_casts(Modifier { ..song, stacks: 2 }, [(0, "ann"), (10, "bo")])
  expect expired.hit_at(10) == "bo=12"

  var pushed = after_casts(song, [(0, "ann"), (5, "bo")])
  expect pushed.hit_at(9) == "ann=6 bo=6"
  expect pushed.hit_at(10) == "bo=12"
}

test "a refresh treats casts of the same tick alike" {
  var effects = after_casts(Modifier { ..song, stacks: 2 }, [(0, "ann"), (0, "bo"), (5, "cy")])
  expect effects.hit_at(12) == "ann=8 bo=8 cy=8"
}

test "a boost is used up by the hits that its holder deals, and not those that it takes" {
  var effects = after_casts(Modifier { ..song, hits: 2 }, [(0, "ann")])
  expect effects.pools(:expose, _ => true).is_empty()
  effects.count_hit(:target)
  expect effects.hit_at(1) == "ann=12"
  expect effects.hit_at(1) == "ann=12"
  expect effects.hit_at(1) == ""
}

test "in a group the strongest effect counts, equals share, and a weaker one waits" {
  weak = Modifier { ..song, group: "attack" }
  strong = Modifier { ..weak, percent: 30 }
  var effects = after_casts(weak, [(0, "ann")])
  effects.cast(2, 0, "bo", "roar", strong)
  expect effects.hit_at(1) == "bo=30"

  effects.cast(3, 1, "cy", "drum", strong)
  expect effects.hit_at(1) == "bo=15 cy=15"

  effects.remove("roar")
  effects.remove("drum")
  expect effects.hit_at(1) == "ann=12"
}
