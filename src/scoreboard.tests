import ./credit { Influence, Stake }

fn half_again(caster: Name) -> Pool {
  song = Influence { effect: "song", stakes: [Stake { caster, casts: [1] }], hostile: 0 }
  Pool { kind: :boost, strength: 5_000, influences: [song] }
}

fn summary(credits: Credits) -> Text {
  shares = credits.earnings.flat_map(earning => earning.shares)
  "{credits.attacker} {shares.map(share => "{share.caster}={share.amount}").join(" ")}"
}

test "an ally's effect earns support, and the attacker's own effect doesn't" {
  var board = Scoreboard.new()
  hit = Hit { attacker: "ann", target: "ogre", damage: 200, health: 999 }
  _ = board.add_damage(hit, [half_again("ann"), half_again("bo")])
  expect board.score("ann") == Score { dealt: 200, own: 150 }
  expect board.score("bo") == Score { support: 50 }
  expect board.account(:damage, "ann", "song").earned == 50
}

test "overkill shrinks everyone's credit in proportion" {
  var board = Scoreboard.new()
  hit = Hit { attacker: "ann", target: "ogre", damage: 150, health: 30 }
  expect summary(board.add_damage(hit, [half_again("bo")])) == "20 bo=10"
}

test "the attacker keeps what an enemy's effect added" {
  var board = Scoreboard.new()
  hit = Hit { attacker: "ann", target: "ogre", damage: 200, health: 999 }
  curse = Influence { effect: "rage", stakes: [], hostile: 1 }
  rage = Pool { kind: :boost, strength: 5_000, influences: [curse] }
  expect summary(board.add_damage(hit, [half_again("bo"), rage])) == "150 bo=50"
}

test "equal effects take turns at the rounding point" (damages: List<u8>) {
  var board = Scoreboard.new()
  for damage in damages {
    hit = Hit { attacker: "ann", target: "ogre", damage, health: 999 }
    _ = board.add_damage(hit, [half_again("bo"), half_again("cy")])
    expect (board.score("bo").support - board.score("cy").support).abs() <= 1
  }
}

test "healing past full health is wasted" {
  var board = Scoreboard.new()
  board.add_heal(Heal { healer: "bo", target: "ann", amount: 80, lacking: 30 })
  board.add_heal(Heal { healer: "bo", target: "ann", amount: 5, lacking: 30 })
  expect board.score("bo") == Score { healed: 35, wasted_healing: 50 }
}
