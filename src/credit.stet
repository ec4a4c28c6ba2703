// Divides the health that one hit removed.
//
// With boosts that total B and exposures that total E, a hit deals (1 + B)(1 + E) times its plain
// damage. The attacker earns the 1. A boost b earns b, and half of the bE that needed both it and
// the exposures. An exposure earns likewise. That's each one's Shapley value: what it adds,
// averaged over every order in which the effects could have been cast.
import ./amounts { Health, Weight }
import ./names { Name }
import ./rulebook { Side }

pub const plain_damage = 1_000_000

// Extra damage, in millionths of the plain damage. The limit is 100 stacks of 1000%.
pub type Strength = Int where 0 <= it <= 1_000 * plain_damage

// One caster's part in one effect, at the moment of a hit.
pub data Influence { caster: Name, effect: Name, side: Side, strength: Strength }

// `earned` has an amount for each influence.
pub data Division { attacker: Int, earned: List<Int> }

// Of two influences that tie for a rounding point, the earlier in the list gets it.
pub fn divide_hit(removed: Health, influences: [Influence]) -> Division {
  claim result.earned.size == influences.size

  // The credits add up exactly to the health removed, and none is negative.
  claim result.attacker + result.earned.sum() == removed
  claim result.attacker >= 0 and every amount in result.earned { amount >= 0 }

  // An effect never earns over a point less than one that's no stronger, wherever they're listed.
  // So equal effects are at most a point apart.
  claim every i in 0..influences.size {
    every j in 0..influences.size {
      if influences[i].side == influences[j].side
          and influences[i].strength >= influences[j].strength {
        result.earned[i] >= result.earned[j] - 1
      }
    }
  }

  // The attacker keeps what the hit would have removed with no effects, to within a point.
  claim 0 <= result.attacker - unaided_part(removed, influences) <= 1

  boosts = total_strength(influences, :boost)
  exposures = total_strength(influences, :expose)
  weights = weigh(influences, boosts, exposures)
  prove weights.sum() == 2 * (plain_damage * (boosts + exposures) + boosts * exposures)
  var earned = amounts.divide(removed, weights + [2 * plain_damage * plain_damage], (a, b) => a < b)
  attacker = earned.pop() else panic("the last weight is the attacker's")
  spec multiplier = (plain_damage + boosts) * (plain_damage + exposures)
  proof doubling_cancels(removed * plain_damage * plain_damage, multiplier)
  Division { attacker, earned }
}

proof fn doubling_cancels(a: Int, b: Int) {
  require a >= 0 and b > 0
  claim 2 * a / (2 * b) == a / b
}

spec fn unaided_part(removed: Int, influences: [Influence]) -> Int {
  boosted = plain_damage + strength_on(influences, :boost)
  exposed = plain_damage + strength_on(influences, :expose)
  removed * plain_damage * plain_damage / (boosted * exposed)
}

spec fn strength_on(influences: [Influence], side: Side) -> Int {
  claim result >= 0

  influences.filter(influence => influence.side == side).sum(influence => influence.strength)
}

fn total_strength(influences: [Influence], side: Side) -> Int {
  claim result == strength_on(influences, side)

  influences.sum(influence => if influence.side == side { influence.strength } else { 0 })
}

// Every weight is doubled, so that the half is a whole number.
fn weigh(influences: [Influence], boosts: Int, exposures: Int) -> List<Weight> {
  claim result.size == influences.size
  claim every i, influence in influences {
    result[i]
      == influence.strength
        * (2 * plain_damage + if influence.side is :boost { exposures } else { boosts })
  }

  claim result.sum() == total_weight(influences, boosts, exposures)

  var weights = List<Weight>()
  for at, influence in influences {
    invariant weights.sum() == total_weight(influences[..at], boosts, exposures)

    opposite = match influence.side {
      :boost => exposures
      :expose => boosts
    }

    weights.push(i128(influence.strength) * (2 * plain_damage + opposite))
  }

  weights
}

spec fn total_weight(influences: [Influence], boosts: Int, exposures: Int) -> Int {
  strength_on(influences, :boost) * (2 * plain_damage + exposures)
    + strength_on(influences, :expose) * (2 * plain_damage + boosts)
}
