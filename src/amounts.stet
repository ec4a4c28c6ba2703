// An amount of health, and how to divide it into whole points.

pub const max_health = 1_000_000_000_000

pub type Health = Int where 0 <= it <= max_health

// The limit lets a weight be multiplied by any Health.
pub type Weight = i128 where 0 <= it <= 100_000_000_000_000_000_000_000_000

// Divides `total` in proportion to the weights. Every part is rounded down, and the points left
// over go to the parts that lost the most by that, or to the earlier of two that lost the same.
pub fn divide(total: Health, weights: [Weight]) -> List<Int> {
  proved require weights.sum() > 0
  claim result.size == weights.size
  claim result.sum() == total
  claim every i in 0..weights.size { 0 <= result[i] - total * weights[i] / weights.sum() <= 1 }

  whole: i128 = weights.sum()
  var parts = List<Int>(), losses = List<i128>()
  for at, weight in weights {
    invariant parts.size == at and losses.size == at
    invariant every i in 0..at { parts[i] == total * weights[i] / whole }

    parts.push(Int(weight * total / whole))
    losses.push(weight * total % whole)
  }

  left_over = total - parts.sum()
  prove 0 <= left_over <= weights.size  // No part lost more than a point.
  round_up(edit parts, largest_first(losses)[..left_over])
  parts
}

// Returns the positions of the losses.
fn largest_first(losses: [i128]) -> List<Int> {
  claim result.size == losses.size and are_distinct_positions(result, losses.size)

  List.filled_by(losses.size, i => i).sorted_by(i => -losses[i])
}

fn round_up(edit parts: List<Int>, chosen: [Int]) {
  proved require are_distinct_positions(chosen, parts.size)
  claim parts.size == old parts.size and parts.sum() == old parts.sum() + chosen.size
  claim every i in 0..parts.size { 0 <= parts[i] - (old parts)[i] <= 1 }

  for at, position in chosen {
    invariant every i in at..chosen.size { parts[chosen[i]] == (old parts)[chosen[i]] }

    parts[position] += 1
  }
}

spec fn are_distinct_positions(positions: [Int], size: Int) -> Bool {
  every i in 0..positions.size {
    0 <= positions[i] < size and every j in 0..i { positions[j] != positions[i] }
  }
}
