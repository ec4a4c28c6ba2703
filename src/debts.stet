// What rounding leaves someone owed, and whose turn that makes it for a spare point.

// Someone's exact shares so far in a battle, less the points that they've been given. It's
// negative if they're ahead.
pub type Debt = Int

// A Debt is this fine. Each share drops less than one unit, so 100,000 hits with 2,000 shares in
// each drop under a millionth of a point in all.
pub const point = 1_000_000_000_000_000

const millionth = point / 1_000_000

// Returns `points / per` as a Debt.
pub fn of(points: i128, per: i128) -> Debt {
  require per > 0
  claim is_of(result, points, per)

  Int(points.mul_div(point, per, :floor) else panic("rounding loses under a point"))
}

pub spec fn is_of(debt: Int, points: Int, per: Int) -> Bool {
  debt * per <= points * point < (debt + 1) * per
}

pub spec fn in_millionths(debt: Int) -> Int { (debt + 500_000_000).floor_div(1_000_000_000) }

// Of those who are owed the same, whoever has earned least comes first. Names decide the rest, and
// never the order of casting.
pub data Tie { earned: Int, caster: Str, effect: Str }

pub Tie is Ordered

pub const attackers_tie = Tie { earned: Int.max_value(), caster: "", effect: "" }  // It comes last.

pub data Turn { millionths: Int, tie: Tie }

// Debts are compared to the nearest millionth, so that what was dropped doesn't break a tie, as
// between three sixths and a half.
pub fn Turn.new(owed: Debt, tie: Tie) -> Turn {
  claim result.millionths == in_millionths(owed)

  Turn { millionths: (owed + millionth / 2).floor_div(millionth), tie }
}

pub fn Turn.is_before(self, other: Turn) -> Bool {
  @millionths > other.millionths or (@millionths == other.millionths and @tie < other.tie)
}

pub fn Turn.is_owed_half(self) -> Bool { @millionths >= 500_000 }
