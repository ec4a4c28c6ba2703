// The designers' rules for how effects stack, refresh and expire.
import bytes { Bytes }
import ./names { Name }
import ./rejection { Rejection }

const max_rules = 2_000

// This is the limit for one stack, and the cap on a hit's guards or its weakenings.
pub const max_reduction: Percent = 90

pub type Percent = Decimal(2)
pub type StackPercent = Percent where 0 < it <= 1_000
pub type Stacks = Int where 1 <= it <= 100
pub type Span = Int where 1 <= it <= 1_000_000_000_000_000

// A boost makes its holder deal more damage, and an exposure makes its holder take more. A guard
// makes it take less, and a weakening makes it deal less.
pub type Kind = boost | expose | guard | weaken

pub type Participant = attacker | target

// The part that its holder plays in the hits that an effect changes.
pub table Kind.holder(self) -> Participant {
  :boost or :weaken => :attacker
  :expose or :guard => :target
}

pub fn Kind.is_reduction(self) -> Bool { self is :guard | :weaken }

pub fn Kind.allows(self, percent: Percent) -> Bool {
  not @is_reduction() or percent <= max_reduction
}

// What a new cast does when its effect is already on the holder.
pub type Recast =
  | refresh   // It restarts the effect's timer.
  | keep      // It leaves the timer alone, and ends with the casts that were there.
  | separate  // It runs on a timer of its own.

pub data Modifier {
  kind: Kind,
  percent: StackPercent,  // The damage that each stack adds or takes away.
  stacks: Stacks = 1,     // The most stacks that count at once.
  recast: Recast = :refresh,
  ticks: Span? = none,  // A cast expires after this long on the game's clock,
  hits: Span? = none,   // or after this many hits, whichever comes first.
  group: Name? = none,  // Of a group's effects on one holder, only the strongest counts.
} where kind.allows(percent)

pub Modifier is Bytes { kind as "side" }  // That is its name in stored rulebooks.

// Any other effect, such as sleep or a shield that absorbs points, is `other`.
pub type Rule = modifier(Modifier) | other

pub data Rulebook { rules: Map<Name, Rule> = Map() }

// Adds an effect's rule, or replaces it.
pub fn Rulebook.set(edit self, effect: Name, rule: Rule) {
  if @rules.size >= max_rules and not @rules.has(effect) { fail Rejection.full }
  @rules[effect] = rule
}

test "a full rulebook takes corrections, but no new effects" {
  var book = Rulebook {}
  for i in 0..max_rules { book.set("effect{i}", :other) }
  book.set("effect0", :modifier(Modifier { kind: :boost, percent: 5 }))
  expect book.set("another", :other) fails :full
}
