// What a test build says happened in a battle.
import ./amounts { Health }
import ./names { Name }

pub const max_events = 100_000  // In one battle.

// A build numbers a battle's events from 1, so that a gap shows when one is missing.
pub type EventNumber = Int where 1 <= it <= max_events

// A time on the game's own clock, which may count milliseconds, frames or turns.
pub type Tick = Int where 0 <= it <= 1_000_000_000_000_000

pub data Event { number: EventNumber, tick: Tick, action: Action }

pub type Action =
  | join(character: Name, team: Name)
  | cast(caster: Name, holder: Name, effect: Name)
  | remove(holder: Name, effect: Name)
  | hit(Hit)
  | heal(Heal)
  | end

// `health` is what the target had before the hit.
pub data Hit { attacker: Name, target: Name, damage: Health, health: Health }

// `lacking` is how far the target was from full health before the heal.
pub data Heal { healer: Name, target: Name, amount: Health, lacking: Health }
