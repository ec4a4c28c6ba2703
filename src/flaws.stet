// The reasons not to trust a battle's figures, and the order in which a reply gives them.
import ./battles { Battle }
import ./events { Event }
import ./history
import ./names { Name }
import ./rulebook { Rulebook }

pub type Flaw =
  | missing_events
  | disputed
  | clock_went_back

  // Each of the rest is why the replay couldn't play an event.
  | no_rule(effect: Name)
  | not_joined(character: Name)
  | too_many_casts(holder: Name)

// The flaws of the events that a replay couldn't play. Each has the position in the log where it
// was first met, and they're in that order.
pub type Faults = Map<Flaw, Size>

// Returns a reply's flaws, once each and in order. `has_arrived` is whether the log has every event
// that the reply depends on.
pub fn list(battle: Battle, log: [Event], has_arrived: Bool, faults: Faults) -> List<Flaw> {
  claim every flaw: Flaw {
    result.has(flaw)
      == (faults.has(flaw)
        or (flaw is :missing_events and not has_arrived)
        or (flaw is :disputed and battle.is_disputed)
        or (flaw is :clock_went_back and history.clock_goes_back(log)))
  }

  var flaws = List<Flaw>()
  if not has_arrived { flaws.push(:missing_events) }
  if battle.is_disputed { flaws.push(:disputed) }
  flaws.append(faults.keys())

  // The clock is judged over the whole log, even if only its start was played. Its flaw goes before
  // those of the event where it goes back, and of any later one.
  if find_rewind(log) is some(rewind) {
    flaws.insert(flaws.size - faults.count((_, at) => at >= rewind), :clock_went_back)
  }

  flaws
}

pub fn has_no_gap(log: [Event]) -> Bool {
  claim result == history.has_first(log, log.size)

  for i, event in log {
    if event.number != i + 1 { return false }
  }

  true
}

// Returns the position of the first event that has an earlier tick than the one before it.
fn find_rewind(log: [Event]) -> Size? {
  claim (result is not none) == history.clock_goes_back(log)
  claim result is not none or every j in 0..log.size {
    every i in 0..j { log[i].tick <= log[j].tick }
  }

  for at in 1..log.size {
    if log[at].tick < log[at - 1].tick { return at }
  }

  none
}

// ## What's promised

// Whether these are the warnings that figures from the first `count` events call for.
pub spec fn warns_rightly(
  flaws: [Flaw],
  battle: Battle,
  book: Rulebook,
  log: [Event],
  count: Int,
  has_arrived: Bool,
) -> Bool {
  flaws.has(:missing_events) == not has_arrived
    and flaws.has(:disputed) == battle.is_disputed
    and flaws.has(:clock_went_back) == history.clock_goes_back(log)
    // No played event that makes no sense goes unnoticed.
    and (not flaws.is_empty() or every at in 0..count { makes_sense(book, log, at) })
    // Every other flaw points to a played event that's at fault. So a whole, sound battle has none.
    and every flaw in flaws {
      flaw is :missing_events | :disputed | :clock_went_back
        or any at in 0..count { is_at_fault(book, log, at, flaw) }
    }
}

// Whether the event at this position can't be played, for this reason.
pub spec fn is_at_fault(book: Rulebook, log: [Event], at: Int, flaw: Flaw) -> Bool {
  event = log.get(at) else return false
  match flaw {
    :missing_events | :disputed | :clock_went_back => false
    :no_rule(effect) => event.action is :cast(_, _, named) | :remove(_, named)
      and named == effect
      and not book.rules.has(effect)
    :not_joined(character) =>
      history.involves(event.action, character) and history.team_of(log, at, character) is none
    // This counts casts that have ended too. `Replay.cast` claims that enough are active.
    :too_many_casts(holder) => event.action is :cast(_, on, _)
      and on == holder
      and history.casts_on(log, at, holder) >= 1_000
  }
}

// Whether the event at this position has the rule and the JOINs that it needs.
pub spec fn makes_sense(book: Rulebook, log: [Event], at: Int) -> Bool {
  every name: Name {
    not is_at_fault(book, log, at, :no_rule(name))
      and not is_at_fault(book, log, at, :not_joined(name))
  }
}
