// Answers REPORT and EXPLAIN, with the figures of a replay and the flaws that bear on them.
import ./battles { Battle }
import ./credit { Credits }
import ./events { Event, EventNumber }
import ./flaws { Flaw, warns_rightly }
import ./history
import ./opening
import ./replay
import ./rulebook { Rulebook, Span }
import ./scoreboard { Scoreboard }

pub data Report { flaws: List<Flaw>, board: Scoreboard }

// `log` is the battle's events, in the order of their numbers. With `first`, only the opening of
// that many ticks is played.
pub fn report(battle: Battle, book: Rulebook, log: [Event], first: Span? = none) -> Report {
  spec played = opening.size(log, first)

  require battle.describes(log)

  // A report has `missing_events` unless its whole battle has arrived. That goes for an opening
  // too, so that a battle with missing events never counts in an average.
  claim warns_rightly(result.flaws, battle, book, log, played, history.is_whole(log))

  // An opening with no flaw wasn't cut short: every event that it leaves out really is later.
  claim if result.flaws.is_empty() and first is some(span) {
    every at in played..log.size { log[at].tick >= log[0].tick + span }
  }

  // Every played hit and heal between characters who have joined is reported once, and in full.
  claim result.board.has_deeds(log, played)

  proof battles.is_complete_when_whole(battle, log)
  replayed = replay.play_first(book, log, opening.size(log, first))
  warnings = flaws.list(battle, log, battle.is_whole(), replayed.faults)
  Report { flaws: warnings, board: replayed.board }
}

pub data Explanation { flaws: List<Flaw>, credits: Credits }

// Returns none unless the event with this number is a hit that can be played.
pub fn explain(battle: Battle, book: Rulebook, log: [Event], number: EventNumber) -> Explanation? {
  // Every hit between characters who have joined is explained, fairly and in full, and with a
  // warning if its credits can't be trusted.
  claim if log.find_where(event => event.number == number) is some(at)
      and history.hit_at(log, at) is some(hit) {
    result is some(explained)
      and replay.accounts_for(book, log, at, hit, explained.credits)
      and warns_rightly(explained.flaws, battle, book, log, at + 1, history.has_first(log, at + 1))
  } else {
    result is none
  }

  at = try log.find_where(event => event.number == number)
  var replayed = replay.play_first(book, log, at)
  credits = try (replayed.play(book, log, at) catch _ { none })
  prove replayed.has_true_faults(book, log, at + 1)
  warnings = flaws.list(battle, log, flaws.has_no_gap(log[..at + 1]), replayed.faults)
  Explanation { flaws: warnings, credits }
}
