// Builds rulebooks and battles for tests, from lines as a client would write them.
import ./battles { Battle }
import ./credit { Credits }
import ./events { Event, EventNumber }
import ./protocol
import ./replay { Report }
import ./rulebook { Rulebook }

// Each line is what follows `RULE book`.
pub fn book_of(lines: [Str]) -> Rulebook {
  var book = Rulebook {}
  for line in lines {
    :write(:rule(_, effect, rule)) = protocol.parse("RULE v1 {line}") else panic("not a rule")
    book.set(effect, rule)
  }

  book
}

// Ann, Bo and Cy face an ogre, in events 1 to 4, and then these happen.
pub fn log_of(lines: [Str]) -> List<Event> {
  joins: List<Str> = ["0 JOIN ann party", "0 JOIN bo party", "0 JOIN cy party", "0 JOIN ogre foes"]
  events_of(joins + lines)
}

// Each line is what follows `EVENT battle number`.
pub fn events_of(lines: [Str]) -> List<Event> {
  var log = List<Event>()
  for i, line in lines {
    :write(:event(_, event)) = protocol.parse("EVENT b1 {i + 1} {line}") else panic("not an event")
    log.push(event)
  }

  log
}

pub fn usual_book() -> Rulebook {
  book_of([
    "song boost 50% ticks=10",
    "crack expose 20%",
    "ward guard 25% ticks=10",
    "hex weaken 20%",
    "sleep other",
  ])
}

pub fn report_on(log: [Event]) -> Report { replay.report(Battle("cave", "v1"), usual_book(), log) }

pub fn credits_of(book: Rulebook, log: [Event], number: EventNumber) -> Credits? {
  replay.explain(Battle("cave", "v1"), book, log, number)?.credits
}
