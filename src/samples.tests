// Builds the battles and rulebooks of tests, from lines as a client would write them. `lines_of`
// gives a battle to send to a server, and `battle_of` gives the same one to replay directly.
import ./battles { Battle }
import ./credit { Credits }
import ./events { Event, EventNumber }
import ./listing { Listing }
import ./protocol
import ./replies
import ./reports { Explanation, Report }
import ./rulebook { Rulebook, Span }
import ./scoreboard { Scoreboard }

pub const usual_rules: List<Text> = [
  "song boost 50% ticks=10",
  "crack expose 20%",
  "ward guard 25% ticks=10",
  "hex weaken 20%",
  "sleep other",
]

// Returns what a build sends for a battle, so that line n is event n. A knight and a bard face an
// ogre in events 1 to 3, at tick 0, and then these happen. An event that doesn't begin with a tick
// has that of the one before. An END is added, unless they finish with one.
pub fn lines_of(
  name: Str,
  events: [Text],
  encounter: Str = "cave",
  book: Str = "v1",
) -> List<Text> {
  var all: List<Text> = ["JOIN knight party", "JOIN bard party", "JOIN ogre foes"]
  all.extend(events)
  if not all[all.size - 1].ends_with("END") { all.push("END") }

  var lines: List<Text> = ["BATTLE {name} {encounter} {book}"], tick = 0
  for event in all {
    tick = event.cut(' ').0.to_int() else tick
    lines.push("EVENT {name} {lines.size} {tick} {event.trim_prefix("{tick} ")}")
  }

  lines
}

// Each line is what follows `RULE book`.
pub fn book_of(lines: [Text]) -> Rulebook {
  var book = Rulebook {}
  for line in lines {
    :write(:rule(_, effect, rule)) = protocol.parse("RULE v1 {line}") else panic("not a rule")
    book.set(effect, rule)
  }

  book
}

// A battle as the server holds it. A test may edit the log, such as to lose an event.
pub data Sample { book: Rulebook, log: List<Event>, is_disputed: Bool = false }

// Takes the same events as `lines_of`.
pub fn battle_of(events: [Text], rules: [Text] = usual_rules) -> Sample {
  log = lines_of("b1", events)[1..].map(line => {
    :write(:event(_, event)) = protocol.parse(line) else panic("not an event")
    event
  })

  Sample { book: book_of(rules), log }
}

fn Sample.battle(self) -> Battle {
  var battle = Battle("cave", "v1")
  for event in @log { battle.count(event) }
  if @is_disputed { battle.dispute() }
  battle
}

pub fn Sample.report(self, first: Span? = none) -> Report {
  reports.report(@battle(), @book, @log, first)
}

pub fn Sample.report_lines(self, first: Span? = none) -> List<Text> {
  listed(replies.report(@report(first)))
}

// Returns the scores of a battle that should have no flaw.
pub fn Sample.board(self, first: Span? = none) -> Scoreboard {
  report = @report(first)
  expect report.flaws.is_empty()
  report.board
}

pub fn Sample.explain(self, number: EventNumber) -> Explanation? {
  reports.explain(@battle(), @book, @log, number)
}

// Returns the credits of each hit, as it's explained.
pub fn Sample.credits(self) -> List<Credits> {
  hits = @log.filter(event => event.action is :hit(_))
  hits.map(hit => @explain(hit.number)?.credits else panic("a hit wasn't explained"))
}

// Returns the lines of a reply that follow its heading.
pub fn listed(take reply: Listing) -> List<Text> {
  sent = reply.into_pieces().map(piece => piece.value).join("")
  lines = sent.lines()[1..].map(line => "{line}")
  expect sent.starts_with("OK {lines.size}\n")
  lines
}

// ## Events that several files use

// A battle that needs more characters begins with these events.
pub const reserves: List<Text> = ["JOIN priest party", "JOIN witch party", "JOIN imp foes"]

// The bard's song earns `support` from the knight's one hit, which is event 5 of 8.
pub fn song_and_heal(support: Int) -> List<Text> {
  [
    "1 CAST bard knight song",
    "2 HIT knight ogre {3 * support} 999",
    "3 HEAL bard knight 80 30",
    "4 CAST bard bard song",
    "5 END",
  ]
}

// The knight hits for 100 at this tick, which should be 1, and then at ticks 2 and 3.
pub fn three_hits(first_tick: Int) -> List<Text> {
  [first_tick, 2, 3].map(tick => "{tick} HIT knight ogre 100 1000") + ["4 END"]
}
