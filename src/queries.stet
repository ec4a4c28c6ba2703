// Answers the requests that read. Each answer comes from one moment's battles and rules.
import cores
import error
import tasks
import ./averages { Averages }
import ./battles { Battle }
import ./events { Event, EventNumber }
import ./listing { Listing }
import ./names { Name }
import ./protocol { Query }
import ./rejection { Rejection }
import ./replies
import ./reports
import ./rulebook { Rulebook, Span }
import ./state { State, read_latest }

const battles_per_page = 1_000

pub fn run(query: Query) -> Listing {
  match query {
    :rules(book) => read_latest(state => Listing(replies.rules(state.rulebook(book))))
    :battles(after) => read_latest(state => Listing(list_battles(state, after)))
    :missing(battle) => read_latest(state => Listing(list_gaps(state, battle)))
    :report(battle, first) => report(battle, first)
    :explain(battle, number) => explain(battle, number)
    :averages(encounter, book, first) => {
      all = average(encounter, book, first)
      reply = cores.compute(() => replies.average_listing(all)) else fail canceled()
      all.discard()
      reply
    }
  }
}

fn list_battles(state: State, after: Name?) -> List<Text> {
  page = state.battles_after(after, battles_per_page)
  page.map(((name, battle)) => replies.battle_line(name, battle))
}

fn list_gaps(state: State, name: Name) -> List<Text> {
  state.battle(name).gaps(state.numbers_of(name)).map(replies.gap_line)
}

// ## Replays
// These replay on a helper thread, and write their lines there, so that neither holds up the
// builds.

fn report(name: Name, first: Span?) -> Listing {
  (battle, book, log) = load(name)
  cores.compute(() => Listing(replies.report_lines(reports.report(battle, book, log, first))))
    else fail canceled()
}

// The first read settles the answer. A battle that was whole then can never gain or lose an event,
// so its events can be read later. Any other is left out, whatever has arrived since.
fn average(encounter: Name, book_name: Name, first: Span?) -> Averages {
  (book, listed) =
    read_latest(state => (state.rulebook(book_name), state.battles_in(encounter, book_name)))
  var all = Averages.new()
  for (name, battle) in listed {
    if battle.is_whole() {
      log = read_latest(state => state.events_of(name))
      found = cores.compute(() => reports.report(battle, book, log, first)) else fail canceled()
      all.add(name, found)
    } else {
      all.leave_out(name, :missing_events)
      if not tasks.yield_now() { fail canceled() }  // There may be millions in a row.
    }
  }

  all
}

fn explain(name: Name, number: EventNumber) -> Listing {
  (battle, book, log) = load(name)
  cores.compute(() => {
    explanation = reports.explain(battle, book, log, number) else fail Rejection.not_a_hit
    Listing(replies.explanation_lines(explanation))
  }) else fail canceled()
}

fn load(name: Name) -> (Battle, Rulebook, List<Event>) {
  read_latest(state => {
    battle = state.battle(name)
    (battle, state.rulebook(battle.rulebook), state.events_of(name))
  })
}

fn canceled() -> error.Error { error.new(503, "canceled", "the replay was canceled") }
