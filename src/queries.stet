// Answers the requests that read. Each answer comes from one moment's battles and rules.
import cores
import error
import tasks
import ./averages { Averages }
import ./battles { Battle }
import ./events { Event, EventNumber }
import ./listing { Listing }
import ./names { Name }
import ./protocol { Query }
import ./rejection { Rejection }
import ./replies
import ./reports
import ./rulebook { Rulebook, Span }
import ./state { State, read_latest }

const battles_per_page = 1_000

pub fn run(query: Query) -> Listing {
  match query {
    :rules(book) => read_latest(state => replies.rules(state.rulebook(book)))
    :battles(after) => read_latest(state => list_battles(state, after))
    :missing(battle) => read_latest(state => list_gaps(state, battle))
    :report(battle, first) => report(battle, first)
    :explain(battle, number) => explain(battle, number)
    :averages(encounter, book, first) => average(encounter, book, first)
  }
}

fn list_battles(state: State, after: Name?) -> Listing {
  replies.battle_page(state.battles_after(after, battles_per_page))
}

fn list_gaps(state: State, name: Name) -> Listing {
  replies.missing(state.battle(name).gaps(state.numbers_of(name)))
}

// ## Replays
// These replay on a helper thread, and write their lines there, so that neither holds up the
// builds.

fn report(name: Name, first: Span?) -> Listing {
  (battle, book, log) = load(name)
  cores.compute(() => replies.report(reports.report(battle, book, log, first))) else fail canceled()
}

fn explain(name: Name, number: EventNumber) -> Listing {
  (battle, book, log) = load(name)
  cores.compute(() => {
    explanation = reports.explain(battle, book, log, number) else fail Rejection.not_a_hit
    replies.explanation(explanation)
  }) else fail canceled()
}

fn load(name: Name) -> (Battle, Rulebook, List<Event>) {
  read_latest(state => {
    battle = state.battle(name)
    (battle, state.rulebook(battle.rulebook), state.events_of(name))
  })
}

fn average(encounter: Name, book: Name, first: Span?) -> Listing {
  all = add_up(encounter, book, first)
  reply = cores.compute(() => replies.average(all)) else fail canceled()
  all.discard()
  reply
}

// The first read settles the answer. A battle that was whole then can never gain or lose an event,
// so its events can be read later. Any other is left out, whatever has arrived since.
fn add_up(encounter: Name, book_name: Name, first: Span?) -> Averages {
  (book, listed) =
    read_latest(state => (state.rulebook(book_name), state.battles_in(encounter, book_name)))
  var all = Averages.new()
  for (name, battle) in listed {
    if battle.is_whole() {
      log = read_latest(state => state.events_of(name))
      found = cores.compute(() => reports.report(battle, book, log, first)) else fail canceled()
      all.add(name, found)
    } else {
      all.leave_out(name, :missing_events)
      if not tasks.yield_now() { fail canceled() }  // There may be millions in a row.
    }
  }

  all
}

fn canceled() -> error.Error { error.new(503, "canceled", "the replay was canceled") }
