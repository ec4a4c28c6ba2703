// Answers the requests that read. Each answer comes from one version of the saved state.
import cores
import error
import server/store
import ./averages { Averages }
import ./battles { Battle }
import ./events { Event, EventNumber }
import ./names { Name }
import ./protocol { Query }
import ./rejection { Rejection }
import ./replay { Explanation, Report }
import ./replies
import ./rulebook { Rulebook, Span }
import ./state { database, State }

const battles_per_page = 1_000

// Returns the lines of the listing.
pub fn run(query: Query) -> List<Text> {
  snapshot = database.state()
  match query {
    :rules(book) => replies.rules(snapshot.rulebook(book))
    :battles(after) => store.read_state(snapshot, state => list_battles(state, after))
    :missing(battle) => store.read_state(snapshot, state => list_gaps(state, battle))
    :report(battle, first) => replies.report_lines(report(snapshot, battle, first))
    :explain(battle, number) => replies.explanation_lines(explain(snapshot, battle, number))
    :averages(encounter, book, first) =>
      replies.average_lines(average(snapshot, encounter, book, first))
  }
}

fn list_battles(state: State, after: Name?) -> List<Text> {
  page = state.battles_after(after, battles_per_page)
  page.map(((name, battle)) => replies.battle_line(name, battle))
}

fn list_gaps(state: State, name: Name) -> List<Text> {
  state.battle(name).gaps(state.numbers_of(name)).map(replies.gap_line)
}

// ## Replays
// These run on a helper thread, so that a long battle doesn't hold up the builds' streams.

fn report(snapshot: Frozen<State>, name: Name, first: Span?) -> Report {
  (battle, book, log) = load(snapshot, name)
  cores.compute(() => replay.report(battle, book, log, first)) else fail canceled()
}

fn average(snapshot: Frozen<State>, encounter: Name, book: Name, first: Span?) -> Averages {
  var all = Averages.new()
  for name in store.read_state(snapshot, state => state.battles_in(encounter, book)) {
    all.add(name, report(snapshot, name, first))
  }

  all
}

fn explain(snapshot: Frozen<State>, name: Name, number: EventNumber) -> Explanation {
  (battle, book, log) = load(snapshot, name)
  cores.compute(() => replay.explain(battle, book, log, number) else fail Rejection.not_a_hit)
    else fail canceled()
}

fn load(snapshot: Frozen<State>, name: Name) -> (Battle, Rulebook, List<Event>) {
  store.read_state(snapshot, state => {
    battle = state.battle(name)
    (battle, state.rulebook(battle.rulebook), state.events_of(name))
  })
}

fn canceled() -> error.Error { error.new(503, "canceled", "the replay was canceled") }
