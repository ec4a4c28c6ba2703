// Answers the requests that read. Each answer comes from one version of the saved state.
import server/store
import ./names { Name }
import ./protocol { Query }
import ./replies
import ./state { database, State }

const battles_per_page = 1_000

// Returns the lines of the listing.
pub fn run(query: Query) -> List<Text> {
  snapshot = database.state()
  match query {
    :rules(book) => replies.rules(snapshot.rulebook(book))
    :battles(after) => store.read_state(snapshot, state => list_battles(state, after))
    :missing(battle) => store.read_state(snapshot, state => list_gaps(state, battle))
  }
}

fn list_battles(state: State, after: Name?) -> List<Text> {
  page = state.battles_after(after, battles_per_page)
  page.map(((name, battle)) => replies.battle_line(name, battle))
}

fn list_gaps(state: State, name: Name) -> List<Text> {
  numbers = state.events_of(name).map(event => event.number)
  state.battle(name).gaps(numbers).map(replies.gap_line)
}
