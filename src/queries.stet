// Answers the requests that read. Each answer comes from one version of the saved state.
import ./protocol { Query }
import ./replies
import ./state { database }

// Returns the lines of the listing.
pub fn run(query: Query) -> List<Text> {
  snapshot = database.state()
  match query {
    :rules(book) => replies.rules(snapshot.rulebook(book))
  }
}
