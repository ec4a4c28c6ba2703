// The stored data.
import server/saved_state
import server/store
import ./names { Name }
import ./rulebook { Rule, Rulebook }

pub type State { rulebooks: store.Table<Name, Rulebook> = store.Table() }

pub State is store.Tables

pub const database = saved_state.Database<State>.new()

pub fn State.new() -> State { State {} }

pub State is saved_state.Stored {
  fn rules(_before: State, _after: State, edit _tx: saved_state.Tx) {}
}

// ## Rules

// A rulebook is empty until a designer writes in it.
pub fn State.rulebook(self, name: Name) -> Rulebook { @rulebooks.get(name) else Rulebook {} }

pub fn State.set_rule(edit self, book_name: Name, effect: Name, rule: Rule) {
  var book = @rulebook(book_name)
  book.set(effect, rule)
  @rulebooks.put(book_name, book)
}
