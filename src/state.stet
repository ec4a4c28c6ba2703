// The stored data, and the rule that every change to it has to follow.
import server/saved_state
import server/store
import ./battles { Battle }
import ./events { Event, EventNumber }
import ./names { Name }
import ./rejection { Rejection }
import ./rulebook { Rule, Rulebook }

data BattleIndexes { setup: store.Index<(Name, Name)> }

BattleIndexes is store.Indexes<Name, Battle> {
  fn add_keys(edit self, _name: Name, battle: Battle) {
    @setup.add((battle.encounter, battle.rulebook))
  }
}

pub type State {
  rulebooks: store.Table<Name, Rulebook> = store.Table(),
  battles: store.Table<Name, Battle, store.OnDisk, BattleIndexes> = store.Table(),
  events: store.Table<(Name, EventNumber), Event, store.OnDisk> = store.Table(),
}

pub State is store.Tables

pub const database = saved_state.Database<State>.new()

pub fn State.new() -> State { State {} }

pub State is saved_state.Stored {
  fn rules(before: State, after: State, edit tx: saved_state.Tx) {
    events_are_fixed = after.events.all_old_rows(before.events, _ => false)
    tx.guard_rule("an event is never changed or removed", events_are_fixed)
  }
}

// ## Rules

// A rulebook is empty until a designer writes in it.
pub fn State.rulebook(self, name: Name) -> Rulebook { @rulebooks.get(name) else Rulebook {} }

pub fn State.set_rule(edit self, book_name: Name, effect: Name, rule: Rule) {
  var book = @rulebook(book_name)
  book.set(effect, rule)
  @rulebooks.put(book_name, book)
}

// ## Battles

pub fn State.battle(self, name: Name) -> Battle { @battles.get(name) else fail Rejection.not_found }

pub fn State.battles_after(self, name: Name?, limit: Int) -> List<(Name, Battle)> {
  @battles.all().after(name).limit(limit).to_list()
}

pub fn State.battles_in(self, encounter: Name, book: Name) -> List<Name> {
  @battles.all_with_key(it => it.setup, (encounter, book)).keys()
}

// Returns a battle's events in the order of their numbers.
pub fn State.events_of(self, battle: Name) -> List<Event> { @events.all().under(battle).values() }

// Opening a battle again changes nothing, so a build can resend its whole log.
pub fn State.open_battle(edit self, name: Name, encounter: Name, book: Name) {
  battle = @battles.get(name) else return @battles.insert(name, Battle(encounter, book))
  if battle.encounter != encounter or battle.rulebook != book { @dispute(name) }
}

pub fn State.record(edit self, name: Name, event: Event) {
  var battle = @battle(name)
  if @events.get((name, event.number)) is some(stored) {
    if stored != event { @dispute(name) }
  } else if battle.can_take(event) {
    battle.count(event)
    @battles.put(name, battle)
    @events.insert((name, event.number), event)
  } else {
    @dispute(name)
  }
}

// This is the only rejection that leaves an edit behind, and the caller has to save it.
fn State.dispute(edit self, name: Name) {
  _ = @battles.update(name, battle => battle.dispute())
  fail Rejection.conflict
}
