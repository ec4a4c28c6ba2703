// The stored data, and the rule that every change to it has to follow.
import error
import tasks
import server/marks
import server/saved_state
import server/store
import ./battles { Battle }
import ./events { Event, EventNumber }
import ./names { Name }
import ./rejection { Rejection }
import ./rulebook { Rule, Rulebook }

data BattleIndexes { setup: store.Index<(Name, Name)> }

BattleIndexes is store.Indexes<Name, Battle> {
  fn add_keys(edit self, _name: Name, battle: Battle) {
    @setup.add((battle.encounter, battle.rulebook))
  }
}

pub type State {
  rulebooks: store.Table<Name, Rulebook> = store.Table(),
  battles: store.Table<Name, Battle, store.OnDisk, BattleIndexes> = store.Table(),
  events: store.Table<(Name, EventNumber), Event, store.OnDisk> = store.Table(),
}

pub State is store.Tables

pub const database = saved_state.Database<State>.new()

// Reads the state as it is now. The store gives up a version soon after writes replace it, even in
// the middle of a read. So no query keeps one, and a read that loses its own starts again.
pub fn read_latest<T: Copy + Owned, E: Copy>(
  look: pure fn(State) -> T fails E | error.Error allowing marks.Rows,
) -> T fails E | error.Error {
  loop {
    return store.read_state(database.state(), state => look(state)) catch error.Error(failure) {
      if failure.cause is :slow and tasks.sleep(100ms) is :woke { continue }
      fail failure
    }
  }
}

pub fn State.new() -> State { State {} }

pub State is saved_state.Stored {
  fn rules(before: State, after: State, edit tx: saved_state.Tx) {
    events_are_fixed = after.events.all_old_rows(before.events, _ => false)
    kept_events = tx.keeps_rule("an event is never changed or removed", events_are_fixed)
    proved require kept_events

    battles_stay = after.battles.all_changes(before.battles, (_, was, now) => match (was, now) {
      (some(earlier), some(later)) => later.continues(earlier)
      (some(_), none) => false
      (none, _) => true
    })

    kept_battles =
      tx.keeps_rule("a battle is never removed, moved or cleared of a dispute", battles_stay)
    proved require kept_battles

    if not tx.skips_proof {
      proved require if before.is_tallied() { after.is_tallied() }
    }
  }
}

// Whether every battle's tallies are those of its stored events.
pub spec fn State.is_tallied(self) -> Bool {
  every name: Name { @has_tallied(name) }
}

spec fn State.has_tallied(self, name: Name) -> Bool {
  count = @events.count_in(:under(name))
  battle = @battles.row(name)
    else return count == 0 and every number: EventNumber { @events.row((name, number)) is none }
  battle.received == count
    and (if battle.highest == 0 {
      not battle.has_end
    } else {
      battle.highest <= events.max_events and @events.row((name, battle.highest)) is not none
    })
    and every number: EventNumber {
      if @events.row((name, number)) is some(event) {
        event.number == number <= battle.highest
          and (event.action is :end) == (battle.has_end and number == battle.highest)
      }
    }
}

pub spec fn State.keeps_events(self, before: State) -> Bool {
  every key: (Name, EventNumber) {
    before.events.row(key) is none or @events.row(key) == before.events.row(key)
  }
}

pub spec fn State.keeps_battles(self, before: State) -> Bool {
  every name: Name {
    if before.battles.row(name) is some(earlier) {
      @battles.row(name) is some(later) and later.continues(earlier)
    }
  }
}

pub proof fn new_state_is_tallied() { claim State.new().is_tallied() }

// ## Rules

// A rulebook is empty until a designer writes in it.
pub fn State.rulebook(self, name: Name) -> Rulebook { @rulebooks.get(name) else Rulebook {} }

pub fn State.set_rule(edit self, book_name: Name, effect: Name, rule: Rule) {
  var book = @rulebook(book_name)
  book.set(effect, rule)
  @rulebooks.put(book_name, book)
}

// ## Battles

pub fn State.battle(self, name: Name) -> Battle { @battles.get(name) else fail Rejection.not_found }

pub fn State.battles_after(self, name: Name?, limit: Int) -> List<(Name, Battle)> {
  @battles.all().after(name).limit(limit).to_list()
}

pub fn State.battles_in(self, encounter: Name, book: Name) -> List<(Name, Battle)> {
  @battles.all_with_key(it => it.setup, (encounter, book)).to_list()
}

// Returns a battle's events in the order of their numbers.
pub fn State.events_of(self, battle: Name) -> List<Event> {
  claim if @is_tallied() and @battles.row(battle) is some(row) { row.describes(result) }

  rows = @events.all().under(battle).to_list()
  prove every row in rows { row.0.0 == battle and @events.row(row.0) == row.1 }
  prove every j in 0..rows.size {
    every i in 0..j { rows[i].0.1 < rows[j].0.1 }
  }

  prove every number: EventNumber {
    @events.row((battle, number)) is none or any row in rows { row.0.1 == number }
  }

  var log = List<Event>()
  log.reserve(rows.size)
  for (_, event) in take rows { log.push(event) }
  log
}

// Returns the numbers of a battle's events in order, and holds only one event at a time.
pub fn State.numbers_of(self, battle: Name) -> List<EventNumber> {
  claim if @is_tallied() and @battles.row(battle) is some(row) { row.tallies(result) }
  claim every number: EventNumber {
    result.has(number) == (@events.row((battle, number)) is not none)
  }

  var numbers = List<EventNumber>()
  for row in @events.all().under(battle) {
    invariant numbers.size + _rest.rows_left().size() == @events.count_in(:under(battle))
    invariant every number: EventNumber {
      (@events.row((battle, number)) is not none)
        == (numbers.has(number) or _rest.rows_left().get((battle, number)) is not none)
    }

    invariant every key: (Name, EventNumber) {
      _rest.rows_left().get(key) is none
        or (key.0 == battle and every number in numbers { number < key.1 })
    }

    invariant every j in 0..numbers.size {
      every i in 0..j { numbers[i] < numbers[j] }
    }

    numbers.push(row.key().1)
  }

  numbers
}

// Opening a battle again changes nothing, so a build can resend its whole log.
pub fn State.open_battle(edit self, name: Name, encounter: Name, book: Name) {
  claim if (old self).is_tallied() { @is_tallied() }
  claim identical(@events, old @events) and @keeps_battles(old self)
  claim @battles.differs_only_at(old @battles, name)

  // A new name is always taken, and so is a repeat. Anything else is disputed.
  claim succeeds
    == ((old @battles).row(name) is not some(was)
      or (was.encounter == encounter and was.rulebook == book))
  claim @battles.row(name) is some(now)
    and if succeeds { now.encounter == encounter and now.rulebook == book } else { now.is_disputed }

  battle = @battles.get(name) else return @battles.insert(name, Battle(encounter, book))
  if battle.encounter != encounter or battle.rulebook != book { @dispute(name) }
}

pub fn State.record(edit self, name: Name, event: Event) {
  claim if (old self).is_tallied() { @is_tallied() }
  claim @keeps_battles(old self) and @keeps_events(old self)

  // An event that's accepted is stored as it was sent, and nothing else is.
  claim if succeeds {
    @events.row((name, event.number)) == event
  } else {
    identical(@events, old @events)
  }

  claim @events.differs_only_at(old @events, (name, event.number))
  claim @battles.differs_only_at(old @battles, name)

  // A repeat is accepted and changes nothing. A new event is accepted unless it, or another, would
  // come after an END. Any other disputes its battle.
  claim match ((old @battles).row(name), (old @events).row((name, event.number))) {
    (none, _) => fails :not_found
    (some(_), some(stored)) => if stored == event {
      succeeds and identical(self, old self)
    } else {
      fails :conflict
    }
    (some(battle), none) => fails
      == ((battle.has_end and event.number > battle.highest)
        or (event.action is :end and battle.highest >= event.number))
  }

  claim if (old @battles).row(name) is some(was) {
    @battles.row(name)?.is_disputed == (fails or was.is_disputed)
  }

  var battle = @battle(name)
  if @events.get((name, event.number)) is some(stored) {
    if stored != event { @dispute(name) }
  } else if battle.can_take(event) {
    battle.count(event)
    @battles.put(name, battle)
    @events.insert((name, event.number), event)
  } else {
    @dispute(name)
  }
}

// This is the only rejection that leaves an edit behind, and the caller has to save it.
fn State.dispute(edit self, name: Name) {
  _ = @battles.update(name, battle => battle.dispute())
  fail Rejection.conflict
}
