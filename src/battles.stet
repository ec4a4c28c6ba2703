// One battle, and how much of it has arrived.
import server/store
import ./events { Event, EventNumber }
import ./history
import ./names { Name }

pub type Battle {
  pub readonly encounter: Name,
  pub readonly rulebook: Name,
  pub readonly received: Size = 0,     // How many events are stored.
  pub readonly highest: Size = 0,      // The highest of their numbers.
  pub readonly has_end: Bool = false,  // Whether that event is the END.
  pub readonly is_disputed: Bool = false,
}

pub Battle is store.Row, Equal

pub fn Battle.new(encounter: Name, rulebook: Name) -> Battle { Battle { encounter, rulebook } }

// Whether an event with a new number fits the others. Nothing may come after an END.
pub fn Battle.can_take(self, event: Event) -> Bool {
  if event.number > @highest { not @has_end } else { event.action is not :end }
}

pub fn Battle.count(edit self, event: Event) {
  @received += 1
  @highest = max(@highest, event.number)
  if event.action is :end { @has_end = true }
}

// Builds have told two stories under this battle's name, so what's stored may be a mix of them.
pub fn Battle.dispute(edit self) { @is_disputed = true }

pub fn Battle.continues(self, earlier: Battle) -> Bool {
  @encounter == earlier.encounter
    and @rulebook == earlier.rulebook
    and (@is_disputed or not earlier.is_disputed)
}

// Whether the tallies are those of this log, whose events are in the order of their numbers.
pub fn Battle.describes(self, log: [Event]) -> Bool {
  @received == log.size
    and @highest == (log.last()?.number else 0)
    and @has_end == (log.last() is some(last) and last.action is :end)
    and every at in 1..log.size { log[at - 1].number < log[at].number }
}

// The same, for just the events' numbers.
pub spec fn Battle.tallies(self, numbers: [EventNumber]) -> Bool {
  @received == numbers.size and @highest == (numbers.last() else 0) and every j in 0..numbers.size {
    every i in 0..j { numbers[i] < numbers[j] }
  }
}

// Whether the END has arrived, with every event before it. Every query goes by this.
pub fn Battle.is_whole(self) -> Bool { @has_end and @received == @highest }

pub proof fn is_complete_when_whole(battle: Battle, log: [Event]) {
  require battle.describes(log)
  claim battle.is_whole() == history.is_whole(log)
  claim (battle.delivery() is :complete) == (history.is_whole(log) and not battle.is_disputed)
}

pub type Delivery = complete | incomplete | disputed

pub fn Battle.delivery(self) -> Delivery {
  if @is_disputed { return :disputed }
  if @is_whole() { :complete } else { :incomplete }
}

// Both ends are included. A gap with no `last` runs to an END that hasn't arrived.
pub data Gap { first: Int, last: Int? }

spec fn Gap.covers(self, number: Int) -> Bool {
  @first <= number and not (@last is some(last) and last < number)
}

pub fn Battle.gaps(self, arrived: [EventNumber]) -> List<Gap> {
  claim if @tallies(arrived) { result.is_empty() == @is_whole() }

  // They cover just the numbers that haven't arrived, up to the END if that has.
  claim if @tallies(arrived) {
    every number: Int {
      result.any(gap => gap.covers(number))
        == (number >= 1
          and not (@has_end and number > @highest)
          and not arrived.any(each => each == number))
    }
  }

  var gaps = List<Gap>(), expected = 1
  for at, next in arrived {
    invariant expected == if at == 0 { 1 } else { arrived[at - 1] + 1 }
    invariant if @tallies(arrived) { expected > at and gaps.is_empty() == (expected == at + 1) }
    invariant if @tallies(arrived) {
      every number: Int {
        gaps.any(gap => gap.covers(number))
          == (1 <= number < expected and not arrived[..at].any(each => each == number))
      }
    }

    if next > expected { gaps.push(Gap { first: expected, last: next - 1 }) }
    expected = next + 1
  }

  if not @has_end { gaps.push(Gap { first: expected, last: none }) }
  gaps
}
