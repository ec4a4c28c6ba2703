// One battle, and how much of it has arrived.
import server/store
import ./events { Event, EventNumber }
import ./names { Name }

pub type Battle {
  pub readonly encounter: Name,
  pub readonly rulebook: Name,
  pub readonly received: Size = 0,     // How many events are stored.
  pub readonly highest: Size = 0,      // The highest of their numbers.
  pub readonly has_end: Bool = false,  // Whether that event is the END.
  pub readonly is_disputed: Bool = false,
}

pub Battle is store.Row, Equal

pub fn Battle.new(encounter: Name, rulebook: Name) -> Battle { Battle { encounter, rulebook } }

// Whether an event with a new number fits the others. Nothing may come after an END.
pub fn Battle.can_take(self, event: Event) -> Bool {
  if event.number > @highest { not @has_end } else { event.action is not :end }
}

pub fn Battle.count(edit self, event: Event) {
  @received += 1
  @highest = max(@highest, event.number)
  if event.action is :end { @has_end = true }
}

// Builds have told two stories under this battle's name, so what's stored may be a mix of them.
pub fn Battle.dispute(edit self) { @is_disputed = true }

pub type Delivery = complete | incomplete | disputed

pub fn Battle.delivery(self) -> Delivery {
  if @is_disputed { return :disputed }
  if @has_end and @received == @highest { :complete } else { :incomplete }
}

// Both ends are included. A gap with no `last` runs to an END that hasn't arrived.
pub data Gap { first: Int, last: Int? }

// `numbers` are those of the battle's events, in order.
pub fn Battle.gaps(self, numbers: [EventNumber]) -> List<Gap> {
  var gaps = List<Gap>(), expected = 1
  for number in numbers {
    if number > expected { gaps.push(Gap { first: expected, last: number - 1 }) }
    expected = number + 1
  }

  if not @has_end { gaps.push(Gap { first: expected, last: none }) }
  gaps
}
