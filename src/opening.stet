// The opening of a battle, which is all that `first=N` asks about.
import ./events { Event }
import ./rulebook { Span }

// Returns how many events come before the first that's this many ticks or more into the battle.
pub fn size(log: [Event], first: Span?) -> Size {
  claim result <= log.size
  claim if first is some(span) {
    (every at in 0..result { log[at].tick < log[0].tick + span })
      and (result == log.size or log[result].tick >= log[0].tick + span)
  } else {
    result == log.size
  }

  // A battle that's over sooner is taken in full.
  claim if first is some(span) and log.all(event => event.tick < log[0].tick + span) {
    result == log.size
  }

  // However late a battle's clock starts, its opening isn't empty.
  claim result > 0 or log.is_empty()

  ticks = first else return log.size
  log.find_where(event => event.tick - log[0].tick >= ticks) else log.size
}
