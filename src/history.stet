// What the first `count` events of a battle's log say, read without replaying them. These are the
// terms of the replay's claims, so they mustn't share any code with it.
import ./events { Action, Event, Hit }
import ./names { Name }
import ./rulebook { Kind, Modifier, Rulebook }

// Whether the battle's END has arrived, with every event before it.
pub spec fn is_whole(log: [Event]) -> Bool {
  log.last() is some(last)
    and last.action is :end
    and every i, event in log { event.number == i + 1 }
}

// Whether events 1 to `count` have all arrived.
pub spec fn has_first(log: [Event], count: Int) -> Bool {
  every at in 0..count { log.get(at) is some(event) and event.number == at + 1 }
}

// Whether any event has an earlier tick than the one before it.
pub spec fn clock_goes_back(log: [Event]) -> Bool {
  any at in 1..log.size { log[at].tick < log[at - 1].tick }
}

// Whether the action is by or on the character, who should therefore have joined.
pub spec fn involves(action: Action, character: Name) -> Bool {
  match action {
    :cast(caster, holder, _) => character == caster or character == holder
    :remove(holder, _) => character == holder
    :hit(hit) => character == hit.attacker or character == hit.target
    :heal(heal) => character == heal.healer or character == heal.target
    :join(..) | :end => false
  }
}

pub spec fn casts_on(log: [Event], count: Int, holder: Name) -> Int {
  claim result >= 0

  if not (0 < count <= log.size) { return 0 }
  earlier = casts_on(log, count - 1, holder)
  if log[count - 1].action is :cast(_, on, _) and on == holder { earlier + 1 } else { earlier }
}

// The team of the character's latest JOIN.
pub spec fn team_of(log: [Event], count: Int, character: Name) -> Name? {
  if not (0 < count <= log.size) { return none }
  if log[count - 1].action is :join(joined, team) and joined == character { return team }
  team_of(log, count - 1, character)
}

// Returns the event at this position if it's a hit between characters who have joined.
pub spec fn hit_at(log: [Event], at: Int) -> Hit? {
  :hit(hit) = (try log.get(at)).action else return none
  if team_of(log, at, hit.attacker) is none or team_of(log, at, hit.target) is none { return none }
  hit
}

pub spec fn knocks_out(hit: Hit, character: Name) -> Bool {
  hit.target == character and hit.health > 0 and hit.damage >= hit.health
}

// Whether the caster has cast the effect on the holder, with no REMOVE or knockout since.
pub spec fn cast_stands(
  log: [Event],
  count: Int,
  caster: Name,
  holder: Name,
  effect: Name,
) -> Bool {
  if not (0 < count <= log.size) { return false }
  if hit_at(log, count - 1) is some(hit) and knocks_out(hit, holder) { return false }
  match log[count - 1].action {
    :cast(by, on, what) if by == caster and on == holder and what == effect => true
    :remove(on, what) if on == holder and what == effect => false
    else => cast_stands(log, count - 1, caster, holder, effect)
  }
}

// The latest tick at which anyone cast the effect on the holder.
pub spec fn last_cast_at(log: [Event], count: Int, holder: Name, effect: Name) -> Int {
  if not (0 < count <= log.size) { return 0 }
  earlier = last_cast_at(log, count - 1, holder, effect)
  match log[count - 1].action {
    :cast(_, on, what) if on == holder and what == effect => max(earlier, log[count - 1].tick)
    else => earlier
  }
}

// How many hits the holder has dealt, or taken, as the kind says, since the last such cast.
pub spec fn hits_since_cast(
  log: [Event],
  count: Int,
  holder: Name,
  effect: Name,
  kind: Kind,
) -> Int {
  claim result >= 0

  if not (0 < count <= log.size) { return 0 }
  if log[count - 1].action is :cast(_, on, what) and on == holder and what == effect { return 0 }
  earlier = hits_since_cast(log, count - 1, holder, effect, kind)
  if hit_at(log, count - 1) is some(hit) and holder_in(hit, kind) == holder {
    earlier + 1
  } else {
    earlier
  }
}

pub spec fn holder_in(hit: Hit, kind: Kind) -> Name {
  if kind is :boost | :weaken { hit.attacker } else { hit.target }
}

pub spec fn helped_in(hit: Hit, kind: Kind) -> Name {
  if kind is :boost | :expose { hit.attacker } else { hit.target }
}

// Whether the caster's effect on the holder can still be active for the event at this position. It
// may have ended sooner than this says, if the latest cast didn't refresh it.
pub spec fn can_be_active(
  book: Rulebook,
  log: [Event],
  at: Int,
  caster: Name,
  holder: Name,
  effect: Name,
  kind: Kind,
) -> Bool {
  event = log.get(at) else return false
  book.rules.get(effect) is some(:modifier(rule))
    and rule.kind == kind
    and cast_stands(log, at, caster, holder, effect)
    and not (rule.ticks is some(ticks)
      and event.tick >= last_cast_at(log, at, holder, effect) + ticks)
    and not (rule.hits is some(hits) and hits_since_cast(log, at, holder, effect, kind) >= hits)
}

// Whether the caster has an active effect, and is an ally of the one that it helps and an enemy of
// the other.
pub spec fn may_earn(
  book: Rulebook,
  log: [Event],
  at: Int,
  caster: Name,
  effect: Name,
  kind: Kind,
) -> Bool {
  hit = hit_at(log, at) else return false
  team_of(log, at, caster) == team_of(log, at, helped_in(hit, kind))
    and is_on_enemy(log, at, hit)
    and can_be_active(book, log, at, caster, holder_in(hit, kind), effect, kind)
}

// What a character's hits and heals, and the hits on it, came to, apart from who earned them.
pub spec data Deeds { dealt: Int, taken: Int, friendly_fire: Int, healed: Int, wasted_healing: Int }

pub spec fn deeds_of(log: [Event], count: Int, character: Name) -> Deeds {
  if not (0 < count <= log.size) {
    return Deeds { dealt: 0, taken: 0, friendly_fire: 0, healed: 0, wasted_healing: 0 }
  }

  at = count - 1
  was = deeds_of(log, at, character)
  if hit_at(log, at) is some(hit) {
    removed = hit.health - max(hit.health - hit.damage, 0)
    dealt = if hit.attacker == character { removed } else { 0 }
    taken = if hit.target == character { removed } else { 0 }
    if is_on_enemy(log, at, hit) {
      return Deeds { ..was, dealt: was.dealt + dealt, taken: was.taken + taken }
    }

    return Deeds { ..was, friendly_fire: was.friendly_fire + dealt }
  }

  :heal(heal) = log[at].action else return was
  if heal.healer != character { return was }
  if team_of(log, at, heal.healer) is none or team_of(log, at, heal.target) is none { return was }
  wasted = max(heal.amount - heal.lacking, 0)
  Deeds {
    ..was,
    healed: was.healed + heal.amount - wasted,
    wasted_healing: was.wasted_healing + wasted,
  }
}

pub spec fn is_on_enemy(log: [Event], at: Int, hit: Hit) -> Bool {
  team_of(log, at, hit.attacker) != team_of(log, at, hit.target)
}
