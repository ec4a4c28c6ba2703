// Replays a battle's events under a rulebook, to find what was active at each hit.
import ./battles { Battle }
import ./credit { Credits, Pool }
import ./effects { Effects }
import ./events { Event, EventNumber, Hit, Tick }
import ./names { Name }
import ./rulebook { Rulebook }
import ./scoreboard { Scoreboard, health_removed }

// On one character at once. This bounds the work that a hit takes.
const max_active_casts = 1_000

// A reason not to trust a battle's figures.
pub type Flaw =
  | missing_events
  | disputed
  | clock_went_back
  | no_rule(effect: Name)
  | not_joined(character: Name)
  | too_many_casts(holder: Name)

pub data Report { flaws: List<Flaw>, board: Scoreboard }

// `log` is the battle's events, in the order of their numbers.
pub fn report(battle: Battle, book: Rulebook, log: [Event]) -> Report {
  // A report has a flaw unless the battle's END has arrived, with every event before it.
  claim if result.flaws.is_empty() {
    log.last() is some(last)
      and last.action is :end
      and last.number == log.size
      and every i, event in log { event.number == i + 1 }
  }

  claim if battle.is_disputed { not result.flaws.is_empty() }

  replay = play_all(book, log)
  var flaws = List<Flaw>()
  if not is_whole(log) { flaws.push(:missing_events) }
  if battle.is_disputed { flaws.push(:disputed) }
  Report { flaws: flaws + replay.flaws.keys(), board: replay.board }
}

fn is_whole(log: [Event]) -> Bool {
  for i, event in log {
    if event.number != i + 1 { return false }
  }

  log.last() is some(last) and last.action is :end
}

// Returns none unless the event with this number is a hit that can be played.
pub fn explain(book: Rulebook, log: [Event], number: EventNumber) -> Credits? {
  at = try log.find_where(event => event.number == number)
  :hit(hit) = log[at].action else return none
  var replay = play_all(book, log[..at])
  replay.hit(log[at].tick, hit) catch _ { none }
}

data Fighter { team: Name, effects: Effects = Effects.new() }

type Replay {
  now: Tick = 0,
  fighters: Map<Name, Fighter> = Map(),
  helpful_casts: Set<EventNumber> = Set(),
  board: Scoreboard = Scoreboard.new(),
  flaws: Set<Flaw> = Set(),
}

// An event that can't be played is noted as a flaw, so that the rest can still be reported.
fn play_all(book: Rulebook, log: [Event]) -> Replay {
  var replay = Replay {}
  for event in log {
    replay.play(book, event) catch flaw { _ = replay.flaws.add(flaw) }
  }

  replay
}

fn Replay.play(edit self, book: Rulebook, event: Event) {
  if event.tick < @now { @flaws.add(:clock_went_back) }
  @now = event.tick

  match event.action {
    :join(character, team) => {
      @fighters.get_or_insert(character, Fighter { team }).team = team
      @board.add_character(character)
    }
    :cast(caster, holder, effect) => @cast(book, event.number, caster, holder, effect)
    :remove(holder, effect) => {
      @check_joined(holder)
      if not book.rules.has(effect) { fail Flaw.no_rule(effect) }
      @fighters[holder].effects.remove(effect)
    }
    :hit(hit) => _ = @hit(event.tick, hit)
    :heal(heal) => {
      @check_joined(heal.healer)
      @check_joined(heal.target)
      @board.add_heal(heal)
    }
    :end => {}
  }
}

fn Replay.check_joined(self, character: Name) {
  if not @fighters.has(character) { fail Flaw.not_joined(character) }
}

fn Replay.cast(
  edit self,
  book: Rulebook,
  number: EventNumber,
  caster: Name,
  holder: Name,
  effect: Name,
) {
  @check_joined(caster)
  @check_joined(holder)
  rule = book.rules.get(effect) else fail Flaw.no_rule(effect)
  :modifier(modifier) = rule else return

  edit held = @fighters[holder].effects
  held.expire(@now)
  if held.cast_count() >= max_active_casts and not held.is_at_limit(caster, effect) {
    fail Flaw.too_many_casts(holder)
  }

  held.cast(number, @now, caster, effect, modifier)
  @board.add_cast(caster, effect)
}

// ## Hits

fn Replay.hit(edit self, now: Tick, hit: Hit) -> Credits {
  claim if succeeds { result.total() == health_removed(hit) and result.is_fair() }

  @check_joined(hit.attacker)
  @check_joined(hit.target)
  @fighters[hit.attacker].effects.expire(now)
  @fighters[hit.target].effects.expire(now)
  credits = @credit_hit(hit)

  @fighters[hit.attacker].effects.count_hit(:boost)
  @fighters[hit.target].effects.count_hit(:expose)
  is_knockout = 0 < hit.health <= hit.damage
  if is_knockout { @fighters[hit.target].effects = Effects.new() }
  credits
}

fn Replay.credit_hit(edit self, hit: Hit) -> Credits {
  claim result.total() == health_removed(hit) and result.is_fair()
  claim identical(@fighters, old @fighters)
  claim explains(@fighters, hit, result)

  (attacker, target) = (@fighters[hit.attacker], @fighters[hit.target])
  if attacker.team == target.team { return @board.add_friendly_fire(hit) }

  var pools = attacker.effects.pools(:boost, name => is_on(@fighters, name, attacker.team))
  pools.append(target.effects.pools(:expose, name => is_on(@fighters, name, attacker.team)))
  credits = @board.add_hit(hit, pools)
  proof effects.pools_explain(
    attacker.effects,
    pools,
    credits,
    :boost,
    name => is_on(@fighters, name, attacker.team),
  )
  proof effects.pools_explain(
    target.effects,
    pools,
    credits,
    :expose,
    name => is_on(@fighters, name, attacker.team),
  )
  if health_removed(hit) > 0 { @note_helpful(pools) }
  credits
}

fn is_on(fighters: Map<Name, Fighter>, character: Name, team: Name) -> Bool {
  fighters.get(character) is some(fighter) and fighter.team == team
}

// A hit on an enemy is credited to the attacker's allies, for their boosts on the attacker and
// their exposures on the target. Nobody earns from any other hit.
spec fn explains(fighters: Map<Name, Fighter>, hit: Hit, credits: Credits) -> Bool {
  attacker = fighters.get(hit.attacker) else return false
  target = fighters.get(hit.target) else return false
  if attacker.team == target.team { return credits.earnings.is_empty() }
  attacker.effects.explain(credits, :boost, name => is_on(fighters, name, attacker.team))
    and target.effects.explain(credits, :expose, name => is_on(fighters, name, attacker.team))
}

fn Replay.note_helpful(edit self, pools: [Pool]) {
  for pool in pools {
    for influence in pool.allied {
      for stake in influence.stakes {
        for number in stake.casts {
          if @helpful_casts.add(number) { @board.add_helpful_cast(stake.caster, influence.effect) }
        }
      }
    }
  }
}
