// Replays a battle's events under a rulebook, to find what was active at each hit.
part proofs/replay

import ./credit { Credits, Earning, Pool }
import ./effects { Effects }
import ./events { Event, EventNumber, Heal, Hit, Tick }
import ./flaws { Faults, Flaw, is_at_fault, makes_sense }
import ./history
import ./names { Name }
import ./rulebook { Kind, Rulebook }
import ./scoreboard { Scoreboard, health_removed }

data Fighter { team: Name, effects: Effects = Effects.new() }

pub type Replay {
  now: Tick = 0,
  fighters: Map<Name, Fighter> = Map(),
  helpful_casts: Set<EventNumber> = Set(),
  pub readonly board: Scoreboard = Scoreboard.new(),
  pub readonly faults: Faults = Map(),
}

// An event that can't be played is noted as a fault, so that the rest can still be reported.
pub fn play_first(book: Rulebook, log: [Event], count: Size) -> Replay {
  require count <= log.size
  claim result.has_played(book, log, count)
  claim result.has_true_faults(book, log, count)

  var replay = Replay {}
  for at in 0..count {
    invariant replay.has_played(book, log, at) and replay.has_true_faults(book, log, at)

    spec before = replay.fighters
    _ = replay.play(book, log, at) catch flaw { _ = replay.faults.get_or_insert(flaw, at) }
    proof still_follow(before, replay.fighters, book, log, at)
  }

  replay
}

// Plays the event at this position, and returns its credits if it's a hit. A report and an
// explanation both go through here.
pub fn Replay.play(edit self, book: Rulebook, log: [Event], at: Size) -> Credits? {
  require at < log.size
  proved require @has_played(book, log, at)

  // The scores go up by exactly the credits that an explanation lists, and in no other way.
  claim if succeeds
      and result is some(credits)
      and log[at].action is :hit(hit)
      and history.is_on_enemy(log, at, hit) {
    @board.has_added_damage(old @board, hit.attacker, credits)
      and @board.has_added_prevention(old @board, hit.target, credits.prevention)
  } else {
    @board.has_same_damage(old @board) and @board.has_same_prevention(old @board)
  }

  claim @board.has_deeds(log, at + 1)
  claim @now == log[at].tick and are_within_count(@fighters, log, at + 1)
  claim if fails flaw { is_at_fault(book, log, at, flaw) }
  claim if succeeds { makes_sense(book, log, at) }
  claim identical(@faults, old @faults)
  claim come_from(@fighters, old @fighters, book, log, at)
  claim if history.hit_at(log, at) is some(hit) {
    succeeds and result is some(credits) and accounts_for(book, log, at, hit, credits)
  } else {
    fails or result is none
  }

  proof unchanged_are_left(@fighters)
  event = log[at]
  @now = event.tick

  match event.action {
    :join(character, team) => @join(character, team)
    :cast(caster, holder, effect) => @cast(book, event.number, caster, holder, effect)
    :remove(holder, effect) => @remove(book, holder, effect)
    :hit(hit) => {
      spec before = @fighters
      credits = @hit(hit)
      proof only_active_allies_earn(before, credits, book, log, at, hit)
      return credits
    }
    :heal(heal) => @heal(heal)
    :end => {}
  }

  none
}

fn Replay.check_joined(self, character: Name) {
  if not @fighters.has(character) { fail Flaw.not_joined(character) }
}

fn Replay.join(edit self, character: Name, team: Name) {
  @fighters.get_or_insert(character, Fighter { team }).team = team
  @board.add_character(character)
}

fn Replay.heal(edit self, heal: Heal) {
  @check_joined(heal.healer)
  @check_joined(heal.target)
  @board.add_heal(heal)
}

fn Replay.remove(edit self, book: Rulebook, holder: Name, effect: Name) {
  @check_joined(holder)
  if not book.rules.has(effect) { fail Flaw.no_rule(effect) }
  @fighters[holder].effects.remove(effect)
}

fn Replay.cast(
  edit self,
  book: Rulebook,
  number: EventNumber,
  caster: Name,
  holder: Name,
  effect: Name,
) {
  claim if fails :too_many_casts(name) {
    name == holder
      and @fighters.get(holder) is some(full)
      and full.effects.active_size(@now) >= 1_000
  }

  claim if succeeds and book.rules.get(effect) is some(:modifier(_)) {
    @fighters.get(holder) is some(fighter) and fighter.effects.has_cast(caster, effect)
  }

  claim size_of(@fighters, holder) <= size_of(old @fighters, holder) + if fails { 0 } else { 1 }
  claim @board.only_counts_casts(old @board)
  claim @now == old @now and only_change(@fighters, old @fighters, holder)
  claim if @fighters.get(holder) is some(fighter) and (old @fighters).get(holder) is some(earlier) {
    fighter.effects.are_left_of(earlier.effects, 0, 0)
      or (book.rules.get(effect) is some(:modifier(rule))
        and fighter.effects.grew_from(earlier.effects, @now, caster, effect, rule))
  }

  @check_joined(caster)
  @check_joined(holder)
  rule = book.rules.get(effect) else fail Flaw.no_rule(effect)
  :modifier(modifier) = rule else return

  @fighters[holder].effects.cast(number, @now, caster, effect, modifier) catch _ {
    fail Flaw.too_many_casts(holder)
  }

  @board.add_cast(caster, effect)
}

// ## Hits

fn Replay.hit(edit self, hit: Hit) -> Credits {
  claim succeeds == (old @fighters.has(hit.attacker) and old @fighters.has(hit.target))
  claim if fails { identical(self, old self) }
  claim if succeeds { is_scored(@board, old @board, old @fighters, hit, result) }
  claim if succeeds { result.total() == health_removed(hit) and result.is_fair() }
  claim if succeeds {
    is_prevention_scored(@board, old @board, old @fighters, hit, result.prevention)
  }

  claim if succeeds { result.prevention.is_fair(hit) }
  claim if succeeds { explains_while_active(old @fighters, @now, hit, result) }
  claim if succeeds { are_worn_by(@fighters, old @fighters, hit) }
  claim @now == old @now and identical(@faults, old @faults)
  claim every name: Name { size_of(@fighters, name) <= size_of(old @fighters, name) }

  @check_joined(hit.attacker)
  @check_joined(hit.target)
  spec before = @fighters
  proof unchanged_are_left(before)
  @fighters[hit.attacker].effects.expire(@now)
  @fighters[hit.target].effects.expire(@now)
  spec active = @fighters
  prove are_active_part(active, before, @now, hit)
  credits = @credit_hit(hit)
  wear(edit @fighters, hit)
  proof worn_from_part(before, active, @fighters, @now, hit)
  credits
}

// Counts a hit against the casts that it used, and ends those on a target that it knocked out.
fn wear(edit fighters: Map<Name, Fighter>, hit: Hit) {
  claim are_worn_by(fighters, old fighters, hit)
  claim every name: Name { size_of(fighters, name) <= size_of(old fighters, name) }

  proof unchanged_are_left(fighters)
  spec before = fighters
  fighters[hit.attacker].effects.count_hit(:attacker)
  spec between = fighters
  fighters[hit.target].effects.count_hit(:target)
  proof if hit.attacker == hit.target {
    effects.wear_adds_up(
      before[hit.target].effects,
      between[hit.target].effects,
      fighters[hit.target].effects,
      1,
      0,
      0,
      1,
    )
  }

  is_knockout = 0 < hit.health <= hit.damage
  if is_knockout { fighters[hit.target].effects = Effects.new() }
}

fn Replay.credit_hit(edit self, hit: Hit) -> Credits {
  claim result.total() == health_removed(hit)
    and result.is_fair()
    and result.prevention.is_fair(hit)
  claim identical(@fighters, old @fighters)
  claim explains_damage(@fighters, hit, result.earnings)
  claim explains_prevented(@fighters, hit, result.prevention.earnings)
  claim is_scored(@board, old @board, @fighters, hit, result)
  claim is_prevention_scored(@board, old @board, @fighters, hit, result.prevention)

  (attacker, target) = (@fighters[hit.attacker], @fighters[hit.target])
  if attacker.team == target.team { return @board.add_friendly_fire(hit) }

  adding = pools_for(@fighters, attacker, :boost, target, :expose)
  reducing = pools_for(@fighters, target, :guard, attacker, :weaken)
  var credits = @board.add_damage(hit, adding)
  prevention = @board.add_prevention(hit, reducing)
  proof pools_explain(@fighters, attacker, :boost, target, :expose, adding, credits.earnings)
  proof pools_explain(@fighters, target, :guard, attacker, :weaken, reducing, prevention.earnings)

  if health_removed(hit) > 0 { @note_helpful(adding) }
  if prevention.saved_health { @note_helpful(reducing) }
  credits.prevention = prevention
  credits
}

// Returns the effects that help `ally` in a hit, with its team's stakes in them. Those are of one
// kind on itself, and of another on its enemy.
fn pools_for(
  fighters: Map<Name, Fighter>,
  ally: Fighter,
  on_ally: Kind,
  enemy: Fighter,
  on_enemy: Kind,
) -> List<Pool> {
  proved require on_ally != on_enemy
  claim every pool in result { pool.kind == on_ally or pool.kind == on_enemy }
  claim has_pools_of(result, ally.effects, on_ally, fighters, ally.team)
  claim has_pools_of(result, enemy.effects, on_enemy, fighters, ally.team)

  var pools = ally.effects.pools(on_ally, name => is_on(fighters, name, ally.team))
  pools.append(enemy.effects.pools(on_enemy, name => is_on(fighters, name, ally.team)))
  pools
}

fn is_on(fighters: Map<Name, Fighter>, character: Name, team: Name) -> Bool {
  fighters.get(character) is some(fighter) and fighter.team == team
}

fn Replay.note_helpful(edit self, pools: [Pool]) {
  claim @board.only_counts_casts(old @board)

  for pool in pools {
    invariant @board.only_counts_casts(old @board)

    for influence in pool.influences {
      for stake in influence.stakes {
        for number in stake.casts {
          if @helpful_casts.add(number) { @board.add_helpful_cast(stake.caster, influence.effect) }
        }
      }
    }
  }
}

// ## What's promised

// An effect earns credit only while it's active, and only for an ally's hit on an enemy or, if it
// prevents damage, an enemy's hit on an ally.
pub spec fn accounts_for(
  book: Rulebook,
  log: [Event],
  at: Int,
  hit: Hit,
  credits: Credits,
) -> Bool {
  credits.total() == min(hit.damage, hit.health)
    and credits.is_fair()
    and credits.prevention.is_fair(hit)
    and are_of_kinds(credits.earnings, :boost, :expose)
    and are_of_kinds(credits.prevention.earnings, :guard, :weaken)
    and may_all_earn(book, log, at, credits.earnings)
    and may_all_earn(book, log, at, credits.prevention.earnings)
}

spec fn are_of_kinds(earnings: [Earning], one: Kind, other: Kind) -> Bool {
  every earning in earnings { earning.kind == one or earning.kind == other }
}

spec fn may_all_earn(book: Rulebook, log: [Event], at: Int, earnings: [Earning]) -> Bool {
  every earning in earnings {
    every share in earning.shares {
      history.may_earn(book, log, at, share.caster, earning.effect, earning.kind)
    }
  }
}

// A hit on an enemy is credited to the attacker's allies, for their boosts on the attacker and
// their exposures on the target. Nobody earns from any other hit.
spec fn explains_damage(fighters: Map<Name, Fighter>, hit: Hit, earnings: [Earning]) -> Bool {
  attacker = fighters.get(hit.attacker) else return false
  target = fighters.get(hit.target) else return false
  if attacker.team == target.team { return earnings.is_empty() }
  are_of_kinds(earnings, :boost, :expose)
    and attacker.effects.explain(earnings, :boost, name => is_on(fighters, name, attacker.team))
    and target.effects.explain(earnings, :expose, name => is_on(fighters, name, attacker.team))
}

// What such a hit didn't remove is credited to the target's allies, for their guards on the target
// and their weakenings on the attacker.
spec fn explains_prevented(fighters: Map<Name, Fighter>, hit: Hit, earnings: [Earning]) -> Bool {
  attacker = fighters.get(hit.attacker) else return false
  target = fighters.get(hit.target) else return false
  if attacker.team == target.team { return earnings.is_empty() }
  are_of_kinds(earnings, :guard, :weaken)
    and target.effects.explain(earnings, :guard, name => is_on(fighters, name, target.team))
    and attacker.effects.explain(earnings, :weaken, name => is_on(fighters, name, target.team))
}
