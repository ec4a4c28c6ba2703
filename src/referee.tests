// Checks EXPLAIN and REPORT against a referee, on drawn battles in which anyone may attack, cast,
// heal, change team or be knocked out. The referee follows README.md and NOTES.md with one plain
// list of casts and exact fractions, and calls none of our rules.
import ./amounts { Health }
import ./credit { Credits, Earning }
import ./events { Action, Event, Heal, Hit }
import ./names { Name }
import ./reports { Report }
import ./rulebook { Kind, Modifier, Percent, Recast, Rulebook }
import ./samples { Sample }
import ./scoreboard { EffectScore, Score }

type Who = ann | bo | cy | dee | ogre | imp
type Few = Int where 1 <= it <= 3

table Spell | is_reduction: Bool {
  song      | false
  drum      | false
  roar      | false
  crack     | false
  ward      | true
  veil      | true
  wall      | true
  hex       | true
}

type Offensive = Spell where not it.is_reduction
type Defensive = Spell where it.is_reduction

table Power | percent: Percent | hundredths: Int {
  slight    | 0.01             | 1
  tenth     | 10               | 1_000
  fifth     | 20               | 2_000
  third     | 33.33            | 3_333
  most      | 1_000            | 100_000
}

data Setting {
  is_on_attacker: Bool,
  power: Power,
  stacks: Few,
  recast: Recast,
  ticks: Few?,
  hits: Few?,
  group: Bool?,
}

// Most steps are hits between Ann and the ogre, or help for her, so that casts pile up.
type Step =
  | support(casts: [(Who, Offensive); 3])
  | attack(damage: Health)
  | protect(casts: [(Who, Defensive); 3])
  | suffer(damage: Health, left: Health)
  | cast(caster: Who, holder: Who, spell: Spell)
  | hit(attacker: Who, target: Who, damage: Health, health: Health)
  | remove(holder: Who, spell: Spell)
  | heal(healer: Who, target: Who, amount: u8, lacking: u8)
  | join(who: Who, is_party: Bool)
  | wait

data Held { number: Int, at: Int, caster: Who, holder: Who, spell: Spell, since: Int, uses: Int }

// What a caster's effect should earn from a hit, which is exactly `top / bottom`.
data Due { caster: Who, spell: Spell, top: i128, bottom: i128 }

// A caster's effect, or with no spell, an attacker's own part.
data Account { who: Who, spell: Spell? }

type Referee {
  settings: [Setting; 8],
  now: Int = 0,
  party: Set<Who> = Set.of([Who.ann, :bo, :cy, :dee]),
  held: List<Held> = [],
  helpful: Set<Int> = Set(),
  owed: Map<Account, F64> = Map(),
  log: List<Event> = [],
  scores: Map<Name, Score> = Map(),
  effects: Map<(Name, Name), EffectScore> = Map(),
}

fn Referee.setting(self, spell: Spell) -> Setting { @settings[Int(spell)] }

fn Referee.kind(self, spell: Spell) -> Kind {
  match (spell.is_reduction, @setting(spell).is_on_attacker) {
    (false, true) => :boost
    (false, false) => :expose
    (true, true) => :weaken
    (true, false) => :guard
  }
}

fn Referee.book(self) -> Rulebook {
  var book = Rulebook {}
  for spell in Spell.all {
    setting = @setting(spell)
    book.set(spell.name, :modifier(Modifier {
      kind: @kind(spell),
      percent: if spell.is_reduction and setting.power is :most {
        90
      } else {
        setting.power.percent
      },
      stacks: setting.stacks,
      recast: setting.recast,
      ticks: setting.ticks.map(ticks => ticks),
      hits: setting.hits.map(hits => 2 * hits - 1),
      group: setting.group.map(group => Name("{group}")),
    }))
  }

  book
}

fn Referee.record(edit self, action: Action) {
  @log.push(Event { number: @log.size + 1, tick: @now, action })
}

fn Referee.take_step(edit self, step: Step) {
  match step {
    :support(casts) => for (caster, spell) in casts {
      @cast(caster, if @kind(spell) is :boost { :ann } else { :ogre }, spell)
    }
    :attack(damage) => @hit(:ann, :ogre, damage, amounts.max_health)
    :protect(casts) => for (caster, spell) in casts {
      @cast(caster, if @kind(spell) is :guard { :ann } else { :ogre }, spell)
    }
    :suffer(damage, left) => @hit(:ogre, :ann, damage, min(damage + left, amounts.max_health))
    :cast(caster, holder, spell) => @cast(caster, holder, spell)
    :hit(attacker, target, damage, health) => @hit(attacker, target, damage, health)
    :remove(holder, spell) => {
      @record(:remove(holder.name, spell.name))
      @held.retain(cast => (cast.holder, cast.spell) != (holder, spell))
    }
    :heal(healer, target, amount, lacking) => {
      @record(:heal(Heal { healer: healer.name, target: target.name, amount, lacking }))
      @scores[healer.name].healed += min(amount, lacking)
      @scores[healer.name].wasted_healing += max(Int(amount) - lacking, 0)
    }
    :join(who, is_party) => {
      @record(:join(who.name, if is_party { "party" } else { "foes" }))
      if is_party { @party.add(who) } else { @party.swap_remove(who) }
      _ = @scores.get_or_insert(who.name, Score {})
    }
    :wait => @now += 1
  }

  @held = @held.filter(cast => {
    setting = @setting(cast.spell)
    not (setting.ticks is some(ticks) and @now - cast.since >= ticks)
      and not (setting.hits is some(hits) and cast.uses >= 2 * hits - 1)
  })
}

// ## Casts

fn Referee.casts_of(self, holder: Who, spell: Spell) -> List<Held> {
  @held.filter(cast => cast.holder == holder and cast.spell == spell)
}

fn Referee.held_by(self, holder: Who, kind: Kind) -> List<Held> {
  @held.filter(cast => cast.holder == holder and @kind(cast.spell) == kind)
}

fn Referee.cast(edit self, caster: Who, holder: Who, spell: Spell) {
  @record(:cast(caster.name, holder.name, spell.name))
  @scores[caster.name].casts += 1
  @effects.get_or_insert((caster.name, spell.name), EffectScore {}).casts += 1

  setting = @setting(spell)
  var cast = Held { number: @log.size, at: @now, caster, holder, spell, since: @now, uses: 0 }
  if setting.recast is :keep and @casts_of(holder, spell).first() is some(first) {
    (cast.since, cast.uses) = (first.since, first.uses)
  }

  own = @casts_of(holder, spell).filter(each => each.caster == caster)
  if own.size == setting.stacks { @held.retain(each => each != own[0]) }
  @held.push(cast)

  if setting.recast is not :refresh { return }
  rivals = @casts_of(holder, spell)
  for edit each in @held {
    if rivals.has(each) and rivals.count(rival => rival.at > each.at) < setting.stacks {
      (each.since, each.uses) = (@now, 0)
    }
  }
}

// ## Hits

// In hundredths of a percent.
fn Referee.strength(self, holder: Who, spell: Spell) -> Int {
  power = @setting(spell).power
  hundredths = if spell.is_reduction and power is :most { 9_000 } else { power.hundredths }
  min(@casts_of(holder, spell).size, @setting(spell).stacks) * hundredths
}

// Returns the casts that share one strength with this one, or none if it's outdone in its group.
fn Referee.sharers(self, cast: Held) -> List<Held>? {
  setting = @setting(cast.spell)
  if setting.group is none { return @casts_of(cast.holder, cast.spell) }
  group = @held.filter(
    each => each.holder == cast.holder
      and (@kind(each.spell), @setting(each.spell).group) == (@kind(cast.spell), setting.group)
  )
  strength = @strength(cast.holder, cast.spell)
  if group.any(each => @strength(each.holder, each.spell) > strength) { return none }
  group.filter(each => @strength(each.holder, each.spell) == strength)
}

fn Referee.total_strength(self, casts: [Held]) -> Int {
  firsts = casts.filter(cast => @sharers(cast) is some(sharers) and sharers[0] == cast)
  firsts.sum(cast => @strength(cast.holder, cast.spell))
}

fn Referee.hit(edit self, attacker: Who, target: Who, damage: Health, health: Health) {
  @record(:hit(Hit { attacker: attacker.name, target: target.name, damage, health }))
  credits = Sample { book: @book(), log: @log }.explain(@log.size)?.credits
    else panic("a hit wasn't explained")
  removed = min(damage, health)
  (boosts, exposures) = (@held_by(attacker, :boost), @held_by(target, :expose))
  (weakenings, guards) = (@held_by(attacker, :weaken), @held_by(target, :guard))
  if @party.has(attacker) == @party.has(target) {
    expect credits == Credits { attacker: removed, earnings: [] }
    @scores[attacker.name].friendly_fire += removed
  } else {
    dues = @damage_dues(attacker, removed, boosts, exposures)
    expect_paid(credits.earnings, dues)
    var unpaid = unpaid_by(credits.earnings, dues)
    unpaid[Account { who: attacker, spell: none }] = -unpaid.values().sum()
    @expect_most_owed_paid(unpaid)
    @add_up(attacker, removed, credits)
    @scores[target.name].taken += removed
    @judge_prevented(credits.prevention.earnings, target, damage, health, guards, weakenings)
  }

  for edit cast in @held {
    if (boosts + exposures + guards + weakenings).has(cast) { cast.uses += 1 }
  }

  if removed > 0 and removed == health { @held.retain(cast => cast.holder != target) }
}

fn Referee.damage_dues(
  edit self,
  attacker: Who,
  removed: Int,
  boosts: [Held],
  exposures: [Held],
) -> List<Due> {
  (boosted, exposed) = (10_000 + @total_strength(boosts), 10_000 + @total_strength(exposures))

  // What an effect adds is averaged over having the other kind's effects, and not having them.
  per = i128(2) * boosted * exposed
  for_boosts = @dues(attacker, boosts, i128(removed) * (10_000 + exposed), per)
  for_boosts + @dues(attacker, exposures, i128(removed) * (10_000 + boosted), per)
}

// Returns what's due to this character's team, at `points / per` for each unit of strength.
fn Referee.dues(edit self, ally: Who, casts: [Held], points: i128, per: i128) -> List<Due> {
  var dues = List<Due>()
  for cast in casts {
    if @party.has(cast.caster) != @party.has(ally) { continue }
    sharers = @sharers(cast) else continue
    if points > 0 and @helpful.add(cast.number) {
      @scores[cast.caster.name].helpful_casts += 1
      @effects[(cast.caster.name, cast.spell.name)].helpful_casts += 1
    }

    top = points * @strength(cast.holder, cast.spell)
    tied_spells = Spell.all.count(spell => sharers.any(each => each.spell == spell))
    bottom = per * tied_spells * @casts_of(cast.holder, cast.spell).size
    if edit dues.first_where(due => (due.caster, due.spell) == (cast.caster, cast.spell))
        is some(due) {
      due.top += top
    } else {
      dues.push(Due { caster: cast.caster, spell: cast.spell, top, bottom })
    }
  }

  dues
}

// Each caster, and each effect in all, is less than a point from what it's due. Nobody else is
// paid.
fn expect_paid(earnings: [Earning], dues: [Due]) {
  expect earnings.sum(earning => earning.shares.size) == dues.size
  for due in dues {
    earning = earnings.first_where(each => each.effect == due.spell.name)
      else panic("an effect wasn't paid")
    share = earning.shares.first_where(each => each.caster == due.caster.name)
      else panic("a caster wasn't paid")
    expect (due.bottom * share.amount - due.top).abs() < due.bottom

    in_all: i128 = dues.filter(each => each.spell == due.spell).map(each => each.top).sum()
    expect (due.bottom * earning.shares.sum(each => each.amount) - in_all).abs() < due.bottom
  }
}

// Returns how far the hit left each account short of its exact share.
fn unpaid_by(earnings: [Earning], dues: [Due]) -> Map<Account, F64> {
  var unpaid = Map<Account, F64>()
  for due in dues {
    shares = earnings.filter(each => each.effect == due.spell.name).flat_map(each => each.shares)
    amount = shares.filter(each => each.caster == due.caster.name).sum(each => each.amount)
    unpaid[Account { who: due.caster, spell: due.spell }] =
      F64(due.top - due.bottom * amount) / F64(due.bottom)
  }

  unpaid
}

// No spare point could have gone to someone who was owed more, by over a millionth. A point can
// move within an effect, or from an effect that was rounded up to one that was rounded down.
fn Referee.expect_most_owed_paid(edit self, unpaid: Map<Account, F64>) {
  var by_spell = Map<Spell?, F64>()
  for account, amount in unpaid {
    @owed.get_or_insert(account, 0.0) += amount
    by_spell.get_or_insert(account.spell, 0.0) += amount
  }

  for from, _ in unpaid {
    for to, _ in unpaid {
      if can_pass_point(unpaid[from], unpaid[to])
          and (from.spell == to.spell or can_pass_point(by_spell[from.spell], by_spell[to.spell])) {
        expect @owed[from] + 1.0 >= @owed[to] - 1.1e-6
      }
    }
  }
}

// Whether the first was rounded up and the second down, each by more than a sliver.
fn can_pass_point(from: F64, to: F64) -> Bool { from < -1e-7 and to > 1e-7 }

// The referee's scores come from the explained hits, so the report has to add up to those.
fn Referee.add_up(edit self, attacker: Who, removed: Int, credits: Credits) {
  @scores[attacker.name].dealt += removed
  @scores[attacker.name].own += credits.attacker
  for earning in credits.earnings {
    for share in earning.shares {
      @effects[(share.caster, earning.effect)].damage.earned += share.amount
      edit score = @scores[share.caster]
      if share.caster == attacker.name {
        score.own += share.amount
      } else {
        score.support += share.amount
      }
    }
  }
}

// ## What was prevented

fn Referee.judge_prevented(
  edit self,
  earnings: [Earning],
  target: Who,
  damage: Int,
  health: Int,
  guards: [Held],
  weakenings: [Held],
) {
  (guarded, weakened) = (@total_strength(guards), @total_strength(weakenings))
  (g, w) = (min(guarded, 9_000), min(weakened, 9_000))
  passed = i128(10_000 - g) * (10_000 - w)
  stopped = 100_000_000 - passed

  // These are in points, times `passed`.
  left = passed * max(health - damage, 0)
  saved = min(stopped * damage, left)
  var dues = @dues(target, guards, saved * g * (20_000 - w), 2 * passed * stopped * guarded)
  dues += @dues(target, weakenings, saved * w * (20_000 - g), 2 * passed * stopped * weakened)
  expect_paid(earnings, dues)
  unpaid = unpaid_by(earnings, dues)
  @expect_most_owed_paid(unpaid)
  @expect_total_rounded(unpaid)

  for earning in earnings {
    for share in earning.shares {
      @effects[(share.caster, earning.effect)].prevention.earned += share.amount
      edit score = @scores[share.caster]
      if share.caster == target.name {
        score.self_defense += share.amount
      } else {
        score.protection += share.amount
      }
    }
  }

  for who in Who.all {
    if saved == left > 0 and who != target and dues.any(due => due.caster == who) {
      @scores[who.name].rescues += 1
    }
  }
}

// A total was rounded up only if all who got a spare point were owed half of one, and down only if
// nobody who could have had another is.
fn Referee.expect_total_rounded(self, unpaid: Map<Account, F64>) {
  in_all = unpaid.values().sum()
  expect in_all.abs() < 1.0 - 1e-13
  for account, amount in unpaid {
    in_spell =
      unpaid.filter_map((each, part) => if each.spell == account.spell { part } else { none }).sum()
    if in_all < -1e-13 and amount < 0.0 and in_spell < -1e-13 {
      expect @owed[account] + 1.0 > 0.5 - 0.6e-6
    }

    if in_all > 1e-13 and amount > 0.0 and in_spell > 1e-13 { expect @owed[account] < 0.5 - 0.4e-6 }
  }
}

// ## Battles

fn refereed(settings: [Setting; 8], steps: [Step]) -> Referee {
  var referee = Referee { settings }
  for who in Who.all { referee.take_step(:join(who, referee.party.has(who))) }
  for step in steps { referee.take_step(step) }
  referee.record(:end)
  referee
}

fn Referee.expect_scores(self, report: Report) {
  expect report.flaws.is_empty()

  // The referee keeps what's owed in its own way.
  var characters = copy report.board.characters, effects = copy report.board.effects
  for _, edit score in characters { score.owed = 0 }
  for _, edit score in effects { (score.damage.owed, score.prevention.owed) = (0, 0) }
  expect characters == @scores
  expect effects == @effects
}

test "each hit is explained as the referee has it, and the report adds them up" (
  settings: [Setting; 8],
  steps: [Step; 60],
) {
  referee = refereed(settings, steps)
  (book, log) = (referee.book(), referee.log)
  battle = Sample { book, log }
  referee.expect_scores(battle.report())

  // Later events don't change how a hit is explained, and only a hit is.
  for i, event in log {
    explained = battle.explain(event.number)?.credits
    expect explained == Sample { book, log: log[..i + 1] }.explain(event.number)?.credits
    expect (explained is not none) == (event.action is :hit(_))
  }
}

test "each opening adds up its explained hits, as if the battle had ended there" (
  settings: [Setting; 8],
  steps: [Step; 60],
  start: u32,
) {
  whole = refereed(settings, steps)
  log = whole.log.map(event => Event { ..event, tick: event.tick + start })
  battle = Sample { book: whole.book(), log }

  // Each wait ends a tick, and so ends an opening.
  for at, step in steps {
    if step is not :wait { continue }
    ended = refereed(settings, steps[..at])
    ended.expect_scores(battle.report(first: ended.now + 1))
  }

  whole.expect_scores(battle.report(first: whole.now + 1))
}

test "correcting an `other` to a guard or a weakening changes no credit for damage or healing" (
  settings: [Setting; 8],
  steps: [Step; 40],
  leaps: [Bool; 7],
) {
  referee = refereed(settings, steps)
  var uncorrected = referee.book(), log = copy referee.log
  for spell in Spell.all {
    if spell.is_reduction { uncorrected.set(spell.name, :other) }
  }

  // That holds even in a flawed battle, whose clock leaps ahead and goes back.
  for edit event in log {
    if leaps[event.number % 7] { event.tick += 3 }
  }

  expect credit_under(uncorrected, log) == credit_under(referee.book(), log)
}

fn credit_under(book: Rulebook, log: [Event]) -> (List<List<Int>>, List<(Int, List<Earning>)>) {
  battle = Sample { book, log }
  scores = battle.report().board.characters.values()
  (
    scores.map(
      each => [
        each.own,
        each.support,
        each.dealt,
        each.friendly_fire,
        each.healed,
        each.wasted_healing,
      ].list()
    ),
    battle.credits().map(credits => (credits.attacker, credits.earnings)),
  )
}
