// Checks EXPLAIN and REPORT against a referee, on drawn battles in which anyone may attack, cast,
// heal, change team or be knocked out. The referee follows README.md and NOTES.md with one plain
// list of casts and exact fractions, and calls none of our rules.
import ./amounts { Health }
import ./battles { Battle }
import ./credit { Credits }
import ./events { Action, Event, Heal, Hit }
import ./names { Name }
import ./replay
import ./rulebook { Modifier, Percent, Recast, Rulebook, Side }
import ./scoreboard { EffectScore, Score }

type Who = ann | bo | cy | dee | ogre | imp
type Spell = song | drum | roar | crack
type Adding = Side where it is :boost | :expose
type Few = Int where 1 <= it <= 3

table Power | percent: Percent | hundredths: Int {
  slight    | 0.01             | 1
  tenth     | 10               | 1_000
  fifth     | 20               | 2_000
  third     | 33.33            | 3_333
  most      | 1_000            | 100_000
}

data Setting {
  side: Adding,
  power: Power,
  stacks: Few,
  recast: Recast,
  ticks: Few?,
  hits: Few?,
  group: Bool?,
}

// Most steps are Ann's attack on the ogre or help for it, so that casts pile up.
type Step =
  | support(casts: [(Who, Spell); 3])
  | attack(damage: Health)
  | cast(caster: Who, holder: Who, spell: Spell)
  | hit(attacker: Who, target: Who, damage: Health, health: Health)
  | remove(holder: Who, spell: Spell)
  | heal(healer: Who, target: Who, amount: u8, lacking: u8)
  | join(who: Who, is_party: Bool)
  | wait

data Held { number: Int, at: Int, caster: Who, holder: Who, spell: Spell, since: Int, uses: Int }

// What a caster's effect should earn from a hit, which is exactly `top / bottom`.
data Due { caster: Who, spell: Spell, top: i128, bottom: i128 }

// A caster's effect, or with no spell, an attacker's own part.
data Account { who: Who, spell: Spell? }

type Referee {
  settings: [Setting; 4],
  now: Int = 0,
  party: Set<Who> = Set.of([Who.ann, :bo, :cy, :dee]),
  held: List<Held> = [],
  helpful: Set<Int> = Set(),
  owed: Map<Account, F64> = Map(),
  log: List<Event> = [],
  scores: Map<Name, Score> = Map(),
  effects: Map<(Name, Name), EffectScore> = Map(),
}

fn Referee.setting(self, spell: Spell) -> Setting { @settings[Int(spell)] }

fn Referee.book(self) -> Rulebook {
  var book = Rulebook {}
  for spell in Spell.all {
    setting = @setting(spell)
    book.set(spell.name, :modifier(Modifier {
      side: setting.side,
      percent: setting.power.percent,
      stacks: setting.stacks,
      recast: setting.recast,
      ticks: setting.ticks.map(ticks => ticks),
      hits: setting.hits.map(hits => 2 * hits - 1),
      group: setting.group.map(group => Name("{group}")),
    }))
  }

  book
}

fn Referee.record(edit self, action: Action) {
  @log.push(Event { number: @log.size + 1, tick: @now, action })
}

fn Referee.take_step(edit self, step: Step) {
  match step {
    :support(casts) => for (caster, spell) in casts {
      @cast(caster, if @setting(spell).side is :boost { :ann } else { :ogre }, spell)
    }
    :attack(damage) => @hit(:ann, :ogre, damage, amounts.max_health)
    :cast(caster, holder, spell) => @cast(caster, holder, spell)
    :hit(attacker, target, damage, health) => @hit(attacker, target, damage, health)
    :remove(holder, spell) => {
      @record(:remove(holder.name, spell.name))
      @held.retain(cast => (cast.holder, cast.spell) != (holder, spell))
    }
    :heal(healer, target, amount, lacking) => {
      @record(:heal(Heal { healer: healer.name, target: target.name, amount, lacking }))
      @scores[healer.name].healed += min(amount, lacking)
      @scores[healer.name].wasted_healing += max(Int(amount) - lacking, 0)
    }
    :join(who, is_party) => {
      @record(:join(who.name, if is_party { "party" } else { "foes" }))
      if is_party { @party.add(who) } else { @party.swap_remove(who) }
      _ = @scores.get_or_insert(who.name, Score {})
    }
    :wait => @now += 1
  }

  @held = @held.filter(cast => {
    setting = @setting(cast.spell)
    not (setting.ticks is some(ticks) and @now - cast.since >= ticks)
      and not (setting.hits is some(hits) and cast.uses >= 2 * hits - 1)
  })
}

// ## Casts

fn Referee.casts_of(self, holder: Who, spell: Spell) -> List<Held> {
  @held.filter(cast => cast.holder == holder and cast.spell == spell)
}

fn Referee.cast(edit self, caster: Who, holder: Who, spell: Spell) {
  @record(:cast(caster.name, holder.name, spell.name))
  @scores[caster.name].casts += 1
  @effects.get_or_insert((caster.name, spell.name), EffectScore {}).casts += 1

  setting = @setting(spell)
  var cast = Held { number: @log.size, at: @now, caster, holder, spell, since: @now, uses: 0 }
  if setting.recast is :keep and @casts_of(holder, spell).first() is some(first) {
    (cast.since, cast.uses) = (first.since, first.uses)
  }

  own = @casts_of(holder, spell).filter(each => each.caster == caster)
  if own.size == setting.stacks { @held.retain(each => each != own[0]) }
  @held.push(cast)

  if setting.recast is not :refresh { return }
  rivals = @casts_of(holder, spell)
  for edit each in @held {
    if rivals.has(each) and rivals.count(rival => rival.at > each.at) < setting.stacks {
      (each.since, each.uses) = (@now, 0)
    }
  }
}

// ## Hits

// In hundredths of a percent.
fn Referee.strength(self, holder: Who, spell: Spell) -> Int {
  min(@casts_of(holder, spell).size, @setting(spell).stacks) * @setting(spell).power.hundredths
}

// Returns the casts that share one strength with this one, or none if it's outdone in its group.
fn Referee.sharers(self, cast: Held) -> List<Held>? {
  setting = @setting(cast.spell)
  if setting.group is none { return @casts_of(cast.holder, cast.spell) }
  group = @held.filter(
    each => each.holder == cast.holder
      and (@setting(each.spell).side, @setting(each.spell).group) == (setting.side, setting.group)
  )
  strength = @strength(cast.holder, cast.spell)
  if group.any(each => @strength(each.holder, each.spell) > strength) { return none }
  group.filter(each => @strength(each.holder, each.spell) == strength)
}

// One plus the strength that these casts give.
fn Referee.multiplier(self, casts: [Held]) -> Int {
  firsts = casts.filter(cast => @sharers(cast) is some(sharers) and sharers[0] == cast)
  10_000 + firsts.sum(cast => @strength(cast.holder, cast.spell))
}

fn Referee.hit(edit self, attacker: Who, target: Who, damage: Health, health: Health) {
  @record(:hit(Hit { attacker: attacker.name, target: target.name, damage, health }))
  credits = replay.explain(@book(), @log, @log.size) else panic("a hit wasn't explained")
  removed = min(damage, health)
  boosts = @held.filter(cast => cast.holder == attacker and @setting(cast.spell).side is :boost)
  exposures = @held.filter(cast => cast.holder == target and @setting(cast.spell).side is :expose)
  if @party.has(attacker) == @party.has(target) {
    expect credits == Credits { attacker: removed, earnings: [] }
    @scores[attacker.name].friendly_fire += removed
  } else {
    dues = @dues(attacker, removed, boosts, exposures)
    expect_paid(credits, dues)
    @expect_most_owed_paid(unpaid_by(credits, attacker, dues))
    @add_up(attacker, removed, credits)
    @scores[target.name].taken += removed
  }

  for edit cast in @held {
    if boosts.has(cast) or exposures.has(cast) { cast.uses += 1 }
  }

  if removed > 0 and removed == health { @held.retain(cast => cast.holder != target) }
}

fn Referee.dues(
  edit self,
  attacker: Who,
  removed: Int,
  boosts: [Held],
  exposures: [Held],
) -> List<Due> {
  (boosted, exposed) = (@multiplier(boosts), @multiplier(exposures))
  var dues = List<Due>()
  for cast in boosts + exposures {
    if @party.has(cast.caster) != @party.has(attacker) { continue }
    sharers = @sharers(cast) else continue
    if removed > 0 and @helpful.add(cast.number) {
      @scores[cast.caster.name].helpful_casts += 1
      @effects[(cast.caster.name, cast.spell.name)].helpful_casts += 1
    }

    // What an effect adds is averaged over having the other side's effects, and not having them.
    setting = @setting(cast.spell)
    other_side = 10_000 + if setting.side is :boost { exposed } else { boosted }
    top = i128(removed) * other_side * @strength(cast.holder, cast.spell)
    tied_spells = Spell.all.count(spell => sharers.any(each => each.spell == spell))
    bottom = i128(2) * boosted * exposed * tied_spells * @casts_of(cast.holder, cast.spell).size
    if edit dues.first_where(due => (due.caster, due.spell) == (cast.caster, cast.spell))
        is some(due) {
      due.top += top
    } else {
      dues.push(Due { caster: cast.caster, spell: cast.spell, top, bottom })
    }
  }

  dues
}

// Each caster, and each effect in all, is less than a point from what it's due. Nobody else is
// paid.
fn expect_paid(credits: Credits, dues: [Due]) {
  expect credits.earnings.sum(earning => earning.shares.size) == dues.size
  for due in dues {
    earning = credits.earnings.first_where(each => each.effect == due.spell.name)
      else panic("an effect wasn't paid")
    share = earning.shares.first_where(each => each.caster == due.caster.name)
      else panic("a caster wasn't paid")
    expect (due.bottom * share.amount - due.top).abs() < due.bottom

    in_all: i128 = dues.filter(each => each.spell == due.spell).map(each => each.top).sum()
    expect (due.bottom * earning.shares.sum(each => each.amount) - in_all).abs() < due.bottom
  }
}

// Returns how far the hit left each account short of its exact share.
fn unpaid_by(credits: Credits, attacker: Who, dues: [Due]) -> Map<Account, F64> {
  var unpaid = Map<Account, F64>()
  for due in dues {
    shares =
      credits.earnings.filter(each => each.effect == due.spell.name).flat_map(each => each.shares)
    amount = shares.filter(each => each.caster == due.caster.name).sum(each => each.amount)
    unpaid[Account { who: due.caster, spell: due.spell }] =
      F64(Int(due.top - due.bottom * amount)) / F64(Int(due.bottom))
  }

  unpaid[Account { who: attacker, spell: none }] = -unpaid.values().sum()
  unpaid
}

// No spare point could have gone to someone who was owed more, by over a millionth. A point can
// move within an effect, or from an effect that was rounded up to one that was rounded down.
fn Referee.expect_most_owed_paid(edit self, unpaid: Map<Account, F64>) {
  var by_spell = Map<Spell?, F64>()
  for account, amount in unpaid {
    @owed.get_or_insert(account, 0.0) += amount
    by_spell.get_or_insert(account.spell, 0.0) += amount
  }

  for from, _ in unpaid {
    for to, _ in unpaid {
      if can_pass_point(unpaid[from], unpaid[to])
          and (from.spell == to.spell or can_pass_point(by_spell[from.spell], by_spell[to.spell])) {
        expect @owed[from] + 1.0 >= @owed[to] - 1.1e-6
      }
    }
  }
}

// Whether the first was rounded up and the second down, each by more than a sliver.
fn can_pass_point(from: F64, to: F64) -> Bool { from < -1e-7 and to > 1e-7 }

// The referee's scores come from the explained hits, so the report has to add up to those.
fn Referee.add_up(edit self, attacker: Who, removed: Int, credits: Credits) {
  @scores[attacker.name].dealt += removed
  @scores[attacker.name].own += credits.attacker
  for earning in credits.earnings {
    for share in earning.shares {
      @effects[(share.caster, earning.effect)].credit += share.amount
      edit score = @scores[share.caster]
      if share.caster == attacker.name {
        score.own += share.amount
      } else {
        score.support += share.amount
      }
    }
  }
}

test "each hit is explained as the referee has it, and the report adds them up" (
  settings: [Setting; 4],
  steps: [Step; 40],
) {
  var referee = Referee { settings }
  for who in Who.all { referee.take_step(:join(who, referee.party.has(who))) }
  for step in steps { referee.take_step(step) }
  referee.record(:end)

  (book, log) = (referee.book(), referee.log)
  report = replay.report(Battle("cave", "v1"), book, log)
  expect report.flaws.is_empty()

  // The referee keeps what's owed in its own way.
  var characters = copy report.board.characters, effects = copy report.board.effects
  for _, edit score in characters { score.owed = 0 }
  for _, edit score in effects { score.owed = 0 }
  expect characters == referee.scores
  expect effects == referee.effects

  // Later events don't change how a hit is explained, and only a hit is.
  for i, event in log {
    explained = replay.explain(book, log, event.number)
    expect explained == replay.explain(book, log[..i + 1], event.number)
    expect (explained is not none) == (event.action is :hit(_))
  }
}
