// What each character and each effect has contributed to one battle.
part proofs/scoreboard

import ./amounts { Health }
import ./credit { Account, Credits, Earning, Pool, Prevention, Share }
import ./debts { Debt }
import ./events { Event, Heal, Hit }
import ./history { Deeds }
import ./names { Name }

pub data Score {
  dealt: Int = 0,          // Health that this character's hits took from enemies.
  own: Int = 0,            // The part of that which no ally earned.
  support: Int = 0,        // What this character's effects earned from allies' hits.
  friendly_fire: Int = 0,  // Health that this character's hits took from its own team.
  taken: Int = 0,          // Health that enemies' hits took from this character.
  self_defense: Int = 0,   // What this character's effects prevented in hits on itself,
  protection: Int = 0,     // and in hits on its allies.
  rescues: Int = 0,        // How many of those would have knocked the ally out at full damage.
  healed: Int = 0,
  wasted_healing: Int = 0,
  casts: Int = 0,
  helpful_casts: Int = 0,
  owed: Debt = 0,  // For the part of this character's hits that no effect earned.
}

// The figures that reports and averages show, by these names and in this order.
pub type CharacterMeasure =
  | contribution
  | own
  | support
  | dealt
  | friendly_fire
  | healed
  | wasted_healing
  | casts
  | never_helped
  | taken
  | self_defense
  | protection
  | rescues

pub fn Score.measure(self, measure: CharacterMeasure) -> Int {
  match measure {
    :contribution => @own + @support
    :own => @own
    :support => @support
    :dealt => @dealt
    :friendly_fire => @friendly_fire
    :healed => @healed
    :wasted_healing => @wasted_healing
    :casts => @casts
    :never_helped => @casts - @helpful_casts
    :taken => @taken
    :self_defense => @self_defense
    :protection => @protection
    :rescues => @rescues
  }
}

pub data EffectScore {
  credit: Int = 0,
  casts: Int = 0,
  helpful_casts: Int = 0,
  prevented: Int = 0,
  owed: Debt = 0,
  owed_for_prevented: Debt = 0,
}

pub type EffectMeasure = credit | casts | never_helped | prevented

pub fn EffectScore.measure(self, measure: EffectMeasure) -> Int {
  match measure {
    :credit => @credit
    :casts => @casts
    :never_helped => @casts - @helpful_casts
    :prevented => @prevented
  }
}

pub type Scoreboard {
  pub readonly characters: Map<Name, Score> = Map(),
  pub readonly effects: Map<(Name, Name), EffectScore> = Map(),  // By caster and effect.
}
  // Sharing moves credit between characters, and never makes or loses any.
  claim @characters.values().sum(score => score.own + score.support - score.dealt) == 0

pub fn Scoreboard.new() -> Scoreboard { Scoreboard {} }

pub fn Scoreboard.score(self, character: Name) -> Score { @characters.get(character) else Score {} }

pub fn Scoreboard.credit(self, caster: Name, effect: Name) -> Int {
  @effects.get((caster, effect))?.credit else 0
}

fn Scoreboard.account(self, caster: Name, effect: Name) -> Account {
  score = @effects.get((caster, effect)) else EffectScore {}
  Account { earned: score.credit, owed: score.owed }
}

pub fn Scoreboard.add_character(edit self, character: Name) {
  if not @characters.has(character) { @characters[character] = Score {} }
}

// ## Damage

// Damage beyond the target's health removes nothing.
pub fn health_removed(hit: Hit) -> Health {
  claim result == hit.health - max(hit.health - hit.damage, 0)

  min(hit.damage, hit.health)
}

// Credits a hit on an enemy.
pub fn Scoreboard.add_hit(edit self, hit: Hit, pools: [Pool]) -> Credits {
  proved require every pool in pools { not pool.side.is_reduction() }
  claim result.total() == health_removed(hit) and result.is_fair()
  claim credit.are_for(result.earnings, pools) and result.follow_formula(health_removed(hit), pools)
  claim result.pay_most_owed(
    health_removed(hit),
    pools,
    (old self).score(hit.attacker).owed,
    (caster, effect) => (old self).account(caster, effect),
  )
  claim @has_added(old self, hit.attacker, result)
  claim @has_carried(old self, hit.attacker, result.earnings)
  claim @has_same_prevention(old self)
  claim every name: Name {
    was = (old self).deeds(name)
    @deeds(name) == Deeds {
      ..was,
      dealt: was.dealt + if name == hit.attacker { health_removed(hit) } else { 0 },
      taken: was.taken + if name == hit.target { health_removed(hit) } else { 0 },
    }
  }

  removed = health_removed(hit)
  credits = credit.divide_hit(
    removed,
    pools,
    @score(hit.attacker).owed,
    (caster, effect) => @account(caster, effect),
  )
  @add_damage(hit, removed)
  spec unshared = self
  for at, earning in credits.earnings {
    spec done = credits.earnings[..at]

    invariant @has_carried(unshared, hit.attacker, done)
    invariant @has_same_prevention(unshared)
    invariant every name: Name { @deeds(name) == unshared.deeds(name) }
    invariant every name: Name {
      earned = done.sum(each => credit.earned_in(each.shares, name))
      @score(name).own
          == unshared.score(name).own
            + (if name == hit.attacker { earned - done.sum(each => each.total()) } else { 0 })
        and @score(name).support
          == unshared.score(name).support + (if name == hit.attacker { 0 } else { earned })
    }

    invariant every name: Name {
      every effect: Name {
        @credit(name, effect)
          == unshared.credit(name, effect) + done.sum(each => if each.effect == effect {
            credit.earned_in(each.shares, name)
          } else {
            0
          })
      }
    }

    @pass_earning(hit.attacker, earning)
  }

  credits
}

// It's all the attacker's own, until the effects' earnings are passed on.
fn Scoreboard.add_damage(edit self, hit: Hit, removed: Health) {
  claim identical(@effects, old @effects)
  claim every name: Name {
    @score(name).has_added_damage(
      (old self).score(name),
      if name == hit.attacker { removed } else { 0 },
      if name == hit.target { removed } else { 0 },
    )
  }

  @characters.get_or_insert(hit.target, Score {}).taken += removed
  edit score = @characters.get_or_insert(hit.attacker, Score {})
  score.dealt += removed
  score.own += removed
}

fn Scoreboard.pass_earning(edit self, attacker: Name, earning: Earning) {
  claim @has_passed(old self, attacker, earning.effect, earning.shares)
  claim @has_same_prevention(old self)

  for at, share in earning.shares {
    invariant @has_passed(old self, attacker, earning.effect, earning.shares[..at])
    invariant @has_same_prevention(old self)

    @pass_credit(attacker, earning.effect, share)
  }
}

// What attackers earn by strengthening themselves stays their own.
fn Scoreboard.pass_credit(edit self, attacker: Name, effect: Name, share: Share) {
  Share { caster, amount, unpaid, .. } = share
  edit earner = @effects.get_or_insert((caster, effect), EffectScore {})
  earner.credit += amount
  earner.owed += unpaid
  edit payer = @characters.get_or_insert(attacker, Score {})
  payer.owed -= unpaid
  if caster == attacker { return }
  payer.own -= amount
  @characters.get_or_insert(caster, Score {}).support += amount
}

// A hit on the attacker's own team is the attacker's alone, and isn't a contribution.
pub fn Scoreboard.add_friendly_fire(edit self, hit: Hit) -> Credits {
  claim result.attacker == health_removed(hit) and result.earnings.is_empty()

  removed = health_removed(hit)
  @characters.get_or_insert(hit.attacker, Score {}).friendly_fire += removed
  Credits { attacker: removed, earnings: [] }
}

// ## Prevention

fn Scoreboard.prevention_account(self, caster: Name, effect: Name) -> Account {
  score = @effects.get((caster, effect)) else EffectScore {}
  Account { earned: score.prevented, owed: score.owed_for_prevented }
}

// Credits what these guards and weakenings prevented in an enemy's hit.
pub fn Scoreboard.add_prevention(edit self, hit: Hit, pools: [Pool]) -> Prevention {
  proved require every pool in pools { pool.side.is_reduction() }
  claim result.is_fair(hit) and credit.are_for(result.earnings, pools)
  claim result.has_true_flags(credit.terms_of(hit, pools))
  claim result.follows_formula(credit.terms_of(hit, pools))
  claim result.pays_most_owed(
    credit.terms_of(hit, pools),
    (caster, effect) => (old self).prevention_account(caster, effect),
  )
  claim @has_added_prevention(old self, hit.target, result)
  claim @has_same_credit(old self) and @has_same_deeds(old self)

  prevention =
    credit.divide_prevented(hit, pools, (caster, effect) => @prevention_account(caster, effect))
  for at, earning in prevention.earnings {
    invariant @has_prevented(old self, hit.target, prevention.earnings[..at])
    invariant @has_same_credit(old self)
      and @has_same_deeds(old self)
      and @has_same_rescues(old self)

    @add_prevented(hit.target, earning)
  }

  if prevention.is_rescue { @add_rescue(hit.target, prevention.earners()) }
  prevention
}

fn Scoreboard.add_prevented(edit self, target: Name, earning: Earning) {
  claim @has_added_shares(old self, target, earning.effect, earning.shares)

  for at, share in earning.shares {
    invariant @has_added_shares(old self, target, earning.effect, earning.shares[..at])

    @add_prevented_share(target, earning.effect, share)
  }
}

fn Scoreboard.add_prevented_share(edit self, target: Name, effect: Name, share: Share) {
  Share { caster, amount, unpaid, .. } = share
  edit earner = @effects.get_or_insert((caster, effect), EffectScore {})
  earner.prevented += amount
  earner.owed_for_prevented += unpaid
  edit score = @characters.get_or_insert(caster, Score {})
  if caster == target { score.self_defense += amount } else { score.protection += amount }
}

fn Scoreboard.add_rescue(edit self, target: Name, earners: Set<Name>) {
  claim @has_same_credit(old self) and @has_same_deeds(old self) and @has_same_prevented(old self)
  claim every name: Name {
    @score(name).rescues
      == (old self).score(name).rescues + if name != target and earners.has(name) { 1 } else { 0 }
  }

  for earner in earners {
    invariant @has_same_credit(old self)
      and @has_same_deeds(old self)
      and @has_same_prevented(old self)
    invariant every name: Name {
      is_done = name != target and earners.has(name) and not _rest.has(name)
      @score(name).rescues == (old self).score(name).rescues + if is_done { 1 } else { 0 }
    }

    if earner != target { @characters.get_or_insert(earner, Score {}).rescues += 1 }
  }
}

// ## Heals and casts

pub fn Scoreboard.add_heal(edit self, heal: Heal) {
  claim accounts_for(heal, (old self).score(heal.healer), @score(heal.healer))

  useful = min(heal.amount, heal.lacking)
  edit score = @characters.get_or_insert(heal.healer, Score {})
  score.healed += useful
  score.wasted_healing += heal.amount - useful
}

pub fn Scoreboard.add_cast(edit self, caster: Name, effect: Name) {
  @characters.get_or_insert(caster, Score {}).casts += 1
  @effects.get_or_insert((caster, effect), EffectScore {}).casts += 1
}

// Call this once for a cast, the first time that it helps.
pub fn Scoreboard.add_helpful_cast(edit self, caster: Name, effect: Name) {
  claim @only_counts_casts(old self)

  @characters.get_or_insert(caster, Score {}).helpful_casts += 1
  @effects.get_or_insert((caster, effect), EffectScore {}).helpful_casts += 1
}

// ## What's promised

// Whether the scores have gone up by exactly these credits.
pub spec fn Scoreboard.has_added(
  self,
  before: Scoreboard,
  attacker: Name,
  credits: Credits,
) -> Bool {
  every name: Name {
    (now, was) = (@score(name), before.score(name))
    earned = credits.earned_by(name)
    now.own == was.own + (if name == attacker { credits.attacker + earned } else { 0 })
      and now.support == was.support + (if name == attacker { 0 } else { earned })
      and every effect: Name {
        @credit(name, effect) == before.credit(name, effect) + credits.earned_from(name, effect)
      }
  }
}

// Whether what's owed has gone up by just what these earnings leave unpaid. The attacker has had
// that, and so is owed as much less.
spec fn Scoreboard.has_carried(
  self,
  before: Scoreboard,
  attacker: Name,
  earnings: [Earning],
) -> Bool {
  every name: Name {
    unpaid = earnings.sum(earning => earning.shares.sum(share => share.unpaid))
    @score(name).owed == before.score(name).owed - (if name == attacker { unpaid } else { 0 })
      and every effect: Name {
        @account(name, effect).owed
          == before.account(name, effect).owed + earnings.sum(each => if each.effect == effect {
            unpaid_in(each.shares, name)
          } else {
            0
          })
      }
  }
}

pub spec fn Scoreboard.has_added_prevention(
  self,
  before: Scoreboard,
  target: Name,
  prevention: Prevention,
) -> Bool {
  @has_prevented(before, target, prevention.earnings) and every name: Name {
    is_rescuer = prevention.is_rescue and name != target and prevention.has_earner(name)
    @score(name).rescues == before.score(name).rescues + if is_rescuer { 1 } else { 0 }
  }
}

// Whether the scores have gone up by exactly these earnings, and what's owed by what they leave
// unpaid.
spec fn Scoreboard.has_prevented(
  self,
  before: Scoreboard,
  target: Name,
  earnings: [Earning],
) -> Bool {
  every name: Name {
    (now, was) = (@score(name), before.score(name))
    earned = earnings.sum(each => credit.earned_in(each.shares, name))
    now.self_defense == was.self_defense + (if name == target { earned } else { 0 })
      and now.protection == was.protection + (if name == target { 0 } else { earned })
      and every effect: Name {
        (account, earlier) =
          (@prevention_account(name, effect), before.prevention_account(name, effect))
        account.earned
            == earlier.earned + earnings.sum(each => if each.effect == effect {
              credit.earned_in(each.shares, name)
            } else {
              0
            })
          and account.owed
            == earlier.owed + earnings.sum(each => if each.effect == effect {
              unpaid_in(each.shares, name)
            } else {
              0
            })
      }
  }
}

// Every point is restored or wasted. Nobody is healed past full health, and nothing is wasted until
// they reach it.
spec fn accounts_for(heal: Heal, before: Score, after: Score) -> Bool {
  restored = after.healed - before.healed
  wasted = after.wasted_healing - before.wasted_healing
  restored + wasted == heal.amount
    and 0 <= restored <= heal.lacking
    and (wasted == 0 or (wasted > 0 and restored == heal.lacking))
}

pub spec fn Scoreboard.deeds(self, character: Name) -> Deeds {
  score = @score(character)
  Deeds {
    dealt: score.dealt,
    taken: score.taken,
    friendly_fire: score.friendly_fire,
    healed: score.healed,
    wasted_healing: score.wasted_healing,
  }
}

pub spec fn Scoreboard.has_deeds(self, log: [Event], count: Int) -> Bool {
  every name: Name { @deeds(name) == history.deeds_of(log, count, name) }
}
