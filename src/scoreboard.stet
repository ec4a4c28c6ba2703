// What each character and each effect has contributed to one battle.
part proofs/scoreboard

import ./amounts { Health }
import ./credit { Account, Credits, Earning, Pool, Prevention, Share }
import ./debts { Debt }
import ./events { Event, Heal, Hit }
import ./history { Deeds }
import ./names { Name }

pub data Score {
  dealt: Int = 0,          // Health that this character's hits took from enemies.
  own: Int = 0,            // The part of that which no ally earned.
  support: Int = 0,        // What this character's effects earned from allies' hits.
  friendly_fire: Int = 0,  // Health that this character's hits took from its own team.
  taken: Int = 0,          // Health that enemies' hits took from this character.
  self_defense: Int = 0,   // What this character's effects prevented in hits on itself,
  protection: Int = 0,     // and in hits on its allies.
  rescues: Int = 0,        // How many of those would have knocked the ally out at full damage.
  healed: Int = 0,
  wasted_healing: Int = 0,
  casts: Int = 0,
  helpful_casts: Int = 0,
  owed: Debt = 0,  // For the part of this character's hits that no effect earned.
}

// The figures that reports and averages show, by these names and in this order.
pub type CharacterMeasure =
  | contribution
  | own
  | support
  | dealt
  | friendly_fire
  | healed
  | wasted_healing
  | casts
  | never_helped
  | taken
  | self_defense
  | protection
  | rescues

pub fn Score.measure(self, measure: CharacterMeasure) -> Int {
  match measure {
    :contribution => @own + @support
    :own => @own
    :support => @support
    :dealt => @dealt
    :friendly_fire => @friendly_fire
    :healed => @healed
    :wasted_healing => @wasted_healing
    :casts => @casts
    :never_helped => @casts - @helpful_casts
    :taken => @taken
    :self_defense => @self_defense
    :protection => @protection
    :rescues => @rescues
  }
}

// Credit for damage that was dealt is kept apart from credit for damage that was prevented.
pub type Ledger = damage | prevention

pub data EffectScore {
  damage: Account = Account {},
  prevention: Account = Account {},
  casts: Int = 0,
  helpful_casts: Int = 0,
}

pub type EffectMeasure = credit | casts | never_helped | prevented

pub fn EffectScore.measure(self, measure: EffectMeasure) -> Int {
  match measure {
    :credit => @damage.earned
    :casts => @casts
    :never_helped => @casts - @helpful_casts
    :prevented => @prevention.earned
  }
}

pub type Scoreboard {
  pub readonly characters: Map<Name, Score> = Map(),
  pub readonly effects: Map<(Name, Name), EffectScore> = Map(),  // By caster and effect.
}
  // Sharing moves credit between characters, and never makes or loses any.
  claim @characters.values().sum(score => score.own + score.support - score.dealt) == 0

pub fn Scoreboard.new() -> Scoreboard { Scoreboard {} }

pub fn Scoreboard.score(self, character: Name) -> Score { @characters.get(character) else Score {} }

pub fn Scoreboard.account(self, ledger: Ledger, caster: Name, effect: Name) -> Account {
  score = @effects.get((caster, effect)) else return Account {}
  if ledger is :damage { score.damage } else { score.prevention }
}

pub fn Scoreboard.add_character(edit self, character: Name) {
  if not @characters.has(character) { @characters[character] = Score {} }
}

// ## Hits

// Damage beyond the target's health removes nothing.
pub fn health_removed(hit: Hit) -> Health {
  claim result == hit.health - max(hit.health - hit.damage, 0)

  min(hit.damage, hit.health)
}

// Credits the damage of a hit on an enemy, which these boosts and exposures added to.
pub fn Scoreboard.add_damage(edit self, hit: Hit, pools: [Pool]) -> Credits {
  proved require every pool in pools { not pool.kind.is_reduction() }
  claim result.total() == health_removed(hit) and result.is_fair()
  claim credit.are_for(result.earnings, pools) and result.follow_formula(health_removed(hit), pools)
  claim result.pay_most_owed(
    health_removed(hit),
    pools,
    (old self).score(hit.attacker).owed,
    (caster, effect) => (old self).account(:damage, caster, effect),
  )
  claim @has_added_damage(old self, hit.attacker, result)
  claim @has_added_deed(old self, hit) and @has_same_prevention(old self)

  removed = health_removed(hit)
  credits = credit.divide_hit(
    removed,
    pools,
    @score(hit.attacker).owed,
    (caster, effect) => @account(:damage, caster, effect),
  )
  @add_dealt(hit, removed)
  @pay_earnings(:damage, hit.attacker, credits.earnings)
  credits
}

// Credits what these guards and weakenings prevented in an enemy's hit.
pub fn Scoreboard.add_prevention(edit self, hit: Hit, pools: [Pool]) -> Prevention {
  proved require every pool in pools { pool.kind.is_reduction() }
  claim result.is_fair(hit) and credit.are_for(result.earnings, pools)
  claim result.has_true_flags(credit.terms_of(hit, pools))
  claim result.follows_formula(credit.terms_of(hit, pools))
  claim result.pays_most_owed(
    credit.terms_of(hit, pools),
    (caster, effect) => (old self).account(:prevention, caster, effect),
  )
  claim @has_added_prevention(old self, hit.target, result)
  claim @has_same_damage(old self) and @has_same_deeds(old self)

  prevention =
    credit.divide_prevented(hit, pools, (caster, effect) => @account(:prevention, caster, effect))
  @pay_earnings(:prevention, hit.target, prevention.earnings)
  if prevention.is_rescue { @add_rescue(hit.target, prevention.earners()) }
  prevention
}

// A hit on the attacker's own team is the attacker's alone, and isn't a contribution.
pub fn Scoreboard.add_friendly_fire(edit self, hit: Hit) -> Credits {
  claim result.attacker == health_removed(hit) and result.earnings.is_empty()

  removed = health_removed(hit)
  @characters.get_or_insert(hit.attacker, Score {}).friendly_fire += removed
  Credits { attacker: removed, earnings: [] }
}

// It's all the attacker's own, until the effects' earnings are paid out of it.
fn Scoreboard.add_dealt(edit self, hit: Hit, removed: Health) {
  claim identical(@effects, old @effects) and @has_added_dealt(old self, hit, removed)

  @characters.get_or_insert(hit.target, Score {}).taken += removed
  edit score = @characters.get_or_insert(hit.attacker, Score {})
  score.dealt += removed
  score.own += removed
}

fn Scoreboard.add_rescue(edit self, target: Name, earners: Set<Name>) {
  claim identical(@effects, old @effects)
  claim every name: Name {
    @score(name).has_added_rescue((old self).score(name), name != target and earners.has(name))
  }

  for earner in earners {
    invariant every name: Name {
      is_done = name != target and earners.has(name) and not _rest.has(name)
      @score(name).has_added_rescue((old self).score(name), is_done)
    }

    if earner != target { @characters.get_or_insert(earner, Score {}).rescues += 1 }
  }
}

// ## Paying the casters
// `helped` is the attacker for damage, and the target for prevention.

fn Scoreboard.pay_earnings(edit self, ledger: Ledger, helped: Name, earnings: [Earning]) {
  claim @has_paid_earnings(old self, ledger, helped, earnings)

  for at, earning in earnings {
    invariant @has_paid_earnings(old self, ledger, helped, earnings[..at])

    @pay_shares(ledger, helped, earning.effect, earning.shares)
  }
}

fn Scoreboard.pay_shares(edit self, ledger: Ledger, helped: Name, effect: Name, shares: [Share]) {
  claim @has_paid_shares(old self, ledger, helped, effect, shares)

  for at, share in shares {
    invariant @has_paid_shares(old self, ledger, helped, effect, shares[..at])

    @pay_account(ledger, effect, share)
    match ledger {
      :damage => @pay_for_damage(helped, share)
      :prevention => @pay_for_prevention(helped, share)
    }
  }
}

fn Scoreboard.pay_account(edit self, ledger: Ledger, effect: Name, share: Share) {
  edit score = @effects.get_or_insert((share.caster, effect), EffectScore {})
  edit account = if ledger is :damage { score.damage } else { score.prevention }
  account.earned += share.amount
  account.owed += share.unpaid
}

// What attackers earn by strengthening themselves stays their own.
fn Scoreboard.pay_for_damage(edit self, attacker: Name, share: Share) {
  edit payer = @characters.get_or_insert(attacker, Score {})
  payer.owed -= share.unpaid
  if share.caster == attacker { return }
  payer.own -= share.amount
  @characters.get_or_insert(share.caster, Score {}).support += share.amount
}

fn Scoreboard.pay_for_prevention(edit self, target: Name, share: Share) {
  Share { caster, amount, .. } = share
  edit score = @characters.get_or_insert(caster, Score {})
  if caster == target { score.self_defense += amount } else { score.protection += amount }
}

// ## Heals and casts

pub fn Scoreboard.add_heal(edit self, heal: Heal) {
  claim accounts_for(heal, (old self).score(heal.healer), @score(heal.healer))

  useful = min(heal.amount, heal.lacking)
  edit score = @characters.get_or_insert(heal.healer, Score {})
  score.healed += useful
  score.wasted_healing += heal.amount - useful
}

pub fn Scoreboard.add_cast(edit self, caster: Name, effect: Name) {
  @characters.get_or_insert(caster, Score {}).casts += 1
  @effects.get_or_insert((caster, effect), EffectScore {}).casts += 1
}

// Call this once for a cast, the first time that it helps.
pub fn Scoreboard.add_helpful_cast(edit self, caster: Name, effect: Name) {
  claim @only_counts_casts(old self)

  @characters.get_or_insert(caster, Score {}).helpful_casts += 1
  @effects.get_or_insert((caster, effect), EffectScore {}).helpful_casts += 1
}

// ## What's promised

// Whether the scores have gone up by exactly these credits. The attacker has had what they leave
// unpaid, and so is owed as much less.
pub spec fn Scoreboard.has_added_damage(
  self,
  before: Scoreboard,
  attacker: Name,
  credits: Credits,
) -> Bool {
  @has_paid_accounts(before, :damage, credits.earnings) and every name: Name {
    (now, was) = (@score(name), before.score(name))
    earned = earned_by(credits.earnings, name)
    now.own == was.own + (if name == attacker { credits.attacker + earned } else { 0 })
      and now.support == was.support + (if name == attacker { 0 } else { earned })
      and now.owed == was.owed - if name == attacker { unpaid_total(credits.earnings) } else { 0 }
  }
}

// Whether the scores have gone up by exactly these earnings and rescues.
pub spec fn Scoreboard.has_added_prevention(
  self,
  before: Scoreboard,
  target: Name,
  prevention: Prevention,
) -> Bool {
  @has_paid_accounts(before, :prevention, prevention.earnings) and every name: Name {
    (now, was) = (@score(name), before.score(name))
    earned = earned_by(prevention.earnings, name)
    is_rescuer = prevention.is_rescue and name != target and prevention.has_earner(name)
    now.self_defense == was.self_defense + (if name == target { earned } else { 0 })
      and now.protection == was.protection + (if name == target { 0 } else { earned })
      and now.rescues == was.rescues + if is_rescuer { 1 } else { 0 }
  }
}

// Whether each account in the ledger has gone up by exactly its shares, and what it's owed by what
// those leave unpaid.
spec fn Scoreboard.has_paid_accounts(
  self,
  before: Scoreboard,
  ledger: Ledger,
  earnings: [Earning],
) -> Bool {
  every caster: Name {
    every effect: Name {
      (now, was) = (@account(ledger, caster, effect), before.account(ledger, caster, effect))
      now.earned == was.earned + earned_from(earnings, caster, effect)
        and now.owed == was.owed + unpaid_from(earnings, caster, effect)
    }
  }
}

// Whether a hit on an enemy has been added to what its attacker dealt and its target took.
spec fn Scoreboard.has_added_deed(self, before: Scoreboard, hit: Hit) -> Bool {
  every name: Name {
    was = before.deeds(name)
    @deeds(name) == Deeds {
      ..was,
      dealt: was.dealt + if name == hit.attacker { health_removed(hit) } else { 0 },
      taken: was.taken + if name == hit.target { health_removed(hit) } else { 0 },
    }
  }
}

// Every point is restored or wasted. Nobody is healed past full health, and nothing is wasted until
// they reach it.
spec fn accounts_for(heal: Heal, before: Score, after: Score) -> Bool {
  restored = after.healed - before.healed
  wasted = after.wasted_healing - before.wasted_healing
  restored + wasted == heal.amount
    and 0 <= restored <= heal.lacking
    and (wasted == 0 or (wasted > 0 and restored == heal.lacking))
}

pub spec fn Scoreboard.deeds(self, character: Name) -> Deeds {
  score = @score(character)
  Deeds {
    dealt: score.dealt,
    taken: score.taken,
    friendly_fire: score.friendly_fire,
    healed: score.healed,
    wasted_healing: score.wasted_healing,
  }
}

pub spec fn Scoreboard.has_deeds(self, log: [Event], count: Int) -> Bool {
  every name: Name { @deeds(name) == history.deeds_of(log, count, name) }
}
