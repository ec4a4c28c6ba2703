// What each character and each effect has contributed to one battle.
import ./amounts { Health }
import ./credit { Credits, Pool }
import ./events { Heal, Hit }
import ./names { Name }

pub data Score {
  dealt: Int = 0,          // Health that this character's hits took from enemies.
  own: Int = 0,            // The part of that which no ally earned.
  support: Int = 0,        // What this character's effects earned from allies' hits.
  friendly_fire: Int = 0,  // Health that this character's hits took from its own team.
  healed: Int = 0,
  wasted_healing: Int = 0,
  casts: Int = 0,
  helpful_casts: Int = 0,
}

// The figures that reports and averages show, by these names and in this order.
pub type CharacterMeasure =
  | contribution
  | own
  | support
  | dealt
  | friendly_fire
  | healed
  | wasted_healing
  | casts
  | never_helped

pub fn Score.measure(self, measure: CharacterMeasure) -> Int {
  match measure {
    :contribution => @own + @support
    :own => @own
    :support => @support
    :dealt => @dealt
    :friendly_fire => @friendly_fire
    :healed => @healed
    :wasted_healing => @wasted_healing
    :casts => @casts
    :never_helped => @casts - @helpful_casts
  }
}

pub data EffectScore { credit: Int = 0, casts: Int = 0, helpful_casts: Int = 0 }

pub type EffectMeasure = credit | casts | never_helped

pub fn EffectScore.measure(self, measure: EffectMeasure) -> Int {
  match measure {
    :credit => @credit
    :casts => @casts
    :never_helped => @casts - @helpful_casts
  }
}

pub type Scoreboard {
  pub readonly characters: Map<Name, Score> = Map(),
  pub readonly effects: Map<(Name, Name), EffectScore> = Map(),  // By caster and effect.
}
  // Sharing moves credit between characters, and never makes or loses any.
  claim @characters.values().sum(score => score.own + score.support - score.dealt) == 0

pub fn Scoreboard.new() -> Scoreboard { Scoreboard {} }

pub fn Scoreboard.score(self, character: Name) -> Score { @characters.get(character) else Score {} }

pub fn Scoreboard.credit(self, caster: Name, effect: Name) -> Int {
  @effects.get((caster, effect))?.credit else 0
}

pub fn Scoreboard.add_character(edit self, character: Name) {
  if not @characters.has(character) { @characters[character] = Score {} }
}

// ## Damage

// Damage beyond the target's health removes nothing.
pub fn health_removed(hit: Hit) -> Health {
  claim result == hit.health - max(hit.health - hit.damage, 0)

  min(hit.damage, hit.health)
}

// Credits a hit on an enemy.
pub fn Scoreboard.add_hit(edit self, hit: Hit, pools: [Pool]) -> Credits {
  claim result.total() == health_removed(hit) and result.is_fair()
  claim result.are_for(pools) and result.follow_formula(health_removed(hit), pools)
  claim @score(hit.attacker).dealt == (old self).score(hit.attacker).dealt + health_removed(hit)

  removed = health_removed(hit)
  credits = credit.divide_hit(removed, pools, (caster, effect) => @credit(caster, effect))
  edit score = @characters.get_or_insert(hit.attacker, Score {})
  score.dealt += removed
  score.own += removed
  for earning in credits.earnings {
    for share in earning.shares {
      @pass_credit(hit.attacker, share.caster, earning.effect, share.amount)
    }
  }

  credits
}

// What attackers earn by strengthening themselves stays their own.
fn Scoreboard.pass_credit(edit self, attacker: Name, caster: Name, effect: Name, amount: Int) {
  @effects.get_or_insert((caster, effect), EffectScore {}).credit += amount
  if caster == attacker { return }
  @characters.get_or_insert(attacker, Score {}).own -= amount
  @characters.get_or_insert(caster, Score {}).support += amount
}

// A hit on the attacker's own team is the attacker's alone, and isn't a contribution.
pub fn Scoreboard.add_friendly_fire(edit self, hit: Hit) -> Credits {
  claim result.attacker == health_removed(hit) and result.earnings.is_empty()

  removed = health_removed(hit)
  @characters.get_or_insert(hit.attacker, Score {}).friendly_fire += removed
  Credits { attacker: removed, earnings: [] }
}

// ## Heals and casts

pub fn Scoreboard.add_heal(edit self, heal: Heal) {
  claim accounts_for(heal, (old self).score(heal.healer), @score(heal.healer))

  useful = min(heal.amount, heal.lacking)
  edit score = @characters.get_or_insert(heal.healer, Score {})
  score.healed += useful
  score.wasted_healing += heal.amount - useful
}

// Every point is restored or wasted. Nobody is healed past full health, and nothing is wasted until
// they reach it.
spec fn accounts_for(heal: Heal, before: Score, after: Score) -> Bool {
  restored = after.healed - before.healed
  wasted = after.wasted_healing - before.wasted_healing
  restored + wasted == heal.amount
    and 0 <= restored <= heal.lacking
    and (wasted == 0 or (wasted > 0 and restored == heal.lacking))
}

pub fn Scoreboard.add_cast(edit self, caster: Name, effect: Name) {
  @characters.get_or_insert(caster, Score {}).casts += 1
  @effects.get_or_insert((caster, effect), EffectScore {}).casts += 1
}

// Call this once for a cast, the first time that it helps.
pub fn Scoreboard.add_helpful_cast(edit self, caster: Name, effect: Name) {
  @characters.get_or_insert(caster, Score {}).helpful_casts += 1
  @effects.get_or_insert((caster, effect), EffectScore {}).helpful_casts += 1
}
