// Writes each query's reply. A line has a word for what it is, some names and then `key=value`
// fields.
import ./averages { Averages }
import ./battles { Battle, Gap }
import ./credit { Earning }
import ./flaws { Flaw }
import ./listing { Listing }
import ./names { Name }
import ./reports { Explanation, Report }
import ./rulebook { Rule, Rulebook }
import ./scoreboard { CharacterMeasure, EffectMeasure }

pub fn rules(book: Rulebook) -> Listing {
  Listing(book.rules.map((effect, rule) => rule_line(effect, rule)).sorted())
}

fn rule_line(effect: Name, rule: Rule) -> Text {
  :modifier(modifier) = rule else return "rule {effect} other"
  percent = modifier.percent.text().without_trailing_zeros()
  var line = "rule {effect} {modifier.kind.name} {percent}%"
  line.add(" stacks={modifier.stacks} recast={modifier.recast.name}")
  if modifier.ticks is some(ticks) { line.add(" ticks={ticks}") }
  if modifier.hits is some(hits) { line.add(" hits={hits}") }
  if modifier.group is some(group) { line.add(" group={group}") }
  line
}

pub fn battle_page(page: [(Name, Battle)]) -> Listing {
  Listing(page.map(((name, battle)) => battle_line(name, battle)))
}

fn battle_line(name: Name, battle: Battle) -> Text {
  "battle {name} encounter={battle.encounter} rulebook={battle.rulebook}"
    + " events={battle.received} delivery={battle.delivery().name}"
}

pub fn missing(gaps: [Gap]) -> Listing { Listing(gaps.map(gap_line)) }

fn gap_line(gap: Gap) -> Text {
  if gap.last is some(last) { "missing {gap.first} {last}" } else { "missing {gap.first} end" }
}

// ## Replays

pub fn explanation(explained: Explanation) -> Listing {
  Explanation { flaws: warnings, credits } = explained
  var reply = Listing(warnings.map(flaw_line))
  reply.add("attacker credit={credits.attacker}")
  reply.add_all(credits.earnings.flat_map(share_lines).sorted())
  reply.add_all(credits.prevention.earnings.flat_map(prevented_lines).sorted())
  reply
}

fn share_lines(earning: Earning) -> List<Text> {
  earning.shares.map(share => "effect {share.caster} {earning.effect} credit={share.amount}")
}

fn prevented_lines(earning: Earning) -> List<Text> {
  earning.shares.map(share => "prevented {share.caster} {earning.effect} amount={share.amount}")
}

pub fn report(found: Report) -> Listing {
  characters = found.board.characters.map(
    (name, score) => character_line(name, none, measure => score.measure(measure))
  )
  effects = found.board.effects.map(
    ((caster, effect), score) => effect_line(caster, effect, measure => score.measure(measure))
  )
  Listing(found.flaws.map(flaw_line) + characters.sorted() + effects.sorted())
}

// An encounter may have millions of characters, so this sorts their names, and holds no second copy
// of their lines.
pub fn average(all: Averages) -> Listing {
  var reply = Listing(["battles counted={all.counted} left_out={all.left_out.size}"])
  for name in all.characters.keys().sorted() {
    joined = all.characters[name].battles
    reply.add(character_line(name, joined, measure => all.character_mean(name, measure).digits()))
  }

  for (caster, effect) in all.effects.keys().sorted() {
    reply.add(
      effect_line(caster, effect, measure => all.effect_mean(caster, effect, measure).digits())
    )
  }

  for (battle, flaw) in all.left_out { reply.add("left_out {battle} {describe(flaw)}") }
  reply
}

// Only an average says how many battles the character `joined`.
fn character_line<T: Shown>(name: Name, joined: Int?, figure: fn(CharacterMeasure) -> T) -> Text {
  var line = "character {name}"
  if joined is some(count) { line.add(" battles={count}") }
  for measure in CharacterMeasure.all { line.add(" {measure.name}={figure(measure)}") }
  line
}

fn effect_line<T: Shown>(caster: Name, effect: Name, figure: fn(EffectMeasure) -> T) -> Text {
  var line = "effect {caster} {effect}"
  for measure in EffectMeasure.all { line.add(" {measure.name}={figure(measure)}") }
  line
}

fn flaw_line(flaw: Flaw) -> Text { "flaw {describe(flaw)}" }

fn describe(flaw: Flaw) -> Text {
  match flaw {
    :missing_events => "missing_events"
    :disputed => "disputed"
    :clock_went_back => "clock_went_back"
    :no_rule(effect) => "no_rule {effect}"
    :not_joined(character) => "not_joined {character}"
    :too_many_casts(holder) => "too_many_casts {holder}"
  }
}
