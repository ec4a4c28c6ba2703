// Writes the lines of a listing. Each has a kind, some names and then `key=value` fields.
import ./averages { Averages }
import ./battles { Battle, Gap }
import ./credit { Credits, Earning }
import ./flaws { Flaw }
import ./listing { Listing }
import ./names { Name }
import ./reports { Explanation, Report }
import ./rulebook { Rule, Rulebook }
import ./scoreboard { CharacterMeasure, EffectMeasure, EffectScore, Score }

pub fn rules(book: Rulebook) -> List<Text> {
  book.rules.map((effect, rule) => rule_line(effect, rule)).sorted()
}

fn rule_line(effect: Name, rule: Rule) -> Text {
  :modifier(modifier) = rule else return "rule {effect} other"
  percent = modifier.percent.text().without_trailing_zeros()
  var line = "rule {effect} {modifier.kind.name} {percent}%"
  line.add(" stacks={modifier.stacks} recast={modifier.recast.name}")
  if modifier.ticks is some(ticks) { line.add(" ticks={ticks}") }
  if modifier.hits is some(hits) { line.add(" hits={hits}") }
  if modifier.group is some(group) { line.add(" group={group}") }
  line
}

pub fn battle_line(name: Name, battle: Battle) -> Text {
  "battle {name} encounter={battle.encounter} rulebook={battle.rulebook}"
    + " events={battle.received} delivery={battle.delivery().name}"
}

pub fn gap_line(gap: Gap) -> Text {
  if gap.last is some(last) { "missing {gap.first} {last}" } else { "missing {gap.first} end" }
}

// ## Reports

pub fn report_lines(report: Report) -> List<Text> {
  characters = report.board.characters.map(character_line)
  effects =
    report.board.effects.map(((caster, effect), score) => effect_line(caster, effect, score))
  report.flaws.map(flaw_line) + characters.sorted() + effects.sorted()
}

fn flaw_line(flaw: Flaw) -> Text { "flaw {describe(flaw)}" }

fn describe(flaw: Flaw) -> Text {
  match flaw {
    :missing_events => "missing_events"
    :disputed => "disputed"
    :clock_went_back => "clock_went_back"
    :no_rule(effect) => "no_rule {effect}"
    :not_joined(character) => "not_joined {character}"
    :too_many_casts(holder) => "too_many_casts {holder}"
  }
}

fn character_line(name: Name, score: Score) -> Text {
  fields = CharacterMeasure.all.map(measure => "{measure.name}={score.measure(measure)}")
  "character {name} {fields.join(" ")}"
}

fn effect_line(caster: Name, effect: Name, score: EffectScore) -> Text {
  fields = EffectMeasure.all.map(measure => "{measure.name}={score.measure(measure)}")
  "effect {caster} {effect} {fields.join(" ")}"
}

pub fn explanation_lines(explanation: Explanation) -> List<Text> {
  explanation.flaws.map(flaw_line) + credit_lines(explanation.credits)
}

pub fn credit_lines(credits: Credits) -> List<Text> {
  var lines: List<Text> = ["attacker credit={credits.attacker}"]
  lines.append(credits.earnings.flat_map(share_lines).sorted())
  lines.append(credits.prevention.earnings.flat_map(prevented_lines).sorted())
  lines
}

fn share_lines(earning: Earning) -> List<Text> {
  earning.shares.map(share => "effect {share.caster} {earning.effect} credit={share.amount}")
}

fn prevented_lines(earning: Earning) -> List<Text> {
  earning.shares.map(share => "prevented {share.caster} {earning.effect} amount={share.amount}")
}

// ## Averages

// An encounter may have millions of characters, so this sorts their names, and holds no second copy
// of their lines.
pub fn average_listing(all: Averages) -> Listing {
  var reply = Listing(["battles counted={all.counted} left_out={all.left_out.size}"])
  for name in all.characters.keys().sorted() {
    fields = CharacterMeasure.all.map(
      measure => "{measure.name}={all.character_mean(name, measure).digits()}"
    )
    reply.add("character {name} battles={all.characters[name].battles} {fields.join(" ")}")
  }

  for (caster, effect) in all.effects.keys().sorted() {
    fields = EffectMeasure.all.map(
      measure => "{measure.name}={all.effect_mean(caster, effect, measure).digits()}"
    )
    reply.add("effect {caster} {effect} {fields.join(" ")}")
  }

  for (battle, flaw) in all.left_out { reply.add("left_out {battle} {describe(flaw)}") }
  reply
}
