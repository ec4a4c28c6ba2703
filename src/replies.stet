// Writes the lines of a listing. Each has a kind, some names and then `key=value` fields.
import ./battles { Battle, Gap }
import ./names { Name }
import ./rulebook { Rule, Rulebook }

pub fn rules(book: Rulebook) -> List<Text> {
  book.rules.map((effect, rule) => rule_line(effect, rule)).sorted()
}

fn rule_line(effect: Name, rule: Rule) -> Text {
  :modifier(modifier) = rule else return "rule {effect} other"
  percent = modifier.percent.text().without_trailing_zeros()
  var line = "rule {effect} {modifier.side.name} {percent}%"
  line.add(" stacks={modifier.stacks} recast={modifier.recast.name}")
  if modifier.ticks is some(ticks) { line.add(" ticks={ticks}") }
  if modifier.hits is some(hits) { line.add(" hits={hits}") }
  if modifier.group is some(group) { line.add(" group={group}") }
  line
}

pub fn battle_line(name: Name, battle: Battle) -> Text {
  "battle {name} encounter={battle.encounter} rulebook={battle.rulebook}"
    + " events={battle.received} delivery={battle.delivery().name}"
}

pub fn gap_line(gap: Gap) -> Text {
  if gap.last is some(last) { "missing {gap.first} {last}" } else { "missing {gap.first} end" }
}
