import ./replies
import ./samples { book_of, listed }

test "a malformed rule is told what's wrong" {
  for (line, reason) in [
    ("RULE v1 song", Rejection.args),
    ("RULE v1 a=b other", :bad_name),
    ("RULE v1 song boost", :bad_rule),
    ("RULE v1 song louder 5%", :bad_rule),
    ("RULE v1 song other 5%", :bad_rule),
    ("RULE v1 song boost 5% stacks", :bad_rule),
    ("RULE v1 song boost 5% color=red", :bad_rule),
    ("RULE v1 song boost 5% recast=maybe", :bad_rule),
    ("RULE v1 song boost 5% hits=1 hits=2", :bad_rule),
    ("RULE v1 song boost 1.5", :bad_number),
    ("RULE v1 song boost 0%", :bad_number),
    ("RULE v1 song boost -5%", :bad_number),
    ("RULE v1 song boost 1.234%", :bad_number),
    ("RULE v1 song boost 1000.01%", :bad_number),
    ("RULE v1 ward guard 90.01%", :bad_number),
    ("RULE v1 hex weaken 90.01%", :bad_number),
    ("RULE v1 ward guard 0%", :bad_number),
    ("RULE v1 song boost 5% stacks=101", :bad_number),
    ("RULE v1 song boost 5% ticks=0", :bad_number),
    ("RULE v1 song boost 5% ticks=99999999999999999999", :bad_number),
  ] {
    expect (line, rejection_of(line)) == (line, some(reason))
  }
}

test "no line makes the parser panic" (line: List<u8>) { _ = rejection_of(line) }

fn rejection_of(line: [u8]) -> Rejection? {
  _ = parse(line) catch reason { return reason }
  none
}

test "a malformed event is told what's wrong" {
  for (line, reason) in [
    ("EVENT b1 1 0", Rejection.args),
    ("EVENT b1 1 0 DANCE ann", :args),
    ("EVENT b1 1 0 HIT ann ogre 5", :args),
    ("EVENT b1 0 0 END", :bad_number),
    ("EVENT b1 100001 0 END", :bad_number),
    ("EVENT b1 1 -1 END", :bad_number),
    ("EVENT b1 1 0 HIT ann ogre 1000000000001 5", :bad_number),
    ("EVENT b1 1 0 HEAL ann bo -5 5", :bad_number),
  ] {
    expect (line, rejection_of(line)) == (line, some(reason))
  }
}

test "REPORT and AVERAGES take an opening of 1 to 10^15 ticks" {
  ticks = each(1, 1_000_000_000_000_000)
  expect parse("REPORT b1 first={ticks}") == :query(:report("b1", ticks))
  expect parse("AVERAGES cave v1 first={ticks}") == :query(:averages("cave", "v1", ticks))
}

test "a malformed opening is told what's wrong" {
  command = each("REPORT b1", "AVERAGES cave v1")
  for (words, reason) in [
    ("first=0", Rejection.bad_number),
    ("first=1.5", :bad_number),
    ("first=1000000000000001", :bad_number),
    ("first=99999999999999999999", :bad_number),
    ("first=-3", :bad_number),
    ("first=", :bad_number),
    ("first", :args),
    ("last=3", :args),
    ("first=3 first=4", :args),
    ("first=0 more", :args),
  ] {
    expect (words, rejection_of("{command} {words}")) == (words, some(reason))
  }
}

test "an extra word is refused before a bad name is" {
  expect parse(each("REPORT a=b more", "AVERAGES cave first=3 v1")) fails :args
}

test "no other query takes an opening" {
  expect parse("{each("EXPLAIN b1 5", "MISSING b1", "RULES v1", "BATTLES b1")} first=3") fails :args
}

test "a listed rule reads back as the same rule" (effect: Name, rule: Rule) {
  book = rulebook.Rulebook { rules: Map.of_pairs([(effect, rule)]) }
  [line] = listed(replies.rules(book))[..] else panic("one rule has one line")
  expect parse("RULE v1 {line.trim_prefix("rule ")}") == :write(:rule("v1", effect, rule))
}

test "a guard or a weakening takes every setting, from 0.01% to 90%" {
  written =
    "{each("guard", "weaken")} {each("0.01", "90")}% stacks=100 recast=keep ticks=5 hits=2 group=g"
  expect listed(replies.rules(book_of(["ward {written}"]))) == ["rule ward {written}"]
}

test "every event is read as README.md spells it" (battle: Name, event: Event) {
  action = match event.action {
    :join(character, team) => "JOIN {character} {team}"
    :cast(caster, holder, effect) => "CAST {caster} {holder} {effect}"
    :remove(holder, effect) => "REMOVE {holder} {effect}"
    :hit(hit) => "HIT {hit.attacker} {hit.target} {hit.damage} {hit.health}"
    :heal(heal) => "HEAL {heal.healer} {heal.target} {heal.amount} {heal.lacking}"
    :end => "END"
  }

  expect parse("EVENT {battle} {event.number} {event.tick} {action}")
    == :write(:event(battle, event))
}
