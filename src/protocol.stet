// Parses a line into a request. README.md lists the commands.
import ./amounts { Health }
import ./events { Action, Event, EventNumber, Heal, Hit, Tick }
import ./names { Name }
import ./rejection { Rejection }
import ./rulebook { Kind, Modifier, Percent, Recast, Rule, Span, StackPercent, Stacks }

pub type Request = write(Write) | query(Query)

pub type Write =
  | rule(book: Name, effect: Name, rule: Rule)
  | battle(name: Name, encounter: Name, book: Name)
  | event(battle: Name, event: Event)

pub type Query =
  | rules(book: Name)
  | battles(after: Name?)
  | missing(battle: Name)
  | report(battle: Name, first: Span?)
  | explain(battle: Name, number: EventNumber)
  | averages(encounter: Name, book: Name, first: Span?)

pub fn parse(line: [u8]) -> Request {
  // A line is told that it isn't UTF-8 just when it isn't, whatever else is wrong with it.
  claim (fails :encoding) == (line.utf8() is none)

  text = line.utf8() else fail Rejection.encoding
  words = text.words().list()
  match words[..] {
    ["RULE", book, effect, kind, ..] =>
      :write(:rule(parse_name(book), parse_name(effect), parse_rule(kind, words[4..])))
    ["RULES", book] => :query(:rules(parse_name(book)))
    ["BATTLE", name, encounter, book] =>
      :write(:battle(parse_name(name), parse_name(encounter), parse_name(book)))
    ["EVENT", battle, number, tick, ..] =>
      :write(:event(parse_name(battle), parse_event(number, tick, words[4..])))
    ["BATTLES"] => :query(:battles(none))
    ["BATTLES", after] => :query(:battles(parse_name(after)))
    ["MISSING", battle] => :query(:missing(parse_name(battle)))
    ["REPORT", battle, ..] => {
      first = parse_opening(words[2..])
      :query(:report(parse_name(battle), first))
    }
    ["EXPLAIN", battle, number] => :query(:explain(parse_name(battle), parse_event_number(number)))
    ["AVERAGES", encounter, book, ..] => {
      first = parse_opening(words[3..])
      :query(:averages(parse_name(encounter), parse_name(book), first))
    }
    [word, ..] if is_command(word) => fail Rejection.args
    else => fail Rejection.unknown
  }
}

fn is_command(word: Str) -> Bool {
  word is "RULE" | "RULES" | "BATTLE" | "EVENT" | "BATTLES" | "MISSING" | "REPORT" | "EXPLAIN"
    | "AVERAGES"
}

// Reads the `first=N` that may follow a query's names.
fn parse_opening(words: [Str]) -> Span? {
  match words {
    [] => none
    [word] => parse_span(word.strip_prefix("first=") else fail Rejection.args)
    else => fail Rejection.args
  }
}

fn parse_event(number: Str, tick: Str, words: [Str]) -> Event {
  Event {
    number: parse_event_number(number),
    tick: Tick.of(parse_number(tick)) else fail Rejection.bad_number,
    action: parse_action(words),
  }
}

fn parse_action(words: [Str]) -> Action {
  match words {
    ["JOIN", character, team] => :join(parse_name(character), parse_name(team))
    ["CAST", caster, holder, effect] =>
      :cast(parse_name(caster), parse_name(holder), parse_name(effect))
    ["REMOVE", holder, effect] => :remove(parse_name(holder), parse_name(effect))
    ["HIT", attacker, target, damage, health] => :hit(Hit {
      attacker: parse_name(attacker),
      target: parse_name(target),
      damage: parse_health(damage),
      health: parse_health(health),
    })
    ["HEAL", healer, target, amount, lacking] => :heal(Heal {
      healer: parse_name(healer),
      target: parse_name(target),
      amount: parse_health(amount),
      lacking: parse_health(lacking),
    })
    ["END"] => :end
    else => fail Rejection.args
  }
}

fn parse_rule(kind_name: Str, words: [Str]) -> Rule {
  if kind_name == "other" and words.is_empty() { return :other }

  kind = Kind.from_name(kind_name) else fail Rejection.bad_rule
  percent = parse_percent(words.first() else fail Rejection.bad_rule)
  if not kind.allows(percent) { fail Rejection.bad_number }
  var modifier = Modifier { kind, percent }, seen = Set<Text>()
  for word in words[1..] {
    (key, some(value)) = word.cut('=') else fail Rejection.bad_rule
    if not seen.add(key) { fail Rejection.bad_rule }
    match key {
      "stacks" => modifier.stacks = Stacks.of(parse_number(value)) else fail Rejection.bad_number
      "recast" => modifier.recast = Recast.from_name(value) else fail Rejection.bad_rule
      "ticks" => modifier.ticks = parse_span(value)
      "hits" => modifier.hits = parse_span(value)
      "group" => modifier.group = parse_name(value)
      else => fail Rejection.bad_rule
    }
  }

  :modifier(modifier)
}

// The sign is required, so that nobody takes 1.5 for a multiplier.
fn parse_percent(word: Str) -> StackPercent {
  digits = word.strip_suffix("%") else fail Rejection.bad_number
  percent = Percent.read(digits) else fail Rejection.bad_number
  StackPercent.of(percent) else fail Rejection.bad_number
}

fn parse_event_number(word: Str) -> EventNumber {
  EventNumber.of(parse_number(word)) else fail Rejection.bad_number
}

fn parse_health(word: Str) -> Health {
  Health.of(parse_number(word)) else fail Rejection.bad_number
}

fn parse_span(word: Str) -> Span { Span.of(parse_number(word)) else fail Rejection.bad_number }

fn parse_number(word: Str) -> Int { word.parse_digits(10) else fail Rejection.bad_number }

fn parse_name(word: Str) -> Name { Name.of(word) else fail Rejection.bad_name }
