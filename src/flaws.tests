// Checks which flaws a reply lists, and in what order, on drawn battles that go wrong in any way.
import ./replies
import ./samples { Sample, battle_of, listed }

type Who = knight | imp
type Effect = song | doom | gloom  // Only the song has a rule.
type Deed = join(Who) | cast(Who, Effect) | remove(Who, Effect) | hit(Who)
type Step = act(Deed) | attack | lose(Deed) | wait | rewind

// An event that has arrived, and what's wrong with it.
data Arrival { event: Event, flaws: List<Text> }

// The knight joins first and does every deed, so it's the imp who may not have joined. The clock
// starts at 50, so that it can go back past the start.
fn arrivals_of(steps: [Step]) -> List<Arrival> {
  var lines: List<Text> = [], flaws: List<List<Text>?> = [some([]), some([]), some([])]
  var tick = 50, last_tick = 50, joined = Set.of([Who.knight])
  for step in steps {
    deed = match step {
      :act(done) | :lose(done) => done
      :attack => Deed.hit(:imp)
      :wait | :rewind => {
        tick += if step is :wait { 2 } else { -1 }
        continue
      }
    }

    lines.push("{tick} {deed.words()}")
    if step is :lose(_) {
      flaws.push(none)
      continue
    }

    var found = List<Text>()
    if tick < last_tick { found.push("clock_went_back") }
    last_tick = tick
    match deed {
      :join(who) => _ = joined.add(who)
      :cast(who, _) | :remove(who, _) | :hit(who) if not joined.has(who) =>
        found.push("not_joined {who.name}")
      :cast(_, effect) | :remove(_, effect) if effect is not :song =>
        found.push("no_rule {effect.name}")
      else => {}
    }

    flaws.push(found)
  }

  flaws.push(none)  // The END is lost.
  var log = battle_of(lines).log
  for edit join in log[..3] { join.tick = 50 }
  log.filter_map(event => Arrival { event, flaws: try flaws[event.number - 1] })
}

fn Deed.words(self) -> Text {
  match self {
    :join(who) => "JOIN {who.name} {who.name}"
    :cast(who, effect) => "CAST knight {who.name} {effect.name}"
    :remove(who, effect) => "REMOVE {who.name} {effect.name}"
    :hit(who) => "HIT knight {who.name} 150 1000"
  }
}

fn expected_lines(
  arrivals: [Arrival],
  played: Int,
  lacks_events: Bool,
  is_disputed: Bool,
) -> List<Text> {
  var flaws = Set<Text>()
  if lacks_events { flaws.add("missing_events") }
  if is_disputed { flaws.add("disputed") }
  for at, arrival in arrivals {
    flaws.extend(arrival.flaws.filter(flaw => at < played or flaw == "clock_went_back"))
  }

  flaws.map(flaw => "flaw {flaw}")
}

fn leading_flaws(lines: [Text]) -> [Text] {
  lines[..lines.find_where(line => not line.starts_with("flaw ")) else lines.size]
}

test "every explanation and opening begins with its flaws, once each and in order" (
  steps: [Step; 14],
  is_disputed: Bool,
) {
  arrivals = arrivals_of(steps)
  log = arrivals.map(arrival => arrival.event)
  battle = Sample { ..battle_of([]), log, is_disputed }

  for at, event in log {
    explanation = battle.explain(event.number) else continue
    expect leading_flaws(listed(replies.explanation(explanation)))
      == expected_lines(arrivals, at + 1, event.number > at + 1, is_disputed)
  }

  // These battles have no END.
  for first in 1..=6 {
    played = log.find_where(event => event.tick >= 50 + first) else log.size
    expect leading_flaws(battle.report_lines(first))
      == expected_lines(arrivals, played, true, is_disputed)
  }
}
