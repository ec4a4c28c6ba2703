// Checks REPORT and EXPLAIN.
import server/scenarios { power_loss, start }
import ../samples { lines_of, song_and_heal, three_hits }
import ./clients { figure, send, set_song, stream, with_server }

with scenarios

test "a report shows contributions, wasted healing and casts that never helped" {
  with_server(() => {
    set_song(50)
    stream("build", lines_of("b1", song_and_heal(50)))
    expect send("designer", "REPORT b1") == """
      OK 4
      character bard contribution=50 own=0 support=50 dealt=0 friendly_fire=0 healed=30 wasted_healing=50 casts=2 never_helped=1 taken=0 self_defense=0 protection=0 rescues=0
      character knight contribution=100 own=100 support=0 dealt=150 friendly_fire=0 healed=0 wasted_healing=0 casts=0 never_helped=0 taken=0 self_defense=0 protection=0 rescues=0
      character ogre contribution=0 own=0 support=0 dealt=0 friendly_fire=0 healed=0 wasted_healing=0 casts=0 never_helped=0 taken=150 self_defense=0 protection=0 rescues=0
      effect bard song credit=50 casts=2 never_helped=1 prevented=0
      """
    expect send("designer", "EXPLAIN b1 5")
      == "OK 2\nattacker credit=100\neffect bard song credit=50"
    for number in [4, 9] {
      expect send("designer", "EXPLAIN b1 {number}").starts_with("ERR not_a_hit")
    }

    expect send("designer", "REPORT b2").starts_with("ERR not_found")
  })
}

test "an enemy's cast of the same effect takes a share of it, which the attacker keeps" {
  with_server(() => {
    set_song(50)
    stream("build", lines_of("b1", [
      "1 CAST bard knight song",
      "CAST ogre knight song",
      "HIT knight ogre 150 1000",
    ]))
    expect send("designer", "EXPLAIN b1 6")
      == "OK 2\nattacker credit=125\neffect bard song credit=25"
    expect send("designer", "REPORT b1")
      .ends_with("\neffect ogre song credit=0 casts=1 never_helped=1 prevented=0")
  })
}

test "an effect outlasts its caster's knockout, but not its holder's" {
  with_server(() => {
    set_song(50)
    stream("build", lines_of("b1", [
      "1 CAST bard knight song",
      "HIT ogre bard 30 30",
      "HIT knight ogre 150 1000",
      "HIT ogre knight 30 30",
      "HIT knight ogre 150 1000",
    ]))
    expect send("designer", "EXPLAIN b1 6")
      == "OK 2\nattacker credit=100\neffect bard song credit=50"
    expect send("designer", "EXPLAIN b1 8") == "OK 1\nattacker credit=150"
  })
}

test "a boost for one hit covers only the first target of a sweep" {
  with_server(() => {
    expect send("designer", "RULE v1 focus boost 100% hits=1") == "OK"
    stream("build", lines_of("b1", [
      "1 JOIN imp foes",
      "CAST bard knight focus",
      "HIT knight ogre 200 1000",
      "HIT knight imp 200 1000",
    ]))
    report = send("designer", "REPORT b1")
    expect not report.contains("flaw")
    expect figure(report, "bard", "support") == "100"
    expect figure(report, "knight", "own") == "300"
  })
}

// ## Flaws

test "a report names each kind of flaw, and a hit that can't be played isn't explained" {
  var events: List<Text> = ["5 JOIN imp foes", "4 HIT knight ghost 1 1", "CAST knight knight dance"]
  for i in 0..=1_000 {
    if i % 100 == 0 { events.push("JOIN bard{i / 100} party") }
    events.push("CAST bard{i / 100} ogre crack")
  }

  lines = lines_of("b1", events)
  with_server(() => {
    expect send("designer", "RULE v1 crack expose 1% stacks=100") == "OK"
    stream("build", lines[..lines.size - 1])
    expect send("build", "EVENT b1 1 0 END").starts_with("ERR conflict")
    expect send("designer", "REPORT b1").lines()[..7] == [
      "OK 31",
      "flaw missing_events",
      "flaw disputed",
      "flaw clock_went_back",
      "flaw not_joined ghost",
      "flaw no_rule dance",
      "flaw too_many_casts ogre",
    ]
    expect send("designer", "EXPLAIN b1 5").starts_with("ERR not_a_hit")
  })
}

test "an explanation warns of an earlier event that's missing, and not of a later one" {
  with_server(() => {
    set_song(50)
    stream("build", lines_of("b1", [])[..4] + ["EVENT b1 5 2 HIT knight ogre 150 1000"])
    expect send("designer", "EXPLAIN b1 5") == "OK 2\nflaw missing_events\nattacker credit=150"

    stream("build", ["EVENT b1 4 1 CAST bard knight song", "EVENT b1 8 9 END"])
    expect send("designer", "EXPLAIN b1 5")
      == "OK 2\nattacker credit=100\neffect bard song credit=50"
  })
}

test "an explanation warns of an earlier cast until it has a rule" {
  with_server(() => {
    stream("build", lines_of("b1", [
      "1 HIT knight ogre 100 1000",
      "1 CAST bard knight doom",
      "1 HIT knight ogre 150 1000",
      "1 END",
    ]))
    expect send("designer", "EXPLAIN b1 4") == "OK 1\nattacker credit=100"
    expect send("designer", "EXPLAIN b1 5").starts_with("ERR not_a_hit")
    expect send("designer", "EXPLAIN b1 6") == "OK 2\nflaw no_rule doom\nattacker credit=150"

    expect send("designer", "RULE v1 doom other") == "OK"
    expect send("designer", "EXPLAIN b1 6") == "OK 1\nattacker credit=150"
  })
}

test "an explanation warns of a later conflict, and of a clock that goes back later" {
  with_server(() => {
    stream("build", lines_of("b", three_hits(999)))
    expect send("designer", "EXPLAIN b 4") == "OK 2\nflaw clock_went_back\nattacker credit=100"

    expect send("build", "EVENT b 6 3 HIT knight ogre 7 1000").starts_with("ERR conflict")
    expect send("designer", "EXPLAIN b 4")
      == "OK 3\nflaw disputed\nflaw clock_went_back\nattacker credit=100"
  })
}

test "a boost that ran out stays ended when the clock goes back, unless only a guard came later" {
  (later, earner) = each(("song", "song"), ("ward", "brief"))
  with_server(() => {
    set_song(50)
    stream("designer", ["RULE v1 brief boost 50% ticks=10", "RULE v1 ward guard 25%"])
    stream("build", lines_of("b1", [
      "1 CAST bard knight brief",
      "20 CAST bard knight {later}",
      "2 HIT knight ogre 150 1000",
      "20 END",
    ]))
    expect send("designer", "EXPLAIN b1 6")
      == "OK 3\nflaw clock_went_back\nattacker credit=100\neffect bard {earner} credit=50"
  })
}

// ## Rounding

// The knight deals these hits under the bard's song, from event 5 on.
fn flurry(damages: [Int]) -> List<Text> {
  ["1 CAST bard knight song"] + damages.map(damage => "2 HIT knight ogre {damage} 1000000")
}

test "small hits are explained as they're reported, however they arrive and after a restart" {
  set_time_limit(120s)
  is_last_first = each(false, true)
  with_server(() => {
    set_song(4)
    var lines = lines_of("b1", flurry(List.filled_by(1_000, i => [10, 10, 11, 10, 11][i % 5])))
    if is_last_first { lines[1..].reverse() }
    stream("build", lines)
    report = send("designer", "REPORT b1")
    expect report.contains("character knight contribution=10000 own=10000 support=0 dealt=10400 ")
    expect report.contains("character bard contribution=400 own=0 support=400 ")

    power_loss()
    start([])
    expect send("later", "REPORT b1") == report
    explained = send("later", List.filled_by(1_000, i => "EXPLAIN b1 {5 + i}").join("\n"))
    earned = explained.lines().filter_map(line => line.strip_prefix("effect bard song credit="))
    expect earned.join("") == "01010".repeat(200)
  })
}

test "nothing that's owed carries from one battle to another" {
  with_server(() => {
    set_song(4)
    stream("build", lines_of("b1", flurry([10])) + lines_of("b2", flurry([10])))
    for name in ["b1", "b2"] {
      expect send("designer", "REPORT {name}").contains("bard contribution=0 own=0 support=0 ")
    }

    expect send("designer", "AVERAGES cave v1")
      .contains("character bard battles=2 contribution=0.00 own=0.00 support=0.00 ")
  })
}
