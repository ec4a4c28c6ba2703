// These tests run the real main on a simulated network, disk and clock.
import tasks
import server/scenarios { checkpoint, power_loss, send_sigterm, start, write_bytes }

with scenarios

const build_token = "token-of-a-test-build"
const designer_token = "token-of-a-test-designer"

fn with_server(scenario: fn()) {
  builds = "BUILD_TOKENS=nightly:{build_token}"
  designers = "DESIGNER_TOKENS=aiko:{designer_token}"
  scenarios.run(main, settings: ["--listen", "127.0.0.1:8090", builds, designers], scenario)
}

// A connection is a build's if its name begins with "build".
fn auth_line(connection: Str) -> Text {
  if connection.starts_with("build") {
    "AUTH build {build_token}\n"
  } else {
    "AUTH designer {designer_token}\n"
  }
}

// Signs in on the named connection, which stays open. Then sends lines, and returns their replies.
fn send(connection: Str, lines: Str) -> Text {
  replies = write_bytes(connection, "{auth_line(connection)}{lines}\n", 10s).bytes().utf8_lossy()
  replies.trim_prefix("OK\n").trim_end()
}

test "rules are listed by name, can be corrected, and survive a power failure" {
  with_server(() => {
    expect send("designer", "RULE v1 sleep other") == "OK"
    expect send("designer", "RULE v1 鼓舞 boost 5%") == "OK"
    expect send("designer", "RULE v1 鼓舞 boost 20% ticks=30") == "OK"
    expect send("designer", "RULE v1 crack expose 12.5% group=armor hits=2 recast=keep stacks=3")
      == "OK"

    power_loss()
    start([])
    expect send("later", "RULES v1") == """
      OK 3
      rule crack expose 12.5% stacks=3 recast=keep hits=2 group=armor
      rule sleep other
      rule 鼓舞 boost 20% stacks=1 recast=refresh ticks=30
      """
    expect send("later", "RULES v2") == "OK 0"
  })
}

test "a line that isn't a command closes the connection, and the lines after it aren't run" {
  with_server(() => {
    reply = write_bytes("designer", "{auth_line("designer")}HELLO\nRULE v1 sleep other\n", 1s)
    expect reply.bytes() == "OK\nERR unknown there is no such command\n"
    expect reply.is_closed()
    expect send("later", "RULES v1") == "OK 0"
  })
}

test "a name in Shift JIS is told that it isn't UTF-8, and closes the connection" {
  knight: List<u8> = [0x8B, 0x52, 0x8E, 0x6D]
  lines = concat(["EVENT b1 1 0 JOIN ", knight, " party\nEVENT b1 2 0 END\n"])
  with_server(() => {
    expect write_bytes("stranger", lines, 1s).bytes().starts_with("ERR denied")

    reply = write_bytes("build", concat(["{auth_line("build")}BATTLE b1 cave v1\n", lines]), 1s)
    expect reply.bytes() == "OK\nOK\nERR encoding the line is not UTF-8\n"
    expect reply.is_closed()
    expect send("build-2", "MISSING b1") == "OK 1\nmissing 1 end"
    expect send("build-2", "EVENT b1 1 0 JOIN 騎士 party") == "OK"
  })
}

test "a client without a valid token for its role is turned away" {
  with_server(() => {
    for i, first in [
      "RULES v1",
      "AUTH designer",
      "AUTH designer guess",
      "AUTH designer {build_token}",
    ] {
      reply = write_bytes("stranger-{i}", "{first}\nRULE v1 sleep other\n", 1s)
      expect reply.bytes().starts_with("ERR denied")
      expect reply.is_closed()
    }

    expect send("designer", "RULES v1") == "OK 0"
  })
}

test "a build can't change rules or read results" {
  with_server(() => {
    for line in [
      "RULE v1 sleep other",
      "RULES v1",
      "BATTLES",
      "REPORT b1",
      "REPORT b1 first=3",
      "EXPLAIN b1 1",
      "AVERAGES cave v1",
      "AVERAGES cave v1 first=3",
    ] {
      expect send("build", line) == "ERR forbidden only a designer may do that"
    }
  })
}

test "a line that's too long is refused" {
  with_server(() => {
    expect send("designer", "x".repeat(1_025)) == "ERR too_long a line may have 1024 bytes"
  })
}

test "a shutdown doesn't wait for an idle client" {
  with_server(() => {
    expect send("designer", "RULES v1") == "OK 0"
    since = checkpoint()
    send_sigterm()
    expect since.exit_codes() == [0]
    expect checkpoint().at - since.at < 1000
  })
}

test "events may come late, twice or on another connection, and the gaps are listed" {
  with_server(() => {
    expect send("build", "EVENT b1 1 0 JOIN ann party") == "ERR not_found there is no such battle"
    expect send("build", "BATTLE b1 cave v1\nEVENT b1 3 0 JOIN cy party") == "OK\nOK"
    expect send("build", "MISSING b1") == "OK 2\nmissing 1 2\nmissing 4 end"

    expect send("build-2", "BATTLE b1 cave v1\nEVENT b1 3 0 JOIN cy party") == "OK\nOK"
    expect send("build-2", "EVENT b1 4 9 END\nEVENT b1 1 0 JOIN ann party") == "OK\nOK"
    expect send("build-2", "MISSING b1") == "OK 1\nmissing 2 2"
    expect send("designer", "BATTLES")
      == "OK 1\nbattle b1 encounter=cave rulebook=v1 events=3 delivery=incomplete"

    expect send("build-2", "EVENT b1 2 0 JOIN bo party\nMISSING b1") == "OK\nOK 0"
    expect send("designer", "BATTLES").ends_with("events=4 delivery=complete")
    expect send("designer", "BATTLES b1") == "OK 0"
  })
}

test "lines that arrive together are answered in order, and a bad one doesn't stop the rest" {
  with_server(() => {
    lines = [
      "BATTLE b1 cave v1",
      "EVENT b2 1 0 END",
      "EVENT b1 1 0 JOIN ann party",
      "RULE v1 sleep other",
      "EVENT b1 3 0 END",
      "EVENT b1 2 0 JOIN bo",
      "EVENT b1 3 0 END",
      "MISSING b1",
      "EVENT b1 2 0 JOIN bo party",
    ]
    expect send("build", lines.join(each("\n", "\r\n"))) == """
      OK
      ERR not_found there is no such battle
      OK
      ERR forbidden only a designer may do that
      OK
      ERR args the command has the wrong arguments
      OK
      OK 1
      missing 2 2
      OK
      """
  })
}

test "when two builds send different events under one number, the battle is disputed" {
  with_server(() => {
    expect send("build", "BATTLE b1 cave v1") == "OK"
    replies =
      simulate(only: [], () => tasks.map_index(2, i => send("build-{i}", "EVENT b1 1 {i} END")))
    expect replies.count(reply => reply == "OK") == 1
    expect replies.count(reply => reply.starts_with("ERR conflict")) == 1
    expect send("designer", "BATTLES").ends_with("events=1 delivery=disputed")
  })
}

test "whatever fails, a confirmed event is kept, and a resent one counts once" {
  with_server(() => {
    expect send("build", "BATTLE b1 cave v1") == "OK"
    reply = simulate(() => send("build", "EVENT b1 1 0 END"))

    gaps = send("build-2", "MISSING b1")
    expect gaps == "OK 0" or (gaps == "OK 1\nmissing 1 end" and reply != "OK")
    expect send("build-2", "EVENT b1 1 0 END") == "OK"
    expect send("designer", "BATTLES").ends_with("events=1 delivery=complete")
  })
}

// ## Reports

// Bo's song earns `support` from Ann's one hit, which is event 5 of 8.
fn battle_lines(name: Str, support: Int, encounter: Str = "cave", book: Str = "v1") -> List<Text> {
  [
    "BATTLE {name} {encounter} {book}",
    "EVENT {name} 1 0 JOIN ann party",
    "EVENT {name} 2 0 JOIN bo party",
    "EVENT {name} 3 0 JOIN ogre foes",
    "EVENT {name} 4 1 CAST bo ann song",
    "EVENT {name} 5 2 HIT ann ogre {3 * support} 999",
    "EVENT {name} 6 3 HEAL bo ann 80 30",
    "EVENT {name} 7 4 CAST bo bo song",
    "EVENT {name} 8 5 END",
  ]
}

fn stream(connection: Str, lines: [Text]) {
  expect send(connection, lines.join("\n")) == "OK\n".repeat(lines.size).trim_end()
}

fn set_song(percent: Int) {
  expect send("designer", "RULE v1 song boost {percent}%") == "OK"
}

test "a report shows contributions, wasted healing and casts that never helped" {
  with_server(() => {
    set_song(50)
    stream("build", battle_lines("b1", 50))
    expect send("designer", "REPORT b1") == """
      OK 4
      character ann contribution=100 own=100 support=0 dealt=150 friendly_fire=0 healed=0 wasted_healing=0 casts=0 never_helped=0 taken=0 self_defense=0 protection=0 rescues=0
      character bo contribution=50 own=0 support=50 dealt=0 friendly_fire=0 healed=30 wasted_healing=50 casts=2 never_helped=1 taken=0 self_defense=0 protection=0 rescues=0
      character ogre contribution=0 own=0 support=0 dealt=0 friendly_fire=0 healed=0 wasted_healing=0 casts=0 never_helped=0 taken=150 self_defense=0 protection=0 rescues=0
      effect bo song credit=50 casts=2 never_helped=1 prevented=0
      """
    expect send("designer", "EXPLAIN b1 5") == "OK 2\nattacker credit=100\neffect bo song credit=50"
    for number in [4, 9] {
      expect send("designer", "EXPLAIN b1 {number}").starts_with("ERR not_a_hit")
    }

    expect send("designer", "REPORT b2").starts_with("ERR not_found")
  })
}

test "a rule that's supplied after a battle applies to it" {
  with_server(() => {
    stream("build", battle_lines("b1", 50))
    expect send("designer", "REPORT b1").starts_with("OK 4\nflaw no_rule song\n")
    set_song(100)
    expect send("designer", "REPORT b1").starts_with("OK 4\ncharacter ann contribution=75 ")
  })
}

// ## Averages

// Returns the count of battles, and the line for Bo's song.
fn song_average() -> Text {
  reply = send("designer", "AVERAGES cave v1")
  reply.lines().filter(line => line.starts_with("battles") or line.starts_with("effect")).join("; ")
}

test "averages cover one encounter under one rulebook" {
  with_server(() => {
    set_song(50)
    stream("build", battle_lines("b1", 50) + battle_lines("b2", 25))
    stream("build", battle_lines("b3", 99, encounter: "lake") + battle_lines("b4", 99, book: "v2"))
    expect send("designer", "AVERAGES cave v1") == """
      OK 5
      battles counted=2 left_out=0
      character ann battles=2 contribution=75.00 own=75.00 support=0.00 dealt=112.50 friendly_fire=0.00 healed=0.00 wasted_healing=0.00 casts=0.00 never_helped=0.00 taken=0.00 self_defense=0.00 protection=0.00 rescues=0.00
      character bo battles=2 contribution=37.50 own=0.00 support=37.50 dealt=0.00 friendly_fire=0.00 healed=30.00 wasted_healing=50.00 casts=2.00 never_helped=1.00 taken=0.00 self_defense=0.00 protection=0.00 rescues=0.00
      character ogre battles=2 contribution=0.00 own=0.00 support=0.00 dealt=0.00 friendly_fire=0.00 healed=0.00 wasted_healing=0.00 casts=0.00 never_helped=0.00 taken=112.50 self_defense=0.00 protection=0.00 rescues=0.00
      effect bo song credit=37.50 casts=2.00 never_helped=1.00 prevented=0.00
      """
    expect send("designer", "AVERAGES moon v1") == "OK 1\nbattles counted=0 left_out=0"
  })
}

test "averages follow a late event, a corrected rule and a dispute" {
  with_server(() => {
    set_song(50)
    var lines = battle_lines("b2", 30)
    late = lines.remove(4)
    stream("build", battle_lines("b1", 50) + lines)
    expect song_average().starts_with("battles counted=1 left_out=1; effect bo song credit=50.00")
    expect send("designer", "AVERAGES cave v1").ends_with("\nleft_out b2 missing_events")

    stream("build", [late])
    expect song_average().starts_with("battles counted=2 left_out=0; effect bo song credit=40.00")

    set_song(100)
    expect song_average().starts_with("battles counted=2 left_out=0; effect bo song credit=60.00")

    expect send("build", "EVENT b1 9 6 HIT ann ogre 1 1").starts_with("ERR conflict")
    expect song_average().starts_with("battles counted=1 left_out=1; effect bo song credit=45.00")
  })
}

test "builds that send the same battles at once count each of them once" {
  with_server(() => {
    set_song(50)
    simulate(only: [], () => {
      _ = tasks.map_index(4, i => stream("build-{i}", battle_lines("b{i % 2}", 10 + i % 2)))
    })

    expect song_average().starts_with("battles counted=2 left_out=0; effect bo song credit=10.50")
  })
}

test "an average comes from one moment, whatever is written while it's worked out" {
  with_server(() => {
    set_song(50)
    var lines = battle_lines("b4", 10)
    late = lines.remove(4)
    stream(
      "build",
      battle_lines("b1", 50) + battle_lines("b2", 30) + battle_lines("b3", 70) + lines,
    )

    writes = ["RULE v1 song boost 100%", "EVENT b1 9 6 END", late[..], "EVENT b3 9 6 END"]
    (average, _) =
      simulate(only: [], () => tasks.all(song_average, () => send("writer", writes.join("\n"))))

    // These are the answers before the writes, and after each.
    expect [(3, "50.00"), (3, "75.00"), (2, "75.00"), (3, "55.00"), (2, "30.00")].any(
      ((counted, credit)) => average.starts_with(
        "battles counted={counted} left_out={4 - counted}; effect bo song credit={credit} "
      )
    )
    expect song_average().starts_with("battles counted=2 left_out=2; effect bo song credit=30.00 ")
  })
}

// The ogre faces a knight and a priest, and then these happen.
fn defense_lines(name: Str, actions: [Str]) -> List<Text> {
  joins: List<Str> = ["JOIN knight party", "JOIN priest party", "JOIN ogre foes"]
  var lines: List<Text> = ["BATTLE {name} cave v1"]
  for i, action in joins + actions + ["END"] { lines.push("EVENT {name} {i + 1} 0 {action}") }
  lines
}

test "correcting an `other` to a guard applies to stored battles, and survives a restart" {
  with_server(() => {
    expect send("designer", "RULE v1 ward other") == "OK"
    stream("build", defense_lines("b1", ["CAST priest knight ward", "HIT ogre knight 75 1000"]))
    stream("build-2", defense_lines("b2", ["HIT ogre knight 100 1000"]))
    before = send("designer", "AVERAGES cave v1")
    expect before.starts_with("OK 4\n")
    expect before.lines()[2].starts_with("character knight ")
      and before.lines()[2].contains(" taken=87.50 ")
    expect before.ends_with(
      "casts=0.00 never_helped=0.00 taken=0.00 self_defense=0.00 protection=0.00 rescues=0.00"
    )

    expect send("designer", "RULE v1 ward guard 90.01%").starts_with("ERR bad_number")
    expect send("designer", "RULE v1 ward guard 25%") == "OK"
    power_loss()
    start([])
    expect send("later", "RULES v1") == "OK 1\nrule ward guard 25% stacks=1 recast=refresh"
    expect send("later", "AVERAGES cave v1") == """
      OK 5
      battles counted=2 left_out=0
      character knight battles=2 contribution=0.00 own=0.00 support=0.00 dealt=0.00 friendly_fire=0.00 healed=0.00 wasted_healing=0.00 casts=0.00 never_helped=0.00 taken=87.50 self_defense=0.00 protection=0.00 rescues=0.00
      character ogre battles=2 contribution=87.50 own=87.50 support=0.00 dealt=87.50 friendly_fire=0.00 healed=0.00 wasted_healing=0.00 casts=0.00 never_helped=0.00 taken=0.00 self_defense=0.00 protection=0.00 rescues=0.00
      character priest battles=2 contribution=0.00 own=0.00 support=0.00 dealt=0.00 friendly_fire=0.00 healed=0.00 wasted_healing=0.00 casts=0.50 never_helped=0.00 taken=0.00 self_defense=0.00 protection=12.50 rescues=0.00
      effect priest ward credit=0.00 casts=0.50 never_helped=0.00 prevented=12.50
      """
  })
}

// ## Openings

// A knight and a bard face an ogre at tick 0, and then these happen. Each begins with its tick.
fn timed_lines(name: Str, events: [Str]) -> List<Text> {
  joins: List<Str> = ["0 JOIN knight party", "0 JOIN bard party", "0 JOIN ogre foes"]
  var lines: List<Text> = ["BATTLE {name} cave v1"]
  for i, event in joins + events { lines.push("EVENT {name} {i + 1} {event}") }
  lines
}

// Returns one figure from a character's line of a reply.
fn figure(reply: Str, character: Str, measure: Str) -> Text? {
  line = try reply.lines().first_where(each => each.starts_with("character {character} "))
  field = try line.words().first_where(word => word.starts_with("{measure}="))
  field.trim_prefix("{measure}=")
}

test "an average of openings counts a battle that has a cast with no rule later on" {
  with_server(() => {
    set_song(50)
    stream("build", timed_lines("b1", [
      "1 HIT knight ogre 100 1000",
      "2 CAST bard knight song",
      "3 HIT knight ogre 150 1000",
      "9 HIT knight ogre 300 1000",
      "9 END",
    ]))
    stream("build", timed_lines("b2", [
      "1 HIT knight ogre 40 1000",
      "7 CAST ogre knight doom",
      "8 END",
    ]))
    stream("build", timed_lines("b3", ["1 HIT knight ogre 60 1000", "1 END"]))

    openings = send("designer", "AVERAGES cave v1 first=4")
    expect openings.lines()[1] == "battles counted=3 left_out=0"
    expect figure(openings, "knight", "dealt") == "116.67"
    expect figure(openings, "bard", "support") == "16.67"

    in_full = send("designer", "AVERAGES cave v1")
    expect in_full.lines()[1] == "battles counted=2 left_out=1"
    expect figure(in_full, "knight", "dealt") == "305.00"
    expect figure(in_full, "bard", "support") == "75.00"
    expect send("designer", "AVERAGES cave v1 first=10") == in_full
  })
}

test "a report of an opening leaves out what came later" {
  with_server(() => {
    set_song(50)
    stream("build", battle_lines("b1", 50))
    expect send("designer", "REPORT b1 first=1").starts_with("OK 3\ncharacter ann ")
    expect send("designer", "REPORT b1 first=2")
      .ends_with("\neffect bo song credit=0 casts=1 never_helped=1 prevented=0")
    expect send("designer", "REPORT b1 first=3")
      .ends_with("\neffect bo song credit=50 casts=1 never_helped=0 prevented=0")
    expect send("designer", "REPORT b1 first=6") == send("designer", "REPORT b1")
    expect send("designer", "REPORT b2 first=6").starts_with("ERR not_found")
  })
}

test "a character is averaged over just the openings that it joined" {
  with_server(() => {
    stream("build", timed_lines("b1", ["1 JOIN imp foes", "1 HIT imp knight 30 100", "6 END"]))
    stream("build", timed_lines("b2", ["5 JOIN imp foes", "6 END"]))
    expect not send("designer", "AVERAGES cave v1 first=1").contains(" imp ")
    expect send("designer", "AVERAGES cave v1 first=5")
      .contains(" imp battles=1 contribution=30.00 ")
    expect send("designer", "AVERAGES cave v1 first=6")
      .contains(" imp battles=2 contribution=15.00 ")
  })
}

test "an opening is left out of averages until its battle's later events have arrived" {
  number = each(7, 8)
  with_server(() => {
    set_song(50)
    var lines = battle_lines("b1", 50)
    late = lines.remove(number)
    stream("build", lines)
    expect send("designer", "AVERAGES cave v1 first=3")
      == "OK 2\nbattles counted=0 left_out=1\nleft_out b1 missing_events"

    stream("build", [late])
    expect figure(send("designer", "AVERAGES cave v1 first=3"), "bo", "support") == "50.00"
  })
}

// The knight hits for 100 at this tick, which should be 1, and then at ticks 2 and 3.
fn three_hit_lines(name: Str, first_tick: Int) -> List<Text> {
  timed_lines(name, [
    "{first_tick} HIT knight ogre 100 1000",
    "2 HIT knight ogre 100 1000",
    "3 HIT knight ogre 100 1000",
    "4 END",
  ])
}

test "an opening that a wrong tick cuts short is left out of averages" {
  with_server(() => {
    stream("build", three_hit_lines("a", 1) + three_hit_lines("b", 999))
    for (first, dealt) in [(10, "300.00"), (2, "100.00")] {
      reply = send("designer", "AVERAGES cave v1 first={first}")
      expect reply.lines()[1] == "battles counted=1 left_out=1"
      expect figure(reply, "knight", "dealt") == dealt
      expect reply.ends_with("\nleft_out b clock_went_back")
    }

    report = send("designer", "REPORT b first=10")
    expect report.starts_with("OK 4\nflaw clock_went_back\n")
    expect report.count("=0") == report.count("=")
  })
}

// ## An explanation's flaws

test "an explanation warns of an earlier event that's missing, and not of a later one" {
  with_server(() => {
    set_song(50)
    stream("build", timed_lines("b1", []) + ["EVENT b1 5 2 HIT knight ogre 150 1000"])
    expect send("designer", "EXPLAIN b1 5") == "OK 2\nflaw missing_events\nattacker credit=150"

    stream("build", ["EVENT b1 4 1 CAST bard knight song", "EVENT b1 8 9 END"])
    expect send("designer", "EXPLAIN b1 5")
      == "OK 2\nattacker credit=100\neffect bard song credit=50"
  })
}

test "an explanation warns of an earlier cast until it has a rule" {
  with_server(() => {
    stream("build", timed_lines("b1", [
      "1 HIT knight ogre 100 1000",
      "1 CAST bard knight doom",
      "1 HIT knight ogre 150 1000",
      "1 END",
    ]))
    expect send("designer", "EXPLAIN b1 4") == "OK 1\nattacker credit=100"
    expect send("designer", "EXPLAIN b1 5").starts_with("ERR not_a_hit")
    expect send("designer", "EXPLAIN b1 6") == "OK 2\nflaw no_rule doom\nattacker credit=150"

    expect send("designer", "RULE v1 doom other") == "OK"
    expect send("designer", "EXPLAIN b1 6") == "OK 1\nattacker credit=150"
  })
}

test "an explanation warns of a later conflict, and of a clock that goes back later" {
  with_server(() => {
    stream("build", three_hit_lines("b", 999))
    expect send("designer", "EXPLAIN b 4") == "OK 2\nflaw clock_went_back\nattacker credit=100"

    expect send("build", "EVENT b 6 3 HIT knight ogre 7 1000").starts_with("ERR conflict")
    expect send("designer", "EXPLAIN b 4")
      == "OK 3\nflaw disputed\nflaw clock_went_back\nattacker credit=100"
  })
}

// ## Rounding

// Ann deals these hits under Bo's song, from event 5 on.
fn flurry_lines(name: Str, damages: [Int]) -> List<Text> {
  var lines = copy battle_lines(name, 0)[..5]
  for i, damage in damages {
    lines.push("EVENT {name} {5 + i} 2 HIT ann ogre {damage} 1000000")
  }

  lines + ["EVENT {name} {5 + damages.size} 3 END"]
}

test "small hits are explained as they're reported, however they arrive and after a restart" {
  set_time_limit(120s)
  is_last_first = each(false, true)
  with_server(() => {
    set_song(4)
    var lines = flurry_lines("b1", List.filled_by(1_000, i => [10, 10, 11, 10, 11][i % 5]))
    if is_last_first { lines[1..].reverse() }
    stream("build", lines)
    report = send("designer", "REPORT b1")
    expect report.contains("character ann contribution=10000 own=10000 support=0 dealt=10400 ")
    expect report.contains("character bo contribution=400 own=0 support=400 ")

    power_loss()
    start([])
    expect send("later", "REPORT b1") == report
    explained = send("later", List.filled_by(1_000, i => "EXPLAIN b1 {5 + i}").join("\n"))
    earned = explained.lines().filter_map(line => line.strip_prefix("effect bo song credit="))
    expect earned.join("") == "01010".repeat(200)
  })
}

test "nothing that's owed carries from one battle to another" {
  with_server(() => {
    set_song(4)
    stream("build", flurry_lines("b1", [10]) + flurry_lines("b2", [10]))
    for name in ["b1", "b2"] {
      expect send("designer", "REPORT {name}").contains("bo contribution=0 own=0 support=0 ")
    }

    expect send("designer", "AVERAGES cave v1")
      .contains("character bo battles=2 contribution=0.00 own=0.00 support=0.00 ")
  })
}

// ## Drawn deliveries

type Position = Int where 1 <= it <= 8

// A rival is an END at a tick that the battle never reaches.
type Delivery = event(Position) | rest | rival(Position) | power_cut
type Deliveries = List<Delivery> where it.size <= 6

// Returns what MISSING should list, given each stored event's line by its number.
fn gap_lines(stored: Map<Int, Text>) -> List<Text> {
  highest = stored.keys().max() else 0
  runs = List.filled_by(highest, i => i + 1).split_where(number => stored.has(number))
  var lines =
    runs.filter(run => not run.is_empty()).map(run => "missing {run[0]} {run[run.size - 1]}")
  if not stored.any((_, line) => line.ends_with("END")) { lines.push("missing {highest + 1} end") }
  lines
}

test "however a battle arrives, every query agrees on whether it's whole" (deliveries: Deliveries) {
  with_server(() => {
    set_song(50)
    lines = battle_lines("b1", 50)
    stream("build", lines[..1])
    var stored = Map<Int, Text>(), is_disputed = false
    for i, delivery in deliveries {
      sent: List<(Int, Text)> = match delivery {
        :event(number) => [(number, lines[number])]
        :rest => [8, 3, 1, 7, 2, 6, 4].list().map(number => (number, lines[number]))
        :rival(number) => [(number, "EVENT b1 {number} 99 END")]
        :power_cut => {
          power_loss()
          start([])
          []
        }
      }

      for (number, line) in sent {
        clashes = stored.any((other, kept) => if other == number {
          kept != line
        } else {
          (if other < number { kept } else { line }).ends_with("END")
        })

        expect send("build-{i}", line).starts_with(if clashes { "ERR conflict" } else { "OK" })
        if clashes { is_disputed = true } else { stored[number] = line }
      }
    }

    expect_agreement(gap_lines(stored), stored.size, is_disputed)
    if not is_disputed and stored.all((number, line) => line == lines[number]) {
      stream("build-again", lines)
      expect_agreement([], 8, false)
      expect send("reader", "AVERAGES cave v1")
        .contains("\neffect bo song credit=50.00 casts=2.00 ")
    }
  })
}

fn expect_agreement(gaps: [Text], events: Int, is_disputed: Bool) {
  expect send("reader", "MISSING b1") == "OK {gaps.size}\n{gaps.join("\n")}".trim_end()
  delivery = if is_disputed {
    "disputed"
  } else if gaps.is_empty() {
    "complete"
  } else {
    "incomplete"
  }

  expect send("reader", "BATTLES").ends_with("events={events} delivery={delivery}")

  counts = if delivery == "complete" { "counted=1 left_out=0" } else { "counted=0 left_out=1" }
  for opening in ["", " first=2"] {
    report = send("reader", "REPORT b1{opening}")
    expect report.contains("flaw missing_events") == not gaps.is_empty()
    expect report.contains("flaw disputed") == is_disputed
    expect send("reader", "AVERAGES cave v1{opening}").contains(counts)
  }
}

test "a report names each kind of flaw, and a hit that can't be played isn't explained" {
  with_server(() => {
    stream("build", [
      "BATTLE b1 cave v1",
      "EVENT b1 1 5 JOIN ann party",
      "EVENT b1 2 4 HIT ann ghost 1 1",
      "EVENT b1 3 4 CAST ann ann dance",
    ])
    expect send("designer", "REPORT b1").starts_with(
      "OK 5\nflaw missing_events\nflaw clock_went_back\nflaw not_joined ghost\nflaw no_rule dance\n"
    )
    expect send("designer", "EXPLAIN b1 2").starts_with("ERR not_a_hit")
  })
}

// ## What a build can learn

// Returns all that a build is told, once the designers have written these rules and another build
// has sent a battle with this much support in it.
fn told_to_build(rules: [Text], support: Int) -> Text {
  var told = ""
  with_server(() => {
    stream("designer", rules + battle_lines("b1", support))
    for line in battle_lines("b2", 50) + [
      "EVENT b2 9 9 END",
      "BATTLE b1 cave v1",
      "BATTLE b3 cave v2",
      "EVENT b3 1 0 CAST bo ann dance",
      "EVENT b3 2 0 REMOVE ann song",
      "MISSING b1",
      "MISSING b3",
      "RULE v1 song other",
      "RULES v1",
      "BATTLES",
      "REPORT b1",
      "REPORT b4",
      "EXPLAIN b1 5",
      "AVERAGES cave v1",
    ] {
      told.add(send("build", line) + "\n")
    }
  })

  told
}

test "what a build is told doesn't depend on the rules, or on another battle's results" {
  rules: List<Text> = ["RULE v1 song boost 50%", "RULE v2 dance other"]
  expect told_to_build(rules, 50) == told_to_build([], 7)
}
