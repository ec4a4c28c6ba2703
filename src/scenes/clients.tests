// Starts the real main on a simulated network, disk and clock, and talks to it as clients do.
import server/scenarios { write_bytes }
import ../main

pub const build_token = "token-of-a-test-build"
const designer_token = "token-of-a-test-designer"

pub fn with_server(scenario: fn()) {
  builds = "BUILD_TOKENS=nightly:{build_token}"
  designers = "DESIGNER_TOKENS=aiko:{designer_token}"
  scenarios.run(main.main, settings: ["--listen", "127.0.0.1:8090", builds, designers], scenario)
}

// A connection is a build's if its name begins with "build".
pub fn auth_line(connection: Str) -> Text {
  if connection.starts_with("build") {
    "AUTH build {build_token}\n"
  } else {
    "AUTH designer {designer_token}\n"
  }
}

// Signs in on the named connection, which stays open. Then sends lines, and returns their replies.
pub fn send(connection: Str, lines: Str) -> Text {
  replies = write_bytes(connection, "{auth_line(connection)}{lines}\n", 10s).bytes().utf8_lossy()
  replies.trim_prefix("OK\n").trim_end()
}

// Bo's song earns `support` from Ann's one hit, which is event 5 of 8.
pub fn battle_lines(
  name: Str,
  support: Int,
  encounter: Str = "cave",
  book: Str = "v1",
) -> List<Text> {
  [
    "BATTLE {name} {encounter} {book}",
    "EVENT {name} 1 0 JOIN ann party",
    "EVENT {name} 2 0 JOIN bo party",
    "EVENT {name} 3 0 JOIN ogre foes",
    "EVENT {name} 4 1 CAST bo ann song",
    "EVENT {name} 5 2 HIT ann ogre {3 * support} 999",
    "EVENT {name} 6 3 HEAL bo ann 80 30",
    "EVENT {name} 7 4 CAST bo bo song",
    "EVENT {name} 8 5 END",
  ]
}

pub fn stream(connection: Str, lines: [Text]) {
  expect send(connection, lines.join("\n")) == "OK\n".repeat(lines.size).trim_end()
}

pub fn set_song(percent: Int) {
  expect send("designer", "RULE v1 song boost {percent}%") == "OK"
}

// A knight and a bard face an ogre at tick 0, and then these happen. Each begins with its tick.
pub fn timed_lines(name: Str, events: [Str]) -> List<Text> {
  joins: List<Str> = ["0 JOIN knight party", "0 JOIN bard party", "0 JOIN ogre foes"]
  var lines: List<Text> = ["BATTLE {name} cave v1"]
  for i, event in joins + events { lines.push("EVENT {name} {i + 1} {event}") }
  lines
}

// Returns one figure from a character's line of a reply.
pub fn figure(reply: Str, character: Str, measure: Str) -> Text? {
  line = try reply.lines().first_where(each => each.starts_with("character {character} "))
  field = try line.words().first_where(word => word.starts_with("{measure}="))
  field.trim_prefix("{measure}=")
}

// The knight hits for 100 at this tick, which should be 1, and then at ticks 2 and 3.
pub fn three_hit_lines(name: Str, first_tick: Int) -> List<Text> {
  timed_lines(name, [
    "{first_tick} HIT knight ogre 100 1000",
    "2 HIT knight ogre 100 1000",
    "3 HIT knight ogre 100 1000",
    "4 END",
  ])
}
