// Starts the real main on a simulated network, disk and clock, and talks to it as clients do.
import server/scenarios { write_bytes }
import ../main

pub const build_token = "token-of-a-test-build"
const designer_token = "token-of-a-test-designer"

pub fn with_server(scenario: fn()) {
  builds = "BUILD_TOKENS=nightly:{build_token}"
  designers = "DESIGNER_TOKENS=aiko:{designer_token}"
  scenarios.run(main.main, settings: ["--listen", "127.0.0.1:8090", builds, designers], scenario)
}

// A connection is a build's if its name begins with "build".
pub fn auth_line(connection: Str) -> Text {
  if connection.starts_with("build") {
    "AUTH build {build_token}\n"
  } else {
    "AUTH designer {designer_token}\n"
  }
}

// Signs in on the named connection, which stays open. Then sends lines, and returns their replies.
pub fn send(connection: Str, lines: Str) -> Text {
  replies = write_bytes(connection, "{auth_line(connection)}{lines}\n", 10s).bytes().utf8_lossy()
  replies.trim_prefix("OK\n").trim_end()
}

pub fn stream(connection: Str, lines: [Text]) {
  expect send(connection, lines.join("\n")) == "OK\n".repeat(lines.size).trim_end()
}

pub fn set_song(percent: Int) {
  expect send("designer", "RULE v1 song boost {percent}%") == "OK"
}

// Returns one figure from a character's line of a reply.
pub fn figure(reply: Str, character: Str, measure: Str) -> Text? {
  line = try reply.lines().first_where(each => each.starts_with("character {character} "))
  field = try line.words().first_where(word => word.starts_with("{measure}="))
  field.trim_prefix("{measure}=")
}
