// Checks who may do what.
import server/scenarios { write_bytes }
import ../samples { lines_of, song_and_heal }
import ./clients { auth_line, build_token, send, stream, with_server }

with scenarios

test "a client without a valid token for its role is turned away" {
  with_server(() => {
    for i, first in [
      "RULES v1",
      "AUTH designer",
      "AUTH designer guess",
      "AUTH designer {build_token}",
    ] {
      reply = write_bytes("stranger-{i}", "{first}\nRULE v1 sleep other\n", 1s)
      expect reply.bytes().starts_with("ERR denied")
      expect reply.is_closed()
    }

    expect send("designer", "RULES v1") == "OK 0"
  })
}

test "a build can't change rules or read results" {
  with_server(() => {
    for line in [
      "RULE v1 sleep other",
      "RULES v1",
      "BATTLES",
      "REPORT b1",
      "REPORT b1 first=3",
      "EXPLAIN b1 1",
      "AVERAGES cave v1",
      "AVERAGES cave v1 first=3",
    ] {
      expect send("build", line) == "ERR forbidden only a designer may do that"
    }
  })
}

test "a designer who signs in again as a build may do only what a build may" {
  events: List<Text> = [
    "1 CAST bard knight song",
    "CAST ogre knight song",
    "HIT knight ogre 150 1000",
  ]
  with_server(() => {
    stream("build", lines_of("b1", events))
    expect send("designer", "{auth_line("build")}REPORT b1\nMISSING b1")
      == "OK\nERR forbidden only a designer may do that\nOK 0"
  })
}

// ## What a build can learn

// Returns all that a build is told, once the designers have written these rules and another build
// has sent a battle with this much support in it.
fn told_to_build(rules: [Text], support: Int) -> Text {
  var told = ""
  with_server(() => {
    stream("designer", rules + lines_of("b1", song_and_heal(support)))
    for line in lines_of("b2", song_and_heal(50)) + [
      "EVENT b2 9 9 END",
      "BATTLE b1 cave v1",
      "BATTLE b3 cave v2",
      "EVENT b3 1 0 CAST bard knight dance",
      "EVENT b3 2 0 REMOVE knight song",
      "MISSING b1",
      "MISSING b3",
      "RULE v1 song other",
      "RULES v1",
      "BATTLES",
      "REPORT b1",
      "REPORT b4",
      "EXPLAIN b1 5",
      "AVERAGES cave v1",
    ] {
      told.add(send("build", line) + "\n")
    }
  })

  told
}

test "what a build is told doesn't depend on the rules, or on another battle's results" {
  rules: List<Text> = ["RULE v1 song boost 50%", "RULE v2 dance other"]
  expect told_to_build(rules, 50) == told_to_build([], 7)
}
