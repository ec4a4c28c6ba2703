// Checks AVERAGES.
import tasks
import server/scenarios
import ../samples { lines_of, song_and_heal }
import ./clients { send, set_song, stream, with_server }

with scenarios

// Returns the count of battles, and the line for the bard's song.
fn song_average() -> Text {
  reply = send("designer", "AVERAGES cave v1")
  reply.lines().filter(line => line.starts_with("battles") or line.starts_with("effect")).join("; ")
}

test "averages cover one encounter under one rulebook" {
  with_server(() => {
    set_song(50)
    stream("build", lines_of("b1", song_and_heal(50)) + lines_of("b2", song_and_heal(25)))
    stream("build", lines_of("b3", song_and_heal(99), encounter: "lake"))
    stream("build", lines_of("b4", song_and_heal(99), book: "v2"))
    expect send("designer", "AVERAGES cave v1") == """
      OK 5
      battles counted=2 left_out=0
      character bard battles=2 contribution=37.50 own=0.00 support=37.50 dealt=0.00 friendly_fire=0.00 healed=30.00 wasted_healing=50.00 casts=2.00 never_helped=1.00 taken=0.00 self_defense=0.00 protection=0.00 rescues=0.00
      character knight battles=2 contribution=75.00 own=75.00 support=0.00 dealt=112.50 friendly_fire=0.00 healed=0.00 wasted_healing=0.00 casts=0.00 never_helped=0.00 taken=0.00 self_defense=0.00 protection=0.00 rescues=0.00
      character ogre battles=2 contribution=0.00 own=0.00 support=0.00 dealt=0.00 friendly_fire=0.00 healed=0.00 wasted_healing=0.00 casts=0.00 never_helped=0.00 taken=112.50 self_defense=0.00 protection=0.00 rescues=0.00
      effect bard song credit=37.50 casts=2.00 never_helped=1.00 prevented=0.00
      """
    expect send("designer", "AVERAGES moon v1") == "OK 1\nbattles counted=0 left_out=0"
  })
}

test "averages follow a late event, a corrected rule and a dispute" {
  with_server(() => {
    set_song(50)
    var lines = lines_of("b2", song_and_heal(30))
    late = lines.remove(4)
    stream("build", lines_of("b1", song_and_heal(50)) + lines)
    expect song_average().starts_with("battles counted=1 left_out=1; effect bard song credit=50.00")
    expect send("designer", "AVERAGES cave v1").ends_with("\nleft_out b2 missing_events")

    stream("build", [late])
    expect song_average().starts_with("battles counted=2 left_out=0; effect bard song credit=40.00")

    set_song(100)
    expect song_average().starts_with("battles counted=2 left_out=0; effect bard song credit=60.00")

    expect send("build", "EVENT b1 9 6 HIT knight ogre 1 1").starts_with("ERR conflict")
    expect song_average().starts_with("battles counted=1 left_out=1; effect bard song credit=45.00")
  })
}

test "builds that send the same battles at once count each of them once" {
  with_server(() => {
    set_song(50)
    battles = List.filled_by(2, i => lines_of("b{i}", song_and_heal(10 + i)))
    simulate(only: [], () => {
      _ = tasks.map_index(4, i => stream("build-{i}", battles[i % 2]))
    })

    expect song_average().starts_with("battles counted=2 left_out=0; effect bard song credit=10.50")
  })
}

test "an average comes from one moment, whatever is written while it's worked out" {
  with_server(() => {
    set_song(50)
    var lines = lines_of("b4", song_and_heal(10))
    late = lines.remove(4)
    for (name, support) in [("b1", 50), ("b2", 30), ("b3", 70)] {
      stream("build", lines_of(name, song_and_heal(support)))
    }

    stream("build", lines)

    writes = ["RULE v1 song boost 100%", "EVENT b1 9 6 END", late[..], "EVENT b3 9 6 END"]
    (average, _) =
      simulate(only: [], () => tasks.all(song_average, () => send("writer", writes.join("\n"))))

    // These are the answers before the writes, and after each.
    expect [(3, "50.00"), (3, "75.00"), (2, "75.00"), (3, "55.00"), (2, "30.00")].any(
      ((counted, credit)) => average.starts_with(
        "battles counted={counted} left_out={4 - counted}; effect bard song credit={credit} "
      )
    )
    expect song_average()
      .starts_with("battles counted=2 left_out=2; effect bard song credit=30.00 ")
  })
}

// ## Battles that are left out

test "every caster's stacks count towards the limit on active casts, even past the effect's own" {
  casts_each = each(83, 84)
  joins = List.filled_by(12, i => "1 JOIN ally{i} party")
  casts = List.filled_by(12 * casts_each, i => "CAST ally{i % 12} ogre crack")
  with_server(() => {
    expect send("designer", "RULE v1 crack expose 1% stacks=100") == "OK"
    stream("build", lines_of("raid", joins + casts))
    report = send("designer", "REPORT raid")
    if casts_each == 83 {
      expect not report.contains("flaw")
    } else {
      expect report.lines().filter(line => line.starts_with("flaw")) == ["flaw too_many_casts ogre"]
      expect send("designer", "AVERAGES cave v1")
        == "OK 2\nbattles counted=0 left_out=1\nleft_out raid too_many_casts ogre"
    }
  })
}

test "the battles that are left out are listed by name, each with its first flaw" {
  doom: List<Text> = ["1 CAST bard knight doom"]
  with_server(() => {
    stream("build", lines_of("c", doom) + lines_of("b", doom)[..5] + lines_of("a", doom))
    for name in ["a", "b"] {
      expect send("build", "EVENT {name} 4 1 HIT knight ogre 150 1000").starts_with("ERR conflict")
    }

    expect send("designer", "AVERAGES cave v1") == """
      OK 4
      battles counted=0 left_out=3
      left_out a disputed
      left_out b missing_events
      left_out c no_rule doom
      """
  })
}
