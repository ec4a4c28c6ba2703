// Checks REPORT and AVERAGES with `first=N`.
import server/scenarios
import ../samples { lines_of, song_and_heal, three_hits }
import ./clients { figure, send, set_song, stream, with_server }

with scenarios

test "an average of openings counts a battle that has a cast with no rule later on" {
  with_server(() => {
    set_song(50)
    stream("build", lines_of("b1", [
      "1 HIT knight ogre 100 1000",
      "2 CAST bard knight song",
      "3 HIT knight ogre 150 1000",
      "9 HIT knight ogre 300 1000",
      "9 END",
    ]))
    stream("build", lines_of("b2", [
      "1 HIT knight ogre 40 1000",
      "7 CAST ogre knight doom",
      "8 END",
    ]))
    stream("build", lines_of("b3", ["1 HIT knight ogre 60 1000", "1 END"]))

    openings = send("designer", "AVERAGES cave v1 first=4")
    expect openings.lines()[1] == "battles counted=3 left_out=0"
    expect figure(openings, "knight", "dealt") == "116.67"
    expect figure(openings, "bard", "support") == "16.67"

    in_full = send("designer", "AVERAGES cave v1")
    expect in_full.lines()[1] == "battles counted=2 left_out=1"
    expect figure(in_full, "knight", "dealt") == "305.00"
    expect figure(in_full, "bard", "support") == "75.00"
    expect send("designer", "AVERAGES cave v1 first=10") == in_full
  })
}

test "a report of an opening leaves out what came later" {
  with_server(() => {
    set_song(50)
    stream("build", lines_of("b1", song_and_heal(50)))
    expect send("designer", "REPORT b1 first=1").starts_with("OK 3\ncharacter bard ")
    expect send("designer", "REPORT b1 first=2")
      .ends_with("\neffect bard song credit=0 casts=1 never_helped=1 prevented=0")
    expect send("designer", "REPORT b1 first=3")
      .ends_with("\neffect bard song credit=50 casts=1 never_helped=0 prevented=0")
    expect send("designer", "REPORT b1 first=6") == send("designer", "REPORT b1")
    expect send("designer", "REPORT b2 first=6").starts_with("ERR not_found")
  })
}

test "a character is averaged over just the openings that it joined" {
  with_server(() => {
    stream("build", lines_of("b1", ["1 JOIN imp foes", "1 HIT imp knight 30 100", "6 END"]))
    stream("build", lines_of("b2", ["5 JOIN imp foes", "6 END"]))
    expect not send("designer", "AVERAGES cave v1 first=1").contains(" imp ")
    expect send("designer", "AVERAGES cave v1 first=5")
      .contains(" imp battles=1 contribution=30.00 ")
    expect send("designer", "AVERAGES cave v1 first=6")
      .contains(" imp battles=2 contribution=15.00 ")
  })
}

test "an opening is left out of averages until its battle's later events have arrived" {
  number = each(7, 8)
  with_server(() => {
    set_song(50)
    var lines = lines_of("b1", song_and_heal(50))
    late = lines.remove(number)
    stream("build", lines)
    expect send("designer", "AVERAGES cave v1 first=3")
      == "OK 2\nbattles counted=0 left_out=1\nleft_out b1 missing_events"

    stream("build", [late])
    expect figure(send("designer", "AVERAGES cave v1 first=3"), "bard", "support") == "50.00"
  })
}

test "an opening that a wrong tick cuts short is left out of averages" {
  with_server(() => {
    stream("build", lines_of("a", three_hits(1)) + lines_of("b", three_hits(999)))
    for (first, dealt) in [(10, "300.00"), (2, "100.00")] {
      reply = send("designer", "AVERAGES cave v1 first={first}")
      expect reply.lines()[1] == "battles counted=1 left_out=1"
      expect figure(reply, "knight", "dealt") == dealt
      expect reply.ends_with("\nleft_out b clock_went_back")
    }

    report = send("designer", "REPORT b first=10")
    expect report.starts_with("OK 4\nflaw clock_went_back\n")
    expect report.count("=0") == report.count("=")
  })
}
