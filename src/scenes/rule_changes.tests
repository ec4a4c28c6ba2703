// Checks setting rules, and what a new one does to stored battles.
import server/scenarios { power_loss, start }
import ../samples { lines_of, song_and_heal }
import ./clients { figure, send, set_song, stream, with_server }

with scenarios

test "rules are listed by name, can be corrected, and survive a power failure" {
  with_server(() => {
    expect send("designer", "RULE v1 sleep other") == "OK"
    expect send("designer", "RULE v1 鼓舞 boost 5%") == "OK"
    expect send("designer", "RULE v1 鼓舞 boost 20% ticks=30") == "OK"
    expect send("designer", "RULE v1 crack expose 12.5% group=armor hits=2 recast=keep stacks=3")
      == "OK"

    power_loss()
    start([])
    expect send("later", "RULES v1") == """
      OK 3
      rule crack expose 12.5% stacks=3 recast=keep hits=2 group=armor
      rule sleep other
      rule 鼓舞 boost 20% stacks=1 recast=refresh ticks=30
      """
    expect send("later", "RULES v2") == "OK 0"
  })
}

test "a rule that's supplied after a battle applies to it" {
  with_server(() => {
    stream("build", lines_of("b1", song_and_heal(50)))
    expect send("designer", "REPORT b1").starts_with("OK 4\nflaw no_rule song\n")
    set_song(100)
    report = send("designer", "REPORT b1")
    expect report.starts_with("OK 4\ncharacter ")
    expect figure(report, "knight", "contribution") == "75"
  })
}

test "correcting an `other` to a guard applies to stored battles, and survives a restart" {
  with_server(() => {
    expect send("designer", "RULE v1 ward other") == "OK"
    stream("build", lines_of("b1", ["CAST bard knight ward", "HIT ogre knight 75 1000"]))
    stream("build-2", lines_of("b2", ["HIT ogre knight 100 1000"]))
    before = send("designer", "AVERAGES cave v1")
    expect before.starts_with("OK 4\n")
    expect figure(before, "knight", "taken") == "87.50"
    expect before.lines()[2].starts_with("character bard ")
    expect before.lines()[2].ends_with(
      "casts=0.00 never_helped=0.00 taken=0.00 self_defense=0.00 protection=0.00 rescues=0.00"
    )

    expect send("designer", "RULE v1 ward guard 90.01%").starts_with("ERR bad_number")
    expect send("designer", "RULE v1 ward guard 25%") == "OK"
    power_loss()
    start([])
    expect send("later", "RULES v1") == "OK 1\nrule ward guard 25% stacks=1 recast=refresh"
    expect send("later", "AVERAGES cave v1") == """
      OK 5
      battles counted=2 left_out=0
      character bard battles=2 contribution=0.00 own=0.00 support=0.00 dealt=0.00 friendly_fire=0.00 healed=0.00 wasted_healing=0.00 casts=0.50 never_helped=0.00 taken=0.00 self_defense=0.00 protection=12.50 rescues=0.00
      character knight battles=2 contribution=0.00 own=0.00 support=0.00 dealt=0.00 friendly_fire=0.00 healed=0.00 wasted_healing=0.00 casts=0.00 never_helped=0.00 taken=87.50 self_defense=0.00 protection=0.00 rescues=0.00
      character ogre battles=2 contribution=87.50 own=87.50 support=0.00 dealt=87.50 friendly_fire=0.00 healed=0.00 wasted_healing=0.00 casts=0.00 never_helped=0.00 taken=0.00 self_defense=0.00 protection=0.00 rescues=0.00
      effect bard ward credit=0.00 casts=0.50 never_helped=0.00 prevented=12.50
      """
  })
}
