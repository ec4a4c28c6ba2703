import ./replies
import ./samples { battle_of, listed }

expect mean(1, 3).digits() == "0.33"
  and mean(2, 3).digits() == "0.67"
  and mean(1, 8).digits() == "0.13"

expect mean(21, 20).digits() == "1.05" and mean(0, 4).digits() == "0.00"
expect mean(i128(Int.max_value()) * 7, 7).digits() == "9223372036854775807.00"

test "a character is averaged over just the battles that it joined" {
  var averages = Averages.new()
  averages.add("b1", battle_of(["1 END"]).report())
  averages.add("b2", battle_of(["1 JOIN witch party", "2 END"]).report())
  expect averages.characters["knight"].battles == 2
  expect averages.characters["witch"].battles == 1
}

test "a battle that lacks any one event is left out" {
  var battle = battle_of(["1 CAST bard knight song", "2 HIT knight ogre 150 999", "3 END"])
  _ = battle.log.remove(each(0..6))

  var averages = Averages.new()
  averages.add("b1", battle.report())
  expect averages == Averages { left_out: [("b1", :missing_events)] }
}

test "an effect is averaged over its caster's battles, even those where it wasn't cast" {
  var averages = Averages.new()
  averages.add("b1", battle_of(["1 END"]).report())
  averages.add("b2", battle_of(["1 JOIN witch party", "2 END"]).report())
  averages.add(
    "b3",
    battle_of([
      "1 JOIN witch party",
      "1 CAST witch knight song",
      "2 HIT knight ogre 15 99",
      "3 END",
    ]).report(),
  )
  expect listed(replies.average(averages))
    .has("effect witch song credit=2.50 casts=0.50 never_helped=0.00 prevented=0.00")
}

test "characters and then effects are listed once each, in the order of their lines" (
  drawn: List<Name>,
) {
  names = Set.of(drawn + ["bard!", "b", "騎士", "Z", "knight", "bard", "priest", "ogre"]).keys()
  events = names.flat_map(
    name => ["1 JOIN {name} party", "1 CAST {name} knight song", "1 CAST {name} ogre crack"].list()
  )
  var averages = Averages.new()
  averages.add("b1", battle_of(events + ["2 END"]).report())

  lines = listed(replies.average(averages))
  expect lines.size == 1 + 3 * names.size
  expect lines[1..].is_sorted()
}
