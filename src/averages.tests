import ./replies
import ./samples { log_of, report_on }

fn lines_of(averages: Averages) -> List<Text> {
  reply = replies.average_listing(averages)
  text = reply.pieces.map(piece => piece.value).join("") + reply.rest
  text.lines().map(line => "{line}")
}

expect mean(1, 3).digits() == "0.33"
  and mean(2, 3).digits() == "0.67"
  and mean(1, 8).digits() == "0.13"

expect mean(21, 20).digits() == "1.05" and mean(0, 4).digits() == "0.00"
expect mean(i128(Int.max_value()) * 7, 7).digits() == "9223372036854775807.00"

test "a character is averaged over just the battles that it joined" {
  var averages = Averages.new()
  averages.add("b1", report_on(log_of(["1 END"])))
  averages.add("b2", report_on(log_of(["1 JOIN dee party", "2 END"])))
  expect averages.characters["ann"].battles == 2
  expect averages.characters["dee"].battles == 1
}

test "a battle that lacks any one event is left out" {
  var log = log_of(["1 CAST bo ann song", "2 HIT ann ogre 150 999", "3 END"])
  _ = log.remove(each(0..7))

  var averages = Averages.new()
  averages.add("b1", report_on(log))
  expect averages == Averages { left_out: [("b1", :missing_events)] }
}

test "an effect is averaged over its caster's battles, even those where it wasn't cast" {
  var averages = Averages.new()
  averages.add("b1", report_on(log_of(["1 END"])))
  averages.add("b2", report_on(log_of(["1 JOIN dee party", "2 END"])))
  averages.add("b3", report_on(log_of([
    "1 JOIN dee party",
    "1 CAST dee ann song",
    "2 HIT ann ogre 15 99",
    "3 END",
  ])))
  expect lines_of(averages)
    .has("effect dee song credit=2.50 casts=0.50 never_helped=0.00 prevented=0.00")
}

test "characters and then effects are listed once each, in the order of their lines" (
  drawn: List<Name>,
) {
  names = Set.of(drawn + ["bo!", "b", "騎士", "Z", "ann", "bo", "cy", "ogre"]).keys()
  events = names.flat_map(
    name => ["1 JOIN {name} party", "1 CAST {name} ann song", "1 CAST {name} ogre crack"].list()
  )
  var averages = Averages.new()
  averages.add("b1", report_on(log_of(events.map(line => line[..]) + ["2 END"])))

  expect lines_of(averages).size == 1 + 3 * names.size
  expect lines_of(averages)[1..].is_sorted()
}
