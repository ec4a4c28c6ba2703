import ./samples { log_of, report_on }

expect mean(1, 3) == "0.33" and mean(2, 3) == "0.67" and mean(1, 8) == "0.13"
expect mean(21, 20) == "1.05" and mean(0, 4) == "0.00"
expect mean(i128(Int.max_value()) * 7, 7) == "9223372036854775807.00"

test "a character is averaged over just the battles that it joined" {
  var averages = Averages.new()
  averages.add("b1", report_on(log_of(["1 END"])))
  averages.add("b2", report_on(log_of(["1 JOIN dee party", "2 END"])))
  expect averages.characters["ann"].battles == 2
  expect averages.characters["dee"].battles == 1
}

test "a battle that lacks any one event is left out" {
  var log = log_of(["1 CAST bo ann song", "2 HIT ann ogre 150 999", "3 END"])
  _ = log.remove(each(0..7))

  var averages = Averages.new()
  averages.add("b1", report_on(log))
  expect averages == Averages { left_out: [("b1", :missing_events)] }
}
