// Checks battles whose events come late, twice, in conflict or during a failure.
import tasks
import server/scenarios { power_loss, start }
import ../samples { lines_of, song_and_heal }
import ./clients { send, set_song, stream, with_server }

with scenarios

test "events may come late, twice or on another connection, and the gaps are listed" {
  with_server(() => {
    expect send("build", "EVENT b1 1 0 JOIN knight party")
      == "ERR not_found there is no such battle"
    expect send("build", "BATTLE b1 cave v1\nEVENT b1 3 0 JOIN priest party") == "OK\nOK"
    expect send("build", "MISSING b1") == "OK 2\nmissing 1 2\nmissing 4 end"

    expect send("build-2", "BATTLE b1 cave v1\nEVENT b1 3 0 JOIN priest party") == "OK\nOK"
    expect send("build-2", "EVENT b1 4 9 END\nEVENT b1 1 0 JOIN knight party") == "OK\nOK"
    expect send("build-2", "MISSING b1") == "OK 1\nmissing 2 2"
    expect send("designer", "BATTLES")
      == "OK 1\nbattle b1 encounter=cave rulebook=v1 events=3 delivery=incomplete"

    expect send("build-2", "EVENT b1 2 0 JOIN bard party\nMISSING b1") == "OK\nOK 0"
    expect send("designer", "BATTLES").ends_with("events=4 delivery=complete")
    expect send("designer", "BATTLES b1") == "OK 0"
  })
}

test "when two builds send different events under one number, the battle is disputed" {
  with_server(() => {
    expect send("build", "BATTLE b1 cave v1") == "OK"
    replies =
      simulate(only: [], () => tasks.map_index(2, i => send("build-{i}", "EVENT b1 1 {i} END")))
    expect replies.count(reply => reply == "OK") == 1
    expect replies.count(reply => reply.starts_with("ERR conflict")) == 1
    expect send("designer", "BATTLES").ends_with("events=1 delivery=disputed")
  })
}

test "whatever fails, a confirmed event is kept, and a resent one counts once" {
  with_server(() => {
    expect send("build", "BATTLE b1 cave v1") == "OK"
    reply = simulate(() => send("build", "EVENT b1 1 0 END"))

    gaps = send("build-2", "MISSING b1")
    expect gaps == "OK 0" or (gaps == "OK 1\nmissing 1 end" and reply != "OK")
    expect send("build-2", "EVENT b1 1 0 END") == "OK"
    expect send("designer", "BATTLES").ends_with("events=1 delivery=complete")
  })
}

// ## Drawn deliveries

type Position = Int where 1 <= it <= 8

// A rival is an END at a tick that the battle never reaches.
type Delivery = event(Position) | rest | rival(Position) | power_cut
type Deliveries = List<Delivery> where it.size <= 6

// Returns what MISSING should list, given each stored event's line by its number.
fn gap_lines(stored: Map<Int, Text>) -> List<Text> {
  highest = stored.keys().max() else 0
  runs = List.filled_by(highest, i => i + 1).split_where(number => stored.has(number))
  var lines =
    runs.filter(run => not run.is_empty()).map(run => "missing {run[0]} {run[run.size - 1]}")
  if not stored.any((_, line) => line.ends_with("END")) { lines.push("missing {highest + 1} end") }
  lines
}

test "however a battle arrives, every query agrees on whether it's whole" (deliveries: Deliveries) {
  with_server(() => {
    set_song(50)
    lines = lines_of("b1", song_and_heal(50))
    stream("build", lines[..1])
    var stored = Map<Int, Text>(), is_disputed = false
    for i, delivery in deliveries {
      sent: List<(Int, Text)> = match delivery {
        :event(number) => [(number, lines[number])]
        :rest => [8, 3, 1, 7, 2, 6, 4].list().map(number => (number, lines[number]))
        :rival(number) => [(number, "EVENT b1 {number} 99 END")]
        :power_cut => {
          power_loss()
          start([])
          []
        }
      }

      for (number, line) in sent {
        clashes = stored.any((other, kept) => if other == number {
          kept != line
        } else {
          (if other < number { kept } else { line }).ends_with("END")
        })

        expect send("build-{i}", line).starts_with(if clashes { "ERR conflict" } else { "OK" })
        if clashes { is_disputed = true } else { stored[number] = line }
      }
    }

    expect_agreement(gap_lines(stored), stored.size, is_disputed)
    if not is_disputed and stored.all((number, line) => line == lines[number]) {
      stream("build-again", lines)
      expect_agreement([], 8, false)
      expect send("reader", "AVERAGES cave v1")
        .contains("\neffect bard song credit=50.00 casts=2.00 ")
    }
  })
}

fn expect_agreement(gaps: [Text], events: Int, is_disputed: Bool) {
  expect send("reader", "MISSING b1") == "OK {gaps.size}\n{gaps.join("\n")}".trim_end()
  delivery = if is_disputed {
    "disputed"
  } else if gaps.is_empty() {
    "complete"
  } else {
    "incomplete"
  }

  expect send("reader", "BATTLES").ends_with("events={events} delivery={delivery}")

  counts = if delivery == "complete" { "counted=1 left_out=0" } else { "counted=0 left_out=1" }
  for opening in ["", " first=2"] {
    report = send("reader", "REPORT b1{opening}")
    expect report.contains("flaw missing_events") == not gaps.is_empty()
    expect report.contains("flaw disputed") == is_disputed
    expect send("reader", "AVERAGES cave v1{opening}").contains(counts)
  }
}
