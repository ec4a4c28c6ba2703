// Checks that rounding evens out over a battle.
import ./battles { Battle }
import ./events { Event }
import ./replay
import ./samples { book_of, log_of }
import ./scoreboard { Scoreboard }

fn hits(damages: [Int], attacker: Str = "ann") -> List<Text> {
  damages.map(damage => "HIT {attacker} ogre {damage} 1000000")
}

fn times(count: Size, actions: [Text]) -> List<Text> {
  List.filled_by(count * actions.size, i => actions[i % actions.size])
}

// Dee joins the party, and then these all happen at one tick.
fn battle_of(actions: [Text]) -> List<Event> {
  lines = actions.map(action => "0 {action}")
  log_of(["0 JOIN dee party"] + lines.map(line => line[..]))
}

fn board_after(rules: [Str], actions: [Text]) -> Scoreboard {
  replay.report(Battle("cave", "v1"), book_of(rules), battle_of(actions)).board
}

// Returns what Bo earns from each hit, as it's explained.
fn explained(rules: [Str], actions: [Text]) -> List<Int> {
  (book, log) = (book_of(rules), battle_of(actions))
  log.filter_map(event => replay.explain(book, log, event.number)).map(credits => {
    shares = credits.earnings.flat_map(earning => earning.shares)
    shares.filter(share => share.caster == "bo").sum(share => share.amount)
  })
}

test "a small boost on small hits earns what it added" {
  board =
    board_after(["tune boost 4%"], ["CAST bo ann tune"] + times(200, hits([10, 10, 11, 10, 11])))
  expect board.score("bo").support == 400
  expect (board.score("ann").own, board.score("ann").dealt) == (10_000, 10_400)
}

test "an exposure under small hits earns no more than it added" {
  board = board_after(["crack expose 10%"], ["CAST bo ogre crack"] + times(110, hits([6])))
  expect (board.score("bo").support, board.score("ann").own) == (60, 600)
}

test "equal boosts end level when one changes caster halfway" {
  half = times(1_000, hits([162]))
  first = ["CAST bo ann song", "CAST cy ann drum"] + half
  second = ["REMOVE ann song", "CAST dee ann song"] + half
  board = board_after(["song boost 50%", "drum boost 50%"], first + second)
  expect (board.score("bo").support, board.score("dee").support) == (40_500, 40_500)
  expect board.score("cy").support == 81_000
}

test "each attacker is owed its own plain part" {
  turns = times(100, hits([1], "ann") + hits([1], "cy"))
  board = board_after(["song boost 100%"], ["CAST bo ann song", "CAST dee cy song"] + turns)
  expect board.score(each("ann", "bo", "cy", "dee")).measure(:contribution) == 50
}

test "the casters of one effect each get their part of it" {
  casts: List<Text> = ["CAST bo ann tune", "CAST cy ann tune", "CAST dee ann tune"]
  board = board_after(["tune boost 4%"], casts + times(780, hits([10])))
  expect board.score(each("bo", "cy", "dee")).support == 100
}

test "a recast takes up where the last cast left off" {
  board = board_after(["tune boost 4% hits=1"], times(260, ["CAST bo ann tune"] + hits([10])))
  bo = board.score("bo")
  expect (bo.support, bo.casts, bo.measure(:never_helped)) == (100, 260, 0)
}

test "a whole share is given as it is, and what's owed waits for a spare point" {
  expect explained(["tune boost 4%"], ["CAST bo ann tune"] + hits([10, 26, 0, 10])) == [0, 1, 0, 1]
}
