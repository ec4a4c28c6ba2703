// Checks the replay against a small game, which knows each hit's plain damage. The game keeps its
// effects as an engine would, dropping the oldest stack at the limit, and calls none of our rules.
import ./rulebook { Recast }
import ./samples { battle_of }
import ./scoreboard { Scoreboard }

const plain_hit = 10_000

type Few = Int where 1 <= it <= 3
type Pick = Int where 0 <= it < 3

data Spell {
  is_boost: Bool,
  tens: Few,
  stacks: Few,
  recast: Recast,
  ticks: Few?,
  hits: Few?,
  is_grouped: Bool,
}

// The casts of a turn happen at one tick. Then an effect may be dispelled, and the knight attacks.
data Turn { delay: Pick, casts: List<(Pick, Pick)>, dispels: Pick?, attacks: Pick }

data Stack { spell: Pick, age: Int = 0, uses: Int = 0 }

type Game { spells: [Spell; 3], stacks: List<Stack> = [], now: Int = 0, lines: List<Text> = [] }

fn Game.take_turn(edit self, turn: Turn) {
  @now += turn.delay
  for edit stack in @stacks { stack.age += turn.delay }
  @drop_spent()

  for (bard, spell) in turn.casts { @cast(bard, spell) }
  if turn.dispels is some(spell) {
    @stacks.retain(stack => stack.spell != spell)
    @lines.push("{@now} REMOVE {@holder(spell)} spell{spell}")
  }

  for _ in 0..turn.attacks {
    damage = plain_hit * (100 + @bonus(true)) * (100 + @bonus(false)) / 10_000
    @lines.push("{@now} HIT knight ogre {damage} 9999999")
    for edit stack in @stacks { stack.uses += 1 }
    @drop_spent()
  }
}

fn Game.cast(edit self, bard: Pick, spell: Pick) {
  var same = @stacks.filter(stack => stack.spell == spell)
  match @spells[spell].recast {
    :refresh => same = List.filled(same.size + 1, Stack { spell })
    :keep => same = List.filled(same.size + 1, same.first() else Stack { spell })
    :separate => same.push(Stack { spell })
  }

  @stacks.retain(stack => stack.spell != spell)
  @stacks.extend(same.last_items(@spells[spell].stacks))
  @lines.push("{@now} CAST bard{bard} {@holder(spell)} spell{spell}")
}

fn Game.holder(self, spell: Pick) -> Text {
  if @spells[spell].is_boost { "knight" } else { "ogre" }
}

fn Game.drop_spent(edit self) {
  @stacks = @stacks.filter(stack => {
    spell = @spells[stack.spell]
    not (spell.ticks is some(ticks) and stack.age >= ticks)
      and not (spell.hits is some(hits) and stack.uses >= hits)
  })
}

fn Game.bonus(self, is_boost: Bool) -> Int {
  var loose = 0, grouped = 0
  for i, spell in @spells {
    if spell.is_boost != is_boost { continue }
    percent = 10 * spell.tens * @stacks.count(stack => stack.spell == i)
    if spell.is_grouped { grouped = max(grouped, percent) } else { loose += percent }
  }

  loose + grouped
}

fn rule_line(index: Int, spell: Spell) -> Text {
  kind = if spell.is_boost { "boost" } else { "expose" }
  var line = "spell{index} {kind} {spell.tens}0% stacks={spell.stacks} recast={spell.recast.name}"
  if spell.ticks is some(ticks) { line.add(" ticks={ticks}") }
  if spell.hits is some(hits) { line.add(" hits={hits}") }
  if spell.is_grouped { line.add(" group=songs") }
  line
}

// Plays the game, and returns what the server makes of its log.
fn collected(spells: [Spell; 3], turns: [Turn]) -> Scoreboard {
  var game = Game { spells, lines: List.filled_by(3, bard => "0 JOIN bard{bard} party") }
  for turn in turns { game.take_turn(turn) }
  battle_of(game.lines, List.filled_by(3, i => rule_line(i, spells[i]))).board()
}

test "the attacker keeps the plain damage, and the bards get the rest" (
  spells: [Spell; 3],
  turns: List<Turn>,
) {
  board = collected(spells, turns)
  knight = board.score("knight")
  expect knight.own == plain_hit * turns.sum(turn => turn.attacks)
  expect board.effects.values().sum(effect => effect.damage.earned) == knight.dealt - knight.own
  expect board.effects.all((_, effect) => (effect.damage.earned > 0) == (effect.helpful_casts > 0))
}

test "the order of a tick's casts changes no figure" (spells: [Spell; 3], turns: List<Turn>) {
  backward = turns.map(turn => Turn { ..turn, casts: turn.casts.reversed() })
  (first, second) = (collected(spells, turns), collected(spells, backward))
  expect first.characters == second.characters and first.effects == second.effects
}

test "two bards whose equal casts both last earn the same" (
  spell: Spell,
  other: Pick,
  delay: Pick,
) {
  lasting = Spell { ..spell, ticks: none }
  first = Turn { delay: 0, casts: [(0, 0)], dispels: none, attacks: 0 }
  second = Turn { delay, casts: [(1, other)], dispels: none, attacks: 2 }
  board = collected([lasting; 3], [first, second])
  expect board.score("bard0").support > 0
  expect (board.score("bard0").support - board.score("bard1").support).abs() <= 1
}
