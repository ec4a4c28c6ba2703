// The balance averages of one encounter under one rulebook.
import ./names { Name }
import ./replay { Flaw, Report }
import ./scoreboard { CharacterMeasure, EffectMeasure }

// `sums` has an item for each measure, in the order of `CharacterMeasure.all`.
pub data CharacterTotals { battles: Int, sums: List<i128> }

pub type Averages {
  pub readonly counted: Int = 0,
  pub readonly left_out: List<(Name, Flaw)> = [],  // Each battle, with its first flaw.
  pub readonly characters: Map<Name, CharacterTotals> = Map(),

  // By caster and effect, with a sum for each of `EffectMeasure.all`.
  pub readonly effects: Map<(Name, Name), List<i128>> = Map(),
}

pub fn Averages.new() -> Averages { Averages {} }

pub fn Averages.add(edit self, battle: Name, report: Report) {
  // A battle with a flaw changes no average, and every other battle counts.
  claim if report.flaws.is_empty() {
    @counted == old @counted + 1 and @left_out == old @left_out
  } else {
    @left_out.size == old @left_out.size + 1
      and identical(self, Averages { ..old self, left_out: @left_out })
  }

  if report.flaws.first() is some(flaw) {
    @left_out.push((battle, flaw))
    return
  }

  @counted += 1
  for name, score in report.board.characters {
    edit totals = @characters.get_or_insert(name, CharacterTotals {
      battles: 0,
      sums: zeros(CharacterMeasure.all.size),
    })

    totals.battles += 1
    for i, measure in CharacterMeasure.all { totals.sums[i] += score.measure(measure) }
  }

  for key, score in report.board.effects {
    edit sums = @effects.get_or_insert(key, zeros(EffectMeasure.all.size))
    for i, measure in EffectMeasure.all { sums[i] += score.measure(measure) }
  }
}

fn zeros(count: Size) -> List<i128> { List.filled(count, i128(0)) }

// Returns the mean to two places, with a half rounded up.
pub fn mean(sum: i128, battles: Int) -> Text {
  require sum >= 0 and battles > 0

  hundredths = (sum * 200 + battles) / (2 * battles)
  "{hundredths / 100}.{Int(hundredths % 100).zero_pad(2)}"
}
