// The balance averages of one encounter under one rulebook.
import tasks
import ./flaws { Flaw }
import ./names { Name }
import ./reports { Report }
import ./scoreboard { CharacterMeasure, EffectMeasure, EffectScore, Score }

// `sums` has an item for each measure, in the order of `CharacterMeasure.all`.
pub data CharacterTotals { battles: Int, sums: List<i128> }

pub type Averages {
  pub readonly counted: Int = 0,
  pub readonly left_out: List<(Name, Flaw)> = [],  // Each battle, with its first flaw.
  pub readonly characters: Map<Name, CharacterTotals> = Map(),

  // By caster and effect, with a sum for each of `EffectMeasure.all`.
  pub readonly effects: Map<(Name, Name), List<i128>> = Map(),
}
  claim every _, totals in @characters { totals.sums.size == CharacterMeasure.all.size }
  claim every _, sums in @effects { sums.size == EffectMeasure.all.size }

pub fn Averages.new() -> Averages {
  claim result.counted == 0 and result.characters.is_empty() and result.effects.is_empty()

  Averages {}
}

spec fn Averages.battles_of(self, character: Name) -> Int {
  @characters.get(character)?.battles else 0
}

spec fn Averages.sum(self, character: Name, measure: CharacterMeasure) -> Int {
  totals = @characters.get(character) else return 0
  totals.sums.get(Int(measure)) else 0
}

spec fn Averages.effect_sum(self, key: (Name, Name), measure: EffectMeasure) -> Int {
  sums = @effects.get(key) else return 0
  sums.get(Int(measure)) else 0
}

pub fn Averages.add(edit self, battle: Name, report: Report) {
  // A battle with a flaw changes no average, and every other battle counts.
  claim if report.flaws.is_empty() {
    @counted == old @counted + 1 and @left_out == old @left_out
  } else {
    @left_out.size == old @left_out.size + 1
      and identical(self, Averages { ..old self, left_out: @left_out })
  }

  // Each of its figures is added once, to the sum of the same name.
  claim if report.flaws.is_empty() {
    @adds_characters(old self, report.board.characters)
      and @adds_effects(old self, report.board.effects)
  }

  if report.flaws.first() is some(flaw) { return @leave_out(battle, flaw) }
  @counted += 1
  @add_characters(report.board.characters)
  @add_effects(report.board.effects)
}

pub fn Averages.leave_out(edit self, battle: Name, flaw: Flaw) {
  claim identical(self, Averages { ..old self, left_out: @left_out })
  claim @left_out == old @left_out + [(battle, flaw)]

  @left_out.push((battle, flaw))
}

spec fn Averages.adds_characters(self, before: Averages, scores: Map<Name, Score>) -> Bool {
  every name: Name {
    @battles_of(name) == before.battles_of(name) + (if scores.has(name) { 1 } else { 0 })
      and every measure: CharacterMeasure {
        @sum(name, measure)
          == before.sum(name, measure) + (scores.get(name)?.measure(measure) else 0)
      }
  }
}

spec fn Averages.adds_effects(
  self,
  before: Averages,
  scores: Map<(Name, Name), EffectScore>,
) -> Bool {
  every key: (Name, Name) {
    every measure: EffectMeasure {
      @effect_sum(key, measure)
        == before.effect_sum(key, measure) + (scores.get(key)?.measure(measure) else 0)
    }
  }
}

fn Averages.add_characters(edit self, scores: Map<Name, Score>) {
  claim @adds_characters(old self, scores)

  for name, score in scores {
    invariant every each: Name {
      if _rest.has(each) or not scores.has(each) {
        @characters.get(each) == (old @characters).get(each)
      } else {
        @battles_of(each) == (old self).battles_of(each) + 1 and every measure: CharacterMeasure {
          @sum(each, measure) == (old self).sum(each, measure) + scores[each].measure(measure)
        }
      }
    }

    @add_character(name, score)
  }
}

fn Averages.add_effects(edit self, scores: Map<(Name, Name), EffectScore>) {
  claim @adds_effects(old self, scores)

  for key, score in scores {
    invariant every each: (Name, Name) {
      every measure: EffectMeasure {
        added = if _rest.has(each) { 0 } else { scores.get(each)?.measure(measure) else 0 }
        @effect_sum(each, measure) == (old self).effect_sum(each, measure) + added
      }
    }

    @add_effect(key, score)
  }
}

fn Averages.add_character(edit self, name: Name, score: Score) {
  claim @battles_of(name) == (old self).battles_of(name) + 1
  claim every measure: CharacterMeasure {
    @sum(name, measure) == (old self).sum(name, measure) + score.measure(measure)
  }

  claim every other: Name {
    other == name or @characters.get(other) == (old @characters).get(other)
  }

  edit totals = @characters.get_or_insert(name, CharacterTotals {
    battles: 0,
    sums: zeros(CharacterMeasure.all.size),
  })

  totals.battles += 1
  for i, measure in CharacterMeasure.all { totals.sums[i] += score.measure(measure) }
}

fn Averages.add_effect(edit self, key: (Name, Name), score: EffectScore) {
  claim every measure: EffectMeasure {
    @effect_sum(key, measure) == (old self).effect_sum(key, measure) + score.measure(measure)
  }

  claim every other: (Name, Name) {
    other == key or @effects.get(other) == (old @effects).get(other)
  }

  edit sums = @effects.get_or_insert(key, zeros(EffectMeasure.all.size))
  for i, measure in EffectMeasure.all { sums[i] += score.measure(measure) }
}

fn zeros(count: Size) -> List<i128> { List.filled(count, i128(0)) }

// Dropping millions of totals in one step would hold up other clients.
pub fn Averages.discard(take self) {
  while not @characters.is_empty() and tasks.yield_now() {
    @characters.swap_remove(copy @characters.key_at(@characters.size - 1))
  }

  while not @effects.is_empty() and tasks.yield_now() {
    @effects.swap_remove(copy @effects.key_at(@effects.size - 1))
  }
}

// ## Means
// A character and its effects are averaged over the counted battles that it joined.

pub data Mean { hundredths: i128 } where hundredths >= 0

pub fn Mean.digits(self) -> Text { "{@hundredths / 100}.{Int(@hundredths % 100).zero_pad(2)}" }

// It's the nearest hundredth, with a half rounded up.
spec fn Mean.is_of(self, sum: Int, battles: Int) -> Bool {
  (2 * @hundredths - 1) * battles <= 200 * sum < (2 * @hundredths + 1) * battles
}

pub fn Averages.character_mean(self, name: Name, measure: CharacterMeasure) -> Mean {
  claim result.is_of(@sum(name, measure), @battles_of(name))

  totals = @characters[name]
  mean(totals.sums[Int(measure)], totals.battles)
}

pub fn Averages.effect_mean(self, caster: Name, effect: Name, measure: EffectMeasure) -> Mean {
  claim result.is_of(@effect_sum((caster, effect), measure), @battles_of(caster))

  mean(@effects[(caster, effect)][Int(measure)], @characters[caster].battles)
}

fn mean(sum: i128, battles: Int) -> Mean {
  require sum >= 0 and battles > 0
  claim result.is_of(sum, battles)

  Mean { hundredths: (sum * 200 + battles) / (2 * battles) }
}
