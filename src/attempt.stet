// One player's work on one pattern.
import ./cloth { Cloth, Square, Step }
import ./pattern { Pattern, allows }
import ./ruin

pub type Attempt { pub readonly pattern: Pattern, pub readonly steps: List<Step> }
  // The player only ever uses the tools that are given.
  claim every step in @steps { allows(@pattern.tools, @pattern.blank, step) }

pub fn Attempt.new(take pattern: Pattern) -> Attempt {
  claim result.pattern == old pattern and result.steps.is_empty()

  Attempt { pattern, steps: [] }
}

// The cloth is worked out from the steps, so it can't disagree with them after an undo.
pub fn Attempt.cloth(self) -> Cloth { @pattern.blank.after_all(@steps) }

// Fails with a pattern.Refusal.
pub fn Attempt.take_step(edit self, step: Step) {
  claim succeeds == allows(@pattern.tools, @pattern.blank, step)
  claim @steps == if succeeds { old @steps + [step] } else { old @steps }
  claim @pattern == old @pattern

  if @pattern.tools.refusal(@pattern.blank, step) is some(reason) { fail reason }
  @steps.push(step)
}

// Takes back the last step and returns it, or returns none if there isn't one.
pub fn Attempt.undo(edit self) -> Step? {
  claim old @steps == if result is some(step) { @steps + [step] } else { @steps }
  claim (result is none) == (old @steps).is_empty()
  claim @pattern == old @pattern

  @steps.pop()
}

pub fn Attempt.is_ruined(self, square: Square) -> Bool {
  ruin.is_ruined(square, @pattern.tools.dyes)
}

pub fn Attempt.ruined_squares(self) -> List<Square> {
  @cloth().squares.filter(square => @is_ruined(square))
}
