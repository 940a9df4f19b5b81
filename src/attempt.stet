// One player's work on one pattern: taking steps, taking them back and putting them back.
part attempt/flags, attempt/redo_proofs, attempt/restore

import ./cloth { Cloth, Square, Step, square_after_all }
import ./dyes { Dye, holds }
import ./pattern { Pattern, Refusal, allows, finishes }
import ./ruin

pub type Attempt {
  pub readonly pattern: Pattern,
  pub readonly steps: List<Step>,
  pub readonly cloth: Cloth,
  pub readonly best: List<Step>?,    // The shortest finish so far, and on a tie the earlier.
  pub readonly waiting: List<Step>,  // A stack of steps that were taken back, with the next on top.
}
  // The player only ever uses the tools that are given.
  claim every step in @steps { allows(@pattern.tools, @pattern.blank, step) }
  claim every step in @waiting { allows(@pattern.tools, @pattern.blank, step) }

  // The cloth is exactly what those steps make of a blank one, even after an undo or a redo.
  claim @cloth.squares.size == @pattern.blank.squares.size
  claim every at, square in @pattern.blank.squares {
    @cloth.squares[at] == square_after_all(square, @steps)
  }

// The game would take each of these steps in turn: it's allowed, and the cloth isn't finished yet.
pub spec fn is_playable(pattern: Pattern, steps: [Step]) -> Bool {
  every at, step in steps {
    allows(pattern.tools, pattern.blank, step) and not finishes(pattern.blank, steps[..at])
  }
}

// The steps on the cloth, and then those that wait. Undo and redo only move the line between them.
pub spec fn Attempt.history(self) -> [Step] { @steps + @waiting.reversed() }

// Playing could have led here: to these steps, and to this best, which a finished cloth can't beat.
// The waiting steps could be played next.
pub spec fn Attempt.could_be_played(self) -> Bool {
  is_best_real = if @best is some(best) {
    is_playable(@pattern, best) and finishes(@pattern.blank, best)
  }

  is_finish_counted = if not @steps.is_empty() and finishes(@pattern.blank, @steps) {
    @best is some(best) and best.size <= @steps.size
  }

  is_playable(@pattern, @history()) and is_best_real and is_finish_counted
}

pub fn Attempt.new(take pattern: Pattern) -> Attempt {
  claim result.pattern == old pattern and result.steps.is_empty()
  claim result.best is none and result.waiting.is_empty()

  Attempt { cloth: pattern.blank, pattern, steps: [], best: none, waiting: [] }
}

// The waiting steps, in the order in which they were first taken.
pub fn Attempt.steps_ahead(self) -> List<Step> { @waiting.reversed() }

// Fails with a pattern.Refusal.
pub fn Attempt.take_step(edit self, step: Step) {
  claim succeeds == allows(@pattern.tools, @pattern.blank, step)
  claim @steps == if succeeds { old @steps + [step] } else { old @steps }
  claim if succeeds { @waiting.is_empty() } else { @waiting == old @waiting }
  claim @pattern == old @pattern
  claim if (old self).could_be_played() and not (old @cloth).is_finished() { @could_be_played() }

  if @pattern.tools.refusal(@pattern.blank, step) is some(reason) { fail reason }
  @waiting.clear()
  @apply(step)
}

fn Attempt.apply(edit self, step: Step) {
  proved require allows(@pattern.tools, @pattern.blank, step)

  @steps.push(step)
  @cloth = @cloth.after(step)
  if @cloth.is_finished() { @best = shorter(@best.take(), @steps) }
}

// Takes back the last `count` steps and returns them, or returns none if there aren't that many.
pub fn Attempt.undo(edit self, count: Size) -> List<Step>? {
  claim old @steps == if result is some(undone) { @steps + undone } else { @steps }
  claim if result is some(undone) { undone.size == count }
  claim (result is none) == (count > old @steps.size)
  claim @pattern == old @pattern and @best == old @best and @history() == (old self).history()
  claim if (old self).could_be_played() { @could_be_played() }

  if count > @steps.size { return none }
  undone = @steps.split_off(@steps.size - count)
  @waiting.append(undone.reversed())
  @cloth = @pattern.blank.after_all(@steps)

  // The cloth took another step from here, so it isn't finished.
  prove if count > 0 and is_playable(@pattern, old @steps) {
    allows(@pattern.tools, @pattern.blank, (old @steps)[@steps.size])
      and not finishes(@pattern.blank, (old @steps)[..@steps.size])
  }

  undone
}

// Puts back the next `count` waiting steps and returns them, or none if there aren't that many.
pub fn Attempt.redo(edit self, count: Size) -> List<Step>? {
  claim @steps == if result is some(redone) { old @steps + redone } else { old @steps }
  claim if result is some(redone) { redone.size == count } else { self == old self }
  claim (result is none) == (count > old @waiting.size)
  claim @pattern == old @pattern and @history() == (old self).history()
  claim if (old self).could_be_played() {
    @could_be_played() and @best == best_after(old self, self)
  }

  if count > @waiting.size { return none }
  redone = @waiting.split_off(@waiting.size - count).reversed()
  for at, step in redone {
    invariant @pattern == old @pattern and @steps == old @steps + redone[..at]
    invariant if (old self).could_be_played() { @best == best_after(old self, self) }

    @apply(step)
  }

  redone
}

// Only a step that finishes the cloth can set a best, and a tie doesn't.
pub spec fn best_after(was: Attempt, now: Attempt) -> List<Step>? {
  has_just_finished = now.steps.size > was.steps.size and now.cloth.is_finished()
  if not has_just_finished or (was.best is some(best) and best.size <= now.steps.size) {
    return was.best
  }

  now.steps
}

// Chooses between two finishes, either of which may be missing. On a tie, the earlier stays.
fn shorter(take earlier: List<Step>?, take later: List<Step>?) -> List<Step>? {
  if earlier is some(first) and (later is not some(second) or first.size <= second.size) {
    earlier
  } else {
    later
  }
}
