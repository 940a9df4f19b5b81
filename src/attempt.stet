// One player's work on one pattern: taking steps, taking them back and putting them back.
part attempt/flags, attempt/redo_proofs, attempt/restore

import ./cloth { Cloth, Square, Step, square_after_all }
import ./dyes { Dye, holds }
import ./pattern { Pattern, Refusal, allows, finishes }
import ./ruin

pub type Attempt {
  pub readonly pattern: Pattern,
  pub readonly cloth: Cloth,
  pub readonly best: List<Step>?,  // The shortest finish so far, and on a tie the earlier.
  history: List<Step>,  // The steps on the cloth, and then those that wait to be put back.
  taken: Size,  // How many are on the cloth. Undo and redo change this, and leave the history.
} where taken <= history.size
  // The player only ever uses the tools that are given.
  claim every step in @history { allows(@pattern.tools, @pattern.blank, step) }

  // The cloth is exactly what its steps make of a blank one, even after an undo or a redo.
  claim @cloth.squares.size == @pattern.blank.squares.size
  claim every at, square in @pattern.blank.squares {
    @cloth.squares[at] == square_after_all(square, @steps())
  }

// The game would take each of these steps in turn: it's allowed, and the cloth isn't finished yet.
pub spec fn is_playable(pattern: Pattern, steps: [Step]) -> Bool {
  every at, step in steps {
    allows(pattern.tools, pattern.blank, step) and not finishes(pattern.blank, steps[..at])
  }
}

// Playing could have led here: to these steps, and to this best, which a finished cloth can't beat.
// The waiting steps could be played next.
pub spec fn Attempt.could_be_played(self) -> Bool {
  is_best_real = if @best is some(best) {
    is_playable(@pattern, best) and finishes(@pattern.blank, best)
  }

  is_finish_counted = if not @steps().is_empty() and finishes(@pattern.blank, @steps()) {
    @best is some(best) and best.size <= @steps().size
  }

  is_playable(@pattern, @history) and is_best_real and is_finish_counted
}

pub fn Attempt.new(take pattern: Pattern) -> Attempt {
  claim result.pattern == old pattern and result.steps().is_empty()
  claim result.best is none and result.waiting().is_empty()

  Attempt { cloth: pattern.blank, pattern, best: none, history: [], taken: 0 }
}

// The steps on the cloth, in the order in which they were taken.
pub fn Attempt.steps(self) -> [Step] { @history[..@taken] }

// The steps that were taken back, in the order in which redo would put them back.
pub fn Attempt.waiting(self) -> [Step] { @history[@taken..] }

// Fails with a pattern.Refusal.
pub fn Attempt.take_step(edit self, step: Step) {
  claim succeeds == allows(@pattern.tools, @pattern.blank, step)
  claim @steps() == if succeeds { old @steps() + [step] } else { old @steps() }
  claim if succeeds { @waiting().is_empty() } else { @waiting() == old @waiting() }
  claim @pattern == old @pattern
  claim if (old self).could_be_played() and not (old @cloth).is_finished() { @could_be_played() }

  if @pattern.tools.refusal(@pattern.blank, step) is some(reason) { fail reason }
  @take_allowed(step)
}

fn Attempt.take_allowed(edit self, step: Step) {
  proved require allows(@pattern.tools, @pattern.blank, step)

  @history.truncate(@taken)
  @history.push(step)
  @advance()
}

// Puts the next waiting step on the cloth.
fn Attempt.advance(edit self) {
  @cloth = @cloth.after(@history[@taken])
  @taken += 1
  if @cloth.is_finished() { @best = shorter(@best.take(), @steps()) }
}

// Takes back the last `count` steps and returns them, or returns none if there aren't that many.
pub fn Attempt.undo(edit self, count: Size) -> List<Step>? {
  claim old @steps() == if result is some(undone) { @steps() + undone } else { @steps() }
  claim if result is some(undone) { undone.size == count }
  claim (result is none) == (count > old @steps().size)
  claim @pattern == old @pattern and @best == old @best and @history == old @history
  claim if (old self).could_be_played() { @could_be_played() }

  if count > @taken { return none }
  @taken -= count
  @cloth = @pattern.blank.after_all(@history[..@taken])

  // The cloth took another step from here, so it isn't finished.
  prove if count > 0 and is_playable(@pattern, @history) {
    allows(@pattern.tools, @pattern.blank, @history[@taken])
      and not finishes(@pattern.blank, @history[..@taken])
  }

  @waiting()[..count]
}

// Puts back the next `count` waiting steps and returns them, or none if there aren't that many.
pub fn Attempt.redo(edit self, count: Size) -> List<Step>? {
  claim @steps() == if result is some(redone) { old @steps() + redone } else { old @steps() }
  claim if result is some(redone) { redone.size == count } else { self == old self }
  claim (result is none) == (count > old @waiting().size)
  claim @pattern == old @pattern and @history == old @history
  claim if (old self).could_be_played() {
    @could_be_played() and @best == best_after(old self, self)
  }

  if count > @waiting().size { return none }
  for done in 0..count {
    invariant @pattern == old @pattern and @history == old @history and @taken == old @taken + done
    invariant if (old self).could_be_played() { @best == best_after(old self, self) }

    @advance()
  }

  @steps()[@taken - count..]
}

// Only a step that finishes the cloth can set a best, and a tie doesn't.
pub spec fn best_after(was: Attempt, now: Attempt) -> List<Step>? {
  has_just_finished = now.steps().size > was.steps().size and now.cloth.is_finished()
  if not has_just_finished or (was.best is some(best) and best.size <= now.steps().size) {
    return was.best
  }

  now.steps()
}

// Chooses between two finishes, either of which may be missing. On a tie, the earlier stays.
fn shorter(take earlier: List<Step>?, take later: List<Step>?) -> List<Step>? {
  if earlier is some(first) and (later is not some(second) or first.size <= second.size) {
    earlier
  } else {
    later
  }
}
