// One player's work on one pattern.
import ./cloth { Cloth, Square, Step, square_after_all }
import ./dyes { Dye, holds }
import ./pattern { Pattern, Refusal, allows, finishes }
import ./ruin

pub type Attempt {
  pub readonly pattern: Pattern,
  pub readonly steps: List<Step>,
  pub readonly cloth: Cloth,
  pub readonly best: List<Step>?,    // The shortest finish so far, and on a tie the earlier.
  pub readonly waiting: List<Step>,  // A stack of steps that were taken back, with the next on top.
}
  // The player only ever uses the tools that are given.
  claim every step in @steps { allows(@pattern.tools, @pattern.blank, step) }
  claim every step in @waiting { allows(@pattern.tools, @pattern.blank, step) }

  // The cloth is exactly what those steps make of a blank one, even after an undo or a redo.
  claim @cloth.squares.size == @pattern.blank.squares.size
  claim every at, square in @pattern.blank.squares {
    @cloth.squares[at] == square_after_all(square, @steps)
  }

// The game would take each of these steps in turn: it's allowed, and the cloth isn't finished yet.
pub spec fn is_playable(pattern: Pattern, steps: [Step]) -> Bool {
  every at, step in steps {
    allows(pattern.tools, pattern.blank, step) and not finishes(pattern.blank, steps[..at])
  }
}

// The steps on the cloth, and then those that wait. Undo and redo only move the line between them.
pub spec fn Attempt.history(self) -> [Step] { @steps + @waiting.reversed() }

// Playing could have led here: to these steps, and to this best, which a finished cloth can't beat.
// The waiting steps could be played next.
pub spec fn Attempt.could_be_played(self) -> Bool {
  is_best_real = if @best is some(best) {
    is_playable(@pattern, best) and finishes(@pattern.blank, best)
  }

  is_finish_counted = if not @steps.is_empty() and finishes(@pattern.blank, @steps) {
    @best is some(best) and best.size <= @steps.size
  }

  is_playable(@pattern, @history()) and is_best_real and is_finish_counted
}

pub fn Attempt.new(take pattern: Pattern) -> Attempt {
  claim result.pattern == old pattern and result.steps.is_empty()
  claim result.best is none and result.waiting.is_empty()

  Attempt { cloth: pattern.blank, pattern, steps: [], best: none, waiting: [] }
}

// The waiting steps, in the order in which they were first taken.
pub fn Attempt.steps_ahead(self) -> List<Step> { @waiting.reversed() }

// Fails with a pattern.Refusal.
pub fn Attempt.take_step(edit self, step: Step) {
  claim succeeds == allows(@pattern.tools, @pattern.blank, step)
  claim @steps == if succeeds { old @steps + [step] } else { old @steps }
  claim if succeeds { @waiting.is_empty() } else { @waiting == old @waiting }
  claim @pattern == old @pattern
  claim if (old self).could_be_played() and not (old @cloth).is_finished() { @could_be_played() }

  if @pattern.tools.refusal(@pattern.blank, step) is some(reason) { fail reason }
  @waiting.clear()
  @apply(step)
}

fn Attempt.apply(edit self, step: Step) {
  proved require allows(@pattern.tools, @pattern.blank, step)

  @steps.push(step)
  @cloth = @cloth.after(step)
  if @cloth.is_finished() { @best = shorter(@best.take(), @steps) }
}

// Takes back the last `count` steps and returns them, or returns none if there aren't that many.
pub fn Attempt.undo(edit self, count: Size) -> List<Step>? {
  claim old @steps == if result is some(undone) { @steps + undone } else { @steps }
  claim if result is some(undone) { undone.size == count }
  claim (result is none) == (count > old @steps.size)
  claim @pattern == old @pattern and @best == old @best and @history() == (old self).history()
  claim if (old self).could_be_played() { @could_be_played() }

  if count > @steps.size { return none }
  undone = @steps.split_off(@steps.size - count)
  @waiting.append(undone.reversed())
  @cloth = @pattern.blank.after_all(@steps)

  // The cloth took another step from here, so it isn't finished.
  prove if count > 0 and is_playable(@pattern, old @steps) {
    allows(@pattern.tools, @pattern.blank, (old @steps)[@steps.size])
      and not finishes(@pattern.blank, (old @steps)[..@steps.size])
  }

  undone
}

// Puts back the next `count` waiting steps and returns them, or none if there aren't that many.
pub fn Attempt.redo(edit self, count: Size) -> List<Step>? {
  claim @steps == if result is some(redone) { old @steps + redone } else { old @steps }
  claim if result is some(redone) { redone.size == count } else { self == old self }
  claim (result is none) == (count > old @waiting.size)
  claim @pattern == old @pattern and @history() == (old self).history()
  claim if (old self).could_be_played() {
    @could_be_played() and @best == best_after(old self, self)
  }

  if count > @waiting.size { return none }
  redone = @waiting.split_off(@waiting.size - count).reversed()
  for at, step in redone {
    invariant @pattern == old @pattern and @steps == old @steps + redone[..at]
    invariant if (old self).could_be_played() { @best == best_after(old self, self) }

    @apply(step)
  }

  redone
}

// Only a step that finishes the cloth can set a best, and a tie doesn't.
pub spec fn best_after(was: Attempt, now: Attempt) -> List<Step>? {
  has_just_finished = now.steps.size > was.steps.size and now.cloth.is_finished()
  if not has_just_finished or (was.best is some(best) and best.size <= now.steps.size) {
    return was.best
  }

  now.steps
}

// Why saved steps couldn't have come from playing. Steps are numbered from 1.
pub type Unplayable = refused(Size, Refusal) | after_the_finish(Size) | unfinished

// Plays the steps on a fresh cloth, as a player would have had to.
fn replay(take pattern: Pattern, steps: [Step]) -> Attempt {
  claim succeeds == is_playable(old pattern, steps)
  claim if succeeds {
    result.pattern == old pattern and result.steps == steps and result.could_be_played()
  }

  claim if succeeds {
    result.best == finish_by(old pattern, steps) and result.waiting.is_empty()
  }

  var attempt = Attempt(pattern)
  for at, step in steps {
    invariant attempt.pattern == old pattern and attempt.steps == steps[..at]
    invariant attempt.could_be_played() and attempt.best == finish_by(old pattern, steps[..at])

    attempt.replay_step(at + 1, step)
  }

  attempt
}

fn Attempt.replay_step(edit self, number: Size, step: Step) {
  if @cloth.is_finished() { fail Unplayable.after_the_finish(number) }
  @take_step(step) catch refusal { fail Unplayable.refused(number, refusal) }
}

spec fn finish_by(pattern: Pattern, steps: [Step]) -> [Step]? {
  if not steps.is_empty() and finishes(pattern.blank, steps) { steps } else { none }
}

// Puts saved steps on the cloth, with none waiting. If they finish it, that's the latest finish.
pub fn Attempt.restore_cloth(edit self, steps: [Step]) {
  claim succeeds == is_playable(@pattern, steps)
  claim @pattern == old @pattern and if succeeds { @steps == steps }
  claim if (old self).could_be_played() { @could_be_played() }

  played = replay(@pattern, steps)
  self = Attempt { ..played, best: shorter(@best, played.best) }
}

// A saved best counts as the earliest finish.
pub fn Attempt.restore_best(edit self, steps: [Step]) {
  claim succeeds == (is_playable(@pattern, steps) and finishes(@pattern.blank, steps))
  claim @pattern == old @pattern and @steps == old @steps
  claim if (old self).could_be_played() { @could_be_played() }

  played = replay(@pattern, steps)
  if not played.cloth.is_finished() { fail Unplayable.unfinished }
  @best = shorter(played.best, @best)
}

// Saved steps may wait only if they could be played on from the cloth, so restore that first.
pub fn Attempt.restore_waiting(edit self, steps: [Step]) {
  claim if (old self).could_be_played() {
    @could_be_played() and succeeds == is_playable(@pattern, @steps + steps)
  }

  claim @pattern == old @pattern and @steps == old @steps and @best == old @best
  claim if succeeds { @history() == @steps + steps }

  var trial = copy self
  for at, step in steps {
    invariant trial.pattern == @pattern and trial.steps == @steps + steps[..at]
    invariant if @could_be_played() { trial.could_be_played() }

    trial.replay_step(at + 1, step)
  }

  @waiting = steps.reversed()
}

// Chooses between two finishes, either of which may be missing. On a tie, the earlier stays.
fn shorter(take earlier: List<Step>?, take later: List<Step>?) -> List<Step>? {
  if earlier is some(first) and (later is not some(second) or first.size <= second.size) {
    earlier
  } else {
    later
  }
}

// These two are only here to be proved, since a claim can't call undo or redo.
pub fn redo_reverses_undo(was: Attempt, count: Size) -> Bool {
  claim if was.could_be_played() { result }

  var now = copy was
  if now.undo(count) is none { return true }
  now.redo(count) is not none and now == was
}

pub fn redo_is_that_many_single_redos(was: Attempt, count: Size) -> Bool {
  claim if was.could_be_played() { result }

  var at_once = copy was, one_by_one = copy was
  if at_once.redo(count) is none { return at_once == was }
  for done in 0..count {
    invariant one_by_one.pattern == was.pattern and one_by_one.history() == was.history()
    invariant one_by_one.steps.size == was.steps.size + done
    invariant if was.could_be_played() {
      one_by_one.could_be_played() and one_by_one.best == best_after(was, one_by_one)
    }

    _ = one_by_one.redo(1)
  }

  at_once == one_by_one
}

pub fn Attempt.is_ruined(self, square: Square) -> Bool {
  ruin.is_ruined(square, @pattern.tools.dyes)
}

pub fn Attempt.ruined_squares(self) -> List<Square> {
  claim every square in result { @is_ruined(square) }
  claim every square in @cloth.squares {
    if @is_ruined(square) { result.has(square) }
  }

  claim result.is_empty() == not ruins(@pattern, @steps)

  @cloth.squares.filter(square => @is_ruined(square))
}

// Counts the steps that have to be taken back before no square is ruined.
pub fn Attempt.steps_since_ruin(self) -> Size {
  // Undoing that many is possible and is enough, and undoing any fewer isn't.
  claim result <= @steps.size
  claim not ruins(@pattern, @steps[..@steps.size - result])
  claim every fewer in 0..result { ruins(@pattern, @steps[..@steps.size - fewer]) }

  proof blank_cloth_is_not_ruined(@pattern)
  var cloth = @pattern.blank
  for at, step in @steps {
    invariant cloth.squares.size == @pattern.blank.squares.size
    invariant every index, square in @pattern.blank.squares {
      cloth.squares[index] == square_after_all(square, @steps[..at])
    }

    invariant not ruins(@pattern, @steps[..at])

    cloth = cloth.after(step)
    if cloth.squares.any(square => @is_ruined(square)) {
      proof ruin_is_permanent(@pattern, @steps, at + 1)
      return @steps.size - at
    }
  }

  0
}

// These steps leave a blank cloth with a square that can't become its target.
pub spec fn ruins(pattern: Pattern, steps: [Step]) -> Bool {
  any square in pattern.blank.squares {
    not ruin.can_become(square_after_all(square, steps).color, square.target, pattern.tools.dyes)
  }
}

// So a restart always saves the cloth.
pub proof fn blank_cloth_is_not_ruined(pattern: Pattern) {
  claim not ruins(pattern, [])

  prove every square in pattern.blank.squares {
    not ruin.is_ruined(square, pattern.tools.dyes)
  } by {
    if ruin.is_ruined(square, pattern.tools.dyes) {
      ruin.flagged_square_is_lost(square, pattern.tools.dyes, pattern.recipe)
    }
  }
}

proof fn ruin_is_permanent(pattern: Pattern, steps: [Step], taken: Int) {
  require 0 <= taken <= steps.size, ruins(pattern, steps[..taken])
  require every step in steps { allows(pattern.tools, pattern.blank, step) }

  claim every later in taken..=steps.size { ruins(pattern, steps[..later]) }

  if taken < steps.size { ruin_is_permanent(pattern, steps[..steps.size - 1], taken) }
}

// A square is flagged only when no steps that the game allows can bring it to its target.
pub proof fn no_steps_save_a_flagged_square(attempt: Attempt, square: Square, steps: [Step]) {
  require attempt.ruined_squares().has(square)
  require every step in steps { allows(attempt.pattern.tools, attempt.pattern.blank, step) }

  claim attempt.cloth.squares.has(square)
  claim square_after_all(square, steps).color != square.target

  ruin.flagged_square_is_lost(square, attempt.pattern.tools.dyes, steps)
}

// And it's always flagged then, since for each other square there are allowed steps that do.
pub proof fn some_steps_save_an_unflagged_square(attempt: Attempt, square: Square) {
  require attempt.cloth.squares.has(square), not attempt.ruined_squares().has(square)

  spec steps = ruin.rescue(square.target, attempt.pattern.tools.dyes)
  claim every step in steps { allows(attempt.pattern.tools, attempt.pattern.blank, step) }
  claim square_after_all(square, steps).color == square.target

  ruin.unflagged_square_can_be_saved(square, attempt.pattern.tools.dyes)
}

// There are no hidden dead ends. While no square is flagged, a boil and then the pattern's recipe
// will finish the cloth, whatever the player has done so far.
pub proof fn unflagged_cloth_can_be_finished(attempt: Attempt) {
  require attempt.ruined_squares().is_empty()

  claim finishes(attempt.cloth.after(:boil), attempt.pattern.recipe)

  spec blank = attempt.pattern.blank.squares
  spec boiled = attempt.cloth.after(:boil).squares
  prove every at in 0..blank.size {
    square_after_all(boiled[at], attempt.pattern.recipe)
      == square_after_all(blank[at], attempt.pattern.recipe)
  } by {
    old_dye_only_adds(boiled[at], blank[at], attempt.pattern.recipe)
  }
}

// The same steps do the same to a dyed square as to a white one, apart from the dye that it had.
proof fn old_dye_only_adds(dyed: Square, white: Square, steps: [Step]) {
  require white == Square { ..dyed, color: :white }

  claim square_after_all(dyed, steps).is_waxed == square_after_all(white, steps).is_waxed
  claim every dye: Dye {
    holds(square_after_all(dyed, steps).color, dye)
      == (holds(dyed.color, dye) or holds(square_after_all(white, steps).color, dye))
  }

  if steps.size > 0 { old_dye_only_adds(dyed, white, steps[..steps.size - 1]) }
}
