// Rebuilds an attempt from saved steps, which have to be ones that a player could have taken.
part of attempt

// Why saved steps couldn't have come from playing. Steps are numbered from 1.
pub type Unplayable = refused(Size, Refusal) | after_the_finish(Size) | unfinished

// Plays the steps on a fresh cloth, as a player would have had to.
fn replay(take pattern: Pattern, steps: [Step]) -> Attempt {
  claim succeeds == is_playable(old pattern, steps)
  claim if succeeds {
    result.pattern == old pattern and result.steps() == steps and result.could_be_played()
  }

  claim if succeeds {
    result.best == finish_by(old pattern, steps) and result.waiting().is_empty()
  }

  var attempt = Attempt(pattern)
  for at, step in steps {
    invariant attempt.pattern == old pattern and attempt.steps() == steps[..at]
    invariant attempt.could_be_played() and attempt.best == finish_by(old pattern, steps[..at])

    attempt.replay_step(at + 1, step)
  }

  attempt
}

fn Attempt.replay_step(edit self, number: Size, step: Step) {
  if @cloth.is_finished() { fail Unplayable.after_the_finish(number) }
  @take_step(step) catch refusal { fail Unplayable.refused(number, refusal) }
}

spec fn finish_by(pattern: Pattern, steps: [Step]) -> [Step]? {
  if not steps.is_empty() and finishes(pattern.blank, steps) { steps } else { none }
}

// Puts saved steps on the cloth, with none waiting. If they finish it, that's the latest finish.
pub fn Attempt.restore_cloth(edit self, steps: [Step]) {
  claim succeeds == is_playable(@pattern, steps)
  claim @pattern == old @pattern and if succeeds { @steps() == steps }
  claim if (old self).could_be_played() { @could_be_played() }

  played = replay(@pattern, steps)
  self = Attempt { ..played, best: shorter(@best, played.best) }
}

// A saved best counts as the earliest finish.
pub fn Attempt.restore_best(edit self, steps: [Step]) {
  claim succeeds == (is_playable(@pattern, steps) and finishes(@pattern.blank, steps))
  claim @pattern == old @pattern and @steps() == old @steps()
  claim if (old self).could_be_played() { @could_be_played() }

  played = replay(@pattern, steps)
  if not played.cloth.is_finished() { fail Unplayable.unfinished }
  @best = shorter(played.best, @best)
}

// Saved steps may wait only if they could be played on from the cloth, so restore that first.
pub fn Attempt.restore_waiting(edit self, steps: [Step]) {
  claim if (old self).could_be_played() {
    @could_be_played() and succeeds == is_playable(@pattern, @steps() + steps)
  }

  claim @pattern == old @pattern and @steps() == old @steps() and @best == old @best
  claim if succeeds { @history == @steps() + steps }

  var trial = copy self
  for at, step in steps {
    invariant trial.pattern == @pattern and trial.steps() == @steps() + steps[..at]
    invariant if @could_be_played() { trial.could_be_played() }

    trial.replay_step(at + 1, step)
  }

  @history.truncate(@taken)
  @history.extend(steps)
}
