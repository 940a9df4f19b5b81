// Rebuilds an attempt from saved steps, which have to be ones that a player could have taken.
part of attempt

// Why saved steps couldn't have come from playing. Steps are numbered from 1.
pub type Unplayable = refused(Size, Refusal) | after_the_finish(Size) | unfinished

// Checks saved steps against the pattern alone, whatever is on its cloth.
pub fn Attempt.check_allowed(self, steps: [Step]) {
  for at, step in steps { @check_step(at + 1, step) }
}

fn Attempt.check_step(self, step_number: Size, step: Step) {
  if @pattern.tools.refusal(@pattern.blank, step) is some(refusal) {
    fail Unplayable.refused(step_number, refusal)
  }
}

// Plays the steps on from this start, as a player would have had to.
fn replay(take start: Attempt, steps: [Step]) -> Attempt {
  spec was = (old start)

  claim if was.could_be_played() { succeeds == is_playable(was.pattern, was.steps() + steps) }
  claim if succeeds {
    result.pattern == was.pattern and result.steps() == was.steps() + steps
  }

  claim if succeeds and was.waiting().is_empty() { result.waiting().is_empty() }
  claim if succeeds and was.could_be_played() {
    result.could_be_played() and result.best == best_after(was, result)
  }

  var attempt = start
  for at, step in steps {
    invariant attempt.pattern == was.pattern and attempt.steps() == was.steps() + steps[..at]
    invariant if was.could_be_played() {
      attempt.could_be_played() and attempt.best == best_after(was, attempt)
    }

    if attempt.cloth.is_finished() { fail Unplayable.after_the_finish(at + 1) }
    attempt.check_step(at + 1, step)
    attempt.take_allowed(step)
  }

  attempt
}

// Puts saved steps on the cloth, with none waiting. If they finish it, that's the latest finish.
pub fn Attempt.restore_cloth(edit self, steps: [Step]) {
  claim succeeds == is_playable(@pattern, steps)
  claim @pattern == old @pattern and if succeeds { @steps() == steps }
  claim if (old self).could_be_played() { @could_be_played() }

  played = replay(Attempt(@pattern), steps)
  self = Attempt { ..played, best: shorter(@best, played.best) }
}

// A saved best counts as the earliest finish.
pub fn Attempt.restore_best(edit self, steps: [Step]) {
  claim succeeds == (is_playable(@pattern, steps) and finishes(@pattern.blank, steps))
  claim @pattern == old @pattern and @steps() == old @steps()
  claim if (old self).could_be_played() { @could_be_played() }

  played = replay(Attempt(@pattern), steps)
  if not played.cloth.is_finished() { fail Unplayable.unfinished }
  @best = shorter(played.best, @best)
}

// Saved steps may wait only if they could be played on from the cloth, so restore that first.
pub fn Attempt.restore_waiting(edit self, steps: [Step]) {
  claim if (old self).could_be_played() {
    @could_be_played() and succeeds == is_playable(@pattern, @steps() + steps)
  }

  claim @pattern == old @pattern and @steps() == old @steps() and @best == old @best
  claim if succeeds { @history == @steps() + steps }

  _ = replay(self, steps)
  @history.truncate(@taken)
  @history.extend(steps)
}
