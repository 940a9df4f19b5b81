// Rules about several calls of undo and redo. A claim can't make those calls, so each rule is a
// function that's proved to return true. Nothing runs them, and they're `pub` so as to be proved.
part of attempt

pub fn redo_reverses_undo(was: Attempt, count: Size) -> Bool {
  claim if was.could_be_played() { result }

  var now = copy was
  if now.undo(count) is none { return true }
  now.redo(count) is not none and now == was
}

pub fn redo_is_that_many_single_redos(was: Attempt, count: Size) -> Bool {
  claim if was.could_be_played() { result }

  var at_once = copy was, one_by_one = copy was
  if at_once.redo(count) is none { return at_once == was }
  for done in 0..count {
    invariant one_by_one.steps().size == was.steps().size + done
    invariant if was.could_be_played() {
      one_by_one.could_be_played() and one_by_one.best == best_after(was, one_by_one)
    }

    _ = one_by_one.redo(1)
  }

  at_once == one_by_one
}
