import ./book
import ./helpers { attempt_after, typed_step }
import ./notation

test "every pattern's recipe is accepted, ruins nothing and finishes on its last step" {
  pattern = book.pages[each(0..book.pages.size)].pattern
  var attempt = Attempt(pattern)
  for next in pattern.recipe {
    expect not attempt.cloth.is_finished()
    attempt.take_step(next)
    expect attempt.ruined_squares().is_empty()
  }

  expect attempt.cloth.is_finished()
}

test "a step needs the given tools and a square on the cloth" {
  var attempt = attempt_after(0, "")
  expect attempt.take_step(typed_step("ring c3")) fails :no_such_stamp(:ring)
  expect attempt.take_step(typed_step("dip red")) fails :no_such_dye(:red)
  expect attempt.take_step(typed_step(each("cross f1", "cross a6"))) fails :off_the_cloth(_)
  expect attempt.steps().is_empty()
}

test "a misplaced stamp ruins nothing until the bath, and undo takes the bath back" {
  var attempt = attempt_after(0, "cross c2")
  before = attempt.cloth
  expect attempt.ruined_squares().is_empty()

  attempt.take_step(:dip(:blue))
  expect attempt.ruined_squares().map(square => notation.spot_name(square.spot))
    == ["b3", "d3", "c4"]

  expect attempt.undo(1) is some([:dip(:blue)])
  expect attempt.cloth.squares == before.squares
}

test "there's nothing to undo at the start" {
  var attempt = attempt_after(0, "")
  expect attempt.undo(1) is none
}
