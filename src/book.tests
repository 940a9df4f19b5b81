import ./solver

expect pages.size == 12

test "every pattern is a rectangle with some dye in it" {
  squares = pages[each(0..pages.size)].pattern.blank.squares
  corner = squares[squares.size - 1].spot
  expect squares.size == (corner.column + 1) * (corner.row + 1)
  expect squares.any(square => square.target != :white)
}

test "par is the fewest steps that can make the pattern" {
  pattern = pages[each(0..pages.size)].pattern
  expect solver.can_be_made_in(pattern, pattern.par())
  expect not solver.can_be_made_in(pattern, pattern.par() - 1)
}
