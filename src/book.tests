import ./attempt { Attempt }
import ./solver

expect pages.size == 12

test "every pattern is a rectangle with some dye in it" {
  squares = pages[each(0..pages.size)].pattern.blank.squares
  corner = squares[squares.size - 1].spot
  expect squares.size == (corner.column + 1) * (corner.row + 1)
  expect squares.any(square => square.target != :white)
}

test "par is the fewest steps that can make the pattern" {
  pattern = pages[each(0..pages.size)].pattern
  expect solver.shortest_finish(Attempt(pattern)).map(steps => steps.size) == pattern.par()
}
