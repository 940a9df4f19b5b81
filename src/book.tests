import ./attempt { Attempt }
import ./solver

expect pages.size == 12

// Most of the book's pictures look the same in a mirror, so this one doesn't.
test "a page's picture isn't flipped or turned" {
  tools = Tools { stamps: [:cross], dyes: [:blue] }
  squares = page("Corner", "", tools, "..B .BB", "cross a1, blue, boil").pattern.blank.squares
  expect squares.map(square => "{notation.spot_name(square.spot)} {square.target.name}")
    == ["a1 white", "b1 white", "c1 blue", "a2 white", "b2 blue", "c2 blue"]
}

test "each color has a letter of its own" {
  color = each(Color.all)
  expect read_picture(color.letter) == [[color]]
}

test "every pattern is a rectangle with some dye in it" {
  squares = pages[each(0..pages.size)].pattern.blank.squares
  corner = squares[squares.size - 1].spot
  expect squares.size == (corner.column + 1) * (corner.row + 1)
  expect squares.any(square => square.target != :white)
}

test "par is the fewest steps that can make the pattern" {
  pattern = pages[each(0..pages.size)].pattern
  expect solver.shortest_finish(Attempt(pattern)).map(steps => steps.size) == pattern.par()
}
