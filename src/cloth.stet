// The cloth, and what each step of the work does to it.
import ./dyes { Color, Dye, mix }
import ./stamps { Spot, Stamp }

pub type Step = stamp(Stamp, Spot) | dip(Dye) | boil

pub data Square { spot: Spot, target: Color, color: Color = :white, is_waxed: Bool = false }

pub fn Square.after(self, step: Step) -> Square {
  match step {
    :stamp(stamp, middle) => Square { ..self, is_waxed: @is_waxed or stamp.covers(middle, @spot) }
    :dip(dye) => if @is_waxed { self } else { Square { ..self, color: mix(@color, dye) } }
    :boil => Square { ..self, is_waxed: false }
  }
}

pub spec fn square_after_all(square: Square, steps: [Step]) -> Square {
  claim result.spot == square.spot and result.target == square.target

  last = steps.last() else return square
  square_after_all(square, steps[..steps.size - 1]).after(last)
}

// The squares are in reading order.
pub type Cloth { pub readonly squares: List<Square> }

// Makes a white, bare cloth that's meant to end up with these rows of colors.
pub fn Cloth.new(target: [List<Color>]) -> Cloth {
  claim every square in result.squares { square.color == :white and not square.is_waxed }
  claim is_meant_for(result.squares, target)

  var squares = List<Square>()
  for row, colors in target {
    for column, color in colors {
      squares.push(Square { spot: Spot { column, row }, target: color })
    }
  }

  Cloth { squares }
}

// There's exactly one square for each spot in the picture, and that spot's color is its target.
pub spec fn is_meant_for(squares: [Square], picture: [List<Color>]) -> Bool {
  none_is_extra = every square in squares {
    square.spot.row < picture.size
      and picture[square.spot.row].get(square.spot.column) == square.target
  }

  none_is_missing = every row, colors in picture {
    every column in 0..colors.size {
      any square in squares { square.spot.row == row and square.spot.column == column }
    }
  }

  none_is_extra and none_is_missing and is_in_reading_order(squares)
}

spec fn is_in_reading_order(squares: [Square]) -> Bool {
  every later in 0..squares.size {
    every earlier in 0..later { comes_before(squares[earlier].spot, squares[later].spot) }
  }
}

spec fn comes_before(a: Spot, b: Spot) -> Bool {
  a.row < b.row or (a.row == b.row and a.column < b.column)
}

pub fn Cloth.after(self, step: Step) -> Cloth {
  claim result.squares.size == @squares.size
  claim every at, square in @squares { obeys_rules(square, step, result.squares[at]) }

  Cloth { squares: @squares.map(square => square.after(step)) }
}

spec fn obeys_rules(was: Square, step: Step, now: Square) -> Bool {
  wax_protects = if was.is_waxed { now.color == was.color }
  step_does_its_job = match step {
    :stamp(stamp, middle) =>
      now.color == was.color and now.is_waxed == (was.is_waxed or stamp.covers(middle, was.spot))
    :dip(dye) => now.is_waxed == was.is_waxed and (was.is_waxed or now.color == mix(was.color, dye))
    :boil => now.color == was.color and not now.is_waxed
  }

  wax_protects and step_does_its_job and now.spot == was.spot and now.target == was.target
}

pub fn Cloth.after_all(self, steps: [Step]) -> Cloth {
  claim result.squares.size == @squares.size
  claim every at, square in @squares { result.squares[at] == square_after_all(square, steps) }

  var cloth = self
  for step in steps { cloth = cloth.after(step) }

  cloth
}

pub fn Cloth.has_spot(self, spot: Spot) -> Bool { @squares.any(square => square.spot == spot) }

pub fn Cloth.is_finished(self) -> Bool {
  claim result == every square in @squares { square.color == square.target and not square.is_waxed }

  @squares.all(square => square.color == square.target and not square.is_waxed)
}
