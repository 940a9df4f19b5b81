fn three_by_three(target: Color) -> Cloth { Cloth(List.filled(3, List.filled(3, target))) }

fn press(stamp: Stamp, column: Size, row: Size) -> Step { :stamp(stamp, Spot { column, row }) }

fn Cloth.colors(self) -> Text { @squares.map(square => square.color.letter).join("") }

fn Cloth.wax(self) -> Text {
  @squares.map(square => if square.is_waxed { "#" } else { "." }).join("")
}

test "a bath colors only the bare squares" {
  cloth = three_by_three(:blue).after_all([press(:cross, 1, 1), :dip(:blue)])
  expect cloth.colors() == "B.B...B.B"
  expect cloth.wax() == ".#.###.#."
}

test "wax keeps the color that's under it, and layers add up" {
  cloth = three_by_three(:blue)
    .after_all([press(:bud, 1, 1), :dip(:yellow), press(:cross, 1, 1), :dip(:red)])
  expect cloth.colors() == "O.O.Y.O.O"
}

test "a boil strips all the wax and keeps the colors" {
  cloth = three_by_three(:blue).after_all([press(:bud, 1, 1), :dip(:red), press(:row, 0, 0), :boil])
  expect cloth.wax() == "........."
  expect cloth.colors() == "R.R.R.R.R"
}

test "a stamp hangs over the edge, and doesn't wrap around" {
  expect three_by_three(:blue).after(press(:cross, 0, 0)).wax() == "##.#....."
  expect three_by_three(:blue).after(press(:cross, 2, 1)).wax() == "..#.##..#"
}

test "a cloth is finished when it matches and has no wax" {
  blank = three_by_three(:blue)
  expect not blank.is_finished()
  expect not blank.after_all([:dip(:blue), press(:bud, 0, 0)]).is_finished()
  expect blank.after_all([:dip(:blue), press(:bud, 0, 0), :boil]).is_finished()
}
