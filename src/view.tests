import ./cloth { Step }
import ./pattern { Pattern }
import ./stamps { Spot }

test "the chart has a row for each color and a column for each dye" {
  expect chart(Dye.all).lines() == [
    "A bare square  in yellow  in red    in blue",
    ". white        Y yellow   R red     B blue",
    "Y yellow       Y yellow   O orange  G green",
    "R red          O orange   R red     P purple",
    "B blue         G green    P purple  B blue",
    "O orange       O orange   O orange  K black",
    "G green        G green    K black   G green",
    "P purple       K black    P purple  P purple",
    "K black        K black    K black   K black",
  ]
}

test "a pattern's chart leaves out the colors that its dyes can't make" {
  expect chart([:red, :blue]).lines() == [
    "A bare square  in red    in blue",
    ". white        R red     B blue",
    "R red          R red     P purple",
    "B blue         P purple  B blue",
    "P purple       P purple  P purple",
  ]
}

// On a cloth of one row, this waxes just one square.
fn wax(column: Size) -> Step { :stamp(:column, Spot { column, row: 0 }) }

fn strip(take target: List<Color>, take recipe: List<Step>) -> Attempt {
  Attempt(Pattern([target], Tools { stamps: [:column], dyes: [:blue] }, recipe))
}

test "every color is only called right when not one square is wrong" {
  var attempt = strip([:blue, :blue, :blue], [:dip(:blue)])
  missed = [0, 1, 2].filter(_ => each(false, true))
  for column in missed { attempt.take_step(wax(column)) }
  attempt.take_step(:dip(:blue))
  attempt.take_step(wax(0))
  expect verdict(attempt).contains("Every color is right") == missed.is_empty()
}

test "a line names up to eight ruined squares" {
  (count, named) =
    each((1, "a1"), (8, "a1 b1 c1 d1 e1 f1 g1 h1"), (9, "a1 b1 c1 d1 e1 f1 g1 h1 and 1 more"))
  var attempt = strip(List.filled(count, Color.white), [])
  attempt.take_step(:dip(:blue))
  expect verdict(attempt).lines()[1] == "Ruined, as blue can't become white: {named}"
}
