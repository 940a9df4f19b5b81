test "the chart has a row for each color and a column for each dye" {
  expect chart(Dye.all).lines() == [
    "A bare square  in yellow  in red    in blue",
    ". white        Y yellow   R red     B blue",
    "Y yellow       Y yellow   O orange  G green",
    "R red          O orange   R red     P purple",
    "B blue         G green    P purple  B blue",
    "O orange       O orange   O orange  K black",
    "G green        G green    K black   G green",
    "P purple       K black    P purple  P purple",
    "K black        K black    K black   K black",
  ]
}

test "a pattern's chart leaves out the colors that its dyes can't make" {
  expect chart([:red, :blue]).lines() == [
    "A bare square  in red    in blue",
    ". white        R red     B blue",
    "R red          R red     P purple",
    "B blue         P purple  B blue",
    "P purple       P purple  P purple",
  ]
}
