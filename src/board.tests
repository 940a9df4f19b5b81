import ./book

fn attempt_at(page: Int, lines: [Str]) -> Attempt {
  var attempt = Attempt(book.pages[page].pattern)
  for line in lines { attempt.take_step(notation.parse_step(line.words().list())) }
  attempt
}

test "the board marks wax, ruin, both, and each stamp's middle" {
  expect draw(attempt_at(1, ["star c3", "red", "bud b2"])).lines() == [
    "   Target              Your cloth       star    bud",
    "   a  b  c  d  e       a  b  c  d  e",
    "1  O  O  O  O  O    1  R [R] R  R  R    #   #     #",
    "2  O  Y  .  Y  O    2 [R][.][R![.] R      @     # o #",
    "3  O  .  Y  .  O    3  R [R![.] R! R    #   #     #",
    "4  O  Y  .  Y  O    4  R [.] R![.] R",
    "5  O  O  O  O  O    5  R  R  R  R  R",
  ]
}

test "every board fits in 80 columns" {
  expect draw(attempt_at(each(0..book.pages.size), [])).lines().all(line => line.size <= 80)
}
