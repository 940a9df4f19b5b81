import ./book
import ./helpers { attempt_after }
import ./screen
import ./stamps { Spot }

test "the board marks wax, ruin, both, and each stamp's middle" {
  expect draw(attempt_after(1, "star c3, red, bud b2"), :plain).lines() == [
    "   Target              Your cloth       star    bud",
    "   a  b  c  d  e       a  b  c  d  e",
    "1  O  O  O  O  O    1  R [R] R  R  R    #   #     #",
    "2  O  Y  .  Y  O    2 [R][.][R![.] R      @     # o #",
    "3  O  .  Y  .  O    3  R [R![.] R! R    #   #     #",
    "4  O  Y  .  Y  O    4  R [.] R![.] R",
    "5  O  O  O  O  O    5  R  R  R  R  R",
  ]
}

// A mark in a stamp's drawing, by its place in squares.
data Mark { across: Int, down: Int, symbol: u8 }

// Reads what's under a stamp's name, as far as the next name. A square takes two columns.
fn drawing_of(board: Str, name: Str) -> List<Mark> {
  lines = board.lines()
  left = lines[0].find_bytes(name) else panic("the stamp isn't shown")
  right = lines[0].bytes.skip(left + name.size, " ")
  var marks = List<Mark>()
  for down, line in lines[1..] {
    for at, symbol in line.bytes {
      if symbol == ' ' or at < left or right <= at and right < lines[0].size { continue }
      expect (at - left) % 2 == 0 and symbol is '#' | '@' | 'o'
      marks.push(Mark { across: (at - left) / 2, down, symbol })
    }
  }

  marks
}

test "every stamp's wax lands as it's drawn, with its marked middle on the square that's named" {
  blank = attempt_after(each(0..book.pages.size), "")
  for stamp in blank.pattern.tools.stamps {
    marks = drawing_of(draw(blank, :plain), stamp.name)
    [middle] = marks.filter(mark => mark.symbol != '#') else panic("there isn't just one middle")
    wax = marks
      .filter(mark => mark.symbol != 'o')
      .map(mark => (mark.across - middle.across, mark.down - middle.down))
    for pressed in blank.cloth.squares {
      for square in blank.cloth.after(:stamp(stamp, pressed.spot)).squares {
        offset = (square.spot.column - pressed.spot.column, square.spot.row - pressed.spot.row)
        expect square.is_waxed == wax.has(offset)
      }
    }
  }
}

// So the test above leaves none out.
expect Stamp.all.all(stamp => book.pages.any(page => page.pattern.tools.stamps.has(stamp)))

test "every board fits in 80 columns" {
  expect draw(attempt_after(each(0..book.pages.size), ""), :plain)
    .lines()
    .all(line => line.size <= 80)
}

// Removes each escape sequence, and the spaces that one kept at the end of a line.
fn without_styles(text: Str) -> List<Text> {
  text.lines().map(line => {
    pieces = line.split('\x1b').list()
    plain = pieces[0] + pieces[1..].map(piece => piece.cut('m').1 else "").join("")
    "{plain.trim_end()}"
  })
}

test "colors change no letter and move nothing" {
  attempt = attempt_after(5, "bud d4, yellow, red, gem d4")
  colored = draw(attempt, each(:ansi16, :ansi256, :true_color))
  expect colored != draw(attempt, :plain)
  expect without_styles(colored) == without_styles(draw(attempt, :plain))
}

test "no two colors look the same on any terminal that has colors" {
  palette: ColorSupport = each(:ansi16, :ansi256, :true_color)
  paints = Color.all.map(paint_for) + [ruin_paint]
  expect Set.of(paints.map(ground => paint(" ", ground, palette))).size == 9
}

test "a square is painted in the color of its letter, whatever its target, wax and flag" {
  palette: ColorSupport = each(:ansi16, :ansi256, :true_color)
  is_waxed = each(false, true)
  is_ruined = each(false, true)
  for color in Color.all {
    for target in Color.all {
      square = Square { spot: Spot { column: 0, row: 0 }, target, color, is_waxed }
      expect screen.read_lines(target_cell(square, palette))
        == [screen.painted(" {target.letter} ")]
      expect screen.read_lines(cloth_cell(square, is_ruined, palette))
        == [screen.painted(cloth_cell(square, is_ruined, :plain))]
    }
  }
}
