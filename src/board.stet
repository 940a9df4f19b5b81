// Draws the target, the cloth and the stamps side by side.
import ./attempt { Attempt }
import ./cloth { Square }
import ./notation
import ./stamps { Stamp }

const cell_width = 3

// Every line of a panel takes up `width` columns.
data Panel { width: Size, lines: List<Text> }

pub fn draw(attempt: Attempt) -> Text {
  squares = attempt.cloth.squares
  panels: List<Panel> = [
    grid("Target", squares, square => " {square.target.letter} "),
    grid("Your cloth", squares, square => cell(square, attempt.is_ruined(square))),
  ]

  side_by_side(panels + attempt.pattern.tools.stamps.map(stamp_panel))
}

// Brackets mean wax, and ! means ruined. Neither mark depends on the terminal having colors.
fn cell(square: Square, is_ruined: Bool) -> Text {
  left = if square.is_waxed { "[" } else { " " }
  right = if is_ruined { "!" } else if square.is_waxed { "]" } else { " " }
  "{left}{square.color.letter}{right}"
}

fn grid(title: Str, squares: [Square], draw_cell: fn(Square) -> Text) -> Panel {
  top_row = squares.filter(square => square.spot.row == 0)
  letters = top_row.map(square => " {notation.column_name(square.spot.column)} ").join("")
  width = 2 + cell_width * top_row.size

  var lines: List<Text> = ["   {title}".pad_end(width), "  {letters}"]
  for row in squares.chunks(top_row.size) {
    lines.push("{row[0].spot.row + 1}".pad_end(2) + row.map(draw_cell).join(""))
  }

  Panel { width, lines }
}

fn stamp_panel(stamp: Stamp) -> Panel {
  rows = stamp.rows()
  var lines: List<Text> = [stamp.name, ""]
  for down, row in rows {
    var marks = List<Str>()
    for across, mark in row.bytes {
      marks.push(stamp_mark(mark == '#', down == rows.size / 2 and across == row.size / 2))
    }

    lines.push(marks.join(" "))
  }

  width = max(stamp.name.size, 2 * rows[0].size - 1)
  Panel { width, lines: lines.map(line => line.pad_end(width)) }
}

table stamp_mark(is_wax: Bool, is_middle: Bool) -> Str {
  true  | true  => "@"
  true  | false => "#"
  false | true  => "o"
  false | false => " "
}

fn side_by_side(panels: [Panel]) -> Text {
  height = panels.map(panel => panel.lines.size).max() else 0
  var text = ""
  for at in 0..height {
    pieces = panels.map(panel => if at < panel.lines.size {
      panel.lines[at]
    } else {
      " ".repeat(panel.width)
    })

    text.add("{pieces.join("   ").trim_end()}\n")
  }

  text
}
