// Draws the target, the cloth and the stamps side by side.
import colors { ColorSupport }
import extra/tui { Run, Style }
import ./attempt { Attempt }
import ./cloth { Square }
import ./dyes { Color }
import ./notation
import ./stamps { Stamp }

const cell_width = 3

// Every line of a panel takes up `width` columns.
data Panel { width: Size, lines: List<Text> }

pub fn draw(attempt: Attempt, palette: ColorSupport) -> Text {
  squares = attempt.cloth.squares
  panels: List<Panel> = [
    grid("Target", squares, square => target_cell(square, palette)),
    grid("Your cloth", squares, square => cloth_cell(square, attempt.is_ruined(square), palette)),
  ]

  side_by_side(panels + attempt.pattern.tools.stamps.map(stamp_panel))
}

fn target_cell(square: Square, palette: ColorSupport) -> Text {
  paint(" {square.target.letter} ", paint_for(square.target), palette)
}

// Brackets mean wax, and ! means ruined. Neither mark depends on the terminal having colors.
fn cloth_cell(square: Square, is_ruined: Bool, palette: ColorSupport) -> Text {
  (left, right) = if square.is_waxed { ("[", "]") } else { (" ", " ") }
  start = "{left}{square.color.letter}"
  if is_ruined {
    paint(start, paint_for(square.color), palette) + paint("!", ruin_paint, palette)
  } else {
    paint(start + right, paint_for(square.color), palette)
  }
}

// A background, by its number among a terminal's 256 colors and among its 16. The second is chosen
// by hand, since the nearest of 16 would be the same for white, yellow and orange.
data Paint { of_256: u8, of_16: u8, is_light: Bool }

table paint_for(color: Color) -> Paint {
  :white  => Paint { of_256: 230, of_16: 15, is_light: true }
  :yellow => Paint { of_256: 220, of_16: 11, is_light: true }
  :red    => Paint { of_256: 160, of_16: 1, is_light: false }
  :blue   => Paint { of_256: 26, of_16: 4, is_light: false }
  :orange => Paint { of_256: 208, of_16: 3, is_light: true }
  :green  => Paint { of_256: 28, of_16: 2, is_light: false }
  :purple => Paint { of_256: 91, of_16: 5, is_light: false }
  :black  => Paint { of_256: 235, of_16: 0, is_light: false }
}

// No dye makes this pink.
const ruin_paint = Paint { of_256: 213, of_16: 13, is_light: true }

fn paint(text: Str, ground: Paint, palette: ColorSupport) -> Text {
  if palette is :plain | :no_color { return text }
  style = Style {
    color: :numbered(if ground.is_light { 0 } else { 15 }),
    background: :numbered(if palette is :ansi16 { ground.of_16 } else { ground.of_256 }),
  }

  tui.format_runs([Run { text, style }], palette)
}

fn grid(title: Str, squares: [Square], draw_cell: fn(Square) -> Text) -> Panel {
  top_row = squares.filter(square => square.spot.row == 0)
  letters = top_row.map(square => " {notation.column_name(square.spot.column)} ").join("")
  width = 2 + cell_width * top_row.size

  var lines: List<Text> = ["   {title}".pad_end(width), "  {letters}"]
  for row in squares.chunks(top_row.size) {
    lines.push("{row[0].spot.row + 1}".pad_end(2) + row.map(draw_cell).join(""))
  }

  Panel { width, lines }
}

fn stamp_panel(stamp: Stamp) -> Panel {
  rows = stamp.rows()
  var lines: List<Text> = [stamp.name, ""]
  for down, row in rows {
    var marks = List<Str>()
    for across, mark in row.bytes {
      marks.push(stamp_mark(mark == '#', down == rows.size / 2 and across == row.size / 2))
    }

    lines.push(marks.join(" "))
  }

  width = max(stamp.name.size, 2 * rows[0].size - 1)
  Panel { width, lines: lines.map(line => line.pad_end(width)) }
}

table stamp_mark(is_wax: Bool, is_middle: Bool) -> Str {
  true  | true  => "@"
  true  | false => "#"
  false | true  => "o"
  false | false => " "
}

fn side_by_side(panels: [Panel]) -> Text {
  height = panels.map(panel => panel.lines.size).max() else panic("a board has its two grids")
  var text = ""
  for at in 0..height {
    pieces = panels.map(panel => if at < panel.lines.size {
      panel.lines[at]
    } else {
      " ".repeat(panel.width)
    })

    text.add("{pieces.join("   ").trim_end()}\n")
  }

  text
}
