// Reads colored output as a terminal would show it. It calls none of the game's code.
import colors
import extra/tui { Pane, Style }

// One character on the screen, with the names that a player would give its colors.
pub data Glyph { symbol: u8, ink: Text, ground: Text }

pub fn read_lines(output: Str) -> List<List<Glyph>> {
  output.lines().map(line => {
    // A style that's left on would reach this last character.
    var pane = Pane.new(81, 1, 0)
    _ = pane.push("{line}$")
    var glyphs = pane.row(0)
      .flat_map(run => run.text.trim_suffix("\n").bytes.map(symbol => glyph(symbol, run.style)))
    expect glyphs.pop() == unpainted('$')
    glyphs
  })
}

fn glyph(symbol: u8, style: Style) -> Glyph {
  expect style == Style { color: style.color, background: style.background }
  Glyph { symbol, ink: name_of(style.color), ground: name_of(style.background) }
}

pub fn unpainted(symbol: u8) -> Glyph { Glyph { symbol, ink: "usual", ground: "usual" } }

// How a square with this letter should look. Its ink has to stand out from its ground.
pub fn painted(cell: Str) -> List<Glyph> {
  cell.bytes.map(symbol => {
    ground = if symbol == '!' { "violet" } else { name_for_letter(cell[1]) }
    is_light = ground is "white" | "yellow" | "orange" | "violet"
    Glyph { symbol, ink: if is_light { "black" } else { "white" }, ground }
  })
}

// How a line of plain output should look. Only a board's rows have paint, on their squares.
pub fn painted_line(line: Str) -> List<Glyph> {
  if line.get(0) is not some('1'..='9') { return line.bytes.map(unpainted) }

  // A row has the target and then the cloth, each after the row's number.
  cloth_at = (line.bytes.find_last(line[0]) else panic("no cloth")) + 2
  width = cloth_at - 7
  whole = line.pad_end(cloth_at + width)
  var glyphs = whole.bytes.map(unpainted)
  for left in [2, cloth_at] {
    for at in left..left + width by 3 {
      for offset, shown in painted(whole[at..at + 3]) { glyphs[at + offset] = shown }
    }
  }

  glyphs
}

table name_for_letter(letter: u8) -> Str {
  '.'  => "white"
  'Y'  => "yellow"
  'R'  => "red"
  'B'  => "blue"
  'O'  => "orange"
  'G'  => "green"
  'P'  => "purple"
  'K'  => "black"
  else => "not a square"
}

// A terminal has two codes for each of its first eight colors.
fn name_of(color: tui.Color) -> Text {
  match color {
    :usual => "usual"
    :black | :numbered(0) => "black"
    :red | :numbered(1) => "red"
    :green | :numbered(2) => "green"
    :yellow | :numbered(3) => "orange"  // This is a terminal's dark yellow.
    :blue | :numbered(4) => "blue"
    :magenta | :numbered(5) => "purple"
    :numbered(11) => "yellow"
    :numbered(13) => "violet"
    :numbered(15) => "white"
    :numbered(n) if n >= 16 => nearest_name(channels(n))
    else => "some other color"
  }
}

// Of a terminal's 256 colors, those from 16 are a cube of six levels, and those from 232 are grays.
fn channels(number: Int) -> (Int, Int, Int) {
  gray = 8 + 10 * (number - 232)
  if number >= 232 { return (gray, gray, gray) }
  levels = [0, 95, 135, 175, 215, 255]
  (levels[(number - 16) / 36], levels[(number - 16) / 6 % 6], levels[(number - 16) % 6])
}

// The colors that these names stand for come from CSS.
fn nearest_name(shown: (Int, Int, Int)) -> Text {
  names = "white yellow red blue orange green purple black violet gray cyan".words().list()
  nearest = names.min_by(name => {
    color = colors.parse(name) else panic("CSS has no {name}")
    (shown.0 - color.red()).pow(2)
      + (shown.1 - color.green()).pow(2)
      + (shown.2 - color.blue()).pow(2)
  })

  nearest else panic("there are no names")
}
