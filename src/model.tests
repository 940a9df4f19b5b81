// A plain model of the game, written from its rules. It calls none of the game's code, and only
// sees what's printed.

// A color's place in this text has a bit for each of its dyes.
const letters = ".YROBGPK"

const color_names: List<Text> = [
  "white", "yellow", "red", "orange", "blue", "green", "purple", "black",
]

const dye_names: List<Text> = ["yellow", "red", "blue"]

pub data Cell { column: Int, row: Int, target: Int, dyes: Int = 0, is_waxed: Bool = false }

// The lines of a printed board that begin with a row's number.
fn board_rows(printed: Str) -> List<Str> {
  printed.lines().filter(line => line.get(0) is some('1'..='9'))
}

// A row has the target and then the cloth, each after the row's number.
fn cloth_start(row: Str) -> Int { (row.bytes.find_last(row[0]) else panic("no cloth")) + 2 }

pub fn read_target(printed: Str) -> List<Cell> {
  var cells = List<Cell>()
  for row, line in board_rows(printed) {
    for column, letter in line[2..cloth_start(line) - 2].words().list() {
      cells.push(Cell { column, row, target: letters.bytes.find(letter[0]) else panic("no color") })
    }
  }

  cells
}

fn is_under(stamp: Str, across: Int, down: Int) -> Bool {
  match stamp {
    "cross" => across + down <= 1
    "star" => across == down and across <= 1
    "bud" => across + down == 1
    "ring" => max(across, down) == 1
    "gem" => across + down == 2
    "row" => down == 0 and across <= 3
    "column" => across == 0 and down <= 3
    else => panic("no such stamp")
  }
}

pub fn stamp(edit cells: List<Cell>, name: Str, column: Int, row: Int) {
  for edit cell in cells {
    if is_under(name, (cell.column - column).abs(), (cell.row - row).abs()) { cell.is_waxed = true }
  }
}

pub fn dip(edit cells: List<Cell>, name: Str) {
  bit = 1 << (dye_names.find_where(each => each == name) else panic("no such dye"))
  for edit cell in cells {
    if not cell.is_waxed { cell.dyes |= bit }
  }
}

pub fn boil(edit cells: List<Cell>) {
  for edit cell in cells { cell.is_waxed = false }
}

// A pattern gives every dye that its target has, so only an unwanted dye ruins a square.
fn is_ruined(cell: Cell) -> Bool { (cell.dyes & ~cell.target) != 0 }

pub fn is_finished(cells: [Cell]) -> Bool {
  cells.all(cell => cell.dyes == cell.target and not cell.is_waxed)
}

pub fn square_name(cell: Cell) -> Text { "{"abcdefg"[cell.column..cell.column + 1]}{cell.row + 1}" }

// The lines under the board.
pub fn verdict(cells: [Cell], steps: Int, par: Int, dyes: [Str]) -> List<Text> {
  if is_finished(cells) {
    praise = if steps == par { "It can't be done in fewer!" } else { "It can be done in {par}." }
    return ["Finished in {steps} steps. {praise}"]
  }

  var lines: List<Text> = ["Steps: {steps} (par {par}). Dyes: {dyes.join(", ")}."]
  var left = cells.filter(is_ruined)
  while not left.is_empty() {
    (color, target) = (left[0].dyes, left[0].target)
    var line = "Ruined, as {color_names[color]} can't become {color_names[target]}:", count = 0
    for cell in left {
      if cell.dyes != color or cell.target != target { continue }
      count += 1
      if count <= 8 { line.add(" {square_name(cell)}") }
    }

    if count > 8 { line.add(" and {count - 8} more") }
    lines.push(line)
    left.retain(cell => cell.dyes != color or cell.target != target)
  }

  if cells.any(is_ruined) { lines.push("Type undo to go back a step, or restart.") }
  if cells.all(cell => cell.dyes == cell.target) {
    lines.push("Every color is right. Boil off the wax to finish.")
  }

  lines
}

pub fn expect_printed(cells: [Cell], printed: Str) {
  rows = board_rows(printed).map(row => "{row} ")
  for cell in cells {
    at = cloth_start(rows[cell.row]) + 3 * cell.column
    (left, right) = if cell.is_waxed { ("[", "]") } else { (" ", " ") }
    mark = if is_ruined(cell) { "!" } else { right }
    expect rows[cell.row][at..at + 3] == "{left}{letters[cell.dyes..cell.dyes + 1]}{mark}"
  }

  expect printed.contains("Ruined") == cells.any(is_ruined)
  expect printed.contains("Finished") == is_finished(cells)
}
