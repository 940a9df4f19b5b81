// A plain model of the game, written from its rules. It calls none of the game's code, and
// says what each command should print.

// A color's place in this text has a bit for each of its dyes.
const letters = ".YROBGPK"

const color_names: List<Text> = [
  "white", "yellow", "red", "orange", "blue", "green", "purple", "black",
]

const dye_names: List<Text> = ["yellow", "red", "blue"]

data Cell { column: Int, row: Int, target: Int, dyes: Int = 0, is_waxed: Bool = false }

fn is_under(stamp: Str, across: Int, down: Int) -> Bool {
  match stamp {
    "cross" => across + down <= 1
    "star" => across == down and across <= 1
    "bud" => across + down == 1
    "ring" => max(across, down) == 1
    "gem" => across + down == 2
    "row" => down == 0 and across <= 3
    "column" => across == 0 and down <= 3
    else => panic("no such stamp")
  }
}

fn stamp(edit cells: List<Cell>, name: Str, column: Int, row: Int) {
  for edit cell in cells {
    if is_under(name, (cell.column - column).abs(), (cell.row - row).abs()) { cell.is_waxed = true }
  }
}

fn bit_for(dye: Str) -> Int {
  1 << (dye_names.find_where(each => each == dye) else panic("no such dye"))
}

fn dip(edit cells: List<Cell>, name: Str) {
  for edit cell in cells {
    if not cell.is_waxed { cell.dyes |= bit_for(name) }
  }
}

fn boil(edit cells: List<Cell>) {
  for edit cell in cells { cell.is_waxed = false }
}

// A pattern gives every dye that its target has, so only an unwanted dye ruins a square.
fn is_ruined(cell: Cell) -> Bool { (cell.dyes & ~cell.target) != 0 }

fn is_finished(cells: [Cell]) -> Bool {
  cells.all(cell => cell.dyes == cell.target and not cell.is_waxed)
}

fn letter(color: Int) -> Str { letters[color..color + 1] }

fn column_letter(column: Int) -> Str { "abcdefgh"[column..column + 1] }

pub fn square_name(column: Int, row: Int) -> Text { "{column_letter(column)}{row + 1}" }

fn cloth_cell(cell: Cell) -> Text {
  (left, right) = if cell.is_waxed { ("[", "]") } else { (" ", " ") }
  "{left}{letter(cell.dyes)}{if is_ruined(cell) { "!" } else { right }}"
}

// The target and the cloth, without the stamps beside them.
fn board(cells: [Cell]) -> List<Text> {
  rows = cells.chunks_by(cell => cell.row)
  columns = rows[0].map(cell => " {column_letter(cell.column)} ").join("")
  var lines: List<Text> = [
    "   {"Target".pad_end(columns.size + 5)}Your cloth",
    "  {columns}     {columns}",
  ]
  for at, row in rows {
    target = row.map(cell => " {letter(cell.target)} ").join("")
    lines.push("{at + 1} {target}   {at + 1} {row.map(cloth_cell).join("")}")
  }

  lines.map(line => "{line.trim_end()}")
}

// The lines under the board.
fn verdict(cells: [Cell], steps: Int, par: Int, dyes: [Text]) -> List<Text> {
  if is_finished(cells) {
    praise = if steps == par { "It can't be done in fewer!" } else { "It can be done in {par}." }
    return ["Finished in {steps} steps. {praise}"]
  }

  var lines: List<Text> = ["Steps: {steps} (par {par}). Dyes: {dyes.join(", ")}."]
  var left = cells.filter(is_ruined)
  while not left.is_empty() {
    (color, target) = (left[0].dyes, left[0].target)
    var line = "Ruined, as {color_names[color]} can't become {color_names[target]}:", count = 0
    for cell in left {
      if cell.dyes != color or cell.target != target { continue }
      count += 1
      if count <= 8 { line.add(" {square_name(cell.column, cell.row)}") }
    }

    if count > 8 { line.add(" and {count - 8} more") }
    lines.push(line)
    left.retain(cell => cell.dyes != color or cell.target != target)
  }

  if cells.any(is_ruined) { lines.push("Type undo to go back a step, or restart.") }
  if cells.all(cell => cell.dyes == cell.target) {
    lines.push("Every color is right. Boil off the wax to finish.")
  }

  lines
}

fn label(color: Int) -> Text { "{letter(color)} {color_names[color]}" }

// A table has one space between its words here.
fn chart(dyes: [Text]) -> List<Text> {
  var lines: List<Text> = ["A bare square {dyes.map(dye => "in {dye}").join(" ")}"]
  for color in [0, 1, 2, 4, 3, 5, 6, 7] {
    if (color & ~dyes.sum(dye => bit_for(dye))) != 0 { continue }
    lines.push("{label(color)} {dyes.map(dye => label(color | bit_for(dye))).join(" ")}")
  }

  lines
}

// What the book says of a pattern. Its picture has the letters of each row.
pub data Puzzle {
  title: Text,
  advice: Text,
  picture: List<Text>,
  stamps: List<Text>,
  dyes: List<Text>,
  par: Int,
}

// There's one more cloth than there are steps, as every cloth so far is kept.
data Work {
  puzzle: Puzzle,
  cloths: List<List<Cell>>,
  steps: List<Text> = [],
  waiting: List<Text> = [],  // in the order in which they were first taken
}

fn Work.new(take puzzle: Puzzle) -> Work {
  var cells = List<Cell>()
  for row, line in puzzle.picture {
    for column, symbol in line.bytes {
      cells.push(Cell { column, row, target: letters.bytes.find(symbol) else panic("no color") })
    }
  }

  Work { puzzle, cloths: [cells] }
}

fn Work.cells(self) -> [Cell] { @cloths[@steps.size] }

fn Work.progress(self) -> List<Text> {
  board(@cells()) + [""] + verdict(@cells(), @steps.size, @puzzle.par, @puzzle.dyes)
}

const already_finished = "This cloth is finished. Type next, or restart to try it again."

data Finish { page: Int, steps: List<Text> }

// Every finish is kept, apart from the work.
pub type Game { book: List<Work>, page: Int = 0, finishes: List<Finish> = [] }

pub fn Game.new(puzzles: [Puzzle]) -> Game { Game { book: puzzles.map(puzzle => Work(puzzle)) } }

fn Game.work(self) -> edit Work { @book[@page] }

pub fn Game.puzzle(self) -> read Puzzle { @book[@page].puzzle }

fn Game.best(self, page: Int) -> Int? {
  @finishes.filter(finish => finish.page == page).map(finish => finish.steps.size).min()
}

// Says whether a hint would need a search, which the model doesn't have.
pub fn Game.is_in_play(self) -> Bool {
  not is_finished(@work().cells()) and not @work().cells().any(is_ruined)
}

// Takes a line that's well formed, though it may name a tool or a square that isn't there.
pub fn Game.answer(edit self, line: Str) -> List<Text> {
  match line.words().list() {
    ["look"] => @look()
    ["chart"] => chart(@puzzle().dyes)
    ["patterns"] => @contents()
    ["steps"] => if @work().steps.is_empty() { ["No steps yet."] } else { listed(@work().steps) }
    ["best"] => @best_finish()
    ["hint"] => [@hint()]
    ["play", number] => @turn_to((number.to_int() else panic("no number")) - 1)
    ["next"] => if @next_page() is some(page) { @turn_to(page) } else { [@closing_line()] }
    ["restart"] => {
      @book[@page] = Work { ..Work(@puzzle()), waiting: @work().steps + @work().waiting }
      @report("Here's a fresh cloth.")
    }
    ["undo"] => @undo(1)
    ["undo", number] => @undo(number.to_int() else panic("no number"))
    ["redo"] => @redo(1)
    ["redo", number] => @redo(number.to_int() else panic("no number"))
    else => @take_step(line)
  }
}

fn listed(steps: [Text]) -> List<Text> {
  List.filled_by(steps.size, at => "Step {at + 1}: {steps[at]}")
}

// Finds the earliest of the page's shortest finishes.
fn Game.best_steps(self, page: Int) -> List<Text> {
  for finish in @finishes {
    if finish.page == page and @best(page) == finish.steps.size { return finish.steps }
  }

  []
}

fn Game.best_finish(self) -> List<Text> {
  count = @best(@page) else return ["You haven't finished this pattern yet."]
  ["Your best is {count} steps (par {@puzzle().par}):"] + listed(@best_steps(@page))
}

fn Game.undo(edit self, count: Int) -> List<Text> {
  taken = @work().steps.size
  if count == 0 { return ["Name a number of steps, as in: undo 2"] }
  if taken == 0 { return ["There's no step to take back."] }
  if count > taken {
    return ["You've only taken {taken} step{if taken > 1 { "s" } else { "" }}."]
  }

  last = copy @work().steps[taken - 1]
  for _ in 0..count {
    step = @work().steps.pop() else panic("no step")
    @work().waiting.insert(0, step)
    _ = @work().cloths.pop()
  }

  @report(if count == 1 { "Took back: {last}" } else { "Took back {count} steps." })
}

// Types the steps again, and then restores the rest, which that forgot.
fn Game.redo(edit self, count: Int) -> List<Text> {
  waiting = copy @work().waiting
  if count == 0 { return ["Name a number of steps, as in: redo 2"] }
  if waiting.is_empty() { return ["There's no step to put back."] }
  if count > waiting.size {
    return ["You can only put back {waiting.size} step{if waiting.size > 1 { "s" } else { "" }}."]
  }

  for step in waiting[..count] { _ = @take_step(step) }
  @work().waiting = copy waiting[count..]
  @report(if count == 1 { "Put back: {waiting[0]}" } else { "Put back {count} steps." })
}

fn Game.take_step(edit self, line: Str) -> List<Text> {
  if is_finished(@work().cells()) { return [already_finished] }
  puzzle = @puzzle()
  var cells = copy @work().cells()
  match line.words().list() {
    ["stamp", name, square] => {
      if not puzzle.stamps.has(name) {
        return ["This pattern has no {name} stamp. Stamps: {puzzle.stamps.join(", ")}."]
      }

      middle = cells.first_where(cell => square_name(cell.column, cell.row) == square)
        else return ["{square} isn't on the cloth, and a stamp's middle has to be."]

      stamp(edit cells, name, middle.column, middle.row)
    }
    ["dip", name] if puzzle.dyes.has(name) => dip(edit cells, name)
    ["dip", name] => return ["This pattern has no {name} dye. Dyes: {puzzle.dyes.join(", ")}."]
    ["boil"] => boil(edit cells)
    else => panic("the model doesn't know {line}")
  }

  @work().cloths.push(cells)
  @work().steps.push(line)
  @work().waiting = []
  if is_finished(@work().cells()) { @finishes.push(Finish { page: @page, steps: @work().steps }) }

  @report("Step {@work().steps.size}: {line}")
}

fn Game.report(self, headline: Str) -> List<Text> {
  lines = ["{headline}", ""] + @work().progress()
  if not is_finished(@work().cells()) { return lines }
  page = @next_page() else return lines + [@closing_line()]
  lines + ["Type next for {@book[page].puzzle.title}."]
}

fn Game.look(self) -> List<Text> {
  heading = "Pattern {@page + 1} of {@book.size}: {@puzzle().title}"
  [heading, @puzzle().advice, ""] + chart(@puzzle().dyes) + [""] + @work().progress()
}

fn Game.turn_to(edit self, page: Int) -> List<Text> {
  @page = page
  @look()
}

fn Game.next_page(self) -> Int? {
  var unfinished = List<Int>()
  for page in 0..@book.size {
    if @best(page) is none { unfinished.push(page) }
  }

  unfinished.first_where(page => page > @page) else unfinished.first()
}

fn Game.closing_line(self) -> Text {
  var at_par = 0
  for page, work in @book {
    if @best(page) == work.puzzle.par { at_par += 1 }
  }

  "You've made all {@book.size} patterns, {at_par} of them at par. Well done!"
}

fn Game.contents(self) -> List<Text> {
  var lines = List<Text>()
  for page, work in @book {
    var line =
      "{if page == @page { "> " } else { "" }}{page + 1} {work.puzzle.title} par {work.puzzle.par}"
    if @best(page) is some(best) {
      line.add(" finished in {best}")
      if not work.steps.is_empty() and not is_finished(work.cells()) { line.add(", begun again") }
    } else if not work.steps.is_empty() {
      line.add(" begun")
    }

    lines.push(line)
  }

  lines
}

fn Game.hint(self) -> Text {
  if is_finished(@work().cells()) { return already_finished }
  count = @work().cloths.count(cells => cells.any(is_ruined))
  steps = if count == 1 { "step" } else { "steps" }
  "Dye doesn't come out. Undo {count} {steps} to save this cloth, or restart."
}

// The text of a save.
pub fn Game.save(self) -> Text {
  var text = "wax-before-dye 1\nopen {@page + 1}\n"
  for page, work in @book {
    if @best(page) is not none {
      text.add("best {page + 1}: {@best_steps(page).join(", ")}\n")
    }

    if work.steps.size > 0 { text.add("cloth {page + 1}: {work.steps.join(", ")}\n") }
    if work.waiting.size > 0 { text.add("redo {page + 1}: {work.waiting.join(", ")}\n") }
  }

  text
}
