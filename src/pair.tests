// The harness that plays the game and its model side by side, and expects the same answers.
import ./attempt { Attempt }
import ./book
import ./helpers { play }
import ./model
import ./notation
import ./save_format
import ./session { Session }

pub fn puzzle_on(page: book.Page) -> model.Puzzle {
  rows = page.pattern.blank.squares.chunks_by(square => square.spot.row)
  model.Puzzle {
    title: page.title,
    advice: page.advice,
    picture: rows.map(row => row.map(square => square.target.letter).join("")),
    stamps: page.pattern.tools.stamps.map(stamp => "{stamp.name}"),
    dyes: page.pattern.tools.dyes.map(dye => "{dye.name}"),
    par: page.pattern.par(),
  }
}

// Leaves out what the model doesn't give: the stamps' drawings, and the padding in tables.
fn comparable(printed: Str) -> List<Text> {
  var lines = List<Text>(), grids_end = 0
  for line in printed.lines() {
    if line.find_bytes("Your cloth") is some(at) { grids_end = 2 * at - 9 }
    if line.is_empty() { grids_end = 0 }
    if grids_end == 0 {
      lines.push(line.words().list().join(" "))
    } else if not line.first_bytes(grids_end).is_blank() {
      lines.push(line.first_bytes(grids_end).trim_end())
    }
  }

  lines
}

// The game and its model, which are given the same lines.
pub data Pair { session: Session, game: model.Game }

pub fn Pair.new() -> Pair {
  Pair { session: Session(), game: model.Game(book.pages.map(puzzle_on)) }
}

pub fn Pair.attempt(self) -> read Attempt { @session.attempts[@session.page] }

pub fn Pair.play(edit self, line: Str) {
  expect comparable(play(edit @session, line)) == @game.answer(line)
}

pub fn Pair.follow_recipe(edit self, steps_left: Size) {
  recipe = book.pages[@session.page].pattern.recipe
  for step in recipe[..recipe.size - steps_left] { @play(notation.step_text(step)) }
}

// The game goes on from its save, and the model as if it had never stopped.
pub fn Pair.stop_and_resume(edit self) {
  saved = save_format.encode(@session)
  expect saved == @game.save()

  resumed = save_format.decode(saved)
  expect resumed == @session
  @session = resumed
}

// Each number chooses among the pattern's own tools or squares.
pub type Move = stamp(u8, u8) | dip(u8) | boil | undo | undo_several(u8) | redo | redo_several(u8)

pub fn Move.line(self, puzzle: model.Puzzle) -> Text {
  width = puzzle.picture[0].size
  match self {
    :stamp(tool, square) => {
      middle = model.square_name(Int(square) % width, Int(square) / width % puzzle.picture.size)
      "stamp {puzzle.stamps[Int(tool) % puzzle.stamps.size]} {middle}"
    }
    :dip(tool) => "dip {puzzle.dyes[Int(tool) % puzzle.dyes.size]}"
    :boil => "boil"
    :undo => "undo"
    :undo_several(count) => "undo {count % 5}"
    :redo => "redo"
    :redo_several(count) => "redo {count % 5}"
  }
}
