// Helpers that the tests share. Where one takes several lines or steps, commas go between them.
import ./attempt { Attempt }
import ./book
import ./cloth { Step }
import ./notation
import ./session { Session }

pub fn typed_step(line: Str) -> Step { notation.parse_step(line.words().list()) }

pub fn typed_steps(lines: Str) -> List<Step> { lines.split(',').map(line => typed_step(line)) }

// Pages count from 0.
pub fn attempt_after(page: Int, lines: Str) -> Attempt {
  var attempt = Attempt(book.pages[page].pattern)
  if lines.is_empty() { return attempt }
  for step in typed_steps(lines) { attempt.take_step(step) }
  attempt
}

// Plays the lines, and returns the answer to the last.
pub fn play(edit game: Session, lines: Str) -> Text {
  var last = ""
  for line in lines.split(',') { last = game.answer(line) else panic("the game ended") }
  last
}

pub fn game_after(lines: Str) -> Session {
  var game = Session()
  _ = play(edit game, lines)
  game
}

pub fn last_answer(lines: Str) -> Text {
  var game = Session()
  play(edit game, lines)
}
