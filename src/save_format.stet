// A game as the text of a save file.
import colors { ColorSupport }
import ./attempt { Unplayable }
import ./book
import ./cloth { Step }
import ./notation
import ./session { Session }
import ./view

const header = "wax-before-dye 1"
const byte_order_mark = "\u{feff}"

pub fn encode(game: Session) -> Text {
  var text = "{header}\nopen {game.page + 1}\n"
  for page, attempt in game.attempts {
    if attempt.best is some(best) { text.add(steps_line("best", page, best)) }
    if not attempt.steps.is_empty() { text.add(steps_line("cloth", page, attempt.steps)) }
    if not attempt.waiting.is_empty() { text.add(steps_line("redo", page, attempt.steps_ahead())) }
  }

  text
}

fn steps_line(label: Str, page: Size, steps: [Step]) -> Text {
  "{label} {page + 1}: {steps.map(notation.step_text).join(", ")}\n"
}

// What a line gives. A file may give each only once.
type Subject = open | best(Size) | cloth(Size) | redo(Size)

type Problem =
  | wrong_header
  | unknown_form
  | no_such_pattern
  | no_steps
  | repeated
  | unreadable_step(Size)
  | unplayable(Size, Unplayable)  // on this page

pub type BadLine { pub readonly number: Size, problem: Problem }

// Fails with the first BadLine. A blank text is a new game.
pub fn decode(text: Str, palette: ColorSupport = :plain) -> Session {
  lower = text.trim_prefix(byte_order_mark).lower_ascii()
  lines = lower.lines()
  top = lines.find_where(line => not line.is_blank()) else return Session(palette)
  if lines[top].words().list() != header.words().list() {
    fail BadLine { number: top + 1, problem: :wrong_header }
  }

  // A redo line goes on from its cloth, which may be further down, so those lines are read last.
  // One of them could still be the first bad line, so reading carries on past any other.
  var game = Session(palette), given = List<Subject>(), first_bad: BadLine? = none
  for is_redo_pass in [false, true] {
    for at in top + 1..lines.size {
      line = lines[at]
      if line.is_blank() or line.trim_start().starts_with("redo") != is_redo_pass { continue }
      read_line(edit game, edit given, line) catch problem {
        if first_bad is not some(bad) or at + 1 < bad.number {
          first_bad = BadLine { number: at + 1, problem }
        }
      }
    }
  }

  if first_bad is some(bad) { fail bad }
  game
}

fn read_line(edit game: Session, edit given: List<Subject>, line: Str) {
  (label, after_colon) = line.cut(':')
  match (label.words().list(), after_colon) {
    (["open", number], none) => {
      mark_given(edit given, :open)
      game.restore_page(read_page(number))
    }
    (["best", number], some(steps)) => {
      page = read_page(number)
      mark_given(edit given, :best(page))
      game.restore_best(page, read_steps(steps)) catch Unplayable(why) {
        fail Problem.unplayable(page, why)
      }
    }
    (["cloth", number], some(steps)) => {
      page = read_page(number)
      mark_given(edit given, :cloth(page))
      game.restore_cloth(page, read_steps(steps)) catch Unplayable(why) {
        fail Problem.unplayable(page, why)
      }
    }
    (["redo", number], some(steps)) => {
      page = read_page(number)
      mark_given(edit given, :redo(page))
      game.restore_waiting(page, read_steps(steps)) catch Unplayable(why) {
        // If the cloth's own line is bad, there's no telling where the finish would come.
        is_cloth_bad = given.has(:cloth(page)) and game.attempts[page].steps.is_empty()
        if is_cloth_bad and why is :after_the_finish(_) { return }
        fail Problem.unplayable(page, why)
      }
    }
    else => fail Problem.unknown_form
  }
}

fn mark_given(edit given: List<Subject>, subject: Subject) {
  if given.has(subject) { fail Problem.repeated }
  given.push(subject)
}

fn read_page(word: Str) -> Size {
  session.page_numbered(word) else fail Problem.no_such_pattern
}

fn read_steps(text: Str) -> List<Step> {
  if text.is_blank() { fail Problem.no_steps }

  var steps = List<Step>()
  for typed in text.split(',') {
    step = notation.parse_step(typed.words().list()) catch _ {
      fail Problem.unreadable_step(steps.size + 1)
    }

    steps.push(step)
  }

  steps
}

// Says what's wrong, without quoting the file, which could hold anything.
pub fn BadLine.reason(self) -> Text {
  match @problem {
    :wrong_header => "A save has to begin with: {header}"
    :unknown_form =>
      "Expected \"open N\", \"best N: STEPS\", \"cloth N: STEPS\" or \"redo N: STEPS\"."
    :no_such_pattern => "The book only has patterns 1 to {book.pages.size}."
    :no_steps => "There are no steps after the colon."
    :repeated => "This was already given further up."
    :unreadable_step(number) => "Step {number} can't be read as a stamp, a dip or a boil."
    :unplayable(page, :refused(number, refusal)) =>
      "Step {number} isn't allowed. {view.refusal(refusal, book.pages[page].pattern.tools).trim()}"
    :unplayable(_, :after_the_finish(number)) => "Step {number} comes after the cloth is finished."
    :unplayable(_, :unfinished) => "These steps don't finish the pattern."
  }
}
