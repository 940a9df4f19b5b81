// A game as the text of a save file.
import colors { ColorSupport }
import ./attempt { Unplayable }
import ./book
import ./cloth { Step }
import ./notation
import ./session { Session }
import ./view

const header = "wax-before-dye 1"
const byte_order_mark = "\u{feff}"

pub fn encode(game: Session) -> Text {
  var text = "{header}\nopen {game.page + 1}\n"
  for page, attempt in game.attempts {
    if attempt.best is some(best) { text.add(steps_line("best", page, best)) }
    if not attempt.steps.is_empty() { text.add(steps_line("cloth", page, attempt.steps)) }
  }

  text
}

fn steps_line(label: Str, page: Size, steps: [Step]) -> Text {
  "{label} {page + 1}: {steps.map(notation.step_text).join(", ")}\n"
}

// What a line gives. A file may give each only once.
type Subject = open | best(Size) | cloth(Size)

type Problem =
  | wrong_header
  | unknown_form
  | no_such_pattern
  | no_steps
  | repeated
  | unreadable_step(Size)
  | unplayable(Size, Unplayable)  // on this page

pub type BadLine { pub readonly number: Size, problem: Problem }

// Fails with the first BadLine. A blank text is a new game.
pub fn decode(text: Str, palette: ColorSupport = :plain) -> Session {
  var game = Session(palette), has_header = false, given = List<Subject>()
  lower = text.trim_prefix(byte_order_mark).lower_ascii()
  for at, line in lower.lines() {
    if line.is_blank() { continue }
    if has_header {
      read_line(edit game, edit given, line) catch problem {
        fail BadLine { number: at + 1, problem }
      }
    } else if line.words().list() == header.words().list() {
      has_header = true
    } else {
      fail BadLine { number: at + 1, problem: :wrong_header }
    }
  }

  game
}

fn read_line(edit game: Session, edit given: List<Subject>, line: Str) {
  (label, after_colon) = line.cut(':')
  match (label.words().list(), after_colon) {
    (["open", number], none) => {
      mark_given(edit given, :open)
      game.restore_page(read_page(number))
    }
    (["best", number], some(steps)) => {
      page = read_page(number)
      mark_given(edit given, :best(page))
      game.restore_best(page, read_steps(steps)) catch Unplayable(why) {
        fail Problem.unplayable(page, why)
      }
    }
    (["cloth", number], some(steps)) => {
      page = read_page(number)
      mark_given(edit given, :cloth(page))
      game.restore_cloth(page, read_steps(steps)) catch Unplayable(why) {
        fail Problem.unplayable(page, why)
      }
    }
    else => fail Problem.unknown_form
  }
}

fn mark_given(edit given: List<Subject>, subject: Subject) {
  if given.has(subject) { fail Problem.repeated }
  given.push(subject)
}

fn read_page(word: Str) -> Size {
  session.page_numbered(word) else fail Problem.no_such_pattern
}

fn read_steps(text: Str) -> List<Step> {
  if text.is_blank() { fail Problem.no_steps }

  var steps = List<Step>()
  for typed in text.split(',') {
    step = notation.parse_step(typed.words().list()) catch _ {
      fail Problem.unreadable_step(steps.size + 1)
    }

    steps.push(step)
  }

  steps
}

// Says what's wrong, without quoting the file, which could hold anything.
pub fn BadLine.reason(self) -> Text {
  match @problem {
    :wrong_header => "A save has to begin with: {header}"
    :unknown_form => "Expected \"open N\", \"best N: STEPS\" or \"cloth N: STEPS\"."
    :no_such_pattern => "The book only has patterns 1 to {book.pages.size}."
    :no_steps => "There are no steps after the colon."
    :repeated => "This was already given further up."
    :unreadable_step(number) => "Step {number} can't be read as a stamp, a dip or a boil."
    :unplayable(page, :refused(number, refusal)) =>
      "Step {number} isn't allowed. {view.refusal(refusal, book.pages[page].pattern.tools).trim()}"
    :unplayable(_, :after_the_finish(number)) => "Step {number} comes after the cloth is finished."
    :unplayable(_, :unfinished) => "These steps don't finish the pattern."
  }
}
