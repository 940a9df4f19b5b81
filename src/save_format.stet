// A game as the text of a save file.
import colors { ColorSupport }
import ./attempt { Unplayable }
import ./book
import ./cloth { Step }
import ./notation
import ./session { Session }
import ./view

const header = "wax-before-dye 1"
const byte_order_mark = "\u{feff}"

// The first word of a line of steps.
type Label = best | cloth | redo

pub fn encode(game: Session) -> Text {
  var text = "{header}\nopen {game.page + 1}\n"
  for page, attempt in game.attempts {
    if attempt.best is some(best) { text.add(steps_line(:best, page, best)) }
    if not attempt.steps().is_empty() { text.add(steps_line(:cloth, page, attempt.steps())) }
    if not attempt.waiting().is_empty() { text.add(steps_line(:redo, page, attempt.waiting())) }
  }

  text
}

fn steps_line(label: Label, page: Size, steps: [Step]) -> Text {
  "{label.name} {page + 1}: {steps.map(notation.step_text).join(", ")}\n"
}

// What a line gives. A file may give each only once.
type Subject = open | steps(Label, page: Size)

type Problem =
  | wrong_header
  | unknown_form
  | no_such_pattern
  | no_steps
  | repeated
  | unreadable_step(step_number: Size)
  | unplayable(page: Size, Unplayable)

pub type BadLine { pub readonly line_number: Size, problem: Problem }

data StepsLine { line_number: Size, label: Label, page: Size, steps: List<Step> }

// What has been read so far. The redo lines aren't part of the game until `finish`.
type Reader { game: Session, given: List<Subject> = [], redo_lines: List<StepsLine> = [] }

// A blank text is a new game. Fails with the first BadLine, except that a redo line which runs past
// the finish is only blamed if nothing else is wrong.
pub fn decode(text: Str, palette: ColorSupport = :plain) -> Session {
  lower = text.trim_prefix(byte_order_mark).lower_ascii()
  lines = lower.lines()
  top = lines.find_where(line => not line.is_blank()) else return Session(palette)
  if lines[top].words().list() != header.words().list() {
    fail BadLine { line_number: top + 1, problem: :wrong_header }
  }

  var reader = Reader { game: Session(palette) }
  for at in top + 1..lines.size {
    if lines[at].is_blank() { continue }
    line_number = at + 1
    reader.read_line(line_number, lines[at]) catch problem { fail BadLine { line_number, problem } }
  }

  reader.finish()
}

fn Reader.read_line(edit self, line_number: Size, line: Str) {
  (before_colon, after_colon) = line.cut(':')
  match (before_colon.words().list(), after_colon) {
    (["open", pattern_number], none) => {
      @mark_given(:open)
      @game.restore_page(read_page(pattern_number))
    }
    ([word, pattern_number], some(steps)) if Label.from_name(word) is some(label) => {
      page = read_page(pattern_number)
      @mark_given(:steps(label, page))
      @add(StepsLine { line_number, label, page, steps: read_steps(steps) }) catch Unplayable(why) {
        fail Problem.unplayable(page, why)
      }
    }
    else => fail Problem.unknown_form
  }
}

fn Reader.mark_given(edit self, subject: Subject) {
  if @given.has(subject) { fail Problem.repeated }
  @given.push(subject)
}

fn Reader.add(edit self, take line: StepsLine) {
  match line.label {
    :best => @game.restore_best(line.page, line.steps)
    :cloth => @game.restore_cloth(line.page, line.steps)
    :redo => {
      @game.attempts[line.page].check_allowed(line.steps)
      @redo_lines.push(line)
    }
  }
}

// Whether a redo line runs past the finish depends on its cloth, which is only certain once every
// line is good.
fn Reader.finish(take self) -> Session {
  for line in @redo_lines {
    @game.restore_waiting(line.page, line.steps) catch Unplayable(why) {
      fail BadLine { line_number: line.line_number, problem: :unplayable(line.page, why) }
    }
  }

  @game
}

fn read_page(pattern_number: Str) -> Size {
  session.page_numbered(pattern_number) else fail Problem.no_such_pattern
}

fn read_steps(text: Str) -> List<Step> {
  if text.is_blank() { fail Problem.no_steps }

  var steps = List<Step>()
  for typed in text.split(',') {
    step = notation.parse_step(typed.words().list()) catch _ {
      fail Problem.unreadable_step(steps.size + 1)
    }

    steps.push(step)
  }

  steps
}

// Says what's wrong, without quoting the file, which could hold anything.
pub fn BadLine.reason(self) -> Text {
  match @problem {
    :wrong_header => "A save has to begin with: {header}"
    :unknown_form =>
      "Expected \"open N\", \"best N: STEPS\", \"cloth N: STEPS\" or \"redo N: STEPS\"."
    :no_such_pattern => "The book only has patterns 1 to {book.pages.size}."
    :no_steps => "There are no steps after the colon."
    :repeated => "This was already given further up."
    :unreadable_step(step_number) => "Step {step_number} can't be read as a stamp, a dip or a boil."
    :unplayable(page, :refused(step_number, refusal)) => "Step {step_number} isn't allowed. "
      + view.refusal(refusal, book.pages[page].pattern.tools).trim()
    :unplayable(_, :after_the_finish(step_number)) =>
      "Step {step_number} comes after the cloth is finished."
    :unplayable(_, :unfinished) => "These steps don't finish the pattern."
  }
}
