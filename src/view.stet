// Puts the game into words.
import colors { ColorSupport }
import unicode
import ./attempt { Attempt }
import ./board
import ./book
import ./cloth { Square, Step }
import ./dyes { Color, Dye, mix }
import ./notation { BadStep }
import ./pattern { Refusal, Tools }

pub const welcome = """
  WAX BEFORE DYE
  Make your cloth match the target. Wax keeps dye off a square, a bath colors
  every bare square, and a boil strips all the wax. Type help for the commands.

  """

pub const help = """
  Steps, each of which counts toward par:
    stamp cross c3   wax a shape, with its middle (@ or o) on that square
    dip blue         dye every bare square, as the chart says
    boil             strip all the wax
  "stamp" and "dip" may be left out. Finish with the right colors and no wax.

  These are free:
    undo, undo 3     take back one step, or that many
    restart          take back all of them
    redo, redo 3     put back one step that was taken back, or that many
    hint             suggest the next step of a shortest way to finish
    look, chart      show the cloth again, or how the dyes combine
    steps, best      list the steps on this cloth, or those of your best finish
    patterns         list the patterns, and how far you are with each
    next, play 5     go to the next unfinished pattern, or to that one
    help, quit

  On the cloth, [Y] is a waxed yellow square, and Y! is ruined: no dye here can
  bring it to its target. A dot is white, and K is black.

  To keep your game for another day, start it with --save FILE.

  """

pub const already_finished = "This cloth is finished. Type next, or restart to try it again.\n"

// The two ways to move through a cloth's steps, and the words that differ between them.
pub table Direction | verb: Str   | past_tense: Str | limit: Str {
  undo              | "take back" | "Took back"     | "You've only taken"
  redo              | "put back"  | "Put back"      | "You can only put back"
}

// The count has no commas, so that a player can type it after undo or redo.
fn counted(count: Size, noun: Str) -> Text {
  if count == 1 { "1 {noun}" } else { "{count} {noun}s" }
}

pub fn greeting(page: Size, attempt: Attempt, palette: ColorSupport) -> Text {
  "{welcome}\n{introduction(page, attempt, palette)}"
}

pub fn introduction(page: Size, attempt: Attempt, palette: ColorSupport) -> Text {
  heading = "Pattern {page + 1} of {book.pages.size}: {book.pages[page].title}"
  advice = book.pages[page].advice
  "{heading}\n{advice}\n\n{chart(attempt.pattern.tools.dyes)}\n{progress(attempt, palette)}"
}

// Shows what each of these dyes does to each color that they can make.
pub fn chart(baths: [Dye]) -> Text {
  var made: List<Color> = [:white]
  for dye in baths {
    for color in copy made { made.push_unique(mix(color, dye)) }
  }

  var rows: List<List<Text>> = [["A bare square"] + baths.map(dye => "in {dye.name}")]
  for color in Color.all.filter(color => made.has(color)) {
    rows.push([label(color)] + baths.map(dye => label(mix(color, dye))))
  }

  unicode.format_table(rows, [])
}

fn label(color: Color) -> Text { "{color.letter} {color.name}" }

pub fn step_headline(number: Size, step: Step) -> Text {
  "Step {number}: {notation.step_text(step)}"
}

pub fn retrace_headline(direction: Direction, steps: [Step]) -> Text {
  [step] = steps else return "{direction.past_tense} {counted(steps.size, "step")}."
  "{direction.past_tense}: {notation.step_text(step)}"
}

pub const restart_headline = "Here's a fresh cloth."

// The headline says what has just been done to the cloth.
pub fn report(headline: Str, attempt: Attempt, palette: ColorSupport) -> Text {
  "{headline}\n\n{progress(attempt, palette)}"
}

// The board, and under it how the work stands.
fn progress(attempt: Attempt, palette: ColorSupport) -> Text {
  "{board.draw(attempt, palette)}\n{verdict(attempt)}"
}

fn verdict(attempt: Attempt) -> Text {
  cloth = attempt.cloth
  steps = attempt.steps().size
  par = attempt.pattern.par()
  if cloth.is_finished() {
    praise = if steps <= par { "It can't be done in fewer!" } else { "It can be done in {par}." }
    return "Finished in {counted(steps, "step")}. {praise}\n"
  }

  var text = "Steps: {steps} (par {par}). Dyes: {dye_names(attempt.pattern.tools)}.\n"
  ruined = attempt.ruined_squares()
  if not ruined.is_empty() {
    text.add(ruin_report(ruined))
  } else if cloth.squares.all(square => square.color == square.target) {
    text.add("Every color is right. Boil off the wax to finish.\n")
  }

  text
}

// Has a line for each kind of mistake. The board marks every square, so a line only names a few.
fn ruin_report(ruined: [Square]) -> Text {
  var text = ""
  for (color, target), squares in ruined.group_by(square => (square.color, square.target)) {
    named = squares.first_items(8).map(square => notation.spot_name(square.spot))
    more = if squares.size > named.size { " and {squares.size - named.size} more" } else { "" }
    text.add("Ruined, as {color.name} can't become {target.name}: {named.join(" ")}{more}\n")
  }

  text + "Type undo to go back a step, or restart.\n"
}

// An example has the first of the pattern's own tools, so that the player can type it.
pub fn bad_step(mistake: BadStep, tools: Tools) -> Text {
  match mistake {
    :unknown_word => "I don't know that command. Type help for the list.\n"
    :unknown_stamp =>
      "Name one of the stamps, and then a square, as in: stamp {tools.stamps[0].name} c3\n"
    :bad_square => "Name one square for the stamp's middle, by letter and number, such as c3.\n"
    :unknown_dye => "Name one of the dyes, as in: dip {tools.dyes[0].name}\n"
    :partial_boil => "A boil strips all the wax at once. Just type: boil\n"
  }
}

pub fn refusal(reason: Refusal, tools: Tools) -> Text {
  match reason {
    :no_such_stamp(stamp) => "This pattern has no {stamp.name} stamp. Stamps: {tools.stamps.map(each => each.name).join(", ")}.\n"
    :no_such_dye(dye) => "This pattern has no {dye.name} dye. Dyes: {dye_names(tools)}.\n"
    :off_the_cloth(spot) =>
      "{notation.spot_name(spot)} isn't on the cloth, and a stamp's middle has to be.\n"
  }
}

pub fn bad_pattern_number() -> Text {
  "Name a pattern from 1 to {book.pages.size}, as in: play 2\n"
}

// Takes the steps of a shortest way to finish.
pub fn hint(steps: [Step]) -> Text {
  first = steps.first() else return already_finished
  "It can be finished in {counted(steps.size, "more step")}. Try: {notation.step_text(first)}\n"
}

pub fn undo_hint(count: Size) -> Text {
  "Dye doesn't come out. Undo {counted(count, "step")} to save this cloth, or restart.\n"
}

pub fn bad_count(direction: Direction) -> Text {
  "Name a number of steps, as in: {direction.name} 2\n"
}

pub fn too_few_steps(direction: Direction, available: Size) -> Text {
  if available == 0 { return "There's no step to {direction.verb}.\n" }
  "{direction.limit} {counted(available, "step")}.\n"
}

fn dye_names(tools: Tools) -> Text { tools.dyes.map(dye => dye.name).join(", ") }

pub fn steps_taken(attempt: Attempt) -> Text {
  if attempt.steps().is_empty() { "No steps yet.\n" } else { numbered(attempt.steps()) }
}

pub fn best_finish(attempt: Attempt) -> Text {
  best = attempt.best else return "You haven't finished this pattern yet.\n"
  "Your best is {counted(best.size, "step")} (par {attempt.pattern.par()}):\n{numbered(best)}"
}

fn numbered(steps: [Step]) -> Text {
  var lines = ""
  for at, step in steps { lines.add("Step {at + 1}: {notation.step_text(step)}\n") }
  lines
}

// Lists the book's patterns, given the attempt at each.
pub fn contents(attempts: [Attempt], open_page: Size) -> Text {
  var rows = List<List<Text>>()
  for page, attempt in attempts {
    pointer = if page == open_page { "> " } else { "" }
    title = book.pages[page].title
    rows.push(["{pointer}{page + 1}", title, "par {attempt.pattern.par()}", standing(attempt)])
  }

  unicode.format_table(rows, [:right])
}

fn standing(attempt: Attempt) -> Text {
  is_under_way = not attempt.steps().is_empty() and not attempt.cloth.is_finished()
  best = attempt.best else return if is_under_way { "begun" } else { "" }
  if is_under_way { "finished in {best.size}, begun again" } else { "finished in {best.size}" }
}

pub fn offer_next(page: Size) -> Text { "Type next for {book.pages[page].title}.\n" }

// This takes the place of that offer once every pattern has been finished.
pub fn closing_line(attempts: [Attempt]) -> Text {
  at_par =
    attempts.count(attempt => attempt.best is some(best) and best.size <= attempt.pattern.par())
  "You've made all {attempts.size} patterns, {at_par} of them at par. Well done!\n"
}
