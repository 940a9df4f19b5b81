// Compares the reading of randomly drawn saves with the model. save_format.tests has examples.
import sim
import ./book
import ./dyes { Dye }
import ./helpers { play }
import ./model
import ./notation
import ./pair { Move, Pair, puzzle_on }
import ./save_format
import ./stamps { Stamp }

// Steps for a line of a save. Random ones seldom finish, so most are built around the recipe.
type SavedSteps =
  | moves(List<Move>)
  | recipe(boils: u8)
  | short_recipe
  | recipe_and(Move)
  | any_stamp(Stamp, u8)
  | any_dye(Dye)

fn SavedSteps.typed(self, page: book.Page) -> List<Text> {
  recipe = page.pattern.recipe.map(notation.step_text)
  match self {
    :moves(moves) => moves.map(move => move.line(puzzle_on(page)))
    :recipe(boils) => List.filled_by(boils % 2, _ => "boil") + recipe
    :short_recipe => recipe[..recipe.size - 1]
    :recipe_and(move) => recipe + [move.line(puzzle_on(page))]
    :any_stamp(stamp, column) => ["stamp {stamp.name} {model.square_name(column % 8, 0)}"]
    :any_dye(dye) => ["dip {dye.name}"]
  }
}

// Types the steps into the model, on a fresh cloth, and says whether a save may hold them.
fn could_be_saved(page: Int, steps: [Text], is_best: Bool) -> Bool {
  var game = model.Game([puzzle_on(book.pages[page])]), last = List<Text>()
  for step in steps {
    last = game.answer(step)
    if not last[0].starts_with("Step ") { return false }
  }

  not steps.is_empty() and (not is_best or last.any(line => line.starts_with("Finished in")))
}

type Label = best | cloth | redo
type Page = Int where 0 <= it < 4
data SavedLine { label: Label, page: Page, steps: SavedSteps, is_mistyped: Bool }

fn SavedLine.typed(self) -> List<Text> { @steps.typed(book.pages[@page]) }

fn SavedLine.text(self) -> Text {
  "{@label.name} {@page + 1}{if @is_mistyped { "" } else { ":" }} {@typed().join(", ")}\n"
}

// Says whether the line is wrong whatever the cloths are.
fn SavedLine.is_wrong(self, above: [SavedLine]) -> Bool {
  if @is_mistyped or above.any(line => line.label == @label and line.page == @page) { return true }

  if @label is not :redo { return not could_be_saved(@page, @typed(), @label is :best) }

  @typed().is_empty() or @typed().any(step => not could_be_saved(@page, [step], false))
}

fn file_of(lines: [SavedLine]) -> Text {
  "wax-before-dye 1\n{lines.map(line => line.text()).join("")}"
}

// The steps of the page's line with this label, if it has one.
fn steps_given(lines: [SavedLine], label: Label, page: Int) -> List<Text> {
  lines.filter(line => line.label == label and line.page == page).flat_map(line => line.typed())
}

// Returns none if the file is accepted.
fn blamed_line(text: Str) -> Size? {
  _ = save_format.decode(text) catch bad { return bad.line_number }
  none
}

type BestOrClothLine = SavedLine where it.label is not :redo and not it.is_mistyped

test "a file is read as if it were played, or refused at its first line that couldn't be" (
  drawn: List<BestOrClothLine>,
) {
  // A bad line is taken out again once it has been refused, so that the file can grow.
  var lines = List<SavedLine>()
  for line in drawn {
    if line.is_wrong(lines) {
      expect blamed_line(file_of(lines) + line.text() + "rubbish") == lines.size + 2
    } else {
      lines.push(line)
    }
  }

  game = save_format.decode(file_of(lines))
  expect game.page == 0

  var played = Pair()
  for page, attempt in game.attempts {
    played.play("play {page + 1}")
    for label in [Label.best, :cloth] {
      played.play("restart")
      for step in steps_given(lines, label, page) { played.play(step) }
    }

    expect attempt.steps() == played.attempt().steps() and attempt.cloth == played.attempt().cloth
    expect attempt.best == played.attempt().best and attempt.waiting().is_empty()
  }
}

test "a redo line is read just when its steps could be typed next, and redo then plays them" (
  saved: SavedSteps,
  is_redo_first: Bool,
) {
  // The cloth gets some of the steps, as far as they can be played, and the rest wait.
  page = Sim.below(4)
  steps = saved.typed(book.pages[page])
  var taken = Sim.below(steps.size + 1)
  while taken > 0 and not could_be_saved(page, steps[..taken], false) { taken -= 1 }

  cloth = if taken == 0 { "" } else { "cloth {page + 1}: {steps[..taken].join(", ")}" }
  redo = "redo {page + 1}: {steps[taken..].join(", ")}"
  lines = if is_redo_first { "{redo}\n{cloth}" } else { "{cloth}\n{redo}" }
  text = "wax-before-dye 1\n{lines}\nopen {page + 1}\n"
  if taken == steps.size or not could_be_saved(page, steps, false) {
    redo_number = if is_redo_first { 2 } else { 3 }
    expect blamed_line(text) == redo_number

    is_only_too_long =
      taken < steps.size and steps[taken..].all(step => could_be_saved(page, [step], false))
    expect blamed_line(text + "rubbish") == if is_only_too_long { 5 } else { redo_number }
    return
  }

  var played = Pair(), resumed = save_format.decode(text)
  played.play("play {page + 1}")
  for step in steps { played.play(step) }
  _ = play(edit resumed, "redo {steps.size - taken}")
  expect resumed == played.session
}

fn line_to_blame(lines: [SavedLine]) -> Int? {
  for at, line in lines {
    if line.is_wrong(lines[..at]) { return at }
  }

  lines.find_where(line => {
    steps = steps_given(lines, :cloth, line.page) + line.typed()
    line.label is :redo and not could_be_saved(line.page, steps, false)
  })
}

// With only two pages, lines often bear on each other.
type CrowdedLine = SavedLine where it.page < 2

test "a refusal names the first line that's wrong in itself, or else a redo past the finish" (
  drawn: List<CrowdedLine>,
) {
  // Each line that's blamed is taken out, until the file opens.
  var lines = copy drawn
  loop {
    text = file_of(lines)
    blamed = line_to_blame(lines) else {
      _ = save_format.decode(text)
      return
    }

    expect blamed_line(text) == blamed + 2
    _ = lines.remove(blamed)
  }
}
