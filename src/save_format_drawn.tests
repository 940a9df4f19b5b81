// Compares the reading of randomly drawn saves with the model. save_format.tests has examples.
import sim
import ./book
import ./dyes { Dye }
import ./helpers { play }
import ./model
import ./notation
import ./pair { Move, Pair, puzzle_on }
import ./save_format
import ./stamps { Stamp }

// Steps for a line of a save. Random ones seldom finish, so most are built around the recipe.
type SavedSteps =
  | moves(List<Move>)
  | recipe(boils: u8)
  | short_recipe
  | recipe_and(Move)
  | any_stamp(Stamp, u8)
  | any_dye(Dye)

data SavedLine { is_best: Bool, page: u8, steps: SavedSteps }

fn SavedSteps.typed(self, page: book.Page) -> List<Text> {
  recipe = page.pattern.recipe.map(notation.step_text)
  match self {
    :moves(moves) => moves.map(move => move.line(puzzle_on(page)))
    :recipe(boils) => List.filled_by(boils % 2, _ => "boil") + recipe
    :short_recipe => recipe[..recipe.size - 1]
    :recipe_and(move) => recipe + [move.line(puzzle_on(page))]
    :any_stamp(stamp, column) => ["stamp {stamp.name} {model.square_name(column % 8, 0)}"]
    :any_dye(dye) => ["dip {dye.name}"]
  }
}

// Types the steps into the model, on a fresh cloth, and says whether a save may hold them.
fn could_be_saved(page: Int, steps: [Text], is_best: Bool) -> Bool {
  var game = model.Game([puzzle_on(book.pages[page])]), last = List<Text>()
  for step in steps {
    last = game.answer(step)
    if not last[0].starts_with("Step ") { return false }
  }

  not steps.is_empty() and (not is_best or last.any(line => line.starts_with("Finished in")))
}

test "a file is read as if it were played, or refused at its first line that couldn't be" (
  lines: List<SavedLine>,
) {
  // A bad line is taken out again once it has been refused, so that the file can grow.
  var text = "wax-before-dye 1\n", given = Map<(Int, Bool), List<Text>>()
  for line in lines {
    page = Int(line.page) % 4
    steps = line.steps.typed(book.pages[page])
    label = if line.is_best { "best" } else { "cloth" }
    longer = "{text}{label} {page + 1}: {steps.join(", ")}\n"
    if not given.has((page, line.is_best)) and could_be_saved(page, steps, line.is_best) {
      text = longer
      given[(page, line.is_best)] = steps
    } else {
      expect save_format.decode(longer + "rubbish") fails save_format.BadLine { number, .. }
        and number == given.size + 2
    }
  }

  var played = Pair()
  for page in reverse 0..4 {
    played.play("play {page + 1}")
    for is_best in [true, false] {
      played.play("restart")
      for step in given.get((page, is_best)) else [] { played.play(step) }
    }

    // The restart left the best's steps waiting, and this file has no redo lines.
    played.session.restore_waiting(page, [])
  }

  expect save_format.decode(text) == played.session
}

test "a redo line is read just when its steps could be typed next, and redo then plays them" (
  saved: SavedSteps,
  is_redo_first: Bool,
) {
  // The cloth gets some of the steps, as far as they can be played, and the rest wait.
  page = Sim.below(4)
  steps = saved.typed(book.pages[page])
  var taken = Sim.below(steps.size + 1)
  while taken > 0 and not could_be_saved(page, steps[..taken], false) { taken -= 1 }

  cloth = if taken == 0 { "" } else { "cloth {page + 1}: {steps[..taken].join(", ")}" }
  redo = "redo {page + 1}: {steps[taken..].join(", ")}"
  lines = if is_redo_first { "{redo}\n{cloth}" } else { "{cloth}\n{redo}" }
  text = "wax-before-dye 1\n{lines}\nopen {page + 1}\n"
  if taken == steps.size or not could_be_saved(page, steps, false) {
    redo_number = if is_redo_first { 2 } else { 3 }
    expect save_format.decode(text) fails save_format.BadLine { number, .. }
      and number == redo_number

    is_only_too_long =
      taken < steps.size and steps[taken..].all(step => could_be_saved(page, [step], false))
    expect save_format.decode(text + "rubbish") fails save_format.BadLine { number: blamed, .. }
      and blamed == if is_only_too_long { 5 } else { redo_number }
    return
  }

  var played = Pair(), resumed = save_format.decode(text)
  played.play("play {page + 1}")
  for step in steps { played.play(step) }
  _ = play(edit resumed, "redo {steps.size - taken}")
  expect resumed == played.session
}

type Label = best | cloth | redo
data DrawnLine { label: Label, is_second_page: Bool, steps: SavedSteps, is_mistyped: Bool }

fn DrawnLine.page(self) -> Int {
  if @is_second_page { 1 } else { 0 }
}

fn DrawnLine.typed(self) -> List<Text> { @steps.typed(book.pages[@page()]) }

fn DrawnLine.text(self) -> Text {
  "{@label.name} {@page() + 1}{if @is_mistyped { "" } else { ":" }} {@typed().join(", ")}\n"
}

// Says whether the line is wrong whatever the cloths are.
fn DrawnLine.is_wrong(self, above: [DrawnLine]) -> Bool {
  if @is_mistyped or above.any(line => line.label == @label and line.page() == @page()) {
    return true
  }

  if @label is not :redo {
    return not could_be_saved(@page(), @typed(), @label is :best)
  }

  @typed().is_empty() or @typed().any(step => not could_be_saved(@page(), [step], false))
}

fn line_to_blame(lines: [DrawnLine]) -> Int? {
  for at, line in lines {
    if line.is_wrong(lines[..at]) { return at }
  }

  lines.find_where(line => {
    cloth = lines.filter(other => other.label is :cloth and other.page() == line.page())
    steps = cloth.flat_map(other => other.typed()) + line.typed()
    line.label is :redo and not could_be_saved(line.page(), steps, false)
  })
}

test "a refusal names the first line that's wrong in itself, or else a redo past the finish" (
  drawn: List<DrawnLine>,
) {
  // Each line that's blamed is taken out, until the file opens.
  var lines = copy drawn
  loop {
    text = "wax-before-dye 1\n{lines.map(line => line.text()).join("")}"
    blamed = line_to_blame(lines) else {
      _ = save_format.decode(text)
      return
    }

    expect save_format.decode(text) fails save_format.BadLine { number, .. }
      and number == blamed + 2
    _ = lines.remove(blamed)
  }
}
