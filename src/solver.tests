import random
import ./book
import ./cloth { Cloth }
import ./helpers { typed_steps }
import ./pattern { Pattern, Tools }
import ./stamps { Stamp }

// Tries every step from every cloth, breadth first, with none of the solver's shortcuts.
fn fewest_steps(attempt: Attempt) -> Int? {
  tools = attempt.pattern.tools
  var moves: List<Step> = [Step.boil] + tools.dyes.map(dye => Step.dip(dye))
  for stamp in tools.stamps {
    for square in attempt.cloth.squares { moves.push(:stamp(stamp, square.spot)) }
  }

  var cloths: List<Cloth> = [attempt.cloth], seen = Set<List<Square>>(), steps = 0
  while not cloths.is_empty() {
    if cloths.any(cloth => cloth.is_finished()) { return steps }
    var next = List<Cloth>()
    for cloth in cloths {
      for move in moves {
        after = cloth.after(move)
        if not seen.has(after.squares) {
          seen.add(after.squares)
          next.push(after)
        }
      }
    }

    cloths = next
    steps += 1
  }

  none
}

// Most of these steps are presses, since a bath with no wax makes a dull pattern.
fn random_step(edit rng: random.Rng, tools: Tools, cloth: Cloth) -> Step {
  match rng.below(6) {
    0 => :boil
    1 | 2 => :dip(tools.dyes[rng.below(tools.dyes.size)])
    else => :stamp(
      tools.stamps[rng.below(tools.stamps.size)],
      cloth.squares[rng.below(cloth.squares.size)].spot,
    )
  }
}

// A pattern of three squares by two, which is small enough to search in full.
fn random_pattern(edit rng: random.Rng) -> Pattern {
  tools = Tools { stamps: rng.sample(Stamp.all, 2), dyes: rng.sample(Dye.all, 2 + rng.below(2)) }
  white = Cloth(List.filled(2, List.filled(3, Color.white)))
  var recipe = List<Step>()
  for _ in 0..12 { recipe.push(random_step(edit rng, tools, white)) }
  recipe.push(:boil)
  target = white.after_all(recipe).squares.chunks(3).map(row => row.map(square => square.color))
  Pattern(target, tools, recipe) catch e { panic("{e}") }
}

test "the solver agrees with trying everything, on small cloths" (seed: Int) {
  var rng = random.new(seed)
  var attempt = Attempt(random_pattern(edit rng))
  for _ in 0..rng.below(4) {
    attempt.take_step(random_step(edit rng, attempt.pattern.tools, attempt.cloth))
  }

  expect shortest_finish(attempt).map(steps => steps.size) == fewest_steps(attempt)
}

// Every square wants yellow, and d1 is waxed before it gets any. So the one shortest way is to wax
// a1, dip in red, wax b1, dip in blue, boil and dip in yellow. Random cloths are seldom like this.
test "a shortest way may end with a bath and not a boil" {
  dyes: List<Dye> = each([:blue, :red, :yellow], [:yellow, :red, :blue])
  recipe = typed_steps("yellow, column a1, red, boil, column b1, blue, boil")
  var attempt =
    Attempt(Pattern([[:green, :orange, :black, :black]], Tools { stamps: [:column], dyes }, recipe))
  for step in typed_steps("column b1, column c1, blue, column a1, red, boil, column d1") {
    attempt.take_step(step)
  }

  expect fewest_steps(attempt) == 6
  expect shortest_finish(attempt) == typed_steps("column a1, red, column b1, blue, boil, yellow")
}

test "from any start that isn't ruined, each step that it gives leaves one fewer to go" (
  seed: Int,
) {
  var rng = random.new(seed)
  var attempt = Attempt(book.pages[rng.below(book.pages.size)].pattern)
  for step in attempt.pattern.recipe.first_items(rng.below(10)).map(step => step) {
    attempt.take_step(step)
  }

  for _ in 0..rng.below(6) {
    attempt.take_step(random_step(edit rng, attempt.pattern.tools, attempt.cloth))
    if not attempt.ruined_squares().is_empty() { _ = attempt.undo(1) }
  }

  var plan = shortest_finish(attempt) else panic("nothing is ruined")
  while plan.first() is some(step) {
    attempt.take_step(step)
    rest = shortest_finish(attempt) else panic("a hint ruined the cloth")
    expect rest.size == plan.size - 1
    plan = rest
  }

  expect attempt.cloth.is_finished()
}
