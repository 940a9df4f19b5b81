// Compares whole games, most of them drawn at random, with the model. session.tests has examples.
import sim
import ./book
import ./dyes { Dye }
import ./helpers { play }
import ./model
import ./pair { Move, Pair }
import ./stamps { Stamp }

test "every cloth that's printed matches a plain model" (moves: List<Move>) {
  var pair = Pair()
  pair.play("play {1 + Sim.below(book.pages.size)}")
  for move in moves { pair.play(move.line(pair.game.puzzle())) }
  if not pair.game.is_in_play() { pair.play("hint") }
}

test "undo with a number leaves what that many single undos would" (moves: List<Move>) {
  var pair = Pair()
  pair.play("play {1 + Sim.below(book.pages.size)}")
  pair.follow_recipe(Sim.below(3))
  for move in moves { pair.play(move.line(pair.game.puzzle())) }

  var one_by_one = copy pair.session
  for count in 1..=pair.attempt().steps().size {
    var at_once = copy pair.session
    _ = play(edit at_once, "undo {count}")
    _ = play(edit one_by_one, "undo")
    expect at_once == one_by_one
  }
}

test "redo with a number reverses that undo, and leaves what single redos would" (
  moves: List<Move>,
) {
  var pair = Pair()
  pair.play("play {1 + Sim.below(book.pages.size)}")
  pair.follow_recipe(Sim.below(3))
  for move in moves { pair.play(move.line(pair.game.puzzle())) }

  var session = copy pair.session
  for count in 1..=pair.attempt().steps().size {
    _ = play(edit session, "undo {count}, redo {count}")
    expect session == pair.session
  }

  pair.play("restart")
  var one_by_one = copy pair.session
  for count in 1..=pair.attempt().waiting().size {
    var at_once = copy pair.session
    _ = play(edit at_once, "redo {count}")
    _ = play(edit one_by_one, "redo")
    expect at_once == one_by_one
  }
}

type Command = look | chart | steps | best | patterns | next | restart | undo | redo | hint

// Random steps seldom finish a cloth, so `recipe` starts again and goes to the end, or nearly.
// `slow_recipe` wastes a few steps first, and always goes to the end.
type Turn =
  | move(Move)
  | command(Command)
  | play(u8)
  | recipe(u8)
  | slow_recipe(u8)
  | any_stamp(Stamp, u8, u8)
  | any_dye(Dye)
  | stop_and_resume

test "a whole game matches the model, across patterns and with refused steps" (turns: List<Turn>) {
  var pair = Pair()
  for turn in turns {
    match turn {
      :move(move) => pair.play(move.line(pair.game.puzzle()))
      :command(:hint) if pair.game.is_in_play() => {}  // solver.tests covers these hints.
      :command(command) => pair.play(command.name)
      :play(page) => pair.play("play {1 + Int(page) % book.pages.size}")
      :recipe(steps_left) => {
        pair.play("restart")
        pair.follow_recipe(steps_left % 3)
      }
      :slow_recipe(wasted) => {
        pair.play("restart")
        for _ in 0..=wasted % 3 { pair.play("boil") }
        pair.follow_recipe(0)
      }
      :any_stamp(stamp, column, row) =>
        pair.play("stamp {stamp.name} {model.square_name(column % 8, row % 8)}")
      :any_dye(dye) => pair.play("dip {dye.name}")
      :stop_and_resume => pair.stop_and_resume()
    }
  }

  pair.stop_and_resume()
  pair.play("patterns")
}

test "the book can be finished out of order, and a finished pattern can be opened again" {
  var pair = Pair()
  for page in [12, 1, 7, 8, 2, 11, 3, 10, 4, 9, 6, 5] {
    for line in ["play {page}", "next", "play {page}", "chart"] { pair.play(line) }
    if page % 5 == 0 { pair.play("boil") }
    pair.follow_recipe(0)
    pair.stop_and_resume()
    for line in ["boil", "hint", "look", "steps", "best", "patterns", "next"] { pair.play(line) }
  }

  for line in ["undo", "next", "play 1", "next", "boil", "restart", "patterns"] { pair.play(line) }
}
