import sim
import ./model

// Plays the lines, which have commas between them, and returns the answer to the last.
fn Session.play(edit self, lines: Str) -> Text {
  var last = ""
  for line in lines.split(',') { last = @answer(line) else panic("the game ended") }
  last
}

fn last_answer(lines: Str) -> Text {
  var session = Session()
  session.play(lines)
}

test "a step prints the cloth, and says why squares are ruined" {
  expect last_answer("stamp cross c2, dip blue").lines() == [
    "Step 2: dip blue",
    "",
    "   Target              Your cloth       cross",
    "   a  b  c  d  e       a  b  c  d  e",
    "1  B  B  B  B  B    1  B  B [.] B  B      #",
    "2  B  B  .  B  B    2  B [.][.][.] B    # @ #",
    "3  B  .  .  .  B    3  B  B![.] B! B      #",
    "4  B  B  .  B  B    4  B  B  B! B  B",
    "5  B  B  B  B  B    5  B  B  B  B  B",
    "",
    "Steps: 2 (par 3). Dyes: blue.",
    "Ruined, as blue can't become white: b3 d3 c4",
    "Type undo to go back a step, or restart.",
  ]
}

test "each kind of mistake has a line, which counts the squares that it doesn't name" {
  expect last_answer("play 12, red, blue, yellow").lines().last_items(5) == [
    "Steps: 3 (par 14). Dyes: yellow, red, blue.",
    "Ruined, as black can't become purple: a1 c1 e1 g1 b2 f2 a3 b3 and 14 more",
    "Ruined, as black can't become white: c3 e3 c5 e5",
    "Ruined, as black can't become green: d3 c4 d4 e4 d5",
    "Type undo to go back a step, or restart.",
  ]
}

test "the last boil finishes the cloth, and the steps are set against par" {
  expect last_answer("cross c3, blue").ends_with("Boil off the wax to finish.\n")
  expect last_answer("cross c3, blue, boil")
    .contains("Finished in 3 steps. It can't be done in fewer!")
  expect last_answer("boil, cross c3, blue, boil")
    .contains("Finished in 4 steps. It can be done in 3.")
  expect last_answer("cross c3, blue, boil, blue").starts_with("This cloth is finished.")
}

test "capitals and spare spaces make no difference" {
  expect last_answer("  STAMP\tCross  C3 ") == last_answer("cross c3")
}

test "undo takes back a step, and restart takes back all of them" {
  expect last_answer("undo") == "There's no step to take back.\n"
  expect last_answer("cross c3, blue, undo").starts_with("Took back: dip blue\n")
  expect last_answer("cross c3, blue, undo, look") == last_answer("cross c3, look")
  expect last_answer("cross c3, blue, boil, restart, look") == last_answer("look")
}

test "a line that's refused says why" {
  expect last_answer("red") == "This pattern has no red dye. Dyes: blue.\n"
  expect last_answer("gem c3") == "This pattern has no gem stamp. Stamps: cross.\n"
  expect last_answer("cross f1") == "f1 isn't on the cloth, and a stamp's middle has to be.\n"
  expect last_answer("rinse") == "I don't know that command. Type help for the list.\n"
}

test "only a step changes the cloth" {
  line =
    each("", "help", "hint", "chart", "look", "red", "gem c3", "cross f1", "boil c3", "undo twice")
  expect last_answer("cross c2, {line}, look") == last_answer("cross c2, look")
}

test "any line gets whole lines back" (lines: List<Text>) {
  var session = Session()
  for line in lines {
    if session.answer(line) is some(text) { expect text.is_empty() or text.ends_with("\n") }
  }
}

test "each pattern keeps its work while another is open" {
  expect last_answer("play 4").starts_with("Pattern 4 of 12: Two Rings\n")
  expect last_answer("cross c2, play 4, ring a1, restart, play 1") == last_answer("cross c2, look")
}

test "play takes the number of a pattern" {
  number = each("", "0", "13", "-1", "two", "2 3", "99999999999999999999")
  expect last_answer("play {number}") == "Name a pattern from 1 to 12, as in: play 2\n"
}

test "next skips what's finished, and goes round to the front" {
  expect last_answer("cross c3, blue, boil").ends_with("Type next for Marigold.\n")
  expect last_answer("play 12, next").starts_with("Pattern 1 of 12")
  expect last_answer("cross c3, blue, boil, play 12, next").starts_with("Pattern 2 of 12")
}

test "the list of patterns says how far each is" {
  expect last_answer("cross c3, blue, boil, next, bud c3, patterns").lines()[..3] == [
    "  1  Jasmine       par 3   finished in 3",
    "> 2  Marigold      par 5   begun",
    "  3  Amethyst      par 8",
  ]
}

test "the whole book can be played through, within 80 columns" {
  var session = Session()
  var printed = session.greeting() + session.play("help") + session.play("boil")
  for page in book.pages {
    for step in page.pattern.recipe { printed += session.play(notation.step_text(step)) }
    printed += session.play("next")
  }

  expect printed.count("Finished in") == 12 and not printed.contains("Ruined")
  expect printed.ends_with("You've made all 12 patterns, 11 of them at par. Well done!\n".repeat(2))
  expect printed.lines().all(line => line.size <= 80)
}

test "a hint starts from the cloth as it is" {
  expect last_answer("hint") == "It can be finished in 3 more steps. Try: stamp cross c3\n"
  expect last_answer("cross c2, hint") == "It can be finished in 4 more steps. Try: boil\n"
  expect last_answer("cross c3, blue, hint") == "It can be finished in 1 more step. Try: boil\n"
  expect last_answer("cross c3, blue, boil, hint") == already_finished
}

test "a hint for a ruined cloth says how far to go back" {
  expect last_answer("cross c2, blue, hint").contains("Undo 1 step to")
  expect last_answer("cross c2, blue, boil, blue, hint").contains("Undo 3 steps to")
}

test "typing each hint makes every pattern at par" {
  page = each(0..book.pages.size)
  var session = Session(), last = session.play("play {page + 1}")
  for _ in 0..book.pages[page].pattern.par() {
    (_, step) = session.play("hint").cut_text("Try: ")
    last = session.play(step else panic("there was no hint"))
  }

  expect last.contains("It can't be done in fewer!")
}

// Each number chooses among the pattern's own tools or squares.
type Move = stamp(u8, u8) | dip(u8) | boil | undo

test "every cloth that's printed matches a plain model" (moves: List<Move>) {
  page = Sim.below(book.pages.size)
  tools = book.pages[page].pattern.tools
  var session = Session(), cells = model.read_target(session.play("play {page + 1}"))
  var history = List<List<model.Cell>>()
  for move in moves {
    if model.is_finished(cells) { return }
    if move is not :undo { history.push(cells) }
    line: Text = match move {
      :stamp(tool, square) => {
        name = tools.stamps[Int(tool) % tools.stamps.size].name
        middle = cells[Int(square) % cells.size]
        model.stamp(edit cells, name, middle.column, middle.row)
        "stamp {name} {model.square_name(middle)}"
      }
      :dip(tool) => {
        name = tools.dyes[Int(tool) % tools.dyes.size].name
        model.dip(edit cells, name)
        "dip {name}"
      }
      :boil => {
        model.boil(edit cells)
        "boil"
      }
      :undo => {
        cells = history.pop() else continue
        "undo"
      }
    }

    printed = session.play(line)
    model.expect_printed(cells, printed)
    par = book.pages[page].pattern.par()
    under_board = printed.split_text("\n\n").list()[2].lines()
    expect under_board.filter(each => not each.starts_with("Type next")).map(each => copy each)
      == model.verdict(cells, history.size, par, tools.dyes.map(dye => dye.name))
  }
}
