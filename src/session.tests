import sim
import ./dyes { Dye }
import ./helpers { game_after, last_answer, play }
import ./model
import ./save_format
import ./stamps { Stamp }

test "a step prints the cloth, and says why squares are ruined" {
  expect last_answer("stamp cross c2, dip blue").lines() == [
    "Step 2: dip blue",
    "",
    "   Target              Your cloth       cross",
    "   a  b  c  d  e       a  b  c  d  e",
    "1  B  B  B  B  B    1  B  B [.] B  B      #",
    "2  B  B  .  B  B    2  B [.][.][.] B    # @ #",
    "3  B  .  .  .  B    3  B  B![.] B! B      #",
    "4  B  B  .  B  B    4  B  B  B! B  B",
    "5  B  B  B  B  B    5  B  B  B  B  B",
    "",
    "Steps: 2 (par 3). Dyes: blue.",
    "Ruined, as blue can't become white: b3 d3 c4",
    "Type undo to go back a step, or restart.",
  ]
}

test "each kind of mistake has a line, which counts the squares that it doesn't name" {
  expect last_answer("play 12, red, blue, yellow").lines().last_items(5) == [
    "Steps: 3 (par 14). Dyes: yellow, red, blue.",
    "Ruined, as black can't become purple: a1 c1 e1 g1 b2 f2 a3 b3 and 14 more",
    "Ruined, as black can't become white: c3 e3 c5 e5",
    "Ruined, as black can't become green: d3 c4 d4 e4 d5",
    "Type undo to go back a step, or restart.",
  ]
}

test "the last boil finishes the cloth, and the steps are set against par" {
  expect last_answer("cross c3, blue").ends_with("Boil off the wax to finish.\n")
  expect last_answer("cross c3, blue, boil")
    .contains("Finished in 3 steps. It can't be done in fewer!")
  expect last_answer("boil, cross c3, blue, boil")
    .contains("Finished in 4 steps. It can be done in 3.")
  expect last_answer("cross c3, blue, boil, blue").starts_with("This cloth is finished.")
}

test "the game opens on the first pattern" {
  expect Session().greeting() == "{view.welcome}\n{last_answer("play 1")}"
}

test "help names every command" {
  words = last_answer(each("help", "?")).replace(",", " ").words().map(word => "{word}")
  commands =
    "stamp dip boil undo redo restart hint look chart steps best patterns next play help quit"
  for command in commands.words() { expect words.has(command) }
  expect last_answer("help").contains("undo 3") and last_answer("help").contains("redo 3")
  expect last_answer("help").contains("--save FILE")
}

test "quit and exit end the game" {
  var session = Session()
  expect session.answer(each("quit", "exit", " QUIT ")) is none
}

test "capitals and spare spaces make no difference" {
  expect last_answer("  STAMP\tCross  C3 ") == last_answer("cross c3")
}

test "undo takes back a step, and restart takes back all of them" {
  expect last_answer("undo") == "There's no step to take back.\n"
  expect last_answer("cross c3, blue, undo").starts_with("Took back: dip blue\n")
  expect last_answer("cross c3, blue, undo, look") == last_answer("cross c3, look")
  expect last_answer("cross c3, blue, boil, restart, look") == last_answer("look")
}

test "undo takes the number that a hint gives, and prints the board once" {
  expect last_answer("cross c2, blue, boil, boil, undo 3")
    == last_answer("cross c2").replace("Step 1: stamp cross c2", "Took back 3 steps.")
  expect last_answer("cross c2, blue, boil, boil, undo 3, undo 1")
    .starts_with("Took back: stamp cross c2\n")
  expect last_answer("boil, cross c3,   UNDO  2 ").starts_with("Took back 2 steps.\n")
  expect last_answer("cross c3, blue, boil, undo 2, look") == last_answer("cross c3, look")
}

test "undo 1 is the same as undo" {
  before = each("look", "cross c2", "cross c3, blue, boil")
  one = each("1", "01", "0".repeat(30) + "1")
  expect last_answer("{before}, undo {one}") == last_answer("{before}, undo")
}

test "undo only takes one word of digits, worth 1 or more" {
  var session = game_after(each("look", "boil, cross c3", "cross c3, blue, boil"))
  before = copy session
  number = each("0", "00", "-1", "+1", "all", "1 2", "1.0", "1x", "٢", "9".repeat(30) + "x")
  expect play(edit session, "undo {number}") == "Name a number of steps, as in: undo 2\n"
  expect session == before
}

test "undo takes back nothing if there aren't that many steps" {
  (lines, taken, answer) = each(
    ("look", 0, "There's no step to take back.\n"),
    ("boil", 1, "You've only taken 1 step.\n"),
    ("boil, cross c3", 2, "You've only taken 2 steps.\n"),
    ("cross c3, blue, boil", 3, "You've only taken 3 steps.\n"),
  )

  var session = game_after(lines)
  before = copy session
  number = each("{taken + 1}", "{Int.max_value()}", "18446744073709551617", "9".repeat(23))
  expect play(edit session, "undo {number}") == answer
  expect session == before
}

const none_waiting = "There's no step to put back.\n"

test "redo puts back one step, and prints the board as that step did" {
  var session = Session()
  expect play(edit session, "cross c3, blue, undo 2, redo")
    == last_answer("cross c3").replace("Step 1:", "Put back:")
  expect play(edit session, "redo {each("", "1", "01", "0".repeat(30) + "1")}")
    == last_answer("cross c3, blue").replace("Step 2:", "Put back:")
  expect play(edit session, "redo") == none_waiting
  expect play(edit session, "boil") == last_answer("cross c3, blue, boil")
}

test "what undo and restart take off adds up, and goes back in order as far as the finish" {
  steps = "play 2, bud c3, yellow, star c3, red"
  var session = Session()
  expect play(edit session, "{steps}, boil, undo 2, restart, restart, redo 6")
    == "You can only put back 5 steps.\n"
  expect play(edit session, "redo 4")
    == last_answer(steps).replace("Step 4: dip red", "Put back 4 steps.")
  expect play(edit session, "steps") == last_answer("{steps}, steps")
  expect play(edit session, "redo 2") == "You can only put back 1 step.\n"
  expect play(edit session, "redo") == last_answer("{steps}, boil").replace("Step 5:", "Put back:")
  expect play(edit session, "redo") == none_waiting
  expect play(edit session, "best") == last_answer("{steps}, boil, best")
}

test "redo only takes the numbers that undo does, whatever is waiting" {
  var session = game_after(each("look", "cross c3, blue, undo 2", "cross c3, blue, boil"))
  before = copy session
  number = each("0", "00", "-1", "+1", "all", "1 2", "1.0", "1x", "٢", "9".repeat(30) + "x")
  expect play(edit session, "redo {number}") == "Name a number of steps, as in: redo 2\n"
  expect session == before
  expect last_answer("cross c3, blue, undo 2,   REDO  2 ").starts_with("Put back 2 steps.\n")
}

test "redo puts back nothing if there aren't that many steps waiting" {
  (lines, waiting, answer) = each(
    ("look", 0, none_waiting),
    ("cross c3, blue, boil", 0, none_waiting),
    ("cross c3, blue, undo", 1, "You can only put back 1 step.\n"),
    ("cross c3, blue, undo 2", 2, "You can only put back 2 steps.\n"),
    ("{"boil, ".repeat(1000)} restart", 1000, "You can only put back 1000 steps.\n"),
  )

  var session = game_after(lines)
  before = copy session
  number = each("{waiting + 1}", "{Int.max_value()}", "18446744073709551617", "9".repeat(23))
  expect play(edit session, "redo {number}") == answer
  expect session == before
}

test "a new step forgets the waiting steps, even if it's the one that was next" {
  var session = Session()
  expect play(edit session, "cross c3, blue, boil, undo 3, cross c3, redo") == none_waiting
  expect play(edit session, "steps") == "Step 1: stamp cross c3\n"
  expect play(edit session, "undo, redo 2") == "You can only put back 1 step.\n"
  expect play(edit session, "redo").starts_with("Put back: stamp cross c3\n")
}

test "no other line forgets them" {
  var session = game_after("cross c2, blue, undo 2, dip red, cross z9, stamp, rinse, undo, restart")
  _ = play(edit session, "steps, best, hint, look, chart, patterns, help, , next, boil, play 1")
  expect play(edit session, "redo 2")
    == last_answer("cross c2, blue").replace("Step 2: dip blue", "Put back 2 steps.")
  expect play(edit session, "hint") == last_answer("cross c2, blue, hint")
}

test "each pattern has its own waiting steps" {
  var session = Session()
  expect play(edit session, "cross c3, blue, undo, play 2, redo") == none_waiting
  expect play(edit session, "bud c3, yellow, restart, play 1, patterns").lines()[..2]
    == ["> 1  Jasmine       par 3   begun", "  2  Marigold      par 5"]
  expect play(edit session, "redo 2") == "You can only put back 1 step.\n"
  expect play(edit session, "redo").starts_with("Put back: dip blue\n")
  expect play(edit session, "boil, next, redo 2")
    == last_answer("play 2, bud c3, yellow").replace("Step 2: dip yellow", "Put back 2 steps.")
}

test "a line that's refused says why" {
  expect last_answer("red") == "This pattern has no red dye. Dyes: blue.\n"
  expect last_answer("gem c3") == "This pattern has no gem stamp. Stamps: cross.\n"
  expect last_answer("cross f1") == "f1 isn't on the cloth, and a stamp's middle has to be.\n"
  expect last_answer("cross a6") == "a6 isn't on the cloth, and a stamp's middle has to be.\n"
}

test "a line that can't be read says what to type, and isn't a step" {
  unknown = "I don't know that command. Type help for the list.\n"
  bad_square = "Name one square for the stamp's middle, by letter and number, such as c3.\n"
  (line, answer) = each(
    ("boil c3", "A boil strips all the wax at once. Just type: boil\n"),
    (each("rinse", "look around", "quit now"), unknown),
    (each("cross", "cross 3c", "cross c0", "cross c3 c4"), bad_square),
  )

  expect last_answer(line) == answer
  expect last_answer("{line}, steps") == "No steps yet.\n"
}

test "a mistyped step's example has the open pattern's first dye or stamp" {
  expect last_answer("play 2, dip") == "Name one of the dyes, as in: dip yellow\n"
  expect last_answer("play 2, stamp")
    == "Name one of the stamps, and then a square, as in: stamp star c3\n"
  expect last_answer("play 7, dip green") == "Name one of the dyes, as in: dip yellow\n"
  expect last_answer("play 7, stamp leaf c3")
    == "Name one of the stamps, and then a square, as in: stamp row c3\n"
}

// Finds the steps that are written out in full, wherever they are in the text.
fn steps_named_in(text: Str) -> List<Step> {
  words = text.words().map(word => word.trim_chars(ascii_set(".,:")))
  var steps = List<Step>()
  for at, word in words {
    size = match word {
      "stamp" => 3
      "dip" => 2
      "boil" => 1
      else => continue
    }

    steps.push(notation.parse_step(words[at..].first_items(size)) catch _ { continue })
  }

  steps
}

// Types the step on a fresh cloth.
fn expect_taken(page: Size, step: Step) {
  line = notation.step_text(step)
  expect last_answer("play {page + 1}, {line}").lines()[0] == "Step 1: {line}"
}

test "outside the help, the game only names steps that the open pattern takes" {
  page = each(0..book.pages.size)
  var session = game_after("play {page + 1}")
  commands = "stamp dip boil undo redo restart hint look chart patterns rinse".words().list()
  tools = Stamp.all.map(stamp => stamp.name) + Dye.all.map(dye => dye.name)
  var named = Set<Step>()
  for first in commands + tools {
    for rest in ["", "c3", "z9", "leaf c3", "red blue", "cross", "cross 3c"] {
      named.extend(steps_named_in(play(edit session, "restart, {first} {rest}")))
    }
  }

  for step in named { expect_taken(page, step) }
}

test "the square that's suggested for a mistyped one is on the open pattern's cloth" {
  page = each(0..book.pages.size)
  stamp = book.pages[page].pattern.tools.stamps[0].name
  (_, example) = last_answer("play {page + 1}, {stamp} 3c").cut_text("such as ")
  square = (example else panic("there was no example")).trim_suffix(".\n")
  expect_taken(page, notation.parse_step([stamp, square]))
}

test "only a step changes the cloth" {
  line =
    each("", "help", "hint", "chart", "look", "red", "gem c3", "cross f1", "boil c3", "undo twice")
  expect last_answer("cross c2, {line}, look") == last_answer("cross c2, look")
}

test "any line gets whole lines back" (lines: List<Text>) {
  var session = Session()
  for line in lines {
    if session.answer(line) is some(text) { expect text.is_empty() or text.ends_with("\n") }
  }
}

test "each pattern keeps its work while another is open" {
  expect last_answer("play 4").starts_with("Pattern 4 of 12: Two Rings\n")
  expect last_answer("cross c2, play 4, ring a1, restart, play 1") == last_answer("cross c2, look")
}

test "chart shows the open pattern's dyes" {
  expect last_answer("chart") == view.chart([:blue])
  expect last_answer("play 3, chart") == view.chart([:red, :blue])
  expect last_answer("play 08, CHART") == view.chart([:yellow, :red, :blue])
}

test "play takes the number of a pattern" {
  number = each("", "0", "13", "-1", "two", "2 3", "99999999999999999999")
  expect last_answer("play {number}") == "Name a pattern from 1 to 12, as in: play 2\n"
}

test "next skips what's finished, and goes round to the front" {
  expect last_answer("cross c3, blue, boil").ends_with("Type next for Marigold.\n")
  expect last_answer("play 12, next").starts_with("Pattern 1 of 12")
  expect last_answer("cross c3, blue, boil, play 12, next").starts_with("Pattern 2 of 12")
}

test "the list of patterns says how far each is" {
  expect last_answer("cross c3, blue, boil, next, bud c3, patterns").lines()[..3] == [
    "  1  Jasmine       par 3   finished in 3",
    "> 2  Marigold      par 5   begun",
    "  3  Amethyst      par 8",
  ]
}

fn Session.first_listed(edit self) -> Text { play(edit self, "patterns").lines()[0] }

test "a finish outlasts restart, and a shorter one replaces it" {
  var session = game_after("boil, cross c3, blue, boil, restart")
  expect session.first_listed() == "> 1  Jasmine       par 3   finished in 4"
  expect play(edit session, "look") == last_answer("look")
  expect play(edit session, "hint") == last_answer("hint")

  expect play(edit session, "cross c3") == last_answer("cross c3")
  expect session.first_listed() == "> 1  Jasmine       par 3   finished in 4, begun again"
  _ = play(edit session, "blue, boil")
  expect session.first_listed() == "> 1  Jasmine       par 3   finished in 3"
}

test "a finish outlasts undo, and a longer one doesn't replace it" {
  var session = game_after("cross c3, blue, boil, undo 2")
  expect session.first_listed() == "> 1  Jasmine       par 3   finished in 3, begun again"
  expect play(edit session, "cross c3, blue, boil")
    .ends_with("Finished in 4 steps. It can be done in 3.\nType next for Marigold.\n")
  expect session.first_listed() == "> 1  Jasmine       par 3   finished in 3"
}

test "steps lists the open cloth's steps, spelled in full" {
  expect last_answer("steps") == "No steps yet.\n"
  expect last_answer("cross c2, play 2, steps") == "No steps yet.\n"
  expect last_answer("cross c2, play 2, bud c3, yellow, boil, undo, steps")
    == "Step 1: stamp bud c3\nStep 2: dip yellow\n"
}

test "best lists the open pattern's shortest finish, and on a tie the earlier" {
  var session = Session()
  expect play(edit session, "best") == "You haven't finished this pattern yet.\n"
  expect play(edit session, "cross c3, blue, blue, boil, restart, boil, cross c3, blue, boil, best")
    == """
      Your best is 4 steps (par 3):
      Step 1: stamp cross c3
      Step 2: dip blue
      Step 3: dip blue
      Step 4: boil

      """
  expect play(edit session, "steps")
    == "Step 1: boil\nStep 2: stamp cross c3\nStep 3: dip blue\nStep 4: boil\n"
  expect play(edit session, "restart, cross c3, blue, boil, undo 2, best")
    == "Your best is 3 steps (par 3):\nStep 1: stamp cross c3\nStep 2: dip blue\nStep 3: boil\n"
  expect play(edit session, "play 2, best") == "You haven't finished this pattern yet.\n"
}

test "steps and best are free, and take no word after them" {
  var session = game_after(each("cross c2", "cross c3, blue, boil"))
  before = copy session
  _ = play(edit session, "steps, best")
  expect play(edit session, each("steps 2", "best 1"))
    == "I don't know that command. Type help for the list.\n"
  expect session == before
}

test "next passes over a pattern that was ever finished" {
  var session = game_after("play 2, bud c3, yellow, star c3, red, boil, restart")
  expect play(edit session, "play 1, cross c3, blue, boil").ends_with("Type next for Amethyst.\n")
  expect play(edit session, "undo, play 12, next").starts_with("Pattern 3 of 12")
  expect play(edit session, "patterns").lines()[..3] == [
    "  1  Jasmine       par 3   finished in 3, begun again",
    "  2  Marigold      par 5   finished in 5",
    "> 3  Amethyst      par 8",
  ]
}

test "the closing line goes by the best finishes, whatever is on the cloths" {
  var session = game_after("boil")
  for page in book.pages {
    for step in page.pattern.recipe { _ = play(edit session, notation.step_text(step)) }
    _ = play(edit session, "restart, next")
  }

  closing = "You've made all 12 patterns, 11 of them at par. Well done!\n"
  expect play(edit session, "next") == closing
  expect play(edit session, "play 2, boil, bud c3, yellow, star c3, red, boil").ends_with(closing)
  expect play(edit session, "play 1, cross c3, blue, boil").ends_with(closing.replace("11", "12"))
}

test "the whole book can be played through, within 80 columns" {
  var session = Session()
  var printed = session.greeting() + play(edit session, "help") + play(edit session, "boil")
  for page in book.pages {
    for step in page.pattern.recipe { printed += play(edit session, notation.step_text(step)) }
    printed += play(edit session, "next")
  }

  expect printed.count("Finished in") == 12 and not printed.contains("Ruined")
  expect printed.ends_with("You've made all 12 patterns, 11 of them at par. Well done!\n".repeat(2))
  expect printed.lines().all(line => line.size <= 80)
}

test "a hint starts from the cloth as it is" {
  expect last_answer("hint") == "It can be finished in 3 more steps. Try: stamp cross c3\n"
  expect last_answer("cross c2, hint") == "It can be finished in 4 more steps. Try: boil\n"
  expect last_answer("cross c2, boil, cross c3, hint")
    == "It can be finished in 2 more steps. Try: dip blue\n"
  expect last_answer("cross c3, blue, hint") == "It can be finished in 1 more step. Try: boil\n"
  expect last_answer("cross c3, blue, boil, hint") == already_finished
}

test "a hint for a ruined cloth says how far to go back" {
  expect last_answer("cross c2, blue, hint").contains("Undo 1 step to")
  expect last_answer("cross c2, blue, boil, blue, hint").contains("Undo 3 steps to")
  expect last_answer("play 12, red, blue, yellow, star d4, hint").contains("Undo 4 steps to")
}

test "a hint's count has no comma, so undo takes it" {
  var session = Session()
  expect play(edit session, "cross c2, blue, {"boil, ".repeat(999)} hint")
    == "Dye doesn't come out. Undo 1000 steps to save this cloth, or restart.\n"
  expect play(edit session, "undo 1000, look") == last_answer("cross c2, look")
}

test "typing each hint makes every pattern at par" {
  page = each(0..book.pages.size)
  var session = Session(), last = play(edit session, "play {page + 1}")
  par = book.pages[page].pattern.par()
  for taken in 0..par {
    (count, step) = play(edit session, "hint").cut_text("Try: ")
    expect count.starts_with("It can be finished in {par - taken} more step")
    last = play(edit session, step else panic("there was no hint"))
  }

  expect last.contains("It can't be done in fewer!")
}

fn puzzle_on(page: book.Page) -> model.Puzzle {
  rows = page.pattern.blank.squares.chunks_by(square => square.spot.row)
  model.Puzzle {
    title: page.title,
    advice: page.advice,
    picture: rows.map(row => row.map(square => square.target.letter).join("")),
    stamps: page.pattern.tools.stamps.map(stamp => "{stamp.name}"),
    dyes: page.pattern.tools.dyes.map(dye => "{dye.name}"),
    par: page.pattern.par(),
  }
}

// Leaves out what the model doesn't give: the stamps' drawings, and the padding in tables.
fn comparable(printed: Str) -> List<Text> {
  var lines = List<Text>(), grids_end = 0
  for line in printed.lines() {
    if line.find_bytes("Your cloth") is some(at) { grids_end = 2 * at - 9 }
    if line.is_empty() { grids_end = 0 }
    if grids_end == 0 {
      lines.push(line.words().list().join(" "))
    } else if not line.first_bytes(grids_end).is_blank() {
      lines.push(line.first_bytes(grids_end).trim_end())
    }
  }

  lines
}

// The game and its model, which are given the same lines.
data Pair { session: Session, game: model.Game }

fn Pair.new() -> Pair {
  Pair { session: Session(), game: model.Game(book.pages.map(puzzle_on)) }
}

fn Pair.play(edit self, line: Str) {
  expect comparable(play(edit @session, line)) == @game.answer(line)
}

fn Pair.follow_recipe(edit self, steps_left: Size) {
  recipe = book.pages[@session.page].pattern.recipe
  for step in recipe[..recipe.size - steps_left] { @play(notation.step_text(step)) }
}

// The game goes on from its save, and the model as if it had never stopped.
fn Pair.stop_and_resume(edit self) {
  saved = save_format.encode(@session)
  expect saved == @game.save()

  resumed = save_format.decode(saved)
  expect resumed == @session
  @session = resumed
}

// Each number chooses among the pattern's own tools or squares.
type Move = stamp(u8, u8) | dip(u8) | boil | undo | undo_several(u8) | redo | redo_several(u8)

fn Move.line(self, puzzle: model.Puzzle) -> Text {
  width = puzzle.picture[0].size
  match self {
    :stamp(tool, square) => {
      middle = model.square_name(Int(square) % width, Int(square) / width % puzzle.picture.size)
      "stamp {puzzle.stamps[Int(tool) % puzzle.stamps.size]} {middle}"
    }
    :dip(tool) => "dip {puzzle.dyes[Int(tool) % puzzle.dyes.size]}"
    :boil => "boil"
    :undo => "undo"
    :undo_several(count) => "undo {count % 5}"
    :redo => "redo"
    :redo_several(count) => "redo {count % 5}"
  }
}

test "every cloth that's printed matches a plain model" (moves: List<Move>) {
  var pair = Pair()
  pair.play("play {1 + Sim.below(book.pages.size)}")
  for move in moves { pair.play(move.line(pair.game.puzzle())) }
  if not pair.game.is_in_play() { pair.play("hint") }
}

test "undo with a number leaves what that many single undos would" (moves: List<Move>) {
  var pair = Pair()
  pair.play("play {1 + Sim.below(book.pages.size)}")
  pair.follow_recipe(Sim.below(3))
  for move in moves { pair.play(move.line(pair.game.puzzle())) }

  var one_by_one = copy pair.session
  for count in 1..=pair.session.attempt().steps().size {
    var at_once = copy pair.session
    _ = play(edit at_once, "undo {count}")
    _ = play(edit one_by_one, "undo")
    expect at_once == one_by_one
  }
}

test "redo with a number reverses that undo, and leaves what single redos would" (
  moves: List<Move>,
) {
  var pair = Pair()
  pair.play("play {1 + Sim.below(book.pages.size)}")
  pair.follow_recipe(Sim.below(3))
  for move in moves { pair.play(move.line(pair.game.puzzle())) }

  var session = copy pair.session
  for count in 1..=session.attempt().steps().size {
    _ = play(edit session, "undo {count}, redo {count}")
    expect session == pair.session
  }

  pair.play("restart")
  var one_by_one = copy pair.session
  for count in 1..=pair.session.attempt().waiting().size {
    var at_once = copy pair.session
    _ = play(edit at_once, "redo {count}")
    _ = play(edit one_by_one, "redo")
    expect at_once == one_by_one
  }
}

type Command = look | chart | steps | best | patterns | next | restart | undo | redo | hint

// Random steps seldom finish a cloth, so `recipe` starts again and goes to the end, or nearly.
// `slow_recipe` wastes a few steps first, and always goes to the end.
type Turn =
  | move(Move)
  | command(Command)
  | play(u8)
  | recipe(u8)
  | slow_recipe(u8)
  | any_stamp(Stamp, u8, u8)
  | any_dye(Dye)
  | stop_and_resume

test "a whole game matches the model, across patterns and with refused steps" (turns: List<Turn>) {
  var pair = Pair()
  for turn in turns {
    match turn {
      :move(move) => pair.play(move.line(pair.game.puzzle()))
      :command(:hint) if pair.game.is_in_play() => {}  // solver.tests covers these hints.
      :command(command) => pair.play(command.name)
      :play(page) => pair.play("play {1 + Int(page) % book.pages.size}")
      :recipe(steps_left) => {
        pair.play("restart")
        pair.follow_recipe(steps_left % 3)
      }
      :slow_recipe(wasted) => {
        pair.play("restart")
        for _ in 0..=wasted % 3 { pair.play("boil") }
        pair.follow_recipe(0)
      }
      :any_stamp(stamp, column, row) =>
        pair.play("stamp {stamp.name} {model.square_name(column % 8, row % 8)}")
      :any_dye(dye) => pair.play("dip {dye.name}")
      :stop_and_resume => pair.stop_and_resume()
    }
  }

  pair.stop_and_resume()
  pair.play("patterns")
}

test "the book can be finished out of order, and a finished pattern can be opened again" {
  var pair = Pair()
  for page in [12, 1, 7, 8, 2, 11, 3, 10, 4, 9, 6, 5] {
    for line in ["play {page}", "next", "play {page}", "chart"] { pair.play(line) }
    if page % 5 == 0 { pair.play("boil") }
    pair.follow_recipe(0)
    pair.stop_and_resume()
    for line in ["boil", "hint", "look", "steps", "best", "patterns", "next"] { pair.play(line) }
  }

  for line in ["undo", "next", "play 1", "next", "boil", "restart", "patterns"] { pair.play(line) }
}

// Steps for a line of a save. Random ones seldom finish, so most are built around the recipe.
type SavedSteps =
  | moves(List<Move>)
  | recipe(boils: u8)
  | short_recipe
  | recipe_and(Move)
  | any_stamp(Stamp, u8)
  | any_dye(Dye)

data SavedLine { is_best: Bool, page: u8, steps: SavedSteps }

fn SavedSteps.typed(self, page: book.Page) -> List<Text> {
  recipe = page.pattern.recipe.map(notation.step_text)
  match self {
    :moves(moves) => moves.map(move => move.line(puzzle_on(page)))
    :recipe(boils) => List.filled_by(boils % 2, _ => "boil") + recipe
    :short_recipe => recipe[..recipe.size - 1]
    :recipe_and(move) => recipe + [move.line(puzzle_on(page))]
    :any_stamp(stamp, column) => ["stamp {stamp.name} {model.square_name(column % 8, 0)}"]
    :any_dye(dye) => ["dip {dye.name}"]
  }
}

// Types the steps into the model, on a fresh cloth, and says whether a save may hold them.
fn could_be_saved(page: Int, steps: [Text], is_best: Bool) -> Bool {
  var game = model.Game([puzzle_on(book.pages[page])]), last = List<Text>()
  for step in steps {
    last = game.answer(step)
    if not last[0].starts_with("Step ") { return false }
  }

  not steps.is_empty() and (not is_best or last.any(line => line.starts_with("Finished in")))
}

test "a file is read as if it were played, or refused at its first line that couldn't be" (
  lines: List<SavedLine>,
) {
  // A bad line is taken out again once it has been refused, so that the file can grow.
  var text = "wax-before-dye 1\n", given = Map<(Int, Bool), List<Text>>()
  for line in lines {
    page = Int(line.page) % 4
    steps = line.steps.typed(book.pages[page])
    label = if line.is_best { "best" } else { "cloth" }
    longer = "{text}{label} {page + 1}: {steps.join(", ")}\n"
    if not given.has((page, line.is_best)) and could_be_saved(page, steps, line.is_best) {
      text = longer
      given[(page, line.is_best)] = steps
    } else {
      expect save_format.decode(longer + "rubbish") fails save_format.BadLine { number, .. }
        and number == given.size + 2
    }
  }

  var played = Pair()
  for page in reverse 0..4 {
    played.play("play {page + 1}")
    for is_best in [true, false] {
      played.play("restart")
      for step in given.get((page, is_best)) else [] { played.play(step) }
    }

    // The restart left the best's steps waiting, and this file has no redo lines.
    played.session.restore_waiting(page, [])
  }

  expect save_format.decode(text) == played.session
}

test "a redo line is read just when its steps could be typed next, and redo then plays them" (
  saved: SavedSteps,
  is_redo_first: Bool,
) {
  // The cloth gets some of the steps, as far as they can be played, and the rest wait.
  page = Sim.below(4)
  steps = saved.typed(book.pages[page])
  var taken = Sim.below(steps.size + 1)
  while taken > 0 and not could_be_saved(page, steps[..taken], false) { taken -= 1 }

  cloth = if taken == 0 { "" } else { "cloth {page + 1}: {steps[..taken].join(", ")}" }
  redo = "redo {page + 1}: {steps[taken..].join(", ")}"
  lines = if is_redo_first { "{redo}\n{cloth}" } else { "{cloth}\n{redo}" }
  text = "wax-before-dye 1\n{lines}\nopen {page + 1}\n"
  if taken == steps.size or not could_be_saved(page, steps, false) {
    redo_number = if is_redo_first { 2 } else { 3 }
    expect save_format.decode(text) fails save_format.BadLine { number, .. }
      and number == redo_number

    is_only_too_long =
      taken < steps.size and steps[taken..].all(step => could_be_saved(page, [step], false))
    expect save_format.decode(text + "rubbish") fails save_format.BadLine { number: blamed, .. }
      and blamed == if is_only_too_long { 5 } else { redo_number }
    return
  }

  var played = Pair(), resumed = save_format.decode(text)
  played.play("play {page + 1}")
  for step in steps { played.play(step) }
  _ = play(edit resumed, "redo {steps.size - taken}")
  expect resumed == played.session
}

type Label = best | cloth | redo
data DrawnLine { label: Label, is_second_page: Bool, steps: SavedSteps, is_mistyped: Bool }

fn DrawnLine.page(self) -> Int {
  if @is_second_page { 1 } else { 0 }
}

fn DrawnLine.typed(self) -> List<Text> { @steps.typed(book.pages[@page()]) }

fn DrawnLine.text(self) -> Text {
  "{@label.name} {@page() + 1}{if @is_mistyped { "" } else { ":" }} {@typed().join(", ")}\n"
}

// Says whether the line is wrong whatever the cloths are.
fn DrawnLine.is_wrong(self, above: [DrawnLine]) -> Bool {
  if @is_mistyped or above.any(line => line.label == @label and line.page() == @page()) {
    return true
  }

  if @label is not :redo {
    return not could_be_saved(@page(), @typed(), @label is :best)
  }

  @typed().is_empty() or @typed().any(step => not could_be_saved(@page(), [step], false))
}

fn line_to_blame(lines: [DrawnLine]) -> Int? {
  for at, line in lines {
    if line.is_wrong(lines[..at]) { return at }
  }

  lines.find_where(line => {
    cloth = lines.filter(other => other.label is :cloth and other.page() == line.page())
    steps = cloth.flat_map(other => other.typed()) + line.typed()
    line.label is :redo and not could_be_saved(line.page(), steps, false)
  })
}

test "a refusal names the first line that's wrong in itself, or else a redo past the finish" (
  drawn: List<DrawnLine>,
) {
  // Each line that's blamed is taken out, until the file opens.
  var lines = copy drawn
  loop {
    text = "wax-before-dye 1\n{lines.map(line => line.text()).join("")}"
    blamed = line_to_blame(lines) else {
      _ = save_format.decode(text)
      return
    }

    expect save_format.decode(text) fails save_format.BadLine { number, .. }
      and number == blamed + 2
    _ = lines.remove(blamed)
  }
}
