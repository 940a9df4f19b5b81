// Examples of each command. session_drawn.tests compares random games with a model.
import ./dyes { Dye }
import ./helpers { game_after, last_answer, play }
import ./stamps { Stamp }

test "a step prints the cloth, and says why squares are ruined" {
  expect last_answer("stamp cross c2, dip blue").lines() == [
    "Step 2: dip blue",
    "",
    "   Target              Your cloth       cross",
    "   a  b  c  d  e       a  b  c  d  e",
    "1  B  B  B  B  B    1  B  B [.] B  B      #",
    "2  B  B  .  B  B    2  B [.][.][.] B    # @ #",
    "3  B  .  .  .  B    3  B  B![.] B! B      #",
    "4  B  B  .  B  B    4  B  B  B! B  B",
    "5  B  B  B  B  B    5  B  B  B  B  B",
    "",
    "Steps: 2 (par 3). Dyes: blue.",
    "Ruined, as blue can't become white: b3 d3 c4",
    "Type undo to go back a step, or restart.",
  ]
}

test "each kind of mistake has a line, which counts the squares that it doesn't name" {
  expect last_answer("play 12, red, blue, yellow").lines().last_items(5) == [
    "Steps: 3 (par 14). Dyes: yellow, red, blue.",
    "Ruined, as black can't become purple: a1 c1 e1 g1 b2 f2 a3 b3 and 14 more",
    "Ruined, as black can't become white: c3 e3 c5 e5",
    "Ruined, as black can't become green: d3 c4 d4 e4 d5",
    "Type undo to go back a step, or restart.",
  ]
}

test "the last boil finishes the cloth, and the steps are set against par" {
  expect last_answer("cross c3, blue").ends_with("Boil off the wax to finish.\n")
  expect last_answer("cross c3, blue, boil")
    .contains("Finished in 3 steps. It can't be done in fewer!")
  expect last_answer("boil, cross c3, blue, boil")
    .contains("Finished in 4 steps. It can be done in 3.")
  expect last_answer("cross c3, blue, boil, blue").starts_with("This cloth is finished.")
}

test "the game opens on the first pattern" {
  expect Session().greeting() == "{view.welcome}\n{last_answer("play 1")}"
}

test "help names every command" {
  words = last_answer(each("help", "?")).replace(",", " ").words().map(word => "{word}")
  commands =
    "stamp dip boil undo redo restart hint look chart steps best patterns next play help quit"
  for command in commands.words() { expect words.has(command) }
  expect last_answer("help").contains("undo 3") and last_answer("help").contains("redo 3")
  expect last_answer("help").contains("--save FILE")
}

test "quit and exit end the game" {
  var session = Session()
  expect session.answer(each("quit", "exit", " QUIT ")) is none
}

test "capitals and spare spaces make no difference" {
  expect last_answer("  STAMP\tCross  C3 ") == last_answer("cross c3")
}

test "undo takes back a step, and restart takes back all of them" {
  expect last_answer("undo") == "There's no step to take back.\n"
  expect last_answer("cross c3, blue, undo").starts_with("Took back: dip blue\n")
  expect last_answer("cross c3, blue, undo, look") == last_answer("cross c3, look")
  expect last_answer("cross c3, blue, boil, restart, look") == last_answer("look")
}

test "undo takes the number that a hint gives, and prints the board once" {
  expect last_answer("cross c2, blue, boil, boil, undo 3")
    == last_answer("cross c2").replace("Step 1: stamp cross c2", "Took back 3 steps.")
  expect last_answer("cross c2, blue, boil, boil, undo 3, undo 1")
    .starts_with("Took back: stamp cross c2\n")
  expect last_answer("boil, cross c3,   UNDO  2 ").starts_with("Took back 2 steps.\n")
  expect last_answer("cross c3, blue, boil, undo 2, look") == last_answer("cross c3, look")
}

test "undo 1 is the same as undo" {
  before = each("look", "cross c2", "cross c3, blue, boil")
  one = each("1", "01", "0".repeat(30) + "1")
  expect last_answer("{before}, undo {one}") == last_answer("{before}, undo")
}

test "undo only takes one word of digits, worth 1 or more" {
  var session = game_after(each("look", "boil, cross c3", "cross c3, blue, boil"))
  before = copy session
  number = each("0", "00", "-1", "+1", "all", "1 2", "1.0", "1x", "٢", "9".repeat(30) + "x")
  expect play(edit session, "undo {number}") == "Name a number of steps, as in: undo 2\n"
  expect session == before
}

test "undo takes back nothing if there aren't that many steps" {
  (lines, taken, answer) = each(
    ("look", 0, "There's no step to take back.\n"),
    ("boil", 1, "You've only taken 1 step.\n"),
    ("boil, cross c3", 2, "You've only taken 2 steps.\n"),
    ("cross c3, blue, boil", 3, "You've only taken 3 steps.\n"),
  )

  var session = game_after(lines)
  before = copy session
  number = each("{taken + 1}", "{Int.max_value()}", "18446744073709551617", "9".repeat(23))
  expect play(edit session, "undo {number}") == answer
  expect session == before
}

const none_waiting = "There's no step to put back.\n"

test "redo puts back one step, and prints the board as that step did" {
  var session = Session()
  expect play(edit session, "cross c3, blue, undo 2, redo")
    == last_answer("cross c3").replace("Step 1:", "Put back:")
  expect play(edit session, "redo {each("", "1", "01", "0".repeat(30) + "1")}")
    == last_answer("cross c3, blue").replace("Step 2:", "Put back:")
  expect play(edit session, "redo") == none_waiting
  expect play(edit session, "boil") == last_answer("cross c3, blue, boil")
}

test "what undo and restart take off adds up, and goes back in order as far as the finish" {
  steps = "play 2, bud c3, yellow, star c3, red"
  var session = Session()
  expect play(edit session, "{steps}, boil, undo 2, restart, restart, redo 6")
    == "You can only put back 5 steps.\n"
  expect play(edit session, "redo 4")
    == last_answer(steps).replace("Step 4: dip red", "Put back 4 steps.")
  expect play(edit session, "steps") == last_answer("{steps}, steps")
  expect play(edit session, "redo 2") == "You can only put back 1 step.\n"
  expect play(edit session, "redo") == last_answer("{steps}, boil").replace("Step 5:", "Put back:")
  expect play(edit session, "redo") == none_waiting
  expect play(edit session, "best") == last_answer("{steps}, boil, best")
}

test "redo only takes the numbers that undo does, whatever is waiting" {
  var session = game_after(each("look", "cross c3, blue, undo 2", "cross c3, blue, boil"))
  before = copy session
  number = each("0", "00", "-1", "+1", "all", "1 2", "1.0", "1x", "٢", "9".repeat(30) + "x")
  expect play(edit session, "redo {number}") == "Name a number of steps, as in: redo 2\n"
  expect session == before
  expect last_answer("cross c3, blue, undo 2,   REDO  2 ").starts_with("Put back 2 steps.\n")
}

test "redo puts back nothing if there aren't that many steps waiting" {
  (lines, waiting, answer) = each(
    ("look", 0, none_waiting),
    ("cross c3, blue, boil", 0, none_waiting),
    ("cross c3, blue, undo", 1, "You can only put back 1 step.\n"),
    ("cross c3, blue, undo 2", 2, "You can only put back 2 steps.\n"),
    ("{"boil, ".repeat(1000)} restart", 1000, "You can only put back 1000 steps.\n"),
  )

  var session = game_after(lines)
  before = copy session
  number = each("{waiting + 1}", "{Int.max_value()}", "18446744073709551617", "9".repeat(23))
  expect play(edit session, "redo {number}") == answer
  expect session == before
}

test "a new step forgets the waiting steps, even if it's the one that was next" {
  var session = Session()
  expect play(edit session, "cross c3, blue, boil, undo 3, cross c3, redo") == none_waiting
  expect play(edit session, "steps") == "Step 1: stamp cross c3\n"
  expect play(edit session, "undo, redo 2") == "You can only put back 1 step.\n"
  expect play(edit session, "redo").starts_with("Put back: stamp cross c3\n")
}

test "no other line forgets them" {
  var session = game_after("cross c2, blue, undo 2, dip red, cross z9, stamp, rinse, undo, restart")
  _ = play(edit session, "steps, best, hint, look, chart, patterns, help, , next, boil, play 1")
  expect play(edit session, "redo 2")
    == last_answer("cross c2, blue").replace("Step 2: dip blue", "Put back 2 steps.")
  expect play(edit session, "hint") == last_answer("cross c2, blue, hint")
}

test "each pattern has its own waiting steps" {
  var session = Session()
  expect play(edit session, "cross c3, blue, undo, play 2, redo") == none_waiting
  expect play(edit session, "bud c3, yellow, restart, play 1, patterns").lines()[..2]
    == ["> 1  Jasmine       par 3   begun", "  2  Marigold      par 5"]
  expect play(edit session, "redo 2") == "You can only put back 1 step.\n"
  expect play(edit session, "redo").starts_with("Put back: dip blue\n")
  expect play(edit session, "boil, next, redo 2")
    == last_answer("play 2, bud c3, yellow").replace("Step 2: dip yellow", "Put back 2 steps.")
}

test "a line that's refused says why" {
  expect last_answer("red") == "This pattern has no red dye. Dyes: blue.\n"
  expect last_answer("gem c3") == "This pattern has no gem stamp. Stamps: cross.\n"
  expect last_answer("cross f1") == "f1 isn't on the cloth, and a stamp's middle has to be.\n"
  expect last_answer("cross a6") == "a6 isn't on the cloth, and a stamp's middle has to be.\n"
}

test "a line that can't be read says what to type, and isn't a step" {
  unknown = "I don't know that command. Type help for the list.\n"
  bad_square = "Name one square for the stamp's middle, by letter and number, such as c3.\n"
  (line, answer) = each(
    ("boil c3", "A boil strips all the wax at once. Just type: boil\n"),
    (each("rinse", "look around", "quit now"), unknown),
    (each("cross", "cross 3c", "cross c0", "cross c3 c4"), bad_square),
  )

  expect last_answer(line) == answer
  expect last_answer("{line}, steps") == "No steps yet.\n"
}

test "a mistyped step's example has the open pattern's first dye or stamp" {
  expect last_answer("play 2, dip") == "Name one of the dyes, as in: dip yellow\n"
  expect last_answer("play 2, stamp")
    == "Name one of the stamps, and then a square, as in: stamp star c3\n"
  expect last_answer("play 7, dip green") == "Name one of the dyes, as in: dip yellow\n"
  expect last_answer("play 7, stamp leaf c3")
    == "Name one of the stamps, and then a square, as in: stamp row c3\n"
}

// Finds the steps that are written out in full, wherever they are in the text.
fn steps_named_in(text: Str) -> List<Step> {
  words = text.words().map(word => word.trim_chars(ascii_set(".,:")))
  var steps = List<Step>()
  for at, word in words {
    size = match word {
      "stamp" => 3
      "dip" => 2
      "boil" => 1
      else => continue
    }

    steps.push(notation.parse_step(words[at..].first_items(size)) catch _ { continue })
  }

  steps
}

// Types the step on a fresh cloth.
fn expect_taken(page: Size, step: Step) {
  line = notation.step_text(step)
  expect last_answer("play {page + 1}, {line}").lines()[0] == "Step 1: {line}"
}

test "outside the help, the game only names steps that the open pattern takes" {
  page = each(0..book.pages.size)
  var session = game_after("play {page + 1}")
  commands = "stamp dip boil undo redo restart hint look chart patterns rinse".words().list()
  tools = Stamp.all.map(stamp => stamp.name) + Dye.all.map(dye => dye.name)
  var named = Set<Step>()
  for first in commands + tools {
    for rest in ["", "c3", "z9", "leaf c3", "red blue", "cross", "cross 3c"] {
      named.extend(steps_named_in(play(edit session, "restart, {first} {rest}")))
    }
  }

  for step in named { expect_taken(page, step) }
}

test "the square that's suggested for a mistyped one is on the open pattern's cloth" {
  page = each(0..book.pages.size)
  stamp = book.pages[page].pattern.tools.stamps[0].name
  (_, example) = last_answer("play {page + 1}, {stamp} 3c").cut_text("such as ")
  square = (example else panic("there was no example")).trim_suffix(".\n")
  expect_taken(page, notation.parse_step([stamp, square]))
}

test "only a step changes the cloth" {
  line =
    each("", "help", "hint", "chart", "look", "red", "gem c3", "cross f1", "boil c3", "undo twice")
  expect last_answer("cross c2, {line}, look") == last_answer("cross c2, look")
}

test "any line gets whole lines back" (lines: List<Text>) {
  var session = Session()
  for line in lines {
    if session.answer(line) is some(text) { expect text.is_empty() or text.ends_with("\n") }
  }
}

test "each pattern keeps its work while another is open" {
  expect last_answer("play 4").starts_with("Pattern 4 of 12: Two Rings\n")
  expect last_answer("cross c2, play 4, ring a1, restart, play 1") == last_answer("cross c2, look")
}

test "chart shows the open pattern's dyes" {
  expect last_answer("chart") == view.chart([:blue])
  expect last_answer("play 3, chart") == view.chart([:red, :blue])
  expect last_answer("play 08, CHART") == view.chart([:yellow, :red, :blue])
}

test "play takes the number of a pattern" {
  number = each("", "0", "13", "-1", "two", "2 3", "99999999999999999999")
  expect last_answer("play {number}") == "Name a pattern from 1 to 12, as in: play 2\n"
}

test "next skips what's finished, and goes round to the front" {
  expect last_answer("cross c3, blue, boil").ends_with("Type next for Marigold.\n")
  expect last_answer("play 12, next").starts_with("Pattern 1 of 12")
  expect last_answer("cross c3, blue, boil, play 12, next").starts_with("Pattern 2 of 12")
}

test "the list of patterns says how far each is" {
  expect last_answer("cross c3, blue, boil, next, bud c3, patterns").lines()[..3] == [
    "  1  Jasmine       par 3   finished in 3",
    "> 2  Marigold      par 5   begun",
    "  3  Amethyst      par 8",
  ]
}

fn Session.first_listed(edit self) -> Text { play(edit self, "patterns").lines()[0] }

test "a finish outlasts restart, and a shorter one replaces it" {
  var session = game_after("boil, cross c3, blue, boil, restart")
  expect session.first_listed() == "> 1  Jasmine       par 3   finished in 4"
  expect play(edit session, "look") == last_answer("look")
  expect play(edit session, "hint") == last_answer("hint")

  expect play(edit session, "cross c3") == last_answer("cross c3")
  expect session.first_listed() == "> 1  Jasmine       par 3   finished in 4, begun again"
  _ = play(edit session, "blue, boil")
  expect session.first_listed() == "> 1  Jasmine       par 3   finished in 3"
}

test "a finish outlasts undo, and a longer one doesn't replace it" {
  var session = game_after("cross c3, blue, boil, undo 2")
  expect session.first_listed() == "> 1  Jasmine       par 3   finished in 3, begun again"
  expect play(edit session, "cross c3, blue, boil")
    .ends_with("Finished in 4 steps. It can be done in 3.\nType next for Marigold.\n")
  expect session.first_listed() == "> 1  Jasmine       par 3   finished in 3"
}

test "steps lists the open cloth's steps, spelled in full" {
  expect last_answer("steps") == "No steps yet.\n"
  expect last_answer("cross c2, play 2, steps") == "No steps yet.\n"
  expect last_answer("cross c2, play 2, bud c3, yellow, boil, undo, steps")
    == "Step 1: stamp bud c3\nStep 2: dip yellow\n"
}

test "best lists the open pattern's shortest finish, and on a tie the earlier" {
  var session = Session()
  expect play(edit session, "best") == "You haven't finished this pattern yet.\n"
  expect play(edit session, "cross c3, blue, blue, boil, restart, boil, cross c3, blue, boil, best")
    == """
      Your best is 4 steps (par 3):
      Step 1: stamp cross c3
      Step 2: dip blue
      Step 3: dip blue
      Step 4: boil

      """
  expect play(edit session, "steps")
    == "Step 1: boil\nStep 2: stamp cross c3\nStep 3: dip blue\nStep 4: boil\n"
  expect play(edit session, "restart, cross c3, blue, boil, undo 2, best")
    == "Your best is 3 steps (par 3):\nStep 1: stamp cross c3\nStep 2: dip blue\nStep 3: boil\n"
  expect play(edit session, "play 2, best") == "You haven't finished this pattern yet.\n"
}

test "steps and best are free, and take no word after them" {
  var session = game_after(each("cross c2", "cross c3, blue, boil"))
  before = copy session
  _ = play(edit session, "steps, best")
  expect play(edit session, each("steps 2", "best 1"))
    == "I don't know that command. Type help for the list.\n"
  expect session == before
}

test "next passes over a pattern that was ever finished" {
  var session = game_after("play 2, bud c3, yellow, star c3, red, boil, restart")
  expect play(edit session, "play 1, cross c3, blue, boil").ends_with("Type next for Amethyst.\n")
  expect play(edit session, "undo, play 12, next").starts_with("Pattern 3 of 12")
  expect play(edit session, "patterns").lines()[..3] == [
    "  1  Jasmine       par 3   finished in 3, begun again",
    "  2  Marigold      par 5   finished in 5",
    "> 3  Amethyst      par 8",
  ]
}

test "the closing line goes by the best finishes, whatever is on the cloths" {
  var session = game_after("boil")
  for page in book.pages {
    for step in page.pattern.recipe { _ = play(edit session, notation.step_text(step)) }
    _ = play(edit session, "restart, next")
  }

  closing = "You've made all 12 patterns, 11 of them at par. Well done!\n"
  expect play(edit session, "next") == closing
  expect play(edit session, "play 2, boil, bud c3, yellow, star c3, red, boil").ends_with(closing)
  expect play(edit session, "play 1, cross c3, blue, boil").ends_with(closing.replace("11", "12"))
}

test "the whole book can be played through, within 80 columns" {
  var session = Session()
  var printed = session.greeting() + play(edit session, "help") + play(edit session, "boil")
  for page in book.pages {
    for step in page.pattern.recipe { printed += play(edit session, notation.step_text(step)) }
    printed += play(edit session, "next")
  }

  expect printed.count("Finished in") == 12 and not printed.contains("Ruined")
  expect printed.ends_with("You've made all 12 patterns, 11 of them at par. Well done!\n".repeat(2))
  expect printed.lines().all(line => line.size <= 80)
}

test "a hint starts from the cloth as it is" {
  expect last_answer("hint") == "It can be finished in 3 more steps. Try: stamp cross c3\n"
  expect last_answer("cross c2, hint") == "It can be finished in 4 more steps. Try: boil\n"
  expect last_answer("cross c2, boil, cross c3, hint")
    == "It can be finished in 2 more steps. Try: dip blue\n"
  expect last_answer("cross c3, blue, hint") == "It can be finished in 1 more step. Try: boil\n"
  expect last_answer("cross c3, blue, boil, hint") == view.already_finished
}

test "a hint for a ruined cloth says how far to go back" {
  expect last_answer("cross c2, blue, hint").contains("Undo 1 step to")
  expect last_answer("cross c2, blue, boil, blue, hint").contains("Undo 3 steps to")
  expect last_answer("play 12, red, blue, yellow, star d4, hint").contains("Undo 4 steps to")
}

test "a hint's count has no comma, so undo takes it" {
  var session = Session()
  expect play(edit session, "cross c2, blue, {"boil, ".repeat(999)} hint")
    == "Dye doesn't come out. Undo 1000 steps to save this cloth, or restart.\n"
  expect play(edit session, "undo 1000, look") == last_answer("cross c2, look")
}

test "typing each hint makes every pattern at par" {
  page = each(0..book.pages.size)
  var session = Session(), last = play(edit session, "play {page + 1}")
  par = book.pages[page].pattern.par()
  for taken in 0..par {
    (count, step) = play(edit session, "hint").cut_text("Try: ")
    expect count.starts_with("It can be finished in {par - taken} more step")
    last = play(edit session, step else panic("there was no hint"))
  }

  expect last.contains("It can't be done in fewer!")
}
