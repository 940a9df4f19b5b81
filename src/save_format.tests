// Examples of saves. save_format_drawn.tests compares random ones with a model.
import ./helpers { game_after, play }

const unknown_form = `Expected "open N", "best N: STEPS", "cloth N: STEPS" or "redo N: STEPS".`

// Reads these lines, under a good first line.
fn decode_lines(lines: [Str]) -> Session { decode("wax-before-dye 1\n{lines.join("\n")}") }

fn refusal(text: Str) -> Text {
  _ = decode(text) catch e { return "{e.line_number}: {e.reason()}" }
  "accepted"
}

test "a save has the open pattern, and then each pattern's best and cloth" {
  expect encode(Session()) == "wax-before-dye 1\nopen 1\n"

  game = game_after("play 2, bud c3, yellow, play 1, cross c3, blue, boil, restart, boil, play 2")
  saved = """
    wax-before-dye 1
    open 2
    best 1: stamp cross c3, dip blue, boil
    cloth 1: boil
    cloth 2: stamp bud c3, dip yellow

    """
  expect encode(game) == saved
  expect decode(saved) == game
}

test "waiting steps are saved after their cloth, in the order in which they were taken" {
  game = game_after("cross c3, blue, boil, undo 2, play 2, bud c3, yellow, red, undo 2, restart")
  saved = """
    wax-before-dye 1
    open 2
    best 1: stamp cross c3, dip blue, boil
    cloth 1: stamp cross c3
    redo 1: dip blue, boil
    redo 2: stamp bud c3, dip yellow, dip red

    """
  expect encode(game) == saved
  expect decode(saved) == game
}

test "waiting steps go on from their cloth, even if its line is further down" {
  // On a fresh cloth, the last of these would come after the finish.
  expect decode_lines([" REDO  1 :cross c3, blue, boil, boil", "cloth 1: cross c2"])
    == game_after("cross c2, cross c3, blue, boil, boil, undo 4")
}

test "saved waiting steps that finish the cloth count once they're put back" {
  var game = decode_lines(["cloth 1: cross c3", "redo 1: blue, boil"])
  expect game.answer("best") == "You haven't finished this pattern yet.\n"
  _ = game.answer("redo 2")
  expect game == game_after("cross c3, blue, boil")
}

// On a fresh cloth, the last of these steps comes after the finish.
const too_far = "redo 1: cross c3, blue, boil, boil"

test "a redo line is blamed for a step after the finish only if nothing else is wrong" {
  (lines, answer) = each(
    ("{too_far}\ncloth 1: blue", "accepted"),
    ("redo 1: boil, boil\ncloth 1: cross c3, blue", "2: Step 2 comes after the cloth is finished."),
    ("cloth 1: cross c3, blue, boil\nredo 1: boil", "3: Step 1 comes after the cloth is finished."),
    (
      "open 2\nredo 2: red, boil, boil\n{too_far}\ncloth 2: bud c3, yellow, star c3",
      "3: Step 3 comes after the cloth is finished.",
    ),
  )

  text = "wax-before-dye 1\n{lines}"
  expect refusal(text + each("", "\n")) == answer
  expect refusal("{text}\nrubbish") == "{text.lines().size + 1}: {unknown_form}"
}

test "the first mistake of any other kind is named, in a redo line or around it" {
  no_red = "isn't allowed. This pattern has no red dye. Dyes: blue."
  no_pattern = "The book only has patterns 1 to 12."
  (lines, reason) = each(
    // It's in the redo line.
    ("redo 1: red\ncloth 1:", "2: Step 1 {no_red}"),
    ("cloth 1: cross c3, blue, boil\nredo 1: red", "3: Step 1 {no_red}"),
    ("{too_far}, red\ncloth 1: pink", "2: Step 5 {no_red}"),
    (
      "{too_far}, cross h1",
      "2: Step 5 isn't allowed. h1 isn't on the cloth, and a stamp's middle has to be.",
    ),

    // It's in another line.
    ("open 0\nredo 1: red", "2: {no_pattern}"),
    ("redo 1: boil\nopen 0\ncloth 1: cross c3, blue, boil", "3: {no_pattern}"),
    ("cloth 1: cross c3\nredo 1: blue, boil, boil\n\nopen 13", "5: {no_pattern}"),
    ("{too_far}\ncloth 1:", "3: There are no steps after the colon."),
    ("{too_far}\ncloth 1 blue", "3: {unknown_form}"),
  )

  expect refusal("wax-before-dye 1\n{lines}{each("", "\n", "\nrubbish")}") == reason
}

test "a blank text, or just the first line, is a new game" {
  expect decode(each("", "\n", " \t\r\n\r\n", "wax-before-dye 1", "\u{feff}")) == Session()
}

test "reading ignores blank lines, capitals, spare spaces, line ends and order" {
  text =
    "\r\n Wax-Before-Dye  1\r\n\tCLOTH  02 :Bud C3,dip  yellow \r\n \r\nOpen  2 \r\ncloth 1:boil"
  expect decode(each("", "\u{feff}") + text) == game_after("boil, play 2, bud c3, yellow")
}

test "without open, the first pattern is open" {
  expect decode_lines(["cloth 2: yellow"]) == game_after("play 2, yellow, play 1")
}

test "a finished cloth becomes the best if there's none, or it's shorter" {
  (short, long, other) =
    ("cross c3, blue, boil", "boil, cross c3, blue, boil", "cross c3, blue, blue, boil")
  expect decode_lines(["cloth 1: {long}"]) == game_after(long)

  (best, cloth) = each((short, long), (long, short), (long, other), (other, long))
  lines = ["best 1: {best}", "cloth 1: {cloth}"]
  expect decode_lines(each(lines[..].map(line => line[..]), [lines[1], lines[0]]))
    == game_after("{best}, restart, {cloth}")
}

test "saved bests count toward the closing line" {
  var lines: List<Text> = ["\u{feff}wax-before-dye 1", "cloth 1: boil, cross c3", "cloth 4: yellow"]
  for page in 1..book.pages.size {
    wasted = if page + 1 == 7 { "boil, " } else { "" }
    recipe = book.pages[page].pattern.recipe.map(notation.step_text).join(", ")
    lines.push("best {page + 1}: {wasted}{recipe}")
  }

  var game = decode(lines.join("\n"))
  expect play(edit game, "next").starts_with("Pattern 1 of 12")
  expect play(edit game, "blue, boil, restart, next")
    == "You've made all 12 patterns, 10 of them at par. Well done!\n"
  expect play(edit game, "cross c3, blue, boil, next")
    == "You've made all 12 patterns, 11 of them at par. Well done!\n"
}

test "the first line has to name the format" {
  first =
    each("wax-before-dye", "wax-before-dye 2", "wax-before-dye 01", "wax-before-dye 1 1", "open 1")
  expect refusal("\n{first}\nwax-before-dye 1\n") == "2: A save has to begin with: wax-before-dye 1"
}

test "any other line has to have one of the four forms" {
  line = each(
    "wax-before-dye 1",
    "open",
    "open 1 2",
    "open 1:",
    "open 1: boil",
    "cloth 1",
    "cloth: boil",
    "cloth 1 boil",
    "best 1 2: boil",
    "redo 1",
    "redone 1: boil",
    "boil",
    ":",
  )
  expect refusal("wax-before-dye 1\n{line}") == "2: {unknown_form}"
}

test "a pattern has to be in the book" {
  number = each("0", "13", "-1", "+1", "two", "18446744073709551617")
  line = each("open {number}", "best {number}: boil", "cloth {number}: boil", "redo {number}: boil")
  expect refusal("wax-before-dye 1\n{line}") == "2: The book only has patterns 1 to 12."
}

test "a line that comes twice is bad the second time" {
  line = each("open 1", "best 1: cross c3, blue, boil", "cloth 1: boil", "redo 1: boil")
  again = line.replace("1", each("1", "01"))
  expect refusal("wax-before-dye 1\n{line}\ncloth 2: boil\n\n{again}\n{line}")
    == "5: This was already given further up."
}

test "a repeated line is refused as that, whatever else is wrong with it" {
  expect refusal("wax-before-dye 1\nredo 1: boil\ncloth 1: boil\nredo 2: boil\nredo 01: pink\n")
    == "5: This was already given further up."
  expect refusal("wax-before-dye 1\nopen 1\nopen 13\n") == "3: This was already given further up."
}

test "every step has to be one that the game would take" {
  (steps, reason) = each(
    (" ", "There are no steps after the colon."),
    (",", "Step 1 can't be read as a stamp, a dip or a boil."),
    ("boil,", "Step 2 can't be read as a stamp, a dip or a boil."),
    ("red, boil,", "Step 3 can't be read as a stamp, a dip or a boil."),
    ("boil, undo", "Step 2 can't be read as a stamp, a dip or a boil."),
    ("boil: boil", "Step 1 can't be read as a stamp, a dip or a boil."),
    ("boil, red", "Step 2 isn't allowed. This pattern has no red dye. Dyes: blue."),
    ("gem c3", "Step 1 isn't allowed. This pattern has no gem stamp. Stamps: cross."),
    ("cross f1", "Step 1 isn't allowed. f1 isn't on the cloth, and a stamp's middle has to be."),
    ("cross c3, blue, boil, boil", "Step 4 comes after the cloth is finished."),
  )

  expect refusal("wax-before-dye 1\n{each("best", "cloth", "redo")} 1:{steps}") == "2: {reason}"
}

test "a best has to finish its pattern, and only the first bad line is named" {
  expect refusal("wax-before-dye 1\nopen 1\n\nbest 1: stamp cross c3, dip blue\nopen 2\n")
    == "4: These steps don't finish the pattern."
}

test "a damaged save is refused at one of its lines, or is a game that saves and reads back" (
  at: u8,
  removed: u8,
  inserted: Text,
) {
  saved = encode(game_after("cross c3, blue, boil, undo, play 12, star d4, red"))
  from = Int(at) % saved.size
  damaged = "{saved[..from]}{inserted}{saved[min(from + removed % 8, saved.size)..]}"
  game = decode(damaged) catch e {
    expect not damaged.lines()[e.line_number - 1].is_blank()
    return
  }

  expect decode(encode(game)) == game
}
