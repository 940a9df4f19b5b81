// Steps as a player types them, such as "stamp cross c3", "dip blue" and "boil".
import ./cloth { Step }
import ./dyes { Dye }
import ./stamps { Spot, Stamp }

const column_letters = "abcdefghijklmnopqrstuvwxyz"

pub type BadStep = unknown_word | unknown_stamp | bad_square | unknown_dye | partial_boil

// Takes lower-case words. "stamp" and "dip" may be left out.
pub fn parse_step(words: [Str]) -> Step {
  match words {
    ["boil"] => :boil
    ["boil", ..] => fail BadStep.partial_boil
    ["stamp", ..] => parse_stamping(words[1..])
    ["dip", ..] => parse_dip(words[1..])
    [first, ..] if Stamp.from_name(first) is not none => parse_stamping(words)
    [first, ..] if Dye.from_name(first) is not none => parse_dip(words)
    else => fail BadStep.unknown_word
  }
}

fn parse_stamping(words: [Str]) -> Step {
  name = words.first() else fail BadStep.unknown_stamp
  stamp = Stamp.from_name(name) else fail BadStep.unknown_stamp
  [_, square] = words else fail BadStep.bad_square
  :stamp(stamp, parse_spot(square) else fail BadStep.bad_square)
}

fn parse_dip(words: [Str]) -> Step {
  [name] = words else fail BadStep.unknown_dye
  :dip(Dye.from_name(name) else fail BadStep.unknown_dye)
}

fn parse_spot(word: Str) -> Spot? {
  column = try column_letters.bytes.find(try word.get(0))
  number = try word.bytes[1..].parse_digits(10)
  Spot { column, row: try Size.of(number - 1) }
}

pub fn column_name(column: Size) -> Str { column_letters[column..column + 1] }

pub fn spot_name(spot: Spot) -> Text { "{column_name(spot.column)}{spot.row + 1}" }

pub fn step_text(step: Step) -> Text {
  match step {
    :stamp(stamp, middle) => "stamp {stamp.name} {spot_name(middle)}"
    :dip(dye) => "dip {dye.name}"
    :boil => "boil"
  }
}
