fn parse(line: Str) -> Step { parse_step(line.words().list()) }

expect parse("stamp cross b3") == :stamp(:cross, Spot { column: 1, row: 2 })
expect parse("gem a10") == :stamp(:gem, Spot { column: 0, row: 9 })
expect parse("dip red") == :dip(:red)
expect parse("blue") == :dip(:blue)
expect parse("boil") == :boil

expect parse(each("", "wash", "c3")) fails :unknown_word
expect parse(each("stamp", "stamp c3", "stamp moon c3")) fails :unknown_stamp
expect parse(each("dip", "dip green", "dip red blue", "red red")) fails :unknown_dye
expect parse("boil c3") fails :partial_boil

test "a square is one letter and a number from 1" {
  square = each(
    "",
    "c",
    "3",
    "3c",
    "c0",
    "c-1",
    "c+1",
    "cc3",
    "é3",
    "cé",
    "c3 c4",
    "c99999999999999999999",
  )
  expect parse("cross {square}") fails :bad_square
}

test "a step reads back as it was written" (stamp: Stamp, dye: Dye, column: u8, row: Size) {
  step: Step = each(:stamp(stamp, Spot { column: column % 26, row }), :dip(dye), :boil)
  expect parse(step_text(step)) == step
}
