import ./helpers { typed_step }

expect typed_step("stamp cross b3") == :stamp(:cross, Spot { column: 1, row: 2 })
expect typed_step("gem a10") == :stamp(:gem, Spot { column: 0, row: 9 })
expect typed_step("dip red") == :dip(:red)
expect typed_step("blue") == :dip(:blue)
expect typed_step("boil") == :boil

expect typed_step(each("", "wash", "c3")) fails :unknown_word
expect typed_step(each("stamp", "stamp c3", "stamp moon c3")) fails :unknown_stamp
expect typed_step(each("dip", "dip green", "dip red blue", "red red")) fails :unknown_dye
expect typed_step("boil c3") fails :partial_boil

test "a square is one letter and a number from 1" {
  square = each(
    "",
    "c",
    "3",
    "3c",
    "c0",
    "c-1",
    "c+1",
    "cc3",
    "é3",
    "cé",
    "c3 c4",
    "c99999999999999999999",
  )
  expect typed_step("cross {square}") fails :bad_square
}

test "a step reads back as it was written" (stamp: Stamp, dye: Dye, column: u8, row: Size) {
  step: Step = each(:stamp(stamp, Spot { column: column % 26, row }), :dip(dye), :boil)
  expect typed_step(step_text(step)) == step
}
