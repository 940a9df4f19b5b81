const tools = Tools { stamps: [:cross], dyes: [:blue] }

fn press(stamp: Stamp, column: Size) -> Step { :stamp(stamp, Spot { column, row: 0 }) }

fn strip(take recipe: List<Step>) -> Pattern { Pattern([[:white, :white, :blue]], tools, recipe) }

expect strip([press(:cross, 0), :dip(:blue), :boil]).par() == 3

test "a recipe has to make the target, and leave no wax" {
  expect strip([]) fails :makes_something_else
  expect strip([press(:cross, 1), :dip(:blue), :boil]) fails :makes_something_else
  expect strip([press(:cross, 0), :dip(:blue)]) fails :makes_something_else
}

test "a recipe can only use the tools given, on the cloth" {
  extra: Step = each(press(:ring, 0), press(:cross, 3), :dip(:red))
  expect strip([press(:cross, 0), :dip(:blue), extra, :boil]) fails :needs_other_tools
}
