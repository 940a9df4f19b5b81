import ./stamps { Spot }

fn square(color: Color, target: Color, is_waxed: Bool = false) -> Square {
  Square { spot: Spot { column: 0, row: 0 }, target, color, is_waxed }
}

expect is_ruined(square(:green, :yellow), Dye.all)
expect not is_ruined(square(:yellow, :green), Dye.all)
expect is_ruined(square(:yellow, :green), [:yellow, :red])
expect not is_ruined(square(:black, :black), [])

// Follows the chart in every direction, and assumes nothing about how dyes behave.
fn reachable_colors(start: Color, available: [Dye]) -> List<Color> {
  var found: List<Color> = [start], at = 0
  while at < found.size {
    for dye in available { found.push_unique(mix(found[at], dye)) }
    at += 1
  }

  found
}

test "a square is flagged exactly when a search of the chart can't reach its target" {
  available = Dye.all.filter(_ => each(true, false))
  for color in Color.all {
    for target in Color.all {
      is_lost = not reachable_colors(color, available).has(target)
      expect is_ruined(square(color, target), available) == is_lost
      expect is_ruined(square(color, target, is_waxed: true), available.reversed()) == is_lost
    }
  }
}
