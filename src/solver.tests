// A search for short recipes, which tests use to check each par. It has its own model of dyeing,
// and uses neither the chart nor the pattern's recipe. A set of squares is one bit for each.
import ./cloth { Square }
import ./dyes { Color }
import ./pattern { Pattern }

// The colors that have yellow in them, those that have red, and those that have blue.
const families: List<List<Color>> = [
  [:yellow, :orange, :green, :black],
  [:red, :orange, :purple, :black],
  [:blue, :green, :purple, :black],
]

// For each dye, the squares that still need it.
type Needs = List<u64>

type Search {
  presses: List<u64>,
  keep_out: List<u64>,  // For each dye, the squares that it would ruin.
  dead_ends: Map<(u64, Needs), Int> = Map(),
  known_covers: Map<(u64, Int), Bool> = Map(),
}

fn set_of(squares: [Square], is_member: fn(Square) -> Bool) -> u64 {
  var set: u64 = 0
  for at, square in squares {
    if is_member(square) { set |= u64(1) << at }
  }

  set
}

pub fn can_be_made_in(pattern: Pattern, steps: Int) -> Bool {
  squares = pattern.blank.squares
  var search = Search {
    presses: pattern.tools.stamps.flat_map(stamp => {
      squares.map(middle => set_of(squares, square => stamp.covers(middle.spot, square.spot)))
    }),
    keep_out: families.map(family => set_of(squares, square => not family.has(square.target))),
  }

  needs = families.map(family => set_of(squares, square => family.has(square.target)))
  search.can_finish(0, needs, steps)
}

// Any press can wait until a bath needs it, so only presses on one exposed square have to be tried.
fn Search.presses_on_first(self, exposed: u64) -> List<u64> {
  @presses.filter(press => ((press >> exposed.trailing_zeros()) & 1) == 1)
}

fn Search.can_cover(edit self, exposed: u64, steps: Int) -> Bool {
  if steps <= 0 or exposed == 0 { return steps >= 0 and exposed == 0 }
  if @known_covers.get((exposed, steps)) is some(known) { return known }
  can = @presses_on_first(exposed).any(press => @can_cover(exposed & ~press, steps - 1))
  @known_covers[(exposed, steps)] = can
  can
}

// Each dye that's still needed takes a bath, and before that its wax, and after that a boil.
fn Search.has_enough_steps(edit self, wax: u64, needs: Needs, steps: Int) -> Bool {
  baths = needs.count(needed => needed != 0)
  for dye, needed in needs {
    if needed == 0 { continue }
    keep_out = @keep_out[dye]
    spare = steps - baths - (if keep_out == 0 { 0 } else { 1 })
    must_boil_first = (needed & wax) != 0
    fits = if must_boil_first {
      @can_cover(keep_out, spare - 1)
    } else {
      @can_cover(keep_out & ~wax, spare)
    }

    if not fits { return false }
  }

  true
}

fn Search.can_finish(edit self, wax: u64, needs: Needs, steps: Int) -> Bool {
  if needs.all(needed => needed == 0) {
    return steps >= (if wax == 0 { 0 } else { 1 })
  }

  if @dead_ends.get((wax, needs)) is some(tried) and tried >= steps { return false }
  if not @has_enough_steps(wax, needs, steps) { return false }

  for dye, needed in needs {
    if (needed & ~wax) == 0 { continue }
    exposed = @keep_out[dye] & ~wax
    if exposed == 0 {
      var still_needs = copy needs
      still_needs[dye] = needed & wax
      if @can_finish(wax, still_needs, steps - 1) { return true }
    } else if @presses_on_first(exposed).any(press => @can_finish(wax | press, needs, steps - 1)) {
      return true
    }
  }

  if wax != 0 and @can_finish(0, needs, steps - 1) { return true }
  @dead_ends[(wax, needs)] = steps
  false
}
