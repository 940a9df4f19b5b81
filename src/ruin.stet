// Decides which squares can no longer reach their target.
import ./cloth { Square, Step, square_after_all }
import ./dyes { Color, Dye, holds, mix }

// Wax makes no difference here, since it can always be boiled off.
pub fn is_ruined(square: Square, available: [Dye]) -> Bool {
  claim result == not can_become(square.color, square.target, available)

  // Dye never comes out, so the best that can be done is a bath in each dye that the target has.
  var color = square.color
  for at, dye in available {
    invariant every other: Dye {
      holds(color, other)
        == (holds(square.color, other)
          or (holds(square.target, other) and available[..at].has(other)))
    }

    if mix(square.target, dye) == square.target { color = mix(color, dye) }
  }

  color != square.target
}

// The color has no dye that the target lacks, and each dye that it still needs is available.
pub spec fn can_become(color: Color, target: Color, available: [Dye]) -> Bool {
  every dye: Dye {
    if holds(color, dye) {
      holds(target, dye)
    } else {
      not holds(target, dye) or available.has(dye)
    }
  }
}

pub spec fn dips_only_in(steps: [Step], available: [Dye]) -> Bool {
  every step in steps {
    if step is :dip(dye) { available.has(dye) }
  }
}

// The player is never told to give up on a square that could be saved, by any steps at all.
pub proof fn flagged_square_is_lost(square: Square, available: [Dye], steps: [Step]) {
  require is_ruined(square, available), dips_only_in(steps, available)
  claim square_after_all(square, steps).color != square.target

  stays_ruined(square, available, steps)
}

// Nor is the player left to work on a square that's lost. If it isn't flagged, these steps save it.
pub proof fn unflagged_square_can_be_saved(square: Square, available: [Dye]) {
  require not is_ruined(square, available)
  claim dips_only_in(rescue(square.target, available), available)
  claim square_after_all(square, rescue(square.target, available)).color == square.target

  rescue_adds_wanted_dyes(square, available)
}

// A boil, and then a bath in each available dye that the target has.
pub spec fn rescue(target: Color, available: [Dye]) -> [Step] {
  claim every step in result { step is :boil or (step is :dip(dye) and available.has(dye)) }

  dye = available.last() else return [:boil]
  earlier = rescue(target, available[..available.size - 1])
  if holds(target, dye) { earlier + [:dip(dye)] } else { earlier }
}

proof fn rescue_adds_wanted_dyes(square: Square, available: [Dye]) {
  spec rescued = square_after_all(square, rescue(square.target, available))
  claim not rescued.is_waxed
  claim every dye: Dye {
    holds(rescued.color, dye)
      == (holds(square.color, dye) or (holds(square.target, dye) and available.has(dye)))
  }

  if available.size > 0 {
    rescue_adds_wanted_dyes(square, available[..available.size - 1])
  }
}

proof fn stays_ruined(square: Square, available: [Dye], steps: [Step]) {
  require not can_become(square.color, square.target, available), dips_only_in(steps, available)
  claim not can_become(square_after_all(square, steps).color, square.target, available)

  if steps.size > 0 { stays_ruined(square, available, steps[..steps.size - 1]) }
}
