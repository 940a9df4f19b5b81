// Flags the ruined squares of an attempt, and proves that a player can trust the flags.
part of attempt

pub fn Attempt.is_ruined(self, square: Square) -> Bool {
  ruin.is_ruined(square, @pattern.tools.dyes)
}

pub fn Attempt.ruined_squares(self) -> List<Square> {
  claim every square in result { @is_ruined(square) }
  claim every square in @cloth.squares {
    if @is_ruined(square) { result.has(square) }
  }

  claim result.is_empty() == not ruins(@pattern, @steps())

  @cloth.squares.filter(square => @is_ruined(square))
}

// Counts the steps that have to be taken back before no square is ruined.
pub fn Attempt.steps_since_ruin(self) -> Size {
  // Undoing that many is possible and is enough, and undoing any fewer isn't.
  claim result <= @steps().size
  claim not ruins(@pattern, @steps()[..@steps().size - result])
  claim every fewer in 0..result { ruins(@pattern, @steps()[..@steps().size - fewer]) }

  proof blank_cloth_is_not_ruined(@pattern)
  var cloth = @pattern.blank
  for at, step in @steps() {
    invariant cloth.squares.size == @pattern.blank.squares.size
    invariant every index, square in @pattern.blank.squares {
      cloth.squares[index] == square_after_all(square, @steps()[..at])
    }

    invariant not ruins(@pattern, @steps()[..at])

    cloth = cloth.after(step)
    if cloth.squares.any(square => @is_ruined(square)) {
      proof ruin_is_permanent(@pattern, @steps(), at + 1)
      return @steps().size - at
    }
  }

  0
}

// These steps leave a blank cloth with a square that can't become its target.
pub spec fn ruins(pattern: Pattern, steps: [Step]) -> Bool {
  any square in pattern.blank.squares {
    not ruin.can_become(square_after_all(square, steps).color, square.target, pattern.tools.dyes)
  }
}

// So a restart always saves the cloth.
pub proof fn blank_cloth_is_not_ruined(pattern: Pattern) {
  claim not ruins(pattern, [])

  prove every square in pattern.blank.squares {
    not ruin.is_ruined(square, pattern.tools.dyes)
  } by {
    if ruin.is_ruined(square, pattern.tools.dyes) {
      ruin.flagged_square_is_lost(square, pattern.tools.dyes, pattern.recipe)
    }
  }
}

proof fn ruin_is_permanent(pattern: Pattern, steps: [Step], taken: Int) {
  require 0 <= taken <= steps.size, ruins(pattern, steps[..taken])
  require every step in steps { allows(pattern.tools, pattern.blank, step) }

  claim every later in taken..=steps.size { ruins(pattern, steps[..later]) }

  if taken < steps.size { ruin_is_permanent(pattern, steps[..steps.size - 1], taken) }
}

// A square is flagged only when no steps that the game allows can bring it to its target.
pub proof fn no_steps_save_a_flagged_square(attempt: Attempt, square: Square, steps: [Step]) {
  require attempt.ruined_squares().has(square)
  require every step in steps { allows(attempt.pattern.tools, attempt.pattern.blank, step) }

  claim attempt.cloth.squares.has(square)
  claim square_after_all(square, steps).color != square.target

  ruin.flagged_square_is_lost(square, attempt.pattern.tools.dyes, steps)
}

// And it's always flagged then, since for each other square there are allowed steps that do.
pub proof fn some_steps_save_an_unflagged_square(attempt: Attempt, square: Square) {
  require attempt.cloth.squares.has(square), not attempt.ruined_squares().has(square)

  spec steps = ruin.rescue(square.target, attempt.pattern.tools.dyes)
  claim every step in steps { allows(attempt.pattern.tools, attempt.pattern.blank, step) }
  claim square_after_all(square, steps).color == square.target

  ruin.unflagged_square_can_be_saved(square, attempt.pattern.tools.dyes)
}

// There are no hidden dead ends. While no square is flagged, a boil and then the pattern's recipe
// will finish the cloth, whatever the player has done so far.
pub proof fn unflagged_cloth_can_be_finished(attempt: Attempt) {
  require attempt.ruined_squares().is_empty()

  claim finishes(attempt.cloth.after(:boil), attempt.pattern.recipe)

  spec blank = attempt.pattern.blank.squares
  spec boiled = attempt.cloth.after(:boil).squares
  prove every at in 0..blank.size {
    square_after_all(boiled[at], attempt.pattern.recipe)
      == square_after_all(blank[at], attempt.pattern.recipe)
  } by {
    old_dye_only_adds(boiled[at], blank[at], attempt.pattern.recipe)
  }
}

// The same steps do the same to a dyed square as to a white one, apart from the dye that it had.
proof fn old_dye_only_adds(dyed: Square, white: Square, steps: [Step]) {
  require white == Square { ..dyed, color: :white }

  claim square_after_all(dyed, steps).is_waxed == square_after_all(white, steps).is_waxed
  claim every dye: Dye {
    holds(square_after_all(dyed, steps).color, dye)
      == (holds(dyed.color, dye) or holds(square_after_all(white, steps).color, dye))
  }

  if steps.size > 0 { old_dye_only_adds(dyed, white, steps[..steps.size - 1]) }
}
