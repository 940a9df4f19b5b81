// A pattern to copy, with the tools that are given for it and a recipe that shows it can be made.
import ./cloth { Cloth, Step, is_meant_for, square_after_all }
import ./dyes { Color, Dye }
import ./stamps { Spot, Stamp }

pub data Tools { stamps: List<Stamp>, dyes: List<Dye> }

pub type Refusal = no_such_stamp(Stamp) | no_such_dye(Dye) | off_the_cloth(Spot)

// Says why this step can't be taken, or returns none if it can.
pub fn Tools.refusal(self, cloth: Cloth, step: Step) -> Refusal? {
  claim (result is none) == allows(self, cloth, step)

  match step {
    :stamp(stamp, _) if not @stamps.has(stamp) => :no_such_stamp(stamp)
    :stamp(_, middle) if not cloth.has_spot(middle) => :off_the_cloth(middle)
    :dip(dye) if not @dyes.has(dye) => :no_such_dye(dye)
    else => none
  }
}

pub spec fn allows(tools: Tools, cloth: Cloth, step: Step) -> Bool {
  match step {
    :stamp(stamp, middle) => tools.stamps.has(stamp)
      and any square in cloth.squares { square.spot == middle }
    :dip(dye) => tools.dyes.has(dye)
    :boil => true
  }
}

pub type Pattern {
  pub readonly blank: Cloth,
  pub readonly tools: Tools,
  pub readonly recipe: List<Step>,
}
  // Every pattern can be made from plain white cloth, with the tools that are given.
  claim every square in @blank.squares { square.color == :white and not square.is_waxed }
  claim every step in @recipe { allows(@tools, @blank, step) }
  claim finishes(@blank, @recipe)

// After these steps, every square is bare and has its target color.
pub spec fn finishes(cloth: Cloth, steps: [Step]) -> Bool {
  every square in cloth.squares {
    square_after_all(square, steps).color == square.target
      and not square_after_all(square, steps).is_waxed
  }
}

pub type BadRecipe = needs_other_tools | makes_something_else

pub fn Pattern.new(target: [List<Color>], take tools: Tools, take recipe: List<Step>) -> Pattern {
  // So the picture that can be made is the one that was asked for, with the tools that were named.
  claim if succeeds { is_meant_for(result.blank.squares, target) }
  claim if succeeds { result.tools == old tools and result.recipe == old recipe }

  // A recipe is only refused if it's wrong.
  claim succeeds
    == (finishes(Cloth(target), old recipe)
      and every step in old recipe { allows(old tools, Cloth(target), step) })

  blank = Cloth(target)
  if recipe.any(step => tools.refusal(blank, step) is not none) { fail BadRecipe.needs_other_tools }
  if not blank.after_all(recipe).is_finished() { fail BadRecipe.makes_something_else }
  Pattern { blank, tools, recipe }
}

// The number of steps for a player to aim at.
pub fn Pattern.par(self) -> Size { @recipe.size }
