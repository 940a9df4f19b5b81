// Finds a shortest way to finish a cloth.
import ./attempt { Attempt }
import ./cloth { Square, Step }
import ./dyes { Color, Dye, mix }
import ./pattern { allows, finishes }

// One bit for each square, so a pattern in the book can have 64 at most.
type Squares = u64

// For each of the pattern's dyes, the squares that still need it.
type Needs = List<Squares>

data Press { step: Step, covered: Squares }
data Bath { dye: Dye, keep_out: Squares }

type Search {
  presses: List<Press>,
  baths: List<Bath>,
  dead_ends: Map<(Squares, Needs), Int> = Map(),  // The most steps that were found to be too few.
  known_covers: Map<(Squares, Int), Bool> = Map(),
}

// Returns none if a square is ruined.
pub fn shortest_finish(attempt: Attempt) -> List<Step>? {
  claim (result is none) == not attempt.ruined_squares().is_empty()
  claim if result is some(steps) {
    finishes(attempt.cloth, steps)
      and every step in steps { allows(attempt.pattern.tools, attempt.pattern.blank, step) }
  }

  if not attempt.ruined_squares().is_empty() { return none }
  steps = search_from(attempt)
  pattern = attempt.pattern
  is_allowed = steps.all(step => pattern.tools.refusal(pattern.blank, step) is none)
  if not (is_allowed and attempt.cloth.after_all(steps).is_finished()) {
    panic("the search found steps that don't finish the cloth")
  }

  steps
}

fn search_from(attempt: Attempt) -> List<Step> {
  squares = attempt.cloth.squares
  tools = attempt.pattern.tools
  presses = tools.stamps.flat_map(stamp => squares.map(middle => Press {
    step: :stamp(stamp, middle.spot),
    covered: set_of(squares, square => stamp.covers(middle.spot, square.spot)),
  }))

  // Presses that cover more come first, so that a hint only hangs over the edge where that helps.
  var search = Search {
    presses: presses.sorted_by(press => -Int(press.covered.count_ones())),
    baths: tools.dyes.map(dye => Bath {
      dye,
      keep_out: set_of(squares, square => lacks(square.target, dye)),
    }),
  }

  wax = set_of(squares, square => square.is_waxed)
  needs = tools.dyes.map(
    dye => set_of(squares, square => lacks(square.color, dye) and not lacks(square.target, dye))
  )
  for limit in 0..=1 + attempt.pattern.par() {
    if search.finish(wax, needs, limit) is some(steps) { return steps }
  }

  panic("a boil and then the recipe finish any cloth that isn't ruined")
}

fn lacks(color: Color, dye: Dye) -> Bool { mix(color, dye) != color }

fn set_of(squares: [Square], is_member: fn(Square) -> Bool) -> Squares {
  var set: Squares = 0
  for at, square in squares {
    if is_member(square) { set |= u64(1) << at }
  }

  set
}

// Returns a way to finish in at most `limit` steps, if there is one.
fn Search.finish(edit self, wax: Squares, needs: Needs, limit: Int) -> List<Step>? {
  if limit < 0 { return none }
  if wax == 0 and needs.all(needed => needed == 0) { return [] }
  if @dead_ends.get((wax, needs)) is some(too_few) and limit <= too_few { return none }

  for at in 0..needs.size {
    if @finish_by_bath(at, wax, needs, limit) is some(steps) { return steps }
  }

  if wax != 0 and @finish(0, needs, limit - 1) is some(rest) { return [Step.boil] + rest }
  @dead_ends[(wax, needs)] = limit
  none
}

// Like `finish`, but only tries the ways that begin by waxing for this bath and then taking it.
fn Search.finish_by_bath(
  edit self,
  at: Size,
  wax: Squares,
  needs: Needs,
  limit: Int,
) -> List<Step>? {
  if (needs[at] & ~wax) == 0 or not @may_be_enough(wax, needs, limit) { return none }

  exposed = @baths[at].keep_out & ~wax
  if exposed == 0 {
    var still_needs = copy needs
    still_needs[at] &= wax
    rest = try @finish(wax, still_needs, limit - 1)
    return [Step.dip(@baths[at].dye)] + rest
  }

  for press in @presses_on_first(exposed) {
    rest = @finish_by_bath(at, wax | press.covered, needs, limit - 1) else continue
    return [press.step] + rest
  }

  none
}

// Any press can wait until a bath needs it, so only presses on one exposed square have to be tried.
fn Search.presses_on_first(self, exposed: Squares) -> List<Press> {
  @presses.filter(press => ((press.covered >> exposed.trailing_zeros()) & 1) == 1)
}

// Each dye that's still needed takes a bath, and before that its wax, and after that a boil.
fn Search.may_be_enough(edit self, wax: Squares, needs: Needs, limit: Int) -> Bool {
  baths = needs.count(needed => needed != 0)
  for at, needed in needs {
    if needed == 0 { continue }
    keep_out = @baths[at].keep_out
    spare = limit - baths - (if keep_out == 0 { 0 } else { 1 })
    must_boil_first = (needed & wax) != 0
    fits = if must_boil_first {
      @can_cover(keep_out, spare - 1)
    } else {
      @can_cover(keep_out & ~wax, spare)
    }

    if not fits { return false }
  }

  true
}

fn Search.can_cover(edit self, exposed: Squares, limit: Int) -> Bool {
  if limit <= 0 or exposed == 0 { return limit >= 0 and exposed == 0 }
  if @known_covers.get((exposed, limit)) is some(known) { return known }
  can = @presses_on_first(exposed).any(press => @can_cover(exposed & ~press.covered, limit - 1))
  @known_covers[(exposed, limit)] = can
  can
}
