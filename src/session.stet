// Does what each line that the player types asks for. The words of its answer come from view.
import colors { ColorSupport }
import ./attempt { Attempt, best_after }
import ./book
import ./cloth { Step }
import ./notation { BadStep }
import ./pattern { Refusal, allows }
import ./solver
import ./view { Direction }

// There's an attempt for each page of the book, so turning to another loses no work.
pub type Session {
  pub readonly attempts: List<Attempt>,
  pub readonly page: Size = 0,
  palette: ColorSupport,
}
  claim @page < @attempts.size and @attempts.size == book.pages.size
  claim every at, attempt in @attempts { attempt.pattern == book.pages[at].pattern }

  // Whatever is typed or read from a file, each cloth and best finish could be made by playing.
  claim every attempt in @attempts { attempt.could_be_played() }

pub fn Session.new(palette: ColorSupport = :plain) -> Session {
  claim every attempt in result.attempts { history(attempt).is_empty() and attempt.best is none }

  Session { attempts: book.pages.map(page => Attempt(page.pattern)), palette }
}

pub fn Session.restore_page(edit self, page: Size) {
  require page < @attempts.size

  @page = page
}

// These three fail with an attempt.Unplayable.
pub fn Session.restore_cloth(edit self, page: Size, steps: [Step]) {
  @attempts[page].restore_cloth(steps)
}

pub fn Session.restore_best(edit self, page: Size, steps: [Step]) {
  @attempts[page].restore_best(steps)
}

pub fn Session.restore_waiting(edit self, page: Size, steps: [Step]) {
  @attempts[page].restore_waiting(steps)
}

fn Session.attempt(self) -> edit Attempt { @attempts[@page] }

pub fn Session.greeting(self) -> Text { view.greeting(@page, @attempt(), @palette) }

// Returns the lines to print, or none if the player has quit.
pub fn Session.answer(edit self, line: Str) -> Text? {
  spec typed = line.lower_ascii().words().list()

  // No line touches the work on a pattern that isn't open.
  claim every at, attempt in old @attempts {
    if at != old @page { @attempts[at] == attempt }
  }

  // Nor does turning the page touch the work that's left behind.
  claim if @page != old @page { @attempts == old @attempts }

  // A line does just this to the open pattern's steps, and they decide its cloth.
  claim @attempts[old @page].steps() == steps_after(old @attempt(), typed)
  claim history(@attempts[old @page]) == history_after(old @attempt(), typed)

  // No line loses a best finish, or makes it worse.
  claim every at, attempt in old @attempts {
    if attempt.best is some(was) { @attempts[at].best is some(now) and now.size <= was.size }
  }

  // The best changes only to the steps of a real finish, and no shorter finish is missed.
  claim @attempts[old @page].best == best_after(old @attempt(), @attempts[old @page])

  // Only a line that asks for it turns the page, or ends the game.
  claim if @page != old @page {
    typed is ["next"] or (typed is ["play", number] and number.parse_digits(10) == @page + 1)
  }

  claim (result is none) == (typed is ["quit" | "exit"])

  lower = line.lower_ascii()
  words = lower.words().list()
  match words {
    [] => ""
    ["quit" | "exit"] => none
    ["help" | "?"] => view.help
    ["look"] => @introduction()
    ["chart"] => view.chart(@attempt().pattern.tools.dyes)
    ["hint"] => @hint()
    ["undo", ..] => @retrace(:undo, words[1..])
    ["redo", ..] => @retrace(:redo, words[1..])
    ["restart"] => @restart()
    ["steps"] => view.steps_taken(@attempt())
    ["best"] => view.best_finish(@attempt())
    ["patterns"] => view.contents(@attempts, @page)
    ["next"] => @next()
    ["play", number] if page_numbered(number) is some(page) => @turn_to(page)
    ["play", ..] => view.bad_pattern_number()
    else => @take_step(words) catch e {
      match e {
        BadStep(mistake) => view.bad_step(mistake, @attempt().pattern.tools)
        Refusal(reason) => view.refusal(reason, @attempt().pattern.tools)
      }
    }
  }
}

// Only undo and restart take work away, and only redo or a new step adds any.
spec fn steps_after(attempt: Attempt, typed: [Str]) -> [Step] {
  if typed is ["restart"] { return [] }
  if typed is ["undo"] { return attempt.steps()[..max(attempt.steps().size - 1, 0)] }
  if typed is ["undo", number]
      and number.parse_digits(10) is some(count)
      and count <= attempt.steps().size {
    return attempt.steps()[..attempt.steps().size - count]
  }

  if typed is ["redo"] and attempt.waiting().size >= 1 {
    return attempt.steps() + attempt.waiting()[..1]
  }

  if typed is ["redo", number]
      and number.parse_digits(10) is some(count)
      and count <= attempt.waiting().size {
    return attempt.steps() + attempt.waiting()[..count]
  }

  if new_step(attempt, typed) is some(step) { attempt.steps() + [step] } else { attempt.steps() }
}

// Only a new step forgets what's waiting. Any other line loses no step, and keeps them in order.
spec fn history_after(attempt: Attempt, typed: [Str]) -> [Step] {
  if new_step(attempt, typed) is some(step) { attempt.steps() + [step] } else { history(attempt) }
}

spec fn history(attempt: Attempt) -> [Step] { attempt.steps() + attempt.waiting() }

spec fn new_step(attempt: Attempt, typed: [Str]) -> Step? {
  if notation.parse_step(typed) returns step
      and allows(attempt.pattern.tools, attempt.pattern.blank, step)
      and not attempt.cloth.is_finished() {
    return step
  }

  none
}

fn Session.introduction(self) -> Text { view.introduction(@page, @attempt(), @palette) }

fn Session.take_step(edit self, words: [Str]) -> Text {
  spec before = (old @attempt())

  claim every at, attempt in old @attempts {
    if at != old @page { @attempts[at] == attempt }
  }

  // A line that's refused isn't a step, and a finished cloth takes no more.
  claim if fails or before.cloth.is_finished() { @attempts == old @attempts }

  // Any other step that's allowed is taken, once.
  claim if notation.parse_step(words) returns step {
    if allows(before.pattern.tools, before.pattern.blank, step) and not before.cloth.is_finished() {
      succeeds and @attempt().steps() == before.steps() + [step] and @attempt().waiting().is_empty()
    }
  }

  step = notation.parse_step(words)
  if @attempt().cloth.is_finished() { return view.already_finished }

  @attempt().take_step(step)
  @report(view.step_headline(@attempt().steps().size, step))
}

fn Session.hint(self) -> Text {
  steps =
    solver.shortest_finish(@attempt()) else return view.undo_hint(@attempt().steps_since_ruin())
  view.hint(steps)
}

// Answers undo or redo, given the words that come after it.
fn Session.retrace(edit self, direction: Direction, words: [Str]) -> Text {
  count = read_count(words) else return view.bad_count(direction)
  (available, moved) = match direction {
    :undo => (@attempt().steps().size, @attempt().undo(count))
    :redo => (@attempt().waiting().size, @attempt().redo(count))
  }

  steps = moved else return view.too_few_steps(direction, available)
  @report(view.retrace_headline(direction, steps))
}

// Without a number, the count is 1. One that's too large for a Size is still just too many steps.
fn read_count(words: [Str]) -> Size? {
  match words {
    [] => 1
    [number] if number.parse_size_clamped() is some(count) and count >= 1 => count
    else => none
  }
}

fn Session.restart(edit self) -> Text {
  _ = @attempt().undo(@attempt().steps().size)
  @report(view.restart_headline)
}

fn Session.report(self, headline: Str) -> Text {
  report = view.report(headline, @attempt(), @palette)
  if @attempt().cloth.is_finished() { report + @what_is_next() } else { report }
}

pub fn page_numbered(word: Str) -> Size? {
  number = try word.parse_digits(10)
  if 1 <= number <= book.pages.size { number - 1 } else { none }
}

fn Session.turn_to(edit self, page: Size) -> Text {
  require page < @attempts.size

  @page = page
  @introduction()
}

// Finds a pattern that has never been finished, onward from this page and then from the front.
fn Session.next_unfinished(self) -> Size? {
  for ahead in 1..=@attempts.size {
    page = (@page + ahead) % @attempts.size
    if @attempts[page].best is none { return page }
  }

  none
}

fn Session.next(edit self) -> Text {
  page = @next_unfinished() else return view.closing_line(@attempts)
  @turn_to(page)
}

fn Session.what_is_next(self) -> Text {
  page = @next_unfinished() else return view.closing_line(@attempts)
  view.offer_next(page)
}
