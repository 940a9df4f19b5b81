// Answers each line that the player types.
import ./attempt { Attempt }
import ./book
import ./notation { BadStep }
import ./pattern { Refusal }
import ./view

pub type Session { attempt: Attempt }

pub fn Session.new() -> Session { Session { attempt: Attempt(book.pages[0].pattern) } }

pub fn Session.greeting(self) -> Text { "{view.welcome}\n{@introduction()}" }

// Returns the lines to print, or none if the player has quit.
pub fn Session.answer(edit self, line: Str) -> Text? {
  lower = line.lower_ascii()
  words = lower.words().list()
  match words {
    [] => ""
    ["quit" | "exit"] => none
    ["help" | "?"] => view.help
    ["look"] => @introduction()
    ["chart"] => view.chart(@attempt.pattern.tools.dyes)
    ["undo"] => @undo()
    ["restart"] => @restart()
    else => @take_step(words) catch e {
      match e {
        BadStep(mistake) => "{mistake.message}\n"
        Refusal(reason) => view.refusal(reason, @attempt.pattern.tools)
      }
    }
  }
}

fn Session.introduction(self) -> Text {
  page = book.pages[0]
  chart = view.chart(page.pattern.tools.dyes)
  "{page.title}\n{page.advice}\n\n{chart}\n{view.progress(@attempt)}"
}

fn Session.take_step(edit self, words: [Str]) -> Text {
  step = notation.parse_step(words)
  if @attempt.cloth().is_finished() {
    return "This cloth is finished. Type restart to try it again.\n"
  }

  @attempt.take_step(step)
  @report("Step {@attempt.steps.size}: {notation.step_text(step)}")
}

fn Session.undo(edit self) -> Text {
  step = @attempt.undo() else return "There's no step to take back.\n"
  @report("Took back: {notation.step_text(step)}")
}

fn Session.restart(edit self) -> Text {
  @attempt = Attempt(@attempt.pattern)
  @report("Here's a fresh cloth.")
}

fn Session.report(self, headline: Str) -> Text { "{headline}\n\n{view.progress(@attempt)}" }
