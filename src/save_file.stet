// Keeps a game in the file that --save names.
part save_file/lock, save_file/replace

import colors { ColorSupport }
import file_changes { Snapshot }
import file_details
import io
import unix { ProcessControl }
import ./save_format
import ./session { Session }

// `saved` is what this game last saved. Other games are kept out for as long as this value lasts.
pub type SaveFile { path: Path, saved: Text, lock: io.Lock }

// The message names the file, and says what went wrong.
pub data Failure { message: Text }

// What couldn't be done with the file. A game can't `use` one that it can't lock.
type Action = read | use | write | save

fn failure(action: Action, path: Path, cause: io.Error) -> Failure {
  problem = match (action, cause.reason) {
    (:use, :busy) => "{path.display()}: another running game is using it"
    (:use, _) => "{path.display()}: {cause.unquoted()}"  // This names the lock file too.
    (_, :changed) => "{path.display()}: something else has changed it"
    else => io.error(path, cause.reason).unquoted()
  }

  Failure { message: "can't {action.name} {problem}" }
}

// Reads the game and writes it back, which shows that it can be saved before any of it is played.
pub fn open(take path: Path, palette: ColorSupport) -> (SaveFile, Session) {
  // The file is only ever replaced whole, under the lock, and once its contents have been accepted.
  claim never uses files except [files.read, io.lock, make_lock_file, overwrite]
  claim before overwrite(_, _, _) { io.lock returned _ and save_format.decode returned _ }

  claim before file_changes.snapshot(_, _) { io.lock returned _ }

  check_is_file(path) catch e { fail failure(:read, path, e) }
  lock = take_lock(path) catch e { fail failure(:use, path, e) }
  found = file_changes.snapshot(path) catch e { fail failure(:read, path, e) }
  game = save_format.decode((found.bytes else []).utf8_lossy(), palette) catch bad {
    fail Failure { message: "{path.display()}, line {bad.line_number}: {bad.reason()}" }
  }

  saved = save_format.encode(game)
  overwrite(path, found, saved) catch e {
    // A file is only refused if it's left as it was. Play can go on, as both hold the same game.
    if not may_have_overwritten(path, found, saved) { fail failure(:write, path, e) }
  }

  (SaveFile { path, saved, lock }, game)
}

// Saves the game, unless it's the one that was last saved.
pub fn SaveFile.keep(edit self, game: Session) {
  claim never uses files except [files.read, overwrite, take_lock]
  claim before overwrite(path, _, _) { path.display() == (old @path).display() }
  claim if succeeds { @saved == save_format.encode(game) }
  claim @saved == old @saved or any overwrite(_, _, text) returned _ { text == @saved }

  // It never replaces anything but what it last saved.
  claim before overwrite(_, found, _) {
    if found.bytes is some(held) { held == (old @saved).bytes }
  }

  text = save_format.encode(game)
  if text == @saved { return }
  overwrite(@path, find_unchanged(@path, @saved), text) catch e { fail failure(:save, @path, e) }

  @saved = text

  // The save may have gone to a new place, so the lock follows it. Usually it's busy because this
  // game has it. If it can't be had for any other reason, `find_unchanged` still guards the file.
  @lock = take_lock(@path) catch _ { return }
}
