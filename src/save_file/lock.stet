// Keeps other games out of a save while this one runs.
part of save_file

// Each save puts a new file at the path, so the lock is on another beside it. Links are followed,
// so that two names for one save share a lock. It's never removed, since a game that had just
// opened it could then lock a file that the next game can't see.
fn take_lock(path: Path) -> io.Lock {
  lock_path: Path = "{file_details.resolve_link(path)}.lock"
  make_lock_file(lock_path)
  io.lock(lock_path, 0s)
}

// Puts the umask back when it's dropped, even if a call has failed meanwhile.
unique type SavedUmask { umask: Int } cleanup ProcessControl.umask(umask)

// Anyone may open it, since there's no telling who will be given the save later. It's created with
// that mode, as a kill could come before a chmod.
fn make_lock_file(path: Path) {
  _saved = SavedUmask { umask: ProcessControl.umask(0) }
  _ = io.create_new(path, replacing: none) catch io.Error { reason: :exists, .. } { return }
}
