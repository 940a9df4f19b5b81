// Replaces a save, unless something else has changed it.
part of save_file

// A pipe or a device can't keep a game, and reading one might never end.
fn check_is_file(path: Path) {
  stat = io.stat(path) else return
  if stat.kind is :folder { fail io.error(path, :is_folder) }
  if stat.kind is not :file { fail io.error(path, :not_file) }
}

type Comparison = same | gone | different

// Compares the file with the bytes that it should hold, which are none if it should be missing.
fn compare(path: Path, expected: [u8]?) -> Comparison {
  max_bytes = (expected else []).size  // A longer file is different, so it needn't be read.
  now = file_changes.snapshot(path, max_bytes) catch io.Error { reason: :too_large, .. } {
    return :different
  }

  if now.bytes == expected { :same } else if now.bytes is none { :gone } else { :different }
}

// Fails with :changed unless the file is missing or holds just this text.
fn find_unchanged(path: Path, saved: Str) -> Snapshot {
  check_is_file(path)
  match compare(path, saved.bytes) {
    :same => Snapshot { bytes: copy saved.bytes }
    :gone => Snapshot { bytes: none }
    :different => fail io.error(path, :changed)
  }
}

// Replaces the file, or fails with :changed if it's no longer as it was found.
fn overwrite(path: Path, found: Snapshot, text: Str) {
  claim never uses files except [files.read, Snapshot.replace_if_unchanged, io.save]
  claim before Snapshot.replace_if_unchanged(expected, to, data) {
    expected.bytes == found.bytes and to.display() == path.display() and data == text.bytes
  }

  claim before io.save(to, data, _) {
    last file_changes.snapshot returned now
      and now.bytes == found.bytes
      and to.display() == path.display()
      and data == text.bytes
  }

  claim if succeeds {
    Snapshot.replace_if_unchanged returned _ or io.save returned _
  }

  found.replace_if_unchanged(path, text) catch io.Error { reason: :denied, .. } {
    // Another user's killed game can leave a draft that blocks that call, but not a plain save.
    if compare(path, found.bytes) is not :same { fail io.error(path, :changed) }
    io.save(path, text)
  }
}

// Says whether an overwrite that failed may still have changed the file, since a disk can fail
// after the new one is in place.
fn may_have_overwritten(path: Path, found: Snapshot, text: Str) -> Bool {
  if found.bytes == text.bytes { return false }
  comparison = compare(path, text.bytes) catch _ { return true }  // There's no telling.
  comparison is :same
}
