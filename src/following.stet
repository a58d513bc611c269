// Works out which files move with an original, whose sidecars may have changed since it went out.
part of holding

// The sidecars that are in a shoot's folder now, by their picture's name.
pub fn Holding.list_sidecars(
  self,
  folder: Str,
  recorded: [Original],
) -> Map<Text, List<OriginalFile>> {
  entries = @originals.list(names.folder_to_list(folder)) catch io.Error {
    reason: :missing | :not_folder,
    ..,
  } {
    []
  }

  sidecars.by_picture(folder, recorded, entries)
}

// Returns the original as it's to be recorded and moved, given the sidecars that are beside it.
pub fn Holding.plan_move(self, original: Original, beside: [OriginalFile]) -> Original {
  // Rule 11. It takes every sidecar, unless all of it had moved already.
  claim if succeeds {
    Holding.has_left(_, original) returned true or every file in beside { result.files.has(file) }
  }

  // It gains nothing else, and its other files are still held to what was recorded.
  claim if succeeds {
    (every file in result.files { original.files.has(file) or beside.has(file) })
      and every file in original.files { names.is_sidecar(file.path) or result.files.has(file) }
  }

  // Rule 12. A file that's found held stays recorded, unless one with the same bytes is to move.
  claim if succeeds {
    every file in original.files { result.files.has(file) or is_safe_to_forget(file) }
  }

  // One that isn't found may be in another holding tree, so it only gives way to one of its name.
  claim if succeeds {
    every file in original.files {
      (any kept in result.files { is_same_version(kept, file) })
        or any other in beside { other.path == file.path }
    }
  }

  fresh = beside.filter(file => not original.files.has(file))
  gone = original.files.filter(file => names.is_sidecar(file.path) and not beside.has(file))
  if (fresh.is_empty() and gone.is_empty()) or @has_left(original) { return original }

  var files = List<OriginalFile>()
  for at, file in original.files {
    invariant every done in original.files[..at] {
      files.has(done) or (gone.has(done) and is_safe_to_forget(done))
    }

    if not gone.has(file) or not @may_forget(file, original, fresh) { files.push(file) }
  }

  files.extend(fresh)
  prove every file in beside {
    not gone.has(file) and (original.files.has(file) or fresh.has(file))
  }

  prove every file in beside { files.has(file) }
  files.sort_by(file => file.path)

  // This fails if the original is stuck, so that its record stays as it is.
  planned = Original { ..original, files }
  for file in files { _ = @check_move(file, planned) }
  planned
}

// Whether none of its recorded files is still to move.
fn Holding.has_left(self, original: Original) -> Bool {
  original.files.all(file => @stat_unmoved(file, original) is none)
}

// Describes what's in the file's old place, unless that only has the name of a sidecar: it's no
// regular file, or it appeared after the recorded one had moved.
fn Holding.stat_unmoved(self, file: OriginalFile, original: Original) -> io.Stat? {
  stat = try @originals.stat(file.path)
  if not names.is_sidecar(file.path) { return stat }
  if stat.kind is not :file { return none }

  is_unchanged = is_as_recorded(file, stat)
  if is_unchanged and @is_picture_in_place(original) { return stat }

  // An interrupted move leaves the same file in both trees.
  held = @locate_twin(file, original) else return stat
  if is_unchanged and held.rewritten_at is none { stat } else { none }
}

fn Holding.is_picture_in_place(self, original: Original) -> Bool {
  original.files.any(file => not names.is_sidecar(file.path) and @originals.exists(file.path))
}

// A sidecar that's no longer beside its picture stays recorded if an earlier run moved it. If a
// different one has taken its place since, `restore` couldn't put both back.
fn Holding.may_forget(self, file: OriginalFile, original: Original, fresh: [OriginalFile]) -> Bool {
  held = @locate_twin(file, original) else return true
  if not fresh.any(other => other.path == file.path) { return false }
  if not @has_copy_of(file.path, held.day) { fail Stuck { path: file.path, obstacle: :taken } }
  true
}

spec fn is_safe_to_forget(file: OriginalFile) -> Bool {
  Holding.locate_twin(_, file) returned none or Holding.has_copy_of(_, file.path) returned true
}

spec fn is_same_version(first: OriginalFile, second: OriginalFile) -> Bool {
  first.path == second.path and first.size == second.size and first.modified == second.modified
}
