// Works out which files move with an original, whose sidecars may have changed since it went out.
part of holding

// The sidecars that are in a shoot's folder now, by their original's name.
pub fn Holding.list_sidecars(
  self,
  folder: Str,
  recorded: [Original],
) -> Map<Text, List<OriginalFile>> {
  entries = @originals.list(names.folder_to_list(folder)) catch io.Error {
    reason: :missing | :not_folder,
    ..,
  } {
    []
  }

  sidecars.by_original(folder, recorded, entries)
}

// Returns the original as it's to be recorded and moved, given the sidecars that are beside it.
pub fn Holding.plan_move(self, original: Original, beside: [OriginalFile]) -> Original {
  // Rule 11. It takes every sidecar, unless all of it had moved already.
  claim if succeeds {
    Holding.has_left(_, original) returned true or every file in beside { result.files.has(file) }
  }

  // It gains nothing else, and its other files are still held to what was recorded.
  claim if succeeds {
    (every file in result.files {
      beside.has(file) or any recorded in original.files { is_same_version(file, recorded) }
    }) and every file in original.files { names.is_sidecar(file.path) or result.files.has(file) }
  }

  // Only a sidecar that wasn't found in the holding tree is newly marked as gone.
  claim if succeeds {
    every file in result.files {
      not file.was_gone or original.files.has(file) or beside.has(file) or was_sought_in_vain(file)
    }
  }

  // Rule 12. A file that isn't found may be in another holding tree, so it only gives way to one of
  // its name. If it's found, or may have been, that one has to have the same bytes.
  claim if succeeds {
    every file in original.files { is_accounted_for(file, result.files, beside) }
  }

  fresh = beside.filter(file => not original.files.has(file))
  gone = original.files.filter(file => names.is_sidecar(file.path) and not beside.has(file))
  if (fresh.is_empty() and gone.is_empty()) or @has_left(original) { return original }

  var files = List<OriginalFile>()
  for at, file in original.files {
    invariant every done in original.files[..at] {
      (gone.has(done) or files.has(done)) and is_accounted_for(done, files, beside)
    }

    invariant every kept in files {
      (any recorded in original.files { is_same_version(kept, recorded) })
        and (not kept.was_gone or original.files.has(kept) or was_sought_in_vain(kept))
    }

    if not gone.has(file) {
      files.push(file)
    } else if fresh.any(other => other.path == file.path) {
      @require_replaceable(file, original)
    } else {
      files.push(OriginalFile { ..file, was_gone: @look_in_tree(file, original) is :missing })
    }
  }

  files.extend(fresh)
  prove every file in beside {
    not gone.has(file) and (original.files.has(file) or fresh.has(file))
  }

  prove every file in beside { files.has(file) }
  files.sort_by(file => file.path)

  // This fails if the original is stuck, so that its record stays as it is.
  planned = Original { ..original, files }
  for file in files { _ = @check_move(file, planned) }
  planned
}

// If an earlier run moved the sidecar, and a different one has taken its place since, `restore`
// couldn't put both back.
fn Holding.require_replaceable(self, file: OriginalFile, original: Original) {
  day = match @look_in_tree(file, original) {
    :held(found) | :rewritten(found, _) | :lookalike(found) => found
    :missing | :behind_link(_) | :lost => return
  }

  if not @has_copy_of(file.path, day) { fail Stuck { path: file.path, obstacle: :taken } }
}

spec fn is_accounted_for(
  file: OriginalFile,
  planned: [OriginalFile],
  beside: [OriginalFile],
) -> Bool {
  (any kept in planned { is_same_version(kept, file) })
    or ((any other in beside { other.path == file.path }) and is_safe_to_forget(file))
}

spec fn is_safe_to_forget(file: OriginalFile) -> Bool {
  Holding.look_in_tree(_, file) returned :missing or Holding.has_copy_of(_, file.path) returned true
}

spec fn was_sought_in_vain(file: OriginalFile) -> Bool {
  names.is_sidecar(file.path)
    and any Holding.look_in_tree(_, sought) returned :missing { is_same_version(sought, file) }
}

spec fn is_same_version(first: OriginalFile, second: OriginalFile) -> Bool {
  first.path == second.path and first.size == second.size and first.modified == second.modified
}
