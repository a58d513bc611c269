// Moves originals from the holding tree back to their old places.
part of holding

pub type Restoration =
  | in_place                       // There was nothing to put back.
  | restored(missing: List<Text>)  // These sidecars are in neither tree.

// The files that have to go back, in order, and the paths of the sidecars that can't.
data Return { pending: List<Homecoming>, missing: List<Text> }

// A held file, its date, and the time that it's to have in its old place.
data Homecoming { file: OriginalFile, day: Text, modified: FileTime }

fn Return.outcome(self) -> Restoration {
  if @pending.is_empty() { :in_place } else { :restored(@missing) }
}

// Every file is checked before the first one moves.
pub fn Holding.move_back(edit self, original: Original) -> Restoration {
  // Only its recorded files move, each from under a date to its old place.
  claim before Holding.return_file(holding, file, _) {
    original.files.has(file)
      and identical(holding.tree, old @tree)
      and identical(holding.originals, old @originals)
      and holding.tree_path == old @tree_path
      and holding.originals_path == old @originals_path
  }

  claim before Holding.return_file(_, _, _) { Holding.plan_return(_, original) returned _ }
  claim never uses files except [
    files.read,
    FileControl.check_write_access_in,
    io.Folder.make_folders,
    io.Folder.sync,
    Holding.return_file,
  ]

  plan = @plan_return(original)
  for file in original.files { @prepare_home(file.path) }
  for entry in plan.pending { @return_file(entry.file, entry.day, entry.modified) }
  plan.outcome()
}

// Answers or fails as `move_back` would, and changes nothing.
pub fn Holding.would_move_back(self, original: Original) -> Restoration {
  @plan_return(original).outcome()
}

// Fails at the first file that keeps the original from going back.
fn Holding.plan_return(self, original: Original) -> Return {
  claim if succeeds {
    every entry in result.pending {
      original.files.has(entry.file) and was_known_in(@tree, entry.day, entry.file, original)
    }
  }

  var pending = List<Homecoming>(), missing = List<Text>()
  for file in original.files {
    occupant = @originals.stat(file.path)
    in_tree = @look_in_tree(file, original)
    if occupant is none { in_tree.require_no_obstacle(file.path) }
    day = in_tree.day_held() else {
      if occupant is none { missing.push(file.path) }
      continue
    }

    if occupant is none {
      @require_way_home(file.path)
    } else if occupant?.kind != :file or not @has_copy_of(file.path, day) {
      fail Stuck { path: file.path, obstacle: :occupied }
    }

    require_writable(@tree.subfolder(names.folder_of(held_path(day, file.path))))
    modified = if in_tree is :rewritten(_, its_own) { its_own } else { file.modified }
    pending.push(Homecoming { file, day, modified })
  }

  // Sidecars go first, since a rewritten one is only known while a main file is still held.
  pending.sort_by(entry => not names.is_sidecar(entry.file.path))
  Return { pending, missing: missing.sorted_by(path => Sorting.by_bytes.key(path)) }
}

// The file's folder has to be there, or be possible to make.
fn Holding.require_way_home(self, path: Str) {
  var folder = names.folder_of(path)
  while folder != names.top and not @originals.exists(folder) { folder = names.folder_of(folder) }
  if folder == names.top { return require_writable(@originals) }

  if @originals.stat(folder)?.kind != :folder { fail Stuck { path, obstacle: :occupied } }
  require_writable(@originals.subfolder(folder))
}

// If the system can't be asked, the move itself finds out.
fn require_writable(folder: io.Folder) {
  if FileControl.check_write_access_in(folder.handle, "", false) is :failed(reason) {
    fail folder.error("", reason)
  }
}

// An earlier run may have stopped before its move was safe from a power cut, and nothing says which
// date that was from, so this syncs the folder under each one that's within reach.
fn Holding.prepare_home(edit self, path: Str) {
  folder = names.folder_of(path)
  if @ready_homes.has(folder) { return }

  if folder != names.top { @originals.make_folders(folder) }
  @originals.sync(names.folder_to_list(folder))
  for day in @days {
    @tree.sync(names.folder_of(held_path(day, path))) catch io.Error { reason: :link
      | :denied, .. } {}
  }

  @ready_homes.add(folder)
}

fn Holding.return_file(self, file: OriginalFile, day: Str, modified: FileTime) {
  claim before io.Folder.rename_new(folder, from, to, _, into) {
    from == "{day}/{file.path}"
      and to == file.path
      and identical(folder, @tree)
      and into is some(originals)
      and identical(originals, @originals)
  }

  claim before Holding.copy_back(_, from, to) { from == "{day}/{file.path}" and to == file.path }
  claim before Holding.remove_held(_, removed, under) { removed == file and under == day }

  // None of these replaces a file.
  claim never uses files except [
    files.read,
    io.Folder.sync,
    io.Folder.rename_new,
    file_details.set_metadata,
    Holding.copy_back,
    Holding.remove_held,
  ]

  source = held_path(day, file.path)

  // The time is set before a rename, since a later run couldn't tell that it was left to do.
  home = @originals.stat(names.folder_to_list(names.folder_of(file.path)))
  if home?.device == @tree.stat(names.folder_of(source))?.device {
    set_time(@tree, source, modified)
  }

  @tree.rename_new(source, file.path, into: @originals) catch e {
    if e.reason is not :cross_device | :exists { fail e }
    if not @originals.exists(file.path) { @copy_back(source, file.path) }
    @remove_held(file, day, modified)
  }
}

fn Holding.copy_back(self, source: Str, path: Str) {
  claim never uses files except [files.read, file_details.copy_new]
  claim before file_details.copy_new(held, home, _) {
    @tree_path.inside(source) == some(held) and @originals_path.inside(path) == some(home)
  }

  from = @tree_path.inside(source) else fail @tree.error(source, :invalid)
  to = @originals_path.inside(path) else fail @originals.error(path, :invalid)
  file_details.copy_new(from, to)
}

// Finishes a move once the file is in both trees. Nothing else removes a held file.
fn Holding.remove_held(self, file: OriginalFile, day: Str, modified: FileTime) {
  claim before io.Folder.remove(folder, removed, _) {
    identical(folder, @tree)
      and removed == "{day}/{file.path}"
      and last Holding.has_copy_of(_, file.path, day) returned true
  }

  // The file in its old place, and its name, are safe from a power cut first.
  claim before io.Folder.remove(_, _, _) {
    is_synced(@originals, file.path)
      and is_synced(@originals, names.folder_to_list(names.folder_of(file.path)))
  }

  claim never uses files except [
    files.read,
    io.Folder.sync,
    file_details.set_metadata,
    io.Folder.remove,
  ]

  if not @has_copy_of(file.path, day) { fail Stuck { path: file.path, obstacle: :occupied } }

  set_time(@originals, file.path, modified)
  @originals.sync(file.path)
  @originals.sync(names.folder_to_list(names.folder_of(file.path)))
  @tree.remove(held_path(day, file.path))
}

// Only a file's owner may set its time, so one that's right is left alone.
fn set_time(tree: io.Folder, path: Str, modified: FileTime) {
  if tree.stat(path)?.modified == modified { return }

  file_details.set_metadata(tree, path, modified: modified)
  tree.sync(path)
}
