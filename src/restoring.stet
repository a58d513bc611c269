// Moves originals from the holding tree back to their old places.
part of holding

pub type Restoration =
  | in_place                       // There was nothing to put back.
  | restored(missing: List<Text>)  // These sidecars are in neither tree.

// The files that have to go back, in order, and the paths of the sidecars that can't.
data Return { pending: List<Transfer>, missing: List<Text> }

fn Return.outcome(self) -> Restoration {
  if @pending.is_empty() { :in_place } else { :restored(@missing) }
}

// Every file is checked before the first one moves.
pub fn Holding.move_back(edit self, original: Original) -> Restoration {
  // Only its recorded files move, each from under a date to its old place.
  claim before Holding.transfer(holding, transfer) {
    transfer.direction is :back
      and original.files.has(transfer.file)
      and has_same_trees(holding, old self)
  }

  claim before Holding.transfer(_, _) { Holding.plan_return(_, original) returned _ }
  claim never uses files except [
    files.read,
    FileControl.check_write_access_in,
    io.Folder.make_folders,
    io.Folder.sync,
    file_details.set_metadata,
    Holding.transfer,
  ]

  plan = @plan_return(original)
  for file in original.files { @prepare_home(file.path) }
  for transfer in plan.pending {
    @set_time_ahead(transfer)
    @transfer(transfer)
  }

  plan.outcome()
}

// Answers or fails as `move_back` would, and changes nothing.
pub fn Holding.would_move_back(self, original: Original) -> Restoration {
  @plan_return(original).outcome()
}

// Fails at the first file that keeps the original from going back.
fn Holding.plan_return(self, original: Original) -> Return {
  claim if succeeds {
    every transfer in result.pending {
      transfer.direction is :back
        and original.files.has(transfer.file)
        and was_known_in(@tree, transfer.day, transfer.file, original)
    }
  }

  var pending = List<Transfer>(), missing = List<Text>()
  for file in original.files {
    occupant = @originals.stat(file.path)
    in_tree = @look_in_tree(file, original)
    if occupant is none { in_tree.require_no_obstacle(file.path) }
    day = in_tree.day_held() else {
      if occupant is none { missing.push(file.path) }
      continue
    }

    if occupant is none {
      @require_way_home(file.path)
    } else if occupant?.kind != :file or not @has_copy_of(file.path, day) {
      fail Stuck { path: file.path, obstacle: :occupied }
    }

    require_writable(@tree.subfolder(names.folder_of(held_path(day, file.path))))
    modified = if in_tree is :rewritten(_, its_own) { its_own } else { file.modified }
    pending.push(Transfer { direction: :back, file, day, modified })
  }

  // Sidecars go first, since a rewritten one is only known while a main file is still held.
  pending.sort_by(transfer => not names.is_sidecar(transfer.file.path))
  Return { pending, missing: missing.sorted_by(path => Sorting.by_bytes.key(path)) }
}

// The file's folder has to be there, or be possible to make.
fn Holding.require_way_home(self, path: Str) {
  var folder = names.folder_of(path)
  while folder != names.top and not @originals.exists(folder) { folder = names.folder_of(folder) }
  if folder == names.top { return require_writable(@originals) }

  if @originals.stat(folder)?.kind != :folder { fail Stuck { path, obstacle: :occupied } }
  require_writable(@originals.subfolder(folder))
}

// If the system can't be asked, the move itself finds out.
fn require_writable(folder: io.Folder) {
  if FileControl.check_write_access_in(folder.handle, "", false) is :failed(reason) {
    fail folder.error("", reason)
  }
}

// An earlier run may have stopped before its move was safe from a power cut, and nothing says which
// date that was from, so this syncs the folder under each one that's within reach.
fn Holding.prepare_home(edit self, path: Str) {
  folder = names.folder_of(path)
  if @ready_homes.has(folder) { return }

  if folder != names.top { @originals.make_folders(folder) }
  @originals.sync(names.folder_to_list(folder))
  for day in @days {
    @tree.sync(names.folder_of(held_path(day, path))) catch io.Error { reason: :link
      | :denied, .. } {}
  }

  @ready_homes.add(folder)
}

// The holding disk may have rounded the file's time. If it's about to be renamed, that's put right
// first, since a later run couldn't tell that it was left to do. Moving out needs no such step, as
// a file only leaves its place with the recorded time.
fn Holding.set_time_ahead(self, transfer: Transfer) {
  held = transfer.path_in(:holding)
  home = @originals.stat(names.folder_to_list(names.folder_of(transfer.file.path)))
  if home?.device == @tree.stat(names.folder_of(held))?.device {
    set_time(@tree, held, transfer.modified)
  }
}
