// Moves rejected originals to the holding tree, under today's date.
part of holding

// How far one file of a rejected original has got. Only a sidecar can be missing.
type Progress = pending | moved(day: Text) | missing

// Returns false if an earlier run had moved all of it. Every file is checked before the first one
// moves, so that an obstacle doesn't part a main file from its sidecar.
pub fn Holding.move_in(edit self, original: Original) -> Bool {
  // Only its files move, each from its old place to under today's date.
  claim before Holding.transfer(holding, transfer) {
    transfer.direction is :out
      and original.files.has(transfer.file)
      and transfer.day == old @today
      and has_same_trees(holding, old self)
  }

  // No file is left behind.
  claim if succeeds {
    every file in original.files {
      was_transferred(file) or was_found_held(file) or was_missed(file)
    }
  }

  claim never uses files except [
    files.read,
    io.Folder.make_folders,
    io.Folder.sync,
    Holding.transfer,
  ]

  var pending = List<OriginalFile>()
  for at, file in original.files {
    invariant every done in original.files[..at] {
      pending.has(done) or was_found_held(done) or was_missed(done)
    }

    match @check_move(file, original) {
      :pending => pending.push(file)
      :moved(day) => @sync_earlier_move(file.path, day)
      :missing => {}
    }
  }

  // Sidecars go first, so that a main file that has moved has left none behind.
  pending.sort_by(file => not names.is_sidecar(file.path))
  for at, file in pending {
    invariant every done in pending[..at] { was_transferred(done) }

    @make_folder_for(file.path)
    @transfer(Transfer { direction: :out, file, day: @today, modified: file.modified })
  }

  not pending.is_empty()
}

// Fails if the file keeps its original from moving.
fn Holding.check_move(self, file: OriginalFile, original: Original) -> Progress {
  if file.was_gone { return :missing }

  in_place = @look_in_place(file, original)
  if in_place.has_left {
    in_tree = @look_in_tree(file, original)
    in_tree.require_no_obstacle(file.path)
    return if in_tree.day_held() is some(day) { :moved(day) } else { :missing }
  }

  // The editor judged the original as it was, and not whatever has taken its place.
  if in_place is :changed { fail Stuck { path: file.path, obstacle: :changed } }

  if @tree.exists(held_path(@today, file.path)) and not @has_copy_of(file.path, @today) {
    fail Stuck { path: file.path, obstacle: :taken }
  }

  :pending
}

// The run that moved the file may have stopped before that was safe from a power cut.
fn Holding.sync_earlier_move(edit self, path: Str, day: Str) {
  away = names.folder_of(held_path(day, path))
  if @synced_folders.has(away) { return }

  @tree.sync(away)
  home = names.folder_to_list(names.folder_of(path))
  if @originals.exists(home) { @originals.sync(home) }
  @synced_folders.add(away)
}

fn Holding.make_folder_for(edit self, path: Str) {
  folder = names.folder_of(held_path(@today, path))
  if @made_folders.has(folder) { return }

  @tree.make_folders(folder)
  @made_folders.add(folder)
}

spec fn was_transferred(file: OriginalFile) -> Bool {
  any Holding.transfer(_, transfer) returned _ { transfer.file == file }
}

spec fn was_found_held(file: OriginalFile) -> Bool {
  Holding.look_in_tree(_, file) returned :held(_) | :rewritten(_, _)
}

// It's a sidecar that was found in neither tree, now or when its move was planned.
spec fn was_missed(file: OriginalFile) -> Bool {
  file.was_gone
    or (names.is_sidecar(file.path)
      and Holding.look_in_place(_, file) returned :empty | :not_a_file | :newcomer
      and Holding.look_in_tree(_, file) returned :missing)
}
