// Moves rejected originals to the holding tree, under today's date.
part of holding

// How far one file of a rejected original has got. Only a sidecar can be missing.
type Progress = pending | moved(day: Text) | missing

// Returns false if an earlier run had moved all of it. Every file is checked before the first one
// moves, so that an obstacle doesn't part a main file from its sidecar.
pub fn Holding.move_in(edit self, original: Original) -> Bool {
  claim before Holding.move_file(_, file) { original.files.has(file) }

  // A file's new place is its old path under the date, whether it's renamed or copied.
  claim before io.Folder.rename_new(source, from, to, _, into) {
    original.files.any(file => file.path == from)
      and to == "{old @today}/{from}"
      and identical(source, old @originals)
      and into is some(tree)
      and identical(tree, old @tree)
  }

  claim before Holding.copy_across(holding, from, to) {
    original.files.any(file => file.path == from)
      and to == "{old @today}/{from}"
      and holding.originals_path == old @originals_path
      and holding.tree_path == old @tree_path
  }

  claim before io.Folder.remove(source, path, _) {
    identical(source, old @originals) and original.files.any(file => file.path == path)
  }

  // No file is left behind.
  claim if succeeds {
    every file in original.files {
      Holding.move_file(_, file) returned _ or was_found_held(file) or was_missed(file)
    }
  }

  // None of these replaces a file.
  claim never uses files except [
    files.read,
    io.Folder.make_folders,
    io.Folder.sync,
    io.Folder.rename_new,
    Holding.copy_across,
    Holding.remove_leftover,
  ]

  var pending = List<OriginalFile>()
  for at, file in original.files {
    invariant every done in original.files[..at] {
      pending.has(done) or was_found_held(done) or was_missed(done)
    }

    match @check_move(file, original) {
      :pending => pending.push(file)
      :moved(day) => @sync_earlier_move(file.path, day)
      :missing => {}
    }
  }

  // Sidecars go first, so that a main file that has moved has left none behind.
  pending.sort_by(file => not names.is_sidecar(file.path))
  for at, file in pending {
    invariant every done in pending[..at] { Holding.move_file(_, done) returned _ }

    @move_file(file)
  }

  not pending.is_empty()
}

// Fails if the file keeps its original from moving.
fn Holding.check_move(self, file: OriginalFile, original: Original) -> Progress {
  if file.was_gone { return :missing }

  in_place = @look_in_place(file, original)
  if in_place.has_left {
    in_tree = @look_in_tree(file, original)
    in_tree.require_no_obstacle(file.path)
    return if in_tree.day_held() is some(day) { :moved(day) } else { :missing }
  }

  // The editor judged the original as it was, and not whatever has taken its place.
  if in_place is :changed { fail Stuck { path: file.path, obstacle: :changed } }

  if @tree.exists(held_path(@today, file.path)) and not @has_copy_of(file.path, @today) {
    fail Stuck { path: file.path, obstacle: :taken }
  }

  :pending
}

// The run that moved the file may have stopped before that was safe from a power cut.
fn Holding.sync_earlier_move(edit self, path: Str, day: Str) {
  away = names.folder_of(held_path(day, path))
  if @synced_folders.has(away) { return }

  @tree.sync(away)
  home = names.folder_to_list(names.folder_of(path))
  if @originals.exists(home) { @originals.sync(home) }
  @synced_folders.add(away)
}

fn Holding.move_file(edit self, file: OriginalFile) {
  claim if succeeds {
    io.Folder.rename_new(_, file.path) returned _ or io.Folder.remove(_, file.path) returned _
  }

  path = file.path
  target = held_path(@today, path)
  folder = names.folder_of(target)
  if not @made_folders.has(folder) {
    @tree.make_folders(folder)
    @made_folders.add(folder)
  }

  @originals.rename_new(path, target, into: @tree) catch e {
    if e.reason is not :cross_device | :exists { fail e }
    if not @tree.exists(target) { @copy_across(path, target) }
    @remove_leftover(file)
  }
}

// The copy appears whole or not at all, and keeps the file's times, and its mode less the umask.
fn Holding.copy_across(self, path: Str, target: Str) {
  claim never uses files except [files.read, file_details.copy_new]
  claim before file_details.copy_new(source, destination, _) {
    @originals_path.inside(path) == some(source) and @tree_path.inside(target) == some(destination)
  }

  from = @originals_path.inside(path) else fail @originals.error(path, :invalid)
  to = @tree_path.inside(target) else fail @tree.error(target, :invalid)
  file_details.copy_new(from, to)
}

// Finishes a move once the file is in both trees. Nothing else removes a file from its place.
fn Holding.remove_leftover(self, file: OriginalFile) {
  claim before io.Folder.remove(_, removed, _) {
    last Holding.has_copy_of(_, removed, @today) returned true
  }

  // The copy and its name are safe from a power cut first.
  claim before io.Folder.remove(_, removed, _) {
    is_synced(@tree, "{@today}/{removed}")
      and is_synced(@tree, names.folder_of("{@today}/{removed}"))
  }

  path = file.path
  if not @has_copy_of(path, @today) { fail Stuck { path, obstacle: :taken } }

  // A copy that was there already may have another time, by which `restore` wouldn't know it.
  if @tree.stat(held_path(@today, path)) is some(held)
      and not is_about(held.modified, file.modified) {
    set_time(@tree, held_path(@today, path), file.modified)
  }

  @tree.sync(held_path(@today, path))
  @tree.sync(names.folder_of(held_path(@today, path)))
  @originals.remove(path)
}

spec fn was_found_held(file: OriginalFile) -> Bool {
  Holding.look_in_tree(_, file) returned :held(_) | :rewritten(_, _)
}

// It's a sidecar that was found in neither tree, now or when its move was planned.
spec fn was_missed(file: OriginalFile) -> Bool {
  file.was_gone
    or (names.is_sidecar(file.path)
      and Holding.look_in_place(_, file) returned :empty | :not_a_file | :newcomer
      and Holding.look_in_tree(_, file) returned :missing)
}
