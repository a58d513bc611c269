// Moves one file from one tree to the other. Both directions take the same steps, and what's meant
// to differ between them is in the table of directions. Each caller first gets the new folder ready
// in its own way, and `restore` has one step more, `set_time_ahead`.
part of holding

const piece_size = 1 << 20

type Tree = originals | holding

// A file that's in the way is reported by the tree that it's in. The holding disk may round times,
// so a file there is only given another if it wouldn't be recognized. Among the originals, `apply`
// takes the smallest difference for a change.
table Direction | from: Tree | to: Tree   | when_taken: Obstacle | needs_exact_time: Bool {
  out           | :originals | :holding   | :taken               | false
  back          | :holding   | :originals | :occupied            | true
}

data Transfer {
  direction: Direction,
  file: OriginalFile,
  day: Text,           // the date that it's held under, or is to be
  modified: FileTime,  // the time that it's to have once it has moved
}

fn Transfer.path_in(self, tree: Tree) -> Text {
  if tree is :holding { held_path(@day, @file.path) } else { @file.path }
}

fn Holding.folder(self, tree: Tree) -> read io.Folder {
  if tree is :holding { @tree } else { @originals }
}

fn Holding.whole_path(self, transfer: Transfer, tree: Tree) -> Path {
  top = if tree is :holding { @tree_path } else { @originals_path }
  path = transfer.path_in(tree)
  top.inside(path) else fail @folder(tree).error(path, :invalid)
}

// Renames the file. If the trees are on two disks, or an interrupted move has left the file in
// both, it's copied as needed and then removed. Its new folder has to be there already.
fn Holding.transfer(self, transfer: Transfer) {
  // It goes between its old path and that path under the date, whether it's renamed or copied.
  claim before io.Folder.rename_new(source, from, to, _, into) {
    is_start(self, transfer, source, from)
      and into is some(destination)
      and is_end(self, transfer, destination, to)
  }

  claim before file_details.copy_new(from, to, _) {
    home = @originals_path.inside(transfer.file.path)
    held = @tree_path.inside("{transfer.day}/{transfer.file.path}")
    if transfer.direction is :out {
      home == some(from) and held == some(to)
    } else {
      held == some(from) and home == some(to)
    }
  }

  claim before Holding.remove_source(holding, finished) {
    identical(holding, self) and finished == transfer
  }

  claim if succeeds {
    any io.Folder.rename_new(source, from) returned _ { is_start(self, transfer, source, from) }
      or any io.Folder.remove(source, from) returned _ { is_start(self, transfer, source, from) }
  }

  // None of these replaces a file.
  claim never uses files except [
    files.read,
    io.Folder.rename_new,
    file_details.copy_new,
    Holding.remove_source,
  ]

  from = transfer.direction.from
  to = transfer.direction.to
  target = transfer.path_in(to)
  @folder(from).rename_new(transfer.path_in(from), target, into: @folder(to)) catch e {
    if e.reason is not :cross_device | :exists { fail e }

    // A copy appears whole or not at all, and keeps the file's times, and its mode less the umask.
    if not @folder(to).exists(target) {
      file_details.copy_new(@whole_path(transfer, from), @whole_path(transfer, to))
    }

    @remove_source(transfer)
  }
}

// Finishes a move once the file is in both trees. Nothing else removes a file.
fn Holding.remove_source(self, transfer: Transfer) {
  claim before io.Folder.remove(source, removed, _) {
    is_start(self, transfer, source, removed)
      and last Holding.has_copy_of(_, transfer.file.path, transfer.day) returned true
  }

  // The copy and its name are safe from a power cut first.
  claim before io.Folder.remove(_, _, _) {
    if transfer.direction is :out {
      is_synced(@tree, "{transfer.day}/{transfer.file.path}")
    } else {
      is_synced(@originals, transfer.file.path)
    }
  }

  claim never uses files except [
    files.read,
    io.Folder.sync,
    file_details.set_metadata,
    io.Folder.remove,
  ]

  direction = transfer.direction
  if not @has_copy_of(transfer.file.path, transfer.day) {
    fail Stuck { path: transfer.file.path, obstacle: direction.when_taken }
  }

  // A copy that was there already may have another time, by which no later run would know it.
  destination = @folder(direction.to)
  target = transfer.path_in(direction.to)
  if direction.needs_exact_time
      or (destination.stat(target) is some(stat)
        and not is_about(stat.modified, transfer.modified)) {
    set_time(destination, target, transfer.modified)
  }

  destination.sync(target)
  destination.sync(names.folder_to_list(names.folder_of(target)))
  @folder(direction.from).remove(transfer.path_in(direction.from))
}

// Only a file's owner may set its time, so one that's right is left alone.
fn set_time(tree: io.Folder, path: Str, modified: FileTime) {
  if tree.stat(path)?.modified == modified { return }

  file_details.set_metadata(tree, path, modified: modified)
  tree.sync(path)
}

// Whether that day's folder has the same bytes as this original, as after an interrupted move.
fn Holding.has_copy_of(self, path: Str, day: Str) -> Bool {
  claim if succeeds
      and result
      and @originals.name_of(path) returns ours
      and @tree.name_of("{day}/{path}") returns theirs {
    any has_same_bytes(first, second) returned true { first.name == ours and second.name == theirs }
  }

  held = held_path(day, path)
  if @tree.stat(held)?.kind != :file { return false }

  // If the day's folder is the tree of originals under another name, the file isn't its own copy.
  home = @originals.stat(names.folder_to_list(names.folder_of(path))) else return false
  away = @tree.stat(names.folder_of(held)) else return false
  not home.is_same_file(away) and has_same_bytes(@originals.open(path), @tree.open(held))
}

fn has_same_bytes(first: io.File, second: io.File) -> Bool {
  claim never uses files except [files.read]
  claim every ours: List<u8>, theirs: List<u8> {
    if succeeds and io.holds(first.name, ours) and io.holds(second.name, theirs) {
      result == (ours == theirs)
    }
  }

  size = first.size()
  if second.size() != size { return false }

  for at in 0..size by piece_size {
    invariant every ours: List<u8>, theirs: List<u8> {
      if io.holds(first.name, ours) and io.holds(second.name, theirs) {
        ours.size == size
          and theirs.size == size
          and ours[..min(at, size)] == theirs[..min(at, size)]
      }
    }

    length = min(piece_size, size - at)
    piece = first.read_exact(at, length) else return false
    if second.read_exact(at, length) != piece { return false }
  }

  true
}

// Whether the transfer starts at this path of this tree.
spec fn is_start(holding: Holding, transfer: Transfer, tree: io.Folder, path: Str) -> Bool {
  if transfer.direction is :out {
    is_old_place(holding, transfer, tree, path)
  } else {
    is_held_place(holding, transfer, tree, path)
  }
}

spec fn is_end(holding: Holding, transfer: Transfer, tree: io.Folder, path: Str) -> Bool {
  if transfer.direction is :out {
    is_held_place(holding, transfer, tree, path)
  } else {
    is_old_place(holding, transfer, tree, path)
  }
}

spec fn is_old_place(holding: Holding, transfer: Transfer, tree: io.Folder, path: Str) -> Bool {
  identical(tree, holding.originals) and path == transfer.file.path
}

spec fn is_held_place(holding: Holding, transfer: Transfer, tree: io.Folder, path: Str) -> Bool {
  identical(tree, holding.tree) and path == "{transfer.day}/{transfer.file.path}"
}

// The file has been synced, and so has the folder that has its name.
spec fn is_synced(tree: io.Folder, file: Str) -> Bool {
  has_synced(tree, file) and has_synced(tree, names.folder_to_list(names.folder_of(file)))
}

spec fn has_synced(tree: io.Folder, path: Str) -> Bool {
  any io.Folder.sync(folder, synced) returned _ { identical(folder, tree) and synced == path }
}

spec fn has_same_trees(first: Holding, second: Holding) -> Bool {
  identical(first.originals, second.originals)
    and identical(first.tree, second.tree)
    and first.originals_path == second.originals_path
    and first.tree_path == second.tree_path
}
