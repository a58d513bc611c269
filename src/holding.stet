// Moves originals between their own tree and the holding tree, where each file is under a date and
// its old path: quay/4.CR2 is held as 2027-01-09/quay/4.CR2. No link is followed in either tree.
//
// whereabouts.stet says where a recorded file is now. For `apply`, following.stet works out which
// files an original has by now, and moving.stet moves them out. restoring.stet moves them back.
part following, moving, restoring, whereabouts

import file_details
import io
import system { FileTime }
import time
import ./batch { Original, OriginalFile }
import ./names
import ./orders { Sorting }
import ./sidecars

const piece_size = 1 << 20

pub type Holding {
  originals: io.Folder,
  pub readonly originals_path: Path,
  tree: io.Folder,
  pub readonly tree_path: Path,
  pub readonly today: Text,
  days: List<Text>,  // the dated folders that were already there, newest first
  _lock: io.Lock,    // on the originals, so that runs take turns

  // Making and syncing a folder is slow, so these remember what this run has done already.
  made_folders: Set<Text> = Set(),    // under today's date, for files to move into
  synced_folders: Set<Text> = Set(),  // in the holding tree, to finish an earlier run's moves
  ready_homes: Set<Text> = Set(),     // among the originals, for files to go back to
}

pub table Obstacle | message: Str {
  changed          | "has changed since the batch went out"
  lost             | "is in neither tree"
  unrecognized     | "is gone, and the held file of its name and size has another time"
  taken            | "would replace a file in the holding tree"
  occupied         | "would replace a file among the originals"
}

pub data Stuck { path: Text, obstacle: Obstacle }

pub fn Stuck.message(self) -> Text { "{@path} {@obstacle.message}" }

// Waits for any other run that's moving the same originals.
pub fn Holding.open(originals_path: Path, tree_path: Path, today: time.Date) -> Holding {
  claim if succeeds {
    result.today == "{today}"
      and result.originals_path == originals_path
      and result.tree_path == tree_path
  }

  claim if succeeds {
    (any io.Folder.open_to_edit(path) returned folder {
      path == originals_path and identical(folder, result.originals)
    })
      and any io.Folder.open_or_create(path) returned folder {
        path == tree_path and identical(folder, result.tree)
      }
  }

  originals = io.Folder.open_to_edit(originals_path)
  lock = originals.lock()
  tree = io.Folder.open_or_create(tree_path)
  days = tree.list_names().filter(name => time.Date.parse(name) is not none).reversed()
  Holding { originals, originals_path, tree, tree_path, today: "{today}", days, _lock: lock }
}

// Where a file is in the holding tree, if it moved on that day.
fn held_path(day: Str, path: Str) -> Text { "{day}/{path}" }

// Whether that day's folder has the same bytes as this original, as after an interrupted move.
fn Holding.has_copy_of(self, path: Str, day: Str) -> Bool {
  claim if succeeds
      and result
      and @originals.name_of(path) returns ours
      and @tree.name_of("{day}/{path}") returns theirs {
    any has_same_bytes(first, second) returned true { first.name == ours and second.name == theirs }
  }

  held = held_path(day, path)
  if @tree.stat(held)?.kind != :file { return false }

  // If the day's folder is the tree of originals under another name, the file isn't its own copy.
  home = @originals.stat(names.folder_to_list(names.folder_of(path))) else return false
  away = @tree.stat(names.folder_of(held)) else return false
  not home.is_same_file(away) and has_same_bytes(@originals.open(path), @tree.open(held))
}

fn has_same_bytes(first: io.File, second: io.File) -> Bool {
  claim never uses files except [files.read]
  claim every ours: List<u8>, theirs: List<u8> {
    if succeeds and io.holds(first.name, ours) and io.holds(second.name, theirs) {
      result == (ours == theirs)
    }
  }

  size = first.size()
  if second.size() != size { return false }

  for at in 0..size by piece_size {
    invariant every ours: List<u8>, theirs: List<u8> {
      if io.holds(first.name, ours) and io.holds(second.name, theirs) {
        ours.size == size
          and theirs.size == size
          and ours[..min(at, size)] == theirs[..min(at, size)]
      }
    }

    length = min(piece_size, size - at)
    piece = first.read_exact(at, length) else return false
    if second.read_exact(at, length) != piece { return false }
  }

  true
}

spec fn is_synced(tree: io.Folder, path: Str) -> Bool {
  any io.Folder.sync(folder, synced) returned _ { identical(folder, tree) and synced == path }
}
