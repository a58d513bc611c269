// Moves originals between their own tree and the holding tree, where each file is under a date and
// its old path: quay/4.CR2 is held as 2027-01-09/quay/4.CR2. No link is followed in either tree.
//
// whereabouts.stet says where a recorded file is now. For `apply`, following.stet works out which
// files an original has by now, and moving.stet moves them out. restoring.stet moves them back.
// Both check all of an original first, and then leave each file to transfer.stet.
part following, moving, restoring, transfer, whereabouts

import file_details
import io
import system { FileTime }
import time
import ./batch { Original, OriginalFile }
import ./names
import ./orders { Sorting }
import ./sidecars

pub type Holding {
  originals: io.Folder,
  pub readonly originals_path: Path,
  tree: io.Folder,
  pub readonly tree_path: Path,
  pub readonly today: Text,
  days: List<Text>,  // the dated folders that were already there, newest first
  _lock: io.Lock,    // on the originals, so that runs take turns

  // Making and syncing a folder is slow, so these remember what this run has done already.
  made_folders: Set<Text> = Set(),    // under today's date, for files to move into
  synced_folders: Set<Text> = Set(),  // in the holding tree, to finish an earlier run's moves
  ready_homes: Set<Text> = Set(),     // among the originals, for files to go back to
}

pub table Obstacle | message: Str {
  changed          | "has changed since the batch went out"
  lost             | "is in neither tree"
  unrecognized     | "is gone, and the held file of its name and size has another time"
  taken            | "would replace a file in the holding tree"
  occupied         | "would replace a file among the originals"
}

pub data Stuck { path: Text, obstacle: Obstacle }

// What came of a step with one original.
pub type Attempt<T> = ok(T) | stuck(reason: Text)

// An obstacle or a file error only makes that original stuck, so that a run can go on to the next.
pub fn attempt<T>(step: fn() -> T fails Stuck | io.Error) -> Attempt<T> {
  answer = step() catch e {
    return :stuck(match e {
      Stuck(file) => "{file.path} {file.obstacle.message}"
      io.Error(error) => error.unquoted()
    })
  }

  :ok(answer)
}

// Waits for any other run that's moving the same originals.
pub fn Holding.open(originals_path: Path, tree_path: Path, today: time.Date) -> Holding {
  claim if succeeds {
    result.today == "{today}"
      and result.originals_path == originals_path
      and result.tree_path == tree_path
  }

  claim if succeeds {
    (any io.Folder.open_to_edit(path) returned folder {
      path == originals_path and identical(folder, result.originals)
    })
      and any io.Folder.open_or_create(path) returned folder {
        path == tree_path and identical(folder, result.tree)
      }
  }

  originals = io.Folder.open_to_edit(originals_path)
  lock = originals.lock()
  tree = io.Folder.open_or_create(tree_path)
  days = tree.list_names().filter(name => time.Date.parse(name) is not none).reversed()
  Holding { originals, originals_path, tree, tree_path, today: "{today}", days, _lock: lock }
}

// Where a file is in the holding tree, if it moved on that day.
fn held_path(day: Str, path: Str) -> Text { "{day}/{path}" }
