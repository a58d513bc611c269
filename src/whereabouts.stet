// Says where a recorded file is now. Nothing here changes a disk.
//
// There are two places to look, with `look_in_place` and `look_in_tree`. The second takes a call
// for each date, so `apply` only makes it if the first leaves a doubt. `restore` always makes it,
// since it puts back whatever is held, and only needs to know whether the old place is empty.
//
// A main file is only known by its path, size and time, and its original is stuck without it. Photo
// programs add, rewrite and delete sidecars, so those have cases of their own in both answers.
part of holding

const coarsest_time_seconds = 2  // FAT rounds a file's time to this.

// What's in a file's old place, and whether `apply` takes it that the file has left.
table InPlace | has_left: Bool {
  unchanged   | false
  changed     | false
  empty       | true
  not_a_file  | true  // A link or a folder has a sidecar's name.
  newcomer    | true  // A sidecar appeared there after the recorded one had moved or gone.
}

// What the holding tree has of a file.
type InTree =
  // It's under this date, with the recorded size and time.
  | held(day: Text)
  // It's a sidecar that differs from the record, but is under the same date as a main file.
  | rewritten(day: Text, modified: FileTime)
  // It's a sidecar that isn't there, or only behind a link. That holds nothing back.
  | missing
  // Only the time differs, so this is either another file or a copy that lost its time.
  | lookalike(day: Text)
  // It's a main file, and a link hides a date that it may be under.
  | behind_link(io.Error)
  // It's a main file that isn't there.
  | lost

// The date of the file that's certainly this one.
table InTree.day_held(self) -> Text? {
  :held(day) or :rewritten(day, _)                      => day
  :missing or :lookalike(_) or :behind_link(_) or :lost => none
}

// For a file that has left its place, fails if this answer makes its original stuck. One that's
// still there may never have moved, so then nothing in the holding tree is an error.
fn InTree.require_no_obstacle(self, path: Str) {
  match self {
    :held(_) | :rewritten(_, _) | :missing => {}
    :lookalike(_) => fail Stuck { path, obstacle: :unrecognized }
    :behind_link(error) => fail error
    :lost => fail Stuck { path, obstacle: :lost }
  }
}

fn Holding.look_in_place(self, file: OriginalFile, original: Original) -> InPlace {
  stat = @originals.stat(file.path) else return :empty
  is_unchanged = stat.kind is :file and stat.size == file.size and stat.modified == file.modified
  if names.is_sidecar(file.path) {
    if stat.kind is not :file { return :not_a_file }
    if file.was_gone or @is_newcomer(file, original, is_unchanged) { return :newcomer }
  }

  if is_unchanged { :unchanged } else { :changed }
}

// Whether the sidecar that's in this one's place came after it had moved.
fn Holding.is_newcomer(self, file: OriginalFile, original: Original, is_unchanged: Bool) -> Bool {
  if is_unchanged and @has_main_file_in_place(original) { return false }

  match @look_in_tree(file, original) {
    :held(_) => not is_unchanged  // An interrupted move leaves the same file in both trees.
    :rewritten(_, _) => true
    :missing | :lookalike(_) | :behind_link(_) | :lost => false
  }
}

// Finds the newest file that's certainly this one, or else the newest that may be.
fn Holding.look_in_tree(self, file: OriginalFile, original: Original) -> InTree {
  claim if succeeds and result.day_held() is some(day) { was_known_in(@tree, day, file, original) }
  claim if succeeds and result is :missing { names.is_sidecar(file.path) }
  claim if succeeds and result is :behind_link(_) | :lost { not names.is_sidecar(file.path) }

  var lookalike: Text? = none
  for day in @days {
    found = @tree.stat(held_path(day, file.path)) catch e {
      if e.reason is not :link { fail e }

      // No link is followed, so a sidecar that's behind one counts as being in another tree.
      if names.is_sidecar(file.path) { continue }
      return :behind_link(e)
    }

    stat = found else continue
    if stat.kind is not :file { continue }

    if is_recognized(file, stat) { return :held(day) }
    if names.is_sidecar(file.path) and @has_main_file_under(day, original) {
      return :rewritten(day, stat.modified)
    }

    if lookalike is none and stat.size == file.size { lookalike = day }
  }

  if lookalike is some(day) { return :lookalike(day) }
  if names.is_sidecar(file.path) { :missing } else { :lost }
}

fn Holding.has_main_file_in_place(self, original: Original) -> Bool {
  original.files.any(file => not names.is_sidecar(file.path) and @originals.exists(file.path))
}

fn Holding.has_main_file_under(self, day: Str, original: Original) -> Bool {
  claim if succeeds and result { was_main_file_seen_in(@tree, day, original) }

  for file in original.files {
    if names.is_sidecar(file.path) { continue }
    if @tree.stat(held_path(day, file.path)) is some(stat) and is_recognized(file, stat) {
      return true
    }
  }

  false
}

fn is_recognized(file: OriginalFile, held: io.Stat) -> Bool {
  held.kind is :file and held.size == file.size and is_about(held.modified, file.modified)
}

fn is_about(found: FileTime, recorded: FileTime) -> Bool {
  gap = i128(found.seconds) - i128(recorded.seconds)
  -coarsest_time_seconds <= gap <= coarsest_time_seconds
}

// The same answers, for a whole original.

// Whether none of its recorded files is still to move.
fn Holding.has_left(self, original: Original) -> Bool {
  original.files.all(file => @look_in_place(file, original).has_left)
}

// A file that a person may want to put back, by its path in the holding tree.
pub data Held { path: Text, is_lookalike: Bool }

// Lists what the holding tree has of the files whose places are empty.
pub fn Holding.list_held(self, original: Original) -> List<Held> {
  original.files.filter(file => not @originals.exists(file.path)).filter_map(file => {
    match @look_in_tree(file, original) {
      :held(day) | :rewritten(day, _) => Held {
        path: held_path(day, file.path),
        is_lookalike: false,
      }
      :lookalike(day) => Held { path: held_path(day, file.path), is_lookalike: true }
      :behind_link(error) => fail error
      :missing | :lost => none
    }
  })
}

// Whether `restore` would have a file to put back or to ask about. That includes one whose place
// isn't empty, as after an interrupted move.
pub fn Holding.holds_any_of(self, original: Original) -> Bool {
  original.files.any(file => @look_in_tree(file, original).day_held() is not none)
    or not @list_held(original).is_empty()
}

// The file was under this date as recorded, or it's a sidecar that was there with a main file.
spec fn was_known_in(tree: io.Folder, day: Str, file: OriginalFile, original: Original) -> Bool {
  was_seen_in(tree, day, file)
    or (names.is_sidecar(file.path)
      and was_main_file_seen_in(tree, day, original)
      and any io.Folder.stat(folder, path) returned some(stat) {
        identical(folder, tree) and path == "{day}/{file.path}" and stat.kind is :file
      })
}

spec fn was_main_file_seen_in(tree: io.Folder, day: Str, original: Original) -> Bool {
  any file in original.files {
    not names.is_sidecar(file.path) and was_seen_in(tree, day, file)
  }
}

// A regular file with the recorded size and time was at the old path under this date. Some disks
// round a time by as much as two seconds.
spec fn was_seen_in(tree: io.Folder, day: Str, file: OriginalFile) -> Bool {
  any io.Folder.stat(folder, path) returned some(stat) {
    identical(folder, tree)
      and path == "{day}/{file.path}"
      and stat.kind is :file
      and stat.size == file.size
      and file.modified.seconds - 2 <= stat.modified.seconds <= file.modified.seconds + 2
  }
}
