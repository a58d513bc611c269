// Acts out the tools that copy a tree by name, on shoots that are nested or have similar names.
import system { FileTime }
import ./batch { Original, OriginalFile }
import ./names
import ./survey { Found }
import ./verdicts { Confirmations }

table Place  | folder: Str {
  top        | "."
  bracketed  | "(old)"
  plain      | "pier"
  nested     | "pier/day"
  nested_2   | "pier/day-2"
  spaced     | "pier 2"
  dashed     | "pier-2"
  dashed_day | "pier-2/day"
  numbered   | "pier2"
  padded     | "pier02"
  tenth      | "pier10"
  upper      | "Pier"
  upper_day  | "Pier/day"
}

table Name | stem: Str {
  a        | "a"
  day      | "day"
  e        | "e"
  pier     | "pier"
  z        | "z"
  upper_e  | "E"
  nine     | "9"
  ten      | "10"
}

type Previews = List<(Place, Name)> where it.size <= 12

table Tool       | order: Order {
  rsync          | :rsync
  tar            | :depth_first
  python_walk    | :files_first
  sorted_files   | :whole_paths
  sorted_folders | :whole_folders
}

// Whose order of names a tool uses.
table Habit    | sorting: Sorting {
  c_library    | :by_bytes
  file_manager | :file_manager
}

// A name's pieces, and then the name itself for a tie. A piece is a byte, or a padded number.
type Rank = (List<(u8, List<u8>)>, List<u8>)

fn Habit.rank(self, name: [u8]) -> Rank {
  if self is :c_library { return ([], copy name) }

  var pieces = List<(u8, List<u8>)>()
  for run in name.chunks_by(byte => byte.is_digit()) {
    if run[0].is_digit() {
      pieces.push(('5', concat(["0".repeat(255 - run.size), run])))
    } else {
      for byte in run { pieces.push((byte.lower_ascii(), [])) }
    }
  }

  (pieces, copy name)
}

// A folder's name keeps its slash.
fn Habit.ranks(self, path: Str) -> List<Rank> {
  system.raw_name_bytes(path).split_inclusive('/').map(name => @rank(name))
}

fn Habit.sorted(self, paths: [Text]) -> List<Text> { paths.sorted_by(path => @ranks(path)) }

fn Tool.copy_order(self, paths: [Text], habit: Habit) -> List<Text> {
  match self {
    :sorted_files => habit.sorted(paths)
    :sorted_folders =>
      habit.sorted(paths).sorted_by(path => habit.ranks(names.folder_of("./{path}")))
    :rsync | :tar | :python_walk => @walk(paths, habit)
  }
}

fn Tool.walk(self, paths: [Text], habit: Habit) -> List<Text> {
  files = habit.sorted(paths.filter(path => not path.has('/')))
  folders = Set.of(paths.filter(path => path.has('/')).map(path => Text(path.cut('/').0))).keys()
  entries = match self {
    :rsync => files + folders.sorted_by(folder => habit.ranks("{folder}/"))
    :python_walk => files + habit.sorted(folders)
    else => habit.sorted(files + folders)
  }

  var copied = List<Text>()
  for entry in entries {
    if files.has(entry) { copied.push(entry) }
    below = paths.filter_map(path => Text(try path.strip_prefix("{entry}/")))
    for path in @walk(below, habit) { copied.push("{entry}/{path}") }
  }

  copied
}

fn paths_of(previews: Previews) -> List<Text> {
  Set.of(previews.map(((place, name)) => names.join(place.folder, "{name.stem}.jpg"))).keys()
}

// Returns the previews whose originals are rejected unasked. With --partial, one tail can't cover
// for another that was overlooked.
fn rejected(delivered: [Text], back: [Text]) -> List<Text> {
  var shoots = List<Shoot>()
  for folder, paths in delivered.sorted().group_by(path => Text(names.folder_of(path))) {
    originals = paths.map(path => Original {
      name: path,
      files: [OriginalFile { path, size: 9, modified: FileTime.from_seconds(0) }],
      previews: [Preview { path, fingerprint: path, has_arrived: true }],
    })

    shoots.push(Shoot { folder, originals })
  }

  sent = Batch { sent_at: Moment.epoch(), shoots: shoots.sorted_by(shoot => shoot.folder) }
  returned = Returned(sent, back.map(path => Found { path, size: 9, fingerprint: path }))
  rulings = verdicts.judge(sent, returned, Confirmations { is_partial: true })
  rulings.filter(ruling => ruling.verdict is :rejected).map(ruling => ruling.original.name)
}

test "whichever tool broke off, nothing is rejected if it lost three previews or more" (
  previews: Previews,
  tool: Tool,
  habit: Habit,
) {
  paths = tool.copy_order(paths_of(previews), habit)
  for count in 0..paths.size - 2 { expect rejected(paths, paths[..count]) == [] }
}

// The hyphen and the underscore lie on either side of the digits, and between the two cases.
table Piece | text: Str {
  zero      | "0"
  one       | "1"
  nine      | "9"
  huge      | "18446744073709551616000000000000000000000"
  lower     | "a"
  upper     | "A"
  last      | "Z"
  hyphen    | "-"
  low_line  | "_"
  accent    | "é"
  capital   | "É"
  latin_1   | "\u{10FEA9}"  // stands for the byte A9, which sorts before any accent in UTF-8
}

type Spelling = List<Piece> where 1 <= it.size <= 4
type Spellings = List<Spelling> where it.size <= 12

fn spelled(spelling: Spelling) -> Text { spelling.map(piece => piece.text).join("") }

test "whatever a shoot's names, nothing is rejected if a copy lost its last three or more" (
  spellings: Spellings,
  habit: Habit,
) {
  paths = habit.sorted(Set.of(spellings.map(name => "quay/{spelled(name)}.jpg")).keys())
  later: List<Text> = ["wharf/1.jpg"]
  for count in 0..paths.size - 2 { expect rejected(paths + later, paths[..count] + later) == [] }
}

type Paths = List<(Spelling?, Spelling?, Spelling)> where it.size <= 12

test "the keys put a tree in the order that its tool copies it" (
  drawn: Paths,
  previews: Previews,
  tool: Tool,
  habit: Habit,
) {
  spelled_paths = drawn.map(((parent, folder, name)) => {
    folders = [parent, folder].filter_map(part => "{spelled(try part)}/")
    "{folders.join("")}{spelled(name)}.jpg"
  })

  paths = Set.of(spelled_paths + paths_of(previews)).keys()
  expect paths.sorted_by(path => tool.order.key(path, habit.sorting))
    == tool.copy_order(paths, habit)
}

test "a file manager's order, written out" {
  latin_1 = system.decode_file_name([0xc0])
  huge = "9".repeat(200)
  paths: List<Text> = [
    "-",
    "0",
    "00",
    "01",
    "1",
    "1a",
    "01b",
    "9",
    "10",
    huge,
    "1{huge}",
    "_",
    "A",
    "a",
    "B",
    latin_1,
    "É",
    "é",
  ]

  expect paths.reversed().sorted_by(path => Sorting.file_manager.key(path)) == paths

  tree: List<Text> = ["Pier/2", "Pier/day/3", "pier/1", "pier/day/1", "quay9/1", "quay10/1"]
  expect tree.reversed().sorted_by(path => Order.rsync.key(path, :file_manager)) == tree
}

test "deletions that no tool's broken copy would explain are rejected" (
  previews: Previews,
  deleted: List<(Place, Name)>,
) {
  gone = paths_of(previews.filter(preview => deleted.has(preview)))
  paths = paths_of(previews)
  back = paths.filter(path => not gone.has(path))
  copies = Habit.all.flat_map(habit => Tool.all.map(tool => tool.copy_order(paths, habit)))
  for path in gone {
    shoot = paths.filter(other => names.folder_of(other) == names.folder_of(path))
    runs = (copies + Habit.all.map(habit => habit.sorted(shoot))).map(order => {
      copy order[(order.find_last_where(other => back.has(other)) else -1) + 1..]
    })

    is_in_doubt =
      not back.any(other => shoot.has(other)) or runs.any(run => run.size >= 3 and run.has(path))
    expect rejected(paths, back).has(path) == not is_in_doubt
  }
}
