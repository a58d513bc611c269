// Acts out the tools that copy a tree by name, on shoots that are nested or have similar names.
import system { FileTime }
import ./batch { Original, OriginalFile }
import ./names
import ./survey { Found }
import ./verdicts { Confirmations }

table Place  | folder: Str {
  top        | "."
  bracketed  | "(old)"
  plain      | "pier"
  nested     | "pier/day"
  nested_2   | "pier/day-2"
  spaced     | "pier 2"
  dashed     | "pier-2"
  dashed_day | "pier-2/day"
  numbered   | "pier2"
}

type Name = a | day | e | pier | z
type Pictures = List<(Place, Name)> where it.size <= 12

type Tool = rsync | tar | python_walk | sorted_files | sorted_folders

fn Tool.copy_order(self, paths: [Text]) -> List<Text> {
  match self {
    :sorted_files => paths.sorted()
    :sorted_folders => paths.sorted().sorted_by(path => Text(names.folder_of("./{path}")))
    :rsync | :tar | :python_walk => @walk(paths)
  }
}

fn Tool.walk(self, paths: [Text]) -> List<Text> {
  files = paths.filter(path => not path.has('/')).sorted()
  folders = Set.of(paths.filter(path => path.has('/')).map(path => Text(path.cut('/').0))).keys()
  entries = match self {
    :rsync => files + folders.sorted_by(folder => "{folder}/")
    :python_walk => files + folders.sorted()
    else => (files + folders).sorted()
  }

  var copied = List<Text>()
  for entry in entries {
    if files.has(entry) { copied.push(entry) }
    below = paths.filter_map(path => Text(try path.strip_prefix("{entry}/")))
    for path in @walk(below) { copied.push("{entry}/{path}") }
  }

  copied
}

fn paths_of(pictures: Pictures) -> List<Text> {
  Set.of(pictures.map(((place, name)) => names.join(place.folder, "{name.name}.jpg"))).keys()
}

// Returns the previews whose originals are rejected unasked.
fn rejected(delivered: [Text], back: [Text]) -> List<Text> {
  var shoots = List<Shoot>()
  for folder, paths in delivered.sorted().group_by(path => Text(names.folder_of(path))) {
    originals = paths.map(path => Original {
      name: path,
      files: [OriginalFile { path, size: 9, modified: FileTime.from_seconds(0) }],
      previews: [Preview { path, fingerprint: path, has_arrived: true }],
    })

    shoots.push(Shoot { folder, originals })
  }

  sent = Batch { sent_at: Moment.epoch(), shoots: shoots.sorted_by(shoot => shoot.folder) }
  returned = Returned(sent, back.map(path => Found { path, size: 9, fingerprint: path }))
  rulings = verdicts.judge(sent, returned, Confirmations {})
  rulings.filter(ruling => ruling.verdict is :rejected).map(ruling => ruling.original.name)
}

test "whichever tool broke off, nothing is rejected if it lost three previews or more" (
  pictures: Pictures,
  tool: Tool,
) {
  paths = tool.copy_order(paths_of(pictures))
  for count in 0..paths.size - 2 { expect rejected(paths, paths[..count]) == [] }
}

test "deletions that no tool's broken copy would explain are rejected" (
  pictures: Pictures,
  deleted: List<(Place, Name)>,
) {
  gone = paths_of(pictures.filter(picture => deleted.has(picture)))
  paths = paths_of(pictures)
  back = paths.filter(path => not gone.has(path))
  for path in gone {
    shoot = paths.filter(other => names.folder_of(other) == names.folder_of(path)).sorted()
    runs = (Tool.all.map(tool => tool.copy_order(paths)) + [shoot]).map(order => {
      copy order[(order.find_last_where(other => back.has(other)) else -1) + 1..]
    })

    is_in_doubt =
      not back.any(other => shoot.has(other)) or runs.any(run => run.size >= 3 and run.has(path))
    expect rejected(paths, back).has(path) == not is_in_doubt
  }
}
