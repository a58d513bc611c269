// The commands. Each one reads what it needs, asks the rules, and prints what happened.
import io
import system
import ./batch { Batch, Shoot }
import ./names
import ./pairing { Unusable }
import ./survey

// A reason to stop that isn't a file error, worded for the user.
pub data Refusal { message: Text }

pub fn send(record: Path, previews: Path, originals: Path) {
  tree = io.Folder.open_to_read(originals)
  require_outside(originals, previews, "the originals")
  files = survey.scan(previews).filter(file => not names.is_clutter(file.path))
  if files.is_empty() {
    fail Refusal { message: "there are no previews in that folder" }
  }

  var shoots = List<Shoot>(), unusable = List<Unusable>()
  for folder, group in files.group_by(file => Text(names.folder_of(file.path))) {
    beside = tree.list(
      if folder == names.top { "" } else { folder }
    ) catch io.Error { reason: :missing, .. } {
      []
    }

    (shoot, left_over) = pairing.pair(folder, group, beside)
    shoots.push(shoot)
    unusable.append(left_over)
  }

  // A preview that belongs to nothing may be a misnamed crop, which should keep its original.
  for file in unusable { warn("{file.path} {file.flaw.message}") }
  if not unusable.is_empty() { fail Refusal { message: "nothing was recorded" } }

  sent = Batch { sent_at: Clock.now(), shoots: shoots.sorted_by(shoot => shoot.folder) }
  io.save_new(record, sent.encode())
  original_count = shoots.sum(shoot => shoot.originals.size)
  say(
    "recorded {files.size.with_noun("preview", "previews")} of "
      + "{original_count.with_noun("original", "originals")} in "
      + shoots.size.with_noun("shoot", "shoots")
  )
}

fn require_outside(path: Path, previews: Path, what: Str) {
  if io.is_within(path, previews) {
    fail Refusal { message: "{what} can't be inside the folder of previews" }
  }
}

// Names come from other people's disks, so their control characters are escaped.
fn say(line: Str) { Console.line(system.unquoted_line(line)) }

pub fn warn(message: Str) { Log.line("cull: {system.unquoted_line(message)}") }
