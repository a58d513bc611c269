// What the scenes share. One subject's own helpers are at the top of its file.
import file_details
import io
import json
import system
import server/scenarios {
  CommandResult, read_file, read_file_bytes, remove_file, run_command, write_file,
}
import ../batch { Batch }

// The command lines.

pub const send = "send batch.json --previews out --originals raw"
pub const arrive = "arrive batch.json --received laptop"
pub const review = "review batch.json --returned laptop"
pub const apply = "apply batch.json --returned laptop --originals raw --holding held"
pub const restore = "restore batch.json --originals raw --holding held"
pub const release = "release batch.json"

// Values that several subjects use.

pub const today = "2027-03-01"
pub const sent_time = system.FileTime.from_seconds(1_100_000_000, 500)
pub const six = "quay/1 quay/2 quay/3 quay/4 quay/5 quay/6"
pub const mixed_names = "Wharf/C Wharf/D Wharf/E Wharf/a Wharf/b pier/1 pier/2 pier/3 quay/8 quay/9 quay/10 quay/11 quay/12"
pub const others_wait = "confirm      the other deletions wait, as a failed copy may have lost her favorites. To reject them anyway, add --partial"

// Reading what a run prints.

// A run that prints these lines.
pub fn prints(lines: [Str], exit_code: Int = 0) -> CommandResult {
  CommandResult { exit_code, stdout: "{lines.join("\n")}\n" }
}

// A run that stops with this error.
pub fn refuses(message: Str) -> CommandResult {
  CommandResult { exit_code: 2, stderr: "cull: {message}\n" }
}

// The originals that a review with these options gives this verdict.
pub fn judged(verdict: Str, options: Str = "") -> Text {
  lines = run_command("{review} {options}").stdout.lines()
  lines.filter_map(line => line.strip_prefix("{verdict} ")?.trim()).join(" ")
}

// The machine's disk.

pub fn make_folders(path: Path) {
  scenarios.main_host().run_function(() => io.make_folders(path))
}

pub fn make_link(target: Path, at: Path) {
  scenarios.main_host().run_function(() => file_details.make_symlink(target, at))
}

pub fn move_on_disk(from: Path, to: Path) {
  scenarios.main_host().run_function(() => io.rename(from, to))
}

pub fn remove_tree(path: Path) {
  scenarios.main_host().run_function(() => io.remove_tree(path))
}

pub fn set_mode(path: Path, mode: Int) {
  scenarios.main_host().run_function(() => file_details.chmod(path, mode))
}

pub fn set_time(path: Path, modified: system.FileTime) {
  scenarios.main_host().run_function(() => file_details.set_times(path, modified, modified))
}

// Only a folder that exists can be mounted.
pub fn hold_on_another_disk(tree: Str = "held") {
  make_folders("./{tree}")
  scenarios.main_host().edit_disk(disk => disk.mount(tree))
}

pub fn time_of(path: Path) -> system.FileTime {
  scenarios.main_host().run_function(() => io.open(path).stat().modified)
}

// The files below a folder of the machine.
pub fn files_in(folder: Str) -> Text {
  paths = scenarios.main_host().edit_disk(disk => disk.files.keys())
  paths.filter_map(path => path.strip_prefix("{folder}/")).sorted().join(" ")
}

// Each file and link below the folder, with its time and contents.
pub fn contents_of(folder: Str) -> List<(Text, system.FileTime, Text?)> {
  all_entries().filter(entry => entry.stat.kind is not :folder).filter_map(entry => {
    (Text(try entry.name.strip_prefix("{folder}/")), entry.stat.modified, read_file(entry.name))
  })
}

pub fn all_entries() -> List<io.Entry> {
  scenarios.main_host().run_function(() => io.Folder.open_to_read(".").walk(enter: _ => true))
}

pub fn read_record() -> Batch { json.decode<Batch>(read_file("batch.json") else "") }

// A batch, and what the editor does to it. `names` are separated by spaces.

// Makes an original and a preview for each name, such as "quay/1", or a further crop for
// "quay/1@b".
pub fn export(names: Str) {
  for name in names.words() {
    original = name.cut('@').0
    write_file("raw/{original}.CR2", "raw {original}")
    write_file("out/{name}.jpg", "preview {name}")
  }
}

pub fn copy_to_laptop(names: Str) {
  for name in names.words() { write_file("laptop/{name}.jpg", "preview {name}") }
}

// Sends a batch, all of which arrives.
pub fn deliver(names: Str) {
  export(names)
  expect run_command(send).exit_code == 0
  copy_to_laptop(names)
  expect run_command(arrive).exit_code == 0
}

// Sends what has been exported, and records that all of it arrived. It puts nothing on the laptop.
pub fn deliver_as_exported() {
  expect run_command(send).exit_code == 0
  expect run_command("arrive batch.json --received out").exit_code == 0
}

pub fn delete(names: Str) {
  for name in names.words() { remove_file("laptop/{name}.jpg") }
}

pub fn rename(from: Str, to: Str) {
  write_file("laptop/{to}", read_file_bytes("laptop/{from}") else panic("no {from}"))
  remove_file("laptop/{from}")
}

// Marks originals in the record, and moves nothing.
pub fn spare(names: Str) {
  var sent = read_record()
  for name in names.words() { sent.spared.add(name) }
  write_file("batch.json", sent.encode())
}

// The editor rejects quay/4, which has these sidecars. Nothing has moved yet.
pub fn reject_quay_4(sidecars: Str = "4.xmp") {
  for name in sidecars.words() { write_file("raw/quay/{name}", "no keywords") }
  deliver(six)
  delete("quay/4")
}

// The editor rejects quay/1. One of its sidecars was rewritten, one deleted and one added. Nothing
// has moved yet.
pub fn reject_quay_1_after_edits() {
  for name in ["1.pp3", "1.xmp"] { write_file("raw/quay/{name}", "as sent") }
  deliver("quay/1 quay/2")
  delete("quay/1")
  remove_file("raw/quay/1.pp3")
  write_file("raw/quay/1.xmp", "keywords")
  write_file("raw/quay/1@square.xmp", "crop")
}

// What restore says of that original, since the deleted sidecar may be in another holding tree.
pub fn restored_after_edits() -> CommandResult {
  prints(
    ["missing      quay/1.pp3", "restored     quay/1", "1 restored, 0 in place, 0 stuck"],
    exit_code: 1,
  )
}

pub const restored_quay_4 = "restored     quay/4\n1 restored, 0 in place, 0 stuck"

// The holding tree.

// Puts another picture in the holding tree, with the path and the size of quay/1.
pub fn hold_lookalike(day: Str) {
  write_file("held/{day}/quay/1.CR2", "RAW QUAY/X")
  set_time("held/{day}/quay/1.CR2", system.FileTime.from_seconds(1_000_000_000))
}

// Runs apply with the holding tree on another disk, while this file can't be read.
pub fn apply_as_far_as(unreadable: Path) {
  hold_on_another_disk()
  set_mode(unreadable, 0)
  expect run_command(apply).exit_code == 1
  set_mode(unreadable, 0o644)
}

// Runs restore, after a dry run that has to answer the same and change nothing.
pub fn rehearse_and_restore(options: Str) -> CommandResult {
  before = (read_file("batch.json"), all_entries())
  rehearsal = run_command("{restore} {options} --dry-run")
  expect (read_file("batch.json"), all_entries()) == before
  expect run_command("{restore} {options}") == rehearsal
  rehearsal
}
