// Works out whose each sidecar is, in a shoot's folder as it is now.
import io
import ./batch { Original, OriginalFile }
import ./names
import ./pairing

// Groups the sidecars among the folder's entries by their original's name. `recorded` is all of the
// shoot's originals, whose files still count after they've moved.
pub fn by_original(
  folder: Str,
  recorded: [Original],
  entries: [io.Entry],
) -> Map<Text, List<OriginalFile>> {
  // Nothing passes for a sidecar but a regular file in this folder that has a sidecar's name.
  claim every _, group in result {
    every file in group {
      any entry in entries { describes(file, folder, entry) }
    }
  }

  // None is overlooked.
  claim every entry in entries {
    entry.stat.kind is not :file or not names.is_sidecar(entry.name) or any _, group in result {
      any file in group { describes(file, folder, entry) }
    }
  }

  files = entries.filter(entry => entry.stat.kind is :file)
  owners = Owners(recorded, files)
  var found = Map<Text, List<OriginalFile>>()
  for at, entry in files {
    invariant every _, group in found {
      every file in group {
        any each in entries { describes(file, folder, each) }
      }
    }

    invariant every done in files[..at] {
      not names.is_sidecar(done.name) or any _, group in found {
        any file in group { describes(file, folder, done) }
      }
    }

    if not names.is_sidecar(entry.name) { continue }

    found.get_or_insert(owners.of(entry.name), []).push(OriginalFile {
      path: names.join(folder, entry.name),
      size: entry.stat.size,
      modified: entry.stat.modified,
    })
  }

  found
}

spec fn describes(sidecar: OriginalFile, folder: Str, entry: io.Entry) -> Bool {
  entry.stat.kind is :file
    and names.is_sidecar(entry.name)
    and pairing.records(sidecar, folder, entry)
}

// The names in one folder that a sidecar can be named after.
type Owners { by_recorded_file: Map<Text, Text>, files: Set<Text>, originals: Set<Text> }

fn Owners.new(recorded: [Original], present: [io.Entry]) -> Owners {
  var by_recorded_file = Map<Text, Text>()
  for original in recorded {
    for file in original.files { by_recorded_file[names.file_name(file.path)] = original.name }
  }

  files = by_recorded_file.keys() + present.map(entry => entry.name)
  pictured = names.with_pictures(files)
  stems = files.filter(name => not names.is_sidecar(name)).map(name => Text(names.stem(name)))

  // A recorded original keeps its sidecars, even if its name would now be taken for a crop's.
  originals = recorded.map(original => original.name)
    + stems.filter(stem => not names.is_mere_crop(stem, pictured))
  Owners { by_recorded_file, files: Set.of(files), originals: Set.of(originals) }
}

// As with previews, an original of the exact name wins over one that it could be a crop of.
fn Owners.of(self, sidecar: Str) -> Text {
  if @by_recorded_file.get(sidecar) is some(owner) { return owner }

  stem = names.stem(sidecar)
  picture = if @files.has(stem) { names.stem(stem) } else { stem }
  if @originals.has(picture) { picture } else { names.without_crop_label(picture) }
}
