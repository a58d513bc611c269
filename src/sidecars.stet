// Finds each original's sidecars, in a shoot's folder as it is now.
import io
import ./batch { Original, OriginalFile }
import ./names
import ./owners { Owners }
import ./pairing

// Groups the sidecars among the folder's entries by their original's name. `recorded` is all of the
// shoot's originals.
pub fn by_original(
  folder: Str,
  recorded: [Original],
  entries: [io.Entry],
) -> Map<Text, List<OriginalFile>> {
  // Nothing passes for a sidecar but a regular file in this folder that has a sidecar's name.
  claim every _, group in result {
    every file in group {
      any entry in entries { describes(file, folder, entry) }
    }
  }

  // None is overlooked.
  claim every entry in entries {
    entry.stat.kind is not :file or not names.is_sidecar(entry.name) or any _, group in result {
      any file in group { describes(file, folder, entry) }
    }
  }

  files = entries.filter(entry => entry.stat.kind is :file)
  owners = Owners.after_sending(recorded, files.map(entry => entry.name))
  var found = Map<Text, List<OriginalFile>>()
  for at, entry in files {
    invariant every done in files[..at] {
      not names.is_sidecar(done.name) or any _, group in found {
        any file in group { describes(file, folder, done) }
      }
    }

    if not names.is_sidecar(entry.name) { continue }

    found.get_or_insert(owners.of_sidecar(entry.name), []).push(OriginalFile {
      path: names.join(folder, entry.name),
      size: entry.stat.size,
      modified: entry.stat.modified,
    })
  }

  found
}

spec fn describes(sidecar: OriginalFile, folder: Str, entry: io.Entry) -> Bool {
  entry.stat.kind is :file
    and names.is_sidecar(entry.name)
    and pairing.records(sidecar, folder, entry)
}
