// Reads a folder of previews.
import cores
import io
import ./batch { Fingerprint }
import ./fingerprint

// Anything in the folder but a subfolder. A link or a pipe isn't read, and has no fingerprint.
pub data Found { path: Text, size: Int, fingerprint: Fingerprint? }

// Lists everything below the folder. It fails if any part can't be read, or if the folder changes
// meanwhile, because a preview that was overlooked would pass for a deleted one.
pub fn scan(path: Path) -> List<Found> {
  folder = io.Folder.open_to_read(path)
  entries = list_files(folder)
  found = cores.map(entries, entry => examine(folder, entry))
  if list_files(folder) != entries { fail io.error(path, :changed) }
  found
}

fn list_files(folder: io.Folder) -> List<io.Entry> {
  folder.walk(enter: _ => true).filter(entry => entry.stat.kind is not :folder)
}

fn examine(folder: io.Folder, entry: io.Entry) -> Found {
  Found {
    path: entry.name,
    size: entry.stat.size,
    fingerprint: if entry.stat.kind is :file {
      fingerprint.of(folder.open(entry.name))
    } else {
      none
    },
  }
}
