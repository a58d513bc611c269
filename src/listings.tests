// Folders that the tests of pairing and of sidecars make up.
import io
import system { FileTime }
import ./survey { Found }

// A folder of originals that has a regular file of each name. A name may be repeated.
pub fn listing(names: [Text]) -> List<io.Entry> {
  stat = io.Stat { kind: :file, size: 9, modified: FileTime.from_seconds(0), device: 1, inode: 1 }
  Set.of(names).map(name => io.Entry { name, stat })
}

// A folder of previews, no two of which are alike.
pub fn previews_at(paths: [Text]) -> List<Found> {
  paths.map(path => Found { path, size: 9, fingerprint: path })
}
