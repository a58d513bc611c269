// Records which previews reached the editor.
import ./batch { Batch, Preview }
import ./survey { Found }

// A preview has arrived once it has been seen whole and in its own place. Under another name it may
// be a copier's hidden file, which the editor never sees. An earlier arrival stands, so a copy can
// be repeated and checked again after she has begun to delete.
pub fn record(edit sent: Batch, received: [Found]) {
  seen = Set.of(received.map(file => (file.path, file.fingerprint)))
  for edit shoot in sent.shoots {
    for edit original in shoot.originals {
      original.previews = original.previews.map(preview => Preview {
        ..preview,
        has_arrived: preview.has_arrived or seen.has((preview.path, some(preview.fingerprint))),
      })
    }
  }
}
