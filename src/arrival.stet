// Records which previews reached the editor.
import ./batch { Batch, Original, Preview, Shoot }
import ./survey { Found }

// A preview has arrived once it has been seen whole and in its own place. Under another name it may
// be a copier's hidden file, which the editor never sees. An earlier arrival stands, so a copy can
// be repeated and checked again after she has begun to delete.
pub fn record(edit sent: Batch, received: [Found]) {
  claim sent.shoots.size == (old sent).shoots.size
  claim every index, shoot in sent.shoots { is_updated((old sent).shoots[index], shoot, received) }

  seen = Set.of(received.map(file => (file.path, file.fingerprint)))
  sent.shoots = sent.shoots.map(shoot => Shoot {
    ..shoot,
    originals: shoot.originals.map(original => Original {
      ..original,
      previews: original.previews.map(preview => Preview {
        ..preview,
        has_arrived: preview.has_arrived or seen.has((preview.path, some(preview.fingerprint))),
      }),
    }),
  })
}

// Nothing but an arrival changes, so what `send` proved of the record still holds.
spec fn is_updated(before: Shoot, after: Shoot, received: [Found]) -> Bool {
  after.folder == before.folder
    and after.originals.size == before.originals.size
    and every index, original in after.originals {
      earlier = before.originals[index]
      original.name == earlier.name
        and original.files == earlier.files
        and are_updated(earlier.previews, original.previews, received)
    }
}

spec fn are_updated(before: [Preview], after: [Preview], received: [Found]) -> Bool {
  after.size == before.size and every index, preview in before {
    after[index]
      == Preview { ..preview, has_arrived: preview.has_arrived or is_in(preview, received) }
  }
}

spec fn is_in(preview: Preview, received: [Found]) -> Bool {
  any file in received {
    file.path == preview.path and file.fingerprint == some(preview.fingerprint)
  }
}
