// Looks for each preview in the returned folder.
import ./batch { Batch, Fingerprint, Preview }
import ./survey { Found }

pub type Trace =
  | in_place
  | moved(to: Text)
  | uncertain(at: Text)  // That file may be this preview, or another one.
  | gone

// The returned folder, indexed for one batch.
pub type Returned {
  pub readonly files: List<Found>,
  places: Set<(Text, Fingerprint?)>,
  path_by_fingerprint: Map<Fingerprint?, Text>,
  times_sent: Map<Fingerprint, Int>,
}

pub fn Returned.new(sent: Batch, take files: List<Found>) -> Returned {
  var times_sent = Map<Fingerprint, Int>()
  for preview in sent.previews() { times_sent.increment(preview.fingerprint) }

  Returned {
    places: Set.of(files.map(file => (file.path, file.fingerprint))),
    path_by_fingerprint: Map.of(files, file => (file.fingerprint, file.path)),
    times_sent,
    files,
  }
}

// Contents count for more than names, since an editor may renumber what she keeps.
pub fn Returned.trace(self, preview: Preview) -> Trace {
  if @places.has((preview.path, some(preview.fingerprint))) { return :in_place }

  path = @path_by_fingerprint.get(some(preview.fingerprint)) else return :gone
  if @times_sent.get(preview.fingerprint) == 1 { :moved(path) } else { :uncertain(path) }
}

// Whether this very preview is in the folder, beyond doubt.
pub fn Returned.is_back(self, preview: Preview) -> Bool { @trace(preview) is :in_place | :moved(_) }
