// Looks for each preview in the returned folder.
import ./batch { Batch, Fingerprint, Original, Preview }
import ./names
import ./rules { has_namesake, is_found_in, survives }
import ./survey { Found }

pub type Trace =
  | in_place
  | moved(to: Text)
  | uncertain(at: Text)  // That file may be this preview, or another one.
  | gone

// The returned folder, indexed for one batch.
pub type Returned {
  pub readonly sent: ProofOnly<Batch>,
  pub readonly files: List<Found>,
  // The files that aren't clutter and match no preview. Any of them could be one that was edited,
  // cut short or packed into an archive.
  pub readonly unknown: List<Text>,
  unknown_by_name: Map<Text, Text>,
  places: Set<(Text, Fingerprint?)>,
  folders: Set<(Text, Fingerprint?)>,  // what each folder directly holds
  path_by_fingerprint: Map<Fingerprint?, Text>,
  times_sent: Map<Fingerprint, Int>,
}
  claim every file in @files {
    @path_by_fingerprint.has(file.fingerprint)
      and @places.has((file.path, file.fingerprint))
      and @folders.has((names.folder_of(file.path), file.fingerprint))
  }
  claim every fingerprint, _ in @path_by_fingerprint {
    @files.any(file => file.fingerprint == fingerprint)
  }
  claim every place in @places {
    @files.any(file => file.path == place.0 and file.fingerprint == place.1)
  }
  claim every held in @folders {
    @files.any(file => names.folder_of(file.path) == held.0 and file.fingerprint == held.1)
  }
  claim every fingerprint: Fingerprint {
    (@times_sent.get(fingerprint) else 0) == rules.times_sent(fingerprint, @sent)
  }
  claim every file in @files { not rules.is_unknown(file, @sent) or @unknown.has(file.path) }
  claim every path in @unknown {
    any file in @files { file.path == path and rules.is_unknown(file, @sent) }
  }
  claim every path in @unknown {
    any name, _ in @unknown_by_name { name == rules.folded_name(path) }
  }
  claim every name, path in @unknown_by_name {
    @unknown.has(path) and rules.folded_name(path) == name
  }

pub fn Returned.new(sent: Batch, take files: List<Found>) -> Returned {
  claim identical(result.sent, sent) and result.files == old files

  times_sent = count_fingerprints(sent.previews())
  unknown = files.filter(file => is_unknown(file, times_sent)).map(file => file.path)
  Returned {
    sent: proof_only(sent),
    unknown_by_name: index_by_name(unknown),
    unknown,
    places: Set.of(files.map(file => (file.path, file.fingerprint))),
    folders: Set.of(files.map(file => (Text(names.folder_of(file.path)), file.fingerprint))),
    path_by_fingerprint: Map.of(files, file => (file.fingerprint, file.path)),
    times_sent,
    files,
  }
}

fn count_fingerprints(previews: [Preview]) -> Map<Fingerprint, Int> {
  claim every fingerprint: Fingerprint {
    (result.get(fingerprint) else 0) == previews.count(each => each.fingerprint == fingerprint)
  }

  claim every _, count in result { count > 0 }

  var counts = Map<Fingerprint, Int>()
  for preview in previews { counts.increment(preview.fingerprint) }
  counts
}

fn index_by_name(paths: [Text]) -> Map<Text, Text> {
  claim every path in paths {
    any name, _ in result { name == rules.folded_name(path) }
  }

  claim every name, path in result { paths.has(path) and rules.folded_name(path) == name }

  var index = Map<Text, Text>()
  for path in paths { index[names.folded_name(path)] = path }
  index
}

fn is_unknown(file: Found, times_sent: Map<Fingerprint, Int>) -> Bool {
  fingerprint = file.fingerprint else return true
  not times_sent.has(fingerprint) and not names.is_clutter(file.path)
}

// Contents count for more than names, since an editor may renumber what she keeps.
pub fn Returned.trace(self, preview: Preview) -> Trace {
  claim (result is :gone) == not (survives(preview, @files) or has_namesake(preview, @sent, @files))
  claim (result is :in_place) == rules.is_in_place(preview, @files)
  claim (result is :in_place | :moved(_)) == rules.is_found(preview, @sent, @files)

  if @places.has((preview.path, some(preview.fingerprint))) { return :in_place }

  if @path_by_fingerprint.get(some(preview.fingerprint)) is some(path) {
    return if @times_sent.get(preview.fingerprint) == 1 { :moved(path) } else { :uncertain(path) }
  }

  if @unknown_by_name.get(names.folded_name(preview.path)) is some(path) { return :uncertain(path) }

  :gone
}

pub fn Returned.keeps(self, original: Original) -> Bool {
  original.previews.any(preview => @trace(preview) is not :gone)
}

// Whether this very preview is directly in this folder, under any name and beyond doubt. A trace
// can't say, since it names just one of a preview's copies.
pub fn Returned.is_back_in(self, folder: Str, preview: Preview) -> Bool {
  claim result == is_found_in(folder, preview, @sent, @files)

  fingerprint = some(preview.fingerprint)
  if @times_sent.get(preview.fingerprint) == 1 { return @folders.has((folder, fingerprint)) }
  @places.has((preview.path, fingerprint)) and names.folder_of(preview.path) == folder
}
