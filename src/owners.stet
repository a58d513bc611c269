// Works out whose each file is, from the names in one folder of originals. `send` asks this about
// previews and originals' files, and `apply` about sidecars.
//
// That takes two steps. A file's base is the name that it's named after: 4 for 4.CR2, 4.xmp and
// 4.CR2.xmp, and 4@square for 4@square.xmp. A base is then either an original's name or a crop's.
import ./batch { Original }
import ./names

pub type Owners {
  pub readonly files: Set<Text>,
  pub readonly originals: Set<Text>,
  by_recorded_file: Map<Text, Text> = Map(),
}

// `files` has the names of the folder's regular files.
pub fn Owners.new(files: [Text]) -> Owners {
  claim every name: Text { result.files.has(name) == files.has(name) }

  // Each picture makes an original, and a sidecar alone never does.
  claim every file in files {
    not names.is_picture(file) or result.originals.has(names.stem(file))
  }

  claim every name in result.originals {
    any file in files { not names.is_sidecar(file) and names.stem(file) == name }
  }

  // Where 4 has a picture, 4@square is only an original of its own if it has one too.
  claim every name in result.originals {
    has_picture(name, files) or not has_picture(names.without_crop_label(name), files)
  }

  pictured = with_pictures(files)
  var originals = Set<Text>()
  for file in files {
    stem = names.stem(file)
    is_mere_crop = not pictured.has(stem) and pictured.has(names.without_crop_label(stem))
    if not is_mere_crop and not names.is_sidecar(file) { originals.add(stem) }
  }

  Owners { files: Set.of(files), originals }
}

// The same, once the shoot has been sent. Its recorded files still count after they've moved, and
// the record keeps its pairing, even if an original's name would now be taken for a crop's.
pub fn Owners.after_sending(recorded: [Original], present: [Text]) -> Owners {
  var by_recorded_file = Map<Text, Text>()
  for original in recorded {
    for file in original.files { by_recorded_file[names.file_name(file.path)] = original.name }
  }

  var owners = Owners(by_recorded_file.keys() + present)
  for original in recorded { owners.originals.add(original.name) }
  owners.by_recorded_file = by_recorded_file
  owners
}

// A file's name without its extension. A sidecar that adds an extension to another file's name goes
// with that file.
pub fn Owners.base_of(self, file: Str) -> Str {
  stem = names.stem(file)
  if @files.has(stem) and names.is_sidecar(file) { names.stem(stem) } else { stem }
}

// An original of the exact name wins over one that it could be a crop of. There may be neither.
pub fn Owners.original_for(self, base: Str) -> Str {
  if @originals.has(base) { base } else { names.without_crop_label(base) }
}

pub fn Owners.of_sidecar(self, sidecar: Str) -> Text {
  if @by_recorded_file.get(sidecar) is some(owner) { return owner }

  @original_for(@base_of(sidecar))
}

// The names that have a picture among these files.
fn with_pictures(files: [Text]) -> Set<Text> {
  claim every file in files { not names.is_picture(file) or result.has(names.stem(file)) }
  claim every name in result {
    any file in files { names.is_picture(file) and names.stem(file) == name }
  }

  Set.of(files.filter(file => names.is_picture(file)).map(file => Text(names.stem(file))))
}

spec fn has_picture(name: Str, files: [Text]) -> Bool {
  any file in files { names.is_picture(file) and names.stem(file) == name }
}
