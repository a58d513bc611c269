// Ties each preview of a shoot to its original.
import io
import ./batch { Original, OriginalFile, Preview, Shoot }
import ./names
import ./survey { Found }

pub table Flaw | message: Str {
  not_a_file   | "isn't a regular file"
  empty        | "is empty"
  no_original  | "has no original"
}

pub data Unusable { path: Text, flaw: Flaw }

// `beside` lists the shoot's folder in the tree of originals. Originals that have no preview are
// left out, so nothing can ever reject them.
pub fn pair(folder: Str, previews: [Found], beside: [io.Entry]) -> (Shoot, List<Unusable>) {
  pictures = group_into_pictures(folder, beside)
  var originals = Map<Text, Original>(), unusable = List<Unusable>()
  for file in previews {
    (name, preview) = identify(file, pictures) catch flaw {
      unusable.push(Unusable { path: file.path, flaw })
      continue
    }

    if edit originals.get(name) is some(original) {
      original.previews.push(preview)
    } else {
      files = pictures.get(name) else panic("identify only returns the name of a picture")
      originals[name] = Original { name, files, previews: [preview] }
    }
  }

  (Shoot { folder, originals: originals.values() }, unusable)
}

// Returns the name of the picture that the file shows. An exact name wins over a crop's.
fn identify(file: Found, pictures: Map<Text, List<OriginalFile>>) -> (Text, Preview) {
  fingerprint = file.fingerprint else fail Flaw.not_a_file

  // The editor would delete an empty preview without having seen the picture.
  if file.size == 0 { fail Flaw.empty }

  stem = names.stem(file.path)
  name = if pictures.has(stem) { stem } else { names.without_crop_label(stem) }
  if not pictures.has(name) { fail Flaw.no_original }
  (name, Preview { path: file.path, fingerprint })
}

// IMG_1.CR2, IMG_1.JPG, IMG_1.xmp and IMG_1.CR2.xmp are all files of the picture IMG_1.
fn group_into_pictures(folder: Str, entries: [io.Entry]) -> Map<Text, List<OriginalFile>> {
  files = entries.filter(entry => entry.stat.kind is :file)
  file_names = Set.of(files.map(entry => entry.name))
  var pictures = Map<Text, List<OriginalFile>>()
  for entry in files {
    stem = names.stem(entry.name)
    is_sidecar = names.is_clutter(entry.name) and file_names.has(stem)
    pictures.get_or_insert(if is_sidecar { names.stem(stem) } else { stem }, []).push(OriginalFile {
      path: names.join(folder, entry.name),
      size: entry.stat.size,
      modified: entry.stat.modified,
    })
  }

  pictures.retain((_, group) => group.any(file => not names.is_clutter(file.path)))
  pictures
}
