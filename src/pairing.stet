// Ties each preview of a shoot to its original.
import io
import ./batch { Original, OriginalFile, Preview, Shoot }
import ./names
import ./rules
import ./survey { Found }

pub table Flaw  | message: Str {
  not_a_file    | "isn't a regular file"
  empty         | "is empty"
  no_original   | "has no original"
  not_a_picture | "isn't a picture"
}

pub data Unusable { path: Text, flaw: Flaw }

// `beside` lists the shoot's folder in the tree of originals. Originals that have no preview are
// left out, so nothing can ever reject them.
pub fn pair(folder: Str, previews: [Found], beside: [io.Entry]) -> (Shoot, List<Unusable>) {
  claim result.0.folder == folder

  // Each original has all of its picture's files and no others, so no two share a file.
  claim every original in result.0.originals {
    are_files_of(original.name, original.files, folder, beside)
  }

  claim every original in result.0.originals { is_more_than_sidecars(original.files) }
  claim every index, original in result.0.originals {
    every other in result.0.originals[..index] { are_apart(original, other) }
  }

  claim if every entry in beside { not entry.name.has('/') } { is_self_contained(result.0) }

  // Each preview goes to one original or is unusable, and it goes to the one that it's named after.
  claim every path: Text {
    times_listed(path, result.0) + result.1.count(file => file.path == path)
      == previews.count(file => file.path == path)
  }

  claim every original in result.0.originals {
    every preview in original.previews { shows(preview, original.name, previews) }
  }

  claim are_previews_pictures(result.0)

  // Rule 1. Whatever else is in the folder, no picture loses a preview to what isn't a picture.
  claim every original in result.0.originals {
    every preview in original.previews { is_with_its_picture(preview, original.name, beside) }
  }

  pictures = group_into_pictures(folder, beside)
  var originals = Map<Text, Original>(), unusable = List<Unusable>()
  for at, file in previews {
    invariant every name, original in originals {
      original.name == name and pictures.get(name) == original.files
    }

    invariant every name, original in originals {
      every preview in original.previews { shows(preview, name, previews) }
    }

    invariant every name, original in originals {
      every preview in original.previews {
        names.is_picture(preview.path) and is_with_its_picture(preview, name, beside)
      }
    }

    invariant every path: Text {
      originals.values().sum(original => original.previews.count(preview => preview.path == path))
          + unusable.count(each => each.path == path)
        == previews[..at].count(each => each.path == path)
    }

    (name, preview) = identify(file, pictures) catch flaw {
      unusable.push(Unusable { path: file.path, flaw })
      continue
    }

    if edit originals.get(name) is some(original) {
      original.previews.push(preview)
    } else {
      files = pictures.get(name) else panic("identify only returns the name of a picture")
      originals[name] = Original { name, files, previews: [preview] }
    }
  }

  (Shoot { folder, originals: originals.values() }, unusable)
}

// Returns the name of the picture that the file shows. An exact name wins over a crop's.
fn identify(file: Found, pictures: Map<Text, List<OriginalFile>>) -> (Text, Preview) {
  fingerprint = file.fingerprint else fail Flaw.not_a_file

  // The editor would delete an empty preview without having seen the picture.
  if file.size == 0 { fail Flaw.empty }

  stem = names.stem(file.path)
  name = if pictures.has(stem) { stem } else { names.without_crop_label(stem) }
  if not pictures.has(name) { fail Flaw.no_original }

  // Any other file could come back alone, and hide that its shoot is missing.
  if not names.is_picture(file.path) { fail Flaw.not_a_picture }
  (name, Preview { path: file.path, fingerprint })
}

// IMG_1.CR2, IMG_1.JPG, IMG_1.xmp and IMG_1.CR2.xmp are all files of the picture IMG_1.
fn group_into_pictures(folder: Str, entries: [io.Entry]) -> Map<Text, List<OriginalFile>> {
  claim every name, group in result { are_files_of(name, group, folder, entries) }
  claim every _, group in result { is_more_than_sidecars(group) }
  claim every name: Text { not has_picture(name, entries) or result.has(name) }
  claim every name, _ in result {
    has_picture(name, entries) or not has_picture(names.without_crop_label(name), entries)
  }

  files = entries.filter(entry => entry.stat.kind is :file)
  file_names = Set.of(files.map(entry => entry.name))
  var pictures = Map<Text, List<OriginalFile>>()
  for at, entry in files {
    invariant every name, group in pictures {
      every each in group { is_file_of(name, each, folder, entries) }
    }

    invariant every done in files[..at] {
      pictures.get(picture_of(done.name, entries)) is some(group)
        and any each in group { records(each, folder, done) }
    }

    stem = names.stem(entry.name)
    adds_extension = names.is_sidecar(entry.name) and file_names.has(stem)
    picture = if adds_extension { names.stem(stem) } else { stem }
    file = OriginalFile {
      path: names.join(folder, entry.name),
      size: entry.stat.size,
      modified: entry.stat.modified,
    }

    prove file_names.has(stem)
      == any other in entries { other.stat.kind is :file and other.name == stem }
    prove picture == picture_of(entry.name, entries)
    pictures.get_or_insert(picture, []).push(file)
  }

  pictured = names.with_pictures(files.map(entry => entry.name))
  prove every entry in files {
    not names.is_picture(entry.name) or pictured.has(names.stem(entry.name))
  }

  prove every name in pictured { has_picture(name, entries) }
  prove every name: Text { not has_picture(name, entries) or pictured.has(name) }
  prove every entry in files {
    not names.is_picture(entry.name) or picture_of(entry.name, entries) == names.stem(entry.name)
  }

  prove every entry in files {
    not names.is_picture(entry.name) or not names.is_sidecar(names.join(folder, entry.name))
  }

  prove every entry in files {
    not names.is_picture(entry.name)
      or (pictures.get(names.stem(entry.name)) is some(group) and is_more_than_sidecars(group))
  }

  prove every name in pictured {
    pictures.get(name) is some(group) and is_more_than_sidecars(group)
  }

  pictures.retain((name, group) => {
    group.any(file => not names.is_sidecar(file.path)) and not names.is_mere_crop(name, pictured)
  })

  prove every name in pictured { pictures.has(name) }
  pictures
}

pub spec fn times_listed(path: Str, shoot: Shoot) -> Int {
  shoot.originals.sum(original => original.previews.count(preview => preview.path == path))
}

pub spec fn are_previews_pictures(shoot: Shoot) -> Bool {
  every original in shoot.originals {
    every preview in original.previews { names.is_picture(preview.path) }
  }
}

// No two originals share a file, whether they're of one shoot or of two.
pub spec fn share_no_file(shoots: [Shoot]) -> Bool {
  opaque
  every index, shoot in shoots {
    every at, original in shoot.originals {
      (every other in shoot.originals[..at] { are_apart(original, other) })
        and every earlier in shoots[..index] {
          every other in earlier.originals { are_apart(original, other) }
        }
    }
  }
}

// No two of the shoot's originals share a file, and each file is directly in the shoot's folder.
pub spec fn is_self_contained(shoot: Shoot) -> Bool {
  opaque
  every index, original in shoot.originals {
    (every other in shoot.originals[..index] { are_apart(original, other) })
      and every file in original.files { names.folder_of(file.path) == shoot.folder }
  }
}

pub proof fn separate_folders_share_no_file(shoots: [Shoot]) {
  require every index, shoot in shoots {
    every earlier in shoots[..index] { earlier.folder != shoot.folder }
  }

  claim if every shoot in shoots { is_self_contained(shoot) } { share_no_file(shoots) }
}

pub spec fn are_apart(first: Original, second: Original) -> Bool {
  every file in first.files {
    every other in second.files { file.path != other.path }
  }
}

// The preview was read from this folder, hasn't arrived yet, and has the picture's name, perhaps
// with a crop's label.
pub spec fn shows(preview: Preview, picture: Str, found: [Found]) -> Bool {
  stem = names.stem(preview.path)
  (picture == stem or picture == names.without_crop_label(stem))
    and not preview.has_arrived
    and rules.is_in_place(preview, found)
}

// It goes to the picture of its exact name, or else to the one that it's a crop of, if there is
// one.
spec fn is_with_its_picture(preview: Preview, original: Str, entries: [io.Entry]) -> Bool {
  stem = names.stem(preview.path)
  uncropped = names.without_crop_label(stem)
  if has_picture(stem, entries) {
    original == stem
  } else {
    not has_picture(uncropped, entries) or original == uncropped
  }
}

spec fn has_picture(name: Str, entries: [io.Entry]) -> Bool {
  any entry in entries {
    entry.stat.kind is :file and names.is_picture(entry.name) and names.stem(entry.name) == name
  }
}

pub spec fn are_files_of(
  picture: Str,
  files: [OriginalFile],
  folder: Str,
  entries: [io.Entry],
) -> Bool {
  (every file in files { is_file_of(picture, file, folder, entries) }) and every entry in entries {
    entry.stat.kind is not :file
      or picture_of(entry.name, entries) != picture
      or any file in files { records(file, folder, entry) }
  }
}

pub spec fn is_more_than_sidecars(files: [OriginalFile]) -> Bool {
  any file in files { not names.is_sidecar(file.path) }
}

spec fn is_file_of(picture: Str, file: OriginalFile, folder: Str, entries: [io.Entry]) -> Bool {
  any entry in entries {
    entry.stat.kind is :file
      and records(file, folder, entry)
      and picture_of(entry.name, entries) == picture
  }
}

pub spec fn records(file: OriginalFile, folder: Str, entry: io.Entry) -> Bool {
  file.path == (if folder == names.top { entry.name } else { "{folder}/{entry.name}" })
    and file.size == entry.stat.size
    and file.modified == entry.stat.modified
    and not file.was_gone
}

// A file's picture is its name without the extension. A sidecar that adds an extension to another
// file's name goes with that file.
spec fn picture_of(name: Str, entries: [io.Entry]) -> Str {
  opaque
  stem = names.stem(name)
  is_added = any entry in entries { entry.stat.kind is :file and entry.name == stem }
  if is_added and names.is_sidecar(name) { names.stem(stem) } else { stem }
}
