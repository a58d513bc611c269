// Ties each preview of a shoot to its original.
import io
import ./batch { Original, OriginalFile, Preview, Shoot }
import ./names
import ./owners { Owners }
import ./rules
import ./survey { Found }

pub table Flaw  | message: Str {
  not_a_file    | "isn't a regular file"
  empty         | "is empty"
  no_original   | "has no original"
  not_a_picture | "isn't a picture"
}

pub data Unusable { path: Text, flaw: Flaw }

// `beside` lists the shoot's folder in the tree of originals. Originals that have no preview are
// left out, so nothing can ever reject them.
pub fn pair(folder: Str, previews: [Found], beside: [io.Entry]) -> (Shoot, List<Unusable>) {
  claim result.0.folder == folder

  // Each original has all the files that are named after it and no others, so no two share a file.
  claim every original in result.0.originals {
    are_files_of(original.name, original.files, folder, beside)
  }

  claim every original in result.0.originals { is_more_than_sidecars(original.files) }
  claim every index, original in result.0.originals {
    every other in result.0.originals[..index] { are_apart(original, other) }
  }

  claim if every entry in beside { not entry.name.has('/') } { is_self_contained(result.0) }

  // Each preview goes to one original or is unusable, and it goes to the one that it's named after.
  claim every path: Text {
    times_listed(path, result.0) + result.1.count(file => file.path == path)
      == previews.count(file => file.path == path)
  }

  claim every original in result.0.originals {
    every preview in original.previews { shows(preview, original.name, previews) }
  }

  claim are_previews_pictures(result.0)

  // Rule 1. Whatever else is in the folder, no picture loses a preview to what isn't a picture.
  claim every original in result.0.originals {
    every preview in original.previews { is_with_its_picture(preview, original.name, beside) }
  }

  (owners, groups) = group_files(folder, beside)
  var originals = Map<Text, Original>(), unusable = List<Unusable>()
  for at, file in previews {
    invariant every name, original in originals {
      original.name == name and owners.originals.has(name) and groups.get(name) == original.files
    }

    invariant every name, original in originals {
      every preview in original.previews { shows(preview, name, previews) }
    }

    invariant every name, original in originals {
      every preview in original.previews {
        names.is_picture(preview.path) and is_with_its_picture(preview, name, beside)
      }
    }

    invariant every path: Text {
      originals.values().sum(original => original.previews.count(preview => preview.path == path))
          + unusable.count(each => each.path == path)
        == previews[..at].count(each => each.path == path)
    }

    (name, preview) = identify(file, owners) catch flaw {
      unusable.push(Unusable { path: file.path, flaw })
      continue
    }

    if edit originals.get(name) is some(original) {
      original.previews.push(preview)
    } else {
      files = groups.get(name) else panic("every original has a file")
      originals[name] = Original { name, files, previews: [preview] }
    }
  }

  (Shoot { folder, originals: originals.values() }, unusable)
}

// Returns the name of the original that the file shows.
fn identify(file: Found, owners: Owners) -> (Text, Preview) {
  fingerprint = file.fingerprint else fail Flaw.not_a_file

  // The editor would delete an empty preview without having seen the picture.
  if file.size == 0 { fail Flaw.empty }

  name = owners.original_for(names.stem(file.path))
  if not owners.originals.has(name) { fail Flaw.no_original }

  // Any other file could come back alone, and hide that its shoot is missing.
  if not names.is_picture(file.path) { fail Flaw.not_a_picture }
  (name, Preview { path: file.path, fingerprint })
}

// Returns the folder's owners, and its regular files by their base.
fn group_files(folder: Str, entries: [io.Entry]) -> (Owners, Map<Text, List<OriginalFile>>) {
  claim every base, group in result.1 { are_files_of(base, group, folder, entries) }
  claim every name in result.0.originals {
    result.1.get(name) is some(group) and is_more_than_sidecars(group)
  }

  claim every name: Text {
    not has_picture(name, entries) or result.0.originals.has(name)
  }

  claim every name in result.0.originals {
    has_picture(name, entries) or not has_picture(names.without_crop_label(name), entries)
  }

  files = entries.filter(entry => entry.stat.kind is :file)
  owners = Owners(files.map(entry => entry.name))
  var groups = Map<Text, List<OriginalFile>>()
  for at, entry in files {
    invariant every base, group in groups {
      every each in group { is_file_of(base, each, folder, entries) }
    }

    invariant every done in files[..at] {
      groups.get(base_of(done.name, entries)) is some(group)
        and any each in group { records(each, folder, done) }
    }

    base = owners.base_of(entry.name)
    file = OriginalFile {
      path: names.join(folder, entry.name),
      size: entry.stat.size,
      modified: entry.stat.modified,
    }

    spec stem = names.stem(entry.name)
    prove owners.files.has(stem)
      == any other in entries { other.stat.kind is :file and other.name == stem }
    prove base == base_of(entry.name, entries)
    groups.get_or_insert(base, []).push(file)
  }

  prove every entry in files {
    names.is_sidecar(entry.name) or base_of(entry.name, entries) == names.stem(entry.name)
  }

  prove every entry in files {
    names.is_sidecar(entry.name) or not names.is_sidecar(names.join(folder, entry.name))
  }

  prove every entry in files {
    names.is_sidecar(entry.name)
      or (groups.get(names.stem(entry.name)) is some(group) and is_more_than_sidecars(group))
  }

  (owners, groups)
}

pub spec fn times_listed(path: Str, shoot: Shoot) -> Int {
  shoot.originals.sum(original => original.previews.count(preview => preview.path == path))
}

pub spec fn are_previews_pictures(shoot: Shoot) -> Bool {
  every original in shoot.originals {
    every preview in original.previews { names.is_picture(preview.path) }
  }
}

// No two originals share a file, whether they're of one shoot or of two.
pub spec fn share_no_file(shoots: [Shoot]) -> Bool {
  opaque
  every index, shoot in shoots {
    every at, original in shoot.originals {
      (every other in shoot.originals[..at] { are_apart(original, other) })
        and every earlier in shoots[..index] {
          every other in earlier.originals { are_apart(original, other) }
        }
    }
  }
}

// No two of the shoot's originals share a file, and each file is directly in the shoot's folder.
pub spec fn is_self_contained(shoot: Shoot) -> Bool {
  opaque
  every index, original in shoot.originals {
    (every other in shoot.originals[..index] { are_apart(original, other) })
      and every file in original.files { names.folder_of(file.path) == shoot.folder }
  }
}

pub proof fn separate_folders_share_no_file(shoots: [Shoot]) {
  require every index, shoot in shoots {
    every earlier in shoots[..index] { earlier.folder != shoot.folder }
  }

  claim if every shoot in shoots { is_self_contained(shoot) } { share_no_file(shoots) }
}

pub spec fn are_apart(first: Original, second: Original) -> Bool {
  every file in first.files {
    every other in second.files { file.path != other.path }
  }
}

// The preview was read from this folder, hasn't arrived yet, and has the original's name, perhaps
// with a crop's label.
pub spec fn shows(preview: Preview, name: Str, found: [Found]) -> Bool {
  stem = names.stem(preview.path)
  (name == stem or name == names.without_crop_label(stem))
    and not preview.has_arrived
    and rules.is_in_place(preview, found)
}

// It goes to the picture of its exact name, or else to the one that it's a crop of, if there is
// one.
spec fn is_with_its_picture(preview: Preview, original: Str, entries: [io.Entry]) -> Bool {
  stem = names.stem(preview.path)
  uncropped = names.without_crop_label(stem)
  if has_picture(stem, entries) {
    original == stem
  } else {
    not has_picture(uncropped, entries) or original == uncropped
  }
}

spec fn has_picture(name: Str, entries: [io.Entry]) -> Bool {
  any entry in entries {
    entry.stat.kind is :file and names.is_picture(entry.name) and names.stem(entry.name) == name
  }
}

pub spec fn are_files_of(
  name: Str,
  files: [OriginalFile],
  folder: Str,
  entries: [io.Entry],
) -> Bool {
  (every file in files { is_file_of(name, file, folder, entries) }) and every entry in entries {
    entry.stat.kind is not :file
      or base_of(entry.name, entries) != name
      or any file in files { records(file, folder, entry) }
  }
}

pub spec fn is_more_than_sidecars(files: [OriginalFile]) -> Bool {
  any file in files { not names.is_sidecar(file.path) }
}

spec fn is_file_of(name: Str, file: OriginalFile, folder: Str, entries: [io.Entry]) -> Bool {
  any entry in entries {
    entry.stat.kind is :file
      and records(file, folder, entry)
      and base_of(entry.name, entries) == name
  }
}

pub spec fn records(file: OriginalFile, folder: Str, entry: io.Entry) -> Bool {
  file.path == (if folder == names.top { entry.name } else { "{folder}/{entry.name}" })
    and file.size == entry.stat.size
    and file.modified == entry.stat.modified
    and not file.was_gone
}

// A file's base is its name without the extension. A sidecar that adds an extension to another
// file's name goes with that file.
spec fn base_of(name: Str, entries: [io.Entry]) -> Str {
  opaque
  stem = names.stem(name)
  is_added = any entry in entries { entry.stat.kind is :file and entry.name == stem }
  if is_added and names.is_sidecar(name) { names.stem(stem) } else { stem }
}
