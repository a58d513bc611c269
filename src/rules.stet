// The rules of NOTES.md, in the terms that the claims use. Nothing here runs. It's written over the
// record and the plain list of returned files, apart from the code and indexes that it checks.
import ./batch { Batch, Fingerprint, Original, Preview, Shoot }
import ./names
import ./survey { Found }
import ./verdicts { Confirmations }

// The editor saw every preview of this original and left no trace of one. Either the copy reached
// its shoot or a person has confirmed the shoot, and a person has confirmed every unknown file.
pub spec fn is_safe_to_move(
  original: Original,
  sent: Batch,
  files: [Found],
  confirmed: Confirmations,
) -> Bool {
  was_seen_and_deleted(original, sent, files)
    and are_unknown_files_confirmed(sent, files, confirmed)
    and any shoot in sent.shoots {
      shoot.originals.has(original)
        and (was_reached(shoot, sent, files) or confirmed.shoots.has(shoot.folder))
    }
}

// Rules 1 and 2.
pub spec fn was_seen_and_deleted(original: Original, sent: Batch, files: [Found]) -> Bool {
  every preview in original.previews {
    preview.has_arrived and not survives(preview, files) and not has_namesake(preview, sent, files)
  }
}

// Some file of the folder, under any name, has this preview's contents.
pub spec fn survives(preview: Preview, files: [Found]) -> Bool {
  any file in files { file.fingerprint == some(preview.fingerprint) }
}

// An unknown file has this preview's name, so it may be that preview after an edit.
pub spec fn has_namesake(preview: Preview, sent: Batch, files: [Found]) -> Bool {
  any file in files {
    is_unknown(file, sent) and names.picture_name(file.path) == names.picture_name(preview.path)
  }
}

// A link or a pipe is unknown whatever its name, since it wasn't read.
pub spec fn is_unknown(file: Found, sent: Batch) -> Bool {
  if file.fingerprint is some(fingerprint) {
    times_sent(fingerprint, sent) == 0 and not names.is_clutter(file.path)
  } else {
    true
  }
}

pub spec fn are_unknown_files_confirmed(
  sent: Batch,
  files: [Found],
  confirmed: Confirmations,
) -> Bool {
  every file in files {
    not is_unknown(file, sent) or any place in confirmed.files { is_within(file.path, place) }
  }
}

// The place is the top, or it's the start of the path as far as a slash or the end.
pub spec fn is_within(path: Str, place: Str) -> Bool {
  place == names.top or (path.starts_with(place) and path.get(place.size) is none | some('/'))
}

// Rule 3. One of the shoot's previews is found for certain directly in its own folder.
pub spec fn was_reached(shoot: Shoot, sent: Batch, files: [Found]) -> Bool {
  any original in shoot.originals {
    any preview in original.previews { is_found_in(shoot.folder, preview, sent, files) }
  }
}

pub spec fn is_found_in(folder: Str, preview: Preview, sent: Batch, files: [Found]) -> Bool {
  any file in files {
    is_certainly(file, preview, sent) and names.folder_of(file.path) == folder
  }
}

// A file is this very preview if it has its contents, and either its path or contents that no other
// preview of the batch has.
spec fn is_certainly(file: Found, preview: Preview, sent: Batch) -> Bool {
  file.fingerprint == some(preview.fingerprint)
    and (file.path == preview.path or times_sent(preview.fingerprint, sent) == 1)
}

pub spec fn times_sent(fingerprint: Fingerprint, sent: Batch) -> Int {
  previews_of_batch(sent).count(preview => preview.fingerprint == fingerprint)
}

pub spec fn previews_of_batch(sent: Batch) -> [Preview] {
  sent.shoots.flat_map(shoot => previews_of(shoot))
}

pub spec fn previews_of(shoot: Shoot) -> [Preview] {
  shoot.originals.flat_map(original => original.previews)
}
