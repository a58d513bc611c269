// The rules of NOTES.md, in the terms that the claims use. Nothing here runs. It's written over the
// record and the plain list of returned files, apart from the code and indexes that it checks.
import unicode
import ./batch { Batch, Fingerprint, Original, Preview, Shoot }
import ./names
import ./orders { Order, Sorting }
import ./survey { Found }
import ./verdicts { Confirmations }

// The editor deleted this original's previews, and nothing holds it back.
pub spec fn is_safe_to_move(
  original: Original,
  sent: Batch,
  files: [Found],
  confirmed: Confirmations,
) -> Bool {
  any shoot in sent.shoots {
    shoot.originals.has(original) and is_rejected(original, shoot, sent, files, confirmed)
  }
}

// The same, for an original of this shoot. While any original waits, the others do too.
pub spec fn is_rejected(
  original: Original,
  shoot: Shoot,
  sent: Batch,
  files: [Found],
  confirmed: Confirmations,
) -> Bool {
  is_cleared(original, shoot, sent, files, confirmed)
    and not is_spared(original, shoot, sent)
    and (confirmed.is_partial or not is_any_in_doubt(sent, files, confirmed))
}

// Rule 9.
pub spec fn is_spared(original: Original, shoot: Shoot, sent: Batch) -> Bool {
  sent.spared.has(shoot.name_of(original))
}

// Rule 6. A shoot or a tail counts only if there's a deleted original in it, spared or not.
pub spec fn is_any_in_doubt(sent: Batch, files: [Found], confirmed: Confirmations) -> Bool {
  any shoot in sent.shoots {
    any original in shoot.originals { is_in_doubt(original, shoot, sent, files, confirmed) }
  }
}

pub spec fn is_in_doubt(
  original: Original,
  shoot: Shoot,
  sent: Batch,
  files: [Found],
  confirmed: Confirmations,
) -> Bool {
  opaque
  was_seen_and_deleted(original, sent, files)
    and not is_cleared(original, shoot, sent, files, confirmed)
}

// It was deleted, and no doubt of its own is open. Confirming a missing shoot settles its tail.
pub spec fn is_cleared(
  original: Original,
  shoot: Shoot,
  sent: Batch,
  files: [Found],
  confirmed: Confirmations,
) -> Bool {
  opaque
  was_seen_and_deleted(original, sent, files)
    and are_unknown_files_confirmed(sent, files, confirmed)
    and if was_reached(shoot, sent, files) {
      confirmed.tails.has(shoot.folder) or not is_in_any_tail(original, shoot, sent, files)
    } else {
      confirmed.shoots.has(shoot.folder)
    }
}

// Rules 1 and 2.
pub spec fn was_seen_and_deleted(original: Original, sent: Batch, files: [Found]) -> Bool {
  opaque
  every preview in original.previews {
    preview.has_arrived and not survives(preview, files) and not has_namesake(preview, sent, files)
  }
}

// Some file of the folder, under any name, has this preview's contents.
pub spec fn survives(preview: Preview, files: [Found]) -> Bool {
  any file in files { file.fingerprint == some(preview.fingerprint) }
}

// An unknown file has this preview's name, so it may be that preview after an edit.
pub spec fn has_namesake(preview: Preview, sent: Batch, files: [Found]) -> Bool {
  any file in files {
    is_unknown(file, sent) and folded_name(file.path) == folded_name(preview.path)
  }
}

pub spec fn folded_name(path: Str) -> [u8] {
  unicode.folded(unicode.nfd(names.stem(path).cut('@').0))
}

// A link or a pipe is unknown whatever its name, since it wasn't read.
pub spec fn is_unknown(file: Found, sent: Batch) -> Bool {
  if file.fingerprint is some(fingerprint) {
    times_sent(fingerprint, sent) == 0 and not names.is_clutter(file.path)
  } else {
    true
  }
}

pub spec fn are_unknown_files_confirmed(
  sent: Batch,
  files: [Found],
  confirmed: Confirmations,
) -> Bool {
  every file in files {
    not is_unknown(file, sent) or any place in confirmed.files { is_within(file.path, place) }
  }
}

// The place is the top, or it's the start of the path as far as a slash or the end.
pub spec fn is_within(path: Str, place: Str) -> Bool {
  place == names.top or (path.starts_with(place) and path.get(place.size) is none | some('/'))
}

// Rule 3. One of the shoot's previews is found for certain directly in its own folder.
pub spec fn was_reached(shoot: Shoot, sent: Batch, files: [Found]) -> Bool {
  any original in shoot.originals {
    any preview in original.previews { is_found_in(shoot.folder, preview, sent, files) }
  }
}

// Rule 4. One of the original's previews is in an abrupt tail, in either order of names.
pub spec fn is_in_any_tail(original: Original, shoot: Shoot, sent: Batch, files: [Found]) -> Bool {
  opaque
  any sorting in Sorting.all {
    any preview in original.previews {
      is_in_abrupt_tail(preview.path, shoot, sorting, sent, files)
    }
  }
}

// With names sorted in this way, the path lies in the missing end of its shoot, and three
// or more previews are missing from there, or from an end of the batch that reaches back to it.
pub spec fn is_in_abrupt_tail(
  path: Str,
  shoot: Shoot,
  sorting: Sorting,
  sent: Batch,
  files: [Found],
) -> Bool {
  opaque
  is_past_the_copy(path, shoot, sorting, sent, files)
    and (missing_end(shoot, sorting, sent, files).size >= 3
      or is_in_batch_tail(
        path,
        sorting,
        progress_in_batch(sent, files),
        missing_ends(sorting, sent, files),
      ))
}

pub spec fn is_in_batch_tail(
  path: Str,
  sorting: Sorting,
  reached: [Preview],
  missing: [Preview],
) -> Bool {
  opaque
  any order in Order.all { is_cut_off(path, order, sorting, reached, missing) }
}

// In this order, the path and three or more missing previews come after all that the copy reached.
pub spec fn is_cut_off(
  path: Str,
  order: Order,
  sorting: Sorting,
  reached: [Preview],
  missing: [Preview],
) -> Bool {
  opaque
  comes_after(path, reached, order, sorting)
    and missing.count(preview => comes_after(preview.path, reached, order, sorting)) >= 3
}

pub spec fn comes_after(path: Str, previews: [Preview], order: Order, sorting: Sorting) -> Bool {
  every preview in previews { order.key(preview.path, sorting) <= order.key(path, sorting) }
}

pub spec fn is_tail_of(
  shoot: Shoot,
  paths: Set<Text>,
  sorting: Sorting,
  sent: Batch,
  files: [Found],
) -> Bool {
  opaque
  (every preview in missing_end(shoot, sorting, sent, files) {
    paths.has(preview.path) == is_in_abrupt_tail(preview.path, shoot, sorting, sent, files)
  }) and every path in paths { is_past_the_copy(path, shoot, sorting, sent, files) }
}

pub spec fn missing_ends(sorting: Sorting, sent: Batch, files: [Found]) -> [Preview] {
  sent.shoots.flat_map(shoot => missing_end(shoot, sorting, sent, files))
}

// The delivered previews at the end of a shoot that aren't found for certain anywhere.
pub spec fn missing_end(shoot: Shoot, sorting: Sorting, sent: Batch, files: [Found]) -> [Preview] {
  previews_of(shoot).filter(preview => {
    preview.has_arrived
      and not is_found(preview, sent, files)
      and is_past_the_copy(preview.path, shoot, sorting, sent, files)
  })
}

// Nothing shows that the copy got further into the shoot than this name.
pub spec fn is_past_the_copy(
  path: Str,
  shoot: Shoot,
  sorting: Sorting,
  sent: Batch,
  files: [Found],
) -> Bool {
  opaque
  every preview in previews_of(shoot) {
    not shows_progress(preview, shoot, sent, files)
      or sorting.key(preview.path) <= sorting.key(path)
  }
}

pub spec fn progress_in_batch(sent: Batch, files: [Found]) -> [Preview] {
  sent.shoots.flat_map(shoot => progress(shoot, sent, files))
}

pub spec fn progress(shoot: Shoot, sent: Batch, files: [Found]) -> [Preview] {
  previews_of(shoot).filter(preview => shows_progress(preview, shoot, sent, files))
}

// A preview that was renamed inside its folder only counts if none of the shoot's has kept its
// name.
pub spec fn shows_progress(preview: Preview, shoot: Shoot, sent: Batch, files: [Found]) -> Bool {
  preview.has_arrived
    and if has_kept_a_name(shoot, files) {
      is_in_place(preview, files)
    } else {
      is_found_in(shoot.folder, preview, sent, files)
    }
}

pub spec fn has_kept_a_name(shoot: Shoot, files: [Found]) -> Bool {
  any preview in previews_of(shoot) { preview.has_arrived and is_in_place(preview, files) }
}

pub spec fn is_in_place(preview: Preview, files: [Found]) -> Bool {
  any file in files {
    file.path == preview.path and file.fingerprint == some(preview.fingerprint)
  }
}

pub spec fn is_found(preview: Preview, sent: Batch, files: [Found]) -> Bool {
  any file in files { is_certainly(file, preview, sent) }
}

pub spec fn is_found_in(folder: Str, preview: Preview, sent: Batch, files: [Found]) -> Bool {
  any file in files {
    is_certainly(file, preview, sent) and names.folder_of(file.path) == folder
  }
}

// A file is this very preview if it has its contents, and either its path or contents that no other
// preview of the batch has.
spec fn is_certainly(file: Found, preview: Preview, sent: Batch) -> Bool {
  file.fingerprint == some(preview.fingerprint)
    and (file.path == preview.path or times_sent(preview.fingerprint, sent) == 1)
}

pub spec fn times_sent(fingerprint: Fingerprint, sent: Batch) -> Int {
  previews_of_batch(sent).count(preview => preview.fingerprint == fingerprint)
}

pub spec fn previews_of_batch(sent: Batch) -> [Preview] {
  sent.shoots.flat_map(shoot => previews_of(shoot))
}

pub spec fn previews_of(shoot: Shoot) -> [Preview] {
  shoot.originals.flat_map(original => original.previews)
}

// The harm that rule 4 is there to prevent. If a copy, in either order of names, lost a shoot's
// previews from some point on, and that's three or more, none of their originals moves until a
// person has been asked.
pub proof fn a_broken_copy_rejects_nothing(
  shoot: Shoot,
  sorting: Sorting,
  broke_at: [u8],
  original: Original,
  sent: Batch,
  files: [Found],
  confirmed: Confirmations,
) {
  require every preview in previews_of(shoot) {
    sorting.key(preview.path) < broke_at or not survives(preview, files)
  }

  require previews_of(shoot)
      .count(preview => preview.has_arrived and sorting.key(preview.path) >= broke_at)
    >= 3
  require any preview in original.previews { sorting.key(preview.path) >= broke_at }
  require not confirmed.shoots.has(shoot.folder) and not confirmed.tails.has(shoot.folder)

  claim not is_rejected(original, shoot, sent, files, confirmed)

  // Whatever shows progress lies before the break, so all that was lost is in the missing end.
  prove every preview in previews_of(shoot) {
    sorting.key(preview.path) < broke_at
      or (not is_found(preview, sent, files) and not shows_progress(preview, shoot, sent, files))
  }

  prove previews_of(shoot)
      .count(preview => preview.has_arrived and sorting.key(preview.path) >= broke_at)
    <= previews_of(shoot).count(
      preview => preview.has_arrived
        and not is_found(preview, sent, files)
        and is_past_the_copy(preview.path, shoot, sorting, sent, files)
    )

  // That includes one of this original's previews.
  prove any preview in original.previews {
    is_in_abrupt_tail(preview.path, shoot, sorting, sent, files)
  }
}

// The other harm is that the doubts swallow every rejection. If the folder holds nothing unknown
// and a preview of the shoot came back that's later in both orders of names, a deletion is a
// rejection unless it's spared, with nothing to confirm. Only another original's doubt can hold it
// back, and not with --partial.
pub proof fn a_plain_deletion_is_a_rejection(
  shoot: Shoot,
  later: Preview,
  original: Original,
  sent: Batch,
  files: [Found],
  confirmed: Confirmations,
) {
  require every file in files { not is_unknown(file, sent) }
  require previews_of(shoot).has(later) and names.folder_of(later.path) == shoot.folder
  require later.has_arrived and is_in_place(later, files)
  require every preview in original.previews {
    preview.has_arrived
      and not survives(preview, files)
      and every sorting in Sorting.all { sorting.key(preview.path) < sorting.key(later.path) }
  }

  claim not is_in_doubt(original, shoot, sent, files, confirmed)
  claim if confirmed.is_partial or not is_any_in_doubt(sent, files, confirmed) {
    is_rejected(original, shoot, sent, files, confirmed) == not is_spared(original, shoot, sent)
  }
}

// Rule 10. Whichever other originals are spared, this one is rejected in just the same cases.
pub proof fn sparing_moves_no_other(
  original: Original,
  shoot: Shoot,
  sent: Batch,
  other: Batch,
  files: [Found],
  confirmed: Confirmations,
) {
  require other.shoots == sent.shoots
  require is_spared(original, shoot, other) == is_spared(original, shoot, sent)

  claim is_rejected(original, shoot, other, files, confirmed)
    == is_rejected(original, shoot, sent, files, confirmed)

  doubts_ignore_sparing(original, shoot, sent, other, files, confirmed)
  prove every each in sent.shoots {
    every one in each.originals {
      is_in_doubt(one, each, other, files, confirmed)
        == is_in_doubt(one, each, sent, files, confirmed)
    }
  } by {
    doubts_ignore_sparing(one, each, sent, other, files, confirmed)
  }
}

proof fn doubts_ignore_sparing(
  original: Original,
  shoot: Shoot,
  sent: Batch,
  other: Batch,
  files: [Found],
  confirmed: Confirmations,
) {
  require other.shoots == sent.shoots

  claim is_cleared(original, shoot, other, files, confirmed)
    == is_cleared(original, shoot, sent, files, confirmed)
  claim is_in_doubt(original, shoot, other, files, confirmed)
    == is_in_doubt(original, shoot, sent, files, confirmed)

  prove was_seen_and_deleted(original, other, files) == was_seen_and_deleted(original, sent, files)
  prove every sorting in Sorting.all {
    every preview in original.previews {
      is_in_abrupt_tail(preview.path, shoot, sorting, other, files)
        == is_in_abrupt_tail(preview.path, shoot, sorting, sent, files)
    }
  } by {
    tails_ignore_sparing(preview.path, shoot, sorting, sent, other, files)
  }

  prove is_in_any_tail(original, shoot, other, files)
    == is_in_any_tail(original, shoot, sent, files)
}

proof fn tails_ignore_sparing(
  path: Str,
  shoot: Shoot,
  sorting: Sorting,
  sent: Batch,
  other: Batch,
  files: [Found],
) {
  require other.shoots == sent.shoots

  claim is_in_abrupt_tail(path, shoot, sorting, other, files)
    == is_in_abrupt_tail(path, shoot, sorting, sent, files)

  ends_ignore_sparing(shoot, sorting, sent, other, files)
  prove every each in sent.shoots {
    progress(each, other, files) == progress(each, sent, files)
      and missing_end(each, sorting, other, files) == missing_end(each, sorting, sent, files)
  } by {
    ends_ignore_sparing(each, sorting, sent, other, files)
  }
}

proof fn ends_ignore_sparing(
  shoot: Shoot,
  sorting: Sorting,
  sent: Batch,
  other: Batch,
  files: [Found],
) {
  require other.shoots == sent.shoots

  claim progress(shoot, other, files) == progress(shoot, sent, files)
  claim missing_end(shoot, sorting, other, files) == missing_end(shoot, sorting, sent, files)

  prove every preview in previews_of(shoot) {
    is_past_the_copy(preview.path, shoot, sorting, other, files)
      == is_past_the_copy(preview.path, shoot, sorting, sent, files)
  }
}
