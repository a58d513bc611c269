// Makes a shoot of each folder of previews, by pairing it with that folder among the originals.
import io
import ./batch { Shoot }
import ./names
import ./pairing { Unusable }
import ./survey { Found }

// Returns the shoots in order of name.
pub fn pair(files: [Found], tree: io.Folder) -> (List<Shoot>, List<Unusable>) {
  claim if succeeds {
    every path: Text {
      result.0.sum(shoot => pairing.times_listed(path, shoot))
          + result.1.count(file => file.path == path)
        == files.count(file => file.path == path)
    }
  }

  claim if succeeds and are_listed_names_plain() { pairing.share_no_file(result.0) }
  claim if succeeds {
    every shoot in result.0 { pairing.are_previews_pictures(shoot) }
  }

  claim if succeeds {
    every index in 1..result.0.size { result.0[index - 1].folder < result.0[index].folder }
  }

  by_folder = files.group_by(file => Text(names.folder_of(file.path)))
  groups = by_folder.entry_list()
  var shoots = List<Shoot>(), unusable = List<Unusable>()
  for at, group in groups {
    invariant shoots.size == at
      and every index, shoot in shoots { shoot.folder == groups[index].key }
    invariant not are_listed_names_plain()
      or every shoot in shoots { pairing.is_self_contained(shoot) }
    invariant every path: Text {
      shoots.sum(shoot => pairing.times_listed(path, shoot))
          + unusable.count(file => file.path == path)
        == groups[..at].sum(done => done.value.count(file => file.path == path))
    }

    beside = tree.list(names.folder_to_list(group.key)) catch io.Error { reason: :missing, .. } {
      []
    }

    (shoot, left_over) = pairing.pair(group.key, group.value, beside)
    shoots.push(shoot)
    unusable.append(left_over)
  }

  prove every path: Text {
    groups.sum(group => group.value.count(file => file.path == path))
      == files.count(file => file.path == path)
  } by {
    sum_by_groups(
      files,
      file => Text(names.folder_of(file.path)),
      by_folder,
      file => Int(file.path == path),
    )
  }

  sorted = shoots.sorted_by(shoot => shoot.folder)
  prove every index, shoot in sorted {
    every earlier in sorted[..index] { earlier.folder != shoot.folder }
  }

  prove not are_listed_names_plain() or every shoot in sorted { pairing.is_self_contained(shoot) }
  proof pairing.separate_folders_share_no_file(sorted)
  (sorted, unusable)
}

// Linux allows no slash in a file's name, but std doesn't claim that of a listing.
pub spec fn are_listed_names_plain() -> Bool {
  every io.Folder.list(_, _) returned entries {
    every entry in entries { not entry.name.has('/') }
  }
}
