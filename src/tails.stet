// Finds where a copy may have broken off. A copy that goes by name loses the last files of a shoot
// or of the batch, whereas an editor's deletions are scattered.
import ./batch { Batch, Preview, Shoot }
import ./orders { Order, Sorting }
import ./rules { is_in_batch_tail, missing_end }
import ./tracing { Returned }

const shortest_abrupt_tail = 3

// The previews that show how far a copy got into a shoot, and those that are missing after them.
data End { reached: List<Preview>, missing: List<Preview> }

// Returns, for each shoot, the paths of its previews that are in an abruptly missing tail, if the
// copy sorted names in this way.
pub fn find(sent: Batch, returned: Returned, sorting: Sorting) -> List<Set<Text>> {
  proved require identical(returned.sent, sent)
  claim result.size == sent.shoots.size
  claim every index, tail in result {
    rules.is_tail_of(sent.shoots[index], tail, sorting, sent, returned.files)
  }

  spec files = returned.files
  ends = sent.shoots.map(shoot => end_of(shoot, returned, sorting))
  prove every index, shoot in sent.shoots {
    ends[index].reached == rules.progress(shoot, sent, files)
      and ends[index].missing == missing_end(shoot, sorting, sent, files)
  }

  reached = ends.flat_map(end => end.reached)
  missing = ends.flat_map(end => end.missing)
  prove reached == rules.progress_in_batch(sent, files)
  prove missing == rules.missing_ends(sorting, sent, files)
  in_batch_tail = batch_tail(reached, missing, sorting)
  var tails = List<Set<Text>>()
  for index, end in ends {
    invariant tails.size == index
    invariant every done, tail in tails {
      rules.is_tail_of(sent.shoots[done], tail, sorting, sent, files)
    }

    is_abrupt = end.missing.size >= shortest_abrupt_tail
    lost = end.missing.filter(preview => is_abrupt or in_batch_tail.has(preview.path))
    tail = Set.of(lost.map(preview => preview.path))
    prove every preview in end.missing { missing.has(preview) }
    prove every preview in lost {
      rules.is_past_the_copy(preview.path, sent.shoots[index], sorting, sent, files)
    }

    prove every path in tail {
      rules.is_past_the_copy(path, sent.shoots[index], sorting, sent, files)
    }

    prove rules.is_tail_of(sent.shoots[index], tail, sorting, sent, files)
    tails.push(tail)
  }

  tails
}

// Nothing says which tool made the copy, so the batch's tail is looked for in every order.
fn batch_tail(reached: [Preview], missing: [Preview], sorting: Sorting) -> Set<Text> {
  claim every preview in missing {
    result.has(preview.path) == is_in_batch_tail(preview.path, sorting, reached, missing)
  }

  var paths = Set<Text>()
  for at, order in Order.all {
    invariant every preview in missing {
      paths.has(preview.path) == any done in Order.all[..at] {
        rules.is_cut_off(preview.path, done, sorting, reached, missing)
      }
    }

    paths.add_all(cut_off(order, sorting, reached, missing))
  }

  paths
}

fn cut_off(order: Order, sorting: Sorting, reached: [Preview], missing: [Preview]) -> Set<Text> {
  claim every preview in missing {
    result.has(preview.path) == rules.is_cut_off(preview.path, order, sorting, reached, missing)
  }

  last = reached.map(preview => order.key(preview.path, sorting)).max() else []
  prove every preview in missing {
    (last <= order.key(preview.path, sorting))
      == rules.comes_after(preview.path, reached, order, sorting)
  }

  lost = missing.filter(preview => last <= order.key(preview.path, sorting))
  prove lost.size
    == missing.count(preview => rules.comes_after(preview.path, reached, order, sorting))
  if lost.size < shortest_abrupt_tail { return Set() }

  paths = Set.of(lost.map(preview => preview.path))
  prove every preview in lost { rules.comes_after(preview.path, reached, order, sorting) }
  prove every path in paths { rules.comes_after(path, reached, order, sorting) }
  paths
}

// A preview that's only outside the shoot's folder never shows how far the copy got. One that was
// renamed inside it does, if none has kept its name.
fn end_of(shoot: Shoot, returned: Returned, sorting: Sorting) -> End {
  claim result.reached == rules.progress(shoot, returned.sent, returned.files)
  claim result.missing == missing_end(shoot, sorting, returned.sent, returned.files)

  previews = shoot.previews()
  is_renumbered =
    not previews.any(preview => preview.has_arrived and returned.trace(preview) is :in_place)
  reached = previews.filter(preview => {
    preview.has_arrived
      and if is_renumbered {
        returned.is_back_in(shoot.folder, preview)
      } else {
        returned.trace(preview) is :in_place
      }
  })

  last = reached.map(preview => sorting.key(preview.path)).max() else []
  prove reached.is_empty() or any preview in reached { sorting.key(preview.path) == last }
  prove every preview in reached { sorting.key(preview.path) <= last }
  prove every preview in previews {
    (last <= sorting.key(preview.path))
      == rules.is_past_the_copy(preview.path, shoot, sorting, returned.sent, returned.files)
  }

  missing = previews.filter(preview => {
    preview.has_arrived
      and last <= sorting.key(preview.path)
      and returned.trace(preview) is :uncertain(_) | :gone
  })

  End { reached, missing }
}
