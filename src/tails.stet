// Finds where a copy may have broken off. A copy that goes by name loses the last files of a shoot
// or of the batch, whereas an editor's deletions are scattered.
import ./batch { Batch, Preview, Shoot }
import ./rules { has_abrupt_tail, missing_end, was_begun }
import ./tracing { Returned }

const shortest_abrupt_tail = 3

// Whether a copy got into a shoot at all, and the previews that are missing after the last that it
// reached.
data End { was_begun: Bool, missing: List<Preview> }

// Returns, for each shoot, the paths of its previews that are in an abruptly missing tail.
pub fn find(sent: Batch, returned: Returned) -> List<Set<Text>> {
  proved require returned.sent == sent
  claim result.size == sent.shoots.size
  claim every index, tail in result { rules.is_tail_of(index, tail, sent, returned.files) }

  spec files = returned.files
  ends = sent.shoots.map(shoot => end_of(shoot, returned))
  prove every index, shoot in sent.shoots {
    ends[index].was_begun == was_begun(shoot, sent, files)
      and ends[index].missing == missing_end(shoot, sent, files)
  }

  // The batch's tail begins in the last shoot that the copy got into.
  first = ends.find_last_where(end => end.was_begun) else 0
  is_batch_cut = ends[first..].sum(end => end.missing.size) >= shortest_abrupt_tail
  prove first == rules.last_shoot_begun(sent, files)
  prove ends[first..].sum(end => end.missing.size)
    == sent.shoots[first..].sum(later => missing_end(later, sent, files).size)
  var tails = List<Set<Text>>()
  for index, end in ends {
    invariant tails.size == index
    invariant every done, tail in tails { rules.is_tail_of(done, tail, sent, files) }

    is_abrupt = end.missing.size >= shortest_abrupt_tail or (is_batch_cut and index >= first)
    prove is_abrupt == has_abrupt_tail(index, sent, files)
    tail: Set<Text> = if is_abrupt {
      Set.of(end.missing.map(preview => preview.path))
    } else {
      Set()
    }

    prove rules.is_tail_of(index, tail, sent, files)
    tails.push(tail)
  }

  tails
}

// A preview that's only outside the shoot's folder never shows how far the copy got. One that was
// renamed inside it does, if none has kept its name.
fn end_of(shoot: Shoot, returned: Returned) -> End {
  claim result.was_begun == was_begun(shoot, returned.sent, returned.files)
  claim result.missing == missing_end(shoot, returned.sent, returned.files)

  previews = shoot.previews()
  is_renumbered =
    not previews.any(preview => preview.has_arrived and returned.trace(preview) is :in_place)
  reached = previews.filter(preview => {
    preview.has_arrived
      and if is_renumbered {
        returned.is_back_in(shoot.folder, preview)
      } else {
        returned.trace(preview) is :in_place
      }
  })

  last = reached.max_by(preview => preview.path[..])
  prove every preview in previews {
    ((last?.path else "") <= preview.path)
      == rules.is_past_the_copy(preview.path, shoot, returned.sent, returned.files)
  }

  missing = previews.filter(preview => {
    preview.has_arrived
      and (last?.path else "") <= preview.path
      and returned.trace(preview) is :uncertain(_) | :gone
  })

  End { was_begun: last is not none, missing }
}
