// Finds where a copy may have broken off. A copy that goes by name loses the last files of a shoot
// or of the batch, whereas an editor's deletions are scattered.
import ./batch { Batch, Shoot }
import ./tracing { Returned }

const shortest_abrupt_tail = 3

type Mark = reached | elsewhere | missing

// Returns the paths of the previews that are in an abruptly missing tail.
pub fn find(sent: Batch, returned: Returned) -> Set<Text> {
  var paths = Set<Text>(), whole_batch = List<(Text, Mark)>()
  for shoot in sent.shoots {
    marks = mark_previews(shoot, returned)
    paths.extend(abrupt_tail(marks))
    whole_batch.append(marks)
  }

  paths.extend(abrupt_tail(whole_batch))
  paths
}

// Marks the delivered previews, in order of name. One that's only outside the shoot's folder never
// shows how far the copy got. One that was renamed inside it does, if none has kept its name.
fn mark_previews(shoot: Shoot, returned: Returned) -> List<(Text, Mark)> {
  previews = shoot.previews().filter(preview => preview.has_arrived).sorted_by(each => each.path)
  is_renumbered = not previews.any(preview => returned.trace(preview) is :in_place)
  previews.map(preview => {
    mark: Mark = match returned.trace(preview) {
      :in_place => :reached
      :moved(_) if is_renumbered and returned.is_back_in(shoot.folder, preview) => :reached
      :moved(_) => :elsewhere
      :uncertain(_) | :gone => :missing
    }

    (preview.path, mark)
  })
}

fn abrupt_tail(marks: [(Text, Mark)]) -> List<Text> {
  last_reached = marks.find_last_where(((_, mark)) => mark is :reached) else -1
  tail = marks[last_reached + 1..].filter(((_, mark)) => mark is :missing)
  if tail.size >= shortest_abrupt_tail { tail.map(((path, _)) => path) } else { [] }
}
