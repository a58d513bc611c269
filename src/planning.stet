// Plans the move of each rejected original, and records its files, before `apply` moves any.
import io
import ./batch { Original, OriginalFile }
import ./holding { Attempt, Holding, attempt }
import ./records
import ./verdicts { Ruling }

// A rejected original, and the files that it's to move with or the reason why it can't.
pub data Move { ruling: Ruling, plan: Attempt<Original> }

// Lists each shoot's folder once.
pub fn plan_moves(destination: Holding, rulings: [Ruling]) -> List<Move> {
  claim every ruling in rulings {
    ruling.verdict is not :rejected or any move in result { move.ruling == ruling }
  }

  claim every move in result {
    rulings.has(move.ruling) and move.ruling.verdict is :rejected and was_planned(move)
  }

  claim are_ready(result) == was_all_planned()

  by_shoot = rulings.group_by(ruling => ruling.shoot)
  var moves = List<Move>(), listed: Text? = none, beside = Map<Text, List<OriginalFile>>()
  for ruling in rulings {
    if ruling.verdict is not :rejected { continue }

    plan = attempt(() => {
      if listed != ruling.shoot {
        shoot = by_shoot.get(ruling.shoot) else panic("every ruling is in its shoot's group")
        beside = destination.list_sidecars(ruling.shoot, shoot.map(each => each.original))
        listed = ruling.shoot
      }

      destination.plan_move(ruling.original, beside.get(ruling.original.name) else [])
    })

    moves.push(Move { ruling, plan })
  }

  moves
}

// This comes before any move, so that `restore` knows whatever has moved if the run is cut short.
pub fn record_sidecars(record: Path, moves: [Move]) {
  claim if succeeds and any move in moves { changes_files(move) } { io.update(record) returned _ }

  var changes = Map<Text, List<OriginalFile>>()
  for move in moves {
    if move.plan is :ok(original) and original != move.ruling.original {
      changes[move.ruling.name] = original.files
    }
  }

  // An earlier run may have saved them, and stopped before that was safe from a power cut.
  if changes.is_empty() { return records.sync(record) }

  records.update(record, (edit sent) => sent.replace_files(changes))
}

// An original is only stuck if its own plan failed, or its own folder couldn't be listed.
spec fn was_planned(move: Move) -> Bool {
  if move.plan is :ok(moving) {
    any Holding.plan_move(_, original, _) returned planned {
      original == move.ruling.original and planned == moving
    }
  } else {
    Holding.plan_move(_, move.ruling.original) failed
      or Holding.list_sidecars(_, move.ruling.shoot) failed
  }
}

pub spec fn was_all_planned() -> Bool {
  Holding.list_sidecars never failed and Holding.plan_move never failed
}

pub spec fn are_ready(moves: [Move]) -> Bool {
  every move in moves { move.plan is :ok(_) }
}

spec fn changes_files(move: Move) -> Bool {
  move.plan is :ok(original) and original.files != move.ruling.original.files
}
