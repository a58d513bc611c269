// The commands. Each one reads what it needs, asks the rules, and prints what happened.
import io
import system
import time
import zone
import ./arrival
import ./batch { Batch, Original }
import ./choice { Choice }
import ./folders
import ./holding { Attempt, Holding, attempt }
import ./names
import ./pairing { Unusable }
import ./planning { Move, are_ready, plan_moves, record_sidecars, was_all_planned }
import ./records
import ./refusal { Refusal }
import ./report { say }
import ./rules
import ./survey
import ./tracing { Returned }
import ./verdicts { Confirmations, Ruling }

pub table Outcome | exit_code: u8 {
  done            | 0
  needs_attention | 1
}

pub fn send(record: Path, previews: Path, originals: Path) -> Outcome {
  claim before io.save_new(path, contents) {
    path == record and last Batch.encode(_) returned contents
  }

  // The record lists each preview in the folder under exactly one original, and nothing else.
  claim before Batch.encode(sent) {
    last survey.scan(previews) returned found and every path: Text {
      sent.shoots.sum(shoot => pairing.times_listed(path, shoot))
        == found.filter(file => not names.is_clutter(file.path)).count(file => file.path == path)
    }
  }

  claim before Batch.encode(sent) {
    not folders.are_listed_names_plain() or pairing.share_no_file(sent.shoots)
  }

  // Rules 3 and 4. Only a picture can show that a shoot or a tail came back.
  claim before Batch.encode(sent) {
    every shoot in sent.shoots { pairing.are_previews_pictures(shoot) }
  }

  tree = io.Folder.open_to_read(originals)
  require_outside(originals, previews, "the originals")
  files = survey.scan(previews).filter(file => not names.is_clutter(file.path))
  if files.is_empty() {
    fail Refusal { message: "there are no previews in that folder" }
  }

  (shoots, unusable) = folders.pair(files, tree)
  require_all_usable(unusable, record)

  sent = Batch { sent_at: Clock.now(), shoots }
  io.save_new(record, sent.encode())
  say(report.recorded(sent))
  :done
}

// A preview that belongs to nothing may be a misnamed crop, which should keep its original. So one
// unusable file stops the whole batch.
fn require_all_usable(unusable: [Unusable], record: Path) {
  if unusable.is_empty() { return }

  // Not being a picture is the last of all refusals, after a record that exists. That's otherwise
  // left for the save to notice, but this run won't get so far.
  if unusable.all(file => file.flaw is :not_a_picture) and io.exists(record) {
    fail io.error(record, :exists)
  }

  for file in unusable { report.warn(report.unusable(file)) }
  fail Refusal { message: "nothing was recorded" }
}

pub fn arrive(record: Path, received: Path) -> Outcome {
  files = survey.scan(received)
  previews = records.update(record, (edit sent) => {
    arrival.record(edit sent, files)
    sent.previews()
  })

  for line in report.arrivals(previews, files) { say(line) }
  if previews.all(preview => preview.has_arrived) { :done } else { :needs_attention }
}

pub fn review(record: Path, folder: Path, confirmed: Confirmations) -> Outcome {
  claim never uses files except [files.read]

  outcome_of(compare(record, folder, confirmed))
}

pub fn apply(
  record: Path,
  folder: Path,
  confirmed: Confirmations,
  originals: Path,
  tree: Path,
) -> Outcome {
  // An original moves only if that's safe, by the record and the folder that this run has read.
  claim before Holding.move_in(_, moving) {
    last read_delivered(record) returned sent
      and last survey.scan(folder) returned files
      and any Holding.plan_move(_, original, _) returned planned {
        planned == moving and rules.is_safe_to_move(original, sent, files, confirmed)
      }
  }

  // Rule 12. Nothing moves until the record has the files that it moves with.
  claim before Holding.move_in(_, moving) {
    any record_sidecars(path, moves) returned _ {
      path == record and any move in moves { move.plan is :ok(planned) and planned == moving }
    }
  }

  // A copy that may have failed anywhere may have lost a favorite from any shoot.
  claim before Holding.move_in(_, _) {
    confirmed.is_partial
      or (last verdicts.judge(_, _, _) returned rulings
        and every ruling in rulings { ruling.verdict is not :waiting(_) })
  }

  // It goes from the originals that were named to the holding tree that was, under today's date.
  claim before Holding.move_in(destination, _) {
    last Holding.open(originals, tree, day) returned _
      and destination.today == "{day}"
      and destination.originals_path == originals
      and destination.tree_path == tree
  }

  // Every original that's safe to move gets its turn, and one that fails to move is never passed
  // off as done.
  claim if succeeds {
    last read_delivered(record) returned sent
      and last survey.scan(folder) returned files
      and last plan_moves(_, _) returned moves
      and every shoot in sent.shoots {
        every original in shoot.originals {
          not rules.is_rejected(original, shoot, sent, files, confirmed)
            or any move in moves { move.ruling.original == original and was_tried(move) }
        }
      }
  }

  claim if succeeds and result is :done { Holding.move_in never failed and was_all_planned() }

  require_outside(originals, folder, "the originals")
  require_outside(tree, folder, "the holding tree")

  // This comes first, so that the rulings can't go stale while it waits for its turn.
  var destination = Holding.open(originals, tree, today())
  rulings = compare(record, folder, confirmed)
  moves = plan_moves(destination, rulings)
  record_sidecars(record, moves)
  is_all_moved = move_rejected(edit destination, moves)
  is_any_misplaced = report_kept_in_holding(destination, rulings)
  if is_all_moved and not is_any_misplaced { outcome_of(rulings) } else { :needs_attention }
}

// A preview can turn up after its original has moved, and a spared one may not have gone back.
// Returns true if any such original is in the holding tree.
fn report_kept_in_holding(destination: Holding, rulings: [Ruling]) -> Bool {
  var lines = List<Text>()
  for ruling in rulings {
    if ruling.verdict is :kept or ruling.is_spared {
      lines.append(
        destination.list_held(ruling.original).map(held => report.advice(held, ruling.is_spared))
      )
    }
  }

  for line in lines { say(line) }
  not lines.is_empty()
}

spec fn was_tried(move: Move) -> Bool {
  move.plan is not :ok(original) or Holding.move_in(_, original) called
}

// Goes on past an original that can't be moved, and returns false if there was one.
fn move_rejected(edit destination: Holding, moves: [Move]) -> Bool {
  claim every move in moves { was_tried(move) }
  claim result == (Holding.move_in never failed and are_ready(moves))

  var moved = 0, earlier = 0, stuck = 0
  for at, move in moves {
    invariant every done in moves[..at] { was_tried(done) }
    invariant stuck >= 0
      and (stuck == 0) == (Holding.move_in never failed and are_ready(moves[..at]))

    outcome: Attempt<Bool> = match move.plan {
      :ok(original) => attempt(() => destination.move_in(original))
      :stuck(reason) => :stuck(reason)
    }

    match outcome {
      :ok(has_moved) => if has_moved { moved += 1 } else { earlier += 1 }
      :stuck(reason) => {
        say(report.stuck(reason))
        stuck += 1
      }
    }
  }

  say(report.move_totals(destination.today, moved, earlier, stuck))
  stuck == 0
}

pub fn restore(
  record: Path,
  named: Choice,
  returned: Path?,
  originals: Path,
  tree: Path,
  is_dry_run: Bool,
) -> Outcome {
  // Nothing goes back until the record spares it.
  claim before Holding.move_back(_, original) {
    any spare(path, spared) returned _ {
      path == record and any records.read(from) returned sent {
        from == record and is_chosen(original, sent, spared)
      }
    }
  }

  claim before spare(_, _) { Holding.open(originals, tree) returned _ }
  claim if is_dry_run { spare never called and Holding.move_back never called }
  claim never uses files except [
    files.read,
    FileControl.check_write_access_in,
    Holding.open,
    spare,
    Holding.move_back,
  ]

  if returned is some(folder) {
    require_outside(originals, folder, "the originals")
    require_outside(tree, folder, "the holding tree")
  } else if named.is_empty() {
    fail Refusal { message: "choose originals with --picture, --shoot or --returned" }
  }

  _ = io.Folder.open_to_read(tree)  // Only `apply` may create the holding tree.

  // The turn begins before the record changes, so no `apply` is at work with an older one.
  var source = Holding.open(originals, tree, today())
  sent = records.read(record)
  require_known(sent, named)
  var chosen = named.names_in(sent)
  if returned is some(folder) { chosen.add_all(turned_up(source, sent, folder)) }
  if not is_dry_run { spare(record, chosen) }
  put_back(edit source, sent, chosen, is_dry_run)
}

spec fn is_chosen(original: Original, sent: Batch, chosen: Set<Text>) -> Bool {
  any shoot in sent.shoots {
    shoot.originals.has(original) and chosen.has(shoot.name_of(original))
  }
}

// The names of the held originals that a preview in the folder keeps.
fn turned_up(source: Holding, sent: Batch, folder: Path) -> Set<Text> {
  returned = Returned(sent, survey.scan(folder))
  var chosen = Set<Text>()
  for shoot in sent.shoots {
    for original in shoot.originals {
      if returned.keeps(original) and source.holds_any_of(original) {
        chosen.add(shoot.name_of(original))
      }
    }
  }

  chosen
}

fn spare(record: Path, chosen: Set<Text>) {
  records.update(record, (edit sent) => sent.spared.add_all(chosen))
}

// Goes on past an original that's stuck.
fn put_back(edit source: Holding, sent: Batch, chosen: Set<Text>, is_dry_run: Bool) -> Outcome {
  var restored = 0, in_place = 0, stuck = 0, is_any_missing = false
  for shoot in sent.shoots {
    for original in shoot.originals {
      name = shoot.name_of(original)
      if not chosen.has(name) { continue }

      restoration = attempt(() => {
        if is_dry_run { source.would_move_back(original) } else { source.move_back(original) }
      })

      match restoration {
        :ok(:restored(missing)) => {
          for line in report.restored(name, missing) { say(line) }
          if not missing.is_empty() { is_any_missing = true }
          restored += 1
        }
        :ok(:in_place) => in_place += 1
        :stuck(reason) => {
          say(report.stuck(reason))
          stuck += 1
        }
      }
    }
  }

  say(report.restore_totals(restored, in_place, stuck))
  if stuck == 0 and not is_any_missing { :done } else { :needs_attention }
}

pub fn release(record: Path, named: Choice) -> Outcome {
  claim never uses files except [files.read, io.update]

  if named.is_empty() {
    fail Refusal { message: "choose originals with --picture or --shoot" }
  }

  released = records.update(record, (edit sent) => {
    require_known(sent, named)
    chosen = named.names_in(sent)
    count = chosen.count(name => sent.spared.has(name))
    sent.spared.remove_all(chosen)
    count
  })

  say(report.released(released))
  :done
}

// Judges the returned folder, and prints the report.
fn compare(record: Path, folder: Path, confirmed: Confirmations) -> List<Ruling> {
  sent = read_delivered(record)
  require_known_shoots(sent, confirmed.shoots + confirmed.tails)
  returned = Returned(sent, survey.scan(folder))
  rulings = verdicts.judge(sent, returned, confirmed)
  for line in report.describe(rulings, returned, confirmed) { say(line) }
  rulings
}

fn outcome_of(rulings: [Ruling]) -> Outcome {
  if rulings.any(ruling => ruling.verdict is :waiting(_)) { :needs_attention } else { :done }
}

fn require_known(sent: Batch, named: Choice) {
  known = Set.of(sent.shoots.flat_map(shoot => shoot.names()))
  for name in named.originals {
    if not known.has(name) {
      fail Refusal { message: "this batch has no picture named {name}" }
    }
  }

  require_known_shoots(sent, named.shoots)
}

fn require_known_shoots(sent: Batch, shoots: [Text]) {
  for folder in shoots {
    if not sent.shoots.any(shoot => shoot.folder == folder) {
      fail Refusal { message: "this batch has no shoot named {folder}" }
    }
  }
}

fn read_delivered(record: Path) -> Batch {
  sent = records.read(record)
  if not sent.previews().any(preview => preview.has_arrived) {
    fail Refusal { message: "no preview of this batch is recorded as having reached the editor" }
  }

  sent
}

fn require_outside(path: Path, previews: Path, what: Str) {
  if io.is_within(path, previews) {
    fail Refusal { message: "{what} can't be inside the folder of previews" }
  }
}

fn today() -> time.Date { zone.local(system.time_zone()).to_local(Clock.now()).date }
