// Words what the commands have found and done, for a person.
import shlex
import system
import ./batch { Batch, Preview }
import ./holding { Held }
import ./pairing { Unusable }
import ./survey { Found }
import ./tracing { Returned }
import ./verdicts { Confirmations, Doubt, Ruling }

// Names come from other people's disks, so their control characters are escaped.
pub fn say(line: Str) { Console.line(system.unquoted_line(line)) }

pub fn warn(message: Str) { Log.line("cull: {system.unquoted_line(message)}") }

fn line(label: Str, detail: Str) -> Text { "{label.pad_end(12)} {detail}" }

pub fn unusable(file: Unusable) -> Text { "{file.path} {file.flaw.message}" }

pub fn recorded(sent: Batch) -> Text {
  previews = sent.shoots.sum(shoot => shoot.originals.sum(original => original.previews.size))
  originals = sent.shoots.sum(shoot => shoot.originals.size)
  "recorded {previews.with_noun("preview", "previews")} of "
    + "{originals.with_noun("original", "originals")} in "
    + sent.shoots.size.with_noun("shoot", "shoots")
}

// A preview that has arrived gets no line.
pub fn arrivals(previews: [Preview], received: [Found]) -> List<Text> {
  present = Set.of(received.map(file => file.path))
  absent = previews.filter(preview => not preview.has_arrived)
  var lines = absent.map(preview => {
    line(if present.has(preview.path) { "damaged" } else { "missing" }, preview.path)
  })

  arrived = previews.size - absent.size
  lines.push("{arrived.with_commas()} of {previews.size.with_noun("preview", "previews")} arrived")
  lines
}

// A preview that came back as it went out gets no line.
pub fn describe(rulings: [Ruling], returned: Returned, confirmed: Confirmations) -> List<Text> {
  var lines = List<Text>(), doubts = Set<(Text, Doubt)>(), shoots_with_moves = Set<Text>()
  is_any_waiting = rulings.any(ruling => ruling.verdict is :waiting(_))
  for ruling in rulings {
    lines.append(match ruling.verdict {
      :kept => ruling.original.previews.filter_map(preview => describe_trace(preview, returned))
      :undelivered => [line("undelivered", ruling.name)]
      :waiting(_) => [line("waiting", ruling.name)]
      :rejected => [line("rejected", ruling.name)]
      :spared(_) => [line("spared", ruling.name)]
    })

    if ruling.verdict is :waiting(doubt) { doubts.add((ruling.shoot, doubt)) }

    // A missing shoot or tail holds back the other deletions even if all of it is spared.
    if is_any_waiting
        and ruling.verdict is :spared(some(doubt))
        and doubt is :missing_shoot | :missing_tail {
      doubts.add((ruling.shoot, doubt))
    }

    if ruling.original.previews.any(preview => returned.trace(preview) is :moved(_)) {
      shoots_with_moves.add(ruling.shoot)
    }
  }

  // The line about the other deletions comes last.
  in_order = doubts.keys().sorted_by(((_, doubt)) => doubt is :lost_favorites)
  questions =
    Set.of(in_order.map(((shoot, doubt)) => question(doubt, shoot, shoots_with_moves.has(shoot))))

  for path in verdicts.unconfirmed_files(returned, confirmed) { lines.push(line("unknown", path)) }
  for text in questions { lines.push(line("confirm", text)) }
  lines.push(totals(rulings))
  lines
}

fn describe_trace(preview: Preview, returned: Returned) -> Text? {
  match returned.trace(preview) {
    :moved(path) => line("traced", "{preview.path} is now {path}")
    :uncertain(path) if path == preview.path => line("traced", "{path} has changed")
    :uncertain(path) => line("traced", "{preview.path} may be {path}")
    :in_place | :gone => none
  }
}

fn question(doubt: Doubt, shoot: Str, has_moved_preview: Bool) -> Text {
  match doubt {
    :missing_shoot if has_moved_preview => "none of {shoot} is in its own folder. "
      + "If she deleted the rest, add {option("shoot", shoot)}"
    :missing_shoot => "all of {shoot} is missing. If she deleted it, add {option("shoot", shoot)}"
    :missing_tail => "the end of {shoot} is missing, as after a failed copy. "
      + "If she deleted it, add {option("tail", shoot)}"
    :unknown_files => "if no unknown file is a missing preview or was cut short, "
      + "add --confirm-file=PATH for each, or for its folder"
    :lost_favorites => "the other deletions wait, as a failed copy may have lost her favorites. "
      + "To reject them anyway, add --partial"
  }
}

fn option(what: Str, name: Str) -> Text { "--confirm-{what}={shlex.quote(name)}" }

fn totals(rulings: [Ruling]) -> Text {
  kept = rulings.count(ruling => ruling.verdict is :kept | :spared(_))
  undelivered = rulings.count(ruling => ruling.verdict is :undelivered)
  waiting = rulings.count(ruling => ruling.verdict is :waiting(_))
  rejected = rulings.count(ruling => ruling.verdict is :rejected)
  "{kept} kept, {undelivered} undelivered, {waiting} waiting, {rejected} rejected"
}

pub fn stuck(reason: Str) -> Text { line("stuck", reason) }

pub fn move_totals(day: Str, moved: Int, earlier: Int, stuck: Int) -> Text {
  "{moved} moved to {day}, {earlier} moved earlier, {stuck} stuck"
}

// What to do about a held file of an original that's kept or spared.
pub fn advice(held: Held, is_spared: Bool) -> Text {
  reason = if is_spared { "since it is spared" } else { "since its preview has turned up" }
  if not held.is_lookalike { return line("put back", "{held.path}, {reason}") }

  doubt = "{held.path} may be an original that she kept, but has another time"
  line("check", if is_spared { "{doubt}. Check it, {reason}" } else { doubt })
}

pub fn restored(name: Str, missing_sidecars: [Text]) -> List<Text> {
  missing_sidecars.map(path => line("missing", path)) + [line("restored", name)]
}

pub fn restore_totals(restored: Int, in_place: Int, stuck: Int) -> Text {
  "{restored} restored, {in_place} in place, {stuck} stuck"
}

pub fn released(count: Int) -> Text { "{count} released" }
