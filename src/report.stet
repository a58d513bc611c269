// Words the rulings for a person.
import shlex
import ./batch { Preview }
import ./names
import ./tracing { Returned }
import ./verdicts { Confirmations, Doubt, Ruling }

pub fn line(label: Str, detail: Str) -> Text { "{label.pad_end(12)} {detail}" }

// A preview that came back as it went out gets no line.
pub fn describe(rulings: [Ruling], returned: Returned, confirmed: Confirmations) -> List<Text> {
  var lines = List<Text>(), doubts = Set<(Text, Doubt)>(), shoots_with_moves = Set<Text>()
  is_any_waiting = rulings.any(ruling => ruling.verdict is :waiting(_))
  for ruling in rulings {
    name = names.join(ruling.shoot, ruling.original.name)
    lines.append(match ruling.verdict {
      :kept => ruling.original.previews.filter_map(preview => describe_trace(preview, returned))
      :undelivered => [line("undelivered", name)]
      :waiting(_) => [line("waiting", name)]
      :rejected => [line("rejected", name)]
      :spared(_) => [line("spared", name)]
    })

    if ruling.verdict is :waiting(doubt) { doubts.add((ruling.shoot, doubt)) }

    // A missing shoot or tail holds back the other deletions even if all of it is spared.
    if is_any_waiting
        and ruling.verdict is :spared(some(doubt))
        and doubt is :missing_shoot | :missing_tail {
      doubts.add((ruling.shoot, doubt))
    }

    if ruling.original.previews.any(preview => returned.trace(preview) is :moved(_)) {
      shoots_with_moves.add(ruling.shoot)
    }
  }

  // The line about the other deletions comes last.
  in_order = doubts.keys().sorted_by(((_, doubt)) => doubt is :lost_favorites)
  questions =
    Set.of(in_order.map(((shoot, doubt)) => question(doubt, shoot, shoots_with_moves.has(shoot))))

  for path in verdicts.unconfirmed_files(returned, confirmed) { lines.push(line("unknown", path)) }
  for text in questions { lines.push(line("confirm", text)) }
  lines.push(totals(rulings))
  lines
}

fn describe_trace(preview: Preview, returned: Returned) -> Text? {
  match returned.trace(preview) {
    :moved(path) => line("traced", "{preview.path} is now {path}")
    :uncertain(path) if path == preview.path => line("traced", "{path} has changed")
    :uncertain(path) => line("traced", "{preview.path} may be {path}")
    :in_place | :gone => none
  }
}

fn question(doubt: Doubt, shoot: Str, has_moved_preview: Bool) -> Text {
  match doubt {
    :missing_shoot if has_moved_preview => "none of {shoot} is in its own folder. "
      + "If she deleted the rest, add {option("shoot", shoot)}"
    :missing_shoot => "all of {shoot} is missing. If she deleted it, add {option("shoot", shoot)}"
    :missing_tail => "the end of {shoot} is missing, as after a failed copy. "
      + "If she deleted it, add {option("tail", shoot)}"
    :unknown_files => "if no unknown file is a missing preview or was cut short, "
      + "add --confirm-file=PATH for each, or for its folder"
    :lost_favorites => "the other deletions wait, as a failed copy may have lost her favorites. "
      + "To reject them anyway, add --partial"
  }
}

fn option(what: Str, name: Str) -> Text { "--confirm-{what}={shlex.quote(name)}" }

fn totals(rulings: [Ruling]) -> Text {
  kept = rulings.count(ruling => ruling.verdict is :kept | :spared(_))
  undelivered = rulings.count(ruling => ruling.verdict is :undelivered)
  waiting = rulings.count(ruling => ruling.verdict is :waiting(_))
  rejected = rulings.count(ruling => ruling.verdict is :rejected)
  "{kept} kept, {undelivered} undelivered, {waiting} waiting, {rejected} rejected"
}
