// Decides what happens to each original.
import ./batch { Batch, Original, Shoot }
import ./names
import ./orders { Sorting }
import ./rules { is_safe_to_move, was_reached, was_seen_and_deleted }
import ./survey { Found }
import ./tails
import ./tracing { Returned }

pub type Verdict =
  | kept
  | undelivered
  | waiting(Doubt)
  | rejected
  | spared(Doubt?)  // It would be waiting for this, or else rejected.

// A reason to think that previews were lost, and not deleted.
pub type Doubt = missing_shoot | missing_tail | unknown_files | lost_favorites

// The doubts that a person has settled.
pub data Confirmations {
  shoots: List<Text> = [],
  tails: List<Text> = [],
  files: List<Text> = [],
  is_partial: Bool = false,  // What's missing was left out on purpose, so no favorites were lost.
}

pub data Ruling {
  shoot: Text,
  original: Original,
  name: Text,  // the original's, in the report
  is_spared: Bool,
  verdict: Verdict,
}

// Returns a ruling for each original, in the batch's order.
pub fn judge(sent: Batch, returned: Returned, confirmed: Confirmations) -> List<Ruling> {
  proved require identical(returned.sent, sent)
  claim every ruling in result {
    if ruling.verdict is :rejected {
      is_safe_to_move(ruling.original, sent, returned.files, confirmed)
    }
  }

  claim every shoot in sent.shoots {
    every original in shoot.originals {
      not rules.is_rejected(original, shoot, sent, returned.files, confirmed)
        or any ruling in result { ruling.original == original and ruling.verdict is :rejected }
    }
  }

  claim confirmed.is_partial
    or not result.any(ruling => ruling.verdict is :rejected)
    or every ruling in result { ruling.verdict is not :waiting(_) }

  var rulings = judge_each_alone(sent, returned, confirmed)
  is_any_waiting = rulings.any(ruling => ruling.verdict is :waiting(_))
  prove is_any_waiting == rules.is_any_in_doubt(sent, returned.files, confirmed)

  // A copy that lost a shoot or a tail may also have lost a folder of favorites from any shoot.
  // If the doubt is an unknown file, there's no rejection left to hold back.
  is_held_back = is_any_waiting and not confirmed.is_partial
  spec alone = rulings
  for edit ruling in rulings {
    if is_held_back and ruling.verdict is :rejected { ruling.verdict = :waiting(:lost_favorites) }

    // Sparing comes last, so that it can't lift a doubt that holds back another original.
    if ruling.is_spared { ruling.verdict = ruling.verdict.when_spared() }
  }

  prove every index, ruling in alone { is_final(rulings[index], ruling, is_held_back) }

  rulings
}

spec fn is_final(ruling: Ruling, alone: Ruling, is_held_back: Bool) -> Bool {
  ruling.original == alone.original
    and (ruling.verdict is :rejected)
      == (alone.verdict is :rejected and not alone.is_spared and not is_held_back)
    and (ruling.verdict is not :waiting(_) or alone.verdict is :waiting(_) or is_held_back)
}

table Verdict.when_spared(self) -> Verdict {
  :waiting(doubt) => :spared(doubt)
  :rejected       => :spared(none)
  else            => self
}

// Rules on each original as if no other were waiting, and none were spared.
fn judge_each_alone(sent: Batch, returned: Returned, confirmed: Confirmations) -> List<Ruling> {
  proved require identical(returned.sent, sent)
  claim every ruling in result {
    any shoot in sent.shoots {
      shoot.originals.has(ruling.original)
        and is_right_alone(ruling, shoot, sent, returned.files, confirmed)
    }
  }

  claim every shoot in sent.shoots {
    are_ruled_on(shoot.originals, shoot, result, sent, returned.files, confirmed)
  }

  in_tails = Sorting.all.map(sorting => tails.find(sent, returned, sorting))
  has_unknown_files = not unconfirmed_files(returned, confirmed).is_empty()
  var rulings = List<Ruling>()
  for index, shoot in sent.shoots {
    invariant every done in sent.shoots[..index] {
      are_ruled_on(done.originals, done, rulings, sent, returned.files, confirmed)
    }

    is_missing = is_wholly_missing(shoot, returned)
    for at, original in shoot.originals {
      invariant every done in sent.shoots[..index] {
        are_ruled_on(done.originals, done, rulings, sent, returned.files, confirmed)
      }

      invariant are_ruled_on(shoot.originals[..at], shoot, rulings, sent, returned.files, confirmed)

      is_in_tail =
        in_tails.any(found => original.previews.any(preview => found[index].has(preview.path)))
      doubt = open_doubt(shoot.folder, is_missing, is_in_tail, has_unknown_files, confirmed)
      verdict = verdict_on(original, returned, doubt)
      prove every number, sorting in Sorting.all {
        rules.is_tail_of(shoot, in_tails[number][index], sorting, sent, returned.files)
      }

      prove every preview in original.previews { rules.previews_of(shoot).has(preview) }
      prove if was_seen_and_deleted(original, sent, returned.files) {
        every number, sorting in Sorting.all {
          every preview in original.previews {
            in_tails[number][index].has(preview.path)
              == rules.is_in_abrupt_tail(preview.path, shoot, sorting, sent, returned.files)
          }
        }
      }

      prove if was_seen_and_deleted(original, sent, returned.files) {
        is_in_tail == rules.is_in_any_tail(original, shoot, sent, returned.files)
      }

      prove (verdict is :rejected)
        == rules.is_cleared(original, shoot, sent, returned.files, confirmed)
      name = shoot.name_of(original)
      is_spared = sent.spared.has(name)
      ruling = Ruling { shoot: shoot.folder, original, name, is_spared, verdict }
      prove is_right_alone(ruling, shoot, sent, returned.files, confirmed)
      rulings.push(ruling)
    }
  }

  rulings
}

spec fn are_ruled_on(
  originals: [Original],
  shoot: Shoot,
  rulings: [Ruling],
  sent: Batch,
  files: [Found],
  confirmed: Confirmations,
) -> Bool {
  every original in originals {
    any ruling in rulings {
      ruling.original == original and is_right_alone(ruling, shoot, sent, files, confirmed)
    }
  }
}

spec fn is_right_alone(
  ruling: Ruling,
  shoot: Shoot,
  sent: Batch,
  files: [Found],
  confirmed: Confirmations,
) -> Bool {
  opaque
  (ruling.verdict is :rejected) == rules.is_cleared(ruling.original, shoot, sent, files, confirmed)
    and (ruling.verdict is :waiting(_))
      == rules.is_in_doubt(ruling.original, shoot, sent, files, confirmed)
    and ruling.is_spared == rules.is_spared(ruling.original, shoot, sent)
}

fn verdict_on(original: Original, returned: Returned, doubt: Doubt?) -> Verdict {
  claim (result is :rejected)
    == (was_seen_and_deleted(original, returned.sent, returned.files) and doubt is none)
  claim (result is :waiting(_))
    == (was_seen_and_deleted(original, returned.sent, returned.files) and doubt is not none)

  if returned.keeps(original) { return :kept }
  if original.previews.any(preview => not preview.has_arrived) { return :undelivered }
  if doubt is some(reason) { :waiting(reason) } else { :rejected }
}

// Confirming a missing shoot settles its tail too, but not the other way around.
fn open_doubt(
  shoot: Str,
  is_missing: Bool,
  is_in_tail: Bool,
  has_unknown_files: Bool,
  confirmed: Confirmations,
) -> Doubt? {
  if is_missing and not confirmed.shoots.has(shoot) { return :missing_shoot }
  if not is_missing and is_in_tail and not confirmed.tails.has(shoot) { return :missing_tail }
  if has_unknown_files { :unknown_files } else { none }
}

pub fn unconfirmed_files(returned: Returned, confirmed: Confirmations) -> List<Text> {
  claim result.is_empty()
    == rules.are_unknown_files_confirmed(returned.sent, returned.files, confirmed)

  returned.unknown.filter(path => not confirmed.files.any(place => names.is_within(path, place)))
}

// An uncertain trace, or one that leads out of the shoot's folder, is enough to keep an original,
// but doesn't show that its shoot came back.
fn is_wholly_missing(shoot: Shoot, returned: Returned) -> Bool {
  claim result == not was_reached(shoot, returned.sent, returned.files)

  not shoot.originals.any(original => {
    original.previews.any(preview => returned.is_back_in(shoot.folder, preview))
  })
}
