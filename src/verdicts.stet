// Decides what happens to each original.
import ./batch { Batch, Original, Shoot }
import ./tracing { Returned }

pub type Verdict = kept | undelivered | waiting(Doubt) | rejected

// A reason to think that previews were lost, and not deleted.
pub type Doubt = missing_shoot

// The doubts that a person has settled.
pub data Confirmations { shoots: List<Text> = [] }

pub data Ruling { shoot: Text, original: Original, verdict: Verdict }

// Returns a ruling for each original, in the batch's order.
pub fn judge(sent: Batch, returned: Returned, confirmed: Confirmations) -> List<Ruling> {
  var rulings = List<Ruling>()
  for shoot in sent.shoots {
    is_missing = is_wholly_missing(shoot, returned)
    for original in shoot.originals {
      doubt: Doubt? = if is_missing and not confirmed.shoots.has(shoot.folder) {
        :missing_shoot
      } else {
        none
      }

      verdict = verdict_on(original, returned, doubt)
      rulings.push(Ruling { shoot: shoot.folder, original, verdict })
    }
  }

  rulings
}

fn verdict_on(original: Original, returned: Returned, doubt: Doubt?) -> Verdict {
  if original.previews.any(preview => returned.trace(preview) is not :gone) { return :kept }
  if original.previews.any(preview => not preview.has_arrived) { return :undelivered }
  if doubt is some(reason) { :waiting(reason) } else { :rejected }
}

// An uncertain trace is enough to keep an original, but doesn't show that its shoot came back.
fn is_wholly_missing(shoot: Shoot, returned: Returned) -> Bool {
  not shoot.originals.any(original => original.previews.any(preview => returned.is_back(preview)))
}
