// Decides what happens to each original.
import ./batch { Batch, Original }
import ./tracing { Returned }

pub type Verdict = kept | undelivered | rejected

pub data Ruling { shoot: Text, original: Original, verdict: Verdict }

// Returns a ruling for each original, in the batch's order.
pub fn judge(sent: Batch, returned: Returned) -> List<Ruling> {
  sent.shoots.flat_map(shoot => {
    shoot.originals.map(original => {
      Ruling { shoot: shoot.folder, original, verdict: verdict_on(original, returned) }
    })
  })
}

fn verdict_on(original: Original, returned: Returned) -> Verdict {
  if original.previews.any(preview => returned.trace(preview) is not :gone) { return :kept }
  if original.previews.any(preview => not preview.has_arrived) { return :undelivered }
  :rejected
}
