// Reads a batch's record, and saves changes to it.
import io
import json
import ./batch { Batch }
import ./refusal { Refusal }

pub fn read(record: Path) -> Batch { decode(record, io.read(record)) }

// Saves what `change` makes of the record, whole or not at all, and returns its answer. If it
// fails, nothing is saved. Runs that change one record take turns.
pub fn update<T>(record: Path, change: readonly fn(edit Batch) -> T fails Refusal) -> T {
  var answer: T? = none
  io.update(record, contents => {
    var sent = decode(record, contents else fail io.error(record, :missing))
    answer = change(edit sent)
    sent.encode()
  })

  answer else panic("an update that succeeds has made its change")
}

// Makes the latest save safe from a power cut, even if the run that made it was killed.
pub fn sync(record: Path) { io.sync_parent(record) }

fn decode(record: Path, contents: [u8]) -> Batch {
  json.decode_saved<Batch>(contents) catch e {
    fail Refusal { message: "{record.display()} isn't the record of a batch: {e}" }
  }
}
