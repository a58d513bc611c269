import cli
import io
import zone
import ./choice { Choice }
import ./commands
import ./holding { Holding }
import ./refusal { Refusal }
import ./report
import ./verdicts { Confirmations }

// Carries an editor's deletions of previews over to the originals.
type Command =
  | send(record: cli.File, Send)        // record a batch of previews as it goes out
  | arrive(record: cli.File, Arrive)    // record what reached the editor, before she starts
  | review(record: cli.File, Review)    // say what she rejected, and change nothing
  | apply(record: cli.File, Apply)      // review, and move the rejected originals
  | restore(record: cli.File, Restore)  // put originals back, and spare them from now on
  | release(record: cli.File, Named)    // stop sparing originals, and move nothing

data Send {
  previews: cli.File,   // the folder that goes to the editor
  originals: cli.File,  // the tree that it mirrors
}

data Arrive {
  received: cli.File,  // the editor's copy of the previews
}

data Review {
  returned: cli.File,         // the folder that came back
  confirm_shoot: List<Text>,  // she did delete this whole shoot
  confirm_tail: List<Text>,   // she did delete the last previews of this shoot
  confirm_file: List<Text>,   // this unknown file, or any in this folder, is harmless
  partial: Bool,              // reject the other deletions even while a shoot or a tail waits
}

data Apply {
  review: Review,
  originals: cli.File,  // the tree that the batch was made from
  holding: cli.File,    // rejected originals go to a dated folder in here
}

data Restore {
  originals: cli.File,  // the tree that the batch was made from
  holding: cli.File,    // the tree that apply moved them to
  named: Named,
  returned: cli.File?,  // each held original that a preview in this folder keeps
  dry_run: Bool,        // print the same, and change nothing
}

data Named {
  picture: List<Text>,  // this original, by its name in the report
  shoot: List<Text>,    // all of this shoot's originals, without its subfolders
}

Command is cli.Cli
Send is cli.Cli { previews as "--previews DIR", originals as "--originals DIR" }
Arrive is cli.Cli { received as "--received DIR" }

Review is cli.Cli {
  returned as "--returned DIR",
  confirm_shoot as "--confirm-shoot SHOOT",
  confirm_tail as "--confirm-tail SHOOT",
  confirm_file as "--confirm-file PATH"
}

Apply is cli.Cli { originals as "--originals DIR", holding as "--holding DIR" }

Restore is cli.Cli {
  originals as "--originals DIR", holding as "--holding DIR", returned as "--returned DIR"
}

Named is cli.Cli { picture as "--picture NAME", shoot as "--shoot SHOOT" }

// Apart from saving the record and creating the holding tree, all that changes a disk is `move_in`,
// which only `apply` calls, and `move_back`, which only `restore` does.
claim never uses files except [
  files.read,
  io.save_new,
  io.update,
  io.sync_parent,
  FileControl.check_write_access_in,
  Holding.open,
  Holding.move_in,
  Holding.move_back,
]

claim never uses Holding.move_in except [commands.apply]
claim never uses Holding.move_back except [commands.restore]

const failed: u8 = 2

fn Review.confirmations(self) -> Confirmations {
  Confirmations {
    shoots: without_slashes(@confirm_shoot),
    tails: without_slashes(@confirm_tail),
    files: without_slashes(@confirm_file),
    is_partial: @partial,
  }
}

fn Named.choice(self) -> Choice {
  Choice { originals: @picture, shoots: without_slashes(@shoot) }
}

// A shell's completion ends a folder's name with a slash.
fn without_slashes(paths: [Text]) -> List<Text> { paths.map(path => Text(path.trim_suffix("/"))) }

fn run(command: Command) -> commands.Outcome {
  match command {
    :send(record, send) => commands.send(record.path(), send.previews.path(), send.originals.path())
    :arrive(record, arrive) => commands.arrive(record.path(), arrive.received.path())
    :review(record, review) =>
      commands.review(record.path(), review.returned.path(), review.confirmations())
    :apply(record, apply) => commands.apply(
      record.path(),
      apply.review.returned.path(),
      apply.review.confirmations(),
      apply.originals.path(),
      apply.holding.path(),
    )
    :restore(record, restore) => commands.restore(
      record.path(),
      restore.named.choice(),
      restore.returned?.path(),
      restore.originals.path(),
      restore.holding.path(),
      restore.dry_run,
    )
    :release(record, named) => commands.release(record.path(), named.choice())
  }
}

fn main() -> u8 {
  command = cli.read<Command>("cull") catch e { return cli.report(e) }
  outcome = run(command) catch e {
    report.warn(match e {
      Refusal(refusal) => refusal.message
      io.Error(error) => error.unquoted()
      zone.UnknownZone(unknown) => "{unknown}"
    })

    return failed
  }

  outcome.exit_code
}
