import cli
import io
import ./commands

// Carries an editor's deletions of previews over to the originals.
type Command =
  | send(record: cli.File, Send)  // record a batch of previews as it goes out

data Send {
  previews: cli.File,   // the folder that goes to the editor
  originals: cli.File,  // the tree that it mirrors
}

Command is cli.Cli
Send is cli.Cli { previews as "--previews DIR", originals as "--originals DIR" }

const failed: u8 = 2

fn run(command: Command) {
  match command {
    :send(record, send) => commands.send(record.path(), send.previews.path(), send.originals.path())
  }
}

fn main() -> u8 {
  command = cli.read<Command>("cull") catch e { return cli.report(e) }
  run(command) catch e {
    commands.warn(match e {
      commands.Refusal(refusal) => refusal.message
      io.Error(error) => error.unquoted()
    })

    return failed
  }

  0
}
