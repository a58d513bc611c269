// These tests run the real main on a simulated machine.
import json
import server/scenarios { CommandResult, read_file, remove_file, run_command, write_file }
import ./batch { Batch }

const send = "send batch.json --previews out --originals raw"

fn with_tool(scene: fn()) { scenarios.run(main, autostart: false, scene) }

// Makes an original and a preview for each name, such as "quay/1", or a further crop for
// "quay/1@b".
fn export(pictures: Str) {
  for name in pictures.words() {
    original = name.cut('@').0
    write_file("raw/{original}.CR2", "raw {original}")
    write_file("out/{name}.jpg", "preview {name}")
  }
}

// Lists each recorded original as its files and then its previews.
fn recorded() -> List<Text> {
  saved = json.decode<Batch>(read_file("batch.json") else "")
  saved.shoots.flat_map(shoot => shoot.originals).map(original => {
    files = original.files.map(file => file.path).join(" ")
    "{files} <- {original.previews.map(preview => preview.path).join(" ")}"
  })
}

test "send ties crops and sidecars to their original" with scenarios {
  with_tool(() => {
    export("quay/1 quay/1@square quay/1-2 top")
    for name in ["1.JPG", "1.xmp", "1.CR2.xmp", "unsent.CR2"] { write_file("raw/quay/{name}", "x") }
    write_file("out/quay/.DS_Store", "x")
    expect run_command(send)
      == CommandResult { stdout: "recorded 4 previews of 3 originals in 2 shoots\n" }
    expect recorded() == [
      "top.CR2 <- top.jpg",
      "quay/1-2.CR2 <- quay/1-2.jpg",
      "quay/1.CR2 quay/1.CR2.xmp quay/1.JPG quay/1.xmp <- quay/1.jpg quay/1@square.jpg",
    ]
  })
}

test "an original whose name looks like a crop's gets its own preview" with scenarios {
  with_tool(() => {
    export("quay/1 quay/1@2x")
    write_file("raw/quay/1@2x.CR2", "x")
    expect run_command(send).exit_code == 0
    expect recorded() == ["quay/1.CR2 <- quay/1.jpg", "quay/1@2x.CR2 <- quay/1@2x.jpg"]
  })
}

test "send records nothing if a preview is unusable" with scenarios {
  with_tool(() => {
    export("quay/1 quay/2 quay/3")
    write_file("out/quay/1_square.jpg", "x")
    write_file("out/quay/2.jpg", "")
    remove_file("raw/quay/3.CR2")
    write_file("raw/quay/3.xmp", "only a sidecar")
    write_file("out/stray/1.jpg", "x")
    expect run_command(send) == CommandResult {
      exit_code: 2,
      stderr: """
        cull: quay/1_square.jpg has no original
        cull: quay/2.jpg is empty
        cull: quay/3.jpg has no original
        cull: stray/1.jpg has no original
        cull: nothing was recorded

        """,
    }

    expect read_file("batch.json") is none
  })
}

test "send never replaces a record, or takes originals for previews" with scenarios {
  with_tool(() => {
    export("quay/1")
    expect run_command("send batch.json --previews raw --originals raw") == CommandResult {
      exit_code: 2,
      stderr: "cull: the originals can't be inside the folder of previews\n",
    }

    write_file("batch.json", "earlier")
    expect run_command(send).exit_code == 2
    expect read_file("batch.json") == "earlier"
  })
}
