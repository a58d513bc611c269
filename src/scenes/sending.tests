// What `send` records, and what it refuses.
import server/scenarios { CommandResult, read_file, remove_file, run_command, write_file }
import ../main { with_tool }
import ./helpers {
  apply, copy_to_laptop, delete, deliver, export, files_in, prints, read_record, refuses,
  rehearse_and_restore, review, send, six, today,
}

// Lists each recorded original as its files and then its previews.
fn recorded() -> List<Text> {
  saved = read_record()
  saved.shoots.flat_map(shoot => shoot.originals).map(original => {
    files = original.files.map(file => file.path).join(" ")
    "{files} <- {original.previews.map(preview => preview.path).join(" ")}"
  })
}

// A send that names these unusable previews, and stops.
fn refuses_to_send(flaws: [Str]) -> CommandResult {
  refuses("{flaws.join("\ncull: ")}\ncull: nothing was recorded")
}

test "send ties crops and sidecars to their original" with scenarios {
  with_tool(() => {
    export("quay/1 quay/1@square quay/1-2 top")
    for name in ["1.JPG", "1.xmp", "1.CR2.xmp", "unsent.CR2"] { write_file("raw/quay/{name}", "x") }
    write_file("out/quay/.DS_Store", "x")
    expect run_command(send) == prints(["recorded 4 previews of 3 originals in 2 shoots"])
    expect recorded() == [
      "top.CR2 <- top.jpg",
      "quay/1-2.CR2 <- quay/1-2.jpg",
      "quay/1.CR2 quay/1.CR2.xmp quay/1.JPG quay/1.xmp <- quay/1.jpg quay/1@square.jpg",
    ]
  })
}

test "an original whose name looks like a crop's gets its own preview" with scenarios {
  with_tool(() => {
    export("quay/1 quay/1@2x")
    write_file("raw/quay/1@2x.CR2", "x")
    expect run_command(send).exit_code == 0
    expect recorded() == ["quay/1.CR2 <- quay/1.jpg", "quay/1@2x.CR2 <- quay/1@2x.jpg"]
  })
}

test "a crop keeps its original, although its sidecar has a backup" with scenarios {
  with_tool(() => {
    stray = each("4@square.xmp_original", "4@square.pp3~", "4@square.xml")
    for name in ["4.xmp", "4@square.xmp", stray] { write_file("raw/quay/{name}", "x") }
    deliver("{six} quay/4@square")
    delete("quay/4")
    expect run_command(review) == prints(["6 kept, 0 undelivered, 0 waiting, 0 rejected"])

    delete("quay/4@square")
    expect run_command(apply).exit_code == 0
    expect files_in("held/{today}/quay") == "4.CR2 4.xmp 4@square.xmp"
  })
}

test "a crop keeps its original, although a sidecar has the crop's name" with scenarios {
  with_tool(() => {
    write_file("raw/quay/1@square.pp3", "settings")
    deliver("quay/1 quay/1@square quay/2")
    delete("quay/1")
    expect run_command(review) == prints(["2 kept, 0 undelivered, 0 waiting, 0 rejected"])
  })
}

test "only a picture makes an original of a crop's name, at send or later" with scenarios {
  with_tool(() => {
    crops = "quay/2@b quay/4@square quay/5@wide"
    export("{six} {crops}")
    for name in ["2@b.TIF", "4@square.xmp", "4@square.xmp_original", "5@wide.xml"] {
      write_file("raw/quay/{name}", "x")
    }

    expect run_command(send) == prints(["recorded 9 previews of 7 originals in 1 shoot"])
    expect run_command("arrive batch.json --received out") == prints(["9 of 9 previews arrived"])
    copy_to_laptop("quay/1 quay/2@b quay/4@square quay/5 quay/6")
    expect run_command(review) == prints([
      "rejected     quay/2",
      "rejected     quay/3",
      "5 kept, 0 undelivered, 0 waiting, 2 rejected",
    ])

    for name in ["3@wide.pp3", "3@wide.pp3~"] { write_file("raw/quay/{name}", "wide crop") }
    expect run_command(apply).exit_code == 0
    expect files_in("held/{today}/quay") == "2.CR2 3.CR2 3@wide.pp3"

    write_file("raw/quay/3@wide.pp3", "some other crop")
    expect rehearse_and_restore("--shoot quay") == prints(
      [
        "restored     quay/2",
        "stuck        quay/3@wide.pp3 would replace a file among the originals",
        "1 restored, 5 in place, 1 stuck",
      ],
      exit_code: 1,
    )
  })
}

test "send records nothing if a preview is unusable" with scenarios {
  with_tool(() => {
    export("quay/1 quay/2 quay/3")
    write_file("out/quay/1_square.jpg", "x")
    write_file("out/quay/2.jpg", "")
    remove_file("raw/quay/3.CR2")
    write_file("raw/quay/3.xmp", "only a sidecar")
    write_file("out/stray/1.jpg", "x")
    expect run_command(send) == refuses_to_send([
      "quay/1_square.jpg has no original",
      "quay/2.jpg is empty",
      "quay/3.jpg has no original",
      "stray/1.jpg has no original",
    ])

    expect read_file("batch.json") is none
  })
}

test "send refuses a file that isn't a picture, which could pass for a shoot that came back"
    with scenarios {
  with_tool(() => {
    export(six)
    name = each("SHA256SUMS", "release.pdf", ".BridgeSort")
    for tree in ["raw", "out"] { write_file("{tree}/quay/{name}", "about {tree}") }
    expect run_command(send) == refuses_to_send(["quay/{name} isn't a picture"])
    expect read_file("batch.json") is none
  })
}

test "any other refusal comes instead of saying that a file isn't a picture" with scenarios {
  with_tool(() => {
    export("quay/1")
    write_file("out/quay/SHA256SUMS", "sums")
    expect run_command(send) == refuses_to_send(["quay/SHA256SUMS has no original"])

    write_file("raw/quay/SHA256SUMS", "sums")
    write_file("out/quay/SHA256SUMS", "")
    expect run_command(send) == refuses_to_send(["quay/SHA256SUMS is empty"])

    write_file("out/quay/SHA256SUMS", "sums")
    write_file("batch.json", "earlier")
    expect run_command(send) == refuses("batch.json: it already exists")
  })
}

test "send never replaces a record, or takes originals for previews" with scenarios {
  with_tool(() => {
    export("quay/1")
    expect run_command("send batch.json --previews raw --originals raw")
      == refuses("the originals can't be inside the folder of previews")

    write_file("batch.json", "earlier")
    expect run_command(send).exit_code == 2
    expect read_file("batch.json") == "earlier"
  })
}
