// Returned files that match no preview.
import server/scenarios { run_command, write_file }
import ../main { with_tool }
import ./helpers { arrive, delete, deliver, judged, prints, review, send }

test "nothing is rejected while an unknown file could be a missing preview" with scenarios {
  with_tool(() => {
    deliver("quay/1 quay/2")
    delete("quay/1")
    write_file("laptop/new/cover.png", "a retouched preview quay/1")
    expect run_command(review) == prints(
      [
        "waiting      quay/1",
        "unknown      new/cover.png",
        "confirm      if no unknown file is a missing preview or was cut short, add --confirm-file=PATH for each, or for its folder",
        "1 kept, 0 undelivered, 1 waiting, 0 rejected",
      ],
      exit_code: 1,
    )

    expect judged("waiting", "--confirm-file ne --confirm-shoot quay") == "quay/1"
    expect judged("rejected", "--confirm-file {each("new/cover.png", "new", "new/", ".")}")
      == "quay/1"
  })
}

test "a changed preview that kept its name keeps its original" with scenarios {
  with_tool(() => {
    deliver("quay/a quay/b quay/c quay/d quay/e")
    delete("quay/b quay/c quay/d")
    write_file("laptop/quay/a.jpg", "prev")
    write_file("laptop/picks/B.png", "converted")
    write_file("laptop/picks/c@mine.jpg", "cropped")
    expect run_command("{review} --confirm-file .") == prints([
      "traced       quay/a.jpg has changed",
      "traced       quay/b.jpg may be picks/B.png",
      "traced       quay/c.jpg may be picks/c@mine.jpg",
      "rejected     quay/d",
      "4 kept, 0 undelivered, 0 waiting, 1 rejected",
    ])
  })
}

test "an unknown file keeps the original of its name, whatever the case of its accents"
    with scenarios {
  with_tool(() => {
    deliver("quay/Été quay/Øresund quay/出港")
    delete("quay/Été quay/Øresund")
    write_file("laptop/picks/{each("été", "ÉTÉ")}.png", "converted")
    expect judged("rejected", "--confirm-file .") == "quay/Øresund"
  })
}

test "an unknown crop keeps an original that has an @ in its own name" with scenarios {
  with_tool(() => {
    for name in ["Dawn@Pier", "Dusk", "z"] {
      write_file("raw/quay/{name}.CR2", "raw {name}")
      for folder in ["out", "laptop"] { write_file("{folder}/quay/{name}.jpg", "preview {name}") }
    }

    expect run_command(send).exit_code == 0
    expect run_command(arrive).exit_code == 0
    delete("quay/Dawn@Pier quay/Dusk")
    write_file("laptop/quay/Dawn@Pier@square.jpg", "cropped")
    expect judged("rejected", "--confirm-file .") == "quay/Dusk"
  })
}

test "an unknown file keeps the original of its name, with accents as a Mac spells them"
    with scenarios {
  with_tool(() => {
    deliver("quay/Ete quay/Été quay/出港")
    delete("quay/Ete quay/Été")
    write_file("laptop/quay/E\u{301}te\u{301}.jpg", "retouched")
    expect judged("rejected", "--confirm-file .") == "quay/Ete"
  })
}
