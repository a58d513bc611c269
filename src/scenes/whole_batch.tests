// One batch that goes through every command, with much going wrong on the way.
import server/scenarios { run_command, write_file }
import ../main { with_tool }
import ./helpers {
  apply, arrive, copy_to_laptop, delete, export, files_in, prints, refuses, release, restore,
  review, send, today,
}

test "previews are damaged, alike, retouched and converted, and the top shoot is deleted"
    with scenarios {
  with_tool(() => {
    export("x y quay/1 quay/2 quay/2@square quay/3 quay/4 quay/5 quay/6 quay/7")
    write_file("raw/quay/8.mov", "clip quay/8")
    write_file("out/quay/8.jpg", "preview quay/8")
    copy_to_laptop("x y quay/2 quay/3 quay/4 quay/5 quay/8")
    write_file("laptop/quay/1.jpg", "prev")
    for folder in ["out", "laptop"] {
      for name in ["6", "7"] { write_file("{folder}/quay/{name}.jpg", "lens cap") }
      write_file("{folder}/quay/brief.txt", "pick five")
    }

    expect run_command(send) == prints(["recorded 11 previews of 10 originals in 2 shoots"])
    expect run_command(review)
      == refuses("no preview of this batch is recorded as having reached the editor")
    expect run_command(arrive) == prints(
      ["damaged      quay/1.jpg", "missing      quay/2@square.jpg", "9 of 11 previews arrived"],
      exit_code: 1,
    )

    delete("x y quay/1 quay/2 quay/4 quay/5 quay/6")
    write_file("laptop/quay/3.jpg", "retouched")
    write_file("laptop/picks/4.png", "converted")
    write_file("laptop/quay/brief.txt", "picked")
    expect run_command(review) == prints(
      [
        "waiting      x",
        "waiting      y",
        "undelivered  quay/1",
        "undelivered  quay/2",
        "traced       quay/3.jpg has changed",
        "traced       quay/4.jpg may be picks/4.png",
        "waiting      quay/5",
        "traced       quay/6.jpg may be quay/7.jpg",
        "unknown      picks/4.png",
        "unknown      quay/3.jpg",
        "confirm      all of . is missing. If she deleted it, add --confirm-shoot=.",
        "confirm      if no unknown file is a missing preview or was cut short, add --confirm-file=PATH for each, or for its folder",
        "5 kept, 2 undelivered, 3 waiting, 0 rejected",
      ],
      exit_code: 1,
    )

    confirmed = "--confirm-shoot . --confirm-file picks/ --confirm-file quay/3.jpg"
    expect run_command("{review} {confirmed}") == prints([
      "rejected     x",
      "rejected     y",
      "undelivered  quay/1",
      "undelivered  quay/2",
      "traced       quay/3.jpg has changed",
      "traced       quay/4.jpg may be picks/4.png",
      "rejected     quay/5",
      "traced       quay/6.jpg may be quay/7.jpg",
      "5 kept, 2 undelivered, 0 waiting, 3 rejected",
    ])
    expect run_command("{apply} {confirmed}").exit_code == 0
    expect files_in("held/{today}") == "quay/5.CR2 x.CR2 y.CR2"

    write_file("other/note.txt", "the wrong holding tree")
    expect run_command("{restore.replace("held", "other")} --picture x --picture quay/8") == prints(
      ["stuck        x.CR2 is in neither tree", "0 restored, 1 in place, 1 stuck"],
      exit_code: 1,
    )
    expect run_command("{release} --shoot .") == prints(["1 released"])
  })
}
