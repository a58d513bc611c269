// Finding previews in the returned folder, whatever they're called now.
import server/scenarios { run_command, write_file }
import ../jpegs { Tag }
import ../main { with_tool }
import ./helpers {
  apply, arrive, copy_to_laptop, delete, deliver, deliver_as_exported, export, files_in, judged,
  prints, refuses, rename, review, send, set_mode, today,
}

// Sends real JPEGs as quay/0 to quay/4, all of which arrive.
fn deliver_jpegs() {
  for number, sample in jpegs.samples() {
    write_file("raw/quay/{number}.CR2", "raw quay/{number}")
    for folder in ["out", "laptop"] { write_file("{folder}/quay/{number}.jpg", sample.bytes) }
  }

  expect run_command(send).exit_code == 0
  expect run_command(arrive).exit_code == 0
}

test "an original is rejected only when all of its crops are gone" with scenarios {
  with_tool(() => {
    deliver("quay/1 quay/1@b quay/2 quay/2@b quay/3")
    delete("quay/1 quay/2 quay/2@b")
    expect run_command(review)
      == prints(["rejected     quay/2", "2 kept, 0 undelivered, 0 waiting, 1 rejected"])
  })
}

test "a preview is traced to any name and any folder" with scenarios {
  with_tool(() => {
    deliver("quay/1 quay/2 quay/3 quay/4")
    rename("quay/1.jpg", "picks/cover.jpg")
    rename("quay/2.jpg", ".hidden/note.txt")
    rename("quay/4.jpg", "quay/3.jpg")
    expect run_command(review) == prints([
      "traced       quay/1.jpg is now picks/cover.jpg",
      "traced       quay/2.jpg is now .hidden/note.txt",
      "rejected     quay/3",
      "traced       quay/4.jpg is now quay/3.jpg",
      "3 kept, 0 undelivered, 0 waiting, 1 rejected",
    ])
  })
}

test "one of two identical previews keeps both originals" with scenarios {
  with_tool(() => {
    export("quay/1 quay/2")
    write_file("out/quay/1.jpg", "preview quay/2")
    deliver_as_exported()
    copy_to_laptop("quay/2")
    expect run_command(review) == prints([
      "traced       quay/1.jpg may be quay/2.jpg",
      "2 kept, 0 undelivered, 0 waiting, 0 rejected",
    ])
  })
}

test "a real JPEG that's tagged and renamed keeps its original, and its thumbnail keeps none"
    with scenarios {
  with_tool(() => {
    deliver_jpegs()
    delete("quay/1 quay/4")  // The thumbnail is a copy of quay/4.
    tags = Tag.all.flat_map(tag => tag.bytes())
    write_file("laptop/best/cover.jpg", jpegs.inserted(jpegs.samples()[1].bytes, 2, tags))
    expect run_command(apply) == prints([
      "traced       quay/1.jpg is now best/cover.jpg",
      "rejected     quay/4",
      "4 kept, 0 undelivered, 0 waiting, 1 rejected",
      "1 moved to {today}, 0 moved earlier, 0 stuck",
    ])
    expect files_in("held/{today}") == "quay/4.CR2"
  })
}

test "a real JPEG that's rewritten beyond its header's tags holds back every rejection"
    with scenarios {
  with_tool(() => {
    deliver_jpegs()
    delete("quay/1 quay/2")
    picture = jpegs.samples()[1].bytes
    padded = jpegs.inserted(picture, 2, [0xff])
    tagged_late = jpegs.inserted(picture, picture.size - 2, Tag.comment.bytes())
    with_trailer = concat([picture, "five stars"])
    write_file("laptop/best/cover.jpg", each(padded, tagged_late, with_trailer))
    expect judged("unknown") == "best/cover.jpg"
    expect judged("waiting") == "quay/1 quay/2"
    expect run_command(apply).exit_code == 1
    expect files_in("held") == ""
  })
}

test "clutter that a deleted preview left behind keeps nothing" with scenarios {
  with_tool(() => {
    deliver("quay/1 quay/2")
    delete("quay/1")
    for name in ["1.xmp", "._1.jpg", ".DS_Store"] { write_file("laptop/quay/{name}", "x") }
    expect judged("rejected") == "quay/1"
  })
}

test "a part of the returned folder that can't be read stops the review" with scenarios {
  with_tool(() => {
    deliver("quay/1 quay/2")
    rename("quay/1.jpg", "picks/1.jpg")
    denied: Path = each("laptop/picks", "laptop/picks/1.jpg")
    set_mode(denied, 0)
    expect run_command(review) == refuses("{denied.display()}: access is denied")
  })
}
