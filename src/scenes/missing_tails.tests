// The ends of shoots, and of the batch, that a failed copy may have lost.
import system
import server/scenarios { run_command, write_file }
import ../main { with_tool }
import ./helpers {
  arrive, copy_to_laptop, delete, deliver, export, judged, mixed_names, others_wait, prints, rename,
  review, send,
}

test "a missing tail waits, while earlier deletions go ahead with --partial" with scenarios {
  with_tool(() => {
    deliver("pier/1 pier/2 pier/3 pier/4 pier/5 quay/1 quay/2 quay/3")
    delete("pier/1 pier/3 pier/4 pier/5 quay/2 quay/3")
    expect run_command("{review} --partial") == prints(
      [
        "rejected     pier/1",
        "waiting      pier/3",
        "waiting      pier/4",
        "waiting      pier/5",
        "rejected     quay/2",
        "rejected     quay/3",
        "confirm      the end of pier is missing, as after a failed copy. If she deleted it, add --confirm-tail=pier",
        "2 kept, 0 undelivered, 3 waiting, 3 rejected",
      ],
      exit_code: 1,
    )

    expect judged("waiting", "--confirm-shoot pier --confirm-tail quay --partial")
      == "pier/3 pier/4 pier/5"
    expect judged("rejected", "--confirm-tail pier") == "pier/1 pier/3 pier/4 pier/5 quay/2 quay/3"
  })
}

test "a tail waits if the copy went by number" with scenarios {
  with_tool(() => {
    deliver(mixed_names)
    delete("quay/10 quay/11 quay/12")
    expect run_command(review) == prints(
      [
        "waiting      quay/10",
        "waiting      quay/11",
        "waiting      quay/12",
        "confirm      the end of quay is missing, as after a failed copy. If she deleted it, add --confirm-tail=quay",
        "10 kept, 0 undelivered, 3 waiting, 0 rejected",
      ],
      exit_code: 1,
    )

    expect judged("rejected", "--confirm-tail quay") == "quay/10 quay/11 quay/12"
  })
}

test "a tail waits if the copy ignored case" with scenarios {
  with_tool(() => {
    deliver(mixed_names)
    delete("Wharf/C Wharf/D Wharf/E")
    expect run_command(review) == prints(
      [
        "waiting      Wharf/C",
        "waiting      Wharf/D",
        "waiting      Wharf/E",
        "confirm      the end of Wharf is missing, as after a failed copy. If she deleted it, add --confirm-tail=Wharf",
        "10 kept, 0 undelivered, 3 waiting, 0 rejected",
      ],
      exit_code: 1,
    )
  })
}

test "a tail waits if the copy went by bytes, and a name isn't UTF-8" with scenarios {
  with_tool(() => {
    latin_1 = system.decode_file_name([0x61, 0xa9])
    deliver("quay/Z quay/{latin_1} quay/aé1 quay/aé2 quay/aé3")
    delete("quay/aé1 quay/aé2 quay/aé3")
    expect judged("waiting") == "quay/aé1 quay/aé2 quay/aé3"
  })
}

test "the batch's tail can begin in an earlier shoot" with scenarios {
  with_tool(() => {
    deliver("pier/1 pier/2 quay/1 quay/2")
    delete("pier/2 quay/1 quay/2")
    expect judged("waiting", "--partial") == "pier/2 quay/1 quay/2"
    expect judged("rejected", "--confirm-shoot quay --partial") == "quay/1 quay/2"
    expect judged("rejected", "--confirm-tail pier --confirm-tail quay --partial") == "pier/2"
  })
}

test "the batch's tail may end in pier or in pier-2" with scenarios {
  with_tool(() => {
    deliver("pier/1 pier/2 pier-2/1 pier-2/2")
    delete("pier/2 pier-2/1 pier-2/2")
    expect judged("waiting", "--confirm-shoot pier-2 --partial") == "pier/2"

    copy_to_laptop("pier-2/1")
    delete("pier/1")
    expect judged("waiting", "--confirm-shoot pier --partial") == "pier-2/2"
    expect judged("rejected", "--confirm-tail pier-2 --partial") == "pier-2/2"
  })
}

test "the batch's tail waits if rsync broke off in pier-2, which it copies before pier"
    with scenarios {
  with_tool(() => {
    deliver("pier/1 pier/2 pier-2/1 pier-2/2 pier-2/3")
    delete("pier-2/2 pier-2/3 pier/1 pier/2")
    expect judged("rejected", "--partial") == ""
    expect judged("rejected", "--confirm-tail pier-2 --partial") == "pier-2/2 pier-2/3"
  })
}

test "the batch's tail waits if a walk of the tree broke off in pier/a, before pier-2/a"
    with scenarios {
  with_tool(() => {
    deliver("pier/a/1 pier/a/2 pier-2/a/1 pier-2/a/2")
    delete("pier/a/2 pier-2/a/1 pier-2/a/2")
    expect judged("rejected", "--partial") == ""
  })
}

test "the batch's tail waits if the copy took its folders in a file manager's order"
    with scenarios {
  with_tool(() => {
    (first, last) = each(("day9", "day10"), ("quay", "Wharf"))
    deliver("{first}/1 {first}/2 {last}/1 {last}/2")
    delete("{first}/2 {last}/1 {last}/2")
    expect judged("waiting", "--confirm-shoot {last} --partial") == "{first}/2"
  })
}

test "a favorite that was moved out doesn't hide a missing tail" with scenarios {
  with_tool(() => {
    deliver("quay/1 quay/2 quay/3 quay/4 quay/5")
    rename("quay/5.jpg", "best/5.jpg")
    delete("quay/2 quay/3 quay/4")
    expect judged("waiting", "--partial") == "quay/2 quay/3 quay/4"

    // Once its last preview has left the folder, the whole shoot is missing.
    rename("quay/1.jpg", "best/1.jpg")
    expect judged("waiting", "--confirm-tail quay --partial") == "quay/2 quay/3 quay/4"
    expect judged("rejected", "--confirm-shoot quay") == "quay/2 quay/3 quay/4"
  })
}

test "a renumbered shoot's previews end its tail, whatever copies lie elsewhere" with scenarios {
  with_tool(() => {
    deliver("pier/1 pier/2 pier/3 quay/1 quay/2 quay/3 quay/4 quay/5 quay/6")
    rename("quay/2.jpg", "quay/a.jpg")
    rename("quay/5.jpg", "quay/b.jpg")
    delete("quay/1 quay/3 quay/4 quay/6")
    expect run_command(review) == prints([
      "rejected     quay/1",
      "traced       quay/2.jpg is now quay/a.jpg",
      "rejected     quay/3",
      "rejected     quay/4",
      "traced       quay/5.jpg is now quay/b.jpg",
      "rejected     quay/6",
      "5 kept, 0 undelivered, 0 waiting, 4 rejected",
    ])

    favorites = each("best", "winners")
    for name in ["2", "5"] {
      write_file("laptop/{favorites}/{name}.jpg", "preview quay/{name}")
    }

    expect judged("rejected") == "quay/1 quay/3 quay/4 quay/6"
  })
}

test "a favorite doesn't hide the missing tail of a renumbered shoot" with scenarios {
  with_tool(() => {
    deliver("pier/1 pier/2 pier/3 quay/1 quay/2 quay/3 quay/4 quay/5 quay/6")
    rename("quay/2.jpg", "quay/a.jpg")
    rename("quay/6.jpg", "best/cover.jpg")
    delete("quay/1 quay/3 quay/4 quay/5")
    expect run_command(review) == prints(
      [
        "waiting      quay/1",
        "traced       quay/2.jpg is now quay/a.jpg",
        "waiting      quay/3",
        "waiting      quay/4",
        "waiting      quay/5",
        "traced       quay/6.jpg is now best/cover.jpg",
        "confirm      the end of quay is missing, as after a failed copy. If she deleted it, add --confirm-tail=quay",
        others_wait,
        "5 kept, 0 undelivered, 4 waiting, 0 rejected",
      ],
      exit_code: 1,
    )

    expect judged("rejected", "--partial") == "quay/1"
  })
}

test "a favorite from a later shoot doesn't hide the batch's tail" with scenarios {
  with_tool(() => {
    deliver("pier/1 pier/2 quay/1 quay/2 quay/3")
    rename("quay/3.jpg", "best/cover.jpg")
    delete("pier/2 quay/1 quay/2")
    expect judged("waiting", "--confirm-shoot quay --partial") == "pier/2"
  })
}

test "a favorite that was moved out doesn't lengthen a tail" with scenarios {
  with_tool(() => {
    deliver("quay/1 quay/2 quay/3 quay/4")
    rename("quay/4.jpg", "best/4.jpg")
    delete("quay/2 quay/3")
    expect judged("rejected") == "quay/2 quay/3"
  })
}

test "a preview that only may be a file elsewhere still counts toward a tail" with scenarios {
  with_tool(() => {
    deliver("quay/a quay/b quay/c quay/d")
    delete("quay/b quay/c quay/d")
    write_file("laptop/best/d.png", "converted")
    expect judged("waiting", "--confirm-file . --partial") == "quay/b quay/c"
  })
}

test "previews that never arrived don't lengthen a tail" with scenarios {
  with_tool(() => {
    export("quay/1 quay/2 quay/3 quay/4")
    expect run_command(send).exit_code == 0
    copy_to_laptop("quay/1 quay/2")
    expect run_command(arrive).exit_code == 1
    delete("quay/2")
    expect judged("rejected") == "quay/2"
  })
}
