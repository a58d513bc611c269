// Shoots that didn't come back.
import server/scenarios { run_command, write_file }
import ../main { with_tool }
import ./helpers {
  apply, copy_to_laptop, delete, deliver, deliver_as_exported, export, files_in, judged,
  others_wait, prints, refuses, rename, review, today,
}

test "a wholly missing shoot waits for its own confirmation" with scenarios {
  with_tool(() => {
    deliver("dune/1 pier/1 pier/2 quay/1 quay/2")
    delete("dune/1 pier/1 pier/2 quay/1")
    expect run_command("{review} --confirm-shoot dune --partial") == prints(
      lines: [
        "rejected     dune/1",
        "waiting      pier/1",
        "waiting      pier/2",
        "rejected     quay/1",
        "confirm      all of pier is missing. If she deleted it, add --confirm-shoot=pier",
        "1 kept, 0 undelivered, 2 waiting, 2 rejected",
      ],
      exit_code: 1,
    )

    expect run_command("{review} --confirm-shoot peir")
      == refuses("this batch has no shoot named peir")
  })
}

test "a shoot whose folder was renamed waits for its confirmation" with scenarios {
  with_tool(() => {
    deliver("pier/1 pier/2")
    delete("pier/1")
    rename("pier/2.jpg", "done/2.jpg")
    expect judged("waiting") == "pier/1"
    expect run_command("{review} --confirm-shoot pier") == prints([
      "rejected     pier/1",
      "traced       pier/2.jpg is now done/2.jpg",
      "1 kept, 0 undelivered, 0 waiting, 1 rejected",
    ])
  })
}

test "a favorite doesn't hide that the copy broke off before its shoot" with scenarios {
  with_tool(() => {
    deliver("pier/1 pier/2 pier/3 quay/1 quay/2 quay/3 quay/4 quay/5 quay/6")
    rename("quay/6.jpg", "best/cover.jpg")
    delete("pier/2 quay/1 quay/2 quay/3 quay/4 quay/5")
    report: List<Str> = [
      "waiting      pier/2",
      "waiting      quay/1",
      "waiting      quay/2",
      "waiting      quay/3",
      "waiting      quay/4",
      "waiting      quay/5",
      "traced       quay/6.jpg is now best/cover.jpg",
      "confirm      none of quay is in its own folder. If she deleted the rest, add --confirm-shoot=quay",
      others_wait,
      "3 kept, 0 undelivered, 6 waiting, 0 rejected",
    ]

    expect run_command(review) == prints(report, exit_code: 1)
    expect run_command("{review} --confirm-tail quay") == prints(report, exit_code: 1)
    expect run_command(apply)
      == prints(report + ["0 moved to {today}, 0 moved earlier, 0 stuck"], exit_code: 1)
    expect run_command("{apply} --partial").exit_code == 1
    expect files_in("held/{today}") == "pier/2.CR2"

    expect run_command("{review} --confirm-shoot quay") == prints([
      "rejected     pier/2",
      "rejected     quay/1",
      "rejected     quay/2",
      "rejected     quay/3",
      "rejected     quay/4",
      "rejected     quay/5",
      "traced       quay/6.jpg is now best/cover.jpg",
      "3 kept, 0 undelivered, 0 waiting, 6 rejected",
    ])
  })
}

test "only a missing shoot with a moved preview is said to be out of its folder" with scenarios {
  with_tool(() => {
    deliver("dune/1 pier/1 pier/2 pier/3 quay/1")
    delete("dune/1 pier/2")
    for name in ["1", "3"] { rename("pier/{name}.jpg", "pier-done/{name}.jpg") }
    expect run_command(review) == prints(
      [
        "waiting      dune/1",
        "traced       pier/1.jpg is now pier-done/1.jpg",
        "waiting      pier/2",
        "traced       pier/3.jpg is now pier-done/3.jpg",
        "confirm      all of dune is missing. If she deleted it, add --confirm-shoot=dune",
        "confirm      none of pier is in its own folder. If she deleted the rest, add --confirm-shoot=pier",
        "3 kept, 0 undelivered, 2 waiting, 0 rejected",
      ],
      exit_code: 1,
    )
  })
}

test "a shoot comes back only by a preview that's directly in its folder" with scenarios {
  with_tool(() => {
    deliver("1 2 quay/3 quay/4")
    rename("1.jpg", "quay/a.jpg")
    rename("quay/3.jpg", each("b.jpg", "quay/best/b.jpg"))
    delete("2 quay/4")
    expect judged("waiting", "--partial") == "2 quay/4"

    write_file("laptop/c.jpg", "preview 1")
    write_file("laptop/quay/d.jpg", "preview quay/3")
    expect judged("rejected") == "2 quay/4"
  })
}

test "a duplicate in another shoot doesn't hide that a shoot is missing" with scenarios {
  with_tool(() => {
    export("pier/1 pier/2 quay/1")
    write_file("out/pier/2.jpg", "preview quay/1")
    deliver_as_exported()
    copy_to_laptop("quay/1")
    expect run_command(review) == prints(
      lines: [
        "waiting      pier/1",
        "traced       pier/2.jpg may be quay/1.jpg",
        "confirm      all of pier is missing. If she deleted it, add --confirm-shoot=pier",
        "2 kept, 0 undelivered, 1 waiting, 0 rejected",
      ],
      exit_code: 1,
    )
  })
}

test "of two identical previews, only one at its own path shows that a shoot came back"
    with scenarios {
  with_tool(() => {
    export("pier/1 pier/2 quay/1")
    write_file("out/pier/2.jpg", "preview quay/1")
    deliver_as_exported()
    write_file("laptop/pier/cover.jpg", "preview quay/1")
    expect judged("waiting") == "pier/1"

    rename("pier/cover.jpg", "pier/2.jpg")
    expect judged("rejected") == "pier/1"
  })
}
