// How one doubt holds back the other deletions, and what `--partial` lifts.
import server/scenarios { run_command, write_file }
import ../main { with_tool }
import ./helpers {
  apply, arrive, copy_to_laptop, delete, deliver, export, files_in, judged, mixed_names,
  others_wait, prints, rename, review, send, today,
}

test "favorites wait if the copy broke off before their folder" with scenarios {
  with_tool(() => {
    deliver("dune/1 dune/2 pier/1 pier/2 quay/1 quay/2 quay/3 quay/4")

    // She moved dune/1 and pier/1 to selects, which comes after quay.
    delete("dune/1 pier/1 quay/2 quay/3 quay/4")
    expect run_command(apply) == prints(
      [
        "waiting      dune/1",
        "waiting      pier/1",
        "waiting      quay/2",
        "waiting      quay/3",
        "waiting      quay/4",
        "confirm      the end of quay is missing, as after a failed copy. If she deleted it, add --confirm-tail=quay",
        others_wait,
        "3 kept, 0 undelivered, 5 waiting, 0 rejected",
        "0 moved to {today}, 0 moved earlier, 0 stuck",
      ],
      exit_code: 1,
    )

    expect files_in("held") == ""
  })
}

test "the other deletions wait until a missing shoot is confirmed" with scenarios {
  with_tool(() => {
    deliver(mixed_names)
    delete("Wharf/C Wharf/D Wharf/E Wharf/a Wharf/b pier/2")
    missing = ["Wharf/C", "Wharf/D", "Wharf/E", "Wharf/a", "Wharf/b", "pier/2"]
    expect run_command(review) == prints(
      [
        missing.map(name => "waiting      {name}").join("\n"),
        "confirm      all of Wharf is missing. If she deleted it, add --confirm-shoot=Wharf",
        others_wait,
        "7 kept, 0 undelivered, 6 waiting, 0 rejected",
      ],
      exit_code: 1,
    )

    expect run_command("{review} --confirm-shoot Wharf") == prints([
      missing.map(name => "rejected     {name}").join("\n"),
      "7 kept, 0 undelivered, 0 waiting, 6 rejected",
    ])
  })
}

test "--partial lets the other deletions go ahead, and confirms nothing" with scenarios {
  with_tool(() => {
    deliver(mixed_names)
    delete("Wharf/C Wharf/D Wharf/E Wharf/a Wharf/b pier/2 quay/12")
    expect run_command("{review} --partial") == prints(
      [
        ["C", "D", "E", "a", "b"].map(name => "waiting      Wharf/{name}").join("\n"),
        "rejected     pier/2",
        "waiting      quay/12",
        "confirm      all of Wharf is missing. If she deleted it, add --confirm-shoot=Wharf",
        "confirm      the end of quay is missing, as after a failed copy. If she deleted it, add --confirm-tail=quay",
        "6 kept, 0 undelivered, 6 waiting, 1 rejected",
      ],
      exit_code: 1,
    )

    // It lasts for one run.
    expect run_command("{apply} --partial").exit_code == 1
    expect files_in("held/{today}") == "pier/2.CR2"
    expect judged("rejected") == ""
  })
}

test "an unknown file holds back every rejection, so --partial is no help and isn't offered"
    with scenarios {
  with_tool(() => {
    deliver(mixed_names)
    delete("Wharf/C Wharf/D Wharf/E Wharf/a Wharf/b pier/2")
    write_file("laptop/picks.zip", "zip")
    expect run_command("{review} {each("--partial", "")}") == prints(
      [
        ["C", "D", "E", "a", "b"].map(name => "waiting      Wharf/{name}").join("\n"),
        "waiting      pier/2",
        "unknown      picks.zip",
        "confirm      all of Wharf is missing. If she deleted it, add --confirm-shoot=Wharf",
        "confirm      if no unknown file is a missing preview or was cut short, add --confirm-file=PATH for each, or for its folder",
        "7 kept, 0 undelivered, 6 waiting, 0 rejected",
      ],
      exit_code: 1,
    )
  })
}

test "a missing shoot in which no original waits holds nothing back" with scenarios {
  with_tool(() => {
    export("dune/1 pier/1 quay/1 quay/2")
    expect run_command(send).exit_code == 0
    copy_to_laptop("pier/1 quay/1 quay/2")
    expect run_command(arrive).exit_code == 1
    rename("pier/1.jpg", "best/1.jpg")
    delete("quay/1")
    expect run_command("{review} {each("--partial", "")}") == prints([
      "undelivered  dune/1",
      "traced       pier/1.jpg is now best/1.jpg",
      "rejected     quay/1",
      "2 kept, 1 undelivered, 0 waiting, 1 rejected",
    ])
  })
}
