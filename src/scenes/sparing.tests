// Spared originals, and `release`.
import server/scenarios {
  check_all_or_nothing, check_concurrent, read_file, run_command, write_file,
}
import ../main { with_tool }
import ./helpers {
  apply, arrive, copy_to_laptop, delete, deliver, export, files_in, hold_lookalike, judged,
  others_wait, prints, refuses, release, review, send, spare, today,
}

test "a spared original stays, whatever is confirmed" with scenarios {
  with_tool(() => {
    export("quay/1 quay/2 quay/3 quay/4")
    expect run_command(send).exit_code == 0
    copy_to_laptop("quay/1 quay/2 quay/4")
    expect run_command(arrive).exit_code == 1
    delete("quay/1 quay/2")
    spare("quay/1 quay/3 quay/4")
    options = each("", "--confirm-shoot quay --confirm-tail quay --confirm-file . --partial")
    expect run_command("{apply} {options}") == prints([
      "spared       quay/1",
      "rejected     quay/2",
      "undelivered  quay/3",
      "2 kept, 1 undelivered, 0 waiting, 1 rejected",
      "1 moved to {today}, 0 moved earlier, 0 stuck",
    ])
    expect files_in("held/{today}") == "quay/2.CR2"
  })
}

test "a spared shoot or tail holds back the other deletions, and is asked about while they wait"
    with scenarios {
  with_tool(() => {
    (missing, question) = each(
      (
        "pier/1 pier/2 pier/3",
        "all of pier is missing. If she deleted it, add --confirm-shoot=pier",
      ),
      (
        "dune/2 dune/3 dune/4",
        "the end of dune is missing, as after a failed copy. If she deleted it, add --confirm-tail=dune",
      ),
    )
    deliver("dune/1 dune/2 dune/3 dune/4 pier/1 pier/2 pier/3 quay/1 quay/2")
    delete(missing)
    spare(missing)
    spared = missing.words().map(name => "spared       {name}").join("\n")
    expect run_command(review) == prints([spared, "9 kept, 0 undelivered, 0 waiting, 0 rejected"])

    delete("quay/1")
    expect run_command(review) == prints(
      [
        spared,
        "waiting      quay/1",
        "confirm      {question}",
        others_wait,
        "8 kept, 0 undelivered, 1 waiting, 0 rejected",
      ],
      exit_code: 1,
    )
    expect judged("rejected", "--confirm-shoot pier --confirm-tail dune") == "quay/1"
  })
}

test "neither --partial nor --confirm-file is offered for a spared original" with scenarios {
  with_tool(() => {
    deliver("pier/1 quay/1 quay/2")
    delete("pier/1 quay/1")
    spare("quay/1")
    if each(false, true) { write_file("laptop/picks.zip", "zip") }
    expect judged("confirm")
      == "all of pier is missing. If she deleted it, add --confirm-shoot=pier"
  })
}

test "a spared original that's still held is pointed out" with scenarios {
  with_tool(() => {
    deliver("quay/1 quay/2")
    delete("quay/1")
    expect run_command(apply).exit_code == 0
    spare("quay/1")
    if each(false, true) { copy_to_laptop("quay/1") }
    result = run_command(apply)
    expect result.exit_code == 1
    expect result.stdout.lines().last_items(2) == [
      "0 moved to {today}, 0 moved earlier, 0 stuck",
      "put back     {today}/quay/1.CR2, since it is spared",
    ]

    hold_lookalike(today)
    expect run_command(apply).stdout.lines().last()
      == "check        {today}/quay/1.CR2 may be an original that she kept, but has another time. Check it, since it is spared"
  })
}

test "a record from before there was sparing opens with nothing spared" with scenarios {
  with_tool(() => {
    file = `{"path":"quay/1.CR2","size":10,"modified":"1000000000000000000"}`
    preview = `{"path":"quay/1.jpg","fingerprint":"0123","has_arrived":true}`
    original = `{"name":"1","files":[` + file + `],"previews":[` + preview + `]}`
    shoot = `{"folder":"quay","originals":[` + original + `]}`
    write_file("batch.json", `{"sent_at":"2027-01-01T00:00:00Z","shoots":[` + shoot + `]}`)
    write_file("laptop/note.txt", "none of these")
    expect judged("rejected", "--confirm-shoot quay") == "quay/1"
  })
}

test "release counts the chosen originals that were spared, which can then move" with scenarios {
  with_tool(() => {
    deliver("1 2 quay/1 quay/2 quay/3 quay/east/1 quay/east/2")
    delete("1 quay/1 quay/2 quay/east/1")
    spare("1 quay/1 quay/2 quay/east/1")
    expect run_command("{release} --shoot quay/ --picture quay/1 --picture 2")
      == prints(["2 released"])
    expect run_command("{release} --shoot quay") == prints(["0 released"])
    expect run_command("{release} {each("--shoot .", "--picture 1")}") == prints(["1 released"])
    expect files_in("held") == ""

    expect run_command(apply).exit_code == 0
    expect files_in("held/{today}") == "1.CR2 quay/1.CR2 quay/2.CR2"
  })
}

test "release changes nothing unless all that it's given is in the batch" with scenarios {
  with_tool(() => {
    deliver("quay/1")
    spare("quay/1")
    before = read_file("batch.json")
    expect run_command(release) == refuses("choose originals with --picture or --shoot")
    expect run_command("{release} --shoot quay --picture quay/1.CR2")
      == refuses("this batch has no picture named quay/1.CR2")
    expect run_command("{release} --picture quay/1 --shoot pier")
      == refuses("this batch has no shoot named pier")
    expect read_file("batch.json") == before
  })
}

test "an arrival keeps what's spared, even during a release" with scenarios {
  with_tool(() => {
    export("quay/1 quay/2 quay/3")
    expect run_command(send).exit_code == 0
    spare("quay/1 quay/2")
    copy_to_laptop("quay/1 quay/2 quay/3")
    check_concurrent("{release} --picture quay/1", arrive)
    delete("quay/1 quay/2")
    expect judged("spared") == "quay/2"
  })
}

test "whatever fails, a release is recorded whole or not at all" with scenarios {
  with_tool(() => {
    deliver("quay/1 quay/2")
    spare("quay/1 quay/2")
    check_all_or_nothing("{release} --shoot quay")
  })
}
