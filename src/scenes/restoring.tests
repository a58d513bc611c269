// What `restore` chooses and puts back, and when an original is stuck.
import system
import server/scenarios { check_concurrent, read_file, remove_file, run_command, write_file }
import ../main { with_tool }
import ./helpers {
  apply, copy_to_laptop, delete, deliver, deliver_as_exported, export, files_in, hold_lookalike,
  hold_on_another_disk, judged, make_folders, make_link, move_on_disk, prints, refuses,
  rehearse_and_restore, release, remove_tree, restore, review, sent_time, set_mode, set_time,
  time_of, today,
}

const rounded_time = system.FileTime.from_seconds(1_100_000_002)

// Moves quay/1, which has a sidecar, and quay/2 to the holding tree. quay/3 stays.
fn apply_to_quay_1_and_2(is_on_another_disk: Bool = false) {
  if is_on_another_disk { hold_on_another_disk() }
  export("quay/1 quay/2 quay/3")
  write_file("raw/quay/1.xmp", "sidecar")
  for name in ["1.CR2", "1.xmp", "2.CR2"] { set_time("raw/quay/{name}", sent_time) }
  deliver_as_exported()
  copy_to_laptop("quay/3")
  expect run_command(apply).exit_code == 0
}

// What may have happened to the held sidecar of quay/1, or to its place.
table Mishap | message: Str {
  lost_time  | "is gone, and the held file of its name and size has another time"
  other_file | "would replace a file among the originals"
  folder     | "would replace a file among the originals"
  link_to_it | "would replace a file among the originals"
}

fn Mishap.happen(self) {
  match self {
    :lost_time => {
      // Under its main file's date, it would go back whatever its time.
      remove_file("held/{today}/quay/1.xmp")
      write_file("held/2027-02-01/quay/1.xmp", "sidecar")
    }
    :other_file => {
      write_file("raw/quay/1.xmp", "SIDECAR")
      set_time("raw/quay/1.xmp", sent_time)
    }
    :folder => make_folders("raw/quay/1.xmp")
    :link_to_it => make_link("../../held/2027-03-01/quay/1.xmp", "raw/quay/1.xmp")
  }
}

test "a restored original has its recorded time, and stays until it's released" with scenarios {
  with_tool(() => {
    apply_to_quay_1_and_2(is_on_another_disk: each(false, true))
    set_time("held/{today}/quay/1.CR2", rounded_time)
    expect rehearse_and_restore("--picture quay/3 --picture quay/1 --picture quay/1")
      == prints(["restored     quay/1", "1 restored, 1 in place, 0 stuck"])
    expect read_file("raw/quay/1.CR2") == "raw quay/1" and time_of("raw/quay/1.CR2") == sent_time
    expect run_command(apply).exit_code == 0
    expect files_in("raw") == "quay/1.CR2 quay/1.xmp quay/3.CR2"
    expect files_in("held/{today}") == "quay/2.CR2"

    expect run_command("{release} --shoot quay") == prints(["2 released"])
    expect run_command(apply).exit_code == 0
    expect files_in("raw") == "quay/3.CR2"
  })
}

test "restore goes in the report's order, makes folders and leaves a shoot's subfolders"
    with scenarios {
  with_tool(() => {
    if each(false, true) { hold_on_another_disk() }
    deliver("2026/quay/1 2026/quay/east/1 x y")
    delete("2026/quay/1 2026/quay/east/1 x")
    expect run_command("{apply} --confirm-shoot 2026/quay --confirm-shoot 2026/quay/east").exit_code
      == 0
    remove_tree("raw/2026")
    expect rehearse_and_restore("--shoot 2026/quay --shoot .")
      == prints(["restored     x", "restored     2026/quay/1", "2 restored, 1 in place, 0 stuck"])
    expect files_in("raw") == "2026/quay/1.CR2 x.CR2 y.CR2"
  })
}

test "each file comes back from the newest date that it's recognized under" with scenarios {
  with_tool(() => {
    apply_to_quay_1_and_2()
    write_file("held/2027-03-02/quay/1.CR2", "raw newer!")
    set_time("held/2027-03-02/quay/1.CR2", sent_time)
    hold_lookalike("2027-03-03")
    expect rehearse_and_restore("--shoot quay").exit_code == 0
    expect read_file("raw/quay/1.CR2") == "raw newer!" and read_file("raw/quay/1.xmp") == "sidecar"
    expect files_in("held") == "{today}/quay/1.CR2 2027-03-03/quay/1.CR2"
  })
}

test "a held file whose place has the same bytes is just removed" with scenarios {
  with_tool(() => {
    apply_to_quay_1_and_2(is_on_another_disk: each(false, true))
    write_file("raw/quay/2.CR2", "raw quay/2")
    expect rehearse_and_restore("--picture quay/2")
      == prints(["restored     quay/2", "1 restored, 0 in place, 0 stuck"])
    expect files_in("held/{today}") == "quay/1.CR2 quay/1.xmp"
    expect time_of("raw/quay/2.CR2") == sent_time
  })
}

test "an original can be restored if its copy was held already, with another time" with scenarios {
  with_tool(() => {
    deliver("quay/1 quay/2")
    delete("quay/1")
    write_file("held/{today}/quay/1.CR2", "raw quay/1")
    set_time("held/{today}/quay/1.CR2", sent_time)
    expect run_command(apply).exit_code == 0
    expect rehearse_and_restore("--picture quay/1")
      == prints(["restored     quay/1", "1 restored, 0 in place, 0 stuck"])
  })
}

test "an original that never moved is in place, despite an edit, a lookalike or a linked date"
    with scenarios {
  with_tool(() => {
    deliver("quay/1")
    write_file("raw/quay/1.CR2", "retouched")
    write_file("held/2026-02-02", "a file with a date's name")
    hold_lookalike(today)
    if each(false, true) { make_link("../out", "held/2026-01-01") }

    expect rehearse_and_restore("--shoot quay") == prints(["0 restored, 1 in place, 0 stuck"])
    expect read_file("raw/quay/1.CR2") == "retouched"
  })
}

test "if one file can't go back, its original is stuck whole, and is spared anyway" with scenarios {
  with_tool(() => {
    apply_to_quay_1_and_2()
    mishap = each(Mishap.all)
    mishap.happen()
    others = files_in("held").words().filter(path => not path.ends_with("/2.CR2")).join(" ")
    expect rehearse_and_restore("--shoot quay") == prints(
      [
        "stuck        quay/1.xmp {mishap.message}",
        "restored     quay/2",
        "1 restored, 1 in place, 1 stuck",
      ],
      exit_code: 1,
    )
    expect files_in("held") == others
    expect read_file("raw/quay/1.CR2") is none
    expect judged("spared") == "quay/1 quay/2"
  })
}

test "a picture that's in neither tree is stuck, and its sidecar stays held" with scenarios {
  with_tool(() => {
    apply_to_quay_1_and_2()
    remove_file("held/{today}/quay/1.CR2")
    expect rehearse_and_restore("--picture quay/1") == prints(
      ["stuck        quay/1.CR2 is in neither tree", "0 restored, 0 in place, 1 stuck"],
      exit_code: 1,
    )
    expect files_in("held/{today}/quay") == "1.xmp 2.CR2"
  })
}

test "a held file isn't taken for its own copy" with scenarios {
  with_tool(() => {
    apply_to_quay_1_and_2()
    expect run_command("{restore.replace("raw", "held/{today}")} --picture quay/2").exit_code == 1
    expect read_file("held/{today}/quay/2.CR2") == "raw quay/2"
  })
}

test "a dry run foresees a folder that can't be made or written" with scenarios {
  with_tool(() => {
    apply_to_quay_1_and_2(is_on_another_disk: each(false, true))
    locked: Path = each("raw/quay", "held/{today}/quay")
    set_mode(locked, 0o555)
    totals = "0 restored, 0 in place, 1 stuck"
    expect rehearse_and_restore("--picture quay/1")
      == prints(["stuck        {locked.display()}: access is denied", totals], exit_code: 1)
    expect files_in("raw") == "quay/3.CR2"

    set_mode(locked, 0o755)
    remove_tree("raw/quay")
    write_file("raw/quay", "not a folder")

    expect rehearse_and_restore("--picture quay/1") == prints(
      ["stuck        quay/1.CR2 would replace a file among the originals", totals],
      exit_code: 1,
    )
  })
}

test "restore changes nothing if a picture, a shoot or a folder isn't there" with scenarios {
  with_tool(() => {
    apply_to_quay_1_and_2()
    before = read_file("batch.json")
    all = "{restore} --shoot quay"
    expect run_command(restore) == refuses("choose originals with --picture, --shoot or --returned")
    expect run_command("{all} --returned typo") == refuses("typo: no such file or folder")
    expect run_command("{all} --returned held")
      == refuses("the holding tree can't be inside the folder of previews")
    expect run_command("{all} --picture quay/9")
      == refuses("this batch has no picture named quay/9")
    expect run_command("{all} --shoot pier") == refuses("this batch has no shoot named pier")
    expect run_command(all.replace("held", "typo")) == refuses("typo: no such file or folder")
    expect run_command(all.replace("raw", "typo")) == refuses("typo: no such file or folder")
    expect read_file("batch.json") == before and files_in("raw") == "quay/3.CR2"
  })
}

test "--returned chooses just the held originals that its previews keep" with scenarios {
  with_tool(() => {
    apply_to_quay_1_and_2()
    expect rehearse_and_restore("--returned laptop") == prints(["0 restored, 0 in place, 0 stuck"])

    (path, contents) = each(("picks/cover.jpg", "preview quay/1"), ("1.png", "converted"))
    write_file("laptop/{path}", contents)
    expect rehearse_and_restore("--returned laptop")
      == prints(["restored     quay/1", "1 restored, 0 in place, 0 stuck"])
    expect files_in("held/{today}") == "quay/2.CR2"
    expect run_command("{release} --shoot quay") == prints(["1 released"])
  })
}

test "--returned finishes an interrupted move, and says what's stuck" with scenarios {
  with_tool(() => {
    apply_to_quay_1_and_2()
    move_on_disk("held/{today}/quay/1.CR2", "raw/quay/1.CR2")
    mishap = each(Mishap.lost_time, Mishap.other_file)
    mishap.happen()
    write_file("raw/quay/2.CR2", "raw quay/2")
    expect rehearse_and_restore("--returned out") == prints(
      [
        "stuck        quay/1.xmp {mishap.message}",
        "restored     quay/2",
        "1 restored, 0 in place, 1 stuck",
      ],
      exit_code: 1,
    )
    expect files_in("held")
      == "{if mishap is :lost_time { "2027-02-01" } else { today }}/quay/1.xmp"
  })
}

test "favorites turn up, and a client asks for rejected pictures" with scenarios {
  with_tool(() => {
    write_file("raw/quay/4.xmp", "sidecar")
    deliver("pier/1 pier/2 pier/3 pier/4 quay/1 quay/2 quay/3 quay/4 quay/5 quay/6")
    delete("pier/2 pier/3 quay/3 quay/4 quay/5")
    expect run_command(apply).exit_code == 0

    write_file("laptop/picks/cover.jpg", "preview quay/4")
    expect rehearse_and_restore("--returned laptop --picture pier/3 --picture pier/2") == prints([
      "restored     pier/2",
      "restored     pier/3",
      "restored     quay/4",
      "3 restored, 0 in place, 0 stuck",
    ])

    write_file("raw/quay/3.CR2", "another picture")
    expect run_command("{restore} --shoot quay --dry-run") == prints(
      [
        "stuck        quay/3.CR2 would replace a file among the originals",
        "restored     quay/5",
        "1 restored, 4 in place, 1 stuck",
      ],
      exit_code: 1,
    )
    expect run_command("{restore} --picture quay/5 --picture quay/9")
      == refuses("this batch has no picture named quay/9")
    expect run_command("{release} --picture pier/3 --picture pier/1") == prints(["1 released"])

    delete("picks/cover quay/6")
    copy_to_laptop("quay/3")
    expect run_command("{review} --partial") == prints(
      [
        "spared       pier/2",
        "rejected     pier/3",
        "spared       quay/4",
        "waiting      quay/5",
        "waiting      quay/6",
        "confirm      the end of quay is missing, as after a failed copy. If she deleted it, add --confirm-tail=quay",
        "7 kept, 0 undelivered, 2 waiting, 1 rejected",
      ],
      exit_code: 1,
    )
  })
}

test "restore takes turns with apply and with another restore" with scenarios {
  with_tool(() => {
    deliver("quay/1 quay/2")
    delete("quay/1")
    make_folders("held")
    if each(false, true) { expect run_command(apply).exit_code == 0 }
    one = "{restore} --picture quay/1"
    (first, second) = each((0, 1), (1, 0), (1, 1))
    runs: List<Text> = [apply, one]
    check_concurrent(runs[first], runs[second])

    // That leaves the disk as the first command alone would.
    expect run_command(runs[second]).exit_code == 0
    expect files_in("raw") == "quay/1.CR2 quay/2.CR2" and files_in("held") == ""
  })
}

test "whatever fails in a restore, nothing is lost, and another run finishes the work"
    with scenarios {
  with_tool(() => {
    apply_to_quay_1_and_2(is_on_another_disk: each(false, true))
    set_time("held/{today}/quay/1.CR2", rounded_time)
    command = "{restore} --shoot quay"
    simulate(() => _ = run_command(command))

    files = [("1.CR2", "raw quay/1"), ("1.xmp", "sidecar"), ("2.CR2", "raw quay/2")]
    for (name, contents) in files {
      home = read_file("raw/quay/{name}")
      expect (home else read_file("held/{today}/quay/{name}")) == contents
      if home is not none { expect judged("spared") == "quay/1 quay/2" }
    }

    expect run_command(command).exit_code == 0
    expect files_in("held") == ""
    scenarios.power_loss()
    expect files_in("raw/quay") == "1.CR2 1.xmp 2.CR2 3.CR2"
    expect judged("spared") == "quay/1 quay/2"
    for (name, contents) in files {
      expect read_file("raw/quay/{name}") == contents and time_of("raw/quay/{name}") == sent_time
    }
  })
}
