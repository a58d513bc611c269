// Sidecars that are added, rewritten or deleted, before their original moves or while it's held.
import server/scenarios { check_concurrent, read_file, remove_file, run_command, write_file }
import ../main { with_tool }
import ./helpers {
  apply, contents_of, copy_to_laptop, delete, deliver, export, files_in, hold_on_another_disk,
  make_folders, make_link, prints, rehearse_and_restore, reject_quay_1_after_edits, reject_quay_4,
  release, remove_tree, restore, restored_quay_4, send, sent_time, set_mode, set_time, spare,
  time_of, today,
}

const sidecar_names: List<Text> = ["1.xmp", "1.CR2.pp3", "1.AAE", "1@square.xmp"]

// What becomes of a sidecar's name while the batch is out.
table Fate  | was_sent: Bool | contents: Str? {
  absent    | false          | none
  untouched | true           | "as sent"
  rewritten | true           | "rewritten"
  same_size | true           | "AS SENT"
  added     | false          | "added"
  deleted   | true           | none
  linked    | true           | none
  new_link  | false          | none
}

// What becomes of a sidecar in the holding tree.
table Stay  | contents: Str? {
  untouched | "as sent"
  touched   | "as sent"
  same_size | "AS SENT"
  keyworded | "keywords: boats"
  deleted   | none
}

test "a raw converter's sidecar moves with its original" with scenarios {
  with_tool(() => {
    write_file("raw/quay/1.CR2.pp3", "settings")
    deliver("quay/1 quay/2")
    delete("quay/1")
    expect run_command(apply).exit_code == 0
    expect files_in("held/{today}") == "quay/1.CR2 quay/1.CR2.pp3"
  })
}

test "pictures are keyworded and cropped while their batch is out" with scenarios {
  with_tool(() => {
    write_file("raw/quay/2.xmp", "no keywords")
    write_file("raw/quay/3@square.xmp", "square crop")
    deliver("quay/1 quay/2 quay/3 quay/4 quay/5 quay/6")
    delete("quay/2 quay/3 quay/4")
    write_file("raw/quay/2.xmp", "keywords: boats, dawn, harbour")
    write_file("raw/quay/4.CR2.pp3", "exposure +1")
    report: List<Str> = [
      "rejected     quay/2",
      "rejected     quay/3",
      "rejected     quay/4",
      "3 kept, 0 undelivered, 0 waiting, 3 rejected",
    ]
    expect run_command(apply) == prints(report + ["3 moved to {today}, 0 moved earlier, 0 stuck"])
    expect files_in("raw/quay") == "1.CR2 5.CR2 6.CR2"
    expect run_command(apply) == prints(report + ["0 moved to {today}, 3 moved earlier, 0 stuck"])

    write_file("raw/quay/3@square.xmp", "some other crop")
    write_file("raw/quay/4.CR2.pp3", "some other settings")
    expect rehearse_and_restore("--picture quay/2 --picture quay/3 --picture quay/4") == prints(
      [
        "restored     quay/2",
        "stuck        quay/3@square.xmp would replace a file among the originals",
        "stuck        quay/4.CR2.pp3 would replace a file among the originals",
        "1 restored, 0 in place, 2 stuck",
      ],
      exit_code: 1,
    )
    expect read_file("raw/quay/2.xmp") == "keywords: boats, dawn, harbour"

    write_file("raw/quay/3@square.xmp", "square crop")
    write_file("raw/quay/4.CR2.pp3", "exposure +1")
    expect rehearse_and_restore("--picture quay/3 --picture quay/4")
      == prints(["restored     quay/3", "restored     quay/4", "2 restored, 0 in place, 0 stuck"])

    delete("quay/5")
    write_file("raw/quay/5.CR2", "another picture altogether")
    write_file("raw/quay/5.xmp", "keywords: gulls")
    expect run_command(apply).exit_code == 1
    expect rehearse_and_restore("--picture quay/5") == prints(["0 restored, 1 in place, 0 stuck"])
  })
}

test "whatever became of its sidecars, an original moves and comes back with those it has now" (
  fates: [Fate; 4],
  is_on_another_disk: Bool,
) with scenarios {
  with_tool(() => {
    if is_on_another_disk { hold_on_another_disk() }
    for at, name in sidecar_names {
      if fates[at].was_sent { write_file("raw/{name}", "as sent") }
    }

    deliver("1 2")
    delete("1")
    write_file("raw/1.tif", "no sidecar")
    write_file("raw/2.xmp", "a kept picture's")
    for at, name in sidecar_names {
      fate = fates[at]
      if fate is :untouched { continue }
      if fate.was_sent { remove_file("raw/{name}") }
      if fate.contents is some(contents) {
        write_file("raw/{name}", contents)
        set_time("raw/{name}", sent_time)
      } else if fate is :linked | :new_link {
        make_link("2.xmp", "raw/{name}")
      }
    }

    before = contents_of("raw")
    expect run_command(apply).stdout.ends_with("1 moved to {today}, 0 moved earlier, 0 stuck\n")
    expect run_command(apply).stdout.ends_with("0 moved to {today}, 1 moved earlier, 0 stuck\n")
    expect files_in("raw") == "1.tif 2.CR2 2.xmp"
    for at, name in sidecar_names {
      expect read_file("held/{today}/{name}") == fates[at].contents
    }

    // The last is a crop's, which send doesn't record, so nothing misses it.
    deleted = [0, 1, 2].filter(at => fates[at] is :deleted).map(at => sidecar_names[at])
    missing = deleted.sorted().map(name => "missing      {name}\n").join("")
    expect rehearse_and_restore("--picture 1") == prints(
      ["{missing}restored     1", "1 restored, 0 in place, 0 stuck"],
      exit_code: Int(not deleted.is_empty()),
    )
    expect contents_of("raw") == before and files_in("held") == ""
  })
}

test "a stuck original keeps its sidecars and its record" with scenarios {
  with_tool(() => {
    reject_quay_1_after_edits()
    (tree, path, reason) = each(
      ("raw", "quay/1.CR2", "has changed since the batch went out"),
      ("held/2027-03-01", "quay/1.xmp", "would replace a file in the holding tree"),
      ("held/2027-03-01", "quay/1@square.xmp", "would replace a file in the holding tree"),
    )
    write_file("{tree}/{path}", "another")
    before = (read_file("batch.json"), contents_of("raw"))
    expect run_command(apply).stdout.lines().last_items(2)
      == ["stuck        {path} {reason}", "0 moved to {today}, 0 moved earlier, 1 stuck"]
    expect (read_file("batch.json"), contents_of("raw")) == before
  })
}

test "a sidecar that appears after the move stays behind, under any name" with scenarios {
  with_tool(() => {
    reject_quay_1_after_edits()
    expect run_command(apply).exit_code == 0
    scenarios.move_clock(each(1m, 24h))
    write_file("raw/quay/{each("1.xmp", "1.pp3", "1@wide.xmp")}", each("keywords", "late"))
    before = (read_file("batch.json"), contents_of("raw"))
    expect run_command(apply).stdout.ends_with(", 1 moved earlier, 0 stuck\n")
    expect (read_file("batch.json"), contents_of("raw")) == before
  })
}

test "a record that can't be saved stops apply only if a sidecar has changed" with scenarios {
  with_tool(() => {
    deliver("quay/1 quay/2")
    delete("quay/1")
    write_file("filed/batch.json", read_file("batch.json") else "")
    set_mode("filed", 0o555)
    command = apply.replace("batch.json", "filed/batch.json")
    write_file("raw/quay/1.xmp", "added")
    expect run_command(command).exit_code == 2 and files_in("held") == ""

    remove_file("raw/quay/1.xmp")
    expect run_command(command).exit_code == 0
  })
}

test "recording sidecars loses nothing that another run records" with scenarios {
  with_tool(() => {
    reject_quay_1_after_edits()
    spare("quay/2")
    make_folders("held")
    others: List<Text> = [apply, "{release} --picture quay/2", "{restore} --picture quay/1"]
    check_concurrent(apply, others[each(0..3)])
  })
}

test "a sidecar that's keyworded in the holding tree goes back as it is" with scenarios {
  with_tool(() => {
    if each(false, true) { hold_on_another_disk() }
    reject_quay_4()
    expect run_command(apply).exit_code == 0
    keywords = each("keywords: boats, dawn, harbour", "NO KEYWORDS")
    write_file("held/{today}/quay/4.xmp", keywords)
    set_time("held/{today}/quay/4.xmp", sent_time)
    expect run_command(apply).stdout.ends_with("0 moved to {today}, 1 moved earlier, 0 stuck\n")

    expect rehearse_and_restore("--picture quay/4") == prints([restored_quay_4])
    expect read_file("raw/quay/4.xmp") == keywords and time_of("raw/quay/4.xmp") == sent_time
    expect files_in("held") == ""
  })
}

test "a sidecar that another batch moved rewritten goes back" with scenarios {
  with_tool(() => {
    reject_quay_4()
    write_file("other.json", read_file("batch.json") else "")
    write_file("raw/quay/4.xmp", "keywords")
    expect run_command(apply.replace("batch.json", "other.json")).exit_code == 0
    expect run_command(apply).stdout.ends_with("0 moved to {today}, 1 moved earlier, 0 stuck\n")
    expect rehearse_and_restore("--picture quay/4") == prints([restored_quay_4])
    expect read_file("raw/quay/4.xmp") == "keywords"
  })
}

test "whatever became of its held sidecars, an original comes back with all that are left" (
  stays: [Stay; 4],
  is_on_another_disk: Bool,
) with scenarios {
  with_tool(() => {
    if is_on_another_disk { hold_on_another_disk() }
    for name in sidecar_names { write_file("raw/pier/{name}", "as sent") }
    deliver("pier/1 quay/1")
    delete("pier/1")
    command = "{apply} --confirm-shoot pier"
    expect run_command(command).exit_code == 0

    var missing = List<Text>()
    for at, name in sidecar_names {
      if stays[at] is :untouched { continue }
      if stays[at].contents is some(contents) {
        write_file("held/{today}/pier/{name}", contents)
        set_time("held/{today}/pier/{name}", sent_time)
      } else {
        remove_file("held/{today}/pier/{name}")
        missing.push("missing      pier/{name}\n")
      }
    }

    held = contents_of("held/{today}/pier")
    expect run_command(command).stdout.ends_with(", 1 moved earlier, 0 stuck\n")
    expect rehearse_and_restore("--shoot pier") == prints(
      ["{missing.sorted().join("")}restored     pier/1", "1 restored, 0 in place, 0 stuck"],
      exit_code: Int(not missing.is_empty()),
    )
    expect contents_of("raw/pier") == held and files_in("held") == ""
    expect rehearse_and_restore("--shoot pier") == prints(["0 restored, 1 in place, 0 stuck"])
  })
}

test "a different file in a rewritten sidecar's place stays there, and stops its restore"
    with scenarios {
  with_tool(() => {
    write_file("raw/quay/4.xmp", "as sent")
    set_time("raw/quay/4.xmp", sent_time)
    reject_quay_4(sidecars: "")
    expect run_command(apply).exit_code == 0
    write_file("held/{today}/quay/4.xmp", "keywords")
    write_file("raw/quay/4.xmp", each("as sent", "blank"))
    set_time("raw/quay/4.xmp", sent_time)
    scenarios.move_clock(each(1m, 24h))
    expect run_command(apply).stdout.ends_with(", 1 moved earlier, 0 stuck\n")
    expect rehearse_and_restore("--picture quay/4") == prints(
      [
        "stuck        quay/4.xmp would replace a file among the originals",
        "0 restored, 0 in place, 1 stuck",
      ],
      exit_code: 1,
    )
    expect files_in("held") == "{today}/quay/4.CR2 {today}/quay/4.xmp"
  })
}

test "a rewritten sidecar is among what's to be put back when a preview turns up" with scenarios {
  with_tool(() => {
    reject_quay_4()
    expect run_command(apply).exit_code == 0
    write_file("held/{today}/quay/4.xmp", "keywords")
    copy_to_laptop("quay/4")
    expect run_command(apply).stdout.lines().last()
      == "put back     {today}/quay/4.xmp, since its preview has turned up"
    expect rehearse_and_restore("--returned laptop") == prints([restored_quay_4])
  })
}

test "a sidecar that's lost after the move is missed, and holds nothing back" with scenarios {
  with_tool(() => {
    reject_quay_1_after_edits()
    expect run_command(apply).exit_code == 0
    remove_file("held/{today}/quay/1@square.xmp")
    expect run_command(apply).stdout.ends_with("0 moved to {today}, 1 moved earlier, 0 stuck\n")
    expect rehearse_and_restore("--picture quay/1") == prints(
      [
        "missing      quay/1.pp3",
        "missing      quay/1@square.xmp",
        "restored     quay/1",
        "1 restored, 0 in place, 0 stuck",
      ],
      exit_code: 1,
    )
  })
}

test "restore names the sidecars that are missing, and puts the rest back" with scenarios {
  with_tool(() => {
    export("quay/1 quay/2 quay/3 quay/4")
    for name in ["1", "2", "3", "4"] { write_file("raw/quay/{name}.xmp", "no keywords") }
    for name in ["2", "3", "4"] {
      write_file("held/2026-12-01/quay/{name}.CR2", "raw quay/{name}")
    }

    write_file("held/2026-12-01/quay/2.xmp", "keywords: boats, dawn, harbour")
    write_file("held/2026-11-01/quay/4.xmp", "keywords of some other picture")
    expect run_command(send) == prints(["recorded 4 previews of 4 originals in 1 shoot"])
    remove_tree("raw")
    write_file("raw/quay/1.CR2", "raw quay/1")
    expect rehearse_and_restore("--shoot quay") == prints(
      [
        "restored     quay/2",
        "missing      quay/3.xmp",
        "restored     quay/3",
        "missing      quay/4.xmp",
        "restored     quay/4",
        "3 restored, 1 in place, 0 stuck",
      ],
      exit_code: 1,
    )
    expect files_in("held") == "2026-11-01/quay/4.xmp"
  })
}

test "a keeper whose sidecar was deleted is in place" with scenarios {
  with_tool(() => {
    reject_quay_4()
    make_folders("held")
    remove_file("raw/quay/4.xmp")
    expect rehearse_and_restore("--picture quay/4") == prints(["0 restored, 1 in place, 0 stuck"])
  })
}
