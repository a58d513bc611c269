// What `apply` moves, when an original is stuck, and what it says of those that moved earlier.
import system
import server/scenarios { check_concurrent, read_file, remove_file, run_command, write_file }
import ../main { with_tool }
import ./helpers {
  apply, arrive, copy_to_laptop, delete, deliver, deliver_as_exported, export, files_in,
  hold_lookalike, hold_on_another_disk, make_folders, move_on_disk, prints, refuses, rename, send,
  set_time, time_of, today,
}

// Each original's previews and its files, under names that are easy to mix up.
table Sample | previews: Str         | files: Str {
  plain      | "quay/1 quay/1@b"     | "quay/1.CR2 quay/1.JPG quay/1.CR2.xmp"
  dotted     | "quay/1.5"            | "quay/1.5.CR2 quay/1.5.xmp"
  labeled    | "quay/1@2x"           | "quay/1@2x.CR2"
  nested     | "quay/1/1 quay/1/1@b" | "quay/1/1.NEF quay/1/1.json"
  at_top     | "1"                   | "1.CR2 1.xmp"
}

type Edit = leave | delete | rename | hide | never_receive

test "apply moves just the rejected originals, to a dated mirror of their places" with scenarios {
  with_tool(() => {
    write_file("raw/2026/quay/1.xmp", "sidecar")
    write_file("raw/2026/quay/unsent.CR2", "never previewed")
    deliver("2026/quay/1 2026/quay/2 pier/1 x y")
    delete("2026/quay/1 pier/1 x")
    expect run_command("{apply} --partial") == prints(
      [
        "rejected     x",
        "rejected     2026/quay/1",
        "waiting      pier/1",
        "confirm      all of pier is missing. If she deleted it, add --confirm-shoot=pier",
        "2 kept, 0 undelivered, 1 waiting, 2 rejected",
        "2 moved to {today}, 0 moved earlier, 0 stuck",
      ],
      exit_code: 1,
    )
    expect files_in("raw") == "2026/quay/2.CR2 2026/quay/unsent.CR2 pier/1.CR2 y.CR2"
    expect files_in("held/{today}") == "2026/quay/1.CR2 2026/quay/1.xmp x.CR2"
    expect read_file("held/{today}/2026/quay/1.CR2") == "raw 2026/quay/1"

    scenarios.move_clock(24h)
    later = run_command("{apply} --confirm-shoot pier")
    expect later.exit_code == 0
    expect later.stdout.ends_with("1 moved to 2027-03-02, 2 moved earlier, 0 stuck\n")
    expect files_in("held/2027-03-02") == "pier/1.CR2"
  })
}

test "the holding folder has the local date, on this disk or another" with scenarios {
  with_tool(() => {
    if each(false, true) { hold_on_another_disk() }
    deliver("2026/quay/1 2026/quay/2 x y")
    delete("2026/quay/1 x")

    // It's 09:00 UTC, and still the day before in Hawaii.
    expect run_command("TZ=HST10 {apply}").exit_code == 0
    expect files_in("held") == "2027-02-28/2026/quay/1.CR2 2027-02-28/x.CR2"
    expect files_in("raw") == "2026/quay/2.CR2 y.CR2"
  })
}

test "once every doubt is settled, just the deleted pictures' files move" (edits: [Edit; 7])
    with scenarios {
  with_tool(() => {
    export("quay/z")
    copy_to_laptop("quay/z")
    previews = Sample.all.flat_map(sample => sample.previews.words().list())
    files = Sample.all.flat_map(sample => sample.files.words().list())
    for path in files { write_file("raw/{path}", path) }
    for at, name in previews {
      write_file("out/{name}.jpg", "preview {name}")
      if edits[at] is not :never_receive { copy_to_laptop(name) }
    }

    expect run_command(send).exit_code == 0
    expect run_command(arrive).exit_code == Int(edits.has(:never_receive))
    var deleted = Set<Text>()
    for at, name in previews {
      match edits[at] {
        :leave | :never_receive => {}
        :rename => rename("{name}.jpg", "quay/new{at}.jpg")
        :hide => rename("{name}.jpg", ".Trash/._{at}")
        :delete => {
          delete(name)
          deleted.add(name)
        }
      }
    }

    settled = [".", "quay", "quay/1"].map(name => "--confirm-shoot {name} --confirm-tail {name}")
    expect run_command("{apply} {settled.join(" ")}").exit_code == 0
    for sample in Sample.all {
      is_rejected = sample.previews.words().all(name => deleted.has(name))
      for path in sample.files.words() {
        (home, held) = (read_file("raw/{path}"), read_file("held/{today}/{path}"))
        expect if is_rejected {
          home is none and held == path
        } else {
          home == path and held is none
        }
      }
    }
  })
}

test "the holding tree can't be in the returned folder" with scenarios {
  with_tool(() => {
    deliver("quay/1 quay/2")
    expect run_command(apply.replace("held", "laptop/held"))
      == refuses("the holding tree can't be inside the folder of previews")
  })
}

test "an original that has changed, vanished or would replace a file stays whole" with scenarios {
  with_tool(() => {
    for name in ["1", "2", "3"] { write_file("raw/quay/{name}.xmp", "sidecar") }
    deliver("quay/1 quay/2 quay/3 quay/4 quay/5")
    delete("quay/1 quay/2 quay/3 quay/4")
    set_time("raw/quay/1.CR2", system.FileTime.from_seconds(2_000_000_000))
    remove_file("raw/quay/2.CR2")
    write_file("held/{today}/quay/3.xmp", "another")

    result = run_command(apply)
    expect result.exit_code == 1
    expect result.stdout.lines().last_items(4) == [
      "stuck        quay/1.CR2 has changed since the batch went out",
      "stuck        quay/2.CR2 is in neither tree",
      "stuck        quay/3.xmp would replace a file in the holding tree",
      "1 moved to {today}, 0 moved earlier, 3 stuck",
    ]
    expect files_in("held/{today}") == "quay/3.xmp quay/4.CR2"
    expect read_file("held/{today}/quay/3.xmp") == "another"
  })
}

test "another file isn't taken for an original, in its place or in the holding tree"
    with scenarios {
  with_tool(() => {
    deliver("quay/1 quay/2 quay/3 quay/4")
    delete("quay/1 quay/2 quay/3")
    sent_at = time_of("raw/quay/1.CR2")
    write_file("raw/quay/1.CR2", "a longer file with the same time")
    set_time("raw/quay/1.CR2", sent_at)

    for name in ["2", "3"] { remove_file("raw/quay/{name}.CR2") }
    write_file("held/2027-02-01/quay/2.CR2", "from another batch")
    write_file("held/undated/quay/3.CR2", "raw quay/3")
    expect run_command(apply).stdout.lines().last_items(4) == [
      "stuck        quay/1.CR2 has changed since the batch went out",
      "stuck        quay/2.CR2 is in neither tree",
      "stuck        quay/3.CR2 is in neither tree",
      "0 moved to {today}, 0 moved earlier, 3 stuck",
    ]
  })
}

test "a vanished original isn't counted as moved because a held file has its size" with scenarios {
  with_tool(() => {
    write_file("raw/quay/1.xmp", "sidecar")
    deliver("quay/1 quay/2")
    delete("quay/1")
    remove_file("raw/quay/1.CR2")
    hold_lookalike("2027-02-01")
    expect run_command(apply).stdout.ends_with("0 moved to {today}, 0 moved earlier, 1 stuck\n")
    expect files_in("raw") == "quay/1.xmp quay/2.CR2"
  })
}

test "a held original is known if its time was rounded, and pointed out if that was lost"
    with scenarios {
  with_tool(() => {
    export("quay/1 quay/2")
    set_time("raw/quay/1.CR2", system.FileTime.from_seconds(1_000_000_000, 500))
    deliver_as_exported()
    copy_to_laptop("quay/2")
    expect run_command(apply).exit_code == 0

    gap = each(-3, -2, 0, 2, 3)
    set_time("held/{today}/quay/1.CR2", system.FileTime.from_seconds(1_000_000_000 + gap))
    again = run_command(apply)
    copy_to_laptop("quay/1")
    turned_up = run_command(apply)
    expect turned_up.exit_code == 1
    if gap.abs() <= 2 {
      expect again.exit_code == 0
      expect turned_up.stdout.contains("put back     {today}/quay/1.CR2,")
    } else {
      expect again.exit_code == 1
      expect again.stdout.lines().has(
        "stuck        quay/1.CR2 is gone, and the held file of its name and size has another time"
      )

      expect turned_up.stdout.lines().last()
        == "check        {today}/quay/1.CR2 may be an original that she kept, but has another time"
    }
  })
}

test "a preview that turns up after its original has moved is pointed out" with scenarios {
  with_tool(() => {
    deliver("quay/1 quay/2")
    delete("quay/1")
    expect run_command(apply).exit_code == 0
    copy_to_laptop("quay/1")
    expect run_command(apply) == prints(
      [
        "2 kept, 0 undelivered, 0 waiting, 0 rejected",
        "0 moved to {today}, 0 moved earlier, 0 stuck",
        "put back     {today}/quay/1.CR2, since its preview has turned up",
      ],
      exit_code: 1,
    )
  })
}

test "what's to be put back is the original, and not a later file of its size" with scenarios {
  with_tool(() => {
    deliver("quay/1 quay/2")
    delete("quay/1")
    expect run_command(apply).exit_code == 0
    scenarios.move_clock(48h)
    hold_lookalike("2027-03-02")
    copy_to_laptop("quay/1")
    expect run_command(apply).stdout.lines().last()
      == "put back     {today}/quay/1.CR2, since its preview has turned up"
  })
}

test "a file that an interrupted move left in both trees ends up in one" with scenarios {
  with_tool(() => {
    deliver("quay/1 quay/2 quay/3")
    delete("quay/1 quay/2")
    write_file("held/{today}/quay/1.CR2", "raw quay/1")
    write_file("held/{today}/quay/2.CR2", "raw quay/X")
    expect run_command(apply).stdout.ends_with("1 moved to {today}, 0 moved earlier, 1 stuck\n")
    expect files_in("raw") == "quay/2.CR2 quay/3.CR2"
  })
}

test "an original isn't taken for its own copy" with scenarios {
  with_tool(() => {
    deliver("quay/1 quay/2")
    delete("quay/1")
    make_folders("held")
    move_on_disk("raw", "held/{today}")

    expect run_command(apply.replace("raw", "held/{today}")).exit_code == 1
    expect files_in("held/{today}") == "quay/1.CR2 quay/2.CR2"
  })
}

test "two runs at once move each original once" with scenarios {
  with_tool(() => {
    deliver("pier/1 quay/1 quay/2")
    delete("pier/1 quay/1")
    check_concurrent("{apply} --partial", "{apply} --confirm-shoot pier")
    expect read_file("held/{today}/quay/1.CR2") == "raw quay/1"
  })
}

test "whatever fails, no original is lost, and another run finishes the work" with scenarios {
  with_tool(() => {
    is_on_another_disk = each(false, true)
    if is_on_another_disk { hold_on_another_disk() }
    write_file("raw/quay/1.xmp", "sidecar")
    deliver("quay/1 quay/2 quay/3")
    delete("quay/1 quay/3")
    simulate(() => _ = run_command(apply))

    rejected = [("1.CR2", "raw quay/1"), ("1.xmp", "sidecar"), ("3.CR2", "raw quay/3")]
    for (name, contents) in rejected {
      expect (read_file("raw/quay/{name}") else read_file("held/{today}/quay/{name}")) == contents
    }

    expect run_command(apply).exit_code == 0
    expect files_in("raw") == "quay/2.CR2"
    for (name, contents) in rejected { expect read_file("held/{today}/quay/{name}") == contents }
  })
}
