// Sidecars that are parted from their main file, since `apply` or `restore` was cut short.
import server/scenarios { read_file, remove_file, run_command, write_file }
import ../main { with_tool }
import ./helpers {
  apply, apply_as_far_as, contents_of, delete, deliver, files_in, hold_on_another_disk,
  make_folders, make_link, move_on_disk, prints, rehearse_and_restore, reject_quay_1_after_edits,
  reject_quay_4, release, restore, restored_after_edits, restored_quay_4, sent_time, set_mode,
  set_time, today,
}

const missed_quay_4 = "missing      quay/4.xmp\n{restored_quay_4}"

// The holding disk fills up once quay/4.xmp has moved, and a day passes.
fn part_quay_4_from_its_sidecar() {
  reject_quay_4()
  apply_as_far_as("raw/quay/4.CR2")
  expect files_in("held") == "{today}/quay/4.xmp"
  scenarios.move_clock(24h)
}

type Tree = held | second

table Part  | path: Str {
  settings  | "1.pp3"
  keywords  | "1.xmp"
  main_file | "1.CR2"
}

type Event =
  | apply(to: Tree, stopped_at: Part?)
  | restore_and_release(from: Tree)
  | rewrite_in_place(Part)
  | delete_in_place(Part)
  | next_day

type History = List<Event> where it.size <= 8

fn Part.set_mode_if_in_place(self, mode: Int) {
  if read_file("raw/{@path}") is not none { set_mode("raw/{@path}", mode) }
}

fn restore_from(tree: Tree) {
  _ = run_command("{restore.replace("held", tree.name)} --picture 1")
}

test "wherever apply is cut short, restore puts back all that it moved" with scenarios {
  with_tool(() => {
    if each(false, true) { hold_on_another_disk() }
    reject_quay_1_after_edits()
    before = contents_of("raw")
    simulate(() => _ = run_command(apply))

    if contents_of("raw") != before {
      expect run_command("{restore} --picture quay/1") == restored_after_edits()
    }

    expect contents_of("raw") == before
  })
}

test "wherever apply is cut short, another run takes every sidecar, and its record lasts"
    with scenarios {
  with_tool(() => {
    if each(false, true) { hold_on_another_disk() }
    reject_quay_1_after_edits()
    write_file("filed/batch.json", read_file("batch.json") else "")  // No move syncs this folder.
    before = contents_of("raw")
    command = apply.replace("batch.json", "filed/batch.json")
    simulate(() => _ = run_command(command))

    expect run_command(command).exit_code == 0
    scenarios.power_loss()
    expect files_in("raw") == "quay/2.CR2"
    expect run_command("{restore.replace("batch.json", "filed/batch.json")} --picture quay/1")
      == restored_after_edits()
    expect contents_of("raw") == before
  })
}

test "a move that was cut short is finished with the sidecars as they are by then" with scenarios {
  with_tool(() => {
    reject_quay_1_after_edits()
    apply_as_far_as("raw/quay/1@square.xmp")
    remove_file("raw/quay/1@square.xmp")
    write_file("raw/quay/1.CR2.pp3", "settings")
    scenarios.move_clock(24h)
    expect run_command(apply).exit_code == 0
    expect files_in("held") == "{today}/quay/1.xmp 2027-03-02/quay/1.CR2 2027-03-02/quay/1.CR2.pp3"
    expect rehearse_and_restore("--picture quay/1") == prints(
      [
        "missing      quay/1.pp3",
        "missing      quay/1@square.xmp",
        "restored     quay/1",
        "1 restored, 0 in place, 0 stuck",
      ],
      exit_code: 1,
    )
    expect files_in("raw/quay") == "1.CR2 1.CR2.pp3 1.xmp 2.CR2"
  })
}

test "sidecars follow a picture that an older version moved before it was cut short"
    with scenarios {
  with_tool(() => {
    reject_quay_1_after_edits()
    write_file("raw/quay/1.CR2.pp3", "settings")
    before = contents_of("raw")
    make_folders("held/2027-02-01/quay")
    move_on_disk("raw/quay/1.CR2", "held/2027-02-01/quay/1.CR2")

    expect run_command(apply).exit_code == 0 and files_in("raw") == "quay/2.CR2"
    expect rehearse_and_restore("--picture quay/1") == restored_after_edits()
    expect contents_of("raw") == before
  })
}

test "a sidecar that's deleted after a move was cut short doesn't keep the others held"
    with scenarios {
  with_tool(() => {
    for name in ["1.pp3", "1.xmp"] { write_file("raw/quay/{name}", "sidecar") }
    deliver("quay/1 quay/2")
    delete("quay/1")
    apply_as_far_as("raw/quay/1.xmp")
    expect files_in("held/{today}") == "quay/1.pp3"

    remove_file("raw/quay/1.xmp")
    expect rehearse_and_restore("--picture quay/1") == prints(
      ["missing      quay/1.xmp", "restored     quay/1", "1 restored, 0 in place, 0 stuck"],
      exit_code: 1,
    )
    expect files_in("raw/quay") == "1.CR2 1.pp3 2.CR2"
  })
}

test "a sidecar that has moved isn't forgotten for a different one of its name" with scenarios {
  with_tool(() => {
    reject_quay_1_after_edits()
    apply_as_far_as("raw/quay/1.CR2")
    scenarios.move_clock(each(1m, 24h))
    write_file("raw/quay/1.xmp", "blank")
    expect run_command(apply).stdout
      .lines()
      .has("stuck        quay/1.xmp would replace a file in the holding tree")

    write_file("raw/quay/1.xmp", "keywords")
    expect run_command(apply).exit_code == 0 and files_in("raw") == "quay/2.CR2"
    expect rehearse_and_restore("--picture quay/1") == restored_after_edits()
    expect read_file("raw/quay/1.xmp") == "keywords"
  })
}

test "a picture doesn't move away from a held sidecar that has only lost its time" with scenarios {
  with_tool(() => {
    part_quay_4_from_its_sidecar()
    set_time("held/{today}/quay/4.xmp", sent_time)
    is_replaced = each(false, true)
    if is_replaced { write_file("raw/quay/4.xmp", "blank") }
    reason = if is_replaced {
      "would replace a file in the holding tree"
    } else {
      "is gone, and the held file of its name and size has another time"
    }

    before = (read_file("batch.json"), contents_of("raw"))
    expect run_command(apply).stdout.lines().last_items(2)
      == ["stuck        quay/4.xmp {reason}", "0 moved to 2027-03-02, 0 moved earlier, 1 stuck"]
    expect (read_file("batch.json"), contents_of("raw")) == before
  })
}

test "a sidecar that was gone, and is back before its picture moves, goes with it" with scenarios {
  with_tool(() => {
    reject_quay_4()
    move_on_disk("raw/quay/4.xmp", "4.xmp")
    apply_as_far_as("raw/quay/4.CR2")
    move_on_disk("4.xmp", "raw/quay/4.xmp")
    expect run_command(apply).exit_code == 0
    expect files_in("held/{today}/quay") == "4.CR2 4.xmp"
  })
}

test "wherever restore is cut short, another run brings back the rewritten sidecars"
    with scenarios {
  with_tool(() => {
    if each(false, true) { hold_on_another_disk() }
    reject_quay_4("4.AAE 4.xmp")
    expect run_command(apply).exit_code == 0
    for name in ["4.AAE", "4.xmp"] { write_file("held/{today}/quay/{name}", "keywords") }
    expected = (contents_of("raw") + contents_of("held/{today}")).sorted_by(file => file.0)
    command = "{restore} --picture quay/4"
    simulate(() => _ = run_command(command))

    expect run_command(command).exit_code == 0
    expect contents_of("raw") == expected and files_in("held") == ""
  })
}

test "a sidecar comes back from the first tree, after its picture went to another" with scenarios {
  with_tool(() => {
    part_quay_4_from_its_sidecar()
    for totals in [
      "1 moved to 2027-03-02, 0 moved earlier",
      "0 moved to 2027-03-02, 1 moved earlier",
    ] {
      expect run_command(apply.replace("held", "second")).stdout.ends_with("{totals}, 0 stuck\n")
    }

    expect run_command("{restore.replace("held", "second")} --picture quay/4")
      == prints([missed_quay_4], exit_code: 1)
    expect rehearse_and_restore("--picture quay/4") == prints([restored_quay_4])
    expect read_file("raw/quay/4.xmp") == "no keywords"
  })
}

test "a new sidecar doesn't take the place of one whose picture has gone to another tree"
    with scenarios {
  with_tool(() => {
    part_quay_4_from_its_sidecar()
    command = apply.replace("held", "second")
    expect run_command(command).exit_code == 0
    write_file("raw/quay/4.xmp", "blank")
    expect run_command(command).stdout.ends_with(", 1 moved earlier, 0 stuck\n")

    remove_file("raw/quay/4.xmp")
    expect run_command("{restore.replace("held", "second")} --picture quay/4")
      == prints([missed_quay_4], exit_code: 1)
    expect rehearse_and_restore("--picture quay/4") == prints([restored_quay_4])
  })
}

test "a sidecar behind a link is no obstacle, and comes back from where the link leads"
    with scenarios {
  with_tool(() => {
    part_quay_4_from_its_sidecar()
    make_folders("held/away")
    move_on_disk("held/{today}", "held/away/{today}")
    make_link("away/2027-03-01", "held/{today}")

    for _ in 0..2 { expect run_command(apply).exit_code == 0 }
    expect rehearse_and_restore("--picture quay/4") == prints([missed_quay_4], exit_code: 1)
    expect run_command(apply).exit_code == 0
    expect run_command("{restore}/away --picture quay/4") == prints([restored_quay_4])
    expect read_file("raw/quay/4.xmp") == "no keywords"
  })
}

test "a link under a later date doesn't hide a held sidecar" with scenarios {
  with_tool(() => {
    part_quay_4_from_its_sidecar()
    make_link("../out", "held/2027-03-02")
    expect rehearse_and_restore("--picture quay/4") == prints([restored_quay_4])
  })
}

test "whichever trees it was moved to, and however far, all of an original comes back" (
  history: History,
) with scenarios {
  with_tool(() => {
    for tree in Tree.all { hold_on_another_disk(tree.name) }
    for name in ["1.pp3", "1.xmp"] { write_file("raw/{name}", "as sent") }
    deliver("1 2")
    delete("1")
    var expected = Map.of(Part.all, part => (part, read_file("raw/{part.path}")))
    for at, event in history {
      match event {
        :apply(tree, stopped_at) => {
          if stopped_at is some(part) { part.set_mode_if_in_place(0) }
          _ = run_command(apply.replace("held", tree.name))
          if stopped_at is some(part) { part.set_mode_if_in_place(0o644) }
        }
        :restore_and_release(tree) => {
          restore_from(tree)
          expect run_command("{release} --picture 1") == prints(["1 released"])
        }
        :rewrite_in_place(part) | :delete_in_place(part) => {
          if part is :main_file or read_file("raw/{part.path}") is none { continue }

          remove_file("raw/{part.path}")
          if event is :rewrite_in_place(_) {
            write_file("raw/{part.path}", "keyword ".repeat(at + 1))
          }

          expected[part] = read_file("raw/{part.path}")
        }
        :next_day => scenarios.move_clock(24h)
      }
    }

    // The main file has to come first, and may be in either tree.
    for tree in [Tree.held, :second, :held] { restore_from(tree) }
    for part, contents in expected { expect read_file("raw/{part.path}") == contents }
    expect files_in("held") == "" and files_in("second") == ""
  })
}
