// What `arrive` records, and what becomes of a preview that never arrived.
import server/scenarios {
  check_all_or_nothing, check_concurrent, read_file, run_command, write_file,
}
import ../main { with_tool }
import ./helpers { arrive, copy_to_laptop, delete, export, prints, refuses, review, send }

test "a preview arrives only whole and in its place, and then stays arrived" with scenarios {
  with_tool(() => {
    export("quay/1 quay/2 quay/3")
    expect run_command(send).exit_code == 0
    copy_to_laptop("quay/1")
    write_file("laptop/quay/2.jpg", "prev")
    write_file("laptop/quay/.3.jpg.Xq9z", "preview quay/3")
    expect run_command(arrive) == prints(
      ["damaged      quay/2.jpg", "missing      quay/3.jpg", "1 of 3 previews arrived"],
      exit_code: 1,
    )

    delete("quay/1")
    copy_to_laptop("quay/2 quay/3")
    expect run_command(arrive) == prints(["3 of 3 previews arrived"])
  })
}

test "an original isn't rejected if any of its previews never arrived" with scenarios {
  with_tool(() => {
    export("quay/1 quay/2 quay/2@b quay/3")
    expect run_command(send).exit_code == 0
    copy_to_laptop("quay/2 quay/3")
    expect run_command(review)
      == refuses("no preview of this batch is recorded as having reached the editor")

    expect run_command(arrive).exit_code == 1
    delete("quay/2")
    expect run_command(review) == prints([
      "undelivered  quay/1",
      "undelivered  quay/2",
      "1 kept, 2 undelivered, 0 waiting, 0 rejected",
    ])
  })
}

test "a missing or damaged record is reported and left alone" with scenarios {
  with_tool(() => {
    copy_to_laptop("quay/1")
    expect run_command(arrive) == refuses("batch.json: no such file or folder")

    write_file("batch.json", "\{")
    result = run_command(arrive)
    expect result.exit_code == 2
    expect result.stderr.starts_with("cull: batch.json isn't the record of a batch: ")
    expect read_file("batch.json") == "\{"
  })
}

test "two arrivals at once are both recorded" with scenarios {
  with_tool(() => {
    export("quay/1 quay/2")
    expect run_command(send).exit_code == 0
    copy_to_laptop("quay/1")
    write_file("stick/quay/2.jpg", "preview quay/2")
    check_concurrent(arrive, "arrive batch.json --received stick")
  })
}

test "whatever fails, an arrival is recorded whole or not at all" with scenarios {
  with_tool(() => {
    export("quay/1 quay/2")
    expect run_command(send).exit_code == 0
    copy_to_laptop("quay/1 quay/2")
    check_all_or_nothing(arrive)
  })
}
