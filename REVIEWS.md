# Reviews

## 2027-01-09, at 6ce36f5

Tried on the built program: odd sidecar names and times, links and pipes, a holding tree on another
disk or among the originals, a record that's linked, piped or cut short, two batches of one original,
two runs at once, changes during a run, renamed and tagged previews, missing shoots and tails, and
100,000 previews. In 1,878 random histories, sidecars changed between runs of `apply` and `restore`
that were killed or had failing calls, and every file came back. Those never rewrote a sidecar that
was already held. I found no wrong verdict, and no file was destroyed.

The cases below start from `raw/quay/1.CR2` to `6.CR2` and `raw/quay/4.xmp`, with a preview of each.
They're sent and have arrived, and all but `quay/4.jpg` come back.

### Bugs, worst first

**1. After a move is cut short, the next `apply` can forget a sidecar that has moved.**
- Input: make `4.CR2` 3 MB, and `apply` to a holding tree on another disk that has no room for it
  (`trap '' XFSZ; ulimit -f 1000` stands in for a full disk). `4.xmp` moves, and `4.CR2` is stuck.
  Make room in one of these ways, and then `apply` again:
  - (a) Copy the holding tree to a larger disk with `cp -r`, which loses times, and use the copy.
  - (b) Move the dated folder elsewhere, and leave a link to it under an earlier date.
  - (c) Give another `--holding`.
- Right: `restore` puts `4.xmp` back, or a person is told about it (rule 12). For (a), NOTES.md says
  that if just the time differs, "as when the tree was copied without times, a rejected original is
  stuck".
- Did: each time, it printed `1 moved`, `0 stuck`, exited 0 and dropped `4.xmp` from the record. In
  (a) and (c), `restore --picture quay/4` then printed `restored` and exited 0, and the picture came
  back without its keywords. The only `4.xmp` stays in the holding tree, and goes when that's emptied.
  In (c), `restore` from the first tree says `1 in place`, and leaves it there too.

**2. A backup of a crop's sidecar makes that sidecar stay behind.**
- Input: before `apply`, add `4@square.xmp` and `4@square.xmp_original`, as exiftool names its
  backups. Or add `4@wide.pp3` and `4@wide.pp3~`.
- Right: the sidecar moves with `quay/4`, and the backup stays (the ticket, and rule 11). README.md's
  one exception is "a picture such as `4@square.tif`", and a backup of a sidecar is no picture.
- Did: `4.CR2` moved, the crop's sidecar stayed, and it exited 0 with no warning. Removing the backup
  and running `apply` again doesn't move it either.

**3. A sidecar that's saved while its original is moving makes the picture impossible to restore.**
- Input: give `quay/4` a `4.CR2.pp3` too. During `apply`, rewrite `4.xmp` just after the `.pp3` has
  moved. The window is short, but a script that watches for it hit 20 of 20. To widen it, run under
  `strace -f -e inject=renameat2:delay_exit=1500000:when=1`.
- Right: `restore` puts back all that moved, with the contents and time that it had then (the ticket,
  and rule 12). Or else the original is stuck before `4.xmp` moves.
- Did: `apply` moved all three files and exited 0. From then on, `apply` and `restore` both say
  `stuck quay/4.xmp is in neither tree`, though it's in the holding tree, and `4.CR2` stays there too.

**4. `restore --returned` takes minutes once the holding tree has many dates.**
- Input: 100,000 originals with a sidecar each, 10,000 of them moved, and 500 older dated folders that
  hold nothing of this batch. One more preview turns up in the returned folder.
- Right: seconds. It takes 3.5 s without the older folders, and a repeated `apply` takes 2.6 s with them.
- Did: it took 134 s to restore that one picture.

### For the owner to decide

Each was seen, and could hurt a user, but is documented or could be meant.

- **A sidecar that's added while `apply` runs stays behind for good.** It exits 0, and a second run
  doesn't take it or mention it, although it was there before its picture moved. README.md gives this
  limit, but the ticket's first "must hold" has no such exception.
- **Restoring with another batch's record leaves sidecars held, with no warning.** Batches A and B both
  reject `quay/4`, and A moves it with an added `4.CR2.pp3`. B's `restore` says `restored` and exits 0
  without that file. If `4.xmp` was rewritten instead, B is stuck, as NOTES.md says. And if a new
  `4.xmp` then appears, B's `apply` on a later date moves it, though all of its original had moved.
- **An exported crop holds its sidecar back.** With an added `4@square.jpg`, `4@square.xmp` stays, which
  is NOTES.md's first question. But an added `4.tif` stays and loses its `4.tif.xmp`, which moves.
- **A full disk parts a picture from its sidecars.** If a photo program then writes a new `4.xmp`, both
  `apply` and `restore` are stuck until a person removes one. That's NOTES.md's second question.
- **One lost sidecar keeps a picture from being restored.** Delete the held `4.xmp`, and `4.CR2` can
  only go back by hand. `restore --shoot` also calls a picture stuck that never moved, if one of its
  sidecars was deleted.
- **Some near-sidecars stay with no warning:** `._4.CR2`, `4.cr2.pp3` beside `4.CR2`, `4.CR2.xmp.json`
  and `4@a@b.xmp`.
- **The failed copies under README.md's "Limits" do cost keepers,** with exit 0. I tried one that lost
  a shoot's first previews, one that broke off after `0cover.jpg`, and a tail that a favorite shortens.
