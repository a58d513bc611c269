# Reviews

## 2027-01-09, at 6ce36f5

Tried on the built program: odd sidecar names and times, links and pipes, a holding tree on another
disk or among the originals, a record that's linked, piped or cut short, two batches of one original,
two runs at once, changes during a run, renamed and tagged previews, missing shoots and tails, and
100,000 previews. In 1,878 random histories, sidecars changed between runs of `apply` and `restore`
that were killed or had failing calls, and every file came back. Those never rewrote a sidecar that
was already held. I found no wrong verdict, and no file was destroyed.

The cases below start from `raw/quay/1.CR2` to `6.CR2` and `raw/quay/4.xmp`, with a preview of each.
They're sent and have arrived, and all but `quay/4.jpg` come back.

### Bugs, worst first

**1. After a move is cut short, the next `apply` can forget a sidecar that has moved.**
- Input: make `4.CR2` 3 MB, and `apply` to a holding tree on another disk that has no room for it
  (`trap '' XFSZ; ulimit -f 1000` stands in for a full disk). `4.xmp` moves, and `4.CR2` is stuck.
  Make room in one of these ways, and then `apply` again:
  - (a) Copy the holding tree to a larger disk with `cp -r`, which loses times, and use the copy.
  - (b) Move the dated folder elsewhere, and leave a link to it under an earlier date.
  - (c) Give another `--holding`.
- Right: `restore` puts `4.xmp` back, or a person is told about it (rule 12). For (a), NOTES.md says
  that if just the time differs, "as when the tree was copied without times, a rejected original is
  stuck".
- Did: each time, it printed `1 moved`, `0 stuck`, exited 0 and dropped `4.xmp` from the record. In
  (a) and (c), `restore --picture quay/4` then printed `restored` and exited 0, and the picture came
  back without its keywords. The only `4.xmp` stays in the holding tree, and goes when that's emptied.
  In (c), `restore` from the first tree says `1 in place`, and leaves it there too.

**2. A backup of a crop's sidecar makes that sidecar stay behind.**
- Input: before `apply`, add `4@square.xmp` and `4@square.xmp_original`, as exiftool names its
  backups. Or add `4@wide.pp3` and `4@wide.pp3~`.
- Right: the sidecar moves with `quay/4`, and the backup stays (the ticket, and rule 11). README.md's
  one exception is "a picture such as `4@square.tif`", and a backup of a sidecar is no picture.
- Did: `4.CR2` moved, the crop's sidecar stayed, and it exited 0 with no warning. Removing the backup
  and running `apply` again doesn't move it either.

**3. A sidecar that's saved while its original is moving makes the picture impossible to restore.**
- Input: give `quay/4` a `4.CR2.pp3` too. During `apply`, rewrite `4.xmp` just after the `.pp3` has
  moved. The window is short, but a script that watches for it hit 20 of 20. To widen it, run under
  `strace -f -e inject=renameat2:delay_exit=1500000:when=1`.
- Right: `restore` puts back all that moved, with the contents and time that it had then (the ticket,
  and rule 12). Or else the original is stuck before `4.xmp` moves.
- Did: `apply` moved all three files and exited 0. From then on, `apply` and `restore` both say
  `stuck quay/4.xmp is in neither tree`, though it's in the holding tree, and `4.CR2` stays there too.

**4. `restore --returned` takes minutes once the holding tree has many dates.**
- Input: 100,000 originals with a sidecar each, 10,000 of them moved, and 500 older dated folders that
  hold nothing of this batch. One more preview turns up in the returned folder.
- Right: seconds. It takes 3.5 s without the older folders, and a repeated `apply` takes 2.6 s with them.
- Did: it took 134 s to restore that one picture.

### For the owner to decide

Each was seen, and could hurt a user, but is documented or could be meant.

- **A sidecar that's added while `apply` runs stays behind for good.** It exits 0, and a second run
  doesn't take it or mention it, although it was there before its picture moved. README.md gives this
  limit, but the ticket's first "must hold" has no such exception.
- **Restoring with another batch's record leaves sidecars held, with no warning.** Batches A and B both
  reject `quay/4`, and A moves it with an added `4.CR2.pp3`. B's `restore` says `restored` and exits 0
  without that file. If `4.xmp` was rewritten instead, B is stuck, as NOTES.md says. And if a new
  `4.xmp` then appears, B's `apply` on a later date moves it, though all of its original had moved.
- **An exported crop holds its sidecar back.** With an added `4@square.jpg`, `4@square.xmp` stays, which
  is NOTES.md's first question. But an added `4.tif` stays and loses its `4.tif.xmp`, which moves.
- **A full disk parts a picture from its sidecars.** If a photo program then writes a new `4.xmp`, both
  `apply` and `restore` are stuck until a person removes one. That's NOTES.md's second question.
- **One lost sidecar keeps a picture from being restored.** Delete the held `4.xmp`, and `4.CR2` can
  only go back by hand. `restore --shoot` also calls a picture stuck that never moved, if one of its
  sidecars was deleted.
- **Some near-sidecars stay with no warning:** `._4.CR2`, `4.cr2.pp3` beside `4.CR2`, `4.CR2.xmp.json`
  and `4@a@b.xmp`.
- **The failed copies under README.md's "Limits" do cost keepers,** with exit 0. I tried one that lost
  a shoot's first previews, one that broke off after `0cover.jpg`, and a tail that a favorite shortens.

## 2027-01-09, second review, at 1b7c13a

The code is the same as above, so those four bugs stand, and these are numbered after them. Tried on
the built program: files that aren't pictures but are there at `send`, names that aren't UTF-8 or are
255 bytes long, pasting the report's options back, linked shoots and dates, a record among the
previews, the wrong tree of originals, two trees with one holding tree, time zones, a disk that can't
rename exclusively or link (imitated with `strace`), and a 4.5 GB original to another disk and back.
With 300,000 previews in one shoot, or with 30,000 shoots, no command took over 12 s (on a RAM disk).
It all ran as root, so permissions weren't tried.

The cases start from the same files as above, but each says what comes back.

### Bugs, worst first

**5. An original is rejected though its crop came back, if the crop's sidecar had a backup at `send`.**
- Input: before `send`, add the preview `quay/4@square.jpg`, and `raw/quay/4@square.xmp` with exiftool's
  backup `4@square.xmp_original`. `4@square.pp3~` or `4@square.xml` does the same. All arrive, and all
  but `quay/4.jpg` come back.
- Right: `quay/4` stays, as it does without the backup. SPEC.md: "An original stays if any of its
  previews survives". README.md's one exception is "a picture such as `4@square.tif`", and a backup of
  a sidecar is no picture.
- Did: `send` said `7 previews of 7 originals`. `apply` said `rejected quay/4`, moved `4.CR2` and exited
  0. `restore --returned` on the same folder then restores nothing.
- Also: if the crop never arrives, `4.CR2` still moves, against rule 2. If she deletes just the crop,
  `4@square.xmp` and its backup move away from a picture that she kept.
- Bug 2 has the same backup, added after `send`. There it only left a sidecar behind.

**6. A shoot with every picture missing moves unasked, if both trees have a file that isn't a picture.**
- Input: before `send`, put a `SHA256SUMS` in `raw/quay` and another among `quay`'s previews. A
  `release.pdf` does the same. All arrive. That file comes back, and none of the six `.jpg` files does.
- Right: `quay` waits, or `send` refuses the file. SPEC.md: "A wholly missing shoot needs a person's
  confirmation before anything in it moves."
- Did: it printed `1 kept, 0 undelivered, 0 waiting, 6 rejected`, moved all six and exited 0.
- Also: Adobe Bridge's hidden `.BridgeSort` does this to a shoot of two pictures. A shoot of six waits,
  but as a tail. If all the pictures come back and `SHA256SUMS` doesn't, the originals' own
  `SHA256SUMS` is rejected and moved. A `.BridgeSort` that's only among the previews and doesn't come
  back gives `rejected quay/`, and moves `raw/quay/.gitignore` and `.DS_Store`.

**7. A tail in byte order is missed where a name isn't UTF-8.** This needs mixed encodings, so it's rare.
- Input: a shoot of `Z`, `a\251` (`a©` in Latin-1), and `aé1`, `aé2` and `aé3` in UTF-8. That's their
  order byte by byte. All arrive, and the copy back breaks off after the first two.
- Right: the last three wait (rule 4), as they do if `a©` is in UTF-8.
- Did: it rejected and moved all three, and exited 0.

**8. The option that the report says to add is refused, for some names.** Nothing is lost.
- Input: a wholly missing shoot named `caf\351` in Latin-1, or `pier` followed by the invisible
  direction mark U+200E. Paste the option from the `confirm` line into the shell.
- Right: it confirms the shoot. Likewise, `--picture` takes "its name in the report" (README.md).
- Did: it said `add --confirm-shoot='caf\x{e9}'`, and then `this batch has no shoot named caf\x{e9}`,
  with exit 2. `restore --picture` refuses the report's name too. Giving the name's raw bytes works for
  `--confirm-shoot`.

### For the owner to decide

Each was seen, and could hurt a user, but is documented or could be meant.

- **Confirming a renamed shoot also confirms a failed copy of it.** She renames `quay` to `done`, and
  the copy stops after `2.jpg`. The `confirm` line says nothing of a tail or a failed copy, and
  `--confirm-shoot=quay` moves `3` to `6`.
- **Originals that swap names aren't noticed if they have one size and time,** as uncompressed frames of
  a burst can. With `4.CR2` and `5.CR2` swapped, the picture that she kept moves, with exit 0.
- **A preview that's already cut short at `send` counts as delivered.** Only an empty one is refused.
  If she deletes a 30-byte JPEG that won't open, its original moves.
- **`restore` accepts any folder as `--originals`,** such as an empty mount point. It moves the files
  there and exits 0. A `restore` to the right tree then says they're `in neither tree`.
- **One held file can stand for two that moved on the same day.** After `apply` on `raw` and on a mirror
  of it, with one holding tree, only one of them can be restored, despite rule 12. And if a second batch
  moves `4.tif` with a `4.xmp` of the same bytes, the first batch's `quay/4` is stuck until that's restored.
- **A link under one date stops work on other dates.** With a linked older date and a kept picture whose
  sidecar was deleted, `restore --returned` restores nothing, and `apply` leaves out its `put back` lines.
  Both exit 2 and name the link. A linked newer date makes all that's held before it stuck.
- **A preview that turns up after its held original was deleted gets no warning.** `apply` counts it as
  kept, `restore --returned` says `0 restored, 0 in place, 0 stuck`, and both exit 0.
- **Keywording a picture in the holding tree blocks its `restore`,** which says that `4.xmp` is `in
  neither tree` although it's there.
- **Two dead ends, which no option gets past:** a laptop that decomposes accents makes all of `café`
  `missing` at `arrive`, and originals that were copied without times are stuck as `changed`.
