# cull

An editor rejects pictures by deleting their previews. `cull` works out which originals she really
rejected, and moves them to a dated holding tree. Previews that were renamed, moved, never delivered
or lost in a failed copy don't count as rejections.

Build it with `stet release -o out/cull`.

## Using it

The folder of previews mirrors the tree of originals. `quay/IMG_1.jpg` and the crop
`quay/IMG_1@square.jpg` both show `quay/IMG_1.CR2`, whose sidecars go wherever it goes. Each folder
is a shoot. A batch's record is one JSON file, which every command needs.

A *picture* is a file that ends in one of these, in either case, and isn't clutter like `._IMG_1.jpg`:
jpg, jpeg, png, gif, bmp, webp, avif, heic, heif, jxl, tif, tiff, psd, psb, dng, crw, cr2, cr3, nef,
nrw, arw, raf, orf, rw2, pef, srw, x3f, iiq, 3fr, fff. `send` refuses a file among the previews that's
neither a picture nor clutter, such as `SHA256SUMS`.

Where `4` has a picture, `4@square` is an original of its own only if it has one too, such as
`4@square.tif`. Otherwise its previews and sidecars are `4`'s, and its other files, such as
`4@square.xmp_original`, stay behind. Where `4` has no picture, as with `4.mov`, any file but a sidecar
makes `4@square` an original. A record from an older version keeps the pairing that it has.

    # When the batch goes out
    cull send batch.json --previews outgoing --originals photos

    # On the editor's copy, before she deletes anything
    cull arrive batch.json --received laptop

    # When it comes back: look first, and then move
    cull review batch.json --returned returned
    cull apply batch.json --returned returned --originals photos --holding holding

`apply` prints the same report as `review`, and then moves what's rejected, so `photos/quay/IMG_2.CR2`
becomes `holding/2027-01-08/quay/IMG_2.CR2`. It's safe to run again, even after a crash.

    waiting      pier/IMG_1
    traced       quay/IMG_1.jpg is now picks/cover.jpg
    waiting      quay/IMG_2
    undelivered  quay/IMG_3
    confirm      all of pier is missing. If she deleted it, add --confirm-shoot=pier
    confirm      the other deletions wait, as a failed copy may have lost her favorites. To reject them anyway, add --partial
    2 kept, 1 undelivered, 2 waiting, 0 rejected
    0 moved to 2027-01-08, 0 moved earlier, 0 stuck

An original is *waiting* when its previews may have been lost and not deleted. Copy the folder
again, or ask the editor and add an option to `review` or `apply`. Each `--confirm` can be repeated.

| What's wrong | What waits | To go ahead |
|-|-|-|
| None of a shoot's previews is directly in its own folder | That shoot | `--confirm-shoot SHOOT` |
| The last three or more previews of a shoot, or of the batch, are missing | That tail | `--confirm-tail SHOOT` |
| A file matches no preview, and could be one that was edited, cut short or zipped | Every rejection | `--confirm-file PATH`, for a file, a folder or `.` |
| An original waits for its shoot or its tail, so the copy may have lost her favorites too | Every other rejection | Confirm that shoot or tail, or `--partial` |

`--partial` is for when she returns only part of a batch on purpose. It confirms nothing: a missing
shoot or tail still waits, and an unknown file still holds back every rejection.

A preview that's found only outside its shoot's folder keeps its original, but shows nothing about how
far the copy got. So a shoot whose folder was renamed needs `--confirm-shoot` too, under its old name.
It looks just like a folder of favorites from a shoot that the copy never reached.

If an unknown file does show one of the pictures, give it that preview's name, and the original stays.

The exit code is 0 when all is done, 1 when something needs a person, and 2 after an error.

## Which sidecars move

A rejected original takes the sidecars that are beside it when `apply` runs, whatever was there at
`send`. They may have been rewritten or added. One that's in neither tree, or only behind a link, is no
obstacle. It stays in the record, since an earlier run may have moved it to another holding tree.

A sidecar is a regular file, and not a link, that ends in `.xmp`, `.txt`, `.json`, `.aae`, `.acr`,
`.arp`, `.dop`, `.on1` or `.pp3`, in either case. Those of `quay/4.CR2` are in `quay`, and are named
after one of these:

- The picture, as `4.xmp`.
- One of its files, as `4.CR2.pp3`.
- A crop, as `4@square.xmp`, whether or not that crop went out. But if there's a picture such as
  `4@square.tif` among the originals, that's an original of its own, and keeps its sidecars.

If any other recorded file has changed or vanished, or any file would replace a different one in the
holding tree, the original is *stuck*, and its sidecars stay too. So is one whose picture has yet to
move, if a held sidecar differs only in its time, until you put that back by hand. An added file that
isn't a sidecar stays behind, as does a sidecar that appears once all of its original has moved.

`apply` saves changed sidecars' names, sizes and times in the record before anything moves, so it
needs to be able to write it.

## Putting originals back

    cull restore batch.json --originals photos --holding holding --picture quay/IMG_2
    cull restore batch.json --originals photos --holding holding --returned favorites --dry-run
    cull release batch.json --shoot quay

`--picture` chooses an original by its name in the report, and `--shoot` all of a shoot's, without
its subfolders. Both can be repeated. `restore --returned` adds each held original that a preview in
that folder keeps. If one of an original's files can't go back, it's stuck and none of them moves.
After a crash or a failing disk, run it again. `--dry-run` prints the same, and changes nothing.

A recorded sidecar that's held under the same date as its picture goes back as it is now, so it may be
keyworded in the holding tree. One that's in neither tree doesn't hold the rest back. `restore` names
it, and exits with 1:

    missing      quay/4.xmp
    restored     quay/4

If it went to another holding tree, run `restore` again with that one, now that the picture is back.
An original with nothing to put back is in place. A different file in a held sidecar's old place makes
its original stuck, until you remove one of the two.

Every chosen original is *spared*, so `apply` leaves it alone until `release`. A missing shoot or
tail holds back the other deletions even if all of it is spared.

## Limits

### Failed copies

Tails are looked for in two orders of names: byte by byte, as in rsync, and a file manager's, where
`IMG_9` comes before `IMG_10` and `a` before `Z`. But the returned folder can't reveal every failed
copy. These can look just like her deletions, and cost her keepers unasked:

- A copy that goes in any other order, such as by date.
- A shoot in which all that came back was renamed. If her last preview became `0cover.jpg`, and the
  copy broke off right after it, the rest of that shoot is rejected.
- A tail that's under three previews once the favorites that are found in another folder are left out.
- A folder of favorites that's lost when nothing else is.

Confirming a shoot whose folder was renamed also confirms a failed copy of it, since no tail is
looked for there. So when a copy may have failed, repeat it before you run `apply`.

### Mistaken originals

- A stray file beside `4.mov` can make it move although its crop came back. `4.mov` isn't a picture,
  so even a backup such as `4@square.xmp_original` makes `4@square` an original of its own, which
  then takes the crop's preview and its sidecars.
- Nothing notices originals of one size and time that swap names, so the one that she kept can move.
- Nothing notices a preview that was cut short before `send`, unless it's empty. If she deletes it
  because it won't open, its original moves.

### Sidecars that stay behind

- `apply` looks for sidecars once, before its first move. One that's added while it runs stays behind,
  and one that's rewritten before its turn makes its original stuck until the next run.
- Near sidecars, such as `._4.CR2` and `4.cr2.pp3` beside `4.CR2`, stay behind with no warning.
- Sidecars move before the rest of their original, so a crash or a full disk can part them until
  `apply` or `restore` is run.

### Sidecars that stay held

`restore` leaves these sidecars in the holding tree:

- One that the record never listed, as when it was added in the holding tree or by another batch.
- One that was replaced before the rest of its original went to another holding tree, or while it was
  behind a link.
- One that was rewritten as it moved or afterwards, and isn't under the same date as the rest of its
  original. That takes an `apply` that stopped between the two, and was finished on a later day or
  not at all. `restore` calls the sidecar missing if it puts the rest back.

A sidecar that was simply deleted before its original moved looks just like one that went to another
holding tree. So `restore` calls it missing too, and exits with 1.

### The two trees

- `restore` moves files into whatever folder is given as `--originals`, even an empty mount point.
- One holding tree can't serve two copies of the originals. If the same file moves out of both on one
  day, it's held once, and only one of the two gets it back.
- A dated folder that's a link isn't followed. It can make originals stuck, even those that are held
  under an earlier date, or stop a command with an error.
- The holding tree's disk has to keep files' times. If it doesn't, a second `apply` calls the originals
  that the first one moved stuck. Originals that were copied without their times after `send` are
  stuck too, since they seem to have changed.
- A move to another disk keeps a file's contents, its times and the permissions that the umask allows,
  but neither its owner nor its extended attributes. If the copy is killed, it can leave a hidden
  partial file.
- A preview that turns up after its held original was deleted gets no warning. The original counts
  as kept.

### Names and speed

- A laptop that respells accents, as a Mac may, makes those previews missing at `arrive`, so their
  originals are never rejected.
- The report escapes a name that isn't UTF-8 or has an invisible character, as in `caf\x{e9}`. An
  option has to be given that name in its raw form, such as `$'caf\351'` in bash.
- `restore --returned` can take minutes with a huge batch and hundreds of dated folders.

## How far it's checked

**Proved of `apply`,** given the record and the files and fingerprints that it read. The terms are
defined in src/rules.stet.
- An original is rejected exactly when all of these hold, and no other original is moved:
  - It isn't spared.
  - All of its previews are recorded as having arrived.
  - No returned file has the fingerprint of one, and no unknown file has the name of one.
  - Its shoot came back or was confirmed. To come back, the shoot's own folder has to directly hold
    one of its previews. If an identical preview also went out, only the preview's own path counts.
  - If its shoot came back, it isn't in an abruptly missing tail in either order of names, or that
    tail was confirmed.
  - Every unknown file was confirmed.
  - `--partial` was given, or every original that meets the second and third conditions meets the
    next three.
- Without `--partial`, no original moves in a run in which any original is waiting.
- So if a shoot's last three or more delivered previews, in either order of the names that they went
  out under, are nowhere in the returned folder, none of their originals moves unasked. And if nothing
  is unknown, a deletion is rejected unasked when a preview of its shoot that's later in both orders
  is still in place, provided that it isn't spared, and that no other original is in doubt or
  `--partial` was given.
- Whether an original is rejected doesn't depend on which others are spared.
- Unless it stops with an error, `apply` tries to move every rejected original, and doesn't count the
  run as done if one of those moves failed.
- Only a regular file with a sidecar's name is taken for a sidecar.
- An original that still has to move takes all the sidecars that were found for it, and no other file
  that wasn't recorded. Finding them is only tested, so it isn't proved that none is left behind.
- A file is only ever dropped from an original's files if it's a sidecar, and one of its name is beside
  the picture. If it was found in the holding tree, even with another time, the two have to have the
  same bytes. That it's found whenever it's there is only tested.
- If an original's sidecars have changed, none of its files moves until the record has been saved.
  What's saved, and that `restore` can then put everything back, are only tested.
- When a move succeeds, each of the original's files was moved, or one with its path, size and time
  was in the holding tree already. A sidecar may instead have been held under its picture's date, or
  been found in neither tree, by this run or an earlier one. Telling whether a file has left its old
  place, and so whether an original still has to move, is only tested.
- A file is only ever renamed or copied to its old path under the run's date in the holding tree, by
  calls that don't replace a file.
- A file is removed from its old place only after its copy in the holding tree has been synced and
  found equal, byte for byte. That holds if nothing else is writing to either. Nothing else is ever
  removed. That a file is never taken for its own copy is only tested.

**Proved of the other commands:**
- `send` lists each preview that it read under exactly one original. Given a folder's listing, that's
  an original that the preview is named after, and it has all the files of that name and no others.
  Whatever else is in the folder, a preview goes to the picture of its exact name if there is one, or
  else to the picture that it's a crop of, if there is one. A sidecar alone is never an original.
  No two originals share a file, given that no file's name contains a slash. That isn't checked again
  when a record is read, so don't edit one by hand.
- `send` records only pictures as previews. A record from before that rule may list other files.
- `arrive` marks a preview as arrived exactly when a file had its path and its fingerprint, or it had
  arrived before, and changes nothing else in the shoots. Saving that is only tested.
- `review` changes no file.
- `restore` moves only the recorded files of originals that it has first asked the record to spare,
  each to its old path, by calls that don't replace a file. It removes a held file only after the one
  in its place has been synced and found equal. With `--dry-run` it spares and moves nothing.
  Which originals it chooses, which sidecars it calls missing, and saving what's spared or released, are
  only tested.

**Checked on every call:**
- Just before an original starts to move, its files' sizes and times are compared with the record. A
  file that's rewritten after that can still move. `restore` then only recognizes it if it's a sidecar
  that's under its picture's date.
- A folder of previews is listed again after it's read, to see that it hasn't changed.

**Only tested:**
- Reading folders, and taking fingerprints. That's tried on five real JPEGs, which the tests tag, cut
  and damage. None of them came from a camera or was tagged by a real photo browser.
- Telling pictures, clutter and sidecars by their names, splitting off extensions and crop labels, the
  two orders of names, and the orders in which tools copy a tree. The proofs use those same functions.
  The orders are tried on imitations of the tools.
- Where neither has a picture, that a preview goes to the original of its exact name before one that it
  could be a crop of.
- Options, the local date, the record's JSON, the report and exit codes.
- That a valid command isn't refused, and that a move succeeds when nothing is in its way.
- What the moves leave on disk, under simulated kills, power cuts, failing disks and two runs at once.

A batch of 100,000 previews (3 GB, cached) took under 3 seconds and 200 MB to record or review. Moving
50,000 originals on one disk took 40 seconds, since each move is synced. Looking for sidecars among
200,000 files adds about half a second to `apply`.
