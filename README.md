# cull

At a stock photography agency, an editor rejects pictures by deleting their small previews on her
laptop. `cull` carries those deletions over to the large originals. It records a batch of previews as
it goes out, compares the folder that comes back with that record, and moves the rejected originals to
a dated holding tree, from which they can be put back.

A preview that was renamed, moved or never delivered isn't a rejection. Where previews seem to have
been lost in a failed copy, `cull` asks before it moves anything.

The rules that decide which originals move are proved, and so is the rule that a file is only removed
once an equal copy is safe. Reading folders, telling files by their names, the report, and what a crash
leaves on disk are only tested. [How far it's checked](#how-far-its-checked) gives the exact terms,
and [Limits](#limits) says what `cull` can't notice.

It runs on Linux. Build it with `stet release -o out/cull`, and put `out` on your `PATH`.

## An example

Start in an empty folder. Make four originals, a file of keywords for one of them, and a preview of
each. The folder of previews mirrors the tree of originals. Any contents will do here, so long as no
two previews are alike.

```sh
mkdir -p photos/quay outgoing/quay
for n in 1 2 3 4; do
  echo "original $n" > photos/quay/IMG_$n.CR2
  echo "preview $n" > outgoing/quay/IMG_$n.jpg
done
echo "keywords" > photos/quay/IMG_2.xmp
```

Run `send` when the batch goes out. It writes the batch's record, a JSON file that every other command
needs. Then run `arrive` on the editor's copy, before she deletes anything.

```sh
cull send batch.json --previews outgoing --originals photos
cp -r outgoing laptop
cull arrive batch.json --received laptop
```

```text
recorded 4 previews of 4 originals in 1 shoot
4 of 4 previews arrived
```

The editor deletes one preview, and renames another. When her folder comes back, `review` says what
she rejected, and changes nothing.

```sh
rm laptop/quay/IMG_2.jpg
mv laptop/quay/IMG_1.jpg laptop/quay/cover.jpg
cull review batch.json --returned laptop
```

```text
traced       quay/IMG_1.jpg is now quay/cover.jpg
rejected     quay/IMG_2
3 kept, 0 undelivered, 0 waiting, 1 rejected
```

`apply` prints the same report, and then moves what's rejected to a folder that's named for today's
date. It's safe to run again, even after a crash.

```sh
cull apply batch.json --returned laptop --originals photos --holding holding
ls holding/*/quay/*
```

```text
traced       quay/IMG_1.jpg is now quay/cover.jpg
rejected     quay/IMG_2
3 kept, 0 undelivered, 0 waiting, 1 rejected
1 moved to 2027-01-09, 0 moved earlier, 0 stuck
holding/2027-01-09/quay/IMG_2.CR2
holding/2027-01-09/quay/IMG_2.xmp
```

If that original is wanted after all, `restore` puts it back, and `apply` leaves it alone from then on.

```sh
cull restore batch.json --originals photos --holding holding --picture quay/IMG_2
ls photos/quay/IMG_2.*
```

```text
restored     quay/IMG_2
1 restored, 0 in place, 0 stuck
photos/quay/IMG_2.CR2
photos/quay/IMG_2.xmp
```

Every command exits with 0 when all is done, 1 when something needs a person, and 2 after an error.

## When an original waits

An original is *kept* if any of its previews came back, anywhere in the folder and under any name.
Otherwise it's *undelivered* if one of them never reached the editor, and it stays too.

It's *waiting* when its previews may have been lost and not deleted. The report then says what's wrong,
and which option to add. Copy the folder again, or ask the editor and add that option to `review` or
`apply`. Each `--confirm` can be repeated. A *shoot* is a folder that directly holds previews, and the
one at the top is named `.`.

| What's wrong | What waits | To go ahead |
|-|-|-|
| None of a shoot's previews is directly in its own folder | That shoot | `--confirm-shoot SHOOT` |
| The last three or more delivered previews of a shoot, or of the batch, are missing | That tail | `--confirm-tail SHOOT` |
| A file matches no preview, and could be one that was edited, cut short or zipped | Every rejection | `--confirm-file PATH`, for a file, a folder or `.` |
| An original waits for its shoot or its tail, so the copy may have lost her favorites too | Every other rejection | Confirm that shoot or tail, or `--partial` |

`--partial` is for when she returns only part of a batch on purpose. It confirms nothing: a missing
shoot or tail still waits, and an unknown file still holds back every rejection.

A preview that's found only outside its shoot's folder keeps its original, but shows nothing about how
far the copy got. So a shoot whose folder was renamed needs `--confirm-shoot` too, under its old name.
It looks just like a folder of favorites from a shoot that the copy never reached.

If an unknown file does show one of the originals, give it that preview's name, and the original stays.

## Putting originals back

`restore` has three ways to choose originals. `--picture` takes an original's name in the report, and
`--shoot` takes all of a shoot's originals, without its subfolders. Both can be repeated. `--returned`
takes a folder of previews, and adds each held original that a preview there keeps.

If one of an original's files can't go back, the original is *stuck*, and none of them moves. An
original with nothing to put back is *in place*. After a crash or a failing disk, run `restore` again.
With `--dry-run`, it prints the same and changes nothing.

Every chosen original is *spared*, so `apply` leaves it alone until it's released, as by
`cull release batch.json --picture quay/IMG_2`. `release` takes `--shoot` too. A missing shoot or tail
holds back the other deletions even if all of it is spared.

## Which files make up an original

Files whose names differ only in their extension are one *original*, and they stay or move together.
The preview `quay/4.jpg` and the crop `quay/4@square.jpg` both show the original `quay/4`, whose files
might be `4.CR2`, `4.JPG` and `4.xmp`. There are three words for such files:

- A *sidecar* only says something about an original. It's a regular file, and not a link, that ends in
  `.xmp`, `.txt`, `.json`, `.aae`, `.acr`, `.arp`, `.dop`, `.on1` or `.pp3`, in either case.
- A *main file* is any other, such as `4.CR2` or `4.mov`. Every original has at least one.
- A *picture* is a file that ends in one of these, in either case, and isn't clutter like `._4.jpg`:
  jpg, jpeg, png, gif, bmp, webp, avif, heic, heif, jxl, tif, tiff, psd, psb, dng, crw, cr2, cr3, nef,
  nrw, arw, raf, orf, rw2, pef, srw, x3f, iiq, 3fr, fff.

`send` refuses a file among the previews that's neither a picture nor clutter, such as `SHA256SUMS`.

Where `4` has a picture, `4@square` is an original of its own only if it has one too, such as
`4@square.tif`. Otherwise its previews and sidecars are `4`'s, and its other files, such as
`4@square.xmp_original`, stay behind. Where `4` has no picture, as with `4.mov`, any file but a sidecar
makes `4@square` an original. A record from an older version keeps the pairing that it has.

### Which sidecars move

A rejected original takes the sidecars that are beside it when `apply` runs, whatever was there at
`send`. They may have been rewritten or added. One that's in neither tree, or only behind a link, is no
obstacle. It stays in the record, since an earlier run may have moved it to another holding tree.

The sidecars of `quay/4` are in `quay`, and are named after one of these:

- The original, as `4.xmp` is.
- One of its files, as `4.CR2.pp3` is.
- A crop, as `4@square.xmp` is, whether or not that crop went out. But if `4@square` is an original of
  its own, in the batch or not, it keeps its sidecars.

If a recorded main file has changed or vanished, or any file would replace a different one in the
holding tree, the original is stuck, and its sidecars stay too. If its main files have yet to move, and
a held sidecar differs only in its time, it's stuck until you put that back by hand. An added file that
isn't a sidecar stays behind, as does a sidecar that appears once all of its original has moved.

`apply` saves changed sidecars' names, sizes and times in the record before anything moves, so it
needs to be able to write it.

### Which sidecars go back

A recorded sidecar that's held under the same date as one of its original's main files goes back as it
is now, so it may be keyworded in the holding tree. A different file in a held sidecar's old place
makes its original stuck, until you remove one of the two.

A sidecar that's in neither tree doesn't hold the rest back. `restore` names it in a `missing` line,
and exits with 1. If it went to another holding tree, run `restore` again with that one, now that the
main files are back.

## Limits

### Failed copies

Tails are looked for in two orders of names: byte by byte, as in rsync, and a file manager's, where
`IMG_9` comes before `IMG_10` and `a` before `Z`. But the returned folder can't reveal every failed
copy. These can look just like her deletions, and cost her keepers unasked:

- A copy that goes in any other order, such as by date.
- A shoot in which all that came back was renamed. If her last preview became `0cover.jpg`, and the
  copy broke off right after it, the rest of that shoot is rejected.
- A tail that's under three previews once the favorites that are found in another folder are left out.
- A folder of favorites that's lost when nothing else is.

Confirming a shoot whose folder was renamed also confirms a failed copy of it, since no tail is
looked for there. So when a copy may have failed, repeat it before you run `apply`.

### Mistaken originals

- A stray file beside `4.mov` can make it move although its crop came back. `4.mov` isn't a picture,
  so even a backup such as `4@square.xmp_original` makes `4@square` an original of its own, which
  then takes the crop's preview and its sidecars.
- Nothing notices originals of one size and time that swap names, so the one that she kept can move.
- Nothing notices a preview that was cut short before `send`, unless it's empty. If she deletes it
  because it won't open, its original moves.

### Sidecars that stay behind

- `apply` looks for sidecars once, before its first move. One that's added while it runs stays behind,
  and one that's rewritten before its turn makes its original stuck until the next run.
- Near sidecars, such as `._4.CR2` and `4.cr2.pp3` beside `4.CR2`, stay behind with no warning.
- Sidecars move before the rest of their original, so a crash or a full disk can part them until
  `apply` or `restore` is run.

### Sidecars that stay held

`restore` leaves these sidecars in the holding tree:

- One that the record never listed, as when it was added in the holding tree or by another batch.
- One that was replaced before the rest of its original went to another holding tree, or while it was
  behind a link.
- One that was rewritten as it moved or afterwards, and isn't under the same date as the rest of its
  original. That takes an `apply` that stopped between the two, and was finished on a later day or
  not at all. `restore` calls the sidecar missing if it puts the rest back.

A sidecar that was simply deleted before its original moved looks just like one that went to another
holding tree. So `restore` calls it missing too, and exits with 1.

### The two trees

- `restore` moves files into whatever folder is given as `--originals`, even an empty mount point.
- One holding tree can't serve two copies of the originals. If the same file moves out of both on one
  day, it's held once, and only one of the two gets it back.
- A dated folder that's a link isn't followed. It can make originals stuck, even those that are held
  under an earlier date, or stop a command with an error.
- The holding tree's disk has to keep files' times. If it doesn't, a second `apply` calls the originals
  that the first one moved stuck. Originals that were copied without their times after `send` are
  stuck too, since they seem to have changed.
- A move to another disk keeps a file's contents, its times and the permissions that the umask allows,
  but neither its owner nor its extended attributes. If the copy is killed, it can leave a hidden
  partial file.
- A preview that turns up after its held original was deleted gets no warning. The original counts
  as kept.

### Names and speed

- A laptop that respells accents, as a Mac may, makes those previews missing at `arrive`, so their
  originals are never rejected.
- The report escapes a name that isn't UTF-8 or has an invisible character, as in `caf\x{e9}`. An
  option has to be given that name in its raw form, such as `$'caf\351'` in bash.
- `restore --returned` can take minutes with a huge batch and hundreds of dated folders.

## How far it's checked

**Proved of `apply`,** given the record and the files and fingerprints that it read. The terms are
defined in src/rules.stet.
- An original is rejected exactly when all of these hold, and no other original is moved:
  - It isn't spared.
  - All of its previews are recorded as having arrived.
  - No returned file has the fingerprint of one, and no unknown file has the name of one.
  - Its shoot came back or was confirmed. To come back, the shoot's own folder has to directly hold
    one of its previews. If an identical preview also went out, only the preview's own path counts.
  - If its shoot came back, it isn't in an abruptly missing tail in either order of names, or that
    tail was confirmed.
  - Every unknown file was confirmed.
  - `--partial` was given, or every original that meets the second and third conditions meets the
    next three.
- Without `--partial`, no original moves in a run in which any original is waiting.
- So if a shoot's last three or more delivered previews, in either order of the names that they went
  out under, are nowhere in the returned folder, none of their originals moves unasked. And if nothing
  is unknown, a deletion is rejected unasked when a preview of its shoot that's later in both orders
  is still in place, provided that it isn't spared, and that no other original is in doubt or
  `--partial` was given.
- Whether an original is rejected doesn't depend on which others are spared.
- Unless it stops with an error, `apply` tries to move every rejected original, and doesn't count the
  run as done if one of those moves failed.
- Only a regular file with a sidecar's name is taken for a sidecar.
- An original that still has to move takes all the sidecars that were found for it, and no other file
  that wasn't recorded. Finding them is only tested, so it isn't proved that none is left behind.
- A file is only ever dropped from an original's files if it's a sidecar, and one of its name is beside
  the original. If it was found in the holding tree, even with another time, the two have to have the
  same bytes. That it's found whenever it's there is only tested.
- If an original's sidecars have changed, none of its files moves until the record has been saved.
  What's saved, and that `restore` can then put everything back, are only tested.
- When a move succeeds, each of the original's files was moved, or one with its path, size and time
  was in the holding tree already. A sidecar may instead have been held under a main file's date, or
  been found in neither tree, by this run or an earlier one. Telling whether a file has left its old
  place, and so whether an original still has to move, is only tested.
- A file is only ever renamed or copied to its old path under the run's date in the holding tree, by
  calls that don't replace a file.
- A file is removed from its old place only after its copy in the holding tree has been synced and
  found equal, byte for byte. That holds if nothing else is writing to either. Nothing else is ever
  removed. That a file is never taken for its own copy is only tested.

**Proved of the other commands:**
- `send` lists each preview that it read under exactly one original. Given a folder's listing, that's
  an original that the preview is named after, and it has all the files of that name and no others.
  Whatever else is in the folder, a preview goes to the picture of its exact name if there is one, or
  else to the picture that it's a crop of, if there is one. A sidecar alone is never an original.
  No two originals share a file, given that no file's name contains a slash. That isn't checked again
  when a record is read, so don't edit one by hand.
- `send` records only pictures as previews. A record from before that rule may list other files.
- `arrive` marks a preview as arrived exactly when a file had its path and its fingerprint, or it had
  arrived before, and changes nothing else in the shoots. Saving that is only tested.
- `review` changes no file.
- `restore` moves only the recorded files of originals that it has first asked the record to spare,
  each to its old path, by calls that don't replace a file. It removes a held file only after the one
  in its place has been synced and found equal. With `--dry-run` it spares and moves nothing.
  Which originals it chooses, which sidecars it calls missing, and saving what's spared or released, are
  only tested.

**Checked on every call:**
- Just before an original starts to move, its files' sizes and times are compared with the record. A
  file that's rewritten after that can still move. `restore` then only recognizes it if it's a sidecar
  that's under a main file's date.
- A folder of previews is listed again after it's read, to see that it hasn't changed.

**Only tested:**
- Reading folders, and taking fingerprints. That's tried on five real JPEGs, which the tests tag, cut
  and damage. None of them came from a camera or was tagged by a real photo browser.
- Telling pictures, clutter and sidecars by their names, splitting off extensions and crop labels, the
  two orders of names, and the orders in which tools copy a tree. The proofs use those same functions.
  The orders are tried on imitations of the tools.
- Where neither has a picture, that a preview goes to the original of its exact name before one that it
  could be a crop of.
- Options, the local date, the record's JSON, the report and exit codes.
- That a valid command isn't refused, and that a move succeeds when nothing is in its way.
- What the moves leave on disk, under simulated kills, power cuts, failing disks and two runs at once.

A batch of 100,000 previews (3 GB, cached) took under 3 seconds and 200 MB to record or review. Moving
50,000 originals on one disk took 40 seconds, since each move is synced. Looking for sidecars among
200,000 files adds about half a second to `apply`.

## Finding your way in the source

src/main.stet reads the command line, src/commands.stet has the six commands, and src/report.stet
words what they print. NOTES.md has the rules, and src/rules.stet states them for the proofs.

| To see | Read, in src/ |
|-|-|
| What the record holds, and how it's saved | batch.stet, records.stet |
| Whose a file or a preview is | owners.stet, which pairing.stet and sidecars.stet ask |
| Which originals are rejected | verdicts.stet, tracing.stet, tails.stet |
| Where a recorded file is now | whereabouts.stet |
| How files move out and back | planning.stet, and holding.stet with the parts that it lists |

The tests in src/scenes/ run the whole program on a simulated machine, with a file for each subject.
The scripts in test/ run the built program, and one of them runs the example above. To check
everything, run `stet prove --thorough` and then `stet test --thorough --scripts`.
