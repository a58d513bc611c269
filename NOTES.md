# Notes

README.md defines the terms, and has the limits that are named here.

## Rules that must always hold
Comments in the code cite these by number.

1. An original stays if any of its previews survives anywhere in the returned folder, under any name, whatever stray files are beside it. This is subject to two limits under "Mistaken originals": a stray file beside an original that has no picture, such as `4.mov`, and originals that swap names.
2. An original is never rejected if one of its previews, even just a crop, didn't reach the editor.
3. Nothing in a missing shoot moves until a person confirms that shoot. A shoot is missing unless one of its previews is found for certain directly in its own folder, under any name. So a shoot waits if a copy in order of name broke off before its folder, wherever the editor put her favorites.
4. Nothing in an abruptly missing tail moves until a person confirms that tail. So if a copy in either order of names loses the last three or more delivered previews of a shoot, by the names that they went out under, and they survive nowhere, none of their originals moves unasked.
5. No file is ever lost or overwritten, by `apply` or by `restore`. Whatever fails, each of an original's files is whole in its old place or in the holding tree.
6. Without `--partial`, no original moves in a run in which any original is waiting, or would be if it weren't spared. `--partial` lifts only that hold, and never moves an original that rules 1 to 4 or an unknown file would leave in place.
7. Unless it's spared, every other original whose previews the editor deleted moves to the same place under a dated folder of the holding tree, and `apply` moves nothing else.
8. `restore` moves only the chosen originals' recorded files, and the record marks them all as spared before anything moves.
9. No `apply` with that record moves a spared original until it's released.
10. Sparing one original changes no other's verdict, so it never makes another move.
11. An original that moves leaves none of its sidecars behind. This is subject to the stray file of rule 1, and to the limits under "Sidecars that stay behind": one that's added while `apply` runs, and near sidecars.
12. Whatever `apply` has moved, `restore` can put back, even if either was cut short. So the record lists each sidecar, with the size and time that it has now, before it moves, and only drops one for another of its name. This is subject to the limits under "Sidecars that stay held", such as a rewritten one under another date, and to three under "The two trees": lost times, a linked dated folder, and one holding tree for two copies of the originals.

## Other rules that a user would notice

### Sending and arriving
- `send` records nothing if a preview is a link, is empty, has no original or isn't a picture, and never replaces a record. A file gets the first of those refusals that applies, and a record that exists is reported instead of files that only aren't pictures.
- An original that has no preview is no part of the batch. One that goes out in two batches is judged in each alone, so either can reject it.
- A crop's label is what follows the last `@`, in a preview's name or a sidecar's. No other suffix makes a crop, so `4-2.jpg` isn't one. A crop's name that isn't an original has no crops of its own, so `4@a@b.jpg` has no original beside `4.CR2`, with or without a `4@a.xml`.
- Notes and desktop clutter are `*.txt`, `*.xmp`, `*.json`, `._*`, `.DS_Store`, `Thumbs.db`, `desktop.ini` and `.directory`. Among the previews they're neither previews nor unknown files, though one that has a preview's contents keeps its original. Among the originals they count as sidecars, and a sidecar is never an original by itself.
- A preview arrives only whole and at its own path. `arrive` can be run again, and never takes an arrival back. Until something has arrived, `review` and `apply` refuse to run, but `restore` and `release` don't.
- If part of a folder of previews can't be read, or it changes while it's read, the command stops. Neither the originals nor the holding tree may be inside that folder.
- No link inside a tree is followed. One in the returned folder is an unknown file, and one among the originals belongs to no original.

### Tracing previews
- A preview is traced by its contents, even into a hidden folder or a trash folder. So one that's renamed over another keeps its own original, and not the other's.
- The metadata in a JPEG's header doesn't count as its contents. A preview that gains a later tag, a trailer or padding is an unknown file.
- If two previews are identical, either one keeps both originals, and each is only found for certain at its own path.
- An unknown file keeps every original that has a preview of its name, in any shoot and whatever its case or extension, however its accents are encoded, and whatever follows the first `@`. That preview isn't found for certain.

### Shoots and tails
- A preview that isn't found for certain doesn't show that a shoot or a tail came back, and it lengthens a missing tail although it may keep its original.
- A preview that's found for certain outside its shoot's folder, whether it was moved or copied there, neither ends nor lengthens a missing tail by being there. One that was renamed inside the folder never lengthens a tail, and ends one only if none of the shoot's previews has kept its name.
- Tools differ on whether `pier/` comes before `pier-2/`, and a folder's files before its subfolders. The batch's tail waits if it's abrupt in any of the five orders in src/orders.stet, which include rsync's, with names sorted in either way.
- In a file manager's order, A to Z compare as lower case, a run of digits compares with another by its value, and all else goes by bytes. Names that tie go byte by byte, and so do folders: all that's in `Pier/` comes before what's in `pier/`.
- A confirmation lasts for one run, as does `--partial`. The `confirm` line that offers `--partial` comes once, after the others, and only if that option would reject something.
- A shoot or a tail in which no original waits holds nothing back, unless that's because they're spared. Then it's still asked about while anything else waits.
- A spared original is reported as `spared` only in place of `rejected` or `waiting`. It brings no `confirm` line about unknown files or `--partial`.

### Moving
- The holding folder is named for the local date of the run, and may be on another disk. An interrupted move is finished under the date of the run that finishes it, so an original's files can end up under two dates.
- A main file has changed if it has another size or time than when the batch went out. A stuck original's record stays as it was, and the others still move. Emptied folders stay behind.
- A recorded sidecar never goes with another original. An original that the record lists takes its sidecars, even if `send` would now take its name for a crop's.
- The sidecars that an original moves with are its recorded files from then on. One that was replaced by a link or a folder counts as gone from its place. A new one under the name of one that had moved or gone stays behind, once all of the original has moved.
- `apply` writes the record only if the sidecars of an original that's about to move have changed. If it can't, it stops, and nothing moves. If the move then fails, those sidecars stay recorded.
- If `apply` is cut short after a sidecar has moved, and a different one takes its place, the original is stuck, on any date, until a person removes one of the two.
- If a file with the same bytes is already where one is to move, in either direction, the move counts as done. That file gets the recorded time, or a rewritten sidecar's own.
- If a preview turns up after its original has moved, `apply` says what to put back, or to check if just the time differs, and doesn't move it. It says the same of any spared original that's still held, and then the reason is `since it is spared`.

### Finding held files, and restoring them
- A file that has left its place is known in the holding tree by its path, its size and its time, to within two seconds. If just the time differs, its original is stuck, even if a different sidecar has taken the place. But under a date that has one of its original's main files, a recorded sidecar is known whatever its size and time, to `apply` as well as to `restore`.
- If one file is known under two dates, `restore` takes the newer and leaves the older. Another run removes that if it has the same bytes, and otherwise calls the original stuck.
- A file that's in its place, even changed, has nothing to put back unless it's known in the holding tree. A link or a folder in a held file's place is in the way, and so is a file where one of its folders should be.
- An original with a main file in neither tree is stuck, so one that's split over two holding trees is restored first from the one that has its main files.
- `restore` only calls a sidecar missing if its place is empty, and something else goes back. A crop's sidecar isn't recorded until its original is about to move, so it isn't missed if it was deleted before.
- `restore --returned` also chooses a kept original whose held file's place is taken, so that it finishes an interrupted move or says what's in the way.
