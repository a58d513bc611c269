# Notes

## Settled questions
SPEC.md leaves these open, and the owner has agreed to each answer.

- **How is a preview tied to its original?** By its place and name: `harbour/IMG_1.jpg` and the crop `harbour/IMG_1@square.jpg` both show `harbour/IMG_1.CR2`. A looser rule, such as any suffix, would take `IMG_1-2.jpg` for a crop of a different picture.
- **Are files that differ only in their extension one original?** Yes. A raw file, its camera JPEG and its sidecar stay or move together.
- **Whose is `4@square.xmp` if there's a picture `4@square.tif` among the originals?** That picture's, in the batch or not, so it stays when `4` moves.
- **What if `apply` is cut short after a sidecar has moved, and a different one takes its place?** `restore` couldn't put both back. So the original is stuck, on any date, until a person removes one.
- **What if a recorded sidecar is in neither tree?** It holds nothing back, and `restore` says that it's missing.
- **What is a shoot?** Each folder that directly holds previews.
- **When is a missing tail abrupt?** When the last three or more delivered previews of a shoot, or of the whole batch, are missing, in either order of names: byte by byte, or a file manager's. One or two count as rejections.
- **What if only some crops of an original reached the editor?** It stays, since she might have kept the crop that she never saw.
- **What if an original goes out in two batches?** Each batch is judged alone, so either one can reject it.
- **What if a returned file matches no preview?** It holds back every rejection until `--confirm-file`, since it could be a preview that was edited, cut short or zipped.
- **Does a shoot wait if all that came back of it was renamed?** No.
- **Does a favorite that was copied to another folder count toward a tail?** No, just like one that was moved.
- **Does a preview that only "may be" a file outside its folder lengthen a tail?** Yes, though it keeps its original.
- **Is one of two identical previews found for certain?** Only at its own path.
- **Does a JPEG's fingerprint leave out tags after the header?** No, so a preview that gains one, a trailer or padding is an unknown file.
- **Are there other kinds of sidecar?** Only those listed below count.
- **Does the holding tree's disk keep files' times?** It has to.
- **Does a move to another disk keep a file's owner and extended attributes?** No. It keeps the contents, the times, and the permissions that the umask allows.
- **Is an interrupted move finished under its first date?** No, so a picture's files can end up under two dates.

## Rules that must always hold
1. An original stays if any of its previews survives anywhere in the returned folder, under any name, whatever stray files are beside it. This is subject to README.md's limits under "Mistaken originals": a stray file beside an original that has no picture, such as `4.mov`, and originals that swap names.
2. An original is never rejected if one of its previews didn't reach the editor.
3. Nothing in a missing shoot moves until a person confirms that shoot. A shoot is missing unless one of its previews is found for certain directly in its own folder, under any name. So a shoot waits if a copy in order of name broke off before its folder, wherever the editor put her favorites.
4. Nothing in an abruptly missing tail moves until a person confirms that tail. So if a copy in either order of names loses the last three or more delivered previews of a shoot, by the names that they went out under, and they survive nowhere, none of their originals moves unasked.
5. No original is ever lost or overwritten. Whatever fails, each of its files is whole in its old place or in the holding tree.
6. Without `--partial`, no original moves in a run in which any original is waiting, or would be if it weren't spared. `--partial` lifts only that hold, and never moves an original that rules 1 to 4 or an unknown file would leave in place.
7. Unless it's spared, every other original whose previews the editor deleted moves to the same place under a dated folder of the holding tree, and `apply` moves nothing else.
8. `restore` never loses or overwrites a file, and moves only the chosen originals' recorded files. The record marks them all as spared before anything moves.
9. No `apply` with that record moves a spared original until it's released.
10. Sparing one original changes no other's verdict, so it never makes another move.
11. An original that moves leaves none of its sidecars behind. This is subject to README.md's limits under "Sidecars that stay behind", which are those added during the run and near sidecars, and to the stray file of rule 1.
12. Whatever `apply` has moved, `restore` can put back, even if either was cut short. So the record lists each sidecar, with the size and time that it has now, before it moves, and only drops one for another of its name. This is subject to README.md's limits under "Sidecars that stay held", such as a rewritten one under another date, and under "The two trees": lost times, a linked dated folder, and one holding tree for two copies of the originals.

## Other rules that a user would notice
- `send` records nothing if a preview is empty, is a link, has no original or isn't a picture, and never replaces a record. A file gets the first of those refusals that applies, and a record that exists is reported instead of files that only aren't pictures. An original that has no preview is no part of the batch.
- Among the originals, a sidecar is a note or clutter (see the next line), or ends in `.aae`, `.acr`, `.arp`, `.dop`, `.on1` or `.pp3`. It goes with the picture that it's named after, as `IMG_1.pp3` or `IMG_1.CR2.pp3`, and is never an original by itself. One that's named after a crop, as `IMG_1@square.xmp`, goes with the crop's original. As in a preview's name, the label is what follows the last `@`. A sidecar that's recorded for one original never goes with another.
- A crop's name that isn't an original has no crops of its own. So `4@a@b.jpg` has no original beside `4.CR2`, with or without a `4@a.xml`.
- A record keeps its pairing. An original that it lists still takes its sidecars, even if `send` would now take its name for a crop's.
- Notes and desktop clutter aren't previews or unknown files: `*.txt`, `*.xmp`, `*.json`, `._*`, `.DS_Store`, `Thumbs.db`, `desktop.ini` and `.directory`. One that has a preview's contents still keeps its original.
- A preview arrives only whole and at its own path. `arrive` can be run again, and never takes an arrival back. Until something has arrived, `review` and `apply` refuse to run.
- A preview is traced by its contents, leaving out the metadata in a JPEG's header. So one that's renamed over another keeps its own original, and not the other's.
- A preview in a hidden folder or a trash folder inside the returned folder survives like any other.
- If two previews are identical, either one keeps both originals. An unknown file keeps every original that has a preview of its name, in any shoot and whatever its case or extension, however its accents are encoded, and whatever follows the first `@`. A preview that's kept only in one of these ways doesn't show that a shoot or a tail came back.
- Tools differ on whether `pier/` comes before `pier-2/`, and a folder's files before its subfolders. The batch's tail waits if it's abrupt in any of the five orders in src/orders.stet, which include rsync's, with names sorted in either way.
- In a file manager's order, A to Z compare as lower case, a run of digits compares with another by its value, and all else goes by bytes. Names that tie go byte by byte, and so do folders: all that's in `Pier/` comes before what's in `pier/`.
- A preview that's found only outside its shoot's folder never ends or lengthens a missing tail, of the shoot or of the batch. One that was renamed inside the folder never lengthens a tail, and ends one only if none of the shoot's previews has kept its name.
- No link inside a tree is followed. One in the returned folder is an unknown file, and one among the originals belongs to no picture.
- If part of a folder of previews can't be read, or it changes while it's read, the command stops.
- The `confirm` line that offers `--partial` comes once, after the others, and only if that option would reject something. A shoot or a tail in which no original waits holds nothing back, unless that's because they're spared.
- A confirmation lasts for one run, as does `--partial`. Confirming a missing shoot settles its tail too. A shoot at the top of the folder is named `.`.
- A rejected original is stuck, and stays whole, if a file of it that isn't a sidecar has vanished or has another size or time than when the batch went out, or if any would replace a different file in the holding tree. Its record then stays as it was. The others still move.
- An original moves with the sidecars that are beside it now, and they're its recorded files from then on. A recorded one that's in neither tree, or was replaced by a link or a folder, stays in the record, marked as gone. One that's only behind a link in the holding tree counts as being in neither.
- An added file that isn't a sidecar stays behind, and so do emptied folders. So does a sidecar that appears once all of its original has moved, even under the name of one that moved or was gone.
- `apply` writes the record only if the sidecars of an original that's about to move have changed. If it can't, it stops, and nothing moves. If the move then fails, those sidecars stay recorded.
- Sidecars move before their picture, in both directions.
- A recorded sidecar is recognized whatever its size and time under any date that has a file of its original that isn't a sidecar, so `apply` counts it as moved, or says to put it back. Under another date it's known like any file.
- `restore` only calls a sidecar missing if its place is empty, and something else goes back. A crop's sidecar isn't recorded until its picture is about to move, so it isn't missed if it was deleted before. An original whose picture is in neither tree is stuck, so one that's split over two holding trees is restored from its picture's first.
- A file with the same bytes that's already in an original's place in the holding tree gets the recorded time, so that `restore` knows it.
- The holding folder is named for the local date of the run. It may be on another disk, but neither it nor the originals may be inside the folder of previews.
- An original that has left its place is known in the holding tree by its path, its size and its time, to within two seconds. If just the time differs, as when the tree was copied without times, a rejected original is stuck. That goes for a sidecar too, unless it's under its picture's date, and even if a different one has taken its place.
- If a preview turns up after its original has moved, `apply` says what to put back, or to check if just the time differs, and doesn't move it. It says the same of any spared original that's still held, and then the reason is `since it is spared`.
- A spared original is reported as `spared` only in place of `rejected` or `waiting`. While anything waits, its missing shoot or tail is still asked about, but it brings no `confirm` line about unknown files or `--partial`.
- `restore --returned` also chooses a kept original whose held file's place is taken, so that it finishes an interrupted move or says what's in the way.
- A file that has the held file's bytes in its old place gets the recorded time, or a rewritten sidecar's own, and counts as restored. A link or a folder there is in the way, and so is a file where one of its folders should be.
- A file that's in its place, even changed, has nothing to put back unless it's recognized in the holding tree.
- If one file is recognized under two dates, `restore` takes the newer and leaves the older. Another run removes that if it has the same bytes, and otherwise calls the original stuck.
- `restore` and `release` don't need any preview to have arrived.
