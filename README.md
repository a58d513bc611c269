# cull

An editor rejects pictures by deleting their previews. `cull` works out which originals she really
rejected, and moves them to a dated holding tree. Previews that were renamed, moved, never delivered
or lost in a failed copy don't count as rejections.

Build it with `stet release -o out/cull`.

## Using it

The folder of previews mirrors the tree of originals. `quay/IMG_1.jpg` and the crop
`quay/IMG_1@square.jpg` both show `quay/IMG_1.CR2`, whose sidecars go wherever it goes. Each folder
is a shoot. A batch's record is one JSON file, which every command needs.

    # When the batch goes out
    cull send batch.json --previews outgoing --originals photos

    # On the editor's copy, before she deletes anything
    cull arrive batch.json --received laptop

    # When it comes back: look first, and then move
    cull review batch.json --returned returned
    cull apply batch.json --returned returned --originals photos --holding holding

`apply` prints the same report as `review`, and then moves what's rejected, so `photos/quay/IMG_2.CR2`
becomes `holding/2027-01-08/quay/IMG_2.CR2`. It's safe to run again, even after a crash.

    waiting      pier/IMG_1
    traced       quay/IMG_1.jpg is now picks/cover.jpg
    rejected     quay/IMG_2
    undelivered  quay/IMG_3
    confirm      all of pier is missing. If she deleted it, add --confirm-shoot=pier
    1 kept, 1 undelivered, 1 waiting, 1 rejected
    1 moved to 2027-01-08, 0 moved earlier, 0 stuck

An original is *waiting* when its previews may have been lost and not deleted. Copy the folder
again, or ask the editor and add an option to `review` or `apply`. Each can be repeated.

| What's wrong | What waits | To go ahead |
|-|-|-|
| None of a shoot's previews is directly in its own folder | That shoot | `--confirm-shoot SHOOT` |
| The last three or more previews of a shoot, or of the batch, are missing | That tail | `--confirm-tail SHOOT` |
| A file matches no preview, and could be one that was edited, cut short or zipped | Every rejection | `--confirm-file PATH`, for a file, a folder or `.` |

A preview that's found only outside its shoot's folder keeps its original, but shows nothing about how
far the copy got. So a shoot whose folder was renamed needs `--confirm-shoot` too, under its old name.
It looks just like a folder of favorites from a shoot that the copy never reached.

If an unknown file does show one of the pictures, give it that preview's name, and the original stays.
To undo a rejection, put the preview back in the returned folder and move the original back.

The exit code is 0 when all is done, 1 when something needs a person, and 2 after an error.

A failed copy that leaves neither a missing tail nor a damaged file looks just like the editor's
deletions. So copy the folder back with a tool that goes in order of name, such as rsync. Even then,
a favorite that's lost with its folder looks deleted, if its own shoot came back. So when a copy may
have failed, repeat it before you run `apply`.

## How far it's checked

**Proved,** given the record and the fingerprints that were read from the folder:
- `apply` only moves an original if no file in the returned folder has the fingerprint of any of its
  previews, all of them are recorded as having arrived, and either a file directly in its shoot's
  folder has the fingerprint of one of that shoot's previews, or the shoot was confirmed.
- `arrive` marks a preview as arrived only if a file had its path and its fingerprint.
- `review` changes no file. Originals are moved by calls that don't replace a file.

**Checked on every call:** after a copy to another disk, or an interrupted move, the file is
compared byte for byte before it's removed from its old place. Nothing else is ever removed.

**Only tested:** reading folders and taking fingerprints, tying previews to originals, missing tails,
unknown files, that every real rejection does move, and the report. So are the moves themselves, under
simulated kills, power cuts, failing disks and two runs at once.

A batch of 100,000 previews (3 GB, cached) took under 2 seconds and 200 MB to record or review. Moving
50,000 originals on one disk took 40 seconds, since each move is synced.
