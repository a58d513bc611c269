import system { FileTime }
import ./survey { Found }

fn listing(files: Str) -> List<io.Entry> {
  stat = io.Stat { kind: :file, size: 9, modified: FileTime.from_seconds(0), device: 1, inode: 1 }
  files.words().map(name => io.Entry { name, stat })
}

// The picture's sidecars, if every picture among `sent` went out, and the folder holds `now`.
fn sidecars_of(picture: Str, sent: Str, now: Str) -> Text {
  pictures = sent.words().filter(path => not names.is_sidecar(path))
  previews = pictures.map(path => Found { path, size: 9, fingerprint: path })
  (shoot, _) = pairing.pair(names.top, previews, listing(sent))
  found = by_picture(names.top, shoot.originals, listing(now))
  files = found.get(picture) else return ""
  files.map(file => file.path).join(" ")
}

test "each kind of sidecar goes with the picture, the file or the crop that it's named after" {
  picture = each("4", "st.ives", "Dawn@Pier")
  base = each("", ".CR2", "@square", "@square.jpg", "@1.5")
  sidecar =
    "{picture}{base}.{each("xmp", "XMP", "txt", "json", "pp3", "arp", "dop", "on1", "acr", "aae")}"
  now = "{each("{picture}.CR2", "")} {sidecar}"
  expect sidecars_of(picture, "{picture}.CR2 st.CR2 Dawn.CR2", now) == sidecar
}

// These aren't sidecars, or aren't named after it.
expect sidecars_of("4", "4.CR2", "4.CR2 4.tif 4@b.jpg 4.xmp.bak 40.xmp 4-2.xmp 4.5.xmp 40@b.xmp")
  == ""

test "a picture that's named like a crop keeps its own, whether it has moved or never went out" {
  (sent, present) = each(("4@2x.CR2", "4@2x.CR2"), ("4@2x.CR2", ""), ("", "4@2x.CR2"))
  now = "4.CR2 {present} 4@2x.xmp 4@2x.CR2.pp3 4@2x@square.xmp 4@square.xmp"
  expect sidecars_of("4", "4.CR2 {sent}", now) == "4@square.xmp"
}

// A new file doesn't take a recorded sidecar from its original.
expect sidecars_of("4.5", "4.CR2 4.5.CR2 4.5.xmp", "4.CR2 4.5 4.5.CR2 4.5.xmp") == "4.5.xmp"
