import ./listings { listing, previews_at }

fn split(files: Str) -> List<Text> { files.words().map(name => Text(name)) }

// The original's sidecars, if every original among `sent` went out, and the folder holds `now`.
fn sidecars_of(original: Str, sent: Str, now: Str) -> Text {
  main_files = split(sent).filter(path => not names.is_sidecar(path))
  previews = previews_at(main_files.map(path => "{names.stem(path)}.jpg"))
  (shoot, _) = pairing.pair(names.top, previews, listing(split(sent)))
  found = by_original(names.top, shoot.originals, listing(split(now)))
  files = found.get(original) else return ""
  files.map(file => file.path).join(" ")
}

test "each kind of sidecar goes with the picture, the file or the crop that it's named after" {
  original = each("4", "st.ives", "Dawn@Pier")
  base = each("", ".CR2", "@square", "@square.jpg", "@1.5")
  sidecar =
    "{original}{base}.{each("xmp", "XMP", "txt", "json", "pp3", "arp", "dop", "on1", "acr", "aae")}"
  now = "{each("{original}.CR2", "")} {sidecar}"
  expect sidecars_of(original, "{original}.CR2 st.CR2 Dawn.CR2", now) == sidecar
}

// These aren't sidecars, or aren't named after it.
expect sidecars_of("4", "4.CR2", "4.CR2 4.tif 4@b.jpg 4.xmp.bak 40.xmp 4-2.xmp 4.5.xmp 40@b.xmp")
  == ""

test "a picture that's named like a crop keeps its own, whether it has moved or never went out" {
  (sent, present) = each(("4@2x.CR2", "4@2x.CR2"), ("4@2x.CR2", ""), ("", "4@2x.CR2"))
  now = "4.CR2 {present} 4@2x.xmp 4@2x.CR2.pp3 4@2x@square.xmp 4@square.xmp"
  expect sidecars_of("4", "4.CR2 {sent}", now) == "4@square.xmp"
}

// A new file doesn't take a recorded sidecar from its original.
expect sidecars_of("4.5", "4.CR2 4.5.CR2 4.5.xmp", "4.CR2 4.5 4.5.CR2 4.5.xmp") == "4.5.xmp"

// Where 4 has no picture, any file but a sidecar makes an original of 4@b.
expect sidecars_of("4@b", "4.mov 4@b.mov", "4.mov 4@b.mov 4@b.xmp") == "4@b.xmp"
expect sidecars_of("4", "4.mov", "4.mov 4@b.mov 4@b.xmp 4@c.xmp") == "4@c.xmp"

// A record keeps its pairing, although 4@b wouldn't be an original if it were sent now.
expect sidecars_of("4@b", "4@b.xml", "4.CR2 4@b.xml 4@b.xmp") == "4@b.xmp"

// Files that are neither pictures nor sidecars, and are named after an original, its file or its
// crop.
table Owner | stem: Str {
  plain     | "4"
  dotted    | "st.ives"
  labeled   | "Dawn@Pier"
  like_crop | "4@2x"
}

table Infix | text: Str {
  bare      | ""
  raw_file  | ".CR2"
  crop      | "@square"
  crop_file | "@square.jpg"
}

table Ending | text: Str {
  exiftool   | ".xmp_original"
  tilde      | ".pp3~"
  caption    | ".xml"
  video      | ".MOV"
  near_miss  | ".jpgs"
}

data Stray { owner: Owner, infix: Infix, ending: Ending, is_there_at_send: Bool }

fn Stray.name(self) -> Text { "{@owner.stem}{@infix.text}{@ending.text}" }

fn Owner.previews(self) -> List<Text> { ["{@stem}.jpg", "{@stem}@square.jpg"] }

fn Owner.sidecars(self) -> List<Text> { Infix.all.map(infix => "{@stem}{infix.text}.xmp") }

test "whatever stray files are beside it, a picture has just its own previews and sidecars" (
  strays: List<Stray>,
) {
  own = Owner.all.flat_map(owner => owner.sidecars() + ["{owner.stem}.CR2"])
  at_send = own + strays.filter(stray => stray.is_there_at_send).map(stray => stray.name())
  now = own + strays.map(stray => stray.name())
  previews = previews_at(Owner.all.flat_map(owner => owner.previews()))
  (shoot, _) = pairing.pair(names.top, previews, listing(at_send))
  found = by_original(names.top, shoot.originals, listing(now))

  expect shoot.originals.map(original => original.previews.map(preview => preview.path))
    == Owner.all.map(owner => owner.previews())
  for owner in Owner.all {
    expect (found.get(owner.stem) else []).map(file => file.path) == owner.sidecars()
  }
}
