import system { FileTime }

const pictures: List<Text> = ["1", "1-2", "st.ives", "Dawn@Pier"]

type Extension = xmp | txt | json | pp3 | arp | dop | on1 | acr | aae

// What comes before a sidecar's extension.
type Base = picture | raw_file | camera_jpeg | crop

data Sidecar { of: Position, base: Base, extension: Extension, is_upper: Bool }
type Position = Int where 0 <= it < 4

fn Sidecar.name(self) -> Text {
  picture = pictures[@of]
  extension = if @is_upper { @extension.name.upper_ascii() } else { Text(@extension.name) }
  match @base {
    :picture => "{picture}.{extension}"
    :raw_file => "{picture}.CR2.{extension}"
    :camera_jpeg => "{picture}.JPG.{extension}"
    :crop => "{picture}@square.{extension}"
  }
}

fn entry(name: Str) -> io.Entry {
  modified = FileTime.from_seconds(0)
  io.Entry { name, stat: io.Stat { kind: :file, size: 9, modified, device: 1, inode: 1 } }
}

fn picture_files(picture: Str) -> List<Text> { ["{picture}.CR2", "{picture}.JPG"] }

fn preview_files(picture: Str) -> List<Text> { ["{picture}.jpg", "{picture}@square.jpg"] }

test "sidecars go with the picture that they're named after, and never claim a preview" (
  sidecars: List<Sidecar>,
) {
  files = pictures.flat_map(picture_files) + sidecars.map(sidecar => sidecar.name())
  previews =
    pictures.flat_map(preview_files).map(path => Found { path, size: 9, fingerprint: path })
  (shoot, unusable) = pair(names.top, previews, Set.of(files).map(name => entry(name)))

  expect unusable.is_empty() and shoot.originals.map(original => original.name) == pictures
  for at, original in shoot.originals {
    own = sidecars.filter(sidecar => sidecar.of == at and sidecar.base is not :crop)
    expect original.previews.map(preview => preview.path) == preview_files(original.name)
    expect Set.of(original.files.map(file => file.path))
      == Set.of(picture_files(original.name) + own.map(sidecar => sidecar.name()))
  }
}

test "a sidecar alone isn't an original" (sidecar: Sidecar) {
  path = "{names.stem(sidecar.name())}.jpg"
  (_, unusable) =
    pair(names.top, [Found { path, size: 9, fingerprint: path }], [entry(sidecar.name())])
  expect unusable == [Unusable { path, flaw: :no_original }]
}
