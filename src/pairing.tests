import ./listings { listing, previews_at }

const pictures: List<Text> = ["1", "1-2", "st.ives", "Dawn@Pier"]

type Extension = xmp | txt | json | pp3 | arp | dop | on1 | acr | aae

// What comes before a sidecar's extension.
type Base = picture | raw_file | camera_jpeg | crop

data Sidecar { of: Position, base: Base, extension: Extension, is_upper: Bool }
type Position = Int where 0 <= it < 4

fn Sidecar.name(self) -> Text {
  picture = pictures[@of]
  extension = if @is_upper { @extension.name.upper_ascii() } else { Text(@extension.name) }
  match @base {
    :picture => "{picture}.{extension}"
    :raw_file => "{picture}.CR2.{extension}"
    :camera_jpeg => "{picture}.JPG.{extension}"
    :crop => "{picture}@square.{extension}"
  }
}

fn picture_files(picture: Str) -> List<Text> { ["{picture}.CR2", "{picture}.JPG"] }

fn preview_files(picture: Str) -> List<Text> { ["{picture}.jpg", "{picture}@square.jpg"] }

test "sidecars go with the picture that they're named after, and never claim a preview" (
  sidecars: List<Sidecar>,
) {
  files = pictures.flat_map(picture_files) + sidecars.map(sidecar => sidecar.name())
  previews = previews_at(pictures.flat_map(preview_files))
  (shoot, unusable) = pair(names.top, previews, listing(files))

  expect unusable.is_empty() and shoot.originals.map(original => original.name) == pictures
  for at, original in shoot.originals {
    own = sidecars.filter(sidecar => sidecar.of == at and sidecar.base is not :crop)
    expect original.previews.map(preview => preview.path) == preview_files(original.name)
    expect Set.of(original.files.map(file => file.path))
      == Set.of(picture_files(original.name) + own.map(sidecar => sidecar.name()))
  }
}

test "a sidecar alone isn't an original" (sidecar: Sidecar) {
  path = "{names.stem(sidecar.name())}.jpg"
  (_, unusable) = pair(names.top, previews_at([path]), listing([sidecar.name()]))
  expect unusable == [Unusable { path, flaw: :no_original }]
}
