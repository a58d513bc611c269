import ./listings { listing, previews_at }

const original_names: List<Text> = ["1", "1-2", "st.ives", "Dawn@Pier"]

type Extension = xmp | txt | json | pp3 | arp | dop | on1 | acr | aae

// What comes before a sidecar's extension.
type Base = original | raw_file | camera_jpeg | crop

data Sidecar { of: Position, base: Base, extension: Extension, is_upper: Bool }
type Position = Int where 0 <= it < 4

fn Sidecar.name(self) -> Text {
  name = original_names[@of]
  extension = if @is_upper { @extension.name.upper_ascii() } else { Text(@extension.name) }
  match @base {
    :original => "{name}.{extension}"
    :raw_file => "{name}.CR2.{extension}"
    :camera_jpeg => "{name}.JPG.{extension}"
    :crop => "{name}@square.{extension}"
  }
}

fn main_files(original: Str) -> List<Text> { ["{original}.CR2", "{original}.JPG"] }

fn preview_files(original: Str) -> List<Text> { ["{original}.jpg", "{original}@square.jpg"] }

test "sidecars go with the picture that they're named after, and never claim a preview" (
  sidecars: List<Sidecar>,
) {
  files = original_names.flat_map(main_files) + sidecars.map(sidecar => sidecar.name())
  previews = previews_at(original_names.flat_map(preview_files))
  (shoot, unusable) = pair(names.top, previews, listing(files))

  expect unusable.is_empty() and shoot.originals.map(original => original.name) == original_names
  for at, original in shoot.originals {
    own = sidecars.filter(sidecar => sidecar.of == at and sidecar.base is not :crop)
    expect original.previews.map(preview => preview.path) == preview_files(original.name)
    expect Set.of(original.files.map(file => file.path))
      == Set.of(main_files(original.name) + own.map(sidecar => sidecar.name()))
  }
}

test "a sidecar alone isn't an original" (sidecar: Sidecar) {
  path = "{names.stem(sidecar.name())}.jpg"
  (_, unusable) = pair(names.top, previews_at([path]), listing([sidecar.name()]))
  expect unusable == [Unusable { path, flaw: :no_original }]
}
