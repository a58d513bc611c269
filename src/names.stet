// What a file's name says about it. A path here is relative to the top of a tree, such as
// "harbour/IMG_1.jpg".
//
// A picture is a file with one of the extensions below. An original is made of main files, which
// needn't be pictures, and of sidecars.
import unicode
import ./rules

// The name of the shoot whose files are at the top of a tree.
pub const top = "."

const picture_extensions: Set<Text> = Set.of([
  "jpg", "jpeg", "png", "gif", "bmp", "webp", "avif", "heic", "heif", "jxl", "tif", "tiff", "psd",
  "psb", "dng", "crw", "cr2", "cr3", "nef", "nrw", "arw", "raf", "orf", "rw2", "pef", "srw", "x3f",
  "iiq", "3fr", "fff",
])

pub fn folder_of(path: Str) -> Str {
  claim if path.has('/') {
    path.starts_with(result)
      and path.get(result.size) == some('/')
      and not path.bytes[result.size + 1..].has('/')
  } else {
    result == top
  }

  (folder, name) = path.cut_last('/')
  if name is none { top } else { folder }
}

// An io.Folder calls its own top "".
pub fn folder_to_list(folder: Str) -> Str {
  if folder == top { "" } else { folder }
}

pub fn file_name(path: Str) -> Str { path.cut_last('/').1 else path }

pub fn join(folder: Str, name: Str) -> Text {
  if folder == top { name } else { "{folder}/{name}" }
}

// The file's name without its extension.
pub fn stem(path: Str) -> Str { file_name(path).cut_last('.').0 }

// A crop is named after its original, with a label: IMG_1@square.
pub fn without_crop_label(name: Str) -> Str { name.cut_last('@').0 }

// What's left of a file's name after it's been cropped, converted or respelled. Any @ may begin a
// crop's label, since the name alone doesn't say whether the original's has one too.
pub fn folded_name(path: Str) -> Text {
  claim result == rules.folded_name(path)

  unicode.fold_simple(unicode.nfd(stem(path).cut('@').0))
}

// Whether the path is this file or folder, or lies below it.
pub fn is_within(path: Str, place: Str) -> Bool {
  claim result == rules.is_within(path, place)

  if place == top { return true }

  rest = path.strip_prefix(place) else return false
  rest.is_empty() or rest.starts_with("/")
}

// Whether this is a note, or a file that a desktop leaves behind, and so isn't a picture. Other
// hidden files don't count, since a copy that's under way keeps a picture in one.
pub fn is_clutter(path: Str) -> Bool {
  name = file_name(path).lower_ascii()
  name.starts_with("._")
    or name is ".ds_store" | "thumbs.db" | "desktop.ini" | ".directory"
    or name.cut_last('.').1 is some("txt" | "xmp" | "json")
}

pub fn is_picture(path: Str) -> Bool {
  extension = file_name(path).cut_last('.').1 else return false
  picture_extensions.has(extension.lower_ascii()) and not is_sidecar(path)
}

// Whether a file among the originals only says something about an original, as clutter and a raw
// converter's settings do.
pub fn is_sidecar(path: Str) -> Bool {
  extension = file_name(path).cut_last('.').1 else ""
  is_clutter(path) or extension.lower_ascii() is "aae" | "acr" | "arp" | "dop" | "on1" | "pp3"
}

expect folder_of("2027/harbour/a.jpg") == "2027/harbour" and folder_of("a.jpg") == top
expect join(top, "a.jpg") == "a.jpg" and join("harbour", "a.jpg") == "harbour/a.jpg"
expect is_within("a/b", "a") and is_within("a", top) and not is_within("ab/c", "a")
expect stem("v1.2/st.ives.jpg") == "st.ives" and stem("v1.2/plain") == "plain"
expect without_crop_label("a@square") == "a" and without_crop_label("a-2") == "a-2"

expect folded_name("best/ÉTÉ.2@Square.PNG") == "e\u{301}te\u{301}.2" and folded_name("ete") == "ete"

expect ["x/.DS_Store", "._a.jpg", "Thumbs.db", "a.XMP", "brief.txt"].all(path => is_clutter(path))
expect not ["a.jpg", ".a.jpg.icloud", "keepers.zip", "txt"].any(path => is_clutter(path))
expect ["a.jpg", "x/a@b.TIF", "a.xmp.3fr", ".a.Heic"].all(path => is_picture(path))

expect not ["._a.jpg", "jpg", "a.jpg/b", "a.jpg~", "a.tif.xmp", "a.mov"].any(
  path => is_picture(path)
)
