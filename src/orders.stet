// Tools that copy a tree by name differ on how two names compare. Those that agree on that still
// differ on whether pier/ comes before pier-2/, and on whether a folder's files come before its
// subfolders.
import system
import ./names

const digits = ascii_set("0123456789")

// A file manager ignores the case of A to Z, and puts 9 before 10.
pub type Sorting = by_bytes | file_manager

// An order is that of the paths once their slashes are replaced. A file's own folder may end in
// another way than the parents above it. No name has a NUL, which sorts before everything else.
pub table Order | after_parent: Str | after_folder: Str | before_file: Str {
  rsync         | "/"               | "/"               | "\0"
  whole_paths   | "/"               | "/"               | ""
  whole_folders | "/"               | "\0"              | ""
  depth_first   | "\0"              | "\0"              | ""
  files_first   | "\0"              | "\0"              | "\0"
}

// A file with a smaller key is copied sooner.
pub fn Order.key(self, path: Str, sorting: Sorting) -> List<u8> {
  rooted = "./{path}"
  var key = List<u8>(), folder = names.folder_of(rooted)
  key.reserve(3 * rooted.size)
  while folder.cut('/') is (parent, some(below)) {
    sorting.add_name(edit key, parent, @after_parent)
    folder = below
  }

  sorting.add_name(edit key, folder, @after_folder)
  key.extend(@before_file)
  sorting.add_name(edit key, names.file_name(path), "\0")
  key
}

// The same, among the files of one folder, where every Order agrees.
pub fn Sorting.key(self, path: Str) -> List<u8> {
  var key = List<u8>()
  @add_name(edit key, path, "\0")
  key
}

// A tie is settled right after its name, so that what's in Pier/ isn't mixed with what's in pier/.
fn Sorting.add_name(self, edit key: List<u8>, name: Str, ending: Str) {
  bytes = system.raw_name_bytes(name)  // These differ from the text's if the name isn't UTF-8.
  match self {
    :by_bytes => key.extend(bytes)
    :file_manager => {
      add_folded(edit key, bytes)
      key.extend(ending)
      key.extend(bytes)
    }
  }

  key.extend(ending)
}

// A number loses its leading zeros, and follows a 1 for each digit that's left and then a 0. So a
// longer number sorts later, and any number sorts as a digit does against other bytes.
fn add_folded(edit key: List<u8>, name: [u8]) {
  var at = 0
  while at < name.size {
    end = name.skip(at, digits)
    if end == at {
      key.push(name[at].lower_ascii())
      at += 1
    } else {
      number = name[at..end].trim_start_chars("0")
      key.grow_by(number.size, '1')
      key.push('0')
      key.extend(number)
      at = end
    }
  }
}
