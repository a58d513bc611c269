// Tools that copy a tree by name agree on the order of one folder's files. They differ on whether
// pier/ comes before pier-2/, and on whether a folder's files come before its subfolders.
import ./names

// An order is that of the paths once their slashes are replaced. No name has a NUL, which sorts
// before everything else.
pub table Order | between_folders: Str | before_name: Str {
  rsync         | "/"                  | "/\0"
  whole_paths   | "/"                  | "/"
  whole_folders | "/"                  | "\0"
  depth_first   | "\0"                 | "\0"
  files_first   | "\0"                 | "\0\0"
}

// A file with a smaller key is copied sooner.
pub fn Order.key(self, path: Str) -> Text {
  rooted = "./{path}"
  names.folder_of(rooted).replace("/", @between_folders) + @before_name + names.file_name(path)
}
