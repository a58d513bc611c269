import file_details
import system { FakeDisk }

with Fs, Disk, FileInfo, FileControl = FakeDisk.new()

test "a preview that turns up during the scan stops it" {
  Fs.files["laptop/1.jpg"] = copy "preview".bytes
  expect scan("laptop").map(file => file.path) == ["1.jpg"]

  Fs.list_with_stat.answer_next(:ok([]))  // The first listing comes too early to see it.
  expect scan("laptop") fails io.Error { reason: :changed, .. }
}

test "every file is found, however it's hidden, and no link is followed" {
  paths = [".Trash/files/1.jpg", ".git/2.jpg", "._3.jpg", "a/b/c/d/e/f/g/h/4", "notes.txt"]
  for path in paths { Fs.files["laptop/{path}"] = copy "preview".bytes }
  Fs.files["desktop/5.jpg"] = copy "preview".bytes
  file_details.make_symlink("../desktop", "laptop/folder-link")
  file_details.make_symlink("notes.txt", "laptop/file-link")

  found = scan("laptop")
  unread = found.filter(file => file.fingerprint is none).map(file => file.path)
  expect unread.sorted() == ["file-link", "folder-link"]
  expect found.size == paths.size + 2
  for path in paths {
    expect found.has(Found { path, size: 7, fingerprint: fingerprint.of(io.open("desktop/5.jpg")) })
  }
}
