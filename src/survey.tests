import system { FakeDisk }

with Fs, Disk, FileInfo, FileControl = FakeDisk.new()

test "a preview that turns up during the scan stops it" {
  Fs.files["laptop/1.jpg"] = copy "preview".bytes
  expect scan("laptop").map(file => file.path) == ["1.jpg"]

  Fs.list_with_stat.answer_next(:ok([]))  // The first listing comes too early to see it.
  expect scan("laptop") fails io.Error { reason: :changed, .. }
}
