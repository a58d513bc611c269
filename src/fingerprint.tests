import system { FakeDisk }

with Fs, Disk, FileInfo, FileControl = FakeDisk.new()

fn of_bytes(contents: [u8]) -> Fingerprint {
  Fs.files["picture"] = copy contents
  of(io.open("picture"))
}

fn segment(marker: u8, body: [u8]) -> List<u8> {
  concat([[0xff, marker], u16(body.size + 2).be_bytes(), body])
}

fn jpeg(exif: [u8], tables: [u8], pixels: [u8]) -> List<u8> {
  concat([start_of_image, segment(0xe1, exif), segment(0xdb, tables), segment(0xda, ""), pixels])
}

test "any other file has its plain SHA-256" {
  expect of_bytes("abc") == "ba7816bf8f01cfea414140de5dae2223b00361a396177a9cb410ff61f20015ad"
}

test "a JPEG's metadata doesn't count, and the rest does" (exif: List<u8>, pixels: List<u8>) {
  plain = of_bytes(jpeg("", "tables", pixels))
  expect of_bytes(jpeg(exif, "tables", pixels)) == plain
  expect of_bytes(jpeg(exif, "others", pixels)) != plain
  expect of_bytes(jpeg(exif, "tables", pixels + [0])) != plain
}

test "a JPEG that's cut short anywhere has another fingerprint" {
  whole = jpeg("five stars", "tables", "pixels")
  expect of_bytes(whole[..each(0..whole.size)]) != of_bytes(whole)
}

test "a damaged header doesn't stop the scan" (marker: u8, rest: List<u8>) {
  expect of_bytes(concat([start_of_image, [0xff, marker], rest])).size == 64
}
