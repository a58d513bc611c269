import system { FakeDisk }
import ./jpegs { Tag, header_offsets, inserted, samples, segment }

with Fs, Disk, FileInfo, FileControl = FakeDisk.new()

fn of_bytes(contents: [u8]) -> Fingerprint {
  Fs.files["picture"] = copy contents
  of(io.open("picture"))
}

fn jpeg(exif: [u8], tables: [u8], pixels: [u8]) -> List<u8> {
  concat([start_of_image, segment(0xe1, exif), segment(0xdb, tables), segment(0xda, ""), pixels])
}

test "any other file has its plain SHA-256" {
  expect of_bytes("abc") == "ba7816bf8f01cfea414140de5dae2223b00361a396177a9cb410ff61f20015ad"
}

test "a JPEG's metadata doesn't count, and the rest does" (exif: List<u8>, pixels: List<u8>) {
  plain = of_bytes(jpeg("", "tables", pixels))
  expect of_bytes(jpeg(exif, "tables", pixels)) == plain
  expect of_bytes(jpeg(exif, "others", pixels)) != plain
  expect of_bytes(jpeg(exif, "tables", pixels + [0])) != plain
}

test "a JPEG that's cut short anywhere has another fingerprint" {
  whole = jpeg("five stars", "tables", "pixels")
  expect of_bytes(whole[..each(0..whole.size)]) != of_bytes(whole)
}

test "a damaged header doesn't stop the scan" (marker: u8, rest: List<u8>) {
  expect of_bytes(concat([start_of_image, [0xff, marker], rest])).size == 64
}

// Saved records hold these, so a change to one would lose track of batches that are still out.
test "a real JPEG's fingerprint is the SHA-256 of all but its metadata" {
  for sample in samples() {
    expect of_bytes(sample.bytes) == sample.fingerprint
    expect of_bytes(sample.bytes[..2] + sample.bytes[sample.metadata_end..]) == sample.fingerprint
  }
}

test "a real JPEG keeps its fingerprint wherever in its header it's tagged" {
  for sample in samples() {
    for at in header_offsets(sample.bytes) {
      for tags in Tag.all.map(tag => tag.bytes()) + [Tag.all.flat_map(tag => tag.bytes())] {
        expect of_bytes(inserted(sample.bytes, at, tags)) == sample.fingerprint
      }
    }
  }
}

test "a real JPEG that's cut short or damaged at any byte of its picture has another fingerprint" {
  set_time_limit(120s)
  sample = samples()[each(0..5)]
  for at in 0..sample.bytes.size {
    expect of_bytes(sample.bytes[..at]) != sample.fingerprint

    var damaged = copy sample.bytes
    damaged[at] ^= 0x20
    is_in_metadata = 6 <= at < sample.metadata_end
    expect (of_bytes(damaged) == sample.fingerprint) == is_in_metadata
  }
}
