// Real JPEGs, and the ways that a photo browser rewrites one.

// Each file has one segment of metadata, right after its first two bytes. Its fingerprint was taken
// with sha256sum, of the file without that segment.
pub data Sample { bytes: List<u8>, metadata_end: Size, fingerprint: Text }

const adobe_file: [u8] = embed "../test/samples/adobe.jpg"
const baseline_file: [u8] = embed "../test/samples/baseline.jpg"
const gray_file: [u8] = embed "../test/samples/gray.jpg"
const progressive_file: [u8] = embed "../test/samples/progressive.jpg"
const restarts_file: [u8] = embed "../test/samples/restarts.jpg"

pub fn samples() -> List<Sample> {
  [
    Sample {
      bytes: baseline_file,
      metadata_end: 20,
      fingerprint: "742d97bdf9ea2dbded5a5a8e03e66b80c79c692b8923cee9a5757b12629d11a5",
    },
    Sample {
      bytes: progressive_file,
      metadata_end: 20,
      fingerprint: "50fea7f7f762952d2a16a6d0f11b20f6fefddb7b4e10eaf3d10833875dde827e",
    },
    Sample {
      bytes: restarts_file,
      metadata_end: 20,
      fingerprint: "5697481bd4f03337dce6076858364d0ef5c72c3d88a61b26923e786fd0e36f66",
    },
    Sample {
      bytes: adobe_file,
      metadata_end: 18,
      fingerprint: "6a22f7d236b74185b95b1c4b270ce303350784bc296bab48a5f64f79f15c1e4d",
    },
    Sample {
      bytes: gray_file,
      metadata_end: 20,
      fingerprint: "ef01312d288f257f2ded784c03f48d2ccbcb6417db2dd5eb04cc1032ddc17eb1",
    },
  ]
}

pub fn segment(marker: u8, body: [u8]) -> List<u8> {
  concat([[0xff, marker], u16(body.size + 2).be_bytes(), body])
}

pub type Tag = rotation | thumbnail | stars | keywords | color_profile | comment

pub fn Tag.bytes(self) -> List<u8> {
  exif = concat(["Exif", [0, 0], "MM", [0, 42, 0, 0, 0, 8]])
  match self {
    :rotation =>
      segment(0xe1, concat([exif, [0, 1, 1, 0x12, 0, 3, 0, 0, 0, 1, 0, 6, 0, 0, 0, 0, 0, 0]]))
    // A thumbnail is a whole JPEG, with markers of its own.
    :thumbnail => segment(0xe1, concat([exif, [0, 0, 0, 0, 0, 0], gray_file]))
    :stars =>
      segment(0xe1, concat(["http://ns.adobe.com/xap/1.0/", [0], "<xmp:Rating>5</xmp:Rating>"]))
    :keywords => segment(0xed, concat([
      "Photoshop 3.0",
      [0],
      "8BIM",
      [4, 4, 0, 0, 0, 0, 0, 9, 0x1c, 2, 25, 0, 4],
      "quay",
    ]))
    // This is as long as a segment can be.
    :color_profile =>
      segment(0xe2, concat(["ICC_PROFILE", [0, 1, 1], List.filled(65519, u8(0xff))]))
    :comment => segment(0xfe, "keep")
  }
}

pub fn inserted(file: [u8], at: Size, addition: [u8]) -> List<u8> {
  concat([file[..at], addition, file[at..]])
}

// The offset of each segment up to the one that begins the picture's data.
pub fn header_offsets(file: [u8]) -> List<Size> {
  var offsets: List<Size> = [2], at: Size = 2
  while file[at + 1] != 0xda {
    at += 2 + Int(file[at + 2]) * 256 + Int(file[at + 3])
    offsets.push(at)
  }

  offsets
}
