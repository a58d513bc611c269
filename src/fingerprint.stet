// A picture's fingerprint is the SHA-256 of its file. A JPEG's leaves out the metadata, because
// photo browsers write stars, keywords and rotation into the files that an editor likes.
import codec
import io
import sha256 { Sha256 }
import ./batch { Fingerprint }

const start_of_image: [u8] = [0xff, 0xd8]

pub fn of(file: io.File) -> Fingerprint {
  var hash = Sha256.new(), at: Size = 0
  if file.read_exact(0, start_of_image.size) is some(start) and start == start_of_image {
    hash.add(start)
    at = start.size
    while segment_at(file, at) is some(segment) {
      if not segment.is_metadata { file.read_with(at, segment.size, piece => hash.add(piece)) }

      at += segment.size
    }
  }

  file.read_with(at, f: piece => hash.add(piece))
  codec.hex(hash.digest())
}

data Segment { size: Size, is_metadata: Bool }

// Returns none where the picture's data begins, or the header is damaged.
fn segment_at(file: io.File, at: Size) -> Segment? {
  header = try file.read_exact(at, 4)
  size = 2 + Int(try header.be16(2))
  if header[0] != 0xff { return none }

  match header[1] {
    0xe0..=0xef | 0xfe => Segment { size, is_metadata: true }          // EXIF, XMP, IPTC, comments
    0xc0..=0xcf | 0xdb | 0xdd => Segment { size, is_metadata: false }  // frames and tables
    else => none
  }
}
