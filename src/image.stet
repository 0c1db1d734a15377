// A volume's stored form:
//
//     4 bytes    the format, which is VOL1
//     the rest   an Image, in Stet's binary format
//     4 bytes    the CRC-32C of all of the above, little-endian
//
// A stored bookmark ends in the same way, and never starts with V, so each reader refuses the
// other's bytes as an unknown format.
import bytes { Bytes }
import crc
import ./lineage { LineageImage }
import ./trails { TrailsImage }
import ./tree { TreeImage }

pub data Image { lineage: LineageImage, tree: TreeImage, trails: TrailsImage }

Image is Bytes

// Why an image wasn't opened.
pub table Unopenable | message: Str {
  damaged            | "the image is damaged"
  unknown_format     | "the image is in a format that this version doesn't know"
  used_serial        | "the serial number is that of the imaged volume, or of one that it descends from"
}

Unopenable is Shown {
  fn text(self) -> Text { @message }
}

const format = "VOL1"
const checksum_size = 4

pub fn Image.to_bytes(self) -> List<u8> {
  claim @is_stored_as(result)

  var stored = copy format.bytes
  bytes.encode_to(self, edit stored)
  stored.put_le32(crc.crc32c(0, stored))
  stored
}

// The Image says where it ends, so one that's cut short or lengthened is refused even if its last
// bytes happen to be a right checksum.
pub fn Image.from_bytes(stored: [u8]) -> Image fails Unopenable {
  claim never panics
  claim every image: Image {
    if image.is_stored_as(stored) and succeeds { result.tree.matches(image.tree) }
  }

  if stored.size <= checksum_size { fail :damaged }
  body = stored[..stored.size - checksum_size]
  if crc.crc32c(0, body) != stored.load_le32(body.size) { fail :damaged }
  encoded = body.strip_prefix(format) else fail :unknown_format
  bytes.try_decode<Image>(encoded) else fail :damaged
}

pub spec fn Image.is_stored_as(self, stored: [u8]) -> Bool {
  stored.size >= format.size + checksum_size
    and bytes.spells(stored[format.size..stored.size - checksum_size], self)
}
