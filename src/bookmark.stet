// The clues that a bookmark holds, and its saved form:
//
//     1 byte     the format, which is 1 for a file and 2 for a folder, or 17 and 18 in the long form
//     8 bytes    the volume's serial number, big-endian
//     8 bytes    in the long form, the file's origin, big-endian
//     1 varint   in the long form, how many images had been taken of the volume
//     5 varints  the file's record and reuse counter, those of its folder, and the trail's number
//     the rest   the path, in UTF-8
//     4 bytes    the CRC-32C of all of the above, little-endian
//
// The short form is for a file that the volume created itself, before it had any image.
import crc
import cursor { Cursor }
import leb128
import ./identities { FileId }
import ./lineage { ImageCount, Lineage }
import ./trails { Trails }
import ./tree { Kind, Place, Refusal, Tree }

// What was true of a file when it was bookmarked. `serial` is its volume's, and `origin` is that of
// the volume that created it. `trail` is the number under which its volume follows the name.
pub type Bookmark {
  pub readonly serial: u64,
  pub readonly images_taken: ImageCount,
  pub readonly origin: u64,
  pub readonly file: FileId,
  pub readonly kind: Kind,
  pub readonly folder: FileId,
  pub readonly trail: Size,
  pub readonly path: Text,
}

pub Bookmark is Equal

// Why some bytes aren't a bookmark.
pub table Unreadable | message: Str {
  damaged            | "the bookmark is damaged"
  unknown_format     | "the bookmark is in a format that this version doesn't know"
}

Unreadable is Shown {
  fn text(self) -> Text { @message }
}

table format_byte(kind: Kind, is_long: Bool) -> u8 {
  :file   | false => 1
  :folder | false => 2
  :file   | true  => 17
  :folder | true  => 18
}

fn Bookmark.is_long(self) -> Bool { @origin != @serial or @images_taken > 0 }

const checksum_size = 4

pub fn issue(lineage: Lineage, tree: Tree, edit trails: Trails, place: Place) -> Bookmark
    fails Refusal {
  file = tree.occupant(place) else fail :not_found
  kind = tree.kind(file) else panic("a named file exists")
  origin = tree.origin(file) else panic("a named file exists")
  trail = trails.follow(file, kind, place)
  Bookmark {
    serial: lineage.serial,
    images_taken: lineage.images_taken,
    origin,
    file,
    kind,
    folder: place.folder,
    trail,
    path: tree.path_of(place),
  }
}

// The bookmarked name in the bookmarked folder, wherever that folder is now.
pub fn old_place(bookmark: Bookmark) -> Place {
  Place { folder: bookmark.folder, name: bookmark.path.cut_last('/').1 else bookmark.path }
}

// Returns the bytes to store, which are typically 20 to 30 more than the path's.
pub fn Bookmark.to_bytes(self) -> List<u8> {
  claim result.size > checksum_size
  claim result[..result.size - checksum_size] == [format_of(self)] + clue_bytes(self)
  claim result.load_le32(result.size - checksum_size)
    == crc.crc32c(0, result[..result.size - checksum_size])

  var bytes = List<u8>()
  bytes.reserve(@path.size + 40)
  bytes.push(format_byte(@kind, @is_long()))
  bytes.put_be64(@serial)
  if @is_long() {
    bytes.put_be64(@origin)
    leb128.put(edit bytes, u64(@images_taken))
  }

  put_id(edit bytes, @file)
  put_id(edit bytes, @folder)
  leb128.put(edit bytes, u64(@trail))
  bytes.extend(@path)
  bytes.put_le32(crc.crc32c(0, bytes))
  bytes
}

// Reads what `to_bytes` wrote. Without the checksum, one changed bit could turn the id into
// another file's, which would then pass for the original.
pub fn Bookmark.from_bytes(bytes: [u8]) -> Bookmark fails Unreadable {
  claim never panics
  claim if succeeds {
    end = bytes.size - checksum_size
    end > 0 and bytes.load_le32(end) == crc.crc32c(0, bytes[..end])
  }

  if bytes.size <= checksum_size { fail :damaged }
  body = bytes[..bytes.size - checksum_size]
  if crc.crc32c(0, body) != bytes.load_le32(body.size) { fail :damaged }
  is_long = body[0] == format_byte(:file, true) or body[0] == format_byte(:folder, true)
  kind: Kind = if body[0] == format_byte(:file, is_long) { :file } else { :folder }
  if body[0] != format_byte(kind, is_long) { fail :unknown_format }
  read_clues(kind, is_long, body[1..]) catch _ { fail :damaged }
}

fn read_clues(kind: Kind, is_long: Bool, bytes: [u8]) -> Bookmark {
  claim every mark: Bookmark {
    if bytes == clue_bytes(mark) and kind == mark.kind and is_long != fits_short_form(mark) {
      succeeds and result == mark
    }
  }

  var input = cursor.new(bytes)
  serial = input.be64()
  origin = if is_long { input.be64() } else { serial }
  count = if is_long { input.varint_size() } else { 0 }
  images_taken = ImageCount.of(count) else fail Unreadable.damaged
  file = read_id(edit input)
  folder = read_id(edit input)
  trail = input.varint_size()
  path = input.rest.utf8() else fail Unreadable.damaged
  Bookmark { serial, images_taken, origin, file, kind, folder, trail, path }
}

fn put_id(edit bytes: List<u8>, id: FileId) {
  claim bytes == old bytes + id_bytes(id)

  leb128.put(edit bytes, id.record)
  leb128.put(edit bytes, id.reuse)
}

fn read_id(edit input: Cursor) -> FileId {
  claim every id: FileId {
    if (old input.rest).starts_with(id_bytes(id)) {
      succeeds and result == id and old input.rest == id_bytes(id) + input.rest
    }
  }

  record = u32.of(input.varint()) else fail Unreadable.damaged
  reuse = u32.of(input.varint()) else fail Unreadable.damaged
  FileId { record, reuse }
}

// A stored bookmark reads back as it was.
pub proof fn reads_back(mark: Bookmark) { claim Bookmark.from_bytes(mark.to_bytes()) == mark }

spec fn fits_short_form(mark: Bookmark) -> Bool {
  mark.origin == mark.serial and mark.images_taken == 0
}

spec fn format_of(mark: Bookmark) -> u8 {
  if fits_short_form(mark) {
    return if mark.kind == :file { 1 } else { 2 }
  }

  if mark.kind == :file { 17 } else { 18 }
}

// What the long form adds.
spec fn extra_bytes(mark: Bookmark) -> List<u8> {
  if fits_short_form(mark) { return [] }
  big_endian_bytes(Int(mark.origin), 8) + leb128.encoding(mark.images_taken)
}

spec fn id_bytes(id: FileId) -> List<u8> {
  leb128.encoding(Int(id.record)) + leb128.encoding(Int(id.reuse))
}

spec fn clue_bytes(mark: Bookmark) -> List<u8> {
  big_endian_bytes(Int(mark.serial), 8)
    + extra_bytes(mark)
    + id_bytes(mark.file)
    + id_bytes(mark.folder)
    + leb128.encoding(mark.trail)
    + mark.path.bytes
}
