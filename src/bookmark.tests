import codec
import ./resolution { resolve }

fn sample() -> Bookmark {
  Bookmark {
    serial: 0x0102_0304_0506_0708,
    file: FileId { record: 300, reuse: 7 },
    kind: :file,
    folder: FileId { record: 1, reuse: 0 },
    trail: 5,
    path: "/P/a",
  }
}

fn with_checksum(take body: List<u8>) -> List<u8> { concat([body, crc.crc32c(0, body).le_bytes()]) }

test "the format, worked by hand" {
  fields = ["01", "0102030405060708", "ac02", "07", "01", "00", "05", "2f502f61", "3b131f8f"]
  expect codec.hex(sample().to_bytes()) == fields.join("")
}

test "a bookmark reads back as it was written" (mark: Bookmark) {
  expect Bookmark.from_bytes(mark.to_bytes()) == mark
}

test "a bookmark with any one byte changed is refused" {
  bytes = sample().to_bytes()
  for at in 0..bytes.size {
    for flipped in 1..256 {
      var changed = copy bytes
      changed[at] ^= u8(flipped)
      expect Bookmark.from_bytes(changed) fails :damaged
    }
  }
}

test "a bookmark that's cut short or runs on is refused" {
  bytes = sample().to_bytes()
  for size in 0..bytes.size { expect Bookmark.from_bytes(bytes[..size]) fails :damaged }
  expect Bookmark.from_bytes(bytes + [0]) fails :damaged
}

test "a right checksum doesn't excuse wrong contents" {
  expect Bookmark.from_bytes(with_checksum([3])) fails :unknown_format

  // These end early, have a record or a counter of 2^32, and have a path that isn't UTF-8.
  clues = each("00", "8080808010000000002f", "0080808080100000002f", "00000000002fff")
  body = try codec.from_hex("010102030405060708{clues}")
  expect Bookmark.from_bytes(with_checksum(body)) fails :damaged
}

test "a bookmark with made-up clues finds nothing but what's there" (made_up: Bookmark) {
  tree = Tree.new(made_up.serial)
  match resolve(made_up, made_up.serial, tree, Trails.new()) {
    :original(found) => expect found.file == made_up.file and found.path == "/"
    :guess(guess) => expect guess.path == "/" and made_up.kind == :folder
    :missing => expect not tree.has(made_up.file)
  }
}
