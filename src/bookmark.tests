import codec
import /tests/helpers { with_checksum }
import ./resolution { resolve }

fn sample() -> Bookmark {
  Bookmark {
    serial: 0x0102_0304_0506_0708,
    images_taken: 0,
    origin: 0x0102_0304_0506_0708,
    file: FileId { record: 300, reuse: 7 },
    kind: :file,
    folder: FileId { record: 1, reuse: 0 },
    trail: 5,
    path: "/P/a",
  }
}

fn long_sample() -> Bookmark { Bookmark { ..sample(), images_taken: 130, origin: 9 } }

test "the format, worked by hand" {
  fields = ["01", "0102030405060708", "ac02", "07", "01", "00", "05", "2f502f61", "3b131f8f"]
  expect codec.hex(sample().to_bytes()) == fields.join("")
}

test "the long form, worked by hand" {
  fields = ["11", "0102030405060708", "0000000000000009", "8201", "ac0207010005", "2f502f61"]
  expect long_sample().to_bytes() == with_checksum(try codec.from_hex(fields.join("")))
}

test "the long form is at most 16 bytes longer" {
  longest = Bookmark { ..sample(), images_taken: (1 << 56) - 1 }
  expect longest.to_bytes().size == sample().to_bytes().size + 16
}

test "a bookmark that was stored before there were images is still read" {
  stored = try codec.from_hex("010102030405060708ac02070100052f502f613b131f8f")
  expect Bookmark.from_bytes(stored) == sample()
  folder = with_checksum(concat([[2], stored[1..stored.size - 4]]))
  expect Bookmark.from_bytes(folder) == Bookmark { ..sample(), kind: :folder }
}

test "a bookmark reads back as it was written" (mark: Bookmark) {
  expect Bookmark.from_bytes(mark.to_bytes()) == mark
}

test "a bookmark with any one byte changed is refused" {
  bytes = each(sample(), long_sample()).to_bytes()
  for at in 0..bytes.size {
    for flipped in 1..256 {
      var changed = copy bytes
      changed[at] ^= u8(flipped)
      expect Bookmark.from_bytes(changed) fails :damaged
    }
  }
}

test "a bookmark that's cut short or runs on is refused" {
  bytes = each(sample(), long_sample()).to_bytes()
  for size in 0..bytes.size { expect Bookmark.from_bytes(bytes[..size]) fails :damaged }
  expect Bookmark.from_bytes(bytes + [0]) fails :damaged
}

test "a right checksum doesn't excuse wrong contents" {
  expect Bookmark.from_bytes(with_checksum([3])) fails :unknown_format

  // These end early, have a record or a counter of 2^32, and have a path that isn't UTF-8.
  clues = each("00", "8080808010000000002f", "0080808080100000002f", "00000000002fff")
  body = try codec.from_hex("010102030405060708{clues}")
  expect Bookmark.from_bytes(with_checksum(body)) fails :damaged
}

test "a bookmark with made-up clues finds nothing but what's there" (made_up: Bookmark) {
  tree = Tree.new(made_up.origin)
  match resolve(made_up, Lineage.new(each(made_up.serial, ~made_up.serial)), tree, Trails.new()) {
    :original(found) => expect found.file == made_up.file and found.path == "/"
    :guess(guess) => expect guess.path == "/" and made_up.kind == :folder
    :missing => expect not tree.has(made_up.file)
  }
}

test "an unknown bookmark's extra slashes don't get into the answer" {
  made_up = Bookmark { ..long_sample(), file: FileId { record: 0, reuse: 0 }, path: "//" }
  expect resolve(made_up, Lineage.new(9), Tree.new(9), Trails.new()) is :original(found)
    and found.path == "/"
}
