import bookmarks { Bookmark, Volume }
import codec
import ./helpers { answer, reopen, save_by_rename }

const flute = "/Parts/flute.ly"

fn stored_bookmark(edit volume: Volume, path: Str) -> Bookmark {
  Bookmark.from_bytes(volume.bookmark(path).to_bytes())
}

// Gives a new volume two folders and a flute, and returns the flute's bookmark.
fn start(edit volume: Volume) -> Bookmark {
  for folder in ["/Parts", "/Archive"] { volume.create_folder(folder) }
  volume.create_file(flute, "flute")
  stored_bookmark(edit volume, flute)
}

test "an opened volume has the same ids, hard links and contents, and goes on following" {
  var volume = Volume.new(1)
  mark = start(edit volume)
  volume.link(flute, "/Archive/flute.ly")
  every_byte = List.filled_by(256, byte => u8(byte))
  scan = volume.create_file("/Parts/é.pdf", every_byte)
  tacet = volume.create_file("/Parts/tacet", "")
  paths = ["/", "/Parts", "/Archive", flute, "/Archive/flute.ly", "/Parts/é.pdf", "/Parts/tacet"]
  ids = paths.map(path => volume.lookup(path))
  reopen(edit volume)
  expect volume.serial == 2 and paths.map(path => volume.lookup(path)) == ids
  expect volume.read(scan) == every_byte and volume.read(tacet) == []
  expect volume.read(mark.file) == "flute".bytes
  expect volume.paths(mark.file) == ["/Archive/flute.ly", flute]

  volume.rename("/Parts", "/Brahms")
  reopen(edit volume)
  save_by_rename(edit volume, "/Brahms/flute.ly")
  reopen(edit volume)
  expect answer(volume, mark) == "original /Archive/flute.ly, newer /Brahms/flute.ly"
}

test "a save that was halfway done can be finished, and its backup can come back" {
  var volume = Volume.new(1)
  mark = start(edit volume)
  volume.create_file("/Parts/sedX41k", "saved")
  volume.rename(flute, "/Parts/flute.ly.bak")
  reopen(edit volume)
  volume.rename("/Parts/sedX41k", flute)
  expect answer(volume, mark) == "original /Parts/flute.ly.bak, newer /Parts/flute.ly"
  reopen(edit volume)
  volume.rename("/Parts/flute.ly.bak", "/Parts/flute2.ly")
  expect answer(volume, mark) == "original /Parts/flute2.ly"
}

test "the id of a file that was gone isn't given out again" {
  var volume = Volume.new(1)
  mark = start(edit volume)
  volume.remove(flute)
  reopen(edit volume)
  volume.create_file("/Archive/horn.ly", "horn")
  expect answer(volume, mark) == "missing" and volume.paths(mark.file) == []
  volume.create_file(flute, "flute")
  expect answer(volume, mark) == "last_name /Parts/flute.ly"
}

test "a file that was created after the image is only guessed by its old path" {
  var first = Volume.new(1)
  _ = start(edit first)
  image = first.take_image()
  first.create_file("/Parts/oboe.ly", "oboe")
  oboe = stored_bookmark(edit first, "/Parts/oboe.ly")

  var second = Volume.open(image, 2)
  second.create_file("/Archive/horn.ly", "horn")
  horn = stored_bookmark(edit second, "/Archive/horn.ly")
  expect horn.file == oboe.file and horn.trail == oboe.trail
  expect answer(second, oboe) == "missing"
  save_by_rename(edit second, "/Archive/horn.ly")
  expect answer(second, oboe) == "missing"
  second.create_file("/Parts/oboe.ly", "oboe")
  expect answer(second, oboe) == "old_path /Parts/oboe.ly"
  expect answer(first, oboe) == "original /Parts/oboe.ly"
}

test "a bookmark that was made after the image finds an inherited file, but follows no saves" {
  var first = Volume.new(1)
  _ = start(edit first)
  first.create_file("/Parts/oboe.ly", "oboe")

  // An earlier bookmark would have the same trail number, which makes no difference.
  if each(false, true) { _ = first.bookmark("/Parts/oboe.ly") }
  image = first.take_image()
  late = stored_bookmark(edit first, "/Parts/oboe.ly")

  var second = Volume.open(image, 2)
  second.rename("/Parts/oboe.ly", "/Archive/oboe.ly")
  second.create_file("/Parts/oboe.ly", "stranger")
  expect answer(second, late) == "original /Archive/oboe.ly"
  renewed = stored_bookmark(edit second, "/Archive/oboe.ly")
  save_by_rename(edit second, "/Archive/oboe.ly")
  expect answer(second, renewed) == "swapped_in /Archive/oboe.ly"
  expect answer(second, late) == "old_path /Parts/oboe.ly"
}

test "two openings share the files that they inherited, and no others" {
  var first = Volume.new(1)
  _ = start(edit first)
  image = first.take_image()
  var second = Volume.open(image, 2), third = Volume.open(image, 3)
  horn = "/Parts/horn.ly"
  expect second.create_file(horn, "horn") == third.create_file(horn, "horn")
  (on_second, on_third) = (stored_bookmark(edit second, horn), stored_bookmark(edit third, horn))
  expect answer(second, on_second) == "original {horn}"
  expect answer(third, on_third) == "original {horn}"
  expect answer(second, on_third) == "old_path {horn}"
  expect answer(third, on_second) == "old_path {horn}"

  second.rename(flute, "/Archive/flute.ly")
  moved = stored_bookmark(edit second, "/Archive/flute.ly")
  expect answer(first, moved) == "original {flute}" and answer(third, moved) == "original {flute}"
}

test "an unknown bookmark finds its file under the bookmarked path, if it has that one" {
  var first = Volume.new(1)
  _ = start(edit first)
  var second = Volume.open(first.take_image(), 2)
  first.create_folder("/Winds")
  first.link(flute, "/Winds/flute.ly")
  for folder in ["/Jazz", "/Winds"] {
    second.create_folder(folder)
    second.link(flute, "{folder}/flute.ly")
  }

  expect answer(second, first.bookmark("/Winds/flute.ly")) == "original /Winds/flute.ly"
}

test "the serial number of the imaged volume or of an ancestor is refused" {
  var first = Volume.new(1)
  _ = start(edit first)
  image = first.take_image()
  expect Volume.open(image, 1) fails :used_serial
  var second = Volume.open(image, 2)
  later = second.take_image()
  expect Volume.open(later, each(1, 2)) fails :used_serial
  expect Volume.open(later, 3).serial == 3
}

test "an image that's cut short, lengthened or changed is refused as damaged" {
  var volume = Volume.new(1)
  _ = start(edit volume)
  reopen(edit volume)
  image = volume.take_image()
  expect Volume.open(image + [0], 3) fails :damaged
  for at in 0..image.size {
    expect Volume.open(image[..at], 3) fails :damaged
    for flipped in 1..256 {
      var changed = copy image
      changed[at] ^= u8(flipped)
      expect Volume.open(changed, 3) fails :damaged
    }
  }
}

test "a bookmark isn't an image, and an image isn't a bookmark" {
  var volume = Volume.new(1)
  _ = start(edit volume)
  if each(false, true) { reopen(edit volume) }
  expect Volume.open(volume.bookmark(each("/", flute)).to_bytes(), 3) fails :unknown_format
  expect Bookmark.from_bytes(volume.take_image()) fails :unknown_format
}

test "a bookmark lasts through a thousand saves and openings, which add little to the image" {
  var volume = Volume.new(1)
  mark = start(edit volume)
  first = volume.take_image()
  for opening in 0..1000 {
    save_by_rename(edit volume, flute)
    volume = Volume.open(volume.take_image(), ~u64(opening))  // The largest take the most room.
  }

  expect answer(volume, mark) == "swapped_in /Parts/flute.ly"
  expect volume.take_image().size <= first.size + 32_000
}

test "an opening adds at most 32 bytes, however many files are created after it" {
  var first = Volume.new(1)
  var second = Volume.open(first.take_image(), u64.max_value())
  for number in 0..100 {
    first.create_file("/{number}", "")
    second.create_file("/{number}", "")
  }

  expect second.take_image().size <= first.take_image().size + 32
}

test "finished saves leave only larger counters in the image" {
  var volume = Volume.new(1), sizes = List<Int>()
  _ = start(edit volume)
  way = each("rename", "backup", "linked backup", "exchange")
  for _ in 0..600 {
    volume.create_file("/x.tmp", "saved")
    match way {
      "backup" => volume.rename(flute, "/x.bak")
      "linked backup" => {
        volume.link(flute, "/x.bak")
        volume.remove(flute)
      }
      else => {}
    }

    if way == "exchange" {
      volume.exchange("/x.tmp", flute)
    } else {
      volume.rename("/x.tmp", flute)
    }

    for scratch in ["/x.tmp", "/x.bak"] {
      if volume.lookup(scratch) is not none { volume.remove(scratch) }
    }

    sizes.push(volume.take_image().size)
  }

  // Five counters have grown by two bytes: that of the images, those of two records, and the copies
  // of the flute's in its entry and its trail.
  expect sizes[599] == sizes[0] + 10
}

// The first version with images wrote this, and every later one has to open it.
const first_format: List<Text> = [
  "564f4c31835e5962cbe4ee83f38614c122f646000101000000a6022473dfa282c09057eae060c1b36c664550617274",
  "7382b20ba9fd0082fc01d6ba0100474172636869766582b20ba9fd0082fc01d6ba020045782e62616b82b20ba9fd00",
  "82fc01d6ba030082c09057ea82501db36c0082fc01d6ba000060c1b36c6248666c7574652e6c7982b20ba9fd0082fc",
  "01d6ba050082c09057ea82501db36c0182fc01d6ba000060c1b36c6082c09057ea82501db36c0282fc01d6ba000060",
  "c1a9fd45666c75746582c09057eae060c1a9fd4082c09057ea82501db36c0082fc01d6ba010060c1a9fd4573617665",
  "64826877b6924104a6023043d6ba480000000000000001004800000000000000010048000000000000000100480000",
  "00000000000100e000480000000000000002008114a86401000200839a12af99e4ee6282df30b36c45782e62616b82",
  "fc01d6ba0000a10246103541825fe1a2f7006282fc01d6ba010082fc01d6ba000082232fd73700056266e0e001e000",
  "e060a202161f4ac8878835cb36503bc18d5c8f78d5a9fde060c0a9fd00e082df30b36c48666c7574652e6c7982fc01",
  "d6ba010082fc01d6ba050001878835cb36503bc18d5c8f78d5a9fde0a103461078d51bd8e082df30b36c446c696e6b",
  "82fc01d6ba0000e0c0a9fd0082232fd737010382df30b36c446c696e6b82fc01d6ba000082fc01d6ba030000318d08",
  "c9",
]

test "an image in the first format opens with its backup, its vacant name and its ancestor" {
  // These are the calls that its bookmarks came from. Then /link was removed, and the flute was
  // saved by way of /x.bak, across an opening.
  var first = Volume.new(1)
  mark = start(edit first)
  first.link(flute, "/link")
  linked = first.bookmark("/link")

  image = try codec.from_hex(first_format.join(""))
  expect Volume.open(image, each(1, 2)) fails :used_serial
  var volume = Volume.open(image, 3)
  expect answer(volume, mark) == "original /x.bak, newer /Parts/flute.ly"
  save_by_rename(edit volume, "/link")
  volume.rename("/x.bak", "/Archive/flute.ly")
  expect answer(volume, mark) == "original /Archive/flute.ly"
  expect answer(volume, linked) == "original /Archive/flute.ly, newer /link"
}

test "a volume that's opened from the first format can be swept" {
  var first = Volume.new(1)
  mark = start(edit first)
  var volume = Volume.open(try codec.from_hex(first_format.join("")), 3)
  volume.rename(flute, "/last.ly")
  for path in ["/x.bak", "/last.ly"] { volume.remove(path) }
  volume.create_file("/last.ly", "horn")
  expect answer(volume, mark) == "last_name /last.ly"
  volume.sweep()
  reopen(edit volume)
  expect answer(volume, mark) == "missing"
}

// A field's name is stored too, so this fails if one is renamed without an `as`.
test "an image with a wait, a loan, a backup, guests and a forgotten part keeps its bytes" {
  var volume = Volume.new(1)
  for path in ["/flute", "/oboe", "/horn", "/tuba", "/harp", "/viola"] {
    volume.create_file(path, "scan")
    _ = volume.bookmark(path)
  }

  volume.rename("/flute", "/flute.bak")
  volume.link("/oboe", "/link")
  volume.remove("/oboe")
  volume.rename("/horn", "/horn.bak")
  volume.create_file("/horn", "saved")
  volume.rename("/tuba", "/harp")
  volume.remove("/viola")
  volume.sweep()
  image = volume.take_image()
  expect image.size == 861 and codec.hex(image.last_items(4)) == "01513b2a"  // That's its checksum.
}
