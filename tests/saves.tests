import bookmarks { Volume }
import ./helpers { answer, library }

fn save_by_rename(edit volume: Volume, path: Str) {
  volume.create_file("/sedX41k", "saved")
  volume.rename("/sedX41k", path)
}

test "a bookmark follows saves that rename a new file over the old, between moves" {
  var volume = library()
  mark = volume.bookmark("/Parts/flute.pdf")
  volume.rename("/Parts/flute.pdf", "/Archive/flute.pdf")
  save_by_rename(edit volume, "/Archive/flute.pdf")
  save_by_rename(edit volume, "/Archive/flute.pdf")
  volume.rename("/Archive/flute.pdf", "/flute 1.pdf")
  volume.create_file("/Parts/flute.pdf", "stranger")
  expect answer(volume, mark) == "swapped_in /flute 1.pdf"
}

test "a save of the stranger at the old path isn't taken for a save of the original" {
  var volume = library()
  mark = volume.bookmark("/Parts/flute.pdf")
  volume.rename("/Parts/flute.pdf", "/Archive/flute.pdf")
  volume.create_file("/Parts/flute.pdf", "stranger")
  save_by_rename(edit volume, "/Parts/flute.pdf")
  expect answer(volume, mark) == "original /Archive/flute.pdf"
}

test "when one bookmarked file replaces another, both bookmarks follow it" {
  var volume = library()
  flute = volume.bookmark("/Parts/flute.pdf")
  oboe = volume.bookmark("/Parts/oboe.pdf")
  volume.rename("/Parts/oboe.pdf", "/Parts/flute.pdf")
  expect answer(volume, flute) == "swapped_in /Parts/flute.pdf"
  expect answer(volume, oboe) == "original /Parts/flute.pdf"
  save_by_rename(edit volume, "/Parts/flute.pdf")
  volume.rename("/Parts/flute.pdf", "/duet.pdf")
  expect answer(volume, each(flute, oboe)) == "swapped_in /duet.pdf"
}

test "each hard link's bookmark follows the saves of its own name" {
  var volume = library()
  volume.link("/Parts/flute.pdf", "/Archive/flute.pdf")
  part = volume.bookmark("/Parts/flute.pdf")
  archived = volume.bookmark("/Archive/flute.pdf")
  save_by_rename(edit volume, "/Parts/flute.pdf")
  expect answer(volume, part) == "original /Archive/flute.pdf, newer /Parts/flute.pdf"
  expect answer(volume, archived) == "original /Archive/flute.pdf"
  save_by_rename(edit volume, "/Archive/flute.pdf")
  expect answer(volume, part) == "swapped_in /Parts/flute.pdf"
  expect answer(volume, archived) == "swapped_in /Archive/flute.pdf"
}

test "two parts that trade names keep their own bookmarks through later saves" {
  var volume = library()
  flute = volume.bookmark("/Parts/flute.pdf")
  volume.exchange("/Parts/flute.pdf", "/Parts/oboe.pdf")
  save_by_rename(edit volume, "/Parts/flute.pdf")
  expect answer(volume, flute) == "original /Parts/oboe.pdf"
  save_by_rename(edit volume, "/Parts/oboe.pdf")
  expect answer(volume, flute) == "swapped_in /Parts/oboe.pdf"
}
