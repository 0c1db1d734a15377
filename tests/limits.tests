// Stories that the volume gets wrong, since the same calls could mean something else. README.md
// gives them as limits.
import ./helpers { answer, library }

test "a new scan is taken for a save of a part that was filed in a hidden library" {
  var volume = library()
  volume.create_folder("/.library")
  mark = volume.bookmark("/Parts/flute.pdf")
  volume.rename("/Parts/flute.pdf", "/.library/flute.pdf")
  volume.create_file("/Parts/flute.pdf", "piccolo")
  expect answer(volume, mark) == "original /.library/flute.pdf, newer /Parts/flute.pdf"
}

test "a backup from one hidden folder to another isn't recognized" {
  var volume = library()
  volume.rename("/Parts", "/.library")
  volume.create_folder("/.backups")
  mark = volume.bookmark("/.library/flute.pdf")
  volume.rename("/.library/flute.pdf", "/.backups/flute.pdf")
  volume.create_file("/.library/flute.pdf", "saved")
  expect answer(volume, mark) == "original /.backups/flute.pdf"
}

test "a parked part that's saved by way of a backup can't take its bookmarks back" {
  var volume = library()
  volume.create_folder("/~Sorting")
  mark = volume.bookmark("/Parts/flute.pdf")
  volume.rename("/Parts/flute.pdf", "/~Sorting/flute.pdf")
  volume.create_file("/Parts/flute.pdf", "piccolo")
  volume.rename("/~Sorting/flute.pdf", "/~Sorting/flute.bak")
  volume.create_file("/~Sorting/flute.pdf", "saved")
  volume.remove("/~Sorting/flute.bak")
  volume.rename("/~Sorting/flute.pdf", "/Archive/flute.pdf")
  expect answer(volume, mark) == "swapped_in /Parts/flute.pdf"
}

test "an unbookmarked part that takes its set-aside neighbor's name is taken for a save" {
  var volume = library()
  mark = volume.bookmark("/Parts/flute.pdf")
  volume.rename("/Parts/flute.pdf", "/Parts/x.tmp")
  volume.rename("/Parts/oboe.pdf", "/Parts/flute.pdf")
  expect answer(volume, mark) == "original /Parts/x.tmp, newer /Parts/flute.pdf"

  // That only lasts until the neighbor comes back.
  volume.rename("/Parts/x.tmp", "/Parts/oboe.pdf")
  expect answer(volume, mark) == "original /Parts/oboe.pdf"
  volume.create_file("/Parts/sedX41k", "saved")
  volume.rename("/Parts/oboe.pdf", "/Parts/oboe.pdf.bak")
  volume.rename("/Parts/sedX41k", "/Parts/oboe.pdf")
  volume.remove("/Parts/oboe.pdf.bak")
  expect answer(volume, mark) == "swapped_in /Parts/oboe.pdf"
}

test "only a bookmark keeps a part from being taken for a save of its trashed neighbor" {
  var volume = library()
  volume.create_folder("/.Trash")
  mark = volume.bookmark("/Parts/flute.pdf")
  clue = each("swapped_in", "last_name")
  if clue == "last_name" { _ = volume.bookmark("/Parts/oboe.pdf") }
  volume.rename("/Parts/flute.pdf", "/.Trash/flute.pdf")
  volume.remove_all("/.Trash")
  volume.rename("/Parts/oboe.pdf", "/Parts/flute.pdf")
  expect answer(volume, mark) == "{clue} /Parts/flute.pdf"
}

test "renumbering by links and removals looks like a save" {
  var volume = library()
  mark = volume.bookmark("/Parts/oboe.pdf")
  moves = [
    ("/Parts/flute.pdf", "/1.tmp"),
    ("/Parts/oboe.pdf", "/2.tmp"),
    ("/1.tmp", "/Parts/oboe.pdf"),
    ("/2.tmp", "/3.pdf"),
  ]

  for (source, target) in moves {
    volume.link(source, target)
    volume.remove(source)
  }

  expect answer(volume, mark) == "original /3.pdf, newer /Parts/oboe.pdf"
}

test "a removed name's bookmark may follow a hard link that's in the trash" {
  var volume = library()
  volume.create_folder("/.Trash")
  mark = volume.bookmark("/Parts/flute.pdf")
  for path in ["/Archive/flute.pdf", "/.Trash/flute.pdf"] { volume.link("/Parts/flute.pdf", path) }
  volume.remove("/Parts/flute.pdf")
  volume.create_file("/x.tmp", "saved")
  volume.rename("/x.tmp", "/Archive/flute.pdf")
  expect answer(volume, mark) == "original /.Trash/flute.pdf"
}

test "a part isn't followed into a folder that's swapped in for its own" {
  var volume = library()
  mark = volume.bookmark("/Parts/flute.pdf")
  volume.create_folder("/Parts.new")
  volume.create_file("/Parts.new/flute.pdf", "saved")
  volume.exchange("/Parts", "/Parts.new")
  volume.remove_all("/Parts.new")
  expect answer(volume, mark) == "old_path /Parts/flute.pdf"
  volume.rename("/Parts", "/Winds")
  expect answer(volume, mark) == "missing"
}
