// Stories that the volume gets wrong, since the same calls could mean something else. README.md
// gives them as limits, under these numbers.
import ./helpers { Story, answer, library }

test "limit 1: a new scan is taken for a save of a part that was filed in a hidden library" {
  var volume = library()
  volume.create_folder("/.library")
  mark = volume.bookmark("/Parts/flute.pdf")
  volume.rename("/Parts/flute.pdf", "/.library/flute.pdf")
  volume.create_file("/Parts/flute.pdf", "piccolo")
  expect answer(volume, mark) == "original /.library/flute.pdf, newer /Parts/flute.pdf"
}

test "limit 1: a backup from one hidden folder to another isn't recognized" {
  var volume = library()
  volume.rename("/Parts", "/.library")
  volume.create_folder("/.backups")
  mark = volume.bookmark("/.library/flute.pdf")
  volume.rename("/.library/flute.pdf", "/.backups/flute.pdf")
  volume.create_file("/.library/flute.pdf", "saved")
  expect answer(volume, mark) == "original /.backups/flute.pdf"
}

test "limit 2: a set-aside part that's saved by way of a backup can't take its bookmarks back" {
  var volume = library()
  volume.create_folder("/~Sorting")
  mark = volume.bookmark("/Parts/flute.pdf")
  volume.rename("/Parts/flute.pdf", "/~Sorting/flute.pdf")
  volume.create_file("/Parts/flute.pdf", "piccolo")
  volume.rename("/~Sorting/flute.pdf", "/~Sorting/flute.bak")
  volume.create_file("/~Sorting/flute.pdf", "saved")
  volume.remove("/~Sorting/flute.bak")
  volume.rename("/~Sorting/flute.pdf", "/Archive/flute.pdf")
  expect answer(volume, mark) == "swapped_in /Parts/flute.pdf"
}

test "limit 3: renumbering by links and removals looks like a save" {
  var volume = library()
  mark = volume.bookmark("/Parts/oboe.pdf")
  moves = [
    ("/Parts/flute.pdf", "/1.tmp"),
    ("/Parts/oboe.pdf", "/2.tmp"),
    ("/1.tmp", "/Parts/oboe.pdf"),
    ("/2.tmp", "/3.pdf"),
  ]

  for (source, target) in moves {
    volume.link(source, target)
    volume.remove(source)
  }

  expect answer(volume, mark) == "original /3.pdf, newer /Parts/oboe.pdf"
}

test "limit 4: a removed name's bookmark may follow a hard link that's in the trash" {
  var volume = library()
  volume.create_folder("/.Trash")
  mark = volume.bookmark("/Parts/flute.pdf")
  for path in ["/Archive/flute.pdf", "/.Trash/flute.pdf"] { volume.link("/Parts/flute.pdf", path) }
  volume.remove("/Parts/flute.pdf")
  volume.create_file("/x.tmp", "saved")
  volume.rename("/x.tmp", "/Archive/flute.pdf")
  expect answer(volume, mark) == "original /.Trash/flute.pdf"
}

test "limit 5: a part isn't followed into a folder that's swapped in for its own" {
  var volume = library()
  mark = volume.bookmark("/Parts/flute.pdf")
  volume.create_folder("/Parts.new")
  volume.create_file("/Parts.new/flute.pdf", "saved")
  volume.exchange("/Parts", "/Parts.new")
  volume.remove_all("/Parts.new")
  expect answer(volume, mark) == "old_path /Parts/flute.pdf"
  volume.rename("/Parts", "/Winds")
  expect answer(volume, mark) == "missing"
}

test "limit 6: an unbookmarked part that takes its set-aside neighbor's name is taken for a save" {
  var volume = library()
  mark = volume.bookmark("/Parts/flute.pdf")
  volume.rename("/Parts/flute.pdf", "/Parts/x.tmp")
  volume.rename("/Parts/oboe.pdf", "/Parts/flute.pdf")
  expect answer(volume, mark) == "original /Parts/x.tmp, newer /Parts/flute.pdf"

  // That only lasts until the neighbor comes back.
  volume.rename("/Parts/x.tmp", "/Parts/oboe.pdf")
  expect answer(volume, mark) == "original /Parts/oboe.pdf"
  volume.create_file("/Parts/sedX41k", "saved")
  volume.rename("/Parts/oboe.pdf", "/Parts/oboe.pdf.bak")
  volume.rename("/Parts/sedX41k", "/Parts/oboe.pdf")
  volume.remove("/Parts/oboe.pdf.bak")
  expect answer(volume, mark) == "swapped_in /Parts/oboe.pdf"
}

test "limit 6: only a bookmark keeps a part from being taken for a save of its trashed neighbor" {
  var volume = library()
  volume.create_folder("/.Trash")
  mark = volume.bookmark("/Parts/flute.pdf")
  clue = each("swapped_in", "last_name")
  if clue == "last_name" { _ = volume.bookmark("/Parts/oboe.pdf") }
  volume.rename("/Parts/flute.pdf", "/.Trash/flute.pdf")
  volume.remove_all("/.Trash")
  volume.rename("/Parts/oboe.pdf", "/Parts/flute.pdf")
  expect answer(volume, mark) == "{clue} /Parts/flute.pdf"
}

test "limit 7: a set-aside part is lost if a file is renamed over it from an ordinary name" {
  var volume = library()
  mark = volume.bookmark("/Parts/flute.pdf")
  volume.rename("/Parts/flute.pdf", "/1.tmp")
  volume.create_file("/sedX41k", "saved")
  volume.rename("/sedX41k", "/1.tmp")
  volume.rename("/1.tmp", "/2.pdf")
  expect answer(volume, mark) == "missing"
}

test "limit 8: a file bookmarked or saved in a scratch folder takes a backup for its save" {
  var volume = library()
  volume.create_folder("/.backups")
  (flute, oboe) = (volume.bookmark("/Parts/flute.pdf"), volume.bookmark("/Parts/oboe.pdf"))
  var other = oboe
  if each("bookmarked there", "saved there") == "bookmarked there" {
    volume.create_file("/.backups/1.pdf", "old backup")
    other = volume.bookmark("/.backups/1.pdf")
  } else {
    volume.rename("/Parts/oboe.pdf", "/.backups/1.pdf")
    volume.rename("/.backups/1.pdf", "/.backups/1.bak")
    volume.create_file("/.backups/1.pdf", "saved")
    volume.remove("/.backups/1.bak")
  }

  volume.rename("/Parts/flute.pdf", "/.backups/1.pdf")
  volume.create_file("/Parts/flute.pdf", "saved")
  expect answer(volume, flute) == "original /.backups/1.pdf"
  expect answer(volume, other) == "swapped_in /.backups/1.pdf"
}

test "limit 9: numbered backups leave the bookmark on an old version" {
  var volume = library()
  mark = volume.bookmark("/Parts/flute.pdf")
  for _ in 0..2 {
    volume.rename("/Parts/flute.pdf", "/Parts/flute.pdf.1")
    volume.create_file("/Parts/flute.pdf", "saved")
  }

  expect answer(volume, mark) == "swapped_in /Parts/flute.pdf.1"
}

test "limit 9: a backup that's given a number comes back as the part" {
  var story = Story.new([])
  part = story.add_part("/a.ly")
  story.play([:rename("/a.ly", "/a.bak"), :create_file("/a.ly")])
  expect story.answer(part) == "original /a.bak, newer /a.ly"
  story.play([:rename("/a.bak", "/a.bak.1")])
  expect story.answer(part) == "original /a.bak.1"
}

test "limit 10: a part whose own name is a scratch name misses saves" {
  var volume = library()
  extension = each("part", "part.pdf")
  (path, moved) = ("/oboe.{extension}", "/oboe1.{extension}")
  volume.create_file(path, "scan")
  mark = volume.bookmark(path)
  if each("removed", "backed up") == "removed" {
    volume.create_file("/oboe.tmp", "saved")
    volume.remove(path)
    volume.rename("/oboe.tmp", path)
  } else {
    volume.rename(path, "{path}.bak")
    volume.create_file(path, "saved")
    volume.remove("{path}.bak")
  }

  volume.rename(path, moved)
  expect answer(volume, mark) == if extension == "part" { "missing" } else { "swapped_in {moved}" }
}

test "limit 11: an unbookmarked part from another hidden library is taken for a save by exchange" {
  var volume = library()
  volume.rename("/Parts", "/.winds")
  volume.create_folder("/.brass")
  volume.create_file("/.brass/horn.pdf", "horn")
  mark = volume.bookmark("/.winds/flute.pdf")
  volume.exchange("/.winds/flute.pdf", "/.brass/horn.pdf")
  expect answer(volume, mark) == "original /.brass/horn.pdf, newer /.winds/flute.pdf"
}
