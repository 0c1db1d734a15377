// Parts that are set aside under scratch names, and later given ordinary names again.
import bookmarks { Bookmark, Volume }
import ./helpers { answer }

fn add_part(edit volume: Volume, path: Str) -> Bookmark {
  volume.create_file(path, "scan")
  volume.bookmark(path)
}

fn save(edit volume: Volume, path: Str) {
  volume.create_file("/x.tmp", "saved")
  volume.rename("/x.tmp", path)
}

test "a set that's renumbered by way of temporary names keeps its bookmarks" {
  var volume = Volume.new(1), marks = List<Bookmark>()
  count = each(3, 20)
  for number in 1..=count { marks.push(add_part(edit volume, "/{number}.pdf")) }
  for number in 1..=count { volume.rename("/{number}.pdf", "/{number}.tmp") }
  for number in 1..=count { volume.rename("/{number}.tmp", "/{number + 1}.pdf") }
  for index, mark in marks { expect answer(volume, mark) == "original /{index + 2}.pdf" }
  for number in 1..=count { save(edit volume, "/{number + 1}.pdf") }
  for index, mark in marks { expect answer(volume, mark) == "swapped_in /{index + 2}.pdf" }
}

test "two parts trade numbers inside a hidden folder" {
  var volume = Volume.new(1)
  volume.create_folder("/.library")
  flute = add_part(edit volume, "/.library/1.pdf")
  oboe = add_part(edit volume, "/.library/2.pdf")
  volume.rename("/.library/1.pdf", "/.library/1.tmp")
  volume.rename("/.library/2.pdf", "/.library/2.tmp")
  volume.rename("/.library/1.tmp", "/.library/2.pdf")
  volume.rename("/.library/2.tmp", "/.library/1.pdf")
  expect answer(volume, flute) == "original /.library/2.pdf"
  expect answer(volume, oboe) == "original /.library/1.pdf"
}

test "scans that are parked while the scanner reuses their name keep their bookmarks" {
  var volume = Volume.new(1)
  for folder in ["/~Sorting", "/Brahms"] { volume.create_folder(folder) }
  flute = add_part(edit volume, "/scan.pdf")
  volume.rename("/scan.pdf", "/~Sorting/flute.pdf")
  oboe = add_part(edit volume, "/scan.pdf")
  volume.rename("/scan.pdf", "/~Sorting/oboe.pdf")
  volume.create_file("/scan.pdf", "horn")
  volume.rename("/~Sorting/flute.pdf", "/Brahms/flute.pdf")
  volume.rename("/~Sorting/oboe.pdf", "/Brahms/oboe.pdf")
  save(edit volume, "/Brahms/flute.pdf")
  expect answer(volume, flute) == "swapped_in /Brahms/flute.pdf"
  expect answer(volume, oboe) == "original /Brahms/oboe.pdf"
}

test "an earlier version's bookmark comes back too, and the newcomer keeps its own" {
  var volume = Volume.new(1)
  flute = add_part(edit volume, "/1.pdf")
  save(edit volume, "/1.pdf")
  volume.rename("/1.pdf", "/1.tmp")
  piccolo = add_part(edit volume, "/1.pdf")
  volume.rename("/1.tmp", "/1.bak")
  volume.rename("/1.bak", "/2.pdf")
  save(edit volume, "/1.pdf")
  expect answer(volume, flute) == "swapped_in /2.pdf"
  expect answer(volume, piccolo) == "swapped_in /1.pdf"
}

test "a save by way of a backup is followed once the backup is gone" {
  var volume = Volume.new(1)
  oboe = add_part(edit volume, "/oboe.pdf")
  volume.rename("/oboe.pdf", "/oboe.bak")
  volume.create_file("/oboe.pdf", "saved")
  expect answer(volume, oboe) == "original /oboe.bak, newer /oboe.pdf"
  volume.remove("/oboe.bak")
  volume.rename("/oboe.pdf", "/oboe 1.pdf")
  expect answer(volume, oboe) == "swapped_in /oboe 1.pdf"
}

test "a real backup that's given an ordinary name counts as the part" {
  var volume = Volume.new(1)
  oboe = add_part(edit volume, "/oboe.pdf")
  volume.rename("/oboe.pdf", "/oboe.bak")
  volume.create_file("/oboe.pdf", "saved")
  volume.rename("/oboe.bak", "/oboe 1998.pdf")
  expect answer(volume, oboe) == "original /oboe 1998.pdf"
}
