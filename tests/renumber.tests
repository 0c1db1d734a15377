// Parts that are set aside under scratch names, and later given ordinary names again.
import bookmarks { Bookmark, Volume }
import random
import ./helpers { add_part, answer, save_by_rename }

test "a set that's renumbered by way of temporary names keeps its bookmarks" {
  var volume = Volume.new(1), marks = List<Bookmark>()
  count = each(3, 20)
  for number in 1..=count { marks.push(add_part(edit volume, "/{number}.pdf")) }
  for number in 1..=count { volume.rename("/{number}.pdf", "/{number}.tmp") }
  for number in 1..=count { volume.rename("/{number}.tmp", "/{number + 1}.pdf") }
  for index, mark in marks { expect answer(volume, mark) == "original /{index + 2}.pdf" }
  for number in 1..=count { save_by_rename(edit volume, "/{number + 1}.pdf") }
  for index, mark in marks { expect answer(volume, mark) == "swapped_in /{index + 2}.pdf" }
}

test "two parts trade numbers inside a hidden folder" {
  var volume = Volume.new(1)
  volume.create_folder("/.library")
  flute = add_part(edit volume, "/.library/1.pdf")
  oboe = add_part(edit volume, "/.library/2.pdf")
  volume.rename("/.library/1.pdf", "/.library/1.tmp")
  volume.rename("/.library/2.pdf", "/.library/2.tmp")
  volume.rename("/.library/1.tmp", "/.library/2.pdf")
  volume.rename("/.library/2.tmp", "/.library/1.pdf")
  expect answer(volume, flute) == "original /.library/2.pdf"
  expect answer(volume, oboe) == "original /.library/1.pdf"
}

test "scans that are set aside while the scanner reuses their name keep their bookmarks" {
  var volume = Volume.new(1)
  for folder in ["/~Sorting", "/Brahms"] { volume.create_folder(folder) }
  flute = add_part(edit volume, "/scan.pdf")
  volume.rename("/scan.pdf", "/~Sorting/flute.pdf")
  oboe = add_part(edit volume, "/scan.pdf")
  volume.rename("/scan.pdf", "/~Sorting/oboe.pdf")
  volume.create_file("/scan.pdf", "horn")
  volume.rename("/~Sorting/flute.pdf", "/Brahms/flute.pdf")
  volume.rename("/~Sorting/oboe.pdf", "/Brahms/oboe.pdf")
  save_by_rename(edit volume, "/Brahms/flute.pdf")
  expect answer(volume, flute) == "swapped_in /Brahms/flute.pdf"
  expect answer(volume, oboe) == "original /Brahms/oboe.pdf"
}

test "an earlier version's bookmark comes back too, and the newcomer keeps its own" {
  var volume = Volume.new(1)
  flute = add_part(edit volume, "/1.pdf")
  save_by_rename(edit volume, "/1.pdf")
  volume.rename("/1.pdf", "/1.tmp")
  piccolo = add_part(edit volume, "/1.pdf")
  volume.rename("/1.tmp", "/1.bak")
  volume.rename("/1.bak", "/2.pdf")
  save_by_rename(edit volume, "/1.pdf")
  expect answer(volume, flute) == "swapped_in /2.pdf"
  expect answer(volume, piccolo) == "swapped_in /1.pdf"
}

test "a save by way of a backup is followed once the backup is gone" {
  var volume = Volume.new(1)
  oboe = add_part(edit volume, "/oboe.pdf")
  volume.rename("/oboe.pdf", "/oboe.bak")
  volume.create_file("/oboe.pdf", "saved")
  expect answer(volume, oboe) == "original /oboe.bak, newer /oboe.pdf"
  volume.remove("/oboe.bak")
  volume.rename("/oboe.pdf", "/oboe 1.pdf")
  expect answer(volume, oboe) == "swapped_in /oboe 1.pdf"
}

test "a real backup that's given an ordinary name counts as the part" {
  var volume = Volume.new(1)
  oboe = add_part(edit volume, "/oboe.pdf")
  volume.rename("/oboe.pdf", "/oboe.bak")
  volume.create_file("/oboe.pdf", "saved")
  volume.rename("/oboe.bak", "/oboe 1998.pdf")
  expect answer(volume, oboe) == "original /oboe 1998.pdf"
}

test "a part that's back under an ordinary name isn't a save of the one that had it" {
  var volume = Volume.new(1)
  flute = add_part(edit volume, "/1.pdf")
  oboe = add_part(edit volume, "/2.pdf")
  volume.rename("/1.pdf", "/1.tmp")
  volume.rename("/2.pdf", "/2.tmp")
  volume.rename("/1.tmp", "/2.pdf")
  expect answer(volume, oboe) == "original /2.tmp"
  volume.remove("/2.tmp")
  expect answer(volume, oboe) == "last_name /2.pdf"
  expect answer(volume, flute) == "original /2.pdf"
}

test "an editor's new file is a save, whatever names it had first" {
  var volume = Volume.new(1)
  oboe = add_part(edit volume, "/oboe.pdf")
  volume.create_file("/sedX41k", "saved")
  volume.rename("/sedX41k", "/oboe.new")
  volume.rename("/oboe.pdf", "/oboe.old")
  volume.rename("/oboe.new", "/oboe.pdf")
  volume.remove("/oboe.old")
  expect answer(volume, oboe) == "swapped_in /oboe.pdf"
}

// A volume whose oboe part in `folder` has been saved, leaving the original at `backup`.
fn with_backup(folder: Str, backup: Str) -> (Volume, Bookmark) {
  var volume = Volume.new(1)
  for path in [folder, "{folder}/~Sorting", "/.Trash"] { volume.create_folder(path) }
  oboe = add_part(edit volume, "{folder}/oboe.pdf")
  volume.rename("{folder}/oboe.pdf", backup)
  volume.create_file("{folder}/oboe.pdf", "saved")
  (volume, oboe)
}

test "a backup that goes to another scratch name is still a backup" {
  var (volume, oboe) = with_backup("/.library", "/.library/.oboe.bak")
  target =
    each("/.library/oboe.bak", "/.library/~Sorting/oboe.pdf", "/oboe.bak", "/.Trash/oboe.pdf")
  volume.rename("/.library/.oboe.bak", target)
  expect answer(volume, oboe) == "original {target}, newer /.library/oboe.pdf"
  volume.rename(target, "/.library/2.pdf")
  expect answer(volume, oboe) == "original /.library/2.pdf"
}

test "renaming a folder above a file doesn't bring it back, but renaming the file then does" {
  top = each("/Parts", "/.library")
  var (volume, oboe) = with_backup(top, "{top}/~Sorting/oboe.pdf")
  volume.rename("{top}/~Sorting", "{top}/Sorted")
  moved = each("/Winds", "/.winds")
  volume.rename(top, moved)
  expect answer(volume, oboe) == "original {moved}/Sorted/oboe.pdf, newer {moved}/oboe.pdf"
  volume.rename("{moved}/Sorted/oboe.pdf", "{moved}/Sorted/2.pdf")
  expect answer(volume, oboe) == "original {moved}/Sorted/2.pdf"
}

test "a file comes back to a hidden library though its own folder is gone" {
  var volume = Volume.new(1)
  for folder in ["/.library", "/.library/Scans"] { volume.create_folder(folder) }
  oboe = add_part(edit volume, "/.library/Scans/1.pdf")
  volume.rename("/.library/Scans/1.pdf", "/.library/1.tmp")
  volume.create_file("/.library/Scans/1.pdf", "stranger")
  volume.rename("/.library/Scans/1.pdf", "/stranger.pdf")
  volume.remove("/.library/Scans")
  volume.rename("/.library/1.tmp", "/.library/2.pdf")
  expect answer(volume, oboe) == "original /.library/2.pdf"
}

test "a hidden folder is a scratch folder for a file that comes from outside it" {
  var (volume, oboe) = with_backup("/Parts", "/.Trash/oboe.tmp")
  volume.rename("/.Trash/oboe.tmp", "/.Trash/oboe.pdf")
  expect answer(volume, oboe) == "original /.Trash/oboe.pdf, newer /Parts/oboe.pdf"
}

test "a part that was moved into a hidden library can be renumbered there" {
  var volume = Volume.new(1)
  for folder in ["/.library", "/~Desk"] { volume.create_folder(folder) }
  oboe = add_part(edit volume, "/scan.pdf")
  volume.rename("/scan.pdf", "/.library/1.pdf")
  path = each("/.library/1.pdf", "/~Desk/1.pdf")
  volume.rename("/.library/1.pdf", path)
  volume.rename(path, "{path}.tmp")
  volume.create_file(path, "stranger")
  volume.rename("{path}.tmp", "/.library/2.pdf")
  expect answer(volume, oboe) == "original /.library/2.pdf"
}

test "a set-aside part that's saved by a rename comes back as its saved version" {
  var (volume, oboe) = with_backup("/Parts", "/Parts/~Sorting/oboe.pdf")
  save_by_rename(edit volume, "/Parts/~Sorting/oboe.pdf")
  volume.rename("/Parts/~Sorting/oboe.pdf", "/2.pdf")
  expect answer(volume, oboe) == "swapped_in /2.pdf"
}

test "another file under a lost backup's name can't take its bookmarks" {
  var (volume, oboe) = with_backup("/Parts", "/last.bak")
  if each(true, false) {
    volume.remove("/last.bak")
    volume.create_file("/last.bak", "tuba")
  } else {
    volume.create_file("/tuba.pdf", "tuba")
    volume.rename("/tuba.pdf", "/last.bak")
  }

  volume.rename("/last.bak", "/tuba.pdf")
  expect answer(volume, oboe) == "swapped_in /Parts/oboe.pdf"
}

test "a part that replaces a file from outside its hidden library is still at home there" {
  var volume = Volume.new(1)
  for folder in ["/.library", "/~Desk"] { volume.create_folder(folder) }
  oboe = add_part(edit volume, "/.library/1.pdf")
  _ = add_part(edit volume, "/~Desk/1.pdf")
  volume.rename("/~Desk/1.pdf", "/.library/2.pdf")
  volume.rename("/.library/1.pdf", "/.library/2.pdf")
  volume.rename("/.library/2.pdf", "/~Desk/1.pdf")
  volume.rename("/~Desk/1.pdf", "/~Desk/1.tmp")
  volume.create_file("/~Desk/1.pdf", "stranger")
  volume.rename("/~Desk/1.tmp", "/.library/3.pdf")
  expect answer(volume, oboe) == "original /.library/3.pdf"
}

test "a backup's own bookmark doesn't follow the save" {
  var (volume, oboe) = with_backup("/Parts", "/oboe.bak")
  backup = volume.bookmark("/oboe.bak")
  expect answer(volume, backup) == "original /oboe.bak"
  volume.rename("/oboe.bak", "/2.pdf")
  save_by_rename(edit volume, "/2.pdf")
  expect answer(volume, each(oboe, backup)) == "swapped_in /2.pdf"
}

test "a backup that comes back takes the bookmarks of earlier backups, and not of later ones" {
  var (volume, first) = with_backup("/Parts", "/1.bak")
  second = volume.bookmark("/Parts/oboe.pdf")
  volume.rename("/Parts/oboe.pdf", "/2.bak")
  third = add_part(edit volume, "/Parts/oboe.pdf")
  volume.rename("/Parts/oboe.pdf", "/3.bak")
  volume.create_file("/Parts/oboe.pdf", "fourth")
  volume.rename("/2.bak", "/2.pdf")
  expect answer(volume, first) == "original /1.bak, newer /2.pdf"
  expect answer(volume, second) == "original /2.pdf"
  expect answer(volume, third) == "original /3.bak, newer /Parts/oboe.pdf"
}

test "a set-aside part isn't a save of one that was thrown out while it was set aside" {
  var volume = Volume.new(1)
  volume.create_folder("/~Sorting")
  flute = add_part(edit volume, "/1.pdf")
  _ = add_part(edit volume, "/2.pdf")
  volume.rename("/1.pdf", "/~Sorting/1.pdf")
  volume.rename("/2.pdf", "/~Sorting/2.tmp")
  volume.remove("/~Sorting/1.pdf")
  volume.rename("/~Sorting/2.tmp", "/~Sorting/1.pdf")
  volume.rename("/~Sorting/1.pdf", "/3.pdf")
  expect answer(volume, flute) == "missing"
}

test "two set-aside parts that trade names aren't versions of each other" {
  var volume = Volume.new(1)
  volume.create_folder("/~Sorting")
  flute = add_part(edit volume, "/1.pdf")
  oboe = add_part(edit volume, "/2.pdf")
  volume.rename("/1.pdf", "/~Sorting/1.pdf")
  volume.rename("/2.pdf", "/2.tmp")
  volume.exchange("/~Sorting/1.pdf", "/2.tmp")
  expect answer(volume, flute) == "original /2.tmp"
  expect answer(volume, oboe) == "original /~Sorting/1.pdf"
}

test "each bookmark ends up with its own part, though only some parts have one" (seed: u64) {
  var volume = Volume.new(1), rng = random.new(seed), marks = List<Bookmark>()
  top = each("/Parts", "/.library")
  for folder in [top, "{top}/~Sorting"] { volume.create_folder(folder) }
  files = List.filled_by(4, number => volume.create_file("{top}/{number}.pdf", "scan"))
  marks.push(volume.bookmark("{top}/0.pdf"))
  for _ in 0..150 {
    path = volume.paths(files[rng.below(files.size)])[0]
    folder = if rng.chance(0.2) { "{top}/~Sorting" } else { "{top}" }
    extension = if rng.chance(0.3) { "tmp" } else { "pdf" }
    target = "{folder}/{rng.below(5)}.{extension}"
    if rng.chance(0.02) { marks.push(volume.bookmark(path)) }
    if volume.lookup(target) is none { volume.rename(path, target) }

    for mark in marks {
      now = volume.paths(mark.file)[0]
      if now.contains("~Sorting") or now.ends_with(".tmp") { continue }
      expect answer(volume, mark) == "original {now}"
    }
  }
}
