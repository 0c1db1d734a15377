import bookmarks { Volume }
import ./helpers { Story, answer, library, ordinary_name, save_by_rename }

test "a bookmark follows saves that rename a new file over the old, between moves" {
  var volume = library()
  mark = volume.bookmark("/Parts/flute.pdf")
  volume.rename("/Parts/flute.pdf", "/Archive/flute.pdf")
  save_by_rename(edit volume, "/Archive/flute.pdf", ordinary_name)
  save_by_rename(edit volume, "/Archive/flute.pdf", ordinary_name)
  volume.rename("/Archive/flute.pdf", "/flute 1.pdf")
  volume.create_file("/Parts/flute.pdf", "stranger")
  expect answer(volume, mark) == "swapped_in /flute 1.pdf"
}

test "a save of the stranger at the old path isn't taken for a save of the original" {
  var volume = library()
  mark = volume.bookmark("/Parts/flute.pdf")
  volume.rename("/Parts/flute.pdf", "/Archive/flute.pdf")
  volume.create_file("/Parts/flute.pdf", "stranger")
  save_by_rename(edit volume, "/Parts/flute.pdf", ordinary_name)
  expect answer(volume, mark) == "original /Archive/flute.pdf"
}

test "when one bookmarked file replaces another, both bookmarks follow it" {
  var volume = library()
  flute = volume.bookmark("/Parts/flute.pdf")
  oboe = volume.bookmark("/Parts/oboe.pdf")
  volume.rename("/Parts/oboe.pdf", "/Parts/flute.pdf")
  expect answer(volume, flute) == "swapped_in /Parts/flute.pdf"
  expect answer(volume, oboe) == "original /Parts/flute.pdf"
  save_by_rename(edit volume, "/Parts/flute.pdf", ordinary_name)
  volume.rename("/Parts/flute.pdf", "/duet.pdf")
  expect answer(volume, each(flute, oboe)) == "swapped_in /duet.pdf"
}

test "two parts that trade names keep their own bookmarks through later saves" {
  var volume = library()
  flute = volume.bookmark("/Parts/flute.pdf")
  volume.exchange("/Parts/flute.pdf", "/Parts/oboe.pdf")
  save_by_rename(edit volume, "/Parts/flute.pdf", ordinary_name)
  expect answer(volume, flute) == "original /Parts/oboe.pdf"
  save_by_rename(edit volume, "/Parts/oboe.pdf", ordinary_name)
  expect answer(volume, flute) == "swapped_in /Parts/oboe.pdf"
}

test "a kept backup is still the original, with the saved version beside it" {
  var volume = library()
  mark = volume.bookmark("/Parts/flute.pdf")
  volume.rename("/Parts/flute.pdf", "/Parts/flute.pdf~")
  volume.create_file("/Parts/flute.pdf", "second")
  expect answer(volume, mark) == "original /Parts/flute.pdf~, newer /Parts/flute.pdf"
  volume.rename("/Parts/flute.pdf", "/Parts/flute.pdf~")
  volume.create_file("/Parts/flute.pdf", "third")
  expect answer(volume, mark) == "swapped_in /Parts/flute.pdf"
}

test "a save is followed though its backup moves before the new version arrives" {
  var volume = library()
  volume.create_folder("/.Trash")
  mark = volume.bookmark("/Parts/flute.pdf")
  backup = each("/Parts/flute.bak", "/.Trash/flute.tmp", "/.Trash/flute.pdf")
  volume.rename("/Parts/flute.pdf", "/Parts/flute.tmp")
  volume.rename("/Parts/flute.tmp", backup)
  volume.create_file("/Parts/flute.pdf", "saved")
  expect answer(volume, mark) == "original {backup}, newer /Parts/flute.pdf"
  volume.remove(backup)
  volume.rename("/Parts/flute.pdf", "/flute.pdf")
  expect answer(volume, mark) == "swapped_in /flute.pdf"
}

test "a save is followed though the part has been through several scratch folders" {
  var volume = library(), path = "/Parts/flute.pdf"
  for folder in ["/~Sorting", "/~Desk", "/.Trash"] { volume.create_folder(folder) }
  mark = volume.bookmark(path)
  for next in ["/~Sorting/flute.pdf", "/~Desk/flute.pdf", "/~Desk/flute.bak", "/.Trash/flute.bak"] {
    volume.rename(path, next)
    path = next
  }

  volume.create_file("/~Desk/flute.pdf", "saved")
  expect answer(volume, mark) == "original /.Trash/flute.bak, newer /~Desk/flute.pdf"
}

test "a set-aside part is followed through a save that removes it first" {
  var volume = library()
  volume.create_folder("/~Sorting")
  mark = volume.bookmark("/Parts/flute.pdf")
  volume.rename("/Parts/flute.pdf", "/~Sorting/flute.pdf")
  volume.create_file("/~Sorting/flute.tmp", "saved")
  volume.remove("/~Sorting/flute.pdf")
  volume.rename("/~Sorting/flute.tmp", "/~Sorting/flute.pdf")
  volume.rename("/~Sorting/flute.pdf", "/Archive/flute.pdf")
  expect answer(volume, mark) == "swapped_in /Archive/flute.pdf"
}

test "a save that's undone leaves the bookmark with the original" {
  var volume = library()
  mark = volume.bookmark("/Parts/flute.pdf")
  volume.rename("/Parts/flute.pdf", "/Parts/flute.bak")
  volume.create_file("/Parts/flute.pdf", "half written")
  if each(true, false) { volume.remove("/Parts/flute.pdf") }
  volume.rename("/Parts/flute.bak", "/Parts/flute.pdf")
  expect answer(volume, mark) == "original /Parts/flute.pdf"
  save_by_rename(edit volume, "/Parts/flute.pdf", ordinary_name)
  expect answer(volume, mark) == "swapped_in /Parts/flute.pdf"
}

test "trading two parts' names by way of a temporary name isn't a save" {
  var volume = library()
  flute = volume.bookmark("/Parts/flute.pdf")
  volume.rename("/Parts/flute.pdf", "/Parts/x.tmp")
  volume.rename("/Parts/oboe.pdf", "/Parts/flute.pdf")
  volume.rename("/Parts/x.tmp", "/Parts/oboe.pdf")
  expect answer(volume, flute) == "original /Parts/oboe.pdf"
  save_by_rename(edit volume, "/Parts/oboe.pdf", ordinary_name)
  expect answer(volume, flute) == "swapped_in /Parts/oboe.pdf"
}

test "files that share a backup name aren't versions of each other" {
  var volume = library()
  flute = volume.bookmark("/Parts/flute.pdf")
  if each(true, false) { _ = volume.bookmark("/Parts/oboe.pdf") }
  volume.rename("/Parts/flute.pdf", "/last.bak")
  volume.rename("/Parts/oboe.pdf", "/last.bak")
  volume.create_file("/Parts/oboe.pdf", "oboe")
  volume.create_file("/Parts/flute.pdf", "flute")
  expect answer(volume, flute) == "swapped_in /Parts/flute.pdf"
}

test "once a stranger has had a removed part's name, its saves aren't the part's" {
  var volume = library()
  mark = volume.bookmark("/Parts/flute.pdf")
  volume.remove("/Parts/flute.pdf")
  volume.rename("/Parts/oboe.pdf", "/Parts/flute.pdf")
  volume.create_file("/oboe.tmp", "oboe")
  volume.remove("/Parts/flute.pdf")
  volume.rename("/oboe.tmp", "/Parts/flute.pdf")
  expect answer(volume, mark) == "last_name /Parts/flute.pdf"
}

test "a save with an unfamiliar backup name is still found, by a weaker clue" {
  var volume = library()
  mark = volume.bookmark("/Parts/flute.pdf")
  volume.rename("/Parts/flute.pdf", "/Archive/flute.pdf")
  volume.rename("/Archive/flute.pdf", "/Archive/flute.pdf;1")
  volume.create_file("/Archive/flute.pdf", "saved")
  volume.remove("/Archive/flute.pdf;1")
  expect answer(volume, mark) == "last_name /Archive/flute.pdf"
}

test "a folder doesn't take over from a file that was set aside" {
  var volume = library()
  mark = volume.bookmark("/Parts/flute.pdf")
  volume.rename("/Parts/flute.pdf", "/Parts/flute.old")
  volume.create_folder("/Parts/flute.pdf")
  expect answer(volume, mark) == "original /Parts/flute.old"
  volume.rename("/Parts/flute.old", "/flute.pdf")
  save_by_rename(edit volume, "/flute.pdf", ordinary_name)
  expect answer(volume, mark) == "swapped_in /flute.pdf"
}

test "a whole folder can be swapped in" {
  var volume = library()
  mark = volume.bookmark("/Parts")
  volume.create_folder("/Parts.new")
  volume.exchange("/Parts", "/Parts.new")
  volume.remove_all("/Parts.new")
  volume.rename("/Parts", "/Winds")
  expect answer(volume, mark) == "swapped_in /Winds"
}

test "a folder that's renamed over an empty one is its save" {
  var story = Story.new(["/Concert"])
  concert = story.bookmark("/Concert")
  story.play([
    :create_folder("/Draft"),
    :create_file("/Draft/flute.pdf"),
    :rename("/Draft", "/Concert"),
    :rename("/Concert", "/Gala"),
  ])

  expect story.answer(concert) == "swapped_in /Gala"
}

test "a backup is known by its extension, in capitals or not" {
  var story = Story.new([])
  flute = story.add_part("/flute.pdf")
  backup = each("/flute.orig", "/flute.temp", "/flute.BACKUP", "/flute.saved")
  story.play([
    :rename("/flute.pdf", backup),
    :create_file("/flute.pdf"),
    :remove(backup),
    :rename("/flute.pdf", "/flute1.pdf"),
  ])

  expected = if backup == "/flute.saved" { "missing" } else { "swapped_in /flute1.pdf" }
  expect story.answer(flute) == expected
}

test "a part that's set aside eleven times waits at its first eight names and its last" {
  var story = Story.new([])
  for depth in 1..=11 { story.play([:create_folder("/~".repeat(depth))]) }
  paths = List.filled_by(12, depth => "{"/~".repeat(depth)}/a")
  part = story.add_part(paths[0])
  for depth in 0..11 { story.play([:rename(paths[depth], paths[depth + 1])]) }
  nth = each(1..=11)
  story.play([:create_file(paths[nth - 1])])
  newer = if nth is 9 | 10 { "" } else { ", newer {paths[nth - 1]}" }
  expect story.answer(part) == "original {paths[11]}{newer}"
}
