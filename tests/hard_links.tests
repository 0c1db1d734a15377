// Which of a file's names its bookmark follows, through saves and removals.
import bookmarks { Bookmark, Volume }
import random
import ./helpers { answer, library, ordinary_name, save_by_rename }

test "each hard link's bookmark follows the saves of its own name" {
  var volume = library()
  volume.link("/Parts/flute.pdf", "/Archive/flute.pdf")
  part = volume.bookmark("/Parts/flute.pdf")
  archived = volume.bookmark("/Archive/flute.pdf")
  save_by_rename(edit volume, "/Parts/flute.pdf", ordinary_name)
  expect answer(volume, part) == "original /Archive/flute.pdf, newer /Parts/flute.pdf"
  expect answer(volume, archived) == "original /Archive/flute.pdf"
  save_by_rename(edit volume, "/Archive/flute.pdf", ordinary_name)
  expect answer(volume, part) == "swapped_in /Parts/flute.pdf"
  expect answer(volume, archived) == "swapped_in /Archive/flute.pdf"
}

test "when the bookmarked name is removed, the saves of a surviving name are followed" {
  var volume = library()
  volume.link("/Parts/flute.pdf", "/Archive/flute.pdf")
  mark = volume.bookmark("/Archive/flute.pdf")
  if each(true, false) { _ = volume.bookmark("/Parts/flute.pdf") }
  volume.remove_all(each("/Archive", "/Archive/flute.pdf"))
  expect answer(volume, mark) == "original /Parts/flute.pdf"
  save_by_rename(edit volume, "/Parts/flute.pdf", ordinary_name)
  volume.link("/Parts/flute.pdf", "/flute.pdf")
  volume.remove("/Parts/flute.pdf")
  save_by_rename(edit volume, "/flute.pdf", ordinary_name)
  expect answer(volume, mark) == "swapped_in /flute.pdf"
}

test "a surviving name is also followed when the bookmarked one goes by way of the trash" {
  var volume = library()
  volume.create_folder("/.Trash")
  volume.link("/Parts/flute.pdf", "/Archive/flute.pdf")
  mark = volume.bookmark("/Archive/flute.pdf")
  volume.rename("/Archive/flute.pdf", "/.Trash/part.pdf")
  if each("emptied", "overwritten") == "emptied" {
    volume.remove_all("/.Trash")
  } else {
    volume.rename("/Parts/oboe.pdf", "/.Trash/part.pdf")
  }

  expect answer(volume, mark) == "original /Parts/flute.pdf"
  save_by_rename(edit volume, "/Parts/flute.pdf", ordinary_name)
  expect answer(volume, mark) == "swapped_in /Parts/flute.pdf"

  // It may have been an editor's backup after all.
  volume.create_file("/Archive/flute.pdf", "saved")
  expect answer(volume, mark) == "swapped_in /Archive/flute.pdf"
}

test "a save that removes one hard link first leaves the other's bookmark alone" {
  var volume = library()
  volume.link("/Parts/flute.pdf", "/Archive/flute.pdf")
  part = volume.bookmark("/Parts/flute.pdf")
  archived = volume.bookmark("/Archive/flute.pdf")
  volume.create_file("/flute.tmp", "saved")
  volume.remove("/Parts/flute.pdf")
  volume.rename("/flute.tmp", "/Parts/flute.pdf")
  expect answer(volume, archived) == "original /Archive/flute.pdf"
  save_by_rename(edit volume, "/Archive/flute.pdf", ordinary_name)
  expect answer(volume, part) == "swapped_in /Parts/flute.pdf"
}

test "a move by a link and a removal leaves the same clues as a rename" (seed: u64) {
  var renamed = Volume.new(1), linked = Volume.new(1), rng = random.new(seed)
  var marks = List<(Bookmark, Bookmark)>()
  for _ in 0..100 {
    (path, target) = ("/{rng.below(6)}.pdf", "/{rng.below(6)}.pdf")
    if renamed.lookup(path) is none {
      renamed.create_file(path, "scan")
      linked.create_file(path, "scan")
    } else if rng.chance(0.3) {
      marks.push((renamed.bookmark(path), linked.bookmark(path)))
    } else if rng.chance(0.3) {
      renamed.remove(path)
      linked.remove(path)
    } else if renamed.lookup(target) is none {
      renamed.rename(path, target)
      linked.link(path, target)
      linked.remove(path)
    } else {
      renamed.rename(path, target)
      linked.rename(path, target)
    }

    for (one, other) in marks { expect answer(linked, other) == answer(renamed, one) }
  }
}
