// Libraries in hidden folders, whose temporary files, backups and trash are kept outside them.
import bookmarks { Bookmark, Volume }
import random
import ./helpers { answer }

const tops: List<Text> = ["/library", "/.library", "/.music.old"]

// A library of a flute part, which is bookmarked, and an oboe part.
fn library_in(top: Str) -> (Volume, Bookmark) {
  var volume = Volume.new(1)
  for folder in [top, "{top}/~Sorting", "/.Trash"] { volume.create_folder(folder) }
  for part in ["flute", "oboe"] { volume.create_file("{top}/{part}.pdf", part) }
  flute = volume.bookmark("{top}/flute.pdf")
  (volume, flute)
}

test "a save is followed though its scratch name is outside the library" {
  top = each(tops)
  var (volume, flute) = library_in(top)
  path = "{top}/flute.pdf"
  volume.create_file("/x.tmp", "saved")
  match each("removed", "exchanged", "set aside") {
    "removed" => {
      volume.remove(path)
      volume.rename("/x.tmp", path)
    }
    "exchanged" => {
      volume.exchange("/x.tmp", path)
      volume.remove("/x.tmp")
    }
    else => {
      volume.rename(path, "/flute.bak")
      volume.create_file(path, "saved")
      volume.remove("/flute.bak")
    }
  }

  volume.rename(path, "{top}/1.pdf")
  expect answer(volume, flute) == "swapped_in {top}/1.pdf"
}

test "a set-aside part that's saved from outside the library comes back as its saved version" {
  top = each(tops)
  var (volume, flute) = library_in(top)
  scratch = each("{top}/~Sorting/flute.pdf", "{top}/1.tmp")
  volume.rename("{top}/flute.pdf", scratch)
  volume.create_file("{top}/flute.pdf", "piccolo")
  volume.create_file("/x.tmp", "saved")
  volume.rename("/x.tmp", scratch)
  volume.rename(scratch, "{top}/1.pdf")
  expect answer(volume, flute) == "swapped_in {top}/1.pdf"
}

test "a part that's trashed over another isn't a version of it" {
  top = each(tops)
  var (volume, flute) = library_in(top)
  if each(true, false) { _ = volume.bookmark("{top}/oboe.pdf") }
  trashed = each("/.Trash/part.pdf", "/last.bak")
  volume.rename("{top}/flute.pdf", trashed)
  volume.rename("{top}/oboe.pdf", trashed)
  volume.rename(trashed, "{top}/oboe.pdf")
  expect answer(volume, flute) == "missing"
}

test "a bookmarked scan from outside the library can replace a part" {
  top = each(tops)
  var (volume, flute) = library_in(top)
  volume.create_file("/scan.pdf", "rescanned")
  _ = volume.bookmark("/scan.pdf")
  volume.rename("/scan.pdf", "{top}/flute.pdf")
  volume.rename("{top}/flute.pdf", "{top}/1.pdf")
  expect answer(volume, flute) == "swapped_in {top}/1.pdf"
}

test "however parts are trashed and restored, none is taken for a save of another" (seed: u64) {
  top = each(tops)
  var (volume, flute) = library_in(top), rng = random.new(seed)
  var marks: List<Bookmark> = [flute]
  for step in 0..60 {
    (part, sorted) = ("{top}/{step}.pdf", "{top}/~Sorting/{step}.pdf")
    trashed = ["/.Trash/part.pdf", "/.Trash/part.bak", "/last.bak", "{top}/last.bak"][rng.below(4)]
    if volume.lookup(trashed) is none or rng.chance(0.5) {
      volume.create_file(part, "scan")
      is_bookmarked = rng.chance(0.7)
      if is_bookmarked { marks.push(volume.bookmark(part)) }
      source = if is_bookmarked and rng.chance(0.3) { sorted } else { part }
      volume.rename(part, source)
      volume.rename(source, trashed)
    } else if rng.chance(0.5) {
      volume.remove(trashed)
    } else {
      volume.rename(trashed, part)
    }

    for mark in marks {
      found = answer(volume, mark)
      expect not found.starts_with("swapped_in") and not found.contains("newer")
    }
  }
}
