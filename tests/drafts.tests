// Saves by way of a backup and a draft, as `sed -i.bak` makes them. A draft is a new file beside
// the part, and may have an ordinary name.
import bookmarks { Bookmark, Volume }
import ./helpers { add_part, answer }

fn with_flute() -> (Volume, Bookmark) {
  var volume = Volume.new(1)
  for folder in ["/Parts", "/Archive"] { volume.create_folder(folder) }
  flute = add_part(edit volume, "/Parts/flute.ly")
  (volume, flute)
}

fn save_from_draft(edit volume: Volume, path: Str, suffix: Str = ".bak") {
  draft = "{path.cut_last('/').0}/sedX41k"
  volume.create_file(draft, "saved")
  volume.rename(path, "{path}{suffix}")
  volume.rename(draft, path)
}

test "the saved version is offered beside its backup, and followed once that's gone" {
  var (volume, flute) = with_flute()
  save_from_draft(edit volume, "/Parts/flute.ly")
  expect answer(volume, flute) == "original /Parts/flute.ly.bak, newer /Parts/flute.ly"
  volume.remove("/Parts/flute.ly.bak")
  volume.rename("/Parts/flute.ly", "/Archive/flute.ly")
  expect answer(volume, flute) == "swapped_in /Archive/flute.ly"
}

test "a second save is followed though its backup replaces the first" {
  var (volume, flute) = with_flute()
  for _ in 0..2 { save_from_draft(edit volume, "/Parts/flute.ly") }
  volume.rename("/Parts/flute.ly", "/Archive/flute.ly")
  expect answer(volume, flute) == "swapped_in /Archive/flute.ly"
}

test "a hard link is saved inside a hidden library" {
  var (volume, flute) = with_flute()
  volume.rename("/Parts", "/.library")
  volume.link("/.library/flute.ly", "/Archive/flute.ly")
  save_from_draft(edit volume, "/.library/flute.ly")
  volume.remove("/.library/flute.ly.bak")
  expect answer(volume, flute) == "original /Archive/flute.ly, newer /.library/flute.ly"
}

test "a folder is saved as a file is" {
  var (volume, _) = with_flute()
  parts = volume.bookmark("/Parts")
  volume.create_folder("/sedX41k")
  volume.rename("/Parts", "/Parts.bak")
  volume.rename("/sedX41k", "/Parts")
  expect answer(volume, parts) == "original /Parts.bak, newer /Parts"
  volume.remove_all("/Parts.bak")
  volume.rename("/Parts", "/Winds")
  expect answer(volume, parts) == "swapped_in /Winds"
}

test "a neighbor isn't a save if a bookmark of its earlier version follows it" {
  var (volume, flute) = with_flute()
  oboe = add_part(edit volume, "/Parts/oboe.ly")
  save_from_draft(edit volume, "/Parts/oboe.ly")
  volume.remove("/Parts/oboe.ly.bak")
  volume.rename("/Parts/flute.ly", "/Parts/flute.ly.bak")
  volume.rename("/Parts/oboe.ly", "/Parts/flute.ly")
  expect answer(volume, flute) == "original /Parts/flute.ly.bak"
  expect answer(volume, oboe) == "swapped_in /Parts/flute.ly"
}

test "a file that has lost its bookmarks to a restored backup can be a save" {
  var (volume, flute) = with_flute()
  for suffix in [".1.bak", ".2.bak"] { save_from_draft(edit volume, "/Parts/flute.ly", suffix) }
  volume.rename("/Parts/flute.ly.1.bak", "/Parts/1.ly")
  volume.rename("/Parts/1.ly", "/Parts/1.bak")
  volume.rename(each("/Parts/flute.ly", "/Parts/flute.ly.2.bak"), "/Parts/1.ly")
  expect answer(volume, flute) == "original /Parts/1.bak, newer /Parts/1.ly"
}

test "a backup that has lost its bookmarks counts as created at a set-aside part's name" {
  var (volume, flute) = with_flute()
  for suffix in [".1.bak", ".2.bak"] { save_from_draft(edit volume, "/Parts/flute.ly", suffix) }
  volume.rename("/Parts/flute.ly.1.bak", "/Parts/1.ly")
  volume.rename("/Parts/1.ly", "/Parts/1.tmp")
  volume.rename("/Parts/1.tmp", "/Parts/.1.tmp")
  if each("created", "renamed") == "created" {
    volume.create_file("/Parts/1.tmp", "saved")
  } else {
    volume.rename("/Parts/flute.ly.2.bak", "/Parts/1.tmp")
  }

  expect answer(volume, flute) == "original /Parts/.1.tmp, newer /Parts/1.tmp"

  // If it were still a backup, this would be the next backup, and not its save.
  volume.create_file("/Parts/sedX41k", "saved")
  volume.rename("/Parts/sedX41k", "/Parts/1.tmp")
  expect answer(volume, flute) == "original /Parts/.1.tmp, newer /Parts/1.tmp"
}

test "a set-aside neighbor isn't a save, though its bookmarks are with a stranger for now" {
  var (volume, flute) = with_flute()
  _ = add_part(edit volume, "/Parts/oboe.ly")
  volume.create_folder("/~Sorting")
  for name in ["flute.ly", "oboe.ly"] { volume.rename("/Parts/{name}", "/~Sorting/{name}") }
  volume.create_file("/Parts/oboe.ly", "stranger")
  volume.rename("/~Sorting/flute.ly", "/~Sorting/x.tmp")
  volume.rename("/~Sorting/oboe.ly", "/~Sorting/flute.ly")
  expect answer(volume, flute) == "original /~Sorting/x.tmp"
}

test "a file from an ordinary name in another folder isn't a save, and nor is a link" {
  var (volume, flute) = with_flute()
  for path in ["/Archive/horn.ly", "/Parts/sedX41k"] { volume.create_file(path, "horn") }
  volume.rename("/Parts/flute.ly", "/Parts/flute.ly.bak")
  if each("renamed", "linked") == "renamed" {
    volume.rename("/Archive/horn.ly", "/Parts/flute.ly")
  } else {
    volume.link("/Parts/sedX41k", "/Parts/flute.ly")
  }

  expect answer(volume, flute) == "original /Parts/flute.ly.bak"
}

test "a file from an ordinary name isn't a save of a part that was merely removed" {
  var (volume, flute) = with_flute()
  volume.create_file("/Parts/sedX41k", "saved")
  volume.remove("/Parts/flute.ly")
  volume.rename("/Parts/sedX41k", "/Parts/flute.ly")
  expect answer(volume, flute) == "last_name /Parts/flute.ly"
}
