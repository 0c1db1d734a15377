// The volumes and calls whose work test/no_scan.sh counts.
import bookmarks { Bookmark, Volume }
import ./helpers { answer, reopen }

// A volume with this many folders, bookmarked parts, kept backups and vacant names that wait for a
// save. They're all in the folder where `make_every_call` works. /concert holds the bookmark of a
// part that has been moved and saved this many times, in several ways. The volume has been reopened
// a twentieth as many times.
fn crowded(count: Int) -> Volume {
  var volume = Volume.new(1)
  volume.create_file("/horn 0", "scan")
  horn = volume.bookmark("/horn 0")
  volume.create_file("/concert", horn.to_bytes())
  for _ in 0..count / 20 { reopen(edit volume) }
  for number in 0..count {
    volume.link("/horn {number}", "/horn")
    volume.remove("/horn {number}")
    volume.rename("/horn", "/horn~")
    volume.create_file("/horn", "rescan")
    volume.rename("/horn", "/horn.tmp")
    volume.rename("/horn.tmp", "/horn {number + 1}")

    volume.create_folder("/{number}")
    volume.create_file("/{number}.pdf", "scan")
    volume.link("/{number}.pdf", "/{number}.link")
    _ = volume.bookmark("/{number}.link")
    volume.remove("/{number}.link")
    volume.rename("/{number}.pdf", "/{number}.bak")
    volume.create_file("/{number}.pdf", "rescan")
  }

  volume
}

// This leaves the volume with the names that it had.
fn make_every_call(edit volume: Volume) {
  horn = Bookmark.from_bytes(volume.read(volume.lookup("/concert") else panic("it's never moved")))
  expect answer(volume, horn).starts_with("swapped_in /horn ")

  folder = volume.create_folder("/Brahms")
  oboe = volume.create_file("/oboe.pdf", "scan")
  volume.link("/oboe.pdf", "/Brahms/oboe.pdf")
  mark = volume.bookmark("/Brahms/oboe.pdf")
  volume.rename("/Brahms", "/Winds")
  volume.write(oboe, "cues")
  expect volume.has(oboe) and volume.kind(oboe) == :file and volume.read(oboe) == "cues".bytes
  expect volume.paths(oboe) == ["/Winds/oboe.pdf", "/oboe.pdf"]
  expect volume.paths(folder) == ["/Winds"] and volume.list(folder) == ["oboe.pdf"]

  volume.remove_all("/Winds")
  volume.rename("/oboe.pdf", "/oboe.bak")
  volume.create_file("/oboe.pdf", "saved")
  expect answer(volume, mark) == "original /oboe.bak, newer /oboe.pdf"
  volume.rename("/oboe.bak", "/oboe.pdf")
  volume.create_file("/oboe.tmp", "saved")
  volume.exchange("/oboe.tmp", "/oboe.pdf")
  volume.remove("/oboe.tmp")
  expect answer(volume, mark) == "swapped_in /oboe.pdf" and volume.paths(oboe) == []
  volume.create_file("/sedX41k", "saved")
  volume.rename("/oboe.pdf", "/oboe.bak")
  volume.rename("/sedX41k", "/oboe.pdf")
  volume.remove("/oboe.bak")
  expect answer(volume, mark) == "swapped_in /oboe.pdf"
  volume.remove("/oboe.pdf")
  expect answer(volume, mark) == "missing"
}

test "every call works among other bookmarked parts, again and again" {
  var volume = crowded(10)
  for _ in 0..3 { make_every_call(edit volume) }
}
