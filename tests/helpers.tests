import bookmarks { Bookmark, Volume }

// A volume with two parts in /Parts, and an empty /Archive.
pub fn library(serial: u64 = 1) -> Volume {
  var volume = Volume.new(serial)
  volume.create_folder("/Parts")
  volume.create_folder("/Archive")
  volume.create_file("/Parts/flute.pdf", "flute")
  volume.create_file("/Parts/oboe.pdf", "oboe")
  volume
}

// What a bookmark resolves to, as in "original /a" or "old_path /a".
pub fn answer(volume: Volume, mark: Bookmark) -> Text {
  match volume.resolve(mark) {
    :original(found) => {
      expect found.file == mark.file and volume.lookup(found.path) == found.file
      newer = found.newer else return "original {found.path}"
      expect newer.clue == :swapped_in and volume.lookup(newer.path) == newer.file
      "original {found.path}, newer {newer.path}"
    }
    :guess(guess) => {
      expect volume.lookup(guess.path) == guess.file
      "{guess.clue.name} {guess.path}"
    }
    :missing => "missing"
  }
}

// Takes an image, and goes on with it under the next serial number.
pub fn reopen(edit volume: Volume) { volume = Volume.open(volume.take_image(), volume.serial + 1) }
