// What the other tests share. This file has no tests of its own.
import bookmarks { Bookmark, Volume }
import crc
import ./model { Change, make }

// A volume with two parts in /Parts, and an empty /Archive.
pub fn library(serial: u64 = 1) -> Volume {
  var volume = Volume.new(serial)
  volume.create_folder("/Parts")
  volume.create_folder("/Archive")
  volume.create_file("/Parts/flute.pdf", "flute")
  volume.create_file("/Parts/oboe.pdf", "oboe")
  volume
}

// What a bookmark resolves to, as in "original /a" or "old_path /a".
pub fn answer(volume: Volume, mark: Bookmark) -> Text {
  match volume.resolve(mark) {
    :original(found) => {
      expect found.file == mark.file and volume.lookup(found.path) == found.file
      newer = found.newer else return "original {found.path}"
      expect newer.clue == :swapped_in and volume.lookup(newer.path) == newer.file
      "original {found.path}, newer {newer.path}"
    }
    :guess(guess) => {
      expect volume.lookup(guess.path) == guess.file
      "{guess.clue.name} {guess.path}"
    }
    :missing => "missing"
  }
}

// Takes an image, and goes on with it under the next serial number.
pub fn reopen(edit volume: Volume) { volume = Volume.open(volume.take_image(), volume.serial + 1) }

// Creates a file and bookmarks it.
pub fn add_part(edit volume: Volume, path: Str, reopens_halfway: Bool = false) -> Bookmark {
  volume.create_file(path, "scan")
  if reopens_halfway { reopen(edit volume) }
  volume.bookmark(path)
}

// A rename over a part is a save even from a name such as this, which isn't a scratch name.
pub const ordinary_name = "/sedX41k"

// Writes a new file at `source`, and renames it over the path.
pub fn save_by_rename(
  edit volume: Volume,
  path: Str,
  source: Str = "/x.tmp",
  reopens_halfway: Bool = false,
) {
  volume.create_file(source, "saved")
  if reopens_halfway { reopen(edit volume) }
  volume.rename(source, path)
}

// Ends these bytes as a stored bookmark or an image ends.
pub fn with_checksum(body: [u8]) -> List<u8> { concat([body, crc.crc32c(0, body).le_bytes()]) }

// Each story is played twice, and once with the volume reopened after each step.
pub data Story { volume: Volume = Volume.new(1), is_reopened: Bool }

pub fn Story.new(folders: [Str]) -> Story {
  var story = Story { is_reopened: each(false, true) }
  for folder in folders { story.play([:create_folder(folder)]) }
  story
}

pub fn Story.end_step(edit self) {
  if @is_reopened { reopen(edit @volume) }
}

pub fn Story.play(edit self, changes: [Change]) {
  for change in changes {
    make(edit @volume, change)
    @end_step()
  }
}

pub fn Story.bookmark(edit self, path: Str) -> Bookmark { @store(@volume.bookmark(path)) }

pub fn Story.add_part(edit self, path: Str) -> Bookmark {
  @store(add_part(edit @volume, path, reopens_halfway: @is_reopened))
}

// Ends a step that made a bookmark, and reads that back from its bytes.
fn Story.store(edit self, mark: Bookmark) -> Bookmark {
  @end_step()
  Bookmark.from_bytes(mark.to_bytes())
}

pub fn Story.save(edit self, path: Str) {
  save_by_rename(edit @volume, path, reopens_halfway: @is_reopened)
  @end_step()
}

pub fn Story.sweep(edit self) {
  @volume.sweep()
  @end_step()
}

pub fn Story.answer(self, mark: Bookmark) -> Text { answer(@volume, mark) }
