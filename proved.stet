// Rules about several calls. This file is only here for its proofs, and users can't import it.
import ./bookmarks { Bookmark, FileId, Volume }

pub type Change =
  | bookmark(Text)
  | write(FileId, List<u8>)
  | create_file(Text, List<u8>)
  | create_folder(Text)
  | link(Text, Text)
  | rename(Text, Text)
  | exchange(Text, Text)
  | remove(Text)
  | remove_all(Text)

// Once a bookmarked file is gone, nothing is ever called the original again, whatever is done to
// the volume before or after, and whichever file gets its record number.
pub fn is_never_mistaken(
  edit volume: Volume,
  path: Str,
  before: [Change],
  after: [Change],
) -> Bool {
  claim result

  mark = volume.bookmark(path) catch _ { return true }
  for change in before {
    invariant volume.has(mark.file) or volume.has_lost(mark.file)

    apply(edit volume, change) catch _ {}
  }

  if volume.has(mark.file) { return true }
  for change in after {
    invariant volume.has_lost(mark.file)

    apply(edit volume, change) catch _ {}
  }

  volume.resolve(mark) is not :original(_)
}

// While a bookmarked file survives, it's the answer, whatever has been put at its old path.
pub fn survivor_wins(edit volume: Volume, path: Str, changes: [Change]) -> Bool {
  claim result

  file = volume.lookup(path) else return true
  mark = volume.bookmark(path) catch _ { return false }
  for change in changes {
    invariant volume.has_file_of(mark) or volume.has_lost(file)

    apply(edit volume, change) catch _ {}
  }

  not volume.has(file) or (volume.resolve(mark) is :original(found) and found.file == file)
}

fn apply(edit volume: Volume, change: Change) {
  match change {
    :bookmark(path) => _ = volume.bookmark(path)
    :write(file, contents) => volume.write(file, contents)
    :create_file(path, contents) => volume.create_file(path, contents)
    :create_folder(path) => volume.create_folder(path)
    :link(existing, path) => volume.link(existing, path)
    :rename(source, target) => volume.rename(source, target)
    :exchange(one, other) => volume.exchange(one, other)
    :remove(path) => volume.remove(path)
    :remove_all(path) => volume.remove_all(path)
  }
}
