// Rules about several calls. This file is only here for its proofs, and users can't import it.
import ./bookmarks { Bookmark, FileId, Volume }

pub type Change =
  | bookmark(Text)
  | write(FileId, List<u8>)
  | create_file(Text, List<u8>)
  | create_folder(Text)
  | link(Text, Text)
  | rename(Text, Text)
  | exchange(Text, Text)
  | remove(Text)
  | remove_all(Text)
  | sweep
  | take_image
  | reopen(u64)

// Once a bookmarked file is gone, nothing is ever called the original again, whatever is done to
// the volume before or after, and whichever file gets its record number.
pub fn is_never_mistaken(
  edit volume: Volume,
  path: Str,
  before: [Change],
  after: [Change],
) -> Bool {
  claim result

  mark = volume.bookmark(path) catch _ { return true }
  for change in before {
    invariant volume.has(mark.file) or volume.has_lost(mark.file)

    apply(edit volume, change) catch _ {}
  }

  if volume.has(mark.file) { return true }
  for change in after {
    invariant volume.has_lost(mark.file)

    apply(edit volume, change) catch _ {}
  }

  volume.resolve(mark) is not :original(_)
}

// While a bookmarked file survives, it's the answer, whatever has been put at its old path.
pub fn survivor_wins(edit volume: Volume, path: Str, changes: [Change]) -> Bool {
  claim result

  file = volume.lookup(path) else return true
  mark = volume.bookmark(path) catch _ { return false }
  for change in changes {
    invariant volume.has_file_of(mark) or volume.has_lost(file)

    apply(edit volume, change) catch _ {}
  }

  not volume.has(file) or (volume.resolve(mark) is :original(found) and found.file == file)
}

// An opened volume has the same file at each path, with the same contents.
pub fn opens_as_it_was(edit volume: Volume, serial: u64, path: Text) -> Bool {
  claim result

  opened = Volume.open(volume.take_image(), serial) catch _ { return true }
  if opened.lookup(path) != volume.lookup(path) { return false }
  file = volume.lookup(path) else return true
  if opened.kind(file) != volume.kind(file) { return false }
  contents = volume.read(file) catch _ { return true }
  (opened.read(file) == contents) catch _ { false }
}

// A volume and an opening of it are worked on apart, and each may be reopened under serial numbers
// that the other never has. A bookmark from one is then the original on the other exactly if both
// inherited its file, and it survives there.
pub fn copies_share_what_they_inherited(
  edit one: Volume,
  serials: Set<u64>,
  changes: [Change],
  other_serial: u64,
  other_changes: [Change],
) -> ProofOnly<Bool> {
  claim result

  if not serials.has(one.serial) or serials.has(other_serial) { return proof_only(true) }
  var other = Volume.open(one.take_image(), other_serial) catch _ { return proof_only(true) }
  for change in changes {
    invariant descends_from(one, old one, serials, true)

    if change is :reopen(serial) and not serials.has(serial) { continue }
    apply(edit one, change) catch _ {}
  }

  for change in other_changes {
    invariant descends_from(other, old one, serials, false)

    if change is :reopen(serial) and serials.has(serial) { continue }
    apply(edit other, change) catch _ {}
  }

  proof_only(
    every mark: Bookmark {
      if one.has_file_of(mark) or other.has_file_of(mark) {
        (one.has_file_of(mark) and other.has_file_of(mark))
          == ((old one).has(mark.file) and one.has(mark.file) and other.has(mark.file))
      }
    }
  )
}

// Whether each of the ancestor's files is here or lost, and every other file here was created under
// one of these serial numbers, or else under none of them.
spec fn descends_from(volume: Volume, ancestor: Volume, serials: Set<u64>, is_among: Bool) -> Bool {
  serials.has(volume.serial) == is_among and every file: FileId {
    if ancestor.has(file) {
      volume.origin(file) == ancestor.origin(file) or volume.has_lost(file)
    } else {
      if volume.origin(file) is some(origin) { serials.has(origin) == is_among }
    }
  }
}

fn apply(edit volume: Volume, change: Change) {
  match change {
    :bookmark(path) => _ = volume.bookmark(path)
    :write(file, contents) => volume.write(file, contents)
    :create_file(path, contents) => volume.create_file(path, contents)
    :create_folder(path) => volume.create_folder(path)
    :link(existing, path) => volume.link(existing, path)
    :rename(source, target) => volume.rename(source, target)
    :exchange(one, other) => volume.exchange(one, other)
    :remove(path) => volume.remove(path)
    :remove_all(path) => volume.remove_all(path)
    :sweep => volume.sweep()
    :take_image => _ = volume.take_image()
    :reopen(serial) => volume = Volume.open(volume.take_image(), serial)
  }
}
