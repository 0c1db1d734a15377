// A simulated volume whose files have lasting identities, and bookmarks that follow those files.

pub module

import crc
import ./src/bookmark
import ./src/identities
import ./src/image { Image }
import ./src/lineage { Lineage }
import ./src/resolution { saved_version }
import ./src/scratch { path_shift }
import ./src/trails { Arrival, Trails }
import ./src/tree { Place, Tree }

pub type ImageCount = lineage.ImageCount

pub type Bookmark = bookmark.Bookmark
pub type Clue = resolution.Clue
pub type FileId = identities.FileId
pub type Guess = resolution.Guess
pub type Kind = tree.Kind
pub type Original = resolution.Original
pub type Refusal = tree.Refusal
pub type Resolution = resolution.Resolution
pub type Unopenable = image.Unopenable
pub type Unreadable = bookmark.Unreadable

// A volume can't be copied, since two copies would give one identity to different files.
pub unique type Volume { pub readonly serial: u64, lineage: Lineage, tree: Tree, trails: Trails }
  claim @serial == @lineage.serial
  // Each file has a name, so none is cut off from the root.
  claim @tree.names_every_file()
  // Once a file is gone, no change gives its identity to another.
  claim every pub method {
    every file: FileId { not (old self).has_lost(file) or @has_lost(file) }
  }
  claim every pub method {
    every file: FileId { not (old self).has(file) or @has(file) or @has_lost(file) }
  }
  // A file keeps its origin, and a new one has this volume's serial number for its origin.
  claim every pub method {
    @serial == old @serial and every file: FileId {
      if @has(file) { @origin(file) == ((old self).origin(file) else @serial) }
    }
  }
  // Only removing or replacing a name can destroy a file.
  claim every pub method except [rename, remove, remove_all] { @spares_all_but(none, old self) }
  // A change that's refused leaves the volume as it was.
  claim every pub method {
    if fails { identical(self, old self) }
  }

// Returns a volume with only its root folder. Bookmarks tell volumes apart by their serial
// numbers, so each volume needs its own, such as a random one.
pub fn Volume.new(serial: u64) -> Volume {
  // It inherits nothing, so no unrelated volume's bookmark can find an original here.
  claim every file: FileId {
    if result.has(file) { result.origin(file) == serial }
  }

  Volume { serial, lineage: Lineage.new(serial), tree: Tree.new(serial), trails: Trails.new() }
}

// Returns the volume as bytes, for `Volume.open`. It stays in use, and no answer changes. It counts
// its images, so that an opening can tell which bookmarks came later, which is why this edits it.
pub fn Volume.take_image(edit self) -> List<u8> {
  claim @is_kept_in(result)

  Image { lineage: @lineage.take_image(), tree: @tree.image(), trails: @trails.image() }.to_bytes()
}

// Returns the volume as it was when the image was taken, but with this serial number. Each opening
// needs its own, even of the same image, and only those of its ancestors can be refused.
pub fn Volume.open(stored: [u8], serial: u64) -> Volume fails Unopenable {
  claim every closed: Volume {
    if closed.is_kept_in(stored) and succeeds { result.matches(closed) }
  }

  claim if succeeds {
    end = stored.size - 4
    result.serial == serial and end > 0 and stored.load_le32(end) == crc.crc32c(0, stored[..end])
  }

  claim terminates

  saved = Image.from_bytes(stored)
  files = Tree.open(take saved.tree) else fail :damaged
  trails = Trails.open(take saved.trails, files) else fail :damaged
  ancestry = Lineage.open(take saved.lineage, serial) else fail :used_serial
  Volume { serial, lineage: ancestry, tree: files, trails }
}

// Bookmarks the file or folder that has this path. From then on the volume follows that name
// through replacement saves, which is why this edits it.
pub fn Volume.bookmark(edit self, path: Str) -> Bookmark fails Refusal {
  claim if succeeds {
    result.serial == @serial and @kind(result.file) == result.kind and @has_file_of(result)
  }

  claim if succeeds {
    @lookup(path) == result.file and @lookup(result.path) == result.file
  }

  bookmark.issue(@lineage, @tree, edit @trails, @tree.locate(path))
}

// Finds the bookmarked file, wherever it is now. Once that's gone, it makes the best guess that it
// can, and says what the guess rests on.
pub fn Volume.resolve(self, mark: Bookmark) -> Resolution {
  // The answer is the original exactly when the bookmarked file survives on this volume.
  claim (result is :original(_)) == @has_file_of(mark)
  claim if result is :original(found) { found.file == mark.file }

  // A guess is a file that exists, and is of the bookmarked kind.
  claim if result is :guess(guess) { @kind(guess.file) == mark.kind }

  // So is a newer version, which is never the original itself.
  claim if result is :original(found) and found.newer is some(newer) {
    @has(newer.file)
      and @kind(newer.file) == mark.kind
      and newer.file != found.file
      and newer.clue == :swapped_in
  }

  // Each path in the answer leads to the file that it's given for. Nothing is called missing while
  // a file of its kind has its old path.
  claim match result {
    :original(found) => @lookup(found.path) == found.file
      and if found.newer is some(newer) { @lookup(newer.path) == newer.file }
    :guess(guess) => @lookup(guess.path) == guess.file
    :missing => if @lookup(mark.path) is some(file) { @kind(file) != mark.kind }
  }

  claim terminates

  resolution.resolve(mark, @lineage, @tree, @trails)
}

// Returns the file or folder that has this path, if any does.
pub fn Volume.lookup(self, path: Str) -> FileId? {
  claim terminates
  claim never panics

  @tree.lookup(path)
}

// Returns all of the file's current paths, sorted, and no paths once the file is gone. The time
// that it takes depends on those paths, and not on the size of the volume.
pub fn Volume.paths(self, file: FileId) -> List<Text> {
  // Each of these paths leads to the file, and has no extra slashes.
  claim every path in result {
    @lookup(path) == file and path.bytes == tree.tidied(path.bytes)
  }

  // No other path does, apart from these with extra slashes.
  claim every path: Text {
    if @lookup(path) == file {
      any found in result { found.bytes == tree.tidied(path.bytes) }
    }
  }

  // They're in order, and none is given twice.
  claim every at in 1..result.size { result[at - 1] < result[at] }

  // A file exists just as long as it has a path.
  claim @has(file) == not result.is_empty()

  claim terminates

  @tree.paths(file)
}

// Whether the file still exists, under any name.
pub fn Volume.has(self, file: FileId) -> Bool { @tree.has(file) }

// Returns none once the file is gone.
pub fn Volume.kind(self, file: FileId) -> Kind? {
  claim never panics

  @tree.kind(file)
}

// Returns the names in a folder, sorted.
pub fn Volume.list(self, folder: FileId) -> List<Text> fails Refusal { @tree.list(folder) }

pub fn Volume.read(self, file: FileId) -> [u8] fails Refusal { @tree.read(file) }

// Replaces a file's contents in place, so it keeps its identity.
pub fn Volume.write(edit self, file: FileId, contents: [u8]) fails Refusal {
  @tree.write(file, contents)
}

// Creates a file in a folder that exists, under a name that doesn't.
pub fn Volume.create_file(edit self, path: Str, contents: [u8]) -> ignorable FileId fails Refusal {
  place = @tree.locate(path)
  file = @tree.create_file(place, contents, @serial)
  @trails.created(Arrival { file, kind: :file, place })
  file
}

// Creates a folder in a folder that exists, under a name that doesn't.
pub fn Volume.create_folder(edit self, path: Str) -> ignorable FileId fails Refusal {
  place = @tree.locate(path)
  file = @tree.create_folder(place, @serial)
  @trails.created(Arrival { file, kind: :folder, place })
  file
}

// Gives a file another name, as a hard link does. A folder can have only one.
pub fn Volume.link(edit self, existing: Str, path: Str) fails Refusal {
  (old_place, place) = (@tree.locate(existing), @tree.locate(path))
  file = @tree.link(old_place, place)
  @trails.linked(@tree, old_place, Arrival { file, kind: :file, place })
}

// Moves or renames a file or a folder, which keeps its identity. As in POSIX, a file replaces a
// file at the target, and a folder replaces an empty folder. If both paths already lead to the
// same file, nothing changes.
pub fn Volume.rename(edit self, source: Str, target: Str) fails Refusal {
  claim @spares_all_but((old self).lookup(target), old self)
  claim if (old self).lookup(source) is some(moved) { @has(moved) }

  (old_place, new_place) = (@tree.locate(source), @tree.locate(target))
  file = @tree.rename(old_place, new_place) else return
  @trails.renamed(@tree, old_place, arrival(@tree, file, new_place), path_shift(source, target))
}

// Makes two files, or two folders, trade names in one step. Each keeps its identity.
pub fn Volume.exchange(edit self, one: Str, other: Str) fails Refusal {
  (one_place, other_place) = (@tree.locate(one), @tree.locate(other))
  (one_file, other_file) = @tree.exchange(one_place, other_place) else return
  at_one = arrival(@tree, one_file, one_place)
  at_other = arrival(@tree, other_file, other_place)
  @trails.exchanged(@tree, at_one, at_other)
}

// Removes a name of a file, or an empty folder. A file is gone once it has no names.
pub fn Volume.remove(edit self, path: Str) fails Refusal {
  claim @spares_all_but((old self).lookup(path), old self)

  @tree.remove(@tree.locate(path), (place, file, left) => @trails.removed(place, file, left))
}

// Removes a name and everything under it. Files that also have names elsewhere survive.
pub fn Volume.remove_all(edit self, path: Str) fails Refusal {
  @tree.remove_all(@tree.locate(path), (place, file, left) => @trails.removed(place, file, left))
}

// Forgets each file or folder that's been thrown out, which is one whose bookmarks have no file
// left to follow. They're no longer guessed by its last name, and its vacant names stop waiting.
// Don't sweep during a save, since a part that an editor has just removed looks the same.
pub fn Volume.sweep(edit self) {
  // No file, name, id or contents changes.
  claim @matches(old self)

  // Each bookmark is offered the same saved version as before, if any.
  claim every mark: Bookmark {
    if (old self).resolve(mark) returns before {
      if @resolve(mark) returns after { saved_version(after) == saved_version(before) }
    }
  }

  @trails.sweep(@tree)
}

// The serial number of the volume that created the file, or none once it's gone.
pub spec fn Volume.origin(self, file: FileId) -> u64? {
  claim (result is not none) == @has(file)

  @tree.origin(file)
}

// Whether the very file that was bookmarked is on this volume.
pub spec fn Volume.has_file_of(self, mark: Bookmark) -> Bool { @origin(mark.file) == mark.origin }

// Whether these bytes are an image of the volume's files, as they are now.
pub spec fn Volume.is_kept_in(self, stored: [u8]) -> Bool {
  any saved: Image { saved.is_stored_as(stored) and @tree.is_kept_in(saved.tree) }
}

// Whether two volumes have the same files, with the same ids, origins, names and contents, and have
// lost the same ones.
pub spec fn Volume.matches(self, other: Volume) -> Bool {
  claim if result {
    every path: Text { @lookup(path) == other.lookup(path) }
  } by {
    tree.lookups_match(@tree, other.tree)
  }

  @tree.matches(other.tree)
}

// Whether the file was once on this volume, and is gone.
pub spec fn Volume.has_lost(self, file: FileId) -> Bool {
  claim if result { not @has(file) }

  @tree.has_ended(file)
}

// Whether each file from before is still there and of the same kind, with one possible exception.
pub spec fn Volume.spares_all_but(self, lost: FileId?, before: Volume) -> Bool {
  every file: FileId {
    if before.has(file) and file != lost { @kind(file) == before.kind(file) }
  }
}

fn arrival(files: Tree, file: FileId, place: Place) -> Arrival {
  from place

  Arrival { file, kind: files.kind(file) else panic("a named file exists"), place }
}
