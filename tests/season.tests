// Random seasons in a library. A part is known by what's written in it, so these tests judge a
// bookmark without knowing how the volume follows it.
import bookmarks { Bookmark, FileId, Volume }
import random { Rng }

type Step =
  | write_temporary
  | write_draft
  | write_part
  | set_aside
  | link_backup
  | hide_backup
  | unhide_backup
  | remove_hidden
  | remove_part
  | rename_temporary
  | rename_draft
  | link_temporary
  | exchange_temporary
  | remove_temporary
  | remove_backup

// The ways that editors save. A temporary file has a scratch name. A draft is beside the part, and
// may be called anything.
const saves: List<List<Step>> = [
  [:write_temporary, :rename_temporary],
  [:write_temporary, :remove_part, :rename_temporary],
  [:write_temporary, :remove_part, :link_temporary, :remove_temporary],
  [:write_temporary, :exchange_temporary, :remove_temporary],
  [:write_temporary, :set_aside, :rename_temporary, :remove_backup],
  [:write_temporary, :link_backup, :rename_temporary, :remove_backup],
  [:set_aside, :write_part, :remove_backup],
  [:set_aside, :remove_backup, :write_part],
  [:set_aside, :write_part],
  [:set_aside, :hide_backup, :write_part, :remove_hidden],
  [:set_aside, :hide_backup, :unhide_backup, :write_part],
  [:write_temporary, :set_aside, :hide_backup, :remove_hidden, :rename_temporary],
  [:write_draft, :set_aside, :rename_draft],
  [:write_draft, :set_aside, :rename_draft, :remove_backup],
  [:set_aside, :write_draft, :hide_backup, :remove_hidden, :rename_draft],
]

// `unsaved` is what's left of the save that's under way. Parts that have the same contents are hard
// links to one file, until one of them is saved.
data Part {
  folder: FileId,
  name: Text,
  contents: Text,
  version: Int = 0,
  unsaved: List<Step> = [],
  marks: List<Bookmark> = [],
}

// A bookmark whose own name was removed. It has to follow one of these parts, and keep to it.
data Stray { mark: Bookmark, parts: List<Int> }

// Editors keep their scratch files beside each part, or else in the root. Some give a temporary
// file an ordinary name in a hidden folder, and keep just the backups beside the part.
type ScratchPlace = beside | in_root | in_hidden_folder

// `top` is the path of the folder that holds the library, and is empty for the root. `trashed` has
// the folder and name that each trashed part had.
data Library {
  top: Text,
  scratch_place: ScratchPlace,
  volume: Volume = Volume.new(1),
  folders: List<FileId> = [],
  parts: List<Part> = [],
  strays: List<Stray> = [],
  trashed: List<(FileId, Text)> = [],
}

// A library of four parts, each in its own folder.
fn Library.new(top: Str, scratch_place: ScratchPlace = :beside) -> Library {
  var library = Library { top, scratch_place }
  library.volume.create_folder("/.TemporaryItems")
  if not top.is_empty() { library.volume.create_folder(top) }
  for number in 0..4 {
    folder = library.volume.create_folder("{top}/folder {number}")
    library.folders.push(folder)
    library.parts.push(Part { folder, name: "0.pdf", contents: "part {number}" })
    library.volume.create_file(library.part_path(number), library.parts[number].contents)
  }

  library
}

fn Library.path(self, folder: FileId, name: Str) -> Text { "{@volume.paths(folder)[0]}/{name}" }

fn Library.part_path(self, number: Int) -> Text {
  @path(@parts[number].folder, @parts[number].name)
}

fn Library.draft_path(self, number: Int) -> Text {
  part = @parts[number]
  names: List<Text> = ["sedX4{number}k", "#{part.name}#", ".output-{number}", "{part.name}.a8Qz"]
  @path(part.folder, names[(number + part.version) % names.size])
}

fn Library.begin_save(edit self, number: Int, edit rng: Rng) {
  @parts[number].version += 1
  @parts[number].contents = "part {number}, version {@parts[number].version}"
  @parts[number].unsaved = saves[rng.below(saves.size)]
}

fn Library.continue_save(edit self, number: Int) {
  (path, contents) = (@part_path(number), @parts[number].contents)
  (folder, name) = if @scratch_place == :in_root {
    ("/", "part {number}")
  } else {
    (@path(@parts[number].folder, ""), @parts[number].name)
  }

  (backup, hidden) = ("{folder}{name}~", "{folder}.{name}~")
  temporary = if @scratch_place == :in_hidden_folder {
    "/.TemporaryItems/{number}.pdf"
  } else {
    "{folder}{name}.tmp"
  }

  match @parts[number].unsaved.remove(0) {
    :write_temporary => @volume.create_file(temporary, contents)
    :write_draft => @volume.create_file(@draft_path(number), contents)
    :write_part => @volume.create_file(path, contents)
    :set_aside => {
      // An old backup may be a hard link to this very file, and a rename onto that does nothing.
      if @volume.lookup(backup) == @volume.lookup(path) { @volume.remove(backup) }
      @volume.rename(path, backup)
    }
    :link_backup => {
      if @volume.lookup(backup) is not none { @volume.remove(backup) }
      @volume.link(path, backup)
    }
    :hide_backup => @volume.rename(backup, hidden)
    :unhide_backup => @volume.rename(hidden, backup)
    :remove_hidden => @volume.remove(hidden)
    :remove_part => @volume.remove(path)
    :rename_temporary => @volume.rename(temporary, path)
    :rename_draft => @volume.rename(@draft_path(number), path)
    :link_temporary => @volume.link(temporary, path)
    :exchange_temporary => @volume.exchange(temporary, path)
    :remove_temporary => @volume.remove(temporary)
    :remove_backup => @volume.remove(backup)
  }
}

// Acts on one part. Other parts may be in the middle of their own saves.
fn Library.act(edit self, number: Int, edit rng: Rng) {
  if not @parts[number].unsaved.is_empty() { return @continue_save(number) }
  folder = @folders[rng.below(@folders.size)]
  name = "{rng.below(3)}.pdf"
  (path, elsewhere) = (@part_path(number), @path(folder, name))
  is_free = not @parts.any(part => part.folder == folder and part.name == name)
  match rng.below(7) {
    0 | 1 => @begin_save(number, edit rng)
    2 | 3 if is_free => {
      // With no bookmark, it would count as a save of the trashed part, as in limit 6.
      is_like_save = folder == @parts[number].folder and @trashed.has((folder, name))
      if is_like_save and @parts[number].marks.is_empty() { @bookmark(number) }
      @volume.rename(path, elsewhere)
      @parts[number].folder = folder
      @parts[number].name = name
      if rng.chance(0.5) { @volume.create_file(path, "stranger") }
    }
    4 if is_free and @volume.lookup(elsewhere) is not none => @volume.remove(elsewhere)
    5 => @move_folder(@parts[number].folder, folder, rng.next())
    else => @bookmark(number)
  }
}

fn Library.bookmark(edit self, number: Int) {
  @parts[number].marks.push(@volume.bookmark(@part_path(number)))
}

fn Library.move_folder(edit self, folder: FileId, parent: FileId, name: u64) {
  (source, target) = (@volume.paths(folder)[0], @path(parent, "{name}"))
  @volume.rename(source, if target.starts_with("{source}/") { "{@top}/{name}" } else { target })
}

// Whether a part is under a temporary name, or in one of the folders where parts are sorted.
fn Library.is_set_aside(self, number: Int) -> Bool {
  part = @parts[number]
  not @folders.has(part.folder) or not part.name.ends_with(".pdf")
}

// Gives a part any name, scratch or ordinary, by a rename or an exchange. A new scan may then take
// the name that it left.
fn Library.renumber(edit self, number: Int, sorting: [FileId], edit rng: Rng) {
  folder = if rng.chance(0.2) { sorting[rng.below(sorting.size)] } else { @folders[rng.below(2)] }
  name = ["0.pdf", "1.pdf", "2.pdf", "0.pdf", "0.tmp", "1.bak", ".0.tmp"][rng.below(7)]
  (path, target) = (@part_path(number), @path(folder, name))
  if @parts.find_where(part => part.folder == folder and part.name == name) is some(other) {
    if other == number or not @parts[other].unsaved.is_empty() { return }
    @volume.exchange(path, target)

    // An exchange between two names of the same file changes nothing.
    if @parts[other].contents == @parts[number].contents { return }
    @parts[other].folder = @parts[number].folder
    @parts[other].name = @parts[number].name
  } else if @volume.lookup(target) is not none and rng.chance(0.5) {
    @volume.exchange(path, target)
  } else {
    @volume.rename(path, target)
    if rng.chance(0.4) { @volume.create_file(path, "stranger") }
  }

  @parts[number].folder = folder
  @parts[number].name = name
}

fn Library.is_settled(self, number: Int) -> Bool {
  @parts[number].unsaved.is_empty() and not @is_set_aside(number)
}

// Removes a part's name, and starts the part afresh as a hard link to another, in any folder.
fn Library.relink(edit self, number: Int, other: Int, edit rng: Rng) {
  if number == other or not @is_settled(number) or not @is_settled(other) { return }
  (folder, name) = (@folders[rng.below(@folders.size)], "{rng.below(3)}.pdf")
  if @parts.any(part => part.folder == folder and part.name == name) { return }

  // A bookmark may also follow a backup of its file, so this waits until there's none.
  path = @part_path(number)
  twins = List.filled_by(@parts.size, twin => twin).filter(twin => {
    twin != number and @parts[twin].contents == @parts[number].contents
  })

  if @volume.paths(@volume.lookup(path) else panic("a part is lost")).size > twins.size + 1 {
    return
  }

  @discard(number, edit rng)
  for mark in @parts[number].marks { @strays.push(Stray { mark, parts: [number] }) }
  if twins.is_empty() { @strays.retain(stray => not stray.parts.has(number)) }
  for edit stray in @strays {
    at = stray.parts.find(number) else continue
    stray.parts.remove(at)
    for twin in twins { stray.parts.push_unique(twin) }
  }

  @parts[number] = Part {
    ..@parts[number],
    folder,
    name,
    contents: @parts[other].contents,
    marks: [],
  }

  if @volume.lookup(@part_path(number)) is not none { @volume.remove(@part_path(number)) }
  @volume.link(@part_path(other), @part_path(number))
}

// The ways that librarians get rid of a name.
fn Library.discard(edit self, number: Int, edit rng: Rng) {
  path = @part_path(number)
  if rng.chance(0.4) { return @volume.remove(path) }
  bin = if rng.chance(0.3) { "{@top}/Unwanted" } else { "{@top}/.Trash" }
  @volume.create_folder(bin)
  @volume.rename(path, "{bin}/part.pdf")
  if bin.ends_with("Trash") { @trashed.push((@parts[number].folder, @parts[number].name)) }
  if bin.ends_with("Trash") and rng.chance(0.5) {
    @volume.create_file("{@top}/part.pdf", "stranger")
    @volume.rename("{@top}/part.pdf", "{bin}/part.pdf")
  }

  @volume.remove_all(bin)
}

fn Library.expect_strays_found(edit self) {
  for at in 0..@strays.size {
    Stray { mark, parts } = @strays[at]
    if not parts.all(number => @is_settled(number)) { continue }
    found = parts.filter(number => @finds(number, mark))
    expect found.size == 1
    @strays[at].parts = found
  }
}

fn Library.expect_found(self, number: Int, mark: Bookmark) { expect @finds(number, mark) }

fn Library.finds(self, number: Int, mark: Bookmark) -> Bool {
  (file, path) = match @volume.resolve(mark) {
    :original(found) => if found.newer is some(newer) {
      (newer.file, newer.path)
    } else {
      (found.file, found.path)
    }
    :guess(guess) => {
      expect guess.clue == :swapped_in
      (guess.file, guess.path)
    }
    :missing => panic("part {number} was lost")
  }

  path == @part_path(number) and @volume.read(file) == @parts[number].contents.bytes
}

test "bookmarks find each part's latest version while librarians and editors overlap" (seed: u64) {
  var library = Library.new(each("", "/.library", "/.music.old"), each(ScratchPlace.all))
  var rng = random.new(seed)
  for _ in 0..200 {
    library.act(rng.below(library.parts.size), edit rng)
    for number, part in library.parts {
      if not part.unsaved.is_empty() { continue }
      for mark in part.marks { library.expect_found(number, mark) }
    }
  }
}

test "however parts are renumbered, one with an ordinary name has its own bookmarks" (seed: u64) {
  var library = Library.new(each("", "/.library", "/.music.old"), each(ScratchPlace.all))
  var rng = random.new(seed)
  desk = each("{library.top}/~Desk", "/~Desk")
  sorting = ["{library.top}/~Sorting", desk].map(path => library.volume.create_folder(path))

  // A hidden folder is a scratch folder for a file that was first bookmarked outside it.
  if not desk.starts_with(library.top) {
    for number in 0..library.parts.size { library.bookmark(number) }
  }

  for _ in 0..200 {
    chosen = rng.below(library.parts.size)
    if library.parts[chosen].unsaved.is_empty() and rng.chance(0.5) {
      library.renumber(chosen, sorting, edit rng)
    } else if library.is_set_aside(chosen) {
      library.bookmark(chosen)
    } else {
      library.act(chosen, edit rng)
    }

    for number, part in library.parts {
      if library.is_set_aside(number) or not part.unsaved.is_empty() { continue }
      for mark in part.marks { library.expect_found(number, mark) }
    }
  }
}

test "set-aside parts are followed through every save, if nothing takes their old names" (
  seed: u64,
) {
  var library = Library.new(each("", "/.library"), each(ScratchPlace.beside, ScratchPlace.in_root))
  var rng = random.new(seed)
  sorting = ["{library.top}/~Sorting", "/~Desk"].map(path => library.volume.create_folder(path))
  folders = library.folders + sorting
  for step in 1..200 {
    chosen = rng.below(library.parts.size)
    if not library.parts[chosen].unsaved.is_empty() {
      library.continue_save(chosen)
    } else if rng.chance(0.2) {
      library.bookmark(chosen)
    } else if rng.chance(0.4) {
      library.begin_save(chosen, edit rng)
    } else {
      (folder, name) = (folders[rng.below(folders.size)], "{step}.pdf")
      library.volume.rename(library.part_path(chosen), library.path(folder, name))
      library.parts[chosen].folder = folder
      library.parts[chosen].name = name
    }

    for number, part in library.parts {
      if not part.unsaved.is_empty() { continue }
      for mark in part.marks { library.expect_found(number, mark) }
    }
  }
}

test "a bookmark follows its own hard link, and another once that's removed" (seed: u64) {
  var library = Library.new(each("", "/.library")), rng = random.new(seed)
  sorting = [library.volume.create_folder("{library.top}/~Sorting")]
  is_renumbering = each(false, true)
  for _ in 0..300 {
    (chosen, other) = (rng.below(library.parts.size), rng.below(library.parts.size))
    if rng.chance(0.25) {
      library.relink(chosen, other, edit rng)
    } else if is_renumbering and library.parts[chosen].unsaved.is_empty() and rng.chance(0.4) {
      // Only a bookmarked part is known not to be a save of a removed name that it comes back to.
      for number in 0..library.parts.size {
        if library.is_settled(number) and library.parts[number].marks.is_empty() {
          library.bookmark(number)
        }
      }

      library.renumber(chosen, sorting, edit rng)
    } else if not library.is_set_aside(chosen) {
      library.act(chosen, edit rng)
    }

    library.expect_strays_found()
    for number, part in library.parts {
      if not library.is_settled(number) { continue }
      for mark in part.marks { library.expect_found(number, mark) }
    }
  }
}
