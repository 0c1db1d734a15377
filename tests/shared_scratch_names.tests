// Parts that are set aside under the same name, one over another.
import bookmarks { Bookmark, FileId, Volume }
import random { Rng }
import ./helpers { Story }

const flute_path = "/Parts/flute.pdf"
const oboe_path = "/Parts/oboe.pdf"
const trashed = "/.Trash/part.pdf"

// Sets the flute aside under this name, and then the oboe, by way of a temporary name.
fn both_set_aside(shared_name: Str) -> (Story, Bookmark, Bookmark) {
  var story = Story.new(["/Parts", "/.Trash"])
  (flute, oboe) = (story.add_part(flute_path), story.add_part(oboe_path))
  story.play([
    :rename(flute_path, shared_name),
    :rename(oboe_path, "/Parts/oboe.tmp"),
    :rename("/Parts/oboe.tmp", shared_name),
  ])

  (story, flute, oboe)
}

test "a backup that's moved over a trashed part isn't its save, and its own save is followed" {
  var (story, flute, oboe) = both_set_aside(trashed)
  story.play([:create_file(oboe_path)])
  expect story.answer(flute) == "last_name {trashed}"
  expect story.answer(oboe) == "original {trashed}, newer {oboe_path}"
  story.play([:remove_all("/.Trash"), :rename(oboe_path, "/Parts/oboe1.pdf")])
  expect story.answer(flute) == "missing" and story.answer(oboe) == "swapped_in /Parts/oboe1.pdf"
}

test "a part that's restored from the trash leaves behind the bookmark of one that it replaced" {
  var (story, flute, oboe) = both_set_aside(trashed)
  story.play([:rename(trashed, oboe_path)])
  expect story.answer(oboe) == "original {oboe_path}" and story.answer(flute) == "missing"
}

test "two parts whose backups end up under one name each have their own save followed" {
  var (story, flute, oboe) = both_set_aside("/last.bak")
  story.play([
    :create_file(flute_path),
    :create_file(oboe_path),
    :remove("/last.bak"),
    :rename(flute_path, "/Parts/flute1.pdf"),
    :rename(oboe_path, "/Parts/oboe1.pdf"),
  ])

  expect story.answer(flute) == "swapped_in /Parts/flute1.pdf"
  expect story.answer(oboe) == "swapped_in /Parts/oboe1.pdf"
}

test "a part that's trashed straight from a name with more scratch signs isn't a save either" {
  var story = Story.new(["/Parts", "/.Trash", "/.music.old"])
  path = each("/Parts/oboe.part", "/.music.old/oboe.pdf")
  (flute, oboe) = (story.add_part(flute_path), story.add_part(path))
  story.play([:rename(flute_path, trashed)])
  if each(false, true) { story.play([:remove(trashed)]) }
  story.play([:rename(path, trashed)])
  expect story.answer(flute) == "last_name {trashed}" and story.answer(oboe) == "original {trashed}"
}

test "nor is one that's exchanged with the trashed part" {
  var story = Story.new(["/Parts", "/.Trash"])
  (flute, oboe) = (story.add_part(flute_path), story.add_part("/Parts/oboe.part"))
  story.play([:rename(flute_path, trashed), :exchange("/Parts/oboe.part", trashed)])
  expect story.answer(flute) == "original /Parts/oboe.part"
  expect story.answer(oboe) == "original {trashed}"
}

test "a set-aside part is still saved by a new file beside it, or by a part that comes back" {
  var story = Story.new(["/Parts", "/~Sorting"])
  (scratch, draft) = ("/~Sorting/flute.pdf", "/~Sorting/flute.tmp")
  flute = story.add_part(flute_path)
  story.play([:rename(flute_path, scratch)])
  match each("new", "bookmarked", "back") {
    "new" => story.play([:create_file(draft)])
    "bookmarked" => _ = story.add_part(draft)
    else => {
      _ = story.add_part("/~Sorting/rescan.pdf")
      story.play([:rename("/~Sorting/rescan.pdf", draft)])
    }
  }

  story.play([:rename(draft, scratch), :rename(scratch, "/flute.pdf")])
  expect story.answer(flute) == "swapped_in /flute.pdf"
}

test "a set-aside part's own backup can be restored over it, unless it has newer bookmarks" {
  var story = Story.new(["/Parts", "/~Sorting"])
  scratch = "/~Sorting/flute.pdf"
  flute = story.add_part(flute_path)
  story.save(flute_path)
  story.play([:rename(flute_path, "/flute.bak"), :create_file(flute_path)])

  // What took the name may be another part, which only its own bookmark can be wrong about.
  later = if each(false, true) { story.bookmark(flute_path) } else { flute }
  story.play([:rename(flute_path, scratch), :rename("/flute.bak", scratch)])
  expect story.answer(later)
    == "{if later == flute { "swapped_in" } else { "last_name" }} {scratch}"
  story.play([:rename(scratch, "/flute.pdf")])
  expect story.answer(flute) == "swapped_in /flute.pdf"
}

// Each part keeps to its own name, which no other part ever has. That's what's written in it.
const own_paths: List<Text> = [flute_path, oboe_path, "/.library/horn.pdf", "/.music.old/tuba.pdf"]

const scratch_paths: List<Text> = [
  trashed,
  "/.Trash/part.tmp",
  "/~Sorting/part.pdf",
  "/Parts/x.tmp",
  "/last.bak",
  "/.last.bak",
]

// `marks` has a bookmark of every version. `awaited` has the version that each vacant name should
// take its next file for a save of.
data Shelves {
  volume: Volume = Volume.new(1),
  marks: Map<FileId, Bookmark> = Map(),
  awaited: Map<Text, FileId> = Map(),
}

fn Shelves.saved_version(self, mark: Bookmark) -> FileId? {
  match @volume.resolve(mark) {
    :original(found) => found.newer?.file
    :guess(guess) if guess.clue == :swapped_in => guess.file
    else => none
  }
}

fn Shelves.save_or_set_aside(edit self, path: Str, scratch: Str) {
  if @volume.lookup(path) is some(file) {
    @volume.rename(path, scratch)

    // A move from one hidden folder to another isn't a backup, as in limit 1.
    if path.starts_with("/Parts") or not scratch.ends_with(".pdf") { @awaited[path] = file }
    return
  }

  saved = @volume.create_file(path, path)
  @marks[saved] = @volume.bookmark(path)
  if @awaited.swap_remove(path) is some(file) { expect @saved_version(@marks[file]) == saved }
}

fn Shelves.shuffle(edit self, path: Str, scratch: Str, edit rng: Rng) {
  file = @volume.lookup(path) else return
  match rng.below(8) {
    0 => @volume.remove(path)
    1 => {
      @volume.rename(path, @marks[file].path)
      @awaited.swap_remove(@marks[file].path)
    }
    2 if @volume.lookup(scratch) is not none => @volume.exchange(path, scratch)
    else => @volume.rename(path, scratch)
  }
}

test "whatever scratch names parts share, each follows its own saves and no other part" (
  seed: u64,
) {
  var shelves = Shelves {}, rng = random.new(seed)
  for folder in ["/Parts", "/.library", "/.music.old", "/.Trash", "/~Sorting"] {
    shelves.volume.create_folder(folder)
  }

  for _ in 0..150 {
    scratch = scratch_paths[rng.below(scratch_paths.size)]
    if rng.chance(0.4) {
      shelves.save_or_set_aside(own_paths[rng.below(own_paths.size)], scratch)
    } else {
      shelves.shuffle(scratch_paths[rng.below(scratch_paths.size)], scratch, edit rng)
    }

    for _, mark in shelves.marks {
      saved = shelves.saved_version(mark) else continue
      expect shelves.volume.read(saved).utf8() == mark.path
    }
  }
}
