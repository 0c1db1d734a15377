// Parts that are set aside under the same name, one over another.
import bookmarks { Bookmark }
import ./stories { Story }

const flute_path = "/Parts/flute.pdf"
const oboe_path = "/Parts/oboe.pdf"
const trashed = "/.Trash/part.pdf"

// Sets the flute aside under this name, and then the oboe, by way of a temporary name.
fn both_set_aside(shared_name: Str) -> (Story, Bookmark, Bookmark) {
  var story = Story.new(["/Parts", "/.Trash"])
  (flute, oboe) = (story.add_part(flute_path), story.add_part(oboe_path))
  story.play([
    :rename(flute_path, shared_name),
    :rename(oboe_path, "/Parts/oboe.tmp"),
    :rename("/Parts/oboe.tmp", shared_name),
  ])

  (story, flute, oboe)
}

test "a backup that's moved over a trashed part isn't its save, and its own save is followed" {
  var (story, flute, oboe) = both_set_aside(trashed)
  story.play([:create_file(oboe_path)])
  expect story.answer(flute) == "last_name {trashed}"
  expect story.answer(oboe) == "original {trashed}, newer {oboe_path}"
  story.play([:remove_all("/.Trash"), :rename(oboe_path, "/Parts/oboe1.pdf")])
  expect story.answer(flute) == "missing" and story.answer(oboe) == "swapped_in /Parts/oboe1.pdf"
}

test "a part that's restored from the trash doesn't bring along the bookmark of one that it replaced" {
  var (story, flute, oboe) = both_set_aside(trashed)
  story.play([:rename(trashed, oboe_path)])
  expect story.answer(oboe) == "original {oboe_path}" and story.answer(flute) == "missing"
}

test "two parts whose backups end up under one name each have their own save followed" {
  var (story, flute, oboe) = both_set_aside("/last.bak")
  story.play([
    :create_file(flute_path),
    :create_file(oboe_path),
    :remove("/last.bak"),
    :rename(flute_path, "/Parts/flute1.pdf"),
    :rename(oboe_path, "/Parts/oboe1.pdf"),
  ])

  expect story.answer(flute) == "swapped_in /Parts/flute1.pdf"
  expect story.answer(oboe) == "swapped_in /Parts/oboe1.pdf"
}
