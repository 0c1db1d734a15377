// Which bookmarks a file gains by being renamed to a vacant name, after any story at all. These
// tests find out who follows a name by playing the story again, and saving the file that has it.
import bookmarks { Bookmark, Volume }
import random { Rng }
import ./helpers { answer }
import ./model { Change, make }

type Step = change(Change) | bookmark(Text)

const folders: List<Text> = ["/Parts", "/Archive", "/.hidden"]

// Each name with the number of signs that it shows of being a scratch name.
const names: List<(Text, Int)> = [("a", 0), ("b", 0), ("c", 0), ("a~", 1), ("b~", 1), (".a~", 2)]

data Name { folder: Text, path: Text, signs: Int }

fn random_name(main_folder: Str, edit rng: Rng) -> Name {
  folder: Text = if rng.chance(0.2) { folders[rng.below(folders.size)] } else { main_folder }
  (name, signs) = names[rng.below(names.size)]
  Name { folder, path: "{folder}/{name}", signs }
}

fn play(story: [Step]) -> (Volume, List<Bookmark>) {
  var volume = Volume.new(1), marks = List<Bookmark>()
  for folder in folders { volume.create_folder(folder) }
  for step in story {
    match step {
      :change(change) => make(edit volume, change)
      :bookmark(path) => marks.push(volume.bookmark(path))
    }
  }

  (volume, marks)
}

// Whether each bookmark follows the file at this path, once that's back under an ordinary name.
fn followers(story: [Step], path: Str) -> List<Bool> {
  var (volume, marks) = play(story)
  volume.rename(path, "/probe")
  volume.create_file("/probe.tmp", "")
  volume.rename("/probe.tmp", "/probe")
  marks.map(mark => {
    found = answer(volume, mark)
    found == "swapped_in /probe" or found.ends_with("newer /probe")
  })
}

fn expect_right_followers(story: List<Step>, source: Name, target: Name) {
  own = followers(story, source.path)
  if_created = followers(story + [Step.change(:create_file(target.path))], target.path)
  if_renamed = followers(story + [Step.change(:rename(source.path, target.path))], target.path)
  if source.folder == target.folder and not own.has(true) and if_created.has(true) {
    expect if_renamed == if_created
  } else if (source.signs, source.folder == "/.hidden")
      <= (target.signs, target.folder == "/.hidden") {
    // Any other file is only a save if it comes from a scratch name.
    expect if_renamed == own
  }
}

test "a rename within a folder is like creating the file, unless it has a bookmark" (seed: u64) {
  var story = List<Step>(), rng = random.new(seed)
  folder = each("/Parts", "/.hidden")
  for _ in 0..100 {
    (volume, marks) = play(story)
    (source, target) = (random_name(folder, edit rng), random_name(folder, edit rng))
    is_vacant = volume.lookup(target.path) is none
    if volume.lookup(source.path) is none {
      if rng.chance(0.3) { story.push(:change(:create_file(source.path))) }
    } else if marks.is_empty() or rng.chance(0.05) {
      story.push(:bookmark(source.path))
    } else if rng.chance(0.08) {
      story.push(:change(:remove(source.path)))
    } else if is_vacant and rng.chance(0.1) {
      story.push(:change(:link(source.path, target.path)))
    } else if is_vacant or rng.chance(0.3) {
      if is_vacant { expect_right_followers(story, source, target) }
      story.push(:change(:rename(source.path, target.path)))
    }
  }
}
