import bookmarks { Bookmark }
import random
import ./helpers { Story, answer, library }
import ./model { Pair }

test "a bookmark follows its file through moves and renames" {
  var volume = library()
  mark = volume.bookmark("/Parts/flute.pdf")
  volume.rename("/Parts/flute.pdf", "/Archive/flute 1.pdf")
  volume.rename("/Archive", "/Parts/2026")
  expect answer(volume, mark) == "original /Parts/2026/flute 1.pdf"
}

test "a surviving original wins over a stranger at its old path" {
  var volume = library()
  mark = volume.bookmark("/Parts/flute.pdf")
  volume.rename("/Parts/flute.pdf", "/Archive/flute.pdf")
  volume.create_file("/Parts/flute.pdf", "stranger")
  expect answer(volume, mark) == "original /Archive/flute.pdf"
}

test "a reused record number isn't the original" {
  var volume = library()
  mark = volume.bookmark("/Parts/flute.pdf")
  volume.remove("/Parts/flute.pdf")
  expect volume.create_file("/Parts/tuba.pdf", "tuba").record == mark.file.record
  expect answer(volume, mark) == "missing"
}

test "a reused record number is only a guess, even at the old path" {
  var volume = library()
  mark = volume.bookmark("/Parts/flute.pdf")
  volume.remove("/Parts/flute.pdf")
  expect volume.create_file("/Parts/flute.pdf", "tuba").record == mark.file.record
  expect answer(volume, mark) == "last_name /Parts/flute.pdf"
}

test "the old folder, wherever it went, is a better clue than the old path" {
  var volume = library()
  mark = volume.bookmark("/Parts/flute.pdf")
  volume.rename("/Parts/flute.pdf", "/Archive/flute.pdf")
  volume.rename("/Archive/flute.pdf", "/Archive/flute 1.pdf")
  volume.remove_all("/Archive")
  volume.rename("/Parts", "/Winds")
  volume.create_folder("/Parts")
  volume.create_file("/Parts/flute.pdf", "one")
  expect answer(volume, mark) == "old_path /Parts/flute.pdf"
  volume.create_file("/Winds/flute.pdf", "another")
  expect answer(volume, mark) == "old_folder /Winds/flute.pdf"
}

test "the name that a file had last is a better clue than the one that was bookmarked" {
  var volume = library()
  mark = volume.bookmark("/Parts/flute.pdf")
  volume.rename("/Parts/flute.pdf", "/Archive/flute.pdf")
  volume.create_file("/Parts/flute.pdf", "stranger")
  volume.remove("/Archive/flute.pdf")
  volume.create_file("/Archive/flute.pdf", "rescanned")
  volume.rename("/Archive", "/2026")
  expect answer(volume, mark) == "last_name /2026/flute.pdf"
}

test "a file's last name may be another of its hard links" {
  var volume = library()
  mark = volume.bookmark("/Parts/flute.pdf")
  volume.link("/Parts/flute.pdf", "/Archive/flute.pdf")
  volume.remove("/Parts/flute.pdf")
  if each(false, true) { volume.create_file("/Parts/flute.pdf", "stranger") }
  volume.remove("/Archive/flute.pdf")
  volume.create_file("/Archive/flute.pdf", "rescanned")
  expect answer(volume, mark) == "last_name /Archive/flute.pdf"
}

test "a folder that reuses the old folder's record is no clue" {
  var volume = library()
  mark = volume.bookmark("/Parts/flute.pdf")
  volume.remove_all("/Parts")
  expect volume.create_folder("/Jazz").record == mark.folder.record
  volume.create_file("/Jazz/flute.pdf", "stranger")
  expect answer(volume, mark) == "missing"
}

test "another volume's file is only a guess, though it has the same id" {
  var volume = library(1), other = library(2)
  mark = volume.bookmark("/Parts/flute.pdf")
  expect other.lookup("/Parts/flute.pdf") == mark.file
  expect answer(other, mark) == "old_path /Parts/flute.pdf"
  other.rename("/Parts", "/Winds")
  expect answer(other, mark) == "missing"
}

test "a file with several names is found under the one that was bookmarked" {
  var volume = library()
  volume.link("/Parts/flute.pdf", "/Archive/flute.pdf")
  mark = volume.bookmark("/Archive/flute.pdf")
  expect answer(volume, mark) == "original /Archive/flute.pdf"
  volume.remove("/Archive/flute.pdf")
  expect answer(volume, mark) == "original /Parts/flute.pdf"
}

test "a folder can be bookmarked, and a file is never offered for it" {
  var volume = library()
  mark = volume.bookmark("/Archive")
  volume.rename("/Archive", "/Old")
  expect answer(volume, mark) == "original /Old"
  volume.remove("/Old")
  volume.create_file("/Archive", "")
  expect answer(volume, mark) == "missing"
}

test "the root can be bookmarked, and a vacant name can't" {
  var volume = library()
  mark = volume.bookmark("/")
  expect answer(volume, mark) == "original /"
  expect volume.bookmark("/tuba.pdf") fails :not_found
}

test "a bookmark that was stored as bytes still follows its file" {
  var volume = library()
  stored = volume.bookmark("/Parts/flute.pdf").to_bytes()
  volume.rename("/Parts/flute.pdf", "/Archive/flute.pdf")
  expect answer(volume, Bookmark.from_bytes(stored)) == "original /Archive/flute.pdf"
  volume.rename("/Parts/oboe.pdf", "/Archive/flute.pdf")
  expect answer(volume, Bookmark.from_bytes(stored)) == "swapped_in /Archive/flute.pdf"
}

test "a name that differs only in case is no clue" {
  var story = Story.new([])
  flute = story.add_part("/flute.pdf")
  story.play([:remove("/flute.pdf"), :create_file("/Flute.pdf")])
  expect story.answer(flute) == "missing"
}

test "after any changes, the answer is the original exactly while that survives" (seed: u64) {
  var pair = Pair {}, rng = random.new(seed), marks = List<(Bookmark, Int)>()
  for _ in 0..120 {
    pair.apply(pair.model.random_change(edit rng))
    path = pair.model.random_path(edit rng)
    if pair.model.names.get(path) is some(file) { marks.push((pair.volume.bookmark(path), file)) }

    for (mark, file) in marks {
      names = pair.model.paths(file)
      guess = match pair.volume.resolve(mark) {
        :original(found) => {
          expect found.file == pair.ids[file] and names.has(found.path)
          found.newer else continue
        }
        :guess(other) => {
          expect names.is_empty()
          other
        }
        :missing => {
          expect names.is_empty()
          if pair.model.names.get(mark.path) is some(other) {
            expect pair.model.kinds[other] != pair.model.kinds[file]
          }

          continue
        }
      }

      guessed = pair.model.names[guess.path]
      expect guessed != file and guess.file == pair.ids[guessed]
      expect pair.model.kinds[guessed] == pair.model.kinds[file]
    }
  }
}
