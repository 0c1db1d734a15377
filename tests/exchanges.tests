// Exchanges that save a part, undo a save, or only trade two parts' names.
import bookmarks { Bookmark, Volume }
import random
import ./helpers { Story, answer }
import ./model { Pair }

// Exchanges two paths, once in each order.
fn exchange(edit story: Story, one: Str, other: Str) {
  story.play([if each(true, false) { :exchange(one, other) } else { :exchange(other, one) }])
}

test "a part in a hidden library is saved by an exchange with a file in a scratch folder" {
  top = each("/.library", "/Scans.new", "/.music.old")
  var story = Story.new([top, "/.TemporaryItems"])
  (path, temporary) = ("{top}/flute.pdf", "/.TemporaryItems/flute.pdf")
  flute = story.add_part(path)
  story.play([:create_file(temporary)])
  exchange(edit story, path, temporary)
  expect story.answer(flute) == "original {temporary}, newer {path}"
  story.play([:remove(temporary), :rename(path, "{top}/flute1.pdf")])
  expect story.answer(flute) == "swapped_in {top}/flute1.pdf"
}

test "two bookmarked parts that are exchanged between hidden libraries keep their bookmarks" {
  var story = Story.new(["/.winds", "/.brass"])
  (flute, horn) = (story.add_part("/.winds/1.pdf"), story.add_part("/.brass/1.pdf"))
  exchange(edit story, "/.winds/1.pdf", "/.brass/1.pdf")
  story.save("/.winds/1.pdf")
  expect story.answer(flute) == "original /.brass/1.pdf"
  expect story.answer(horn) == "swapped_in /.winds/1.pdf"
}

test "a file that has lost its bookmarks to a restored backup is a save from another library" {
  var story = Story.new(["/.winds", "/.brass"])
  horn = story.add_part("/.brass/horn.pdf")

  // The volume goes by the order of the two names, so this one is tried on each side of the horn's.
  path = each("/.winds/flute.pdf", "/.winds/oboe.pdf")
  _ = story.add_part(path)
  for backup in ["/1.bak", "/2.bak"] { story.play([:rename(path, backup), :create_file(path)]) }
  story.play([:rename("/1.bak", "/restored.pdf")])
  exchange(edit story, path, "/.brass/horn.pdf")
  expect story.answer(horn) == "original {path}, newer /.brass/horn.pdf"
}

test "bookmarked parts keep their bookmarks through any exchanges among hidden libraries" (
  seed: u64,
) {
  var volume = Volume.new(1), rng = random.new(seed), paths = List<Text>()
  for top in ["/.winds", "/.brass", "/.music.old", "/~Hire", "/~Hire/.strings"] {
    volume.create_folder(top)

    // The outer folder has no parts, since the inner one would be a scratch folder for them.
    if top != "/~Hire" { paths.extend(["{top}/1.pdf", "{top}/2.pdf"]) }
  }

  for path in paths { volume.create_file(path, "scan") }
  marks = paths.map(path => volume.bookmark(path))
  for _ in 0..30 {
    volume.exchange(paths[rng.below(paths.size)], paths[rng.below(paths.size)])
    for mark in marks {
      expect answer(volume, mark) == "original {volume.paths(mark.file)[0]}"
    }
  }
}

test "a save that's undone by an exchange can be redone" {
  top = each("/.library", "/.music.old")
  var story = Story.new([top, "/.Trash"])
  path = "{top}/a"
  part = story.add_part(path)
  story.play([:rename(path, "/a.bak"), :create_file(path), :rename("/a.bak", "/.Trash/a")])
  exchange(edit story, path, "/.Trash/a")
  story.play([:rename(path, "{path}.bak"), :rename("/.Trash/a", path)])
  expect story.answer(part) == "original {path}.bak, newer {path}"
}

test "a file and a folder can't be exchanged, and the reason goes by which is named first" {
  var story = Story.new(["/Parts"])
  flute = story.add_part("/flute.pdf")
  expect story.volume.exchange("/flute.pdf", "/Parts") fails :is_a_folder
  expect story.volume.exchange("/Parts", "/flute.pdf") fails :not_a_folder
  expect story.answer(flute) == "original /flute.pdf"
}

// Images hold all that a volume knows, so equal ones mean that no later call can tell the two
// apart.
test "the order of an exchange's paths changes no answer, then or later" (seed: u64) {
  var named = Pair {}, reversed = Pair {}, rng = random.new(seed)
  var marks = List<Bookmark>()
  for folder in ["/.library", "/.Trash"] {
    named.apply(:create_folder(folder))
    reversed.apply(:create_folder(folder))
  }

  for _ in 0..150 {
    (path, target) = (named.model.random_path(edit rng), named.model.random_path(edit rng))
    change = if rng.chance(0.3) {
      :exchange(path, target)
    } else {
      named.model.random_change(edit rng)
    }

    named.apply(change)
    reversed.apply(if change is :exchange(one, other) { :exchange(other, one) } else { change })
    if rng.chance(0.2) and named.model.names.has(path) {
      marks.push(named.volume.bookmark(path))
      expect marks.last() == reversed.volume.bookmark(path)
    }

    for mark in marks {
      expect reversed.volume.resolve(mark) == named.volume.resolve(mark)
    }

    expect reversed.volume.take_image() == named.volume.take_image()
  }
}
