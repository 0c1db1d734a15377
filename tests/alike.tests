// Two volumes go through the same story in different ways, and have to give the same answers.
import bookmarks { Bookmark, Volume }
import random
import ./helpers { answer }
import ./model { Pair }

test "a move by a link and a removal leaves the same clues as a rename" (seed: u64) {
  var renamed = Volume.new(1), linked = Volume.new(1), rng = random.new(seed)
  var marks = List<(Bookmark, Bookmark)>()
  for _ in 0..100 {
    (path, target) = ("/{rng.below(6)}.pdf", "/{rng.below(6)}.pdf")
    if renamed.lookup(path) is none {
      renamed.create_file(path, "scan")
      linked.create_file(path, "scan")
    } else if rng.chance(0.3) {
      marks.push((renamed.bookmark(path), linked.bookmark(path)))
    } else if rng.chance(0.3) {
      renamed.remove(path)
      linked.remove(path)
    } else if renamed.lookup(target) is none {
      renamed.rename(path, target)
      linked.link(path, target)
      linked.remove(path)
    } else {
      renamed.rename(path, target)
      linked.rename(path, target)
    }

    for (one, other) in marks { expect answer(linked, other) == answer(renamed, one) }
  }
}

// Images hold all that a volume knows, so equal ones mean that no later call can tell the two
// apart.
test "the order of an exchange's paths changes no answer, then or later" (seed: u64) {
  var named = Pair {}, reversed = Pair {}, rng = random.new(seed)
  var marks = List<Bookmark>()
  for folder in ["/.library", "/.Trash"] {
    named.apply(:create_folder(folder))
    reversed.apply(:create_folder(folder))
  }

  for _ in 0..150 {
    (path, target) = (named.model.random_path(edit rng), named.model.random_path(edit rng))
    change = if rng.chance(0.3) {
      :exchange(path, target)
    } else {
      named.model.random_change(edit rng)
    }

    named.apply(change)
    reversed.apply(if change is :exchange(one, other) { :exchange(other, one) } else { change })
    if rng.chance(0.2) and named.model.names.has(path) {
      marks.push(named.volume.bookmark(path))
      expect marks.last() == reversed.volume.bookmark(path)
    }

    for mark in marks {
      expect reversed.volume.resolve(mark) == named.volume.resolve(mark)
    }

    expect reversed.volume.take_image() == named.volume.take_image()
  }
}
