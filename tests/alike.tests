// Two volumes go through the same story in different ways, and have to give the same answers.
import bookmarks { Bookmark, Volume }
import random
import ./helpers { answer }

test "a move by a link and a removal leaves the same clues as a rename" (seed: u64) {
  var renamed = Volume.new(1), linked = Volume.new(1), rng = random.new(seed)
  var marks = List<(Bookmark, Bookmark)>()
  for _ in 0..100 {
    (path, target) = ("/{rng.below(6)}.pdf", "/{rng.below(6)}.pdf")
    if renamed.lookup(path) is none {
      renamed.create_file(path, "scan")
      linked.create_file(path, "scan")
    } else if rng.chance(0.3) {
      marks.push((renamed.bookmark(path), linked.bookmark(path)))
    } else if rng.chance(0.3) {
      renamed.remove(path)
      linked.remove(path)
    } else if renamed.lookup(target) is none {
      renamed.rename(path, target)
      linked.link(path, target)
      linked.remove(path)
    } else {
      renamed.rename(path, target)
      linked.rename(path, target)
    }

    for (one, other) in marks { expect answer(linked, other) == answer(renamed, one) }
  }
}
