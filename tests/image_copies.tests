// Random changes to volumes that are opened from each other's images.
import bookmarks { Bookmark, FileId, Volume }
import random { Rng }
import ./helpers { answer, reopen }
import ./model { Model, Pair }

test "reopening changes no id, name or answer, whatever is done to the folders" (seed: u64) {
  var kept = Pair {}, reopened = Pair {}, rng = random.new(seed)
  var marks = List<(Bookmark, Bookmark)>()
  for _ in 0..150 {
    change = kept.model.random_change(edit rng)
    kept.apply(change)
    reopened.apply(change)
    path = kept.model.random_path(edit rng)
    if kept.model.names.has(path) {
      marks.push((kept.volume.bookmark(path), reopened.volume.bookmark(path)))
    }

    if rng.chance(0.3) { reopen(edit reopened.volume) }
    expect reopened.ids == kept.ids
    for number, file in kept.ids {
      expect reopened.volume.paths(file) == kept.volume.paths(file)
      if kept.volume.kind(file) == :file { expect reopened.volume.read(file) == "{number}".bytes }
    }

    for (one, other) in marks {
      expect reopened.volume.resolve(other) == kept.volume.resolve(one)
    }
  }
}

// `births` has the step at which each of the model's files was created, which tells it from every
// file on every other copy. `known` has the steps at which bookmarks were made on the way here.
data Past { births: List<Int> = [], known: Set<Int> = Set() }

data Branch { pair: Pair = Pair {}, past: Past = Past {} }
data Shelved { image: List<u8>, model: Model, ids: List<FileId>, past: Past }
data Marked { mark: Bookmark, step: Int, birth: Int }

fn Branch.shelve(edit self) -> Shelved {
  Shelved { image: @pair.volume.take_image(), model: @pair.model, ids: @pair.ids, past: @past }
}

fn Shelved.open(self, serial: u64) -> Branch {
  Branch {
    pair: Pair { volume: Volume.open(@image, serial), model: @model, ids: @ids },
    past: @past,
  }
}

fn Branch.work(edit self, step: Int, edit marks: List<Marked>, edit rng: Rng) {
  @pair.apply(@pair.model.random_change(edit rng))
  @past.births.grow_to(@pair.ids.size, step)
  path = @pair.model.random_path(edit rng)
  file = @pair.model.names.get(path) else return
  mark = Bookmark.from_bytes(@pair.volume.bookmark(path).to_bytes())
  marks.push(Marked { mark, step, birth: @past.births[file] })
  @past.known.add(step)
}

fn Branch.expect_right_answer(self, marked: Marked) {
  Marked { mark, step, birth } = marked
  file = @past.births.find(birth)
  names = if file is some(number) { @pair.model.paths(number) } else { [] }
  if @pair.volume.resolve(mark) is :original(found) {
    expect names.has(found.path) and file is some(number) and found.file == @pair.ids[number]
    expect @past.known.has(step) or found.newer is none
    return
  }

  expect names.is_empty()
  if @past.known.has(step) { return }
  is_taken =
    @pair.model.names.get(mark.path) is some(other) and @pair.model.kinds[other] == mark.kind
  expect answer(@pair.volume, mark) == if is_taken { "old_path {mark.path}" } else { "missing" }
}

test "on every copy, however old, a bookmark finds its own file and no other" (seed: u64) {
  var branches: List<Branch> = [Branch {}], shelf = List<Shelved>(), marks = List<Marked>()
  var rng = random.new(seed)
  for step in 2..200 {
    var chosen = rng.below(branches.size)
    if rng.chance(0.1) {
      shelf.push(branches[chosen].shelve())
    } else if rng.chance(0.08) and rng.choice(shelf) is some(shelved) {
      if branches.size == 3 { _ = branches.remove(chosen) }
      chosen = branches.size
      branches.push(shelved.open(u64(step)))
    } else {
      branches[chosen].work(step, edit marks, edit rng)
    }

    for marked in marks { branches[chosen].expect_right_answer(marked) }
  }
}
