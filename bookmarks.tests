import random { Rng }
import ./src/trails { expect_in_step, footprint }

// With so few names, removed hard links, backups and returning files keep running into each other.
const few_paths: List<Text> = ["/a", "/b", "/a~", "/.b~", "/in/a", "/in/a~", "/.bin/a", "/.bin/a~"]

fn change_at_random(edit volume: Volume, edit marks: List<Bookmark>, edit rng: Rng) {
  (one, other) = (few_paths[rng.below(few_paths.size)], few_paths[rng.below(few_paths.size)])
  match rng.below(20) {
    0..=2 => volume.create_file(one, "")
    3..=6 => volume.link(one, other)
    7..=11 => volume.rename(one, other)
    12..=13 => volume.exchange(one, other)
    14..=16 => volume.remove(one)
    17 => volume.exchange("/in", "/.bin")
    else => marks.push(volume.bookmark(one))
  }
}

test "trails keep in step with the tree, however a few names are shuffled" (seed: u64) {
  var volume = Volume.new(1), marks = List<Bookmark>(), rng = random.new(seed)
  for folder in ["/in", "/.bin"] { volume.create_folder(folder) }
  for _ in 0..400 {
    change_at_random(edit volume, edit marks, edit rng) catch refusal {
      expect refusal is :not_found | :already_exists
    }

    expect_in_step(volume.trails, volume.tree)

    // A number is never issued twice, so none may be wasted. Nothing is swept here, so each one
    // still follows a trail, and there are no more of them than the bookmarks hold.
    expect volume.trails.get(Set.of(marks.map(mark => mark.trail)).size) is none
    for mark in marks {
      expect (volume.resolve(mark) is :original(_)) == volume.has(mark.file)
    }
  }
}

test "a save that links a backup and then removes the part costs no lasting memory" {
  var volume = Volume.new(1)
  volume.create_file("/oboe.pdf", "scan")
  mark = volume.bookmark("/oboe.pdf")
  before = footprint(volume.trails)
  for version in 0..100 {
    saved = volume.create_file("/oboe.tmp", "saved")
    volume.link("/oboe.pdf", "/{version}.bak")
    volume.remove("/oboe.pdf")
    volume.rename("/oboe.tmp", "/oboe.pdf")
    volume.remove("/{version}.bak")
    expect volume.resolve(mark) is :guess(guess) and guess.file == saved
  }

  expect footprint(volume.trails) == before
}

test "a save from a random name costs no lasting memory once its backup is gone" {
  var volume = Volume.new(1)
  volume.create_file("/oboe.pdf", "scan")
  mark = volume.bookmark("/oboe.pdf")
  before = footprint(volume.trails)
  is_kept = each(true, false)
  for version in 0..100 {
    saved = volume.create_file("/sed{version}", "saved")
    volume.rename("/oboe.pdf", "/oboe.bak")
    volume.rename("/sed{version}", "/oboe.pdf")
    if not is_kept { volume.remove("/oboe.bak") }
    if version > 0 {
      expect volume.resolve(mark) is :guess(guess) and guess.file == saved
    }
  }

  if is_kept { volume.remove("/oboe.bak") }
  expect footprint(volume.trails) == before
}

test "moving a part to and fro by a link and a removal needs no more memory" {
  var volume = Volume.new(1), sizes = List<Int>()
  volume.create_file("/0.pdf", "scan")
  _ = volume.bookmark("/0.pdf")
  for move in 0..100 {
    volume.link("/{move % 2}.pdf", "/{(move + 1) % 2}.pdf")
    volume.remove("/{move % 2}.pdf")
    sizes.push(footprint(volume.trails))
  }

  expect sizes[99] == sizes[0]
}

test "a volume that's often reopened answers like one that's never closed" (seed: u64) {
  var kept = Volume.new(1), kept_marks = List<Bookmark>(), kept_rng = random.new(seed)
  var volume = Volume.new(1), marks = List<Bookmark>(), rng = random.new(seed)
  var timing = random.new(~seed)
  for folder in ["/in", "/.bin"] {
    expect volume.create_folder(folder) == kept.create_folder(folder)
  }

  for _ in 0..400 {
    change_at_random(edit kept, edit kept_marks, edit kept_rng) catch _ {}
    change_at_random(edit volume, edit marks, edit rng) catch _ {}
    stored = volume.take_image()
    opened = Volume.open(stored, volume.serial + 1)
    expect_in_step(opened.trails, opened.tree)
    expect footprint(opened.trails) == footprint(kept.trails)
    if timing.chance(0.3) { volume = opened }
    for at, mark in kept_marks { expect volume.resolve(marks[at]) == kept.resolve(mark) }
  }
}

// Finds out which files each bookmark has left to follow, without looking at the trails. On a copy
// of the volume, each file in turn is given an ordinary name and saved.
fn followed_paths(edit volume: Volume, marks: [Bookmark]) -> List<List<Text>> {
  var followed = List.filled(marks.size, List<Text>())
  stored = volume.take_image()
  for path in few_paths {
    if volume.lookup(path) is none { continue }
    var trial = Volume.open(stored, volume.serial + 1)
    trial.rename(path, "/part")
    saved = trial.create_file("/part.tmp", "")
    trial.rename("/part.tmp", "/part")
    for at, mark in marks {
      offered = match trial.resolve(mark) {
        :original(found) => found.newer?.file
        :guess(guess) => guess.file
        :missing => none
      }

      if offered == saved { followed[at].push(path) }
    }
  }

  followed
}

fn expect_forgotten(volume: Volume, mark: Bookmark) {
  answer = volume.resolve(mark)
  in_old_folder = "{volume.paths(mark.folder)[0]}/{bookmark.old_place(mark).name}"
  if volume.has(mark.file) {
    expect answer is :original(found) and found.newer is none
  } else if volume.lookup(in_old_folder) is some(file) {
    expect answer is :guess(guess) and guess.file == file and guess.clue == :old_folder
  } else if volume.lookup(mark.path) is some(file) {
    expect answer is :guess(guess) and guess.file == file and guess.clue == :old_path
  } else {
    expect answer is :missing
  }
}

test "a sweep forgets just the bookmarks with no file left to follow, and for good" (seed: u64) {
  var volume = Volume.new(1), marks = List<Bookmark>(), rng = random.new(seed)
  var forgotten = Set<Int>()
  for folder in ["/in", "/.bin"] { volume.create_folder(folder) }
  for _ in 0..300 {
    change_at_random(edit volume, edit marks, edit rng) catch _ {}
    if rng.chance(0.03) { volume = Volume.open(volume.take_image(), volume.serial + 1) }
    if rng.chance(0.05) {
      followed = followed_paths(edit volume, marks)
      answers = marks.map(mark => volume.resolve(mark))
      volume.sweep()
      expect followed_paths(edit volume, marks) == followed
      for at, mark in marks {
        expect (volume.trails.get(mark.trail) is none) == followed[at].is_empty()
        if followed[at].is_empty() {
          forgotten.add(at)
        } else {
          expect volume.resolve(mark) == answers[at]
        }
      }

      swept = volume.trails.image()
      volume.sweep()
      expect volume.trails.image() == swept
    }

    expect_in_step(volume.trails, volume.tree)
    for at in forgotten { expect_forgotten(volume, marks[at]) }
  }
}

test "once every part is thrown out and swept, only 8 bytes a bookmark are left" (seed: u64) {
  var volume = Volume.new(1), marks = List<Bookmark>(), rng = random.new(seed)
  for folder in ["/in", "/.bin"] { volume.create_folder(folder) }
  for _ in 0..5 {
    for _ in 0..80 {
      change_at_random(edit volume, edit marks, edit rng) catch _ {}
      if rng.chance(0.03) { volume.sweep() }
    }

    // Any file that no bookmark would follow is left where it is.
    while rng.choice(followed_paths(edit volume, marks).flat_map(paths => paths)) is some(path) {
      volume.remove(path)
    }

    volume.sweep()
    var plain = Volume {
      serial: volume.serial,
      lineage: volume.lineage,
      tree: volume.tree,
      trails: Trails.new(),
    }

    expect footprint(volume.trails) == 0
    expect volume.take_image().size <= plain.take_image().size + 8 * marks.size
  }
}
