import bookmarks { Bookmark, Volume }
import ./helpers { Story, answer }
import ./model { Change, make }

const flute = "/Hire/flute.pdf"

// Two folders, and the bookmark of a flute in one of them.
fn start() -> (Story, Bookmark) {
  var story = Story.new(["/Hire", "/Parts"])
  mark = story.add_part(flute)
  (story, mark)
}

test "a forgotten part isn't guessed by its last name" {
  var (story, mark) = start()
  last = "/Parts/flute1.pdf"
  story.play([:rename(flute, last), :remove(last)])
  other = story.volume.create_file(last, "piccolo")
  story.end_step()
  expect story.answer(mark) == "last_name {last}"
  story.sweep()
  expect story.answer(mark) == "missing"
  expect story.volume.lookup(last) == other and story.volume.read(other) == "piccolo".bytes
}

test "a forgotten part is still guessed by its old folder and its old path" {
  var (story, mark) = start()
  story.play([:remove(flute)])
  story.sweep()
  story.play([:create_file(flute), :rename("/Hire", "/Returned")])
  expect story.answer(mark) == "old_folder /Returned/flute.pdf"
  story.play([:remove_all("/Returned"), :create_folder("/Hire"), :create_file(flute)])
  expect story.answer(mark) == "old_path {flute}"
}

test "a forgotten part's name stops waiting for a save" {
  var (story, mark) = start()
  story.play([:remove(flute)])
  is_swept = each(true, false)
  if is_swept { story.sweep() }
  story.save(flute)
  story.play([:rename(flute, "/Parts/flute.pdf")])
  expect story.answer(mark) == if is_swept { "missing" } else { "swapped_in /Parts/flute.pdf" }
}

test "a saved part is still followed, though its original is gone" {
  var (story, mark) = start()
  oboe = story.add_part("/Parts/oboe.pdf")
  story.save("/Parts/oboe.pdf")
  story.play([:remove(flute)])
  for _ in 0..2 { story.sweep() }
  story.save("/Parts/oboe.pdf")
  story.play([:rename("/Parts/oboe.pdf", "/Parts/oboe2.pdf")])
  expect story.answer(oboe) == "swapped_in /Parts/oboe2.pdf" and story.answer(mark) == "missing"
}

test "a part is only forgotten once its last hard link is gone, and then none of them waits" {
  var (story, mark) = start()
  story.play([:link(flute, "/Parts/flute.pdf"), :remove(flute)])
  story.sweep()
  expect story.answer(mark) == "original /Parts/flute.pdf"
  story.play([:remove("/Parts/flute.pdf")])
  story.sweep()
  story.play([:create_file("/Parts/flute.pdf")])
  expect story.answer(mark) == "missing"
  story.save(flute)
  expect story.answer(mark) == "old_folder {flute}"
}

test "a folder is forgotten as a part is" {
  var (story, mark) = start()
  hire = story.bookmark("/Hire")
  story.play([:rename("/Hire", "/Returned"), :remove_all("/Returned"), :create_folder("/Returned")])
  expect story.answer(hire) == "last_name /Returned"
  story.sweep()
  expect story.answer(hire) == "missing" and story.answer(mark) == "missing"
}

test "five seasons of hired parts leave at most 8 bytes for each bookmark" {
  set_time_limit(120s)
  var volume = Volume.new(1), plain = Volume.new(1), marks = List<Bookmark>()
  for change in [Change.create_folder("/Hire"), :create_folder("/Parts"), :create_file(flute)] {
    make_on_both(edit volume, edit plain, change)
  }

  mark = volume.bookmark(flute)
  _ = plain.bookmark(flute)
  for _ in 0..5 {
    make_on_both(edit volume, edit plain, :create_folder("/Season"))
    for number in 1..=10_000 {
      make_on_both(edit volume, edit plain, :create_file("/Season/part{number}.pdf"))
      marks.push(volume.bookmark("/Season/part{number}.pdf"))
    }

    make_on_both(edit volume, edit plain, :remove_all("/Season"))
  }

  volume.sweep()
  expect marks.count(hired => volume.resolve(hired) is :missing) == 50_000
  expect answer(volume, mark) == "original {flute}"
  expect volume.take_image().size <= plain.take_image().size + 400_000
}

fn make_on_both(edit one: Volume, edit other: Volume, change: Change) {
  make(edit one, change)
  make(edit other, change)
}

test "a forgotten bookmark doesn't follow a part that's bookmarked later" {
  var (story, mark) = start()
  story.play([:remove(flute)])
  story.sweep()
  oboe = story.add_part("/Parts/oboe.pdf")
  story.save("/Parts/oboe.pdf")
  expect story.answer(mark) == "missing" and story.answer(oboe) == "swapped_in /Parts/oboe.pdf"
}

// A sweep that forgets nothing does nothing, so this gives it a part to forget.
fn sweep_another_part(edit story: Story) {
  _ = story.add_part("/tuba.pdf")
  story.play([:remove("/tuba.pdf")])
  story.sweep()
}

test "a vacant name goes on waiting while its part has a backup or another hard link" {
  var (story, mark) = start()
  if each("renamed", "linked") == "renamed" {
    story.play([:rename(flute, "/flute.bak")])
  } else {
    story.play([:link(flute, "/flute.bak"), :remove(flute)])
  }

  sweep_another_part(edit story)
  story.save(flute)
  expect story.answer(mark) == "original /flute.bak, newer {flute}"
}

test "a set-aside part isn't forgotten with the one that took its name" {
  var (story, mark) = start()
  story.play([:rename(flute, "/flute.tmp")])
  piccolo = story.add_part(flute)
  story.play([:rename(flute, "/piccolo.pdf"), :remove("/piccolo.pdf")])
  story.sweep()
  if each(false, true) {
    story.save("/piccolo.pdf")
    expect story.answer(mark) == "original /flute.tmp, newer /piccolo.pdf"
  }

  expect story.answer(piccolo) == "missing"
  story.play([:rename("/flute.tmp", "/Parts/flute.pdf")])
  story.save("/Parts/flute.pdf")
  expect story.answer(mark) == "swapped_in /Parts/flute.pdf" and story.answer(piccolo) == "missing"
}

test "a forgotten bookmark still finds an original that a save left under another hard link" {
  var (story, mark) = start()
  story.play([:link(flute, "/Parts/flute.pdf")])
  story.save(flute)
  story.play([:remove(flute)])
  story.sweep()
  story.save(flute)
  expect story.answer(mark) == "original /Parts/flute.pdf"
}

test "nothing is kept for the files that a forgotten part's bookmark once followed" {
  var volume = Volume.new(1), plain = Volume.new(1)
  make_on_both(edit volume, edit plain, :create_file("/flute.pdf"))
  _ = volume.bookmark("/flute.pdf")

  // Each of these loses the bookmark when the first backup comes back, and is left on the volume.
  later_versions: List<Change> = [
    :create_file("/flute.pdf"),
    :rename("/flute.pdf", "/2.bak"),
    :create_file("/flute.pdf"),
    :link("/flute.pdf", "/link.pdf"),
    :remove("/flute.pdf"),
  ]

  make_on_both(edit volume, edit plain, :rename("/flute.pdf", "/1.bak"))
  for change in later_versions[..each(0..=5)] { make_on_both(edit volume, edit plain, change) }
  make_on_both(edit volume, edit plain, :rename("/1.bak", "/restored.pdf"))
  make_on_both(edit volume, edit plain, :remove("/restored.pdf"))
  volume.sweep()
  expect volume.take_image().size <= plain.take_image().size + 8
}

test "a part that's still bookmarked keeps a clue that was recorded for a forgotten one" {
  var (story, mark) = start()
  story.play([:link(flute, "/Parts/flute.pdf"), :remove(flute)])
  kept = story.bookmark("/Parts/flute.pdf")
  story.save(flute)
  story.play([:remove(flute)])
  story.sweep()
  story.play([:remove("/Parts/flute.pdf"), :create_file(flute)])
  expect story.answer(mark) == "old_folder {flute}" and story.answer(kept) == "last_name {flute}"
}

test "a forgotten bookmark's original is given under its bookmarked name, in its old folder" {
  var (story, mark) = start()
  story.play([:link(flute, "/Parts/flute.pdf")])
  story.save(flute)
  story.play([:remove(flute)])
  story.sweep()
  story.play([:link("/Parts/flute.pdf", flute), :rename("/Hire", "/Returned")])
  expect story.answer(mark) == "original /Returned/flute.pdf"
}
