// The name that a part had last and the one before, even when its move was another part's save.
import bookmarks { Bookmark, Volume }
import random
import ./helpers { Story, answer, reopen }

// An editor that calls every backup /previous has saved the flute, and has begun on the oboe.
fn both_backed_up() -> (Story, Bookmark, Bookmark) {
  var story = Story.new(["/Parts"])
  (flute, oboe) = (story.add_part("/flute.pdf"), story.add_part("/oboe.pdf"))
  story.play([
    :rename("/oboe.pdf", "/Parts/oboe.pdf"),
    :rename("/flute.pdf", "/previous"),
    :create_file("/flute.pdf"),
    :rename("/Parts/oboe.pdf", "/previous"),
  ])

  (story, flute, oboe)
}

test "a part that's renamed over another keeps the name that it left, for its own bookmarks alone" {
  var (story, flute, oboe) = both_backed_up()
  story.play([:create_file("/Parts/oboe.pdf"), :remove("/previous")])
  expect story.answer(oboe) == "last_name /Parts/oboe.pdf"
  expect story.answer(flute) == "old_folder /flute.pdf"
}

test "a later save drops that name" {
  var (story, _, oboe) = both_backed_up()
  story.save("/previous")
  story.play([:create_file("/Parts/oboe.pdf"), :remove("/previous")])
  expect story.answer(oboe) == "missing"
}

test "a removed link's bookmark gains the name only if it followed the file that's renamed" {
  var story = Story.new([])
  flute = story.add_part("/flute.pdf")
  link = each("/link.pdf", "/x.tmp")
  story.play([:link("/flute.pdf", link), :remove("/flute.pdf")])
  if link != "/x.tmp" { _ = story.add_part("/x.tmp") }
  story.play([:rename("/x.tmp", "/flute.pdf"), :remove("/flute.pdf"), :create_file("/x.tmp")])
  if link != "/x.tmp" { story.play([:remove(link)]) }
  expect story.answer(flute) == if link == "/x.tmp" { "last_name /x.tmp" } else { "missing" }
}

test "once a part that was renamed over another moves on, both are guessed by the name it left" {
  var story = Story.new([])
  (flute, oboe) = (story.add_part("/flute.pdf"), story.add_part("/oboe.pdf"))
  story.play([
    :rename("/flute.pdf", "/duet.pdf"),
    :rename("/oboe.pdf", "/duet.pdf"),
    :rename("/duet.pdf", "/duet1.pdf"),
    :remove("/duet1.pdf"),
    :create_file("/duet.pdf"),
  ])

  expect story.answer(each(flute, oboe)) == "last_name /duet.pdf"
}

// What one bookmark follows, kept apart from all of the others. A removed name is `vacant` until
// something takes it, and `lost` if that wasn't a save.
data Clues { mark: Bookmark, name: Text, former: Text? = none, state: State = :there }

type State = there | vacant | lost

fn Clues.is_at(self, path: Str) -> Bool { @state == :there and @name == path }

// A file gets this name. It comes from `source`, unless it's new.
fn Clues.see_arrival(edit self, source: Str?, target: Str) {
  if source is some(path) and @is_at(path) {
    self = Clues { mark: @mark, name: target, former: path }
  } else if @name == target and @state != :lost {
    is_save = @state == :there or source?.ends_with(".tmp") == true
    if is_save { self = Clues { mark: @mark, name: target } } else { @state = :lost }
  }
}

fn Clues.expected(self, volume: Volume) -> Text {
  if @state == :there {
    return if volume.has(@mark.file) { "original {@name}" } else { "swapped_in {@name}" }
  }

  if volume.lookup(@name) is not none { return "last_name {@name}" }
  if @former is some(path) and volume.lookup(path) is not none { return "last_name {path}" }
  if volume.lookup(@mark.path) is not none { "old_folder {@mark.path}" } else { "missing" }
}

test "each bookmark is guessed by its own part's last two names, and no others" (seed: u64) {
  var volume = Volume.new(1), all_clues = List<Clues>(), rng = random.new(seed)
  for _ in 0..150 {
    path = "/{rng.below(4)}.{if rng.chance(0.3) { "tmp" } else { "pdf" }}"
    target = "/{rng.below(4)}.pdf"
    if volume.lookup(path) is none {
      volume.create_file(path, "scan")
      for edit clues in all_clues { clues.see_arrival(none, path) }
    } else if rng.chance(0.3) {
      // A new bookmark knows the name that the file last left, if an older one saw that.
      former =
        all_clues.filter(clues => clues.is_at(path)).filter_map(clues => clues.former).first()
      all_clues.push(Clues { mark: volume.bookmark(path), name: path, former })
    } else if rng.chance(0.4) {
      volume.remove(path)
      for edit clues in all_clues {
        if clues.is_at(path) { clues.state = :vacant }
      }
    } else if path != target {
      if path.ends_with(".tmp") and volume.lookup(target) is not none and rng.chance(0.5) {
        volume.exchange(path, target)
        volume.remove(path)
      } else {
        volume.rename(path, target)
      }

      for edit clues in all_clues { clues.see_arrival(path, target) }
    }

    if rng.chance(0.1) { reopen(edit volume) }
    for clues in all_clues { expect answer(volume, clues.mark) == clues.expected(volume) }
  }
}
