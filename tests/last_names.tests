// The name that a part had before its last move, when that move was another part's save.
import bookmarks { Bookmark }
import ./stories { Story }

// An editor that calls every backup /previous has saved the flute, and has begun on the oboe.
fn both_backed_up() -> (Story, Bookmark, Bookmark) {
  var story = Story.new(["/Parts"])
  (flute, oboe) = (story.add_part("/flute.pdf"), story.add_part("/oboe.pdf"))
  story.play([
    :rename("/oboe.pdf", "/Parts/oboe.pdf"),
    :rename("/flute.pdf", "/previous"),
    :create_file("/flute.pdf"),
    :rename("/Parts/oboe.pdf", "/previous"),
  ])

  (story, flute, oboe)
}

test "a part that's renamed over another keeps the name that it left, and the other doesn't gain it" {
  var (story, flute, oboe) = both_backed_up()
  story.play([:create_file("/Parts/oboe.pdf"), :remove("/previous")])
  expect story.answer(oboe) == "last_name /Parts/oboe.pdf"
  expect story.answer(flute) == "old_folder /flute.pdf"
}

test "a later save drops that name" {
  var (story, _, oboe) = both_backed_up()
  story.save("/previous")
  story.play([:create_file("/Parts/oboe.pdf"), :remove("/previous")])
  expect story.answer(oboe) == "missing"
}
