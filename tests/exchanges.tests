// Exchanges that save a part, undo a save, or only trade two parts' names.
import ./stories { Story }

// Exchanges two paths, once in each order.
fn exchange(edit story: Story, one: Str, other: Str) {
  story.play([if each(true, false) { :exchange(one, other) } else { :exchange(other, one) }])
}

test "a part in a hidden library is saved by an exchange with a file in a scratch folder" {
  top = each("/.library", "/Scans.new", "/.music.old")
  var story = Story.new([top, "/.TemporaryItems"])
  (path, temporary) = ("{top}/flute.pdf", "/.TemporaryItems/flute.pdf")
  flute = story.add_part(path)
  story.play([:create_file(temporary)])
  exchange(edit story, path, temporary)
  expect story.answer(flute) == "original {temporary}, newer {path}"
  story.play([:remove(temporary), :rename(path, "{top}/flute1.pdf")])
  expect story.answer(flute) == "swapped_in {top}/flute1.pdf"
}

test "two bookmarked parts that are exchanged between hidden libraries keep their bookmarks" {
  var story = Story.new(["/.winds", "/.brass"])
  (flute, horn) = (story.add_part("/.winds/1.pdf"), story.add_part("/.brass/1.pdf"))
  exchange(edit story, "/.winds/1.pdf", "/.brass/1.pdf")
  story.save("/.winds/1.pdf")
  expect story.answer(flute) == "original /.brass/1.pdf"
  expect story.answer(horn) == "swapped_in /.winds/1.pdf"
}
