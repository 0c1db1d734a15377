test "an opening knows the bookmarks from before its image, and its own" {
  var first = Lineage.new(1)
  _ = first.take_image()
  var second = try Lineage.open(first.take_image(), 2)
  third = try Lineage.open(second.take_image(), 3)
  expect first.images_taken == 2 and first.knows(1, 2) and not first.knows(2, 0)
  expect third.knows(1, 0) and third.knows(1, 1) and not third.knows(1, 2)
  expect third.knows(2, 0) and not third.knows(2, 1)
  expect third.knows(3, 0) and not third.knows(4, 0)
}

test "an opening can't have an ancestor's serial number" {
  var first = Lineage.new(1)
  var second = try Lineage.open(first.take_image(), 2)
  expect Lineage.open(second.take_image(), each(1, 2)) is none
}
