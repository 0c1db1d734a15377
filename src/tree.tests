fn id(record: Int) -> FileId { FileId { record: u32(record), reuse: 0 } }

// Records 1 and 2 are /a and /a/b, 3 is both /a/b/part and /link, and 4 is free.
fn sample() -> Tree {
  var tree = Tree.new(1)
  for path in ["/a", "/a/b"] { _ = tree.create_folder(tree.locate(path), 1) }
  for path in ["/a/b/part", "/gone"] { _ = tree.create_file(tree.locate(path), [7], 2) }
  _ = tree.link(tree.locate("/a/b/part"), tree.locate("/link"))
  tree.remove(tree.locate("/gone"), (_, _, _) => {})
  tree
}

test "a tree opens as it was" {
  tree = try Tree.open(try bytes.try_decode<TreeImage>(bytes.encode(sample().image())))
  expect tree.paths(id(3)) == ["/a/b/part", "/link"] and tree.lookup("/link") == id(3)
  expect tree.read(id(3)) == [7] and tree.origin(id(3)) == 2 and tree.origin(id(2)) == 1
  expect not tree.has(id(4))
}

test "an image whose entries and links disagree is refused" {
  var image = sample().image()
  match each(0..9) {
    0 => _ = image.nodes[3].links.pop()
    1 => image.nodes[0].entries().swap_remove("link")
    2 => image.nodes[3].links.push(Link { folder: id(each(0..6)), entry: u32(each(0..3)) })
    3 => image.nodes[1].entries()["x"] = Entry { file: id(each(0..6)), link: u32(each(0..3)) }
    4 => image.nodes[3].links.at(0).folder.reuse = 1
    5 => image.nodes[0].entries()["link"].file.reuse = 1
    6 => image.nodes[4].body = :file([7])
    7 => _ = image.nodes.pop()
    else => _ = image.depths.pop()
  }

  expect Tree.open(image) is none
}

test "an image with a name that no path could spell is refused" {
  var image = sample().image()
  entry = try image.nodes[2].entries().swap_remove("part")
  name = each("é", "", ".", "..", "x/y", "x\0")
  image.nodes[2].entries()[name] = entry
  expect (Tree.open(image) is not none) == (name == "é")
}

test "an image with a file that's cut off from the root is refused" {
  var image = sample().image()
  image.nodes[0].entries().swap_remove("link")
  image.nodes[2].entries().swap_remove("part")
  image.nodes[3].links = Links {}
  expect Tree.open(image) is none
}

test "an image with a folder inside itself is refused, whatever its depths" {
  var image = sample().image()
  if each("its only name", "a second name") == "its only name" {
    image.nodes[0].entries().clear()
    for record in [1, 3] { _ = image.nodes[record].links.pop() }
  }

  image.nodes[2].entries()["a"] = Entry { file: id(1), link: u32(image.nodes[1].links.size()) }
  image.nodes[1].links.push(Link { folder: id(2), entry: 1 })
  image.depths[1] = Size(each(1..4))
  expect Tree.open(image) is none
}

test "an image whose root is missing or is a file is refused" {
  var image = Tree.new(1).image()
  image.nodes[0].body = :file([])
  if each(false, true) { image.identities.records[0].origin = none }
  expect Tree.open(image) is none
}
