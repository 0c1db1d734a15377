import bookmarks { FileId }
import ./helpers { library }

test "a path leads to its file, and the file leads back to the path" {
  var volume = library()
  volume.create_folder("/Parts/Dvořák")
  file = volume.create_file("/Parts/Dvořák/cor anglais.pdf", "largo")
  expect volume.lookup("/Parts/Dvořák/cor anglais.pdf") == file
  expect volume.paths(file) == ["/Parts/Dvořák/cor anglais.pdf"]
  expect volume.paths(try volume.lookup("/")) == ["/"]
  expect volume.list(try volume.lookup("/Parts")) == ["Dvořák", "flute.pdf", "oboe.pdf"]
}

test "extra slashes are ignored" {
  volume = library()
  expect volume.paths(try volume.lookup("//Parts///flute.pdf/")) == ["/Parts/flute.pdf"]
}

test "writing in place keeps a file's identity" {
  var volume = library()
  flute = try volume.lookup("/Parts/flute.pdf")
  volume.write(flute, "with cues")
  expect volume.read(flute) == "with cues".bytes and volume.lookup("/Parts/flute.pdf") == flute
}

test "an invalid path is refused" {
  var volume = library()
  path = each("", "Parts/a", "/Parts/..", "/./a", "/Parts/../a", "/a\0b")
  expect volume.create_file(path, "") fails :invalid_path
  expect volume.lookup(path) is none
}

test "a new name has to be vacant, and in a folder" {
  var volume = library()
  expect volume.create_file("/Parts/flute.pdf", "") fails :already_exists
  expect volume.create_folder("/") fails :already_exists
  expect volume.create_file("/Scores/a", "") fails :not_found
  expect volume.create_file("/Parts/flute.pdf/a", "") fails :not_a_folder
}

test "only a file has contents, and only a folder has names" {
  var volume = library()
  parts = try volume.lookup("/Parts")
  expect volume.read(parts) fails :is_a_folder
  expect volume.write(parts, "") fails :is_a_folder
  expect volume.list(try volume.lookup("/Parts/flute.pdf")) fails :not_a_folder
}

test "an id that was never issued finds nothing" {
  var volume = library()
  unknown = each(FileId { record: 99, reuse: 0 }, FileId { record: 3, reuse: 1 })
  expect volume.paths(unknown) == [] and volume.kind(unknown) is none
  expect volume.read(unknown) fails :not_found
  expect volume.write(unknown, "") fails :not_found
  expect volume.list(unknown) fails :not_found
}

test "a file lasts until its last name is removed" {
  var volume = library()
  flute = try volume.lookup("/Parts/flute.pdf")
  volume.link("/Parts/flute.pdf", "/Archive/flute.pdf")
  volume.link("/Parts/flute.pdf", "/Parts/piccolo.pdf")
  expect volume.paths(flute) == ["/Archive/flute.pdf", "/Parts/flute.pdf", "/Parts/piccolo.pdf"]
  volume.remove("/Parts/flute.pdf")
  volume.remove("/Archive/flute.pdf")
  expect volume.paths(flute) == ["/Parts/piccolo.pdf"] and volume.read(flute) == "flute".bytes
  volume.remove("/Parts/piccolo.pdf")
  expect volume.paths(flute) == [] and volume.kind(flute) is none
}

test "an old id doesn't lead to the file that reuses its record" {
  var volume = library()
  flute = try volume.lookup("/Parts/flute.pdf")
  volume.remove("/Parts/flute.pdf")
  tuba = volume.create_file("/Parts/flute.pdf", "tuba")
  expect tuba.record == flute.record and tuba != flute
  expect volume.paths(flute) == []
  expect volume.read(flute) fails :not_found
}

test "removing a whole folder spares files that have other names" {
  var volume = library()
  volume.create_folder("/Parts/Brass")
  tuba = volume.create_file("/Parts/Brass/tuba.pdf", "tuba")
  oboe = try volume.lookup("/Parts/oboe.pdf")
  volume.link("/Parts/oboe.pdf", "/Archive/oboe.pdf")
  expect volume.remove("/Parts") fails :not_empty
  volume.remove_all("/Parts")
  expect volume.paths(tuba) == [] and volume.paths(oboe) == ["/Archive/oboe.pdf"]
  expect volume.list(try volume.lookup("/")) == ["Archive"]
}

test "the root can't be removed, and a folder can't be linked" {
  var volume = library()
  expect volume.remove("/") fails :is_the_root
  expect volume.remove_all("/") fails :is_the_root
  expect volume.link("/Parts", "/Archive/Parts") fails :is_a_folder
}

test "a file's paths follow its own moves and those of its folders" {
  var volume = library()
  flute = try volume.lookup("/Parts/flute.pdf")
  volume.rename("/Parts/flute.pdf", "/Parts/flute 1.pdf")
  volume.rename("/Parts", "/Archive/2026")
  expect volume.paths(flute) == ["/Archive/2026/flute 1.pdf"]
  expect volume.lookup("/Parts") is none
}

test "a rename replaces the file at its target" {
  var volume = library()
  flute = try volume.lookup("/Parts/flute.pdf")
  oboe = try volume.lookup("/Parts/oboe.pdf")
  volume.rename("/Parts/oboe.pdf", "/Parts/flute.pdf")
  expect volume.paths(flute) == [] and volume.paths(oboe) == ["/Parts/flute.pdf"]
}

test "a rename between two names of one file keeps both" {
  var volume = library()
  volume.link("/Parts/flute.pdf", "/flute.pdf")
  volume.rename("/Parts/flute.pdf", "/flute.pdf")
  expect volume.paths(try volume.lookup("/flute.pdf")) == ["/Parts/flute.pdf", "/flute.pdf"]
}

test "an exchange trades names and keeps identities" {
  var volume = library()
  flute = try volume.lookup("/Parts/flute.pdf")
  volume.exchange("/Parts/flute.pdf", "/Parts/oboe.pdf")
  volume.exchange("/Parts", "/Archive")
  expect volume.paths(flute) == ["/Archive/oboe.pdf"]
  expect volume.read(try volume.lookup("/Archive/flute.pdf")) == "oboe".bytes
}

test "a move can't cut a folder off from the root, or destroy what's in one" {
  var volume = library()
  volume.create_folder("/Parts/Brass")
  expect volume.rename("/Parts", "/Parts/Brass/Parts") fails :into_itself
  expect volume.rename("/Archive", "/Archive/Old") fails :into_itself
  expect volume.exchange("/Parts/Brass", "/Parts") fails :into_itself
  expect volume.rename("/", "/Archive/All") fails :is_the_root
  expect volume.rename("/Archive", "/") fails :is_the_root
  expect volume.rename("/Archive", "/Parts") fails :not_empty
  expect volume.rename("/Archive", "/Parts/oboe.pdf") fails :not_a_folder
  expect volume.rename("/Parts/oboe.pdf", "/Archive") fails :is_a_folder
}
