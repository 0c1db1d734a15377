// Images that no volume wrote, but that have a right checksum.
import bookmarks { Bookmark, FileId, Volume }
import random { Rng }
import ./helpers { answer, library, reopen, with_checksum }
import ./model { Pair, make }

fn body_of(edit volume: Volume) -> List<u8> {
  image = volume.take_image()
  image[..image.size - 4]
}

test "a right checksum doesn't excuse an image that's cut short or lengthened" {
  var volume = library()
  body = body_of(edit volume)
  expect Volume.open(with_checksum(body), 2).serial == 2
  expect Volume.open(with_checksum(body + [0]), 2) fails :damaged
  for size in 4..body.size {
    expect Volume.open(with_checksum(body[..size]), 2) fails :damaged
  }
}

test "a later format is told from damage, and damage comes before a used serial number" {
  var volume = library()
  body = body_of(edit volume)
  expect Volume.open(with_checksum(concat(["VOL2", body[4..]])), each(1, 2)) fails :unknown_format
  expect Volume.open(body, each(1, 2)) fails :damaged
}

test "a count that's larger than the image is refused before memory is taken for it" {
  var volume = library()
  _ = volume.bookmark("/Parts/flute.pdf")
  body = body_of(edit volume)

  // These start a run of bytes, a list and a table, each with 2^48 items.
  header: List<u8> = [u8(each(94, 126, 190)), 0, 0, 0, 0, 0, 0, 1]
  for at in 4..body.size {
    expect Volume.open(
      with_checksum(concat([body[..at], header, body[at + 1..]])),
      2,
    ) fails :damaged
  }
}

// Most changes would only spoil the encoding, so these mostly trade a byte for one of its own sort:
// a small number or a none, or a letter of a name.
const sorts: List<List<u8>> = [[0, 0, 1, 1, 2, 3, 4, 5, 6, 7, 8, 9, 224], ['a', 'b', '~', '.', '/']]

fn forged(take body: List<u8>, edit rng: Rng) -> List<u8> {
  var left = 1 + rng.below(2)
  while left > 0 {
    at = rng.below(body.size)
    if sorts.first_where(sort => sort.has(body[at])) is some(sort) {
      body[at] = sort[rng.below(sort.size)]
      left -= 1
    } else if rng.chance(0.05) {
      body[at] = u8(rng.below(256))
      left -= 1
    }
  }

  with_checksum(body)
}

// Lists every folder from the root down, and compares what it finds with reverse lookup.
fn expect_names_agree(volume: Volume) {
  var found = Map<FileId, List<Text>>(), unvisited: List<Text> = ["/"]
  while unvisited.pop() is some(path) {
    file = volume.lookup(path) else panic("a listed name leads nowhere")
    found.get_or_insert(file, []).push(path)
    if volume.kind(file) != :folder { continue }
    for name in volume.list(file) { unvisited.push("{path.trim_suffix("/")}/{name}") }
  }

  for file, paths in found { expect volume.paths(file) == paths.sorted() }
}

test "a forged image is refused, or gives a sound volume that can be used and kept" (seed: u64) {
  var pair = Pair {}, rng = random.new(seed), marks = List<Bookmark>()
  for _ in 0..60 {
    pair.apply(pair.model.random_change(edit rng))
    path = pair.model.random_path(edit rng)
    if pair.model.names.has(path) { marks.push(pair.volume.bookmark(path)) }
  }

  is_swept = each(false, true)
  if is_swept { pair.volume.sweep() }
  body = body_of(edit pair.volume)
  for _ in 0..60 {
    var volume = Volume.open(forged(body, edit rng), 100) catch _ { continue }
    expect_names_agree(volume)
    for step in 0..40 {
      if is_swept and step % 10 == 0 { volume.sweep() }
      make(edit volume, pair.model.random_change(edit rng)) catch _ {}
    }

    for mark in marks { _ = answer(volume, mark) }
    reopen(edit volume)
    expect_names_agree(volume)
  }
}
